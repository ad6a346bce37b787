// The cards that are at hand, which are the folders in the collection's cards/.
import io
import ./block_file
import ./catalog { Card }

pub fn folder(home: Path, card: Card) -> Path { "{home}/cards/{card.name()}" }

// Returns the name and size of each file of blocks on a card. There are none if it isn't at hand.
pub fn block_files(home: Path, card: Card) -> Map<Text, Int> {
  var files = Map<Text, Int>()
  entries = io.list(folder(home, card)) catch io.Error { reason: :missing, .. } { return files }
  for entry in entries {
    if entry.name.ends_with(block_file.extension) { files[entry.name] = entry.stat.size }
  }

  files
}
