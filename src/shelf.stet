// The cards that are at hand, which are the folders in the collection's cards/.
import io
import ./block_file
import ./catalog { Card, Catalog }
import ./lattice { Block }

// Reading goes through a few files at a time, so this many save nearly every open.
const max_open_files = 32

// `on_card` says of each block whether a card at hand has it. It starts from the files' sizes, and
// a block is crossed off when it turns out to be damaged.
pub type Shelf {
  pub readonly home: Path,
  pub readonly catalog: Catalog,
  pub readonly at_hand: Set<Card>,
  pub readonly on_card: List<Bool>,
  open_files: Map<(Card, Size), io.File>,
}

pub fn folder(home: Path, card: Card) -> Path { "{home}/cards/{card.name()}" }

// A repair that was killed may have put a card in place without making that durable.
pub fn sync(home: Path) { io.sync("{home}/cards") }

// Returns the name and size of each file of blocks on a card. There are none if it isn't at hand.
pub fn block_files(home: Path, card: Card) -> Map<Text, Int> {
  var files = Map<Text, Int>()
  entries = io.list(folder(home, card)) catch io.Error { reason: :missing, .. } { return files }
  for entry in entries {
    if entry.name.ends_with(block_file.extension) { files[entry.name] = entry.stat.size }
  }

  files
}

// A folder with none of a card's files, such as a mount point, doesn't count as that card.
pub fn survey(home: Path, take collection: Catalog) -> Shelf {
  var at_hand = Set<Card>(), on_card = List.filled(collection.knots() * lattice.roles, false)
  for card in collection.cards() {
    files = block_files(home, card)
    if files.is_empty() { continue }
    for batch in collection.batches_on(card) {
      size = files.get(block_file.name(batch)) else continue
      at_hand.add(card)
      for block in batch.blocks_in(card.lane) {
        on_card[block] = block_file.end_of(batch, block, collection.block_size) <= size
      }
    }
  }

  Shelf { home, catalog: collection, at_hand, on_card, open_files: Map() }
}

// Returns none, and crosses the block off, if it's damaged. Any other failure, such as a lack of
// permission, says nothing about the block, and is passed on.
pub fn Shelf.read(edit self, block: Block) -> List<u8>? {
  if not @on_card[block] { return none }
  bytes = @read_from_file(block) catch io.Error { reason: :other | :missing, .. } { none }
  if bytes is none { @on_card[block] = false }
  bytes
}

// Reads these blocks, and returns how many of them are damaged or missing.
pub fn Shelf.count_damaged(edit self, blocks: [Block]) -> Size {
  var damaged = 0
  for block in blocks { damaged += Int(@read(block) is none) }
  damaged
}

fn Shelf.read_from_file(edit self, block: Block) -> List<u8>? {
  batch = @catalog.batch_of(block)
  card = @catalog.card_of(block)
  key = (card, batch.first)
  if not @open_files.has(key) {
    if @open_files.size == max_open_files { @open_files.clear() }
    @open_files[key] = io.open("{folder(@home, card)}/{block_file.name(batch)}")
  }

  block_file.read_block(@open_files[key], batch, block, @catalog.block_size)
}
