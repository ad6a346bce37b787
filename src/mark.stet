// Tells whether a folder still holds the card that it did. A mark is the end of one of the card's
// files, and since that's a block's checksum, no other card has the same.
import io
import ./block_file { checksum_size }

pub type Mark { file_name: Text, offset: Size, checksum: List<u8> }

// Returns none if the file has no block.
pub fn Mark.of(file_name: Str, bytes: [u8]) -> Mark? {
  offset = try Size.of(bytes.size - checksum_size)
  Mark { file_name, offset, checksum: bytes[offset..] }
}

// Takes the name and size of each of the folder's files, and returns none if they have no block.
pub fn Mark.read(card_folder: Path, files: Map<Text, Int>) -> Mark? {
  for file_name, size in files {
    offset = Size.of(size - checksum_size) else continue
    return Mark { file_name, offset, checksum: try read_checksum(card_folder, file_name, offset) }
  }

  none
}

pub fn Mark.is_in(self, card_folder: Path) -> Bool {
  read_checksum(card_folder, @file_name, @offset) == @checksum
}

fn read_checksum(card_folder: Path, file_name: Str, offset: Size) -> List<u8>? {
  path = block_file.path_to_read(card_folder, file_name)
  file = io.open(path) catch io.Error { reason: :missing, .. } { return none }
  file.read_exact(offset, checksum_size)
}
