// The format of the files on a card. Each has the blocks that one batch has in the card's lane, in
// order, and each block is followed by a checksum.
import io
import xxh
import ./catalog { Batch }
import ./lattice { Block, Lane }

pub const checksum_size = 8
const extension = ".blocks"

// The tag keeps the name apart from any that an interrupted add has left behind.
pub fn name(batch: Batch) -> Text { "{batch.first.zero_pad(10)}-{batch.tag.hex(16)}{extension}" }

// A hidden file is the system's, such as the `._NAME` that a Mac puts beside each file on a card.
pub fn is_name(text: Str) -> Bool { text.ends_with(extension) and not text.starts_with(".") }

// A file may be a link that leads out of its card, to anywhere that package.stet allows.
pub fn path_to_read(card_folder: Path, file_name: Str) -> Path {
  path: Path = "{card_folder}/{file_name}"
  path.any_links()
}

// A file that's being put together. A claim in main.stet keeps it to blocks of its own lane.
pub type Draft { pub readonly lane: Lane, pub readonly bytes: List<u8> }

pub fn Draft.new(lane: Lane) -> Draft { Draft { lane, bytes: [] } }

pub fn Draft.clear(edit self) { @bytes.clear() }

pub inline fn Draft.append(edit self, batch: Batch, block: Block, bytes: [u8]) {
  @bytes.extend(bytes)
  @bytes.put_le64(checksum(batch, block, bytes))
}

// Fills the place of a block that's lost, with a checksum that can't match.
pub fn Draft.append_gap(edit self, batch: Batch, block: Block, block_size: Size) {
  zeros = List.filled(block_size, u8(0))
  @bytes.extend(zeros)
  @bytes.put_le64(~checksum(batch, block, zeros))
}

pub fn size_of(batch: Batch, lane: Lane, block_size: Size) -> Size {
  size_before(batch, lane, batch.end, block_size)
}

// Returns where a block's checksum ends in its file.
pub fn end_of(batch: Batch, block: Block, block_size: Size) -> Size {
  size_before(batch, lattice.lane_of(block), lattice.knot_of(block) + 1, block_size)
}

fn size_before(batch: Batch, lane: Lane, knot: Size, block_size: Size) -> Size {
  count = lattice.count_in_lane(lane, knot) - lattice.count_in_lane(lane, batch.first)
  count * (block_size + checksum_size)
}

// Returns none if the file ends too soon, or the block doesn't match its checksum.
pub fn read_block(file: io.File, batch: Batch, block: Block, block_size: Size) -> List<u8>? {
  claim if succeeds and result is some(bytes) {
    any io.File.read_exact(_, _, _) returned some(found) {
      found[..block_size] == bytes and found.le64(block_size) == checksum(batch, block, bytes)
    }
  }

  size = block_size + checksum_size
  var bytes = try file.read_exact(end_of(batch, block, block_size) - size, size)
  if bytes.load_le64(block_size) != checksum(batch, block, bytes[..block_size]) { return none }
  bytes.truncate(block_size)
  bytes
}

// A sound block that's in the wrong place, or from another collection, fails this checksum too.
fn checksum(batch: Batch, block: Block, bytes: [u8]) -> u64 {
  xxh.xxh64(bytes, batch.tag ^ u64(block))
}
