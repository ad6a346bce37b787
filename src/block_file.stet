// The format of the files on a card. Each has the blocks that one batch has in the card's lane, in
// order, and each block is followed by a checksum.
import xxh
import ./catalog { Batch }
import ./lattice { Block }

pub const checksum_size = 8
pub const extension = ".blocks"

// The tag keeps the name apart from any that an interrupted add has left behind.
pub fn name(batch: Batch) -> Text { "{batch.first.zero_pad(10)}-{batch.tag.hex(16)}{extension}" }

pub inline fn append(edit file: List<u8>, batch: Batch, block: Block, bytes: [u8]) {
  file.extend(bytes)
  file.put_le64(checksum(batch, block, bytes))
}

// A sound block that's in the wrong place, or from another collection, fails this checksum too.
fn checksum(batch: Batch, block: Block, bytes: [u8]) -> u64 {
  xxh.xxh64(bytes, batch.tag ^ u64(block))
}
