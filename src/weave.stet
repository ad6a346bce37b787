// Makes the parities of new blocks, from nothing but the ends of the chains.
import ./lattice { Block }
import ./peel { parity_before }

// The parities that the next ones will be made from. A chain with a stride of n is really n strands
// side by side, so there are 1 + 2 + 5 of them.
pub data Ends { strands: List<List<u8>> }

pub const strand_count = 8

pub fn Ends.new(block_size: Size) -> Ends {
  claim result.belong_to([], block_size)

  Ends { strands: List.filled(strand_count, List.filled(block_size, u8(0))) }
}

// Returns the place in `Ends.strands` that a parity shares with all those before and after it.
pub fn strand_of(parity: Block) -> Size {
  require lattice.is_parity(parity)
  claim result == strand_number(parity)

  chain = lattice.role_of(parity)
  var strand = lattice.knot_of(parity) % lattice.stride(chain)
  for earlier in 1..chain { strand += lattice.stride(earlier) }
  strand
}

// Ties the next knot, and passes its data and then its three parities to `store`.
pub inline fn Ends.weave(edit self, knot: Size, data: [u8], store: fn(Block, [u8])) {
  store(lattice.block_at(knot, 0), data)
  for chain in 1..lattice.roles {
    parity = lattice.block_at(knot, chain)
    edit end = @strands[strand_of(parity)]
    xor_into(edit end, data)
    store(parity, end)
  }
}

pub simd fn xor_into(edit target: [u8], other: [u8]) {
  require target.size == other.size
  claim every i in 0..target.size { target[i] == (old target)[i] ^ other[i] }

  for i in 0..target.size { target[i] ^= other[i] }
}

// The rest of this file says what a braid's bytes are, and proves that weaving makes one.

// Whether these blocks have this size, and each parity is the XOR of its knot's data and the parity
// before it.
pub spec fn is_braid(blocks: [List<u8>], size: Int) -> Bool {
  (every bytes in blocks { bytes.size == size }) and every link in 0..blocks.size {
    every at in 0..size {
      if link % 4 != 0 {
        byte_of(blocks, link, at)
          == byte_of(blocks, link - link % 4, at) ^ byte_of(blocks, parity_before(link), at)
      }
    }
  }
}

// Before its first parity, a chain is all zeros.
pub spec fn byte_of(blocks: [List<u8>], block: Int, at: Int) -> u8 {
  if 0 <= block < blocks.size and 0 <= at < blocks[block].size { blocks[block][at] } else { 0 }
}

spec fn strand_number(parity: Int) -> Int {
  if parity % 4 == 1 {
    0
  } else if parity % 4 == 2 {
    1 + parity / 4 % 2
  } else {
    3 + parity / 4 % 5
  }
}

// Whether each strand has the parity that its next one will be made from.
spec fn Ends.belong_to(self, blocks: [List<u8>], size: Int) -> Bool {
  @strands.size == strand_count
    and (every strand in @strands { strand.size == size })
    and every link in blocks.size..blocks.size + 20 {
      every at in 0..size {
        if link % 4 != 0 and parity_before(link) < blocks.size {
          byte_of(@strands, strand_number(link), at) == byte_of(blocks, parity_before(link), at)
        }
      }
    }
}

// The chain ends are all that it takes to carry on a braid, since `weave` is never shown the
// earlier blocks. Only the proof uses this function.
pub fn weave_onto(edit blocks: List<List<u8>>, edit ends: Ends, data: [u8]) {
  proved require blocks.size % 4 == 0,
    is_braid(blocks, data.size),
    ends.belong_to(blocks, data.size)

  claim is_braid(blocks, data.size), ends.belong_to(blocks, data.size)
  claim blocks.size == old blocks.size + 4, (old blocks + [data]).is_prefix_of(blocks)

  ends.weave(blocks.size / 4, data, (block, bytes) => blocks.insert(block, copy bytes))
}
