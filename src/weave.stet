// Makes the parities of new blocks, from nothing but the ends of the chains.
import ./lattice { Block }

// The parities that the next ones will be made from. A chain with a stride of n is really n strands
// side by side, so there are 1 + 2 + 5 of them.
pub data Ends { strands: List<List<u8>> }

pub const strand_count = 8

pub fn Ends.new(block_size: Size) -> Ends {
  Ends { strands: List.filled(strand_count, List.filled(block_size, u8(0))) }
}

// Returns the place in `Ends.strands` that a parity shares with all those before and after it.
pub fn strand_of(parity: Block) -> Size {
  require lattice.is_parity(parity)

  chain = lattice.role_of(parity)
  var strand = lattice.knot_of(parity) % lattice.stride(chain)
  for earlier in 1..chain { strand += lattice.stride(earlier) }
  strand
}

// Ties the next knot, and passes its data and then its three parities to `store`.
pub inline fn Ends.weave(edit self, knot: Size, data: [u8], store: fn(Block, [u8])) {
  store(lattice.block_at(knot, 0), data)
  for chain in 1..lattice.roles {
    parity = lattice.block_at(knot, chain)
    edit end = @strands[strand_of(parity)]
    xor_into(edit end, data)
    store(parity, end)
  }
}

pub simd fn xor_into(edit target: [u8], other: [u8]) {
  require target.size == other.size
  claim every i in 0..target.size { target[i] == (old target)[i] ^ other[i] }

  for i in 0..target.size { target[i] ^= other[i] }
}
