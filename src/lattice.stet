// The shape of the braid: which blocks are tied together, and which lane each one is stored in.
//
// The braid is a row of knots. A knot has one block of a recording and three parity blocks, one for
// each chain. A parity is the XOR of its knot's data and the chain's previous parity, which is 1, 2
// or 5 knots back. Before its first parity, a chain is all zeros.
//
// Those three blocks are a link, and any two of them give the third. A link has the number of the
// parity that it ends in.
//
// A lane is a series of cards that are filled one after another. No card is in two lanes.

// A block's number, which is 4 times its knot plus its role.
pub type Block = Size

// 0 for a knot's data, and 1 to 3 for its parities.
pub type Role = Int where 0 <= it < roles
pub type Chain = Int where 1 <= it < roles
pub type Lane = Int where 0 <= it < lanes

pub const roles = 4
pub const lanes = 7

// These two tables are part of the format. They came from a search for a braid that puts a data
// block and its six neighbors in seven lanes, and can be rebuilt from any two lanes.
pub table stride(chain: Chain) -> Size {
  1 => 1
  2 => 2
  3 => 5
}

table lane_shift(role: Role) -> Lane {
  0 => 0
  1 => 2
  2 => 5
  3 => 4
}

pub fn block_at(knot: Size, role: Role) -> Block { knot * roles + role }
pub fn knot_of(block: Block) -> Size { block / roles }
pub fn role_of(block: Block) -> Role { block % roles }
pub fn is_parity(block: Block) -> Bool { role_of(block) != 0 }

// Returns the data block that was XORed into this parity.
pub fn data_of(parity: Block) -> Block { parity - role_of(parity) }

// Returns the parity before this one in its chain, or none if it's the first.
pub fn previous(parity: Block) -> Block? {
  require is_parity(parity)

  Block.of(parity - roles * stride(role_of(parity)))
}

// Returns the parity after this one in its chain, which may not have been made yet.
pub fn next(parity: Block) -> Block {
  require is_parity(parity)

  parity + roles * stride(role_of(parity))
}

pub fn lane_of(block: Block) -> Lane { (knot_of(block) + lane_shift(role_of(block))) % lanes }

// Returns how many blocks the knots before this one have in a lane.
pub fn count_in_lane(lane: Lane, knot: Size) -> Size {
  var count = 0
  for role in 0..roles {
    first_knot = (lane + lanes - lane_shift(role)) % lanes
    count += (knot + lanes - 1 - first_knot) / lanes
  }

  count
}

// Returns the blocks that the knots `first..end` have in a lane, in order.
pub fn blocks_in_lane(lane: Lane, first: Size, end: Size) -> List<Block> {
  claim every block: Block {
    result.has(block) == (4 * first <= block < 4 * end and lane_of(block) == lane)
  }

  var blocks = List<Block>()
  for knot in first..end {
    for role in 0..roles {
      invariant every block: Block {
        blocks.has(block) == (4 * first <= block < 4 * knot + role and lane_of(block) == lane)
      }

      if lane_of(block_at(knot, role)) == lane { blocks.push(block_at(knot, role)) }
    }
  }

  blocks
}

// Returns the parities that no later one has been made from yet, in a braid of this many knots.
pub fn end_blocks(knots: Size) -> List<Block> {
  claim every block: Block { result.has(block) == is_end(block, knots) }

  var blocks = List<Block>()
  for chain in 1..roles {
    for knot in max(knots - stride(chain), 0)..knots {
      invariant every block: Block {
        blocks.has(block)
          == (is_end(block, knots)
            and (block % 4 < chain or (block % 4 == chain and block / 4 < knot)))
      }

      blocks.push(block_at(knot, chain))
    }
  }

  blocks
}

pub spec fn is_end(block: Int, knots: Int) -> Bool {
  0 <= block < 4 * knots and block % 4 != 0 and block / 4 + stride(block % 4) >= knots
}

// Whether this is the knot's data, one of its parities, or a parity that one of those was made
// from.
spec fn is_around(knot: Size, block: Block) -> Bool {
  knot_of(block) == knot or (is_parity(block) and knot_of(next(block)) == knot)
}

// A data block and its six parity neighbors are all in different lanes.
pub proof fn neighbors_are_in_different_lanes(knot: Size, a: Block, b: Block) {
  require a != b, is_around(knot, a), is_around(knot, b)

  claim lane_of(a) != lane_of(b)
}

// Losing one lane never takes two blocks of a link, so a single XOR replaces each block.
pub proof fn a_link_is_in_three_lanes(link: Block) {
  require is_parity(link)

  claim lane_of(link) != lane_of(data_of(link))
  claim if previous(link) is some(before) {
    lane_of(before) != lane_of(link) and lane_of(before) != lane_of(data_of(link))
  }
}
