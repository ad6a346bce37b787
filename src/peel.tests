import random
import ./model { plain_known }
import ./weave

fn peeled(stored: [Bool]) -> List<Origin> {
  var origins = stored.map(is_stored => if is_stored { Origin.stored } else { Origin.missing })
  work_along_chains(edit origins)
  origins
}

// A loop among the pairs would overflow the stack here.
fn byte_of(origins: [Origin], bytes: [u8], block: Block) -> u8 {
  expect origins[block] is not :missing
  pair = pair_for(origins, block) else return bytes[block]
  var byte = u8(0)
  for part in pair { byte ^= byte_of(origins, bytes, part) }
  byte
}

type Knots = Int where 0 <= it <= 30
type Percent = Int where 0 <= it <= 100

test "it rebuilds what the plain version does, and the pairs give the right bytes" (
  knots: Knots,
  percent_lost: Percent,
  seed: u32,
) {
  var rng = random.new(seed), ends = weave.Ends.new(1), bytes = List<u8>()
  for knot in 0..knots {
    ends.weave(knot, [u8(rng.below(256))], (_, made) => bytes.push(made[0]))
  }

  stored = List.filled_by(bytes.size, _ => rng.below(100) >= percent_lost)

  origins = peeled(stored)
  expect origins.map(origin => origin is not :missing) == plain_known(stored)
  expect origins.map(origin => origin is :stored) == stored
  for block, origin in origins {
    if origin is not :missing { expect byte_of(origins, bytes, block) == bytes[block] }
  }
}

// Tries every choice of this many lanes to lose.
fn survives(knots: Int, lost_lanes: Int, has_ends: Bool) -> Bool {
  for lost in 0..1 << lattice.lanes {
    if u8(lost).count_ones() != lost_lanes { continue }
    var stored = List.filled_by(knots * 4, block => (lost >> lattice.lane_of(block)) & 1 == 0)
    if has_ends {
      for block in lattice.end_blocks(knots) { stored[block] = true }
    }

    if peeled(stored).has(:missing) { return false }
  }

  true
}

test "any five lanes can be lost, or any three along with the chain ends" {
  for knots in 0..=70 {
    expect survives(knots, 5, has_ends: true)
    expect survives(knots, 3, has_ends: false)
  }

  expect survives(1000, 5, has_ends: true)
  expect not survives(70, 6, has_ends: true)
  expect not survives(70, 4, has_ends: false)
}
