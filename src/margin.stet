// Proves how many cards a collection of any size can lose. There's no code here.
//
// Both proofs go forward a knot at a time. The parities that lead into a knot are known by then, so
// any one of its four blocks gives the other three.
import ./catalog { Card, Catalog }
import ./lattice { Lane }
import ./peel { Origin, count_gaps, is_finished, is_gap, parity_before }
import ./plan { is_in_reach, is_on_any, is_settled }

// Every block is in reach if the chain ends are available, and no more than five cards are lost or
// damaged. Without the ends, it's three.
pub proof fn all_is_in_reach(collection: Catalog, available: [Bool], away: [Card], lost: [Card]) {
  require available.size == 4 * collection.knots()
  require every block in 0..available.size {
    available[block] or is_on_any(collection, away, block) or is_on_any(collection, lost, block)
  }

  require lost.size <= 3
    or (lost.size <= 5 and every block in 0..available.size {
      if lattice.is_end(block, collection.knots()) { available[block] }
    })

  claim every block in 0..available.size { is_in_reach(collection, available, away, block) }

  lanes = lost.map(card => card.lane)
  prove every end: List<Origin> {
    if is_settled(end, collection, available, away) {
      every block in 0..end.size { not is_gap(end, block) }
    }
  } by {
    if lost.size <= 3 {
      three_lanes_can_be_lost(end, lanes)
    } else {
      five_lanes_can_be_lost(end, lanes)
    }
  }
}

// Whether every missing block is in one of these lanes.
spec fn lacks_only(origins: [Origin], lanes: [Lane]) -> Bool {
  every block in 0..origins.size {
    if is_gap(origins, block) { lanes.has(lattice.lane_of(block)) }
  }
}

// Whether the last parity of every strand can be had.
spec fn has_ends(origins: [Origin]) -> Bool {
  every link in origins.size..origins.size + 20 {
    if link % 4 != 0 { not is_gap(origins, parity_before(link)) }
  }
}

// A finished search leaves nothing missing if five lanes were lost, and the chain ends weren't.
pub proof fn five_lanes_can_be_lost(origins: [Origin], lost: [Lane]) {
  require origins.size % 4 == 0, is_finished(origins), has_ends(origins)
  require lost.size <= 5, lacks_only(origins, lost)

  claim every block in 0..origins.size { not is_gap(origins, block) }

  prove every knot in 0..=origins.size / 4 { is_whole_before(origins, knot) } by {
    if knot > 0 { two_lanes_give_a_knot(origins, lost, knot - 1) }
  }
}

// Nor does it if three lanes were lost, along with the chain ends.
pub proof fn three_lanes_can_be_lost(origins: [Origin], lost: [Lane]) {
  require origins.size % 4 == 0, is_finished(origins)
  require lost.size <= 3, lacks_only(origins, lost)

  claim every block in 0..origins.size { not is_gap(origins, block) }

  prove every knot in 0..=origins.size / 4 { is_whole_before(origins, knot) } by {
    if knot > 0 { four_lanes_give_a_knot(origins, lost, knot - 1) }
  }
}

spec fn is_whole_before(origins: [Origin], knot: Int) -> Bool {
  every block in 0..4 * knot { not is_gap(origins, block) }
}

// Whether the lane that's this many after the knot's own is lost.
spec fn is_lost(lost: [Lane], knot: Int, offset: Int) -> Bool {
  any lane in lost { lane == (knot + offset) % 7 }
}

proof fn four_lanes_give_a_knot(origins: [Origin], lost: [Lane], knot: Size) {
  require 4 * knot + 4 <= origins.size, is_finished(origins), is_whole_before(origins, knot)
  require lost.size <= 3, lacks_only(origins, lost)

  claim is_whole_before(origins, knot + 1)

  gaps_are_in_lost_lanes(origins, lost, knot, 0)
}

proof fn gaps_are_in_lost_lanes(origins: [Origin], lost: [Lane], knot: Size, ahead: Size) {
  require lacks_only(origins, lost)

  claim if is_gap(origins, 4 * (knot + ahead)) { is_lost(lost, knot, ahead % 7) }
  claim if is_gap(origins, 4 * (knot + ahead) + 1) { is_lost(lost, knot, (ahead + 2) % 7) }
  claim if is_gap(origins, 4 * (knot + ahead) + 2) { is_lost(lost, knot, (ahead + 5) % 7) }
  claim if is_gap(origins, 4 * (knot + ahead) + 3) { is_lost(lost, knot, (ahead + 4) % 7) }
}

// Past its end, a braid may as well go on with zeros for data, so its parities are the chain ends.
proof fn two_give_the_third(origins: [Origin], knot: Size) {
  require origins.size % 4 == 0, is_finished(origins), has_ends(origins)

  claim count_gaps(origins, 4 * knot + 1) != 1
  claim count_gaps(origins, 4 * knot + 2) != 1
  claim count_gaps(origins, 4 * knot + 3) != 1
}

proof fn two_lanes_are_left(lost: [Lane], knot: Size) {
  require lost.size <= 5

  claim Int(is_lost(lost, knot, 0))
      + Int(is_lost(lost, knot, 1))
      + Int(is_lost(lost, knot, 2))
      + Int(is_lost(lost, knot, 3))
      + Int(is_lost(lost, knot, 4))
      + Int(is_lost(lost, knot, 5))
      + Int(is_lost(lost, knot, 6))
    <= 5
}

// If neither lane has a block of this knot, they're two of the lanes 1, 3 and 6 after its own.
// Those give a block of it by way of the links of the next eight knots.
proof fn two_lanes_give_a_knot(origins: [Origin], lost: [Lane], knot: Size) {
  require origins.size % 4 == 0, is_finished(origins), has_ends(origins)
  require 4 * knot + 4 <= origins.size, is_whole_before(origins, knot)
  require lost.size <= 5, lacks_only(origins, lost)

  claim is_whole_before(origins, knot + 1)

  two_lanes_are_left(lost, knot)
  gaps_are_in_lost_lanes(origins, lost, knot, 0)
  two_give_the_third(origins, knot)
  gaps_are_in_lost_lanes(origins, lost, knot, 1)
  two_give_the_third(origins, knot + 1)
  gaps_are_in_lost_lanes(origins, lost, knot, 2)  // Each knot on the way takes the same two steps.
  two_give_the_third(origins, knot + 2)
  gaps_are_in_lost_lanes(origins, lost, knot, 4)
  two_give_the_third(origins, knot + 4)
  gaps_are_in_lost_lanes(origins, lost, knot, 6)
  two_give_the_third(origins, knot + 6)
  gaps_are_in_lost_lanes(origins, lost, knot, 8)
  two_give_the_third(origins, knot + 8)
}
