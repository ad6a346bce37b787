test "the neighbors of a block, worked by hand" {
  // Knot 7 has the blocks 28 to 31, and its chains come from knots 6, 5 and 2.
  expect [29, 30, 31].map(parity => previous(parity)) == [25, 22, 11]
  expect [25, 22, 11].map(parity => next(parity)) == [29, 30, 31]
  expect [28, 29, 30, 31, 25, 22, 11].map(block => lane_of(block)) == [0, 2, 5, 4, 1, 3, 6]
  expect previous(block_at(4, 3)) is none and previous(block_at(5, 3)) == 3
}

test "counting a lane's blocks agrees with listing them" (lane: Lane, first: u8, count: u8) {
  end = Int(first) + count
  listed = blocks_in_lane(lane, first, end)
  expect listed.size == count_in_lane(lane, end) - count_in_lane(lane, first)
  expect listed.all(block => lane_of(block) == lane)
}

test "the ends are the parities that have no next one" {
  knots = each(0..12)
  all = List.filled_by(knots * roles, block => block)
  expect end_blocks(knots).sorted()
    == all.filter(block => is_parity(block) and next(block) >= all.size)
}
