// Works out which missing blocks can be rebuilt, and from which pairs. It never looks at their
// bytes.
import ./lattice { Block }

// Where a block can be had from. `rebuilt` holds how far the link that gives it is from the block's
// own number, which keeps an Origin to two bytes.
pub type Origin = stored | missing | rebuilt(u8)

// Marks each missing block that can be rebuilt, using each one to unlock others. `origins` has an
// entry for every block. The search is breadth first, so each block is as few steps as it can be
// from the stored ones.
pub fn work_along_chains(edit origins: [Origin]) {
  claim is_finished(origins)
  claim every block in 0..origins.size {
    if (old origins)[block] is not :missing { origins[block] == (old origins)[block] }
  }

  // It marks no block that it can't rebuild.
  claim every block in 0..origins.size {
    (origins[block] is :stored) == ((old origins)[block] is :stored)
  }

  claim if is_grounded(old origins) { is_grounded(origins) }
  claim is_forced(old origins, origins)

  var queue = List<Block>()
  for link in 0..origins.size {
    invariant every seen in 0..link {
      if has_one_gap(origins, seen) { queue.has(seen) }
    }

    if only_gap(origins, link) is not none { queue.push(link) }
  }

  var done: Size = 0
  while done < queue.size {
    // Every link that would unlock a block is still waiting in the queue.
    invariant every link in 0..origins.size {
      if has_one_gap(origins, link) { queue[done..].has(link) }
    }

    // Each block is marked only after its pair, so none rests on itself.
    invariant if is_grounded(old origins) { is_grounded(origins) }

    link = queue[done]
    done += 1
    block = only_gap(origins, link) else continue
    spec before = origins
    origins[block] = :rebuilt(u8(link - block))
    proof one_step_is_right(old origins, before, origins, link, block)
    for other in links_with(block) {
      if only_gap(origins, other) is not none { queue.push(other) }
    }
  }
}

// Returns the pair whose XOR is this block, or none if it's stored or missing. At the start of a
// chain the pair has only one block, since the other is zeros.
pub fn pair_for(origins: [Origin], block: Block) -> List<Block>? {
  claim (result is not none) == is_rebuilt(origins, block)
  claim if result is some(pair) {
    every part: Block { pair.has(part) == is_in_pair(origins, block, part) }
  }

  :rebuilt(distance) = origins[block] else return none
  link = block + distance
  var members: List<Block> = [lattice.data_of(link), link]
  if lattice.previous(link) is some(before) { members.push(before) }
  members.filter(member => member != block)
}

// Returns a link's missing block, if there's such a link and it lacks exactly one.
fn only_gap(origins: [Origin], link: Block) -> Block? {
  claim (result is not none) == has_one_gap(origins, link)
  claim if result is some(block) { is_in_link(block, link) and is_gap(origins, block) }

  if link >= origins.size or not lattice.is_parity(link) { return none }
  data = lattice.data_of(link)
  lacks_link = origins[link] is :missing
  lacks_data = origins[data] is :missing
  if lattice.previous(link) is some(before) and origins[before] is :missing {
    return if lacks_link or lacks_data { none } else { before }
  }

  if lacks_link == lacks_data { none } else if lacks_link { link } else { data }
}

// Returns the links that a block is in. A parity is in only two, so one of them is repeated.
fn links_with(block: Block) -> [Block; 3] {
  if lattice.is_parity(block) {
    [block, block, lattice.next(block)]
  } else {
    [block + 1, block + 2, block + 3]
  }
}

// The rest of this file states the rule that a block is never left missing while a chain of
// available pairs can rebuild it. It describes the braid afresh, without the code's helpers.

// The parity before this one. That's negative at the start of a chain, where it stands for zeros.
pub spec fn parity_before(link: Int) -> Int {
  link - if link % 4 == 1 { 4 } else if link % 4 == 2 { 8 } else { 20 }
}

spec fn is_link(origins: [Origin], link: Int) -> Bool { 0 <= link < origins.size and link % 4 != 0 }

spec fn is_in_link(block: Int, link: Int) -> Bool {
  block == link or block == link - link % 4 or block == parity_before(link)
}

pub spec fn is_gap(origins: [Origin], block: Int) -> Bool {
  0 <= block < origins.size and origins[block] is :missing
}

pub spec fn count_gaps(origins: [Origin], link: Int) -> Int {
  Int(is_gap(origins, link))
    + Int(is_gap(origins, link - link % 4))
    + Int(is_gap(origins, parity_before(link)))
}

pub spec fn has_one_gap(origins: [Origin], link: Int) -> Bool {
  is_link(origins, link) and count_gaps(origins, link) == 1
}

pub spec fn is_finished(origins: [Origin]) -> Bool {
  every link in 0..origins.size { not has_one_gap(origins, link) }
}

pub spec fn is_rebuilt(origins: [Origin], block: Int) -> Bool {
  0 <= block < origins.size and origins[block] is :rebuilt(_)
}

// The link that a rebuilt block comes from.
pub spec fn link_for(origins: [Origin], block: Int) -> Int {
  if origins.get(block) is some(:rebuilt(distance)) { block + distance } else { -1 }
}

pub spec fn is_in_pair(origins: [Origin], block: Int, part: Int) -> Bool {
  part >= 0 and part != block and is_in_link(part, link_for(origins, block))
}

// Whether each rebuilt block comes from a link that it's in, and whose other blocks aren't missing.
pub spec fn has_pairs(origins: [Origin]) -> Bool {
  every block in 0..origins.size {
    link = link_for(origins, block)
    if is_rebuilt(origins, block) {
      is_link(origins, link) and is_in_link(block, link) and count_gaps(origins, link) == 0
    }
  }
}

// A height for each block, in the order that they could be rebuilt.
pub spec data Heights { of: List<Int> }

pub spec fn has_lower_pairs(origins: [Origin], heights: Heights) -> Bool {
  heights.of.size == origins.size and every block in 0..origins.size {
    every part in 0..origins.size {
      if is_rebuilt(origins, block) and is_in_pair(origins, block, part) {
        heights.of[part] < heights.of[block]
      }
    }
  }
}

// Whether following pairs from any rebuilt block leads down to stored ones, and never in a circle.
pub spec fn is_grounded(origins: [Origin]) -> Bool {
  has_pairs(origins) and any heights: Heights { has_lower_pairs(origins, heights) }
}

spec fn raised(heights: Heights, block: Int, link: Int) -> Heights {
  require 0 <= block < heights.of.size

  highest = max(
    max(heights.of.get(link) else 0, heights.of.get(link - link % 4) else 0),
    heights.of.get(parity_before(link)) else 0,
  )
  Heights { of: heights.of.with_item_at(block, highest + 1) }
}

// Whether `more` lacks no block that `fewer` has.
pub spec fn covers(more: [Origin], fewer: [Origin]) -> Bool {
  more.size == fewer.size and every block in 0..more.size {
    if is_gap(more, block) { is_gap(fewer, block) }
  }
}

// Whether every finished search from `start` has all of these blocks.
pub spec fn is_forced(start: [Origin], origins: [Origin]) -> Bool {
  every end: List<Origin> {
    if is_finished(end) and covers(end, start) { covers(end, origins) }
  }
}

proof fn one_step_is_right(
  start: [Origin],
  before: [Origin],
  after: [Origin],
  link: Block,
  block: Block,
) {
  require has_one_gap(before, link), is_in_link(block, link), is_gap(before, block)
  require after.size == before.size, link_for(after, block) == link
  require every other in 0..after.size { other == block or after[other] == before[other] }

  claim if is_grounded(before) { is_grounded(after) }
  claim if is_forced(start, before) { is_forced(start, after) }

  prove every heights: Heights {
    if has_pairs(before) and has_lower_pairs(before, heights) {
      has_lower_pairs(after, raised(heights, block, link))
    }
  }
}

// Whether a block is available, or can be had by XORing pairs in the links that are listed, in
// order.
pub spec fn can_be_had(origins: [Origin], links: [Int], block: Int) -> Bool {
  link = links.last() else return not is_gap(origins, block)
  earlier = links[..links.size - 1]
  can_be_had(origins, earlier, block)
    or (is_link(origins, link)
      and is_in_link(block, link)
      and (block == link or can_be_had(origins, earlier, link))
      and (block == link - link % 4 or can_be_had(origins, earlier, link - link % 4))
      and (block == parity_before(link) or can_be_had(origins, earlier, parity_before(link))))
}

// Whatever series of pairs would rebuild a block, `work_along_chains` doesn't leave it missing. The
// `require` line follows from what that function claims.
pub proof fn no_chain_is_overlooked(start: [Origin], end: [Origin], links: [Int], block: Int) {
  require is_finished(end), covers(end, start)

  claim if can_be_had(start, links, block) { not is_gap(end, block) }

  if links.last() is some(link) {
    earlier = links[..links.size - 1]
    no_chain_is_overlooked(start, end, earlier, block)
    no_chain_is_overlooked(start, end, earlier, link)
    no_chain_is_overlooked(start, end, earlier, link - link % 4)
    no_chain_is_overlooked(start, end, earlier, parity_before(link))
  }
}
