// Works out which missing blocks can be rebuilt, and from which pairs. It never looks at their
// bytes.
import ./lattice { Block }

// Where a block can be had from. `rebuilt` holds how far the link that gives it is from the block's
// own number, which keeps an Origin to two bytes.
pub type Origin = stored | missing | rebuilt(u8)

// The two blocks whose XOR is a third. At the start of a chain there's only one, which is a copy.
pub data Pair { first: Block, second: Block? }

// Marks each missing block that can be rebuilt, using each one to unlock others. `origins` has an
// entry for every block. The search is breadth first, so each block is as few steps as it can be
// from the stored ones.
pub fn work_along_chains(edit origins: [Origin]) {
  var queue = List<Block>()
  for link in 0..origins.size {
    if only_gap(origins, link) is not none { queue.push(link) }
  }

  var done: Size = 0
  while done < queue.size {
    link = queue[done]
    done += 1
    block = only_gap(origins, link) else continue
    origins[block] = :rebuilt(u8(link - block))
    for other in links_with(block) {
      if only_gap(origins, other) is not none { queue.push(other) }
    }
  }
}

// Returns the pair that a block is rebuilt from, or none if it's stored or missing.
pub fn pair_for(origins: [Origin], block: Block) -> Pair? {
  :rebuilt(distance) = origins[block] else return none
  link = block + distance
  data = lattice.data_of(link)
  if block == data {
    Pair { first: link, second: lattice.previous(link) }
  } else if block == link {
    Pair { first: data, second: lattice.previous(link) }
  } else {
    Pair { first: data, second: link }
  }
}

// Returns a link's missing block, if there's such a link and it lacks exactly one.
fn only_gap(origins: [Origin], link: Block) -> Block? {
  if link >= origins.size or not lattice.is_parity(link) { return none }
  data = lattice.data_of(link)
  lacks_link = origins[link] is :missing
  lacks_data = origins[data] is :missing
  if lattice.previous(link) is some(before) and origins[before] is :missing {
    return if lacks_link or lacks_data { none } else { before }
  }

  if lacks_link == lacks_data { none } else if lacks_link { link } else { data }
}

// Returns the links that a block is in. A parity is in only two, so one of them is repeated.
fn links_with(block: Block) -> [Block; 3] {
  if lattice.is_parity(block) {
    [block, block, lattice.next(block)]
  } else {
    [block + 1, block + 2, block + 3]
  }
}
