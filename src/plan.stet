// Decides how to get some blocks: from what's at hand, after fetching some cards, or not at all.
import ./catalog { Card, Catalog }
import ./lattice { Block }
import ./peel { Origin, is_gap, is_rebuilt }

// - `origins`: where each block comes from, using only what's at hand.
// - `fetch`: the cards that the wanted blocks need besides. None of them could be left out.
// - `lost`: the wanted blocks that couldn't be had even with every card that's away.
pub data Plan { origins: List<Origin>, fetch: List<Card> = [], lost: List<Block> = [] }

pub type Step = rebuild(Block) | deliver(Block)

// `available` says of each block whether it can be read now, and `away` has the cards that could be
// fetched.
pub fn make(collection: Catalog, available: [Bool], away: [Card], wanted: [Block]) -> Plan {
  var here = origins_of(available)
  if not has_all(here, wanted) { peel.work_along_chains(edit here) }
  if has_all(here, wanted) { return Plan { origins: here } }

  everywhere = with_cards(collection, here, away)
  lost = wanted.filter(block => everywhere[block] is :missing)
  far = wanted.filter(block => here[block] is :missing and everywhere[block] is not :missing)

  // Start from the cards of the shortest repair, and drop each that the others can do without.
  var fetch = cards_used(collection, here, everywhere, far)
  for card in copy fetch {
    others = fetch.filter(other => other != card)
    if has_all(with_cards(collection, here, others), far) { fetch = others }
  }

  Plan { origins: here, fetch: fetch.sorted_by(card => (card.number, card.lane)), lost }
}

// Says of each block whether it's out of reach even with every card that's away.
pub fn find_lost(collection: Catalog, available: [Bool], away: [Card]) -> List<Bool> {
  with_cards(collection, origins_of(available), away).map(origin => origin is :missing)
}

// Returns the steps that deliver the wanted blocks in order. Each block is rebuilt only once, after
// its pair and as late as it can be, so that few have to be held at a time.
pub fn schedule(origins: [Origin], wanted: [Block]) -> List<Step> {
  claim rebuilds_before_use(origins, result)
  claim deliveries(result) == wanted

  var steps = List<Step>(), is_done = List.filled(origins.size, false), stack = List<Block>()
  for at, block in wanted {
    invariant rebuilds_before_use(origins, steps) and deliveries(steps) == wanted[..at]
    invariant every done in 0..origins.size {
      if is_done[done] and is_rebuilt(origins, done) { steps.has(:rebuild(done)) }
    }

    invariant stack.is_empty()

    stack.push(block)
    while stack.last() is some(top) {
      invariant rebuilds_before_use(origins, steps) and deliveries(steps) == wanted[..at]
      invariant every done in 0..origins.size {
        if is_done[done] and is_rebuilt(origins, done) { steps.has(:rebuild(done)) }
      }

      invariant if stack.is_empty() {
        block < is_done.size and is_done[block]
      } else {
        stack[0] == block
      }

      if not is_done[top] and peel.pair_for(origins, top) is some(pair) {
        if pair.first_where(part => not is_done[part]) is some(part) {
          stack.push(part)
          continue
        }

        steps.push(:rebuild(top))
      }

      is_done[top] = true
      _ = stack.pop()
    }

    steps.push(:deliver(block))
  }

  steps
}

fn origins_of(available: [Bool]) -> List<Origin> {
  available.map(is_available => if is_available { Origin.stored } else { Origin.missing })
}

fn has_all(origins: [Origin], blocks: [Block]) -> Bool {
  blocks.all(block => origins[block] is not :missing)
}

// Returns where each block would come from if these cards were at hand too.
fn with_cards(collection: Catalog, here: [Origin], cards: [Card]) -> List<Origin> {
  var origins = copy here
  for card in cards {
    for block in collection.blocks_on(card) {
      if origins[block] is :missing { origins[block] = :stored }
    }
  }

  peel.work_along_chains(edit origins)
  origins
}

// Returns the absent cards that the wanted blocks would be read from, the least used first.
fn cards_used(
  collection: Catalog,
  here: [Origin],
  everywhere: [Origin],
  wanted: [Block],
) -> List<Card> {
  var reads = Map<Card, Int>()
  for step in schedule(everywhere, wanted) {
    for block in step.inputs(everywhere) {
      if here[block] is :missing and everywhere[block] is :stored {
        reads.increment(collection.card_of(block))
      }
    }
  }

  reads.keys().sorted_by(card => reads[card])
}

// Returns the blocks whose bytes this step takes.
pub fn Step.inputs(self, origins: [Origin]) -> List<Block> {
  claim every block: Block { result.has(block) == @takes(origins, block) }

  match self {
    :rebuild(block) => peel.pair_for(origins, block) else panic("only a rebuilt block is scheduled")
    :deliver(block) => [block]
  }
}

pub spec fn Step.takes(self, origins: [Origin], input: Int) -> Bool {
  match self {
    :rebuild(block) => peel.is_in_pair(origins, block, input)
    :deliver(block) => input == block
  }
}

// Whether a step takes a rebuilt block only after the step that rebuilds it.
pub spec fn rebuilds_before_use(origins: [Origin], steps: [Step]) -> Bool {
  every at, step in steps {
    (if step is :rebuild(block) { is_rebuilt(origins, block) }) and every input in 0..origins.size {
      if step.takes(origins, input) and is_rebuilt(origins, input) {
        steps[..at].has(:rebuild(input))
      }
    }
  }
}

pub spec fn deliveries(steps: [Step]) -> [Block] {
  steps.filter_map(step => if step is :deliver(block) { block } else { none })
}
