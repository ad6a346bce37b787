// Decides how to get some blocks: from what's at hand, after fetching some cards, or not at all.
import ./catalog { Card, Catalog }
import ./lattice { Block }
import ./peel { Origin }

// - `origins`: where each block comes from, using only what's at hand.
// - `fetch`: the cards that the wanted blocks need besides. None of them could be left out.
// - `lost`: the wanted blocks that couldn't be had even with every card that's away.
pub data Plan { origins: List<Origin>, fetch: List<Card> = [], lost: List<Block> = [] }

pub type Step = rebuild(Block) | deliver(Block)

// `available` says of each block whether it can be read now, and `away` has the cards that could be
// fetched.
pub fn make(collection: Catalog, available: [Bool], away: [Card], wanted: [Block]) -> Plan {
  var here = origins_of(available)
  if not has_all(here, wanted) { peel.work_along_chains(edit here) }
  if has_all(here, wanted) { return Plan { origins: here } }

  everywhere = with_cards(collection, here, away)
  lost = wanted.filter(block => everywhere[block] is :missing)
  far = wanted.filter(block => here[block] is :missing and everywhere[block] is not :missing)

  // Start from the cards of the shortest repair, and drop each that the others can do without.
  var fetch = cards_used(collection, here, everywhere, far)
  for card in copy fetch {
    others = fetch.filter(other => other != card)
    if has_all(with_cards(collection, here, others), far) { fetch = others }
  }

  Plan { origins: here, fetch: fetch.sorted_by(card => (card.number, card.lane)), lost }
}

// Says of each block whether it's out of reach even with every card that's away.
pub fn find_lost(collection: Catalog, available: [Bool], away: [Card]) -> List<Bool> {
  with_cards(collection, origins_of(available), away).map(origin => origin is :missing)
}

// Returns the steps that deliver the wanted blocks in order. Each block is rebuilt only once, after
// its pair and as late as it can be, so that few have to be held at a time.
pub fn schedule(origins: [Origin], wanted: [Block]) -> List<Step> {
  var steps = List<Step>(), is_done = List.filled(origins.size, false), stack = List<Block>()
  for block in wanted {
    stack.push(block)
    while stack.last() is some(top) {
      if not is_done[top] and peel.pair_for(origins, top) is some(pair) {
        if pair.first_where(part => not is_done[part]) is some(part) {
          stack.push(part)
          continue
        }

        steps.push(:rebuild(top))
      }

      is_done[top] = true
      _ = stack.pop()
    }

    steps.push(:deliver(block))
  }

  steps
}

fn origins_of(available: [Bool]) -> List<Origin> {
  available.map(is_available => if is_available { Origin.stored } else { Origin.missing })
}

fn has_all(origins: [Origin], blocks: [Block]) -> Bool {
  blocks.all(block => origins[block] is not :missing)
}

// Returns where each block would come from if these cards were at hand too.
fn with_cards(collection: Catalog, here: [Origin], cards: [Card]) -> List<Origin> {
  var origins = copy here
  for card in cards {
    for block in collection.blocks_on(card) {
      if origins[block] is :missing { origins[block] = :stored }
    }
  }

  peel.work_along_chains(edit origins)
  origins
}

// Returns the absent cards that the wanted blocks would be read from, the least used first.
fn cards_used(
  collection: Catalog,
  here: [Origin],
  everywhere: [Origin],
  wanted: [Block],
) -> List<Card> {
  var reads = Map<Card, Int>()
  for step in schedule(everywhere, wanted) {
    for block in step.inputs(everywhere) {
      if here[block] is :missing and everywhere[block] is :stored {
        reads.increment(collection.card_of(block))
      }
    }
  }

  reads.keys().sorted_by(card => reads[card])
}

// Returns the blocks whose bytes this step takes.
pub fn Step.inputs(self, origins: [Origin]) -> List<Block> {
  match self {
    :rebuild(block) => peel.pair_for(origins, block) else panic("only a rebuilt block is scheduled")
    :deliver(block) => [block]
  }
}
