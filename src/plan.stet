// Decides how to get some blocks: from what's at hand, after fetching some cards, or not at all.
part proofs/plan

import ./catalog { Card, Catalog }
import ./lattice { Block }
import ./peel { Origin, is_gap, is_rebuilt }

// - `origins`: where each block comes from, using only what's at hand.
// - `fetch`: the cards that the wanted blocks need besides. None of them could be left out.
// - `lost`: the wanted blocks that couldn't be had even with every card that's away.
pub data Plan { origins: List<Origin>, fetch: List<Card> = [], lost: List<Block> = [] }

pub type Step = rebuild(Block) | deliver(Block)

// `available` says of each block whether it can be read now, and `away` has the cards that could be
// fetched.
pub fn make(collection: Catalog, available: [Bool], away: [Card], wanted: [Block]) -> Plan {
  proved require collection.is_in_order()

  // A block is called lost just if no chain of pairs leads to it, even with every card that's away.
  claim every block: Block {
    result.lost.has(block)
      == (wanted.has(block) and not is_in_reach(collection, available, away, block))
  }

  // The cards to fetch are away, they're enough for all the rest, and each one is needed.
  claim every card in result.fetch { away.has(card) }
  claim every block in wanted {
    result.lost.has(block) or is_in_reach(collection, available, result.fetch, block)
  }

  claim every card in result.fetch {
    any block in wanted {
      not result.lost.has(block) and needs_card(collection, available, result.fetch, card, block)
    }
  }

  // With nothing to fetch, it says how to get every block that isn't lost.
  claim if result.fetch.is_empty() { result.gives_all_but_the_lost(wanted) }

  claim peel.is_grounded(result.origins)

  var here = origins_of(available)
  if not has_all(here, wanted) { peel.work_along_chains(edit here) }
  if has_all(here, wanted) { return Plan { origins: here } }

  everywhere = with_cards(collection, here, away)
  lost = wanted.filter(block => everywhere[block] is :missing)
  far = wanted.filter(block => here[block] is :missing and everywhere[block] is not :missing)

  // Start from the cards of the shortest repair, and drop each that the others can do without.
  used = cards_used(collection, here, everywhere, far)
  prove every card in used { away.has(card) } by { catalog.batches_are_in_order(collection) }
  var fetch = drop_spare_cards(collection, proof_only(available), here, used, far)
  spec needed = fetch
  fetch.sort_by(card => (card.number, card.lane))
  proof more_cards_reach_more(collection, available, needed, fetch)
  proof a_needed_card_stays_needed(collection, available, fetch, needed)
  prove if fetch.is_empty() { is_settled(here, collection, available, fetch) }
  Plan { origins: here, fetch, lost }
}

fn drop_spare_cards(
  collection: Catalog,
  available: ProofOnly<List<Bool>>,
  here: [Origin],
  cards: [Card],
  wanted: [Block],
) -> List<Card> {
  proved require is_partway(here, available)
  proved require every block in wanted {
    block < here.size and is_in_reach(collection, available, cards, block)
  }

  claim every card in result { cards.has(card) }
  claim every block in wanted { is_in_reach(collection, available, result, block) }
  claim every card in result {
    any block in wanted { needs_card(collection, available, result, card, block) }
  }

  var kept = copy cards
  for at, card in cards {
    invariant every tried in cards[..at] {
      if kept.has(tried) {
        any block in wanted { needs_card(collection, available, kept, tried, block) }
      }
    }

    others = kept.filter(other => other != card)
    proof a_needed_card_stays_needed(collection, available, others, kept)
    if has_all(with_cards(collection, here, others), wanted) { kept = others }
  }

  kept
}

// Says of each block whether it's out of reach even with every card that's away.
pub fn find_lost(collection: Catalog, available: [Bool], away: [Card]) -> List<Bool> {
  claim result.size == available.size
  claim every block in 0..available.size {
    result[block] == not is_in_reach(collection, available, away, block)
  }

  with_cards(collection, origins_of(available), away).map(origin => origin is :missing)
}

// Returns the steps that deliver the wanted blocks in order. Each block is rebuilt only once, after
// its pair and as late as it can be, so that few have to be held at a time.
pub fn schedule(origins: [Origin], wanted: [Block]) -> List<Step> {
  claim rebuilds_before_use(origins, result)
  claim deliveries(result) == wanted

  var steps = List<Step>(), is_done = List.filled(origins.size, false), stack = List<Block>()
  for at, block in wanted {
    invariant rebuilds_before_use(origins, steps) and deliveries(steps) == wanted[..at]
    invariant every done in 0..origins.size {
      if is_done[done] and is_rebuilt(origins, done) { steps.has(:rebuild(done)) }
    }

    stack.push(block)
    while stack.last() is some(top) {
      invariant rebuilds_before_use(origins, steps) and deliveries(steps) == wanted[..at]
      invariant every done in 0..origins.size {
        if is_done[done] and is_rebuilt(origins, done) { steps.has(:rebuild(done)) }
      }

      invariant if stack.is_empty() {
        block < is_done.size and is_done[block]
      } else {
        stack[0] == block
      }

      if not is_done[top] and peel.pair_for(origins, top) is some(pair) {
        if pair.first_where(part => not is_done[part]) is some(part) {
          stack.push(part)
          continue
        }

        steps.push(:rebuild(top))
      }

      is_done[top] = true
      _ = stack.pop()
    }

    steps.push(:deliver(block))
  }

  steps
}

fn origins_of(available: [Bool]) -> List<Origin> {
  claim result.size == available.size
  claim every block in 0..available.size {
    result[block] == if available[block] { Origin.stored } else { Origin.missing }
  }

  claim peel.is_grounded(result)

  origins = available.map(is_available => if is_available { Origin.stored } else { Origin.missing })
  prove peel.has_lower_pairs(origins, peel.Heights { of: range_list(0, origins.size) })
  origins
}

fn has_all(origins: [Origin], blocks: [Block]) -> Bool {
  blocks.all(block => origins[block] is not :missing)
}

// Returns where each block would come from if these cards were at hand too.
fn with_cards(collection: Catalog, here: [Origin], cards: [Card]) -> List<Origin> {
  claim result.size == here.size
  claim if peel.is_grounded(here) { peel.is_grounded(result) }
  claim every block in 0..here.size {
    if is_gap(here, block) and result[block] is :stored { is_on_any(collection, cards, block) }
  }

  claim every available: List<Bool> {
    if is_partway(here, available) {
      every block in 0..here.size {
        is_gap(result, block) == not is_in_reach(collection, available, cards, block)
      }
    }
  }

  var origins = copy here
  for at, card in cards {
    invariant every block in 0..here.size {
      origins[block]
        == if is_gap(here, block) and is_on_any(collection, cards[..at], block) {
          Origin.stored
        } else {
          here[block]
        }
    }

    blocks = collection.blocks_on(card)
    for done, block in blocks {
      invariant every other in 0..here.size {
        origins[other]
          == if is_gap(here, other)
              and (is_on_any(collection, cards[..at], other) or blocks[..done].has(other)) {
                Origin.stored
              } else {
                here[other]
              }
      }

      if origins[block] is :missing { origins[block] = :stored }
    }
  }

  peel.work_along_chains(edit origins)
  prove every available: List<Bool> {
    if is_partway(here, available) {
      every block in 0..here.size {
        is_gap(origins, block) == not is_in_reach(collection, available, cards, block)
      }
    }
  } by {
    prove is_settled(origins, collection, available, cards)
  }

  origins
}

// Returns the absent cards that the wanted blocks would be read from, the least used first.
fn cards_used(
  collection: Catalog,
  here: [Origin],
  everywhere: [Origin],
  wanted: [Block],
) -> List<Card> {
  proved require collection.is_in_order(), here.size == everywhere.size, peel.has_pairs(everywhere)
  proved require every block in wanted { not is_gap(everywhere, block) }

  claim every card in result {
    any block in 0..here.size {
      is_fetched(here, everywhere, block) and collection.puts_on(card, block)
    }
  }

  claim every end: List<Origin> {
    if peel.is_finished(end) and peel.covers(end, here) and has_cards(end, collection, result) {
      every block in wanted { not is_gap(end, block) }
    }
  }

  var reads = Map<Card, Int>()
  steps = schedule(everywhere, wanted)
  for at, step in steps {
    invariant every card, _ in reads {
      any block in 0..here.size {
        is_fetched(here, everywhere, block) and collection.puts_on(card, block)
      }
    }

    invariant every block in 0..here.size {
      if is_fetched(here, everywhere, block)
          and any earlier in steps[..at] { earlier.takes(everywhere, block) } {
        is_counted(collection, reads, block)
      }
    }

    inputs = step.inputs(everywhere)
    for done, block in inputs {
      invariant every other in 0..here.size {
        if is_fetched(here, everywhere, other)
            and (inputs[..done].has(other)
              or any earlier in steps[..at] { earlier.takes(everywhere, other) }) {
          is_counted(collection, reads, other)
        }
      }

      if here[block] is :missing and everywhere[block] is :stored {
        reads.increment(collection.card_of(block))
      }
    }
  }

  cards = reads.keys().sorted_by(card => reads[card])
  prove every end: List<Origin> {
    if peel.is_finished(end) and peel.covers(end, here) and has_cards(end, collection, cards) {
      every block in wanted { not is_gap(end, block) }
    }
  } by {
    a_schedule_needs_only_what_it_reads(everywhere, steps, end)
    prove every block in wanted { steps.has(:deliver(block)) }
  }

  cards
}

// Returns the blocks whose bytes this step takes.
pub fn Step.inputs(self, origins: [Origin]) -> List<Block> {
  claim every block: Block { result.has(block) == @takes(origins, block) }

  match self {
    :rebuild(block) => peel.pair_for(origins, block) else panic("only a rebuilt block is scheduled")
    :deliver(block) => [block]
  }
}

pub spec fn Plan.gives_all_but_the_lost(self, wanted: [Block]) -> Bool {
  every block in wanted { is_gap(@origins, block) == @lost.has(block) }
}

pub spec fn Step.takes(self, origins: [Origin], input: Int) -> Bool {
  match self {
    :rebuild(block) => peel.is_in_pair(origins, block, input)
    :deliver(block) => input == block
  }
}

// Whether a step takes a rebuilt block only after the step that rebuilds it.
pub spec fn rebuilds_before_use(origins: [Origin], steps: [Step]) -> Bool {
  every at, step in steps {
    (if step is :rebuild(block) { is_rebuilt(origins, block) }) and every input in 0..origins.size {
      if step.takes(origins, input) and is_rebuilt(origins, input) {
        steps[..at].has(:rebuild(input))
      }
    }
  }
}

pub spec fn deliveries(steps: [Step]) -> [Block] {
  steps.filter_map(step => if step is :deliver(block) { block } else { none })
}

// Whether a block can be had from the available blocks and those on some cards, by XORing pairs
// as often as it takes. Those are the blocks that every finished search has.
pub spec fn is_in_reach(collection: Catalog, available: [Bool], cards: [Card], block: Int) -> Bool {
  every end: List<Origin> {
    if is_settled(end, collection, available, cards) { not is_gap(end, block) }
  }
}

// So a block that any chain of pairs would rebuild is in reach, and is never called lost.
pub proof fn a_chain_puts_a_block_in_reach(
  collection: Catalog,
  available: [Bool],
  cards: [Card],
  start: [Origin],
  links: [Int],
  block: Int,
) {
  require start.size == available.size
  require every each in 0..start.size {
    is_gap(start, each) == not (available[each] or is_on_any(collection, cards, each))
  }

  claim if peel.can_be_had(start, links, block) { is_in_reach(collection, available, cards, block) }

  // No finished search overlooks that chain.
  prove every end: List<Origin> {
    if is_settled(end, collection, available, cards) and peel.can_be_had(start, links, block) {
      not is_gap(end, block)
    }
  } by {
    peel.no_chain_is_overlooked(start, end, links, block)  // This is by induction on the chain.
  }
}

// Whether a search has the available blocks and those on the cards, and no pair gives it more.
pub spec fn is_settled(
  origins: [Origin],
  collection: Catalog,
  available: [Bool],
  cards: [Card],
) -> Bool {
  peel.is_finished(origins)
    and has_available(origins, available)
    and has_cards(origins, collection, cards)
}

spec fn has_cards(origins: [Origin], collection: Catalog, cards: [Card]) -> Bool {
  every block in 0..origins.size {
    if is_on_any(collection, cards, block) { not is_gap(origins, block) }
  }
}

pub spec fn is_on_any(collection: Catalog, cards: [Card], block: Block) -> Bool {
  any card in cards { collection.puts_on(card, block) }
}

spec fn has_available(origins: [Origin], available: [Bool]) -> Bool {
  origins.size == available.size and every block in 0..origins.size {
    if available[block] { not is_gap(origins, block) }
  }
}

// Whether the other cards wouldn't be enough for this block.
pub spec fn needs_card(
  collection: Catalog,
  available: [Bool],
  cards: [Card],
  card: Card,
  block: Int,
) -> Bool {
  not is_in_reach(collection, available, without(cards, card), block)
}

pub spec fn without(cards: [Card], card: Card) -> [Card] { cards.filter(other => other != card) }

pub spec fn Step.block(self) -> Block {
  match self {
    :rebuild(block) | :deliver(block) => block
  }
}
