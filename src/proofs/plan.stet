// The lemmas and terms that only the proofs in plan.stet use.
part of plan

// Whether a search has the available blocks, and only what follows from them.
spec fn is_partway(origins: [Origin], available: [Bool]) -> Bool {
  has_available(origins, available) and every end: List<Origin> {
    if peel.is_finished(end) and has_available(end, available) { peel.covers(end, origins) }
  }
}

spec fn is_counted(collection: Catalog, reads: Map<Card, Int>, block: Block) -> Bool {
  any card: Card { reads.has(card) and collection.puts_on(card, block) }
}

spec fn is_fetched(here: [Origin], everywhere: [Origin], block: Int) -> Bool {
  is_gap(here, block) and everywhere.get(block) is some(:stored)
}

pub proof fn more_cards_reach_more(
  collection: Catalog,
  available: [Bool],
  fewer: [Card],
  more: [Card],
) {
  require every card in fewer { more.has(card) }

  claim every block: Block {
    if is_in_reach(collection, available, fewer, block) {
      is_in_reach(collection, available, more, block)
    }
  }
}

proof fn a_needed_card_stays_needed(
  collection: Catalog,
  available: [Bool],
  fewer: [Card],
  more: [Card],
) {
  require every card in fewer { more.has(card) }

  claim every card in fewer {
    every block: Block {
      if needs_card(collection, available, more, card, block) {
        needs_card(collection, available, fewer, card, block)
      }
    }
  }

  prove every card in fewer {
    every block: Block {
      if needs_card(collection, available, more, card, block) {
        needs_card(collection, available, fewer, card, block)
      }
    }
  } by {
    more_cards_reach_more(collection, available, without(fewer, card), without(more, card))
  }
}

// A finished search that has the stored blocks of a schedule has the rebuilt ones too.
proof fn a_schedule_needs_only_what_it_reads(origins: [Origin], steps: [Step], end: [Origin]) {
  require peel.has_pairs(origins), rebuilds_before_use(origins, steps)
  require end.size == origins.size, peel.is_finished(end)
  require every step in steps {
    every block in 0..origins.size {
      if step.takes(origins, block) and origins[block] is :stored { not is_gap(end, block) }
    }
  }

  claim every step in steps {
    is_gap(origins, step.block()) or not is_gap(end, step.block())
  }

  if steps.last() is some(step) {
    earlier = steps[..steps.size - 1]
    a_schedule_needs_only_what_it_reads(origins, earlier, end)
    prove every block in 0..origins.size {
      if step.takes(origins, block) and not is_gap(origins, block) { not is_gap(end, block) }
    }
  }
}
