// Says whether a place is safe to lose. It goes by the catalog alone, and reads no card.
import ./catalog { Card, Recording, Saved }
import ./lattice { Block }
import ./peel { Origin, is_gap }
import ./plan
import ./rebuild { Sources }

// `needed` has how many recordings would be hurt, and the cards to move so that none would.
pub type Verdict = safe | needed(recordings: Size, to_move: List<Card>)

// Supposes that every other card is sound.
pub fn on_losing(saved: Saved, cards: [Card]) -> Verdict uses nothing {
  claim match result {
    :safe => is_safe_to_lose(saved, cards)
    :needed(count, to_move) => count > 0
      and count == saved.catalog.recordings.count(recording => is_hurt(saved, cards, recording))
      and is_safe_to_lose(saved, cards.filter(card => not to_move.has(card)))
  }

  count = count_hurt(saved, cards)
  if count == 0 { return :safe }

  var staying = List<Card>()
  for card in cards {
    invariant is_safe_to_lose(saved, staying)

    staying.push(card)
    if count_hurt(saved, staying) > 0 { _ = staying.pop() }
  }

  to_move = cards.filter(card => not staying.has(card))
  proof fewer_cards_are_safe_to_lose(saved, cards.filter(card => not to_move.has(card)), staying)
  :needed(count, to_move)
}

fn count_hurt(saved: Saved, lost: [Card]) -> Size {
  claim result == saved.catalog.recordings.count(recording => is_hurt(saved, lost, recording))

  collection = saved.catalog
  left = blocks_left(saved, lost)
  is_lost = plan.find_lost(collection, left, [])
  prove every block in 0..left.size { is_lost[block] == not survives(saved, lost, block) }
  collection.recordings.count(recording => {
    collection.blocks_of(recording).any(block => is_lost[block])
  })
}

fn blocks_left(saved: Saved, lost: [Card]) -> List<Bool> {
  claim result.size == 4 * saved.catalog.knots()
  claim every block in 0..result.size { result[block] == is_left(saved, lost, block) }

  knots = saved.catalog.knots()
  var left = List.filled(knots * lattice.roles, true)
  for at, card in lost {
    blocks = saved.catalog.blocks_on(card)
    for done, block in blocks {
      invariant every other in 0..left.size {
        left[other]
          == not (plan.is_on_any(saved.catalog, lost[..at], other) or blocks[..done].has(other))
      }

      left[block] = false
    }
  }

  if saved.ends is not none {
    ends = lattice.end_blocks(knots)
    for at, block in ends {
      invariant every other in 0..left.size {
        left[other] == (not plan.is_on_any(saved.catalog, lost, other) or ends[..at].has(other))
      }

      left[block] = true
    }
  }

  left
}

// Whether a block is on some other card, or is a chain end that's been kept.
spec fn is_left(saved: Saved, lost: [Card], block: Block) -> Bool {
  not plan.is_on_any(saved.catalog, lost, block)
    or (saved.ends is not none and lattice.is_end(block, saved.catalog.knots()))
}

// Whether a chain of pairs leads to a block from those that are left, as in `plan.is_in_reach`.
spec fn survives(saved: Saved, lost: [Card], block: Int) -> Bool {
  every end: List<Origin> {
    if peel.is_finished(end) and has_what_is_left(end, saved, lost) { not is_gap(end, block) }
  }
}

spec fn has_what_is_left(origins: [Origin], saved: Saved, lost: [Card]) -> Bool {
  origins.size == 4 * saved.catalog.knots() and every block in 0..origins.size {
    if is_left(saved, lost, block) { not is_gap(origins, block) }
  }
}

spec fn is_hurt(saved: Saved, lost: [Card], recording: Recording) -> Bool {
  any block in saved.catalog.blocks_of(recording) { not survives(saved, lost, block) }
}

spec fn is_safe_to_lose(saved: Saved, lost: [Card]) -> Bool {
  every recording in saved.catalog.recordings { not is_hurt(saved, lost, recording) }
}

proof fn fewer_cards_are_safe_to_lose(saved: Saved, fewer: [Card], more: [Card]) {
  require every card in fewer { more.has(card) }

  claim if is_safe_to_lose(saved, more) { is_safe_to_lose(saved, fewer) }
}

// If cards are called safe to lose, no command can lose a block of a recording for want of them.
// That's while every other card is sound, whether it's here or away, and the chain ends are as they
// were.
pub proof fn a_safe_place_costs_no_recording(saved: Saved, lost: [Card], sources: Sources) {
  require is_safe_to_lose(saved, lost)
  require sources.shelf.catalog == saved.catalog, sources.ends == saved.ends
  require sources.lacks_only(lost)

  claim every recording in saved.catalog.recordings {
    every block in saved.catalog.blocks_of(recording) { not sources.is_lost(block) }
  }
}
