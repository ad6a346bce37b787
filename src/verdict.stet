// Says whether a place is safe to lose. It goes by the catalog alone, and reads no card.
import ./catalog { Card, Recording, Saved }
import ./lattice
import ./plan

// `needed` has how many recordings would be hurt, and the cards to move so that none would.
pub type Verdict = safe | needed(recordings: Size, to_move: List<Card>)

// Supposes that every other card is sound.
pub fn on_losing(saved: Saved, cards: [Card]) -> Verdict uses nothing {
  claim match result {
    :safe => is_safe_to_lose(saved, cards)
    :needed(count, to_move) => count > 0
      and count == saved.catalog.recordings.count(recording => is_hurt(saved, cards, recording))
      and is_safe_to_lose(saved, cards.filter(card => not to_move.has(card)))
  }

  count = count_hurt(saved, cards)
  if count == 0 { return :safe }

  var staying = List<Card>()
  for card in cards {
    staying.push(card)
    if count_hurt(saved, staying) > 0 { _ = staying.pop() }
  }

  :needed(count, cards.filter(card => not staying.has(card)))
}

fn count_hurt(saved: Saved, lost: [Card]) -> Size {
  claim result == saved.catalog.recordings.count(recording => is_hurt(saved, lost, recording))

  collection = saved.catalog
  is_lost = plan.find_lost(collection, blocks_left(saved, lost), [])
  collection.recordings.count(recording => {
    collection.blocks_of(recording).any(block => is_lost[block])
  })
}

fn blocks_left(saved: Saved, lost: [Card]) -> List<Bool> {
  claim result == left_without(saved, lost)

  knots = saved.catalog.knots()
  var is_left = List.filled(knots * lattice.roles, true)
  for card in lost {
    for block in saved.catalog.blocks_on(card) { is_left[block] = false }
  }

  if saved.ends is not none {
    for block in lattice.end_blocks(knots) { is_left[block] = true }
  }

  is_left
}

// Says of each block whether it's on some other card, or is a chain end that's been kept.
pub spec fn left_without(saved: Saved, lost: [Card]) -> [Bool] {
  range_list(0, 4 * saved.catalog.knots()).map(
    block => not plan.is_on_any(saved.catalog, lost, block)
      or (saved.ends is not none and lattice.is_end(block, saved.catalog.knots()))
  )
}

spec fn is_hurt(saved: Saved, lost: [Card], recording: Recording) -> Bool {
  any block in saved.catalog.blocks_of(recording) {
    not plan.is_in_reach(saved.catalog, left_without(saved, lost), [], block)
  }
}

pub spec fn is_safe_to_lose(saved: Saved, lost: [Card]) -> Bool {
  every recording in saved.catalog.recordings { not is_hurt(saved, lost, recording) }
}
