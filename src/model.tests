// Helpers for the tests that compare the code with a plain version.
import random
import ./catalog { Batch, Card, Catalog }

// The plain version of repair. It goes over every link again and again, until it learns nothing
// more.
pub fn plain_known(stored: [Bool]) -> List<Bool> {
  var known = copy stored, has_learned = true
  while has_learned {
    has_learned = false
    for knot in 0..known.size / 4 {
      for chain, back in [1, 2, 5] {
        var link: List<Int> = [4 * knot, 4 * knot + chain + 1]
        if knot >= back { link.push(4 * (knot - back) + chain + 1) }
        if link.count(block => not known[block]) != 1 { continue }
        for block in link { known[block] = true }
        has_learned = true
      }
    }
  }

  known
}

// Each lane moves on to its next card at times of its own.
pub fn random_catalog(edit rng: random.Rng) -> Catalog {
  var collection = Catalog { id: 0, block_size: 1, card_size: 0 }
  var cards: [catalog.CardNumber; 7] = [1; 7]
  for _ in 0..rng.below(9) {
    first = collection.knots()
    collection.batches.push(Batch { first, end: first + 1 + rng.below(9), tag: 0, cards })
    for edit number in cards { number += Int(rng.below(3) == 0) }
  }

  collection
}

pub fn known_with(collection: Catalog, available: [Bool], cards: [Card]) -> List<Bool> {
  plain_known(
    List.filled_by(
      available.size,
      block => available[block] or cards.has(collection.card_of(block)),
    )
  )
}
