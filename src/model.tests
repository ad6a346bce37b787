// Helpers for the tests that compare the code with a plain version.
import random
import ./catalog { Batch, Card, Catalog }
import ./lattice { Block }

// The plain version of repair. It goes over every link again and again, until it learns nothing
// more.
pub fn plain_known(stored: [Bool]) -> List<Bool> {
  var known = copy stored, has_learned = true
  while has_learned {
    has_learned = false
    for knot in 0..known.size / 4 {
      for chain, back in [1, 2, 5] {
        var link: List<Int> = [4 * knot, 4 * knot + chain + 1]
        if knot >= back { link.push(4 * (knot - back) + chain + 1) }
        if link.count(block => not known[block]) != 1 { continue }
        for block in link { known[block] = true }
        has_learned = true
      }
    }
  }

  known
}

// Each lane moves on to its next card at times of its own.
pub fn random_catalog(edit rng: random.Rng) -> Catalog {
  var collection = Catalog { id: 0, block_size: 1, card_size: 0 }
  var cards: [catalog.CardNumber; 7] = [1; 7]
  for _ in 0..rng.below(9) {
    first = collection.knots()
    collection.batches.push(Batch { first, end: first + 1 + rng.below(9), tag: 0, cards })
    for edit number in cards { number += Int(rng.below(3) == 0) }
  }

  collection
}

pub data Losses {
  collection: Catalog,
  available: List<Bool>,
  away: List<Card>,
  wanted: List<Block>,
}

// Draws a collection with some cards lost, some of the rest away, and a few blocks damaged. The two
// numbers are limits on those shares, in percent.
pub fn random_losses(edit rng: random.Rng, lost_below: Int, away_from: Int) -> Losses {
  collection = random_catalog(edit rng)
  (percent_lost, percent_away) = (rng.below(lost_below), away_from + rng.below(101 - away_from))
  left = collection.cards().filter(_ => rng.below(100) >= percent_lost)
  away = left.filter(_ => rng.below(100) < percent_away)
  blocks = List.filled_by(collection.knots() * 4, block => Block(block))
  available = blocks.map(block => {
    card = collection.card_of(block)
    left.has(card) and not away.has(card) and rng.below(20) > 0
  })

  rarity = 1 + rng.below(20)
  wanted = blocks.filter(_ => rng.below(rarity) == 0)
  Losses { collection, available, away, wanted }
}

pub fn known_with(collection: Catalog, available: [Bool], cards: [Card]) -> List<Bool> {
  plain_known(
    List.filled_by(
      available.size,
      block => available[block] or cards.has(collection.card_of(block)),
    )
  )
}
