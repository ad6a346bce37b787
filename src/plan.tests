import random
import ./model { known_with, random_catalog }

test "the cards to fetch are enough, each is needed, and only the hopeless is lost" (seed: u32) {
  var rng = random.new(seed)
  for _ in 0..10 {
    collection = random_catalog(edit rng)
    (percent_lost, percent_away) = (rng.below(90), rng.below(101))
    left = collection.cards().filter(_ => rng.below(100) >= percent_lost)
    away = left.filter(_ => rng.below(100) < percent_away)
    blocks = List.filled_by(collection.knots() * 4, block => Block(block))
    available = blocks.map(block => {
      card = collection.card_of(block)
      left.has(card) and not away.has(card) and rng.below(20) > 0
    })

    rarity = 1 + rng.below(20)
    wanted = blocks.filter(_ => rng.below(rarity) == 0)
    result = make(collection, available, away, wanted)

    at_best = known_with(collection, available, away)
    expect result.lost == wanted.filter(block => not at_best[block])
    expect result.fetch.all(card => away.has(card))

    fetched = known_with(collection, available, result.fetch)
    expect wanted.all(block => fetched[block] == at_best[block])
    for card in result.fetch {
      without = known_with(collection, available, result.fetch.filter(other => other != card))
      expect wanted.any(block => at_best[block] and not without[block])
    }
  }
}

test "a schedule rebuilds each block once, before it's used" (stored: List<[Bool; 4]>) {
  var origins =
    stored.flat_map(knot => knot[..].map(has => if has { Origin.stored } else { Origin.missing }))
  peel.work_along_chains(edit origins)
  wanted = List.filled_by(stored.size, knot => Block(4 * knot))

  var rebuilt = Set<Block>(), delivered = List<Block>()
  for step in schedule(origins, wanted) {
    expect step.inputs(origins)
      .all(block => origins[block] is not :rebuilt(_) or rebuilt.has(block))
    match step {
      :rebuild(block) => {
        expect not rebuilt.has(block)
        rebuilt.add(block)
      }
      :deliver(block) => delivered.push(block)
    }
  }

  expect delivered == wanted
}
