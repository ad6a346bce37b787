import random
import ./model { Losses, known_with, random_losses }

test "the cards to fetch are enough, each is needed, and only the hopeless is lost" (seed: u32) {
  var rng = random.new(seed)
  for _ in 0..10 {
    Losses { collection, available, away, wanted } =
      random_losses(edit rng, lost_below: 90, away_from: 0)
    result = make(collection, available, away, wanted)

    at_best = known_with(collection, available, away)
    expect result.lost == wanted.filter(block => not at_best[block])
    expect result.fetch.all(card => away.has(card))

    fetched = known_with(collection, available, result.fetch)
    expect wanted.all(block => fetched[block] == at_best[block])
    for card in result.fetch {
      without = known_with(collection, available, result.fetch.filter(other => other != card))
      expect wanted.any(block => at_best[block] and not without[block])
    }
  }
}

test "a schedule rebuilds each block once, before it's used" (stored: List<[Bool; 4]>) {
  var origins =
    stored.flat_map(knot => knot[..].map(has => if has { Origin.stored } else { Origin.missing }))
  peel.work_along_chains(edit origins)
  wanted = List.filled_by(stored.size, knot => Block(4 * knot))

  var rebuilt = Set<Block>(), delivered = List<Block>()
  for step in schedule(origins, wanted) {
    expect step.inputs(origins)
      .all(block => origins[block] is not :rebuilt(_) or rebuilt.has(block))
    match step {
      :rebuild(block) => {
        expect not rebuilt.has(block)
        rebuilt.add(block)
      }
      :deliver(block) => delivered.push(block)
    }
  }

  expect delivered == wanted
}
