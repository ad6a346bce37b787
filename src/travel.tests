import random
import server/scenarios { remove_file, run_command }
import ./model { Losses, known_with, random_losses }
import ./scenes {
  add_noise, asks, cards_at_hand, expect_back, fetch, fill_three_sets, move_card, ok, put_away,
  start_collection, start_without_cards, with_tool,
}

const sorted_names: List<Text> = ["Cusco", "Lima", "Puno", "ayllu"]

// In `journey_of`, each card's journey has the name of its place, or else its own.
data Trial { losses: Losses, travel: Travel, journey_of: Map<Card, Text> }

fn random_trial(edit rng: random.Rng) -> Trial {
  losses = random_losses(edit rng, lost_below: 50, away_from: 60)
  without_journey = losses.away.filter(_ => rng.below(12) == 0)
  var places = Places.new(), journey_of = Map<Card, Text>()
  (percent_placed, place_count) = (rng.below(120), 1 + rng.below(4))
  for card in losses.collection.cards() {
    place = sorted_names[rng.below(place_count)]
    is_placed = rng.below(100) < percent_placed
    places.record(card, if is_placed { place } else { none }, Moment.epoch())
    if not without_journey.has(card) {
      journey_of[card] = if is_placed { place } else { card.name() }
    }
  }

  Trial { losses, travel: Travel { places, without_journey }, journey_of }
}

test "no journey or card could be left out, and one place is used if that's enough" (seed: u32) {
  var rng = random.new(seed)
  for _ in 0..10 {
    Trial { losses, travel, journey_of } = random_trial(edit rng)
    Losses { collection, available, away, wanted } = losses
    Travel { places, without_journey, .. } = travel
    result = travel.make_plan(collection, available, away, wanted)
    without_places = plan.make(collection, available, away, wanted)
    expect result.lost == without_places.lost
    if collection.cards().all(card => places.of(card) is none) {
      expect result == without_places
      continue
    }

    needed = wanted.filter(block => not result.lost.has(block))
    expect result.fetch.all(card => away.has(card))
    expect gives(collection, available, result.fetch, needed)
    journeys = Set.of(result.fetch.filter_map(card => copy journey_of.get(card))).keys()
    for card in result.fetch {
      expect not gives(collection, available, result.fetch.filter(other => other != card), needed)
    }

    for journey in journeys {
      others = journeys.filter(other => other != journey)
      cards = away.filter(card => without_journey.has(card) or others.has(journey_of[card]))
      expect not gives(collection, available, cards, needed)
    }

    first = sorted_names.first_where(place => {
      cards = away.filter(card => without_journey.has(card) or journey_of[card] == place)
      gives(collection, available, cards, needed)
    })

    if gives(collection, available, without_journey, needed) {
      expect journeys.is_empty()
    } else if first is some(place) {
      expect journeys == [place]
    }
  }
}

test "an avoided place is visited only if it has to be, and costs no block" (seed: u32) {
  var rng = random.new(seed)
  for _ in 0..20 {
    Trial { losses, travel, journey_of } = random_trial(edit rng)
    Losses { collection, available, away, wanted } = losses
    avoided = sorted_names.filter(_ => rng.below(3) > 0)
    usual = travel.make_plan(collection, available, away, wanted)
    result = Travel { ..travel, avoided }.make_plan(collection, available, away, wanted)
    expect result.lost == usual.lost

    // If the other cards are enough, it's as if there were only those.
    needed = wanted.filter(block => not result.lost.has(block))
    unavoided =
      away.filter(card => travel.without_journey.has(card) or not avoided.has(journey_of[card]))
    if gives(collection, available, unavoided, needed) {
      expect result == travel.make_plan(collection, available, unavoided, wanted)
      continue
    }

    expect result.fetch.all(card => away.has(card))
    expect gives(collection, available, result.fetch, needed)
    journeys = result.fetch.filter_map(card => copy journey_of.get(card))
    for journey in journeys {
      others = journeys.filter(other => other != journey)
      free = if avoided.has(journey) { copy unavoided } else { copy travel.without_journey }
      cards = away.filter(card => free.has(card) or others.has(journey_of[card]))
      expect not gives(collection, available, cards, needed)
      if avoided.has(journey) {
        expect usual.fetch.any(card => journey_of.get(card) == journey)
      }
    }
  }
}

fn gives(collection: Catalog, available: [Bool], cards: [Card], needed: [Block]) -> Bool {
  known = known_with(collection, available, cards)
  needed.all(block => known[block])
}

test "get goes to the first place that's enough, and with no places asks as it used to"
    with scenarios {
  with_tool(() => {
    start_without_cards()
    before = run_command("get p monday.txt out.txt")
    _ = run_command("place p Cusco G1 a1 B1 C1 D1 E1 F1")
    _ = ok("place p 'Ayacucho office' D1 B1")
    expect run_command("get p monday.txt out.txt") == asks("fetch B1 D1\nat Ayacucho office: B1 D1")
    _ = ok("unplace p A1 B1 C1 D1 E1 F1 G1")
    expect run_command("get p monday.txt out.txt") == before
  })
}

test "each place to visit has a line, and a card with no place has none" with scenarios {
  with_tool(() => {
    fill_three_sets()
    cards = cards_at_hand()
    put_away(cards)
    _ = ok("place q Lima B2")
    _ = ok("place q Cusco F2")
    expect run_command("repair q C2") == asks("fetch B2 E2 F2\nat Cusco: F2\nat Lima: B2")
    fetch(["B2", "E2", "F2"])
    expect ok("repair q C2") == "rebuilt C2\n"
  })
}

test "a card that's seen in another's folder takes no journey" with scenarios {
  with_tool(() => {
    start_collection()
    _ = add_noise("a", 28 * 8)
    _ = ok("place q Cusco A1 B1 C1")
    _ = ok("place q Lima F1 G1")
    _ = ok("place q Puno D1")
    put_away(["A1", "B1", "C1", "E1", "F1", "G1"])
    move_card("D1", "A1")
    notice = "the folder A1 holds card D1"
    expect run_command("get q a out --lost A1 --lost B1 --lost C1 --lost F1")
      == asks("{notice}\nfetch D1 G1\nat Lima: G1")

    fetch(["G1"])
    expect run_command("get q a out") == asks("{notice}\nfetch D1")
    move_card("A1", "D1")
    expect_back("a")
  })
}

test "recover saves journeys by the places that it has just restored" with scenarios {
  with_tool(() => {
    start_collection()
    _ = add_noise("a", 7 * 8)
    _ = ok("place q Cusco B1 C1 E1 F1")
    _ = add_noise("b", 7 * 8, 1)
    remove_file("q/catalog")
    put_away(cards_at_hand()[1..])
    asked = run_command("recover q")
    [_, fetch_line, at_line] = asked.stdout.lines() else panic("one place is enough")
    cards = fetch_line.trim_prefix("fetch ")
    expect asked.exit_code == 3 and at_line == "at Cusco: {cards}"
    fetch(cards.words().map(card => "{card}"))
    expect ok("recover q") == "the catalog goes up to b\n"
  })
}
