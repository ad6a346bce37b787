import tasks
import server/scenarios { CommandResult, remove_file, run_command }
import ./scenes {
  add_noise, block_files, contents, fetch, files_in, flip_a_bit, ok, places_listed, put_away,
  refusal, restore_catalog_after, start_collection, with_tool,
}

test "a card has the place that it was last given, wherever it is" with scenarios {
  with_tool(() => {
    start_collection()
    _ = add_noise("a", 28 * 8 + 1)
    put_away(["A1", "B1"])
    on_cards = files_in("q/cards/")
    _ = ok("place q Cusco a1 B1 C1 A1")
    _ = ok("place q 'Ayacucho office' B1 A2")
    expect ok("cards q").lines()[..4] == [
      "A1\taway\tfinished\tCusco",
      "B1\taway\tfilling\tAyacucho office",
      "C1\there\tfinished\tCusco",
      "D1\there\tfilling",
    ]

    expect run_command("unplace q c1 D1") == CommandResult {}
    expect files_in("q/cards/") == on_cards
    fetch(["A1", "B1"])
    _ = add_noise("b", 8)
    expect places_listed() == "A1 Cusco, B1 Ayacucho office, A2 Ayacucho office"
  })
}

test "an unknown card or a bad name changes nothing" with scenarios {
  with_tool(() => {
    start_collection()
    _ = add_noise("a", 8)
    _ = ok("place q Cusco A1")
    before = files_in("q/")
    expect run_command("place q Lima A1 A2") == refusal("no card is called A2")
    expect run_command("unplace q A1 H1") == refusal("no card is called H1")
    for name in ["", "a\tb", "a\n", "\u{1b}[1m", "\u{7f}", "\u{85}"] {
      expect run_command("place q '{name}' A1")
        == refusal("a place's name can't be empty or have a control character", 2)
    }

    for command in ["place q Lima", "unplace q"] { expect run_command(command).exit_code == 2 }
    expect files_in("q/") == before
  })
}

test "recover restores the latest places at hand, whichever card has them" with scenarios {
  with_tool(() => {
    start_collection()
    _ = add_noise("a", 7 * 8)
    _ = ok("place q Cusco A1 B1 C1")
    _ = add_noise("b", 7 * 8, 1)
    _ = ok("place q Lima B1")
    _ = ok("unplace q C1")

    // Only one card gets a copy with those two changes.
    remove_file("q/cards/{each("A1", "D1", "G1")}/catalog")
    expect ok("add q b") == "b was already added\n"
    before = contents("q/catalog")
    _ = ok("place q Puno D1")
    remove_file("q/catalog")
    _ = ok("recover q")
    expect places_listed() == "A1 Cusco, B1 Lima" and contents("q/catalog") == before
  })
}

test "recover undoes no change that was made after the copies" with scenarios {
  with_tool(() => {
    start_collection()
    _ = add_noise("a", 7 * 8)
    _ = ok("place q Cusco A1 B1")
    _ = add_noise("b", 7 * 8, 1)
    _ = ok("place q Lima A1")
    _ = ok("unplace q B1")
    before = files_in("q/")
    expect ok("check q").count("is sound") == 7 and ok("repair q A1") == "A1 is sound\n"
    expect ok("add q b") == "b was already added\n"
    _ = ok("recover q")
    expect files_in("q/") == before
  })
}

test "a catalog from a backup gets the places that it missed, and keeps its own later ones"
    with scenarios {
  with_tool(() => {
    start_collection()
    _ = add_noise("a", 7 * 8)
    restore_catalog_after(() => {
      for place in ["Puno", "Tacna", "Cusco"] { _ = ok("place q {place} A1 B1 C1") }
      _ = add_noise("b", 7 * 8, 1)
    })

    _ = tasks.sleep(1s)
    _ = ok("place q Lima B1")
    _ = ok("unplace q C1")
    expect ok("recover q") == "the catalog goes up to b\n"
    expect places_listed() == "A1 Cusco, B1 Lima"
  })
}

test "a copy with later places isn't newer, and recover takes them without losing the chain ends"
    with scenarios {
  with_tool(() => {
    start_collection()
    _ = add_noise("a", 7 * 8)
    var placed = List<u8>()
    restore_catalog_after(() => {
      _ = ok("place q Cusco A1")
      placed = contents("q/catalog")
      remove_file("q/cards/B1/catalog")
      _ = ok("add q a")
    })

    expect ok("check q").count("is sound") == 7 and ok("repair q B1") == "B1 is sound\n"

    if each(false, true) {
      expect add_noise("b", 8) == "added b\n"
    } else {
      put_away(["A1", "C1", "D1", "E1", "F1", "G1"])
      _ = ok("recover q")
      expect contents("q/catalog") == placed
    }
  })
}

test "a card loses its place just if repair rebuilds it, and recover doesn't bring that back"
    with scenarios {
  with_tool(() => {
    start_collection()
    _ = add_noise("a", 7 * 8)
    _ = ok("place q Cusco A1 B1 C1 D1")
    _ = add_noise("b", 7 * 8, 1)
    _ = ok("place q Lima E1")
    put_away(["B1"])
    flip_a_bit(block_files("C1")[0], 0)
    expect ok("repair q A1 B1 C1") == "A1 is sound\nrebuilt B1\nrebuilt C1\n"
    expect places_listed() == "A1 Cusco, D1 Cusco, E1 Lima"
    expect add_noise("b", 7 * 8, 1) == "b was already added\n"

    remove_file("q/catalog")
    _ = ok("recover q")
    expect places_listed() == "A1 Cusco, D1 Cusco, E1 Lima"

    // A place that it's given afterward stays.
    _ = ok("place q Puno B1")
    expect ok("repair q B1") == "B1 is sound\n"
    expect places_listed() == "A1 Cusco, B1 Puno, D1 Cusco, E1 Lima"
  })
}

test "a repair that refuses an out-of-date catalog takes no place away" with scenarios {
  with_tool(() => {
    start_collection()
    _ = add_noise("a", 7 * 8)
    _ = ok("place q Cusco A1")
    restore_catalog_after(() => {
      _ = ok("unplace q A1")
      _ = add_noise("b", 7 * 8, 1)
    })

    backup = contents("q/catalog")
    expect run_command("repair q A1")
      == refusal("card A1 has recordings that the catalog doesn't. Run recover")
    expect contents("q/catalog") == backup
  })
}

test "a card with gaps counts as rebuilt, but one that's beyond repair keeps its place"
    with scenarios {
  with_tool(() => {
    _ = ok("init q --block-size 4")
    _ = add_noise("a", 11 * 4)
    cards = "A1 B1 C1 D1 E1 F1 G1"
    _ = run_command("place q Cusco {cards}")
    put_away(cards.words().map(card => "{card}"))
    result = run_command("repair q {cards}")
    expect result.exit_code == 4 and result.stdout.contains("nothing more of C1 can be rebuilt")
    expect places_listed() == "C1 Cusco"
  })
}

test "an earlier copy never undoes a change, whatever the clock said" (
  steps: List<(Bool, Text?, Moment)>,
) {
  cards = [Card { lane: 0, number: 1 }, Card { lane: 0, number: 2 }]
  var places = Places.new(), copies = List<Places>()
  for (is_second, place, now) in steps {
    copies.push(copy places)
    places.record(cards[Int(is_second)], place, now)
  }

  for earlier in copies {
    var ahead = copy places, behind = copy earlier
    ahead.catch_up(earlier)
    behind.catch_up(places)
    expect ahead == places and behind == places
  }
}
