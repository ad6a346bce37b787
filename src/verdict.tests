import random
import server/scenarios { CommandResult, remove_file, run_command }
import ./model { plain_known, random_catalog }
import ./scenes {
  add_noise, as_lost, cards_at_hand, contents, ok, put_away, start_collection, start_without_cards,
  with_tool,
}
import ./weave { Ends }

fn plain_count_hurt(saved: Saved, lost: [Card]) -> Int {
  knots = saved.catalog.knots()
  known = plain_known(List.filled_by(4 * knots, block => {
    is_end = block % 4 > 0 and block / 4 + [0, 1, 2, 5][block % 4] >= knots
    not lost.has(saved.catalog.card_of(block)) or (is_end and saved.ends is not none)
  }))

  saved.catalog.recordings.count(recording => {
    any knot in recording.first..recording.end { not known[4 * knot] }
  })
}

test "a verdict matches the plain version's" (seed: u32, has_ends: Bool) {
  var rng = random.new(seed)
  for _ in 0..10 {
    var saved = Saved { catalog: random_catalog(edit rng), ends: none }
    if has_ends { saved.ends = Ends.new(1) }
    saved.catalog.recordings = saved.catalog.batches.map(batch => {
      Recording {
        name: "",
        size: batch.end - batch.first,
        digest: 0,
        first: batch.first,
        end: batch.end,
      }
    })

    percent = 40 + rng.below(61)
    cards = saved.catalog.cards().filter(_ => rng.below(100) < percent)
    var staying = List<Card>(), to_move = List<Card>()
    for card in cards {
      if plain_count_hurt(saved, staying + [card]) == 0 {
        staying.push(card)
      } else {
        to_move.push(card)
      }
    }

    count = plain_count_hurt(saved, cards)
    expect on_losing(saved, cards) == if count == 0 { :safe } else { :needed(count, to_move) }
  }
}

test "place and places say whether a place is safe to lose" with scenarios {
  with_tool(() => {
    start_without_cards()
    expect run_command("places p") == CommandResult {}
    needed = CommandResult {
      exit_code: 5,
      stdout: "Cusco\tA1 B1 C1 D1 E1 F1 G1\tneeded by 3 recordings, so move F1 G1\n",
    }

    expect run_command("place p Cusco G1 a1 B1 C1 D1 E1 F1") == needed
    expect run_command("places p") == needed
    expect ok("place p 'Ayacucho office' D1 B1") == "Ayacucho office\tB1 D1\tsafe to lose\n"
    expect ok("places p")
      == "Ayacucho office\tB1 D1\tsafe to lose\nCusco\tA1 C1 E1 F1 G1\tsafe to lose\n"
  })
}

test "places are told apart exactly, sorted by bytes, and listed only while they have cards"
    with scenarios {
  with_tool(() => {
    start_without_cards()
    for at, place in ["Ñawi", "cusco", "Cusco ", "Cusco", "Zurite", "Lima"] {
      _ = ok("place p '{place}' {Char("ABCDEF"[at])}1")
    }

    _ = ok("unplace p F1")
    expect ok("places p").replace("\tsafe to lose", "").lines()
      == ["Cusco\tD1", "Cusco \tC1", "Zurite\tE1", "cusco\tB1", "Ñawi\tA1"]
  })
}

test "a verdict counts on the chain ends only if the collection has them" with scenarios {
  with_tool(() => {
    start_collection()
    _ = add_noise("a", 7 * 8)
    expect ok("place q Cusco A1 B1 C1 D1 F1") == "Cusco\tA1 B1 C1 D1 F1\tsafe to lose\n"
    remove_file("q/catalog")
    put_away(cards_at_hand()[1..])
    expect run_command("recover q").exit_code == 3
    _ = run_command("place q Cusco A1 B1 C1 D1 F1")
    _ = ok("place q Lima G1")
    expect run_command("places q") == CommandResult {
      exit_code: 5,
      stdout: "Cusco\tA1 B1 C1 D1 F1\tneeded by 1 recording, so move F1\nLima\tG1\tsafe to lose\n",
    }
  })
}

test "losing a place costs just as many recordings as its verdict says" (seed: u32, sizes: [u8; 3])
    with scenarios {
  with_tool(() => {
    start_collection()
    for day, size in sizes { _ = add_noise("day{day}", size, day) }
    var rng = random.new(seed)
    lost = cards_at_hand().filter(card => card == "A1" or rng.below(5) > 0)
    verdict = run_command("place q Cusco {lost.join(" ")}")
    put_away(lost)

    var hurt = 0
    for day in 0..3 {
      got = run_command("get q day{day} out{day} {as_lost(lost)}")
      if got.exit_code == 4 {
        hurt += 1
      } else {
        expect contents("out{day}") == contents("day{day}")
      }
    }

    expect verdict.exit_code == if hurt == 0 { 0 } else { 5 }
    expect verdict.stdout.contains(if hurt == 0 { "safe to lose" } else { "needed by {hurt} rec" })
  })
}
