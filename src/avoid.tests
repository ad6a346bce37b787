// What happens when a place is avoided.
import random
import server/scenarios { CommandResult, remove_file, run_command }
import ./scenes {
  Rescue, add_noise, asks, cards_listed, expect_back, fetch, files_in, move_card, ok, places_listed,
  put_away, refusal, start_collection, start_without_cards, try_command, with_tool,
}

fn asks_after_all(lines: Str) -> CommandResult {
  stderr = "braid: the cards outside the avoided places aren't enough\n"
  CommandResult { ..asks(lines), stderr }
}

// Any two of the cards A1 to G1 are enough. They're all here, and G1 has no place.
fn start_with_three_places() {
  start_collection()
  _ = add_noise("a", 28 * 8)
  for place in ["Ayacucho B1 D1", "Cusco A1 E1", "Lima C1 F1"] { _ = ok("place q {place}") }
}

const all_cards: List<Text> = ["A1", "B1", "C1", "D1", "E1", "F1", "G1"]

test "the cards come from elsewhere, for that run only" with scenarios {
  with_tool(() => {
    start_without_cards()
    expect ok("place p Ayacucho B1 D1") == "Ayacucho\tB1 D1\tsafe to lose\n"
    expect ok("place p Cusco A1 E1") == "Cusco\tA1 E1\tsafe to lose\n"
    before = files_in("")
    expect run_command("get p monday.txt out.txt --avoid Ayacucho")
      == asks("fetch A1 E1\nat Cusco: A1 E1")
    expect run_command("repair p C1 --avoid Cusco --avoid Ayacucho") == asks("fetch F1 G1")
    expect run_command("get p monday.txt out.txt --avoid cusco")
      == refusal("no card is kept at cusco")
    expect files_in("") == before
    expect run_command("get p monday.txt out.txt") == asks("fetch B1 D1\nat Ayacucho: B1 D1")
  })
}

test "an avoided place has to have cards and a proper name, and gives repair nothing to do"
    with scenarios {
  with_tool(() => {
    start_with_three_places()
    _ = ok("unplace q C1 F1")
    before = files_in("")
    for command in ["get q a out", "repair q C1", "recover q"] {
      for place in ["cusco", "Lima"] {
        result = run_command("{command} --avoid Cusco --avoid {place}")
        expect (result.exit_code, result.stderr) == (1, "braid: no card is kept at {place}\n")
      }

      for place in ["", "a\tb"] {
        expect run_command("{command} --lost-place Puno --avoid '{place}'")
          == refusal("a place's name can't be empty or have a control character", 2)
      }
    }

    expect run_command("repair q --avoid Cusco")
      == refusal("repair takes the cards to rebuild, or --lost-place", 2)
    expect files_in("") == before
  })
}

test "an avoided place's card is used if it's here, and asked for if it's in sight" with scenarios {
  with_tool(() => {
    start_with_three_places()
    put_away(["A1", "C1", "E1", "F1", "G1"])
    expect_back("a", "--avoid Ayacucho")
    move_card("D1", "A1")
    expect run_command("get q a out --avoid Ayacucho")
      == asks("the folder A1 holds card D1\nfetch D1")
  })
}

test "repair rebuilds the cards that are named at an avoided place, and no others" with scenarios {
  with_tool(() => {
    start_with_three_places()
    put_away(["A1", "B1", "D1", "E1"])
    expect ok("repair q B1 --lost-place Cusco --avoid Ayacucho --avoid Cusco")
      == "rebuilt B1\nrebuilt A1\nrebuilt E1\n"
    expect files_in("q/cards/D1/").is_empty()
    expect places_listed() == "C1 Lima, D1 Ayacucho, F1 Lima"
  })
}

test "an avoided place that's needed is asked for, and nothing is called lost" with scenarios {
  with_tool(() => {
    start_with_three_places()
    put_away(all_cards)
    before = files_in("")
    for command in ["get q a out --lost G1", "get q a out --partial --lost G1", "repair q G1"] {
      expect run_command("{command} --lost-place Ayacucho --lost-place Lima --avoid Cusco")
        == asks_after_all("fetch A1 E1\nat Cusco: A1 E1")
      expect run_command("{command} --avoid Lima --avoid Ayacucho --avoid Cusco")
        == asks_after_all("fetch B1 D1\nat Ayacucho: B1 D1")
    }

    expect files_in("") == before
  })
}

test "if one avoided place is needed, another is still avoided" with scenarios {
  with_tool(() => {
    start_with_three_places()
    put_away(all_cards)
    command = "get q a out --lost A1 --lost B1 --lost C1 --lost F1"
    expect run_command(command) == asks("fetch D1 E1\nat Ayacucho: D1\nat Cusco: E1")
    expect run_command("{command} --avoid Ayacucho --avoid Cusco")
      == asks_after_all("fetch E1 G1\nat Cusco: E1")
  })
}

test "a card that's named as lost, but is in sight, saves no journey to an avoided place"
    with scenarios {
  with_tool(() => {
    start_with_three_places()
    put_away(["A1", "B1", "C1", "D1", "E1"])
    move_card("G1", "C1")
    expect run_command(
      "get q a out --lost A1 --lost C1 --lost G1 --lost-place Ayacucho --avoid Cusco"
    ) == asks_after_all("the folder C1 holds card G1\nfetch E1\nat Cusco: E1")
  })
}

test "recover avoids a place that it has just restored" with scenarios {
  with_tool(() => {
    start_collection()
    _ = add_noise("a", 7 * 8)
    _ = ok("place q Cusco B1 C1 E1")
    _ = ok("place q Lima D1 F1 G1")
    _ = add_noise("b", 7 * 8, 1)
    remove_file("q/catalog")
    put_away(all_cards[1..])
    expect try_command("recover q").stdout.contains("at Cusco")
    expect run_command("recover q --avoid Cusco")
      == asks("the catalog goes up to b\nfetch G1\nat Lima: G1")
    fetch(["G1"])
    expect ok("recover q --avoid Cusco") == "the catalog goes up to b\n"
  })
}

test "avoiding places changes only which cards are asked for, and those are enough" (
  seed: u32,
  size: u8,
  rescue: Rescue,
) with scenarios {
  with_tool(() => {
    var rng = random.new(seed)
    (percent_lost, percent_away) = (rng.below(70), 50 + rng.below(51))
    lost = rescue.scatter_cards(edit rng, Int(size) * 2, percent_lost, percent_away)
    var options = ""
    for card in cards_listed() {
      place = rng.choice(["Cusco", "Lima", "Puno", ""]) else ""
      if place == "" { continue }
      _ = run_command("place q {place} {card}")
      if place != "Puno" { options.add(" --avoid {place}") }
    }

    command = rescue.with_lost(lost)
    avoiding = try_command(command + options)
    expect avoiding.exit_code == try_command(command).exit_code
    if avoiding.stdout.lines().first_where(line => line.starts_with("fetch ")) is some(line) {
      goes_there = ["at Cusco:", "at Lima:"].any(stop => avoiding.stdout.contains(stop))
      expect avoiding.stderr == if goes_there { asks_after_all("").stderr } else { "" }
      fetch(line.trim_prefix("fetch ").words().map(card => "{card}"))
    }

    usual = try_command(command)
    expect usual.exit_code != 3 and run_command(command + options) == usual
  })
}
