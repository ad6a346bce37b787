import server/scenarios { CommandResult, run_command }
import ./scenes {
  add_noise, fetch, files_in, ok, places_listed, put_away, refusal, start_collection, with_tool,
}

test "a card has the place that it was last given, wherever it is" with scenarios {
  with_tool(() => {
    start_collection()
    _ = add_noise("a", 28 * 8 + 1)
    put_away(["A1", "B1"])
    on_cards = files_in("q/cards/")
    _ = ok("place q Cusco a1 B1 C1 A1")
    _ = ok("place q 'Ayacucho office' B1 A2")
    expect ok("cards q").lines()[..4] == [
      "A1\taway\tfinished\tCusco",
      "B1\taway\tfilling\tAyacucho office",
      "C1\there\tfinished\tCusco",
      "D1\there\tfilling",
    ]

    expect run_command("unplace q c1 D1") == CommandResult {}
    expect files_in("q/cards/") == on_cards
    fetch(["A1", "B1"])
    _ = add_noise("b", 8)
    expect places_listed() == "A1 Cusco, B1 Ayacucho office, A2 Ayacucho office"
  })
}

test "an unknown card or a bad name changes nothing" with scenarios {
  with_tool(() => {
    start_collection()
    _ = add_noise("a", 8)
    _ = ok("place q Cusco A1")
    before = files_in("q/")
    expect run_command("place q Lima A1 A2") == refusal("no card is called A2")
    expect run_command("unplace q A1 H1") == refusal("no card is called H1")
    for name in ["", "a\tb", "a\n", "\u{1b}[1m", "\u{7f}", "\u{85}"] {
      expect run_command("place q '{name}' A1")
        == refusal("a place's name can't be empty or have a control character", 2)
    }

    for command in ["place q Lima", "unplace q"] { expect run_command(command).exit_code == 2 }
    expect files_in("q/") == before
  })
}
