// What happens when a whole place is named as lost.
import random
import server/scenarios { CommandResult, run_command }
import ./scenes {
  Rescue, add_noise, cards_listed, files_in, ok, places_listed, put_away, refusal, start_collection,
  start_without_cards, try_command, with_tool,
}

test "repair asks for what it takes to rebuild a place" with scenarios {
  with_tool(() => {
    start_without_cards()
    _ = run_command("place p Cusco G1 a1 B1 C1 D1 E1 F1")
    _ = ok("place p 'Ayacucho office' D1 B1")
    expect run_command("repair p --lost-place Cusco")
      == CommandResult { exit_code: 3, stdout: "fetch B1 D1\nat Ayacucho office: B1 D1\n" }
  })
}

test "a place's cards are repaired in order, after the others, and each just once" with scenarios {
  with_tool(() => {
    start_collection()
    _ = add_noise("a", 28 * 8 + 1)
    _ = ok("place q Cusco A2 D1 B1")
    _ = ok("place q Lima C1 A1")
    put_away(["A2", "B1", "C1", "D1", "G1"])
    expect ok("repair q --lost-place Lima G1 --lost-place Cusco d1 --lost-place Lima").lines()
      == ["rebuilt G1", "rebuilt D1", "A1 is sound", "rebuilt C1", "rebuilt B1", "rebuilt A2"]
    expect places_listed() == "A1 Lima"
  })
}

test "a lost place has to have cards and a proper name, and repair needs something to do"
    with scenarios {
  with_tool(() => {
    start_collection()
    _ = add_noise("a", 8)
    _ = ok("place q Cusco A1")
    _ = ok("place q Lima B1")
    _ = ok("unplace q B1")
    before = files_in("")
    for command in ["get q a out", "repair q", "repair q C1", "recover q"] {
      for place in ["cusco", "Lima"] {
        result = run_command("{command} --lost-place Cusco --lost-place {place}")
        expect (result.exit_code, result.stderr) == (1, "braid: no card is kept at {place}\n")
      }

      for place in ["", "a\tb"] {
        expect run_command("{command} --lost-place '{place}'")
          == refusal("a place's name can't be empty or have a control character", 2)
      }
    }

    expect run_command("repair q")
      == refusal("repair takes the cards to rebuild, or --lost-place", 2)
    expect files_in("") == before
  })
}

test "a lost place is the same as its cards, and no other place changes what's lost" (
  seed: u32,
  size: u8,
  rescue: Rescue,
) with scenarios {
  with_tool(() => {
    var rng = random.new(seed)
    (percent_lost, percent_away) = (rng.below(101), rng.below(101))
    lost = rescue.scatter_cards(edit rng, Int(size) * 2, percent_lost, percent_away)
    by_cards = rescue.with_lost(lost)
    without_places = try_command(by_cards)
    for card in cards_listed() {
      place = if lost.has(card) { "Cusco" } else { rng.choice(["Lima", "Puno", ""]) else "" }
      if place != "" { _ = run_command("place q {place} {card}") }
    }

    with_places = try_command(by_cards)
    expect try_command("{rescue.command} --lost-place Cusco") == with_places
    expect with_places.exit_code == without_places.exit_code
    if with_places.exit_code != 3 { expect with_places == without_places }
  })
}
