import server/scenarios { CommandResult, remove_file, run_command, write_file }
import ./scenes {
  add_days_with_backups, add_noise, as_lost, cards_at_hand, contents, expect_back, fetch, files_in,
  fill_three_sets, flip_a_bit, ok, put_away, refusal, refusal_to_choose, restore_catalog_after,
  start_collection, with_tool,
}

test "a catalog that's gone or damaged comes back exactly, with its chain ends" (size: u8)
    with scenarios {
  with_tool(() => {
    start_collection()
    _ = add_noise("a", size)
    before = contents("q/catalog")
    write_file("q/cards/.DS_Store", "")
    if size % 2 == 0 { remove_file("q/catalog") } else { flip_a_bit("q/catalog", 20) }
    put_away(cards_at_hand().filter(card => card[0] is 'B' | 'C' | 'F'))

    expect ok("recover q") == "the catalog goes up to a\n"
    expect contents("q/catalog") == before
  })
}

test "one card restores the catalog, and adding waits for the ends" with scenarios {
  with_tool(() => {
    fill_three_sets()
    remove_file("q/catalog")
    put_away(cards_at_hand())
    expect run_command("recover q") == refusal("no card that's here has a catalog")
    expect run_command("init q") == refusal("there's already a collection in that folder")

    fetch(["A3"])
    asked = run_command("recover q")
    expect asked.exit_code == 3 and ok("list q").lines().size == 3
    expect run_command("add q a --as d") == refusal("the chain ends are missing. Run recover")

    fetch(asked.stdout.lines()[1].words().map(word => "{word}")[1..])
    _ = ok("recover q")
    _ = add_noise("d", 100)
    put_away(cards_at_hand().filter(card => card.ends_with("4") and card[0] < 'E'))
    expect_back("d")
  })
}

test "with the ends lost for good, older recordings can still be had" with scenarios {
  with_tool(() => {
    fill_three_sets()
    remove_file("q/catalog")
    lost: List<Text> = ["B3", "C3", "D3", "E3", "F3", "G3"]
    put_away(lost)
    expect run_command("recover q {as_lost(lost)}") == CommandResult {
      exit_code: 4,
      stdout: """
        the catalog goes up to c
        the chain ends are lost, so start a new collection for new recordings

        """,
    }

    expect_back("b")
  })
}

test "a catalog from an old backup isn't added to until it's brought up to date" with scenarios {
  with_tool(() => {
    start_collection()
    _ = add_noise("a", 20)
    restore_catalog_after(() => _ = add_noise("b", 30))

    before = files_in("q/")
    expect run_command("add q a --as c")
      == refusal("card A1 has recordings that the catalog doesn't. Run recover")
    expect ok("add q a") == "a was already added\n"
    expect files_in("q/") == before

    expect ok("recover q") == "the catalog goes up to b\n"
    _ = ok("add q a --as c")
    expect_back("b")
  })
}

test "a card from another collection is never mixed in" with scenarios {
  with_tool(() => {
    start_collection()
    _ = add_noise("a", 20)
    _ = ok("init other --block-size 8 --card-size 256")
    _ = ok("add other a")
    put_away(["B1"])
    for path, bytes in files_in("other/cards/B1/") {
      write_file(path.replace("other/", "q/"), bytes)
    }

    before = files_in("q/")
    expect run_command("recover q")
      == refusal_to_choose(["the folder's own catalog, A1, C1, D1, E1, F1, G1", "B1"])
    expect run_command("add q a --as b").exit_code == 1
    expect ok("cards q").contains("B1\taway")
    expect files_in("q/") == before
    expect_back("a")
  })
}

test "a full card is never written to again, even when it's back at hand" with scenarios {
  with_tool(() => {
    fill_three_sets()
    put_away(["A3"])
    _ = add_noise("d", 20)
    fetch(["A3"])
    before = files_in("q/cards/")
    _ = add_noise("e", 20)
    for path, bytes in before {
      if not path.contains("4/") { expect contents(path) == bytes }
    }
  })
}

test "a recording that needs an old catalog's chain ends still comes back after recover"
    with scenarios {
  with_tool(() => {
    _ = ok("init q --block-size 8")
    _ = add_noise("mon", 46 * 8)
    restore_catalog_after(() => _ = add_noise("tue", 2 * 8))
    before = files_in("q/cards/")
    cards: List<Text> = ["A1", "B1", "D1", "F1", "G1"]
    put_away(cards)
    lost = as_lost(cards)
    expect_back("mon", lost)

    recovered = run_command("recover q {each("", lost, "--lost Z9")}".trim())
    expect recovered.stdout.starts_with("the catalog goes up to tue\n")
    expect_back("mon", lost)
    expect ok("repair q {cards.join(" ")}") == cards.map(card => "rebuilt {card}\n").join("")
    expect files_in("q/cards/") == before
  })
}

type Knots = Int where 1 <= it <= 16

// Returns the numbers of a recording's blocks that come back right without these cards.
fn blocks_given(name: Str, lost: [Text]) -> Set<Int> {
  here = lost.filter(card => cards_at_hand().has(card))
  put_away(here)
  result = run_command("get q {name} out --partial {as_lost(lost)}")
  fetch(here)
  (given, original) = (contents("out"), contents(name))
  remove_file("out")
  expect result.exit_code == if given == original { 0 } else { 4 }
  var blocks = Set<Int>()
  for at in 0..original.size by 8 {
    if given[at..at + 8] == original[at..at + 8] { blocks.add(at / 8) }
  }

  blocks
}

test "each block that some cards gave before recover, they give ever after" (
  sizes: [Knots; 3],
  survivors: [lattice.Lane; 2],
  recovers_from_all: Bool,
) with scenarios {
  with_tool(() => {
    _ = ok("init q --block-size 8")
    backups = add_days_with_backups(sizes.map(size => size * 8))
    lost = cards_at_hand().filter(card => not survivors.has(card[0] - 'A'))
    var given = List<(Text, Set<Int>)>()
    for day, backup in backups {
      write_file("q/catalog", backup)
      for earlier in 0..=day {
        given.push(("day{earlier}", blocks_given("day{earlier}", lost)))
      }

      if not recovers_from_all { put_away(lost) }
      _ = run_command("recover q")
      if not recovers_from_all { fetch(lost) }
      for (name, blocks) in given { expect blocks_given(name, lost).has_all(blocks) }
    }

    _ = ok("place q Cusco A1")
    remove_file("q/catalog")
    _ = ok("recover q")
    for (name, blocks) in given { expect blocks_given(name, lost).has_all(blocks) }
  })
}

test "wherever recover is stopped, it costs no recording" with scenarios {
  set_time_limit(300s)
  with_tool(() => {
    _ = ok("init q --block-size 8")
    _ = add_noise("mon", 11 * 8)
    restore_catalog_after(() => _ = add_noise("tue", 2 * 8))
    lost: List<Text> = ["A1", "B1", "D1", "F1", "G1"]
    put_away(lost)
    simulate(() => _ = run_command("recover q"))
    expect blocks_given("mon", lost).size == 11
  })
}

test "kept chain ends aren't used if they're damaged, or from the other half of a split"
    with scenarios {
  with_tool(() => {
    _ = ok("init q --block-size 8")
    empty = contents("q/catalog")
    _ = add_noise("mon", 7 * 8)
    restore_catalog_after(() => _ = add_noise("tue", 8))
    _ = ok("recover q")
    [kept] = files_in("q/ends-").keys() else panic("one catalog was replaced")
    if each(true, false) {
      flip_a_bit(kept, contents(kept).size - 12)
    } else {
      for path, _ in files_in("q/cards/") { remove_file(path) }
      write_file("q/catalog", empty)
      _ = add_noise("other", 9 * 8)
    }

    before = files_in("q/cards/")
    put_away(["A1", "B1", "C1"])
    _ = ok("repair q A1 B1 C1")
    expect files_in("q/cards/") == before
  })
}

test "the cards' catalog replaces one that has no recordings" with scenarios {
  with_tool(() => {
    start_collection()
    _ = add_noise("a", 7 * 8)
    before = files_in("q/")
    _ = ok("init again")
    write_file("q/catalog", contents("again/catalog"))
    expect run_command("recover q") == CommandResult { stdout: "the catalog goes up to a\n" }
    expect files_in("q/") == before
  })
}

test "recover doesn't blame my cards for another collection's A1" with scenarios {
  with_tool(() => {
    start_collection()
    _ = add_noise("a", 7 * 8)
    _ = ok("init other")
    _ = ok("add other a")
    put_away(["A1"])
    for path, bytes in files_in("other/cards/A1/") {
      write_file(path.replace("other/", "q/"), bytes)
    }

    remove_file("q/catalog")
    before = files_in("q/")
    expect run_command("recover q") == refusal_to_choose(["A1", "B1, C1, D1, E1, F1, G1"])
    expect files_in("q/") == before
  })
}

// A catalog's history is a letter for its collection, and then one for each recording.
table History | letters: Str {
  x           | "x"
  xa          | "xa"
  xab         | "xab"
  xabc        | "xabc"
  xad         | "xad"
  xe          | "xe"
  y           | "y"
  ya          | "ya"
}

// Returns a catalog file with this history. Its chain ends are there, so no blocks are needed.
fn catalog_with(history: Str) -> List<u8> {
  var collection = Catalog {
    id: history[0],
    block_size: history[0],
    card_size: 1000 + Int(history[0]),
  }

  for first, letter in history.bytes[1..] {
    end = first + 1
    collection.batches.push(catalog.Batch { first, end, tag: letter, cards: [1; 7] })
    collection.recordings.push(catalog.Recording {
      name: "{Char(letter)}",
      size: 1,
      digest: 0,
      first,
      end,
    })
  }

  Saved { catalog: collection, ends: Ends.new(collection.block_size) }.encode()
}

test "recover takes the newest catalog if they all agree, and otherwise names every side" (
  own: History?,
  on_cards: [History?; 4],
) with scenarios {
  with_tool(() => {
    write_file("q/notes.txt", "mine")
    var holders = List<(Text, Text)>()
    for at, card in ["A1", "B1", "C1", "D1"] {
      history = on_cards[at] else continue
      write_file("q/cards/{card}/catalog", catalog_with(history.letters))
      holders.push((card, history.letters))
    }

    if own is some(history) {
      write_file("q/catalog", catalog_with(history.letters))
      if history.letters.size > 1
          or holders.is_empty()
          or holders.any(holder => holder.1.starts_with(history.letters)) {
        holders.insert(0, ("the folder's own catalog", history.letters))
      }
    }

    histories = Set.of(holders.map(holder => holder.1)).keys()
    newest = histories.filter(one => histories.count(other => other.starts_with(one)) == 1)
    before = files_in("q/")
    result = run_command("recover q")
    if newest is [only] {
      expect (result.exit_code, result.stderr) == (0, "")
      expect contents("q/catalog") == catalog_with(only)
      return
    }

    expect result.exit_code == 1 and files_in("q/") == before
    holders.retain(holder => not newest.all(side => side.starts_with(holder.1)))
    sides = newest.map(side => {
      holders.filter(holder => side.starts_with(holder.1)).map(holder => holder.0).join(", ")
    })

    named = result.stderr.lines()[1..].map(line => "{line.split_text(": ").list()[2]}")
    expect named.sorted() == sides.sorted()
  })
}
