// What happens when cards are plugged in at each other's folders.
import io
import random
import server/scenarios {
  CommandResult, main_host, read_file_bytes, remove_file, run_command, write_file,
}
import ./scenes {
  add_noise, as_lost, block_files, cards_at_hand, cards_listed, contents, expect_back, fetch,
  files_in, move_card, noise, ok, put_away, refusal, refusal_to_start, start_collection, swap_cards,
  with_tool,
}

test "add refuses two cards that are in each other's places" with scenarios {
  with_tool(() => {
    start_collection()
    _ = add_noise("monday", 8 * 8)
    write_file("tuesday", noise(7 * 8))
    swap_cards("A1", "B1")
    before = files_in("q/")
    expect run_command("add q tuesday") == refusal("the folder A1 holds card B1")
    expect files_in("q/") == before

    swap_cards("A1", "B1")
    expect ok("add q tuesday") == "added tuesday\n"
    expect ok("check q").count("is sound") == 7
  })
}

test "add refuses a finished card in the place of an unused one" with scenarios {
  with_tool(() => {
    start_collection()
    _ = add_noise("monday", 28 * 8)
    _ = add_noise("tuesday", 8 * 8)
    put_away(["A2"])
    move_card("B1", "A3")
    before = files_in("q/")
    expect run_command("add q monday --as wednesday")
      == refusal_to_start("A3", "the folder A3 holds card B1")
    expect files_in("q/") == before
  })
}

test "add refuses a wrong card that it comes to when another fills" with scenarios {
  with_tool(() => {
    start_collection()
    _ = add_noise("monday", 28 * 8)
    _ = add_noise("tuesday", 8 * 8)
    move_card("A1", "A3")
    write_file("wednesday", noise(28 * 8, 1))
    before = files_in("q/cards/A3/")
    expect run_command("add q wednesday") == refusal_to_start("A3", "the folder A3 holds card A1")
    expect files_in("q/cards/A3/") == before and files_in("q/cards/A4/").is_empty()
    expect ok("list q") == "224\tmonday\n64\ttuesday\n"
  })
}

test "add says what to do with a card that only a stopped add had begun" with scenarios {
  with_tool(() => {
    start_collection()
    _ = add_noise("monday", 8 * 8)
    catalogs = files_in("q/").filter((path, _) => path.ends_with("catalog"))
    put_away(["A1"])
    _ = add_noise("tuesday", 8 * 8, 1)

    // That add was stopped just before it saved any catalog.
    fetch(["A1"])
    remove_file("q/cards/A2/catalog")
    for path, bytes in catalogs { write_file(path, bytes) }
    expect ok("add q tuesday") == "added tuesday\n"

    write_file("wednesday", noise(28 * 8, 2))
    expect run_command("add q wednesday") == refusal_to_start("A2", notice("A2", "A1"))
    put_away(["A2"])
    expect ok("add q wednesday").starts_with("added wednesday\n")
  })
}

test "adding a recording again leaves no catalog on a wrong card" with scenarios {
  with_tool(() => {
    start_collection()
    _ = add_noise("monday", 8 * 8)
    remove_file("q/cards/B1/catalog")
    swap_cards("A1", "B1")
    before = files_in("q/")
    expect ok("add q monday") == "monday was already added\n"
    expect files_in("q/") == before
  })
}

test "a wrong card isn't taken for a blank one when the disk fails to read it" with scenarios {
  with_tool(() => {
    start_collection()
    _ = add_noise("monday", 8)
    write_file("tuesday", noise(8, 1))
    swap_cards("A1", "B1")  // A1 has the only block that could tell them apart.
    before = files_in("q/")
    for call in 0..100 {
      main_host().edit_disk(disk => disk.failing_calls = [call])
      expect run_command("add q tuesday").exit_code == 1
      expect files_in("q/") == before
    }
  })
}

test "two swapped cards count as away, and check and repair say why" with scenarios {
  with_tool(() => {
    start_collection()
    _ = add_noise("monday", 16 * 8)
    swap_cards("A1", "B1")
    before = files_in("q/")
    expect run_command("check q") == CommandResult {
      exit_code: 5,
      stdout: """
        the folder A1 holds card B1
        the folder B1 holds card A1
        C1 is sound
        D1 is sound
        E1 is sound
        F1 is sound
        G1 is sound

        """,
    }

    expect ok("cards q").lines()[..3]
      == ["A1\taway\tfilling", "B1\taway\tfilling", "C1\there\tfilling"]
    expect_back("monday")
    expect run_command("repair q A1") == refusal("the folder A1 holds card B1")
    expect run_command("repair q B1 C1 A1") == CommandResult {
      exit_code: 1,
      stderr: "braid: the folder A1 holds card B1\nbraid: the folder B1 holds card A1\n",
    }

    expect files_in("q/") == before
  })
}

test "with every card one place along, nothing is lost, even if they're named as lost"
    with scenarios {
  with_tool(() => {
    start_collection()
    _ = add_noise("monday", 16 * 8)
    cards = cards_at_hand()
    for at in 0..6 { swap_cards(cards[at], cards[at + 1]) }
    notices = List.filled_by(7, at => notice(cards[at], cards[(at + 1) % 7]))

    options = each("", " --partial", " --lost A1", " {as_lost(cards)}")
    asked = run_command("get q monday out{options}")
    expect asked.exit_code == 3 and read_file_bytes("out") is none
    expect asked.stdout.lines()[..7].join("\n") == notices.join("\n")
    [fetch_line] = asked.stdout.lines()[7..] else panic("one line follows the notices")
    expect fetch_line.starts_with("fetch ")
    if options == " --lost A1" { expect not fetch_line.contains("A1") }
  })
}

test "repair doesn't give up on a card that's plugged in at another's folder" with scenarios {
  with_tool(() => {
    start_collection()
    _ = add_noise("monday", 28 * 8)
    put_away(["A1", "C1", "D1", "E1", "F1", "G1"])
    move_card("B1", "A1")
    asked = run_command("repair q B1 C1 D1 E1 F1 G1")
    expect asked
      == CommandResult { exit_code: 3, stdout: "the folder A1 holds card B1\nfetch A1 B1\n" }
  })
}

test "one sound block tells which card is in a folder, and one of its own comes first"
    with scenarios {
  with_tool(() => {
    _ = ok("init q --block-size 8")
    _ = add_noise("monday", 7 * 8)  // Each card has one file, with four blocks of 16 bytes.
    path = block_files("A1")[0]
    (own, other, junk) = (contents(path), contents(block_files("B1")[0]), noise(64))

    write_file(path, concat([junk[..48], other[48..]]))
    expect run_command("check q").stdout.starts_with("the folder A1 holds card B1\n")
    write_file(path, concat([other[..48], own[48..]]))
    expect run_command("check q").stdout.starts_with("A1 is damaged: 3 of 4 blocks can't be read\n")
    write_file(path, junk)
    expect run_command("check q").stdout.starts_with("A1 is damaged: 4 of 4 blocks can't be read\n")
    expect ok("repair q A1") == "rebuilt A1\n"
  })
}

test "cards that already have each other's blocks are repaired as damaged" with scenarios {
  with_tool(() => {
    _ = ok("init q --block-size 8")
    for day, name in ["monday", "tuesday"] { _ = add_noise(name, 7 * 8, day) }
    before = files_in("q/cards/")
    (on_a, on_b) = (block_files("A1")[1], block_files("B1")[1])
    write_file(on_a, before[on_b])
    write_file(on_b, before[on_a])
    expect run_command("check q").stdout.count("is damaged: 4 of 8 blocks can't be read") == 2
    expect ok("repair q A1 B1") == "rebuilt A1\nrebuilt B1\n"
    expect files_in("q/cards/") == before
  })
}

// Deals some of the cards that have blocks out again, among their own folders and the unused ones
// that come next, and leaves a few away. Returns the card in each folder that isn't its own.
fn mix_up_cards(edit rng: random.Rng) -> Map<Text, Text> {
  used = cards_at_hand()
  with_blocks = used.filter(card => block_files(card).any(path => not contents(path).is_empty()))
  unused = used.map(card => "{card[..1]}{number_of(card) + 1}").filter(card => not used.has(card))
  var places = with_blocks + unused
  rng.shuffle(edit places)
  places.truncate(2 + rng.below(places.size - 1))

  moved = places.filter(place => used.has(place))
  put_away(moved)
  rng.shuffle(edit places)
  var wrong = Map<Text, Text>()
  for at, card in moved {
    if rng.below(8) == 0 { continue }
    main_host().run_function(() => io.rename_new("away/{card}", "q/cards/{places[at]}"))
    if places[at] != card { wrong[places[at]] = card }
  }

  wrong
}

fn number_of(card: Str) -> Int { card[1..].to_int() else panic("{card} isn't a card's name") }

fn notice(folder: Str, card: Str) -> Text { "the folder {folder} holds card {card}" }

test "wherever the cards are plugged in, add changes none that's in another's place" (
  seed: u32,
  sizes: [u8; 3],
  is_repeat: Bool,
) with scenarios {
  with_tool(() => {
    start_collection()
    for day in 0..2 { _ = add_noise("day{day}", sizes[day], day) }
    write_file("day2", noise(sizes[2], 2))
    listed = ok("list q")
    used = cards_at_hand()
    filling = cards_listed("filling")

    var rng = random.new(seed)
    for card in cards_at_hand() {
      if rng.below(2) == 0 { remove_file("q/cards/{card}/catalog") }
    }

    wrong = mix_up_cards(edit rng)
    before = wrong.map((folder, _) => files_in("q/cards/{folder}/"))
    result = run_command(if is_repeat { "add q day1" } else { "add q day2" })
    expect wrong.map((folder, _) => files_in("q/cards/{folder}/")) == before

    if result.exit_code == 0 {
      expect is_repeat or not filling.any(card => wrong.has(card))
    } else {
      // Only a folder that a series is filling, or will fill, is a reason to refuse.
      expect not is_repeat and ok("list q") == listed
      expect wrong.any((folder, card) => {
        line = notice(folder, card)
        result == (if used.has(folder) { refusal(line) } else { refusal_to_start(folder, line) })
          and filling.any(open => open[0] == folder[0] and number_of(open) <= number_of(folder))
      })
    }
  })
}

type Reading = get | repair | recover

test "wherever the cards are plugged in, nothing is lost, and the cards to fetch are enough" (
  seed: u32,
  size: u8,
  reading: Reading,
) with scenarios {
  with_tool(() => {
    start_collection()
    _ = add_noise("a", Int(size) * 2)
    cards = cards_listed()
    var rng = random.new(seed)
    wrong = mix_up_cards(edit rng)
    here = cards_at_hand().filter(card => not wrong.has(card))

    var notices = "", checked = "", in_sight = List<Text>()
    for card in cards {
      if here.has(card) { checked.add("{card} is sound\n") }
      other = wrong.get(card) else continue
      notices.add("{notice(card, other)}\n")
      checked.add("{notice(card, other)}\n")
      in_sight.push(other)
    }

    expect run_command("check q")
      == CommandResult { exit_code: if notices.is_empty() { 0 } else { 5 }, stdout: checked }
    expect ok("cards q").lines().map(line => line.contains("here"))
      == cards.map(card => here.has(card))

    // A card that's plugged in at another's folder isn't lost, whatever the user believes.
    lost = as_lost(in_sight.filter(_ => rng.below(2) == 0))
    named = cards[rng.below(cards.size)]
    command = match reading {
      :get => "get q a out {lost}"
      :repair => "repair q {named}"
      :recover => "recover q {lost}"
    }

    if reading is :recover {
      if cards_at_hand().is_empty() { return }
      remove_file("q/catalog")
    }

    before = files_in("q/cards/")
    var result = run_command(command)
    if reading is :repair and wrong.get(named) is some(other) {
      expect result == refusal(notice(named, other)) and files_in("q/cards/") == before
      return
    }

    if result.exit_code == 3 {
      (printed, some(asked)) = result.stdout.cut_text("fetch ") else panic("no cards are named")
      expect printed.trim_prefix("the catalog goes up to a\n") == notices
      for folder, card in wrong {
        main_host().run_function(() => io.rename_new("q/cards/{folder}", "away/{card}"))
      }

      fetch(asked.words().map(word => "{word}"))
      result = run_command(command)
    }

    expect result.exit_code == 0 and not result.stdout.contains("holds")
    if reading is :get { expect contents("out") == contents("a") }
  })
}
