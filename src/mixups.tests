// What happens when cards are plugged in at each other's folders.
import io
import random
import server/scenarios { main_host, remove_file, run_command, write_file }
import ./scenes {
  add_noise, block_files, cards_at_hand, contents, files_in, move_card, noise, ok, put_away,
  refusal, start_collection, swap_cards, with_tool,
}

test "add refuses two cards that are in each other's places" with scenarios {
  with_tool(() => {
    start_collection()
    _ = add_noise("monday", 8 * 8)
    write_file("tuesday", noise(7 * 8))
    swap_cards("A1", "B1")
    before = files_in("q/")
    expect run_command("add q tuesday") == refusal("the folder A1 holds card B1")
    expect files_in("q/") == before

    swap_cards("A1", "B1")
    expect ok("add q tuesday") == "added tuesday\n"
    expect ok("check q").count("is sound") == 7
  })
}

test "add refuses a finished card in the place of an unused one" with scenarios {
  with_tool(() => {
    start_collection()
    _ = add_noise("monday", 28 * 8)
    _ = add_noise("tuesday", 8 * 8)
    put_away(["A2"])
    move_card("B1", "A3")
    before = files_in("q/")
    expect run_command("add q monday --as wednesday") == refusal("the folder A3 holds card B1")
    expect files_in("q/") == before
  })
}

test "add refuses a wrong card that it comes to when another fills" with scenarios {
  with_tool(() => {
    start_collection()
    _ = add_noise("monday", 28 * 8)
    _ = add_noise("tuesday", 8 * 8)
    move_card("A1", "A3")
    write_file("wednesday", noise(28 * 8, 1))
    before = files_in("q/cards/A3/")
    expect run_command("add q wednesday") == refusal("the folder A3 holds card A1")
    expect files_in("q/cards/A3/") == before and files_in("q/cards/A4/").is_empty()
    expect ok("list q") == "224\tmonday\n64\ttuesday\n"
  })
}

test "adding a recording again leaves no catalog on a wrong card" with scenarios {
  with_tool(() => {
    start_collection()
    _ = add_noise("monday", 8 * 8)
    remove_file("q/cards/B1/catalog")
    swap_cards("A1", "B1")
    before = files_in("q/")
    expect ok("add q monday") == "monday was already added\n"
    expect files_in("q/") == before
  })
}

test "a wrong card isn't taken for a blank one when the disk fails to read it" with scenarios {
  with_tool(() => {
    start_collection()
    _ = add_noise("monday", 8)
    write_file("tuesday", noise(8, 1))
    swap_cards("A1", "B1")  // A1 has the only block that could tell them apart.
    before = files_in("q/")
    for call in 0..100 {
      main_host().edit_disk(disk => disk.failing_calls = [call])
      expect run_command("add q tuesday").exit_code == 1
      expect files_in("q/") == before
    }
  })
}

// Deals some of the cards that have blocks out again, among their own folders and the unused ones
// that come next, and leaves a few away. Returns the card in each folder that isn't its own.
fn mix_up_cards(edit rng: random.Rng) -> Map<Text, Text> {
  used = cards_at_hand()
  with_blocks = used.filter(card => block_files(card).any(path => not contents(path).is_empty()))
  unused = used.map(card => "{card[..1]}{number_of(card) + 1}").filter(card => not used.has(card))
  var places = with_blocks + unused
  rng.shuffle(edit places)
  places.truncate(2 + rng.below(places.size - 1))

  moved = places.filter(place => used.has(place))
  put_away(moved)
  rng.shuffle(edit places)
  var wrong = Map<Text, Text>()
  for at, card in moved {
    if rng.below(8) == 0 { continue }
    main_host().run_function(() => io.rename_new("away/{card}", "q/cards/{places[at]}"))
    if places[at] != card { wrong[places[at]] = card }
  }

  wrong
}

fn number_of(card: Str) -> Int { card[1..].to_int() else panic("{card} isn't a card's name") }

fn notice(folder: Str, card: Str) -> Text { "the folder {folder} holds card {card}" }

test "wherever the cards are plugged in, add changes none that's in another's place" (
  seed: u32,
  sizes: [u8; 3],
  is_repeat: Bool,
) with scenarios {
  with_tool(() => {
    start_collection()
    for day in 0..2 { _ = add_noise("day{day}", sizes[day], day) }
    write_file("day2", noise(sizes[2], 2))
    listed = ok("list q")
    filling = ok("cards q")
      .lines()
      .filter(line => line.ends_with("filling"))
      .map(line => "{line.cut('\t').0}")

    var rng = random.new(seed)
    for card in cards_at_hand() {
      if rng.below(2) == 0 { remove_file("q/cards/{card}/catalog") }
    }

    wrong = mix_up_cards(edit rng)
    before = wrong.map((folder, _) => files_in("q/cards/{folder}/"))
    result = run_command(if is_repeat { "add q day1" } else { "add q day2" })
    expect wrong.map((folder, _) => files_in("q/cards/{folder}/")) == before

    if result.exit_code == 0 {
      expect is_repeat or not filling.any(card => wrong.has(card))
    } else {
      // Only a folder that a series is filling, or will fill, is a reason to refuse.
      expect not is_repeat and ok("list q") == listed
      expect wrong.any((folder, card) => {
        result == refusal(notice(folder, card))
          and filling.any(open => open[0] == folder[0] and number_of(open) <= number_of(folder))
      })
    }
  })
}
