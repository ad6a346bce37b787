// What happens when two folders lead to one card.
import io
import server/scenarios { CommandResult, main_host, run_command, write_file }
import ./scenes {
  add_noise, files_in, link, noise, ok, plug_in, put_away, refusal, start_collection, with_tool,
}

fn same_card(first: Str, second: Str) -> CommandResult {
  refusal("the folders {first} and {second} lead to the same card")
}

test "add refuses two folders that are linked to one blank card, each time" with scenarios {
  with_tool(() => {
    start_collection()
    for card in ["A1", "B1"] { plug_in("/here/media/sd", card) }
    write_file("a", noise(7 * 8))
    for _ in 0..2 { expect run_command("add q a") == same_card("A1", "B1") }
    expect files_in("media/").is_empty() and files_in("q/cards/").is_empty()
  })
}

test "repair refuses two folders that are linked to one blank card" with scenarios {
  with_tool(() => {
    start_collection()
    _ = add_noise("a", 7 * 8)
    put_away(["A1", "B1"])
    for card in ["A1", "B1"] { plug_in("/here/media/sd", card) }
    before = files_in("")
    expect run_command("repair q B1 C1 A1") == same_card("A1", "B1")
    expect files_in("") == before
  })
}

type Place = Int where 0 <= it < 21

// The cards A1 to G3, in order.
fn card_at(place: Place) -> Text { "{Char("ABCDEFG"[place % 7])}{place / 7 + 1}" }

test "whichever two folders lead to one card, only one of them is written to" (
  one: Place,
  other: Place,
  knots: u8,
) with scenarios {
  if one == other { return }
  (first, second) = (card_at(min(one, other)), card_at(max(one, other)))
  with_tool(() => {
    write_file("a", noise(Int(knots) % 84 * 8))
    _ = ok("init apart --block-size 8 --card-size 256")
    added = run_command("add apart a")
    is_clash = [first, second].all(card => not files_in("apart/cards/{card}/").is_empty())

    start_collection()
    for card in [first, second] { plug_in("/here/media/sd", card) }
    expect run_command("add q a") == if is_clash { same_card(first, second) } else { added }

    sizes = sizes_in("media/sd/")
    expect [first, second].any(card => {
      whole = sizes_in("apart/cards/{card}/")
      whole.first_items(sizes.size) == sizes
    })
  })
}

// Returns each file of blocks' first knot and size, which don't depend on the collection's id.
fn sizes_in(folder: Str) -> List<(Text, Int)> {
  files = files_in(folder).filter((path, _) => path.ends_with(".blocks"))
  files.map((path, bytes) => ("{path.trim_prefix(folder)[..10]}", Int(bytes.size))).sorted()
}

test "a link to a folder that add has yet to make is refused too" with scenarios {
  with_tool(() => {
    start_collection()
    link("A1", "B1")
    write_file("a", noise(7 * 8))
    expect run_command("add q a") == same_card("A1", "B1")
  })
}

test "a blank card can take the slot of one that's been put away" with scenarios {
  with_tool(() => {
    start_collection()
    plug_in("/here/media/slot", "A1")
    _ = add_noise("a", 7 * 8)
    main_host().run_function(() => io.rename("media/slot", "drawer"))
    plug_in("/here/media/slot", "A2")
    expect add_noise("b", 7 * 8) == "added b\ncard A1 isn't here, so A2 takes over\n"
    expect add_noise("c", 7 * 8) == "added c\n"
  })
}
