// What happens when two folders lead to one card.
import server/scenarios { CommandResult, run_command, write_file }
import ./scenes {
  add_noise, files_in, noise, plug_in, put_away, refusal, start_collection, with_tool,
}

fn same_card(first: Str, second: Str) -> CommandResult {
  refusal("the folders {first} and {second} lead to the same card")
}

test "add refuses two folders that are linked to one blank card, each time" with scenarios {
  with_tool(() => {
    start_collection()
    for card in ["A1", "B1"] { plug_in("/here/media/sd", card) }
    write_file("a", noise(7 * 8))
    for _ in 0..2 { expect run_command("add q a") == same_card("A1", "B1") }
    expect files_in("media/").is_empty() and files_in("q/cards/").is_empty()
  })
}

test "repair refuses two folders that are linked to one blank card" with scenarios {
  with_tool(() => {
    start_collection()
    _ = add_noise("a", 7 * 8)
    put_away(["A1", "B1"])
    for card in ["A1", "B1"] { plug_in("/here/media/sd", card) }
    before = files_in("")
    expect run_command("repair q B1 C1 A1") == same_card("A1", "B1")
    expect files_in("") == before
  })
}
