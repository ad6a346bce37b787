// What happens when cards are plugged in at each other's folders.
import server/scenarios { remove_file, run_command, write_file }
import ./scenes {
  add_noise, files_in, move_card, noise, ok, put_away, refusal, start_collection, swap_cards,
  with_tool,
}

test "add refuses two cards that are in each other's places" with scenarios {
  with_tool(() => {
    start_collection()
    _ = add_noise("monday", 8 * 8)
    write_file("tuesday", noise(7 * 8))
    swap_cards("A1", "B1")
    before = files_in("q/")
    expect run_command("add q tuesday") == refusal("the folder A1 holds card B1")
    expect files_in("q/") == before

    swap_cards("A1", "B1")
    expect ok("add q tuesday") == "added tuesday\n"
    expect ok("check q").count("is sound") == 7
  })
}

test "add refuses a finished card in the place of an unused one" with scenarios {
  with_tool(() => {
    start_collection()
    _ = add_noise("monday", 28 * 8)
    _ = add_noise("tuesday", 8 * 8)
    put_away(["A2"])
    move_card("B1", "A3")
    before = files_in("q/")
    expect run_command("add q monday --as wednesday") == refusal("the folder A3 holds card B1")
    expect files_in("q/") == before
  })
}

test "add refuses a wrong card that it comes to when another fills" with scenarios {
  with_tool(() => {
    start_collection()
    _ = add_noise("monday", 28 * 8)
    _ = add_noise("tuesday", 8 * 8)
    move_card("A1", "A3")
    write_file("wednesday", noise(28 * 8, 1))
    before = files_in("q/cards/A3/")
    expect run_command("add q wednesday") == refusal("the folder A3 holds card A1")
    expect files_in("q/cards/A3/") == before and files_in("q/cards/A4/").is_empty()
    expect ok("list q") == "224\tmonday\n64\ttuesday\n"
  })
}

test "adding a recording again leaves no catalog on a wrong card" with scenarios {
  with_tool(() => {
    start_collection()
    _ = add_noise("monday", 8 * 8)
    remove_file("q/cards/B1/catalog")
    swap_cards("A1", "B1")
    before = files_in("q/")
    expect ok("add q monday") == "monday was already added\n"
    expect files_in("q/") == before
  })
}
