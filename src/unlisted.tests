// What happens when a card is here that the catalog doesn't list.
import server/scenarios { CommandResult, run_command, write_file }
import ./scenes {
  add_noise, cards_at_hand, contents, expect_back, fetch, files_in, ok, put_away, refusal,
  with_tool,
}

fn ahead(card: Str) -> Text { "{card} has recordings that the catalog doesn't" }

fn expect_refusal(command: Str, card: Str) {
  before = files_in("")
  expect run_command(command) == refusal("card {ahead(card)}. Run recover")
  expect files_in("") == before
}

// The catalog has just mon, on A1 to G1. But A2 to G2 are here too, with tue.
fn restore_old_catalog() {
  _ = ok("init q --block-size 8")
  _ = add_noise("mon", 7 * 8)
  backup = contents("q/catalog")
  first_set = cards_at_hand()
  put_away(first_set)
  _ = add_noise("tue", 7 * 8, 1)
  fetch(first_set)
  write_file("q/catalog", backup)
}

test "an old catalog doesn't split the collection while the newer cards are here" with scenarios {
  with_tool(() => {
    restore_old_catalog()
    lanes = "ABCDEFG".char_list()
    lines = lanes.map(lane => "{lane}1 is sound\n") + lanes.map(lane => "{ahead("{lane}2")}\n")
    expect run_command("check q") == CommandResult { exit_code: 5, stdout: lines.join("") }
    put_away(["C1"])
    expect_refusal("repair q C1", "A2")
    expect_refusal("add q mon --as wed", "A2")
    expect ok("add q mon") == "mon was already added\n"

    expect ok("recover q") == "the catalog goes up to tue\n"
    expect ok("repair q C1") == "rebuilt C1\n"
    expect ok("add q mon --as wed") == "added wed\n"
    expect_back("tue")
  })
}

test "a newer card is noticed even if it isn't the next in its series" with scenarios {
  with_tool(() => {
    write_file("yes.txt", "ari\n")
    write_file("monday.txt", "allin p'unchay, wayqey\n")
    write_file("bye.txt", "tupananchiskama\n")
    write_file("tuesday.txt", "imaynalla\n")
    expect ok("init q --block-size 1024 --card-size 3096") == ""
    expect ok("add q yes.txt q/catalog monday.txt bye.txt")
      == "added yes.txt\nadded catalog\n{full("A1 C1 F1 B1 D1 E1 G1")}"
        + "added monday.txt\n{full("A2 F2")}added bye.txt\n{full("B2 C2 E2 G2")}"
    expect ok("add q q/cards/A3/catalog --as copy") == "added copy\n{full("D2")}"

    write_file("p/cards/A3/notes.txt", "stands for card A3, with its newer copy of the catalog\n")
    write_file("p/cards/B3/notes.txt", "a blank card\n")
    write_file("p/cards/C3/catalog", "junk\n")
    expect ok("get q catalog p/catalog") == ""
    expect ok("get q copy p/cards/A3/catalog") == ""
    expect run_command("check p") == CommandResult { exit_code: 5, stdout: "{ahead("A3")}\n" }
    expect_refusal("add p tuesday.txt", "A3")
    expect_refusal("repair p C1", "A3")
  })
}

fn full(cards: Str) -> Text {
  cards.words().map(card => "card {card} is full, and can be put away\n").join("")
}
