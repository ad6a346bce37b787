// What happens when a card is here that the catalog doesn't list.
import server/scenarios { CommandResult, check_concurrent, main_host, run_command, write_file }
import ./scenes {
  add_noise, cards_at_hand, collection_id, contents, expect_back, fetch, files_in, link,
  make_copies, move_card, ok, put_away, refusal, restore_catalog_after, with_tool,
  write_quechua_recordings,
}

fn ahead(card: Str) -> Text { "{card} has recordings that the catalog doesn't" }

fn expect_refusal(command: Str, card: Str) {
  before = files_in("")
  expect run_command(command) == refusal("card {ahead(card)}. Run recover")
  expect files_in("") == before
}

// The catalog has just mon, on A1 to G1. But A2 to G2 are here too, with tue.
fn restore_old_catalog() {
  _ = ok("init q --block-size 8")
  _ = add_noise("mon", 7 * 8)
  first_set = cards_at_hand()
  put_away(first_set)
  restore_catalog_after(() => _ = add_noise("tue", 7 * 8, 1))
  fetch(first_set)
}

test "an old catalog doesn't split the collection while the newer cards are here" with scenarios {
  with_tool(() => {
    restore_old_catalog()
    lanes = "ABCDEFG".char_list()
    lines = lanes.map(lane => "{lane}1 is sound\n") + lanes.map(lane => "{ahead("{lane}2")}\n")
    expect run_command("check q") == CommandResult { exit_code: 5, stdout: lines.join("") }
    put_away(["C1"])
    expect_refusal("repair q C1", "A2")
    expect_refusal("add q mon --as wed", "A2")
    expect ok("add q mon") == "mon was already added\n"

    expect ok("recover q") == "the catalog goes up to tue\n"
    expect ok("repair q C1") == "rebuilt C1\n"
    expect ok("add q mon --as wed") == "added wed\n"
    expect_back("tue")
  })
}

test "a newer card is noticed even if it isn't the next in its series" with scenarios {
  with_tool(() => {
    write_quechua_recordings()
    expect ok("init q --block-size 1024 --card-size 3096") == ""
    expect ok("add q yes.txt q/catalog monday.txt bye.txt")
      == "added yes.txt\nadded catalog\n{full("A1 C1 F1 B1 D1 E1 G1")}"
        + "added monday.txt\n{full("A2 F2")}added bye.txt\n{full("B2 C2 E2 G2")}"
    expect ok("add q q/cards/A3/catalog --as copy") == "added copy\n{full("D2")}"

    write_file("p/cards/A3/notes.txt", "stands for card A3, with its newer copy of the catalog\n")
    write_file("p/cards/B3/notes.txt", "a blank card\n")
    write_file("p/cards/C3/catalog", "junk\n")
    expect ok("get q catalog p/catalog") == ""
    expect ok("get q copy p/cards/A3/catalog") == ""
    expect run_command("check p") == CommandResult { exit_code: 5, stdout: "{ahead("A3")}\n" }
    expect_refusal("add p tuesday.txt", "A3")
    expect_refusal("repair p C1", "A3")
  })
}

fn full(cards: Str) -> Text {
  cards.words().map(card => "card {card} is full, and can be put away\n").join("")
}

// How the catalog in a folder compares with the collection's.
type Kinship = older | same | newer | parted | foreign
type Folder = missing | blank | junk | file | dangling_link | has_subfolder | card(Kinship)

fn fill_folder(name: Str, folder: Folder) {
  path = "q/cards/{name}"
  match folder {
    :missing => {}
    :blank => write_file("{path}/notes.txt", "mine")
    :junk => write_file("{path}/catalog", "junk")
    :file => write_file(path, "mine")
    :dangling_link => link("/here/media/unplugged", name)
    :has_subfolder => write_file("{path}/catalog/notes.txt", "mine")
    :card(kinship) => write_file("{path}/catalog", contents("copies/{kinship.name}"))
  }
}

test "check names each unlisted card with other recordings, and a newer one stops all changes" (
  folders: [Folder; 4],
) with scenarios {
  with_tool(() => {
    make_copies()
    for name in ["A0", "A03", "A+3", "A3.old", "H3", "a3", "3", "A", "ñ3"] {
      fill_folder(name, :card(:newer))  // No card has such a name.
    }

    var expected = CommandResult { stdout: "A1 is sound\nG1 is sound\n" }, newer = List<Text>()
    for at, card in ["B3", "G3", "A9", "A10"] {
      fill_folder(card, folders[at])
      if folders[at] is :card(:newer) { newer.push(card) }
      if folders[at] is :card(:newer | :parted) {
        expected.stdout.add("{ahead(card)}\n")
        expected.exit_code = 5
      }
    }

    expect run_command("check q") == expected
    for command in ["repair q C1", "add q mon --as thu"] {
      if newer.first() is some(card) { expect_refusal(command, card) } else { _ = ok(command) }
    }
  })
}

test "whichever read fails, nothing is added beside a newer card" with scenarios {
  with_tool(() => {
    restore_old_catalog()
    put_away(cards_at_hand().filter(card => card.ends_with("2") and card != "G2"))
    before = files_in("q/")
    for call in 0..=200 {
      main_host().edit_disk(disk => disk.failing_calls = [call])
      result = run_command("add q mon --as wed")
      expect result.exit_code == 1 and files_in("q/") == before

      // So no call was left out.
      if call == 200 {
        expect main_host().edit_disk(disk => not disk.failing_calls.is_empty())
      }
    }
  })
}

test "a repair that's refused doesn't finish an earlier one" with scenarios {
  with_tool(() => {
    restore_old_catalog()
    move_card("C1", "spare")
    for path, bytes in files_in("q/cards/spare/") {
      write_file(path.replace("cards/spare", "ready-C1-{collection_id()}"), bytes)
    }

    expect_refusal("repair q C1", "A2")
  })
}

test "a listed card with a newer copy is named before an unlisted one" with scenarios {
  with_tool(() => {
    restore_old_catalog()
    write_file("q/cards/G1/catalog", contents("q/cards/A2/catalog"))
    expect_refusal("repair q C1", "G1")
    expect_refusal("add q mon --as wed", "G1")
  })
}

test "a newer card isn't overlooked if the catalog is recovered during check" with scenarios {
  with_tool(() => {
    restore_old_catalog()
    put_away(cards_at_hand()[2..])
    check_concurrent("check q", "recover q", reads: ["check q"])
  })
}
