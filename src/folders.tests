// What happens when a card's folder has none of that card's files.
import io
import server/scenarios { CommandResult, main_host, run_command, write_file }
import ./scenes {
  add_noise, cards_at_hand, files_in, link, ok, put_away, refusal, refusal_to_start,
  start_without_cards, with_tool,
}

// The collection p has a catalog that lists A1 to G1, but none of those cards.
fn lose_every_card() {
  start_without_cards()
  write_file("p/cards/C1/catalog", "junk\n")
  write_file("p/cards/D1/notes.txt", "a blank card\n")
  expect ok("init p/cards/A1") == ""
}

test "check names the folders that have none of their cards' files" with scenarios {
  with_tool(() => {
    lose_every_card()
    expect run_command("check p") == CommandResult {
      exit_code: 5,
      stdout: """
        the folder A1 holds another collection's card
        the folder C1 has none of its card's files
        the folder D1 has none of its card's files

        """,
    }
  })
}

test "add says that a folder holds another collection's card" with scenarios {
  with_tool(() => {
    lose_every_card()
    expect run_command("add p tuesday.txt")
      == refusal("the folder A1 holds another collection's card")
  })
}

test "another collection's card can't be the start of a new one" with scenarios {
  with_tool(() => {
    _ = ok("init q")
    _ = ok("init q/cards/B1")
    write_file("a", "ari")
    expect run_command("add q a")
      == refusal_to_start("B1", "the folder B1 holds another collection's card")
  })
}

type Blocks = own | gone | foreign | stray
type CatalogFile = own | gone | foreign | junk
type Folder = missing | dangling_link | present(Blocks, CatalogFile, has_notes: Bool)

// Returns the line that `check` has to print, and whether that's a reason to exit with 5.
fn expected_of(card: Str, folder: Folder) -> (Text, Bool) {
  :present(blocks, catalog, _) = folder else return ("", false)
  match (blocks, catalog) {
    (:own, :own | :gone) => ("{card} is sound\n", false)
    (:own, _) => ("{card} is damaged: its copy of the catalog can't be read\n", true)
    (_, :foreign) => ("the folder {card} holds another collection's card\n", true)
    (:gone, :gone) => ("the folder {card} has none of its card's files\n", false)
    else => ("the folder {card} has none of its card's files\n", true)
  }
}

// The card itself is in away/, and another collection's is in other/cards/.
fn fill_folder(card: Str, folder: Folder) {
  if folder is :dangling_link { link("/here/media/unplugged", card) }
  :present(blocks, catalog, has_notes) = folder else return
  main_host().run_function(() => io.make_folders("q/cards/{card}"))
  if has_notes { write_file("q/cards/{card}/notes.txt", "mine") }
  if blocks is :stray {
    write_file("q/cards/{card}/0000000007-0000000000000000.blocks", "")
  }

  if catalog is :junk { write_file("q/cards/{card}/catalog", "junk") }
  for (from, has_blocks, has_catalog) in [
    ("away", blocks is :own, catalog is :own),
    ("other/cards", blocks is :foreign, catalog is :foreign),
  ] {
    for path, bytes in files_in("{from}/{card}/") {
      is_wanted = if path.ends_with("catalog") { has_catalog } else { has_blocks }
      if is_wanted { write_file(path.replace(from, "q/cards"), bytes) }
    }
  }
}

test "check has a line for each folder that's there, and passes only if it's sound or blank" (
  folders: [Folder; 3],
) with scenarios {
  with_tool(() => {
    _ = ok("init q --block-size 8")
    _ = add_noise("a", 7 * 8)
    _ = ok("init other --block-size 8")
    _ = ok("add other a")
    cards = cards_at_hand()
    put_away(cards)
    var expected = CommandResult {}
    for at, folder in folders {
      fill_folder(cards[at], folder)
      (line, is_wrong) = expected_of(cards[at], folder)
      expected.stdout.add(line)
      if is_wrong { expected.exit_code = 5 }
    }

    expect run_command("check q") == expected
    for at, line in ok("cards q").lines()[..3] {
      expect line.contains("here") == (folders[at] is :present(:own, _, _))
    }

    if folders[0] is :present(blocks, :foreign, _) and blocks is not :own {
      before = files_in("q/")
      expect run_command("add q a --as b") == refusal(expected.stdout.lines()[0])
      expect files_in("q/") == before
    }
  })
}
