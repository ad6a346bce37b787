// What happens when a card's folder has none of that card's files.
import server/scenarios { CommandResult, run_command, write_file }
import ./scenes { ok, refusal, with_tool }

// The collection r has a catalog that lists A1 to G1, but none of those cards.
fn lose_every_card() {
  write_file("yes.txt", "ari\n")
  write_file("monday.txt", "allin p'unchay, wayqey\n")
  write_file("bye.txt", "tupananchiskama\n")
  _ = ok("init q --block-size 4")
  _ = ok("add q yes.txt monday.txt bye.txt q/catalog")
  write_file("r/cards/C1/catalog", "junk\n")
  write_file("r/cards/D1/notes.txt", "a blank card\n")
  expect ok("get q catalog r/catalog") == ""
  expect ok("init r/cards/A1") == ""
}

test "check names the folders that have none of their cards' files" with scenarios {
  with_tool(() => {
    lose_every_card()
    expect run_command("check r") == CommandResult {
      exit_code: 5,
      stdout: """
        the folder A1 holds another collection's card
        the folder C1 has none of its card's files
        the folder D1 has none of its card's files

        """,
    }
  })
}

test "add says that a folder holds another collection's card" with scenarios {
  with_tool(() => {
    lose_every_card()
    write_file("tuesday.txt", "imaynalla\n")
    expect run_command("add r tuesday.txt")
      == refusal("the folder A1 holds another collection's card")
  })
}
