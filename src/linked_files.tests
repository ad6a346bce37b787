// What happens when a card's files of blocks are symbolic links.
import file_details
import io
import system
import server/scenarios { CommandResult, main_host, remove_file, run_command }
import ./scenes {
  add_noise, cards_at_hand, expect_back, files_in, ok, put_away, refusal, with_tool,
}

// Moves a card's files of blocks to `store`, and leaves links to the same names in `target`.
// Returns those names.
fn link_files(card: Str, store: Path, target: Str) -> List<Text> {
  main_host().run_function(() => {
    io.make_folders(store)
    names = io.list_names("q/cards/{card}").filter(name => name.ends_with(".blocks"))
    for name in names {
      io.rename("q/cards/{card}/{name}", "{store}/{name}")
      file_details.make_symlink(system.any_path("{target}/{name}"), "q/cards/{card}/{name}")
    }

    names
  })
}

test "sound files aren't called lost because they're reached through links" with scenarios {
  with_tool(() => {
    _ = ok("init q --block-size 64")
    _ = add_noise("a", 7 * 64)
    for card in cards_at_hand() { _ = link_files(card, "q/cards/{card}/store", "store") }
    expect ok("check q").count("is sound") == 7
    expect_back("a")
    expect ok("repair q A1") == "A1 is sound\n"
    put_away(["C1"])
    expect ok("repair q C1") == "rebuilt C1\n"
  })
}

test "a link that leads nowhere is named, and its card isn't replaced" with scenarios {
  with_tool(() => {
    _ = ok("init q --block-size 64")
    _ = add_noise("a", 7 * 64)
    names = link_files("A1", "store", "gone")
    before = files_in("")
    for command in ["check q", "get q a out", "repair q A1", "add q a --as b"] {
      expect run_command(command) == refusal("q/cards/A1/{names[0]}: no such file or folder")
    }

    expect files_in("") == before
  })
}
