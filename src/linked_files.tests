// What happens when a card's files of blocks are symbolic links.
import file_details
import io
import system
import server/scenarios { CommandResult, main_host, remove_file, run_command, write_file }
import ./scenes {
  add_noise, block_files, cards_at_hand, contents, expect_back, files_in, link, noise, ok, put_away,
  refusal, with_tool,
}

// Moves a card's files of blocks to `store`, and leaves links to the same names in `target`.
// Returns those names.
fn link_files(card: Str, store: Path, target: Str) -> List<Text> {
  main_host().run_function(() => {
    io.make_folders(store)
    names = io.list_names("q/cards/{card}").filter(name => name.ends_with(".blocks"))
    for name in names {
      io.rename("q/cards/{card}/{name}", "{store}/{name}")
      file_details.make_symlink(system.any_path("{target}/{name}"), "q/cards/{card}/{name}")
    }

    names
  })
}

test "sound files aren't called lost because they're reached through links" with scenarios {
  with_tool(() => {
    _ = ok("init q --block-size 64")
    _ = add_noise("a", 7 * 64)
    for card in cards_at_hand() { _ = link_files(card, "q/cards/{card}/store", "store") }
    expect ok("check q").count("is sound") == 7
    expect_back("a")
    expect ok("repair q A1") == "A1 is sound\n"
    put_away(["C1"])
    expect ok("repair q C1") == "rebuilt C1\n"
  })
}

test "a link that leads nowhere is named, and its card isn't replaced" with scenarios {
  with_tool(() => {
    _ = ok("init q --block-size 64")
    _ = add_noise("a", 7 * 64)
    names = link_files("A1", "store", "gone")
    before = files_in("")
    for command in ["check q", "get q a out", "repair q A1", "add q a --as b"] {
      expect run_command(command) == refusal("q/cards/A1/{names[0]}: no such file or folder")
    }

    expect files_in("") == before
  })
}

// Where a card's files are really kept.
type Store = in_place | subfolder | collection | media
data Layout { store: Store, is_real_card: Bool, is_cut_short: Bool }

fn lay_out(card: Str, layout: Layout) {
  _ = match layout.store {
    :in_place => List<Text>()
    :subfolder => link_files(card, "q/cards/{card}/store", "store")
    :collection => link_files(card, "q/store/{card}", "/here/q/store/{card}")
    :media => link_files(card, "media/store/{card}", "/here/media/store/{card}")
  }

  if not layout.is_real_card { return }
  main_host().run_function(() => {
    io.make_folders("media")
    io.rename("q/cards/{card}", "media/{card}")
  })

  link(system.any_path("/here/media/{card}"), card)
}

// Returns how each command ends, with A1 and B1 laid out in these ways if `has_links`. Those are
// the only cards left, and the second recording fills them.
fn answers(layouts: [Layout; 2], has_links: Bool) -> List<CommandResult> {
  var results = List<CommandResult>()
  with_tool(() => {
    _ = ok("init q --block-size 256 --card-size 1600")
    _ = add_noise("a", 7 * 256)
    write_file("b", noise(7 * 256, 1))
    put_away(cards_at_hand()[2..])
    for at, card in ["A1", "B1"] {
      if layouts[at].is_cut_short {
        for path in block_files(card)[..3] { write_file(path, contents(path).first_items(100)) }
      }

      if has_links { lay_out(card, layouts[at]) }
    }

    lost = "--lost C1 --lost D1 --lost E1 --lost F1 --lost G1"
    for command in [
      "cards q",
      "check q",
      "get q a out {lost}",
      "add q b",
      "check q",
      "repair q C1 D1 E1 F1 G1",
    ] {
      results.push(run_command(command))
    }

    remove_file("q/catalog")
    results.push(run_command("recover q"))
  })

  results
}

test "wherever a card's files are linked to, each command answers as it does without links" (
  layouts: [Layout; 2],
) with scenarios {
  expect answers(layouts, true) == answers(layouts, false)
}

test "a link that leads nowhere is passed over if the catalog doesn't list it" with scenarios {
  with_tool(() => {
    _ = ok("init q --block-size 64")
    _ = add_noise("a", 7 * 64)
    main_host().run_function(() => file_details.make_symlink("no-such-file", "q/cards/A1/0.blocks"))
    expect ok("add q a --as b") == "added b\n"
    expect ok("check q").count("is sound") == 7
  })
}
