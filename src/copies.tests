// What happens when the copy of the catalog on a card is spoiled, or differs from the collection's.
import file_details
import server/scenarios {
  CommandResult, check_concurrent, main_host, remove_file, run_command, write_file,
}
import ./scenes {
  add_days_with_backups, add_noise, block_files, cards_at_hand, contents, expect_back, fetch,
  files_in, fill_three_sets, flip_a_bit, make_copies, ok, put_away, refusal, restore_catalog_after,
  try_command, with_tool, write_quechua_recordings,
}

fn spoiled_line(card: Str) -> Text { "{card} is damaged: its copy of the catalog can't be read\n" }

test "a spoiled copy is reported and mended, and the catalog can be recovered from it"
    with scenarios {
  with_tool(() => {
    write_quechua_recordings()
    expect ok("init q --block-size 4") == ""
    expect ok("add q monday.txt") == "added monday.txt\n"
    write_file("q/cards/C1/catalog", "junk\n")
    expect run_command("check q") == CommandResult {
      exit_code: 5,
      stdout: """
        A1 is sound
        B1 is sound
        C1 is damaged: its copy of the catalog can't be read
        D1 is sound
        E1 is sound
        F1 is sound
        G1 is sound

        """,
    }

    expect_back("monday.txt")
    expect ok("repair q C1") == "rebuilt C1\n"
    write_file("q/cards/A1/catalog", "")
    write_file("q/cards/G1/catalog", "junk\n")
    expect ok("repair q A1 B1 G1") == "rebuilt A1\nB1 is sound\nrebuilt G1\n"

    write_file("q/catalog", "junk\n")
    for card in ["B1", "D1", "E1", "F1"] { write_file("q/cards/{card}/catalog", "junk\n") }
    expect ok("recover q") == "the catalog goes up to monday.txt\n"
    expect run_command("check q") == CommandResult {
      exit_code: 5,
      stdout: """
        A1 is sound
        B1 is damaged: its copy of the catalog can't be read
        C1 is sound
        D1 is damaged: its copy of the catalog can't be read
        E1 is damaged: its copy of the catalog can't be read
        F1 is damaged: its copy of the catalog can't be read
        G1 is sound

        """,
    }
  })
}

test "a card with only its copy spoiled is rebuilt with no other card here" with scenarios {
  with_tool(() => {
    fill_three_sets()
    put_away(cards_at_hand().filter(card => card != "C2"))
    write_file("q/cards/C2/catalog", "junk")
    before = files_in("q/cards/C2/")
    expect run_command("check q") == CommandResult { exit_code: 5, stdout: spoiled_line("C2") }
    expect ok("repair q C2") == "rebuilt C2\n"
    expect ok("check q") == "C2 is sound\n"
    for path in block_files("C2") { expect contents(path) == before[path] }
    for path, bytes in before {
      expect contents(path.replace("cards/C2", "damaged/C2-1")) == bytes
    }
  })
}

test "a spoiled copy is mended even if the card's damaged blocks can't be" with scenarios {
  with_tool(() => {
    fill_three_sets()
    others = cards_at_hand().filter(card => card != "C2")
    for card in others {
      for path in block_files(card) { write_file(path, "") }
    }

    flip_a_bit(block_files("C2")[3], 0)
    write_file("q/cards/C2/catalog", "junk")
    mended = run_command("repair q C2")
    expect mended.exit_code == 4 and mended.stdout.starts_with("rebuilt C2, but for 1 block\n")
    expect contents("q/cards/C2/catalog") == contents("q/cards/C3/catalog")
    expect run_command("repair q C2").stdout.starts_with("nothing more of C2 can be rebuilt\n")
  })
}

test "a copy that the disk fails to read is damage, but one that's denied is an error"
    with scenarios {
  with_tool(() => {
    _ = ok("init q --block-size 8")
    _ = add_noise("a", 8)
    put_away(cards_at_hand()[1..])
    var results = List<CommandResult>()
    for call in 0..60 {
      main_host().edit_disk(disk => disk.failing_calls = [call])
      results.push(run_command("check q"))
    }

    expect results.has(CommandResult { exit_code: 5, stdout: spoiled_line("A1") })
    main_host().edit_disk(disk => disk.failing_calls = [])
    main_host().run_function(() => file_details.chmod("q/cards/A1/catalog", 0))
    expect run_command("check q") == refusal("q/cards/A1/catalog: access is denied")
  })
}

test "add sends a card with its own files and another collection's catalog to repair"
    with scenarios {
  with_tool(() => {
    _ = ok("init q --block-size 8")
    _ = add_noise("a", 7 * 8)
    _ = ok("init other")
    write_file("q/cards/A1/catalog", contents("other/catalog"))
    before = files_in("q/")
    expect run_command("add q a --as b") == refusal("card A1 is damaged. Run repair")
    expect files_in("q/") == before
    expect ok("repair q A1") == "rebuilt A1\n"
    expect ok("add q a --as b") == "added b\n"
  })
}

type CopyFate = current | older | absent | flipped(at: u16) | cut(at: u16) | extended(u8) | foreign
data Fate { catalog: CopyFate, loses_block: Bool }

test "a card is called sound just if nothing on it is spoiled, and repair makes it so" (
  fates: [Fate; 3],
) with scenarios {
  with_tool(() => {
    _ = ok("init q --block-size 8")
    _ = add_noise("a", 7 * 8)
    older = contents("q/cards/A1/catalog")
    _ = add_noise("b", 7 * 8, 1)
    current = contents("q/cards/A1/catalog")
    _ = ok("init other --block-size 8")
    _ = ok("add other a b")

    cards: List<Text> = ["A1", "B1", "C1"]
    var checked = "", repaired = "", damaged = List<Text>()
    for at, fate in fates {
      card = cards[at]
      path = "q/cards/{card}/catalog"
      match fate.catalog {
        :current => {}
        :older => write_file(path, older)
        :absent => remove_file(path)
        :flipped(offset) => flip_a_bit(path, Int(offset) % current.size)
        :cut(size) => write_file(path, current[..Int(size) % current.size])
        :extended(byte) => write_file(path, concat([current, [byte]]))
        :foreign => write_file(path, contents("other/cards/{card}/catalog"))
      }

      if fate.loses_block { flip_a_bit(block_files(card)[0], 0) }
      is_sound = not fate.loses_block and fate.catalog is :current | :older | :absent
      if not is_sound { damaged.push(card) }
      repaired.add(if is_sound { "{card} is sound\n" } else { "rebuilt {card}\n" })
      checked.add(
        if is_sound {
          "{card} is sound\n"
        } else if fate.loses_block {
          "{card} is damaged: 1 of 8 blocks can't be read\n"
        } else {
          spoiled_line(card)
        }
      )
    }

    expect run_command("check q") == CommandResult {
      exit_code: if damaged.is_empty() { 0 } else { 5 },
      stdout: "{checked}D1 is sound\nE1 is sound\nF1 is sound\nG1 is sound\n",
    }

    expect ok("repair q A1 B1 C1") == repaired
    expect ok("check q").count("is sound") == 7
    for card in damaged { expect contents("q/cards/{card}/catalog") == current }
  })
}

fn other_recordings_line(card: Str) -> Text { "{card} has recordings that the catalog doesn't\n" }

test "with an old catalog, a card whose newer block is spoiled isn't called sound" with scenarios {
  with_tool(() => {
    _ = ok("init q --block-size 8")
    _ = add_noise("a", 7 * 8)
    restore_catalog_after(() => _ = add_noise("b", 7 * 8, 1))
    put_away(cards_at_hand()[2..])
    flip_a_bit(block_files("A1")[0], 0)
    flip_a_bit(block_files("B1")[1], 0)
    expect run_command("check q") == CommandResult {
      exit_code: 5,
      stdout: "A1 is damaged: 1 of 4 blocks can't be read\n{other_recordings_line("B1")}",
    }
  })
}

type Day = Int where 0 <= it < 3

test "whichever catalog is in use, a card is called sound just if that knows all that's on it" (
  backup_day: Day,
  parts_ways: Bool,
  spoiled_days: [Day?; 3],
) with scenarios {
  with_tool(() => {
    _ = ok("init q --block-size 8")
    backups = add_days_with_backups([7 * 8; 3])
    cards = cards_at_hand()
    put_away(cards)
    write_file("q/catalog", backups[backup_day])
    if parts_ways {
      _ = add_noise("other", 7 * 8, 3)
      put_away(cards_at_hand())
    }

    fetch(cards[..3])
    var checked = ""
    for at, card in cards[..3] {
      if spoiled_days[at] is some(day) { flip_a_bit(block_files(card)[day], 0) }
      checked.add(
        if spoiled_days[at] is some(day) and day <= backup_day {
          "{card} is damaged: 1 of {4 * (backup_day + 1)} blocks can't be read\n"
        } else if backup_day < 2 {
          other_recordings_line(card)
        } else {
          "{card} is sound\n"
        }
      )
    }

    expect run_command("check q") == CommandResult {
      exit_code: if checked.count("sound") == 3 { 0 } else { 5 },
      stdout: checked,
    }
  })
}

// faults.tests has `check` and `add` at once, which must leave the cards sound.
test "a card's newer blocks aren't overlooked if the catalog is recovered during check"
    with scenarios {
  with_tool(() => {
    _ = ok("init q --block-size 8")
    _ = add_noise("a", 7 * 8)
    restore_catalog_after(() => _ = add_noise("b", 7 * 8, 1))
    put_away(cards_at_hand()[1..])
    flip_a_bit(block_files("A1")[1], 0)
    check_concurrent("check q", "recover q", reads: ["check q"])
  })
}

const commands = ["check q", "add q mon --as thu", "repair q G1", "repair q A1", "recover q"]

// The exit code of each of those commands, with such a copy on G1, or on the unlisted G3.
table Planted | on_listed: Str | on_unlisted: Str {
  absent      | "0 0 0 0 0"    | "0 0 0 0 0"
  junk        | "5 0 0 0 0"    | "0 0 0 0 0"
  older       | "0 0 0 0 0"    | "0 0 0 0 0"
  same        | "0 0 0 0 0"    | "0 0 0 0 0"
  newer       | "5 1 1 1 3"    | "5 1 1 1 3"
  parted      | "5 1 1 0 1"    | "5 0 0 0 1"
  foreign     | "5 1 0 0 1"    | "0 0 0 0 1"
  subfolder   | "1 1 1 1 1"    | "0 0 0 0 1"
  denied      | "1 1 1 1 1"    | "1 1 1 1 1"
}

test "each command makes what it should of each kind of copy" with scenarios {
  (planted, card) = (each(Planted.all), each("G1", "G3"))
  with_tool(() => {
    make_copies()
    path = "q/cards/{card}/catalog"
    write_file(path, "junk")
    match planted {
      :junk => {}
      :absent => remove_file(path)
      :denied => main_host().run_function(() => file_details.chmod("q/cards/{card}/catalog", 0))
      :subfolder => {
        remove_file(path)
        write_file("{path}/notes.txt", "mine")
      }
      :older | :same | :newer | :parted | :foreign =>
        write_file(path, contents("copies/{planted.name}"))
    }

    codes = commands.map(command => "{try_command(command).exit_code}").join(" ")
    expect codes == if card == "G1" { planted.on_listed } else { planted.on_unlisted }
  })
}
