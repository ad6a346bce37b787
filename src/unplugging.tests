// What happens when a card is taken out, or fails, while a command is running.
import sim
import server/scenarios { CommandResult, read_file_bytes, remove_file, run_command, write_file }
import ./block_file
import ./catalog { Catalog }
import ./lattice
import ./model
import ./scenes {
  add_noise, asks, block_files, cards_listed, contents, fetch, files_in, flip_a_bit, noise, ok,
  put_away, refusal, saved_catalog, start_collection, with_tool,
}

// Runs a command, and calls `meddle` just before one of its file operations, if it has that many.
fn run_with_meddling(command: Str, operation: Int, meddle: concurrent fn()) -> CommandResult {
  sim.pause_at_file_operation(operation, 1m, () => run_command(command), _ => meddle()).0
}

// `put_away` would be paused along with the command. This leaves the folder, like a mount point.
fn move_files(from: Str, to: Str) {
  for path, bytes in files_in("{from}/") {
    remove_file(path)
    write_file(path.replace(from, to), bytes)
  }
}

fn unplug(card: Str) { move_files("q/cards/{card}", "away/{card}") }

const five_lost = "--lost A1 --lost B1 --lost C1 --lost E1 --lost F1"

// Leaves just D1 and G1, so that both are needed. Each has three files.
fn lose_five_cards() {
  _ = ok("init q --block-size 8")
  for day, name in ["a", "b", "c"] { _ = add_noise(name, 7 * 8, day) }
  put_away(["A1", "B1", "C1", "E1", "F1"])
}

// Where the tests of one moment pause, counted in file operations. If a command gains or loses
// operations, move its number back to the same stage.

// It has surveyed the cards, and reads D1 until 38.
const get_is_reading_d1 = 30

// It has listed D1's files by 6, and has judged it by 34.
const check_is_reading_d1 = 25

// Any sooner, D1 was never here, so it's lost. It's needed until 122.
const repair_has_seen_d1 = 25

// It has found A1's folder empty, and looks for the last time at 126.
const repair_is_making_a1 = 40

// Of the five cards, only the first is in place.
const repair_has_finished_a1 = 175

// From 88 to 158, A1 and B1 have one new file, and need more.
const add_is_between_files = 130

// From 24 to 170, it knows G1 only by its empty list of files.
const add_has_yet_to_fill_g1 = 50

test "get asks for a card that's unplugged as it's being read" with scenarios {
  with_tool(() => {
    lose_five_cards()
    expect run_with_meddling("get q a out {five_lost}", get_is_reading_d1, () => unplug("D1"))
      == CommandResult { exit_code: 3, stdout: "fetch D1\n" }
  })
}

// `operations` is more than the command makes.
table Reading | operations: Int | command: Text {
  get         | 60              | "get q a out {five_lost}"
  partial     | 60              | "get q c out --partial {five_lost}"
  repair      | 750             | "repair q A1 B1 C1 E1 F1"
  recover     | 110             | "recover q --lost A1 --lost B1 --lost C1 --lost E1"
  check       | 60              | "check q"
}

test "whenever a card is taken out, nothing is called lost or damaged" with scenarios {
  set_time_limit(300s)
  reading = each(Reading.all)
  is_swapped = each(false, true)
  operation = each(1..=reading.operations)
  with_tool(() => {
    lose_five_cards()
    sound = files_in("away/")
    if reading is :recover {
      fetch(["F1"])
      remove_file("q/catalog")
    }

    result = run_with_meddling(reading.command, operation, () => {
      expect operation < reading.operations
      unplug("D1")
      if is_swapped { move_files("away/B1", "q/cards/D1") }
    })

    // Only a card that was in the wrong folder from the start makes `check` fail.
    is_noticed = reading is :check and result.stdout.contains("the folder D1 holds card B1")
    expect result.exit_code == if is_noticed { 5 } else { Int(result.stdout.contains("fetch")) * 3 }
    expect not result.stdout.contains("damaged")

    for path, bytes in files_in("q/cards/") {
      if sound.get(path.replace("q/cards", "away")) is some(woven) { expect bytes == woven }
    }

    if result.exit_code == 0 and reading is :get | :partial {
      expect contents("out") == contents(if reading is :get { "a" } else { "c" })
    }
  })
}

test "check says that a card was taken out, and goes on" with scenarios {
  with_tool(() => {
    lose_five_cards()
    expect run_with_meddling("check q", check_is_reading_d1, () => unplug("D1"))
      == CommandResult { stdout: "D1 was taken out while it was being read\nG1 is sound\n" }
  })
}

test "a damaged card that's taken out during its own repair is asked for" with scenarios {
  with_tool(() => {
    lose_five_cards()
    flip_a_bit(block_files("D1")[0], 0)
    expect run_with_meddling("repair q D1 A1 B1 C1 E1 F1", repair_has_seen_d1, () => unplug("D1"))
      == CommandResult { exit_code: 3, stdout: "fetch D1\n" }
  })
}

test "a card that's plugged in at a lost one's folder during its repair is left there"
    with scenarios {
  with_tool(() => {
    lose_five_cards()
    expect run_with_meddling(
      "repair q A1",
      repair_is_making_a1,
      () => move_files("away/B1", "q/cards/A1"),
    ) == refusal("the folder A1 holds card B1")
    expect block_files("A1").size == 3 and files_in("q/damaged/").is_empty()
  })
}

type Mishap = cut_short | taken_out

fn befall(card: Str, mishap: Mishap) {
  match mishap {
    :cut_short => for path in block_files(card) { write_file(path, contents(path)[..16]) }
    :taken_out => unplug(card)
  }
}

const repair_five = "repair q A1 B1 C1 E1 F1"

fn expect_five_whole(result: CommandResult) {
  expect result
    == CommandResult { stdout: "rebuilt A1\nrebuilt B1\nrebuilt C1\nrebuilt E1\nrebuilt F1\n" }
  for path, bytes in files_in("away/") {
    if not path.contains("D1") { expect contents(path.replace("away", "q/cards")) == bytes }
  }
}

test "a card that's just been rebuilt stands in for one that then fails" with scenarios {
  mishap = each(Mishap.all)
  with_tool(() => {
    lose_five_cards()
    expect_five_whole(run_with_meddling(repair_five, repair_has_finished_a1, () => {
      expect block_files("A1").size == 3 and block_files("B1").is_empty()
      befall("D1", mishap)
    }))
  })
}

// Says of each block whether a chain of pairs leads to it from the chain ends and the cards that
// are here. It compares their bytes with the `woven` ones, and uses the plain version of repair.
fn blocks_in_reach(collection: Catalog, woven: Map<Text, List<u8>>) -> List<Bool> {
  ends = lattice.end_blocks(collection.knots())
  model.plain_known(List.filled_by(4 * collection.knots(), block => {
    batch = collection.batch_of(block)
    path = "q/cards/{collection.card_of(block).name()}/{block_file.name(batch)}"
    end = block_file.end_of(batch, block, 8)
    ends.has(block)
      or (read_file_bytes(path) is some(file)
        and file.slice(end - 16, end) == woven[path][end - 16..end])
  }))
}

test "whenever a card fails, repair gives up on just the blocks that the cards here can't give"
    with scenarios {
  set_time_limit(300s)
  mishap = each(Mishap.all)
  operation = each(1..=800)
  with_tool(() => {
    lose_five_cards()
    var woven = files_in("q/cards/")
    for path, bytes in files_in("away/") { woven[path.replace("away", "q/cards")] = bytes }
    (result, had_new_card) = sim.pause_at_file_operation(
      operation,
      1m,
      () => run_command(repair_five),
      _ => {
        expect operation < 800  // So no operation was left out.
        befall("D1", mishap)
        not block_files("A1").is_empty()
      },
    )

    if had_new_card is not some(false) or result.exit_code == 0 { return expect_five_whole(result) }
    if mishap is :taken_out {
      expect result == asks("fetch D1")
      return
    }

    saved = saved_catalog()
    in_reach = blocks_in_reach(saved.catalog, woven)
    var expected = CommandResult { exit_code: 4 }
    for card in saved.catalog.cards().filter(card => repair_five.contains(card.name())) {
      gaps = saved.catalog.blocks_on(card).count(block => not in_reach[block])
      expected.stdout.add("rebuilt {card.name()}, but for {gaps.with_noun("block", "blocks")}\n")
    }

    for recording in saved.catalog.recordings {
      lost = saved.catalog.blocks_of(recording).count(block => not in_reach[block])
      if lost > 0 {
        expected.stdout.add("lost {lost.with_noun("block", "blocks")} of {recording.name}\n")
      }
    }

    expect result == expected
  })
}

fn swap_files(one: Str, other: Str) {
  move_files("q/cards/{one}", "spare")
  move_files("q/cards/{other}", "q/cards/{one}")
  move_files("spare", "q/cards/{other}")
}

test "add stops if two cards are swapped while it's writing to them" with scenarios {
  with_tool(() => {
    start_collection()
    _ = add_noise("a", 4 * 8)
    write_file("b", noise(6 * 8))
    result = run_with_meddling("add q b", add_is_between_files, () => {
      expect block_files("A1").size == 3 and block_files("B1").size == 3
      swap_files("A1", "B1")
    })

    expect result == refusal("card A1 was taken out, so the recording wasn't added")

    swap_files("A1", "B1")
    expect ok("add q b") == "added b\n"
    expect ok("check q").count("is sound") == 7
  })
}

type Meddling = unplugged | swapped | replaced_while_new

test "whenever a card is taken out, a recording that's listed has each block on the right card"
    with scenarios {
  set_time_limit(300s)
  meddling = each(Meddling.all)
  operation = each(1..=450)
  with_tool(() => {
    start_collection()
    _ = add_noise("a", 7 * 8)
    write_file("b", noise(4 * 8))
    put_away(["A1"])  // So A2 starts out new.
    (result, meddled) = sim.pause_at_file_operation(
      operation,
      1m,
      () => run_command("add q b"),
      _ => match meddling {
        :unplugged => unplug("B1")
        :swapped => swap_files("B1", "C1")
        :replaced_while_new => {
          unplug("A2")
          move_files("away/A1", "q/cards/A2")
        }
      },
    )

    if meddled is not none {
      expect operation < 450  // So no operation was left out.
      match meddling {
        :unplugged => plug_back_in("B1")
        :swapped => swap_files("B1", "C1")
        :replaced_while_new => plug_back_in("A2")
      }
    }

    if meddled is none or result.exit_code == 0 { expect ok("list q") == "56\ta\n32\tb\n" }
    cards = cards_listed().filter(card => card != "A1")
    expect ok("check q") == cards.map(card => "{card} is sound\n").join("")
  })
}

// Whatever was written to the folder meanwhile isn't on this card.
fn plug_back_in(card: Str) {
  move_files("q/cards/{card}", "elsewhere")
  move_files("away/{card}", "q/cards/{card}")
}

// A Mac keeps a file's attributes in one of these, on a card that's formatted as FAT or exFAT.
test "a hidden file that appears on a new card doesn't make it another" with scenarios {
  with_tool(() => {
    start_collection()
    write_file("a", noise(4 * 8))
    hidden = "q/cards/G1/._0000000000-0000000000000000.blocks"
    expect run_with_meddling(
      "add q a",
      add_has_yet_to_fill_g1,
      () => write_file(hidden, "attributes"),
    ) == CommandResult { stdout: "added a\n" }
  })
}
