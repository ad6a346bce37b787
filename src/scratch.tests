// What happens when rebuilt blocks don't fit in memory.
import file_details
import io
import random
import sim
import server/scenarios { check_all_or_nothing, main_host, remove_file, run_command, write_file }
import ./main { run_with_memory }
import ./scenes {
  add_noise, cards_at_hand, collection_id, contents, expect_back, files_in, ok, put_away, refusal,
  start_collection,
}

fn with_room_for(blocks: Size, scene: fn()) {
  scenarios.run(() => run_with_memory(blocks * 8), autostart: false, scene)
}

// Leaves only the lanes D and G, from which a repair runs backward and holds the most blocks.
fn lose_five_lanes() {
  put_away(cards_at_hand().filter(card => card[0] is not 'D' | 'G'))
}

fn scratch_name() -> Text { "scratch-{collection_id()}" }

// A command removes this file when it first needs one, which shows that it did.
fn leave_old_scratch_file() {
  write_file("q/{scratch_name()}", "left by a run that was killed")
}

test "get, repair and recover each reach the scratch file, and stop if it can't be made"
    with scenarios {
  with_room_for(2, () => {
    start_collection()
    _ = add_noise("a", 28 * 8)
    lose_five_lanes()
    command = each("get q a out", "repair q A1", "recover q")
    if command == "recover q" { write_file("q/catalog", contents("q/cards/D1/catalog")) }
    name = scratch_name()
    main_host().run_function(() => io.make_folders("q/{name}"))

    before = files_in("")
    result = run_command(command)
    expect (result.exit_code, result.stderr) == (1, refusal("q/{name}: it's a folder").stderr)
    expect files_in("") == before
  })
}

test "a recording and its cards come back through the scratch file" (seed: u32, size: u8)
    with scenarios {
  with_room_for(1, () => {
    start_collection()
    _ = add_noise("a", 100 + Int(size))
    before = files_in("q/")
    var letters = "ABCDEFG".char_list(), rng = random.new(seed)
    rng.shuffle(edit letters)
    lost = cards_at_hand().filter(card => letters[..5].has(Char(card[0])))
    put_away(lost)

    leave_old_scratch_file()
    expect_back("a")
    expect ok("repair q {lost.join(" ")}").count("rebuilt") == lost.size
    expect files_in("q/") == before
  })
}

test "the chain ends come back through the scratch file" with scenarios {
  with_room_for(0, () => {
    start_collection()
    _ = add_noise("a", 28 * 8)
    put_away(["A1", "B1", "C1"])
    before = files_in("q/")
    leave_old_scratch_file()
    remove_file("q/catalog")
    _ = ok("recover q")
    expect files_in("q/") == before
  })
}

test "a repair that uses the scratch file happens completely or not at all" with scenarios {
  set_time_limit(300s)
  with_room_for(1, () => {
    _ = ok("init q --block-size 8")
    _ = add_noise("a", 7 * 8)
    lose_five_lanes()
    leave_old_scratch_file()
    check_all_or_nothing("repair q A1", reads: ["check q"])
    expect not files_in("q/").has("q/{scratch_name()}")
  })
}

// The scratch file loses its name as soon as it's open, so this gives it another beforehand.
fn link_scratch_file() {
  write_file("spy", "")
  name = scratch_name()
  main_host().run_function(() => file_details.make_hard_link("spy", "q/{name}"))
}

// Flips a bit in each block that the scratch file has so far.
fn spoil_scratch_file() {
  main_host().edit_disk(disk => {
    for at in 0..disk.files["spy"].size by 8 { disk.files["spy"][at] ^= 1 }
  })
}

test "repair fails if a block comes back changed from the scratch file" with scenarios {
  with_room_for(0, () => {
    _ = ok("init q --block-size 8")
    _ = add_noise("a", 14 * 8)
    lose_five_lanes()
    before = files_in("q/")
    link_scratch_file()
    (result, _) = sim.pause_at_file_operation(
      56,  // A block is waiting in the scratch file then.
      1m,
      () => run_command("repair q A1"),
      _ => spoil_scratch_file(),
    )

    expect result == refusal("q/{scratch_name()}: it has changed since it was read")
    expect files_in("q/") == before
  })
}

// `operations` is more than the command makes.
table Rebuilding | operations: Int | command: Str {
  get            | 130             | "get q a out"
  repair         | 200             | "repair q A1"
  recover        | 130             | "recover q"
}

test "whenever the scratch file is spoiled, a command writes the original bytes or nothing"
    with scenarios {
  set_time_limit(300s)
  rebuilding = each(Rebuilding.all)
  operation = each(1..=rebuilding.operations)
  with_room_for(0, () => {
    _ = ok("init q --block-size 8")
    _ = add_noise("a", 7 * 8)
    var original = files_in("q/")
    original["out"] = contents("a")
    if rebuilding is :recover {
      put_away(["A1", "B1", "C1"])
      write_file("q/catalog", contents("q/cards/D1/catalog"))
    } else {
      lose_five_lanes()
    }

    before = files_in("q/")
    link_scratch_file()
    (result, _) = sim.pause_at_file_operation(
      operation,
      1m,
      () => run_command(rebuilding.command),
      _ => {
        expect operation < rebuilding.operations
        spoil_scratch_file()
      },
    )

    if result.exit_code == 0 {
      for path, bytes in files_in("q/") { expect bytes == original[path] }
      if rebuilding is :get { expect contents("out") == original["out"] }
    } else {
      expect result.exit_code == 1 and result.stderr.ends_with("has changed since it was read\n")
      expect files_in("q/") == before and files_in("out").is_empty()
    }
  })
}
