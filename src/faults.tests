// What happens when the power or a disk fails during a command, or two commands run at once.
import server/scenarios {
  check_all_or_nothing, check_concurrent, main_host, read_file_bytes, remove_file, run_command,
  write_file,
}
import sim
import ./scenes {
  add_noise, block_files, cards_at_hand, contents, expect_back, files_in, flip_a_bit, noise, ok,
  places_listed, put_away, start_collection, with_tool,
}

// The next recording will fill some of the cards.
fn nearly_fill_cards() {
  start_collection()
  _ = add_noise("a", 26 * 8)
  write_file("b", noise(3 * 8))
  write_file("c", noise(5))
}

fn check_adding(except: [sim.FaultKind]) {
  with_tool(() => {
    nearly_fill_cards()
    check_all_or_nothing("add q b", reads: ["list q", "check q"], except: except)
    expect_back("a")
  })
}

// This has more faults than one simulation tries, so it's reported as partly tested. The next two
// try every one between them, but only this one follows a failing disk with a power cut.
test "a recording is added completely or not at all" with scenarios {
  set_time_limit(300s)
  check_adding([])
}

test "adding survives each kill and each power cut" with scenarios {
  set_time_limit(300s)
  check_adding([:error])
}

test "adding survives each failure of the disk" with scenarios {
  set_time_limit(300s)
  check_adding([:power_loss, :crash])
}

test "a lost card is rebuilt completely or not at all" with scenarios {
  set_time_limit(300s)
  with_tool(() => {
    start_collection()
    _ = add_noise("a", 4 * 8)
    put_away(["C1"])
    check_all_or_nothing("repair q C1", reads: ["check q"])
  })
}

test "a damaged card is replaced completely or not at all, and is never thrown away"
    with scenarios {
  set_time_limit(300s)
  with_tool(() => {
    start_collection()
    _ = add_noise("a", 4 * 8)
    flip_a_bit(block_files("C1")[0], 0)
    damaged = contents(block_files("C1")[0])

    // A crash may leave a spare copy of the new card, so the old one's number isn't fixed.
    var set_aside = List<Text>()
    for path in files_in("q/cards/C1/").keys() {
      for number in 1..=3 {
        set_aside.push(path.replace("cards/C1", "damaged/C1-{number}"))
      }
    }

    check_all_or_nothing("repair q C1", reads: ["check q"], ignored_files: set_aside)
    expect files_in("q/").values().has(damaged)
  })
}

test "a damaged card's sound blocks outlast a stopped repair, even if the disk can't swap folders"
    with scenarios {
  set_time_limit(300s)
  supports_swaps = each(true, false)
  with_tool(() => {
    main_host().edit_disk(disk => disk.supports_swaps = supports_swaps)
    _ = ok("init q --block-size 8")
    _ = add_noise("a", 28 * 8)
    lost = "A1 B1 C1 E1 F1"
    put_away(lost.words().map(card => "{card}"))
    path = block_files("D1")[0]
    sound = contents(path)
    flip_a_bit(path, 0)
    damaged = contents(path)

    // G1 isn't enough to rebuild D1 from.
    simulate(() => _ = run_command("repair q D1"))
    _ = ok("repair q D1 {lost}")
    expect contents(path) == sound and files_in("q/damaged/").values().has(damaged)
    expect not files_in("q/").keys().any(name => name.starts_with("q/ready"))
    expect_back("a")
  })
}

test "whatever fails, get leaves the whole recording or no file, and calls nothing lost"
    with scenarios {
  set_time_limit(300s)
  with_tool(() => {
    start_collection()
    _ = add_noise("a", 7 * 8)
    put_away(["A1", "C1"])
    result = simulate(() => run_command("get q a out --lost A1 --lost C1"))
    expect result.stdout == ""
    if result.exit_code == 0 or read_file_bytes("out") is not none {
      expect contents("out") == contents("a")
    }
  })
}

test "a catalog is recovered even if the first try is interrupted" with scenarios {
  set_time_limit(300s)
  with_tool(() => {
    start_collection()
    _ = add_noise("a", 4 * 8)
    remove_file("q/catalog")
    check_all_or_nothing("recover q", reads: ["list q"])
  })
}

test "places are recorded or forgotten completely or not at all" with scenarios {
  command = each("place q Lima A1 B1 C1", "unplace q A1 B1")
  with_tool(() => {
    start_collection()
    _ = add_noise("a", 4 * 8)
    _ = ok("place q Cusco A1 B1")

    // The catalog has the time of the change, so its bytes differ from run to run.
    check_all_or_nothing(command, reads: ["cards q", "list q"], ignored_files: ["q/catalog"])
  })
}

test "a rebuilt card loses its place and an old one keeps it, even if the repair is stopped"
    with scenarios {
  set_time_limit(300s)
  is_lost = each(true, false)
  with_tool(() => {
    start_collection()
    _ = add_noise("a", 4 * 8)
    _ = ok("place q Cusco A1 C1")
    if is_lost { put_away(["C1"]) } else { flip_a_bit(block_files("C1")[0], 0) }

    first = simulate(() => run_command("repair q C1"))
    if first.exit_code == 0 { expect places_listed() == "A1 Cusco" }
    was_placed = places_listed() == "A1 Cusco, C1 Cusco"
    second = ok("repair q C1")
    expect second == "C1 is sound\n" or was_placed
    expect places_listed() == "A1 Cusco"
  })
}

test "a place that's recorded during another command isn't lost, and nor is that command's work"
    with scenarios {
  other = each("add q b", "place q Lima B1 D1", "unplace q A1 B1", "repair q A1")
  with_tool(() => {
    start_collection()
    _ = add_noise("a", 8)
    write_file("b", noise(9))
    put_away(["A1"])
    _ = ok("place q Puno A1 C1")
    check_concurrent("place q Cusco B1 C1", other, reads: ["cards q", "list q"])
  })
}

test "what an interrupted add left behind doesn't disturb a different recording" with scenarios {
  with_tool(() => {
    nearly_fill_cards()
    catalogs = files_in("q/").filter((path, _) => path.ends_with("catalog"))
    _ = ok("add q b")
    for path, _ in files_in("q/") {
      if path.ends_with("catalog") { remove_file(path) }
    }

    for path, bytes in catalogs { write_file(path, bytes) }
    if each(true, false) { _ = ok("add q c") } else { flip_a_bit(block_files("A2")[0], 0) }
    _ = ok("add q b")

    expect run_command("check q").exit_code == 0
    put_away(cards_at_hand().filter(card => card[0] > 'B'))
    for name in ["a", "b"] { expect_back(name) }
  })
}

table Concurrent | arguments: Str {
  add_other      | "add q c"
  add_same       | "add q b"
  get            | "get q a out"
  repair         | "repair q C1"
  recover        | "recover q"
  check          | "check q"
  cards          | "cards q"
}

test "two commands at once act as if one ran after the other" with scenarios {
  set_time_limit(300s)
  other = each(Concurrent.all)
  with_tool(() => {
    start_collection()
    _ = add_noise("a", 8)
    write_file("b", noise(9))
    write_file("c", noise(10))
    put_away(["C1"])
    check_concurrent(other.arguments, "add q b", reads: ["list q", "check q"])
  })
}
