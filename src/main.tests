// These tests run the real main on a simulated machine.
import server/scenarios { CommandResult, read_file_bytes, remove_file, run_command, write_file }
import ./scenes {
  add_noise, block_files, cards_at_hand, contents, files_in, flip_a_bit, ok, put_away, refusal,
  refusal_to_choose, start_collection, write_quechua_recordings,
}

fn with_tool(scene: fn()) { scenarios.run(main, autostart: false, scene) }

test "a collection is started only once" with scenarios {
  with_tool(() => {
    expect run_command("list q")
      == refusal("that folder has no catalog. If it has cards, run recover")
    expect run_command("init q") == CommandResult {}
    expect run_command("list q") == CommandResult {}
    expect run_command("init q") == refusal("there's already a collection in that folder")
    write_file("q/catalog", "junk")
    expect run_command("list q") == refusal("the catalog is damaged. Run recover")
  })
}

test "sizes are checked" with scenarios {
  with_tool(() => {
    expect run_command("init q --card-size big")
      == refusal("--card-size has to be a size, such as 30G", 2)
    for size in ["0", "16777217"] {
      expect run_command("init q --block-size {size}")
        == refusal("--block-size has to be from 1 to 16Mi", 2)
    }

    expect run_command("init q --block-size 8 --card-size 15")
      == refusal("--card-size has to hold a block and its 8-byte checksum", 2)
    expect run_command("init q --block-size 8 --card-size 16") == CommandResult {}
  })
}

test "a name is used once, and adding the same recording again changes nothing" with scenarios {
  with_tool(() => {
    start_collection()
    write_file("day1/rimay.wav", "allillanchu")
    write_file("day2/rimay.wav", "allillanmi")
    write_file("silence", "")
    expect ok("add q day1/rimay.wav silence") == "added rimay.wav\nadded silence\n"

    before = files_in("q/")
    expect ok("add q day1/rimay.wav") == "rimay.wav was already added\n"
    expect run_command("add q day2/rimay.wav")
      == refusal("a different recording is called rimay.wav, so rename this one with --as")
    expect run_command("add q absent") == refusal("absent: no such file or folder")
    expect run_command("add q day1").exit_code == 1
    expect run_command("add q silence silence --as x")
      == refusal("--as takes a name for just one recording", 2)
    expect files_in("q/") == before

    expect ok("add q day2/rimay.wav --as reply") == "added reply\n"
    expect ok("list q") == "11\trimay.wav\n0\tsilence\n10\treply\n"
  })
}

test "add stops at the first file that fails, and the catalog is enough to go on elsewhere"
    with scenarios {
  with_tool(() => {
    write_quechua_recordings()
    write_file("silence.txt", "")
    write_file("day2/yes.txt", "ari, ari\n")
    expect ok("init q --block-size 4") == ""
    added = ["yes.txt", "monday.txt", "bye.txt", "catalog", "silence.txt"]
    expect run_command(
      "add q yes.txt monday.txt bye.txt q/catalog silence.txt yes.txt day2/yes.txt tuesday.txt"
    )
      == CommandResult {
        ..refusal("a different recording is called yes.txt, so rename this one with --as"),
        stdout: added.map(name => "added {name}\n").join("") + "yes.txt was already added\n",
      }

    write_file("p/notes.txt", "the same collection, with three recordings and every card away\n")
    expect ok("get q catalog p/catalog") == ""
    lanes = "ABCDEFG".char_list()
    lost = lanes.map(lane => "--lost {lane}1").join(" ")
    expect run_command("get p monday.txt out.txt --partial {lost}") == CommandResult {
      exit_code: 4,
      stdout: "6 blocks can't be rebuilt, so there are zeros there\n",
    }

    expect contents("out.txt") == List.filled(23, u8(0))
    takeovers = lanes.map(lane => "card {lane}1 isn't here, so {lane}2 takes over\n")
    expect ok("add p tuesday.txt") == "added tuesday.txt\n{takeovers.join("")}"
    finished = lanes.map(lane => "{lane}1\taway\tfinished\n")
    filling = lanes.map(lane => "{lane}2\there\tfilling\n")
    expect ok("cards p") == (finished + filling).join("")

    expect ok("init p/cards/A3") == ""
    expect run_command("recover p")
      == refusal_to_choose(["the folder's own catalog, A2, B2, C2, D2, E2, F2, G2", "A3"])
  })
}

test "adding changes no stored block, and overfills no card" (sizes: [u8; 4]) with scenarios {
  with_tool(() => {
    start_collection()
    for day, size in sizes {
      before = files_in("q/cards/")
      _ = add_noise("day{day}", size, day)
      var used = Map<Text, Int>()
      for path, bytes in files_in("q/cards/") {
        if path.ends_with(".blocks") { used.get_or_insert(path.cut_last('/').0, 0) += bytes.size }
      }

      expect used.all((_, bytes) => bytes <= 256)
      for path, bytes in before {
        if path.ends_with(".blocks") { expect read_file_bytes(path) == bytes }
      }
    }
  })
}

test "adding says which cards have filled, and needs none that are away" with scenarios {
  with_tool(() => {
    start_collection()
    expect add_noise("a", 28 * 8) == "added a\n"
    expect add_noise("b", 1) == """
      added b
      card A1 is full, and can be put away
      card C1 is full, and can be put away
      card E1 is full, and can be put away
      card F1 is full, and can be put away

      """

    put_away(cards_at_hand())
    expect add_noise("c", 20).lines()[..3]
      == ["added c", "card A2 isn't here, so A3 takes over", "card B1 isn't here, so B2 takes over"]
    expect cards_at_hand().join(" ") == "A3 B2 C3 D2 E3 F3 G2"
  })
}

test "cards says where each card is" with scenarios {
  with_tool(() => {
    start_collection()
    _ = add_noise("a", 28 * 8 + 1)
    put_away(["A1", "B1"])
    write_file("q/cards/A1/.empty_mount_point", "")
    lines = ok("cards q").lines()
    expect lines[..3] == ["A1\taway\tfinished", "B1\taway\tfilling", "C1\there\tfinished"]
    expect lines.size == 11 and lines[7] == "A2\there\tfilling"
  })
}

test "check finds blocks that are changed, cut off, removed or misplaced" with scenarios {
  with_tool(() => {
    start_collection()
    _ = add_noise("a", 28 * 8)
    expect ok("check q").count("is sound") == 7

    flip_a_bit(block_files("A1")[0], 0)
    flip_a_bit(block_files("B1")[0], 15)
    write_file(block_files("C1")[0], contents(block_files("C1")[0])[..15])
    remove_file(block_files("D1")[0])
    write_file(block_files("E1")[1], contents(block_files("F1")[1]))
    put_away(["F1"])
    expect run_command("check q") == CommandResult {
      exit_code: 5,
      stdout: """
        A1 is damaged: 1 of 16 blocks can't be read
        B1 is damaged: 1 of 16 blocks can't be read
        C1 is damaged: 1 of 16 blocks can't be read
        D1 is damaged: 1 of 16 blocks can't be read
        E1 is damaged: 1 of 16 blocks can't be read
        G1 is sound

        """,
    }
  })
}

// This finds each block on the cards by its bytes alone, without the catalog or the lanes.
test "a block and its parity neighbors are on different cards" (sizes: [u8; 3]) with scenarios {
  with_tool(() => {
    start_collection()
    var data = List<u64>()
    for day, size in sizes {
      knots = Int(size) % 30 + 6
      _ = add_noise("day{day}", knots * 8, day)
      for knot in 0..knots { data.push(contents("day{day}").load_le64(knot * 8)) }
    }

    var card_with = Map<u64, Text>()
    for card in cards_at_hand() {
      for path in block_files(card) {
        bytes = contents(path)
        for at in 0..bytes.size by 16 { card_with[bytes.load_le64(at)] = card }
      }
    }

    // The first parities are copies of data, so their bytes don't tell them apart.
    for knot in 10..data.size {
      var cards = Set.of([card_with[data[knot]]])
      for stride in [1, 2, 5] {
        var parity = u64(0)
        for earlier in knot % stride..knot by stride { parity ^= data[earlier] }
        cards.extend([card_with[parity], card_with[parity ^ data[knot]]])
      }

      expect cards.size == 7
    }
  })
}
