import file_details
import random
import server/scenarios { CommandResult, main_host, read_file_bytes, run_command, write_file }
import ./weave
import ./scenes {
  add_noise, as_lost, block_files, cards_at_hand, contents, expect_back, fetch, fill_three_sets,
  flip_a_bit, put_away, refusal, saved_catalog, start_collection, with_tool,
}

test "recordings of any length come back as they were" with scenarios {
  with_tool(() => {
    start_collection()
    sizes = [0, 1, 7, 8, 9, 16, 17, 300]
    for size in sizes { _ = add_noise("take{size}", size) }
    for size in sizes { expect_back("take{size}") }
  })
}

test "get refuses an unknown name or card, and never replaces a file" with scenarios {
  with_tool(() => {
    start_collection()
    _ = add_noise("a", 20)
    expect run_command("get q b out") == refusal("no recording is called b")
    expect run_command("get q a out --lost A2") == refusal("no card is called A2")
    expect run_command("get q a q/catalog") == refusal("q/catalog: it already exists")
  })
}

test "a recording comes back with any five lanes lost" (seed: u32, size: u8) with scenarios {
  with_tool(() => {
    start_collection()
    _ = add_noise("a", size)
    _ = add_noise("b", 200)
    var letters = "ABCDEFG".char_list(), rng = random.new(seed)
    rng.shuffle(edit letters)
    put_away(cards_at_hand().filter(card => letters[..5].has(Char(card[0]))))
    expect_back("a")
    expect_back("b")
  })
}

test "get names a few cards to fetch, and others if those are lost" with scenarios {
  with_tool(() => {
    fill_three_sets()
    put_away(cards_at_hand())

    var lost = List<Text>()
    for is_fetched in [false, true] {
      asked = run_command("get q b out {as_lost(lost)}".trim())
      cards = asked.stdout.words().map(word => "{word}")[1..]
      expect asked.exit_code == 3 and asked.stdout.starts_with("fetch ")
      expect read_file_bytes("out") is none
      expect cards.size <= 6 and not cards.any(card => lost.has(card))
      if is_fetched { fetch(cards) } else { lost = cards.filter(card => card.ends_with("2")) }
    }

    expect_back("b")
  })
}

test "damage that's found on the way is worked around" with scenarios {
  with_tool(() => {
    start_collection()
    _ = add_noise("a", 28 * 8)
    for card in ["A1", "B1", "D1", "F1"] {
      for path in block_files(card) { flip_a_bit(path, 3) }
    }

    expect_back("a")
  })
}

test "what's lost is said to be, and the rest can still be had" with scenarios {
  with_tool(() => {
    fill_three_sets()
    lost = cards_at_hand().filter(card => card.ends_with("2") and card != "A2")
    put_away(lost)
    expect_back("a", as_lost(lost))
    expect_back("c", as_lost(lost))

    whole = run_command("get q b out {as_lost(lost)}")
    expect whole.exit_code == 4 and read_file_bytes("out") is none
    partial = run_command("get q b out --partial {as_lost(lost)}")
    var gaps = 0
    for at in 0..28 * 8 by 8 {
      word = contents("out").load_le64(at)
      if word != contents("b").load_le64(at) {
        expect word == 0
        gaps += 1
      }
    }

    expect 1 < gaps < 28
    expect whole.stdout == "{gaps} blocks can't be rebuilt. --partial writes the rest\n"
    expect partial == CommandResult {
      exit_code: 4,
      stdout: "{gaps} blocks can't be rebuilt, so there are zeros there\n",
    }
  })
}

test "bytes that don't add up to the recording are never handed over" with scenarios {
  with_tool(() => {
    start_collection()
    _ = add_noise("a", 28 * 8)
    put_away(["A1", "B1", "C1", "E1", "F1"])

    // Wrong chain ends under a right checksum spoil what's rebuilt, though every block is sound.
    var saved = saved_catalog()
    saved.ends = weave.Ends.new(8)
    write_file("q/catalog", saved.encode())
    expect run_command("get q a out{each("", " --partial")}")
      == refusal("the blocks don't add up to the recording that was added")
    expect read_file_bytes("out") is none
  })
}

test "a file that's denied ends the command, and isn't called damaged or lost" with scenarios {
  with_tool(() => {
    start_collection()
    _ = add_noise("a", 28 * 8)
    put_away(["A1", "B1", "C1", "E1", "F1"])

    // The first file is read to tell which card this is, and the next only for its blocks.
    path = block_files("D1")[each(0, 2)]
    name = path.trim_prefix("q/cards/D1/")
    main_host().run_function(() => file_details.chmod("q/cards/D1/{name}", 0))
    lost = as_lost(["A1", "B1", "C1", "E1", "F1"])
    command = each("get q a out {lost}", "check q", "repair q D1", "repair q A1 B1 C1 E1 F1")
    expect run_command(command) == refusal("{path}: access is denied")
  })
}
