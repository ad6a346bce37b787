import random
import server/scenarios { CommandResult, run_command, write_file }
import ./scenes {
  add_days_with_backups, add_noise, block_files, cards_at_hand, contents, expect_back, fetch,
  files_in, fill_three_sets, flip_a_bit, ok, put_away, refusal, restore_catalog_after,
  start_collection, start_without_cards, with_tool,
}

fn blocks_at_hand() -> Map<Text, List<u8>> {
  var files = files_in("q/cards/")
  files.retain((path, _) => path.ends_with(".blocks"))
  files
}

test "any five lost cards are rebuilt byte for byte, from the cards that repair asks for" (
  seed: u32,
  sizes: [u8; 3],
) with scenarios {
  with_tool(() => {
    start_collection()
    for day, size in sizes { _ = add_noise("day{day}", size, day) }
    before = blocks_at_hand()
    var cards = cards_at_hand(), rng = random.new(seed)
    rng.shuffle(edit cards)
    put_away(cards[..5 + rng.below(cards.size - 4)])

    command = "repair q {cards[..5].join(" ")}"
    var result = run_command(command)
    if result.exit_code == 3 {
      fetch(result.stdout.words().map(word => "{word}")[1..])
      result = run_command(command)
    }

    expect result == CommandResult { stdout: cards[..5].map(card => "rebuilt {card}\n").join("") }
    fetch(cards.filter(card => not cards_at_hand().has(card)))
    expect blocks_at_hand() == before
  })
}

test "one old card needs only a few others, and nothing is written until they're here"
    with scenarios {
  with_tool(() => {
    fill_three_sets()
    put_away(cards_at_hand())
    before = files_in("q/")
    expect run_command("repair q C2") == CommandResult { exit_code: 3, stdout: "fetch B2 E2 F2\n" }
    expect files_in("q/") == before
    fetch(["B2", "E2", "F2"])
    expect ok("repair q C2") == "rebuilt C2\n"
  })
}

test "a damaged card is set aside as it was, and a sound one is left alone" with scenarios {
  with_tool(() => {
    fill_three_sets()
    before = blocks_at_hand()
    for turn in [1, 2] {
      path = block_files("B2")[turn]
      flip_a_bit(path, 0)
      damaged = contents(path)
      expect ok("repair q b2 A1 B2") == "rebuilt B2\nA1 is sound\n"
      expect blocks_at_hand() == before
      expect contents(path.replace("cards/B2", "damaged/B2-{turn}")) == damaged
    }
  })
}

test "the sound blocks of damaged cards are used, even if all seven are damaged" with scenarios {
  with_tool(() => {
    fill_three_sets()
    before = blocks_at_hand()
    cards = cards_at_hand().filter(card => card.ends_with("2"))
    for at, card in cards { flip_a_bit(block_files(card)[at], 0) }
    expect ok("repair q {cards.join(" ")}").count("rebuilt") == 7
    expect blocks_at_hand() == before
  })
}

test "repair names the recordings that are hurt, and finishes if a card turns up" with scenarios {
  with_tool(() => {
    fill_three_sets()
    before = blocks_at_hand()
    put_away(["B2", "C2", "D2", "E2", "F2", "G2"])
    first = run_command("repair q B2 C2 D2 E2 F2 G2")
    expect first.exit_code == 4 and first.stdout.starts_with("rebuilt B2, but for ")
    expect first.stdout.lines().filter(line => line.starts_with("lost ")).size == 1
    expect first.stdout.ends_with(" blocks of b\n")
    expect run_command("check q").exit_code == 5
    expect run_command("get q b out").exit_code == 4
    expect run_command("repair q B2").stdout.starts_with("nothing more of B2 can be rebuilt\nlost ")

    for path in block_files("G2") { write_file(path, before[path]) }
    expect ok("repair q B2 C2 D2 E2 F2").count("rebuilt") == 5
    expect blocks_at_hand() == before
    expect_back("b")
  })
}

test "a catalog from an old backup doesn't take newer recordings off the cards" with scenarios {
  with_tool(() => {
    start_collection()
    _ = add_noise("a", 7 * 8)
    restore_catalog_after(() => _ = add_noise("b", 7 * 8, 1))
    cards = cards_at_hand()
    for at, card in cards { flip_a_bit(block_files(card)[at % 2], 0) }

    before = files_in("q/")
    expect run_command("repair q {cards.join(" ")}")
      == refusal("card A1 has recordings that the catalog doesn't. Run recover")
    expect files_in("q/") == before

    _ = ok("recover q")
    expect ok("repair q {cards.join(" ")}").count("rebuilt") == 7
    expect_back("b")
  })
}

test "another collection's card isn't set aside as damaged" with scenarios {
  with_tool(() => {
    start_collection()
    _ = add_noise("a", 20)
    _ = ok("init other --block-size 8")
    _ = ok("add other a")
    put_away(["B1"])
    for path, bytes in files_in("other/cards/B1/") {
      write_file(path.replace("other/", "q/"), bytes)
    }

    before = files_in("q/")
    expect run_command("repair q B1") == refusal("the folder B1 holds another collection's card")
    expect files_in("q/") == before
    expect ok("repair q A1") == "A1 is sound\n"
  })
}

type Mishap = flipped(file: u8) | spoiled_copy | lost

test "however old the catalog, a card that's called rebuilt has all the blocks that it had" (
  sizes: [u8; 3],
  backup_day: u8,
  mishaps: [Mishap; 2],
) with scenarios {
  with_tool(() => {
    _ = ok("init q --block-size 8")
    backups = add_days_with_backups(sizes.map(size => 7 * 8 + Int(size)))
    before = blocks_at_hand()
    write_file("q/catalog", backups[Int(backup_day) % 3])
    for at, card in ["A1", "B1"] {
      match mishaps[at] {
        :flipped(file) => flip_a_bit(block_files(card)[Int(file) % 3], 0)
        :spoiled_copy => write_file("q/cards/{card}/catalog", "junk")
        :lost => put_away([card])
      }
    }

    untouched = files_in("q/")
    if run_command("repair q A1 B1").exit_code != 0 {
      expect contents("q/catalog") != backups[2] and files_in("q/") == untouched
      _ = ok("recover q")
      _ = ok("repair q A1 B1")
    }

    expect blocks_at_hand() == before
  })
}

test "a card that has parted ways with the catalog is read from, but isn't replaced"
    with scenarios {
  with_tool(() => {
    start_collection()
    _ = add_noise("a", 7 * 8)
    restore_catalog_after(() => _ = add_noise("b", 8))
    cards = cards_at_hand()
    put_away(cards)
    _ = add_noise("c", 9)

    fetch(cards[1..])
    expect ok("repair q A1") == "rebuilt A1\n"
    expect run_command("repair q B1")
      == refusal("card B1 has recordings that the catalog doesn't. Run recover")
  })
}

test "with every card lost, repair lists each recording and how many blocks it has lost"
    with scenarios {
  with_tool(() => {
    start_without_cards()
    expect run_command("repair p A1 B1 C1 D1 E1 F1 G1") == CommandResult {
      exit_code: 4,
      stdout: """
        rebuilt A1, but for 5 blocks
        rebuilt B1, but for 5 blocks
        nothing more of C1 can be rebuilt
        rebuilt D1, but for 5 blocks
        rebuilt E1, but for 5 blocks
        rebuilt F1, but for 5 blocks
        rebuilt G1, but for 5 blocks
        lost 1 block of yes.txt
        lost 6 blocks of monday.txt
        lost 4 blocks of bye.txt

        """,
    }
  })
}
