// These tests run the real main on a simulated machine.
import server/scenarios { CommandResult, read_file_bytes, run_command, write_file }
import ./scenes { add_noise, cards_at_hand, files_in, ok, put_away, refusal, start_collection }

fn with_tool(scene: fn()) { scenarios.run(main, autostart: false, scene) }

test "a collection is started only once" with scenarios {
  with_tool(() => {
    expect run_command("list q") == refusal("that folder has no catalog")
    expect run_command("init q") == CommandResult {}
    expect run_command("list q") == CommandResult {}
    expect run_command("init q") == refusal("there's already a collection in that folder")
    write_file("q/catalog", "junk")
    expect run_command("list q") == refusal("the catalog is damaged")
  })
}

test "sizes are checked" with scenarios {
  with_tool(() => {
    expect run_command("init q --card-size big")
      == refusal("--card-size has to be a size, such as 30G", 2)
    for size in ["0", "16777217"] {
      expect run_command("init q --block-size {size}")
        == refusal("--block-size has to be from 1 to 16Mi", 2)
    }

    expect run_command("init q --block-size 8 --card-size 15")
      == refusal("--card-size has to hold a block and its 8-byte checksum", 2)
    expect run_command("init q --block-size 8 --card-size 16") == CommandResult {}
  })
}

test "a name is used once, and adding the same recording again changes nothing" with scenarios {
  with_tool(() => {
    start_collection()
    write_file("day1/rimay.wav", "allillanchu")
    write_file("day2/rimay.wav", "allillanmi")
    write_file("silence", "")
    expect ok("add q day1/rimay.wav silence") == "added rimay.wav\nadded silence\n"

    before = files_in("q/")
    expect ok("add q day1/rimay.wav") == "rimay.wav was already added\n"
    expect run_command("add q day2/rimay.wav")
      == refusal("a different recording is called rimay.wav, so rename this one with --as")
    expect run_command("add q absent") == refusal("absent: no such file or folder")
    expect run_command("add q day1").exit_code == 1
    expect run_command("add q silence silence --as x")
      == refusal("--as takes a name for just one recording", 2)
    expect files_in("q/") == before

    expect ok("add q day2/rimay.wav --as reply") == "added reply\n"
    expect ok("list q") == "11\trimay.wav\n0\tsilence\n10\treply\n"
  })
}

test "adding changes no stored block, and overfills no card" (sizes: [u8; 4]) with scenarios {
  with_tool(() => {
    start_collection()
    for day, size in sizes {
      before = files_in("q/cards/")
      _ = add_noise("day{day}", size, day)
      var used = Map<Text, Int>()
      for path, bytes in files_in("q/cards/") {
        if path.ends_with(".blocks") { used.get_or_insert(path.cut_last('/').0, 0) += bytes.size }
      }

      expect used.all((_, bytes) => bytes <= 256)
      for path, bytes in before {
        if path.ends_with(".blocks") { expect read_file_bytes(path) == bytes }
      }
    }
  })
}

test "adding says which cards have filled, and needs none that are away" with scenarios {
  with_tool(() => {
    start_collection()
    expect add_noise("a", 28 * 8) == "added a\n"
    expect add_noise("b", 1) == """
      added b
      card A1 is full, and can be put away
      card C1 is full, and can be put away
      card E1 is full, and can be put away
      card F1 is full, and can be put away

      """

    put_away(cards_at_hand())
    expect add_noise("c", 20).lines()[..3]
      == ["added c", "card A2 isn't here, so A3 takes over", "card B1 isn't here, so B2 takes over"]
    expect cards_at_hand().join(" ") == "A3 B2 C3 D2 E3 F3 G2"
  })
}
