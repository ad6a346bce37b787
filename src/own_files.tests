// What happens to the user's own files, where they're in a command's way.
import sim
import server/scenarios { read_file, read_file_bytes, run_command, write_file }
import ./main { run_with_memory }
import ./scenes {
  add_noise, contents, expect_back, ok, put_away, refusal, start_collection, with_tool,
}

test "a collection can share its folder with the user's own files" with scenarios {
  path = each("q/draft/chapter1.txt", "q/draft", "q/scratch", "q/ready-C1/notes.txt")

  // With no memory to hold blocks in, every rebuild needs the scratch file.
  scenarios.run(() => run_with_memory(0), autostart: false, () => {
    write_file(path, "mine")
    start_collection()
    _ = add_noise("a", 28 * 8)
    put_away(["C1"])
    expect_back("a")
    expect ok("repair q C1") == "rebuilt C1\n"
    expect read_file(path) == "mine"
  })
}

test "get doesn't replace a file that's made while it's working" with scenarios {
  with_tool(() => {
    start_collection()
    _ = add_noise("a", 7 * 8)
    operation = each(1..=120)
    (result, made) = sim.pause_at_file_operation(
      operation,
      1m,
      () => run_command("get q a out"),
      _ => {
        is_free = read_file_bytes("out") is none
        if is_free { write_file("out", "mine") }
        is_free
      },
    )

    if operation == 120 { expect made is none }  // So no operation was left out.
    if made is some(true) {
      expect result == refusal("out: it already exists") and read_file("out") == "mine"
    } else {
      expect result.exit_code == 0 and contents("out") == contents("a")
    }
  })
}
