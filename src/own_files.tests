// What happens to the user's own files, where they're in a command's way.
import server/scenarios { read_file, write_file }
import ./main { run_with_memory }
import ./scenes { add_noise, expect_back, ok, put_away, start_collection }

test "a collection can share its folder with the user's own files" with scenarios {
  path = each("q/draft/chapter1.txt", "q/draft", "q/scratch", "q/ready-C1/notes.txt")

  // With no memory to hold blocks in, every rebuild needs the scratch file.
  scenarios.run(() => run_with_memory(0), autostart: false, () => {
    write_file(path, "mine")
    start_collection()
    _ = add_noise("a", 28 * 8)
    put_away(["C1"])
    expect_back("a")
    expect ok("repair q C1") == "rebuilt C1\n"
    expect read_file(path) == "mine"
  })
}
