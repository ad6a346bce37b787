// These tests run the real main on a simulated machine.
import server/scenarios { CommandResult, run_command, write_file }

fn with_tool(scene: fn()) { scenarios.run(main, autostart: false, scene) }

fn refusal(message: Str, exit_code: Int = 1) -> CommandResult {
  CommandResult { exit_code, stderr: "braid: {message}\n" }
}

test "a collection is started only once" with scenarios {
  with_tool(() => {
    expect run_command("list q") == refusal("that folder has no catalog")
    expect run_command("init q") == CommandResult {}
    expect run_command("list q") == CommandResult {}
    expect run_command("init q") == refusal("there's already a collection in that folder")
    write_file("q/catalog", "junk")
    expect run_command("list q") == refusal("the catalog is damaged")
  })
}

test "sizes are checked" with scenarios {
  with_tool(() => {
    expect run_command("init q --card-size big")
      == refusal("--card-size has to be a size, such as 30G", 2)
    for size in ["0", "16777217"] {
      expect run_command("init q --block-size {size}")
        == refusal("--block-size has to be from 1 to 16Mi", 2)
    }

    expect run_command("init q --block-size 8 --card-size 15")
      == refusal("--card-size has to hold a block and its 8-byte checksum", 2)
    expect run_command("init q --block-size 8 --card-size 16") == CommandResult {}
  })
}
