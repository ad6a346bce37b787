// What happens when a card is taken out while a command is running.
import sim
import server/scenarios { CommandResult, remove_file, run_command, write_file }
import ./scenes { add_noise, files_in, ok, put_away, with_tool }

// Runs a command, and calls `meddle` just before one of its file operations, if it has that many.
fn run_with_meddling(command: Str, operation: Int, meddle: concurrent fn()) -> CommandResult {
  sim.pause_at_file_operation(operation, 1m, () => run_command(command), _ => meddle()).0
}

// `put_away` would be paused along with the command. This leaves the folder, like a mount point.
fn move_files(from: Str, to: Str) {
  for path, bytes in files_in("{from}/") {
    remove_file(path)
    write_file(path.replace(from, to), bytes)
  }
}

fn unplug(card: Str) { move_files("q/cards/{card}", "away/{card}") }

// Leaves just D1 and G1, so that both are needed. Each has three files.
fn lose_five_cards() {
  _ = ok("init q --block-size 8")
  for day, name in ["a", "b", "c"] { _ = add_noise(name, 7 * 8, day) }
  put_away(["A1", "B1", "C1", "E1", "F1"])
}

test "get asks for a card that's unplugged as it's being read" with scenarios {
  with_tool(() => {
    lose_five_cards()
    command = "get q a out --lost A1 --lost B1 --lost C1 --lost E1 --lost F1"
    expect run_with_meddling(command, 30, () => unplug("D1"))
      == CommandResult { exit_code: 3, stdout: "fetch D1\n" }
  })
}
