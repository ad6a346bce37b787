// The command line, and the exit code for each way that a command can end.
import cli
import io
import printf
import settings
import system
import ./catalog { BlockSize }
import ./home { Refused }

// Protects a growing collection of recordings with three chains of parity, spread over cards.
type Command =
  | init(folder: cli.File, Init)  // start a collection
  | list(folder: cli.File)        // list the recordings

data Init {
  card_size: Text = "30G",    // how many bytes of blocks to put on each card
  block_size: Text = "64Ki",  // how many bytes of a recording go in each block
}

Command is cli.Cli

Init is cli.Cli {
  card_size as "--card-size SIZE", block_size as "--block-size SIZE"
}

table Exit  | code: u8 {
  done      | 0
  failed    | 1
  bad_usage | 2
}

data BadUsage { message: Text }

fn parse_size(text: Str) -> Size? { Size.of(try settings.SizeBase.decimal.parse_size(text)) }

fn init(folder: Path, options: Init) -> Exit {
  block_size = parse_size(options.block_size)
    else fail BadUsage { message: "--block-size has to be a size, such as 64Ki" }
  card_size = parse_size(options.card_size)
    else fail BadUsage { message: "--card-size has to be a size, such as 30G" }
  checked = BlockSize.of(block_size)
    else fail BadUsage { message: "--block-size has to be from 1 to 16Mi" }
  if card_size < block_size + 8 {
    fail BadUsage { message: "--card-size has to hold a block and its 8-byte checksum" }
  }

  home.create(folder, checked, card_size)
  :done
}

fn list(folder: Path) -> Exit {
  for recording in home.load(folder).catalog.recordings {
    Console.print("{recording.size}\t{printf.replace_control_chars(recording.name)}")
  }

  :done
}

fn run(command: Command) -> Exit {
  match command {
    :init(folder, options) => init(folder.path(), options)
    :list(folder) => list(folder.path())
  }
}

fn report(exit: Exit, message: Str) -> u8 {
  io.report(exit.code, "braid: {system.unquoted_line(message)}")
}

fn main() -> u8 {
  command = cli.read<Command>("braid") catch e { return cli.report(e) }
  exit = run(command) catch e {
    return match e {
      BadUsage(usage) => report(:bad_usage, usage.message)
      Refused(refusal) => report(:failed, refusal.message)
      io.Error(error) => report(:failed, error.unquoted())
    }
  }

  exit.code
}
