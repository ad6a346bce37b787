// The command line, and the exit code for each way that a command can end.
import cli
import io
import printf
import settings
import system
import ./add
import ./block_file
import ./catalog { BlockSize }
import ./home { Refused }
import ./shelf

// Protects a growing collection of recordings with three chains of parity, spread over cards.
type Command =
  | init(folder: cli.File, Init)              // start a collection
  | add(folder: cli.File, files: Files, Add)  // add recordings
  | list(folder: cli.File)                    // list the recordings
  | cards(folder: cli.File)                   // list the cards, and say which are here
  | check(folder: cli.File)                   // read every card that's here, and look for damage

data Init {
  card_size: Text = "30G",    // how many bytes of blocks to put on each card
  block_size: Text = "64Ki",  // how many bytes of a recording go in each block
}

type Files = List<cli.File> where it.size > 0

data Add {
  name: Text?,  // the recording's name, in place of its file's
}

Command is cli.Cli
Add is cli.Cli { name as "--as NAME" }

Init is cli.Cli {
  card_size as "--card-size SIZE", block_size as "--block-size SIZE"
}

table Exit  | code: u8 {
  done      | 0
  failed    | 1
  bad_usage | 2
  damaged   | 5
}

data BadUsage { message: Text }

fn parse_size(text: Str) -> Size? { Size.of(try settings.SizeBase.decimal.parse_size(text)) }

fn init(folder: Path, options: Init) -> Exit {
  block_size = parse_size(options.block_size)
    else fail BadUsage { message: "--block-size has to be a size, such as 64Ki" }
  card_size = parse_size(options.card_size)
    else fail BadUsage { message: "--card-size has to be a size, such as 30G" }
  checked = BlockSize.of(block_size)
    else fail BadUsage { message: "--block-size has to be from 1 to 16Mi" }
  if card_size < block_size + block_file.checksum_size {
    fail BadUsage { message: "--card-size has to hold a block and its 8-byte checksum" }
  }

  home.create(folder, checked, card_size)
  :done
}

fn add_recordings(folder: Path, files: Files, options: Add) -> Exit {
  if options.name is some(name) and (name.is_empty() or files.size > 1) {
    fail BadUsage { message: "--as takes a name for just one recording" }
  }

  _lock = home.lock(folder)
  for file in files {
    name = options.name else file_name(file.text())
    for event in add.add(folder, file.path(), name) {
      Console.print(match event {
        :added => "added {printf.replace_control_chars(name)}"
        :already_added => "{printf.replace_control_chars(name)} was already added"
        :full(card) => "card {card.name()} is full, and can be put away"
        :away(card) => "card {card.name()} isn't here, so {card.next().name()} takes over"
      })
    }
  }

  :done
}

fn file_name(path: Str) -> Str { path.cut_last('/').1 else path }

fn list(folder: Path) -> Exit {
  for recording in home.load(folder).catalog.recordings {
    Console.print("{recording.size}\t{printf.replace_control_chars(recording.name)}")
  }

  :done
}

fn list_cards(folder: Path) -> Exit {
  cards = shelf.survey(folder, home.load(folder).catalog)
  for card in cards.catalog.cards() {
    place = if cards.at_hand.has(card) { "here" } else { "away" }
    stage = if cards.catalog.open_cards().has(card) { "filling" } else { "finished" }
    Console.print("{card.name()}\t{place}\t{stage}")
  }

  :done
}

fn check(folder: Path) -> Exit {
  var cards = shelf.survey(folder, home.load(folder).catalog), exit = Exit.done
  for card in cards.catalog.cards().filter(each => cards.at_hand.has(each)) {
    blocks = cards.catalog.blocks_on(card)
    damaged = cards.count_damaged(blocks)
    if damaged == 0 {
      Console.print("{card.name()} is sound")
    } else {
      Console.print(
        "{card.name()} is damaged: {damaged} of {blocks.size.with_noun("block", "blocks")} can't be read"
      )
      exit = :damaged
    }
  }

  exit
}

fn run(command: Command) -> Exit {
  match command {
    :init(folder, options) => init(folder.path(), options)
    :add(folder, files, options) => add_recordings(folder.path(), files, options)
    :list(folder) => list(folder.path())
    :cards(folder) => list_cards(folder.path())
    :check(folder) => check(folder.path())
  }
}

fn report(exit: Exit, message: Str) -> u8 {
  io.report(exit.code, "braid: {system.unquoted_line(message)}")
}

fn main() -> u8 {
  command = cli.read<Command>("braid") catch e { return cli.report(e) }
  exit = run(command) catch e {
    return match e {
      BadUsage(usage) => report(:bad_usage, usage.message)
      Refused(refusal) => report(:failed, refusal.message)
      io.Error(error) => report(:failed, error.unquoted())
    }
  }

  exit.code
}
