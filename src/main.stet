// The command line, and the exit code for each way that a command can end.
import cli
import io
import printf
import settings
import system
import ./add
import ./arguments { UnavailableNames }
import ./block_file
import ./catalog { BlockSize, Card, Saved }
import ./catalog_file
import ./check
import ./get { Lost }
import ./holding
import ./lattice
import ./rebuild { NeedsCards }
import ./recover
import ./refusals { BadUsage, Refused }
import ./repair
import ./shelf
import ./verdict

// A file of blocks is only ever given those of its own lane.
claim before block_file.Draft.append(draft, _, block, _) { lattice.lane_of(block) == draft.lane }

// Protects a growing collection of recordings with three chains of parity, spread over cards.
type Command =
  | init(folder: cli.File, Init)  // start a collection
  | add(folder: cli.File, files: Files, Add)  // add recordings
  | get(folder: cli.File, name: Text, out: cli.File, Get)  // write a recording to a new file
  | list(folder: cli.File)  // list the recordings
  | cards(folder: cli.File)  // list the cards, and say which are here
  | check(folder: cli.File)  // read every card that's here, and look for damage
  | repair(folder: cli.File, cards: List<Text>, Repair)  // rebuild cards that are lost or damaged
  | recover(folder: cli.File, Recover)  // restore the catalog and the chain ends from cards
  | place(folder: cli.File, place: Text, cards: CardNames)  // record where cards are kept
  | unplace(folder: cli.File, cards: CardNames)  // forget where cards are kept
  | places(folder: cli.File)  // list the places, and say which are safe to lose

data Init {
  card_size: Text = "30G",    // how many bytes of blocks to put on each card
  block_size: Text = "64Ki",  // how many bytes of a recording go in each block
}

type CardNames = List<Text> where it.size > 0
type Files = List<cli.File> where it.size > 0

data Add {
  name: Text?,  // the recording's name, in place of its file's
}

data Get {
  lost: List<Text>,         // a card that can't be fetched
  lost_places: List<Text>,  // a place whose cards can't be fetched
  avoided: List<Text>,      // a place to fetch no cards from, if the others are enough
  partial: Bool,            // write zeros for any blocks that are lost
}

data Repair {
  lost_places: List<Text>,  // a place whose cards are all to be rebuilt
  avoided: List<Text>,      // a place to fetch no cards from, if the others are enough
}

data Recover {
  lost: List<Text>,         // a card that can't be fetched
  lost_places: List<Text>,  // a place whose cards can't be fetched
  avoided: List<Text>,      // a place to fetch no cards from, if the others are enough
}

Command is cli.Cli

Repair is cli.Cli {
  lost_places as "--lost-place PLACE", avoided as "--avoid PLACE"
}

Recover is cli.Cli {
  lost as "--lost CARD", lost_places as "--lost-place PLACE", avoided as "--avoid PLACE"
}

Get is cli.Cli {
  lost as "--lost CARD", lost_places as "--lost-place PLACE", avoided as "--avoid PLACE"
}

Add is cli.Cli { name as "--as NAME" }

Init is cli.Cli {
  card_size as "--card-size SIZE", block_size as "--block-size SIZE"
}

table Exit    | code: u8 {
  done        | 0
  failed      | 1
  bad_usage   | 2
  needs_cards | 3
  lost        | 4
  damaged     | 5
  unsafe      | 5
}

fn parse_size(text: Str) -> Size? { Size.of(try settings.SizeBase.decimal.parse_size(text)) }

fn init(home: Path, options: Init) -> Exit {
  block_size = parse_size(options.block_size)
    else fail BadUsage { message: "--block-size has to be a size, such as 64Ki" }
  card_size = parse_size(options.card_size)
    else fail BadUsage { message: "--card-size has to be a size, such as 30G" }
  checked = BlockSize.of(block_size)
    else fail BadUsage { message: "--block-size has to be from 1 to 16Mi" }
  if card_size < block_size + block_file.checksum_size {
    fail BadUsage { message: "--card-size has to hold a block and its 8-byte checksum" }
  }

  catalog_file.create(home, checked, card_size)
  :done
}

fn add_recordings(home: Path, files: Files, options: Add) -> Exit {
  if options.name is some(name) and (name.is_empty() or files.size > 1) {
    fail BadUsage { message: "--as takes a name for just one recording" }
  }

  _lock = catalog_file.lock(home)
  for file in files {
    name = options.name else file_name(file.text())
    for event in add.add(home, file.path(), name) {
      Console.print(match event {
        :added => "added {printf.replace_control_chars(name)}"
        :already_added => "{printf.replace_control_chars(name)} was already added"
        :full(card) => "card {card.name()} is full, and can be put away"
        :away(card) => "card {card.name()} isn't here, so {card.next().name()} takes over"
      })
    }
  }

  :done
}

fn file_name(path: Str) -> Str { path.cut_last('/').1 else path }

fn get_recording(home: Path, name: Str, out: Path, options: Get, memory: Size) -> Exit {
  unavailable = UnavailableNames(options.lost, options.lost_places, options.avoided)
  _lock = catalog_file.lock(home)
  saved = catalog_file.load(home)
  recording = copy saved.catalog.find(name) else fail Refused("no recording is called {name}")
  var sources = rebuild.gather(home, saved, unavailable.look_up(saved), memory)
  gaps = get.write(edit sources, recording, out, options.partial) catch Lost(lost) {
    Console.print("{count_blocks(lost.count)} can't be rebuilt. --partial writes the rest")
    return :lost
  }

  if gaps == 0 { return :done }
  Console.print("{count_blocks(gaps)} can't be rebuilt, so there are zeros there")
  :lost
}

fn card_list(cards: [Card]) -> Text { cards.map(card => card.name()).join(" ") }

fn count_blocks(count: Size) -> Text { count.with_noun("block", "blocks") }

fn list(home: Path) -> Exit {
  for recording in catalog_file.load(home).catalog.recordings {
    Console.print("{recording.size}\t{printf.replace_control_chars(recording.name)}")
  }

  :done
}

fn list_cards(home: Path) -> Exit {
  saved = catalog_file.load(home)
  cards = shelf.survey(home, saved.catalog)
  for card in cards.catalog.cards() {
    presence = if cards.at_hand.has(card) { "here" } else { "away" }
    stage = if cards.catalog.open_cards().has(card) { "filling" } else { "finished" }
    kept_at = if saved.places.of(card) is some(place) { "\t{place}" } else { "" }
    Console.print("{card.name()}\t{presence}\t{stage}{kept_at}")
  }

  :done
}

fn place_cards(home: Path, place: Str, names: [Text]) -> Exit {
  arguments.check_place_names([place])
  print_verdicts(record_place(home, place, names), [place])
}

fn unplace_cards(home: Path, names: [Text]) -> Exit {
  _ = record_place(home, none, names)
  :done
}

fn record_place(home: Path, place: Str?, names: [Text]) -> Saved {
  // It touches no card. Its one write changes nothing in the collection's catalog but the places.
  claim never uses files except [catalog_file.lock, catalog_file.load, catalog_file.save]
  claim catalog_file.save.calls.size <= 1
  claim before catalog_file.save(to, after) {
    to == home
      and last catalog_file.load(home) returned loaded
      and (after.catalog, after.ends) == (loaded.catalog, loaded.ends)
  }

  _lock = catalog_file.lock(home)
  var saved = catalog_file.load(home)
  for card in arguments.named_cards(saved.catalog, names) {
    saved.places.record(card, place, Clock.now())
  }

  catalog_file.save(home, saved)
  saved
}

fn list_places(home: Path) -> Exit {
  saved = catalog_file.load(home)
  print_verdicts(saved, saved.places.names())
}

fn print_verdicts(saved: Saved, names: [Text]) -> Exit {
  var exit = Exit.done
  for place in names {
    cards = saved.places.cards_at(saved.catalog, place)
    words = match verdict.on_losing(saved, cards) {
      :safe => "safe to lose"
      :needed(count, to_move) => {
        exit = :unsafe
        "needed by {count.with_noun("recording", "recordings")}, so move {card_list(to_move)}"
      }
    }

    Console.print("{place}\t{card_list(cards)}\t{words}")
  }

  exit
}

fn check_cards(home: Path) -> Exit {
  var has_problem = false
  check.check(home, (card, finding) => {
    Console.print(check_line(card, finding))
    if check.is_problem(finding) { has_problem = true }
  })

  if has_problem { :damaged } else { :done }
}

fn check_line(card: Card, finding: check.Finding) -> Text {
  match finding {
    :sound => "{card.name()} is sound"
    :damaged(count, all) => "{card.name()} is damaged: {count} of {count_blocks(all)} can't be read"
    :spoiled_copy => "{card.name()} is damaged: its copy of the catalog can't be read"
    :other_recordings => refusals.out_of_date_notice(card)
    :left => "{card.name()} was taken out while it was being read"
    :wrong_card(mixup) => mixup.notice()
    :other_collection => refusals.other_collection_notice(card)
    :blank | :unknown => "the folder {card.name()} has none of its card's files"
  }
}

fn repair_cards(home: Path, names: [Text], options: Repair, memory: Size) -> Exit {
  // Only the cards and places that are named as lost are repaired, whatever is avoided.
  claim before repair.repair(_, _, given, _, _) {
    any UnavailableNames.look_up(typed, _) returned found {
      (typed.lost_cards, typed.lost_places, found.lost) == (names, options.lost_places, given.lost)
    }
  }

  if names.is_empty() and options.lost_places.is_empty() {
    fail BadUsage { message: "repair takes the cards to rebuild, or --lost-place" }
  }

  unavailable = UnavailableNames(names, options.lost_places, options.avoided)
  _lock = catalog_file.lock(home)
  saved = catalog_file.load(home)
  is_whole = repair.repair(home, saved, unavailable.look_up(saved), memory, event => {
    Console.print(repair_line(event))
  })

  if is_whole { :done } else { :lost }
}

fn repair_line(event: repair.Event) -> Text {
  match event {
    :finished(card, :sound) => "{card.name()} is sound"
    :finished(card, :rebuilt(0)) => "rebuilt {card.name()}"
    :finished(card, :rebuilt(gaps)) => "rebuilt {card.name()}, but for {count_blocks(gaps)}"
    :finished(card, :beyond_repair) => "nothing more of {card.name()} can be rebuilt"
    :unlinked(card) => "{card.name()} is now an ordinary folder, so copy it to a real card"
    :hurt(recording, count) =>
      "lost {count_blocks(count)} of {printf.replace_control_chars(recording.name)}"
  }
}

fn recover_collection(home: Path, options: Recover, memory: Size) -> Exit {
  unavailable = UnavailableNames(options.lost, options.lost_places, options.avoided)
  _lock = catalog_file.lock(home)
  saved = recover.restore_catalog(home)
  if saved.catalog.recordings.last() is some(newest) {
    Console.print("the catalog goes up to {printf.replace_control_chars(newest.name)}")
  }

  if recover.restore_ends(home, saved, unavailable.look_up(saved), memory) { return :done }
  Console.print("the chain ends are lost, so start a new collection for new recordings")
  :lost
}

fn run(command: Command, memory: Size) -> Exit {
  // No command reports a loss unless a block that it wanted is out of reach of every chain.
  claim if succeeds and result is :lost { rebuild.has_found_a_loss() }

  match command {
    :init(home, options) => init(home.path(), options)
    :add(home, files, options) => add_recordings(home.path(), files, options)
    :get(home, name, out, options) => get_recording(home.path(), name, out.path(), options, memory)
    :list(home) => list(home.path())
    :cards(home) => list_cards(home.path())
    :check(home) => check_cards(home.path())
    :repair(home, cards, options) => repair_cards(home.path(), cards, options, memory)
    :recover(home, options) => recover_collection(home.path(), options, memory)
    :place(home, place, cards) => place_cards(home.path(), place, cards)
    :unplace(home, cards) => unplace_cards(home.path(), cards)
    :places(home) => list_places(home.path())
  }
}

fn report(exit: Exit, message: Str) -> u8 {
  io.report(exit.code, "braid: {system.unquoted_line(message)}")
}

fn main() -> u8 { run_with_memory(holding.usual_memory) }

// `memory` is how many bytes of rebuilt blocks can be held before they go to the scratch file.
pub fn run_with_memory(memory: Size) -> u8 {
  command = cli.read<Command>("braid") catch e { return cli.report(e) }
  exit = run(command, memory) catch e {
    return match e {
      BadUsage(usage) => report(:bad_usage, usage.message)
      NeedsCards(needs) => {
        for mixup in needs.mixups { Console.print(mixup.notice()) }
        Console.print("fetch {card_list(needs.cards)}")
        for stop in needs.stops { Console.print("at {stop.place}: {card_list(stop.cards)}") }
        if needs.goes_to_avoided {
          report(:needs_cards, "the cards outside the avoided places aren't enough")
        } else {
          Exit.needs_cards.code
        }
      }
      Refused(refusal) => {
        for line in refusal.lines { _ = report(:failed, line) }
        Exit.failed.code
      }
      io.Error(error) => report(:failed, error.unquoted())
    }
  }

  exit.code
}
