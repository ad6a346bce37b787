// Helpers for the tests that run the real main on a simulated machine. The collection is always q.
import file_details
import io
import random
import server/scenarios {
  CommandResult, main_host, read_file_bytes, remove_file, run_command, write_file,
}
import ./catalog { Saved }
import ./main

pub fn refusal(message: Str, exit_code: Int = 1) -> CommandResult {
  CommandResult { exit_code, stderr: "braid: {message}\n" }
}

pub fn asks(lines: Str) -> CommandResult { CommandResult { exit_code: 3, stdout: "{lines}\n" } }

// How `add` refuses the folder of a card that the catalog doesn't list.
pub fn refusal_to_start(card: Str, notice: Str) -> CommandResult {
  refusal("{notice}\nbraid: {card} has to start as a blank card")
}

// How `recover` refuses catalogs that disagree.
pub fn refusal_to_choose(sides: [Text]) -> CommandResult {
  var message = "these catalogs don't belong together, so move away all but one side"
  for at, side in sides { message.add("\nbraid: side {at + 1}: {side}") }
  refusal(message)
}

// Runs a command that has to succeed, and returns what it printed.
pub fn ok(arguments: Str) -> Text {
  result = run_command(arguments)
  expect (result.exit_code, result.stderr) == (0, "")
  result.stdout
}

// Runs a command, and then puts every file back as it was.
pub fn try_command(command: Str) -> CommandResult {
  (files, folders) = main_host().edit_disk(disk => (copy disk.files, copy disk.folders))
  result = run_command(command)
  main_host().edit_disk(disk => { (disk.files, disk.folders) = (copy files, copy folders) })
  result
}

// Each card holds 16 blocks of 8 bytes, which is a lane's share of 28 knots.
pub fn start_collection() { _ = ok("init q --block-size 8 --card-size 256") }

pub fn noise(size: Size, seed: Int = 0) -> List<u8> {
  var rng = random.new(u64(seed * 1000 + size))
  List.filled_by(size, _ => u8(rng.below(256)))
}

pub fn add_noise(name: Str, size: Size, seed: Int = 0) -> Text {
  write_file(name, noise(size, seed))
  ok("add q {name}")
}

pub fn files_in(prefix: Str) -> Map<Text, List<u8>> {
  main_host().edit_disk(disk => {
    var found = Map<Text, List<u8>>()
    for path, bytes in disk.files {
      if path.starts_with(prefix) { found[path] = bytes }
    }

    found
  })
}

pub fn cards_at_hand() -> List<Text> { main_host().run_function(() => io.list_names("q/cards")) }

// Returns the cards that `cards` lists, or just those whose lines have this word.
pub fn cards_listed(word: Str = "") -> List<Text> {
  ok("cards q").lines().filter(line => line.contains(word)).map(line => "{line.cut('\t').0}")
}

pub fn as_lost(cards: [Text]) -> Text { cards.map(card => "--lost {card}").join(" ") }

// Returns what `cards` says of those that have a place, such as "A1 Cusco, B1 Lima".
pub fn places_listed() -> Text {
  ok("cards q")
    .lines()
    .filter_map(line => {
      [card, _, _, place] = line.split('\t').list() else return none
      "{card} {place}"
    })
    .join(", ")
}

pub fn put_away(cards: [Text]) { move_cards(cards, "q/cards", "away") }
pub fn fetch(cards: [Text]) { move_cards(cards, "away", "q/cards") }

fn move_cards(cards: [Text], from: Path, to: Path) {
  main_host().run_function(() => {
    io.make_folders(to)
    for card in cards { io.rename("{from}/{card}", "{to}/{card}") }
  })
}

// Moves the card in one folder of q/cards to another, which has to be free.
pub fn move_card(from: Str, to: Str) {
  main_host().run_function(() => io.rename_new("q/cards/{from}", "q/cards/{to}"))
}

// Makes a card's folder a link to a real card, which is a folder in /here/media.
pub fn link(real_card: Path, card: Str) {
  main_host().run_function(() => {
    io.make_folders("media")
    io.make_folders("q/cards")
    file_details.make_symlink(real_card, "q/cards/{card}")
    io.sync("q/cards")
  })
}

// Links a card's folder to a real card that's blank, or to one that's already there.
pub fn plug_in(real_card: Path, card: Str) {
  main_host().run_function(() => io.make_folders(real_card))
  link(real_card, card)
}

pub fn swap_cards(one: Str, other: Str) {
  move_card(one, "spare")
  move_card(other, one)
  move_card("spare", other)
}

// Returns the paths of a card's files of blocks, oldest first.
pub fn block_files(card: Str) -> List<Text> {
  files_in("q/cards/{card}/").keys().filter(path => path.ends_with(".blocks")).sorted()
}

pub fn contents(path: Str) -> List<u8> { read_file_bytes(path) else panic("there's no {path}") }

pub fn saved_catalog() -> Saved {
  catalog.decode(contents("q/catalog")) else panic("the catalog is sound")
}

// The collection's id, as it's written in the names of unfinished work.
pub fn collection_id() -> Text { saved_catalog().catalog.id.hex(16) }

// Backs up the catalog, takes these steps, and then restores it, so that it knows nothing of them.
pub fn restore_catalog_after(steps: fn()) {
  backup = contents("q/catalog")
  steps()
  write_file("q/catalog", backup)
}

// Adds day0, day1 and so on, with these sizes. Returns the catalog as it was after each.
pub fn add_days_with_backups(sizes: [Int]) -> List<List<u8>> {
  var backups = List<List<u8>>()
  for day, size in sizes {
    _ = add_noise("day{day}", size, day)
    backups.push(contents("q/catalog"))
  }

  backups
}

pub fn flip_a_bit(path: Str, at: Int) {
  var bytes = contents(path)
  bytes[at] ^= 1
  write_file(path, bytes)
}

pub fn with_tool(scene: fn()) {
  scenarios.run(main.main, autostart: false, settings: ["BRAID_MEDIA=/here/media"], scene)
}

pub fn expect_back(name: Str, options: Str = "") {
  expect ok("get q {name} out {options}".trim()) == ""
  expect contents("out") == contents(name)
  remove_file("out")
}

// Fills the cards A1 to G3, with one recording on each seven.
pub fn fill_three_sets() {
  start_collection()
  for name in ["a", "b", "c"] { _ = add_noise(name, 28 * 8, name[0]) }
}

// Starts a collection, and leaves catalogs called older, same, newer, parted and foreign in
// copies/. Of the listed cards, only A1 and G1 are here.
pub fn make_copies() {
  _ = ok("init other")
  _ = ok("init q --block-size 8")
  _ = add_noise("mon", 7 * 8)
  _ = ok("add other mon")
  write_file("copies/foreign", contents("other/cards/A1/catalog"))
  write_file("copies/older", contents("q/cards/A1/catalog"))
  write_file("p/catalog", contents("q/catalog"))
  _ = ok("add p mon --as elsewhere")
  write_file("copies/parted", contents("p/cards/A2/catalog"))
  _ = ok("add q mon --as tue")
  write_file("copies/same", contents("q/cards/A1/catalog"))
  write_file("r/catalog", contents("q/catalog"))
  _ = ok("add r mon --as wed")
  write_file("copies/newer", contents("r/cards/A2/catalog"))
  put_away(cards_at_hand()[1..6])
}

pub fn write_quechua_recordings() {
  write_file("yes.txt", "ari\n")
  write_file("monday.txt", "allin p'unchay, wayqey\n")
  write_file("bye.txt", "tupananchiskama\n")
  write_file("tuesday.txt", "imaynalla\n")
}

// The collection p has the catalog of the first three of those, on the cards A1 to G1, which are
// all away.
pub fn start_without_cards() {
  write_quechua_recordings()
  expect ok("init q --block-size 4") == ""
  expect ok("add q yes.txt monday.txt bye.txt q/catalog")
    == "added yes.txt\nadded monday.txt\nadded bye.txt\nadded catalog\n"
  write_file("p/notes.txt", "the same collection, with three recordings and every card away\n")
  expect ok("get q catalog p/catalog") == ""
}

// The commands that take cards as lost, and may ask for others.
pub table Rescue | command: Str {
  get            | "get q a out"
  partial        | "get q a out --partial"
  repair         | "repair q"
  recover        | "recover q"
}

pub fn Rescue.with_lost(self, cards: [Text]) -> Text {
  "{@command} {if self is :repair { cards.join(" ") } else { as_lost(cards) }}"
}

// Starts a collection with the recording a, and puts away about these shares of its cards. Returns
// the ones that are to count as lost, which include B1.
pub fn Rescue.scatter_cards(
  self,
  edit rng: random.Rng,
  size: Size,
  percent_lost: Int,
  percent_away: Int,
) -> List<Text> {
  start_collection()
  _ = add_noise("a", size)
  cards = cards_listed()
  lost = cards.filter(card => card == "B1" or rng.below(100) < percent_lost)
  put_away(cards.filter(card => lost.has(card) or rng.below(100) < percent_away))

  // The copy that a card would have, with no chain ends, so that recover has work to do.
  if self is :recover { write_file("q/catalog", contents("away/B1/catalog")) }
  lost
}
