// The cards that are at hand, which are the folders in the collection's cards/.
import io
import ./block_file
import ./catalog { Batch, Card, Catalog }
import ./catalog_file
import ./lattice { Block }

// Reading goes through a few files at a time, so this many save nearly every open.
const max_open_files = 32

// `on_card` says of each block whether a card at hand has it. It starts from the files' sizes, and
// a block is crossed off when it turns out to be damaged, or its card has left. `mixups` is in the
// order of the catalog's cards. `drafts` has the folder of any new card that isn't in place yet.
pub type Shelf {
  pub readonly home: Path,
  pub readonly catalog: Catalog,
  pub readonly at_hand: Set<Card>,
  pub readonly mixups: List<Mixup>,
  pub readonly on_card: List<Bool>,
  drafts: Map<Card, Path> = Map(),
  open_files: Map<(Card, Size), io.File> = Map(),
}
  claim @catalog.is_in_order()
  claim @on_card.size == 4 * @catalog.knots()
  // A block that's been crossed off stays so.
  claim every method {
    @on_card.size == old @on_card.size and every block in 0..@on_card.size {
      if @on_card[block] { (old @on_card)[block] }
    }
  }

// The folder that's named for `place` has a sound block of the card `holds`, and none of its own.
pub data Mixup { place: Card, holds: Card }

pub fn Mixup.notice(self) -> Text { "the folder {@place.name()} holds card {@holds.name()}" }

pub fn folder_of(home: Path, card: Card) -> Path { "{home}/cards/{card.name()}" }

pub fn file_path(home: Path, card: Card, name: Str) -> Path { "{folder_of(home, card)}/{name}" }

// Returns every name in cards/, whether or not it's a card's.
pub fn folder_names(home: Path) -> List<Text> {
  io.list_names("{home}/cards") catch io.Error { reason: :missing, .. } { [] }
}

// A repair that was killed may have put a card in place without making that durable.
pub fn sync(home: Path) { io.sync("{home}/cards") }

// Returns the name and size of each file of blocks on a card. There are none if it isn't at hand.
//
// If a link can't be followed, nothing is known of its blocks. So this fails, unless the catalog
// lists no such file.
pub fn block_files(home: Path, collection: Catalog, card: Card) -> Map<Text, Int> {
  var files = Map<Text, Int>()
  for entry in block_entries(home, card) {
    files[entry.name] = size_of(folder_of(home, card), entry) catch e {
      if not io.exists(file_path(home, card, entry.name)) { continue }  // Its card has just left.
      if collection.batches.any(batch => block_file.name(batch) == entry.name) { fail e }
      0
    }
  }

  files
}

fn block_entries(home: Path, card: Card) -> List<io.Entry> {
  entries = io.list(folder_of(home, card)) catch io.Error { reason: :missing, .. } { return [] }
  entries.filter(entry => block_file.is_name(entry.name))
}

fn size_of(card_folder: Path, entry: io.Entry) -> Int {
  if entry.stat.kind is not :link { return entry.stat.size }
  path = block_file.path_to_read(card_folder, entry.name)
  target = io.stat(path) else fail io.error(path, :missing)
  if target.kind is not :file { fail io.error(path, :not_file) }
  target.size
}

// Whether any of these files has the name of one that the catalog puts on the card.
pub fn has_own_file(collection: Catalog, card: Card, files: Map<Text, Int>) -> Bool {
  collection.batches_on(card).any(batch => files.has(block_file.name(batch)))
}

pub fn is_in_its_folder(home: Path, collection: Catalog, card: Card) -> Bool {
  files = block_files(home, collection, card)
  has_own_file(collection, card, files)
    and find_evident_mixup(home, collection, card, files) is none
}

// Whether a card's folder is there, but has no catalog and no file of blocks.
pub fn is_blank(home: Path, card: Card) -> Bool {
  card_folder = folder_of(home, card)
  io.stat(card_folder) is not none
    and not catalog_file.is_in(card_folder)
    and block_entries(home, card).is_empty()
}

// Finds out whether a folder with these `files` holds the wrong card. Only the blocks can tell,
// since a batch's file has the same name in every lane. The right card usually takes one read.
//
// If no block is sound and the disk failed to read some, it could be any card, so this fails.
pub fn find_mixup(home: Path, collection: Catalog, place: Card, files: Map<Text, Int>) -> Mixup? {
  // A folder passes only with a sound block of its own, or when no other card's is to be found.
  claim if succeeds and result is none and not files.is_empty() {
    (any Probe.finds_block(_, batch, lane) returned true { batch.card(lane) == place })
      or (every batch in collection.batches {
        every lane in 0..lattice.lanes {
          if files.has(block_file.name(batch)) and batch.card(lane) != place {
            Probe.finds_block(_, batch, lane) returned false
          }
        }
      })
  }

  claim if succeeds and result is some(mixup) {
    mixup.place == place
      and mixup.holds != place
      and any Probe.finds_block(_, batch, lane) returned true { batch.card(lane) == mixup.holds }
  }

  if files.is_empty() { return none }
  var probe = Probe { card_folder: folder_of(home, place), block_size: collection.block_size }
  for batch in collection.batches_on(place) {
    if files.has(block_file.name(batch)) and probe.finds_block(batch, place.lane) { return none }
  }

  for batch in collection.batches {
    if not files.has(block_file.name(batch)) { continue }
    for lane in 0..lattice.lanes {
      holds = batch.card(lane)
      if holds != place and probe.finds_block(batch, lane) { return Mixup { place, holds } }
    }
  }

  if probe.disk_failure is some(failure) { fail failure }
  none
}

// Gives a folder that the disk can't read the benefit of the doubt, as a damaged card.
pub inline fn find_evident_mixup(
  home: Path,
  collection: Catalog,
  place: Card,
  files: Map<Text, Int>,
) -> Mixup? {
  find_mixup(home, collection, place, files) catch e {
    if not is_damage(e) { fail e }
    none
  }
}

type Probe { card_folder: Path, block_size: Size, disk_failure: io.Error? = none }

// Whether the folder's file for this batch has any sound block of this lane.
fn Probe.finds_block(edit self, batch: Batch, lane: lattice.Lane) -> Bool {
  claim if succeeds and result {
    any block_file.read_block(_, batch_read, block, _) returned some(_) {
      batch_read == batch and lattice.lane_of(block) == lane
    }
  }

  claim if succeeds and not result and @disk_failure is none {
    every block in batch.blocks_in(lane) { block_file.read_block(_, batch, block, _) returned none }
  }

  file = io.open(block_file.path_to_read(@card_folder, block_file.name(batch))) catch e {
    @note(e)
    return false
  }

  for block in batch.blocks_in(lane) {
    bytes = block_file.read_block(file, batch, block, @block_size) catch e {
      @note(e)
      continue
    }

    if bytes is not none { return true }
  }

  false
}

fn Probe.note(edit self, failure: io.Error) {
  if not is_damage(failure) { fail failure }
  @disk_failure = failure
}

// Any other failure, such as a lack of permission, says nothing about a block, and is passed on.
fn is_damage(failure: io.Error) -> Bool { failure.reason is :other | :missing }

// A folder with none of a card's files, such as a mount point, doesn't count as that card. Nor does
// one that holds the wrong card.
pub fn survey(home: Path, take collection: Catalog) -> Shelf {
  proved require collection.is_in_order()

  // A card is at hand only if its folder was looked at, and wasn't found to hold another.
  claim if succeeds {
    every card in result.at_hand { find_mixup(place: card) called }
  }

  claim if succeeds {
    every find_mixup(_, _, place, _) returned found {
      if found is some(mixup) { result.mixups.has(mixup) and not result.at_hand.has(place) }
    }
  }

  var at_hand = Set<Card>(), on_card = List.filled(collection.knots() * lattice.roles, false)
  var mixups = List<Mixup>()
  cards = collection.cards()
  for at, card in cards {
    invariant every here in at_hand { cards[..at].has(here) and find_mixup(place: here) called }
    invariant every find_mixup(_, _, place, _) returned found {
      if found is some(mixup) {
        cards[..at].has(place) and mixups.has(mixup) and not at_hand.has(place)
      }
    }

    files = block_files(home, collection, card)
    if files.is_empty() { continue }
    if find_evident_mixup(home, collection, card, files) is some(mixup) {
      mixups.push(mixup)
    } else if mark_blocks(collection, card, files, edit on_card) {
      at_hand.add(card)
    }
  }

  Shelf { home, catalog: collection, at_hand, mixups, on_card }
}

// Marks the blocks that a card's files are long enough for. Returns false if none of them is its
// own.
fn mark_blocks(
  collection: Catalog,
  card: Card,
  files: Map<Text, Int>,
  edit on_card: [Bool],
) -> Bool {
  var has_file = false
  for batch in collection.batches_on(card) {
    size = files.get(block_file.name(batch)) else continue
    has_file = true
    for block in batch.blocks_in(card.lane) {
      on_card[block] = block_file.end_of(batch, block, collection.block_size) <= size
    }
  }

  has_file
}

// Returns the cards as they are with one that's just been made, and lacks only `gaps`. It's in its
// folder, unless it's still a `draft`.
pub fn Shelf.with_new_card(self, card: Card, gaps: [Block], draft: Path?) -> Shelf {
  claim (result.home, result.catalog, result.mixups) == (@home, @catalog, @mixups)
  claim every block in 0..@on_card.size {
    result.on_card[block]
      == ((@on_card[block] or @catalog.puts_on(card, block)) and not gaps.has(block))
  }

  var at_hand = copy @at_hand, on_card = copy @on_card, drafts = Map<Card, Path>()
  at_hand.add(card)
  set_all(edit on_card, @catalog.blocks_on(card), true)
  set_all(edit on_card, gaps, false)
  if draft is some(path) { drafts[card] = path }
  Shelf { home: @home, catalog: @catalog, at_hand, mixups: @mixups, on_card, drafts }
}

fn set_all(edit on_card: [Bool], blocks: [Block], value: Bool) {
  claim every block in 0..on_card.size {
    on_card[block] == if blocks.has(block) { value } else { (old on_card)[block] }
  }

  for block in blocks { on_card[block] = value }
}

pub fn Shelf.mixup_at(self, place: Card) -> Mixup? {
  @mixups.first_where(mixup => mixup.place == place)
}

// Returns none, and crosses the block off, if it's damaged.
pub fn Shelf.read(edit self, block: Block) -> List<u8>? {
  // It crosses off no other block, and leaves this one only if it reads back.
  claim every other in 0..@on_card.size {
    other == block or @on_card[other] == (old @on_card)[other]
  }

  claim if succeeds { @on_card[block] == (result is not none) }
  claim if succeeds and result is not none { has_read_back(block) }

  if not @on_card[block] { return none }
  bytes = @read_from_file(block) catch e {
    if not is_damage(e) { fail e }
    none
  }

  if bytes is none { @on_card[block] = false }
  bytes
}

// Reads these blocks, and returns how many of them are damaged or missing.
pub fn Shelf.count_damaged(edit self, blocks: [Block]) -> Size {
  claim if succeeds {
    every block in blocks { not @on_card[block] or has_read_back(block) }
  }

  claim if succeeds and result == 0 {
    every block in blocks { has_read_back(block) }
  }

  var damaged: Size = 0
  for at, block in blocks {
    invariant every done in blocks[..at] {
      done < @on_card.size and ((damaged > 0 and not @on_card[done]) or has_read_back(done))
    }

    damaged += Int(@read(block) is none)
  }

  damaged
}

// A card that's been unplugged, or swapped for another, reads like a damaged one. So this looks at
// its folder again, and if it's gone, no longer counts it as at hand.
pub fn Shelf.has_left(edit self, card: Card) -> Bool {
  if not @at_hand.has(card) or @drafts.has(card) { return false }
  if is_in_its_folder(@home, @catalog, card) { return false }

  _ = @at_hand.swap_remove(card)
  for block in @catalog.blocks_on(card) { @on_card[block] = false }
  true
}

fn Shelf.read_from_file(edit self, block: Block) -> List<u8>? {
  batch = @catalog.batch_of(block)
  card = @catalog.card_of(block)
  key = (card, batch.first)
  if not @open_files.has(key) {
    if @open_files.size == max_open_files { @open_files.clear() }
    card_folder = @drafts.get(card) else folder_of(@home, card)
    @open_files[key] = io.open(block_file.path_to_read(card_folder, block_file.name(batch)))
  }

  block_file.read_block(@open_files[key], batch, block, @catalog.block_size)
}

pub spec fn has_read_back(block: Block) -> Bool {
  block_file.read_block(_, _, block, _) returned some(_)
}
