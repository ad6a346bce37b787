// Adds a recording. Its blocks go into new files on the cards, and then one save of the catalog
// makes it part of the collection.
import io
import xxh
import ./block_file { Draft }
import ./catalog { Batch, Card, Catalog, Recording, Saved }
import ./catalog_file
import ./copies
import ./in_use { InUse }
import ./lattice
import ./mark { Mark }
import ./places { Places }
import ./refusals { Refused }
import ./shelf
import ./unlisted
import ./weave { Ends }

// What the user should hear about, once the recording is safe.
pub type Event = added | already_added | full(Card) | away(Card)

// The card that a lane is filling. Files that an interrupted add left on it count as used.
type OpenCard { card: Card, files: Map<Text, Int>, used: Int, mark: Mark? }

// A recording that's being read. The buffer has one batch's data, padded with zeros.
type Reading { offset: Size, left: Size, buffer: List<u8>, hash: xxh.Xxh64 }

// The caller holds the collection's lock.
pub fn add(home: Path, source: Path, name: Str) -> List<Event> {
  // No stored block is changed: `save_new` can't replace a file, and `catalog_file.save` only a
  // catalog.
  claim never uses files except [
    files.read,
    io.save_new,
    io.make_folders,
    io.sync,
    catalog_file.save,
  ]
  claim never uses io.save_new except [OpenCard.store]

  // A recording's blocks are all stored before any catalog lists it.
  claim before io.save_new(_, _, _) { catalog_file.save never called }
  claim before catalog_file.save(_, _) { io.save_new never failed }

  // It writes to a card's folder only after looking for another card there, and finding none.
  claim before OpenCard.store(open, to, _, _, _, _) { to == home and is_cleared(home, open.card) }

  claim before catalog_file.save(to, _) { to == home or is_cleared_path(home, to) }
  claim never uses shelf.find_mixup except [open_card, leave_copy]

  // No block is stored until the unlisted cards have been looked at, and none was newer.
  claim before io.save_new(_, _, _) {
    any catalog_file.load(_) returned loaded {
      unlisted.refuse_newer(home, loaded.catalog, _) returned _
    }
  }

  // Besides what `add_again` and `add_new` read, it reads only the catalog and the recording.
  claim never uses files except [catalog_file.load, io.open, add_again, add_new]
  claim before catalog_file.load(from) { from == home }
  claim before add_new(_, _, _, _, _, _) {
    every io.open(path) returned _ { path == source }
  }

  Saved { catalog: before, ends, places } = catalog_file.load(home)
  file = io.open(source)
  if before.find(name) is some(recording) {
    add_again(home, before, places, file, recording)
    return [:already_added]
  }

  known_ends = ends else fail Refused("the chain ends are missing. Run recover")
  add_new(home, before, known_ends, places, file, name)
}

// Finishes what an earlier add of the same recording may have left undone.
fn add_again(home: Path, collection: Catalog, places: Places, file: io.File, recording: Recording) {
  proved require collection.is_in_order()

  claim never uses io.save_new

  if digest_of(file) != recording.digest {
    fail Refused("a different recording is called {recording.name}, so rename this one with --as")
  }

  io.sync(home)  // The run that added it may have been killed before it could.
  newest = collection.recordings.last() else panic("it has this recording")
  batches = collection.batches.filter(batch => batch.first >= newest.first)
  copy_catalog(home, collection, places, batches)
}

fn add_new(
  home: Path,
  before: Catalog,
  take ends: Ends,
  places: Places,
  file: io.File,
  name: Str,
) -> List<Event> {
  proved require before.is_in_order()

  // It needs only the chain ends. It reads the recording, the copies on unlisted cards, and the
  // cards that are passed to the last five functions in this list. None of those is a card that its
  // lane has finished with.
  claim never uses files except [
    io.File.fail_if_changed,
    io.File.size,
    io.File.read_at,
    shelf.sync,
    catalog_file.save,
    unlisted.refuse_newer,
    open_card,
    InUse.admit,
    OpenCard.store,
    leave_copy,
  ]
  claim before open_card(_, _, card) { not before.has_finished(card) }
  claim before InUse.admit(_, _, card) { not before.has_finished(card) }
  claim before OpenCard.store(open, _, _, _, _, _) { not before.has_finished(open.card) }
  claim before leave_copy(_, card, _, _) { not before.has_finished(card) }
  claim before unlisted.refuse_newer(_, _, listed) {
    every card in listed { not before.has_finished(card) }
  }

  // The blocks are all stored first.
  claim before io.save_new(_, _, _) { catalog_file.save never called }

  // The catalog that's saved names only cards that took its new files, and keeps the earlier
  // recordings.
  claim before catalog_file.save(_, saved) { has_grown(before, saved.catalog.batches) }
  claim before catalog_file.save(_, saved) {
    before.recordings.is_prefix_of(saved.catalog.recordings)
  }

  unlisted.refuse_newer(home, before, before.open_cards())
  var new_ends = ends, events: List<Event> = [:added]
  after = file.fail_if_changed(
    () => store_recording(home, before, edit new_ends, file, name, edit events)
  )
  prove after.is_in_order()
  shelf.sync(home)
  catalog_file.save(home, Saved { catalog: after, ends: new_ends, places })
  copy_catalog(home, after, places, after.batches[before.batches.size..])
  events
}

// Leaves a copy of the catalog on each card that these batches went to. The chain ends stay behind,
// since they'd be on the same card as their neighbors.
fn copy_catalog(home: Path, collection: Catalog, places: Places, batches: [Batch]) {
  proved require collection.is_in_order()

  claim before leave_copy(_, card, _, _) {
    any batch in batches { batch.card(card.lane) == card }
  }

  var file_on = Map<Card, Text>()
  for batch in batches {
    invariant every card, _ in file_on {
      any each in batches { each.card(card.lane) == card }
    }

    for lane in 0..lattice.lanes { file_on[batch.card(lane)] = block_file.name(batch) }
  }

  saved = Saved { catalog: collection, ends: none, places }
  for card, file_name in file_on { leave_copy(home, card, file_name, saved) }
}

// Passes over a card that isn't at hand, which is one without this file of blocks.
fn leave_copy(home: Path, card: Card, file_name: Str, saved: Saved) {
  proved require saved.catalog.is_in_order()

  claim before shelf.folder_of(_, named) { named == card }
  claim before shelf.find_mixup(at, _, place, listed) { are_its_files(at, place, listed) }

  card_folder = shelf.folder_of(home, card)
  if not io.exists(shelf.file_path(home, card, file_name)) { return }
  standing = copies.read(card_folder, :freshness).standing(saved.catalog)
  if standing is not :absent | :unreadable | :older { return io.sync(card_folder) }

  files = shelf.block_files(home, saved.catalog, card)
  if shelf.find_mixup(home, saved.catalog, card, files) is none {
    catalog_file.save(card_folder, saved)
  }
}

fn digest_of(file: io.File) -> u64 {
  var hash = xxh.Xxh64.new()
  file.fail_if_changed(() => file.read_with(chunk => hash.add(chunk)))
  hash.digest()
}

// Weaves the file and stores it on the cards, a batch at a time. Returns a catalog that lists it.
fn store_recording(
  home: Path,
  before: Catalog,
  edit ends: Ends,
  file: io.File,
  name: Str,
  edit events: List<Event>,
) -> Catalog {
  proved require before.is_in_order()

  claim before open_card(_, _, card) { not before.has_finished(card) }
  claim before InUse.admit(_, _, card) { not before.has_finished(card) }
  claim before OpenCard.store(open, to, _, _, _, _) {
    to == home and may_use(home, before, open.card)
  }

  claim if succeeds { io.save_new never failed }

  // Each new batch has a file on every card that the catalog names for it.
  claim if succeeds { result.is_in_order() and has_grown(before, result.batches) }

  // It lists the earlier recordings as they were, and then this one, whose knots are all stored.
  claim if succeeds {
    result.recordings.last() is some(added)
      and result.recordings == before.recordings + [added]
      and added.name == name
      and before.knots() == added.first < added.end <= result.knots()
  }

  var cards = open_lanes(home, before, edit events), in_use = InUse.new()
  for open in cards { in_use.admit(home, open.card) }

  var drafts = List.filled_by(lattice.lanes, lane => Draft.new(lane))
  var reading = Reading.start(file, before), after = before
  size = reading.left
  end = before.knots() + count_knots(size, before.block_size)
  while after.knots() < end {
    invariant has_card_per_lane(cards) and has_draft_per_lane(drafts)
    invariant every open in cards { may_use(home, before, open.card) }
    invariant after.is_in_order() and has_grown(before, after.batches)
    invariant io.save_new never failed

    var batch = reading.next_batch(file, after)
    weave_batch(edit ends, batch, reading.buffer, before.block_size, edit drafts)
    store_batch(home, before, edit batch, drafts, edit cards, edit in_use, edit events)
    prove avoids_finished_cards(before, batch)
    after.batches.push(batch)
  }

  after.recordings.push(Recording {
    name,
    size,
    digest: reading.hash.digest(),
    first: before.knots(),
    end,
  })

  after
}

// Even an empty recording has a knot.
fn count_knots(bytes: Size, block_size: catalog.BlockSize) -> Size {
  max(bytes.ceil_div(block_size), 1)
}

fn Reading.start(file: io.File, collection: Catalog) -> Reading {
  size = file.size()
  knots = min(knots_per_batch(collection), count_knots(size, collection.block_size))
  Reading {
    offset: 0,
    left: size,
    buffer: List.filled(knots * collection.block_size, u8(0)),
    hash: xxh.Xxh64.new(),
  }
}

// Reads the data of the batch that comes after the catalog's last. Its cards aren't chosen yet.
fn Reading.next_batch(edit self, file: io.File, collection: Catalog) -> Batch {
  claim if succeeds {
    result.first == collection.knots() and result.first < result.end
  }

  length = min(@left, @buffer.size)
  if file.read_at(@offset, edit @buffer[..length]) < length { fail file.error(:changed) }
  @buffer[length..].fill(0)
  @hash.add(@buffer[..length])
  @offset += length
  @left -= length

  first = collection.knots()
  tag = xxh.xxh64(@hash.digest().le_bytes(), collection.batches.last()?.tag else collection.id)
  Batch {
    first,
    end: first + count_knots(length, collection.block_size),
    tag,
    cards: [1; lattice.lanes],
  }
}

// Puts each of a batch's blocks in its lane's draft.
fn weave_batch(edit ends: Ends, batch: Batch, data: [u8], block_size: Size, edit drafts: [Draft])
    uses nothing {
  proved require has_draft_per_lane(drafts)

  claim has_draft_per_lane(drafts)

  for edit draft in drafts { draft.clear() }
  for knot in batch.first..batch.end {
    at = (knot - batch.first) * block_size
    ends.weave(knot, data[at..at + block_size], (block, bytes) => {
      drafts[lattice.lane_of(block)].append(batch, block, bytes)
    })
  }
}

// Stores each draft on its lane's card, or the next that has room, and notes which in the batch.
fn store_batch(
  home: Path,
  collection: Catalog,
  edit batch: Batch,
  drafts: [Draft],
  edit cards: [OpenCard],
  edit in_use: InUse,
  edit events: List<Event>,
) {
  proved require has_card_per_lane(cards), has_draft_per_lane(drafts)

  claim before open_card(_, _, card) { card.number > (old cards)[card.lane].card.number }
  claim before InUse.admit(_, _, card) { card.number >= (old cards)[card.lane].card.number }
  claim before OpenCard.store(open, to, _, _, _, _) {
    to == home and is_same_or_later(home, open.card, old cards)
  }

  claim has_card_per_lane(cards)
  claim every open in cards { is_same_or_later(home, open.card, old cards) }
  claim batch == Batch { ..old batch, cards: batch.cards }
  claim if succeeds { is_stored(batch, lattice.lanes) and io.save_new never failed }
  claim if succeeds {
    every lane in 0..lattice.lanes { batch.card(lane) == cards[lane].card }
  }

  name = block_file.name(batch)
  for lane, draft in drafts {
    invariant has_card_per_lane(cards) and is_stored(batch, lane) and io.save_new never failed
    invariant every open in cards { is_same_or_later(home, open.card, old cards) }
    invariant every at in 0..lane { batch.card(at) == cards[at].card }
    invariant batch == Batch { ..old batch, cards: batch.cards }

    while not cards[lane].store(home, name, draft, collection, edit in_use) {
      invariant has_card_per_lane(cards) and is_stored(batch, lane) and io.save_new never failed
      invariant every open in cards { is_same_or_later(home, open.card, old cards) }
      invariant every at in 0..lane { batch.card(at) == cards[at].card }

      events.push(:full(cards[lane].card))
      cards[lane] = open_card(home, collection, cards[lane].card.next())
      in_use.admit(home, cards[lane].card)
    }

    batch.cards[lane] = cards[lane].card.number
  }
}

// A file never spans two cards, so a batch is kept small enough to waste little at the end of one.
fn knots_per_batch(collection: Catalog) -> Size {
  bytes = min(catalog.max_batch_bytes, collection.card_size / 8)
  max(bytes / (collection.block_size + block_file.checksum_size), 1)
}

fn open_lanes(home: Path, collection: Catalog, edit events: List<Event>) -> List<OpenCard> {
  claim before open_card(_, _, card) { not collection.has_finished(card) }
  claim if succeeds { has_card_per_lane(result) }
  claim if succeeds {
    every open in result { may_use(home, collection, open.card) }
  }

  var cards = List<OpenCard>()
  for lane in 0..lattice.lanes { cards.push(open_lane(home, collection, lane, edit events)) }

  cards
}

// Only a lane's newest card is ever added to. If that isn't at hand, the next one takes over.
fn open_lane(
  home: Path,
  collection: Catalog,
  lane: lattice.Lane,
  edit events: List<Event>,
) -> OpenCard {
  last = collection.batches.last() else return open_card(home, collection, Card { lane, number: 1 })
  newest = open_card(home, collection, last.card(lane))
  if newest.files.has(block_file.name(last)) { return newest }
  events.push(:away(newest.card))
  open_card(home, collection, newest.card.next())
}

fn open_card(home: Path, collection: Catalog, card: Card) -> OpenCard {
  claim if succeeds { result.card == card and is_cleared(home, card) }
  claim before shelf.folder_of(_, named) { named == card }
  claim before shelf.find_mixup(at, _, place, listed) { are_its_files(at, place, listed) }

  // The mark comes first, so that it can't be of a card that arrives after the look for a mixup.
  files = shelf.block_files(home, collection, card)
  first_mark = Mark.read(shelf.folder_of(home, card), files)
  if shelf.find_mixup(home, collection, card, files) is some(mixup) {
    fail wrong_card(collection, card, mixup.notice())
  }

  match copies.read(shelf.folder_of(home, card), :freshness).standing(collection) {
    :absent | :unreadable | :older | :same => {}
    :newer | :parted => fail refusals.out_of_date(card)
    :foreign if shelf.has_own_file(collection, card, files) =>
      fail Refused("card {card.name()} is damaged. Run repair")
    :foreign => fail wrong_card(collection, card, refusals.other_collection_notice(card))
  }

  OpenCard { card, used: files.values().sum(), files, mark: first_mark }
}

// If the catalog doesn't list a card yet, there's no right one to put back in its folder.
fn wrong_card(collection: Catalog, card: Card, take notice: Text) -> Refused {
  var lines: List<Text> = [notice]
  if not collection.cards().has(card) { lines.push("{card.name()} has to start as a blank card") }
  Refused { lines }
}

// Returns false if the card can't take the file.
fn OpenCard.store(
  edit self,
  home: Path,
  name: Str,
  draft: Draft,
  collection: Catalog,
  edit in_use: InUse,
) -> Bool {
  // A block is only written to a card of its own lane.
  proved require draft.lane == @card.lane
  claim before io.save_new(path, saved, _) {
    path == shelf.file_path(home, old @card, name) and saved == draft.bytes
  }

  claim before io.read(path, _) {
    path == block_file.path_to_read(shelf.folder_of(home, old @card), name)
  }

  claim before InUse.admit(_, _, card) { card == old @card }
  claim @card == old @card

  // It says that the card has the file only once it's been written, or read back.
  claim if succeeds and result {
    io.save_new returned _ or any io.read(_, _) returned found { found == draft.bytes }
  }

  bytes = draft.bytes
  card_folder = shelf.folder_of(home, @card)
  path = shelf.file_path(home, @card, name)
  if @files.is_empty() {
    io.make_folders(card_folder)
    in_use.admit(home, @card)  // Its folder may not have existed when it was opened.
  }

  @fail_if_taken_out(home, collection)
  if @files.has(name) {
    // An interrupted add of the same recording got this far.
    if io.read(block_file.path_to_read(card_folder, name)) != bytes { return false }
    io.sync(card_folder)
    return true
  }

  if @used + bytes.size > collection.card_size { return false }
  io.save_new(path, bytes)
  @files[name] = bytes.size
  @used += bytes.size
  @fail_if_taken_out(home, collection)
  if @mark is none { @mark = Mark.of(name, bytes) }
  true
}

// Otherwise blocks could go to another card, or into a bare mount point. A card with no blocks yet
// is known only by its list of files.
fn OpenCard.fail_if_taken_out(self, home: Path, collection: Catalog) {
  is_in_place = if @mark is some(known) {
    known.is_in(shelf.folder_of(home, @card))
  } else {
    shelf.block_files(home, collection, @card) == @files
  }

  if not is_in_place {
    fail Refused("card {@card.name()} was taken out, so the recording wasn't added")
  }
}

// The rest of this file has the terms that its claims use.

spec fn has_card_per_lane(cards: [OpenCard]) -> Bool {
  cards.size == lattice.lanes and every lane in 0..cards.size { cards[lane].card.lane == lane }
}

spec fn has_draft_per_lane(drafts: [Draft]) -> Bool {
  drafts.size == lattice.lanes and every lane in 0..drafts.size { drafts[lane].lane == lane }
}

// Whether a batch's cards in the first few lanes have taken its file.
spec fn is_stored(batch: Batch, lanes: Int) -> Bool {
  every lane in 0..min(lanes, lattice.lanes) {
    any OpenCard.store(open, _, name, _, _, _) returned true {
      open.card == batch.card(lane) and name == block_file.name(batch)
    }
  }
}

// Whether these are a catalog's batches, and then only new ones that have been stored.
spec fn has_grown(before: Catalog, batches: [Batch]) -> Bool {
  before.batches.is_prefix_of(batches) and every at in before.batches.size..batches.size {
    is_stored(batches[at], lattice.lanes) and avoids_finished_cards(before, batches[at])
  }
}

spec fn avoids_finished_cards(before: Catalog, batch: Batch) -> Bool {
  every lane in 0..lattice.lanes { not before.has_finished(batch.card(lane)) }
}

spec fn may_use(home: Path, collection: Catalog, card: Card) -> Bool {
  is_cleared(home, card) and not collection.has_finished(card)
}

// Whether this is the card that its lane had open, or a later one that has been cleared since.
spec fn is_same_or_later(home: Path, card: Card, cards: [OpenCard]) -> Bool {
  cards.get(card.lane) is some(open)
    and (card == open.card or (card.number > open.card.number and is_cleared(home, card)))
}

// Whether a card's folder has been looked at, and wasn't found to hold another.
spec fn is_cleared(home: Path, card: Card) -> Bool {
  shelf.find_mixup(home, _, card, _) returned none
}

spec fn is_cleared_path(home: Path, path: Path) -> Bool {
  any shelf.folder_of(at, card) returned found {
    at == home and found == path and is_cleared(home, card)
  }
}

spec fn are_its_files(home: Path, card: Card, files: Map<Text, Int>) -> Bool {
  last shelf.block_files(home, _, card) returned listed and identical(listed, files)
}
