// Adds a recording. Its blocks go into new files on the cards, and then one save of the catalog
// makes it part of the collection.
import io
import xxh
import ./block_file { Draft }
import ./catalog { Batch, Card, Catalog, Recording, Saved }
import ./home { Refused }
import ./lattice
import ./shelf { WrongCards }
import ./weave { Ends }

// What the user should hear about, once the recording is safe.
pub type Event = added | already_added | full(Card) | away(Card)

// The card that a lane is filling. Files that an interrupted add left on it count as used.
type OpenCard { card: Card, files: Map<Text, Int>, used: Int }

// The caller holds the collection's lock.
pub fn add(folder: Path, source: Path, name: Str) -> List<Event> {
  // No stored block is changed: `save_new` can't replace a file, and `home.save` only a catalog.
  claim never uses files except [files.read, io.save_new, io.make_folders, io.sync, home.save]
  claim never uses io.save_new except [OpenCard.store]

  // A recording's blocks are all stored before any catalog lists it.
  claim before io.save_new(_, _, _) { home.save never called }
  claim before home.save(_, _) { io.save_new never failed }

  // It writes to no card's folder that it hasn't found to be free of the wrong card.
  claim before OpenCard.store(open, to, _, _, _) { to == folder and is_cleared(folder, open.card) }
  claim before home.save(to, _) { to == folder or is_cleared_path(folder, to) }
  claim before shelf.find_mixup(at, _, place, files) {
    last shelf.block_files(at, place) returned listed and identical(listed, files)
  }

  Saved { catalog: before, ends } = home.load(folder)
  file = io.open(source)
  if before.find(name) is some(recording) {
    if digest_of(file) != recording.digest {
      fail Refused {
        message: "a different recording is called {name}, so rename this one with --as",
      }
    }

    io.sync(folder)  // The run that added it may have been killed before it could.
    copy_catalog(folder, before)
    return [:already_added]
  }

  var new_ends = ends else fail Refused { message: "the chain ends are missing. Run recover" }
  var events: List<Event> = [:added]
  after = file.fail_if_changed(
    () => store_recording(folder, before, edit new_ends, file, name, edit events)
  )
  prove after.is_in_order()
  shelf.sync(folder)
  home.save(folder, Saved { catalog: after, ends: new_ends })
  copy_catalog(folder, after)
  events
}

// Leaves a copy of the catalog on each card that the newest recording went to. The chain ends stay
// behind, since they'd be on the same card as their neighbors.
fn copy_catalog(folder: Path, collection: Catalog) {
  proved require collection.is_in_order()

  newest = collection.recordings.last() else return
  var file_on = Map<Card, Text>()
  for batch in collection.batches.filter(each => each.first >= newest.first) {
    for lane in 0..lattice.lanes { file_on[batch.card(lane)] = block_file.name(batch) }
  }

  saved = Saved { catalog: collection, ends: none }
  for card, file_name in file_on {
    card_folder = shelf.folder(folder, card)
    if not io.exists(shelf.file_path(folder, card, file_name)) { continue }
    if not is_behind(home.load_if_sound(card_folder), collection) {
      io.sync(card_folder)
    } else if shelf.find_mixup(folder, collection, card, shelf.block_files(folder, card)) is none {
      home.save(card_folder, saved)
    }
  }
}

fn is_behind(on_card: Saved?, collection: Catalog) -> Bool {
  saved = on_card else return true
  collection.continues(saved.catalog) and collection != saved.catalog
}

fn digest_of(file: io.File) -> u64 {
  var hash = xxh.Xxh64.new()
  file.fail_if_changed(() => file.read_with(chunk => hash.add(chunk)))
  hash.digest()
}

// Weaves the file and stores it on the cards, a batch at a time. Returns a catalog that lists it.
fn store_recording(
  folder: Path,
  before: Catalog,
  edit ends: Ends,
  file: io.File,
  name: Str,
  edit events: List<Event>,
) -> Catalog {
  proved require before.is_in_order()

  claim if succeeds {
    result.is_in_order() and before.batches.is_prefix_of(result.batches)
  }

  claim before OpenCard.store(open, to, _, _, _) { to == folder and is_cleared(folder, open.card) }

  // Each new batch has a file on every card that the catalog names for it.
  claim if succeeds { io.save_new never failed }
  claim if succeeds {
    every batch in result.batches[before.batches.size..] { is_stored(batch, lattice.lanes) }
  }

  var cards = List<OpenCard>(), drafts = List<Draft>()
  for lane in 0..lattice.lanes {
    invariant are_in_lane_order(cards, drafts) and cards.size == lane
    invariant every open in cards { is_cleared(folder, open.card) }

    cards.push(open_lane(folder, before, lane, edit events))
    drafts.push(Draft.new(lane))
  }

  size = file.size()
  block_size = before.block_size
  start = before.knots()
  end = start + max(size.ceil_div(block_size), 1)  // Even an empty recording has a knot.
  step = knots_per_batch(before)

  var after = before, hash = xxh.Xxh64.new()
  var buffer = List.filled(min(step, end - start) * block_size, u8(0))
  while after.knots() < end {
    invariant are_in_lane_order(cards, drafts) and cards.size == lattice.lanes
    invariant every open in cards { is_cleared(folder, open.card) }
    invariant after.is_in_order() and before.batches.is_prefix_of(after.batches)
    invariant every batch in after.batches[before.batches.size..] {
      is_stored(batch, lattice.lanes)
    }

    first = after.knots()
    offset = (first - start) * block_size
    length = min(size - offset, buffer.size)
    if file.read_at(offset, edit buffer[..length]) < length { fail file.error(:changed) }
    buffer[length..].fill(0)
    hash.add(buffer[..length])

    tag = xxh.xxh64(hash.digest().le_bytes(), after.batches.last()?.tag else after.id)
    var batch = Batch { first, end: min(first + step, end), tag, cards: [1; lattice.lanes] }
    weave_batch(edit ends, batch, buffer, block_size, edit drafts)
    store_batch(folder, before, edit batch, drafts, edit cards, edit events)
    after.batches.push(batch)
  }

  after.recordings.push(Recording { name, size, digest: hash.digest(), first: start, end })
  after
}

// Puts each of a batch's blocks in its lane's draft.
fn weave_batch(edit ends: Ends, batch: Batch, data: [u8], block_size: Size, edit drafts: [Draft]) {
  proved require every lane, draft in drafts { draft.lane == lane }

  claim every lane, draft in drafts { draft.lane == lane }

  for edit draft in drafts { draft.clear() }
  for knot in batch.first..batch.end {
    at = (knot - batch.first) * block_size
    ends.weave(knot, data[at..at + block_size], (block, bytes) => {
      drafts[lattice.lane_of(block)].append(batch, block, bytes)
    })
  }
}

// Stores each draft on its lane's card, or the next that has room, and notes which in the batch.
fn store_batch(
  folder: Path,
  collection: Catalog,
  edit batch: Batch,
  drafts: [Draft],
  edit cards: [OpenCard],
  edit events: List<Event>,
) {
  proved require are_in_lane_order(cards, drafts), cards.size == lattice.lanes

  claim are_in_lane_order(cards, drafts)
  claim every lane, open in cards {
    open.card == (old cards)[lane].card or is_cleared(folder, open.card)
  }

  claim before OpenCard.store(open, to, _, _, _) {
    to == folder
      and ((any first in old cards { first.card == open.card }) or is_cleared(folder, open.card))
  }

  claim batch == Batch { ..old batch, cards: batch.cards }
  claim if succeeds { is_stored(batch, lattice.lanes) }

  name = block_file.name(batch)
  for lane, draft in drafts {
    invariant are_in_lane_order(cards, drafts) and is_stored(batch, lane)
    invariant every at, open in cards {
      open.card == (old cards)[at].card or is_cleared(folder, open.card)
    }

    invariant batch == Batch { ..old batch, cards: batch.cards }

    while not cards[lane].store(folder, name, draft, collection.card_size) {
      invariant are_in_lane_order(cards, drafts)
      invariant every at, open in cards {
        open.card == (old cards)[at].card or is_cleared(folder, open.card)
      }

      events.push(:full(cards[lane].card))
      cards[lane] = open_card(folder, collection, cards[lane].card.next())
    }

    batch.cards[lane] = cards[lane].card.number
  }
}

// A file never spans two cards, so a batch is kept small enough to waste little at the end of one.
fn knots_per_batch(collection: Catalog) -> Size {
  bytes = min(catalog.max_batch_bytes, collection.card_size / 8)
  max(bytes / (collection.block_size + block_file.checksum_size), 1)
}

// Only a lane's newest card is ever added to. If that isn't at hand, the next one takes over.
fn open_lane(
  folder: Path,
  collection: Catalog,
  lane: lattice.Lane,
  edit events: List<Event>,
) -> OpenCard {
  last =
    collection.batches.last() else return open_card(folder, collection, Card { lane, number: 1 })
  newest = open_card(folder, collection, last.card(lane))
  if newest.files.has(block_file.name(last)) { return newest }
  events.push(:away(newest.card))
  open_card(folder, collection, newest.card.next())
}

fn open_card(folder: Path, collection: Catalog, card: Card) -> OpenCard {
  claim if succeeds { result.card == card and is_cleared(folder, card) }

  files = shelf.block_files(folder, card)
  if shelf.find_mixup(folder, collection, card, files) is some(mixup) {
    fail WrongCards { mixups: [mixup] }
  }

  on_card = home.load_if_sound(shelf.folder(folder, card))
  if on_card is some(saved) and not collection.continues(saved.catalog) {
    fail Refused {
      message: "card {card.name()} has recordings that the catalog doesn't. Run recover",
    }
  }

  OpenCard { card, used: files.values().sum(), files }
}

// Returns false if the card can't take the file.
fn OpenCard.store(edit self, folder: Path, name: Str, draft: Draft, card_size: Size) -> Bool {
  // A block is only written to a card of its own lane.
  proved require draft.lane == @card.lane
  claim before io.save_new(path, saved, _) {
    path == shelf.file_path(folder, old @card, name) and saved == draft.bytes
  }

  claim @card == old @card

  bytes = draft.bytes
  card_folder = shelf.folder(folder, @card)
  path = shelf.file_path(folder, @card, name)
  if @files.has(name) {
    // An interrupted add of the same recording got this far.
    if io.read(path) != bytes { return false }
    io.sync(card_folder)
    return true
  }

  if @used + bytes.size > card_size { return false }
  if @files.is_empty() { io.make_folders(card_folder) }
  io.save_new(path, bytes)
  @files[name] = bytes.size
  @used += bytes.size
  true
}

spec fn are_in_lane_order(cards: [OpenCard], drafts: [Draft]) -> Bool {
  cards.size == drafts.size
    and every lane in 0..cards.size { cards[lane].card.lane == lane and drafts[lane].lane == lane }
}

// Whether a batch's cards in the first few lanes have taken its file.
spec fn is_stored(batch: Batch, lanes: Int) -> Bool {
  every lane in 0..min(lanes, lattice.lanes) {
    any OpenCard.store(open, _, name, _, _) returned true {
      open.card == batch.card(lane) and name == block_file.name(batch)
    }
  }
}

spec fn is_cleared(folder: Path, card: Card) -> Bool {
  shelf.find_mixup(folder, _, card, _) returned none
}

spec fn is_cleared_path(folder: Path, path: Path) -> Bool {
  any shelf.folder(at, card) returned found {
    at == folder and found == path and is_cleared(folder, card)
  }
}
