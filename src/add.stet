// Adds a recording. Its blocks go into new files on the cards, and then one save of the catalog
// makes it part of the collection.
import io
import xxh
import ./block_file
import ./catalog { Batch, Card, Catalog, Recording, Saved }
import ./home { Refused }
import ./lattice
import ./shelf { WrongCards }
import ./weave { Ends }

// What the user should hear about, once the recording is safe.
pub type Event = added | already_added | full(Card) | away(Card)

// The card that a lane is filling. Files that an interrupted add left on it count as used.
type OpenCard { card: Card, files: Map<Text, Int>, used: Int }

// The caller holds the collection's lock.
pub fn add(folder: Path, source: Path, name: Str) -> List<Event> {
  // No stored block is changed: `save_new` can't replace a file, and `home.save` only a catalog.
  claim never uses files except [files.read, io.save_new, io.make_folders, io.sync, home.save]

  // A recording's blocks are all stored before any catalog lists it.
  claim before io.save_new(_, _, _) { home.save never called }
  claim before home.save(_, _) { io.save_new never failed }

  Saved { catalog: before, ends } = home.load(folder)
  file = io.open(source)
  if before.find(name) is some(recording) {
    if digest_of(file) != recording.digest {
      fail Refused {
        message: "a different recording is called {name}, so rename this one with --as",
      }
    }

    io.sync(folder)  // The run that added it may have been killed before it could.
    copy_catalog(folder, before)
    return [:already_added]
  }

  var after = before, events: List<Event> = [:added]
  var new_ends = ends else fail Refused { message: "the chain ends are missing. Run recover" }
  var cards = List<OpenCard>()
  for lane in 0..lattice.lanes { cards.push(open_lane(folder, before, lane, edit events)) }
  card_size = before.card_size
  file.fail_if_changed(
    () => weave_recording(edit after, edit new_ends, file, name, (lane, file_name, bytes) => {
      while not cards[lane].store(folder, file_name, bytes, card_size) {
        events.push(:full(cards[lane].card))
        cards[lane] = open_card(folder, before, cards[lane].card.next())
      }

      cards[lane].card
    })
  )

  shelf.sync(folder)
  home.save(folder, Saved { catalog: after, ends: new_ends })
  copy_catalog(folder, after)
  events
}

// Leaves a copy of the catalog on each card that the newest recording went to. The chain ends stay
// behind, since they'd be on the same card as their neighbors.
fn copy_catalog(folder: Path, collection: Catalog) {
  newest = collection.recordings.last() else return
  var file_on = Map<Card, Text>()
  for batch in collection.batches.filter(each => each.first >= newest.first) {
    for lane in 0..lattice.lanes { file_on[batch.card(lane)] = block_file.name(batch) }
  }

  saved = Saved { catalog: collection, ends: none }
  for card, file_name in file_on {
    card_folder = shelf.folder(folder, card)
    if not io.exists("{card_folder}/{file_name}") { continue }
    if not is_behind(home.load_if_sound(card_folder), collection) {
      io.sync(card_folder)
    } else if shelf.find_mixup(folder, collection, card, shelf.block_files(folder, card)) is none {
      home.save(card_folder, saved)
    }
  }
}

fn is_behind(on_card: Saved?, collection: Catalog) -> Bool {
  saved = on_card else return true
  collection.continues(saved.catalog) and collection != saved.catalog
}

fn digest_of(file: io.File) -> u64 {
  var hash = xxh.Xxh64.new()
  file.fail_if_changed(() => file.read_with(chunk => hash.add(chunk)))
  hash.digest()
}

// Weaves the file a batch at a time. `store` puts one lane's file on a card, and says which.
fn weave_recording<E>(
  edit collection: Catalog,
  edit ends: Ends,
  file: io.File,
  name: Str,
  store: fn(lattice.Lane, Str, [u8]) -> Card fails E | io.Error,
) {
  size = file.size()
  block_size = collection.block_size
  start = collection.knots()
  end = start + max(size.ceil_div(block_size), 1)  // Even an empty recording has a knot.
  step = knots_per_batch(collection)

  var hash = xxh.Xxh64.new()
  var buffer = List.filled(min(step, end - start) * block_size, u8(0))
  var lanes = List.filled(lattice.lanes, List<u8>())
  for first in start..end by step {
    offset = (first - start) * block_size
    length = min(size - offset, buffer.size)
    if file.read_at(offset, edit buffer[..length]) < length { fail file.error(:changed) }
    buffer[length..].fill(0)
    hash.add(buffer[..length])

    tag = xxh.xxh64(hash.digest().le_bytes(), collection.batches.last()?.tag else collection.id)
    var batch = Batch { first, end: min(first + step, end), tag, cards: [1; lattice.lanes] }
    for edit lane in lanes { lane.clear() }
    for knot in batch.first..batch.end {
      at = (knot - first) * block_size
      ends.weave(knot, buffer[at..at + block_size], (block, bytes) => {
        block_file.append(edit lanes[lattice.lane_of(block)], batch, block, bytes)
      })
    }

    for lane, bytes in lanes {
      batch.cards[lane] = store(lane, block_file.name(batch), bytes).number
    }

    collection.batches.push(batch)
  }

  collection.recordings.push(Recording { name, size, digest: hash.digest(), first: start, end })
}

// A file never spans two cards, so a batch is kept small enough to waste little at the end of one.
fn knots_per_batch(collection: Catalog) -> Size {
  bytes = min(catalog.max_batch_bytes, collection.card_size / 8)
  max(bytes / (collection.block_size + block_file.checksum_size), 1)
}

// Only a lane's newest card is ever added to. If that isn't at hand, the next one takes over.
fn open_lane(
  folder: Path,
  collection: Catalog,
  lane: lattice.Lane,
  edit events: List<Event>,
) -> OpenCard {
  last =
    collection.batches.last() else return open_card(folder, collection, Card { lane, number: 1 })
  newest = open_card(folder, collection, last.card(lane))
  if newest.files.has(block_file.name(last)) { return newest }
  events.push(:away(newest.card))
  open_card(folder, collection, newest.card.next())
}

fn open_card(folder: Path, collection: Catalog, card: Card) -> OpenCard {
  files = shelf.block_files(folder, card)
  if shelf.find_mixup(folder, collection, card, files) is some(mixup) {
    fail WrongCards { mixups: [mixup] }
  }

  on_card = home.load_if_sound(shelf.folder(folder, card))
  if on_card is some(saved) and not collection.continues(saved.catalog) {
    fail Refused {
      message: "card {card.name()} has recordings that the catalog doesn't. Run recover",
    }
  }

  OpenCard { card, used: files.values().sum(), files }
}

// Returns false if the card can't take the file.
fn OpenCard.store(edit self, folder: Path, name: Str, bytes: [u8], card_size: Size) -> Bool {
  card_folder = shelf.folder(folder, @card)
  if @files.has(name) {
    // An interrupted add of the same recording got this far.
    if io.read("{card_folder}/{name}") != bytes { return false }
    io.sync(card_folder)
    return true
  }

  if @used + bytes.size > card_size { return false }
  if @files.is_empty() { io.make_folders(card_folder) }
  io.save_new("{card_folder}/{name}", bytes)
  @files[name] = bytes.size
  @used += bytes.size
  true
}
