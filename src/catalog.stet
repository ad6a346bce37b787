// What a collection holds, and which card each block is on.
import bytes { Bytes }
import xxh
import ./lattice { Block, Lane }
import ./places { Places }
import ./weave { Ends }

// A batch is held in memory while it's woven, so a block can't be larger than one.
pub const max_batch_bytes = 16 << 20

pub type BlockSize = Int where 1 <= it <= max_batch_bytes
pub type CardNumber = Int where 1 <= it

pub data Card { lane: Lane, number: CardNumber }

// A run of knots from one recording. It has one file in each lane, on the card with the number in
// `cards`. The tag is a hash of the collection's id and of all the data up to the batch's end.
pub data Batch { first: Size, end: Size, tag: u64, cards: [CardNumber; lattice.lanes] }

// A recording has the knots `first..end`. The last one's data is padded with zeros.
pub data Recording { name: Text, size: Size, digest: u64, first: Size, end: Size }

pub data Catalog {
  id: u64,
  block_size: BlockSize,
  card_size: Size,
  recordings: List<Recording> = [],
  batches: List<Batch> = [],
}

// What a catalog file holds. The copies on cards leave out the chain ends.
pub data Saved { catalog: Catalog, ends: Ends?, places: Places = Places.new() }

// The places follow the rest, if any were ever recorded. So a file with none keeps its old format.
Saved is Bytes {
  is_saved = true
  skip places
}

const lane_letters = "ABCDEFG"
const file_header = "braid catalog 1\n"

pub fn Card.name(self) -> Text {
  // So no two cards share a folder.
  claim result[0] == 'A' + @lane, result.bytes[1..] == signed_decimal(@number)

  "{Char(lane_letters[@lane])}{@number}"
}

pub fn Card.from_name(name: Str) -> Card? {
  lane = try lane_letters.bytes.find(try name.get(0))
  card = Card { lane, number: try CardNumber.of(try name.bytes[1..].to_int()) }
  if card.name() == name { card } else { none }
}

pub fn Card.next(self) -> Card { Card { lane: @lane, number: @number + 1 } }

pub fn Batch.card(self, lane: Lane) -> Card { Card { lane, number: @cards[lane] } }

pub fn Batch.blocks_in(self, lane: Lane) -> List<Block> {
  lattice.blocks_in_lane(lane, @first, @end)
}

pub fn Catalog.knots(self) -> Size { @batches.last()?.end else 0 }

// Whether each batch has a knot, and starts where the one before it ends.
pub fn Catalog.is_in_order(self) -> Bool {
  every at, batch in @batches {
    batch.first < batch.end and batch.first == if at == 0 { 0 } else { @batches[at - 1].end }
  }
}

pub fn Catalog.find(self, name: Str) -> read Recording? {
  @recordings.first_where(recording => recording.name == name)
}

// Whether this is the same catalog as the other, or one that has grown from it.
pub fn Catalog.continues(self, earlier: Catalog) -> Bool {
  @id == earlier.id
    and @recordings.first_items(earlier.recordings.size) == earlier.recordings
    and @batches.first_items(earlier.batches.size) == earlier.batches
}

pub fn Catalog.is_newer_than(self, other: Catalog) -> Bool {
  @continues(other) and not other.continues(self)
}

pub fn Catalog.batch_of(self, block: Block) -> Batch {
  claim @batches.has(result)
  claim if @is_in_order() { result.spans(block) }

  @batches[@batches.partition_point(batch => batch.end <= lattice.knot_of(block))]
}

pub fn Catalog.card_of(self, block: Block) -> Card {
  // So blocks in different lanes are on different cards.
  claim result.lane == lattice.lane_of(block)
  claim if @is_in_order() {
    every card: Card { @puts_on(card, block) == (card == result) }
  }

  proof batches_are_in_order(self)
  @batch_of(block).card(lattice.lane_of(block))
}

// Returns every card that has been used, oldest first.
pub fn Catalog.cards(self) -> List<Card> {
  claim every card: Card {
    result.has(card) == any batch in @batches { batch.card(card.lane) == card }
  }

  claim every later in 0..result.size { not result[..later].has(result[later]) }

  var cards = Set<Card>()
  for at, batch in @batches {
    invariant every card: Card {
      cards.has(card) == any earlier in @batches[..at] { earlier.card(card.lane) == card }
    }

    for lane in 0..lattice.lanes { cards.add(batch.card(lane)) }
  }

  cards.keys()
}

// Returns the card that each lane is filling.
pub fn Catalog.open_cards(self) -> List<Card> {
  last = @batches.last() else return []
  List.filled_by(lattice.lanes, lane => last.card(lane))
}

pub fn Catalog.batches_on(self, card: Card) -> List<Batch> {
  @batches.filter(batch => batch.card(card.lane) == card)
}

pub fn Catalog.blocks_on(self, card: Card) -> List<Block> {
  claim every block: Block { result.has(block) == @puts_on(card, block) }

  @batches_on(card).flat_map(batch => batch.blocks_in(card.lane))
}

// Returns the blocks that have the recording's bytes.
pub fn Catalog.blocks_of(self, recording: Recording) -> List<Block> {
  List.filled_by(
    recording.size.ceil_div(@block_size),
    i => lattice.block_at(recording.first + i, 0),
  )
}

pub fn Saved.encode(self) -> List<u8> {
  var file = concat([file_header, bytes.encode(self)])
  if not @places.is_unused() { bytes.encode_to(@places, edit file) }
  file.put_le64(xxh.xxh64(file))
  file
}

// Returns none if the file is damaged.
pub fn decode(file: [u8]) -> Saved? {
  claim if result is some(saved) { saved.catalog.is_in_order() }

  checksum = try file.le64(file.size - 8)
  body = file[..file.size - 8]
  if xxh.xxh64(body) != checksum { return none }
  values = try body.strip_prefix(file_header)
  var at = 0
  var saved = try bytes.try_decode_at<Saved>(values, edit at)
  if at < values.size { saved.places = try bytes.try_decode<Places>(values[at..]) }
  if saved.catalog.is_in_order() { saved } else { none }
}

pub spec fn Batch.spans(self, block: Int) -> Bool { 4 * @first <= block < 4 * @end }

// Whether this is the card that a block belongs on.
pub spec fn Catalog.puts_on(self, card: Card, block: Block) -> Bool {
  lattice.lane_of(block) == card.lane
    and any batch in @batches { batch.spans(block) and batch.cards[card.lane] == card.number }
}

// Whether a card's lane has gone on to a later one.
pub spec fn Catalog.has_finished(self, card: Card) -> Bool {
  @batches.last() is some(last) and card.number < last.cards[card.lane]
}

pub proof fn batches_are_in_order(collection: Catalog) {
  claim if collection.is_in_order() {
    every later in 0..collection.batches.size {
      every earlier in 0..later {
        collection.batches[earlier].end <= collection.batches[later].first
      }
    }
  }
}
