// Delivers the bytes of any blocks, reading those that are at hand and rebuilding the others.
import io
import ./catalog { Card, Recording, Saved }
import ./holding { Holding }
import ./lattice { Block }
import ./peel { Origin }
import ./plan { Plan }
import ./shelf { Mixup, Shelf }
import ./weave { Ends }

// The work can go on once these cards are at hand. Some may be in the folders of `mixups`.
pub data NeedsCards { cards: List<Card>, mixups: List<Mixup> }

// A block that the plan counted on turned out to be damaged.
data Damaged { block: Block }

pub type Sources { pub shelf: Shelf, ends: Ends?, away: List<Card>, suspects: Set<Card> = Set() }

// Any card that's neither at hand nor among `lost_cards` may be asked for.
pub fn gather(home: Path, take saved: Saved, lost_cards: [Card]) -> Sources {
  proved require saved.catalog.is_in_order()

  cards = shelf.survey(home, saved.catalog)
  away =
    cards.catalog.cards().filter(card => not cards.at_hand.has(card) and not lost_cards.has(card))
  Sources { shelf: cards, ends: saved.ends, away }
}

// Passes each wanted block to `deliver` in turn, or none for one that's lost. `on_lost` hears first
// how many are lost, and can call the work off before any cards are asked for. If damage turns up,
// that can happen part of the way through, and so can a failure with `NeedsCards`.
pub fn Sources.each_block<E>(
  edit self,
  wanted: [Block],
  on_lost: fn(Size) fails E,
  deliver: fn(Block, [u8]?) fails io.Error,
) {
  var delivered: Size = 0
  while delivered < wanted.size {
    rest = wanted[delivered..]
    made = @plan_for(rest)
    if not made.lost.is_empty() { on_lost(made.lost.size) }
    if not made.fetch.is_empty() { fail NeedsCards { cards: made.fetch, mixups: @shelf.mixups } }
    @follow(made, rest, (block, bytes) => {
      deliver(block, bytes)
      delivered += 1
    }) catch Damaged(damage) {
      @look_around(damage.block)
    }
  }
}

// A card that was named as lost is asked for only if it's in another's folder, and nothing else
// will do.
pub fn Sources.plan_for(self, wanted: [Block]) -> Plan {
  made = plan.make(@shelf.catalog, @available(), @away, wanted)
  if made.lost.is_empty() or @shelf.mixups.is_empty() { return made }
  plan.make(@shelf.catalog, @available(), @away_or_misplaced(), wanted)
}

// Returns each recording that can't be rebuilt in full, and how many of its blocks are lost.
pub fn Sources.losses(self) -> List<(Recording, Size)> {
  is_lost = plan.find_lost(@shelf.catalog, @available(), @away_or_misplaced())
  @shelf.catalog.recordings.filter_map(recording => {
    count = @shelf.catalog.blocks_of(recording).count(block => is_lost[block])
    if count > 0 { (copy recording, count) } else { none }
  })
}

fn Sources.away_or_misplaced(self) -> List<Card> { @away + @shelf.mixups.map(mixup => mixup.holds) }

fn Sources.available(self) -> List<Bool> {
  var available = copy @shelf.on_card
  if @ends is not none {
    for block in lattice.end_blocks(@shelf.catalog.knots()) { available[block] = true }
  }

  available
}

fn Sources.follow(
  edit self,
  made: Plan,
  wanted: [Block],
  deliver: fn(Block, [u8]?) fails io.Error,
) {
  origins = made.origins
  steps = plan.schedule(origins, wanted)
  var use_counts = Map<Block, Int>()
  for step in steps {
    for block in step.inputs(origins) {
      if origins[block] is :rebuilt(_) { use_counts.increment(block) }
    }
  }

  var held = Holding.new(@shelf.home, @shelf.catalog.block_size, holding.usual_memory, use_counts)
  for step in steps {
    if step is :deliver(block) and origins[block] is :missing {
      deliver(block, none)
      continue
    }

    bytes = @xor_of(step.inputs(origins), origins, edit held)
    match step {
      :rebuild(block) => held.keep(block, bytes)
      :deliver(block) => deliver(block, bytes)
    }
  }
}

fn Sources.xor_of(edit self, blocks: [Block], origins: [Origin], edit held: Holding) -> List<u8> {
  var sum = List<u8>()
  for at, block in blocks {
    bytes = if origins[block] is :stored { @read(block) } else { held.use(block) }
    if at == 0 { sum = bytes } else { weave.xor_into(edit sum, bytes) }
  }

  sum
}

fn Sources.read(edit self, block: Block) -> List<u8> {
  is_end =
    lattice.is_parity(block) and lattice.knot_of(lattice.next(block)) >= @shelf.catalog.knots()
  if is_end and @ends is some(ends) { return ends.strands[weave.strand_of(block)] }
  @shelf.read(block) else fail Damaged { block }
}

// Damage comes in patches, and each surprise costs a new plan. So the first on a card has its whole
// file read, and the second has the whole card read.
fn Sources.look_around(edit self, block: Block) {
  card = @shelf.catalog.card_of(block)
  blocks = if @suspects.has(card) {
    @shelf.catalog.blocks_on(card)
  } else {
    @shelf.catalog.batch_of(block).blocks_in(card.lane)
  }

  @suspects.add(card)
  _ = @shelf.count_damaged(blocks)
}
