// Delivers the bytes of any blocks, reading those that are at hand and rebuilding the others.
import io
import ./catalog { Card, Recording, Saved }
import ./earlier_ends
import ./holding { Holding }
import ./lattice { Block }
import ./margin
import ./peel { Origin }
import ./places { Places }
import ./plan { Plan, Step }
import ./shelf { Mixup, Shelf }
import ./travel { Stop, Travel }
import ./weave { Ends }
import ./workspace { Workspace }

// The work can go on once these cards are at hand. Some may be in the folders of `mixups`.
pub data NeedsCards {
  cards: List<Card>,
  mixups: List<Mixup>,
  stops: List<Stop>,
  goes_to_avoided: Bool,
}

// The cards that the user says are lost, and the places that they'd rather not go to.
pub data Unavailable { lost: List<Card>, avoided: List<Text> }

// A block that the plan counted on turned out to be damaged.
data Damaged { block: Block }

// `gaps` has the blocks that were delivered as lost.
type Progress { delivered: Size = 0, gaps: List<Block> = [] }

pub type Sources {
  pub shelf: Shelf,
  pub readonly ends: Ends?,
  pub places: Places,
  earlier_ends: Map<Block, List<u8>>,
  away: List<Card>,
  avoided: List<Text>,
  memory: Size,
  suspects: Set<Card> = Set(),
}

// Any card that's neither at hand nor lost may be asked for, though one at an avoided place only if
// it has to be. Up to `memory` bytes of rebuilt blocks are held in memory.
pub fn gather(home: Path, take saved: Saved, unavailable: Unavailable, memory: Size) -> Sources {
  proved require saved.catalog.is_in_order()

  // A card that isn't here is away, until it's named as lost.
  claim if succeeds {
    every card: Card {
      result.away.has(card)
        == (saved.catalog.cards().has(card)
          and not result.shelf.at_hand.has(card)
          and not unavailable.lost.has(card))
    }
  }

  cards = shelf.survey(home, saved.catalog)
  away = cards.catalog.cards()
    .filter(card => not cards.at_hand.has(card) and not unavailable.lost.has(card))
  kept = earlier_ends.load(home, cards.catalog)
  Sources {
    shelf: cards,
    ends: saved.ends,
    places: saved.places,
    earlier_ends: kept,
    away,
    avoided: unavailable.avoided,
    memory,
  }
}

// Passes each wanted block to `deliver` in turn, or none for one that's lost. `on_lost` hears first
// how many are lost, and can call the work off before any cards are asked for. If damage turns up,
// that can happen part of the way through, and so can a failure with `NeedsCards`. Returns the
// blocks that it passed none for.
pub fn Sources.each_block<E>(
  edit self,
  wanted: [Block],
  on_lost: fn(Size) fails E,
  deliver: fn(Block, [u8]?) fails io.Error,
) -> List<Block> {
  claim if succeeds and not result.is_empty() { has_found_a_loss() }
  claim before Sources.plan_for(_, asked) {
    every block in asked { wanted.has(block) }
  }

  var progress = Progress {}
  while progress.delivered < wanted.size {
    rest = wanted[progress.delivered..]
    made = @plan_for(rest)
    if not made.lost.is_empty() { on_lost(made.lost.size) }
    if not made.fetch.is_empty() { fail @ask_for(made.fetch) }
    @follow(made, rest, edit progress, deliver) catch Damaged(damage) { @look_around(damage.block) }
  }

  progress.gaps
}

// A card that was named as lost is asked for only if it's in another's folder, and nothing else
// will do.
pub fn Sources.plan_for(self, wanted: [Block]) -> Plan {
  claim every block: Block {
    result.lost.has(block) == (wanted.has(block) and @is_lost(block))
  }

  claim if result.fetch.is_empty() { result.gives_all_but_the_lost(wanted) }
  claim peel.is_grounded(result.origins)

  // If the first plan loses nothing, nor would the second.
  proof plan.more_cards_reach_more(@shelf.catalog, @at_hand(), @away, @elsewhere())
  made = @travel().make_plan(@shelf.catalog, @available(), @away, wanted)
  if made.lost.is_empty() or @shelf.mixups.is_empty() { return made }
  @travel().make_plan(@shelf.catalog, @available(), @away_or_misplaced(), wanted)
}

pub fn Sources.ask_for(self, cards: [Card]) -> NeedsCards {
  goes_to_avoided = cards.any(card => @travel().avoids(card))
  NeedsCards { cards, mixups: @shelf.mixups, stops: @travel().stops(cards), goes_to_avoided }
}

// A card that's seen in another's folder takes no journey.
fn Sources.travel(self) -> Travel {
  Travel {
    places: @places,
    without_journey: @shelf.mixups.map(mixup => mixup.holds),
    avoided: @avoided,
  }
}

// Returns each recording that can't be rebuilt in full, and how many of its blocks are lost.
pub fn Sources.losses(self) -> List<(Recording, Size)> {
  claim every loss in result {
    any block in @shelf.catalog.blocks_of(loss.0) { @is_lost(block) }
  }

  // None is left out, and each has its full count.
  claim every recording in @shelf.catalog.recordings {
    @count_lost(recording) == 0 or any loss in result { loss.0 == recording }
  }

  claim every loss in result { loss.1 == @count_lost(loss.0) }

  is_lost = plan.find_lost(@shelf.catalog, @available(), @away_or_misplaced())
  @shelf.catalog.recordings.filter_map(recording => {
    count = @shelf.catalog.blocks_of(recording).count(block => is_lost[block])
    if count > 0 { (copy recording, count) } else { none }
  })
}

// From now on, a card that's just been put in its folder is used like any other that's here.
pub fn Sources.add_new_card(edit self, card: Card, gaps: [Block]) {
  @shelf = @shelf.with_new_card(card, gaps, none)
  @away.retain(other => other != card)
}

// Returns just what's here, with a draft in place of its card. That asks for no card that's away,
// since the draft wouldn't be kept until it came.
pub fn Sources.with_draft(self, card: Card, gaps: [Block], draft: Path) -> Sources {
  Sources {
    shelf: @shelf.with_new_card(card, gaps, draft),
    ends: @ends,
    places: @places,
    earlier_ends: @earlier_ends,
    away: [],
    avoided: @avoided,
    memory: @memory,
  }
}

pub fn Sources.workspace(self) -> Workspace { Workspace.of(@shelf.home, @shelf.catalog) }

fn Sources.away_or_misplaced(self) -> List<Card> { @away + @shelf.mixups.map(mixup => mixup.holds) }

fn Sources.available(self) -> List<Bool> {
  claim result == @at_hand()

  var available = copy @shelf.on_card
  if @ends is not none {
    ends = lattice.end_blocks(@shelf.catalog.knots())
    for at, block in ends {
      invariant every other in 0..available.size {
        available[other] == (@shelf.on_card[other] or ends[..at].has(other))
      }

      available[block] = true
    }
  }

  for block, _ in @earlier_ends { available[block] = true }

  available
}

fn Sources.follow(
  edit self,
  made: Plan,
  wanted: [Block],
  edit progress: Progress,
  deliver: fn(Block, [u8]?) fails io.Error,
) {
  proved require made.gives_all_but_the_lost(wanted), peel.has_pairs(made.origins)

  // A block is given up on just if the plan calls it lost.
  claim before Progress.pass_on(_, block, bytes, _) { (bytes is none) == made.lost.has(block) }
  claim progress.gaps == old progress.gaps or not made.lost.is_empty()

  // A rebuilt block is kept before it's used, and each block goes on with its own bytes.
  claim before Holding.use(_, used) { Holding.keep(block: used) returned _ }
  claim before Holding.keep(_, block, bytes) {
    last Sources.bytes_for(step: step) returned found and step.block() == block and found == bytes
  }

  claim before Progress.pass_on(_, block, bytes, _) {
    bytes is none
      or (last Sources.bytes_for(step: step) returned found
        and step.block() == block
        and bytes == found)
  }

  origins = made.origins
  steps = plan.schedule(origins, wanted)
  var use_counts = Map<Block, Int>()
  for step in steps {
    for block in step.inputs(origins) {
      if origins[block] is :rebuilt(_) { use_counts.increment(block) }
    }
  }

  var held = Holding.new(@workspace(), @shelf.catalog.block_size, @memory, use_counts)
  for at, step in steps {
    invariant every done: Block {
      if steps[..at].has(:rebuild(done)) { Holding.keep(block: done) returned _ }
    }

    if step is :deliver(block) and origins[block] is :missing {
      progress.pass_on(block, none, deliver)
      continue
    }

    bytes = @bytes_for(step, origins, edit held)
    match step {
      :rebuild(block) => held.keep(block, bytes)
      :deliver(block) => progress.pass_on(block, bytes, deliver)
    }
  }
}

fn Progress.pass_on(
  edit self,
  block: Block,
  bytes: [u8]?,
  deliver: fn(Block, [u8]?) fails io.Error,
) {
  deliver(block, bytes)
  @delivered += 1
  if bytes is none { @gaps.push(block) }
}

fn Sources.bytes_for(edit self, step: Step, origins: [Origin], edit held: Holding) -> List<u8> {
  proved require peel.has_pairs(origins)

  // If its inputs come back as they were woven, so does the step's block.
  claim every braid: List<List<u8>> {
    if succeeds
        and braid.size == origins.size
        and weave.is_braid(braid, old @shelf.catalog.block_size)
        and inputs_match(braid) {
      braid.get(step.block()) == result
    }
  }

  inputs = step.inputs(origins)
  var sum = @input(inputs[0], origins, edit held)
  if inputs.get(1) is some(other) { weave.xor_into(edit sum, @input(other, origins, edit held)) }
  sum
}

fn Sources.input(edit self, block: Block, origins: [Origin], edit held: Holding) -> List<u8> {
  if origins[block] is :stored { @read(block) } else { held.use(block) }
}

spec fn inputs_match(braid: [List<u8>]) -> Bool {
  every Sources.input(_, block, _, _) returned bytes { braid.get(block) == bytes }
}

fn Sources.read(edit self, block: Block) -> List<u8> {
  is_end =
    lattice.is_parity(block) and lattice.knot_of(lattice.next(block)) >= @shelf.catalog.knots()
  if is_end and @ends is some(ends) { return ends.strands[weave.strand_of(block)] }
  if @earlier_ends.get(block) is some(bytes) { return bytes }
  @shelf.read(block) else fail Damaged { block }
}

// Damage comes in patches, and each surprise costs a new plan. So the first on a card has its whole
// file read, and the second has the whole card read.
fn Sources.look_around(edit self, block: Block) {
  card = @shelf.catalog.card_of(block)
  blocks = if @suspects.has(card) {
    @shelf.catalog.blocks_on(card)
  } else {
    @shelf.catalog.batch_of(block).blocks_in(card.lane)
  }

  @suspects.add(card)
  _ = @shelf.count_damaged(blocks)
  @look_again(card)
}

// This has to follow any failure to read a card. One that has left is away, even if it was named as
// lost, since it was here a moment ago.
pub fn Sources.look_again(edit self, card: Card) {
  if @shelf.has_left(card) { @away.push(card) }
}

// Whether no chain of pairs leads to a block, even with every card that's away or in another's
// folder.
pub spec fn Sources.is_lost(self, block: Block) -> Bool {
  not plan.is_in_reach(@shelf.catalog, @at_hand(), @elsewhere(), block)
}

spec fn Sources.count_lost(self, recording: Recording) -> Int {
  @shelf.catalog.blocks_of(recording).count(block => @is_lost(block))
}

// Says of each block whether it's on a card that's here, or is a chain end that's been kept.
spec fn Sources.at_hand(self) -> [Bool] {
  range_list(0, @shelf.on_card.size).map(
    block => @shelf.on_card[block]
      or @earlier_ends.has(block)
      or (@ends is not none and lattice.is_end(block, @shelf.catalog.knots()))
  )
}

spec fn Sources.elsewhere(self) -> [Card] { @away + @shelf.mixups.map(mixup => mixup.holds) }

// Whether every block is sound, here or away, unless it's on one of these cards.
pub spec fn Sources.lacks_only(self, lost: [Card]) -> Bool {
  every block, is_here in @shelf.on_card {
    is_here or plan.is_on_any(@shelf.catalog, @away + lost, block)
  }
}

// Whether any block that was wanted has turned out to be lost, in that sense.
pub spec fn has_found_a_loss() -> Bool {
  any Sources.plan_for(_, _) returned made { not made.lost.is_empty() }
}

// Nothing is lost while all but five cards are sound, whether they're here or away. If the chain
// ends are gone too, it's all but three.
pub proof fn any_five_cards_can_be_lost(sources: Sources, lost: [Card]) {
  require lost.size <= if sources.ends is none { 3 } else { 5 }
  require sources.lacks_only(lost)

  claim every block in 0..sources.shelf.on_card.size { not sources.is_lost(block) }

  margin.all_is_in_reach(sources.shelf.catalog, sources.at_hand(), sources.elsewhere(), lost)
}
