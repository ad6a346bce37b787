// Makes new cards in place of those that are lost or damaged. It never writes to an old one.
import io
import ./block_file
import ./catalog { Card, Catalog, Saved }
import ./copies { CardCopy }
import ./home { Refused }
import ./in_use { InUse }
import ./lattice { Block }
import ./rebuild { Sources }
import ./repair/installing
import ./shelf { Shelf, WrongCards }
import ./workspace { Workspace }
import ./repair/stale_places

// `rebuilt` has the number of blocks that are lost, whose places on the new card are left as gaps.
pub type Outcome = sound | rebuilt(gaps: Size) | beyond_repair

// Calls `report` as each card is finished. If cards have to be fetched, they're named before
// anything is written, unless it takes damage that's found later to make them necessary.
// Returns false if any of their blocks are lost.
pub fn repair(
  edit sources: Sources,
  cards: [Card],
  report: fn(Card, Outcome) fails io.Error,
) -> Bool {
  claim if succeeds { result or rebuild.has_found_a_loss() }

  // It reads all of a card before it judges it.
  claim before repair_card(_, card, _) {
    any Shelf.count_damaged(_, blocks) returned _ {
      every block: Block {
        blocks.has(block) == (old sources).shelf.catalog.puts_on(card, block)
      }
    }
  }

  // It rebuilds no card but those that it's given.
  claim before replace_card(_, card, _) { cards.has(card) }

  // It leaves alone a folder that holds the wrong card.
  claim never uses files except [files.read, shelf.sync, replace_card, report, stale_places.forget]
  claim before replace_card(_, card, _) {
    every mixup in (old sources).shelf.mixups { mixup.place != card }
  }

  mixups = sources.shelf.mixups.filter(mixup => cards.has(mixup.place))
  if not mixups.is_empty() {
    fail WrongCards { notices: mixups.map(mixup => mixup.notice()) }
  }

  refuse_other_recordings(sources.shelf, cards)
  var in_use = InUse.new()
  for card in cards { in_use.admit(sources.shelf.home, card) }

  collection = copy sources.shelf.catalog
  for at, card in cards {
    invariant every done in cards[..at] {
      any Shelf.count_damaged(_, blocks) returned _ {
        every block: Block { blocks.has(block) == collection.puts_on(done, block) }
      }
    }

    if sources.shelf.count_damaged(collection.blocks_on(card)) > 0 { sources.look_again(card) }
  }

  missing = cards.flat_map(card => missing_from(sources, card))
  plan = sources.plan_for(missing)
  if not plan.fetch.is_empty() { fail sources.ask_for(plan.fetch) }

  lost = Set.of(plan.lost)
  var is_whole = true
  for card in cards {
    outcome = repair_card(edit sources, card, lost)
    if outcome is not :sound | :rebuilt(0) { is_whole = false }
    report(card, outcome)

    // This comes last, so that a stopped repair of a whole place still names the card if it's
    // rerun.
    if outcome is :rebuilt(_) { stale_places.forget(edit sources, card) }
  }

  is_whole
}

// A new card gets only the blocks that the catalog lists, so this fails if the copy on a card shows
// that there may be others.
fn refuse_other_recordings(here: Shelf, named: [Card]) {
  for card in here.catalog.cards() {
    is_here = here.at_hand.has(card)
    if not is_here and not named.has(card) { continue }
    match copies.read(shelf.folder(here.home, card), :clue).standing(here.catalog) {
      :absent | :unreadable | :older | :same => {}
      :newer => fail home.out_of_date(card)
      // Such a card can still be read from, though not replaced.
      :parted => if named.has(card) { fail home.out_of_date(card) }
      // Beside this collection's own files, it's just a spoiled copy.
      :foreign => if not is_here { fail Refused { message: home.other_collection_notice(card) } }
    }
  }
}

fn repair_card(edit sources: Sources, card: Card, lost: Set<Block>) -> Outcome {
  claim if succeeds and result is not :sound | :rebuilt(0) {
    not lost.is_empty() or rebuild.has_found_a_loss()
  }

  // A card is called sound only if none of its blocks is crossed off, and its copy is sound.
  claim if succeeds and result is :sound {
    shelf.has_sound_copy(sources.shelf.home, card, sources.shelf.catalog)
      and every block in 0..sources.shelf.on_card.size {
        if sources.shelf.catalog.puts_on(card, block) { sources.shelf.on_card[block] }
      }
  }

  absent = missing_from(sources, card)
  is_here = sources.shelf.at_hand.has(card)
  place = shelf.folder(sources.shelf.home, card)
  its_copy = if is_here { copies.read(place, :verdict) } else { CardCopy.absent }
  flaws = match its_copy.standing(sources.shelf.catalog) {
    :absent | :older | :same => absent.size
    :unreadable | :foreign => absent.size + 1
    // The disk may have failed to read this copy when the repair began.
    :newer | :parted => fail home.out_of_date(card)
  }

  if flaws == 0 and is_here {
    shelf.sync(sources.shelf.home)
    :sound
  } else if flaws > 0 and absent.count(block => lost.has(block)) == flaws {
    :beyond_repair
  } else {
    replace_card(edit sources, card, flaws)
  }
}

fn missing_from(sources: Sources, card: Card) -> List<Block> {
  sources.shelf.catalog.blocks_on(card).filter(block => not sources.shelf.on_card[block])
}

// The new card is written to one side, so that a half-made one is never taken for the real one.
// `flaws` counts the old one's missing blocks, and its copy of the catalog if that's spoiled.
fn replace_card(edit sources: Sources, card: Card, flaws: Size) -> Outcome {
  claim before installing.put_in_place(_, from, placed) {
    placed == card and write_draft(_, card, from, _, _) returned some(_)
  }

  // A blank folder is filled and never replaced, and any other is never filled.
  claim before installing.put_in_place(_, _, _) { last shelf.is_blank(_, card) returned false }
  claim before installing.fill_blank(_, from, placed) {
    placed == card
      and write_draft(_, card, from, _, _) returned some(_)
      and last shelf.is_blank(_, card) returned true
  }

  sources.workspace().discard(:draft)

  // A blank card may be another disk, so its draft is made on it. If that's taken out, the draft
  // goes with it, and so nothing can be written to the next card that's plugged in there.
  is_blank = shelf.is_blank(sources.shelf.home, card)
  work = if is_blank {
    Workspace.of(shelf.folder(sources.shelf.home, card), sources.shelf.catalog)
  } else {
    sources.workspace()
  }

  if is_blank {
    work.discard(:draft)
    work.discard(:ready(card))
  } else {
    installing.refuse_another_disk(work.folder, card)
  }

  draft = work.path(:draft)
  written = write_draft(edit sources, card, draft, flaws, is_blank) catch e {
    work.discard(:draft)
    fail e
  }

  gaps = written else {
    work.discard(:draft)
    return :beyond_repair
  }

  if is_blank {
    installing.fill_blank(work, draft, card)
  } else {
    installing.put_in_place(work, draft, card)
  }

  sources.add_new_card(card, gaps)
  :rebuilt(gaps.size)
}

// Returns the new card's gaps, or none if it's no better than the old one.
fn write_draft(
  edit sources: Sources,
  card: Card,
  draft: Path,
  flaws: Size,
  is_blank: Bool,
) -> List<Block>? {
  claim if succeeds and result is not none {
    write_blocks(_, card, draft) returned _ and last shelf.is_blank(_, card) returned is_blank
  }

  io.make_folders(draft)
  if is_blank {
    installing.refuse_changed_folder(sources.shelf, card, is_blank)
  }

  first_gaps = write_blocks(edit sources, card, draft)
  gaps = fill_gaps(sources, card, draft, first_gaps)

  // Damage on other cards, which is only found as they're read, may have left nothing to gain.
  if not gaps.is_empty() and gaps.size >= flaws { return none }
  places = sources.places.after_rebuilding(card, Clock.now())
  home.save(draft, Saved { catalog: sources.shelf.catalog, ends: none, places })
  io.sync_tree(draft)

  // That took a while, and another card may have been plugged in meanwhile.
  installing.refuse_changed_folder(sources.shelf, card, is_blank)
  gaps
}

// If a card failed while the draft was being written, that may have the only copies of some blocks,
// and they may unlock others. Returns the gaps that are left.
fn fill_gaps(sources: Sources, card: Card, draft: Path, take gaps: List<Block>) -> List<Block> {
  // So leaving out the cards that are away never makes a whole card count as a loss.
  claim if succeeds and (old gaps).is_empty() { result.is_empty() }

  while not gaps.is_empty() {
    var here = sources.with_draft(card, gaps, draft)
    if here.plan_for(gaps).lost.size == gaps.size { break }
    left = write_blocks(edit here, card, draft)
    if left.size >= gaps.size { return left }
    gaps = left
  }

  gaps
}

// Returns the blocks that were left as gaps.
fn write_blocks(edit sources: Sources, card: Card, folder: Path) -> List<Block> {
  // A new card is given only the blocks that belong on it.
  claim before block_file.Draft.append(_, _, block, _) {
    (old sources).shelf.catalog.puts_on(card, block)
  }

  collection = copy sources.shelf.catalog
  var file = block_file.Draft.new(card.lane)
  for batch in collection.batches_on(card) {
    if batch.blocks_in(card.lane).is_empty() {
      io.save("{folder}/{block_file.name(batch)}", [], durable: false)
    }
  }

  sources.each_block(
    collection.blocks_on(card),
    _ => {},
    (block, found) => {
      batch = collection.batch_of(block)
      if found is some(bytes) {
        file.append(batch, block, bytes)
      } else {
        file.append_gap(batch, block, collection.block_size)
      }

      if file.bytes.size == block_file.size_of(batch, card.lane, collection.block_size) {
        io.save("{folder}/{block_file.name(batch)}", file.bytes, durable: false)
        file.clear()
      }
    },
  )
}
