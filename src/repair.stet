// Makes new cards in place of those that are lost or damaged. It never writes to an old one.
import io
import ./catalog { Card, Catalog, Saved }
import ./copies { CardCopy }
import ./home { Refused }
import ./in_use { InUse }
import ./lattice { Block }
import ./rebuild { Sources }
import ./repair/drafting
import ./repair/installing
import ./repair/stale_places
import ./shelf { Shelf, WrongCards }
import ./workspace { Workspace }

// `rebuilt` has the number of blocks that are lost, whose places on the new card are left as gaps.
pub type Outcome = sound | rebuilt(gaps: Size) | beyond_repair

// Calls `report` as each card is finished. If cards have to be fetched, they're named before
// anything is written, unless it takes damage that's found later to make them necessary.
// Returns false if any of their blocks are lost.
pub fn repair(
  edit sources: Sources,
  cards: [Card],
  report: fn(Card, Outcome) fails io.Error,
) -> Bool {
  claim if succeeds { result or rebuild.has_found_a_loss() }

  // It reads all of a card before it judges it.
  claim before repair_card(_, card, _) {
    any Shelf.count_damaged(_, blocks) returned _ {
      every block: Block {
        blocks.has(block) == (old sources).shelf.catalog.puts_on(card, block)
      }
    }
  }

  // It rebuilds no card but those that it's given.
  claim before replace_card(_, card, _) { cards.has(card) }

  // It leaves alone a folder that holds the wrong card.
  claim never uses files except [files.read, shelf.sync, replace_card, report, stale_places.forget]
  claim before replace_card(_, card, _) {
    every mixup in (old sources).shelf.mixups { mixup.place != card }
  }

  mixups = sources.shelf.mixups.filter(mixup => cards.has(mixup.place))
  if not mixups.is_empty() {
    fail WrongCards { notices: mixups.map(mixup => mixup.notice()) }
  }

  refuse_other_recordings(sources.shelf, cards)
  var in_use = InUse.new()
  for card in cards { in_use.admit(sources.shelf.home, card) }

  collection = copy sources.shelf.catalog
  for at, card in cards {
    invariant every done in cards[..at] {
      any Shelf.count_damaged(_, blocks) returned _ {
        every block: Block { blocks.has(block) == collection.puts_on(done, block) }
      }
    }

    if sources.shelf.count_damaged(collection.blocks_on(card)) > 0 { sources.look_again(card) }
  }

  missing = cards.flat_map(card => missing_from(sources, card))
  plan = sources.plan_for(missing)
  if not plan.fetch.is_empty() { fail sources.ask_for(plan.fetch) }

  lost = Set.of(plan.lost)
  var is_whole = true
  for card in cards {
    outcome = repair_card(edit sources, card, lost)
    if outcome is not :sound | :rebuilt(0) { is_whole = false }
    report(card, outcome)

    // This comes last, so that a stopped repair of a whole place still names the card if it's
    // rerun.
    if outcome is :rebuilt(_) { stale_places.forget(edit sources, card) }
  }

  is_whole
}

// A new card gets only the blocks that the catalog lists, so this fails if the copy on a card shows
// that there may be others.
fn refuse_other_recordings(here: Shelf, named: [Card]) {
  for card in here.catalog.cards() {
    is_here = here.at_hand.has(card)
    if not is_here and not named.has(card) { continue }
    match copies.read(shelf.folder(here.home, card), :clue).standing(here.catalog) {
      :absent | :unreadable | :older | :same => {}
      :newer => fail home.out_of_date(card)
      // Such a card can still be read from, though not replaced.
      :parted => if named.has(card) { fail home.out_of_date(card) }
      // Beside this collection's own files, it's just a spoiled copy.
      :foreign => if not is_here { fail Refused { message: home.other_collection_notice(card) } }
    }
  }
}

fn repair_card(edit sources: Sources, card: Card, lost: Set<Block>) -> Outcome {
  claim if succeeds and result is not :sound | :rebuilt(0) {
    not lost.is_empty() or rebuild.has_found_a_loss()
  }

  // A card is called sound only if none of its blocks is crossed off, and its copy is sound.
  claim if succeeds and result is :sound {
    shelf.has_sound_copy(sources.shelf.home, card, sources.shelf.catalog)
      and every block in 0..sources.shelf.on_card.size {
        if sources.shelf.catalog.puts_on(card, block) { sources.shelf.on_card[block] }
      }
  }

  absent = missing_from(sources, card)
  is_here = sources.shelf.at_hand.has(card)
  place = shelf.folder(sources.shelf.home, card)
  its_copy = if is_here { copies.read(place, :verdict) } else { CardCopy.absent }
  flaws = match its_copy.standing(sources.shelf.catalog) {
    :absent | :older | :same => absent.size
    :unreadable | :foreign => absent.size + 1
    // The disk may have failed to read this copy when the repair began.
    :newer | :parted => fail home.out_of_date(card)
  }

  if flaws == 0 and is_here {
    shelf.sync(sources.shelf.home)
    :sound
  } else if flaws > 0 and absent.count(block => lost.has(block)) == flaws {
    :beyond_repair
  } else {
    replace_card(edit sources, card, flaws)
  }
}

fn missing_from(sources: Sources, card: Card) -> List<Block> {
  sources.shelf.catalog.blocks_on(card).filter(block => not sources.shelf.on_card[block])
}

// `flaws` counts the old card's missing blocks, and its copy of the catalog if that's spoiled.
fn replace_card(edit sources: Sources, card: Card, flaws: Size) -> Outcome {
  claim before installing.put_in_place(_, from, placed) {
    placed == card and drafting.write(_, card, from, _) returned some(_)
  }

  // A blank folder is filled and never replaced, and any other is never filled.
  claim before installing.put_in_place(_, _, _) { last shelf.is_blank(_, card) returned false }
  claim before installing.fill_blank(_, from, placed) {
    placed == card
      and drafting.write(_, card, from, _) returned some(_)
      and last shelf.is_blank(_, card) returned true
  }

  sources.workspace().discard(:draft)
  built = if shelf.is_blank(sources.shelf.home, card) {
    build_on_blank_card(edit sources, card, flaws)
  } else {
    build_at_home(edit sources, card, flaws)
  }

  gaps = built else return :beyond_repair
  sources.add_new_card(card, gaps)
  :rebuilt(gaps.size)
}

// A blank card may be another disk, so its draft is made on it. If that's taken out, the draft goes
// with it, and so nothing can be written to the next card that's plugged in there.
fn build_on_blank_card(edit sources: Sources, card: Card, flaws: Size) -> List<Block>? {
  work = Workspace.of(shelf.folder(sources.shelf.home, card), sources.shelf.catalog)
  work.discard(:draft)
  work.discard(:ready(card))
  draft = work.path(:draft)
  gaps = try drafting.with_folder(work, () => {
    installing.refuse_changed_folder(sources.shelf, card, was_blank: true)
    written = try drafting.write(edit sources, card, draft, flaws)
    installing.refuse_changed_folder(sources.shelf, card, was_blank: true)
    written
  })

  installing.fill_blank(work, draft, card)
  gaps
}

// Makes the draft in the collection's folder, and then puts it in the place of any old card.
fn build_at_home(edit sources: Sources, card: Card, flaws: Size) -> List<Block>? {
  installing.refuse_another_disk(sources.shelf.home, card)
  work = sources.workspace()
  draft = work.path(:draft)
  gaps = try drafting.with_folder(work, () => {
    written = try drafting.write(edit sources, card, draft, flaws)
    installing.refuse_changed_folder(sources.shelf, card, was_blank: false)
    written
  })

  installing.put_in_place(work, draft, card)
  gaps
}
