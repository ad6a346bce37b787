// Makes new cards in place of those that are lost or damaged. It never writes to an old one.
// This has the steps in order, and repair/ has the work of each.
import ./catalog { Card, Recording, Saved }
import ./lattice { Block }
import ./rebuild { Sources, Unavailable }
import ./repair/drafting
import ./repair/installing
import ./repair/judging
import ./repair/stale_places
import ./shelf { Shelf }
import ./unlisted
import ./workspace { Workspace }

// `rebuilt` has the number of blocks that are lost, whose places on the new card are left as gaps.
pub type Outcome = sound | rebuilt(gaps: Size) | beyond_repair

// What the user should hear about. A card is `unlinked` if a folder has replaced its link.
pub type Event = finished(Card, Outcome) | unlinked(Card) | hurt(Recording, lost_blocks: Size)

// Repairs the cards that are named as lost, and calls `report` as each is finished. Returns false
// if any of their blocks can't be rebuilt. The caller holds the collection's lock.
pub fn repair(
  home: Path,
  take saved: Saved,
  unavailable: Unavailable,
  memory: Size,
  report: fn(Event),
) -> Bool {
  proved require saved.catalog.is_in_order()

  claim if succeeds { result or rebuild.has_found_a_loss() }

  // It rebuilds no card but those that are named as lost.
  claim before replace_card(_, card, _) { unavailable.lost.has(card) }

  // It leaves alone a folder that holds the wrong card.
  claim never uses files except [
    files.read,
    shelf.sync,
    replace_card,
    installing.finish_interrupted,
    installing.tell_if_unlinked,
    stale_places.finish_interrupted,
    stale_places.forget,
  ]
  claim before replace_card(_, card, _) {
    any rebuild.gather(_, _, _, _) returned gathered {
      every mixup in gathered.shelf.mixups { mixup.place != card }
    }
  }

  cards = unavailable.lost

  // An out-of-date catalog is refused in two steps. Finishing a stopped repair has no effect on the
  // unlisted cards, so they're looked at before anything changes. But it may bring back a listed
  // card, or its copy of the catalog, so those are only surveyed and judged afterward.
  unlisted.refuse_newer(home, saved.catalog, saved.catalog.cards())
  installing.finish_interrupted(home, saved.catalog, cards)
  stale_places.finish_interrupted(home, edit saved, cards)
  var sources = rebuild.gather(home, saved, unavailable, memory)
  judging.refuse_if_unsafe(sources.shelf, cards)

  if repair_cards(edit sources, cards, report) { return true }
  for (recording, count) in sources.losses() { report(:hurt(recording, count)) }
  false
}

// If cards have to be fetched, they're named before anything is written, unless it takes damage
// that's found later to make them necessary.
fn repair_cards(edit sources: Sources, cards: [Card], report: fn(Event)) -> Bool {
  claim if succeeds { result or rebuild.has_found_a_loss() }

  // It reads all of a card before it judges it.
  claim before repair_card(_, card, _) {
    any Shelf.count_damaged(_, blocks) returned _ {
      every block: Block {
        blocks.has(block) == (old sources).shelf.catalog.puts_on(card, block)
      }
    }
  }

  collection = copy sources.shelf.catalog
  for at, card in cards {
    invariant every done in cards[..at] {
      any Shelf.count_damaged(_, blocks) returned _ {
        every block: Block { blocks.has(block) == collection.puts_on(done, block) }
      }
    }

    if sources.shelf.count_damaged(collection.blocks_on(card)) > 0 { sources.look_again(card) }
  }

  missing = cards.flat_map(card => judging.missing_from(sources.shelf, card))
  plan = sources.plan_for(missing)
  if not plan.fetch.is_empty() { fail sources.ask_for(plan.fetch) }

  lost = Set.of(plan.lost)
  var is_whole = true
  for card in cards {
    outcome = repair_card(edit sources, card, lost)
    if outcome is not :sound | :rebuilt(0) { is_whole = false }
    report(:finished(card, outcome))
    installing.tell_if_unlinked(sources.workspace(), card, () => report(:unlinked(card)))

    // This comes last, so that a stopped repair of a whole place still names the card if it's
    // rerun.
    if outcome is :rebuilt(_) { stale_places.forget(edit sources, card) }
  }

  is_whole
}

fn repair_card(edit sources: Sources, card: Card, lost: Set<Block>) -> Outcome {
  claim if succeeds and result is not :sound | :rebuilt(0) {
    not lost.is_empty() or rebuild.has_found_a_loss()
  }

  claim if succeeds and result is :sound { judging.is_sound(sources.shelf, card) }

  match judging.judge(sources.shelf, card, lost) {
    :sound => {
      shelf.sync(sources.shelf.home)
      :sound
    }
    :beyond_repair => :beyond_repair
    :mendable(flaws) => replace_card(edit sources, card, flaws)
  }
}

fn replace_card(edit sources: Sources, card: Card, flaws: Size) -> Outcome {
  claim before installing.put_in_place(_, from, placed) {
    placed == card and drafting.write(_, card, from, _) returned some(_)
  }

  // A blank folder is filled and never replaced, and any other is never filled.
  claim before installing.put_in_place(_, _, _) { last shelf.is_blank(_, card) returned false }
  claim before installing.fill_blank(_, from, placed) {
    placed == card
      and drafting.write(_, card, from, _) returned some(_)
      and last shelf.is_blank(_, card) returned true
  }

  sources.workspace().discard(:draft)
  built = if shelf.is_blank(sources.shelf.home, card) {
    build_on_blank_card(edit sources, card, flaws)
  } else {
    build_at_home(edit sources, card, flaws)
  }

  gaps = built else return :beyond_repair
  sources.add_new_card(card, gaps)
  :rebuilt(gaps.size)
}

// A blank card may be another disk, so its draft is made on it. If that's taken out, the draft goes
// with it, and so nothing can be written to the next card that's plugged in there.
fn build_on_blank_card(edit sources: Sources, card: Card, flaws: Size) -> List<Block>? {
  work = Workspace.of(shelf.folder_of(sources.shelf.home, card), sources.shelf.catalog)
  work.discard(:draft)
  work.discard(:ready(card))
  draft = work.path(:draft)
  gaps = try drafting.with_folder(work, () => {
    installing.refuse_changed_folder(sources.shelf, card, was_blank: true)
    written = try drafting.write(edit sources, card, draft, flaws)
    installing.refuse_changed_folder(sources.shelf, card, was_blank: true)
    written
  })

  installing.fill_blank(work, draft, card)
  gaps
}

// Makes the draft in the collection's folder, and then puts it in the place of any old card.
fn build_at_home(edit sources: Sources, card: Card, flaws: Size) -> List<Block>? {
  installing.refuse_another_disk(sources.shelf.home, card)
  work = sources.workspace()
  draft = work.path(:draft)
  gaps = try drafting.with_folder(work, () => {
    written = try drafting.write(edit sources, card, draft, flaws)
    installing.refuse_changed_folder(sources.shelf, card, was_blank: false)
    written
  })

  installing.put_in_place(work, draft, card)
  gaps
}
