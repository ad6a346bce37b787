// Decides whether a repair may go ahead, and what each card needs. It changes nothing.
import ../catalog { Card }
import ../copies { CardCopy }
import ../in_use { InUse }
import ../lattice { Block }
import ../refusals { Refused }
import ../shelf { Shelf }

// `flaws` counts a card's missing blocks, and its copy of the catalog if that's spoiled.
pub type Judgment = sound | beyond_repair | mendable(flaws: Size)

// Fails if the cards that are here show that the `named` ones mustn't be replaced.
pub fn refuse_if_unsafe(here: Shelf, named: [Card]) {
  claim if succeeds {
    every mixup in here.mixups { not named.has(mixup.place) }
  }

  mixups = here.mixups.filter(mixup => named.has(mixup.place))
  if not mixups.is_empty() { fail Refused { lines: mixups.map(mixup => mixup.notice()) } }

  refuse_other_recordings(here, named)
  var in_use = InUse.new()
  for card in named { in_use.admit(here.home, card) }
}

// A new card gets only the blocks that the catalog lists, so this fails if the copy on a card shows
// that there may be others.
fn refuse_other_recordings(here: Shelf, named: [Card]) {
  for card in here.catalog.cards() {
    is_here = here.at_hand.has(card)
    if not is_here and not named.has(card) { continue }
    match copies.read(shelf.folder_of(here.home, card), :clue).standing(here.catalog) {
      :absent | :unreadable | :older | :same => {}
      :newer => fail refusals.out_of_date(card)
      // Such a card can still be read from, though not replaced.
      :parted => if named.has(card) { fail refusals.out_of_date(card) }
      // Beside this collection's own files, it's just a spoiled copy.
      :foreign => if not is_here { fail Refused(refusals.other_collection_notice(card)) }
    }
  }
}

// The card's blocks have to have been read, so that any damaged ones are crossed off.
pub fn judge(here: Shelf, card: Card, lost: Set<Block>) -> Judgment {
  claim if succeeds and result is :beyond_repair { not lost.is_empty() }
  claim if succeeds and result is :sound { is_sound(here, card) }

  absent = missing_from(here, card)
  is_here = here.at_hand.has(card)
  card_folder = shelf.folder_of(here.home, card)
  its_copy = if is_here { copies.read(card_folder, :verdict) } else { CardCopy.absent }
  flaws = match its_copy.standing(here.catalog) {
    :absent | :older | :same => absent.size
    :unreadable | :foreign => absent.size + 1
    // The disk may have failed to read this copy when the repair began.
    :newer | :parted => fail refusals.out_of_date(card)
  }

  if flaws == 0 and is_here {
    :sound
  } else if flaws > 0 and absent.count(block => lost.has(block)) == flaws {
    :beyond_repair
  } else {
    :mendable(flaws)
  }
}

pub fn missing_from(here: Shelf, card: Card) -> List<Block> {
  here.catalog.blocks_on(card).filter(block => not here.on_card[block])
}

// Whether none of a card's blocks is crossed off, and its copy was found to be sound.
pub spec fn is_sound(here: Shelf, card: Card) -> Bool {
  copies.was_found_sound(here.home, card, here.catalog) and every block in 0..here.on_card.size {
    if here.catalog.puts_on(card, block) { here.on_card[block] }
  }
}
