// Reads every card that's here, and says what it finds. It takes no lock, so the collection may
// grow meanwhile.
import io
import ./catalog { Card, Catalog }
import ./catalog_file
import ./copies { CardCopy }
import ./lattice { Block }
import ./shelf { Mixup, Shelf }
import ./unlisted

pub type Finding =
  | sound
  | damaged(blocks: Size, out_of: Size)
  | spoiled_copy
  | other_recordings  // Its copy of the catalog has some that the collection's doesn't.
  | left              // It was taken out while it was being read.
  | wrong_card(Mixup)
  | blank  // In these last three, the folder has none of its card's files.
  | other_collection
  | unknown

pub table is_problem(finding: Finding) -> Bool {
  :sound or :left or :blank                            => false
  :damaged(_, _) or :spoiled_copy or :other_recordings => true
  :wrong_card(_) or :other_collection or :unknown      => true
}

// Reports on the listed cards in order, and then on the unlisted ones.
pub fn check(home: Path, report: fn(Card, Finding)) {
  var cards = shelf.survey(home, catalog_file.load(home).catalog)
  listed = cards.catalog.cards()
  check_listed(edit cards, listed, report)

  var ahead = unlisted.with_other_recordings(home, cards.catalog)
  while not ahead.is_empty() and catch_up(edit cards) {
    ahead = unlisted.with_other_recordings(home, cards.catalog)
  }

  newly_listed = cards.catalog.cards().filter(card => not listed.has(card))
  check_listed(edit cards, newly_listed, report)
  for card in ahead { report(card, :other_recordings) }
}

// Surveys the cards again if the collection's catalog has grown since the last time, and returns
// whether it did. With a copy to cover, it does so only if the catalog now has all that's in that.
//
// An add saves the catalog before any copy, so by now that has all that a copy of its making has.
fn catch_up(edit cards: Shelf, to_cover: CardCopy = :absent) -> Bool {
  claim if succeeds and result { to_cover.is_sound(cards.catalog) }
  claim cards.home == old cards.home

  latest = catalog_file.load(cards.home).catalog
  if not latest.is_newer_than(cards.catalog) { return false }
  if to_cover.standing(latest) is not :absent | :older | :same { return false }
  cards = shelf.survey(cards.home, latest)
  true
}

fn check_listed(edit cards: Shelf, listed: [Card], report: fn(Card, Finding)) {
  for card in listed {
    if cards.mixup_at(card) is some(mixup) {
      report(card, :wrong_card(mixup))
    } else if cards.at_hand.has(card) {
      report(card, examine(edit cards, card))
    } else if find_occupant(cards, card) is some(occupant) {
      report(card, occupant)
    }
  }
}

// Reads the whole of a card that's at hand.
fn examine(edit cards: Shelf, card: Card) -> Finding {
  // A card that's called sound has no spoiled block or copy, and no recording that the catalog
  // lacks.
  claim if succeeds and result is :sound {
    copies.was_found_sound(cards.home, card, cards.catalog) and has_read_all(cards.catalog, card)
  }

  if find_damage(edit cards, card) is some(finding) { return finding }
  its_copy = copies.read(shelf.folder_of(cards.home, card), :verdict)
  match its_copy.standing(cards.catalog) {
    :absent | :older | :same => :sound
    :unreadable | :foreign => if cards.has_left(card) { :left } else { :spoiled_copy }
    :newer | :parted => if catch_up(edit cards, its_copy) {
      if cards.at_hand.has(card) { find_damage(edit cards, card) else :sound } else { :left }
    } else if cards.has_left(card) {
      :left
    } else {
      :other_recordings
    }
  }
}

fn find_damage(edit cards: Shelf, card: Card) -> Finding? {
  claim if succeeds {
    if result is none { has_read_all(cards.catalog, card) } else { result is not some(:sound) }
  }

  blocks = cards.catalog.blocks_on(card)
  damaged = cards.count_damaged(blocks)
  if damaged == 0 { return none }
  if cards.has_left(card) { :left } else { :damaged(damaged, blocks.size) }
}

// Says what's in the folder of a card that isn't at hand. Returns none if the folder doesn't exist,
// or has one of the card's files by now.
fn find_occupant(cards: Shelf, card: Card) -> Finding? {
  if shelf.is_blank(cards.home, card) { return :blank }
  card_folder = shelf.folder_of(cards.home, card)
  if io.stat(card_folder) is none { return none }
  files = shelf.block_files(cards.home, cards.catalog, card)
  if shelf.has_own_file(cards.catalog, card, files) { return none }

  standing = copies.read(card_folder, :clue).standing(cards.catalog)
  if standing is :foreign { :other_collection } else { :unknown }
}

spec fn has_read_all(collection: Catalog, card: Card) -> Bool {
  every block: Block {
    if collection.puts_on(card, block) { shelf.has_read_back(block) }
  }
}
