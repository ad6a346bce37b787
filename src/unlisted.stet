// The cards that are here, but that the catalog doesn't list. If that's from a backup, their copies
// may be the only sign that it's out of date.
import ./catalog { Card, Catalog }
import ./copies { Standing }
import ./refusals
import ./shelf

// Fails if one has a newer copy than the collection's catalog. If one of the `listed` cards has
// too, that's named instead, since it comes first in `check`.
pub fn refuse_newer(folder: Path, collection: Catalog, listed: [Card]) {
  // It turns to no other card of the catalog's.
  claim before shelf.folder(_, card) { listed.has(card) or not collection.cards().has(card) }

  for card in cards_in(folder, collection) {
    if not has_newer_copy(folder, collection, card) { continue }
    earlier = listed.filter(other => has_newer_copy(folder, collection, other))
    fail refusals.out_of_date(earlier.first() else card)
  }
}

// Returns those whose copies are newer than the catalog, or have parted ways with it.
pub fn with_other_recordings(folder: Path, collection: Catalog) -> List<Card> {
  cards_in(folder, collection)
    .filter(card => standing_of(folder, collection, card) is :newer | :parted)
}

fn has_newer_copy(folder: Path, collection: Catalog, card: Card) -> Bool {
  standing_of(folder, collection, card) is :newer
}

// They're sorted by number, and then by letter.
fn cards_in(folder: Path, collection: Catalog) -> List<Card> {
  listed = collection.cards()
  here = shelf.folder_names(folder).filter_map(name => Card.from_name(name))
  here.filter(card => not listed.has(card)).sorted_by(card => (card.number, card.lane))
}

fn standing_of(folder: Path, collection: Catalog, card: Card) -> Standing {
  copies.read(shelf.folder(folder, card), :unlisted).standing(collection)
}
