// The cards that are here, but that the catalog doesn't list. If that's from a backup, their copies
// may be the only sign that it's out of date.
import ./catalog { Card, Catalog }
import ./copies { Standing }
import ./refusals
import ./shelf

// Fails if one has a newer copy than the collection's catalog. If one of the `listed` cards has
// too, that's named instead, since it comes first in `check`.
pub fn refuse_newer(home: Path, collection: Catalog, listed: [Card]) {
  // It turns to no other card of the catalog's.
  claim before shelf.folder_of(_, card) { listed.has(card) or not collection.cards().has(card) }

  for card in cards_in(home, collection) {
    if not has_newer_copy(home, collection, card) { continue }
    earlier = listed.filter(other => has_newer_copy(home, collection, other))
    fail refusals.out_of_date(earlier.first() else card)
  }
}

// Returns those whose copies are newer than the catalog, or have parted ways with it.
pub fn with_other_recordings(home: Path, collection: Catalog) -> List<Card> {
  cards_in(home, collection).filter(card => standing_of(home, collection, card) is :newer | :parted)
}

fn has_newer_copy(home: Path, collection: Catalog, card: Card) -> Bool {
  standing_of(home, collection, card) is :newer
}

// They're sorted by number, and then by letter.
fn cards_in(home: Path, collection: Catalog) -> List<Card> {
  listed = collection.cards()
  here = shelf.folder_names(home).filter_map(name => Card.from_name(name))
  here.filter(card => not listed.has(card)).sorted_by(card => (card.number, card.lane))
}

fn standing_of(home: Path, collection: Catalog, card: Card) -> Standing {
  copies.read(shelf.folder_of(home, card), :unlisted).standing(collection)
}
