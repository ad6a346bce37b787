// Takes away the place of a card that has been rebuilt, since the new one isn't where the old was.
import io
import ../catalog { Card, Saved }
import ../catalog_file
import ../copies
import ../rebuild { Sources }
import ../shelf

pub fn forget(edit sources: Sources, card: Card) {
  // It writes to no card.
  claim never uses files except [catalog_file.save]
  claim before catalog_file.save(to, _) { to == (old sources).shelf.home }

  if sources.places.of(card) is none { return }
  sources.places = sources.places.after_rebuilding(card, Clock.now())
  saved = Saved { catalog: sources.shelf.catalog, ends: sources.ends, places: sources.places }
  catalog_file.save(sources.shelf.home, saved)
}

// A repair may have been stopped before it took away a new card's place. That card's own copy
// of the catalog then shows it.
pub fn finish_interrupted(home: Path, edit saved: Saved, cards: [Card]) {
  proved require saved.catalog.is_in_order()

  claim saved.catalog == old saved.catalog

  if saved.places.is_unused() { return }
  io.sync(home)  // Or it may have saved the catalog, and been killed before it could do this.
  for card in cards {
    if saved.places.of(card) is none { continue }
    its_copy = copies.read(shelf.folder_of(home, card), :clue)
    if its_copy is :readable(on_card)
        and its_copy.standing(saved.catalog) is :older | :same
        and on_card.places.of(card) is none
        and on_card.places.is_later(saved.places, card) {
      saved.places = saved.places.after_rebuilding(card, Clock.now())
      catalog_file.save(home, saved)
    }
  }
}
