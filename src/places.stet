// Where the user keeps each card.
import bytes { Bytes }
import system
import ./catalog { Card, Catalog }

// The last change to a card's place. One that took it away is kept too, so that an older copy of
// the catalog can't bring it back. The stamp is in microseconds since 1970.
data Change { place: Text?, stamp: Int }

pub type Places { changes: Map<Card, Change> = Map() }

pub Places is Bytes { is_saved = true }

pub fn Places.new() -> Places { Places {} }

pub fn is_name(text: Str) -> Bool { not text.is_empty() and not text.has_controls() }

// Whether no place was ever recorded, or even taken away.
pub fn Places.is_unused(self) -> Bool { @changes.is_empty() }

pub fn Places.of(self, card: Card) -> Text? { @changes.get(card)?.place }

// Returns the places that have cards, sorted by the bytes that were typed.
pub fn Places.names(self) -> List<Text> {
  claim every card: Card {
    if @of(card) is some(place) { result.has(place) }
  }

  names = Set.of(@changes.filter_map((_, change) => change.place))
  names.keys().sorted_by(name => system.raw_name_bytes(name))
}

pub fn Places.cards_at(self, collection: Catalog, place: Str) -> List<Card> {
  claim every card: Card {
    result.has(card) == (collection.cards().has(card) and @of(card) == place)
  }

  collection.cards().filter(card => @of(card) == place)
}

// The change counts as later than the card's last one, even if the clock has been set back.
pub fn Places.record(edit self, card: Card, place: Str?, now: Moment) {
  claim @of(card) == place and @is_later(old self, card)
  claim every other: Card { other == card or @of(other) == (old self).of(other) }

  stamp = if @changes.get(card) is some(last) {
    max(now.micros(), last.stamp + 1)
  } else {
    now.micros()
  }

  @changes[card] = Change { place, stamp }
}

// Returns the places as they are once a card has been rebuilt. The new one isn't where the old was.
pub fn Places.after_rebuilding(self, card: Card, now: Moment) -> Places {
  claim result.of(card) is none
  claim every other: Card { other == card or result.of(other) == @of(other) }

  var after = copy self
  if @of(card) is not none { after.record(card, none, now) }
  after
}

// Takes each change that's later than the one that this has for its card. A catalog from a backup
// can have some later ones and lack others, so neither side is taken whole.
pub fn Places.catch_up(edit self, other: Places) {
  claim every card: Card {
    @of(card) == if other.is_later(old self, card) { other.of(card) } else { (old self).of(card) }
  }

  for card, change in other.changes {
    invariant every each: Card {
      @changes.get(each)
        == if not _rest.has(each) and other.is_later(old self, each) {
          other.changes.get(each)
        } else {
          (old @changes).get(each)
        }
    }

    if other.is_later(self, card) { @changes[card] = change }
  }
}

pub fn Places.is_later(self, other: Places, card: Card) -> Bool {
  change = @changes.get(card) else return false
  other_change = other.changes.get(card) else return true
  change.stamp > other_change.stamp
}
