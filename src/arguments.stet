// Checks and looks up the cards and places that are named on the command line.
import ./catalog { Card, Catalog, Saved }
import ./places
import ./rebuild { Unavailable }
import ./refusals { BadUsage, Refused }

// What `get`, `repair` or `recover` was told can't be fetched, as it was typed. It's checked before
// the collection is opened, and looked up once there's a catalog.
pub type UnavailableNames {
  pub readonly lost_cards: List<Text>,
  pub readonly lost_places: List<Text>,
  avoided: List<Text>,
}

pub fn UnavailableNames.new(
  lost_cards: [Text],
  lost_places: [Text],
  avoided: [Text],
) -> UnavailableNames {
  check_place_names(lost_places + avoided)
  UnavailableNames { lost_cards, lost_places, avoided }
}

pub fn UnavailableNames.look_up(self, saved: Saved) -> Unavailable {
  // A card's place makes it lost only if that place is named as lost.
  claim if succeeds {
    every card: Card {
      result.lost.has(card)
        == ((any named_cards(_, _) returned cards { cards.has(card) })
          or any place in @lost_places { saved.places.cards_at(saved.catalog, place).has(card) })
    }
  }

  var lost = named_cards(saved.catalog, @lost_cards)
  check_places_have_cards(saved, @lost_places + @avoided)
  for place in @lost_places {
    for card in saved.places.cards_at(saved.catalog, place) { lost.push_unique(card) }
  }

  Unavailable { lost, avoided: @avoided }
}

pub fn named_cards(collection: Catalog, names: [Text]) -> List<Card> {
  cards = collection.cards()
  var named = List<Card>()
  for name in names {
    card = cards.first_where(each => each.name() == name.upper_ascii())
      else fail Refused("no card is called {name}")
    named.push_unique(card)
  }

  named
}

pub fn check_place_names(names: [Text]) {
  if not names.all(name => places.is_name(name)) {
    fail BadUsage { message: "a place's name can't be empty or have a control character" }
  }
}

fn check_places_have_cards(saved: Saved, names: [Text]) {
  for place in names {
    if saved.places.cards_at(saved.catalog, place).is_empty() {
      fail Refused("no card is kept at {place}")
    }
  }
}
