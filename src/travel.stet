// Chooses the cards to fetch so as to save journeys.
import ./catalog { Card, Catalog }
import ./lattice { Block }
import ./peel
import ./places { Places }
import ./plan { Plan, is_in_reach }

pub type Journey = to_place(Text) | to_card(Card)

// The cards to bring from one place.
pub data Stop { place: Text, cards: List<Card> }

// `in_sight` has the cards that were seen in another's folder.
pub data Travel { places: Places, in_sight: List<Card> }

// Returns none for a card that takes no journey.
pub fn Travel.journey_for(self, card: Card) -> Journey? {
  if @in_sight.has(card) { return none }
  if @places.of(card) is some(place) { :to_place(place) } else { :to_card(card) }
}

pub fn Travel.stops(self, fetch: [Card]) -> List<Stop> {
  @places.names().filter_map(place => {
    cards = fetch.filter(card => @journey_for(card) == :to_place(place))
    if cards.is_empty() { none } else { Stop { place, cards } }
  })
}

// Like `plan.make`, but once any card has a place, it chooses the journeys before the cards.
pub fn Travel.make_plan(
  self,
  collection: Catalog,
  available: [Bool],
  away: [Card],
  wanted: [Block],
) -> Plan {
  proved require collection.is_in_order()

  // The places have no say in what's lost.
  claim every block: Block {
    result.lost.has(block)
      == (wanted.has(block) and not is_in_reach(collection, available, away, block))
  }

  claim if result.fetch.is_empty() { result.gives_all_but_the_lost(wanted) }
  claim peel.is_grounded(result.origins)

  made = plan.make(collection, available, away, wanted)
  if made.fetch.is_empty() or @places.names().is_empty() { return made }

  lost = Set.of(made.lost)
  needed = wanted.filter(block => not lost.has(block))
  journeys = @choose_journeys(collection, available, away, needed, made.fetch)
  Plan { ..made, fetch: plan.make(collection, available, @bring(away, journeys), needed).fetch }
}

// `cards` are enough for the needed blocks, but may take more journeys than they have to.
fn Travel.choose_journeys(
  self,
  collection: Catalog,
  available: [Bool],
  away: [Card],
  needed: [Block],
  cards: [Card],
) -> List<Journey> {
  if is_enough(collection, available, @bring(away, []), needed) { return [] }
  for place in @places.names() {
    journeys: List<Journey> = [:to_place(place)]
    if is_enough(collection, available, @bring(away, journeys), needed) { return journeys }
  }

  // Journeys for one card are tried first, since a place can stand in for several of those.
  candidates = Set.of(cards.filter_map(card => @journey_for(card)))
    .keys()
    .sorted_by(journey => journey is :to_place(_))
  var kept = copy candidates
  for journey in candidates {
    others = kept.filter(other => other != journey)
    if is_enough(collection, available, @bring(away, others), needed) { kept = others }
  }

  kept
}

// Returns all the cards that these journeys could bring, and those that take none.
fn Travel.bring(self, away: [Card], journeys: [Journey]) -> List<Card> {
  away.filter(card => {
    journey = @journey_for(card) else return true
    journeys.has(journey)
  })
}

fn is_enough(collection: Catalog, available: [Bool], cards: [Card], needed: [Block]) -> Bool {
  is_lost = plan.find_lost(collection, available, cards)
  needed.all(block => not is_lost[block])
}
