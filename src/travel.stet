// Chooses the cards to fetch so as to save journeys, and to keep clear of the avoided places.
part proofs/travel

import ./catalog { Card, Catalog }
import ./lattice { Block }
import ./peel
import ./places { Places }
import ./plan { Plan, is_in_reach }

pub type Journey = to_place(Text) | to_card(Card)

// The cards to bring from one place.
pub data Stop { place: Text, cards: List<Card> }

// `without_journey` has the cards that count as taking no journey, wherever they're kept.
pub data Travel { places: Places, without_journey: List<Card>, avoided: List<Text> = [] }

// Returns none for a card that takes no journey.
pub fn Travel.journey_for(self, card: Card) -> Journey? {
  if @without_journey.has(card) { return none }
  if @places.of(card) is some(place) { :to_place(place) } else { :to_card(card) }
}

// Whether it would take a journey to an avoided place to fetch this card.
pub fn Travel.avoids(self, card: Card) -> Bool {
  claim result
    == (not @without_journey.has(card) and any place in @avoided { @places.of(card) == place })

  @journey_for(card) is some(:to_place(place)) and @avoided.has(place)
}

pub fn Travel.stops(self, fetch: [Card]) -> List<Stop> {
  // Each stop is for some of these cards, which are kept there and take a journey.
  claim every stop in result {
    not stop.cards.is_empty() and every card in stop.cards {
      fetch.has(card) and @places.of(card) == stop.place and not @without_journey.has(card)
    }
  }

  @places.names().filter_map(place => {
    cards = fetch.filter(card => @journey_for(card) == :to_place(place))
    if cards.is_empty() { none } else { Stop { place, cards } }
  })
}

// Like `plan.make`, but once any card has a place, it chooses the journeys before the cards.
pub fn Travel.make_plan(
  self,
  collection: Catalog,
  available: [Bool],
  away: [Card],
  wanted: [Block],
) -> Plan {
  proved require collection.is_in_order()

  // The places have no say in what's lost, even if they're avoided.
  claim every block: Block {
    result.lost.has(block)
      == (wanted.has(block) and not is_in_reach(collection, available, away, block))
  }

  // The cards to fetch are away, they're enough for all the rest, and each one is needed.
  claim every card in result.fetch { away.has(card) }
  claim every block in wanted {
    result.lost.has(block) or is_in_reach(collection, available, result.fetch, block)
  }

  claim every card in result.fetch {
    any block in wanted {
      not result.lost.has(block)
        and plan.needs_card(collection, available, result.fetch, card, block)
    }
  }

  // If the cards outside the avoided places are enough, as they are if there are none, the list
  // is chosen from those.
  claim if not @places.names().is_empty() {
    needed = wanted.filter(block => not result.lost.has(block))
    unavoided = away.filter(card => not @avoids(card))
    errand = Errand { travel: self, collection, available, away: unavoided, needed }
    if errand.is_met_by(unavoided) {
      errand.saves_journeys(result.fetch) and every card in result.fetch { not @avoids(card) }
    }
  }

  // Even if they aren't, no journey is spare, and no cards from elsewhere would save one to an
  // avoided place.
  claim if not @places.names().is_empty() {
    needed = wanted.filter(block => not result.lost.has(block))
    errand = Errand { travel: self, collection, available, away, needed }
    errand.has_no_spare_journey(result.fetch) and errand.avoids_all_it_can(result.fetch)
  }

  claim if result.fetch.is_empty() { result.gives_all_but_the_lost(wanted) }
  claim peel.is_grounded(result.origins)

  allowed = @steer(collection, available, away, wanted)
  made = plan.make(collection, available, allowed, wanted)
  if made.fetch.is_empty() or @places.names().is_empty() { return made }

  lost = Set.of(made.lost)
  needed = wanted.filter(block => not lost.has(block))
  errand = Errand { travel: self, collection, available, away: allowed, needed }
  fetch = errand.choose_cards(made.fetch)

  // The first list needed a card, so this one can't be empty.
  proof plan.more_cards_reach_more(
    collection,
    available,
    [],
    plan.without(made.fetch, made.fetch[0]),
  )
  spec whole = Errand { ..errand, away }
  spec unavoided = away.filter(card => not @avoids(card))
  proof an_avoided_place_stays_needed(whole, fetch, allowed)
  proof other_places_have_no_say(errand, whole, fetch)
  proof none_is_avoided_if_the_rest_are_enough(whole, unavoided, allowed)
  proof the_same_cards_save_the_same_journeys(errand, Errand { ..errand, away: unavoided }, fetch)
  Plan { ..made, fetch }
}

// Returns the cards to choose from. Those at an avoided place are among them only if a block would
// otherwise be called lost.
fn Travel.steer(
  self,
  collection: Catalog,
  available: [Bool],
  away: [Card],
  wanted: [Block],
) -> List<Card> {
  proved require collection.is_in_order()

  claim every card in result { away.has(card) }
  claim every block in wanted {
    is_in_reach(collection, available, result, block)
      == is_in_reach(collection, available, away, block)
  }

  claim if @avoided.is_empty() { result == away }
  claim @keeps_whole_places(away, result)
  claim {
    needed = wanted.filter(block => is_in_reach(collection, available, away, block))
    Errand { travel: self, collection, available, away, needed }.avoids_all_it_can(result)
  }

  if not away.any(card => @avoids(card)) { return away }
  unavoided = away.filter(card => not @avoids(card))
  is_lost = plan.find_lost(collection, available, away)
  needed = wanted.filter(block => not is_lost[block])
  errand = Errand { travel: self, collection, available, away, needed }

  // Here only the journeys to avoided places count.
  only_avoided = Travel { ..self, without_journey: unavoided }
  last_resort = Errand { ..errand, travel: only_avoided }
  proof plan.more_cards_reach_more(collection, available, unavoided, away)
  proof plan.more_cards_reach_more(collection, available, last_resort.cards_on([]), unavoided)
  if last_resort.are_enough([]) { return unavoided }

  usual = errand.choose_journeys(plan.make(collection, available, away, needed).fetch)
  proof plan.more_cards_reach_more(
    collection,
    available,
    errand.cards_on(usual),
    last_resort.cards_on(usual),
  )
  kept = last_resort.drop_spare_journeys(usual)
  allowed = last_resort.bring(kept)
  proof plan.more_cards_reach_more(collection, available, allowed, away)
  proof a_kept_place_is_needed(errand, last_resort, kept)
  allowed
}

// The blocks that are needed, and all that there is to get them from.
type Errand {
  travel: read Travel,
  collection: read Catalog,
  available: [Bool],
  away: [Card],
  needed: [Block],
}

// `start` is enough, but may take more journeys than it has to.
fn Errand.choose_cards(self, start: [Card]) -> List<Card> {
  proved require @collection.is_in_order()
  proved require @is_met_by(start), every card in start { @away.has(card) }

  claim @is_met_by(result), every card in result { @away.has(card) }
  claim every card in result {
    any block in @needed {
      plan.needs_card(@collection, @available, result, card, block)
    }
  }

  claim @saves_journeys(result)

  journeys = @choose_journeys(start)
  fetch = plan.make(@collection, @available, @bring(journeys), @needed).fetch
  proof a_needed_journey_stays_needed(self, @journeys_for(fetch), journeys)
  fetch
}

fn Errand.choose_journeys(self, start: [Card]) -> List<Journey> {
  proved require @is_met_by(start), every card in start { @away.has(card) }

  claim @can_be_done(result)
  claim every journey in result { @needs_journey(result, journey) }
  claim @keeps_to_the_first_place(result)

  if @are_enough([]) { return [] }
  names = @travel.places.names()
  for at, place in names {
    invariant every earlier in names[..at] { not @can_be_done([:to_place(earlier)]) }

    if @are_enough([:to_place(place)]) { return [:to_place(place)] }
  }

  // Journeys for one card are tried first, since a place can stand in for several of those.
  journeys = Set.of(start.filter_map(card => @travel.journey_for(card)))
    .keys()
    .sorted_by(journey => journey is :to_place(_))
  proof plan.more_cards_reach_more(@collection, @available, start, @cards_on(journeys))
  @drop_spare_journeys(journeys)
}

fn Errand.drop_spare_journeys(self, journeys: [Journey]) -> List<Journey> {
  proved require @can_be_done(journeys)

  claim @can_be_done(result)
  claim every journey in result { @needs_journey(result, journey) }

  var kept = copy journeys
  for at, journey in journeys {
    invariant @can_be_done(kept), every each in kept { journeys.has(each) }
    invariant every tried in journeys[..at] {
      if kept.has(tried) { @needs_journey(kept, tried) }
    }

    others = kept.filter(other => other != journey)
    proof a_needed_journey_stays_needed(self, others, kept)
    if @are_enough(others) { kept = others }
  }

  kept
}

fn Errand.are_enough(self, journeys: [Journey]) -> Bool {
  claim result == @can_be_done(journeys)

  is_lost = plan.find_lost(@collection, @available, @bring(journeys))
  @needed.all(block => not is_lost[block])
}

// Returns all the cards that these journeys could bring, and those that take none.
fn Errand.bring(self, journeys: [Journey]) -> List<Card> {
  claim result == @cards_on(journeys)

  @away.filter(card => {
    journey = @travel.journey_for(card) else return true
    journeys.has(journey)
  })
}

// The rest of this file has the terms that its claims use, and their lemmas.

// Whether each journey for these cards is needed, whatever else is brought from the others, and
// it's to the first place that's enough, if any is.
spec fn Errand.saves_journeys(self, fetch: [Card]) -> Bool {
  journeys = @journeys_for(fetch)
  @keeps_to_the_first_place(journeys)
    and every journey in journeys { @needs_journey(journeys, journey) }
}

spec fn Errand.has_no_spare_journey(self, fetch: [Card]) -> Bool {
  journeys = @journeys_for(fetch)
  every journey in journeys { @needs_journey(journeys, journey) }
}

// Whether each avoided place that these cards are kept at is needed, even with all the cards of
// their other places, and all that aren't avoided.
spec fn Errand.avoids_all_it_can(self, cards: [Card]) -> Bool {
  every card in cards {
    if @travel.avoids(card) { not @is_met_by(@stand_ins(cards, card)) }
  }
}

spec fn Errand.stand_ins(self, cards: [Card], card: Card) -> [Card] {
  places = @travel.places
  @away.filter(other => {
    not @travel.avoids(other)
      or (places.of(other) != places.of(card)
        and any each in cards { @travel.avoids(each) and places.of(each) == places.of(other) })
  })
}

spec fn Errand.keeps_to_the_first_place(self, journeys: [Journey]) -> Bool {
  names = @travel.places.names()
  every at, place in names {
    if @can_be_done([:to_place(place)])
        and every earlier in names[..at] { not @can_be_done([:to_place(earlier)]) } {
      every journey in journeys { journey == :to_place(place) }
    }
  }
}

spec fn Errand.needs_journey(self, journeys: [Journey], journey: Journey) -> Bool {
  not @can_be_done(without(journeys, journey))
}

spec fn Errand.can_be_done(self, journeys: [Journey]) -> Bool { @is_met_by(@cards_on(journeys)) }

spec fn Errand.is_met_by(self, cards: [Card]) -> Bool {
  every block in @needed { is_in_reach(@collection, @available, cards, block) }
}

spec fn Errand.cards_on(self, journeys: [Journey]) -> [Card] {
  @away.filter(card => {
    if @travel.journey_for(card) is some(journey) { journeys.has(journey) } else { true }
  })
}

spec fn Errand.journeys_for(self, cards: [Card]) -> [Journey] {
  cards.filter_map(card => @travel.journey_for(card))
}

spec fn without(journeys: [Journey], journey: Journey) -> [Journey] {
  journeys.filter(other => other != journey)
}

proof fn more_journeys_reach_more(errand: Errand, fewer: [Journey], more: [Journey]) {
  require every journey in fewer { more.has(journey) }

  claim if errand.can_be_done(fewer) { errand.can_be_done(more) }

  plan.more_cards_reach_more(
    errand.collection,
    errand.available,
    errand.cards_on(fewer),
    errand.cards_on(more),
  )
}

proof fn a_needed_journey_stays_needed(errand: Errand, fewer: [Journey], more: [Journey]) {
  require every journey in fewer { more.has(journey) }

  claim every journey in fewer {
    if errand.needs_journey(more, journey) { errand.needs_journey(fewer, journey) }
  } by {
    more_journeys_reach_more(errand, without(fewer, journey), without(more, journey))
  }
}
