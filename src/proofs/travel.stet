// The lemmas that only the proofs about avoided places use.
part of travel

// Whether two errands are for the same blocks, and have the same ones at hand.
spec fn Errand.is_like(self, other: Errand) -> Bool {
  identical(@collection, other.collection)
    and @available == other.available
    and @needed == other.needed
}

// In `last_resort`, only the journeys to avoided places count.
proof fn a_kept_place_is_needed(errand: Errand, last_resort: Errand, kept: [Journey]) {
  require errand.is_like(last_resort), errand.away == last_resort.away
  require identical(errand.travel.places, last_resort.travel.places)
  require every card in errand.away {
    last_resort.travel.without_journey.has(card) == not errand.travel.avoids(card)
  }

  require every journey in kept { last_resort.needs_journey(kept, journey) }

  claim errand.avoids_all_it_can(last_resort.cards_on(kept))

  cards = last_resort.cards_on(kept)
  prove every card in cards {
    if errand.travel.avoids(card) { not errand.is_met_by(errand.stand_ins(cards, card)) }
  } by {
    if errand.travel.avoids(card) and last_resort.travel.journey_for(card) is some(journey) {
      prove kept.has(journey)
      others = last_resort.cards_on(without(kept, journey))
      plan.more_cards_reach_more(
        errand.collection,
        errand.available,
        errand.stand_ins(cards, card),
        others,
      )
    }
  }
}

proof fn an_avoided_place_stays_needed(errand: Errand, fewer: [Card], more: [Card]) {
  require errand.avoids_all_it_can(more), every card in fewer { more.has(card) }

  claim errand.avoids_all_it_can(fewer)

  prove every card in fewer {
    if errand.travel.avoids(card) { not errand.is_met_by(errand.stand_ins(fewer, card)) }
  } by {
    plan.more_cards_reach_more(
      errand.collection,
      errand.available,
      errand.stand_ins(fewer, card),
      errand.stand_ins(more, card),
    )
  }
}

proof fn none_is_avoided_if_the_rest_are_enough(errand: Errand, unavoided: [Card], cards: [Card]) {
  require errand.avoids_all_it_can(cards)
  require every card in unavoided { errand.away.has(card) and not errand.travel.avoids(card) }

  claim every card in cards {
    if errand.is_met_by(unavoided) { not errand.travel.avoids(card) }
  } by {
    plan.more_cards_reach_more(
      errand.collection,
      errand.available,
      unavoided,
      errand.stand_ins(cards, card),
    )
  }
}

// `steered` has all of `whole`'s cards but those of some places, which `fetch` doesn't go to.
proof fn other_places_have_no_say(steered: Errand, whole: Errand, fetch: [Card]) {
  require steered.is_like(whole), identical(steered.travel, whole.travel)
  require every card in fetch { steered.away.has(card) }
  require whole.travel.keeps_whole_places(whole.away, steered.away)
  require steered.has_no_spare_journey(fetch)

  claim whole.has_no_spare_journey(fetch)

  journeys = whole.journeys_for(fetch)
  prove every card in whole.away {
    if whole.travel.journey_for(card) is some(journey) and journeys.has(journey) {
      steered.away.has(card)
    }
  }

  prove every journey in journeys { whole.needs_journey(journeys, journey) } by {
    others = without(journeys, journey)
    plan.more_cards_reach_more(
      whole.collection,
      whole.available,
      whole.cards_on(others),
      steered.cards_on(others),
    )
  }
}

// Whether `allowed` leaves out only avoided cards, and then all that take the same journey.
spec fn Travel.keeps_whole_places(self, away: [Card], allowed: [Card]) -> Bool {
  every card in away {
    allowed.has(card)
      or (@avoids(card) and every other in allowed { @journey_for(other) != @journey_for(card) })
  }
}

proof fn the_same_cards_save_the_same_journeys(one: Errand, other: Errand, fetch: [Card]) {
  require one.is_like(other), identical(one.travel, other.travel), one.saves_journeys(fetch)

  claim if every card: Card { one.away.has(card) == other.away.has(card) } {
    other.saves_journeys(fetch)
  }

  if every card: Card { one.away.has(card) == other.away.has(card) } {
    prove every journeys: List<Journey> {
      one.can_be_done(journeys) == other.can_be_done(journeys)
    } by {
      plan.more_cards_reach_more(
        one.collection,
        one.available,
        one.cards_on(journeys),
        other.cards_on(journeys),
      )
      plan.more_cards_reach_more(
        one.collection,
        one.available,
        other.cards_on(journeys),
        one.cards_on(journeys),
      )
    }
  }
}
