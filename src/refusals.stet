// The ways that a command can turn its user down, and the words that several commands share.
import ./catalog { Card }

// A command can't go on, for a reason that its user can mend.
pub data Refused { lines: List<Text> }

// The command line is wrong, whatever is in the collection.
pub data BadUsage { message: Text }

pub fn Refused.new(take line: Text) -> Refused { Refused { lines: [line] } }

pub fn out_of_date(card: Card) -> Refused {
  Refused("card {out_of_date_notice(card)}. Run recover")
}

pub fn out_of_date_notice(card: Card) -> Text {
  "{card.name()} has recordings that the catalog doesn't"
}

pub fn other_collection_notice(card: Card) -> Text {
  "the folder {card.name()} holds another collection's card"
}
