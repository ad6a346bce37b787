// The folders that a command is going to write to. No two may lead to one card, since that would
// put neighbors together.
import io
import ./catalog { Card }
import ./refusals { Refused }
import ./shelf

// Each card is filed under its folder's device and inode.
pub type InUse { cards: Map<(Int, Int), Card> = Map() }

pub fn InUse.new() -> InUse { InUse {} }

// Fails if the card's folder is one that another has been given. A missing one is passed over.
pub fn InUse.admit(edit self, home: Path, card: Card) {
  card_folder = shelf.folder_of(home, card)
  stat = io.stat(card_folder) else return
  identity = (stat.device, stat.inode)

  // An inode may be used again, if a full card's folder has been moved to another disk.
  if @cards.get(identity) is some(other)
      and other != card
      and io.is_same_file(shelf.folder_of(home, other), card_folder) {
    names = [other, card].sorted_by(each => (each.number, each.lane)).map(each => each.name())
    fail Refused("the folders {names[0]} and {names[1]} lead to the same card")
  }

  @cards[identity] = card
}
