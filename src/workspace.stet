// Where commands keep their unfinished work. That's in the collection's folder or on a blank card.
// Either may have the user's files too, so each name includes the collection's random id.
// package.stet lets only this module remove anything, or write to a file in place.
import io
import ./catalog { Card, Catalog }

pub data Workspace { parent: Path, id: u64 }

// A card that's being built, one that's waiting to be moved into place, a reminder to say that a
// card's link has been replaced, or the scratch file.
pub type Work = draft | ready(Card) | unlinked(Card) | scratch

pub fn Workspace.of(folder: Path, collection: Catalog) -> Workspace {
  Workspace { parent: folder, id: collection.id }
}

pub fn Workspace.path(self, work: Work) -> Path {
  name = match work {
    :draft => "draft"
    :ready(card) => "ready-{card.name()}"
    :unlinked(card) => "unlinked-{card.name()}"
    :scratch => "scratch"
  }

  "{@parent}/{name}-{@id.hex(16)}"
}

pub fn Workspace.discard(self, work: Work) { io.remove_tree(@path(work)) }

// The name is removed at once, so the space comes back however the program ends.
pub fn Workspace.open_scratch(self) -> io.File {
  file = io.open_to_write(@path(:scratch), durable: false)
  io.remove(@path(:scratch), durable: false)
  file
}
