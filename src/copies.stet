// Reads the copy of the catalog on a card, and compares it with the collection's. Every command
// does that here, and then decides for itself what to do about each standing.
import io
import system { FsError }
import ./catalog { Card, Catalog, Saved }
import ./catalog_file
import ./shelf

pub type CardCopy = absent | unreadable | readable(Saved)

// An interrupted add can leave a copy that's older, or none, so neither is damage. Places have no
// say in a copy's standing.
pub type Standing =
  | absent
  | unreadable
  | foreign  // It's another collection's.
  | older    // The collection's catalog has grown from it.
  | same
  | newer   // It has grown from the collection's catalog.
  | parted  // Each has a recording that the other lacks.

// Why a copy is being read, which decides what a failure to read it means.
pub type Purpose =
  | verdict    // To say whether a card that's here is sound.
  | clue       // To learn more about a folder, though the command can do without.
  | freshness  // To be sure that nothing newer is overlooked.
  | unlisted   // The same, where the catalog lists no card, so it may not be one at all.

// Returns none if the failure ends the command. A disk that fails gives `:other`, and its copy may
// be the newest. A verdict is on a folder that has just been listed, so that has to be one still.
table failure_means(reason: FsError, purpose: Purpose) -> CardCopy? {
  :missing                            | _                                => :absent
  :not_folder                         | :clue or :freshness or :unlisted => :absent
  :is_folder or :not_file or :invalid | :unlisted                        => :absent
  :other                              | :verdict or :clue                => :unreadable
  _                                   | _                                => none
}

pub fn read(card_folder: Path, purpose: Purpose) -> CardCopy {
  claim if succeeds and purpose is :verdict and result is :absent {
    io.read failed io.Error { reason: :missing, .. }
  }

  claim if succeeds and result is :readable(on_card) {
    any catalog.decode(_) returned some(saved) { saved.catalog == on_card.catalog }
  }

  file = io.read(catalog_file.path_in(card_folder)) catch e {
    return failure_means(e.reason, purpose) else fail e
  }

  if catalog.decode(file) is some(saved) { :readable(saved) } else { :unreadable }
}

pub fn CardCopy.standing(self, collection: Catalog) -> Standing {
  claim (result is :absent | :older | :same) == @is_sound(collection)

  match self {
    :absent => :absent
    :unreadable => :unreadable
    :readable(saved) if saved.catalog.id != collection.id => :foreign
    :readable(saved) if saved.catalog == collection => :same
    :readable(saved) if collection.continues(saved.catalog) => :older
    :readable(saved) if saved.catalog.continues(collection) => :newer
    :readable(_) => :parted
  }
}

// Whether a copy is absent, or has nothing that the collection's catalog lacks.
pub spec fn CardCopy.is_sound(self, collection: Catalog) -> Bool {
  self is :absent or (self is :readable(saved) and collection.continues(saved.catalog))
}

// Whether a card's copy of the catalog was found to be absent, or to have nothing that this lacks.
pub spec fn was_found_sound(home: Path, card: Card, collection: Catalog) -> Bool {
  any read(path, purpose) returned found {
    purpose is :verdict and shelf.folder_of(home, card) returned path and found.is_sound(collection)
  }
}
