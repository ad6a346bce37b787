// Moves a finished draft into its card's folder, in steps that a later repair can finish.
import io
import ../catalog { Card, Catalog }
import ../refusals { Refused }
import ../shelf { Shelf }
import ../workspace { Workspace }

// Making a card takes a while, and another may have been plugged in at its folder meanwhile.
pub fn refuse_changed_folder(here: Shelf, card: Card, was_blank: Bool) {
  files = shelf.block_files(here.home, here.catalog, card)
  if shelf.find_evident_mixup(here.home, here.catalog, card, files) is some(mixup) {
    fail Refused(mixup.notice())
  }

  if shelf.is_blank(here.home, card) != was_blank {
    fail Refused("the folder {card.name()} changed during the repair, so run it again")
  }
}

// `put_in_place` can only move folders within the disk that has the collection's own.
pub fn refuse_another_disk(folder: Path, card: Card) {
  place = shelf.folder(folder, card)
  var on_the_way: List<Path> = ["{folder}/cards"]
  if io.exists(place) { on_the_way.push("{folder}/damaged") }
  if not is_link(place) { on_the_way.push(place) }  // It may be a mount point.

  device = io.stat(folder)?.device
  for path in on_the_way {
    if io.stat(path) is some(stat) and stat.device != device {
      name = card.name()
      fail Refused(
        "a new {name} can't be moved to another disk, so put a blank folder at cards/{name}"
      )
    }
  }
}

// A folder that's already there is kept, in damaged/.
pub fn put_in_place(work: Workspace, draft: Path, card: Card) {
  folder = work.folder
  place = shelf.folder(folder, card)
  io.make_folders("{folder}/cards")
  if not io.exists(place) { return io.rename_new(draft, place) }

  if is_link(place) { io.save(work.path(:unlinked(card)), []) }
  io.make_folders("{folder}/damaged")
  var number = 1
  while io.exists("{folder}/damaged/{card.name()}-{number}") { number += 1 }
  aside: Path = "{folder}/damaged/{card.name()}-{number}"

  // The old card must never be at the draft's name, where the next run would remove it. The worst
  // that a crash can leave this way is a spare copy of the new card in damaged/.
  io.rename_new(draft, aside)
  if io.swap(aside, place) { return }

  // This disk can't swap two folders in one step, so for a moment neither card is in its place.
  ready = work.path(:ready(card))
  work.discard(:ready(card))
  io.rename_new(aside, ready)
  io.rename_new(place, aside)
  io.rename_new(ready, place)
}

// Calls `tell` if a card's link has been replaced, and the user has yet to hear of it. That may
// have been in a repair that was stopped, and "sound" would then be taken to mean the real card.
pub fn tell_if_unlinked(work: Workspace, card: Card, tell: fn()) {
  if not io.exists(work.path(:unlinked(card))) { return }
  if not is_link(shelf.folder(work.folder, card)) { tell() }
  work.discard(:unlinked(card))
}

fn is_link(path: Path) -> Bool { io.stat_no_follow(path)?.kind is some(:link) }

// `work` is the blank card. Its files can only be moved into place one at a time, so the draft is
// first renamed, to show a later run that it's whole.
pub fn fill_blank(work: Workspace, draft: Path, card: Card) {
  io.rename_new(draft, work.path(:ready(card)))
  unpack(work, card)
}

// The names are in order, so the newest blocks come last but for the catalog. Until they're in
// place, `add` takes the card to be away. After that it may leave a newer catalog, which is kept.
fn unpack(work: Workspace, card: Card) {
  claim never uses files except [files.read, io.rename_new, io.sync, Workspace.discard]

  ready = work.path(:ready(card))
  for name in io.list_names(ready) {
    to: Path = "{work.folder}/{name}"
    if not io.exists(to) { io.rename_new("{ready}/{name}", to) }
  }

  io.sync(work.folder)  // An earlier run may have been killed before it could.
  work.discard(:ready(card))
}

// Puts a new card in its place, if an earlier repair was stopped while it was doing so. Otherwise
// the card would be overlooked, and its blocks could be called lost.
pub fn finish_interrupted(folder: Path, collection: Catalog, cards: [Card]) {
  for card in cards {
    ready = Workspace.of(folder, collection).path(:ready(card))
    place = shelf.folder(folder, card)
    if io.exists(ready) and not io.exists(place) { io.rename_new(ready, place) }

    // A card that had no file moved is still blank, and is made afresh. Or it's become another
    // since.
    on_card = Workspace.of(place, collection)
    if io.exists(on_card.path(:ready(card))) and shelf.is_in_its_folder(folder, collection, card) {
      unpack(on_card, card)
    }
  }
}
