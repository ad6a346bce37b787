// Moves a finished draft into its card's folder, in steps that a later repair can finish.
import io
import ../catalog { Card, Catalog }
import ../refusals { Refused }
import ../shelf { Shelf }
import ../workspace { Workspace }

// Making a card takes a while, and another may have been plugged in at its folder meanwhile.
pub fn refuse_changed_folder(here: Shelf, card: Card, was_blank: Bool) {
  files = shelf.block_files(here.home, here.catalog, card)
  if shelf.find_evident_mixup(here.home, here.catalog, card, files) is some(mixup) {
    fail Refused(mixup.notice())
  }

  if shelf.is_blank(here.home, card) != was_blank {
    fail Refused("the folder {card.name()} changed during the repair, so run it again")
  }
}

// `put_in_place` can only move folders within the disk that has the collection's own.
pub fn refuse_another_disk(home: Path, card: Card) {
  card_folder = shelf.folder_of(home, card)
  var on_the_way: List<Path> = ["{home}/cards"]
  if io.exists(card_folder) { on_the_way.push("{home}/damaged") }
  if not is_link(card_folder) { on_the_way.push(card_folder) }  // It may be a mount point.

  device = io.stat(home)?.device
  for path in on_the_way {
    if io.stat(path) is some(stat) and stat.device != device {
      name = card.name()
      fail Refused(
        "a new {name} can't be moved to another disk, so put a blank folder at cards/{name}"
      )
    }
  }
}

// `work` is the collection's folder. A card that's already in the way is kept, in damaged/.
pub fn put_in_place(work: Workspace, draft: Path, card: Card) {
  home = work.parent
  card_folder = shelf.folder_of(home, card)
  io.make_folders("{home}/cards")
  if not io.exists(card_folder) { return io.rename_new(draft, card_folder) }

  if is_link(card_folder) { io.save(work.path(:unlinked(card)), []) }
  io.make_folders("{home}/damaged")
  var number = 1
  while io.exists("{home}/damaged/{card.name()}-{number}") { number += 1 }
  aside: Path = "{home}/damaged/{card.name()}-{number}"

  // The old card must never be at the draft's name, where the next run would remove it. The worst
  // that a crash can leave this way is a spare copy of the new card in damaged/.
  io.rename_new(draft, aside)
  if io.swap(aside, card_folder) { return }

  // This disk can't swap two folders in one step, so for a moment neither card is in its place.
  ready = work.path(:ready(card))
  work.discard(:ready(card))
  io.rename_new(aside, ready)
  io.rename_new(card_folder, aside)
  io.rename_new(ready, card_folder)
}

// Calls `tell` if a card's link has been replaced, and the user has yet to hear of it. That may
// have been in a repair that was stopped, and "sound" would then be taken to mean the real card.
pub fn tell_if_unlinked(work: Workspace, card: Card, tell: fn()) {
  if not io.exists(work.path(:unlinked(card))) { return }
  if not is_link(shelf.folder_of(work.parent, card)) { tell() }
  work.discard(:unlinked(card))
}

fn is_link(path: Path) -> Bool { io.stat_no_follow(path)?.kind is some(:link) }

// `work` is the blank card. Its files can only be moved into place one at a time, so the draft is
// first renamed, to show a later run that it's whole.
pub fn fill_blank(work: Workspace, draft: Path, card: Card) {
  io.rename_new(draft, work.path(:ready(card)))
  unpack(work, card)
}

// The names are in order, so the newest blocks come last but for the catalog. Until they're in
// place, `add` takes the card to be away. After that it may leave a newer catalog, which is kept.
fn unpack(work: Workspace, card: Card) {
  claim never uses files except [files.read, io.rename_new, io.sync, Workspace.discard]

  ready = work.path(:ready(card))
  for name in io.list_names(ready) {
    to: Path = "{work.parent}/{name}"
    if not io.exists(to) { io.rename_new("{ready}/{name}", to) }
  }

  io.sync(work.parent)  // An earlier run may have been killed before it could.
  work.discard(:ready(card))
}

// Puts a new card in its place, if an earlier repair was stopped while it was doing so. Otherwise
// the card would be overlooked, and its blocks could be called lost.
pub fn finish_interrupted(home: Path, collection: Catalog, cards: [Card]) {
  for card in cards {
    ready = Workspace.of(home, collection).path(:ready(card))
    card_folder = shelf.folder_of(home, card)
    if io.exists(ready) and not io.exists(card_folder) { io.rename_new(ready, card_folder) }

    // A card that had no file moved is still blank, and is made afresh. Or it's become another
    // since.
    on_card = Workspace.of(card_folder, collection)
    if io.exists(on_card.path(:ready(card))) and shelf.is_in_its_folder(home, collection, card) {
      unpack(on_card, card)
    }
  }
}
