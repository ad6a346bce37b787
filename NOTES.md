# Notes

There's no open question about the spec.

## What must always hold
The known faults under "Limits" in README.md are the cases that fall short of these.

**Adding**
1. Adding a recording never changes a block that's already stored.
2. A data block and the six parities beside it are on seven different cards. Wherever I plug in a card
   with sound blocks, no other card's are written to it.
3. I can add a recording with every old card far away.
4. If the power fails while I add a recording, it's either all there or not there, and the earlier
   ones are safe.
5. Nothing is added while an unlisted card that's here has a newer catalog.

**Getting recordings back**

6. I get back exactly the bytes that I added, or I'm told that I haven't. Likewise, a block that
   `repair` stores as sound has exactly its original bytes.
7. A block is never called lost while a chain of pairs can rebuild it from the cards that are here, away,
   in each other's folders or just rebuilt.
8. A card that isn't here is away, and may be asked for, until I name it or its place as lost. So
   recording or avoiding a place never changes what's called lost, or which cards `repair` rebuilds.
9. The cards that I'm told to fetch are enough, and I'm never sent for a card or to a place that isn't
   needed.
10. What my cards gave back before `recover`, they give back after it.

**Verdicts**

11. A card that's called sound has no spoiled catalog, and no spoiled block that the collection's
    catalog lists.
12. When a blank card that I've linked in is called rebuilt, its blocks are on that card.
13. If a place is called safe to lose, losing all its cards at that time costs me no recording, so long
    as the other cards and the collection's folder are sound.

## Other rules

### Which card is in a folder
- A folder holds the wrong card if it has a sound block of another card of this collection, and none of
  its own. If it has blocks of several others, the oldest names the card.
- A card with no sound blocks is never the wrong one, even if that's because the recordings were too
  short to give it any. In A1's folder, it makes A1 count as damaged and not as away, and `add` goes on
  to fill it as A1.
- A card with another's blocks as well as its own is an ordinary damaged one, so `add` goes on with it.
  The stray blocks may be neighbors of the new ones until it's repaired.
- If a listed card's folder has none of its files and isn't the wrong card, the card is away. `check`
  says that the folder holds another collection's card, if it has such a catalog, and otherwise that it
  has none of its card's files. It exits with 5, unless the folder is blank. A folder that doesn't
  exist, or a link that leads nowhere, gets no line.
- A card that's found to have been taken out or swapped while it was being read is away from then on,
  even if it was named as lost. `check` says so, and doesn't count that as damage.
- `get`, `repair` and `recover` print the notices of wrong cards only just before a `fetch` line.
  Notices come in the order of `cards`, and only `add` looks for a wrong card in a folder that it
  doesn't list.

### A card's copy of the catalog
- A copy has no chain ends. `add` replaces it on the cards that it writes to.
- A copy is spoiled if it's there but can't be read, or is another collection's. One that's older,
  newer or absent isn't. It has parted ways with the catalog if each has a recording that the other lacks.
- If a copy is newer or has parted ways, `check` says that the card has recordings that the catalog
  doesn't, and `add` refuses to fill that card.
- If a card has damaged blocks, `check` reports only those, whatever its copy is like.
- `add` refuses a card that has its own files and another collection's catalog, and says
  `card A1 is damaged. Run repair`.
- `repair` rebuilds nothing if any card that's here has a newer copy, or a named one has a copy that has
  parted ways. It also refuses a named card's folder that has another collection's copy and none of
  that card's files.
- Differing places never make a copy spoiled, newer or parted, so adding a recording again doesn't
  replace a copy for their sake.

### Cards that the catalog doesn't list
- An unlisted card is a folder in cards/ that's named just as a card would be, so A2 but not a2 or A02.
  Only its copy is read, and it's passed over if that's absent, damaged or another collection's.
- `check` reports one that's newer or has parted ways after the listed cards, by number and then letter.
- A newer one stops `repair`, and `add` of a new recording, before any change. They name the first,
  unless a listed card that they look at has a newer copy too.
- If its copy can't be read, for lack of permission or because its disk fails, it may be newer. So
  `check`, `repair` and `add` of a new recording name the file, and exit with 1.

### Adding
- `add` takes regular files, one at a time, and stops at the first that fails. The earlier ones stay.
- Adding a name again with the same bytes succeeds, and stores no more blocks. It passes over a folder
  with the wrong card. With other bytes it's refused.
- If the card that a series is filling isn't here, `add` says so and starts the next one. The old one
  is never added to again.
- `add` fails where it would use a folder with the wrong card or another collection's, and doesn't
  start the next card instead. If it only gets there when a card fills, it leaves files like any
  failed `add`. It also fails if the disk can't read some of a folder's blocks and none is sound,
  since that could be any card.
- If the catalog doesn't list that folder's card yet, `add` also says that it has to start as a blank
  card. A failed add's files can bring that about: if they're left on the unused A2, and the recording
  is then added to A1, they've become sound blocks of A1.
- `add` refuses two folders that it would fill, and `repair` two that are named, if they lead to one
  card. If that card already makes one of them the wrong card, that notice is given instead. Other
  folders aren't compared, so a new card can take the slot of one that's been put away.
- `add` fails if a card is taken out or swapped while it's being filled. It looks before and after
  each file, so one stray file may be left. It also fails if the disk can't read what it looks at,
  which is the end of one of the card's files.

### Repairing
- `repair` rebuilds nothing if a named card's folder holds the wrong one, and gives a notice for each.
  It looks again just before it puts each new card in place.
- It uses a damaged card's sound blocks, and moves its folder to FOLDER/damaged. It builds the new card
  in FOLDER, so that needs room for one, unless the card's folder is blank.
- If the folder is a link to an old card, or to nothing, the link is what's moved to FOLDER/damaged. If
  `repair` is stopped before it can say that the card is now an ordinary folder, the next `repair` of
  that card does.
- If a card's folder isn't blank, and the new card would have to be moved to another disk, `repair`
  fails before it builds that card, and asks for a blank folder. That's so if FOLDER/cards is on another
  disk, or if an old card is mounted at its folder or would be set aside on another disk.
- `repair` fails if a card's folder becomes blank, or stops being so, while it's making that card.
- It rebuilds a card with a spoiled copy even if none of its damaged blocks can be rebuilt.
- A card that can only be partly rebuilt has gaps, which `check` reports as damage. Repairing it again
  fills them if more cards have turned up.
- If a card fails while `repair` is making another, the part that's been made is used to fill its own
  gaps. But if that failure makes `repair` ask for a card, the half-made one is dropped.

### Recovering
- A side is a catalog that no other at hand has grown from, with those that it has grown from. A card
  is named on each side that it agrees with, unless that's all of them, and so is the folder's own
  catalog. If that has no recordings, it's never a side by itself.
- `recover` copies the catalog that it replaces to FOLDER/ends-ID only if that has recordings and chain
  ends. Nothing there is ever removed. A file there is passed over if it's damaged, if the disk fails to
  read it, or if the collection's catalog hasn't grown from it.
- If the chain ends are lost for good, the collection can still be read and repaired, but not added to.
- `recover` takes each card's latest place, or its lack of one, from the collection's catalog and all
  the copies at hand, even older ones. A change counts as later than any that its catalog knew of.
  Between two that knew nothing of each other, the clock decides.

### Places, and the cards to fetch
- A card that's named as lost, but is in another's folder, is asked for only if blocks would otherwise
  be called lost. So it doesn't save a journey, even to an avoided place. In a folder that the catalog
  doesn't list, it isn't seen, so it stays lost.
- A card that's seen in another's folder is on no `at` line, even if it has a place. It may be asked
  for even if that place is avoided.
- `place` and `unplace` write only to the collection's folder.
- One place that's enough is chosen even over one card with no place that would be.
- Each `--lost-place` names its cards after those of the one before it.
- A place's name that's empty or has a control character exits with 2, wherever it's given. A byte of
  one that isn't UTF-8 is kept, but is printed as a stand-in character.
- `get --partial` and `repair` wait for an avoided place that can't be done without, and leave no gaps
  for want of it.
- If the avoided places can't all be done without, the list goes only to those that it would have gone to
  without `--avoid`, less any that cards from elsewhere can stand in for. The order of the options
  doesn't matter.
- `--avoid` is checked even if there's nothing to fetch. `recover` checks it against the places that it
  has just restored.
- A card loses its place even if it's rebuilt with gaps.

### Files that can't be read
- A block that can't be read because its disk fails counts as damaged, and so does a listed card's copy
  in `check` and `repair`. Any other failure, such as a lack of permission, ends the command, and nothing
  is declared lost.
- If the disk fails to read a card's copy, `add` and `recover` stop, since it may be the newest. If it
  fails to list a card's folder, any command that looks at the card stops, even with `--lost`.
- A file of blocks that's a link, and doesn't lead to a file that may be read, stops any command that
  lists that card's files, even if the card is named as lost or isn't needed. Such a link is passed over
  if the catalog lists no file of its name.
- A block that comes back changed from the scratch file ends the command, with exit code 1.

### Commands that are stopped, or run at once
- `add`, `get`, `repair`, `recover`, `place` and `unplace` wait for each other. `check` waits for none,
  so if the catalog has caught up with a card's copy meanwhile, it reads the card again by the new one.
- FOLDER or a blank card may have the user's own files too. Unfinished work there is named draft-ID,
  scratch-ID, ready-CARD-ID or unlinked-CARD-ID, where ID is the collection's random id, and nothing
  else is ever removed.
- A stopped `repair` may leave its work on a blank card, with some files in place and the rest in
  ready-CARD-ID. Until the next `repair` that names the card finishes it, that counts as damaged. A
  card that was left blank is made afresh. If it's used for another, the work on it may stay.
- On a disk that can't swap two folders, a stopped `repair` may leave the new card in
  FOLDER/ready-CARD-ID. The next `repair` that names the card first puts it in place, if that's free.
- If `repair` is stopped just after it rebuilds a card, the card's place goes at the next `repair` that
  names it, or `recover` that has it at hand. They go by the card's copy of the catalog, so the place
  stays if an `add` has replaced that first.
- `repair` finishes a stopped one's work before it looks at the listed cards, so that's done even if one
  of them then makes it refuse.
