# Notes

## What must always hold
1. Adding a recording never changes a block that's already stored.
2. A missing block is never declared lost while a chain of available pairs can rebuild it.
3. A block and its immediate parity neighbors are never on the same card: a data block and the six
   parities beside it are on seven different cards.
4. I get back exactly the bytes that I added, or I'm told that I haven't.
5. I can add a recording with every old card far away.
6. The cards that I'm told to fetch are enough, and I don't travel for one that isn't needed.
7. If the power fails while I add a recording, it's either all there or not there, and the earlier
   ones are safe.
8. A card that isn't here is away, and may be asked for, until I name it as lost.
9. Wherever I plug in a card with sound blocks, no other card's are written to it.
10. Nothing is called lost because sound cards are in the wrong places.
11. A card that's called sound has no spoiled block or catalog.

## Other rules
- If the card that a series is filling isn't here, `add` says so and starts the next one. The old one
  is never added to again.
- Adding a name again with the same bytes succeeds, and stores no more blocks. With other bytes it's
  refused.
- `add` takes regular files, one at a time, and stops at the first that fails. The earlier ones stay.
- An interrupted `add` may leave files on cards. Adding the same recording next uses them. Otherwise
  they take up room, and are never removed.
- Each card has a copy of the catalog, without the chain ends. `add` replaces it on the cards that it
  writes to, and refuses a card whose copy has recordings that the collection's catalog lacks.
- `repair` never writes to an old card. It uses a damaged card's sound blocks, and moves its folder to
  FOLDER/damaged. It builds the new card in FOLDER, so that needs room for one.
- A card that can only be partly rebuilt has gaps, which `check` reports as damage. Repairing it again
  fills them if more cards have turned up.
- A block that can't be read because its disk fails counts as damaged. Any other failure, such as a
  lack of permission, ends the command, and nothing is declared lost.
- If the chain ends are lost for good, the collection can still be read and repaired, but not added to.
- `add`, `get`, `repair` and `recover` wait for each other.
