# Notes

## Open questions
- **How far apart do neighbors have to be?** SPEC.md keeps a block off the cards of its parity
  neighbors. This takes the strictest reading: a data block and the six parities beside it are on
  seven different cards. So seven cards are being filled at any time.
- **Is a card that isn't here lost?** No. It's taken to be stored somewhere else, and may be asked
  for, until the user names it as lost.

## What must always hold
1. Adding a recording never changes a block that's already stored.
2. A missing block is never declared lost while a chain of available pairs can rebuild it.
3. A block and its immediate parity neighbors are never on the same card.
4. I get back exactly the bytes that I added, or I'm told that I haven't.
5. I can add a recording with every old card far away.
6. The cards that I'm told to fetch are enough, and I don't travel for one that isn't needed.
7. If the power fails while I add a recording, it's either all there or not there, and the earlier
   ones are safe.
