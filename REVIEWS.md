# Reviews

## 2027-01-07, at df716d3
Tried on the built program, with folders and links for cards, and no real card:
- About 20,000 random collections, with lost, damaged and away cards, places, `--lost-place` and
  `--avoid`. Each fetch list was followed to the end, and the verdicts, lists, losses and bytes were
  compared with a separate model. None differed, so I found no fault in `--avoid`.
- README.md's examples, odd names, empty files, pipes, links, the same content twice, blocks of 1 byte
  and of 16Mi, 3,000 recordings, and one of 4 GB on 140 cards.
- Killing `add`, `repair` and `get`, a file that grows while it's added, and 24 commands at once.
- A catalog from a backup, a reused card slot, and the gaps that are listed at the end.

Below, `rec FILE BYTES` stands for `head -c BYTES /dev/urandom > FILE`.

### Bug 1: with an out-of-date catalog, `add` splits the collection while the newer cards are plugged in

    rec mon.wav 500000; rec tue.wav 500000; rec wed.wav 500000
    braid init q; braid add q mon.wav; cp q/catalog backup
    mkdir drawer; mv q/cards/* drawer
    braid add q tue.wav                        # goes to A2 to G2
    mv drawer/* q/cards; cp backup q/catalog   # all 14 cards are here
    braid check q                              # A1 to G1 are sound, exit 0
    rm -r q/cards/C1; braid repair q C1        # rebuilt C1, exit 0
    braid add q wed.wav                        # added wed.wav, exit 0
    braid recover q                            # the catalog on card A2 doesn't belong with the others
    braid get q tue.wav out.wav                # no recording is called tue.wav

**Right answer:** `check` exits with 5, and `repair` and `add` refuse and say to run `recover`. README.md
says that `check` reads every card that's here and reports recordings that the catalog lacks, and warns
of a split only "while the newer cards are away". NOTES.md says that `repair` refuses if any card that's
here has a newer copy. Seven such cards are in q/cards.

**What it did:** gave no warning, and split the collection for good. tue.wav can now be read only by
recovering its cards in another folder.

It also happens in everyday use, with only the current cards plugged in. With `--card-size 1M`, back up
the catalog after 500,000 bytes, add three recordings of 1,500,000, put away A1 to G2, and restore the
backup. With A3 to G3 here, `check` prints nothing and exits with 0, and `add` makes a second A2 to G2.

### Bug 2: `recover` can destroy the only way to rebuild a recording

    rec mon.wav 3000000; rec tue.wav 100000
    braid init q; braid add q mon.wav; cp q/catalog backup; braid add q tue.wav
    mv backup q/catalog; rm -r q/cards/[ABDFG]1
    lost="--lost A1 --lost B1 --lost D1 --lost F1 --lost G1"
    braid get q mon.wav 1.wav $lost            # exit 0, and the bytes are right
    braid repair q A1 B1 D1 F1 G1              # ... Run recover
    braid recover q                            # fetch A1, exit 3
    braid get q mon.wav 2.wav $lost            # 1 block can't be rebuilt, exit 4
    braid repair q A1 B1 D1 F1 G1              # lost 1 block of mon.wav

**Right answer:** mon.wav still comes back whole. No card changed between the two `get`s, and by rule 2 a
block isn't lost while a chain can rebuild it.

**What it did:** the `recover` that `repair` asked for replaced the older catalog, with its chain ends,
and kept no copy. It gave no warning, and did so in a run that ended by asking for a card. This is a
narrow case. With five of seven cards lost, it hit 3 of the 21 pairs of survivors when the later
recording had one block, one pair when it had three, and none when it had five.

### Bug 3: repairing many cards in one command reads the others dozens of times

    rec long.wav 4000000000; braid init q --card-size 120M; braid add q long.wav
    braid place q Cusco $(ls q/cards | grep '^[ABCEF]')   # 100 cards, safe to lose
    rm -r q/cards/[ABCEF]*; braid repair q --lost-place Cusco

**Right answer:** about the work of `braid repair q CARD` for each of those cards in the order of `cards`,
which rebuilds them all too. README.md says to name all the lost cards at once.

**What it did:** the cards came out right, but the work grows with the square of their number. These times
are with the files cached in memory, and real cards are far slower.

| Cards lost | Left to read from | One command | A command for each card |
|-|-|-|-|
| 50 (1 GB on cards of 60M) | 1.1 GB | 16 s, read 37 GB, wrote 3 GB | 6 s, read 8 GB, wrote 3 GB |
| 100 (as above) | 4.6 GB | 119 s, read 313 GB, wrote 63 GB | 20 s, read 30 GB, wrote 11 GB |

The first row has as many cards as 500 GB of recordings would take at the default size.

### Bug 4: a card that's already in its folder is asked for, again and again
This needs a reused slot, which NOTES.md allows, and blocks that are really lost.

    rec m.wav 3000000; braid init q; braid add q m.wav
    mkdir drawer; mv q/cards/A1 drawer; braid add q m.wav --as n.wav
    ln -s A2 q/cards/A1                        # A1's old link leads to the slot that A2 now has
    rm -r q/cards/[C-G]1; truncate -s 200000 q/cards/A2/*.blocks
    braid get q n.wav out.wav --partial --lost A1 --lost C1 --lost D1 --lost E1 --lost F1 --lost G1

**Right answer:** it writes what's left, says `35 blocks can't be rebuilt, so there are zeros there`, and
exits with 4, as it does once the link is removed. By rule 6, a card that I'm told to fetch is needed.

**What it did:** printed `the folder A1 holds card A2` and `fetch A2`, wrote nothing and exited with 3,
though `cards` says that A2 is here. `braid repair q C1 D1 E1 F1 G1 A2` asks for A2 too.

### For the owner to decide
README.md or NOTES.md names or allows each of these. I saw each happen, and each could hurt.
- **`add` overwrites the user's own file called `catalog` on a new card,** with no warning and no copy.
- **"Safe to lose" counts on the collection's folder.** After the two recordings of bug 2, a place with A1
  B1 D1 F1 G1 is safe. Losing the folder with it costs a block of mon.wav, and the chain ends.
- **With every card gone, `add` says "already added",** and `check`, which README.md advises then, prints
  nothing and exits with 0, since the cards count as away. Someone could delete their only original.
- **`repair` can exit with 0 while a recording is lost.** With A1 to G1 damaged, `repair q A2` said only
  `rebuilt A2`, and `get` then found 18 blocks lost.
- **Seven folders on one real card are accepted,** so losing that card loses the recording. And a link to a
  bare mount point is called `rebuilt`, with nothing on a real card.
- **`recover` silently brings back an old place.** Cards that were moved from Cusco to Lima after the last
  `add` are at Cusco again, so the verdicts and journeys are for the wrong place.
- **With an out-of-date catalog and no copies on the cards,** `check` calls them all sound, and doesn't
  mention the newer recording that they hold.
- **`get --partial --avoid` writes nothing if the avoided place is needed** (the open question in
  NOTES.md). `--lost-place` in its stead does write the rest.
- **An empty recording can be "lost", though it has no bytes.** Add 1,000,000 bytes and an empty file, and
  lose the catalog with A1 C1 E1 G1. Every recording is whole, but `recover` says that the chain ends are
  lost, so nothing more can be added. A place with those cards is "safe to lose", yet `repair` leaves a
  gap on each, and exits with 4.
- **A failed `add` uses up cards for good.** After one of 200 MB on cards of 20M, the next `add` called 41
  cards "full, and can be put away", most of them with nothing but the failed one's files.
