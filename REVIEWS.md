# Reviews
Bugs 1, 2, 5, 6 and 7 have been fixed since, and the open question about `--avoid` is settled.

## 2027-01-07, at df716d3
Tried on the built program, with folders and links for cards, and no real card:
- About 20,000 random collections, with lost, damaged and away cards, places, `--lost-place` and
  `--avoid`. Each fetch list was followed to the end, and the verdicts, lists, losses and bytes were
  compared with a separate model. None differed, so I found no fault in `--avoid`.
- README.md's examples, odd names, empty files, pipes, links, the same content twice, blocks of 1 byte
  and of 16Mi, 3,000 recordings, and one of 4 GB on 140 cards.
- Killing `add`, `repair` and `get`, a file that grows while it's added, and 24 commands at once.
- A catalog from a backup, a reused card slot, and the gaps that are listed at the end.

Below, `rec FILE BYTES` stands for `head -c BYTES /dev/urandom > FILE`.

### Bug 1: with an out-of-date catalog, `add` splits the collection while the newer cards are plugged in

    rec mon.wav 500000; rec tue.wav 500000; rec wed.wav 500000
    braid init q; braid add q mon.wav; cp q/catalog backup
    mkdir drawer; mv q/cards/* drawer
    braid add q tue.wav                        # goes to A2 to G2
    mv drawer/* q/cards; cp backup q/catalog   # all 14 cards are here
    braid check q                              # A1 to G1 are sound, exit 0
    rm -r q/cards/C1; braid repair q C1        # rebuilt C1, exit 0
    braid add q wed.wav                        # added wed.wav, exit 0
    braid recover q                            # the catalog on card A2 doesn't belong with the others
    braid get q tue.wav out.wav                # no recording is called tue.wav

**Right answer:** `check` exits with 5, and `repair` and `add` refuse and say to run `recover`. README.md
says that `check` reads every card that's here and reports recordings that the catalog lacks, and warns
of a split only "while the newer cards are away". NOTES.md says that `repair` refuses if any card that's
here has a newer copy. Seven such cards are in q/cards.

**What it did:** gave no warning, and split the collection for good. tue.wav can now be read only by
recovering its cards in another folder.

It also happens in everyday use, with only the current cards plugged in. With `--card-size 1M`, back up
the catalog after 500,000 bytes, add three recordings of 1,500,000, put away A1 to G2, and restore the
backup. With A3 to G3 here, `check` prints nothing and exits with 0, and `add` makes a second A2 to G2.

### Bug 2: `recover` can destroy the only way to rebuild a recording

    rec mon.wav 3000000; rec tue.wav 100000
    braid init q; braid add q mon.wav; cp q/catalog backup; braid add q tue.wav
    mv backup q/catalog; rm -r q/cards/[ABDFG]1
    lost="--lost A1 --lost B1 --lost D1 --lost F1 --lost G1"
    braid get q mon.wav 1.wav $lost            # exit 0, and the bytes are right
    braid repair q A1 B1 D1 F1 G1              # ... Run recover
    braid recover q                            # fetch A1, exit 3
    braid get q mon.wav 2.wav $lost            # 1 block can't be rebuilt, exit 4
    braid repair q A1 B1 D1 F1 G1              # lost 1 block of mon.wav

**Right answer:** mon.wav still comes back whole. No card changed between the two `get`s, and by rule 2 a
block isn't lost while a chain can rebuild it.

**What it did:** the `recover` that `repair` asked for replaced the older catalog, with its chain ends,
and kept no copy. It gave no warning, and did so in a run that ended by asking for a card. This is a
narrow case. With five of seven cards lost, it hit 3 of the 21 pairs of survivors when the later
recording had one block, one pair when it had three, and none when it had five.

### Bug 3: repairing many cards in one command reads the others dozens of times

    rec long.wav 4000000000; braid init q --card-size 120M; braid add q long.wav
    braid place q Cusco $(ls q/cards | grep '^[ABCEF]')   # 100 cards, safe to lose
    rm -r q/cards/[ABCEF]*; braid repair q --lost-place Cusco

**Right answer:** about the work of `braid repair q CARD` for each of those cards in the order of `cards`,
which rebuilds them all too. README.md says to name all the lost cards at once.

**What it did:** the cards came out right, but the work grows with the square of their number. These times
are with the files cached in memory, and real cards are far slower.

| Cards lost | Left to read from | One command | A command for each card |
|-|-|-|-|
| 50 (1 GB on cards of 60M) | 1.1 GB | 16 s, read 37 GB, wrote 3 GB | 6 s, read 8 GB, wrote 3 GB |
| 100 (as above) | 4.6 GB | 119 s, read 313 GB, wrote 63 GB | 20 s, read 30 GB, wrote 11 GB |

The first row has as many cards as 500 GB of recordings would take at the default size.

### Bug 4: a card that's already in its folder is asked for, again and again
This needs a reused slot, which NOTES.md allows, and blocks that are really lost.

    rec m.wav 3000000; braid init q; braid add q m.wav
    mkdir drawer; mv q/cards/A1 drawer; braid add q m.wav --as n.wav
    ln -s A2 q/cards/A1                        # A1's old link leads to the slot that A2 now has
    rm -r q/cards/[C-G]1; truncate -s 200000 q/cards/A2/*.blocks
    braid get q n.wav out.wav --partial --lost A1 --lost C1 --lost D1 --lost E1 --lost F1 --lost G1

**Right answer:** it writes what's left, says `35 blocks can't be rebuilt, so there are zeros there`, and
exits with 4, as it does once the link is removed. By rule 6, a card that I'm told to fetch is needed.

**What it did:** printed `the folder A1 holds card A2` and `fetch A2`, wrote nothing and exited with 3,
though `cards` says that A2 is here. `braid repair q C1 D1 E1 F1 G1 A2` asks for A2 too.

### For the owner to decide
README.md or NOTES.md names or allows each of these. I saw each happen, and each could hurt.
- **`add` overwrites the user's own file called `catalog` on a new card,** with no warning and no copy.
- **"Safe to lose" counts on the collection's folder.** After the two recordings of bug 2, a place with A1
  B1 D1 F1 G1 is safe. Losing the folder with it costs a block of mon.wav, and the chain ends.
- **With every card gone, `add` says "already added",** and `check`, which README.md advises then, prints
  nothing and exits with 0, since the cards count as away. Someone could delete their only original.
- **`repair` can exit with 0 while a recording is lost.** With A1 to G1 damaged, `repair q A2` said only
  `rebuilt A2`, and `get` then found 18 blocks lost.
- **Seven folders on one real card are accepted,** so losing that card loses the recording. And a link to a
  bare mount point is called `rebuilt`, with nothing on a real card.
- **`recover` silently brings back an old place.** Cards that were moved from Cusco to Lima after the last
  `add` are at Cusco again, so the verdicts and journeys are for the wrong place.
- **With an out-of-date catalog and no copies on the cards,** `check` calls them all sound, and doesn't
  mention the newer recording that they hold.
- **`get --partial --avoid` writes nothing if the avoided place is needed** (the open question in
  NOTES.md). `--lost-place` in its stead does write the rest.
- **An empty recording can be "lost", though it has no bytes.** Add 1,000,000 bytes and an empty file, and
  lose the catalog with A1 C1 E1 G1. Every recording is whole, but `recover` says that the chain ends are
  lost, so nothing more can be added. A place with those cards is "safe to lose", yet `repair` leaves a
  gap on each, and exits with 4.
- **A failed `add` uses up cards for good.** After one of 200 MB on cards of 20M, the next `add` called 41
  cards "full, and can be put away", most of them with nothing but the failed one's files.

## 2027-01-07, at 54456a4
A second look at the same code, where the review above didn't go. Its four bugs are still open, so the
numbers go on from there. Tried on the built program, again with no real card:
- Cards that fail, leave or come back during a command, linked files of blocks, and the user's own odd
  files on a card.
- `recover` with another collection's card or catalog, names that aren't UTF-8 or that look like options,
  and a `BRAID_MEDIA` folder that's gone.
- 10,000 short recordings, and as many blocks as 1 TB would have, on 154 cards.
- About 3,600 random histories of 30 steps: adding, putting away, damaging, repairing, placing and
  recovering, with kills and full, read-only or failing disks. None changed a stored block, gave wrong
  bytes or panicked. 31 stopped at the false notice of bug 10.

### Bug 5: `repair` calls blocks lost that the card it has just rebuilt would give
Here a surviving card fails partway through the command, just after the first card is rebuilt.

    rec m.wav 300000000; braid init q; braid add q m.wav; rm -r q/cards/[A-E]1
    braid repair q A1 B1 C1 D1 E1 | { read l; echo $l; truncate -s 1M q/cards/F1/*.blocks; cat; }
    braid get q m.wav out.wav                  # exit 0, and the bytes are right

**Right answer:** all five are rebuilt whole. The new A1 and G1 are here and sound, and those two are
enough, as the `get` shows. SPEC.md says that a block is never declared lost while a chain can rebuild it.

**What it did:** printed `rebuilt A1`, then `rebuilt B1, but for 2,469 blocks` and the like for the other
three, then `lost 3,704 blocks of m.wav`, and exited with 4. Those four cards are nearly all gaps. A
second `repair` fills them, but nothing says to try one. If F1 is taken out at that moment instead, it
says `fetch F1`, which breaks rule 6: the same command, run again without F1, rebuilds them all.

### Bug 6: sound files of blocks that are reached through links are called lost
`cp -rs`, git-annex and some tools that remove duplicates leave files like these.

    rec m.wav 3000000; braid init q; braid add q m.wav
    for c in q/cards/*; do (cd $c; mkdir store; mv *.blocks store; ln -s store/* .); done
    braid check q                              # A1 is damaged: 27 of 27 blocks can't be read, ...
    braid get q m.wav out.wav                  # 46 blocks can't be rebuilt, exit 4
    braid repair q A1                          # rebuilt A1, but for 25 blocks; lost 46 blocks of m.wav

**Right answer:** the recording comes back, since every file reads correctly under its own name. Or, if
such links aren't allowed, the command fails and says so. By rule 2, nothing is lost.

**What it did:** said that the whole recording was lost for good, and didn't mention links. `repair` moved
the sound A1 to q/damaged, and put a card of gaps in its place. `check` and `get` say the same when the
links lead into `BRAID_MEDIA`.

### Bug 7: `recover` blames the sound cards for one that doesn't belong

    rec m.wav 500000; rec o.wav 500000
    braid init q; braid add q m.wav; braid init other; braid add other o.wav
    mkdir drawer; mv q/cards/A1 drawer; cp -r other/cards/A1 q/cards; rm q/catalog
    braid recover q                            # the catalog on card B1 doesn't belong with the others

**Right answer:** it names A1, or both sides. B1 agrees with five of the six others.

**What it did:** named B1, and once that was taken out C1, and so on to G1. With only A1 left, it made the
other collection's catalog q's. With q's seven cards back, `recover` then blames A1, and `check` says that
each is another collection's card. That lasts until q/catalog is removed by hand, which nothing suggests.

It takes only one collection, too. Lose the folder, run `braid init q` to make it again, and put the cards
in q/cards. `recover` blames A1, and then B1, though all seven agree, and only the new, empty catalog differs.

### Bug 8: adding many short recordings takes time that grows with the square of their number
These could be the words of a dictionary, and come to 400 MB.

    mkdir c; for i in $(seq 10000); do rec c/$i.wav 40000; done
    braid init q; braid add q c/*.wav

**Right answer:** about a minute, at the rate of the first hundred. Adding needs only the chain ends.

**What it did:** took 22 minutes. The first 100 took 0.6 s, 1,000 took 17 s, and 5,000 took 319 s. Other
trials shared the machine for part of that, but with it idle, one more clip took 0.26 s. That one looked
up 140,000 files, and rewrote a catalog of 1 MB in eight places. Real cards are far slower.

### Bug 9: a card that's out for a moment is called damaged, and its blocks lost
This stands for a loose contact. It depends on timing, so try it a few times.

    rec m.wav 1000000000; braid init q; braid add q m.wav; mkdir drawer
    (sleep 0.05; mv q/cards/A1 drawer; sleep 0.005; mv drawer/A1 q/cards) & braid check q

**Right answer:** `A1 is sound`, or `A1 was taken out while it was being read`. NOTES.md says that `check`
doesn't count that as damage, and README.md that nothing is called lost if a card is taken out.

**What it did:** in five runs of six, said `A1 is damaged: 4958 of 8,720 blocks can't be read`, or the like.
I also added 12,000,000 bytes with `--block-size 16 --card-size 11M`, lost C1 to G1, and took A1 out for
20 ms, 0.6 s into a `get` that named those five as `--lost`. Five runs of ten exited with 4, as in `22,019
blocks can't be rebuilt`. The card has to be back very soon, so this may be rare with real ones.

### Bug 10: a stopped `add` can make one card pass for another, so fetch lists go wrong
This is narrow. It needs a card with no sound block of its own, as B1 is after one very short recording.

    rec hi.wav 30000; rec m.wav 1000000000; braid init q; braid add q hi.wav
    timeout -s INT 0.5 braid add q m.wav       # stopped once it has written a few files
    mkdir drawer; mv q/cards/B1 drawer; braid add q m.wav; mv drawer/B1 q/cards
    braid place q Cusco B2; braid place q Lima C1 D1 E1 F1 G1
    mv q/cards/B2 q/cards/[C-G]1 drawer
    braid get q m.wav out.wav --avoid Cusco

**Right answer:** `fetch D1` and `at Lima: D1`, as it says with B1 out and named as lost. No card was ever
in another's folder, and the ticket says to choose from the cards that aren't at an avoided place.

**What it did:** printed `the folder B1 holds card B2` and `fetch B2`, with no `at` line and no warning,
though B2 is at Cusco. With both places named as lost, `get --partial` still asks for B2, and writes
nothing. `check` exits with 5 whenever B1 is here, and `repair q B1` refuses. The notice follows the
definition of a wrong card in NOTES.md, so that may have to change too.

### For the owner to decide
- **At 1 TB, some answers take minutes before any card is read.** README.md times only 260 GB. With 154
  cards, `repair --lost-place` for a place with 63 took 102 s to print its fetch list, and the verdict on a
  place with 147 took 97 s. Lists for one card or one recording took 2 to 7 s.
- **A folder called `catalog` on one card stops `check`, `recover` and the `repair` of any card,** with
  `it's a folder`. NOTES.md allows that, but `check` then says nothing of the later cards.
- **A name that isn't UTF-8, or has a control character, can't be copied from `list` to `get`.** Two Latin-1
  names that differ only in an accented letter are listed alike, and `get` takes only the original bytes.
