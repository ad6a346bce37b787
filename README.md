# braid

`braid` protects a growing collection of field recordings without ever rewriting an old memory card.
You add recordings as you make them, and leave the full cards in different places. If some cards are
lost, it tells you which others to fetch, and rebuilds the lost ones from those.

It cuts each recording into blocks, XORs each block into three crossing chains of parity, and spreads
the results over folders that stand for cards. That takes four times the space of the recordings. The
collection also has a folder of its own. The *catalog* there lists the recordings, and holds the *chain
ends*, which are the newest parities.

While you have that folder, **any five cards can be lost.** Usually many more can be, since the cards
come in seven series, A to G, and any two whole series are enough. If the folder is lost too, any three
cards can be. Read [Limits](#limits) before you delete an original.

## Daily use
You can run the examples on this page in order. Type the lines that begin with `$`, and the others are
what you'll see. First build the program, with `stet build -o braid`.

### Add recordings
Start a collection, and add a stand-in for a recording. These cards are tiny, so that they fill.

    $ head -c 3000000 /dev/urandom > monday.wav
    $ ./braid init quechua --card-size 1M
    $ ./braid add quechua monday.wav
    added monday.wav
    card A1 is full, and can be put away
    card C1 is full, and can be put away
    card F1 is full, and can be put away
    card B1 is full, and can be put away
    card D1 is full, and can be put away
    card E1 is full, and can be put away
    card G1 is full, and can be put away

The cards are the folders in quechua/cards, named A1 to G1, then A2 and so on. Each has a copy of the
catalog. When one is full, move it somewhere else, since adding never needs it again.

    $ mkdir drawer
    $ mv quechua/cards/?1 drawer
    $ head -c 100000 /dev/urandom > tuesday.wav
    $ ./braid add quechua tuesday.wav
    added tuesday.wav

To use a real card, make its folder a link to it, and set the variable `BRAID_MEDIA` to the folder that
the card is mounted under. The seven cards that are being filled hold the only copies of the newest
recordings, so don't keep them all in one bag.

### Say where the cards are
Tell `braid` where you keep each card, and it tells you whether you could do without that place. Run
`places` to hear that again after you add more.

    $ ./braid place quechua Cusco A1 B1 C1 D1 E1 F1 G1
    Cusco	A1 B1 C1 D1 E1 F1 G1	needed by 1 recording, so move F1 G1
    $ ./braid place quechua Lima F1 G1
    Lima	F1 G1	safe to lose

A card keeps its place while it's plugged in, and loses it when `repair` rebuilds it.

### Get a recording back
If the cards that are here aren't enough, `get` says which to fetch, and where they are. If a place is
out of reach for now, give it as `--avoid PLACE`.

    $ ./braid get quechua monday.wav copy.wav
    fetch B1 D1
    at Cusco: B1 D1
    $ ./braid get quechua monday.wav copy.wav --avoid Cusco
    fetch F1 G1
    at Lima: F1 G1
    $ mv drawer/F1 drawer/G1 quechua/cards
    $ ./braid get quechua monday.wav copy.wav
    $ cmp monday.wav copy.wav
    $ mv quechua/cards/?1 drawer

Once any card has a place, the list is chosen to save journeys. Each place is one journey, and so is
each card with no place, but a card that's seen in another's folder takes none. If one place is enough,
you're sent to the first such by name.

`--avoid` can be repeated, and lasts for that run only. An avoided place's cards aren't lost, so one
that's plugged in is used as usual. If the other cards aren't enough, the list goes to an avoided place
after all, and a line on standard error says so.

### Check the cards
`check` reads every card that's here. It reports damaged blocks, spoiled copies of the catalog,
recordings that the catalog lacks, cards in the wrong folder and folders with none of their card's files.

    $ ./braid check quechua
    A2 is sound
    C2 is sound
    F2 is sound
    B2 is sound
    D2 is sound
    E2 is sound
    G2 is sound

### All the commands
| Command | What it does |
|-|-|
| `init FOLDER` | Starts a collection. `--card-size` is 30G by default, and counts only blocks, so leave room to spare. `--block-size` is 64Ki by default. |
| `add FOLDER FILE...` | Adds recordings under their files' names, or one under `--as NAME`. |
| `get FOLDER NAME OUT` | Writes a recording to a new file. `--partial` writes zeros for any blocks that are lost. |
| `list FOLDER` | Lists the recordings with their sizes. |
| `cards FOLDER` | Lists the cards, and says which are here and where each is kept. |
| `place FOLDER PLACE CARD...` | Records where cards are kept, and says whether that place is safe to lose. |
| `unplace FOLDER CARD...` | Forgets where they're kept. |
| `places FOLDER` | Lists each place with its cards, and says whether it's safe to lose. |
| `check FOLDER` | Reads every card that's here, and reports what's wrong. |
| `repair FOLDER CARD...` | Rebuilds lost or damaged cards. |
| `recover FOLDER` | Restores FOLDER/catalog from the cards in FOLDER/cards. |

`get` and `recover` take `--lost CARD` for each card that can't be fetched. They and `repair` also take
`--lost-place PLACE`, which names all of a place's cards as lost, and `--avoid PLACE`.

The exit code is 1 for a failure, 2 for a wrong command line, 3 if cards have to be fetched, and 4 if
something can't be rebuilt. It's 5 if `check` finds something wrong, or if `place` or `places` prints a
place that's needed.

## When something goes wrong

### A card is lost or damaged
`repair` says which cards to fetch, and rebuilds the lost one once they're back. Name every card that's
lost, so that it doesn't ask for any of them.

    $ rm -r drawer/C1
    $ ./braid repair quechua C1
    fetch A1 D1
    at Cusco: A1 D1
    $ mv drawer/A1 drawer/D1 quechua/cards
    $ ./braid repair quechua C1
    rebuilt C1

If you've lost a whole place, name that instead.

    $ rm -r drawer/F1 drawer/G1
    $ ./braid repair quechua --lost-place Lima
    rebuilt F1
    rebuilt G1

To rebuild onto a real card, link in a blank one, which is one with no catalog and no file of blocks.
`repair` builds the card there, and keeps the link and any other files. If it's stopped, run it again.
It never writes to an old card. If one is linked in, `repair` puts an ordinary folder in the link's
place, and tells you to copy that to a real card.

### The catalog is lost or out of date
`recover` restores the catalog, with the chain ends and the places. Bring the newest cards, and see that
it names your last recording before you add another.

    $ rm quechua/catalog
    $ ./braid recover quechua
    the catalog goes up to tuesday.wav

**After restoring the catalog from a backup, plug in your newest cards and run `check`.** It names each
card that has recordings that the catalog doesn't, even a card that the catalog doesn't list. If there
are any, run `recover`. That keeps the old catalog's chain ends in FOLDER/ends-ID. Leave that folder
there, since `get`, `repair` and `recover` may need it if many cards are lost.

If you've made a lost folder again with `init`, `recover` replaces its empty catalog with the cards', and
takes their block and card sizes. If the catalogs at hand don't belong together, it changes nothing, and
lists the cards on each side. Move away all but the side that you want, including FOLDER/catalog if
that's on another, and run it again.

### Cards are in each other's folders
You'll see a notice such as `the folder A1 holds card B1`. `add` and `repair` refuse to touch that
folder, and otherwise A1 counts as away. Put the cards back in their own folders, and try again.

## Limits

### Known faults
- **A card that's out for a moment can be called damaged, and its blocks lost.** That happens if it's
  back before the command looks for it again, as with a loose contact. Run the command once more.
- **A card that's already here can be asked for again and again.** That happens if it's damaged, some
  blocks are really lost, and another card's old link leads to it too. Remove the old link.
- **A stopped `add` can make one card pass for another.** It takes a card with no sound block of its own,
  as after one very short recording. `check` and `repair` then say that its folder holds the wrong card,
  and a list to fetch may name a card from an avoided or lost place, with no `at` line and no warning.
  Take the mistaken card out, and name it as lost.
- **Adding many short recordings takes time that grows with the square of their number.** A thousand
  clips took 17 seconds, and ten thousand took 22 minutes.

### Answers that say less than you might think
- "Already added" is said even if the recording's blocks are lost. `--as` stores it afresh.
- `check` prints nothing and exits with 0 if no card is here, so that's no reason to delete an original.
  See that `get` gives the recording back first.
- `check` reads only the blocks that the catalog lists. If the catalog is out of date, and a card's copy
  is too or is missing, nothing shows that the card has newer ones.
- `repair` can exit with 0 while another card's damage hurts a recording, since it lists losses only if
  a card that you named doesn't end up whole. Even then, a block that it hasn't read counts as sound.
- "Safe to lose" reads no card, and is for one place at a time. It supposes that all other cards are
  sound. It counts on the catalog's chain ends, though not on any in FOLDER/ends-ID, so it doesn't cover
  losing the collection's folder too. Cards that you're told to move need a place that stays safe with them.
- A list to fetch may not be the shortest. If no one place is enough, it may not have the fewest journeys.

### What can cost you
- `add` replaces a file of your own called `catalog` on a new card, with no warning and no copy.
- A failed `add` uses up room for good, unless you add the same recording next. The files that it left on
  the cards are never removed, and `check` doesn't mention them.
- An empty last recording can cost the chain ends, if four cards and the catalog are lost. Nothing more
  can be added then, even if every recording is whole.
- Adding with an out-of-date catalog splits a collection. `add` and `repair` refuse such a catalog if
  they see a newer card, but `add` doesn't look at finished cards, and neither sees one that's away. The
  halves can't be joined, and may each have a card of the same name. To read the other half, put its
  cards in cards/ in a new folder, and run `recover` on that.
- Places reach the cards only when `add` or `repair` writes a copy of the catalog, so `recover` can't
  restore a change that was made since. A build from before there were places takes a catalog that has
  had any for damaged.

### Links and real cards
- Two different folders on one real card can't be detected, so give each folder a card of its own.
- A bare mount point looks like a blank card, so see that the card is mounted before you repair onto it.
- A card's `catalog` that's a link out of its folder, as after `cp -rs`, stops `check`, `repair` and
  `recover`. It stops `add` too, unless that card is finished. A link that stays on the card or leads under
  `BRAID_MEDIA` can be read but not replaced, so `add` stores the recording and then exits with 1. In
  either case, make that file an ordinary one.
- A card's files of blocks may be links, to anywhere in the collection's folder or under `BRAID_MEDIA`, but
  nothing checks that they keep neighbors on different disks. If one leads nowhere or elsewhere, the
  command names it and exits with 1. If its file is really gone, remove the link, and repair the card.

### Speed
slow/large.sh times the program. Adding 2 GB took 22 s, nearly all of it in writing 8 GB. With five
series gone, getting it back took 10 s and under 300 MB of memory. With as many blocks as 260 GB would
have, and all 35 cards at one place, its verdict took 10 s, and a list to fetch them all back 22 s, or
34 s if that place was avoided. Commands can be slow while two cards are swapped, since it takes reading
all of a card to be sure that none of its blocks belongs there.

## What's proved
A proof covers every input, and `stet prove` checks them all. These go by the collection's catalog, by
which blocks a command takes itself to need, and by which cards and blocks it takes to be here. Finding
those is only tested, and the first three known faults come from mistakes about what's here.

SPEC.md makes three promises, and this much of each is proved:

1. **Adding a recording never changes a stored block.** `add` only creates files and folders, and
   replaces files named `catalog`.
2. **A block is never declared lost while a chain of available pairs can rebuild it.** A command reports
   a loss only if no chain reaches a block that it needs, even with every card that's away or in
   another's folder.
3. **A block and its parity neighbors are never put on the same card.** They're assigned to seven
   different series, and `add` and `repair` write each block to a file for a card of its series. That
   takes each folder to be a card of its own.

These are proved too:
- Every block can be reached while at most five cards are lost or damaged, or three without the chain ends.
- A rebuilt block has its original bytes, if the pair that it's made from reads back as it was made.
- The chain ends are enough to weave a new recording, and `add` turns to no finished card for it. It
  saves a catalog only after the last block, and that catalog keeps the earlier recordings.
- The cards that are chosen to be fetched are enough, if they're sound, and no card or journey could be
  left out. No avoided place is chosen if the other cards are enough.
- A place is called safe to lose if, and only if, every recording can be rebuilt from the other cards and
  the catalog's chain ends.
- A card is called sound only if each block that the catalog puts on it matched its checksum, and its
  copy of the catalog, if it has one, can be read and has no recording that the catalog lacks.
- `repair` rebuilds only the cards that you name, or whose place you name as lost.

## What's only tested
`stet test --scripts` tries these on examples, on random collections and on a simulated disk. None of
it has been tried on real cards.
- Commands act on what you typed, succeed when they should, and give the right words and exit code.
- Recordings and cards come back byte for byte, and a rebuilt card ends up in its folder.
- A catalog reads back as it was saved, and a collection that an earlier build wrote still opens.
- Commands notice an out-of-date catalog, another collection's card, a card in the wrong folder that has
  a sound block, and a card that's taken out and stays out.
- `recover` restores the newest catalog and places at hand, and costs no block that the cards gave before.
- `add`, `get`, `repair`, `recover`, `place` and `unplace` survive a kill, a power cut or a failing disk,
  and other commands can run during an `add`. For `add`, every single fault is tried, but only a sample
  of the ways to combine them.
- Your own files in the collection's folder are left alone, and `get` replaces no file.

As it runs, `braid` also checks the checksum of each block and catalog that it reads, and `get` checks a
whole recording's unless it has gaps. These catch accidents, not forgery.
