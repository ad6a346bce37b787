# braid

Protects a growing collection of field recordings without rewriting an old memory card. Each block of
a recording is XORed into three crossing chains of parity, and the results are spread over folders
that stand for cards. This takes four times the space of the recordings. In return, **any five cards
can be lost**, and usually many more, since the cards come in seven series, A to G, and any two whole
series are enough. That counts on the collection's own folder. If that's lost too, any three can be.

## Using it

    stet build -o braid

Start a collection and add to it. These cards are tiny, so that they fill. The default is 30G.

    head -c 3000000 /dev/urandom > monday.wav
    ./braid init quechua --card-size 1M
    ./braid add quechua monday.wav

The cards are the folders in quechua/cards, named A1 to G1, then A2 and so on. When `add` says that
one is full, move it somewhere else, apart from the others. Adding never needs it again.

    mkdir drawer
    mv quechua/cards/?1 drawer

If one is lost, `repair` says which cards to fetch, and rebuilds it once they're back.

    rm -r drawer/C1
    ./braid repair quechua C1     # fetch A1 E1
    mv drawer/A1 drawer/E1 quechua/cards
    ./braid repair quechua C1     # rebuilt C1
    ./braid get quechua monday.wav copy.wav

| Command | What it does |
|-|-|
| `init FOLDER` | Starts a collection. `--card-size` counts only blocks, so leave room to spare. `--block-size` is 64Ki by default. |
| `add FOLDER FILE...` | Adds recordings under their files' names, or one under `--as NAME`. |
| `get FOLDER NAME OUT` | Writes a recording to a new file. It won't ask for a card that's given as `--lost CARD`, unless it has to and sees that card in another's folder. `--partial` writes zeros for lost blocks. |
| `list FOLDER`, `cards FOLDER` | List the recordings with their sizes, and the cards with their places. |
| `place FOLDER PLACE CARD...` | Records where cards are kept, and says whether that place is safe to lose. |
| `unplace FOLDER CARD...` | Forgets where they're kept. |
| `places FOLDER` | Lists each place with its cards, and says whether it's safe to lose. |
| `check FOLDER` | Reads every card that's here, and reports damaged blocks, spoiled copies of the catalog, recordings that the catalog lacks, cards in the wrong folder and folders with none of their card's files. |
| `repair FOLDER CARD...` | Rebuilds lost or damaged cards. Name all that are lost, so that it doesn't ask for them. |
| `recover FOLDER` | Restores FOLDER/catalog, with the chain ends and the places, from the cards in FOLDER/cards. Bring the newest cards, and see that it names your last recording before you add another. It takes `--lost` too. |

The exit code is 1 for a failure, 2 for a wrong command line, 3 if cards have to be fetched, 4 if
something is lost for good, and 5 if `check` finds something wrong, or `place` or `places` prints a
place that's needed.

`check` reads only the blocks that the catalog lists, so "sound" covers only those. If the catalog is
out of date, and a card's copy is too or is missing, nothing shows that the card has newer ones.

**After restoring the catalog from a backup, plug in your newest cards and run `check`.** It names each
card that has recordings that the catalog doesn't, even one that the catalog doesn't list. If there are
any, run `recover`. `repair` and `add` refuse such a catalog too, but `add` doesn't look at finished cards.
`recover` keeps the old catalog's chain ends in FOLDER/ends-ID. Leave that folder there, since `get`,
`repair` and `recover` may need it if many cards are lost.

If you've made a lost folder again with `init`, `recover` replaces its empty catalog with the cards', and
takes their block and card sizes. If the catalogs at hand don't belong together, it changes nothing, and
lists the cards on each side. Move away all but the side that you want, including FOLDER/catalog if
that's on another, and run it again.

If cards are plugged in at each other's folders, you'll see a notice such as `the folder A1 holds card
B1`. `add` and `repair` refuse to touch that folder, and otherwise A1 counts as away. Put the cards back
in their places, and try again. While two are swapped, commands can be slow, since it takes reading
all of a card to be sure that none of its blocks belongs there.

A card's folder may be a link to a real card, if the variable `BRAID_MEDIA` names the folder that the
card is mounted under. The seven cards that are being filled hold the only copies of the newest
recordings, so don't keep them all in one bag.

A card's files of blocks may be links too, to anywhere in the collection's folder or under `BRAID_MEDIA`.
If one leads nowhere or elsewhere, the command names it and exits with 1. If its file is really gone,
remove the link, and repair the card. Keep each file on its own card, since nothing checks that links
don't put neighbors on one disk. Don't link the catalog of a card that's being filled, since `add`
can't replace that.

To rebuild onto a real card, link in a blank one, which is one with no catalog and no file of blocks.
`repair` builds the card there, and keeps any other files. If it's stopped, run it again. See that the
card is mounted, since a bare mount point is blank too. An old card is never written to. If one is
linked in, `repair` puts an ordinary folder in the link's place, and tells you to copy that to a real
card.

Three things that the program can't do for you:
- **"Already added" doesn't vouch for the blocks.** It's said even if they're lost, so run `check`
  before you delete an original. `--as` stores the recording afresh.
- **Two different folders on one real card can't be detected.** Only two that lead to the very same
  folder are refused, so give each a card of its own.
- **Adding with an out-of-date catalog splits a collection,** and nothing shows that while the newer
  cards are away. The halves can't be joined, and may each have a card of the same name. To read the
  other half, put its cards in cards/ in a new folder, and run `recover` on that.

## Places
Say where you keep each card, and `braid` says whether you could do without that place.

    ./braid place quechua Cusco A1 B1 C1 D1 E1 F1 G1  # ... needed by 1 recording, so move F1 G1
    ./braid place quechua Lima F1 G1                  # ... safe to lose

**The verdict reads no card.** It supposes that all other cards are sound, and counts on the chain ends
if the collection has them. Those are in the collection's folder, so the verdict doesn't cover losing
that along with the place. It doesn't count on any in FOLDER/ends-ID. It's for one place at a time,
and for the recordings that the catalog has now, so run `places` again after you add more. Cards that
you're told to move have to go somewhere that stays safe with them, which `place` will tell you.

Once any card has a place, `get`, `repair` and `recover` save journeys. Each place is one, and so is each
card with no place, but a card that's seen in another's folder takes none. If one place is enough,
you're sent to the first such by name. A line such as `at Lima: F1 G1` follows the `fetch` line for each
place to visit. Those three commands also take `--lost-place PLACE`, which names all its cards as lost.

    ./braid repair quechua --lost-place Cusco

If a place is only out of reach for now, give them `--avoid PLACE`, once for each such place. The cards to
fetch are then chosen from the rest, by the same rules. It lasts for that run, and records nothing.

    ./braid repair quechua C1 --avoid Cusco

An avoided place's cards aren't lost, so `repair` rebuilds one only if you name it, or name its place as
lost. One that's plugged in is used as usual, and one that's seen in another's folder may still be asked
for. **If the other cards aren't enough, the list goes to an avoided place after all,** and a line on
standard error says so. Nothing is called lost for that, so run the command again once you can get there.

A card keeps its place while it's plugged in, and loses it when `repair` rebuilds it. `place` and
`unplace` write only to the collection's folder. The places reach the cards in the copies of the catalog
that `add` and `repair` write, so `recover` can't restore a change that was made since the last of those.

Once a place has been recorded, a build from before there were places takes the catalog, and the copies
that are written from then on, for damaged.

## What's proved
These say what can't go wrong. They go by the collection's catalog, so they say nothing of the cards and
recordings that an out-of-date one lacks. They all rely on these jobs, which are only tested:
- Acting on the cards, places and options that you typed, and giving the right words and exit code.
- Knowing which blocks make up a recording, and which of them the cards that are here have.
- Reading a catalog back as it was saved, and telling whether a card's copy is newer.
- Succeeding when a command should.

**Adding**
- It only creates files and folders, and replaces files named `catalog`. So it never changes a stored
  block. It saves a catalog only after the recording's last block, and never after a failed write.
- A new catalog keeps the earlier recordings, and names only cards that took the new files.
- The chain ends are enough to weave the next parities, and those are the right XORs. That the files
  hold the recording's bytes and all of those parities, and that the ends are saved, is only tested.
- Adding a new recording never turns to a finished card that the catalog lists. That it reads only a
  card's own files while it works on it is only tested, and so is adding the same recording again.
- It stores no block until it has looked for an unlisted card with a newer catalog. That the look finds
  each such card is only tested.
- It writes to a card's folder only after it has looked there for the catalog's other cards, and found
  none, or found a sound block of the right one. That it refuses another collection's card, and stops
  if the disk fails during that look or the card is taken out later, is only tested.

**Neighbors**
- A data block and its six parity neighbors are assigned to seven different series. `add` writes a
  block only to a card of its series, and `repair` gives a new card only the blocks that belong on it.
  That takes each folder to be a card of its own. Refusing two that lead to one card is only tested,
  and so is the last step of `repair`, which moves the new card to its folder.

**Losses**
- A command reports a loss only if a block that it needs can't be reached by any chain of pairs, even
  with every card that's away or in another's folder. No other block is given up on. Which blocks each
  command needs is only tested.
- `repair`'s list of losses has every recording with such blocks and no other, with the count for each.
  A block counts as sound until it's read, so more may be lost than is reported. `check` reads all of
  those that are here.
- A card that isn't here is away unless it's named as lost. A card isn't here if its folder was found to
  hold another. Noticing that one has been taken out is only tested.
- However large the collection, no block is out of reach while at most five cards are lost or
  damaged, or three if the chain ends are gone too.
- The cards to fetch are enough for every block that isn't lost, and none could be left out. That's if
  they're sound and nothing more turns out damaged. A shorter list may exist. That a command prints the
  list that was worked out is only tested.

**Places**
- Cards are called safe to lose if, and only if, every recording can be rebuilt from the other cards and
  the catalog's chain ends. Losing them then costs no recording, so long as those are sound.
- If they aren't safe, the count of recordings is right, and the cards that you're not told to move are
  safe to lose. That none of the others could safely stay with them is only tested.
- Once any card has a place, no journey could be left out, even by bringing more cards from the others.
  If one place is enough and isn't avoided, you're sent only to the first such. The order of the names,
  and counting the journeys for cards that have no place or are in another's folder, are only tested.
- An `at` line has only cards from the list that are kept at that place. That no place or card is left
  off those lines is only tested.
- You're sent to no avoided place if the other cards are enough. If you're sent to one, you couldn't do
  without it, even with every card that isn't avoided and all from the other places on the list. Which
  avoided places are picked when there's a choice is only tested.
- Where cards are kept, and which places are avoided, have no say in which blocks are lost, given the
  cards that count as lost. That `--avoid` makes no card count as lost is only tested.
- `repair` rebuilds only cards that are named, or whose place is named as lost.
- `place` and `unplace` write at most once, to the collection's own catalog, and keep its recordings
  and chain ends. That places are saved, copied, restored and taken from a rebuilt card is only tested.

**Rebuilding**
- A block is rebuilt from a pair that's stored or already rebuilt, and if those two read back as they
  were made, it has its original bytes. Reading them from a card, the chain ends or the scratch file is
  only tested.
- `check` and `repair` call a card sound only if each block that the catalog puts on it matched its
  checksum. Its copy of the catalog, if it has one, also has to be readable, be this collection's, and
  have no recording that the catalog lacks.
- `repair` fills a card's folder only if its last look found that blank, and replaces the folder only if
  it didn't. What counts as blank, that the files end up on the linked card, and finishing a repair that
  was stopped are only tested.
- `repair` doesn't replace a card whose folder it found, when it started, to hold another of this
  collection. That it looks again at the end, and refuses another collection's card or an out-of-date
  catalog, is only tested.

**Recovering**
- If the folder's catalog is sound, and has recordings and chain ends, `recover` saves a copy of it
  before it changes either. That later commands find those ends and use them is only tested, and so is
  choosing the newest catalog.

## What's only tested
- Each block that some cards gave before `recover`, they give after it, even if it's stopped.
- If a card fails during `repair`, nothing is called lost that the cards it has made can give.
- Files of blocks that are links give the same answers as any others.
- Recordings and cards come back byte for byte, and through the scratch file too. If that's spoiled,
  the command fails, and leaves no wrong block.
- A blank card that's called rebuilt has its blocks, even on another disk or after a stopped repair,
  and an old card that takes its place meanwhile isn't written to.
- The format hasn't changed: src/golden has a small collection that an earlier build wrote.
- With cards in the wrong folders, whole commands change none of them and call nothing lost. That's
  for cards with at least one sound block, since a card is known only by its blocks.
- If a card is taken out during a command, nothing is called lost, and no recording is added with
  blocks on the wrong card.
- The user's own files in the collection's folder are left alone, and `get` replaces no file.
- `add`, `get`, `repair`, `recover`, `place` and `unplace` survive a kill, a power cut or a failing
  disk, in simulation, and other commands can run during an `add`. One `add` that fills cards gets
  every single fault, in two halves. The test that has them all together only takes a sample, and the
  gate says so.

## What's checked as it runs
Each block's checksum is checked whenever it's read from a card or from the scratch file. `get`
checks a whole recording's too, unless it has gaps. A catalog is checked by its checksum, and by the
order of its entries. These catch accidents, not forgery.

slow/large.sh times the program. Adding 2 GB took 22 s, nearly all of it in writing 8 GB. With five
series gone, getting it back took 10 s and under 300 MB of memory. With as many blocks as 260 GB would
have, and all 35 cards at one place, its verdict took 10 s, and a list to fetch them all back 22 s, or
34 s if that place was avoided.
