# braid

Protects a growing collection of field recordings without rewriting an old memory card. Each block of
a recording is XORed into three crossing chains of parity, and the results are spread over folders
that stand for cards. This takes four times the space of the recordings. In return, **any five cards
can be lost**, and usually many more, since the cards come in seven series, A to G, and any two whole
series are enough. That counts on the collection's own folder. If that's lost too, any three can be.

## Using it

    stet build -o braid

Start a collection and add to it. These cards are tiny, so that they fill. The default is 30G.

    head -c 3000000 /dev/urandom > monday.wav
    ./braid init quechua --card-size 1M
    ./braid add quechua monday.wav

The cards are the folders in quechua/cards, named A1 to G1, then A2 and so on. When `add` says that
one is full, move it somewhere else, apart from the others. Adding never needs it again.

    mkdir drawer
    mv quechua/cards/?1 drawer

If one is lost, `repair` says which cards to fetch, and rebuilds it once they're back.

    rm -r drawer/C1
    ./braid repair quechua C1     # fetch A1 E1
    mv drawer/A1 drawer/E1 quechua/cards
    ./braid repair quechua C1     # rebuilt C1
    ./braid get quechua monday.wav copy.wav

| Command | What it does |
|-|-|
| `init FOLDER` | Starts a collection. `--card-size` counts only blocks, so leave room to spare. `--block-size` is 64Ki by default. |
| `add FOLDER FILE...` | Adds recordings under their files' names, or one under `--as NAME`. |
| `get FOLDER NAME OUT` | Writes a recording to a new file. It won't ask for a card that's given as `--lost CARD`, unless it has to and sees that card in another's folder. `--partial` writes zeros for lost blocks. |
| `list FOLDER`, `cards FOLDER` | List the recordings with their sizes, and the cards. |
| `check FOLDER` | Reads every card that's here, and reports damaged blocks, spoiled copies of the catalog and cards in the wrong folder. |
| `repair FOLDER CARD...` | Rebuilds lost or damaged cards. Name all that are lost, so that it doesn't ask for them. |
| `recover FOLDER` | Restores FOLDER/catalog, with the chain ends, from the cards in FOLDER/cards. Bring the newest cards, and see that it names your last recording before you add another. It takes `--lost` too. |

The exit code is 1 for a failure, 2 for a wrong command line, 3 if cards have to be fetched, 4 if
something is lost for good, and 5 if `check` finds damage or a wrong card.

If cards are plugged in at each other's folders, you'll see a notice such as `the folder A1 holds card
B1`. `add` and `repair` refuse to touch that folder, and otherwise A1 counts as away. Put the cards back
in their places, and try again. While two are swapped, commands can be slow, since it takes reading
all of a card to be sure that none of its blocks belongs there.

A card's folder may be a link to a real card, if the variable `BRAID_MEDIA` names the folder that the
card is mounted under. The seven cards that are being filled hold the only copies of the newest
recordings, so don't keep them all in one bag.

## What's proved
- Adding can only create files and folders, and replace files named `catalog`. So it never changes a
  stored block. It writes no block after it has saved a catalog, and saves none after a failed write.
- The search never leaves a block missing if some series of available pairs would rebuild it. Finding
  out which blocks are available, and rebuilding their bytes, are only tested.
- A data block and its six parity neighbors are assigned to seven different series, and the catalog
  looks for a block only on a card of its series. That the files are written to match is only tested.

## What's only tested
- Parities and repairs match plain versions, and recordings and cards come back byte for byte.
- Every choice of five series can be lost, or of three along with the chain ends. That's tried for
  each collection of up to 70 blocks, and the first also for one of 1,000.
- The cards to fetch are enough, and none could be left out. A shorter list may exist.
- With cards in the wrong folders, `add` changes none of them and nothing is called lost. That's for
  cards with at least one sound block, since a card is known only by its blocks.
- A card is called sound only if no block is damaged and its copy of the catalog isn't spoiled.
- `add`, `repair` and `recover` survive a kill, a power cut or a failing disk, in simulation, and
  other commands can run during an `add`.

Each block's checksum is checked whenever it's read, and a whole recording's in `get`. They catch
accidents, not forgery.

slow/large.sh times the program. Adding 2 GB took 22 s, nearly all of it in writing 8 GB. With five
series gone, getting it back took 10 s and under 300 MB of memory.
