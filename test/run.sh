#!/bin/sh
# Tests the output and exit codes of the built program, $PROGRAM. It runs in an empty folder.
set -eu
. "$(dirname "$0")/helpers.sh"

# Long enough for several batches, and to fill the first seven cards.
head -c 30000001 /dev/urandom > monday.wav
head -c 70000 /dev/urandom > tuesday.wav
braid 0 init quechua --card-size 10M
braid 0 add quechua monday.wav
expect_text out 'card A1 is full'

# Adding needs none of the full cards.
mkdir drawer lost
mv quechua/cards/?1 drawer
braid 0 add quechua tuesday.wav

# A lost card comes back from just the cards that repair asks for.
mv drawer/C1 lost
braid 3 repair quechua C1
for card in $(sed 's/^fetch //' out); do mv "drawer/$card" quechua/cards; done
braid 0 repair quechua C1
diff -r -x catalog lost/C1 quechua/cards/C1
mv drawer/* quechua/cards

# The catalog comes back from the cards.
mv quechua/catalog lost
braid 0 recover quechua
cmp lost/catalog quechua/catalog

# Two lanes are enough.
rm -r quechua/cards/[ABDEG]?
for name in monday.wav tuesday.wav; do
  braid 0 get quechua "$name" "copy-$name"
  cmp "$name" "copy-$name"
done

# A card may be a link to another disk, if BRAID_MEDIA allows it.
mkdir media
mv quechua/cards/C1 media
ln -s "$PWD/media/C1" quechua/cards/C1
braid 1 check quechua
export BRAID_MEDIA="$PWD/media"
braid 0 check quechua
expect_text out 'C1 is sound'
unset BRAID_MEDIA

# Only a regular file is a recording.
mkfifo pipe
braid 1 add quechua pipe
rm pipe

braid 0 --help
expect_text out usage
