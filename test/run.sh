#!/bin/sh
# Tests the output and exit codes of the built program, $PROGRAM. It runs in an empty folder.
set -eu

# Runs a command, saves what it prints in the files out and err, and checks its exit code.
expect_exit() {
  expected_code=$1
  shift
  code=0
  "$@" > out 2> err || code=$?
  if [ "$code" != "$expected_code" ]; then
    echo "$*: expected exit code $expected_code, but got $code: $(cat err)"
    exit 1
  fi
}

expect_text() {
  grep -qF -- "$2" "$1" || { echo "expected '$2' in $1, but got: $(cat "$1")"; exit 1; }
}

# Long enough for several batches, and to fill the first seven cards.
head -c 30000001 /dev/urandom > monday.wav
head -c 70000 /dev/urandom > tuesday.wav
expect_exit 0 "$PROGRAM" init quechua --card-size 10M
expect_exit 0 "$PROGRAM" add quechua monday.wav
expect_text out 'card A1 is full'

# Adding needs none of the full cards.
mkdir drawer lost
mv quechua/cards/?1 drawer
expect_exit 0 "$PROGRAM" add quechua tuesday.wav

# A lost card comes back from just the cards that repair asks for.
mv drawer/C1 lost
expect_exit 3 "$PROGRAM" repair quechua C1
for card in $(sed 's/^fetch //' out); do mv "drawer/$card" quechua/cards; done
expect_exit 0 "$PROGRAM" repair quechua C1
diff -r -x catalog lost/C1 quechua/cards/C1
mv drawer/* quechua/cards

# The catalog comes back from the cards.
mv quechua/catalog lost
expect_exit 0 "$PROGRAM" recover quechua
cmp lost/catalog quechua/catalog

# Two lanes are enough.
rm -r quechua/cards/[ABDEG]?
for name in monday.wav tuesday.wav; do
  expect_exit 0 "$PROGRAM" get quechua "$name" "copy-$name"
  cmp "$name" "copy-$name"
done

# A card may be a link to another disk, if BRAID_MEDIA allows it.
mkdir media
mv quechua/cards/C1 media
ln -s "$PWD/media/C1" quechua/cards/C1
expect_exit 1 "$PROGRAM" check quechua
expect_exit 0 env BRAID_MEDIA="$PWD/media" "$PROGRAM" check quechua
expect_text out 'C1 is sound'

# Only a regular file is a recording.
mkfifo pipe
expect_exit 1 "$PROGRAM" add quechua pipe
rm pipe

expect_exit 0 "$PROGRAM" --help
expect_text out usage
