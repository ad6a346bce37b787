#!/bin/sh
# Times the built program, $PROGRAM, at a large size. Run it in an empty folder with 12 GB free.
set -eu

timed() {
  start=$(date +%s)
  "$PROGRAM" "$@" > out
  echo "$*: $(($(date +%s) - start)) s"
}

# Takes a recording's size, and then the options for init.
try_size() {
  head -c "$1" /dev/urandom > long.wav
  shift
  timed init q "$@"
  timed add q long.wav
  timed check q

  # With these five lanes gone, the repair runs backward from the chain ends.
  mkdir lost
  mv q/cards/[ABCEF]* lost
  timed get q long.wav copy.wav
  cmp long.wav copy.wav
  timed repair q A1
  diff -r -x catalog lost/A1 q/cards/A1
  rm -r q lost long.wav copy.wav out
}

# Enough bytes that rebuilt blocks overflow memory into the scratch file.
try_size 2000000000

# As many blocks as 260 GB of recordings would have.
try_size 64000000 --block-size 16 --card-size 11M
