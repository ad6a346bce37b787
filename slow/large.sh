#!/bin/sh
# Times the built program, $PROGRAM, at a large size. Run it in an empty folder with 12 GB free.
set -eu

# Takes the exit code to expect, and then the command.
timed() {
  expected=$1
  shift
  start=$(date +%s)
  code=0
  "$PROGRAM" "$@" > out || code=$?
  [ "$code" = "$expected" ] || { echo "$*: exit code $code"; exit 1; }
  echo "$1: $(($(date +%s) - start)) s"
}

# Takes a recording's size, and then the options for init.
try_size() {
  head -c "$1" /dev/urandom > long.wav
  shift
  timed 0 init q "$@"
  timed 0 add q long.wav
  timed 0 check q

  # One place with every card is needed, so its verdict takes a search for each of them.
  timed 5 place q Cusco $(ls q/cards)
  timed 5 places q
  mv q/cards drawer
  timed 3 get q long.wav copy.wav
  grep -q '^at Cusco: ' out

  # It takes longest when the avoided place can't be done without.
  timed 3 get q long.wav copy.wav --avoid Cusco
  grep -q '^at Cusco: ' out
  timed 0 place q Lima $(ls drawer | grep '^[FG]')
  timed 3 get q long.wav copy.wav --avoid Cusco
  [ "$(grep '^at ' out | cut -d: -f1)" = 'at Lima' ]
  timed 3 repair q A1 --avoid Cusco
  [ "$(grep '^at ' out | cut -d: -f1)" = 'at Lima' ]
  mv drawer q/cards

  # With these five lanes gone, the repair runs backward from the chain ends.
  mkdir lost
  mv q/cards/[ABCEF]* lost
  timed 0 get q long.wav copy.wav
  cmp long.wav copy.wav
  timed 0 repair q A1
  diff -r -x catalog lost/A1 q/cards/A1
  rm -r q lost long.wav copy.wav out
}

# Enough bytes that rebuilt blocks overflow memory into the scratch file.
try_size 2000000000

# As many blocks as 260 GB of recordings would have.
try_size 64000000 --block-size 16 --card-size 11M
