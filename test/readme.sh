#!/bin/sh
# Runs README.md's examples in order, and checks that they print what it shows. It runs in an empty
# folder, and the built program is $PROGRAM.
set -eu

ln -s "$PROGRAM" braid
sed -n 's/^    //p' "$(dirname "$0")/../README.md" > shown
grep -q '^\$ ./braid ' shown
sed -n 's/^\$ //p' shown | while read -r command; do
  echo "\$ $command"
  eval "$command" 2>&1 || true  # Some ask for cards, and so exit with a code that isn't shown.
done > printed
diff -u shown printed
