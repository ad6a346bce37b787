#!/bin/sh
# Repairs cards through real links. It runs in an empty folder, and the built program is $PROGRAM.
set -eu
. "$(dirname "$0")/helpers.sh"

export BRAID_MEDIA="$PWD/media"
mkdir -p media/sd lost
head -c 3000000 /dev/urandom > monday.wav
braid 0 init q --card-size 4M

# Two folders can't be one card.
mkdir q/cards
ln -s "$BRAID_MEDIA/sd" q/cards/A1
ln -s "$BRAID_MEDIA/sd" q/cards/B1
braid 1 add q monday.wav
echo 'braid: the folders A1 and B1 lead to the same card' | expect_lines err
rm q/cards/A1 q/cards/B1
braid 0 add q monday.wav

# A blank card is filled where it is.
mv q/cards/C1 lost
echo mine | tee media/sd/notes.txt > lost/C1/notes.txt
ln -s "$BRAID_MEDIA/sd" q/cards/C1
braid 0 repair q C1
echo 'rebuilt C1' | expect_lines out
[ -L q/cards/C1 ]
diff -r lost/C1 media/sd

# A damaged one is left as it is, and its link is replaced.
echo junk > media/sd/catalog
cp -R media/sd before
braid 0 repair q C1
printf '%s\n' 'rebuilt C1' 'C1 is now an ordinary folder, so copy it to a real card' | expect_lines out
[ ! -L q/cards/C1 ]
diff -r before media/sd
diff -r -x notes.txt lost/C1 q/cards/C1

# A file of blocks may be a link too. If that can't be followed, it's named, and nothing is lost.
file=$(ls q/cards/A1/*.blocks | tail -1)
mv "$file" media/blocks
cp media/blocks outside
mkfifo media/pipe
for target in media/gone outside media/pipe media "$file"; do
  ln -s "$PWD/$target" "$file"
  for command in 'check q' 'get q monday.wav copy.wav' 'repair q A1' 'add q outside'; do
    braid 1 $command
    grep -qF "braid: $file: " err
    [ ! -s out ]
  done
  rm "$file"
done
ln -s "$BRAID_MEDIA/blocks" "$file"
braid 0 check q
