#!/bin/sh
# Moves real folders into each other's places, with the default block size. It runs in an empty
# folder, and the built program is $PROGRAM.
set -eu
. "$(dirname "$0")/helpers.sh"

start_collection() {
  rm -rf q before out.wav
  braid 0 init q "$@"
  braid 0 add q monday.wav
}

swap_a1_and_b1() {
  mv q/cards/A1 spare
  mv q/cards/B1 q/cards/A1
  mv spare q/cards/B1
}

head -c 1000000 /dev/urandom > monday.wav
head -c 1000000 /dev/urandom > tuesday.wav
head -c 100000 /dev/urandom > wednesday.wav

# Two cards in each other's places are left as they are, and aren't needed for reading.
start_collection
swap_a1_and_b1
cp -R q before
braid 1 add q tuesday.wav
echo 'braid: the folder A1 holds card B1' | expect_lines err
braid 0 list q
printf '1000000\tmonday.wav\n' | expect_lines out
braid 5 check q
{
  printf 'the folder %s holds card %s\n' A1 B1 B1 A1
  printf '%s is sound\n' C1 D1 E1 F1 G1
} | expect_lines out
braid 0 cards q
printf '%s\t%s\tfilling\n' A1 away B1 away C1 here D1 here E1 here F1 here G1 here | expect_lines out
braid 0 get q monday.wav out.wav
expect_lines out < /dev/null
cmp monday.wav out.wav
braid 1 repair q A1
echo 'braid: the folder A1 holds card B1' | expect_lines err
diff -r before q

swap_a1_and_b1
braid 0 add q tuesday.wav
braid 0 check q
printf '%s is sound\n' A1 B1 C1 D1 E1 F1 G1 | expect_lines out

# With all seven one place along, get says where they are.
start_collection
mv q/cards/A1 spare
free=A1
for card in B1 C1 D1 E1 F1 G1; do
  mv "q/cards/$card" "q/cards/$free"
  free=$card
done
mv spare q/cards/G1
braid 3 get q monday.wav out.wav
sed 's/^fetch .*/fetch/' out > shape
{
  printf 'the folder %s holds card %s\n' A1 B1 B1 C1 C1 D1 D1 E1 E1 F1 F1 G1 G1 A1
  echo fetch
} | expect_lines shape
[ ! -e out.wav ]

# A finished card in the place of an unused one isn't written to.
start_collection --card-size 1M
braid 0 add q tuesday.wav
mv q/cards/A2 away
mv q/cards/B1 q/cards/A3
cp -R q/cards/A3 before
braid 1 add q wednesday.wav
printf 'braid: %s\n' 'the folder A3 holds card B1' 'A3 has to start as a blank card' | expect_lines err
diff -r before q/cards/A3
