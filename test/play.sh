#!/bin/sh
# Plays the built game, $PROGRAM, through real pipes. It runs in an empty folder.
set -eu

expect_text() {
  grep -qF -- "$1" out || { echo "expected '$1', but the game ended with:"; tail out; exit 1; }
}

# A king who shaves a grain every other year dies in his bed, with the silver all accounted for.
for year in $(seq 15); do
  printf 'melt all\nmint %d\npay\nrepair\nnext\n' $((20 - year / 2))
done | "$PROGRAM" --seed 1 > out
expect_text 'You die in your bed'
[ "$(grep -c '= 240,000\.$' out)" = 15 ]

# Each answer arrives while the game is still waiting for the next line.
mkfifo orders answers
timeout 20 "$PROGRAM" < orders > answers &
exec 3> orders 4< answers
await() {
  while read -r line <&4; do
    case $line in "$1"*) return ;; esac
  done
  echo "the game never said '$1'"
  exit 1
}
await 'Your orders, sire?'
echo 'mint 20' >&3
await 'The mint strikes 480 pennies'
echo quit >&3
await 'You abdicate'
wait $!

# Bytes that aren't text, a very long line and a very long year are all taken calmly.
{
  printf '\377\376\n'
  head -c 200000 /dev/zero | tr '\0' x
  echo
  yes 'mint 7
melt all' | head -n 20000
  printf 'next'
} | "$PROGRAM" > out
[ "$(grep -c "The clerk doesn't know that order" out)" = 2 ]
expect_text '= 240,000.'

# An order to build is weighed just as quickly at the end of a very long year.
{
  yes 'mint 24
melt y1' | head -n 100000
  printf 'proclaim old 1.5\nmelt old 860\n'
  yes build | head -n 50000
} | timeout 60 "$PROGRAM" > out
[ "$(grep -c 'the merchants would get only 39d' out)" = 50000 ]

# A remint is just as quick after many other orders, and many other remints.
{
  echo 'mint 24'
  yes 'melt old 0' | head -n 200000
  yes 'remint 12
remint 24' | head -n 200000
  echo next
} | timeout 60 "$PROGRAM" > out
[ "$(grep -c 'melts 400 pennies, and strikes 800' out)" = 100000 ]
expect_text '= 240,000.'

code=0
"$PROGRAM" --seed soon > out 2>&1 || code=$?
[ "$code" = 2 ]
