#!/bin/sh
# Runs the built program, $PROGRAM, in an empty folder.
set -eu

"$PROGRAM" bank north 2000 > /dev/null

# Twenty people enter their outings at once, and none is lost.
for at in $(seq 1 20); do
  "$PROGRAM" cleanup north "0-$((at * 100))" 3 finished > /dev/null &
done
wait
test "$("$PROGRAM" log | grep -c '3 bags, finished')" = 20

# A real shell reads the name in a hint back unchanged.
litter() { "$PROGRAM" "$@"; }
for name in "it's \$HOME * \\ \"wye\".json" '~wye;.json' '-wye.json'; do
  litter bank north 500 --file="$name" > /dev/null
  eval "$(litter flood north --file="$name" | sed -n 's/^When it.s over, run: //p')" > /dev/null
  litter log --file="$name" | grep -q 'flooded until [0-9]'
done
