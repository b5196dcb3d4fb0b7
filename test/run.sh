#!/bin/sh
# Runs the built program, $PROGRAM, in an empty folder.
set -eu

"$PROGRAM" bank north 2000 > /dev/null

# Twenty people enter their outings at once, and none is lost.
for at in $(seq 1 20); do
  "$PROGRAM" cleanup north "0-$((at * 100))" 3 finished > /dev/null &
done
wait
test "$("$PROGRAM" log | grep -c '3 bags, finished')" = 20
