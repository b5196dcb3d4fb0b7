#!/bin/sh
# Runs each kind of command on far more than a charity would enter: 10,000 cleanups and 100 floods
# over 20 years, on 50 km of bank, with walks that hardly ever end in the same place. Then it adds
# 100 gates.
set -eu

awk 'function date(n) { return sprintf("%d-%02d-%02d", 2000 + n / 500, 1 + n % 500 / 42, 1 + n % 28) }
BEGIN {
  printf "{\"banks\":[{\"name\":\"north\",\"length\":50000}],\"last_number\":10100,\"cleanups\":["
  for (n = 0; n < 10000; n++) {
    from = n * 7919 % 48000
    printf "%s{\"number\":%d,\"date\":\"%s\",\"bags\":7.25,", n ? "," : "", n + 1, date(n)
    printf "\"outcome\":\"%s\",", n % 4 ? "finished" : "unfinished"
    printf "\"stretch\":{\"bank\":\"north\",\"span\":\"%d-%d\"}}", from, from + 200 + n * 31 % 1300
  }
  printf "],\"closures\":["
  for (n = 0; n < 100; n++) {
    printf "%s{\"number\":%d,\"cause\":\"flooded\",\"bank\":\"north\",", n ? "," : "", 10001 + n
    printf "\"first_day\":\"%s\",\"last_day\":\"%s\"}", date(n * 100), date(n * 100)
  }
  printf "]}"
}' > litter.json

"$PROGRAM" cleanup north 0-50000 500 unfinished --date 2020-01-01 > /dev/null
test "$("$PROGRAM" log | wc -l)" -eq 10102

# The column of bags collected adds up to 10,000 times 7.25, and 500 more.
for fold in "" "--fold 10" "--fold 200" "--fold 50000"; do
  "$PROGRAM" status --date 2020-02-01 $fold > status
  test "$(awk '/^north/ { sub(/\./, "", $NF); sum += $NF } END { print sum }' status)" -eq 7300000
done

# All of the bank is open and unfinished, so no scrap is left.
"$PROGRAM" status --date 2020-02-01 --fold 10 > status
test "$(awk -F '[ -]' '/^north/ && $3 - $2 < 10' status | wc -l)" -eq 0

"$PROGRAM" plan $(seq 1 20) --date 2020-02-01 > plan
test "$(grep -c 'most litter' plan)" -eq 20

gates=$(seq 0 99 | awk '{
  printf "%s{\"bank\":\"north\",\"metre\":%d,\"name\":\"Stile %d\"}", $1 ? "," : "", 250 + $1 * 500, $1
}')
sed "s/\"gates\": \[\]/\"gates\": [$gates]/" litter.json > gated.json
test "$("$PROGRAM" gates --file gated.json | wc -l)" -eq 100

# With the longer carry, every gate serves half of the bank or more.
for carry in 750 25000; do
  "$PROGRAM" plan $(seq 1 20) --date 2020-02-01 --carry $carry --file gated.json > plan
  test "$(grep -c 'most litter  *Stile' plan)" -eq 20
done
