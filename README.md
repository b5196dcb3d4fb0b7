# Where Litter Returns

`litter` learns from successive cleanups how fast each stretch of riverbank refills, and recommends
where the next volunteer crews will collect the most.

Build it with `stet release -o out/litter`, and put out/ on your PATH. It keeps its records in
litter.json in the current folder, or in the file that `--file` names.

## Using it
Name each bank and give its length in metres. A stretch is a range of metres along a bank. After an
outing, enter the stretch, the bags and whether the crew finished. A date that's left out is today.

    litter bank north 3000
    litter bank south 1200
    litter cleanup north 0-900 18 finished --date 2026-10-03
    litter cleanup north 600-1500 15 finished --date 2026-10-17
    litter cleanup north 0-600 9 finished --date 2026-11-07
    litter cleanup north 600-1500 12 unfinished --date 2026-11-21
    litter flood north 0-900 --date 2026-12-01 --until 2026-12-04
    litter close south 0-400 --date 2026-12-10

See what's known, and then plan for crews of 8, 5 and 3 people:

    $ litter status north --date 2026-12-12
    Stretch          State                     Last cleared  Refill  Waiting  Collected  Notes
    north 0-600      cleared                   2026-11-07       3.0     16.7      21.00  1 flood since the last visit
    north 600-900    unfinished on 2026-11-21  2026-10-17       5.1     13.7      14.20  1 flood since the last visit
    north 900-1500   unfinished on 2026-11-21  2026-10-17         ?     ~9.5      18.80
    north 1500-3000  unknown

    Collected up to 2026-12-12: 54 bags.
    Refill is in bags per km per week. ~ marks a guess, until a part is cleared twice.

    $ litter plan 8 5 3 --date 2026-12-12
    Outings for 2026-12-12
    Crew  People  Stretch           Walk  Bags      Why
       1       8  north 229-900    671 m  about 24  most litter
       2       5  north 900-1500   600 m  about 9   most litter
       3       3  north 1500-1951  451 m  unknown   never visited

    Stay away from:
      south 0-400, closed until further notice (entry 6)

A plan assumes that a volunteer fills 3 bags and that a crew can cover 1,500 m. `--bags-each` and
`--reach` change those. A flood or a closure with no range covers the whole bank, and one with no
`--until` lasts until you end it.

    litter log                       # lists the entries, with their numbers
    litter end 6 --until 2026-12-20  # gives a flood or a closure its last day
    litter remove 4                  # removes a mistake
    litter remove-bank south         # refused here, since south has an entry

It exits with 1 if an entry is refused or the file can't be used, 2 for a mistake in the command
line, and 3 if the output couldn't be written. NOTES.md has the rules behind the estimates and plans.

## What's proved
These hold for any entries and any date, whenever the command gives an answer.
- The shares of each cleanup add up exactly to its bags, and the parts' totals add up exactly to all
  the bags reported by that date.
- A part is only ever "last cleared" on a day when a crew finished all of it, and it isn't "cleared"
  if an unfinished cleanup covered it on a later day.
- A part is unknown unless a cleanup has covered all of it.
- No recommended stretch has a metre that's closed or flooded on the plan's date.
- No two crews' outings overlap, and none is longer than the reach.

## What's only tested
- That the parts cover each metre once, and that bags go to the parts that were likely to hold them.
- The refill rates and the bags waiting, including that an unfinished stretch always has some. They're
  estimates, tested on worked examples and on a simulated river, and not yet on a real one.
- That crews get outings at all, that an outing fits its crew's bags and is the best that's left, and
  that a plan includes bank that's due for a check.
- Reading the command line, and printing the answers.
- That an entry is saved whole or not at all after a crash or a power cut, and that runs at the same
  time take turns.

That the entries fit their banks is checked each time the file is read or saved. With 10,000 cleanups
on 50 km of bank, a plan for 20 crews takes about 1.5 seconds.
