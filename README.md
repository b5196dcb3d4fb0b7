# Where Litter Returns

`litter` is a command for a river charity that has more bank to clean than its volunteers can cover. You
tell it what each crew collected. It learns how fast each stretch of bank refills, and recommends where
the next crews will collect the most, along with some places that nobody has checked lately.

Build it with `stet release -o out/litter`, and put out/ on your PATH. It keeps its records in
litter.json in the current folder, or in the file that `--file` names. You can follow the examples on
this page in order, starting in an empty folder.

## Using it
Name each bank and give its length in metres. A stretch is a range of metres along a bank. After an
outing, enter the stretch, the bags and whether the crew finished. A date that's left out is today.

    litter bank north 3000
    litter bank south 1200
    litter cleanup north 0-900 18 finished --date 2026-10-03
    litter cleanup north 600-1500 15 finished --date 2026-10-17
    litter cleanup north 0-600 9 finished --date 2026-11-07
    litter cleanup north 600-1500 12 unfinished --date 2026-11-21
    litter flood north 0-900 --date 2026-12-01 --until 2026-12-04
    litter close south 0-400 --date 2026-12-10

See what's known, and then plan for crews of 8, 5 and 3 people:

    $ litter status north --date 2026-12-12
    Stretch          State                     Last cleared  Refill  Waiting  Collected  Notes
    north 0-600      cleared                   2026-11-07       3.0     16.7      21.00  1 flood since the last visit
    north 600-900    unfinished on 2026-11-21  2026-10-17       5.0     14.1      13.51  1 flood since the last visit
    north 900-1500   unfinished on 2026-11-21  2026-10-17         ?    ~12.7      19.49
    north 1500-3000  unknown

    Collected up to 2026-12-12: 54 bags.
    Refill is in bags per km per week. ~ marks a guess, until a part is cleared twice.

    $ litter plan 8 5 3 --date 2026-12-12
    Outings for 2026-12-12
    Crew  People  Stretch           Walk  Bags      Why
       1       8  north 244-900    656 m  about 24  most litter
       2       5  north 900-1500   600 m  about 13  most litter
       3       3  north 1500-1951  451 m  unknown   never visited

    Stay away from:
      south 0-400, closed until further notice (entry 6)

If a crew is expected to find a bag or more beyond what it can fill, as at a heap, a line under the
table says so.

A plan assumes that a volunteer fills 3 bags and that a crew can cover 1,500 m. `--bags-each` and
`--reach` change those, and neither is learned. A flood or a closure with no range covers the whole bank,
and one with no `--until` lasts until you end it.

The command exits with 1 if an entry is refused or the file can't be used, 2 for a mistake in the command
line, and 3 if the output couldn't be written. NOTES.md has the finer rules behind the estimates and plans.

## Gates
Name the bridges, stiles and other ways on to a bank, and plans send each crew in by one.

    litter gate north 400 "Mill Bridge"
    litter gate north 1500 Weir

    $ litter plan 8 5 3 --date 2026-12-12
    Outings for 2026-12-12
    Crew  People  Stretch           Walk  Bags      Why            Gate
       1       8  north 244-900    656 m  about 24  most litter    Mill Bridge
       2       5  north 900-1500   600 m  about 13  most litter    Weir
       3       3  north 1500-1951  451 m  unknown   never visited  Weir

    No way in to:
      north 2250-3000

    Stay away from:
      south 0-400, closed until further notice (entry 6)

All of an outing is within 750 m of its gate, with nothing closed or flooded in between. `--carry`
changes the 750. A bank with no gates can be entered anywhere. A gate's name begins with a letter and
has no `-`, and can stand for either end of a range.

    $ litter close north "Mill Bridge-Weir" --date 2026-12-14 --until 2026-12-18
    Entry 7: north 400-1500 from 2026-12-14, closed until 2026-12-18.

Entries are kept in metres, so moving or removing a gate changes none of them.

    litter gate north 1450 weir    # moves the gate
    litter gates                   # lists the gates
    litter remove-gate north Weir

## Changing what you've entered
Each cleanup, flood and closure has a number, which you use to end it or remove it.

    litter log                       # lists the entries, with their numbers
    litter end 6 --until 2026-12-20  # gives a flood or a closure its last day
    litter remove 6                  # removes a mistake
    litter remove-bank south         # only works once the bank has no entries or gates

## Two cleanups on one day
Cleanups on one day count in the order that you enter them, so the last one says whether the bank was
left finished. If a new one shares any bank with others on its day, `cleanup` lists them. Here the first
crew's entry is removed, and entered again with the right bags:

    litter bank east 1000
    litter cleanup east 0-1000 21 finished --date 2026-10-03   # entry 8
    litter cleanup east 0-1000 5 unfinished --date 2026-10-03  # entry 9
    litter remove 8

    $ litter cleanup east 0-1000 12 finished --date 2026-10-03
    Entry 10: east 0-1000 on 2026-10-03, 12 bags, finished.
    It counts as later than entry 9: east 0-1000 on 2026-10-03, 5 bags, unfinished.

Entry 9's crew really came later, so the stretch now wrongly shows as cleared. To put the order right,
remove each cleanup that really came later, and enter them again in the order that they happened:

    litter remove 9
    litter cleanup east 0-1000 5 unfinished --date 2026-10-03

## A shorter status
Where two walks ended a few steps apart, a status has a row for just those metres. This example keeps
its records in a file of its own.

    litter bank west 1200 --file brook.json
    litter cleanup west 0-600 12 finished --date 2026-10-03 --file brook.json
    litter cleanup west 600-1200 6 finished --date 2026-10-03 --file brook.json
    litter cleanup west 0-600 12 finished --date 2026-11-07 --file brook.json
    litter cleanup west 597-1200 9 finished --date 2026-11-21 --file brook.json

    $ litter status --date 2026-12-12 --file brook.json
    Stretch        State    Last cleared  Refill  Waiting  Collected  Notes
    west 0-597     cleared  2026-11-07       4.0     11.9      23.88
    west 597-600   cleared  2026-11-21       3.4      0.0       0.13
    west 600-1200  cleared  2026-11-21       2.1      3.9      14.99

    Collected up to 2026-12-12: 39 bags.
    Refill is in bags per km per week. ~ marks a guess, until a part is cleared twice.

`--fold` folds each row that's shorter than you say into the nearest long row above it, or failing that,
below it.

    $ litter status --fold 10 --date 2026-12-12 --file brook.json
    Stretch        State    Last cleared  Refill  Waiting  Collected  Notes
    west 0-600     cleared  2026-11-07       4.0     12.0      24.01
    west 600-1200  cleared  2026-11-21       2.1      3.9      14.99

    Collected up to 2026-12-12: 39 bags.
    Refill is in bags per km per week. ~ marks a guess, until a part is cleared twice.

Waiting and Collected are totals, and the other columns are the long row's. Some short rows may remain,
since nothing folds across banks, or into or past a closed or flooded row. Nor is unfinished bank ever
folded into a cleared row, or visited and unvisited bank into one. Plans and records aren't affected.

## Limits
- What unvisited bank holds is only a guess. It's the average of all first visits, along with a made-up
  one that found 20 bags on a kilometre. It sizes walks on unvisited bank, and sways the shares and
  estimates of the first cleanup there, but it's never shown.
- The average rate, which stands in where a part has none of its own, includes a made-up measurement of
  20 bags on a kilometre in 28 days. Until you've measured a good deal more than that, guesses stay near
  5 bags a km a week, however clean or dirty the river is.
- Nobody knows where on a walk its bags were. Any beyond what was expected are spread along it, with each
  metre counting as 30 plus the days since its last visit, or 395 if it's unvisited. Those figures aren't
  learned. So a real trap is learned slowly from walks that run past it, and its neighbours get some of
  its litter. On a simulated river, weirs of 30 bags a km a week showed 21 to 28 after a year. Reporting
  such a place as a stretch of its own avoids that.
- A rate that rests on fewer than 7 days has the rest made up at 5 bags a km a week, so a place that
  really refills in a day looks slower at first. From 7 days on a rate is taken as it is, even from one
  odd week on a few metres, and it has no `~` either way.
- A flood is guessed to leave as much litter as 30 ordinary days, whatever its size. That isn't learned,
  and on bank whose rate is 0 it comes to nothing.
- Floods with no dry day between them count as one, even if the river really rose twice. So a flood that
  you never end hides the litter of every later one on the same bank, where they overlap.
- A scrap of bank may get a check. If one metre is all that's overdue, a crew of ten may get just that
  metre while litter waits elsewhere.
- A lone crew checks on every third day out, counting the days that have any cleanup. If there are
  always three of those between plans, its turn comes every time or never. When it doesn't go, the
  check is left to anyone who has time.
- The largest crew chooses first, so the total for all the crews may not be the best possible.
- Once a bank has a gate, whatever its gates don't serve gets no crew and no check. Each plan lists it.
- Records from before there were gates still open. Once they've been saved again, an older `litter`
  can't read them.
- With 10,000 cleanups on 50 km of bank, a plan for 20 crews takes about 2 seconds, with 100 gates or
  with none.

## What's proved
These hold for any entries and any date, whenever the command gives an answer. They're proved of what
the program works out, and only the two under "Printing" reach as far as what it prints. Each group has
one of the same name under "What's only tested", which says where its proofs stop.

**The bank** (`Survey.of` in src/survey.stet). These count the cleanups up to the date that's asked for.
- Each metre of each bank is in just one part, and no cleanup has walked only some of a part.
- The shares of each cleanup add up exactly to its bags, and only go to parts that it walked. The
  parts' totals add up exactly to all the bags reported.
- A part's "last cleared" is the latest day on which a crew finished it. After an unfinished cleanup,
  no metre of that is "cleared" until a later crew finishes, even if both came on one day.
- A part's last visit is the latest day on which a crew was there.
- A part is unknown exactly when no cleanup has covered any of it.

**Sharing a report** (`share_report` in src/shares.stet)
- When a report has more bags than its whole walk was expected to hold, by over a billionth, no part gets
  less than it was expected to hold, before rounding. The proof supposes that amounts are from 0 to 10^30.

**Plans** (`plan` in src/plans.stet)
- No recommended stretch has a metre that's closed or flooded on the plan's date.
- No two recommended stretches overlap, and none is longer than the reach.
- On a bank with gates, each recommended stretch is given a gate that serves it: both ends are within the
  carry, and nothing on the way is closed or flooded. Of those gates, it's the nearest to the farther
  end, and on a tie the one at the lower metre. On a bank with no gates, none is given.
- A metre of bank is listed as having no way in exactly when it's open, and its bank has gates but none
  serves it.
- A plan's own count of the litter on an outing is at most what the crew can fill, plus what's on one
  metre of the walk. That count includes the guess for unvisited bank, so it isn't always the figure
  under "Bags". The proof allows a millionth for rounding, and supposes that amounts are from 0 to 10^30.

**Checks** (also `plan`). These are about bank that's open and has a way in. It's overdue if nobody has
ever visited it, or nobody has for 90 days.
- If any bank is overdue, a crew is sent to some of it. With a lone crew, the plan may name some for
  anyone who has time instead.
- No crew is left without an outing while some overdue bank has nobody going to it.
- Once bank has gone unseen for over 365 days, each check includes some of whichever has waited longest,
  leaving out what earlier-choosing crews have taken. So does the place for anyone who has time. Unvisited
  bank has waited 365 days, or since the earliest cleanup on any bank if that's longer.

**Entries** (src/logbook.stet and src/main.stet). The first three are about the records in memory.
- Adding, ending or removing an entry changes just that entry.
- Adding, resizing or removing a bank changes no entry and no other bank. A bank that has entries or
  gates can't be removed.
- Adding, moving or removing a gate changes just that gate, and no entry.
- `status`, `plan`, `log` and `gates` save nothing. Any other command saves at most once, and only
  succeeds if that save did.

**Folding** (`rows` in src/folds.stet)
- Folding puts each part in just one row, in the same order.
- A folded row is one long part and scraps from the same bank, none of them closed or flooded.

**Printing** (src/reports.stet). These go as far as the words in each cell.
- In a status, folded or not, an unknown part's row says "unknown" and has no figures. A row only says
  "cleared" if all its parts are.
- In a plan, an outing that's all on unknown bank has "unknown" for its bags.

## What's only tested
No proof says that an estimate of litter is a good one. The refill rates, the bags waiting and the size
of each share are compared with a plain model, on generated cleanups, floods and closures. They're also
tried on a simulated river, but not yet on a real one. The rules below are tested, and aren't proved.

**The bank**
- An unfinished stretch always has some litter waiting.
- A few metres can't sway the average rate much, and a few days can't sway a part's own rate much.
- Reporting a flood again adds no litter.

**Sharing a report**
- What each part was expected to hold is worked out and added up correctly, and each gets the right share.
- A walk that goes a few steps farther doesn't make a heap there.

**Plans**
- Each walk stays on its bank, and is the best that's left, whether it's to collect or to check. It can
  miss the best by what's on one metre.
- A crew gets an outing when there's only litter to go for.
- A plan's count of the litter on an outing, and the figure under "Bags", are added up correctly.
- The list of what has no way in is joined up, is in order and ends where the bank does.

**Checks**
- The right crews go on checks, a lone crew takes its turn, and every metre's turn comes.
- The place for anyone who has time fits the crew's bags.

**Entries**
- The command line is read correctly, names are matched, and a gate in a range stands for its metre.
- Each command saves its own change to the file, and nothing else.
- Each kind of change is saved whole or not at all after a crash or a power cut, and runs at the same
  time take turns.

**Folding**
- Every scrap that can fold does, and into the right row.
- A status prints every row, with the right Stretch and totals.

**Printing**
- The tables are laid out correctly. What `status` and `plan` print for generated logbooks is read back
  and checked against the entries. A partly unvisited walk, say, only has a figure for its visited metres.
- Unfinished bank shows at least 0.1 waiting in a status, and at least "about 1" in a plan.
- A plan prints its gates, and what has no way in.
- A plan warns of each crew that's expected to find a bag more than it can fill, and of no other.
- `cleanup` names each entry that it counts as later than, and no other.
- Running the hint for a flood or a closure ends that one, in the file that was named.

## What's checked as it runs
Each time the file is read or saved, it's checked that the entries and gates fit their banks, that no
two banks share a name, or entries a number, and that no two gates on a bank share a name or a metre.
Each share is checked to be a number as it's rounded, and the proof about a surplus relies on that.
It isn't proved that the command never crashes.

## Working on it
Run `stet prove` for the proofs, and `stet test --scripts` for the tests. Each subject's tests are in a
.tests file in src/, and the helpers that they share are in src/testing/. The terms that the proofs of
the larger modules use are in the files whose names end in _rules.stet.
