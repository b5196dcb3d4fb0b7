# Reviews

## 2027-01-08, at 1fc14b0
Two bugs: one that spoils whole plans, and one that's slight. None was found in folding, gates or saving.

### Bug 1. A few metres set the refill guess for the whole river
    litter bank north 3000
    litter cleanup north 0-1500 15 finished --date 2026-10-03
    litter cleanup north 2000-2020 10 finished --date 2026-10-03
    litter cleanup north 2000-2020 6 finished --date 2026-10-10
    litter plan 8 5 3 --date 2026-11-07

- **It did:** sent 8 people to north 0-16 for "about 24" bags, and 5 to north 16-26 for "about 15", with
  nothing to mark these as guesses. That day's status has ~2250.0 waiting on north 0-1500, whose whole
  backlog was 15 bags five weeks before. After `cleanup north 0-1000 6 unfinished --date 2026-11-07`, that
  stretch shows ~1494.0.
- **It should:** give walks of hundreds of metres there, and tens of bags waiting. Without the last
  cleanup, the same crews get 960 m and 540 m. A second visit to 20 m at a weir says little about the rest.

It goes the other way too, from two walks that overlap by a few steps:

    litter bank north 3000
    litter bank south 1200
    litter cleanup south 0-1200 24 finished --date 2026-10-03
    litter cleanup north 0-1500 30 finished --date 2026-10-03
    litter cleanup north 1497-3000 0 finished --date 2026-10-10
    litter plan 8 5 3 --date 2026-12-12

- **It did:** gave no crew an outing, and said "There isn't enough litter on open bank for every crew."
  Ten weeks on, the status has 0.0 waiting on all of both banks.
- **It should:** give about what it does if the last walk is 1500-3000, which is an outing for every crew,
  with ~75.0 waiting on north 0-1500 and ~60.0 on south. Three metres of north can't show that south is clean.

**Why it's a bug:** both follow "A part with no rate of its own uses the average of all the banks" in
NOTES.md, so that rule is at fault too. But SPEC.md asks for outings sized to the crews, where they'll
collect the most. And the owner called checks of 4 to 16 m and ~1494.0 waiting a fault when one first visit
caused them (the ticket in f286c85). Any new logbook is open to it, until a good length has been cleared twice.

### Bug 2. A walk can miss the best by its last metre (slight)
    litter bank north 3000
    litter cleanup north 2000-2100 2 finished --date 2025-06-01
    litter plan 3 3 --date 2026-12-12

- **It did:** gave crew 2 north 0-450, which has no known bags.
- **It should:** give a walk such as north 2099-2549, made downward, whose last metre fills the crew. That
  also has 450 metres that are 559 days unseen, and it has 0.4 known bags. NOTES.md says of checks, "If
  two tie, the most bags wins."

A search of every walk found a better one in 238 of 12,000 small logbooks, mostly in ties like this. No
check was short by as much as one overdue metre, and the worst collection promised 0.2 bags too few. A crew
would hardly notice, so the owner may prefer to loosen the rule.

### For the owner to decide
Each of these is as README.md, NOTES.md or a ticket says, and each was seen.
- **A fold can hide neglected bank.** With 0-850 cleared on 2026-12-01, and 850-1000 cleared on 2025-01-01
  and flooded since, `--fold 200` shows all of 0-1000 as cleared on 2026-12-01. The flood's note is gone,
  and so is the `~`, though 3.7 of the 4.1 waiting is a guess. It matters little with `--fold 10`.
- **One empty visit cancels floods.** Clear 0-1000 of 20 bags, and find none a week later. After a flood it
  still shows 0.0 waiting, and no crew goes until its check is due.
- **The advice to add a bank can resize another file's.** It doesn't name the file. Following it after
  `cleanup north … --file wye.json`, with `bank north 800`, cut litter.json's north from 3,000 m to 800.
  Nothing said that the bank was there already.
- **A check can waste a crew, or never get one.** `plan 10 10` sent ten people to one unvisited metre. A
  lone crew with three days out between plans was never sent on its check.

### What was tried
- **A model written apart from the program,** metre by metre, on 12,000 random logbooks with floods,
  closures and gates. Waiting, Collected, folded rows, the warnings and "No way in to" all agreed, and
  every outing was open, served and within its crew's limits. Only the choice of walk differed (bug 2).
- **Files:** empty, cut short, another program's JSON, a repeated key, a byte-order mark, links, a folder and
  a pipe. Also 180 commands at once, and 40 runs with a kill timed at random. No entry was lost or half
  saved. A save parts a file from its hard links, as any replacement does.
- **Input:** the largest lengths, bags, crews and dates, odd numbers for `--fold` and bags, names in other
  alphabets or with stray spaces, time zones, and ending closures early, late and before they begin.
- **Size:** 10,000 cleanups on 50 km, with and without 100 gates. Plans for 20 crews took under 3 seconds,
  even with a reach of 10 km, and a folded status under 0.3.
