# Reviews

## 2027-01-08, at 1fc14b0
Two bugs: one that spoils whole plans, and one that's slight. None was found in folding, gates or saving.

### Bug 1. A few metres set the refill guess for the whole river
    litter bank north 3000
    litter cleanup north 0-1500 15 finished --date 2026-10-03
    litter cleanup north 2000-2020 10 finished --date 2026-10-03
    litter cleanup north 2000-2020 6 finished --date 2026-10-10
    litter plan 8 5 3 --date 2026-11-07

- **It did:** sent 8 people to north 0-16 for "about 24" bags, and 5 to north 16-26 for "about 15", with
  nothing to mark these as guesses. That day's status has ~2250.0 waiting on north 0-1500, whose whole
  backlog was 15 bags five weeks before. After `cleanup north 0-1000 6 unfinished --date 2026-11-07`, that
  stretch shows ~1494.0.
- **It should:** give walks of hundreds of metres there, and tens of bags waiting. Without the last
  cleanup, the same crews get 960 m and 540 m. A second visit to 20 m at a weir says little about the rest.

It goes the other way too, from two walks that overlap by a few steps:

    litter bank north 3000
    litter bank south 1200
    litter cleanup south 0-1200 24 finished --date 2026-10-03
    litter cleanup north 0-1500 30 finished --date 2026-10-03
    litter cleanup north 1497-3000 0 finished --date 2026-10-10
    litter plan 8 5 3 --date 2026-12-12

- **It did:** gave no crew an outing, and said "There isn't enough litter on open bank for every crew."
  Ten weeks on, the status has 0.0 waiting on all of both banks.
- **It should:** give about what it does if the last walk is 1500-3000, which is an outing for every crew,
  with ~75.0 waiting on north 0-1500 and ~60.0 on south. Three metres of north can't show that south is clean.

**Why it's a bug:** both follow "A part with no rate of its own uses the average of all the banks" in
NOTES.md, so that rule is at fault too. But SPEC.md asks for outings sized to the crews, where they'll
collect the most. And the owner called checks of 4 to 16 m and ~1494.0 waiting a fault when one first visit
caused them (the ticket in f286c85). Any new logbook is open to it, until a good length has been cleared twice.

### Bug 2. A walk can miss the best by its last metre (slight)
    litter bank north 3000
    litter cleanup north 2000-2100 2 finished --date 2025-06-01
    litter plan 3 3 --date 2026-12-12

- **It did:** gave crew 2 north 0-450, which has no known bags.
- **It should:** give a walk such as north 2099-2549, made downward, whose last metre fills the crew. That
  also has 450 metres that are 559 days unseen, and it has 0.4 known bags. NOTES.md says of checks, "If
  two tie, the most bags wins."

A search of every walk found a better one in 238 of 12,000 small logbooks, mostly in ties like this. No
check was short by as much as one overdue metre, and the worst collection promised 0.2 bags too few. A crew
would hardly notice, so the owner may prefer to loosen the rule.

### For the owner to decide
Each of these is as README.md, NOTES.md or a ticket says, and each was seen.
- **A fold can hide neglected bank.** With 0-850 cleared on 2026-12-01, and 850-1000 cleared on 2025-01-01
  and flooded since, `--fold 200` shows all of 0-1000 as cleared on 2026-12-01. The flood's note is gone,
  and so is the `~`, though 3.7 of the 4.1 waiting is a guess. It matters little with `--fold 10`.
- **One empty visit cancels floods.** Clear 0-1000 of 20 bags, and find none a week later. After a flood it
  still shows 0.0 waiting, and no crew goes until its check is due.
- **The advice to add a bank can resize another file's.** It doesn't name the file. Following it after
  `cleanup north … --file wye.json`, with `bank north 800`, cut litter.json's north from 3,000 m to 800.
  Nothing said that the bank was there already.
- **A check can waste a crew, or never get one.** `plan 10 10` sent ten people to one unvisited metre. A
  lone crew with three days out between plans was never sent on its check.

### What was tried
- **A model written apart from the program,** metre by metre, on 12,000 random logbooks with floods,
  closures and gates. Waiting, Collected, folded rows, the warnings and "No way in to" all agreed, and
  every outing was open, served and within its crew's limits. Only the choice of walk differed (bug 2).
- **Files:** empty, cut short, another program's JSON, a repeated key, a byte-order mark, links, a folder and
  a pipe. Also 180 commands at once, and 40 runs with a kill timed at random. No entry was lost or half
  saved. A save parts a file from its hard links, as any replacement does.
- **Input:** the largest lengths, bags, crews and dates, odd numbers for `--fold` and bags, names in other
  alphabets or with stray spaces, time zones, and ending closures early, late and before they begin.
- **Size:** 10,000 cleanups on 50 km, with and without 100 gates. Plans for 20 crews took under 3 seconds,
  even with a reach of 10 km, and a folded status under 0.3.

## 2027-01-08, second review, at f825298
One new bug. The program hasn't changed since the review above, so its two bugs stand.

### Bug 3. A walk that goes a few steps farther makes a lasting heap that isn't there
Two crews work the same stretch on one day, and one of them stops 3 m farther on:

    litter bank north 1500
    litter cleanup north 0-1500 36 finished --date 2026-01-03
    litter cleanup north 0-1000 12 finished --date 2026-01-31
    litter cleanup north 0-1003 12 finished --date 2026-01-31
    litter plan 3 3 3 --date 2026-02-28

- **It did:** sent crew 1 to north 1000-1010 for "about 9" bags. That day's status gives north 1000-1003 a
  refill of 722.8 with no `~`, and 8.74 bags collected, while 0-1000 has a refill of 3.8. Walking the whole
  bank doesn't wear it off. After `cleanup north 0-1500 36 finished` on the 28th of each month from February
  to November, those 3 m have 659.2 and 93.28 of the 420 bags, and on 2026-12-28 crew 1 gets a walk of 28 m.
- **It should:** give about what it does if the two reports are entered the other way round, or both say
  0-1000. Then crew 1 gets 188 or 189 m, and 0-1000 has a refill of 6.0. The other way round, the 3 m have
  a refill of 3.0, and 0.49 bags by November. Nothing that was reported says that they differ from the rest.

It also happens with one crew a day, where a walk runs a little past bank that was once found empty:

    litter bank north 1500
    litter cleanup north 0-1500 30 finished --date 2026-01-03
    litter cleanup north 0-1000 0 finished --date 2026-01-10
    litter cleanup north 1000-1500 12 finished --date 2026-01-10
    litter cleanup north 0-1020 24 finished --date 2026-02-07
    litter plan 3 3 3 --date 2026-03-07

- **It did:** put about 20 of the 24 bags on the last 20 m, whose refill is 206.1 beside its neighbour's
  24.0. Crews 1 and 2 get 11 m and 18 m, and 0-1000 has 3.5 waiting.
- **It should:** give about what it does if the last walk is 0-1000, which is 47 m for each crew, and 19.6
  waiting on 0-1000.

**Why it's a bug:** both follow NOTES.md's rule that bags are shared "in proportion to the litter that each
part was expected to hold", so that rule is at fault too. But SPEC.md asks the program to learn where litter
returns, and here a few steps, or the order of typing, decide that. The owner says that walks do end a few
steps apart (TICKET.md), and NOTES.md allows for a second crew on one day. It isn't bug 1 again: the wrong
rate is the part's own, and it stays once all of the bank has been cleared many times.

### For the owner to decide
Each of these was seen. The first four are as NOTES.md says, or leaves open.
- **One day can set the refill for the whole river,** as a few metres do in bug 1. Clear 0-1500 and 1500-3000
  of 15 bags each on 2026-10-03, and take 5 more from 0-1500 the next day. On 2026-12-12 they have 345.0 and
  ~350.0 waiting, and 8 people get 103 m. With those 5 bags on the first day, it's ~75.0 each and 480 m.
- **Correcting an entry can make unfinished bank look clean.** One crew finishes, and a second leaves the
  same stretch unfinished that day. Remove the first entry and enter it again with the right bags, and the
  stretch shows "cleared", with no warning.
- **One flood that's reported on three days counts as three,** even while the first is still in force.
  Waiting went from 26.4 to 69.3.
- **The same cleanup entered twice is taken without a word.** It doubled a refill, from 5.0 to 10.0.
- **A mistyped `--file` looks like empty records.** `status` and `plan` say "There are no banks yet" and exit
  with 0, even if the folder doesn't exist. So does `status -f 10`, a likely slip for `--fold 10`.

### What was tried
The first review compared the program with its rules, so this one mostly asked whether the rules give good
answers over time.
- **Following the plans** through the built program on 32 made-up rivers, for two to five years, with uneven
  weeks, whole bags, and walks that ended up to 5 m from where they were meant to. No false heap arose there.
  On rivers with weirs, up to 41 of 312 outings found under a fifth of what was promised.
- **Checks that might creep** into unvisited bank a metre at a time, on 54 more rivers. Four checks took just
  one metre of it, but all of it was visited within five years.
- **2,000 random logbooks,** half of them with extreme lengths, bags and dates together, and with extreme
  crews, reach and carry. None crashed. Entering different days in another order, or adding an entry and
  removing it, changed no figure or outing.
- **Input and saving:** malformed dates and ranges, repeated options, odd values of TZ, a save that runs out
  of room, a file's permissions, and full or closed output. Nothing was lost.
- **Size:** 10,000 cleanups with hardly any litter, 2,000 floods, 200 banks, and all of the bank overdue. The
  slowest plan for 20 crews took about 5 seconds.
