# Notes

## Open questions about the spec
There are none.

## Rules that must always hold
1. The bags shared among stretches add up exactly to the bags that we reported.
2. An unfinished cleanup never resets a stretch to clean, and an unfinished stretch never looks clean.
3. Bank that nobody has visited is shown as unknown.
4. No crew is sent to a stretch that's closed or flooded that day.
5. Two crews are never sent to the same place, and only a walk's last metre may overfill its crew. When
   the bags expected on an outing's visited bank are at least one more than its crew can fill, the plan
   says so.
6. Places that nobody has checked lately keep turning up in plans. If we carry out the checks that
   plans give us, open bank is only passed over for ever where plans say there's no way in.
7. What we've entered is never lost or half saved.
8. On a bank with gates, everyone can get from their gate to all of their stretch, within the carry and
   without crossing closed or flooded bank.
9. Adding, moving or removing a gate never changes an entry.
10. Each metre of the banks that a status shows is in exactly one row, in the same order, folded or not.
11. Folding only changes what a status prints, and never a plan or our records.
12. When a report has a surplus, no part of its walk gets less, before rounding, than it was expected to
    hold.
13. Reporting a flood again, on bank and days that it already covers, adds no litter.

## Other rules
These add to the rules in SPEC.md and README.md.

### Entries
- The two sides of a river are two banks.
- The names of banks and gates match whatever their case. Entering a bank again changes its length, but
  not to less than its entries need.
- A range may be given either way round. The same number twice is a mistake in the command line, and a
  range whose gates turn out to put both ends on one metre is refused.
- Bags may have two decimal places, and may be 0.
- A cleanup can't be in the future, but a flood or a closure can. A cleanup on closed or flooded bank
  is accepted as a fact, and doesn't reopen it.
- Entries count in date order, however late they're entered. A day's cleanups count before a flood that
  begins that day. Those that a new cleanup "counts as later than" are listed in entry order.
- The last day of a flood or a closure is still off limits. Ending one leaves any others in force.
  One that's already over keeps its last day, unless `--until` gives another.
- If a file was named, the hint for ending a flood or a closure ends with `--file` and that name. A name
  with anything but ASCII letters, digits and `/._-` is in single quotes, and one that begins with a
  dash follows `--file=`. A name that isn't UTF-8 isn't shown exactly, and has to be typed again.
- A file that's damaged is reported, and never overwritten. A range in the file may be either way round,
  but one that names a gate is damage.

### Gates
- A gate is at a metre from 0 to its bank's length, and has no entry number.
- Its name belongs to its bank, is one line, and may be in any alphabet. It's always shown in its first
  spelling. A name that no gate could have is a mistake in the command line, wherever it's given.
- These are refused, naming the gate: an unknown gate, one past the bank's end or on another's metre,
  shortening a bank past one, and removing a bank that has one. If an entry is in the way too, it's the
  gate that's named.

### Sharing a report
- A report has a surplus if it has more bags than its whole walk was expected to hold, by over a
  billionth. Each part then gets what it was expected to hold, plus its share of the surplus. The days
  that decide that share are calendar days, so floods add none.
- A report with no surplus is shared in proportion to what each part was expected to hold plus a trace,
  so that a part that was once found empty gets some too. The trace is 0.1 bags a km a week, for one day
  more than the part has been refilling.
- Unvisited bank is taken to have been refilling for the longest that any part of the walk has. It's
  expected to hold the average rate's litter for that long, if that's more than the usual guess.
- Shares are rounded once, to hundredths. A later entry that splits the bank more finely can change
  earlier shares, but not their total.

### Estimates
- A rate is the bags taken from one finished cleanup to the next, over the days between. A measurement
  counts for half as much after 180 more days have been measured. Litter builds up without limit.
  Bags taken up to the day of a part's first clearing don't count toward its rate.
- The 7 days that a rate has to rest on are the days that its bags are divided by. So a flood counts as
  30, and an older measurement for slightly less: 3 days and then 4 come to 6.95. Missing days are made up
  in the rate that an unfinished cleanup shows too, but never added to the measurements or the average.
- The average rate and the guess for unvisited bank are each taken over all the banks, metre for metre.
- An unfinished cleanup can raise a rate, but not lower it. It's taken to leave the most of: what was
  expected less what it took, half of what it took, and one bag.
- A status shows at least 0.1 waiting on an unfinished row, and an outing with any unfinished bank says at
  least "about 1". Shares, choices and warnings use the estimate itself.
- A flood only leaves litter, and counts in "floods since the last visit", on metres that weren't already
  flooded on the day before it began. Floods that begin on the same day count as one where they overlap.
  A closure isn't a flood.

### Folding a status
- With `--fold METRES`, a scrap is a row that's shorter than that before any folding, and the others are
  long rows. METRES is a whole number, at least 1. Anything else is a mistake in the command line.
- A cleared scrap may fold into an unfinished row. Scraps never fold into each other, and nothing folds
  past a scrap that stays or that goes the other way.
- A folded row only has a `~` if its long row does. Its Waiting is added up first, and then rounded, or
  raised to an unfinished row's 0.1.

### Plans
- An outing is one unbroken stretch, which ends on the metre that should fill the crew's last bag, even if
  that's its first. Of two that promise as many bags, the shorter wins.
- The warnings that crews can't take all the litter name each whole outing, and come in crew order,
  straight under the table and before any other note.
- A check covers as many overdue metres as it can, each counted by its days unseen. If two tie, the most
  bags wins.
- One crew in three goes on a check, rounded down, and one of two. They're the smallest. If no crew goes,
  the plan names a place for anyone who has time.
- A crew that would come back less than a third full goes on a check instead, if that promises more.
  With nothing to check, and under half a bag to collect, it gets no outing. For a crew that can't
  fill one bag, half of what it can fill is enough. Bags are compared to the nearest thousandth.

### Plans with gates
- A gate at a closure's edge serves the open side. A bank whose gates are all cut off can't be entered.
- Crews may walk past each other, and walking in doesn't use up reach.
- A walk may begin wherever a gate's carry ends, so a new gate can change which of two equally good
  walks is chosen.
- Once any gate exists, the table ends with a column "Gate", which is blank on a bank with no gates.
- Under "No way in to", neighbours are joined, in bank order and then by metre. That list follows every
  other note but "Stay away from". When it appears, the note for a crew with no outing is "There isn't
  enough litter that crews can get to."
