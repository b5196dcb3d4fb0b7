# Notes

## Open questions about the spec
- **Which days make up a rate's "7 days in all"?** We take the days that its bags are divided by. So a
  flood counts as 30, and an older measurement for slightly less: 3 days and then 4 come to 6.95.

## Rules that must always hold
1. The bags shared among stretches add up exactly to the bags that we reported.
2. An unfinished cleanup never resets a stretch to clean, and an unfinished stretch never looks clean.
3. Bank that nobody has visited is shown as unknown.
4. No crew is sent to a stretch that's closed or flooded that day.
5. Two crews are never sent to the same place, and only a walk's last metre may overfill its crew. When
   the bags expected on an outing's visited bank are at least one more than its crew can fill, the plan
   says so.
6. Places that nobody has checked lately keep turning up in plans. If we carry out the checks that
   plans give us, open bank is only passed over for ever where plans say there's no way in.
7. What we've entered is never lost or half saved.
8. On a bank with gates, everyone can get from their gate to all of their stretch, within the carry and
   without crossing closed or flooded bank.
9. Adding, moving or removing a gate never changes an entry.
10. Each metre of the banks that a status shows is in exactly one row, in the same order, folded or not.
11. Folding only changes what a status prints, and never a plan or our records.
12. When a report has a surplus, no part of its walk gets less, before rounding, than it was expected to
    hold.
13. Reporting a flood again, on bank and days that it already covers, adds no litter.

## Other rules
### Entries
- A bank has a name and a length, and a stretch is a range of metres along it. The two sides of a
  river are two banks.
- A bank's name is matched whatever its case. Entering it again changes its length, but not to less
  than its entries need.
- A range may be given either way round. Bags may have two decimal places, and may be 0.
- A cleanup can't be in the future, but a flood or a closure can. A cleanup on closed or flooded bank
  is accepted as a fact, and doesn't reopen it.
- Entries count in date order, however late they're entered. Cleanups on one day count in the order
  that they were entered, and before a flood that begins that day.
- After its usual line, `cleanup` prints "It counts as later than entry …" for each cleanup already entered
  for that day that shares a metre with it, in entry order.
- The last day of a flood or a closure is still off limits. Ending one leaves any others in force.
  One that's already over keeps its last day, unless `--until` gives another.
- If a file was named, the hint for ending a flood or a closure ends with `--file` and that name. A name
  with anything but ASCII letters, digits and `/._-` is in single quotes, and one that begins with a
  dash follows `--file=`. A name that isn't UTF-8 isn't shown exactly, and has to be typed again.
- The advice to add a bank doesn't name the file.
- A file that's damaged is reported, and never overwritten.

### Gates
- A gate is at a metre from 0 to its bank's length, and has no entry number.
- Its name is one line, begins with a letter of any alphabet and has no `-`. Any other is a mistake in
  the command line, in a range and in `remove-gate` too.
- Names belong to their bank, and match whatever their case. Entering one again moves that gate. It's
  always shown in its first spelling.
- These are refused, naming the gate: an unknown gate, one past the bank's end or on another's metre,
  shortening a bank past one, and removing a bank that has one. If an entry is in the way too, it's the
  gate that's named.
- Either end of a range may be a gate on that bank. The entry is kept and shown in metres. Ends that turn
  out the same are refused, while the same number twice is a mistake in the command line.

### Estimates
- A report has a surplus if it has more bags than its whole walk was expected to hold, by over a
  billionth. Each part then gets what it was expected to hold, plus some of the surplus. For that, each
  metre counts as 30 plus the calendar days since its last visit, or as 395 if it's unvisited.
- Any other report is shared in proportion to the litter that each part was expected to hold.
- Shares are rounded once, to hundredths. A later entry that splits the bank more finely can change
  earlier shares, but not their total.
- Unvisited bank is expected to hold (20 + the bags from first visits) / (1,000 + their metres) bags a
  metre. When a report is shared, it's taken to hold at least the average rate's litter for the longest
  that any part of the walk had been refilling.
- A rate is the bags taken from one finished cleanup to the next, over the days between. A measurement
  counts for half as much after 180 more days have been measured. Litter builds up without limit.
  Bags taken up to the day of a part's first clearing don't count toward its rate.
- When a part's own rate, or the rate that an unfinished cleanup shows, rests on fewer than 7 days in all,
  the missing days count at 5 bags a km a week. They're never added to the measurements or the average.
- A part with no rate of its own uses the average of all the banks. Wherever that's used, it includes one
  made-up measurement of 20 bags on 1,000 m in 28 days, so at first it's 5 bags a km a week.
- An unfinished cleanup can raise a rate, but not lower it. It's taken to leave the most of: what was
  expected less what it took, half of what it took, and one bag.
- A status shows at least 0.1 waiting on an unfinished part. Plans and shares use the estimate itself.
- A flood keeps crews away until its last day, and leaves as much litter as 30 ordinary days. That
  figure isn't learned. On bank whose rate is 0, a flood leaves nothing.
- A flood only leaves litter, and counts in "floods since the last visit", on metres that weren't already
  flooded on the day before it began. A closure isn't a flood. Floods that begin on the same day count as
  one where they overlap.

### Folding a status
- With `--fold METRES`, a scrap is a row that's shorter than that before any folding, and the others are
  long rows. METRES is a whole number, at least 1. Anything else is a mistake in the command line.
- A scrap folds into the nearest long row above it, or failing that the nearest below. With neither, it
  stays as it is. Scraps never fold into each other.
- An unfinished scrap only folds into an unfinished row, an unknown one into an unknown row, and a cleared
  one into a cleared or an unfinished row.
- Nothing folds into another bank. A row that's closed or flooded that day stays as it is. Nothing folds
  past a row that stays, or past a scrap that goes the other way.
- A folded row's Stretch, Waiting and Collected cover the long row and its scraps. The rest, including any
  `~`, is the long row's. Waiting is added up first, and then rounded, or raised to an unfinished row's 0.1.

### Plans
- A volunteer fills 3 bags and a crew covers 1,500 m, unless options say otherwise. Neither is learned.
- An outing is one unbroken stretch, which ends on the metre that should fill the crew's last bag. Of
  two that promise as many bags, the shorter wins.
- A walk may miss the best by what's on one metre, whether it's to collect or to check.
- A heap on one metre is still recommended. The warnings that crews can't take it all name each whole
  outing, and come in crew order, straight under the table and before any other note.
- The largest crew chooses first, so the total for all the crews may not be the best possible.
- Bank is due for a check 90 days after its last visit. A check covers as many overdue metres as it
  can, each counted by its days unseen. If two tie, the most bags wins. Unvisited bank counts as
  unseen for 365 days, or since the earliest cleanup on any bank if that's longer.
- When open bank that no earlier-choosing crew has taken is more than 365 days unseen, a check must
  include at least one metre of whichever has gone longest. So must the place for anyone who has time.
- Any overdue bank is worth a check, even if it's one metre and litter is waiting elsewhere.
- One crew in three goes on a check, rounded down, and one of two. They're the smallest. A lone crew
  goes on every third day out, counting the days that have any cleanup. If no crew goes, the plan names
  a place for anyone who has time.
- A crew that would come back less than a third full goes on a check instead, if that promises more.
  With nothing to check, and under half a bag to collect, it gets no outing. For a crew that can't
  fill one bag, half of what it can fill is enough. Bags are compared to the nearest thousandth.
- A walk on unvisited bank is sized by what that's expected to hold. That guess is never shown.
- An outing with any unfinished bank says at least "about 1". Choices and warnings use the estimate itself.

### Plans with gates
- A gate serves a stretch of its bank when both ends are within the carry, and nothing in the stretch, or
  between it and the gate, is closed or flooded that day. The carry is 750 m unless `--carry` says
  otherwise. A gate at a closure's edge serves the open side.
- Crews may walk past each other, and walking in doesn't use up reach.
- On a bank with gates, one gate serves the whole of each outing, and of the place for anyone who has
  time. A bank with no gates can be entered anywhere, but one whose gates are all cut off can't be entered.
- A walk may begin wherever a gate's carry ends, so a new gate can change which of two equally good
  walks is chosen.
- Bank that no gate serves is left out of every choice, including which has been unseen longest.
- Once any gate exists, the table ends with a column "Gate", which is blank on a bank with no gates. Of
  the gates that serve a stretch, a plan names the one with the shortest carry from the farther end, and
  on a tie the one at the lower metre.
- "No way in to" lists all the open bank that no gate serves, on banks with gates. Neighbours are joined,
  in bank order and then by metre. It follows every other note but "Stay away from". When it appears, the
  note for a crew with no outing is "There isn't enough litter that crews can get to."
