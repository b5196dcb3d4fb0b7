# Notes

## Open questions about the spec
- **How is a place named?** The spec doesn't say. Here a bank has a name and a length, and a stretch
  is a range of metres along it. The two sides of a river are two banks.
- **What does a flood do?** Here it keeps crews away until someone enters its last day, and leaves as
  much litter as 30 ordinary days. That figure is a guess, and isn't learned.
- **How much can a crew do?** The spec's reports don't include the crew's size, so this can't be
  learned. A plan assumes 3 bags a volunteer and 1,500 m a crew, and has options for both.

## Rules that must always hold
1. The bags shared among stretches add up exactly to the bags that we reported.
2. An unfinished cleanup never resets a stretch to clean.
3. Bank that nobody has visited is shown as unknown.
4. No crew is sent to a stretch that's closed or flooded that day.
5. Two crews are never sent to the same place, and no outing is too big for its crew.
6. Places that nobody has checked lately keep turning up in plans.
7. What we've entered is never lost or half saved.
