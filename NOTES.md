# Notes

## Open questions
- **Can someone get off at the stop where they got on?** We say no. People get off first, so a trip
  is inconsistent if more get off than the bus arrived with, even where those who then get on would
  cover the gap. So nobody gets off at a trip's first stop, or on at its last.
- **What is the allowed correction?** The spec gives no figure. We allow 10% of all that a trip's
  surveyor counted, ons and offs together, and the analyst can change that. It's strict on quiet
  trips: 3 on and 2 off needs 20%.
- **What is crowded?** The spec gives no figure here either. We say 50 people or more, on every
  route, and the analyst can change that.

## Rules that must always hold
1. Corrected counts are whole people, the load never goes negative, and everyone who boards gets
   off.
2. A trip that's already consistent is left alone.
3. Corrections are proportional, and no larger than the trip needs, so no trip is excluded that a
   smaller correction could have saved.
4. A trip that needs more than the allowed correction is in no average, and every other trip is.
5. Every trip that was loaded stays visible, with its raw counts as the surveyor wrote them.
6. The jump keys reach every crowded stretch and every excluded trip of a route, and nothing else.
