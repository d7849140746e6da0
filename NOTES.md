# Notes

## Open questions
- **Should a slice with no past be ranked?** A version that was first deployed during the incident
  has no requests before it, so nothing shows that its rate got worse. The minimum sample is applied
  to both windows, and such a slice isn't ranked. If it fails often, it's listed among the unranked
  slices with its counts, so that a bad deploy is still seen.
- **What is "the excess"?** It's taken to be the errors during the incident beyond what the overall
  rate before it would give for the same number of requests. The windows may then differ in length.
- **Does "any filter" include "not"?** It's taken to. Slices that overlap are kept apart by asking
  for one slice without the requests of another.

## Rules that must always hold
1. No error is credited to two slices.
2. What's explained and what remains add up exactly to the total.
3. A slice is never blamed merely for getting busier.
4. A slice with too few requests, or with counts that can't be right, is never ranked.
5. The metrics service is never asked more often than the budget allows.
