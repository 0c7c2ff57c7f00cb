# Notes

## Open questions about the spec
- **Must a restart remember anything?** The spec speaks of no storage, so totals, answers and the
  review list last for one run, and none is forgotten during it. A purchase that's resent to a new
  run is screened afresh.
- **Whose clock do the windows follow?** The purchase's own `at`, which is trusted, so that a
  made-up day can be screened in seconds. Only the deadline follows the worker's clock.
- **Does a declined purchase count toward a limit?** No, since no money was spent. One that's sent
  to review goes through, and counts.

## Rules that must always hold
1. Purchases on one card never slip under a limit that they exceed together, however they overlap
   and in whatever order they arrive.
2. An early decision is the one that I'd have got by waiting for every lookup.
3. A resent purchase gets the same answer, and counts once.
4. Every purchase is answered by the deadline, whatever the lookups do. The fallback is only used
   once time is up, and never lets through what a rule is known to decline.
5. No fact is requested unless it could change the answer.
6. The review list is short, and nothing that's left off it outranks what's on it.

## Other rules
- A rule that can never match, such as one with `merchant.risk > 100`, is refused as a mistake.
- Towns are compared without regard to case or outer spaces. Ids, cards, merchants and devices are
  compared exactly.
