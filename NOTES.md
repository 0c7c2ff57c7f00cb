# Notes

## Open questions about the spec
- **Must a restart remember anything?** The spec speaks of no storage, so totals, answers and the
  review list last for one run, and none is forgotten during it. A purchase that's resent to a new
  run is screened afresh, and a new run starts its review file empty.
- **How does the analyst clear an entry from the review list?** The spec doesn't say, so it only
  leaves when it's outranked.
- **Whose clock do the windows follow?** The purchase's own `at`, which is trusted, so that a
  made-up day can be screened in seconds. Only the deadline follows the worker's clock.
- **Does a declined purchase count toward a limit?** No, since no money was spent. One that's sent
  to review goes through, and counts.
- **How closely must "could change the answer" be worked out?** While earlier purchases are in
  progress, each total is taken to be any number in its range, since finding the sums that can really
  come up is too slow for a burst. So if the total can only be 20 or 220, a fact that matters between
  100 and 150 is still looked up, and the purchase waits. No answer is wrong because of it.
- **In an overload, which gives way: the deadline or the lookups?** The deadline, as the sender sees it.
  It runs from when a line is read, and every purchase gets at least half of it for its lookups, so
  the rest of a burst waits to be read. At 200 ms that starts at about 3,500 waiting purchases. The
  other way is to give them the fallback at once, which lets a flood get a bad purchase through.
- **May the worker give up on rules that are too hard to judge in time?** It doesn't, so such rules
  make every answer late (README.md has figures). Giving up would mean some fallbacks for purchases
  that weren't really in doubt.
- **Should it stop reading when nobody reads its answers?** It goes on, and holds them, so that a
  sender which writes everything first can't get stuck.

## Rules that must always hold
1. Purchases on one card never slip under a limit that they exceed together, however they overlap
   and in whatever order they arrive. Nor is one judged on more than a window's worth.
2. An early decision is the one that I'd have got by waiting for every lookup.
3. A resent purchase gets the same answer, and counts once.
4. Every purchase is answered by the deadline, whatever the lookups do. The fallback is only used
   once time is up, which is never in the first half of the deadline, and it never lets through what a
   rule is known to decline.
5. No fact is requested unless it could change the answer.
6. The review list is short, and nothing that's left off it outranks what's on it.

## Other rules
- A rule whose conditions on one measure contradict each other or its range, such as
  `merchant.risk > 100`, is refused as a mistake. Other rules that can never match, such as
  `amount > 100 and spend 1h < 50`, are accepted.
- Towns are compared without regard to case or outer spaces. Ids, cards, merchants and devices are
  compared exactly.
- A purchase that arrives out of order is in several windows, some of which end after it. Each of its
  totals is that of the busiest one, so `spend` and `towns` may come from different windows.
- Time is up when a tenth of the deadline is left, which is kept for answering. Up to half is kept if
  that's too little for the backlog: 20 microseconds for each answer that's owed, one more per rule
  if it's a resend, and four times the longest that each purchase has taken to judge so far.
- No input is read while the backlog needs that half, so in an overload the rest waits with its
  sender.
- The fallback is moved to the nearest outcome that's within the range still possible. With
  `fallback decline`, a purchase that only a review rule could match is sent to review.
- A lookup that fails is tried again after a quarter of the deadline, and one that's stuck is started
  again after a whole deadline, for as long as a purchase needs it.
- Purchases that need the same fact at the same time share a lookup, but facts aren't cached.
- When more lookups are needed than `--lookups` allows, the newest purchase's go first.
- An amount is from 0 to 9,999,999,999.99, the most that a card network carries. There are no refunds,
  and only one currency.
- `--top` is at most 1,000. `--review` can't name a file that the run reads, answers to or logs to.
- A line can be up to 65,536 bytes, and each name in it up to 1,000. A longer line is refused without
  its id.
- Blank lines and unknown fields in the input are ignored.
