# Notes

## Rules that must always hold
1. Purchases on one card never slip under a limit that they exceed together, however they overlap
   and in whatever order they arrive. Nor is one judged on more than a window's worth: a rule's totals
   of one length come from one window. With `--state` and the same rules, that holds across runs too.
2. An early decision is the one that waiting for every lookup would have given.
3. A resent purchase gets the same answer, and counts once. With `--state`, that holds across runs,
   whatever their rules.
4. Every purchase is answered by the deadline, whatever the lookups do, apart from the limits that
   README.md lists. With a working disk that includes saving, however much is remembered.
5. The fallback is only used once time is up. That's never in the first half of the deadline, and never
   because of a long-past save or of another purchase's lookup that's waiting for a retry. It never lets
   through what a rule is known to decline.
6. No fact is requested unless it could change the answer.
7. The review list is short, and nothing that's left off it outranks what's on it. With `--state`,
   it's the list that one run would make from all the remembered decisions that haven't been cleared,
   in their order.
8. With `--state`, an answer is saved before it's written, even if a slow disk makes it late, and is
   then never forgotten or changed, however the run ends. Any other purchase is remembered whole or not
   at all, and what a crash leaves never stops the next start.
9. A cleared card stays off the list until a later decision on it deserves review, and clearing never
   changes an answer or a total. "Later" goes by when it was decided, and not by the purchase's date, and
   a resend isn't a decision. Once `Cleared.` is printed, that lasts through restarts and crashes.
10. Stopping a worker never silently loses a purchase or an answer.

## Other rules

### Input
- A line can be up to 65,536 bytes, and each name in it up to 1,000. A longer line is refused without
  its id. Blank lines and unknown fields are ignored.
- An amount is from 0 to 9,999,999,999.99, the most that a card network carries. There are no refunds,
  and only one currency.
- Towns are compared without regard to case or outer spaces. Ids, merchants and devices are compared
  exactly.

### Rules and totals
- Windows follow the purchase's own `at`, which is trusted. Only the deadline follows the worker's
  clock.
- A rule whose conditions on one measure contradict each other or its range, such as
  `merchant.risk > 100`, is refused as a mistake. Other rules that can never match, such as
  `amount > 100 and spend 1h < 50`, are accepted.
- While earlier purchases are in progress, a total is taken to be any number in its range. So if it
  can only be 20 or 220, a fact that matters between 100 and 150 is still looked up. Likewise, if it's
  up to them whether one window meets a rule, that's taken to be open for each rule by itself.
- Of the windows that a reason could give, it gives the busiest that's sure to meet the rule, whatever
  becomes of the purchases in progress. A total that the rule names twice ranks them from where it's
  first named.

### Time and lookups
- Time is up when a tenth of the deadline is left, which is kept for answering. Up to half is kept if
  that's too little for the backlog: 20 microseconds for each answer that's owed, one more per rule
  if it's a resend, and four times the longest that each purchase has taken to judge so far. With
  `--state`, twice the slowest save that ended in the last 10 seconds is added, within that half. No
  input is read while the backlog needs that half.
- A run with `--state` saves an empty record before it reads anything, to time the disk. If that
  fails, it exits with 3, and answers not even a resend. It times the disk again if a purchase is
  waiting and nothing has been saved for five seconds.
- A lookup that fails is tried again after a quarter of the deadline, and one that's stuck is started
  again after a whole deadline, for as long as a purchase needs it.
- Purchases that need the same fact at the same time share a lookup, but facts aren't cached. One that
  joins a lookup that has failed or been stuck shares its retry.

### Writing and stopping
- If nobody reads the answers, the worker goes on reading purchases, and holds the answers.
- When a stopping run gives up on its reader, what it has decided is still saved and listed, and the
  purchases in progress are dropped. The summary counts the answers that were written. Only one of over
  4,096 bytes can be cut off in a pipe.
- A pipe only shows that it's being read once 4,096 bytes have been taken, so a reader that needs over
  five seconds for those counts as taking nothing.
- A stop waits for a slow disk, and for standard error to take the list and the summary.

### The state folder
- Remembered decisions stand, even if they exceed a new limit. Refused lines aren't remembered.
- A decision whose save failed is left off that run's review list. It may still be remembered.
- On a folder that no run has used, `list` prints the empty list.

### The review list
- `--top` is at most 1,000. `--review` can't name a file that the run reads, answers to or logs to, or
  one in the state folder.
- The cards that a cleared one had kept off the list move up, and a card can be cleared while it's too
  low to be shown.
- `clear` covers the card's decisions that are in the folder when it reads it. A purchase that's still in
  progress, or whose decision has yet to be saved, counts as later.
- Of two `clear`s of the same decisions at once, one prints `Cleared.` and the other `Nothing to clear.`
  One that's killed or exits with 3 has cleared the card wholly or not at all, and a power cut may
  still undo that.
- A run that can't read the clearings says so, goes on answering and keeps trying. If it still can't at
  its end, it hands over the list that it has, and exits with 3.
