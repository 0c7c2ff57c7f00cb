# Reviews

## 2027-01-09, after `clear` was added (f76bc55)

One bug: a long review file makes answers late. I found no wrong answer, lost data or panic beyond the
gaps that README.md and NOTES.md already name.

### Bug: keeping a long `--review` file makes answers miss the deadline

**Input.** 1,000 cards are flagged, each by 3,000 rules. Once they've all been answered, small
purchases arrive at under 100 a second, and their lookups fail. In bash, in an empty folder:

    { echo 'deadline 200ms fallback review decline "Bad" if amount < 2 and merchant.risk > 90'
      seq -f 'review "Rule %g" if amount > 100' 3000; } > rules
    echo fact,subject,value,delay_ms > facts
    buy() {
      printf '{"id":"%s","card":"%s","amount":%s,%s}\n' $1 $1 $2 \
        '"at":"2027-01-09T12:00:00Z","town":"t","merchant":"m","device":"d"'
    }
    { for i in $(seq 1000); do buy a$i 500; done; sleep 8
      for i in $(seq 300); do buy b$i 1; sleep 0.01; done
    } | "$PROGRAM" run rules --facts facts --top 1000 --review list > /dev/null

**The right answer.** Every answer comes within 200 ms. That's rule 4 in NOTES.md, which allows a
`--top` of 1,000. README.md has the deadline tested with up to 12,000 rules, and this isn't among the
loads that it says miss it.

**What it did.** The summary said `slowest answer` 366, 376 and 344 ms in three runs, on a quiet
machine. Timed from outside, on a like load, 115 of 500 answers were late. The same input took 182 ms
without `--review`, and 184 ms with `--top 10`. It takes a very long list, here 98 MB: with 1,500 rules
the slowest was 321 ms, with 600 it was 218, and with 100 it was in time. A shorter deadline needs
less. At 20 ms, 5 rules and names of nearly 1,000 bytes took 30 to 34 ms, and 19 to 20 without `--review`.

### For the owner to decide

I saw each of these, and it could hurt a user. README.md or NOTES.md allows the first five.

1. **A late purchase can be declined by a rule that no one hour meets.** With the example rules, one
   card sends 600 in town A at 11:10, 1 in B at 12:40, 1 in C at 12:50, and then 1 in A at 12:00. The
   last is declined with `Spree: spend 1h is 601.00, towns 1h is 3`, though the hour with 601 has one
   town, and the hour with three towns has 3.00. Sent in order of time, all four are approved. Should
   a rule's totals come from the same window?
2. **After a kill, a log that's cut short opens, and a limit can then be passed.** Approve 1,400, kill
   the run, and cut `decisions.0` to 100 bytes. The next run approves another 1,400 in the same hour,
   against a limit of 1,500. The only sign is a `journal:` line like that after any crash.
3. **A limit that also needs a lookup gives way to the fallback.** With `fallback approve`,
   `decline "L" if spend 1h > 100 and device.cards >= 1` and a failing lookup, two purchases of 90 both
   go through. The second is on the review list. The example's "Card testing" is such a rule.
4. **If `cleared` is deleted, the cleared cards come back** with no warning.
5. **After a run has ended, its `--review` file still shows a card that's then cleared.** `list` is
   right. Likewise, a review file that's deleted during a run isn't made again until the list changes.
6. **A card with a control character can't be cleared by the name on the list.** `"a\u0000b"` is
   accepted, and listed as `a�b`. Clearing that prints `Nothing to clear.`, and no command line can
   hold the real name. Should such a card be refused?
7. **One card's purchases are slow if they come newest first.** 100,000 of them, a minute apart, took
   13 s, and 200,000 took 54 s, against 0.7 s in order. Each answer kept its deadline. I don't count
   it as a bug, since no real card has so many. A million made-up ones in reverse took 7 s.

### What I tried, and found right

- 600 random histories through the built program (35,000 purchases), with late ones, resends, changed
  rules, clears, kills and restarts. The decisions and lists matched a separate model in Python.
- A minute of 2,500 `list`s and `clear`s, three at once, while runs were killed and started.
- A million purchases, a clear and a million resends. The answers were the same, and the review file
  matched `list`.
- Each used byte of a closed folder, changed or cut off. It was reported, or the list was the same.
- The folder removed, moved, replaced or cut during a run, and reached by a link. A full file, closed
  streams, unread answers, `nohup`, a signal just after a clear, and the program piped into itself.
- Cards that look like flags or differ only in case or spaces, dates from year 0 to 9999, odd amounts,
  repeated and nested JSON fields, and huge windows and delays.

I didn't try a power cut or a second user.
