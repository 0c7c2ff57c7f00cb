# Reviews

## 2027-01-09, after `clear` was added (f76bc55)

One bug: a long review file makes answers late. I found no wrong answer, lost data or panic beyond the
gaps that README.md and NOTES.md already name.

### Bug: keeping a long `--review` file makes answers miss the deadline

**Input.** 1,000 cards are flagged, each by 3,000 rules. Once they've all been answered, small
purchases arrive at under 100 a second, and their lookups fail. In bash, in an empty folder:

    { echo 'deadline 200ms fallback review decline "Bad" if amount < 2 and merchant.risk > 90'
      seq -f 'review "Rule %g" if amount > 100' 3000; } > rules
    echo fact,subject,value,delay_ms > facts
    buy() {
      printf '{"id":"%s","card":"%s","amount":%s,%s}\n' $1 $1 $2 \
        '"at":"2027-01-09T12:00:00Z","town":"t","merchant":"m","device":"d"'
    }
    { for i in $(seq 1000); do buy a$i 500; done; sleep 8
      for i in $(seq 300); do buy b$i 1; sleep 0.01; done
    } | "$PROGRAM" run rules --facts facts --top 1000 --review list > /dev/null

**The right answer.** Every answer comes within 200 ms. That's rule 4 in NOTES.md, which allows a
`--top` of 1,000. README.md has the deadline tested with up to 12,000 rules, and this isn't among the
loads that it says miss it.

**What it did.** The summary said `slowest answer` 366, 376 and 344 ms in three runs, on a quiet
machine. Timed from outside, on a like load, 115 of 500 answers were late. The same input took 182 ms
without `--review`, and 184 ms with `--top 10`. It takes a very long list, here 98 MB: with 1,500 rules
the slowest was 321 ms, with 600 it was 218, and with 100 it was in time. A shorter deadline needs
less. At 20 ms, 5 rules and names of nearly 1,000 bytes took 30 to 34 ms, and 19 to 20 without `--review`.

### For the owner to decide

I saw each of these, and it could hurt a user. README.md or NOTES.md allows the first five.

1. **A late purchase can be declined by a rule that no one hour meets.** With the example rules, one
   card sends 600 in town A at 11:10, 1 in B at 12:40, 1 in C at 12:50, and then 1 in A at 12:00. The
   last is declined with `Spree: spend 1h is 601.00, towns 1h is 3`, though the hour with 601 has one
   town, and the hour with three towns has 3.00. Sent in order of time, all four are approved. Should
   a rule's totals come from the same window?
2. **After a kill, a log that's cut short opens, and a limit can then be passed.** Approve 1,400, kill
   the run, and cut `decisions.0` to 100 bytes. The next run approves another 1,400 in the same hour,
   against a limit of 1,500. The only sign is a `journal:` line like that after any crash.
3. **A limit that also needs a lookup gives way to the fallback.** With `fallback approve`,
   `decline "L" if spend 1h > 100 and device.cards >= 1` and a failing lookup, two purchases of 90 both
   go through. The second is on the review list. The example's "Card testing" is such a rule.
4. **If `cleared` is deleted, the cleared cards come back** with no warning.
5. **After a run has ended, its `--review` file still shows a card that's then cleared.** `list` is
   right. Likewise, a review file that's deleted during a run isn't made again until the list changes.
6. **A card with a control character can't be cleared by the name on the list.** `"a\u0000b"` is
   accepted, and listed as `a�b`. Clearing that prints `Nothing to clear.`, and no command line can
   hold the real name. Should such a card be refused?
7. **One card's purchases are slow if they come newest first.** 100,000 of them, a minute apart, took
   13 s, and 200,000 took 54 s, against 0.7 s in order. Each answer kept its deadline. I don't count
   it as a bug, since no real card has so many. A million made-up ones in reverse took 7 s.

### What I tried, and found right

- 600 random histories through the built program (35,000 purchases), with late ones, resends, changed
  rules, clears, kills and restarts. The decisions and lists matched a separate model in Python.
- A minute of 2,500 `list`s and `clear`s, three at once, while runs were killed and started.
- A million purchases, a clear and a million resends. The answers were the same, and the review file
  matched `list`.
- Each used byte of a closed folder, changed or cut off. It was reported, or the list was the same.
- The folder removed, moved, replaced or cut during a run, and reached by a link. A full file, closed
  streams, unread answers, `nohup`, a signal just after a clear, and the program piped into itself.
- Cards that look like flags or differ only in case or spaces, dates from year 0 to 9999, odd amounts,
  repeated and nested JSON fields, and huge windows and delays.

I didn't try a power cut or a second user.

## 2027-01-09, a second look (d11552c)

I looked where the review above didn't: at stopping while busy, the lookups and a disk that fails or
stalls. There are three bugs. The one above is still open, since the code hasn't changed.

Each script runs in bash, in an empty folder, after this:

    echo 'deadline 200ms fallback approve decline "Bad" if merchant.risk > 90' > rules
    printf 'fact,subject,value,delay_ms\nmerchant.risk,*,95,120\n' > facts
    "$PROGRAM" make-up --count 100000 --pause 0s > in
    run=("$PROGRAM" run rules --facts facts)

### Bug 1: stopping a busy worker loses a purchase

**Input.** A worker gets SIGTERM during a burst, and the next one goes on from the same pipe. The last
line prints the ids that got no answer.

    cat in | { timeout --foreground 0.5 "${run[@]}" --state kept; "${run[@]}" --state kept; } > out 2> err
    grep error out
    comm -23 <(cut -d'"' -f4 in | sort -u) <(cut -d'"' -f4 out | sort -u)

**The right answer.** Every purchase is answered, by one run or the other. README.md says that at Ctrl-C
or SIGTERM a run "first answers what it has read", and that in an overload the rest waits in the pipe.

**What it did.** One purchase, such as `p19701`, was never screened, answered or remembered. The first
run took the start of its line and said nothing of it: its summary had `0 refused`. The second refused
the rest with `{"line":1,"error":"must be JSON, but has a syntax error at byte 0"}`, which has no id to
tell the sender. That happened in 3 of 3 tries, and in 5 of 5 with the example rules and a sender that
writes each line whole. Ctrl-C also stops in the middle of a line. It needs input to be waiting: with
`make-up`'s bursts of 5,000, 4 stops in 10 lost a purchase, and with bursts of 50, none did.

### Bug 2: stopping with a slow reader drops answers and the review list

**Input.** The answers are read steadily, at nearly 1,000 a second, and the worker gets SIGTERM when it
has read all 30,000 purchases.

    head -30000 in > few
    timeout --foreground 2 "${run[@]}" < few 2> err | python3 -c 'import sys, time
    for line in sys.stdin: print(line, end=""); time.sleep(0.001)' > out
    wc -l out; tail -c 80 out; echo; head -1 err; grep -c Card err

**The right answer.** 30,000 whole lines, and then the review list and the summary. That's the same
sentence in README.md, which gives no time limit. The reader never stopped reading.

**What it did.** It wrote about 16,200 answers, and the last was cut off in the middle. About five seconds
after the signal, it printed `stopped: the grace period after a signal ran out` and 40 lines about its
tasks. There was no review list and no summary, so without `--state` or `--review`, the analyst gets
nothing from the whole run. It ended by SIGTERM, just as a good stop does. With `--state` the answers are
cut off too, but the saved ones can be had by resending. The owner may want a limit on stopping, but
none is stated.

### Bug 3: one slow save, however long ago, makes the next purchase fall back early

**Input.** One sync takes 60 ms, which `strace` arranges. The worker is then idle for a minute, and one
purchase arrives, whose lookup takes 120 ms.

    { sleep 60; head -1 in; } | strace -f -o trace -e trace=fdatasync \
      -e inject=fdatasync:delay_exit=60000:when=1 "${run[@]}" --state kept

**The right answer.** `decline`, with `Bad: merchant.risk is 95`, as it is when that sync isn't delayed.
NOTES.md only keeps time for "the slowest save of about the last 10 seconds". There was none, and no
backlog, so time is up at 180 ms.

**What it did.** It answered `approve` by the fallback after 101 to 105 ms, in 4 of 4 tries, with
`time ran out waiting for merchant.risk`. A purchase that the rules decline went through, with half of
its deadline unused. In a like run, a further purchase a second later was rightly declined.

### For the owner to decide

I saw each of these. NOTES.md allows the first two, and README.md the third.

1. **Failing lookups crowd out one that works.** A burst has 300 purchases at merchants with no row in
   the facts, one at a merchant whose risk of 95 takes 30 ms to find, and 300 more with no row. The one
   in the middle falls back, and isn't declined. It is declined with `--lookups 2000`, or with 100 on
   each side. Should a lookup that has already failed go ahead of an older purchase's first try?
2. **A table of bands can make one purchase miss the deadline by seconds.** Cut the four facts into
   10, 10, 5 and 4 bands, such as `merchant.risk >= 10 and merchant.risk < 20`, and give each cell a rule
   to review or decline. With those 2,000 rules, a lone purchase took 381 ms, against a deadline of 200.
   With 4,000 it took 1.8 s, and with 8,000, 9.7 s. A table of 1,000 was in time. These rules have no
   totals, so they aren't among README.md's known misses.
3. **A busy machine can use up the margin of even a long deadline.** With 400 purchases waiting under
   600 overlapping rules and a deadline of 2 s, the last answer comes at about 1,860 ms, though the first
   falls back at about 1,200. Beside three other test scripts it once came at 2,009 ms, and with ten
   copies on four cores, at up to 2,070. Should a backlog be answered before the last tenth begins? The
   fallback would then come sooner.

### What I tried, and found right

- 800 random rule files, with 41,000 purchases that overlap and lookups that are quick, slow, stuck or
  failing. The decisions, the fallbacks and the figures in the reasons matched a separate model in Python.
- 360 runs of `run`, `list` and `clear`, each with an error or a kill set for a chosen system call. No
  answer was forgotten or changed, and each clearing was whole or absent.
- The deadline with up to 10,000 different merchants and devices, `--lookups` up to 100,000, and bursts
  of 5,000 on one card, in order and out of it.
- A line of 100 MB, five million blank lines, and a socket as both input and output.
- Odd numbers, comments and line ends in rules and facts, and odd paths for `--state` and `--review`.

I didn't try a power cut or a second user either.
