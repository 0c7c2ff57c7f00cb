#!/usr/bin/env python3
"""Checks the deadline on a real clock, with loads that are slow to judge or to answer.

The deadlines are long, and the loads heavy to match, so that a busy test machine can meet them too.
On a quiet machine, run it with --tight to try deadlines of 200 ms and 20 ms.
slow/many_rules.sh runs it with --slow, for a load that takes too long for the gate. With --state
as well, each run also saves its decisions in a new state folder.
"""
import pathlib
import random
import shutil
import subprocess
import sys
import time

from common import PROGRAM, purchase, slowest_ms, take_turn

# The merchant's lookups are stuck.
FACTS = """fact,subject,value,delay_ms
merchant.risk,*,10,3600000
merchant.age,*,2000,3600000
device.age,*,2000,5
device.cards,*,1,5
"""
RISKY = 'decline "Risky" if merchant.risk > 50\n'


def draw_rules(count):
    """Each rule has two to five conditions, and one of them is about the merchant's risk."""
    rng = random.Random(count)
    rules = ""
    for index in range(count):
        others = [f"amount >= {rng.randrange(1, 1000)}", f"merchant.age < {rng.randrange(1, 1000)}",
                  f"device.age < {rng.randrange(1, 1000)}", f"device.cards >= {rng.randrange(2, 50)}"]
        conditions = rng.sample(others, rng.randint(1, 4))
        conditions.append(f"merchant.risk >= {rng.randrange(1, 99)}")
        rules += f'{rng.choice(["review", "decline"])} "{index}" if {" and ".join(conditions)}\n'
    return rules


def draw_overlapping_rules(count):
    """Above an amount of 5, some review rule always matches, though no one of them has to."""
    rng = random.Random(count)
    facts = [("merchant.risk", 99), ("merchant.age", 1000), ("device.age", 1000), ("device.cards", 50)]
    rules = 'decline "Risky" if amount > 5 and merchant.risk > 98\n'
    for index in range(count):
        conditions = [f"{fact} {rng.choice('<>')} {rng.randrange(2, top)}"
                      for fact, top in rng.sample(facts, 3)]
        rules += f'review "{index}" if amount > 5 and {" and ".join(conditions)}\n'
    return rules


def on_different_cards(count):
    return [purchase(f"p{i}", card=f"card {i}", amount=1 + i % 300) for i in range(count)]


def check(name, deadline_ms, rules, lines, decided_at_once=0):
    pathlib.Path("rules.txt").write_text(f"deadline {deadline_ms}ms\nfallback review\n{rules}")
    pathlib.Path("facts.csv").write_text(FACTS)
    pathlib.Path("input").write_bytes(b"".join(lines))
    start = time.monotonic()
    with open("input") as sent, open("answers", "w") as answers:
        run = [PROGRAM, "run", "rules.txt", "--facts", "facts.csv", "--review", "review.txt"]
        if "--state" in sys.argv:
            shutil.rmtree("state", ignore_errors=True)
            run += ["--state", "state"]
        summary = subprocess.run(run, stdin=sent, stdout=answers, stderr=subprocess.PIPE, text=True,
                                 check=True).stderr

    print(f"{name}, deadline {deadline_ms}ms, {time.monotonic() - start:.2f}s in all: {summary}", end="")
    with open("answers") as answers:
        is_fallback = ['"basis":"fallback"' in line for line in answers]
    assert len(is_fallback) == len(lines) == sum(is_fallback) + decided_at_once, name
    assert slowest_ms(summary) < deadline_ms, name


def check_resends(deadline_ms, count):
    check("resends", deadline_ms, RISKY, [purchase("p0")] * count)


def check_long_answers(deadline_ms, count):
    """Each answer names all of the rules."""
    rules = "".join(f'decline "The rule with number {i}" if merchant.risk > 50\n' for i in range(4000))
    check("resends with long answers", deadline_ms, rules, [purchase("p0")] * count)


def check_towns(deadline_ms, count):
    rules = RISKY + 'decline "Everywhere" if towns 1h > 1000000\n'
    check("towns", deadline_ms, rules, [purchase(f"p{i}", town=f"town {i}") for i in range(count)])


def check_late_among_towns(deadline_ms, count):
    """Each purchase in two hours is in its own town, and one more is dated in the middle."""
    lines = [purchase(f"p{i}", town=f"town {i}", seconds=7200 * i / count) for i in range(count)]
    rules = 'decline "Everywhere" if towns 1h > 1000000\n'
    check("late among towns", deadline_ms, rules, lines + [purchase("late", seconds=3600)], count + 1)


def check_late_on_busy_card(deadline_ms, count):
    """The late purchase is in a different window with each purchase that's dated after it."""
    lines = [purchase(f"p{i}", seconds=7200 * i / count) for i in range(count)]
    rules = "".join(f'decline "{total} {minutes}" if {total} {minutes}m > 100000000\n'
                    for total in ["spend", "purchases", "towns"] for minutes in range(55, 60))
    check("late on a busy card", deadline_ms, rules, lines + [purchase("late", seconds=3600)], count + 1)


def check_one_window_on_busy_card(deadline_ms, count):
    """The late purchase's rules match, so each has to find its own window among all of those."""
    lines = [purchase(f"p{i}", amount=1 + i % 7, town=f"town {i % 3}", seconds=7200 * i / count)
             for i in range(count)]
    rules = "".join(f'review "{m}" if amount > 9 and spend {m}m > 1 and purchases {m}m > 1 and towns {m}m > 1\n'
                    for m in range(57, 60))
    check("one window on a busy card", deadline_ms, rules, lines + [purchase("late", seconds=3600)], count + 1)


def check_busy_card(deadline_ms, count):
    """Purchases that need no lookup pile up on a card, behind one that's stuck."""
    small = [purchase(f"p{i}", amount=1, seconds=i) for i in range(count)]
    rules = 'decline "Risky" if amount > 5 and merchant.risk > 50\n'
    check("a busy card", deadline_ms, rules, [purchase("stuck")] + small, count)


def check_many_cards(deadline_ms, count):
    """Nothing that grows with the run may pause to make room. One purchase in 100 is stuck."""
    lines = [purchase(f"p{i}", card=f"card {i}", town=f"town {i}", amount=1 if i % 100 else 10)
             for i in range(count)]
    rules = 'decline "Risky" if amount > 5 and merchant.risk > 50\n'
    check("many cards", deadline_ms, rules, lines, count - count // 100)


def check_overlapping_rules(deadline_ms, count):
    """The easy purchases come first, so that many of the hard ones are read at once."""
    easy = [purchase(f"easy {i}", card=f"easy {i}", amount=1) for i in range(5000)]
    hard = [purchase(f"p{i}", card=f"hard {i}") for i in range(400)]
    check("overlapping rules", deadline_ms, draw_overlapping_rules(count), easy + hard, len(easy))


take_turn(alone=True)

if "--tight" in sys.argv:
    check("600 rules", 200, draw_rules(600), on_different_cards(2000))
    check("100 rules", 20, draw_rules(100), on_different_cards(2000))
    check("3,000 rules", 200, draw_rules(3000), on_different_cards(2000))
    check_resends(200, 300_000)
    check_long_answers(200, 1500)
    check_towns(200, 6000)
    check_late_among_towns(200, 6000)
    check_late_on_busy_card(200, 1_000_000)
    check_one_window_on_busy_card(200, 1_000_000)
    check_busy_card(200, 100_000)
    check_many_cards(50, 2_200_000)
elif "--slow" in sys.argv:
    check("12,000 rules", 2000, draw_rules(12_000), on_different_cards(1000))
elif "--late" in sys.argv:
    check_late_among_towns(500, 12_000)
    check_late_on_busy_card(500, 400_000)
    check_one_window_on_busy_card(500, 400_000)
else:
    check_overlapping_rules(2000, 600)
    check("600 rules", 2000, draw_rules(600), on_different_cards(10_000))
    check("12,000 rules", 2000, draw_rules(12_000), on_different_cards(250))
    check_resends(1000, 1_500_000)
    check_long_answers(1000, 1500)
    check_towns(2000, 12_000)
    check_busy_card(1000, 100_000)
