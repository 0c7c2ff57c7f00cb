#!/usr/bin/env python3
"""Runs the built program on real pipes and a real clock, at sizes that a simulation can't reach."""
import collections
import datetime
import json
import pathlib
import subprocess
import threading
import time

from common import EXAMPLES, PROGRAM, made_up, purchase, take_turn

FACTS = ["--facts", EXAMPLES / "facts.csv"]


def check_made_up_purchases(count):
    """Every line is answered, a resend in the same words, and no card passes its hourly limit."""
    burst = made_up(count)
    run = [PROGRAM, "run", EXAMPLES / "rules.txt", *FACTS, "--review", "review.txt"]
    lines = subprocess.check_output(run, input=burst).splitlines()

    sent = [json.loads(line) for line in burst.splitlines()]
    answers = [json.loads(line) for line in lines]
    assert sorted(a["id"] for a in answers) == sorted(p["id"] for p in sent)

    purchases = {p["id"]: p for p in sent}
    assert len(set(lines)) == len(purchases) < count

    spent = collections.defaultdict(list)
    for id in {a["id"] for a in answers if a["decision"] != "decline"}:
        p = purchases[id]
        at = datetime.datetime.fromisoformat(p["at"].replace("Z", "+00:00")).timestamp()
        spent[p["card"]].append((at, round(p["amount"] * 100)))
    for card, history in spent.items():
        for start, _ in history:
            assert sum(cents for at, cents in history if start <= at < start + 3600) <= 150_000, card


def check_burst_on_one_card(count):
    """With every lookup stuck, the answers reach their sender in time and stop at the limit."""
    # The deadline is long, so that a busy test machine can meet it too.
    deadline = 4
    pathlib.Path("rules.txt").write_text(f"""
        deadline {deadline}s
        fallback approve
        decline "Limit" if spend 1h > 1000
        decline "Risky" if merchant.risk > 80
    """)
    burst = b"".join(purchase(f"p{i}", merchant="offshore-games") for i in range(count))

    with subprocess.Popen([PROGRAM, "run", "rules.txt", *FACTS, "--review", "review.txt"],
                          stdin=subprocess.PIPE, stdout=subprocess.PIPE) as worker:
        def send(text):
            worker.stdin.write(text)
            worker.stdin.flush()

        send(b"hello\n")  # Its refusal shows that the worker is up.
        assert b"error" in worker.stdout.readline()

        start = time.monotonic()
        threading.Thread(target=send, args=[burst]).start()
        lines = [worker.stdout.readline() for _ in range(count)]
        took = time.monotonic() - start

    assert deadline / 2 < took < deadline, took
    decisions = collections.Counter(json.loads(line)["decision"] for line in lines)
    assert decisions == {"approve": 100, "decline": count - 100}, decisions


take_turn()

check_made_up_purchases(200_000)
check_burst_on_one_card(2000)
