#!/usr/bin/env python3
"""Runs the built program on real pipes and a real clock, at sizes that a simulation can't reach."""
import collections
import datetime
import fcntl
import json
import os
import pathlib
import subprocess
import threading
import time

PROGRAM = os.environ["PROGRAM"]
EXAMPLES = pathlib.Path(__file__).parent.parent / "examples"
FACTS = ["--facts", EXAMPLES / "facts.csv"]


def check_made_up_purchases(count):
    """Every line is answered, a resend in the same words, and no card passes its hourly limit."""
    made_up = subprocess.check_output([PROGRAM, "make-up", "--count", str(count), "--pause", "0s"])
    run = [PROGRAM, "run", EXAMPLES / "rules.txt", *FACTS, "--review", "review.txt"]
    lines = subprocess.check_output(run, input=made_up).splitlines()

    sent = [json.loads(line) for line in made_up.splitlines()]
    answers = [json.loads(line) for line in lines]
    assert sorted(a["id"] for a in answers) == sorted(p["id"] for p in sent)

    purchases = {p["id"]: p for p in sent}
    assert len(set(lines)) == len(purchases) < count

    spent = collections.defaultdict(list)
    for id in {a["id"] for a in answers if a["decision"] != "decline"}:
        p = purchases[id]
        at = datetime.datetime.fromisoformat(p["at"].replace("Z", "+00:00")).timestamp()
        spent[p["card"]].append((at, round(p["amount"] * 100)))
    for card, history in spent.items():
        for start, _ in history:
            assert sum(cents for at, cents in history if start <= at < start + 3600) <= 150_000, card


def check_burst_on_one_card(count):
    """With every lookup stuck, the answers reach their sender in time and stop at the limit."""
    # The deadline is long, so that a busy test machine can meet it too.
    deadline = 4
    pathlib.Path("rules.txt").write_text(f"""
        deadline {deadline}s
        fallback approve
        decline "Limit" if spend 1h > 1000
        decline "Risky" if merchant.risk > 80
    """)
    purchase = dict(card="ann", at="2027-01-09T12:00:00Z", amount=10, town="Ashby", device="till",
                    merchant="offshore-games")
    burst = "".join(json.dumps(dict(purchase, id=f"p{i}")) + "\n" for i in range(count))

    with subprocess.Popen([PROGRAM, "run", "rules.txt", *FACTS, "--review", "review.txt"],
                          stdin=subprocess.PIPE, stdout=subprocess.PIPE, text=True) as worker:
        def send(text):
            worker.stdin.write(text)
            worker.stdin.flush()

        send("hello\n")  # Its refusal shows that the worker is up.
        assert "error" in worker.stdout.readline()

        start = time.monotonic()
        threading.Thread(target=send, args=[burst]).start()
        lines = [worker.stdout.readline() for _ in range(count)]
        took = time.monotonic() - start

    assert deadline / 2 < took < deadline, took
    decisions = collections.Counter(json.loads(line)["decision"] for line in lines)
    assert decisions == {"approve": 100, "decline": count - 100}, decisions


# This keeps the machine busy, so it takes turns with deadline.py.
fcntl.flock(os.open(pathlib.Path(__file__).parent, os.O_RDONLY), fcntl.LOCK_SH)

check_made_up_purchases(200_000)
check_burst_on_one_card(2000)
