#!/usr/bin/env python3
"""Clears cards during a run, on a real disk and a real clock, with a million purchases remembered."""
import concurrent.futures
import os
import pathlib
import re
import subprocess
import time

from common import EXAMPLES, PROGRAM, purchase, slowest_ms, take_turn

RUN = [PROGRAM, "run", "rules", "--facts", EXAMPLES / "facts.csv", "--state", "kept", "--review", "page"]
COUNT = 1_000_000
DEADLINE_MS = 500  # It's long, so that a busy test machine can meet it too.


def clear(card):
    result = subprocess.run([PROGRAM, "clear", "--state", "kept", card], stdout=subprocess.PIPE, text=True)
    return result.returncode, result.stdout


def cards(page):
    return re.findall(r"^\d+\. Card (.*), score", page, re.MULTILINE)


def expect_list(worker, expected):
    """Keeps the worker answering until its file has the list."""
    start = time.monotonic()
    while cards(pathlib.Path("page").read_text()) != expected:
        assert time.monotonic() - start < 3
        assert "approve" in ask(worker, 1, "small")
    assert cards(subprocess.check_output([PROGRAM, "list", "--state", "kept"], text=True)) == expected


def ask(worker, amount, card):
    worker.stdin.write(purchase(f"new {time.monotonic_ns()}", amount, card))
    worker.stdin.flush()
    return worker.stdout.readline().decode()


take_turn()

# Every purchase is flagged. Half are on the highest card, and the rest have a card each.
pathlib.Path("rules").write_text(f'deadline {DEADLINE_MS}ms\nfallback review\nreview "Any" if amount > 1\n')
sent = b"".join(purchase(f"p{i}", 9, "ann") + purchase(f"q{i}", 5, f"{i}") for i in range(COUNT // 2))
subprocess.run(RUN, input=sent, stdout=subprocess.DEVNULL, check=True)

pipe = subprocess.PIPE
with subprocess.Popen(RUN, stdin=pipe, stdout=pipe, stderr=pipe) as worker:
    ask(worker, 1, "small")
    with concurrent.futures.ThreadPoolExecutor(6) as pool:
        results = sorted(pool.map(clear, ["ann", "0", "1"] * 2))
    assert results == [(0, "Cleared.\n")] * 3 + [(1, "Nothing to clear.\n")] * 3
    expect_list(worker, [f"{i}" for i in range(2, 12)])

    ask(worker, 6, "ann")
    expect_list(worker, ["ann"] + [f"{i}" for i in range(2, 11)])
    log = worker.communicate()[1].decode()

print(log)
assert worker.returncode == 0 and slowest_ms(log) < DEADLINE_MS
assert "6.00 at cafe" in pathlib.Path("page").read_text()
assert os.stat("kept/cleared").st_mode == os.stat("kept/decisions.0").st_mode

with open("/dev/full", "w") as full:
    for _ in ["cleared", "nothing to clear"]:
        assert subprocess.run([PROGRAM, "clear", "--state", "kept", "ann"], stdout=full).returncode == 3
