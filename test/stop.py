#!/usr/bin/env python3
"""Stops busy runs, with real signals, pipes and files."""
import fcntl
import json
import os
import pathlib
import signal
import subprocess

PROGRAM = os.environ["PROGRAM"]
EXAMPLES = pathlib.Path(__file__).parent.parent / "examples"
RUN = [PROGRAM, "run", EXAMPLES / "rules.txt", "--facts", EXAMPLES / "facts.csv"]
PIPE = subprocess.PIPE


def made_up(count):
    return subprocess.check_output([PROGRAM, "make-up", "--count", str(count), "--pause", "0s"])


def ids(lines):
    return sorted(json.loads(line)["id"] for line in lines)


def check_handing_over(source, sent):
    """Each run is stopped while it's busy, and the next goes on from the same input."""
    answers = []
    for _ in range(3):
        with subprocess.Popen(RUN, stdin=source, stdout=PIPE, stderr=subprocess.DEVNULL) as worker:
            answers += [worker.stdout.readline() for _ in range(2000)]
            worker.terminate()
            answers += worker.stdout.readlines()
        assert worker.returncode == -signal.SIGTERM

    answers += subprocess.run(RUN, stdin=source, capture_output=True, check=True).stdout.splitlines()
    assert ids(answers) == ids(sent.splitlines())


# This keeps the machine busy, so it takes turns with deadline.py.
fcntl.flock(os.open(pathlib.Path(__file__).parent, os.O_RDONLY), fcntl.LOCK_SH)

purchases = made_up(100_000)
pathlib.Path("input").write_bytes(purchases)
with open("input") as file:
    check_handing_over(file, purchases)
with subprocess.Popen(["cat", "input"], stdout=PIPE) as sender:
    check_handing_over(sender.stdout, purchases)
