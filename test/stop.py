#!/usr/bin/env python3
"""Stops busy runs, with real signals, pipes and files."""
import concurrent.futures
import json
import os
import pathlib
import re
import signal
import subprocess
import time

from common import EXAMPLES, PROGRAM, made_up, take_turn

RUN = [PROGRAM, "run", EXAMPLES / "rules.txt", "--facts", EXAMPLES / "facts.csv"]
PIPE = subprocess.PIPE


def ids(lines):
    return sorted(json.loads(line)["id"] for line in lines)


def check_handing_over(source, sent):
    """Each run is stopped while it's busy, and the next goes on from the same input."""
    answers = []
    for _ in range(3):
        with subprocess.Popen(RUN, stdin=source, stdout=PIPE, stderr=subprocess.DEVNULL) as worker:
            answers += [worker.stdout.readline() for _ in range(2000)]
            worker.terminate()
            answers += worker.stdout.readlines()
        assert worker.returncode == -signal.SIGTERM

    answers += subprocess.run(RUN, stdin=source, capture_output=True, check=True).stdout.splitlines()
    assert ids(answers) == ids(sent.splitlines())


def check_longest_line():
    """The rest of the line has come, and is read in good time."""
    first, second = made_up(2).splitlines(keepends=True)
    with subprocess.Popen(RUN, stdin=PIPE, stdout=PIPE, stderr=PIPE, bufsize=0) as worker:
        worker.stdin.write(first + b" ")
        worker.stdout.readline()
        time.sleep(0.2)
        worker.terminate()
        answers, _ = worker.communicate(second.rjust(65_535), timeout=10)
    assert ids(answers.splitlines()) == ids([second]) and b"decision" in answers


def check_endless_line():
    with open("/dev/zero") as zeros, subprocess.Popen(RUN, stdin=zeros, stdout=PIPE, stderr=PIPE) as worker:
        time.sleep(1)
        worker.terminate()
        assert json.loads(worker.communicate(timeout=10)[0])["line"] == 1


def start_with_backlog(name, sent, *options):
    """Returns a run that has read all of its input, and none of whose answers have been read."""
    pathlib.Path(name).write_bytes(sent)
    with open(name) as file:
        worker = subprocess.Popen(RUN + list(options), stdin=file, stdout=PIPE, stderr=PIPE)
        while os.lseek(file.fileno(), 0, os.SEEK_CUR) < len(sent):
            time.sleep(0.1)
    return worker


def expect_ending(worker, answers):
    """Returns what's logged before the review list. The summary has to count these answers."""
    log = worker.stderr.read().decode()
    assert worker.wait() == -signal.SIGTERM
    assert len(re.findall(r"^\d+\. Card", log, re.MULTILINE)) == 10, log
    counts = re.search(r"(\d+) approved, (\d+) for review, (\d+) declined; .* (\d+) resent", log)
    assert sum(map(int, counts.groups())) == len(ids(answers))
    return log[:log.index("1. Card")].splitlines()


def check_slow_reader():
    sent = made_up(10_000)
    worker = start_with_backlog("slow", sent)
    worker.terminate()
    answers = []
    for line in worker.stdout:
        answers.append(line)
        if len(answers) == 7000:
            worker.terminate()  # Only Ctrl-C cuts a stop short.
        time.sleep(0.001)
    assert ids(answers) == ids(sent.splitlines())
    assert expect_ending(worker, answers) == []


def check_stalled_reader():
    """The time before the stop doesn't count. What was lost is still remembered and listed."""
    sent = made_up(10_000)
    worker = start_with_backlog("stalled", sent, "--state", "kept")
    time.sleep(3)
    start = time.monotonic()
    worker.terminate()
    worker.wait(timeout=30)
    assert time.monotonic() - start >= 5
    assert expect_ending(worker, worker.stdout.readlines())[-1:] == [
        "screen: answers were lost, since nobody read them for 5s of the stop"]

    again = subprocess.run(RUN + ["--state", "kept"], input=sent, capture_output=True, check=True)
    assert b"10000 resent" in again.stderr


def check_second_ctrl_c():
    worker = start_with_backlog("impatient", made_up(10_000))
    for _ in range(2):
        time.sleep(1)
        assert worker.poll() is None
        worker.send_signal(signal.SIGINT)
    assert worker.wait(timeout=2) == -signal.SIGINT


# A run leaves Ctrl-C alone if it's started with that ignored, as it is in the background.
signal.signal(signal.SIGINT, signal.default_int_handler)

take_turn()

purchases = made_up(100_000)
pathlib.Path("input").write_bytes(purchases)
with open("input") as file:
    check_handing_over(file, purchases)
with subprocess.Popen(["cat", "input"], stdout=PIPE) as sender:
    check_handing_over(sender.stdout, purchases)
check_longest_line()
check_endless_line()

with concurrent.futures.ThreadPoolExecutor() as pool:
    list(pool.map(lambda check: check(), [check_slow_reader, check_stalled_reader, check_second_ctrl_c]))
