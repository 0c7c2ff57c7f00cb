#!/usr/bin/env python3
"""Ends many runs just as they save the review list, which a simulated disk never abandons.

About one run in a hundred hits that moment. Run it in an empty folder, with PROGRAM set.
"""
import concurrent.futures
import os
import pathlib
import subprocess
import sys
import time

sys.path.append(str(pathlib.Path(__file__).parent.parent / "test"))
from common import EXAMPLES, PROGRAM, purchase

RUNS = 1200


def end_during_save(index):
    """Both purchases are declined, so each changes the list."""
    folder = pathlib.Path(f"run-{index}")
    folder.mkdir()
    run = [PROGRAM, "run", EXAMPLES / "rules.txt", "--facts", EXAMPLES / "facts.csv",
           "--review", folder / "list"]
    pipe = subprocess.PIPE
    with subprocess.Popen(run, stdin=pipe, stdout=pipe, stderr=pipe) as worker:
        worker.stdin.write(purchase("first", 1600, "first"))
        worker.stdin.flush()
        worker.stdout.readline()
        time.sleep(0.9975 + 0.003 * index / RUNS)
        _, log = worker.communicate(purchase("last", 1600, "last"))

    assert worker.returncode == 0 and len(log.splitlines()) == 1, log
    assert os.listdir(folder) == ["list"], os.listdir(folder)
    assert "purchase last" in (folder / "list").read_text()


with concurrent.futures.ThreadPoolExecutor(20) as pool:
    list(pool.map(end_during_save, range(RUNS)))
