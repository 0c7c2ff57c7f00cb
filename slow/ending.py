#!/usr/bin/env python3
"""Ends many runs just as they save the review list, which a simulated disk never abandons.

About one run in a hundred hits that moment. Run it in an empty folder, with PROGRAM set.
"""
import concurrent.futures
import json
import os
import pathlib
import subprocess
import time

PROGRAM = os.environ["PROGRAM"]
EXAMPLES = pathlib.Path(__file__).parent.parent / "examples"
RUNS = 1200


def declined(id):
    return json.dumps(dict(id=id, card=id, at="2027-01-09T12:00:00Z", amount=1600, town="Ashby",
                           merchant="cafe", device="till")) + "\n"


def end_during_save(index):
    folder = pathlib.Path(f"run-{index}")
    folder.mkdir()
    run = [PROGRAM, "run", EXAMPLES / "rules.txt", "--facts", EXAMPLES / "facts.csv",
           "--review", folder / "list"]
    pipe = subprocess.PIPE
    with subprocess.Popen(run, stdin=pipe, stdout=pipe, stderr=pipe, text=True) as worker:
        worker.stdin.write(declined("first"))
        worker.stdin.flush()
        worker.stdout.readline()
        time.sleep(0.9975 + 0.003 * index / RUNS)
        _, log = worker.communicate(declined("last"))

    assert worker.returncode == 0 and len(log.splitlines()) == 1, log
    assert os.listdir(folder) == ["list"], os.listdir(folder)
    assert "purchase last" in (folder / "list").read_text()


with concurrent.futures.ThreadPoolExecutor(20) as pool:
    list(pool.map(end_during_save, range(RUNS)))
