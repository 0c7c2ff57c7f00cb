#!/usr/bin/env python3
"""Tries the state folder on a real disk and a real clock, with real kills and a million purchases."""
import json
import pathlib
import subprocess
import time

from common import EXAMPLES, PROGRAM, made_up, purchase, slowest_ms, take_turn


def command(folder, rules):
    return [PROGRAM, "run", rules, "--facts", EXAMPLES / "facts.csv", "--state", folder,
            "--review", f"{folder}.txt"]


def run(folder, rules, sent):
    """Returns the answers, the slowest one's milliseconds and the whole run's seconds."""
    pathlib.Path("input").write_bytes(sent)
    start = time.monotonic()
    with open("input") as purchases, open("answers", "w") as answers:
        log = subprocess.run(command(folder, rules), stdin=purchases, stdout=answers,
                             stderr=subprocess.PIPE, text=True, check=True).stderr
    took = time.monotonic() - start

    print(f"{folder}, {took:.2f}s in all: {log.splitlines()[-1]}")
    return pathlib.Path("answers").read_bytes().splitlines(), slowest_ms(log), took


def listed(folder):
    return subprocess.check_output([PROGRAM, "list", "--state", folder])


def write_rules(name, deadline_ms, rules):
    pathlib.Path(name).write_text(f"deadline {deadline_ms}ms\nfallback review\n{rules}")
    return name


def check_million():
    """A start takes no longer than the screening did, and has lost nothing."""
    sent = made_up(1_000_000)
    answers, _, screening = run("million", EXAMPLES / "rules.txt", sent)
    page = pathlib.Path("million.txt").read_bytes()

    # The deadline is long, so that a busy test machine can meet it too.
    rules = write_rules("weekly", 1000, 'decline "Weekly" if spend 7d > 900 and towns 7d > 1\n')
    resent = sent.splitlines(keepends=True)[::1000]
    again, slowest, starting = run("million", rules, b"".join(resent) + purchase("new", 1, "new"))
    assert starting < screening and slowest < 1000
    assert len(again) == len(resent) + 1 and set(again[:-1]) <= set(answers)
    assert pathlib.Path("million.txt").read_bytes() == page == listed("million")


def check_backward_card(deadline_ms, count):
    """A card's purchases came newest first, each in its own town. Only the next run counts towns."""
    sent = b"".join(purchase(f"p{i}", 1, "ann", -7200 * i / count, f"town {i}") for i in range(count))
    _, _, screening = run("backward", write_rules("none", deadline_ms, ""), sent)

    rules = write_rules("towns", deadline_ms, 'review "Travel" if towns 1h > 1\n')
    [answer], slowest, starting = run("backward", rules, purchase("late", 1, "ann", -3600))
    assert json.loads(answer)["reasons"] == [f"Travel: towns 1h is {count // 2 + 1}"]
    assert starting < screening / 2 and slowest < deadline_ms


def check_late_burst(deadline_ms, count):
    """Easy purchases come first, and then late ones on a card that has a long history."""
    rules = write_rules("spend", deadline_ms, 'decline "Limit" if spend 1h > 100000000\n')
    run("burst", rules, b"".join(purchase(f"p{i}", 1, "ann", 7200 * i / count) for i in range(count)))

    easy = b"".join(purchase(f"easy {i}", 1, f"easy {i}") for i in range(100))
    late = b"".join(purchase(f"late {i}", 1, "ann", i) for i in range(500))
    answers, slowest, _ = run("burst", rules, easy + late)
    assert len(answers) == 600 and slowest < deadline_ms


def check_kills(count, kills):
    """Each run is sent everything, and is killed once it has got a little further than the last."""
    sent = made_up(count)
    pathlib.Path("input").write_bytes(sent)
    written = set()
    for kill in range(1, kills + 1):
        with open("input") as purchases, subprocess.Popen(
                command("killed", EXAMPLES / "rules.txt"), stdin=purchases, stdout=subprocess.PIPE) as worker:
            lines = [worker.stdout.readline() for _ in range(count * kill // (kills + 1))]
            assert b"Card" in listed("killed")
            worker.kill()
            lines += worker.stdout.readlines()
        written |= {line[:-1] for line in lines if line.endswith(b"\n")}

    answers, _, _ = run("killed", EXAMPLES / "rules.txt", sent)
    assert len(answers) == count and written <= set(answers)


def check_long_answers(deadline_ms, count):
    """The rules are now few, but a remembered answer names thousands. Easy purchases come first."""
    many = "".join(f'decline "The rule with number {i}" if amount > 5\n' for i in range(24_000))
    run("long", write_rules("many", deadline_ms, many), purchase("long", 10))

    easy = b"".join(purchase(f"easy {i}", 1, f"easy {i}") for i in range(5000))
    few = write_rules("few", deadline_ms, 'decline "Large" if amount > 5\n')
    answers, slowest, _ = run("long", few, easy + purchase("long", 10) * count)
    assert len(answers) == 5000 + count and slowest < deadline_ms


take_turn()

check_long_answers(400, 600)
check_backward_card(500, 60_000)
check_late_burst(500, 600_000)
check_kills(100_000, 8)
check_million()
