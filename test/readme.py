#!/usr/bin/env python3
"""Runs README.md's examples in their order, with the built program in place of a new build."""
import os
import re
import subprocess

from common import EXAMPLES, take_turn

README = (EXAMPLES.parent / "README.md").read_text()
BUILD = "stet build -o tmp/screen\n"


def blocks(language):
    return re.findall(f"^```{language}\n(.*?)^```", README, re.MULTILINE | re.DOTALL)


take_turn()
os.symlink(EXAMPLES, "examples")

script = "".join(blocks("sh"))
assert script.startswith(BUILD)
script = script.replace(BUILD, 'mkdir tmp\nln -s "$PROGRAM" tmp/screen\n')
output = subprocess.check_output(["sh", "-ec", script], text=True)

[answer] = blocks("json")
assert output.startswith(answer + "2 rules, deadline 200ms, fallback review\n1. Card card-1330,"), output
assert output.endswith("\nCleared.\n"), output
