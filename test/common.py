"""What the scripts here and in slow/ share."""
import datetime
import fcntl
import json
import os
import pathlib
import re
import subprocess

PROGRAM = os.environ["PROGRAM"]
EXAMPLES = pathlib.Path(__file__).parent.parent / "examples"


def purchase(id, amount=10, card="ann", seconds=0, town="Ashby", merchant="cafe"):
    """Returns a line of input, which is dated this many seconds after noon."""
    at = datetime.datetime(2027, 1, 9, 12) + datetime.timedelta(seconds=seconds)
    return json.dumps(dict(id=id, card=card, at=f"{at.isoformat()}Z", amount=amount, town=town,
                           merchant=merchant, device="till")).encode() + b"\n"


def made_up(count):
    return subprocess.check_output([PROGRAM, "make-up", "--count", str(count), "--pause", "0s"])


def slowest_ms(log):
    """Returns how long the slowest answer took, going by the run's summary."""
    return int(re.search(r"slowest answer (\d+)ms", log)[1])


def take_turn(alone=False):
    """Waits for this script's turn on the machine, which lasts until it ends.

    A fallback may leave only a tenth of the deadline, and heavy scripts can stall the machine for
    that long. So those run beside each other, but not beside one that has to be alone.
    """
    fcntl.flock(os.open(pathlib.Path(__file__).parent, os.O_RDONLY), fcntl.LOCK_EX if alone else fcntl.LOCK_SH)
