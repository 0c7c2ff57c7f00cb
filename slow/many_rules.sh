#!/bin/sh
# Checks the deadline with 12,000 rules and 1,000 purchases. Run it in an empty folder, with PROGRAM
# set.
exec "$(dirname "$0")/../test/deadline.py" --slow
