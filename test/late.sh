#!/bin/sh
# Checks the deadline for late purchases. It's a script of its own to keep deadline.py short.
exec "$(dirname "$0")/deadline.py" --late
