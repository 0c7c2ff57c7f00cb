#!/bin/sh
# Tries the built program, $PROGRAM, on the example files. It runs in an empty folder.
set -eu
examples=$(dirname "$0")/../examples

"$PROGRAM" --help | grep -q usage
"$PROGRAM" check "$examples/rules.txt" | grep -qx '8 rules, deadline 200ms, fallback review'
