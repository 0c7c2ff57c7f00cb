#!/bin/sh
# The review list replaces its file, so it mustn't be given one that the run is already using.
set -eu
examples=$(dirname "$0")/../examples

run() { "$PROGRAM" run rules --facts facts --review "$1"; }

cp "$examples/rules.txt" rules
cp "$examples/facts.csv" facts
"$PROGRAM" make-up --count 50 > purchases

code=0
run answers < purchases > answers || code=$?
test "$code" = 2
