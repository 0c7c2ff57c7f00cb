#!/bin/sh
# Tries the built program, $PROGRAM, on the example files. It runs in an empty folder.
set -eu
examples=$(dirname "$0")/../examples

"$PROGRAM" --help | grep -q usage
"$PROGRAM" check "$examples/rules.txt" | grep -qx '8 rules, deadline 200ms, fallback review'

"$PROGRAM" make-up --pause 10ms |
  "$PROGRAM" run "$examples/rules.txt" --facts "$examples/facts.csv" --review review.txt > answers
test "$(grep -c '"decision"' answers)" = 1000
test "$(grep -c '^[0-9]*\. Card' review.txt)" = 10
grep -q 'Spree: spend 1h is' review.txt
