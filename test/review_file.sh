#!/bin/sh
# The review list replaces its file, so it mustn't be given one that the run is already using.
set -eu
examples=$(dirname "$0")/../examples

"$PROGRAM" make-up --count 50 > made-up

# Prints the exit code of a run whose streams are all files.
run() {
  cp "$examples/rules.txt" rules
  cp "$examples/facts.csv" facts
  cp made-up purchases
  echo earlier | tee answers > log
  "$PROGRAM" run rules --facts facts --review "$1" < purchases >> answers 2>> log && echo 0 || echo $?
}

for file in rules facts purchases answers log; do
  ln -sf "$file" link
  for name in "$file" "$PWD/$file" link; do
    test "$(run "$name")" = 2
    cmp rules "$examples/rules.txt"
    cmp facts "$examples/facts.csv"
    cmp purchases made-up
    test "$(cat answers)" = earlier
    test "$(head -n 1 log)" = earlier
  done
done

# Nor can it be in the state folder, by way of a link, even to a file or a folder that isn't there yet.
with_state() {
  "$PROGRAM" run rules --facts facts --state kept --review "$1" < made-up > answers 2> log && echo 0 || echo $?
}

ln -s kept/decisions.0 to-log
ln -s kept/list to-list
ln -s kept to-folder
for folder in missing used; do
  for name in to-log to-list to-folder/list "$PWD/kept/list" kept/../kept/list; do
    if [ "$folder" = missing ]; then rm -rf kept; fi
    test "$(with_state "$name")" = 2
    test ! -e kept/list
  done
  test "$(with_state list)" = 0
done

# Any other file will do, and so will a device that the run also writes to.
test "$(run list)" = 0
"$PROGRAM" run rules --facts facts --review /dev/null < purchases > /dev/null 2> log
