#!/bin/sh
# Tries the built program, $PROGRAM, on the example parser. It runs in an empty folder.
set -eu
export LC_ALL=C
examples=$(dirname "$0")/../examples

# Runs a command, saves what it prints in the files out and err, and checks its exit code.
expect_exit() {
  expected_code=$1
  shift
  code=0
  "$@" > out 2> err || code=$?
  if [ "$code" != "$expected_code" ]; then
    echo "$*: expected exit code $expected_code, but got $code: $(cat err)"
    exit 1
  fi
}

expect_text() {
  grep -qF -- "$2" "$1" || { echo "expected '$2' in $1, but got: $(cat "$1")"; exit 1; }
}

expect_exit 0 "$PROGRAM" run "$examples/postcard.asm" "$examples/samples"
expect_text out 'ada: accepted'
expect_text out 'holiday: accepted'

printf 'PC01NAME' > cut-short
expect_exit 1 "$PROGRAM" run "$examples/postcard.asm" cut-short
expect_text out 'cut-short: a load was outside the input and the memory at line 26'

# Output that's lost is trouble, whatever the parser did, and a search's folder is still saved.
if [ -c /dev/full ]; then
  to_full_disk() { "$PROGRAM" "$@" > /dev/full; }
  expect_exit 2 to_full_disk run "$examples/postcard.asm" "$examples/samples"
  expect_exit 2 to_full_disk run "$examples/postcard.asm" cut-short
  expect_exit 2 to_full_disk find "$examples/postcard.asm" --runs 0 --out unprinted
  expect_text unprinted/report.txt 'runs: 0'
fi

# The search finds all seven bugs, every one of them fails again, and every test passes.
find_postcards() { "$@" "$PROGRAM" find "$examples/postcard.asm" "$examples/samples" $options; }
options='--out found'
expect_exit 1 find_postcards
expect_text out 'failures: 7'
sed -n 's|^  failures/|found/failures/|p' found/report.txt | sort > reported
expect_exit 1 "$PROGRAM" run "$examples/postcard.asm" found/failures
sort out | diff reported -
expect_exit 0 "$PROGRAM" run "$examples/postcard.asm" found/tests

# The collection is already compact, so as samples it gives as many tests and branches again.
expect_exit 0 "$PROGRAM" find "$examples/postcard.asm" found/tests --runs 0 --out again
[ "$(ls again/tests)" = "$(ls found/tests)" ]
[ "$(grep '^branches' again/report.txt)" = "$(grep '^branches' found/report.txt)" ]

# The same seed gives the same folder on one core as on all of them.
options='--seed 5 --runs 300000 --out all-cores'
expect_exit 1 find_postcards

# What a seed gives mustn't change by accident.
[ "$(cd all-cores && cat tests/* failures/* report.txt | cksum)" = '2493330515 5732' ]
if command -v taskset > /dev/null; then
  first_core=$(taskset -cp $$ | sed 's/.*: *\([0-9]*\).*/\1/')
  options='--seed 5 --runs 300000 --out one-core'
  expect_exit 1 find_postcards taskset -c "$first_core"
  diff -r all-cores one-core
fi

# A search that's stopped saves what a search with that many runs would have.
options='--runs 1000000000000 --out stopped'
expect_exit 1 find_postcards timeout --foreground --preserve-status --signal INT --kill-after 60 6
options="--runs $(sed -n 's/^runs: //p' stopped/report.txt) --out repeated"
expect_exit 1 find_postcards
diff -r stopped repeated
