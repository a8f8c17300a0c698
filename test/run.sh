#!/bin/sh
# Tries the built program, $PROGRAM, on the example parser.
. "$(dirname "$0")/helpers.sh"
postcard=$examples/postcard.asm

expect_exit 0 "$PROGRAM" run "$postcard" "$examples/samples"
expect_text out 'ada: accepted'
expect_text out 'holiday: accepted'

printf 'PC01NAME' > cut-short
expect_exit 1 "$PROGRAM" run "$postcard" cut-short
expect_text out 'cut-short: a load was outside the input and the memory at line 26'

# Output that's lost is trouble, whatever the parser did, and a search's folder is still saved.
if [ -c /dev/full ]; then
  to_full_disk() { "$PROGRAM" "$@" > /dev/full; }
  expect_exit 2 to_full_disk run "$postcard" "$examples/samples"
  expect_exit 2 to_full_disk run "$postcard" cut-short
  expect_exit 2 to_full_disk find "$postcard" --runs 0 --out unprinted
  expect_text unprinted/report.txt 'runs: 0'
fi

# The search finds all seven bugs, every one of them fails again, and every test passes.
find_failures found "$postcard" "$examples/samples"
expect_line found/report.txt 'failures: 7'

# The collection is already compact, so as samples it gives as many tests and branches again.
search 0 again "$postcard" found/tests --runs 0
[ "$(ls again/tests)" = "$(ls found/tests)" ]
[ "$(grep '^branches' again/report.txt)" = "$(grep '^branches' found/report.txt)" ]

# What a seed gives mustn't change by accident, or with the cores.
search 1 all-cores "$postcard" "$examples/samples" --seed 5 --runs 300000
[ "$(cd all-cores && cat tests/* failures/* report.txt | cksum)" = '2493330515 5732' ]
expect_same_on_one_core all-cores "$postcard" "$examples/samples" --seed 5 --runs 300000

expect_ctrl_c_saves 6 "$postcard" "$examples/samples"
