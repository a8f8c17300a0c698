#!/bin/sh
# Has the built program, $PROGRAM, shrink a sample of 300 MB, for parsers that take only a few
# steps. Each needs a second or two, but would need far more if every try copied the whole sample.
. "$(dirname "$0")/helpers.sh"
head -c 300000000 /dev/zero > sample

# expect_shrunk CONDITION SIZE
# The parser rejects an input if the condition holds. SIZE bytes have to be left of the sample, both
# as a test and as a failure.
expect_shrunk() {
  printf 'if %s goto bad\naccept\nbad:\nreject\n' "$1" > passing.asm
  with_cpu_limit 15 search 0 found passing.asm sample --runs 0
  expect_size found/tests/0001 "$2"

  sed 's/^accept$/return/' passing.asm > failing.asm
  with_cpu_limit 15 search 1 found failing.asm sample --runs 0
  expect_size found/failures/line-2-bad-return "$2"
}

expect_size() {
  [ "$(wc -c < "$1")" = "$2" ] || fail "$1: expected $2 bytes, but got $(wc -c < "$1")"
}

expect_shrunk 'r1 != 300000000' 300000000
expect_shrunk 'r1 < 150000000' 150000000
