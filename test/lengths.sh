#!/bin/sh
# The built program, $PROGRAM, has to find what length alone leads to, with no samples.
set -eu
export LC_ALL=C
is_passing=true

# The scripts run side by side, and others have to meet a deadline by the clock.
renice -n 19 -p $$ > /dev/null

# Searches parser.asm with the seed $seed and the arguments after $2. It has to exit with $1, and
# the lines after the report's seed and runs have to be $2.
expect_report() {
  expected_code=$1 lines=$2
  shift 2
  rm -rf found
  code=0
  "$PROGRAM" find parser.asm --seed "$seed" --out found "$@" > out 2> err || code=$?
  printf 'seed: %s\nruns: 10000000\n%s\n' "$seed" "$lines" | diff - out \
    && [ "$code" = "$expected_code" ] || { echo "seed $seed: got exit code $code"; is_passing=false; }
}

expect_failure_size() {
  size=$(cat found/failures/* | wc -c)
  [ "$size" = "$1" ] || { echo "seed $seed: expected $1 bytes, but got $size"; is_passing=false; }
}

for seed in 1 2 3 4 5; do
  printf 'buffer line 512\nnext:\nif r2 == r1 goto end\nr3 = u8[r0 + r2]\n' > parser.asm
  printf 'u8[line + r2] = r3\nr2 = r2 + 1\ngoto next\nend:\naccept\n' >> parser.asm
  overrun='failures/line-5-bad-store-line: a store was outside line (offset 512, width 1, size 512)'
  overrun="$overrun at line 5: u8[line + r2] = r3"
  expect_report 1 "fences: on
tests: 8, with 194 bytes in all
branches: 2 of 2
failures: 1
  $overrun" --fence
  expect_failure_size 513
  [ "$("$PROGRAM" run parser.asm found/failures --fence)" = "found/$overrun" ] || is_passing=false

  printf 'check r1 <= 1024\nif r1 < 1024 goto no\naccept\nno:\nreject\n' > parser.asm
  expect_report 0 'tests: 2, with 1,024 bytes in all
branches: 3 of 3
failures: 0'

  printf 'check r1 < 65536\naccept\n' > parser.asm
  expect_report 1 'tests: 1, with 0 bytes in all
branches: 1 of 1
failures: 1
  failures/line-1-failed-check: a check failed at line 1: check r1 < 65536' --max-size 100000
  expect_failure_size 65536
done

# With --max-size $1, the lines $2 have to lead to a failure of $3 bytes.
expect_found() {
  printf 'steps 10000000\n%b\naccept\n' "$2" > parser.asm
  rm -rf found
  "$PROGRAM" find parser.asm --seed "$seed" --max-size "$1" --fence --out found > out 2> err || true
  expect_failure_size "$3"
  seed=$((seed + 1))
}

# These use the size in other ways: hashed, in a narrow range, counted, and behind a header.
seed=1
copy='next:\nif r2 == r1 goto end\nr3 = u8[r0 + r2]\nif r3 == 0 goto end\nu8[line + r2] = r3'
copy="$copy\nr2 = r2 + 1\ngoto next\nend:"
expect_found 100000 "r2 = r1 * 0x9e3779b1\ncheck r2 != $((99991 * 0x9e3779b1 & 0xffffffff))" 99991
expect_found 20000000 'if r1 < 12345678 goto end\ncheck r1 != 12345679\nend:' 12345679
expect_found 300000 'next:\nr2 = r2 + 1\nif r2 < r1 goto next\ncheck r2 != 254321' 254321
expect_found 100000 "buffer line 50000\nif r1 < 4 goto end\nr3 = u32[r0]\nif r3 != 'HEAD' goto end\n$copy" 50001

$is_passing
