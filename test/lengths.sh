#!/bin/sh
# The built program, $PROGRAM, has to find what length alone leads to, with no samples.
. "$(dirname "$0")/helpers.sh"
lower_priority

# expect_report SEED CODE LINES OPTIONS...
# A search of parser.asm has to exit with CODE, and have LINES after its report's seed and runs.
expect_report() {
  local seed="$1" code="$2" lines="$3"
  shift 3
  search "$code" found parser.asm --seed "$seed" "$@"
  printf 'seed: %s\nruns: 10000000\n%s\n' "$seed" "$lines" | diff - out
}

expect_failure_size() {
  local size
  size=$(cat found/failures/* | wc -c)
  [ "$size" = "$1" ] || fail "expected $1 bytes, but got $size: $(cat found/report.txt)"
}

for seed in 1 2 3 4 5; do
  printf 'buffer line 512\nnext:\nif r2 == r1 goto end\nr3 = u8[r0 + r2]\n' > parser.asm
  printf 'u8[line + r2] = r3\nr2 = r2 + 1\ngoto next\nend:\naccept\n' >> parser.asm
  overrun='failures/line-5-bad-store-line: a store was outside line (offset 512, width 1, size 512)'
  overrun="$overrun at line 5: u8[line + r2] = r3"
  expect_report "$seed" 1 "fences: on
tests: 8, with 194 bytes in all
branches: 2 of 2
failures: 1
  $overrun" --fence
  expect_failure_size 513
  expect_run_repeats found parser.asm --fence

  printf 'check r1 <= 1024\nif r1 < 1024 goto no\naccept\nno:\nreject\n' > parser.asm
  expect_report "$seed" 0 'tests: 2, with 1,024 bytes in all
branches: 3 of 3
failures: 0'

  printf 'check r1 < 65536\naccept\n' > parser.asm
  expect_report "$seed" 1 'tests: 1, with 0 bytes in all
branches: 1 of 1
failures: 1
  failures/line-1-failed-check: a check failed at line 1: check r1 < 65536' --max-size 100000
  expect_failure_size 65536
done

# expect_found SEED MAX_SIZE LINES SIZE
# The parser's LINES have to lead to a failure of SIZE bytes.
expect_found() {
  printf 'steps 10000000\n%b\naccept\n' "$3" > parser.asm
  search 1 found parser.asm --seed "$1" --max-size "$2" --fence
  expect_failure_size "$4"
}

# These use the size in other ways: hashed, in a narrow range, counted, and behind a header.
copy='next:\nif r2 == r1 goto end\nr3 = u8[r0 + r2]\nif r3 == 0 goto end\nu8[line + r2] = r3'
copy="$copy\nr2 = r2 + 1\ngoto next\nend:"
expect_found 1 100000 "r2 = r1 * 0x9e3779b1\ncheck r2 != $((99991 * 0x9e3779b1 & 0xffffffff))" 99991
expect_found 2 20000000 'if r1 < 12345678 goto end\ncheck r1 != 12345679\nend:' 12345679
expect_found 3 300000 'next:\nr2 = r2 + 1\nif r2 < r1 goto next\ncheck r2 != 254321' 254321
expect_found 4 100000 "buffer line 50000\nif r1 < 4 goto end\nr3 = u32[r0]\nif r3 != 'HEAD' goto end\n$copy" 50001
