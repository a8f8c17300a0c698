#!/bin/sh
# Runs the built program, $PROGRAM, on a parser with all of the machine's memory and thousands of
# branches, and on a sample that's far larger than the inputs that it makes.
. "$(dirname "$0")/helpers.sh"

# The input's first number picks a page to dirty, and is then tested against 1,000 values.
{
  echo 'steps 10000'
  echo 'buffer all 0x1000000'
  echo 'if r1 < 2 goto done'
  echo 'r2 = u16[r0]'
  echo 'r3 = r2 << 8'
  echo 'r4 = u8[all + r3]'
  echo 'check r4 == 0'
  echo 'u8[all + r3] = 1'
  for value in $(seq 1000); do echo "if r2 == $value goto done"; done
  echo 'done:'
  echo 'accept'
} > wide.asm
head -c 100000000 /dev/zero > sample

# If each run reset all 16 MiB, this would copy 16 TiB.
search 0 found wide.asm sample --runs 1000000
expect_line out 'branches: 2003 of 2003'
expect_line out 'tests: 1002, with 2,002 bytes in all'
expect_line out 'failures: 0'
