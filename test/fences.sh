#!/bin/sh
# Searches with fences on the built program, $PROGRAM, up to the most blocks and memory.
. "$(dirname "$0")/helpers.sh"

# This JSON parser allows a depth of 64, but keeps its brackets in 32 bytes. Only fences notice.
sed -e 's/^buffer nodes .*/buffer stack 32\n&/' -e 's/^  r7 = r7 + 1$/  u8[stack + r7] = r4\n&/' \
  "$examples/json.asm" > json.asm
printf '[[1, {"a": [true]}], "b"]' > sample
find_failures deep json.asm sample --fence --runs 2000000
expect_line deep/report.txt 'failures: 1'
expect_text deep/report.txt \
  'bad-store-stack: a store was outside stack (offset 32, width 1, size 32) at line'
expect_exit 0 "$PROGRAM" run json.asm deep/failures

expect_same_on_one_core deep json.asm sample --fence --runs 2000000
expect_ctrl_c_saves 3 json.asm sample deep/failures --fence

# Writes a parser with 4,096 blocks of $1 bytes and the longest names. The input picks one of the
# last $2, and stores at up to 255 bytes after its last.
prefix=$(printf 'b%.0s' $(seq 96))
many_blocks() {
  seq -f "buffer $prefix%04g $1" 0 4095
  printf 'if r1 < 3 goto done\nr2 = u16[r0]\nr2 = r2 %% %s\nr2 = r2 * %s\n' "$2" $(($1 + 4096))
  printf 'r2 = %s4095 - r2\nr3 = u8[r0 + 2]\nu8[r2 + r3 + %s] = 1\n' "$prefix" $(($1 - 1))
  printf 'done:\naccept\n'
}

many_blocks 1 4096 > small.asm
find_failures small small.asm --fence --runs 20000000
expect_line small/report.txt 'failures: 4096'
blocks=$(sed -n 's/^  failures.line-4103-bad-store-b*\([0-9]*\):.*/\1/p' small/report.txt)
[ "$blocks" = "$(seq -w 0 4095)" ]

many_blocks 4096 8 > full.asm
find_failures full full.asm --fence --runs 1000000
expect_line full/report.txt 'failures: 8'
