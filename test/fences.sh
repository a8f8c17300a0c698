#!/bin/sh
# Searches with fences on the built program, $PROGRAM, up to the most blocks and memory.
set -eu
export LC_ALL=C
examples=$(dirname "$0")/../examples

# Searches the parser $1 into the folder $2. It has to find some failure, `run` has to repeat each
# in the report's words, and every test has to pass.
search() {
  parser=$1 folder=$2
  shift 2
  code=0
  ${wrapper:-} "$PROGRAM" find "$parser" --fence --out "$folder" "$@" > out 2> err || code=$?
  [ "$code" = 1 ] || { echo "$folder: got exit code $code: $(cat err)"; exit 1; }
  sed -n "s|^  failures/|$folder/failures/|p" out | sort > reported
  "$PROGRAM" run --fence "$parser" "$folder/failures" | sort | diff reported -
  "$PROGRAM" run --fence "$parser" "$folder/tests" > /dev/null
}

# This JSON parser allows a depth of 64, but keeps its brackets in 32 bytes. Only fences notice.
sed -e 's/^buffer nodes .*/buffer stack 32\n&/' -e 's/^  r7 = r7 + 1$/  u8[stack + r7] = r4\n&/' \
  "$examples/json.asm" > json.asm
printf '[[1, {"a": [true]}], "b"]' > sample
search json.asm deep sample --runs 2000000
grep -x 'failures: 1' out
grep -F 'bad-store-stack: a store was outside stack (offset 32, width 1, size 32) at line' out
"$PROGRAM" run json.asm deep/failures

# The cores make no difference, and a search that's stopped saves what `--runs` would.
if command -v taskset > /dev/null; then
  wrapper="taskset -c $(taskset -cp $$ | sed 's/.*: *\([0-9]*\).*/\1/')"
  search json.asm one-core sample --runs 2000000
  diff -r deep one-core
fi

wrapper='timeout --foreground --preserve-status --signal INT --kill-after 60 3'
search json.asm stopped sample deep/failures --runs 1000000000000
wrapper=
search json.asm repeated sample deep/failures --runs "$(sed -n 's/^runs: //p' stopped/report.txt)"
diff -r stopped repeated

# Writes a parser with 4,096 blocks of $1 bytes and the longest names. The input picks one of the
# last $2, and stores at up to 255 bytes after its last.
prefix=$(printf 'b%.0s' $(seq 96))
many_blocks() {
  seq -f "buffer $prefix%04g $1" 0 4095
  printf 'if r1 < 3 goto done\nr2 = u16[r0]\nr2 = r2 %% %s\nr2 = r2 * %s\n' "$2" $(($1 + 4096))
  printf 'r2 = %s4095 - r2\nr3 = u8[r0 + 2]\nu8[r2 + r3 + %s] = 1\n' "$prefix" $(($1 - 1))
  printf 'done:\naccept\n'
}

many_blocks 1 4096 > small.asm
search small.asm small --runs 20000000
grep -x 'failures: 4096' out
[ "$(sed -n 's/^  failures.line-4103-bad-store-b*\([0-9]*\):.*/\1/p' out)" = "$(seq -w 0 4095)" ]

many_blocks 4096 8 > full.asm
search full.asm full --runs 1000000
grep -x 'failures: 8' out
