#!/bin/bash
# Searches with --steps on the built program, $PROGRAM.
set -eu
export LC_ALL=C
examples=$(dirname "$0")/../examples

# Searches the parser $1 into the folder $2, and sets $cpu to the milliseconds that it used. It has
# to find some failure, `run` has to repeat each in the report's words, and every test has to pass.
search() {
  parser=$1 folder=$2
  shift 2
  rm -rf "$folder"
  code=0 TIMEFORMAT=%3U
  { time ${wrapper:-} "$PROGRAM" find "$parser" ${fence:-} --out "$folder" "$@" > out 2> err; } \
    2> cost || code=$?
  [ "$code" = 1 ] || { echo "$folder: got exit code $code: $(cat err)"; exit 1; }
  cpu=$(expr "$(tr -d . < cost)" + 0)
  sed -n "s|^  failures/|$folder/failures/|p" out | sort > reported
  "$PROGRAM" run ${fence:-} "$parser" "$folder/failures" | sort | diff reported -
  "$PROGRAM" run ${fence:-} "$parser" "$folder/tests" > /dev/null
}

# It finds the example's seven bugs in a third of the time. A busy machine gets three tries.
sed 's/^steps .*/steps 2000000/' "$examples/postcard.asm" > postcard.asm
for try in 1 2 3; do
  search postcard.asm whole "$examples/samples"
  whole_cpu=$cpu
  search postcard.asm cut "$examples/samples" --steps 20000
  grep -x 'failures: 7' out
  [ $((3 * cpu)) -gt "$whole_cpu" ] || break
  [ "$try" != 3 ] || { echo "it used $cpu ms with --steps, and $whole_cpu without"; exit 1; }
done

# Few documents can be read in 100 steps, so here many inputs are cut off that would have ended.
# The cores make no difference, and a search that's stopped saves what `--runs` would.
for fence in '' --fence; do
  options=("$examples/samples" --steps 100)
  search postcard.asm all-cores "${options[@]}" --runs 300000
  if command -v taskset > /dev/null; then
    wrapper="taskset -c $(taskset -cp $$ | sed 's/.*: *\([0-9]*\).*/\1/')"
    search postcard.asm one-core "${options[@]}" --runs 300000
    diff -r all-cores one-core
  fi

  wrapper='timeout --foreground --preserve-status --signal INT --kill-after 60 2'
  search postcard.asm stopped all-cores/failures "${options[@]}" --runs 1000000000000
  wrapper=
  runs=$(sed -n 's/^runs: //p' stopped/report.txt)
  search postcard.asm repeated all-cores/failures "${options[@]}" --runs "$runs"
  diff -r stopped repeated
done

# A document that needs nearly all of the parser's steps is kept, and its children, which are as
# slow, aren't taken for the hang.
cat > long.asm << 'END'
steps 10000000
next:
if r2 == r1 goto end
r3 = u8[r0 + r2]
r2 = r2 + 1
if r3 != '?' goto next
spin:
goto spin
end:
if r1 < 2400000 goto short
accept
short:
reject
END
head -c 2400000 /dev/zero > document
printf abc > note
fence=
search long.asm large document note --steps 1000 --runs 4096
grep -x 'branches: 5 of 6' out
[ "$(cat large/failures/*)" = '?' ]
cmp document "large/tests/$(ls large/tests | tail -1)"
