#!/bin/sh
# The built program, $PROGRAM, has a few seconds to shrink an input, however slow it is to run.
set -eu
export LC_ALL=C
is_passing=true

# The scripts run side by side, and others have to meet a deadline by the clock.
renice -n 19 -p $$ > /dev/null

# Searches parser.asm with the arguments after $1, which names the case. It has to save a failure,
# `run` has to repeat that in the report's words, and every test has to pass. It needs two seconds
# of CPU or so, and the rest is for a slow or busy machine.
expect_saved() {
  name=$1
  shift
  rm -rf found
  code=0
  (ulimit -t 10 && exec "$PROGRAM" find parser.asm --out found "$@" > out 2> err) || code=$?
  sed -n 's|^  failures/|found/failures/|p' out | sort > reported
  [ "$code" = 1 ] && "$PROGRAM" run ${fence:-} parser.asm found/failures | sort | diff reported - \
    && "$PROGRAM" run ${fence:-} parser.asm found/tests > /dev/null \
    || { echo "$name: got exit code $code"; is_passing=false; }
}

expect_same_on_one_core() {
  command -v taskset > /dev/null || return 0
  rm -rf one-core
  taskset -c "$(taskset -cp $$ | sed 's/.*: *\([0-9]*\).*/\1/')" \
    "$PROGRAM" find parser.asm --out one-core "$@" > /dev/null 2>&1 || true
  diff -r found one-core || is_passing=false
}

# It can count only 65,535 lines.
cat > parser.asm << 'END'
steps 10000000
next:
if r2 == r1 goto end
r3 = u8[r0 + r2]
r2 = r2 + 1
if r3 != '\n' goto next
r4 = r4 + 1
check r4 < 65536
goto next
end:
accept
END
seq 1000000000000000000 1000000000000070000 > sample
expect_saved 'too many lines' sample --runs 0

sed -i '6,9c goto next' parser.asm
head -c 3000000 /dev/zero > sample
expect_saved 'a long hang' sample --runs 0

# It has three nested loops over the input's size.
printf 'steps 10000000\na:\nif r2 == r1 goto end\nr3 = 0\nb:\nif r3 == r1 goto na\n' > parser.asm
printf 'r4 = 0\nc:\nr4 = r4 + 1\nif r4 < r1 goto c\nr3 = r3 + 1\ngoto b\n' >> parser.asm
printf 'na:\nr2 = r2 + 1\ngoto a\nend:\naccept\n' >> parser.asm
head -c 200 /dev/zero > sample
expect_saved 'a short hang' sample --runs 0

# Shrinking that stops early keeps to its bug, and stops at the same place on one core.
sed -i 's/^end:$/&\ncheck r1 < 150/' parser.asm
head -c 160 /dev/zero | tr '\0' a > sample
expect_saved 'a slow check' sample --runs 0
diff - out << 'END' || is_passing=false
seed: 1
runs: 0
tests: 0, with 0 bytes in all
branches: 0 of 7
  line 3 falls through in no test
  line 3 jumps in no test
  line 6 falls through in no test
  line 6 jumps in no test
  line 10 falls through in no test
  line 10 jumps in no test
  line 17 is checked in no test
failures: 1
  failures/line-17-failed-check: a check failed at line 17: check r1 < 150
END
expect_same_on_one_core sample --runs 0

# Writes a parser that fails for an empty input. For any other, it goes $2 times round the lines $1,
# and then gets to the line $3 if the input has a thousand ones in a row, or else accepts it.
slow_parser() {
  printf 'steps 20000000\n%b\ncheck r1 > 0\n' "${memory:-}"
  printf 'work:\n%b\nr9 = r9 + 1\nif r9 < %s goto work\n' "$1" "$2"
  printf 'next:\nif r6 == r1 goto done\nr7 = u8[r0 + r6]\nr6 = r6 + 1\nr8 = r8 + 1\nr8 = r8 * r7\n'
  printf 'if r8 < 1000 goto next\nlast:\n%s\ndone:\naccept\n' "$3"
}

# However a run spends its time, and however it ends, shrinking mustn't multiply that by much.
{ head -c 300 /dev/zero; head -c 1000 /dev/zero | tr '\0' '\1'; head -c 300 /dev/zero; } > sample
: > empty
for last in reject return 'goto last'; do
  # Each begins with the size, so that no try can skip it by starting from a checkpoint.
  memory=
  slow_parser 'r2 = r1 * r9\nr2 = r2 / r1' 4000000 "$last" > parser.asm
  expect_saved "dividing, $last" sample empty --runs 0

  memory='buffer all 0x1000000'
  slow_parser 'r2 = r1 * r9\nr2 = r2 * 0x9e3779b1\nr2 = r2 >> 8\nr3 = u8[all + r2]\nu8[all + r2] = r9' \
    500000 "$last" > parser.asm
  fence=--fence
  expect_saved "hashing, $last" sample empty --runs 0 --fence
  fence=
done

# So it is for what the search finds. The sample is quick, and only inputs with a ! are slow.
for last in reject return 'goto last'; do
  {
    printf 'steps 20000000\nif r1 == 0 goto done\nr2 = u8[r0]\nif r2 != 0x21 goto quick\n'
    printf 'work:\nr2 = r1 * r9\nr9 = r9 + 1\nif r9 < 6000000 goto work\n'
    printf 'if r1 < 300 goto done\nlast:\n%s\n' "$last"
    printf 'quick:\nif r1 < 300 goto short\naccept\nshort:\nreject\ndone:\ncheck r1 > 0\naccept\n'
  } > parser.asm
  { printf a; head -c 299 /dev/zero; } > sample
  expect_saved "a find, $last" sample empty --runs 512 --max-size 300
  cat found/*/* | grep -q '!' || { echo "a find, $last: it saved no slow input"; is_passing=false; }
  [ "$last" != reject ] || expect_same_on_one_core sample empty --runs 512 --max-size 300
done

$is_passing
