#!/bin/sh
# The built program, $PROGRAM, has a few seconds to shrink an input, however slow it is to run.
set -eu
export LC_ALL=C
is_passing=true

# Searches parser.asm with the arguments after $1, which names the case. It has to save a failure,
# `run` has to repeat that in the report's words, and every test has to pass. It needs two seconds
# of CPU or so, and the rest is for a slow or busy machine.
expect_saved() {
  name=$1
  shift
  rm -rf found
  code=0
  (ulimit -t 10 && exec "$PROGRAM" find parser.asm --out found "$@" > out 2> err) || code=$?
  sed -n 's|^  failures/|found/failures/|p' out | sort > reported
  [ "$code" = 1 ] && "$PROGRAM" run ${fence:-} parser.asm found/failures | sort | diff reported - \
    && "$PROGRAM" run ${fence:-} parser.asm found/tests > /dev/null \
    || { echo "$name: got exit code $code"; is_passing=false; }
}

# It can count only 65,535 lines.
cat > parser.asm << 'END'
steps 10000000
next:
if r2 == r1 goto end
r3 = u8[r0 + r2]
r2 = r2 + 1
if r3 != '\n' goto next
r4 = r4 + 1
check r4 < 65536
goto next
end:
accept
END
seq 1000000000000000000 1000000000000070000 > sample
expect_saved 'too many lines' sample --runs 0

sed -i '6,9c goto next' parser.asm
head -c 3000000 /dev/zero > sample
expect_saved 'a long hang' sample --runs 0

# It has three nested loops over the input's size.
printf 'steps 10000000\na:\nif r2 == r1 goto end\nr3 = 0\nb:\nif r3 == r1 goto na\n' > parser.asm
printf 'r4 = 0\nc:\nr4 = r4 + 1\nif r4 < r1 goto c\nr3 = r3 + 1\ngoto b\n' >> parser.asm
printf 'na:\nr2 = r2 + 1\ngoto a\nend:\naccept\n' >> parser.asm
head -c 200 /dev/zero > sample
expect_saved 'a short hang' sample --runs 0

$is_passing
