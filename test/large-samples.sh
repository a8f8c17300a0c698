#!/bin/sh
# A large sample mustn't slow the rest of a search by the built program, $PROGRAM.
set -eu
export LC_ALL=C
is_passing=true

# Searches parser.asm with the arguments after $2. $1 names the case, and $2 is a line of the report.
# It gets the CPU that four cores have in five seconds.
expect_line() {
  name=$1 line=$2
  shift 2
  rm -rf found
  (ulimit -t 20 && exec "$PROGRAM" find parser.asm --out found "$@" > out 2> err) || true
  grep -qx "$line" out || { echo "$name: expected '$line', but got: $(cat out)"; is_passing=false; }
}

cat > parser.asm << 'END'
if r1 < 12 goto bad
r2 = u32[r0]
if r2 != 'RIFF' goto bad
r2 = u32[r0 + 4]
r2 = r2 + 8
if r2 != r1 goto bad
r2 = u32[r0 + 8]
if r2 != 'WAVE' goto bad
accept
bad:
reject
END
{ printf 'RIFF\004\300\120\000WAVE'; head -c 5292032 /dev/zero; } > song.wav
"$PROGRAM" run parser.asm song.wav | grep -x 'song.wav: accepted'
expect_line 'a song' 'branches: 8 of 8' song.wav

# The sample is still run whole, and still mutated.
printf "if r1 != 40000 goto bad\nr2 = u32[r0]\nif r2 == 'RIFX' goto other\naccept\n" > parser.asm
printf 'other:\naccept\nbad:\nreject\n' >> parser.asm
{ printf RIFF; head -c 39996 /dev/zero | tr '\0' a; } > sample
expect_line 'one size' 'tests: 3, with 80,000 bytes in all' sample
printf 'seed: 1\nruns: 10000000\ntests: 3, with 80,000 bytes in all\nbranches: 4 of 4\nfailures: 0\n' \
  | diff - out || is_passing=false

$is_passing
