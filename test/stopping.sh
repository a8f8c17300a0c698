#!/bin/sh
# One signal has to stop the built program, $PROGRAM, within two seconds, whatever it's doing.
set -eu
is_passing=true
complain() {
  echo "$arguments, SIG$signal: $1"
  is_passing=false
}

# Signals a search after a second, and sets $code. Two seconds later, it has to have ended or be
# writing its results, and otherwise this fails.
stop() {
  env --default-signal=HUP "$PROGRAM" find $arguments --out place/out > out 2> err &
  sleep 1
  kill -s "$signal" $!
  deadline=$(($(date +%s%3N) + 2000))
  while kill -0 $! 2> /dev/null && [ -z "$(find place -name tests 2> /dev/null)" ]; do
    if [ "$(date +%s%3N)" -gt "$deadline" ]; then
      kill -s KILL $!
      wait $! 2> /dev/null || true
      complain 'it went on'
      return 1
    fi

    sleep 0.05
  done

  code=0
  wait $! || code=$?
}

# Stopped with the arguments $1, it has to have made $2 runs, and do just what that --runs does.
expect_saved() {
  arguments=$1
  rm -rf place repeated && mkdir place
  stop || return 0
  grep -qx "runs: $2" out || { complain "expected $2 runs, but got: $(cat out err)"; return; }
  repeated_code=0
  "$PROGRAM" find $arguments --runs "$2" --out repeated > repeated-out || repeated_code=$?
  [ "$code $(ls -A place)" = "$repeated_code out" ] && cmp out repeated-out \
    && diff -r place/out repeated || complain "it isn't what --runs $2 gives"
}

# Stopped with the arguments $1, it has to leave --out as it was, whether that's new or empty.
expect_unready() {
  arguments=$1
  rm -rf place && mkdir -p "$made_first"
  before=$(find place)
  stop || return 0
  [ "$code $(cat out err)" = '2 burrow: stopped before the samples were ready' ] \
    || complain "got exit code $code: $(cat out err)"
  [ "$(find place)" = "$before" ] || complain "it left $(find place)"
}

printf 'steps 100000000\nif r1 < 2 goto ok\nl:\nr2 = r2 + 1\ngoto l\nok:\naccept\n' > hang.asm

# The noise gets to the line $1 at once, but any part of it takes all the steps that there can be.
slow_to_shrink() {
  printf 'steps 0xffffffff\nif r1 == 500000 goto whole\nl:\nr2 = r2 + 1\ngoto l\nwhole:\n%s\n' "$1"
}
slow_to_shrink return > failing.asm
slow_to_shrink accept > passing.asm
head -c 500000 /dev/urandom > noise
sed 's/^steps.*/steps 0xffffffff/' hang.asm > longest-hang.asm
mkfifo silent

# Few inputs get to the line $1, and those that pass it hang.
# With these samples and seed 18, the first is a long one in round 38, and nothing is found before.
rare_loop() {
  printf 'steps 0xffffffff\nif r1 < 4 goto done\nif r1 >= 300 goto long\nlong:\nr2 = u32[r0]\n'
  printf 'r2 = r2 * 0x9e3779b1\nr2 = r2 >> 18\nif r2 != 100 goto done\n'
  printf '%s\nl:\nr3 = r3 + 1\ngoto l\ndone:\naccept\n' "$1"
}
rare_loop 'r3 = 0' > late-hang.asm
rare_loop 'check r1 < 300' > late-failure.asm
mkdir samples
for size in 0 300; do head -c "$size" /dev/zero > "samples/$size"; done
printf abcd > samples/4

try_each_stage() {
  expect_unready silent                      # Reading the parser.
  expect_unready 'hang.asm silent'           # Reading a sample.
  expect_unready 'longest-hang.asm samples'  # Running one.
  expect_unready 'failing.asm noise'         # Shrinking one that fails.
  expect_unready 'passing.asm noise'         # Shrinking one that passes.
  expect_saved hang.asm 0                    # The first round.

  # These are in a later round, and shrinking what it found. Every round before has to be kept.
  expect_saved 'late-hang.asm samples --seed 18' $((37 * 4096))
  expect_saved 'late-failure.asm samples --seed 18' $((37 * 4096))

  # This is finding out whether an input that was cut off is a hang.
  expect_saved 'late-hang.asm samples --seed 18 --steps 100' $((37 * 4096))
}

signal=INT made_first=place
try_each_stage
signal=HUP
try_each_stage

if command -v taskset > /dev/null; then
  taskset -cp "$(taskset -cp $$ | sed 's/.*: *\([0-9]*\).*/\1/')" $$ > /dev/null
fi
signal=TERM made_first=place/out
try_each_stage
$is_passing
