#!/bin/sh
# One signal has to stop the built program, $PROGRAM, within two seconds, whatever it's doing.
. "$(dirname "$0")/helpers.sh"

# stop SIGNAL ARGUMENTS...
# Signals a search after a second, and leaves its exit code in the file code. Two seconds later, it
# has to have ended or be writing its results.
stop() {
  local signal="$1" code=0 deadline
  shift
  env --default-signal=HUP "$PROGRAM" find "$@" --out place/out > out 2> err &
  sleep 1
  kill -s "$signal" $!
  deadline=$(($(date +%s%3N) + 2000))
  while kill -0 $! 2> /dev/null && [ -z "$(find place -name tests 2> /dev/null)" ]; do
    if [ "$(date +%s%3N)" -gt "$deadline" ]; then
      kill -s KILL $!
      wait $! 2> /dev/null || true
      fail "$*, SIG$signal: it went on"
    fi

    sleep 0.05
  done

  wait $! || code=$?
  echo "$code" > code
}

# expect_saved SIGNAL RUNS ARGUMENTS...
# When it's stopped, it has to have made that many runs, and do just what that --runs does.
expect_saved() {
  local signal="$1" runs="$2"
  shift 2
  rm -rf place && mkdir place
  stop "$signal" "$@"
  grep -qx "runs: $runs" out || fail "$*, SIG$signal: expected $runs runs, but got: $(cat out err)"
  [ "$(cat code) $(ls -A place)" = "$(exit_code_for place/out) out" ] \
    || fail "$*, SIG$signal: got exit code $(cat code), and it left $(ls -A place)"
  diff out place/out/report.txt
  expect_same_as_runs place/out "$@"
}

# expect_unready SIGNAL MADE ARGUMENTS...
# The folder MADE is there first. When it's stopped, it has to leave --out as it was.
expect_unready() {
  local signal="$1" made="$2" before
  shift 2
  rm -rf place && mkdir -p "$made"
  before=$(find place)
  stop "$signal" "$@"
  [ "$(cat code) $(cat out err)" = '2 burrow: stopped before the samples were ready' ] \
    || fail "$*, SIG$signal: got exit code $(cat code): $(cat out err)"
  [ "$(find place)" = "$before" ] || fail "$*, SIG$signal: it left $(find place)"
}

hanging_parser 100000000 > hang.asm
hanging_parser 0xffffffff > longest-hang.asm

# The noise gets to the line $1 at once, but any part of it takes all the steps that there can be.
slow_to_shrink() {
  printf 'steps 0xffffffff\nif r1 == 500000 goto whole\nl:\nr2 = r2 + 1\ngoto l\nwhole:\n%s\n' "$1"
}
slow_to_shrink return > failing.asm
slow_to_shrink accept > passing.asm
head -c 500000 /dev/urandom > noise
mkfifo silent

# Few inputs get to the line $1, and those that pass it hang.
# With these samples and seed 18, the first is a long one in round 38, and nothing is found before.
rare_loop() {
  printf 'steps 0xffffffff\nif r1 < 4 goto done\nif r1 >= 300 goto long\nlong:\nr2 = u32[r0]\n'
  printf 'r2 = r2 * 0x9e3779b1\nr2 = r2 >> 18\nif r2 != 100 goto done\n'
  printf '%s\nl:\nr3 = r3 + 1\ngoto l\ndone:\naccept\n' "$1"
}
rare_loop 'r3 = 0' > late-hang.asm
rare_loop 'check r1 < 300' > late-failure.asm
mkdir samples
for size in 0 300; do head -c "$size" /dev/zero > "samples/$size"; done
printf abcd > samples/4

# try_each_stage SIGNAL MADE
try_each_stage() {
  expect_unready "$1" "$2" silent                    # Reading the parser.
  expect_unready "$1" "$2" hang.asm silent           # Reading a sample.
  expect_unready "$1" "$2" longest-hang.asm samples  # Running one.
  expect_unready "$1" "$2" failing.asm noise         # Shrinking one that fails.
  expect_unready "$1" "$2" passing.asm noise         # Shrinking one that passes.
  expect_saved "$1" 0 hang.asm                       # The first round.

  # These are in a later round, and shrinking what it found. Every round before has to be kept.
  expect_saved "$1" $((37 * 4096)) late-hang.asm samples --seed 18
  expect_saved "$1" $((37 * 4096)) late-failure.asm samples --seed 18

  # This is finding out whether an input that was cut off is a hang.
  expect_saved "$1" $((37 * 4096)) late-hang.asm samples --seed 18 --steps 100
}

try_each_stage INT place
try_each_stage HUP place

# The last time, it has only one core, and --out is an empty folder and not a new one.
if core=$(first_core); then taskset -cp "$core" $$ > /dev/null; fi
try_each_stage TERM place/out
