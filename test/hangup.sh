#!/bin/sh
# SIGHUP has to stop the built program, $PROGRAM, and have it save, unless it's under nohup.
set -eu
examples=$(dirname "$0")/../examples
cp "$examples/postcard.asm" parser.asm
cp -r "$examples/samples" samples
search='find parser.asm samples --steps 100'
endless="$search --runs 1000000000000"

# Whatever runs this script may be ignoring SIGHUP itself.
hearing='env --default-signal=HUP'

# The folder $1 has to be just what its report's number of runs gives.
expect_repeatable() {
  [ -f "$1/report.txt" ] || { echo "$1: nothing was saved"; exit 1; }
  rm -rf repeated
  "$PROGRAM" $search --runs "$(sed -n 's/^runs: //p' "$1/report.txt")" --out repeated \
    > repeated-out 2> repeated-err || true
  diff -r "$1" repeated
}

# A shell passes the signal on to its jobs, so it may come twice.
$hearing "$PROGRAM" $endless --out signaled > out 2> err &
sleep 1
kill -s HUP $!
kill -s HUP $! 2> /dev/null || true
code=0
wait $! || code=$?
[ "$code" = 1 ] || { echo "got exit code $code"; exit 1; }
expect_repeatable signaled
cmp out repeated-out
[ "$(grep -c -e --steps err)" = 1 ]

# Killing `script` takes the search's terminal away.
if command -v script > /dev/null; then
  $hearing script -qc "exec timeout --foreground -s KILL 30 '$PROGRAM' $endless --out dropped" /dev/null \
    < /dev/null > /dev/null &
  sleep 1
  kill -s KILL $!
  wait $! 2> /dev/null || true
  for _ in $(seq 100); do [ -d dropped ] || sleep 0.1; done
  expect_repeatable dropped
fi

nohup "$PROGRAM" $endless --out carried-on > out 2> err &
sleep 1
kill -s HUP $!
sleep 2
[ ! -e carried-on ] || { echo 'it stopped under nohup'; exit 1; }
kill -s TERM $!
wait $! || true
expect_repeatable carried-on
