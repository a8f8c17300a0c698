#!/bin/sh
# SIGHUP has to stop the built program, $PROGRAM, and have it save, unless it's under nohup.
. "$(dirname "$0")/helpers.sh"
cp "$examples/postcard.asm" parser.asm
cp -r "$examples/samples" samples
arguments='parser.asm samples --steps 100'
endless="find $arguments --runs 1000000000000"

# Whatever runs this script may be ignoring SIGHUP itself.
hearing='env --default-signal=HUP'

# A shell passes the signal on to its jobs, so it may come twice.
$hearing "$PROGRAM" $endless --out signaled > out 2> err &
sleep 1
kill -s HUP $!
kill -s HUP $! 2> /dev/null || true
code=0
wait $! || code=$?
[ "$code" = 1 ] || fail "got exit code $code"
[ "$(grep -c -e --steps err)" = 1 ]
cmp out signaled/report.txt
expect_same_as_runs signaled $arguments

# Killing `script` takes the search's terminal away.
if command -v script > /dev/null; then
  $hearing script -qc "exec timeout --foreground -s KILL 30 '$PROGRAM' $endless --out dropped" /dev/null \
    < /dev/null > /dev/null &
  sleep 1
  kill -s KILL $!
  wait $! 2> /dev/null || true
  for _ in $(seq 100); do [ -d dropped ] || sleep 0.1; done
  expect_same_as_runs dropped $arguments
fi

nohup "$PROGRAM" $endless --out carried-on > out 2> err &
sleep 1
kill -s HUP $!
sleep 2
[ ! -e carried-on ] || fail 'it stopped under nohup'
kill -s TERM $!
wait $! || true
expect_same_as_runs carried-on $arguments
