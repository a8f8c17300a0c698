#!/bin/sh
# One signal has to stop the built program, $PROGRAM, within two seconds, whatever it's doing.
set -eu
is_passing=true
complain() {
  echo "$arguments, SIG$signal: $1"
  is_passing=false
}

# Signals a search after a second, and sets $code. Two seconds later, it has to have ended or be
# writing its results, and otherwise this fails.
stop() {
  "$PROGRAM" find $arguments --out place/out > out 2> err &
  sleep 1
  kill -s "$signal" $!
  deadline=$(($(date +%s%3N) + 2000))
  while kill -0 $! 2> /dev/null && [ -z "$(find place -name tests 2> /dev/null)" ]; do
    if [ "$(date +%s%3N)" -gt "$deadline" ]; then
      kill -s KILL $!
      wait $! 2> /dev/null || true
      complain 'it went on'
      return 1
    fi

    sleep 0.05
  done

  code=0
  wait $! || code=$?
}

# Stopped with the arguments $1, it has to have made $2 runs, and do just what that --runs does.
expect_saved() {
  arguments=$1
  rm -rf place repeated && mkdir place
  stop || return 0
  grep -qx "runs: $2" out || { complain "expected $2 runs, but got: $(cat out err)"; return; }
  repeated_code=0
  "$PROGRAM" find $arguments --runs "$2" --out repeated > repeated-out || repeated_code=$?
  [ "$code $(ls -A place)" = "$repeated_code out" ] && cmp out repeated-out \
    && diff -r place/out repeated || complain "it isn't what --runs $2 gives"
}

# Stopped with the arguments $1, it has to leave --out as it was, whether that's new or empty.
expect_unready() {
  arguments=$1
  rm -rf place && mkdir -p "$made_first"
  before=$(find place)
  stop || return 0
  [ "$code $(cat out err)" = '2 burrow: stopped before the samples were ready' ] \
    || complain "got exit code $code: $(cat out err)"
  [ "$(find place)" = "$before" ] || complain "it left $(find place)"
}

printf 'steps 100000000\nif r1 < 2 goto ok\nl:\nr2 = r2 + 1\ngoto l\nok:\naccept\n' > hang.asm
cat > sum.asm << 'END'
steps 10000000
l:
if r2 >= r1 goto end
r3 = u8[r0 + r2]
r4 = r4 + r3
r2 = r2 + 1
goto l
end:
check r1 < 500000
accept
END
head -c 500000 /dev/urandom > noise

signal=INT made_first=place
expect_saved hang.asm 0
expect_unready 'sum.asm noise'
$is_passing
