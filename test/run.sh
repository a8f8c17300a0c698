#!/bin/sh
# Tries the built program, $PROGRAM, on the example parser. It runs in an empty folder.
set -eu
examples=$(dirname "$0")/../examples

# Runs a command, saves what it prints in the files out and err, and checks its exit code.
expect_exit() {
  expected_code=$1
  shift
  code=0
  "$@" > out 2> err || code=$?
  if [ "$code" != "$expected_code" ]; then
    echo "$*: expected exit code $expected_code, but got $code: $(cat err)"
    exit 1
  fi
}

expect_text() {
  grep -qF -- "$2" "$1" || { echo "expected '$2' in $1, but got: $(cat "$1")"; exit 1; }
}

expect_exit 0 "$PROGRAM" run "$examples/postcard.asm" "$examples/samples"
expect_text out 'ada: accepted'
expect_text out 'holiday: accepted'

printf 'PC01NAME' > cut-short
expect_exit 1 "$PROGRAM" run "$examples/postcard.asm" cut-short
expect_text out 'cut-short: a load was outside the input and the memory at line 26'
