# What the scripts here share. Each of them runs in an empty folder, with the built program in
# $PROGRAM, and stops at its first mistake. This file has no #! line, so it isn't run as a test.
set -eu
export LC_ALL=C
examples=$(dirname "$0")/../examples

fail() {
  echo "$*"
  exit 1
}

# The scripts run side by side, so a long one makes way for those with a deadline by the clock.
lower_priority() { renice -n 19 -p $$ > /dev/null; }

# with_cpu_limit SECONDS COMMAND...
# Each program that the command starts gets that much CPU. The command may be one of these helpers.
with_cpu_limit() (
  ulimit -t "$1"
  shift
  "$@"
)

# Prints the number of a core that this script may use. It fails if nothing can be pinned to one.
first_core() {
  command -v taskset > /dev/null && taskset -cp $$ | sed 's/.*: *\([0-9]*\).*/\1/'
}

# hanging_parser STEPS
# Prints a parser that hangs on any input of two bytes or more.
hanging_parser() {
  printf 'steps %s\nif r1 < 2 goto ok\nl:\nr2 = r2 + 1\ngoto l\nok:\naccept\n' "$1"
}

# expect_exit CODE COMMAND...
# What the command prints is left in the files out and err.
expect_exit() {
  local expected="$1" code=0
  shift
  "$@" > out 2> err || code=$?
  [ "$code" = "$expected" ] || fail "$*: expected exit code $expected, but got $code: $(cat out err)"
}

# expect_line FILE LINE
expect_line() {
  grep -qxF -- "$2" "$1" || fail "expected the line '$2' in $1, but got: $(cat "$1")"
}

# expect_text FILE TEXT
expect_text() {
  grep -qF -- "$2" "$1" || fail "expected '$2' in $1, but got: $(cat "$1")"
}

# In the rest, ARGUMENTS are those of `find`, with the parser first and with no --out.

# search CODE FOLDER ARGUMENTS...
# Searches into a new FOLDER. It has to exit with CODE, and print the report that it saves.
search() {
  local code="$1" folder="$2"
  shift 2
  rm -rf "$folder"
  expect_exit "$code" "$PROGRAM" find "$@" --out "$folder"
  diff out "$folder/report.txt"
}

# expect_run_repeats FOLDER ARGUMENTS...
# `run` has to repeat each of the folder's failures in the report's words, and pass every test.
expect_run_repeats() {
  local folder="$1" parser="$2" fence=
  case " $* " in *' --fence '*) fence=--fence ;; esac
  sed -n "s|^  failures/|$folder/failures/|p" "$folder/report.txt" | sort > reported
  expect_exit 1 "$PROGRAM" run $fence "$parser" "$folder/failures"
  sort out | diff reported -
  expect_exit 0 "$PROGRAM" run $fence "$parser" "$folder/tests"
}

# find_failures FOLDER ARGUMENTS...
# The search has to find some failure, and `run` has to repeat what it saves.
find_failures() {
  search 1 "$@"
  expect_run_repeats "$@"
}

# Prints the exit code that goes with the report in the folder $1.
exit_code_for() {
  if grep -qx 'failures: 0' "$1/report.txt"; then echo 0; else echo 1; fi
}

# expect_same_on_one_core FOLDER ARGUMENTS...
expect_same_on_one_core() {
  local folder="$1" core
  shift
  core=$(first_core) || return 0
  rm -rf one-core
  expect_exit "$(exit_code_for "$folder")" taskset -c "$core" "$PROGRAM" find "$@" --out one-core
  diff -r "$folder" one-core
  diff out one-core/report.txt
}

# expect_same_as_runs FOLDER ARGUMENTS...
# The folder is from a search that was stopped. It has to be what its report's number of runs gives.
expect_same_as_runs() {
  local folder="$1" runs
  shift
  [ -f "$folder/report.txt" ] || fail "$folder: nothing was saved"
  runs=$(sed -n 's/^runs: //p' "$folder/report.txt")
  search "$(exit_code_for "$folder")" repeated "$@" --runs "$runs"
  diff -r "$folder" repeated
}

# expect_ctrl_c_saves SECONDS ARGUMENTS...
# Stops an endless search after that long. It has to have found some failure, which `run` repeats,
# and to save just what --runs would.
expect_ctrl_c_saves() {
  local seconds="$1"
  shift
  rm -rf stopped
  expect_exit 1 timeout --foreground --preserve-status --signal INT --kill-after 60 "$seconds" \
    "$PROGRAM" find "$@" --runs 1000000000000 --out stopped
  diff out stopped/report.txt
  expect_run_repeats stopped "$@"
  expect_same_as_runs stopped "$@"
}
