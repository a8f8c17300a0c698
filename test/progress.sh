#!/bin/sh
# The built program, $PROGRAM, has to print a line every five seconds, whatever it's doing.
. "$(dirname "$0")/helpers.sh"

# Runs a search with the arguments $2 for 12.5 seconds. It has to print the line $3 twice.
expect_progress() {
  timeout --foreground --signal KILL 12.5 nice "$PROGRAM" find $2 --out "$1" 2> "$1.err" || true
  [ "$(cat "$1.err")" = "$(printf '%s\n' "$3" "$3")" ] \
    || echo "$1: expected '$3' twice, but got: $(cat "$1.err")" >> mistakes
}

hanging_parser 100000000 > hang.asm
hanging_parser 0xffffffff > longest-hang.asm
printf 'a long sample' > sample
mkfifo silent

# Its report, which lists each branch that's missed, is more than a pipe holds.
seq 40000 | sed 's/.*/if r1 == 0 goto done/; $a done:\naccept' > wide.asm

expect_progress reading 'hang.asm silent' 'working on the samples' >> printed &
expect_progress shrinking 'longest-hang.asm sample' 'working on the samples' >> printed &
expect_progress searching hang.asm '0 runs, 1 input kept, 0 failures' >> printed &
expect_progress printing 'wide.asm --runs 0' '0 runs, 1 input kept, 0 failures' | sleep 14 &
wait
cat printed >> mistakes
cat mistakes
[ ! -s mistakes ]
