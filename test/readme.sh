#!/bin/sh
# README.md's first search has to run as it's shown, with the built program, $PROGRAM.
. "$(dirname "$0")/helpers.sh"
mkdir tmp
cp -r "$examples" examples

# Prints the indented block of README.md that begins with $1.
shown() { sed -n "\|^    $1|,/^\$/s/^    //p" "$examples/../README.md"; }

shown '# A greeting is' | diff - examples/greeting.asm
expect_exit 1 "$PROGRAM" $(shown 'tmp/main find examples/greeting' | cut -d ' ' -f 2-)
shown 'seed: 1' | diff - out
[ "$(cat tmp/greeting/failures/*)" = 'HI!' ]
expect_exit 1 "$PROGRAM" $(shown 'tmp/main run examples/greeting' | cut -d ' ' -f 2-)
shown tmp/greeting/failures/ | diff - out
