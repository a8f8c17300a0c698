#!/bin/sh
# Has the built program, $PROGRAM, shrink a sample of 100 MB, for a parser that takes only a few
# steps. That needs a second or two, but would need minutes if each try copied the whole sample.
set -eu

# The sample has to have its size, as it would if its header gave that.
printf 'if r1 != 100000000 goto bad\ncheck r1 == 0\nbad:\nreject\n' > parser.asm
head -c 100000000 /dev/zero > sample

code=0
timeout --signal KILL 30 "$PROGRAM" find parser.asm sample --runs 0 --out found > out || code=$?
[ "$code" = 1 ] || { echo "expected exit code 1, but got $code"; exit 1; }
cmp sample found/failures/line-2-failed-check
