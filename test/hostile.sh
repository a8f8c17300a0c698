#!/bin/sh
# Whatever a parser does, the built program, $PROGRAM, has to survive it and say what happened.
. "$(dirname "$0")/helpers.sh"

# Searches the parser on standard input. It has to save just this failure, which `run` then repeats.
expect_failure() {
  cat > parser.asm
  find_failures found parser.asm --runs 300
  [ "$(ls found/failures)" = "$1" ] || fail "expected only $1, but got: $(cat found/report.txt)"
}

printf 'steps 0\naccept\n' | expect_failure line-2-out-of-steps
printf 'a:\ngoto a\n' | expect_failure line-2-out-of-steps
printf 'a:\ncall a\naccept\n' | expect_failure line-2-calls-too-deep
printf 'call a\na:\nreturn\n' | expect_failure line-3-bad-return
printf 'r2 = u32[0xfffffffe]\naccept\n' | expect_failure line-1-bad-load
printf 'r2 = u32[r0 - 2]\naccept\n' | expect_failure line-1-bad-load
printf 'buffer b 8\nu32[b - 2] = 1\naccept\n' | expect_failure line-2-bad-store

# It reads and dirties every page of the largest memory, and then steps over its end.
expect_failure line-5-bad-store << 'END'
steps 1000000
buffer all 0x1000000
next:
r3 = u8[all + r2]
u16[all + r2 + 255] = 1
r2 = r2 + 256
goto next
END

# It changes its calls and its memory between any two checkpoints, and never stops.
expect_failure line-5-out-of-steps << 'END'
steps 999900
buffer all 1024
again:
down:
r2 = r2 + 4
u32[all + r2] = r1
if r2 == 1000 goto up
call down
up:
r2 = r2 - 4
if r2 == 0 goto again
return
END

# A slow sample that isn't stopped is shrunk and saved like any other.
hanging_parser 100000000 > hang.asm
mkdir samples && printf a > samples/a && printf ab > samples/ab
failure='failures/line-5-out-of-steps: the parser ran out of steps at line 5: goto l'
{ "$PROGRAM" find hang.asm samples --runs 0 --out slow 2> err || echo "exit code $?"; } > out
{ "$PROGRAM" run hang.asm slow/tests slow/failures || echo "exit code $?"; } >> out
diff - out << END
seed: 1
runs: 0
tests: 1, with 0 bytes in all
branches: 1 of 2
  line 2 falls through in no test
failures: 1
  $failure
exit code 1
slow/tests/0001: accepted
slow/$failure
exit code 1
END

# These have 100,000 gotos in a row, and 100,000 subroutines that each call the next.
seq 100000 | sed 's/.*/goto a&\na&:/; $a return' | expect_failure line-200001-out-of-steps
seq 100000 | sed 's/.*/call a&\nreturn\na&:/; $a return' | expect_failure line-769-calls-too-deep
