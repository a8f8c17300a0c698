#!/bin/sh
# The built program, $PROGRAM, has a few seconds to shrink an input, however slow it is to run.
. "$(dirname "$0")/helpers.sh"
lower_priority

# expect_saved FOLDER ARGUMENTS...
# A search needs two seconds of CPU or so, and the rest is for a slow or busy machine.
expect_saved() {
  with_cpu_limit 10 search 1 "$@"
  expect_run_repeats "$@"
}

# It can count only 65,535 lines.
cat > parser.asm << 'END'
steps 10000000
next:
if r2 == r1 goto end
r3 = u8[r0 + r2]
r2 = r2 + 1
if r3 != '\n' goto next
r4 = r4 + 1
check r4 < 65536
goto next
end:
accept
END
seq 1000000000000000000 1000000000000070000 > sample
expect_saved too-many-lines parser.asm sample --runs 0

sed -i '6,9c goto next' parser.asm
head -c 3000000 /dev/zero > sample
expect_saved long-hang parser.asm sample --runs 0

# It has three nested loops over the input's size.
printf 'steps 10000000\na:\nif r2 == r1 goto end\nr3 = 0\nb:\nif r3 == r1 goto na\n' > parser.asm
printf 'r4 = 0\nc:\nr4 = r4 + 1\nif r4 < r1 goto c\nr3 = r3 + 1\ngoto b\n' >> parser.asm
printf 'na:\nr2 = r2 + 1\ngoto a\nend:\naccept\n' >> parser.asm
head -c 200 /dev/zero > sample
expect_saved short-hang parser.asm sample --runs 0

# Shrinking that stops early keeps to its bug, and stops at the same place on one core.
sed -i 's/^end:$/&\ncheck r1 < 150/' parser.asm
head -c 160 /dev/zero | tr '\0' a > sample
expect_saved slow-check parser.asm sample --runs 0
diff - slow-check/report.txt << 'END'
seed: 1
runs: 0
tests: 0, with 0 bytes in all
branches: 0 of 7
  line 3 falls through in no test
  line 3 jumps in no test
  line 6 falls through in no test
  line 6 jumps in no test
  line 10 falls through in no test
  line 10 jumps in no test
  line 17 is checked in no test
failures: 1
  failures/line-17-failed-check: a check failed at line 17: check r1 < 150
END
expect_same_on_one_core slow-check parser.asm sample --runs 0

# Writes a parser that fails for an empty input. For any other, it goes $2 times round the lines $1,
# and then gets to the line $3 if the input has a thousand ones in a row, or else accepts it. The
# line $4 declares its memory.
slow_parser() {
  printf 'steps 20000000\n%b\ncheck r1 > 0\n' "$4"
  printf 'work:\n%b\nr9 = r9 + 1\nif r9 < %s goto work\n' "$1" "$2"
  printf 'next:\nif r6 == r1 goto done\nr7 = u8[r0 + r6]\nr6 = r6 + 1\nr8 = r8 + 1\nr8 = r8 * r7\n'
  printf 'if r8 < 1000 goto next\nlast:\n%s\ndone:\naccept\n' "$3"
}

# However a run spends its time, and however it ends, shrinking mustn't multiply that by much.
{ head -c 300 /dev/zero; head -c 1000 /dev/zero | tr '\0' '\1'; head -c 300 /dev/zero; } > sample
: > empty
for last in reject return 'goto last'; do
  # Each begins with the size, so that no try can skip it by starting from a checkpoint.
  slow_parser 'r2 = r1 * r9\nr2 = r2 / r1' 4000000 "$last" '' > parser.asm
  expect_saved "dividing-$last" parser.asm sample empty --runs 0

  slow_parser 'r2 = r1 * r9\nr2 = r2 * 0x9e3779b1\nr2 = r2 >> 8\nr3 = u8[all + r2]\nu8[all + r2] = r9' \
    500000 "$last" 'buffer all 0x1000000' > parser.asm
  expect_saved "hashing-$last" parser.asm sample empty --runs 0 --fence
done

# So it is for what the search finds. The sample is quick, and only inputs with a ! are slow.
for last in reject return 'goto last'; do
  {
    printf 'steps 20000000\nif r1 == 0 goto done\nr2 = u8[r0]\nif r2 != 0x21 goto quick\n'
    printf 'work:\nr2 = r1 * r9\nr9 = r9 + 1\nif r9 < 6000000 goto work\n'
    printf 'if r1 < 300 goto done\nlast:\n%s\n' "$last"
    printf 'quick:\nif r1 < 300 goto short\naccept\nshort:\nreject\ndone:\ncheck r1 > 0\naccept\n'
  } > parser.asm
  { printf a; head -c 299 /dev/zero; } > sample
  arguments='parser.asm sample empty --runs 512 --max-size 300'
  expect_saved "find-$last" $arguments
  cat "find-$last"/*/* | grep -q '!' || fail "find-$last: it saved no slow input"
  [ "$last" != reject ] || expect_same_on_one_core "find-$last" $arguments
done
