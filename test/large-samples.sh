#!/bin/sh
# A large sample mustn't slow the rest of a search by the built program, $PROGRAM.
. "$(dirname "$0")/helpers.sh"
lower_priority

# Most searches here get 20 seconds of CPU, which is what four cores have in five.
cat > parser.asm << 'END'
if r1 < 12 goto bad
r2 = u32[r0]
if r2 != 'RIFF' goto bad
r2 = u32[r0 + 4]
r2 = r2 + 8
if r2 != r1 goto bad
r2 = u32[r0 + 8]
if r2 != 'WAVE' goto bad
accept
bad:
reject
END
{ printf 'RIFF\004\300\120\000WAVE'; head -c 5292032 /dev/zero; } > song.wav
"$PROGRAM" run parser.asm song.wav | grep -x 'song.wav: accepted'
with_cpu_limit 20 search 0 song parser.asm song.wav
expect_line out 'branches: 8 of 8'

# The sample is still run whole, and still mutated.
printf "if r1 != 40000 goto bad\nr2 = u32[r0]\nif r2 == 'RIFX' goto other\naccept\n" > parser.asm
printf 'other:\naccept\nbad:\nreject\n' >> parser.asm
{ printf RIFF; head -c 39996 /dev/zero | tr '\0' a; } > sample
with_cpu_limit 20 search 0 one-size parser.asm sample
printf 'seed: 1\nruns: 10000000\ntests: 3, with 80,000 bytes in all\nbranches: 4 of 4\nfailures: 0\n' \
  | diff - out

# Each of these reads its header, or else all of its input. Only an input of just the sample's size
# gets to the last `if`, so all the branches are reached only if the whole sample is mutated too.
for size in 50000 1000000; do
  { printf RIFF; head -c $((size - 4)) /dev/zero; } > sample
  for reads in 4 r1; do
    # One that reads it all is slower even with no sample, and takes seconds to trim.
    if [ "$reads" = r1 ]; then seconds=60; else seconds=20; fi
    {
      printf 'steps 10000000\nif r1 < 4 goto done\nnext:\nr3 = u8[r0 + r2]\nr4 = r4 + r3\n'
      printf 'r2 = r2 + 1\nif r2 < %s goto next\nr5 = r1 * 0x9e3779b1\n' "$reads"
      printf 'if r5 != %s goto done\n' $((size * 0x9e3779b1 & 0xffffffff))
      printf "r5 = u32[r0]\nif r5 == 'RIFX' goto done\nreject\ndone:\naccept\n"
    } > parser.asm

    # With the larger limit, the sample is whole as a parent and as a source of pieces too.
    for max_size in 1024 2000000; do
      found=$size-bytes-reading-$reads-up-to-$max_size
      with_cpu_limit "$seconds" search 0 "$found" parser.asm sample --max-size "$max_size"
      expect_line "$found/report.txt" 'branches: 8 of 8'
    done
  done
done
