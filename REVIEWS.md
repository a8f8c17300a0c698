# Reviews

## 2027-01-07, at a6ec749
One bug, in speed. No wrong test, failure or report was seen. Times are from four cores.

### Bug: shrinking one failure takes minutes, and Ctrl-C then loses it
This parser can count only 65,535 lines, and the 1.4 MB sample has 70,001:

    steps 10000000
    next:
    if r2 == r1 goto end
    r3 = u8[r0 + r2]
    r2 = r2 + 1
    if r3 != '\n' goto next
    r4 = r4 + 1
    check r4 < 65536
    goto next
    end:
    accept

    seq 1000000000000000000 1000000000000070000 > lines
    tmp/main find lines.asm lines --runs 0 --out found

**Right:** it saves `line-8-failed-check` within seconds, even if not at its very smallest. `run`
reports that failure in 0.02 s, and the `--steps` ticket's owner has such documents and this limit.

**Seen:** it printed `working on the samples` and used one core until I stopped it, after 500 s. It
then exited with 2 and saved nothing.

Hangs do it too, whether they're samples or finds:
- Take examples/json.asm with `steps 10000000` and both sizes raised to 8000000, and a 1 MB array of
  13,000 small objects, which runs out of steps. `--runs 0` took 116 s, to save 668 KB of it.
- Take the parser above with `goto next` in place of its lines 6 to 9, and 3,000,000 zeros.
  `--runs 0` took 140 s, to save 2,500,000 of them. `run` takes 0.04 s.
- Take a parser with `steps 10000000` and three nested loops over the input's size, so that it runs out
  of steps from 188 bytes on. One sample of 200 bytes took 97 s. With no samples and `--runs 100000`,
  the progress line stayed at `94,208 runs, 10 inputs kept, 0 failures` for 80 s before that hang was
  saved.

### For the owner to decide
README.md or NOTES.md names each of these, so they aren't counted as bugs.
1. **`--steps` can drop nearly every input, and the report doesn't say so.** A parser that spends 768
   steps filling a table, and then checks that its first byte isn't `x`, gives that failure without the
   option. With `--steps 500` it gives `runs: 10000000`, `failures: 0` and exit 0, though no mutated
   input ended in time. Should the report count the inputs that were cut off?
2. **`--steps` doesn't bound the work on an input,** which is NOTES.md's open question. The ticket's
   first case, with `steps 4294967295` in the parser, took 189 s with `--steps 100`. One `run` of its
   hang takes 12 s. The example with `steps 1000000000` took 18 s with `--steps 20000`.
3. **One stray file in `--out` costs the whole search.** I made `.DS_Store` in an empty `--out` during
   a search. It went on to its end, exited with 2, and left no results anywhere. Should it keep them
   under another name?
4. **Only Ctrl-C and SIGTERM save.** SIGHUP, as from a dropped connection, lost a search of 7 s.

### What I tried
- 17,000 random parsers, with and without `--fence` and `--steps`, against a machine written in Python
  from README.md. Every test passed there, and every failure had its name. No test was needless, no
  sample's branch or bug was lost, and one core gave the same bytes as four.
- Both examples against the build before `--steps`, with and without fences, and with an N that's
  at least their own limit. The saved tests and failures were the same.
- The edges of each option, odd strings, CR LF and a byte-order mark, 100,000 samples, and 3,000 bugs
  with 16 MB of memory.
- Names that aren't UTF-8, pipes, devices, links, an `--out` that's private or is the working folder,
  two searches into one folder, a kill and a new search, and a standard error that's full.
- Not tried: a disk that's full or ignores case, and an `--out` that's a mount point.

## 2027-01-07, a second review, at d87bb55
One more bug, also in speed. No wrong test, failure or report was seen. Times are from four cores.

### Bug: one large sample turns a search of under a second into 14 minutes
This parser checks a WAV file's header and its length, and never takes more than nine steps:

    if r1 < 12 goto bad
    r2 = u32[r0]
    if r2 != 'RIFF' goto bad
    r2 = u32[r0 + 4]
    r2 = r2 + 8
    if r2 != r1 goto bad
    r2 = u32[r0 + 8]
    if r2 != 'WAVE' goto bad
    accept
    bad:
    reject

The sample is 30 seconds of silence, in 5.3 MB:

    python3 -c "import wave; w = wave.open('song.wav', 'wb'); w.setparams((2, 2, 44100, 0, 'NONE', '')); w.writeframes(bytes(176400 * 30)); w.close()"
    tmp/main find wav.asm song.wav --out found

**Right:** it ends within seconds. The parser reads 12 bytes of any input, `--max-size` is 1,024, and
with no sample the same ten million runs take 0.6 s and reach all 8 branches. With a 444-byte WAV
beside the large one, they take 0.7 s.

**Seen:** it took 836 s on all four cores, for the same 8 branches. `--max-size 64 --steps 100` doesn't
help: it made 229,376 runs in 20 s, which is the same rate. A 176 KB WAV took 15 s.

The example slows down too. I gave it `steps 10000000`, and added to its samples a 1 MB postcard that
ends in a right `SEAL`. With `--steps 20000`, the search went from 1.5 s to 20 s.

### For the owner to decide
Neither is against a written rule, but README.md warns of neither.
1. **Inputs stop growing at a few hundred bytes, whatever `--max-size` is,** unless a sample is
   already long. So the plainest overrun is missed, with `branches: 2 of 2`, `failures: 0` and exit 0:

       buffer line 512
       next:
       if r2 == r1 goto end
       r3 = u8[r0 + r2]
       u8[line + r2] = r3
       r2 = r2 + 1
       goto next
       end:
       accept

   Any 513 bytes fail under `run --fence`. `find --fence` missed that with each of five seeds, and with
   the example's samples. It found the overrun of a 300-byte buffer. With a 1,000-byte one, it missed it
   in a billion runs with `--max-size 100000`. Likewise, with no samples, five seeds never got past
   `if r1 < 200 goto no`, and a billion runs never got past `if r1 < 512 goto no`, though there the
   report does list the branch. Should the search try longer inputs, or README.md give this as a limit?
2. **A test can stay huge where a tiny one would do.** The WAV search above saves 10,584,112 bytes of
   tests. With no sample, 64 bytes reach the same branches. Should a shorter input be able to take a
   test's place?

### What I tried
- Lost finds, which the first review's model couldn't see. I built a scratch copy that runs every
  mutated input and every trim from the start, and skips none. On 5,311 random parsers, with nested
  calls, tables in memory and samples of up to 70,000 bytes, with and without `--fence` and `--steps`,
  it saved the same bytes as the committed program.
- A tree of 131,072 branches, a chain of 20,000 `if`s (89 s and 1.2 GB), a 16 MiB hash table, a CRC-32
  that's tested last, an input of 1 GiB and one a byte larger, and `run` on 20,000 inputs.
- Sixteen ways to write `--out`, odd names of inputs, and links to system files and to folders that are
  named like the command's other arguments. No link that leads out was followed.
- A limit on file size, in place of a full disk. `find` exited with 2, and left nothing behind.
- Still not tried: a disk that ignores case, and an `--out` that's a mount point.
