# Reviews

## 2027-01-07, at a6ec749
One bug, in speed. No wrong test, failure or report was seen. Times are from four cores.

### Bug: shrinking one failure takes minutes, and Ctrl-C then loses it
This parser can count only 65,535 lines, and the 1.4 MB sample has 70,001:

    steps 10000000
    next:
    if r2 == r1 goto end
    r3 = u8[r0 + r2]
    r2 = r2 + 1
    if r3 != '\n' goto next
    r4 = r4 + 1
    check r4 < 65536
    goto next
    end:
    accept

    seq 1000000000000000000 1000000000000070000 > lines
    tmp/main find lines.asm lines --runs 0 --out found

**Right:** it saves `line-8-failed-check` within seconds, even if not at its very smallest. `run`
reports that failure in 0.02 s, and the `--steps` ticket's owner has such documents and this limit.

**Seen:** it printed `working on the samples` and used one core until I stopped it, after 500 s. It
then exited with 2 and saved nothing.

Hangs do it too, whether they're samples or finds:
- Take examples/json.asm with `steps 10000000` and both sizes raised to 8000000, and a 1 MB array of
  13,000 small objects, which runs out of steps. `--runs 0` took 116 s, to save 668 KB of it.
- Take the parser above with `goto next` in place of its lines 6 to 9, and 3,000,000 zeros.
  `--runs 0` took 140 s, to save 2,500,000 of them. `run` takes 0.04 s.
- Take a parser with `steps 10000000` and three nested loops over the input's size, so that it runs out
  of steps from 188 bytes on. One sample of 200 bytes took 97 s. With no samples and `--runs 100000`,
  the progress line stayed at `94,208 runs, 10 inputs kept, 0 failures` for 80 s before that hang was
  saved.

### For the owner to decide
README.md or NOTES.md names each of these, so they aren't counted as bugs.
1. **`--steps` can drop nearly every input, and the report doesn't say so.** A parser that spends 768
   steps filling a table, and then checks that its first byte isn't `x`, gives that failure without the
   option. With `--steps 500` it gives `runs: 10000000`, `failures: 0` and exit 0, though no mutated
   input ended in time. Should the report count the inputs that were cut off?
2. **`--steps` doesn't bound the work on an input,** which is NOTES.md's open question. The ticket's
   first case, with `steps 4294967295` in the parser, took 189 s with `--steps 100`. One `run` of its
   hang takes 12 s. The example with `steps 1000000000` took 18 s with `--steps 20000`.
3. **One stray file in `--out` costs the whole search.** I made `.DS_Store` in an empty `--out` during
   a search. It went on to its end, exited with 2, and left no results anywhere. Should it keep them
   under another name?
4. **Only Ctrl-C and SIGTERM save.** SIGHUP, as from a dropped connection, lost a search of 7 s.

### What I tried
- 17,000 random parsers, with and without `--fence` and `--steps`, against a machine written in Python
  from README.md. Every test passed there, and every failure had its name. No test was needless, no
  sample's branch or bug was lost, and one core gave the same bytes as four.
- Both examples against the build before `--steps`, with and without fences, and with an N that's
  at least their own limit. The saved tests and failures were the same.
- The edges of each option, odd strings, CR LF and a byte-order mark, 100,000 samples, and 3,000 bugs
  with 16 MB of memory.
- Names that aren't UTF-8, pipes, devices, links, an `--out` that's private or is the working folder,
  two searches into one folder, a kill and a new search, and a standard error that's full.
- Not tried: a disk that's full or ignores case, and an `--out` that's a mount point.
