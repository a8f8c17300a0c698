# Notes

## Rules that must always hold
1. An input is kept only if it reaches a new branch or a new range of hit counts.
2. Every saved failure happens again on a fresh machine, however little it was shrunk. `run` repeats
   it in the report's words and passes every test, with `--fence` if the search had that.
3. The same seed and options give the same results, on any number of cores and at any speed.
4. No run sees anything that an earlier run left behind.
5. Making the collection compact loses nothing that the search reached.
6. Whatever my parser does, the command survives it and tells me.
7. My samples and my earlier results are never overwritten, and I never get half a collection.
8. Whatever my parser does, one Ctrl-C or SIGHUP stops the search within seconds, and I get either
   nothing or just what `--runs` with the reported number gives.
9. With `--fence`, every overrun fails at its own instruction, and nothing else is called an overrun.
10. With `--fence`, a benchmark takes at most 1.5 times as long.
11. `--steps N` never cuts off a mutated input that ends within N steps.

## Other rules
- Failures of the same kind at the same line are one bug, and the shortest input found is saved.
  Running out of steps is one bug wherever it happens. Shrinking never turns one bug into another.
- Shrinking a sample or a hang goes by the parser's own limit. Shrinking any other find goes by
  `--steps`, so what's saved of it still ends within N steps.
- The warning about `--steps` is one of the results in rules 3 and 8. An input that's at least as
  long as a known hang never causes it.
- The report gives `--steps` as it was asked for, even if the parser's own limit is lower.
- The report lists failures by line. At one line, overruns come last, in the order that their blocks
  were declared.
- A block's size includes all of its `data +` lines, even for an instruction that's above them.
- An empty block has gaps around it like any other, and every load or store that names it overruns it.
- Tests and failures are shrunk, so a sample may be saved with fewer bytes, or not at all.
- Shrinking one input stops once its tries have taken 750 million steps. Copying 16 bytes counts as a
  step, and a step counts once more for each 4 MiB of memory that the input's run writes to.
- Tests are numbered from the shortest up.
- The samples' names and order don't affect the results.
- In a folder of inputs, subfolders are skipped.
- Before the refusal of a link that leads out, Stet's runtime prints a line of its own about
  package.stet. It doesn't apply to burrow's users, and can't be turned off.
- An input may have up to 1 GiB. A sample that's larger than `--max-size` is still run whole.
- `--out` has to be in a folder that exists, and can't be `.` or a link. It's checked before the
  search.
- A round that finds something is finished, and so is kept by a search that's stopped, once its finds
  are shrunk and confirmed. That waits for any later runs that were begun early.
- After the search has ended, a signal does nothing.
- If the output can't be written, as when the terminal has gone, the exit code is 2, though `find`
  has saved its folder. If the reader closes the pipe, it's 141.

### Choosing what to try
- Tests of more than 4,096 bytes divide 256 steps for each run of the search evenly, where copying 8
  bytes counts as a step. The runs that one can't afford go to another parent, which is cut to 1,024
  bytes if it's large too.
- A test of 257 to 4,096 bytes is chosen as a parent less often than a shorter one.
- Sizes over 128 KiB are tried less often, the larger they are. `--max-size` itself is tried within
  the first 257 runs, and then at least once in 512 rounds.
