# burrow

Finds test inputs for a parser. It runs the parser on an invented machine, mutates your samples, and
keeps the inputs that reach a new branch or a new range of hit counts. You get a compact collection
of tests, a small input for each way that the parser fails, and a list of the branches it missed.

    stet build
    tmp/main find examples/postcard.asm examples/samples --out tmp/found
    tmp/main run examples/postcard.asm tmp/found/failures

The example parser has seven bugs. On four cores, `find` makes its ten million runs in about a second,
and finds them all.

## Commands
`find PARSER [SAMPLES...] --out FOLDER` searches. A sample is a file or a folder of files, and there
needn't be any. It makes FOLDER, with `tests/`, `failures/` and `report.txt`. Until it ends, it
prints a line on standard error every five seconds. That says `working on the samples` until they're
ready, and then counts the runs, the inputs kept and the failures.

Ctrl-C, SIGTERM or SIGHUP ends it within two seconds, plus the time to write its results. It saves
the rounds of 4,096 runs that it has finished, even if its terminal has gone, and the report's number
of runs, as `--runs`, gives the same folder. If it hasn't yet run and shrunk all the samples, it saves
nothing and exits with 2. To carry on later, pass `tests/` as samples, with another seed. Under
`nohup`, it ignores SIGHUP.

| Option | Default | |
|-|-|-|
| `--seed N` | 1 | The same seed, parser, samples and options give the same results, on any number of cores |
| `--runs N` | 10000000 | How many mutated inputs to try. With 0, it only makes the samples compact |
| `--max-size N` | 1024 | Inputs of up to this many bytes are tried, and none is grown beyond it |
| `--steps N` | the parser's | Cuts a mutated input off after N steps, from 1 to 4294967295. See Hangs, below |
| `--fence` | off | Fails a run that goes off the end of a `buffer` or a `data`. See Fences, below |

`run PARSER INPUTS...` runs each input on a fresh machine, and says how it ended. It takes `--fence`
too, and needs it to repeat what `find --fence` saved.

Both exit with 1 if the parser failed on some input, 0 if it didn't, and 2 if they couldn't do the job.

## Limits
- Parsers are written in the assembly language below, and there's no compiler from any other.
- A search ends by its number of runs, and never by a time, so that a seed always gives the same.
- Shrinking an input stops after a fixed amount of work, which takes about two seconds, or a few runs
  if one takes that long. So a test or a failure that's slow to run may not be at its smallest.
- `--steps` doesn't bound the work on an input. One that's cut off is saved as a hang only if it runs
  out of the parser's own steps too, and finding that out takes all of them.
- A shorter input that reaches nothing new never takes a test's place, so a test may stay large.
- The search may miss one exact length that no comparison points to, as when the size is hashed, if
  that's over 150,000 bytes or takes thousands of steps to reach.
- A search may need several times `--max-size`, or its largest sample's size, in memory.
- If FOLDER gains a file during the search, `find` exits with 2 and saves nothing, there or anywhere
  else.
- A link that leads out of a folder of inputs isn't followed, and stops the command. That keeps a
  planted link from copying a private file into the tests. Give its target as an argument instead.
- The search doesn't borrow from a `check` that fails, so test a magic number with `if`.
- `--fence` doesn't catch a pointer that leaps a whole gap and lands inside another block, unless the
  address names its block.
- Blocks' names may differ only in case, and a failure's file has the name as written. So on a disk
  that ignores case, if one line overruns both `Stack` and `stack`, the two files would have one name,
  and `find --fence` couldn't save its folder.

## Writing a parser
The machine has registers `r0` to `r15`, each an unsigned 32-bit number. At the start, `r0` is the
address of the input, `r1` is its size, and the rest are 0. A line has one of these, and `#` begins a
comment. A and B are registers or constants.

| Line | Meaning |
|-|-|
| `r2 = A`, `r2 = A + B` | Also `- * / % & \| ^ << >>`. Results wrap, and a shift by 32 or more gives 0 |
| `r2 = u8[r0 + r3 + 4]` | Loads from a sum with up to two registers. Also `u16` and `u32`, little-endian |
| `u8[name + r3] = A` | Stores |
| `again:`, `goto again` | A label, and a jump to it |
| `if A < B goto again` | Has two branches. Also `== != <= > >=` |
| `check A < B` | Fails unless that's true. Passing it counts as a branch |
| `call again`, `return` | Calls share the registers, and nest up to 256 deep |
| `accept`, `reject` | Ends the run. Rejecting an input isn't a failure |
| `const limit 16` | Names a constant, for the lines below |
| `data word "if\n", 0` | Puts strings and bytes in memory, and names their address |
| `buffer name 16` | The same, with that many zeros. Memory is just what's declared, up to 16 MiB |
| `data + 1, 2, "abc"` | Puts more on the end of the last `data` or `buffer` above |
| `steps 5000` | How many instructions a run may take. The default is 100000 |

A constant is a name, `26`, `0x1a`, `'A'`, or up to four bytes as a load would give them, like `'RIFF'`.

Besides a failed check, a run fails if it loads from outside the input and the memory, stores outside
the memory, divides by zero, calls too deep, returns without a call, or runs out of steps.

## Fences
Each `buffer` and each `data` declares a block. Without `--fence` the blocks are side by side, so
running off one just reaches the next. With it, the first begins at 0x1000, and each later one 4,096
bytes after the end of the one before. The gaps aren't memory, and don't count toward the 16 MiB.
There can then be up to 4,096 blocks, with names of up to 100 bytes.

An address names a block if just one of its terms is a block's name, and that term is added, as in
`u8[stack + r10 - 1]`. A `const` isn't a block's name, whatever its value.

- A load or store that names a block has to lie wholly inside it. Otherwise it overruns that block,
  even if it lands in another or in the input.
- Any other has to lie wholly inside one block, or be a load from the input. Otherwise it overruns a
  block if its first byte is in that block, or in the 2,048 bytes before or after it. Anywhere else,
  it fails as it does without fences.

An overrun fails the run. Its offset is the address less the block's, as a signed 32-bit number:

    a store was outside stack (offset 32, width 1, size 32) at line 9: u8[stack + r10] = r4

To `find`, the overruns of one block at one line are one bug. It saves this one as
`failures/line-9-bad-store-stack`, and its report says `fences: on`.

## Hangs
Each mutated input that hangs takes all the steps that the parser allows. If your large documents
need a high `steps` line, `find --steps N` cuts mutated inputs off after N steps, counted in the same
way. It only lowers the limit, samples keep the parser's own, and the report says `steps: N`. With
`steps 10000000` in the example, `--steps 20000` finds the same bugs in under two seconds. Without it,
that takes from several seconds to minutes, by the seed.

What's saved as a hang still runs out of the parser's own steps, at the line that the report gives,
so `run` repeats it with no option. An input that's cut off, but would have ended, is dropped, along
with any branch or failure that it would have reached. So choose an N that's enough for inputs of
`--max-size` bytes. If it has found that it dropped such an input, `find` warns of that once on
standard error when it saves. The report and the exit code are the same either way.

To tell the two apart, an input that's cut off is run again with the parser's own limit, unless it's
at least as long as a known hang. So `--steps` saves little or no time if the parser never hangs.

## How it searches
It flips, deletes, repeats and splices bytes, and inserts the parser's own strings. It also watches
what each comparison compared, looks for one side in the input, and writes the other side there. That
gets past magic numbers, and a checksum that's tested last. It's slow to get behind a checksum that
guards the rest of a parser, so take that test out while you search.

One run in 32, at most, tries a length. It fills an input out by repeating a byte or a few, to
`--max-size`, to a size that a comparison suggests, to one at random, or to each size in turn. Ten
million runs try every size up to 150,000 bytes, unless the parser takes thousands of steps on them.

An input of more than 4 KiB is mutated less often, the longer it takes to copy and run. Between them,
such inputs add a few seconds to ten million runs, however large they are.

The ranges of hit counts are 1, 2, 3, 4-7, 8-15, 16-31, 32-127, and 128 or more. The map of counts is
scanned in 32-byte words. Between runs, only the 256-byte pages that were written to are reset.

## Speed
Unless it's trying a length, a mutated input doesn't run from the start. It takes up its parent's run
at the last checkpoint before anything that would have gone differently. That works best if the parser
reads its input from the front, and only adds, subtracts and compares its size. The checkpoints take up
to about 100 MB.

`bench/time.sh tmp/main` times three searches of ten million runs. On four cores:

| Parser | Time | Memory |
|-|-|-|
| examples/postcard.asm | 1.0 s | 5 MB |
| examples/json.asm, with 200 samples | 2.3 s | 18 MB |
| 9,500 lines for 500 kinds of record, which ends with 3,699 tests | 1.7 s | 58 MB |

With `--fence` after the program's name, they take up to about a fifth longer.

So there are two ways to run a parser. The plain machine, in src/machine.stet, is what `run` uses, and
it confirms every test and failure. The search runs its mutated inputs on the engine, in
src/engine.stet.

## How far it's checked
**Proved**
- Each test is kept for a branch or a range of hit counts that no earlier test has. The collection
  takes every such input that the search hands it. That the search hands them all over is only tested.
- Making a collection compact loses no branch or range.
- Given a run's hit counts, scanning the map a word at a time gives the same answers as going a
  branch at a time. That covers whether a sample or a mutated input reached something new, which
  ranges it reached, and whether a trimmed input reached the same. Counting the hits is only tested.
- After any run, a reset leaves the plain machine just like a new one.
- No run on the engine sees what an earlier one left behind. A run from the start gets fresh
  registers, memory and hit counts, and no calls. One from a checkpoint gets just what the checkpoint
  has. That the checkpoint is right is only tested.
- A load from the engine's memory gives what a plain memory would, or else says that it isn't sure.
  That the input is then run again is only tested.
- Fences leave 4,096 bytes between blocks. Given an address, a width and the block that it names, if
  any, their test finds an overrun just when the rules above say so, with the right block and offset.
  No two addresses in the blocks share a byte.
- An overrun that `run` reports is at a load or a store that overruns that block at that offset. That
  the offset is the one that the run got to is only tested.
- No parser that assembles can crash a run on a fresh plain machine, which is what `run` uses.
- Every run ends, on the plain machine, on the engine and while its checkpoints are made. So does each
  turn, in which one core mutates, runs and trims 256 inputs, and so does the shrinking of a failure.
  Except on a fresh plain machine, that doesn't rule out ending in a crash. Nor does it say how long
  they take.
- However the cores are timed, the search counts only whole rounds, unless `--runs` ends partway
  through one. If a round finds something, any later rounds that were begun early don't count. That
  all the counted runs were made, and all their finds considered, is only tested.
- The command writes files only by saving one new folder, and never asks to replace a full one.

**Checked on every call.** It's proved that these can't be skipped. If one fails, that's a bug in
burrow, which then stops and saves nothing.
- A failure is kept only after it has happened again on a fresh machine, and for an overrun, with the
  same block and offset. That machine has the parser's own limit on steps, whatever `--steps` is.
- A test is kept only after its trimmed bytes have passed on the plain machine, and reached just the
  branches and ranges that it's kept for. That machine is reused, and is proved to answer as a fresh
  one would.
- Every loop in the engine's translation of a parser uses up steps. The proof that its runs end rests
  on this.

**Only tested**
- The assembler, the machine's instructions, and that no parser can crash the assembler or `find`.
- Each block's size, which block an address names, and that with `--fence`, the machine and the engine
  put every load and store to the fences' test. Also how an overrun is worded, named and ordered in
  the report, and that shrinking keeps it to its block, or any other failure to its bug.
- That the engine does what the plain machine does, from the start or from a checkpoint, and that an
  input that's skipped would have done nothing new. A mistake there could lose a find, but couldn't
  save a wrong test or failure. The tests compare each mutated input with its run on a fresh machine.
- That `--steps` cuts off just the mutated inputs that haven't ended by then, and no sample, and that
  slow inputs don't hide a hang. Also when it warns of them.
- That the engine stops a run that it isn't sure of before it goes further than the machine would.
- That the search finds just what a plain one does, which runs every input on a fresh machine. That's
  tried with inputs of 5,000 bytes, maps of over 8,192 branches, and no room for checkpoints.
- That the same seed gives the same results, with up to 16 turns under way that finish in any order.
  The compiler checks that no clock, file or system random number is used in preparing the samples
  or making the collection compact. It doesn't rule out a clock or random numbers in the rounds.
- That a signal ends `find` in time at each stage, that it then keeps the finished rounds, and that it
  saves just what `--runs` would. The tests send real signals, and read the results while simulated
  threads run in many orders. Only the count of finished rounds that found nothing is proved, given
  which turns are under way.
- That progress is printed at each stage, and what a refusal says.
- That no test in the compact collection could be dropped, and that each bug's saved input is no
  longer than any that was found for it.
- That the saved files have the bytes that were checked, and that the folder appears whole or not at
  all, even after a kill or a power cut.
- That every length gets its turn, and that no input is grown beyond `--max-size`.
- What mutating, borrowing and shrinking make, that shrinking takes only seconds, and that large
  inputs don't slow a search.
