# burrow

Burrow finds test inputs that the author of a parser didn't think to write. You write the parser in a
small assembly language, and burrow runs it on an invented machine, with millions of mutated inputs.
It gives you a compact collection of tests, a small input for each way that the parser fails, and a
list of the branches that no test reaches.

## A first search
This is the whole of examples/greeting.asm. It has a bug, which is that it trusts the length.

    # A greeting is "HI", a byte that gives a length, and a name of that length.
    # r0 is the address of the input, and r1 is its size.
      if r1 < 3 goto bad
      r2 = u16[r0]
      if r2 != 'HI' goto bad
      r3 = u8[r0 + 2]
    next:
      if r4 == r3 goto done
      r5 = u8[r0 + r4 + 3]
      if r5 < 'A' goto bad
      r4 = r4 + 1
      goto next
    done:
      accept
    bad:
      reject

From the top of this project, build burrow, which makes `tmp/main`, and then search the parser:

    stet build
    tmp/main find examples/greeting.asm --out tmp/greeting

After about a second it prints this report:

    seed: 1
    runs: 10000000
    tests: 11, with 309 bytes in all
    branches: 8 of 8
    failures: 1
      failures/line-9-bad-load: a load was outside the input and the memory at line 9: r5 = u8[r0 + r4 + 3]

The new folder `tmp/greeting` has that report in `report.txt`, and these two folders:

- `tests/` has inputs that the parser accepts or rejects without failing. Between them, they take each
  of the four `if`s both ways, which makes 8 branches. An input is kept only if it reaches a new
  branch, or takes one a number of times that's in a new range. The ranges are 1, 2, 3, 4-7, 8-15,
  16-31, 32-127, and 128 or more.
- `failures/` has one input for each bug. Here that's the three bytes `HI!`, which promise a name of
  33 bytes and then end.

To see the failure again, run the parser on it:

    tmp/main run examples/greeting.asm tmp/greeting/failures

That prints:

    tmp/greeting/failures/line-9-bad-load: a load was outside the input and the memory at line 9: r5 = u8[r0 + r4 + 3]

If you have sample inputs, give them after the parser, and the search starts from those. This parser
is larger, and the search finds all seven of its bugs:

    tmp/main find examples/postcard.asm examples/samples --out tmp/postcard

Its report also lists the branches that were missed, in lines such as
`line 101 is checked in no test`. A run that fails is never a test, so a branch that only failing
inputs take is listed as missed.

## Writing a parser
The machine has registers `r0` to `r15`, each an unsigned 32-bit number. At the start, `r0` is the
address of the input, `r1` is its size, and the rest are 0. Each line of a parser has one of the forms
below, and `#` begins a comment. A and B are registers or constants.

| Line | Meaning |
|-|-|
| `r2 = A`, `r2 = A + B` | Also `- * / % & \| ^ << >>`. Results wrap, and a shift by 32 or more gives 0 |
| `r2 = u8[r0 + r3 + 4]` | Loads from a sum with up to two registers. Also `u16` and `u32`, little-endian |
| `u8[name + r3] = A` | Stores |
| `again:`, `goto again` | A label, and a jump to it |
| `if A < B goto again` | Has two branches. Also `== != <= > >=` |
| `check A < B` | Fails unless that's true. Passing it counts as a branch |
| `call again`, `return` | Calls share the registers, and nest up to 256 deep |
| `accept`, `reject` | Ends the run. Rejecting an input isn't a failure |
| `const limit 16` | Names a constant, for the lines below |
| `data word "if\n", 0` | Puts strings and bytes in memory, and names their address |
| `buffer name 16` | The same, with that many zeros. Memory is just what's declared, up to 16 MiB |
| `data + 1, 2, "abc"` | Puts more on the end of the last `data` or `buffer` above |
| `steps 5000` | How many instructions a run may take. The default is 100000 |

A constant is a name, `26`, `0x1a`, `'A'`, or up to four bytes as a load would give them, like `'RIFF'`.

Besides a failed check, a run fails if it loads from outside the input and the memory, stores outside
the memory, divides by zero, calls too deep, returns without a call, or runs out of steps.

## Commands
`find PARSER [SAMPLES...] --out FOLDER` searches, and saves what it finds in FOLDER, which has to be
new or empty. A sample is a file or a folder of files, and there needn't be any. Until the search
ends, it prints a line on standard error every five seconds. That says `working on the samples` until
they're ready, and then counts the runs, the inputs kept and the failures.

Ctrl-C, SIGTERM or SIGHUP ends it within two seconds, plus the time to write its results. It saves
the rounds of 4,096 runs that it has finished, even if its terminal has gone, and the report's number
of runs, as `--runs`, gives the same folder. If it hasn't yet run and shrunk all the samples, it saves
nothing and exits with 2. To carry on later, pass `tests/` as samples, with another seed. Under
`nohup`, it ignores SIGHUP.

| Option | Default | |
|-|-|-|
| `--seed N` | 1 | The same seed, parser, samples and options give the same results, on any number of cores |
| `--runs N` | 10000000 | How many mutated inputs to try. With 0, it only makes the samples compact |
| `--max-size N` | 1024 | Inputs of up to this many bytes are tried, and none is grown beyond it |
| `--steps N` | the parser's | Cuts a mutated input off after N steps, from 1 to 4294967295. See Hangs, below |
| `--fence` | off | Fails a run that goes off the end of a `buffer` or a `data`. See Fences, below |

`run PARSER INPUTS...` runs each input on a fresh machine, and says how it ended. It takes `--fence`
too, and needs it to repeat what `find --fence` saved.

Both commands exit with 1 if the parser failed on some input, 0 if it didn't, and 2 if they couldn't
do the job.

## Fences
Each `buffer` and each `data` declares a block. Without `--fence` the blocks are side by side, so
running off one just reaches the next. With it, the first begins at 0x1000, and each later one 4,096
bytes after the end of the one before. The gaps aren't memory, and don't count toward the 16 MiB.
There can then be up to 4,096 blocks, with names of up to 100 bytes.

An address names a block if just one of its terms is a block's name, and that term is added, as in
`u8[stack + r10 - 1]`. A `const` isn't a block's name, whatever its value.

- A load or store that names a block has to lie wholly inside it. Otherwise it overruns that block,
  even if it lands in another or in the input.
- Any other has to lie wholly inside one block, or be a load from the input. Otherwise it overruns a
  block if its first byte is in that block, or in the 2,048 bytes before or after it. Anywhere else,
  it fails as it does without fences.

An overrun fails the run. Its offset is the address less the block's, as a signed 32-bit number:

    a store was outside stack (offset 32, width 1, size 32) at line 9: u8[stack + r10] = r4

To `find`, the overruns of one block at one line are one bug. It saves this one as
`failures/line-9-bad-store-stack`, and its report says `fences: on`.

## Hangs
Each mutated input that hangs takes all the steps that the parser allows. If your large documents
need a high `steps` line, `find --steps N` cuts mutated inputs off after N steps, counted in the same
way. It only lowers the limit, samples keep the parser's own, and the report says `steps: N`. With
`steps 10000000` in examples/postcard.asm, `--steps 20000` finds the same bugs in under two seconds.
Without it, that takes from several seconds to minutes, depending on the seed.

What's saved as a hang still runs out of the parser's own steps, at the line that the report gives,
so `run` repeats it with no option. An input that's cut off, but would have ended, is dropped, along
with any branch or failure that it would have reached. So choose an N that's enough for inputs of
`--max-size` bytes. If it has found that it dropped such an input, `find` warns of that once on
standard error when it saves. The report and the exit code are the same either way.

To tell the two apart, an input that's cut off is run again with the parser's own limit, unless it's
at least as long as a known hang. So `--steps` saves little or no time if the parser never hangs.

## Limits
- Parsers are written in the assembly language above, and there's no compiler from any other.
- A search ends by its number of runs, and never by a time, so that a seed always gives the same.
- Shrinking an input stops after a fixed amount of work, which takes about two seconds, or a few runs
  if one takes that long. So a test or a failure that's slow to run may not be at its smallest.
- `--steps` doesn't bound the work on an input. One that's cut off is saved as a hang only if it runs
  out of the parser's own steps too, and finding that out takes all of them.
- A shorter input that reaches nothing new never takes a test's place, so a test may stay large.
- The search may miss one exact length that no comparison points to, as when the size is hashed, if
  that's over 150,000 bytes or takes thousands of steps to reach.
- A search may need several times `--max-size`, or its largest sample's size, in memory.
- If FOLDER gains a file during the search, `find` exits with 2 and saves nothing, there or anywhere
  else.
- A link that leads out of a folder of inputs isn't followed, and stops the command. That keeps a
  planted link from copying a private file into the tests. Give its target as an argument instead.
- The search doesn't borrow from a `check` that fails, so test a magic number with `if`.
- `--fence` doesn't catch a pointer that leaps a whole gap and lands inside another block, unless the
  address names its block.
- Blocks' names may differ only in case, and a failure's file has the name as written. So on a disk
  that ignores case, if one line overruns both `Stack` and `stack`, the two files would have one name,
  and `find --fence` couldn't save its folder.

## How it searches
The search flips, deletes, repeats and splices bytes, and inserts the parser's own strings. It also
watches what each comparison compared, looks for one side in the input, and writes the other side
there. That gets past magic numbers, and a checksum that's tested last. It's slow to get behind a
checksum that guards the rest of a parser, so take that test out while you search.

One run in 32, at most, tries a length. It fills an input out by repeating a byte or a few, to
`--max-size`, to a size that a comparison suggests, to one at random, or to each size in turn. Ten
million runs try every size up to 150,000 bytes, unless the parser takes thousands of steps on them.

An input of more than 4 KiB is mutated less often, the longer it takes to copy and run. Between them,
such inputs add a few seconds to ten million runs, however large they are.

A run's hit counts are kept in a small map, which is scanned in 32-byte words. Between runs, only the
256-byte pages that were written to are reset.

## Speed
Burrow has two ways to run a parser. The plain machine, in src/machine.stet, is what `run` uses, and
it confirms every test and failure. The search runs its mutated inputs on a quicker one, the engine,
which is in src/engine.stet.

Unless it's trying a length, a mutated input doesn't run from the start. It takes up the run of its
parent, the input that it was made from, at the last checkpoint before anything that would have gone
differently. That works best if the parser reads its input from the front, and only adds, subtracts
and compares its size. The checkpoints take up to about 100 MB.

`bench/time.sh tmp/main` times three searches of ten million runs. On four cores:

| Parser | Time | Memory |
|-|-|-|
| examples/postcard.asm | 1.0 s | 5 MB |
| examples/json.asm, with 200 samples | 2.3 s | 18 MB |
| 9,500 lines for 500 kinds of record, which ends with 3,699 tests | 1.7 s | 58 MB |

With `--fence` after the program's name, they take up to about a fifth longer.

## What's proved, and what's only tested
Stet's compiler proves some things for every parser and input. Others are checked on every call, as
burrow runs. If such a check fails, that's a bug in burrow, which then stops and saves nothing. The
rest are only tested. Here is how each rule stands.

**An input is kept only if it reaches a new branch or a new range of hit counts.**
- Proved: each test is kept for a branch or a range that no earlier test has, and the collection takes
  every such input that it's offered. Given a run's hit counts, the quick scan for something new gives
  the same answer as looking at each branch.
- Checked on every call: the test passes on the plain machine, and reaches just the branches and
  ranges that it's kept for. It's proved that no test can skip this check.
- Only tested: that hits are counted rightly, and that the search offers every such input that it
  tries. A mistake in the engine could lose a find, but couldn't save a wrong test or failure.

**Every saved failure happens again on a fresh machine.**
- Checked on every call: the failure is run again on a fresh machine, with the parser's own limit on
  steps, and has to fail in the same way at the same line. An overrun has to have the same block and
  offset. It's proved that no failure can skip this check.
- Only tested: that shrinking keeps a failure to its bug, that the shortest input found is the one
  that's saved, and how failures are worded, named and ordered in the report.

**The same seed gives the same results, on any number of cores.**
- Proved: however the cores are timed, only whole rounds count, unless `--runs` ends partway through
  one. If a round finds something, later rounds that were begun early don't count.
- Only tested: the rule itself. The tests compare the search with a plain one, which runs one input at
  a time on a fresh machine, and compare one core with many.

**No run sees anything that an earlier run left behind.**
- Proved: a reset leaves the plain machine just like a new one. On the engine, a run from the start
  gets fresh registers, memory and hit counts, and one from a checkpoint gets just what that has.
- Only tested: that a checkpoint is right, and that the engine then does what the plain machine does.

**Making the collection compact loses nothing.**
- Proved: the compact collection has every branch and range that the whole one had.
- Only tested: that none of its tests could be dropped.

**Whatever the parser does, burrow survives it.**
- Proved: no parser that assembles can crash a run on a fresh machine, which is what `run` uses, or
  make it go on forever. Each run on the engine ends too, and so does the shrinking of a failure, or
  of a test that the search finds. That doesn't say how long those take, or rule out a crash in them.
- Checked on every call: each loop in the engine's translation of the parser uses up steps. The proof
  that the engine's runs end rests on this.
- Only tested: that no parser can crash the assembler or `find`, that shrinking takes only seconds,
  and that large inputs don't slow a search.

**Your samples and earlier results are never overwritten, and you never get half a collection.**
- Proved: burrow writes files only by saving a whole folder, and never asks to replace a full one.
- Only tested: that the folder appears whole or not at all, even after a kill or a power cut, and that
  its files have the bytes that were checked.

**A search that's stopped saves nothing, or just what `--runs` would.**
- Proved: given which runs are under way, the count of finished rounds that found nothing is right.
- Only tested: the rule itself, and that a signal ends `find` in time at each stage. The tests send
  real signals.

**With `--fence`, every overrun fails at its own instruction, and nothing else is called one.**
- Proved: blocks are 4,096 bytes apart, and no two addresses in them share a byte. Given an address, a
  width and the block that it names, if any, the test for an overrun follows the rules under Fences,
  and gives the right block and offset. An overrun that `run` reports is at a load or a store that
  would overrun that block at that offset.
- Only tested: each block's size, which block an address names, that every load and store is put to
  that test, and that the offset is the one that the run got to.

**`--steps N` never cuts off a sample, or a mutated input that ends within N steps.**
- Only tested: all of it, as well as that slow inputs don't hide a hang, and when `find` warns.

All else is only tested. That includes the assembler, what each instruction does, what mutating makes,
that every length gets its turn and none goes beyond `--max-size`, and what burrow prints.

## Working on it
`stet prove --thorough` checks the proofs, and `stet test --thorough --scripts` runs the tests in src/
and the scripts in test/. NOTES.md has the rules that must always hold, and the finer ones that aren't
given here.
