// The plain way to search. It runs every input from the start on a fresh machine, one after
// another. For the same seed, search.stet has to agree with it.
import random { Rng }
import ./comparisons { Pair }
import ./machine { Failure, Machine, Outcome, Path }
import ./plain_mutation { Material }
import ./program { Program }
import ./random_parsers
import ./shrink { Verdict }
import ./step_counter { StepCounter }

pub data Finds {
  cases: List<List<u8>> = [],
  failing: List<(List<u8>, Failure)> = [],
  seen: Set<(Size, Int)> = Set(),
  failed: Set<(Failure, Size)> = Set(),  // Each mutated input's failure and size, kept or not.
  has_dropped_slow: Bool = false,        // Whether one that was cut off was found to end after all.
}

// `reached` has each branch that was taken with its range, and `compared` its latest pairs.
data Run { outcome: Outcome, reached: Set<(Size, Int)>, compared: List<List<Pair>> }

// `hurried` is the parser with the steps that a mutated input is given.
data Turn {
  parser: Frozen<Program>,
  hurried: Frozen<Program>,
  number: Size,
  proposals: List<List<u8>> = [],
  shortest_hang: Size = Size.largest(),
}

// The samples have to be sorted by size and then by their bytes. A mutated input is given `steps`.
pub fn search(
  parser: Frozen<Program>,
  samples: [List<u8>],
  seed: u64,
  runs: Size,
  max_size: Size,
  steps: u32,
) -> Finds {
  hurried = random_parsers.with_steps(parser, steps)
  var finds = Finds {}, proposals = List<List<u8>>()
  for sample in samples { finds.consider(parser, parser, sample) }
  for turn in 0..runs.ceil_div(256) {
    var rng = random.stream(seed, turn), own = Turn { parser, hurried, number: turn }
    finds.explore(edit own, samples, min(256, runs - 256 * turn), max_size, edit rng)
    proposals.append(own.proposals)
    if turn % 16 == 15 or 256 * (turn + 1) >= runs {
      for input in take proposals.take() { finds.consider(parser, hurried, input) }
    }
  }

  finds
}

fn Finds.explore(
  edit self,
  edit turn: Turn,
  samples: [List<u8>],
  runs: Size,
  max_size: Size,
  edit rng: Rng,
) {
  var child = List<u8>(), stretched = 0
  (parser, donors) = (turn.parser, samples + @cases)
  if turn.number % 16 is 1 | 2 {
    var parent = @choose(parser, samples, max_size, edit rng).0, steps = 0
    round = turn.number / 16
    var limit = 131_072
    while limit < max_size and (round % 512 == 0 or round % (2 * limit / 131_072) == 0) {
      limit *= 2
    }

    limit = min(limit, max_size)
    if parent.size > max(limit, 4096) { parent.truncate(1024) }
    sizes = if turn.number % 16 == 1 {
      plain_mutation.picked_sizes(limit, parent.size, run(parser, parent).compared, edit rng)
    } else {
      turned = rng.below(64)
      List.filled_by(64, k => (64 * round + (turned + k) % 64) % (min(max_size, 1 << 20) + 1))
    }

    longest = plain_mutation.stretch(parent, sizes.max() else 0, edit rng)
    while stretched < min(64, runs) and steps < 131_072 {
      judge = @try_child(edit turn, longest[..sizes[stretched]])
      if stretched > 0 { steps += steps_of(judge, longest[..sizes[stretched]]) }
      stretched += 1
    }
  }

  for done in stretched..runs by 64 {
    count = min(64, runs - done)
    (first, steps, allowance) = @choose(parser, samples, max_size, edit rng)
    cost = steps + first.size / 8
    share = if first.size > 4096 { (allowance * count + rng.below(cost)) / cost } else { count }
    var parent = copy first, compared = run(parser, first).compared
    for number in 0..count {
      // What a large parent can't afford goes to another, or to the beginning of that.
      if number == share {
        parent = @choose(parser, samples, max_size, edit rng).0
        if parent.size > 4096 { parent.truncate(1024) }
        compared = run(parser, parent).compared
      }

      donor = donors[rng.below(donors.size)]
      limit = min(max_size, 1024 + 2 * parent.size)
      material = Material { parent, donor, compared, strings: parser.strings, max_size: limit }
      plain_mutation.mutate(edit child, material, edit rng)
      _ = @try_child(edit turn, child)
    }
  }
}

// Returns the last parser that the child had to be run on.
fn Finds.try_child(edit self, edit turn: Turn, child: [u8]) -> Frozen<Program> {
  made = run(turn.hurried, child)
  :failed(failure) = made.outcome else {
    if not @seen.has_all(made.reached) { turn.proposals.push(child) }
    return turn.hurried
  }

  may_be_best_hang =
    is_hang(made.outcome) and @wants(failure, child.size) and child.size < turn.shortest_hang
  if not is_hang(made.outcome) or is_hang(machine.run_fresh(turn.parser, child)) {
    @failed.add((failure, child.size))
    if @wants(failure, child.size) { turn.proposals.push(child) }
    if may_be_best_hang { turn.shortest_hang = child.size }
  } else if may_be_best_hang {
    @has_dropped_slow = true
  }

  if may_be_best_hang { turn.parser } else { turn.hurried }
}

// Returns a parent, the steps that it's taken to need, and those that it gets for each run if it's
// large.
fn Finds.choose(
  self,
  parser: Frozen<Program>,
  samples: [List<u8>],
  max_size: Size,
  edit rng: Rng,
) -> (List<u8>, Int, Int) {
  if @cases.is_empty() or rng.below(16) == 0 {
    sample = samples[rng.below(samples.size)].first_items(max_size)
    return (sample, sample.size, 256)
  }

  number = max(rng.below(@cases.size), rng.below(@cases.size))
  var case = @cases[number]
  if 256 < case.size <= 4096 and rng.below(4) != 0 {
    other = @cases[max(rng.below(@cases.size), rng.below(@cases.size))]
    if other.size < case.size { case = other }
  }

  if case.size <= 4096 { return (case, 0, 0) }
  large = @cases.count(other => other.size > 4096)
  (case, steps_of(parser, case), 256 * @cases.size.pow(2) / (2 * number + 1) / large)
}

fn steps_of(parser: Frozen<Program>, input: [u8]) -> Int {
  var fresh = Machine(parser), counter = StepCounter {}
  _ = fresh.run(input, edit counter)
  counter.steps
}

// Failures are one bug if they differ only in an overrun's offset, or in where the steps ran out.
pub fn is_one_bug(a: Failure, b: Failure) -> Bool {
  if a.overrun is some(first) and b.overrun is some(second) {
    return a.instruction == b.instruction and first.block == second.block
  }

  a == b or (a.fault == :out_of_steps and b.fault == :out_of_steps)
}

fn Finds.wants(self, failure: Failure, size: Size) -> Bool {
  not @failing.any(((input, known)) => is_one_bug(known, failure) and input.size <= size)
}

fn is_hang(outcome: Outcome) -> Bool { outcome is :failed(Failure { fault: :out_of_steps, .. }) }

// All that's shrunk here is quick, so the search's limit on that work has to make no difference.
pub fn free(is_same: Bool) -> Verdict { Verdict { is_same, work: 0 } }

// The input was found with `finder`, which is the parser with as many steps or fewer.
fn Finds.consider(edit self, parser: Frozen<Program>, finder: Frozen<Program>, input: [u8]) {
  made = run(finder, input)
  if made.outcome is :failed(failure) {
    if not @wants(failure, input.size) { return }
    judge = if is_hang(made.outcome) { parser } else { finder }
    least = shrink.minimize(input, cut => {
      free(machine.run_fresh(judge, cut.after) is :failed(other) and is_one_bug(other, failure))
    })

    :failed(own) = machine.run_fresh(parser, least) else panic("it failed before")
    @failing.retain(((_, known)) => not is_one_bug(known, own))
    @failing.push((least, own))
  } else if not @seen.has_all(made.reached) {
    @seen.add_all(made.reached)
    @cases.push(shrink.trim(input, cut => {
      shorter = run(finder, cut.after)
      free(shorter.outcome == made.outcome and shorter.reached == made.reached)
    }))
  }
}

fn run(parser: Frozen<Program>, input: [u8]) -> Run {
  var fresh = Machine(parser), path = Path { branches: [] }
  outcome = fresh.run(input, edit path)
  var counts = Map<Size, Int>(), rings = Map<Size, List<Pair>>()
  for (branch, left, right) in path.branches else [] {
    (count, pair) = (counts.get(branch) else 0, Pair { left, right })
    edit ring = rings.get_or_insert(branch, [])
    if count < 8 { ring.push(pair) } else { ring[count % 8] = pair }
    counts[branch] = count + 1
  }

  reached = counts.map(
    (branch, count) => (branch, [1, 2, 3, 4, 8, 16, 32, 128].count(start => count >= start))
  )
  Run { outcome, reached: Set.of(reached), compared: rings.values() }
}
