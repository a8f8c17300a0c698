// The plain way to search. It runs every input from the start on a fresh machine, one after
// another. For the same seed, search.stet has to agree with it. It has its own numbers, so that a
// slip in the search's can't change both.
import random { Rng }
import ./comparisons { Pair }
import ./machine { Failure, Machine, Outcome, Path }
import ./plain_mutation { Material }
import ./program { Program }
import ./random_parsers
import ./shrink { Verdict }
import ./step_counter { StepCounter }

// A round has 4,096 runs, and what it finds is considered at its end.
const runs_per_turn = 256
const turns_per_round = 16
const runs_per_parent = 64

// NOTES.md gives these, under "Choosing what to try".
const max_small_size = 4096
const steps_for_large_tests = 256
const bytes_copied_per_step = 8
const cut_size = 1024
const max_short_size = 256
const max_usual_size = 128 * 1024
const rounds_per_max_size = 512

// These decide what a seed gives, but aren't rules.
const choices_per_sample = 16
const choices_per_long_test = 4
const growth_beyond_double = 1024
const picking_turn = 1
const sweeping_turn = 2
const sizes_per_turn = 64
const steps_for_sizes = 131_072
const max_swept_size = 1024 * 1024
const pairs_per_branch = 8

const range_starts = [1, 2, 3, 4, 8, 16, 32, 128]

pub data Finds {
  cases: List<List<u8>> = [],
  failing: List<(List<u8>, Failure)> = [],
  seen: Set<(Size, Int)> = Set(),
  failed: Set<(Failure, Size)> = Set(),  // Each mutated input's failure and size, kept or not.
  has_dropped_slow: Bool = false,        // Whether one that was cut off was found to end after all.
}

// `reached` has each branch that was taken with its range, and `compared` its latest pairs.
data Run { outcome: Outcome, reached: Set<(Size, Int)>, compared: List<List<Pair>> }

// What stays the same all through a search.
data Setting {
  parser: Frozen<Program>,
  hurried: Frozen<Program>,  // The parser with the steps that a mutated input is given.
  samples: [List<u8>],
  max_size: Size,
}

data Turn {
  number: Size,
  rng: Rng,
  proposals: List<List<u8>> = [],
  shortest_hang: Size = Size.largest(),
}

data Parent {
  input: List<u8>,
  steps: Int = 0,      // If it's large, how many it's taken to need.
  allowance: Int = 0,  // If it's large, the steps that it gets for each run that it's offered.
}

// The samples have to be sorted by size and then by their bytes. A mutated input is given `steps`.
pub fn search(
  parser: Frozen<Program>,
  samples: [List<u8>],
  seed: u64,
  runs: Size,
  max_size: Size,
  steps: u32,
) -> Finds {
  hurried = random_parsers.with_steps(parser, steps)
  setting = Setting { parser, hurried, samples, max_size }
  var finds = Finds {}, proposals = List<List<u8>>()
  for sample in samples { finds.consider(parser, parser, sample) }

  turns = runs.ceil_div(runs_per_turn)
  for number in 0..turns {
    var turn = Turn { number, rng: random.stream(seed, number) }
    finds.play(setting, edit turn, min(runs_per_turn, runs - runs_per_turn * number))
    proposals.append(turn.proposals)
    if (number + 1) % turns_per_round == 0 or number + 1 == turns {
      for input in take proposals.take() { finds.consider(parser, hurried, input) }
    }
  }

  finds
}

fn Finds.play(edit self, setting: Setting, edit turn: Turn, runs: Size) {
  place = turn.number % turns_per_round
  has_lengths = place == picking_turn or place == sweeping_turn
  stretched = if has_lengths { @try_lengths(setting, edit turn, runs) } else { 0 }

  // The runs that a large parent can't afford go to another, which is cut if it's large too.
  for done in stretched..runs by runs_per_parent {
    offered = min(runs_per_parent, runs - done)
    parent = @choose(setting, edit turn.rng)
    afforded = affordable_runs(parent, offered, edit turn.rng)
    @try_mutants(setting, edit turn, parent.input, afforded)
    if afforded < offered {
      other = cut_if_large(@choose(setting, edit turn.rng).input)
      @try_mutants(setting, edit turn, other, offered - afforded)
    }
  }
}

fn is_large(input: [u8]) -> Bool { input.size > max_small_size }

fn cut_if_large(input: [u8]) -> List<u8> {
  if is_large(input) { input[..cut_size] } else { input }
}

fn Finds.choose(self, setting: Setting, edit rng: Rng) -> Parent {
  if @cases.is_empty() or rng.below(choices_per_sample) == 0 {
    sample = setting.samples[rng.below(setting.samples.size)].first_items(setting.max_size)
    return Parent { input: sample, steps: sample.size, allowance: steps_for_large_tests }
  }

  number = @draw_case(edit rng)
  case = @cases[number]
  if is_large(case) {
    // The large tests divide their steps evenly, however seldom each is drawn. Of all the pairs of
    // numbers, this many have this one as their higher.
    (pairs, all_pairs) = (2 * number + 1, @cases.size.pow(2))
    allowance = steps_for_large_tests * all_pairs / pairs / @cases.count(other => is_large(other))
    return Parent { input: case, steps: steps_of(setting.parser, case), allowance }
  }

  // One of 257 to 4,096 bytes is chosen less often than a shorter one.
  if case.size > max_short_size and rng.below(choices_per_long_test) != 0 {
    other = @cases[@draw_case(edit rng)]
    if other.size < case.size { return Parent { input: other } }
  }

  Parent { input: case }
}

fn Finds.draw_case(self, edit rng: Rng) -> Size {
  max(rng.below(@cases.size), rng.below(@cases.size))
}

// A part of a run is rounded up or down at random.
fn affordable_runs(parent: Parent, offered: Size, edit rng: Rng) -> Size {
  if not is_large(parent.input) { return offered }
  cost = parent.steps + parent.input.size / bytes_copied_per_step
  min(offered, (parent.allowance * offered + rng.below(cost)) / cost)
}

fn Finds.try_mutants(edit self, setting: Setting, edit turn: Turn, parent: [u8], runs: Size) {
  (donors, compared) = (setting.samples + @cases, run(setting.parser, parent).compared)
  max_size = min(setting.max_size, 2 * parent.size + growth_beyond_double)
  var child = List<u8>()
  for _ in 0..runs {
    donor = donors[turn.rng.below(donors.size)]
    material = Material { parent, donor, compared, strings: setting.parser.strings, max_size }
    plain_mutation.mutate(edit child, material, edit turn.rng)
    @try_child(setting, edit turn, child)
  }
}

// Tries one parent at many sizes, and returns how many.
fn Finds.try_lengths(edit self, setting: Setting, edit turn: Turn, runs: Size) -> Size {
  round = turn.number / turns_per_round
  limit = size_limit(round, setting.max_size)
  var parent = @choose(setting, edit turn.rng).input
  if parent.size > limit { parent = cut_if_large(parent) }

  sizes = if turn.number % turns_per_round == picking_turn {
    compared = run(setting.parser, parent).compared
    plain_mutation.picked_sizes(limit, parent.size, compared, edit turn.rng)
  } else {
    swept_sizes(round, setting.max_size, edit turn.rng)
  }

  // The first size is tried however long it takes, and its steps don't count.
  longest = plain_mutation.stretch(parent, sizes.max() else 0, edit turn.rng)
  var tried = 0, steps = 0
  while tried < min(sizes_per_turn, runs) and steps < steps_for_sizes {
    child = longest[..sizes[tried]]
    if tried > 0 { steps += @steps_to_try(setting, turn, child) }
    @try_child(setting, edit turn, child)
    tried += 1
  }

  tried
}

// Sizes over 128 KiB are tried less often, the larger they are. Twice that may be tried in every
// second round, four times that in every fourth, and --max-size itself once in 512 rounds.
fn size_limit(round: Size, max_size: Size) -> Size {
  if round % rounds_per_max_size == 0 { return max_size }
  var times = 1
  while round % (2 * times) == 0 { times *= 2 }
  min(max_size, times * max_usual_size)
}

// Each round has the next few sizes, and begins with any of them.
fn swept_sizes(round: Size, max_size: Size, edit rng: Rng) -> List<Int> {
  (first, turned) = (sizes_per_turn * round, rng.below(sizes_per_turn))
  count = min(max_size, max_swept_size) + 1
  List.filled_by(sizes_per_turn, k => (first + (turned + k) % sizes_per_turn) % count)
}

fn Finds.try_child(edit self, setting: Setting, edit turn: Turn, child: [u8]) {
  made = run(setting.hurried, child)
  :failed(failure) = made.outcome else {
    if not @seen.has_all(made.reached) { turn.proposals.push(child) }
    return
  }

  // One that's cut off, but would have ended, is dropped. It causes the warning only if it's
  // shorter than any known hang.
  may_be_best_hang = @may_be_best_hang(turn, made.outcome, child.size)
  if is_hang(made.outcome) and not is_hang(machine.run_fresh(setting.parser, child)) {
    if may_be_best_hang { @has_dropped_slow = true }
    return
  }

  @failed.add((failure, child.size))
  if @wants(failure, child.size) { turn.proposals.push(child) }
  if may_be_best_hang { turn.shortest_hang = child.size }
}

// Whether a child ran out of its steps, and is shorter than any known hang.
fn Finds.may_be_best_hang(self, turn: Turn, outcome: Outcome, size: Size) -> Bool {
  :failed(failure) = outcome else return false
  is_hang(outcome) and @wants(failure, size) and size < turn.shortest_hang
}

// A child that may be the best hang has to be run with the parser's own limit.
fn Finds.steps_to_try(self, setting: Setting, turn: Turn, child: [u8]) -> Int {
  is_run_whole = @may_be_best_hang(turn, machine.run_fresh(setting.hurried, child), child.size)
  steps_of(if is_run_whole { setting.parser } else { setting.hurried }, child)
}

fn steps_of(parser: Frozen<Program>, input: [u8]) -> Int {
  var fresh = Machine(parser), counter = StepCounter {}
  _ = fresh.run(input, edit counter)
  counter.steps
}

// Failures are one bug if they differ only in an overrun's offset, or in where the steps ran out.
pub fn is_one_bug(a: Failure, b: Failure) -> Bool {
  if a.overrun is some(first) and b.overrun is some(second) {
    return a.instruction == b.instruction and first.block == second.block
  }

  a == b or (a.fault == :out_of_steps and b.fault == :out_of_steps)
}

fn Finds.wants(self, failure: Failure, size: Size) -> Bool {
  not @failing.any(((input, known)) => is_one_bug(known, failure) and input.size <= size)
}

fn is_hang(outcome: Outcome) -> Bool { outcome is :failed(Failure { fault: :out_of_steps, .. }) }

// All that's shrunk here is quick, so the search's limit on that work has to make no difference.
pub fn free(is_same: Bool) -> Verdict { Verdict { is_same, work: 0 } }

// The input was found with `finder`, which is the parser with as many steps or fewer.
fn Finds.consider(edit self, parser: Frozen<Program>, finder: Frozen<Program>, input: [u8]) {
  made = run(finder, input)
  if made.outcome is :failed(failure) {
    if not @wants(failure, input.size) { return }
    judge = if is_hang(made.outcome) { parser } else { finder }
    least = shrink.minimize(input, cut => {
      free(machine.run_fresh(judge, cut.after) is :failed(other) and is_one_bug(other, failure))
    })

    :failed(own) = machine.run_fresh(parser, least) else panic("it failed before")
    @failing.retain(((_, known)) => not is_one_bug(known, own))
    @failing.push((least, own))
  } else if not @seen.has_all(made.reached) {
    @seen.add_all(made.reached)
    @cases.push(shrink.trim(input, cut => {
      shorter = run(finder, cut.after)
      free(shorter.outcome == made.outcome and shorter.reached == made.reached)
    }))
  }
}

fn run(parser: Frozen<Program>, input: [u8]) -> Run {
  var fresh = Machine(parser), path = Path { branches: [] }
  outcome = fresh.run(input, edit path)
  var counts = Map<Size, Int>(), rings = Map<Size, List<Pair>>()
  for (branch, left, right) in path.branches else [] {
    (count, pair) = (counts.get(branch) else 0, Pair { left, right })
    edit ring = rings.get_or_insert(branch, [])
    if count < pairs_per_branch { ring.push(pair) } else { ring[count % pairs_per_branch] = pair }
    counts[branch] = count + 1
  }

  reached = counts.map((branch, count) => (branch, range_starts.count(start => count >= start)))
  Run { outcome, reached: Set.of(reached), compared: rings.values() }
}
