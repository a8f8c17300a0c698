// Tries mutated inputs on a machine of its own. A scout only proposes inputs, and the search
// decides what's kept, so scouts can work side by side and share nothing that changes.
import masks
import ./brood { Brood }
import ./budget { runs_per_parent }
import ./code { Translation }
import ./collection { Case }
import ./coverage { Goal }
import ./draws { Draws }
import ./failures { Failures }
import ./hangs { Trial, Triage }
import ./lengths
import ./machine { Failure }
import ./mutation { Material }
import ./parents { Parent, Pool }
import ./program { Program }
import ./runner { Runner }
import ./trace { Trace }
import ./trimming

// All that the search has to go on.
pub data Knowledge {
  parser: Frozen<Program>,
  pool: Pool,
  failures: Failures,
  cutoff: u32?,  // For mutated inputs. Samples and traces have the parser's own limit.
  has_dropped_slow: Bool = false,  // Whether one that was cut off was found to end after all.
}

// A run that fails doesn't count as coverage, so that every test in the collection passes. The
// first input that's dropped as slow is a find too, so that it counts only if its round does.
pub type Proposal = passing(Case) | failing(List<u8>, Failure) | dropped_slow

pub type Scout { pub runner: Runner, brood: Brood }

pub fn Scout.new(parser: Frozen<Program>, code: Translation) -> Scout {
  Scout { runner: Runner(parser, code), brood: Brood() }
}

// What a turn has found so far.
data Proposed {
  all: List<Proposal> = [],
  goals: Set<Goal> = Set(),  // They stop it from proposing the same find again and again.
  has_dropped_slow: Bool,    // Whether it has, or the search had before it.
}

// Makes this many runs, and returns the inputs that showed something new. `turn` counts from the
// start of the search.
pub fn Scout.explore(
  edit self,
  known: Knowledge,
  turn: Size,
  runs: Size,
  edit draws: Draws,
) -> List<Proposal> {
  claim terminates

  var proposed = Proposed { has_dropped_slow: known.has_dropped_slow }
  stretched = lengths.explore(
    known.pool,
    edit @runner,
    turn,
    runs,
    edit draws,
    (edit runner, child) => {
      trial = run_child(known, edit runner, child, proposed)
      proposed.consider(known, edit runner, child, trial)
      trial.steps
    },
  )

  for done in stretched..runs by runs_per_parent {
    (parent, count) = (known.pool.choose(edit draws), min(runs_per_parent, runs - done))
    share = parent.share(count, edit draws)
    if share > 0 { @try_parent(known, parent, share, edit draws, edit proposed) }
    if share < count {
      other = known.pool.choose(edit draws).made_small()
      @try_parent(known, other, count - share, edit draws, edit proposed)
    }
  }

  proposed.all
}

fn Scout.try_parent(
  edit self,
  known: Knowledge,
  parent: Parent,
  count: Size,
  edit draws: Draws,
  edit proposed: Proposed,
) {
  if parent.shelved is some(traced) {
    traced.prefetch()
    @try_children(known, parent, traced, count, edit draws, edit proposed)
  } else {
    @try_children(known, parent, @runner.trace(parent.input), count, edit draws, edit proposed)
  }
}

simd fn Scout.try_children(
  edit self,
  known: Knowledge,
  parent: Parent,
  traced: Trace,
  count: Size,
  edit draws: Draws,
  edit proposed: Proposed,
) {
  material = Material {
    parent: parent.input,
    compared: traced.compared,
    strings: known.parser.strings,
    max_size: parent.growth_limit(known.pool.max_size),
  }

  for made in 1..=count {
    donor = draws.below(known.pool.donor_count())
    @brood.add((edit drafts) => {
      mutation.mutate(edit drafts, material, () => known.pool.donor(donor), edit draws)
    })

    if @brood.is_full() or made == count { @try_brood(known, traced, edit proposed) }
  }
}

// The few children that may show something new are run again, in the order in which they were made.
fn Scout.try_brood(edit self, known: Knowledge, traced: Trace, edit proposed: Proposed) {
  @runner.restart()
  triage = Triage { cutoff: known.cutoff, has_dropped_slow: proposed.has_dropped_slow }
  var left = @brood.screen(edit @runner, traced, triage, (edit runner, outcome, child) => {
    if outcome is :failed(failure) {
      proposed.wants(known, failure, child.size)
    } else {
      runner.extends(known.pool.collection.seen)
    }
  })

  while left != 0 {
    child = @brood.child(masks.first_set_bit(left))
    trial = run_child(known, edit @runner, child, proposed)
    proposed.consider(known, edit @runner, child, trial)
    left = masks.clear_first_set_bit(left)
  }

  @brood.clear()
}

fn run_child(known: Knowledge, edit runner: Runner, child: [u8], proposed: Proposed) -> Trial {
  hangs.run(edit runner, child, known.cutoff, failure => proposed.wants(known, failure, child.size))
}

// Proposes the child that the runner has just run, if it showed something new.
fn Proposed.consider(edit self, known: Knowledge, edit runner: Runner, child: [u8], trial: Trial) {
  if trial.is_slow {
    if not @has_dropped_slow { @all.push(:dropped_slow) }
    @has_dropped_slow = true
  } else if trial.outcome is :failed(failure) {
    if @wants(known, failure, child.size) { @all.push(:failing(child, failure)) }
  } else if known.pool.collection.seen.is_extended_by(runner.hits) {
    size_before = @goals.size
    for goal in runner.hits.goals() {
      if not known.pool.collection.seen.covers([goal]) { @goals.add(goal) }
    }

    if @goals.size > size_before {
      @all.push(:passing(trimming.trimmed_case(edit runner, child, known.cutoff)))
    }
  }
}

// Returns whether an input of this size would be the shortest for its bug, counting this turn's.
fn Proposed.wants(self, known: Knowledge, failure: Failure, size: Size) -> Bool {
  known.failures.wants(failure, size) and not @all.any(proposal => {
    proposal is :failing(input, other)
      and failures.is_same_bug(other, failure)
      and input.size <= size
  })
}
