// The search, which goes in rounds. In each, the scouts take turns at trying inputs on all cores,
// and then their proposals are considered in order. A turn's random numbers depend only on the
// seed, the round and its place in it, so neither the number of cores nor their timing can change
// the result.
import parallel
import random
import ./budget { runs_per_turn, turns_per_round }
import ./code
import ./collection { Case, Collection }
import ./draws { Draws }
import ./failures { FailingCase, Failures }
import ./hangs
import ./machine { Failure, Machine, Outcome }
import ./ops
import ./parents { Pool }
import ./program { Program }
import ./runner { Runner }
import ./schedule { Harvest, Schedule, Turn }
import ./scout { Knowledge, Scout }
import ./shrink { Verdict }
import ./trimming
import ./witness

// What a search has found after so many runs.
pub type Results {
  pub readonly parser: Frozen<Program>,
  pub readonly seed: u64,
  pub readonly runs: Size,
  pub readonly cutoff: u32?,
  pub readonly has_dropped_slow: Bool = false,
  pub readonly collection: Collection,
  pub readonly failures: List<Frozen<FailingCase>>,
}
  // On a fresh machine, every test passes and reaches what it was kept for, and every failure
  // happens again. Both hold because each input is run there before it's kept.
  claim every case in @collection.cases { witness.is_genuine(@parser, case.value) }
  claim every case in @failures { case.is_genuine(@parser) }

pub type Search {
  seed: u64,
  pub readonly known: Knowledge,
  pub readonly runs: Size,  // How many mutated inputs have been tried.
  rounds: Size,
  scouts: List<Scout>,
  plain: Machine,           // It confirms the tests.
  latest: Frozen<Results>,  // What `results` last returned.
}
  claim @plain.program == @known.parser and @latest.parser == @known.parser
  claim every case in @known.pool.collection.cases { witness.is_genuine(@known.parser, case.value) }
  claim every case in @known.failures.cases { case.is_genuine(@known.parser) }

// Starts from the samples, whose order doesn't matter, or from an empty input if there are none.
pub fn Search.new(
  parser: Frozen<Program>,
  take samples: List<List<u8>>,
  seed: u64,
  max_size: Size,
  scout_count: Size,
  cutoff: u32? = none,
) -> Search uses nothing {
  require scout_count >= 1

  if samples.is_empty() { samples.push([]) }
  samples.sort_by(sample => (sample.size, sample[..]))
  samples.dedup()

  translation = code.translate(parser.value)
  pool = Pool(samples, ops.map_size(parser.value), max_size)
  results = Results { parser, seed, runs: 0, cutoff, collection: pool.collection, failures: [] }
  var search = Search {
    seed,
    known: Knowledge { parser, pool, failures: Failures(), cutoff },
    runs: 0,
    rounds: 0,
    scouts: List.filled_by(min(scout_count, turns_per_round), _ => Scout(parser, translation)),
    plain: Machine(parser),
    latest: Frozen.of(results),
  }

  search.consider_samples()
  search
}

// Which samples to keep doesn't depend on how they're trimmed, so that's done last, on all cores.
fn Search.consider_samples(edit self) {
  var seen = copy @known.pool.collection.seen, kept = List<Size>()
  edit runner = @scouts[0].runner
  for number, sample in @known.pool.samples {
    if runner.run(sample) is :failed(failure) {
      consider_failure(edit @known.failures, edit runner, @known.parser, sample, failure, none)
    } else if seen.is_extended_by(runner.hits) {
      seen.add(runner.hits.goals())
      kept.push(number)
    }
  }

  cases = share_out(edit @scouts, kept, (edit own_runner, number) => {
    trimming.trimmed_case(edit own_runner, @known.pool.samples[number])
  })

  for case in take cases { @consider_case(case) }
}

fn Search.consider_case(edit self, take case: Case) {
  if @known.pool.collection.seen.covers(case.goals) { return }
  witness.confirm(edit @plain, case)
  @known.pool.offer(Frozen.of(case))
}

pub fn Search.scout_count(self) -> Size { @scouts.size }

// The scouts go with the schedule, and come back with its harvest.
pub fn Search.plan(edit self, allowed: Size) -> Schedule {
  @shelve_traces()
  Schedule(@scouts.take(), allowed.ceil_div(runs_per_turn))
}

pub fn Search.gather(edit self, take harvest: Harvest, allowed: Size) {
  @scouts = take harvest.scouts
  for proposal in take harvest.proposals {
    match take proposal {
      :passing(case) => @consider_case(case)
      :dropped_slow => @known.has_dropped_slow = true
      :failing(input, failure) => consider_failure(
        edit @known.failures,
        edit @scouts[0].runner,
        @known.parser,
        input,
        failure,
        hangs.cutoff_for_shrinking(failure, @known.cutoff),
      )
    }
  }

  @runs += min(allowed, harvest.turns * runs_per_turn)
  @rounds += harvest.turns.ceil_div(turns_per_round)
}

fn Search.shelve_traces(edit self) {
  @known.pool.sample_traces.fill(@known.pool.samples.size, (first, end) => {
    share_out(
      edit @scouts,
      @known.pool.samples[first..end],
      (edit runner, sample) => runner.trace(sample.first_items(@known.pool.max_size)),
    )
  })

  cases = @known.pool.collection.cases[..]
  @known.pool.case_traces.fill(cases.size, (first, end) => {
    share_out(edit @scouts, cases[first..end], (edit runner, case) => runner.trace(case.input))
  })
}

// Does a job for each item, on all of the scouts' runners at once. The results are in order.
fn share_out<T: Any, R: Owned>(
  edit scouts: [Scout],
  items: [T],
  job: pure fn(edit Runner, T) -> R,
) -> List<R> {
  count = min(scouts.size, items.size)
  var shares = List.filled_by(count, _ => List<R>())
  parallel.each_index(count, place => {
    for number in place..items.size by count {
      shares[place].push(job(edit scouts[place].runner, items[number]))
    }

    shares[place].reverse()
  })

  List.filled_by(
    items.size,
    number => shares[number % count].pop() else panic("each item has a result"),
  )
}

pub fn Search.play(self, take turn: Turn, allowed: Size) -> Turn {
  number = @rounds * turns_per_round + turn.number
  var draws = Draws(random.stream(@seed, number))
  runs = min(runs_per_turn, allowed - turn.number * runs_per_turn)
  steps_before = turn.scout.runner.steps
  turn.proposals = turn.scout.explore(@known, number, runs, edit draws)
  turn.steps = runs + turn.scout.runner.steps - steps_before
  turn
}

// Returns the results so far. If nothing still has the last ones, it only has to add to those.
pub fn Search.results(edit self) -> Frozen<Results> uses nothing {
  @latest.edit_value(latest => {
    for case in @known.pool.collection.cases[latest.collection.cases.size..] {
      latest.collection.offer(case)
    }

    (latest.runs, latest.failures) = (@runs, @known.failures.cases)
    latest.has_dropped_slow = @known.has_dropped_slow
  })

  @latest
}

// Returns what these are after some more runs that find nothing.
pub fn Results.after_quiet_runs(self, runs: Size) -> Results {
  Results { ..self, runs: @runs + runs }
}

// Returns them as they're saved.
pub fn Results.compacted(self) -> Results uses nothing {
  Results {
    ..self,
    collection: @collection.compacted(),
    failures: @failures.sorted_by(case => report_order(case.failure)),
  }
}

// At one line, overruns come last, in the order that their blocks were declared.
fn report_order(failure: Failure) -> (Size, Int) {
  (failure.instruction, if failure.overrun is some(overrun) { overrun.block } else { -1 })
}

fn consider_failure(
  edit known: Failures,
  edit runner: Runner,
  parser: Frozen<Program>,
  input: [u8],
  failure: Failure,
  cutoff: u32?,
) {
  claim terminates

  if not known.wants(failure, input.size) { return }
  step_work = runner.work_per_step(input)
  least = shrink.minimize(input, cut => {
    outcome = runner.run(cut.after, cutoff)
    Verdict { is_same: shows_bug(outcome, failure), work: step_work * runner.input_steps }
  })

  // Only the machine knows the line at which an input runs out of steps.
  :failed(own_failure) =
    machine.run_fresh(parser, least) else panic("an input failed once, and then didn't")
  known.offer(parser, least, own_failure)
}

fn shows_bug(outcome: Outcome, bug: Failure) -> Bool {
  outcome is :failed(failure) and failures.is_same_bug(failure, bug)
}
