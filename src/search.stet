// The search, which goes in rounds. In each, the scouts try inputs on all cores, and then their
// proposals are considered in order. A scout's random numbers depend only on the seed, the round
// and its place in the list, so neither the number of cores nor their timing can change the result.
import random
import ./collection { Collection }
import ./failures { FailingCase, Failures }
import ./machine { Failure, Outcome }
import ./ops
import ./program { Program }
import ./runner { Runner }
import ./scout { Knowledge, Scout }
import ./shrink
import ./trimming

// Changing either of these changes what each seed gives.
const scout_count = 16
const runs_per_scout = 256

pub data Results { seed: u64, runs: Size, collection: Collection, failures: List<FailingCase> }

pub type Search {
  parser: Frozen<Program>,
  seed: u64,
  pub readonly known: Knowledge,
  pub readonly runs: Size,  // How many mutated inputs have been tried.
  rounds: Size,
  runner: Runner,
  scouts: List<Scout>,
}

// Starts from the samples, whose order doesn't matter, or from an empty input if there are none.
pub fn Search.new(
  parser: Frozen<Program>,
  take samples: List<List<u8>>,
  seed: u64,
  max_size: Size,
) -> Search uses nothing {
  if samples.is_empty() { samples.push([]) }
  samples.sort_by(sample => (sample.size, sample[..]))
  samples.dedup()

  code = Frozen.of(ops.translate(parser.value))
  var search = Search {
    parser,
    seed,
    known: Knowledge {
      samples,
      collection: Collection(ops.map_size(parser.value)),
      failures: Failures(),
      max_size,
    },
    runs: 0,
    rounds: 0,
    runner: Runner(parser, code),
    scouts: List.filled_by(scout_count, _ => Scout(parser, code)),
  }

  for sample in samples {
    consider(edit search.known, edit search.runner, parser, sample)
  }

  search
}

// Runs one round, or less if that would take it past `max_runs` in all.
pub fn Search.advance(edit self, max_runs: Size) uses nothing {
  require @runs < max_runs

  runs = min(scout_count * runs_per_scout, max_runs - @runs)
  @scouts.parallel_each((place, edit scout) => {
    var rng = random.stream(@seed, @rounds * scout_count + place)
    scout.explore(@known, (runs - place * runs_per_scout).clamp(0, runs_per_scout), edit rng)
  })

  for scout in @scouts {
    for input in scout.proposals { consider(edit @known, edit @runner, @parser, input) }
  }

  @runs += runs
  @rounds += 1
}

pub fn Search.results(self) -> Results uses nothing {
  Results {
    seed: @seed,
    runs: @runs,
    collection: @known.collection.compacted(),
    failures: @known.failures.cases.sorted_by(case => case.failure.instruction),
  }
}

// A run that fails doesn't count as coverage, so that every test in the collection passes.
fn consider(edit known: Knowledge, edit runner: Runner, parser: Frozen<Program>, input: [u8]) {
  outcome = runner.run(input)
  if outcome is :failed(failure) {
    if not known.failures.wants(failure, input.size) { return }
    least = shrink.minimize(input, cut => shows_bug(runner.run(cut.after), failure))

    // If it runs out of steps, the shorter input may do so at another line.
    :failed(own_failure) =
      machine.run_fresh(parser, least) else panic("an input failed once, and then didn't")
    known.failures.offer(parser, least, own_failure)
  } else if known.collection.seen.is_extended_by(runner.hits) {
    known.collection.offer(trimming.trimmed_case(edit runner, input, outcome))
  }
}

fn shows_bug(outcome: Outcome, bug: Failure) -> Bool {
  outcome is :failed(failure) and failures.is_same_bug(failure, bug)
}
