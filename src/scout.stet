// Tries mutated inputs on a machine of its own. A scout only proposes inputs, and the search
// decides what's kept, so scouts can work side by side and share nothing that changes.
import random { Rng }
import ./collection { Collection }
import ./failures { Failures }
import ./machine { Failure }
import ./mutation { Material }
import ./ops { Code }
import ./program { Program }
import ./runner { Runner }

const runs_per_parent = 64

// All that the search has to go on.
pub data Knowledge {
  samples: List<List<u8>>,
  collection: Collection,
  failures: Failures,
  max_size: Size,
} where samples.size > 0

pub type Scout { parser: Frozen<Program>, runner: Runner, pub readonly proposals: List<List<u8>> }

pub fn Scout.new(parser: Frozen<Program>, code: Frozen<Code>) -> Scout {
  Scout { parser, runner: Runner(parser, code), proposals: [] }
}

// Makes this many runs, and replaces the proposals with the inputs that showed something new.
pub fn Scout.explore(edit self, known: Knowledge, runs: Size, edit rng: Rng) {
  @proposals.clear()

  // These stop it from proposing the same find again and again.
  var seen = known.collection.seen, proposed_failures = List<Failure>()

  var child = List<u8>()
  for done in 0..runs by runs_per_parent {
    parent = known.choose_parent(edit rng)
    traced = @runner.trace(parent)
    for _ in 0..min(runs_per_parent, runs - done) {
      material = Material {
        parent,
        donor: known.choose_donor(edit rng),
        compared: traced.compared,
        strings: @parser.strings,
        max_size: known.max_size,
      }

      mutation.mutate(edit child, material, edit rng)
      if @runner.run(child) is :failed(failure) {
        if not known.failures.wants(failure, child.size) { continue }
        if proposed_failures.any(other => failures.is_same_bug(other, failure)) { continue }
        proposed_failures.push(failure)
      } else {
        if not seen.is_extended_by(@runner.hits) { continue }
        seen.add(@runner.hits.goals())
      }

      @proposals.push(child)
    }
  }
}

// A sample that wasn't kept, such as one that fails, may still be a step away from something new.
fn Knowledge.choose_parent(self, edit rng: Rng) -> [u8] {
  from self

  cases = @collection.cases[..]
  if cases.is_empty() or rng.below(16) == 0 {
    return @samples[rng.below(@samples.size)].first_items(@max_size)
  }

  // Later cases have had fewer turns, and tend to reach deeper.
  cases[max(rng.below(cases.size), rng.below(cases.size))].input
}

fn Knowledge.choose_donor(self, edit rng: Rng) -> [u8] {
  from self

  choice = rng.below(@samples.size + @collection.cases.size)
  if choice < @samples.size {
    @samples[choice]
  } else {
    @collection.cases[choice - @samples.size].input
  }
}
