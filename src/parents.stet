// Chooses the inputs to mutate, and how much of the search each gets. A child costs about what its
// parent does to copy and run, so the large parents have a fixed amount of work to divide.
import ./budget { child_bytes_per_step, large_steps_per_run }
import ./collection { Case, Collection }
import ./draws { Draws }
import ./shelf { Shelf }
import ./trace { Trace }

// A parent that's no larger than this has all the children that it's offered.
const max_small_size = 4096

// Where a large parent can't be afforded, this many of its first bytes stand in for it.
const stand_in_size = 1024

// A child may have twice its parent's size, and this much more, so that a tiny parent can grow too.
const extra_growth = 1024

// A test that's longer than this, but not large, usually gives way to a shorter one. Stretched
// inputs are slow, and most are kept only for a high hit count. A large one doesn't give way, since
// its work is limited already.
const max_short_size = 256
const choices_per_staying = 4

// One parent in this many is a sample. One that wasn't kept, such as one that fails, may still be a
// step away from something new.
const choices_per_sample = 16

// How much memory the traces may keep. A sample is seldom chosen as a parent, so those get less.
const case_shelf_bytes = 64 << 20
const sample_shelf_bytes = 8 << 20

// The inputs that can be parents, which are the samples and the tests that have been kept.
pub type Pool {
  pub readonly samples: List<List<u8>>,
  pub readonly collection: Collection,
  pub readonly max_size: Size,
  large_cases: Size = 0,
  pub sample_traces: Shelf = Shelf(sample_shelf_bytes),
  pub case_traces: Shelf = Shelf(case_shelf_bytes),
} where samples.size > 0
  claim @large_cases == @collection.cases.count(case => is_large(case.input))

pub data Parent {
  input: [u8],
  shelved: read Trace?,  // Its trace, if that has been kept.
  steps: Size = 0,       // How many its run takes.
  allowance: Size = 0,   // If it's large, the steps that it gets for each run that it's offered.
}

pub fn Pool.new(take samples: List<List<u8>>, map_size: Size, max_size: Size) -> Pool {
  require samples.size > 0

  Pool { samples, collection: Collection(map_size), max_size }
}

// Offers the case to the collection.
pub fn Pool.offer(edit self, case: Frozen<Case>) {
  count_before = @collection.cases.size
  @collection.offer(case)
  if @collection.cases.size > count_before and is_large(case.input) { @large_cases += 1 }
}

pub fn Pool.choose(self, edit draws: Draws) -> Parent {
  from self

  cases = @collection.cases[..]
  if cases.is_empty() or draws.below(choices_per_sample) == 0 {
    number = draws.below(@samples.size)
    input = @samples[number].first_items(@max_size)

    // Its steps weren't kept, so it's taken to need one for each byte.
    shelved = @sample_traces.get(number)
    return Parent { input, shelved, steps: input.size, allowance: large_steps_per_run }
  }

  var number = draw_case(cases.size, edit draws)
  if gives_way(cases[number].input, edit draws) {
    other = draw_case(cases.size, edit draws)
    if cases[other].input.size < cases[number].input.size { number = other }
  }

  // Each large case gets the same work in all, so one that's seldom drawn gets more each time.
  (ways, all_ways) = (ways_to_draw(number), cases.size * cases.size)
  Parent {
    input: cases[number].input,
    shelved: @case_traces.get(number),
    steps: cases[number].steps,
    allowance: large_steps_per_run * all_ways / (ways * max(1, @large_cases)),
  }
}

// Takes the later of two, since later cases have had fewer turns, and tend to reach deeper.
inline fn draw_case(count: Size, edit draws: Draws) -> Size {
  max(draws.below(count), draws.below(count))
}

// Returns how many pairs of draws give this case. Either it comes up twice, or it comes up first or
// second with one of the `number` earlier ones.
fn ways_to_draw(number: Size) -> Size { 1 + 2 * number }

// Returns whether to look for a shorter parent.
fn gives_way(input: [u8], edit draws: Draws) -> Bool {
  input.size > max_short_size and not is_large(input) and draws.below(choices_per_staying) != 0
}

fn is_large(input: [u8]) -> Bool { input.size > max_small_size }

// A donor is any of these inputs, from which a mutation may take a piece.
pub inline fn Pool.donor_count(self) -> Size { @samples.size + @collection.cases.size }

pub inline fn Pool.donor(self, number: Size) -> [u8] {
  from self

  if number < @samples.size {
    @samples[number]
  } else {
    @collection.cases[number - @samples.size].input
  }
}

// Returns how many of so many runs go to its children. Rounding at random gives each some chance.
pub fn Parent.share(self, runs: Size, edit draws: Draws) -> Size {
  if not is_large(@input) { return runs }
  cost = @steps + @input.size / child_bytes_per_step
  min(runs, (runs * @allowance + draws.below(cost)) / cost)
}

// Returns it as it is if it's small, and otherwise just its beginning.
pub fn Parent.made_small(self) -> Parent {
  from self

  if is_large(@input) { Parent { input: @input[..stand_in_size], shelved: none } } else { self }
}

// Without this, a piece of a large input could make a small parent's child as costly.
pub fn Parent.growth_limit(self, max_size: Size) -> Size {
  min(max_size, 2 * @input.size + extra_growth)
}
