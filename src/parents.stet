// How much of the search an input gets. A child costs about what its parent does to copy and run,
// so the large parents have a fixed amount of work to divide between them.
import ./budget
import ./draws { Draws }
import ./trace { Trace }

// A parent that's no larger than this has all the children that it's offered.
const small_size = 4096

const head_size = 1024
const short_size = 256

pub data Parent {
  input: [u8],
  shelved: read Trace?,  // Its trace, if that has been kept.
  steps: Size = 0,       // How many its run takes.
  allowance: Size = 0,   // If it's large, the steps that it gets for each run that it's offered.
}

pub fn is_large(input: [u8]) -> Bool { input.size > small_size }

// Returns whether to look for a shorter parent. Stretched inputs are slow, and most are kept only
// for a high hit count. A large one doesn't give way, since its work is limited already.
pub fn gives_way(input: [u8], edit draws: Draws) -> Bool {
  input.size > short_size and not is_large(input) and draws.below(4) != 0
}

// Returns how many of so many runs go to its children. Rounding at random gives each some chance.
pub fn Parent.share(self, runs: Size, edit draws: Draws) -> Size {
  if not is_large(@input) { return runs }
  cost = @steps + @input.size / budget.child_bytes_per_step
  min(runs, (runs * @allowance + draws.below(cost)) / cost)
}

// Returns it as it is if it's small, and otherwise just its beginning.
pub fn Parent.made_small(self) -> Parent {
  from self

  if is_large(@input) { Parent { input: @input[..head_size], shelved: none } } else { self }
}

// Without this, a piece of a large input could make a small parent's child as costly.
pub fn Parent.growth_limit(self, max_size: Size) -> Size {
  min(max_size, head_size + 2 * @input.size)
}
