// The values that one run compared. Each branch keeps only its latest few, so a long loop can't
// crowd out the one comparison that turned the input away.
import random { Rng }

const kept_per_branch = 8

pub data Pair { left: u32, right: u32 }

pub type Comparisons {
  latest: List<Pair>,   // It has a ring of `kept_per_branch` items for each branch.
  counts: List<Size>,   // How often each branch was reached.
  reached: List<Size>,  // The branches whose count isn't 0.
}

pub fn Comparisons.new(branch_count: Size) -> Comparisons {
  Comparisons {
    latest: List.filled(branch_count * kept_per_branch, Pair { left: 0, right: 0 }),
    counts: List.filled(branch_count, 0),
    reached: [],
  }
}

pub inline fn Comparisons.record(edit self, branch: Size, pair: Pair) {
  count = @counts[branch]
  if count == 0 { @reached.push(branch) }
  @latest[branch * kept_per_branch + count % kept_per_branch] = pair
  @counts[branch] = count + 1
}

pub fn Comparisons.clear(edit self) {
  for branch in @reached { @counts[branch] = 0 }
  @reached.clear()
}

// Each branch is equally likely, however often it was reached.
pub fn Comparisons.choose(self, edit rng: Rng) -> Pair? {
  branch = try rng.choice(@reached)
  @latest[branch * kept_per_branch + rng.below(min(@counts[branch], kept_per_branch))]
}
