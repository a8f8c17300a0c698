// The inputs that are worth keeping as tests.
import ./coverage { Coverage, Goal, ranges_at }

// `steps` is how many its run takes.
pub data Case { input: List<u8>, goals: List<Goal>, steps: Size = 0 }

// An input may be large, so collections share their cases.
pub type Collection {
  pub readonly cases: List<Frozen<Case>>,
  pub readonly seen: Coverage,  // All that the cases reach between them.
}
  claim every branch, ranges in @seen.ranges { ranges == reached(@cases, branch) }
  claim every case in @cases { is_within(case.goals, @seen) }

  // Each case reaches a branch or a range of hit counts that no case before it does.
  claim every at, case in @cases {
    any branch in 0..@seen.ranges.size {
      ranges_at(case.goals, branch) & ~reached(@cases[..at], branch) != 0
    }
  }

spec fn is_within(goals: [Goal], whole: Coverage) -> Bool {
  every branch, ranges in whole.ranges { ranges_at(goals, branch) & ~ranges == 0 }
}

// The ranges that any of the cases reach at one branch.
spec fn reached(cases: [Frozen<Case>], branch: Int) -> u8 {
  last = cases.last() else return 0
  reached(cases[..cases.size - 1], branch) | ranges_at(last.goals, branch)
}

pub fn Collection.new(branch_count: Size) -> Collection {
  Collection { cases: [], seen: Coverage(branch_count) }
}

// Keeps the case if it reaches a new branch or a new range of hit counts. It's the only way into a
// collection.
pub fn Collection.offer(edit self, case: Frozen<Case>) {
  claim @cases == if is_within(case.goals, old @seen) { old @cases } else { old @cases + [case] }
  claim @seen.ranges.size == old @seen.ranges.size
  claim every branch, ranges in @seen.ranges {
    ranges == (old @seen.ranges)[branch] | ranges_at(case.goals, branch)
  }

  if @seen.covers(case.goals) { return }
  @seen.add(case.goals)
  @cases.push(case)
}

// Returns a collection that reaches the same, and has no case that the others make needless.
pub fn Collection.compacted(self) -> Collection {
  claim result.seen == @seen
  claim every case in result.cases { @cases.has(case) }

  var compact = Collection(@seen.ranges.size)
  for index in essential_cases(@cases, @seen.ranges.size) { compact.offer(@cases[index]) }

  // These should all be turned away. Offering them means that a poor choice above loses nothing.
  for at, case in @cases {
    invariant compact.seen.ranges.size == @seen.ranges.size
    invariant every branch, ranges in compact.seen.ranges { ranges & ~@seen.ranges[branch] == 0 }
    invariant every branch, ranges in compact.seen.ranges {
      reached(@cases[..at], branch) & ~ranges == 0
    }

    compact.offer(case)
  }

  compact
}

// Drops each case, from the longest down, if the others that are left reach all that it does.
// Returns the indexes of the rest, from the shortest up.
fn essential_cases(cases: [Frozen<Case>], map_size: Size) -> List<Size> {
  var holders = List.filled(8 * map_size, 0)
  for case in cases {
    for goal in case.goals { holders[number_of(goal)] += 1 }
  }

  by_size =
    List<Size>.filled_by(cases.size, index => index).sorted_by(index => cases[index].input.size)
  var essential = List<Size>()
  for index in reverse by_size {
    goals = cases[index].goals
    if goals.any(goal => holders[number_of(goal)] == 1) {
      essential.push(index)
    } else {
      for goal in goals { holders[number_of(goal)] -= 1 }
    }
  }

  essential.reversed()
}

// One run reaches just one range of a branch.
fn number_of(goal: Goal) -> Size { 8 * Int(goal.branch) + goal.ranges.trailing_zeros() }
