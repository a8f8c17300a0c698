// The inputs that are worth keeping as tests.
import ./coverage { Coverage }

pub data Case { input: List<u8>, coverage: Coverage }

pub type Collection {
  pub readonly cases: List<Case>,
  pub readonly seen: Coverage,  // All that the cases reach between them.
}
  claim every branch, ranges in @seen.ranges { ranges == reached(@cases, branch) }
  claim every case in @cases { is_within(case.coverage, @seen) }

  // Each case reaches a branch or a range of hit counts that no case before it does.
  claim every at, case in @cases {
    any branch, ranges in case.coverage.ranges { ranges & ~reached(@cases[..at], branch) != 0 }
  }

spec fn is_within(part: Coverage, whole: Coverage) -> Bool {
  part.ranges.size == whole.ranges.size
    and every branch, ranges in part.ranges { ranges & ~whole.ranges[branch] == 0 }
}

// The ranges that any of the cases reach at one branch.
spec fn reached(cases: [Case], branch: Int) -> u8 {
  last = cases.last() else return 0
  reached(cases[..cases.size - 1], branch) | (last.coverage.ranges.get(branch) else 0)
}

pub fn Collection.new(branch_count: Size) -> Collection {
  Collection { cases: [], seen: Coverage(branch_count) }
}

// Keeps the case if it reaches a new branch or a new range of hit counts. It's the only way into a
// collection.
pub fn Collection.offer(edit self, case: Case) {
  require case.coverage.ranges.size == @seen.ranges.size
  claim @cases == if (old @seen).covers(case.coverage) { old @cases } else { old @cases + [case] }
  claim @seen.ranges.size == old @seen.ranges.size
  claim every branch, ranges in @seen.ranges {
    ranges == (old @seen.ranges)[branch] | case.coverage.ranges[branch]
  }

  if @seen.covers(case.coverage) { return }
  @seen.add(case.coverage)
  @cases.push(case)
}

// Returns a collection that reaches the same, and has no case that the others make needless.
pub fn Collection.compacted(self) -> Collection {
  claim result.seen == @seen
  claim every case in result.cases { @cases.has(case) }

  var compact = Collection(@seen.ranges.size)
  for index in essential_cases(@cases, @seen.ranges.size) { compact.offer(@cases[index]) }

  // These should all be turned away. Offering them means that a poor choice above loses nothing.
  for at, case in @cases {
    invariant is_within(compact.seen, @seen)
    invariant every branch, ranges in compact.seen.ranges {
      reached(@cases[..at], branch) & ~ranges == 0
    }

    compact.offer(case)
  }

  compact
}

// Drops each case, from the longest down, if the others that are left reach all that it does.
// Returns the indexes of the rest, from the shortest up.
fn essential_cases(cases: [Case], map_size: Size) -> List<Size> {
  var holders = List.filled(8 * map_size, 0)
  for case in cases {
    for goal in case.coverage.goals() { holders[goal] += 1 }
  }

  by_size =
    List<Size>.filled_by(cases.size, index => index).sorted_by(index => cases[index].input.size)
  var essential = List<Size>()
  for index in reverse by_size {
    goals = cases[index].coverage.goals()
    if goals.any(goal => holders[goal] == 1) {
      essential.push(index)
    } else {
      for goal in goals { holders[goal] -= 1 }
    }
  }

  essential.reversed()
}
