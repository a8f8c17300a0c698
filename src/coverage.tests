const branch_count = 259  // This makes three regions, and the last is mostly padding.

type BranchNumber = Int where 0 <= it < branch_count
type Times = Int where 0 <= it <= 600

fn Hits.add(edit self, branch: Size) {
  @count((edit tally) => tally.record(Fork(u32(max(branch - 1, 0))), branch > 0))
}

fn hits_of(run: [(BranchNumber, Times)]) -> Hits {
  var hits = Hits(branch_count)
  for (branch, count) in run {
    for _ in 0..count { hits.add(branch) }
  }

  hits
}

fn plain_range(count: Int) -> Int { [1, 2, 3, 4, 8, 16, 32, 128].count(start => count >= start) }

test "a count is new only where a range starts" {
  var seen = Coverage(branch_count), hits = Hits(branch_count), new_counts = List<Int>()
  branch = each(0, 7, 8, 18, 31, 32, 127, 128, 258)
  for count in 1..=600 {
    hits.add(branch)
    if seen.is_extended_by(hits) { new_counts.push(count) }
    seen.add(hits.goals())
  }

  expect new_counts == [1, 2, 3, 4, 8, 16, 32, 128]
  for other in 0..branch_count { expect seen.has_branch(other) == (other == branch) }
}

test "a lower range of hit counts is new, but no hits at all aren't" {
  seen = hits_of([(3, 300)]).coverage()
  var hits = hits_of([(3, 1)])
  expect seen.is_extended_by(hits)
  hits.clear()
  expect not seen.is_extended_by(hits)
}

test "a large map's regions have several blocks, and all are scanned and cleared" {
  var hits = Hits(20_000)
  branch = each(0, 128, 511, 512, 8191, 8192, 19_999)
  hits.add(branch)
  expect Coverage(20_000).is_extended_by(hits)
  expect hits.goals() == [Goal { branch: u32(branch), ranges: 1 }]
  hits.clear()
  expect hits.counts.all(count => count == 0)
}

test "it agrees with a set of branches and ranges" (runs: List<List<(BranchNumber, Times)>>) {
  var seen = Coverage(branch_count), model = Set<(Int, Int)>()
  for run in runs {
    size_before = model.size
    for branch in 0..branch_count {
      count = run.sum(((taken, times)) => if taken == branch { times } else { 0 })
      if count > 0 { model.add((branch, plain_range(count))) }
    }

    hits = hits_of(run)
    expect seen.is_extended_by(hits) == (model.size > size_before)
    expect hits.coverage().matches(hits) and seen.matches(hits) == (seen == hits.coverage())
    expect seen.covers(hits.goals()) == (model.size == size_before)
    seen.add(hits.goals())
    for branch in 0..branch_count {
      for range in 1..=8 {
        expect model.has((branch, range)) == ((seen.ranges[branch] >> (range - 1)) & 1 == 1)
      }
    }
  }
}

test "rewinding leaves the shared counts, and clearing leaves none" (
  shared: List<(BranchNumber, u8)>,
  run: List<(BranchNumber, Times)>,
) {
  var hits = hits_of(run), expected = List.filled(hits.counts.size, u8(0))
  _ = hits.share(shared.map(((branch, count)) => Count { branch: u32(branch), hits: count }))
  for (branch, count) in shared { expected[branch] = count }
  for (branch, _) in run { hits.add(branch) }

  hits.rewind()
  expect hits.counts == expected
  expect Coverage(branch_count).is_extended_by(hits) == expected.any(count => count != 0)
  hits.clear()
  hits.rewind()
  expect hits.counts.all(count => count == 0)
}
