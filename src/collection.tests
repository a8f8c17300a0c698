import ./coverage { Fork, Hits }
import ./fixtures { parser_for, runner_on }

// It has a branch for an a, and one for any other byte.
const counter = """
  next:
    if r1 == 0 goto done
    r1 = r1 - 1
    r2 = u8[r0 + r1]
    if r2 == 'a' goto next
    goto next
  done:
    accept
  """

fn kept(inputs: [Text]) -> List<Text> {
  parser = parser_for(counter)
  var runner = runner_on(parser)
  var collection = Collection(parser.branches.size)
  for input in inputs {
    expect runner.run(input) == :accepted
    collection.offer(Frozen.of(Case { input: input.bytes, goals: runner.hits.goals() }))
  }

  collection.cases.map(case => case.input.utf8_lossy())
}

test "an input is kept for a new branch" { expect kept(["a", "a", "b", "c", ""]) == ["a", "b"] }

test "an input is kept for a new range of hit counts, and not for a new count" {
  expect kept(["aaaa", "aaaaaaa", "aaaaaaaa", "aaa"]) == ["aaaa", "aaaaaaaa", "aaa"]
}

type BranchNumber = Int where 0 <= it <= 9

// Each input is the list of the branches that it takes.
fn collection_of(runs: [List<BranchNumber>]) -> Collection {
  var collection = Collection(10)
  for run in runs {
    var hits = Hits(10)
    for branch in run {
      hits.count((edit tally) => tally.record(Fork(u32(branch)), false))
    }

    collection.offer(Frozen.of(Case { input: run.map(branch => u8(branch)), goals: hits.goals() }))
  }

  collection
}

fn compact_inputs(runs: [List<BranchNumber>]) -> List<List<u8>> {
  collection_of(runs).compacted().cases.map(case => case.input)
}

test "compacting drops what other cases cover, and puts the shortest first" {
  expect compact_inputs([[1], [1, 2, 3], [9]]) == [[9], [1, 2, 3]]
  expect compact_inputs([[1, 2, 3], [1, 4], [2, 5], [3, 6]]) == [[1, 4], [2, 5], [3, 6]]
  expect compact_inputs([]).is_empty()
}

fn goals_of(cases: [Frozen<Case>]) -> Set<Goal> { Set.of(cases.flat_map(case => case.goals)) }

test "a compact collection loses nothing, and needs every case" (runs: List<List<BranchNumber>>) {
  full = collection_of(runs)
  cases = full.compacted().cases
  expect goals_of(cases) == goals_of(full.cases)
  for at in 0..cases.size {
    expect goals_of(cases[..at] + cases[at + 1..]).size < goals_of(cases).size
  }
}
