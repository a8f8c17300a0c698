import ./fences { Overrun }
import ./fixtures { guessing_source, parser_for, search_until }
import ./machine { Machine, Path }
import ./plain_search
import ./random_parsers
import ./shelf { Shelf }

data Setup {
  runs: Size,
  seed: u64 = 1,
  max_size: Size = 32,
  cutoff: u32? = none,
  is_fenced: Bool = false,
  scouts: Size = 2,
  shelf_bytes: Size? = none,  // The room on each shelf, if that isn't to be the search's own.
}

fn started(source: Str, samples: [[u8]], setup: Setup) -> Search {
  Setup { seed, max_size, cutoff, is_fenced, scouts, .. } = setup
  parser = parser_for(source, is_fenced)
  var search = Search(parser, samples.map(sample => copy sample), seed, max_size, scouts, cutoff)
  if setup.shelf_bytes is some(room) {
    search.known.pool.sample_traces = Shelf(room)
    search.known.pool.case_traces = Shelf(room)
  }

  search
}

fn searched(source: Str, samples: [[u8]], setup: Setup) -> Search {
  var search = started(source, samples, setup)
  search_until(edit search, setup.runs)
  search
}

const two_samples: [[u8]] = ["sample", "another sample"]

fn Search.inputs(self) -> List<List<u8>> { @known.pool.collection.cases.map(case => case.input) }

fn Search.failing_inputs(self) -> List<List<u8>> { @known.failures.cases.map(case => case.input) }

// It fails if four bytes each have one value in sixteen, which is one blind guess in 65,536.
const staircase = """
    if r1 < 4 goto bad
    r2 = u32[r0]
    r3 = r2 & 0xf0
    if r3 != 0x10 goto bad
    r3 = r2 & 0xf000
    if r3 != 0x2000 goto bad
    r3 = r2 & 0xf00000
    if r3 != 0x300000 goto bad
    r3 = r2 & 0xf0000000
    check r3 != 0x40000000
    accept
  bad:
    reject
  """

test "it climbs to a failure a branch at a time, with no samples" {
  search = searched(staircase, [], Setup { runs: 40_000 })
  expect search.failing_inputs().map(input => input.load_le32(0) & 0xf0f0_f0f0) == [0x4030_2010]
  expect search.inputs().size == 5
}

test "it gets past a magic number and a checksum by borrowing" {
  source = """
      if r1 < 8 goto bad
      r2 = u32[r0]
      if r2 != 0xfeedc0de goto bad
      r2 = r2 * r1
      r3 = u32[r0 + 4]
      check r2 != r3
    bad:
      reject
    """
  search = searched(source, ["0123456789"], Setup { runs: 10_000 })
  expect search.failing_inputs().map(input => input.load_le32(0)) == [0xfeed_c0de]
}

type SizeLimit = Int where 0 <= it <= 500

// The size is hashed, so that the parser gives no hint of the one that it wants.
test "it tries every size up to the limit, and none beyond" (
  max_size: SizeLimit,
  below_max: u8,
  seed: u64,
) {
  size = max(0, max_size - below_max)
  source =
    "check r1 <= {max_size}\nr2 = r1 * 0x9e3779b1\ncheck r2 != {u32(size) *% 0x9e37_79b1}\naccept"
  runs = 4096 * (1 + max_size / 64)
  search = searched(source, [], Setup { runs, seed, max_size, scouts: 1 })
  expect search.failing_inputs().map(input => input.size) == [size]
}

test "it makes exactly as many runs as it's asked to" {
  runs = each(0, 1, 257, 4097)
  expect searched("accept", [], Setup { runs }).runs == runs
}

test "the same seed gives the same finds, in whatever order the samples come" (seed: u64) {
  first = searched(staircase, ["abcd", "xy", "wxyz"], Setup { runs: 600, seed })
  second = searched(staircase, ["wxyz", "abcd", "xy", "abcd"], Setup { runs: 600, seed })
  expect first.inputs() == second.inputs() and first.failing_inputs() == second.failing_inputs()
}

test "another seed gives other inputs" {
  expect searched(staircase, ["abcd"], Setup { runs: 2000, seed: 1 }).inputs()
    != searched(staircase, ["abcd"], Setup { runs: 2000, seed: 2 }).inputs()
}

test "a sample that fails is saved, and still leads to tests" {
  search = searched("r2 = u8[r0]\ncheck r2 != '!'\naccept", ["!"], Setup { runs: 500 })
  expect search.failing_inputs() == [['!'], []]
  expect search.inputs().size == 1
}

test "tests and failures lose the bytes that don't matter" {
  search = searched(staircase, ["\u{10} 0@ and more", "\u{10} and more"], Setup { runs: 0 })
  expect search.failing_inputs() == [[0x10, 0x20, 0x30, 0x40]]
  expect search.inputs().map(input => input.size) == [4]
}

// The input's size picks a pointer, which a shorter input takes toward another block or toward
// null.
const one_store = """
  buffer late 0
  buffer early 0
    if r1 < 3 goto store
    r2 = early + r1
    if r1 < 6 goto store
    r2 = late + r1
  store:
    u8[r2] = 1
    accept
  """

fn fenced_bugs(source: Str, samples: [[u8]]) -> List<(Size, Overrun?)> {
  var search = searched(source, samples, Setup { runs: 0, is_fenced: true })
  search.results().compacted().failures.map(case => (case.input.size, case.failure.overrun))
}

test "shrinking keeps an overrun to its block, and reports the offset of what's saved" {
  expect fenced_bugs(one_store, ["123456789"]) == [(6, Overrun { block: 0, offset: 6 })]
  expect fenced_bugs(one_store, ["12345"]) == [(3, Overrun { block: 1, offset: 3 })]
}

test "at one line, overruns come last and in their blocks' order, whichever was found first" {
  expect fenced_bugs(one_store, ["12", "1234", "12345", "1234567", "123456789"])
    == [(0, none), (6, Overrun { block: 0, offset: 6 }), (3, Overrun { block: 1, offset: 3 })]

  // An input with a byte runs out of steps at the store.
  late_timeout = "steps 2\nbuffer b 0\nif r1 == 0 goto store\nr2 = 1\nstore:\nu8[b] = 1\naccept"
  expect fenced_bugs(late_timeout, ["", "1"]) == [(1, none), (0, Overrun { block: 0, offset: 0 })]
}

// With this seed, the one turn makes an input that's too long, and later one of 30 to 32 bytes.
test "the shorter of two failing inputs is saved, even if it comes second" {
  source = """
      if r1 > 100 goto bad
      if r1 < 30 goto fine
      if r1 < 33 goto bad
    fine:
      accept
    bad:
      return
    """
  setup = Setup { runs: runs_per_turn, seed: 3, max_size: 1024, scouts: 1 }
  search = searched(source, [List.filled(100, u8(0))], setup)
  expect search.failing_inputs().map(input => input.size) == [30]
}

test "the results keep up with the search, and earlier ones stay as they were" (seed: u64) {
  var search = searched(random_parsers.source(seed), ["sample"], Setup { runs: 0, seed })
  (first, first_count) = (search.results(), search.inputs().size)
  for runs in [100, 200, 300] {
    search_until(edit search, runs)
    results = search.results()
    expect results.runs == runs
      and results.collection == search.known.pool.collection
      and results.failures == search.known.failures.cases
  }

  expect first.runs == 0 and first.collection.cases.size == first_count
}

test "a parser with no branches has no tests" {
  expect searched("accept", ["a"], Setup { runs: 500 }).inputs().is_empty()
}

// The branches and ranges that an input reaches on a fresh machine, by plain counting.
fn plain_goals(parser: Frozen<Program>, input: [u8]) -> Set<(Int, Int)> {
  var fresh = Machine(parser), path = Path { branches: [] }, counts = Map<Int, Int>()
  expect fresh.run(input, edit path) is :accepted | :rejected
  for (branch, _, _) in path.branches else [] { counts.increment(branch) }
  Set.of(
    counts.map(
      (branch, count) => (branch, [1, 2, 3, 4, 8, 16, 32, 128].count(start => count >= start))
    )
  )
}

test "each test reaches something new, compacting loses nothing, and failures repeat" (seed: u64) {
  var search = searched(random_parsers.source(seed), two_samples, Setup { runs: 500, seed })
  results = search.results().compacted()

  var reached = Set<(Int, Int)>()
  for case in results.collection.cases {
    goals = plain_goals(search.known.parser, case.input)
    expect not reached.has_all(goals)
    reached.add_all(goals)
  }

  for input in search.inputs() {
    expect reached.has_all(plain_goals(search.known.parser, input))
  }

  for case in results.failures {
    expect machine.run_fresh(search.known.parser, case.input) == :failed(case.failure)
  }
}

// Here all the scouts have a turn under way, and they finish in any order. Some turns seem slow,
// which ends a schedule early.
fn Search.advance_in_any_order(edit self, max_runs: Size, edit rng: random.Rng) {
  allowed = max_runs - @runs
  var planned = @plan(allowed), under_way = List<Turn>()
  loop {
    while planned.start_turn() is some(turn) { under_way.push(@play(turn, allowed)) }
    if under_way.is_empty() { break }

    // Taking the latest lets it get whole rounds ahead of the others.
    var turn = under_way.remove(
      if rng.below(8) == 0 { rng.below(under_way.size) } else { under_way.size - 1 }
    )
    if rng.below(50) == 0 { turn.steps = 1_000_000_000 }
    planned.finish_turn(turn)
  }

  @gather(planned.finish(), allowed)
}

// Expects a search whose turns finish in any order to find what the plain one does. The samples
// have to be sorted by size and then by their bytes.
fn compared_with_plain(source: Str, samples: [[u8]], setup: Setup) -> Search {
  Setup { runs, seed, max_size, cutoff, .. } = setup
  var search = started(source, samples, setup), rng = random.new(seed)
  while search.runs < runs { search.advance_in_any_order(runs, edit rng) }

  (parser, own_samples) = (search.known.parser, samples.map(sample => copy sample))
  plain =
    plain_search.search(parser, own_samples, seed, runs, max_size, cutoff else parser.max_steps)
  expect search.inputs() == plain.cases
  expect search.known.has_dropped_slow == plain.has_dropped_slow
  expect Set.of(search.known.failures.cases.map(case => (case.input, case.failure)))
    == Set.of(plain.failing)

  // This doesn't go by what the plain search chose to keep, in case both choose badly.
  for (failure, size) in plain.failed {
    expect search.known.failures.cases.any(
      case => plain_search.is_one_bug(case.failure, failure) and case.input.size <= size
    )
  }

  search
}

test "it finds what the plain search does, for any parser" (seed: u64) {
  setup = Setup { runs: 100, seed }
  _ = compared_with_plain(random_parsers.source(seed), two_samples, setup)
  _ = compared_with_plain(random_parsers.forward_source(seed), two_samples, setup)
}

test "it finds what the plain search does, with fences" (seed: u64) {
  source = random_parsers.overrunning_source(seed)
  _ = compared_with_plain(source, two_samples, Setup { runs: 100, seed, is_fenced: true })
}

test "it survives a parser of any shape, and finds what the plain search does" (seed: u64) {
  source = random_parsers.wild_source(seed)
  _ = compared_with_plain(source, ["", "sample"], Setup { runs: 20, seed })
}

test "it finds what the plain search does, over several rounds" {
  _ = compared_with_plain(staircase, ["abcd"], Setup { runs: 20_000 })
}

const postcard = embed "../examples/postcard.asm"
const json = embed "../examples/json.asm"

test "it finds what the plain search does, for the examples" {
  card = "PC01NAME\u{3}AdaSTMP\u{1}a"
  _ = compared_with_plain(postcard.utf8_lossy(), [card], Setup { runs: 5000 })

  documents: [[u8]] = [`[1.5, "text"]`, `{"key": [true, null]}`]
  _ = compared_with_plain(json.utf8_lossy(), documents, Setup { runs: 1000 })
}

test "any number of scouts, finishing in any order, find what the plain search does" {
  scouts = each(1, 3, 16, 100)
  setup = Setup { seed: u64(scouts), runs: 60_000, max_size: 8, scouts, shelf_bytes: 1 << 20 }
  _ = compared_with_plain(staircase, [[]], setup)
}

test "it finds what the plain search does, where finds are several rounds apart" {
  setup = Setup {
    seed: u64(each(1..4)),
    runs: 80_000,
    max_size: 4,
    scouts: 3,
    shelf_bytes: 1 << 20,
  }

  expect compared_with_plain(guessing_source(), [[1, 2, 3, 4]], setup).inputs().size > 2
}

test "it finds what the plain search does, with long inputs and shelves that run out of room" {
  set_time_limit(120s)
  shelf_bytes = each(0, 1, 1 << 26)
  documents = List.filled_by(20, count => "[{`{"key": [1.5, "text", null]}, `.repeat(count)}0]")
  setup = Setup { seed: 3, runs: 5000, max_size: 1024, scouts: 5, shelf_bytes }
  search = compared_with_plain(json.utf8_lossy(), documents.map(text => text.bytes), setup)
  for shelf in [search.known.pool.sample_traces, search.known.pool.case_traces] {
    expect (shelf.get(0) is none) == (shelf_bytes == 0)
    expect (shelf.get(19) is none) == (shelf_bytes <= 1)
  }
}

test "it finds what the plain search does, where a parent's children don't fit in one brood" {
  source = "if r1 < 5000 goto done\nr2 = u16[r0 + 4000]\nif r2 > 0x7000 goto done\ncheck r2 != 0\ndone:\naccept"
  setup = Setup { seed: 1, runs: 5000, max_size: each(100, 6000), scouts: 3, shelf_bytes: 1 << 20 }
  _ = compared_with_plain(source, [List.filled(5000, 1)], setup)
}

test "it finds what the plain search does, where a parent is too large for all its children" {
  (reads, max_size) = each(("2", 100), ("2", 40_000), ("3000", 40_000))
  source = """
      if r1 < 20000 goto done
    next:
      r3 = u8[r0 + r2]
      r2 = r2 + 1
      if r2 < {reads} goto next
      r3 = u8[r0]
      if r3 == 'x' goto done
      if r3 == 'y' goto done
      check r3 != 0x7f
    done:
      accept
    """
  setup = Setup { seed: 1, runs: 9000, max_size, scouts: 3, shelf_bytes: 1 << 20 }
  search = compared_with_plain(source, [concat(["a", List.filled(19_999, u8(1))])], setup)
  expect search.inputs().count(input => input.size == 20_000) > 1
}

test "it finds what the plain search does, where inputs are too slow to try at every size" {
  source = "steps 400000\nnext:\nr2 = r2 + 8\nif r2 < r1 goto next\ncheck r1 != 123456\naccept"
  cutoff: u32? = each(none, 1000)
  setup = Setup { seed: 1, runs: 13_000, max_size: 300_000, scouts: 3, shelf_bytes: 1, cutoff }
  _ = compared_with_plain(source, [[]], setup)
}

test "it finds what the plain search does, where the map has many regions" {
  seed = u64(each(0..6))
  var rng = random.new(seed)
  source = random_parsers.spread_out(random_parsers.tangled_source(seed), seed)
  setup = Setup { seed, runs: 5000, max_size: 100, scouts: 4, shelf_bytes: 1 }
  search = compared_with_plain(source, [rng.bytes(10), rng.bytes(80)], setup)
  expect search.known.parser.branches.size > 8192
}

test "it finds what the plain search does, with a cutoff" (seed: u64, cutoff: u8) {
  setup = Setup { runs: 70, seed, cutoff: u32(cutoff) + 1 }
  _ = compared_with_plain(random_parsers.source(seed), two_samples, setup)
  _ = compared_with_plain(random_parsers.forward_source(seed), two_samples, setup)
  fenced = Setup { ..setup, is_fenced: true }
  _ = compared_with_plain(random_parsers.overrunning_source(seed), two_samples, fenced)
}

test "with a cutoff, any number of scouts find what the plain search does" {
  (scouts, shelf_bytes) = each((1, 1 << 20), (3, 0), (16, 1 << 20))
  source = postcard.utf8_lossy().replace("steps 20000", "steps 1000")
  setup = Setup { seed: 2, runs: 13_000, max_size: 64, scouts, shelf_bytes, cutoff: 100 }
  search = compared_with_plain(source, ["PC01NAME\u{3}AdaBACK\u{1}\u{12}STMP\u{1}a"], setup)
  expect search.known.failures.cases.any(case => case.failure.fault == :out_of_steps)
}

test "a cutoff that's at least the parser's own limit changes nothing" (seed: u64) {
  source = random_parsers.source(seed)
  plain = searched(source, ["sample"], Setup { runs: 100, seed })
  for cutoff in [400, 401, u32.max_value()] {
    search = searched(source, ["sample"], Setup { runs: 100, seed, cutoff })
    expect search.inputs() == plain.inputs() and search.known.failures == plain.known.failures
  }
}

// An empty input passes at once. One of up to three bytes takes 203 steps to get to the `slow`
// line, and a longer one goes straight to the `long` line.
fn slow_when_short(slow: Str, long: Str) -> Text {
  """
    steps 1000
      if r1 == 0 goto done
      if r1 > 3 goto long
      r2 = 100
    wait:
      r2 = r2 - 1
      if r2 > 0 goto wait
      {slow}
    long:
      {long}
    done:
      accept
    """
}

test "an input that's cut off, but would pass or fail in the end, isn't saved" {
  source = slow_when_short(each("accept", "return"), "accept")
  cut = searched(source, [], Setup { runs: 1000, cutoff: 203 })
  whole = searched(source, [], Setup { runs: 1000, cutoff: 204 })
  expect cut.inputs().map(input => input.size) == [0, 4] and cut.failing_inputs().is_empty()
  expect cut.known.has_dropped_slow and not whole.known.has_dropped_slow
  expect (whole.inputs() + whole.failing_inputs()).any(input => input.size == 1)
}

test "a slow input in a turn that's thrown away doesn't count" {
  // Only a few inputs are slow, and those are rounds apart.
  source = "r2 = u32[r0]\nr2 = r2 * 0x9e3779b1\nr2 = r2 >> 18\nif r2 > 100 goto done\nif r2 < 100 goto done\nr2 = 0\nr2 = 0\ndone:\naccept"
  runs = 4096 * each(1..6)
  setup = Setup { seed: u64(each(1..4)), runs, max_size: 4, scouts: 16, shelf_bytes: 0, cutoff: 6 }
  _ = compared_with_plain(source, [[1, 2, 3, 4]], setup)
}

test "slow inputs don't hide a longer hang, and it isn't shrunk into one of them" {
  search = searched(slow_when_short("accept", "goto long"), [], Setup { runs: 1000, cutoff: 50 })
  expect search.failing_inputs().map(input => input.size) == [4]
}

test "a mutated input's failure is shrunk within the cutoff, and a sample's isn't" {
  source = slow_when_short("r2 = 0", "return")
  (sample, size) = each(("", 4), ("a long sample", 1))
  search = searched(source, [sample], Setup { runs: 1000, cutoff: 50 })
  expect search.failing_inputs().map(input => input.size) == [size]
}

test "a cutoff does nothing to the samples, for any parser" (seed: u64) {
  source = random_parsers.forward_source(seed)
  plain = searched(source, two_samples, Setup { runs: 0, seed })
  search = searched(source, two_samples, Setup { runs: 0, seed, cutoff: 1 })
  expect search.inputs() == plain.inputs() and search.known.failures == plain.known.failures
}
