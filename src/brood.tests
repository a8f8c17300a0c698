import random
import ./draws { Draws }
import ./engine
import ./fixtures { parser_for, runner_for, runner_on }
import ./machine { Failure, Machine, Path }
import ./mutation { Material }
import ./program { Program }
import ./random_parsers

const letters = """
  next:
    if r2 == r1 goto done
    r3 = u8[r0 + r2]
    r2 = r2 + 1
    if r3 >= 'a' goto next
    reject
  done:
    accept
  """

test "each child is judged by its own run, in whatever order they were added" (spoiled: List<u8>) {
  var runner = runner_for(letters), brood = Brood()
  parent = "x".repeat(100)
  traced = runner.trace(parent)
  var expected: u64 = 0
  for number, at in spoiled.first_items(max_children) {
    brood.add((edit drafts) => {
      drafts.begin(parent)
      if at < parent.size { drafts.last()[at] = '!' }
    })

    if at < parent.size { expected |= u64(1) << number }
  }

  picked =
    brood.screen(edit runner, traced, Triage {}, (edit _, outcome, _) => outcome == :rejected)
  expect picked == expected
}

test "a brood is full sooner if its children are large" {
  var brood = Brood()
  (size, count) = each((10, max_children), (max_bytes / 2, 2))
  while not brood.is_full() {
    brood.add((edit drafts) => drafts.begin(List.filled(size, 0)))
  }

  expect brood.size == count
}

// How a run ended, and its hit counts unless it failed.
data Seen { outcome: Outcome, counts: List<u8> = [] }

fn seen_when_fresh(parser: Frozen<Program>, input: [u8]) -> Seen {
  var fresh = Machine(parser), path = Path { branches: [] }
  outcome = fresh.run(input, edit path)
  if outcome is :failed(Failure { fault, .. }) {
    return Seen { outcome: if fault == :out_of_steps { engine.out_of_steps } else { outcome } }
  }

  var counts = List.filled(parser.branches.size, u8(0))
  for (branch, _, _) in path.branches else [] { counts[branch] = counts[branch].saturating_add(1) }
  Seen { outcome, counts }
}

// A child that's misjudged seldom changes what a search finds, so this looks at every one. Each has
// to be shown as it runs on a fresh machine, or be left to run again, or be skipped because it does
// just what the last one that was shown does.
fn expect_fair_screening(
  parser: Frozen<Program>,
  edit runner: Runner,
  traced: Trace,
  brood: Brood,
) {
  var shown = Map<List<u8>, Seen>(), latest: Seen? = none
  runner.restart()
  again = brood.screen(edit runner, traced, Triage {}, (edit used, outcome, child) => {
    size = if outcome is :failed(_) { 0 } else { parser.branches.size }
    seen = Seen { outcome, counts: used.hits.counts[..size] }
    shown[child] = seen
    latest = seen
    false
  })

  for number in 0..brood.size {
    if (again >> number) & 1 == 1 { continue }
    child = brood.child(number)
    expected = seen_when_fresh(parser, child)
    if shown.get(child) is some(seen) { expect seen == expected } else { expect latest == expected }
  }
}

// The parents share a runner, whose memory has stopped ignoring their pages.
fn screen_mutants(source: Str, parents: [List<u8>], seed: u64, is_fenced: Bool = false) {
  parser = parser_for(source, is_fenced)
  var runner = runner_on(parser), draws = Draws(random.new(seed))
  for parent in parents {
    _ = runner.run(parent)
    traced = runner.trace(parent)
    material = Material {
      parent,
      compared: traced.compared,
      strings: parser.strings,
      max_size: 1024,
    }

    var brood = Brood()
    while not brood.is_full() {
      brood.add(
        (edit drafts) => mutation.mutate(edit drafts, material, () => parents[0], edit draws)
      )
    }

    expect_fair_screening(parser, edit runner, traced, brood)
  }
}

fn random_parents(seed: u64) -> List<List<u8>> {
  var rng = random.new(seed)
  [rng.bytes(rng.below(100)), rng.bytes(rng.below(20))]
}

test "every mutant is screened as it would run on a fresh machine, for any parser" (seed: u64) {
  screen_mutants(random_parsers.tangled_source(seed), random_parents(seed), seed)
}

test "mutants are screened as they would run, for a parser with subroutines" (seed: u64) {
  screen_mutants(random_parsers.forward_source(seed), random_parents(seed), seed)
}

test "mutants are screened as they would run, for a parser with fences" (seed: u64) {
  screen_mutants(
    random_parsers.overrunning_source(seed),
    random_parents(seed),
    seed,
    is_fenced: true,
  )
}

test "mutants are screened as they would run, for a parser whose map has many regions" {
  seed = u64(each(0..12))
  wide = random_parsers.spread_out(random_parsers.tangled_source(seed), seed)
  screen_mutants(wide, random_parents(seed), seed)
}

// It copies letters, and then accepts if the copy's last byte is the same as its first.
const long_copier = """
  steps 1000000
  buffer copied 70000
  next:
    r3 = u8[r0 + r2]
    u8[copied + r2] = r3
    if r3 < 'a' goto bad
    r2 = r2 + stride
    if r2 < r1 goto next
    r3 = u8[copied + r2 - stride]
    r4 = u8[copied]
    if r3 != r4 goto bad
    accept
  bad:
    reject
  """

test "mutants are screened as they would run, beyond the followed bytes and a full trace" {
  (stride, is_trace_full) = each((1, true), (257, false))
  parser = parser_for("const stride {stride}\n{long_copier}")
  var runner = runner_on(parser)
  parent = "x".repeat(257 * 260 + 1)
  _ = runner.run(parent)
  traced = runner.trace(parent)
  expect (traced.scopes.size == traced.checkpoints.size) == is_trace_full
  for at in [0, 257 * 200, 65_535, 65_536, 257 * 256, 257 * 260] {
    var brood = Brood()
    for byte in "y!".bytes {
      brood.add((edit drafts) => {
        drafts.begin(parent)
        drafts.last()[at] = byte
      })
    }

    expect_fair_screening(parser, edit runner, traced, brood)
  }
}

// Screens small changes to an input whose first two bytes are loaded into r2 and r3. There's a
// checkpoint after the `early` lines, and the `late` ones run only if the third byte is a ?.
fn screen_around_checkpoint(early: Str, late: Str) {
  source = """
    buffer cells 16
      r2 = u8[r0]
      r3 = u8[r0 + 1]
      {early}
    wait:
      r9 = r9 + 1
      if r9 < 15 goto wait
      r9 = u8[r0 + 2]
      if r9 != '?' goto yes
      {late}
      reject
    yes:
      accept
    """
  parser = parser_for(source)
  var runner = runner_on(parser), brood = Brood()
  for value in [u8(0), 7, 50, 100, 120, 255] {
    brood.add((edit drafts) => drafts.begin([value, 50, '?', 0, 0, 0]))
    brood.add((edit drafts) => drafts.begin([100, value, '?', 0, 0, 0]))
  }

  for more in [0, 2, 4, 5, 6, 60, 110] {
    brood.add((edit drafts) => drafts.begin(concat([[100, 50, '?'], "-".repeat(more)])))
  }

  for third in "?.".bytes {
    parent: [u8] = [100, 50, third, 0, 0, 0]
    _ = runner.run(parent)
    expect_fair_screening(parser, edit runner, runner.trace(parent), brood)
  }
}

test "mutants are screened as they would run, however bytes, the size and a number are mixed" {
  (operator, symbol) = (each("+", "-", "&"), each("==", "<"))
  values = ["r1", "r2", "r3", "8"]
  (left, right, other) = (values[each(0..4)], values[each(0..4)], values[each(0..4)])

  // A checkpoint can hold only two bytes, and pins any others.
  for dropped in ["", "r2 = 100", "r3 = 100"] {
    early = "r4 = {left} {operator} {right}\n{dropped}"
    screen_around_checkpoint(early, "if r4 {symbol} {other} goto yes")
    screen_around_checkpoint(early, "if {other} {symbol} r4 goto yes")
  }
}

// Adding this to a byte can change all four bytes of the sum. A patch ends at the eighth cell.
test "mutants are screened as they would run, however a store and a load overlap" {
  (stored, loaded) = (each("u8", "u16", "u32"), each("u8", "u16", "u32"))
  store = "r2 = r2 + 0xffff90\n{stored}[cells + {each(5..9)}] = r2"
  load = "r4 = {loaded}[cells + {each(5..10)}]"
  late = "r4 = r4 % 13\nagain:\nif r4 == 0 goto yes\nr4 = r4 - 1\ngoto again"
  screen_around_checkpoint(store, "{load}\n{late}")
  screen_around_checkpoint("{store}\n{load}", late)
}
