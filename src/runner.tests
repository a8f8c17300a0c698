import random
import ./fixtures { parser_for, runner_for, runner_on }
import ./machine
import ./random_parsers
import ./step_counter { StepCounter }

// Expects each child to do the same from its parent's checkpoint as it does from the start. Returns
// how many steps were skipped for each, or -1 if the runner had its doubts.
fn skipped_steps(source: Str, parent: [u8], children: [List<u8>]) -> List<Int> {
  var runner = runner_for(source), whole = runner_for(source)
  var seen = Coverage(runner.hits.counts.size)
  for child in children { _ = runner.run(child) }  // This stops it ignoring the pages they load.
  traced = runner.trace(parent)
  children.map(child => {
    shared = traced.leeway.fitting_bytes(child + List.filled(64, u8(0)), child.size)
    number = traced.checkpoint_for(shared, child.size)
    if number == traced.checkpoints.size {
      (parent_outcome, parent_counts) = (whole.run(parent), copy whole.hits.counts)
      expect whole.run(child) == parent_outcome and whole.hits.counts == parent_counts
    }

    outcome = runner.resume(traced, number, child) else return -1
    expect outcome == whole.run(child) and runner.input_steps == whole.input_steps
    if outcome is not :failed(_) {
      expect runner.hits.counts == whole.hits.counts
      expect runner.extends(seen) == seen.is_extended_by(whole.hits)
      if child.size % 2 == 0 { seen.add(whole.hits.goals()) }
    }

    Int(traced.steps_before(number))
  })
}

data Edit { kept: u8, inserted: List<u8>, deleted: u8 }

test "resuming gives what a whole run gives, for any parser" (seed: u64, edits: List<Edit>) {
  var rng = random.new(seed)
  parent = rng.bytes(40)
  children = edits.map(edit_made => {
    kept = edit_made.kept % 41
    concat([
      parent[..kept],
      edit_made.inserted.first_items(3),
      parent.last_items(40 - kept - edit_made.deleted % (41 - kept)),
    ])
  })

  _ = skipped_steps(random_parsers.forward_source(seed), parent, children)
  _ = skipped_steps(random_parsers.source(seed), parent, children)
}

const json = embed "../examples/json.asm"
const document = `{"a": [1, -2.5e3, true, null], "b\u00e9": {"c": [[], {}, "text\n"]}, "d": false}`

test "resuming gives what a whole run gives, after each small change to a document" {
  source = json.utf8_lossy()
  change = each("", "1", " ", "\"", "]", "[[")
  children = List.filled_by(document.size, at => concat([
    document.bytes[..at],
    change,
    document.bytes[at + 1..],
  ]))

  // The parser takes more than eight steps for each byte.
  for at, steps in skipped_steps(source, document, children) { expect steps >= 8 * (at - 4) }
}

test "a run isn't resumed past a use of the size that it can't follow" {
  source = """
      r3 = r1 & 1
    next:
      r2 = r2 + 1
      if r2 < 100 goto next
      if r3 == 0 goto next_even
      reject
    next_even:
      accept
    """
  skipped = skipped_steps(source, "ab", [copy "a".bytes, copy "xy".bytes])
  expect skipped[0] == 0 and skipped[1] > 150
}

test "resuming gives what a whole run gives, when bytes are changed in place" (seed: u64) {
  var rng = random.new(seed)
  parent = rng.bytes(30)
  children = List.filled_by(20, _ => {
    var child = copy parent
    for _ in 0..3 { child[rng.below(30)] ^= u8(1 << rng.below(8)) }
    child
  })

  _ = skipped_steps(random_parsers.forward_source(seed), parent, children)
}

// It copies its input, and if that ends with a question mark, looks at the copy's first byte.
const copier = """
  buffer copied 100
  next:
    r3 = u8[r0 + r2]
    u8[copied + r2] = r3
    r2 = r2 + 1
    if r2 < r1 goto next
    if r3 != '?' goto done
    r3 = u8[copied]
    check r3 == 'a'
  done:
    accept
  """

test "a change to a byte that's only copied is skipped, unless the copy is looked at" {
  middle = "-".repeat(48)
  children = ["b{middle}.", "b{middle}?"].map(text => copy text.bytes)
  skipped = skipped_steps(copier, "a{middle}.", children)
  expect skipped[0] > 150 and skipped[1] == -1
  expect skipped_steps(copier, "a{middle}?", children) == [0, 0]
}

test "a run that finds each page by loading from the last one gets them all in the end" {
  source = """
      buffer links 25600
    link:
      r3 = r2 + 256
      u32[links + r2] = r3
      r2 = r3
      if r2 < 25344 goto link
      r2 = 0
    follow:
      r4 = r4 + 1
      r2 = u32[links + r2]
      if r2 != 0 goto follow
      check r4 == 100
      accept
    """
  var runner = runner_for(source)
  expect runner.run([]) == :accepted
}

test "resuming gives what a whole run gives, when calls nest nearly as deep as they can" {
  source = """
    deeper:
      call take
      if r3 != '(' goto back
      call deeper
    back:
      if r2 == r1 goto done
      return
    done:
      accept
    take:
      r3 = u8[r0 + r2]
      r2 = r2 + 1
      return
    """
  parent = "(".repeat(each(252..257)) + ")"
  children = [parent, "(" + parent, "(" + parent + ")", parent + ")"].map(text => copy text.bytes)
  _ = skipped_steps(source, parent, children)
}

test "a trace doesn't depend on what was traced before" (seed: u64, earlier: List<u8>) {
  source = random_parsers.tangled_source(seed)
  var used = runner_for(source), unused = runner_for(source)
  _ = used.trace(earlier)
  expect used.trace(document) == unused.trace(document)
}

// It always ends, but it would go round forever if its table were zeros.
const strider = """
  steps 1000000
  data widths 1, 2, 3, 4
  next:
    if r2 >= r1 goto done
    r3 = u8[r0 + r2]
    r3 = r3 & 3
    r3 = u8[widths + r3]
    r2 = r2 + r3
    goto next
  done:
    accept
  """

test "a short run stays short, however many steps it's allowed" {
  var runner = runner_for(strider)
  expect runner.run([0]) == :accepted
  expect runner.steps < 20
}

// The runner starts out ignoring every page, and later has patches that are stale.
fn expect_no_extra_steps(source: Str, seed: u64) {
  var runner = runner_for(source), rng = random.new(seed)
  parent = rng.bytes(30)
  traced = runner.trace(parent)
  for _ in 0..10 {
    var child = copy parent, counter = StepCounter {}
    for _ in 0..3 { child[rng.below(30)] ^= u8(1 << rng.below(8)) }
    if runner.machine.run(child, edit counter) is :failed(failure)
        and failure.fault == :out_of_steps {
      continue
    }

    shared = traced.leeway.fitting_bytes(child + List.filled(64, u8(0)), child.size)
    number = min(traced.checkpoint_for(shared, child.size), traced.checkpoints.size - 1)
    steps_before = runner.steps
    _ = runner.resume(traced, number, child)
    expect traced.checkpoints[number].start.steps + runner.steps - steps_before <= counter.steps
    runner.restart()
  }
}

test "even a doubtful run goes no further than the machine does, for any parser" (seed: u64) {
  expect_no_extra_steps(random_parsers.source(seed), seed)
  expect_no_extra_steps(random_parsers.forward_source(seed), seed)
  expect_no_extra_steps(random_parsers.tangled_source(seed), seed)
}

// Tries the cutoffs around each child's last step and one at random, from the start and from a
// checkpoint. Each has to do what a `steps` line does on the machine.
fn expect_exact_cutoffs(source: Str, seed: u64, is_fenced: Bool = false) {
  parser = parser_for(source, is_fenced)
  var runner = runner_on(parser), rng = random.new(seed)
  parent = rng.bytes(30)
  traced = runner.trace(parent)
  for _ in 0..4 {
    var child = copy parent, counter = StepCounter {}
    child[rng.below(30)] ^= u8(1 << rng.below(8))
    _ = runner.machine.run(child, edit counter)
    shared = traced.leeway.fitting_bytes(child + List.filled(64, u8(0)), child.size)
    number = traced.checkpoint_for(shared, child.size)
    for steps in [
      counter.steps,
      counter.steps + 1,
      counter.steps + 2,
      rng.below(counter.steps + 1),
    ] {
      cutoff = u32(steps)
      expected = match machine.run_fresh(random_parsers.with_steps(parser, cutoff), child) {
        :failed(failure) if failure.fault == :out_of_steps => engine.out_of_steps
        other => other
      }

      taken = min(steps, counter.steps)
      expect runner.run(child, cutoff) == expected and runner.input_steps == taken
      if runner.resume(traced, number, child, cutoff) is some(outcome) {
        expect outcome == expected and runner.input_steps == taken
      }
    }
  }
}

test "a cutoff counts steps as a steps line does, for any parser" (seed: u64) {
  expect_exact_cutoffs(random_parsers.source(seed), seed)
  expect_exact_cutoffs(random_parsers.forward_source(seed), seed)
  expect_exact_cutoffs(random_parsers.wild_source(seed), seed)
  expect_exact_cutoffs(random_parsers.overrunning_source(seed), seed, is_fenced: true)
}

test "a run that's cut off takes no more steps, and none from a checkpoint beyond the cutoff" {
  var runner = runner_for(strider)
  long = List.filled(1000, u8(0))
  _ = runner.run(long)
  (traced, steps_before) = (runner.trace(long), runner.steps)
  expect runner.resume(traced, traced.checkpoints.size, long, cutoff: 100) == engine.out_of_steps
  expect runner.run(long, cutoff: 100) == engine.out_of_steps
  expect runner.steps - steps_before == 100
}

test "a step is more work only if its run writes to much of the memory" {
  var runner = runner_for(
    "steps 1000000\nbuffer all 0x1000000\nif r1 == 0 goto done\nnext:\nu8[all + r2] = 1\nr2 = r2 + 256\nif r2 < 0x800000 goto next\ndone:\naccept"
  )
  expect runner.work_per_step("a") == 3 and runner.work_per_step("") == 1
}
