// Puts results into words, and names their files.
import ./fences { Block, Overrun }
import ./machine { Failure, Outcome }
import ./program { Program, Way }
import ./search { Results }

pub const steps_warning =
  "--steps cut off some inputs that would have ended, so a higher --steps may find more"

pub fn describe(parser: Program, outcome: Outcome) -> Text {
  match outcome {
    :accepted => "accepted"
    :rejected => "rejected"
    :failed(failure) => describe_failure(parser, failure)
  }
}

// The names sort in the order of the collection.
pub fn test_name(index: Size, count: Size) -> Text {
  "tests/{(index + 1).zero_pad(max(4, "{count}".size))}"
}

// A line has one instruction, and no two blocks have one name, so different bugs get different
// names.
pub fn failure_name(parser: Program, failure: Failure) -> Text {
  line = parser.source[failure.instruction].number
  name = "failures/line-{line}-{failure.fault.name.replace("_", "-")}"
  if failure.overrun is some(overrun) { "{name}-{block_of(parser, overrun).name}" } else { name }
}

// There are no results until the samples are ready.
pub fn progress(so_far: Results?) -> Text {
  results = so_far else return "working on the samples"
  kept = results.collection.cases.size.with_noun("input", "inputs")
  failures = results.failures.size.with_noun("failure", "failures")
  "{results.runs.with_commas()} runs, {kept} kept, {failures}"
}

pub fn summary(parser: Program, results: Results) -> Text {
  var missed = List<Text>()
  for number, branch in parser.branches {
    if not results.collection.seen.has_branch(number) {
      missed.push("  line {branch.line} {missing(branch.way)}")
    }
  }

  tests = results.collection.cases[..]
  bytes = tests.sum(case => case.input.size)
  reached = parser.branches.size - missed.size
  var lines: List<Text> = ["seed: {results.seed}", "runs: {results.runs}"]
  if parser.fences is not none { lines.push("fences: on") }
  if results.cutoff is some(steps) { lines.push("steps: {steps}") }
  lines.push("tests: {tests.size}, with {bytes.with_noun("byte", "bytes")} in all")
  lines.push("branches: {reached} of {parser.branches.size}")
  lines.append(missed)
  lines.push("failures: {results.failures.size}")
  for case in results.failures {
    lines.push("  {failure_name(parser, case.failure)}: {describe_failure(parser, case.failure)}")
  }

  lines.join("\n") + "\n"
}

table missing(way: Way) -> Str {
  :falls_through => "falls through in no test"
  :jumps         => "jumps in no test"
  :passes        => "is checked in no test"
}

fn describe_failure(parser: Program, failure: Failure) -> Text {
  line = parser.source[failure.instruction]
  "{what_happened(parser, failure)} at line {line.number}: {line.text}"
}

fn what_happened(parser: Program, failure: Failure) -> Text {
  overrun = failure.overrun else return failure.fault.description
  block = block_of(parser, overrun)
  access = if failure.fault == :bad_load { "a load" } else { "a store" }
  width = machine.width_of(parser.code[failure.instruction].operation)
  "{access} was outside {block.name} (offset {overrun.offset}, width {width}, size {block.size})"
}

fn block_of(parser: Program, overrun: Overrun) -> Block {
  parser.fences?.blocks[overrun.block] else panic("only a parser with fences has overruns")
}
