import sim
import tasks
import ./fixtures { parser_for }

const fragile = """
  steps 20
    r2 = u8[r0]
    check r2 != '!'
    check r2 != '?'
    if r2 == 'a' goto first_loop
  second_loop:
    goto second_loop
  first_loop:
    goto first_loop
  """

fn saved(inputs: [Text]) -> List<Text> {
  parser = parser_for(fragile)
  var failures = Failures()
  for input in inputs {
    :failed(failure) = machine.run_fresh(parser, input) else panic("every input fails")
    failures.offer(parser, input, failure)
  }

  failures.cases.map(case => case.input.utf8_lossy())
}

test "each bug has one case, which is the first of the shortest" {
  expect saved(["!long", "?", "!a", "!b", "?long", ""]) == ["!a", "?", ""]
}

test "running out of steps is one bug, wherever it happens" { expect saved(["a", "b"]) == ["a"] }

test "a failure that a fresh machine doesn't repeat is never saved" {
  sim.allow_panics(1)
  parser = parser_for(fragile)
  expect tasks.isolated(() => {
    var failures = Failures()
    failures.offer(parser, "?", Failure { fault: :failed_check, instruction: 1 })
  }) fails tasks.StopReport { .. }
}
