import ./assembler
import ./runner { Runner }

// It has a branch for an a, and one for any other byte.
const counter = """
  next:
    if r1 == 0 goto done
    r1 = r1 - 1
    r2 = u8[r0 + r1]
    if r2 == 'a' goto next
    goto next
  done:
    accept
  """

fn kept(inputs: [Text]) -> List<Text> {
  parser = Frozen.of(assembler.assemble(counter))
  var runner = Runner(parser), collection = Collection(parser.branches.size)
  for input in inputs {
    expect runner.run(input) == :accepted
    collection.offer(input, runner.hits)
  }

  collection.cases.map(case => case.input.utf8_lossy())
}

test "an input is kept for a new branch" { expect kept(["a", "a", "b", "c", ""]) == ["a", "b"] }

test "an input is kept for a new range of hit counts, and not for a new count" {
  expect kept(["aaaa", "aaaaaaa", "aaaaaaaa", "aaa"]) == ["aaaa", "aaaaaaaa", "aaa"]
}
