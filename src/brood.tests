import ./assembler
import ./code

const letters = """
  next:
    if r2 == r1 goto done
    r3 = u8[r0 + r2]
    r2 = r2 + 1
    if r3 >= 'a' goto next
    reject
  done:
    accept
  """

test "each child is judged by its own run, in whatever order they were added" (spoiled: List<u8>) {
  parser = Frozen.of(assembler.assemble(letters))
  var runner = Runner(parser, code.translate(parser.value)), brood = Brood()
  parent = "x".repeat(100)
  traced = runner.trace(parent)
  var expected: u64 = 0
  for number, at in spoiled.first_items(max_children) {
    brood.add((edit drafts) => {
      drafts.begin(parent)
      if at < parent.size { drafts.last()[at] = '!' }
    })

    if at < parent.size { expected |= u64(1) << number }
  }

  expect brood.screen(edit runner, traced, (edit _, outcome, _) => outcome == :rejected) == expected
}

test "a brood is full sooner if its children are large" {
  var brood = Brood()
  (size, count) = each((10, max_children), (max_bytes / 2, 2))
  while not brood.is_full() {
    brood.add((edit drafts) => drafts.begin(List.filled(size, 0)))
  }

  expect brood.size == count
}
