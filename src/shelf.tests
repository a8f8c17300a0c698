import ./assembler
import ./code
import ./runner { Runner }

test "it keeps each input's trace until it runs out of room" {
  parser = Frozen.of(assembler.assemble("check r1 < 100\naccept"))
  var runner = Runner(parser, code.translate(parser.value))
  traces = List.filled_by(100, size => runner.trace("x".repeat(size)))
  var shelf = Shelf(20 * traces[0].byte_size())
  for count in [0, 3, 3, 100] {
    shelf.fill(count, (first, end) => copy traces[first..end])
    for number in 0..min(count, 20) { expect shelf.get(number) == traces[number] }
    expect shelf.get(min(count, 20 + 16)) is none
  }
}
