import ./fixtures { runner_for }

test "it keeps each input's trace until it runs out of room" {
  var runner = runner_for("check r1 < 100\naccept")
  traces = List.filled_by(100, size => runner.trace("x".repeat(size)))
  var shelf = Shelf(20 * traces[0].byte_size())
  for count in [0, 3, 3, 100] {
    shelf.fill(count, (first, end) => copy traces[first..end])
    for number in 0..min(count, 20) { expect shelf.get(number) == traces[number] }
    expect shelf.get(min(count, 20 + 16)) is none
  }
}

test "a long list's latest inputs wait until there are a few, or it stops growing" {
  var runner = runner_for("accept"), shelf = Shelf(1 << 20)
  traced = runner.trace("")
  for (count, shelved) in [(600, 600), (602, 600), (603, 603), (604, 603), (604, 604)] {
    shelf.fill(count, (first, end) => List.filled(end - first, traced))
    expect shelf.traces.size == shelved
  }
}
