type Length = Int where 0 <= it <= 400

test "a replacement changes only its own bytes" (
  size: Length,
  a: Length,
  b: Length,
  added: Length,
) {
  input = List.filled_by(size, k => u8(k % 251))
  (at, end) = (min(min(a, b), size), min(max(a, b), size))
  var drafts = Drafts()
  drafts.begin("earlier")
  drafts.begin(input)
  drafts.replace(at, end - at, added, (edit room) => room[..added + spare_room].fill(255))
  expect drafts.last() == concat([input[..at], List.filled(added, u8(255)), input[end..]])
  expect drafts.all().starts_with("earlier")
}

test "a search goes on to the end, and then from the beginning" (
  size: Length,
  first: Length,
  marks: List<Length>,
) {
  var input = List.filled(size, u8(0)), drafts = Drafts()
  for at in marks {
    if at < size { input[at] = 1 }
  }

  drafts.begin(input + [1, 0, 0, 0])
  drafts.truncate(size)
  start = min(first, size)
  for width in [1, 2, 4] {
    piece = u32(1).le_bytes()[..width]
    expect drafts.find(1, width, start)
      == (input[start..].find_bytes(piece).map(offset => start + offset)
        else input.find_bytes(piece))
  }
}
