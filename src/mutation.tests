// Returns everything that many tries of one mutation make.
fn results(mutation: Mutation, material: Material) -> Set<List<u8>> {
  var rng = random.new(1), made = Set<List<u8>>()
  for _ in 0..2000 {
    var input = copy material.parent
    apply(mutation, edit input, material, edit rng)
    made.add(input)
  }

  made
}

fn texts(mutation: Mutation, parent: Str, donor: Str = "") -> List<Text> {
  results(mutation, Material { parent, donor, max_size: 16 })
    .map(bytes => bytes.utf8_lossy())
    .sorted()
}

test "a flip changes one bit, and can reach them all" {
  flipped = results(:flip_bit, Material { parent: [0, 0], donor: [], max_size: 16 })
  expect flipped.size == 16 and flipped.all(bytes => bytes.load_le16(0).count_ones() == 1)
}

test "pieces are deleted, repeated and spliced at every place" {
  expect texts(:delete, "abc") == ["", "a", "ab", "ac", "bc", "c"]
  expect texts(:repeat, "a") == ["a", "aa"]
  expect texts(:splice, "ab", "X") == ["Xab", "Xb", "aX", "aXb", "abX"]
  expect texts(:swap_tail, "a", "XY") == ["", "XY", "Y", "a", "aXY", "aY"]
}

test "a boundary is written in each width and byte order" {
  made = results(:boundary, Material { parent: [], donor: [], max_size: 16 })
  expect made.has([0x80]) and made.has([0x80, 0]) and made.has([0, 0x80])
  expect made.has([0x7f, 0xff, 0xff, 0xff]) and made.has([0xff, 0xff, 0xff, 0x7f])
}

test "an input never grows beyond the limit" (
  parent: List<u8>,
  donor: List<u8>,
  max_size: u8,
  seed: u64,
) {
  var rng = random.new(seed), child = List<u8>()
  for _ in 0..50 {
    mutate(edit child, Material { parent, donor, max_size }, edit rng)
    expect child.size <= max(Int(max_size), parent.size)
  }
}
