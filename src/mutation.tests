import random
import ./comparisons { Recorder }
import ./plain_mutation

const words: List<List<u8>> = [['i', 'f'], []]

fn comparisons_of(pair: Pair?) -> Comparisons {
  var recorder = Recorder(1)
  if pair is some(values) { recorder.record(0, values) }
  recorder.finish()
}

// Returns everything that many tries of one mutation make.
fn results(
  mutation: Mutation,
  parent: [u8],
  donor: [u8] = [],
  pair: Pair? = none,
) -> Set<List<u8>> {
  compared = comparisons_of(pair)
  material = Material { parent, compared, strings: words, max_size: 16 }
  var draws = Draws(random.new(1)), made = Set<List<u8>>()
  for _ in 0..2000 {
    var input = Drafts()
    input.begin(parent)
    apply(mutation, edit input, material, () => donor, edit draws)
    made.add(input.last())
  }

  made
}

fn texts(mutation: Mutation, parent: Str, donor: Str = "") -> List<Text> {
  results(mutation, parent, donor).map(bytes => bytes.utf8_lossy()).sorted()
}

test "a flip changes one bit, and can reach them all" {
  flipped = results(:flip_bit, [0, 0])
  expect flipped.size == 16 and flipped.all(bytes => bytes.load_le16(0).count_ones() == 1)
}

test "pieces are deleted, repeated and spliced at every place" {
  expect texts(:delete, "abc") == ["", "a", "ab", "ac", "bc", "c"]
  expect texts(:repeat, "a") == ["a", "aa"]
  expect texts(:splice, "ab", "X") == ["Xab", "Xb", "aX", "aXb", "abX"]
  expect texts(:swap_tail, "a", "XY") == ["", "XY", "Y", "a", "aXY", "aY"]
}

test "a boundary is written in each width and byte order" {
  made = results(:boundary, [])
  expect made.has([0x80]) and made.has([0x80, 0]) and made.has([0, 0x80])
  expect made.has([0x7f, 0xff, 0xff, 0xff]) and made.has([0xff, 0xff, 0xff, 0x7f])
}

test "a compared number takes the place of the other side, in the same byte order" {
  made = results(:borrow_number, "ab-ba", pair: Pair { left: 0x6162, right: 0x5859 })
  expect ["XY-ba", "ab-YX", "XZ-ba", "XX-ba"].all(text => made.has(text.bytes))
}

test "a compared number is put anywhere if the other side isn't in the input" {
  made = results(:borrow_number, "-", pair: Pair { left: 'a', right: 'X' })
  expect ["X", "X-", "-X", "-a"].all(text => made.has(text.bytes))
}

test "the parser's strings are borrowed whole" {
  expect texts(:borrow_string, "-") == ["-", "-if", "if-"]
}

test "an input never grows beyond the limit" (
  parent: List<u8>,
  donor: List<u8>,
  pair: Pair?,
  max_size: u8,
  seed: u64,
) {
  var draws = Draws(random.new(seed)), child = Drafts()
  compared = comparisons_of(pair)
  for _ in 0..50 {
    mutate(
      edit child,
      Material { parent, compared, strings: words, max_size },
      () => donor,
      edit draws,
    )
    expect child.size <= max(Int(max_size), parent.size)
  }
}

type Stretch = Int where 1 <= it <= 40

test "it makes the same inputs as the plain version" (
  parent_part: List<u8>,
  donor_part: List<u8>,
  stretch: Stretch,
  pair: Pair?,
  max_size: u16,
  seed: u64,
) {
  (parent, donor) =
    (parent_part.first_items(20).repeat(stretch), donor_part.first_items(20).repeat(stretch))
  near = if parent.size >= 4 {
    Pair { left: parent.load_le32(parent.size - 4), right: 7 }
  } else {
    pair
  }

  for chosen in [pair, near] {
    var rng = random.new(seed), draws = Draws(rng), child = List<u8>(), drafts = Drafts()
    compared = comparisons_of(chosen)
    pairs: List<List<Pair>> = if chosen is some(values) { [[values]] } else { [] }
    plain = plain_mutation.Material { parent, donor, compared: pairs, strings: words, max_size }
    for _ in 0..50 {
      plain_mutation.mutate(edit child, plain, edit rng)
      mutate(
        edit drafts,
        Material { parent, compared, strings: words, max_size },
        () => donor,
        edit draws,
      )
      expect drafts.last() == child
    }
  }
}
