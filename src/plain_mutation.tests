// The plain way to mutate an input. For the same random numbers, mutation.stet has to agree with
// it.
import random { Rng }
import ./comparisons { Pair }

// Values that parsers tend to mishandle.
const boundaries: [u32] = [
  0, 1, 0x7f, 0x80, 0xff, 0x100, 0x7fff, 0x8000, 0xffff, 0x1_0000, 0x7fff_ffff, 0x8000_0000,
  0xffff_ffff,
]

const max_nudge = 16

// What a new input is made from.
pub data Material {
  parent: [u8],
  donor: [u8],             // Another input, to splice pieces from.
  compared: [List<Pair>],  // What the parent's run compared.
  strings: [List<u8>],     // The parser's own strings.
  max_size: Size,          // Nothing is inserted beyond this, but a larger parent isn't cut.
}

type Mutation =
  | flip_bit
  | random_byte
  | nudge_byte
  | boundary
  | delete
  | fill
  | repeat
  | splice
  | swap_tail
  | borrow_number
  | borrow_string

// Borrowing a number has a great many choices, of which few help, so it gets more turns.
const deck: List<Mutation> = Mutation.all + [:borrow_number, :borrow_number, :borrow_number]

// Replaces `child` with the parent, changed by one, two or four mutations. The child is passed in
// so that its memory can be reused.
pub fn mutate(edit child: List<u8>, material: Material, edit rng: Rng) {
  child.clear()
  child.extend(material.parent)
  for _ in 0..1 << rng.below(3) {
    apply(deck[rng.below(deck.size)], edit child, material, edit rng)
  }
}

fn apply(mutation: Mutation, edit input: List<u8>, material: Material, edit rng: Rng) {
  max_size = material.max_size
  match mutation {
    :flip_bit | :random_byte | :nudge_byte | :delete if input.is_empty() => {}
    :flip_bit => input[rng.below(input.size)] ^= u8(1 << rng.below(8))
    :random_byte => input[rng.below(input.size)] = u8.wrap(rng.next())
    :nudge_byte => {
      edit byte = input[rng.below(input.size)]
      byte = u8.wrap(Int(byte) + rng.between(-max_nudge, max_nudge))
    }
    :boundary =>
      place_number(edit input, boundaries[rng.below(boundaries.size)], max_size, edit rng)
    :delete => {
      size = piece_size(input.size, edit rng)
      at = rng.below(input.size - size + 1)
      input.remove_range(at, at + size)
    }
    :fill => {
      run = [u8.wrap(rng.next()); 64]
      place(edit input, piece_of(run, edit rng), max_size, edit rng)
    }
    :repeat => place(edit input, piece_of(material.parent, edit rng), max_size, edit rng)
    :splice => place(edit input, piece_of(material.donor, edit rng), max_size, edit rng)
    :swap_tail => {
      input.truncate(rng.below(input.size + 1))
      tail = material.donor[rng.below(material.donor.size + 1)..]
      insert(edit input, input.size, tail, max_size)
    }
    :borrow_number => if not material.compared.is_empty() {
      pairs = material.compared[rng.below(material.compared.size)]
      pair = pairs[rng.below(pairs.size)]
      borrow_number(edit input, pair, max_size, edit rng)
    }
    :borrow_string => if not material.strings.is_empty() {
      place(edit input, material.strings[rng.below(material.strings.size)], max_size, edit rng)
    }
  }
}

// One side of a comparison has often come straight from the input. This looks for it there, and
// puts the other side in its place, which gets past a magic number or a checksum in one step.
fn borrow_number(edit input: List<u8>, pair: Pair, max_size: Size, edit rng: Rng) {
  (found, other) = if rng.below(2) == 0 { (pair.left, pair.right) } else { (pair.right, pair.left) }

  // To change the answer of a < or a >, it may have to be one off.
  wanted = match rng.below(4) {
    0 => other +% 1
    1 => other -% 1
    else => other
  }

  encoding = Encoding.choose(max(found, wanted), edit rng)
  width = encoding.width
  match find_from(input, rng.below(input.size + 1), encoding.bytes(found)[..width]) {
    some(at) => input[at..at + width].copy_from(encoding.bytes(wanted)[..width])
    none => place_number(edit input, wanted, max_size, edit rng)
  }
}

// Looks from `start` on, and then from the beginning.
fn find_from(input: [u8], start: Size, piece: [u8]) -> Size? {
  if input[start..].find_bytes(piece) is some(offset) {
    start + offset
  } else {
    input.find_bytes(piece)
  }
}

// Writes the number somewhere, in either byte order and in any width that holds it.
fn place_number(edit input: List<u8>, number: u32, max_size: Size, edit rng: Rng) {
  encoding = Encoding.choose(number, edit rng)
  place(edit input, encoding.bytes(number)[..encoding.width], max_size, edit rng)
}

// Inserts the piece somewhere, or writes it over what's there. The end is favored, because what's
// added there leaves the rest of the input valid.
fn place(edit input: List<u8>, piece: [u8], max_size: Size, edit rng: Rng) {
  choice = rng.below(8)
  if choice < 4 and piece.size <= input.size {
    at = rng.below(input.size - piece.size + 1)
    input[at..at + piece.size].copy_from(piece)
  } else {
    at = if choice == 7 { input.size } else { rng.below(input.size + 1) }
    insert(edit input, at, piece, max_size)
  }
}

// Inserts as much of the piece as there's room for.
fn insert(edit input: List<u8>, at: Size, piece: [u8], max_size: Size) {
  size = min(piece.size, max_size - input.size)
  if size <= 0 { return }
  moved = input.size - at
  input.grow_by(size, 0)
  input.copy_items(at, at + size, moved)
  input[at..at + size].copy_from(piece[..size])
}

fn piece_of(source: [u8], edit rng: Rng) -> [u8] {
  from source

  if source.is_empty() { return source }
  size = piece_size(source.size, edit rng)
  at = rng.below(source.size - size + 1)
  source[at..at + size]
}

// Returns a size from 1 to `limit`. Each power of two is an equally likely bound, so most are
// short.
fn piece_size(limit: Size, edit rng: Rng) -> Size {
  require limit >= 1

  1 + rng.below(min(limit, 2 << rng.below(u64(limit).bit_width())))
}

// Returns the sizes that a round's second turn tries.
pub fn picked_sizes(limit: Size, size: Size, compared: [List<Pair>], edit rng: Rng) -> List<Int> {
  var sizes: List<Int> = [limit]
  while sizes.size < 64 {
    sizes.push(rng.between(0, limit))
    if rng.below(2) == 1 or compared.is_empty() { continue }
    pairs = compared[rng.below(compared.size)]
    pair = pairs[rng.below(pairs.size)]
    (found, other) = if rng.below(2) == 0 {
      (pair.left, pair.right)
    } else {
      (pair.right, pair.left)
    }

    wanted = size - found + other + rng.between(-1, 1)
    if 0 <= wanted <= limit { sizes[sizes.size - 1] = wanted }
  }

  sizes
}

pub fn stretch(parent: [u8], size: Size, edit rng: Rng) -> List<u8> {
  kept = parent.first_items(size)
  at = if rng.below(2) == 0 { kept.size } else { rng.below(kept.size + 1) }
  var pattern: List<u8> = [u8.wrap(rng.next())]
  if at > 0 and rng.below(2) == 0 {
    pattern = kept[..at].last_items(1 + rng.below(min(at, 1 << rng.below(7))))
  }

  concat([kept[..at], List.filled_by(size - kept.size, k => pattern[k % pattern.size]), kept[at..]])
}

// A way that a format may store a number.
data Encoding { width: Int, is_big_endian: Bool } where 1 <= width <= 4

fn Encoding.choose(largest: u32, edit rng: Rng) -> Encoding {
  narrowest = if largest <= 0xff { 0 } else if largest <= 0xffff { 1 } else { 2 }

  // The narrowest width that fits is the likeliest.
  width = 1 << if rng.below(2) == 0 { narrowest } else { rng.between(narrowest, 2) }
  Encoding { width, is_big_endian: rng.below(2) == 0 }
}

// The number is in the first `width` bytes of the result.
fn Encoding.bytes(self, number: u32) -> [u8; 4] {
  if @is_big_endian { (number <<% (32 - 8 * @width)).be_bytes() } else { number.le_bytes() }
}
