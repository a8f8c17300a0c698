// Makes new inputs from old ones. Every choice comes from the draws that are passed in. A branch on
// one can't be predicted, so where it can, this code chooses by arithmetic. plain_mutation.tests
// does the same in the obvious way.
import ./comparisons { Comparisons, Pair }
import ./drafts { Drafts }
import ./draws { Draws }

// Values that parsers tend to mishandle.
const boundaries: [u32] = [
  0, 1, 0x7f, 0x80, 0xff, 0x100, 0x7fff, 0x8000, 0xffff, 0x1_0000, 0x7fff_ffff, 0x8000_0000,
  0xffff_ffff,
]

const max_nudge = 16
const max_fill = 64

// What a new input is made from.
pub data Material {
  parent: [u8],
  compared: read Comparisons,  // What the parent's run compared.
  strings: [List<u8>],         // The parser's own strings.
  max_size: Size,              // Nothing is inserted beyond this, but a larger parent isn't cut.
}

type Mutation =
  | flip_bit
  | random_byte
  | nudge_byte
  | boundary
  | delete
  | fill
  | repeat
  | splice
  | swap_tail
  | borrow_number
  | borrow_string

// Borrowing a number has a great many choices, of which few help, so it gets more turns.
const deck: List<Mutation> = Mutation.all + [:borrow_number, :borrow_number, :borrow_number]

// Adds a draft that's the parent, changed by one, two or four mutations. `donor` gives another
// input to splice pieces from. It's seldom needed, and is likely not to be in the cache.
pub inline fn mutate(
  edit drafts: Drafts,
  material: Material,
  donor: fn() -> [u8],
  edit draws: Draws,
) {
  drafts.begin(material.parent)
  for _ in 0..1 << draws.below(3) {
    apply(deck[draws.below(deck.size)], edit drafts, material, donor, edit draws)
  }
}

inline fn apply(
  mutation: Mutation,
  edit input: Drafts,
  material: Material,
  donor: fn() -> [u8],
  edit draws: Draws,
) {
  max_size = material.max_size
  match mutation {
    :flip_bit => if input.size > 0 {
      input.last()[draws.below(input.size)] ^= u8(1 << draws.below(8))
    }
    :random_byte => if input.size > 0 {
      input.last()[draws.below(input.size)] = u8.wrap(draws.next())
    }
    :nudge_byte => if input.size > 0 {
      edit byte = input.last()[draws.below(input.size)]
      byte = u8.wrap(Int(byte) + draws.below(2 * max_nudge + 1) - max_nudge)
    }
    :boundary =>
      place_number(edit input, boundaries[draws.below(boundaries.size)], max_size, edit draws)
    :delete => if input.size > 0 {
      size = piece_size(input.size, edit draws)
      input.replace(draws.below(input.size - size + 1), size, 0, (edit _) => {})
    }
    :fill => {
      byte = u8.wrap(draws.next())
      size = piece_of([byte; max_fill], edit draws).size
      place(edit input, size, max_size, edit draws, (edit room, _) => room[..max_fill].fill(byte))
    }
    :repeat => place_bytes(edit input, piece_of(material.parent, edit draws), max_size, edit draws)
    :splice => place_bytes(edit input, piece_of(donor(), edit draws), max_size, edit draws)
    :swap_tail => {
      input.truncate(draws.below(input.size + 1))
      other = donor()
      tail = other[draws.below(other.size + 1)..]
      size = fitting(tail.size, input.size, max_size)
      input.replace(input.size, 0, size, (edit room) => room[..size].copy_from(tail[..size]))
    }
    :borrow_number => if material.compared.choose(edit draws) is some(pair) {
      borrow_number(edit input, pair, max_size, edit draws)
    }
    :borrow_string => if not material.strings.is_empty() {
      string = material.strings[draws.below(material.strings.size)]
      place_bytes(edit input, string, max_size, edit draws)
    }
  }
}

// One side of a comparison has often come straight from the input. This looks for it there, and
// puts the other side in its place, which gets past a magic number or a checksum in one step.
inline fn borrow_number(edit input: Drafts, pair: Pair, max_size: Size, edit draws: Draws) {
  (sides, side) = ([pair.left, pair.right], draws.below(2))
  found = sides[side]

  // To change the answer of a < or a >, it may have to be one off.
  wanted = sides[1 - side] +% offsets[draws.below(4)]

  encoding = Encoding.choose(max(found, wanted), edit draws)
  width = encoding.width
  match input.find(encoding.encode(found), width, draws.below(input.size + 1)) {
    some(at) => input.overwrite(at, encoding.encode(wanted), width)
    none => place_number(edit input, wanted, max_size, edit draws)
  }
}

const offsets: [u32; 4] = [1, 0xffff_ffff, 0, 0]

// Writes the number somewhere, in either byte order and in any width that holds it.
inline fn place_number(edit input: Drafts, number: u32, max_size: Size, edit draws: Draws) {
  encoding = Encoding.choose(number, edit draws)
  place(
    edit input,
    encoding.width,
    max_size,
    edit draws,
    (edit room, _) => room.store_le32(0, encoding.encode(number)),
  )
}

inline fn place_bytes(edit input: Drafts, piece: [u8], max_size: Size, edit draws: Draws) {
  place(
    edit input,
    piece.size,
    max_size,
    edit draws,
    (edit room, size) => room[..size].copy_from(piece[..size]),
  )
}

// Inserts a piece somewhere, or writes it over what's there. The end is favored, because what's
// added there leaves the rest of the input valid. `write` is told how much of the piece fits.
inline fn place(
  edit input: Drafts,
  size: Size,
  max_size: Size,
  edit draws: Draws,
  write: fn(edit [u8], Size),
) {
  choice = draws.below(8)
  removed = size * Int((choice < 4) & (size <= input.size))
  drawn = draws.below_if(choice != 7, input.size - removed + 1)
  at = max(drawn, input.size * Int(choice == 7))
  added = max(removed, fitting(size, input.size, max_size))
  input.replace(at, removed, added, (edit room) => write(edit room, added))
}

// Returns how much of a piece there's room to insert.
inline fn fitting(piece_size: Size, input_size: Size, max_size: Size) -> Size {
  max(0, min(piece_size, max_size - input_size))
}

inline fn piece_of(source: [u8], edit draws: Draws) -> [u8] {
  from source

  if source.is_empty() { return source }
  size = piece_size(source.size, edit draws)
  at = draws.below(source.size - size + 1)
  source[at..at + size]
}

// Returns a size from 1 to `limit`. Each power of two is an equally likely bound, so most are
// short.
inline fn piece_size(limit: Size, edit draws: Draws) -> Size {
  require limit >= 1

  1 + draws.below(min(limit, 2 << draws.below(u64(limit).bit_width())))
}

// A way that a format may store a number.
data Encoding { width: Int, is_big_endian: Bool } where 1 <= width <= 4

inline fn Encoding.choose(largest: u32, edit draws: Draws) -> Encoding {
  narrowest = Int(largest > 0xff) + Int(largest > 0xffff)

  // The narrowest width that fits is the likeliest.
  may_be_wider = draws.below(2) == 1
  wider_by = draws.below_if(may_be_wider, 3 - narrowest) * Int(may_be_wider)
  Encoding { width: 1 << (narrowest + wider_by), is_big_endian: draws.below(2) == 0 }
}

// The bytes are the low `width` of the result, from the lowest up.
inline fn Encoding.encode(self, number: u32) -> u32 {
  [number, number.swap_bytes() >> (32 - 8 * @width)][Int(@is_big_endian)]
}
