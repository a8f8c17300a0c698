// Inputs that lie end to end in one list, of which the last is being edited. The list has room to
// spare after it, so an edit can move or search a fixed number of bytes, and needn't branch on how
// many there really are.
import masks

const word_size = 32
const short_tail = 4 * word_size
const spare_room = short_tail

pub type Drafts {
  bytes: List<u8> = [],
  pub readonly start: Size = 0,  // Where the last input starts.
  pub readonly size: Size = 0,   // How many bytes it has.
}

pub fn Drafts.new() -> Drafts { Drafts {} }

pub fn Drafts.clear(edit self) { (@start, @size) = (0, 0) }

// Adds a copy of this input, which is then the one that's edited.
pub inline fn Drafts.begin(edit self, input: [u8]) {
  @start += @size
  @size = input.size
  @make_room(input.size)
  @last().copy_from(input)
}

pub inline fn Drafts.last(self) -> edit [u8] { @bytes[@start..@start + @size] }

pub inline fn Drafts.all(self) -> [u8] { @bytes }

// Replaces `removed` bytes with `added` new ones. `write` puts those at the start of the bytes that
// it's given, and may spoil up to `spare_room` more.
pub inline fn Drafts.replace(
  edit self,
  at: Size,
  removed: Size,
  added: Size,
  write: fn(edit [u8]),
) {
  require at + removed <= @size

  tail = @size - at - removed
  @size = at + added + tail
  @make_room(@size + removed)
  edit rest = @bytes[@start + at..]
  var head = [u8(0); short_tail]
  head.copy_from(rest[removed..][..short_tail])
  if (tail > short_tail) & (added != removed) {
    rest.copy_items(removed + short_tail, added + short_tail, tail - short_tail)
  }

  write(edit rest)
  rest[added..][..short_tail].copy_from(head)
}

// Writes the first `width` bytes of a little-endian number.
pub inline fn Drafts.overwrite(edit self, at: Size, number: u32, width: Int) {
  require 1 <= width <= 4, at + width <= @size

  mask = u32.max_value() >> (32 - 8 * width)
  @bytes.store_le32(@start + at, (@bytes.load_le32(@start + at) & ~mask) | (number & mask))
}

pub inline fn Drafts.truncate(edit self, size: Size) { @size = min(@size, size) }

// Finds the first `width` bytes of a little-endian number. It looks from `first` on, and then from
// the beginning.
pub inline fn Drafts.find(self, number: u32, width: Int, first: Size) -> Size? {
  require 1 <= width <= 4, first <= @size

  places = @size - width + 1
  bytes = @bytes[@start..]
  mask = u32.max_value() >> (32 - 8 * width)
  var at = first, left = places + 2 * word_size
  while left > 0 {
    window = bytes[at..][..word_size + 3]
    var misses = [u8(0); word_size]
    for offset in 0..4 {
      (wanted, matters) = (u8.wrap(number >> (8 * offset)), u8.wrap(mask >> (8 * offset)))
      for k in 0..word_size { misses[k] |= (window[k + offset] ^ wanted) & matters }
    }

    found = at + (u64(masks.bitmask_x32(k => misses[k] == 0)) | (1 << 62)).trailing_zeros()
    if found < min(places, at + word_size) { return found }
    at = (at + word_size) * Int(at + word_size < places)
    left -= word_size
  }

  none
}

inline fn Drafts.make_room(edit self, size: Size) {
  needed = @start + size + spare_room
  if @bytes.size < needed { @bytes.grow_to(needed, 0) }
}
