// Follows each byte that a run loads from its input, to learn which other values would have made no
// difference. Many bytes are never read, or only copied, or only compared with a few numbers.
import masks
import ./caching
import ./dependence
import ./program { Instruction, Register, register_count, zero_register }

const window_size = 64

// Only this many of an input's first bytes are followed.
const max_bytes = 1 << 16

// The values that each of an input's first bytes may have: from its `lows` to that plus its
// `spans`. Both lists are padded to whole windows.
pub type Leeway { lows: List<u8>, spans: List<u8>, size: Size }

spec fn Leeway.allows(self, at: Int, input: [u8]) -> Bool {
  input.get(at) is some(byte)
    and @lows.get(at) is some(low)
    and @spans.get(at) is some(span)
    and byte -% low <= span
}

// Returns how many of an input's first bytes are within the leeway. `padded` has the input, and
// then at least a window more.
pub inline fn Leeway.fitting_bytes(self, padded: [u8], size: Size) -> Size {
  claim result <= min(size, @size) and every at in 0..result { @allows(at, padded) }

  limit = min(size, @size)
  for at in 0..limit by window_size {
    (bytes, lows, spans) =
      (padded[at..][..window_size], @lows[at..][..window_size], @spans[at..][..window_size])
    misfits = masks.bitmask_x64(k => bytes[k] -% lows[k] > spans[k])
    if misfits != 0 { return min(limit, at + masks.first_set_bit(misfits)) }
  }

  limit
}

pub inline fn Leeway.prefetch(self) {
  caching.prefetch(@lows, 1)
  caching.prefetch(@spans, 1)
}

pub fn Leeway.byte_size(self) -> Size { 2 * @lows.size }

// The byte of the input that a register holds, with some number added. It's the byte's offset plus
// 1, or 0 if the register is the same for all inputs within the leeway.
pub type Source = u32

// How far a byte may go down and up from its value.
data Slack { value: u8, down: u8, up: u8 }

pub type Follower {
  slacks: List<Slack> = [],
  sources: [Source; register_count + 1] = [0; register_count + 1],
}

pub fn Follower.new() -> Follower { Follower {} }

pub fn Follower.begin(edit self, input: [u8]) {
  @slacks.clear()
  for value in input.first_items(max_bytes) {
    @slacks.push(Slack { value, down: value, up: 255 - value })
  }

  @sources = [0; register_count + 1]
}

pub inline fn Follower.compute(edit self, instruction: Instruction) {
  (left, right) = (@sources[instruction.left.register], @sources[instruction.right.register])
  var source: Source = 0
  if left | right != 0 {
    if instruction.operation is :set | :add | :subtract and left != 0 {
      source = left
      @pin(right)
    } else if instruction.operation == :add {
      source = right
    } else {
      @pin(left)
      @pin(right)
    }
  }

  @sources[instruction.result] = source
}

// It's given where the loaded bytes are in the input, if they're there.
pub inline fn Follower.load(edit self, instruction: Instruction, offset: Size?, width: Int) {
  @pin_address(instruction)
  @sources[instruction.result] = 0
  first = offset else return
  if width == 1 and first < @slacks.size {
    @sources[instruction.result] = u32(first + 1)
    return
  }

  for at in first..min(first + width, @slacks.size) { @pin(u32(at + 1)) }
}

// Returns the source of what was stored. It's the caller's job to pin that if it's ever loaded.
pub inline fn Follower.store(edit self, instruction: Instruction) -> Source {
  @pin_address(instruction)
  @sources[instruction.right.register]
}

// `is_fixed` says that neither side depends on the input's size.
pub inline fn Follower.compare(
  edit self,
  instruction: Instruction,
  left: u32,
  right: u32,
  is_fixed: Bool,
) {
  left_source = @sources[instruction.left.register]
  right_source = @sources[instruction.right.register]
  if left_source | right_source == 0 { return }
  if not is_fixed or (left_source != 0 and right_source != 0) {
    @pin(left_source)
    @pin(right_source)
    return
  }

  difference = Int(left) - right
  (low, high) = dependence.same_answers(instruction.comparison, difference)
  if left_source != 0 {
    @narrow(left_source, left, difference - low, high - difference)
  } else {
    @narrow(right_source, right, high - difference, difference - low)
  }
}

// Takes away all of a byte's leeway.
pub inline fn Follower.pin(edit self, source: Source) {
  if source == 0 { return }
  edit slack = @slacks[source - 1]
  (slack.down, slack.up) = (0, 0)
}

pub inline fn Follower.is_loose(self, source: Source) -> Bool {
  source != 0 and @slacks[source - 1].down | @slacks[source - 1].up != 0
}

// A register that holds a byte of the input. A run that starts partway has to add its own byte.
pub data Held { register: Register = zero_register, offset: u16 = 0, value: u8 = 0 }

// Returns the two registers that hold the latest bytes with leeway, and pins any others.
pub fn Follower.held(edit self) -> [Held; 2] {
  var latest: [Register; 2] = [zero_register; 2]
  for register in 0..register_count {
    if not @is_loose(@sources[register]) { continue }
    var other: Register = u8(register)
    for edit kept in latest {
      if @sources[other] > @sources[kept] { swap(edit other, edit kept) }
    }

    @pin(@sources[other])
  }

  [@held_in(latest[0]), @held_in(latest[1])]
}

fn Follower.held_in(self, register: Register) -> Held {
  offset = Int(@sources[register]) - 1
  if offset < 0 { return Held {} }
  Held { register, offset: u16(offset), value: @slacks[offset].value }
}

// Returns the leeway of the first so many bytes, or of as many as were followed.
pub fn Follower.finish(self, count: Size) -> Leeway {
  slacks = @slacks.first_items(count)
  blank = List.filled(slacks.size.round_up(window_size), u8(0))
  var leeway = Leeway { lows: blank, spans: blank, size: slacks.size }
  for at, slack in slacks {
    leeway.lows[at] = slack.value - slack.down
    leeway.spans[at] = slack.down + slack.up
  }

  leeway
}

inline fn Follower.pin_address(edit self, instruction: Instruction) {
  @pin(@sources[instruction.left.register])
  @pin(@sources[instruction.index])
}

// The register that holds the byte mustn't wrap around either.
inline fn Follower.narrow(edit self, source: Source, held_value: u32, down: Int, up: Int) {
  edit slack = @slacks[source - 1]
  slack.down = u8(min(Int(slack.down), min(down, Int(held_value))))
  slack.up = u8(min(Int(slack.up), min(up, Int(u32.max_value() - held_value))))
}
