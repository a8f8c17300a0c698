// Follows what a run has depended on so far, to tell which other inputs would have got as far in
// just the same way. They have to have the bytes that it has read, but needn't have its size. A
// parser mostly uses the size to find the end, and any end that it hasn't reached is as good.
import ./program { Comparison, Instruction }

// The inputs that begin with the same `bytes_read` bytes, and have a size in this range.
pub data Scope { bytes_read: u32, smallest: u32, largest: u32 }

// How much a register would grow if the input had one more byte.
pub type Slope = i8 where -1 <= it <= 1
pub type Slopes = [Slope; program.register_count + 1]

pub type Dependence { size: u32, pub readonly scope: Scope, pub readonly slopes: Slopes }

// `shared` is how many of its first bytes are the same as the traced input's.
pub inline fn Scope.has(self, shared: u32, size: u32) -> Bool {
  (@bytes_read <= shared) & (@smallest <= size) & (size <= @largest)
}

pub fn Dependence.new(size: u32) -> Dependence {
  var slopes: Slopes = [0; program.register_count + 1]
  slopes[1] = 1
  Dependence { size, scope: Scope { bytes_read: 0, smallest: 0, largest: u32.max_value() }, slopes }
}

pub inline fn Dependence.compute(edit self, instruction: Instruction) {
  (left, right) = (@slopes[instruction.left.register], @slopes[instruction.right.register])
  if left | right == 0 {
    @slopes[instruction.result] = 0
    return
  }

  slope = match instruction.operation {
    :set | :add => Slope.of(left + right)
    :subtract => Slope.of(left - right)
    else => none
  }

  if slope is some(known) { @slopes[instruction.result] = known } else { @fix_size() }
}

// `input_end` is where the loaded bytes end in the input, or 0 if they're in the memory.
pub inline fn Dependence.load(edit self, instruction: Instruction, input_end: u32) {
  if @address_slope(instruction) != 0 { @fix_size() }
  @scope.bytes_read = max(@scope.bytes_read, input_end)
  @slopes[instruction.result] = 0
}

pub inline fn Dependence.store(edit self, instruction: Instruction) {
  if @address_slope(instruction) != 0 or @slopes[instruction.right.register] != 0 { @fix_size() }
}

pub inline fn Dependence.is_fixed(self, instruction: Instruction) -> Bool {
  @slopes[instruction.left.register] | @slopes[instruction.right.register] == 0
}

pub inline fn Dependence.compare(edit self, instruction: Instruction, left: u32, right: u32) {
  left_slope = @slopes[instruction.left.register]
  right_slope = @slopes[instruction.right.register]
  if left_slope | right_slope == 0 { return }

  // As long as neither side wraps around, the answer depends only on their difference.
  @keep_within(left, left_slope, 0, u32.max_value())
  @keep_within(right, right_slope, 0, u32.max_value())
  slope = Slope.of(left_slope - right_slope) else {
    @fix_size()
    return
  }

  difference = Int(left) - right
  (low, high) = same_answers(instruction.comparison, difference)
  @keep_within(difference, slope, low, high)
}

spec fn answer_to(comparison: Comparison, difference: Int) -> Bool {
  match comparison {
    :equal => difference == 0
    :not_equal => difference != 0
    :less_or_equal => difference <= 0
    :greater_or_equal => difference >= 0
    :less => difference < 0
    :greater => difference > 0
  }
}

// Returns the run of differences around this one for which the comparison has the same answer.
pub inline fn same_answers(comparison: Comparison, difference: Int) -> (Int, Int) {
  claim every other in result.0..=result.1 {
    answer_to(comparison, other) == answer_to(comparison, difference)
  }

  far = 1 << 32
  match comparison {
    :less | :greater_or_equal => if difference < 0 { (-far, -1) } else { (0, far) }
    :greater | :less_or_equal => if difference > 0 { (1, far) } else { (-far, 0) }
    :equal | :not_equal if difference == 0 => (0, 0)
    :equal | :not_equal => if difference < 0 { (-far, -1) } else { (1, far) }
  }
}

inline fn Dependence.address_slope(self, instruction: Instruction) -> Int {
  Int(@slopes[instruction.left.register]) + @slopes[instruction.index]
}

// Narrows the scope to the sizes with which this value would be from `low` to `high`.
inline fn Dependence.keep_within(edit self, value: Int, slope: Slope, low: Int, high: Int) {
  if slope == 0 { return }
  (fewer, more) = if slope > 0 { (value - low, high - value) } else { (high - value, value - low) }
  @scope.smallest = u32(max(Int(@scope.smallest), @size - fewer))
  @scope.largest = u32(min(Int(@scope.largest), @size + more))
}

// Gives up on other sizes, when the size is used in a way that's too hard to follow.
inline fn Dependence.fix_size(edit self) {
  @scope = Scope { ..@scope, smallest: @size, largest: @size }
  @slopes = [0; program.register_count + 1]
}
