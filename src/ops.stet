// Translates a parser into ops, which are what the engine runs. An instruction can do many things,
// and the machine has to ask which at every step. An op does one, so those questions are asked
// once.
import ./coverage { Fork }
import ./fences { BlockNumber }
import ./machine
import ./memory { Width }
import ./program { Comparison, Instruction, Operand, Program, Register, zero_register }

// Below, `a`, `b` and `c` stand for the registers that an op names, and `x` and `y` for its
// numbers.
pub type Kind =
  | add       // c = a + b + x
  | subtract  // c = (a + x) - (b + y), and so on for the rest of the arithmetic
  | multiply
  | divide
  | remainder
  | bit_and
  | bit_or
  | bit_xor
  | shift_left
  | shift_right
  | load8  // c = what's at a + b + x, counting from the start of the input
  | load16
  | load32
  | store8  // Puts c + y at a + b + x, counting from the start of the memory.
  | store16
  | store32
  | test     // Jumps if a is from x to x + y, wrapping around.
  | compare  // Jumps if a - b - c is at most `limit`, wrapping at 64 bits. Here c is just 0 or 1.
  | jump
  | call              // Jumps. Its return goes to op x, and gets back y of the fuel that it pays.
  | return_to_caller  // It can't know where it's going, so it pays as if for a jump to position 0.
  | accept
  | reject
  | fail_check

  // The rest stand for their first part, and also run the ops after it, unless one of them jumps.
  // Finding the code for an op costs as much as running it, and these are found once for several.
  | add_add
  | add_load8
  | add_store8
  | add_test
  | add_compare
  | add_jump
  | add_store32
  | add_add_jump
  | add_add_compare
  | add_compare_load8
  | add_compare_load8_test
  | load8_add
  | load8_test
  | load8_store8
  | load8_compare
  | load8_add_test
  | load8_test_test
  | load8_store8_add_compare
  | load8_store8_add_jump
  | load8_add_add_compare
  | store8_add
  | store8_add_jump
  | store8_add_compare
  | store8_add_add_jump
  | store32_add
  | store32_store32
  | load32_add_store32
  | test_test
  | test_test_test
  | test_test_test_test
  | test_add
  | test_load8
  | test_load8_test
  | test_compare
  | test_jump
  | test_store8_add_jump
  | test_test_store8_add
  | compare_load8
  | compare_load8_add
  | compare_load8_test
  | compare_load8_add_test
  | compare_load8_test_test
  | compare_load8_store8_add
  | compare_add
  | compare_test
  | compare_compare
  | compare_jump

pub inline fn Kind.width(self) -> Width {
  match self {
    :load8 | :store8 => 1
    :load16 | :store16 => 2
    else => 4
  }
}

pub const max_parts = 4

// Calls `run` with each of a kind's parts and its place among them, until one returns false.
pub inline fn each_part<E>(kind: Kind, run: fn(Kind, Size) -> Bool fails E) -> Bool {
  match kind {
    :add => run(:add, 0)
    :subtract => run(:subtract, 0)
    :multiply => run(:multiply, 0)
    :divide => run(:divide, 0)
    :remainder => run(:remainder, 0)
    :bit_and => run(:bit_and, 0)
    :bit_or => run(:bit_or, 0)
    :bit_xor => run(:bit_xor, 0)
    :shift_left => run(:shift_left, 0)
    :shift_right => run(:shift_right, 0)
    :load8 => run(:load8, 0)
    :load16 => run(:load16, 0)
    :load32 => run(:load32, 0)
    :store8 => run(:store8, 0)
    :store16 => run(:store16, 0)
    :store32 => run(:store32, 0)
    :test => run(:test, 0)
    :compare => run(:compare, 0)
    :jump => run(:jump, 0)
    :call => run(:call, 0)
    :return_to_caller => run(:return_to_caller, 0)
    :accept => run(:accept, 0)
    :reject => run(:reject, 0)
    :fail_check => run(:fail_check, 0)
    :add_add => run(:add, 0) and run(:add, 1)
    :add_load8 => run(:add, 0) and run(:load8, 1)
    :add_store8 => run(:add, 0) and run(:store8, 1)
    :add_test => run(:add, 0) and run(:test, 1)
    :add_compare => run(:add, 0) and run(:compare, 1)
    :add_jump => run(:add, 0) and run(:jump, 1)
    :add_store32 => run(:add, 0) and run(:store32, 1)
    :add_add_jump => run(:add, 0) and run(:add, 1) and run(:jump, 2)
    :add_add_compare => run(:add, 0) and run(:add, 1) and run(:compare, 2)
    :add_compare_load8 => run(:add, 0) and run(:compare, 1) and run(:load8, 2)
    :add_compare_load8_test =>
      run(:add, 0) and run(:compare, 1) and run(:load8, 2) and run(:test, 3)
    :load8_add => run(:load8, 0) and run(:add, 1)
    :load8_test => run(:load8, 0) and run(:test, 1)
    :load8_store8 => run(:load8, 0) and run(:store8, 1)
    :load8_compare => run(:load8, 0) and run(:compare, 1)
    :load8_add_test => run(:load8, 0) and run(:add, 1) and run(:test, 2)
    :load8_test_test => run(:load8, 0) and run(:test, 1) and run(:test, 2)
    :load8_store8_add_compare =>
      run(:load8, 0) and run(:store8, 1) and run(:add, 2) and run(:compare, 3)
    :load8_store8_add_jump => run(:load8, 0) and run(:store8, 1) and run(:add, 2) and run(:jump, 3)
    :load8_add_add_compare => run(:load8, 0) and run(:add, 1) and run(:add, 2) and run(:compare, 3)
    :store8_add => run(:store8, 0) and run(:add, 1)
    :store8_add_jump => run(:store8, 0) and run(:add, 1) and run(:jump, 2)
    :store8_add_compare => run(:store8, 0) and run(:add, 1) and run(:compare, 2)
    :store8_add_add_jump => run(:store8, 0) and run(:add, 1) and run(:add, 2) and run(:jump, 3)
    :store32_add => run(:store32, 0) and run(:add, 1)
    :store32_store32 => run(:store32, 0) and run(:store32, 1)
    :load32_add_store32 => run(:load32, 0) and run(:add, 1) and run(:store32, 2)
    :test_test => run(:test, 0) and run(:test, 1)
    :test_test_test => run(:test, 0) and run(:test, 1) and run(:test, 2)
    :test_test_test_test => run(:test, 0) and run(:test, 1) and run(:test, 2) and run(:test, 3)
    :test_add => run(:test, 0) and run(:add, 1)
    :test_load8 => run(:test, 0) and run(:load8, 1)
    :test_load8_test => run(:test, 0) and run(:load8, 1) and run(:test, 2)
    :test_compare => run(:test, 0) and run(:compare, 1)
    :test_jump => run(:test, 0) and run(:jump, 1)
    :test_store8_add_jump => run(:test, 0) and run(:store8, 1) and run(:add, 2) and run(:jump, 3)
    :test_test_store8_add => run(:test, 0) and run(:test, 1) and run(:store8, 2) and run(:add, 3)
    :compare_load8 => run(:compare, 0) and run(:load8, 1)
    :compare_load8_add => run(:compare, 0) and run(:load8, 1) and run(:add, 2)
    :compare_load8_test => run(:compare, 0) and run(:load8, 1) and run(:test, 2)
    :compare_load8_add_test =>
      run(:compare, 0) and run(:load8, 1) and run(:add, 2) and run(:test, 3)
    :compare_load8_test_test =>
      run(:compare, 0) and run(:load8, 1) and run(:test, 2) and run(:test, 3)
    :compare_load8_store8_add =>
      run(:compare, 0) and run(:load8, 1) and run(:store8, 2) and run(:add, 3)
    :compare_add => run(:compare, 0) and run(:add, 1)
    :compare_test => run(:compare, 0) and run(:test, 1)
    :compare_compare => run(:compare, 0) and run(:compare, 1)
    :compare_jump => run(:compare, 0) and run(:jump, 1)
  }
}

const kinds_by_parts = Map.of(Kind.all, kind => (parts_of(kind), kind))

fn parts_of(kind: Kind) -> List<Kind> {
  var parts = List<Kind>()
  _ = each_part(kind, (part, _) => {
    parts.push(part)
    true
  })

  parts
}

// Gives each op the kind that covers the most ops from it on. A jump to a later one still works.
pub fn combine(edit all: [Op]) {
  single = all.map(op => op.kind)
  for at, edit op in all {
    for count in 2..=min(max_parts, single.size - at) {
      if kinds_by_parts.get(single[at..at + count]) is some(kind) { op.kind = kind }
    }
  }
}

// The engine's loop reads one of these at each step, so it's kept to 32 bytes, and some fields mean
// different things for different kinds. `Kind` says what `x` and `y` are for each.
pub data Op {
  kind: Kind,
  a: Register = zero_register,
  b: Register = zero_register,
  c: Register = zero_register,
  x: u32 = 0,
  y: u32 = 0,
  target: u32 = 0,       // The op that a jump goes to, or a load's or a store's block.
  cost: i32 = 0,         // What a jump takes from the engine's fuel.
  fork: Fork = Fork(0),  // It counts the first branch if it falls through, or else the second.
}

// For a `compare`.
pub inline fn Op.limit(self) -> u64 { u64(@x) | (u64(@y) << 32) }

// A load or a store never jumps, so its `target` is free, and a field of its own for the block
// would make every op larger.
pub inline fn Op.named_block(self) -> BlockNumber? { BlockNumber.of(@target) }

// A check that fails counts the branch after its own, like any op that jumps, so the map has a
// spare one at its end. Nobody reads the counts of a run that failed.
pub fn map_size(parser: Program) -> Size { parser.branches.size + 1 }

// A jump's target and its cost, and a call's return, are left for code.stet to fill in.
pub fn op_for(instruction: Instruction) -> Op {
  Instruction { left, right, index, block, result, branch, comparison, .. } = instruction
  arithmetic = Op {
    kind: :add,
    a: left.register,
    b: right.register,
    c: result,
    x: left.constant,
    y: right.constant,
  }

  load = Op { ..arithmetic, b: index, x: left.constant -% machine.input_start, target: block }
  store = Op { ..load, c: right.register, x: left.constant -% program.memory_start }
  match instruction.operation {
    :set => sum(result, left, Operand {})
    :add => sum(result, left, right)
    :subtract if is_number(right) => sum(result, left, Operand { constant: 0 -% right.constant })
    :subtract => Op { ..arithmetic, kind: :subtract }
    :multiply => Op { ..arithmetic, kind: :multiply }
    :divide => Op { ..arithmetic, kind: :divide }
    :remainder => Op { ..arithmetic, kind: :remainder }
    :bit_and => Op { ..arithmetic, kind: :bit_and }
    :bit_or => Op { ..arithmetic, kind: :bit_or }
    :bit_xor => Op { ..arithmetic, kind: :bit_xor }
    :shift_left => Op { ..arithmetic, kind: :shift_left }
    :shift_right => Op { ..arithmetic, kind: :shift_right }
    :load8 => Op { ..load, kind: :load8 }
    :load16 => Op { ..load, kind: :load16 }
    :load32 => Op { ..load, kind: :load32 }
    :store8 => Op { ..store, kind: :store8 }
    :store16 => Op { ..store, kind: :store16 }
    :store32 => Op { ..store, kind: :store32 }
    :branch => Op { ..condition(left, comparison, right), fork: Fork(branch) }
    :check => Op { ..condition(left, opposite(comparison), right), fork: Fork(branch) }
    :jump => Op { kind: :jump }
    :call => Op { kind: :call }
    :return_to_caller => Op { kind: :return_to_caller }
    :accept => Op { kind: :accept }
    :reject => Op { kind: :reject }
  }
}

// The assembler makes each operand either a register or a number, and never both.
fn is_number(operand: Operand) -> Bool { operand.register == zero_register }

fn sum(result: Register, left: Operand, right: Operand) -> Op {
  Op {
    kind: :add,
    c: result,
    a: left.register,
    b: right.register,
    x: left.constant +% right.constant,
  }
}

fn condition(left: Operand, comparison: Comparison, right: Operand) -> Op {
  if is_number(right) { return range_test(left, comparison, right.constant) }
  if is_number(left) {
    return range_test(right, mirrored(comparison), left.constant)
  }

  (a, b) = (left.register, right.register)
  match comparison {
    :less => difference_test(b, a, 1, u32.max_value())
    :greater => difference_test(a, b, 1, u32.max_value())
    :greater_or_equal => difference_test(a, b, 0, u32.max_value())
    :less_or_equal => difference_test(b, a, 0, u32.max_value())
    :equal => difference_test(a, b, 0, 0)
    :not_equal => difference_test(a, b, 1, u64.max_value() - 1)
  }
}

// Tests whether a - b is from `least` to `least + limit`. One that's negative wraps to a huge
// number.
fn difference_test(a: Register, b: Register, least: Register, limit: u64) -> Op {
  Op { kind: :compare, a, b, c: least, x: u32.wrap(limit), y: u32(limit >> 32) }
}

// Returns the comparison that holds just when this one doesn't.
table opposite(comparison: Comparison) -> Comparison {
  :equal            => :not_equal
  :not_equal        => :equal
  :less_or_equal    => :greater
  :greater_or_equal => :less
  :less             => :greater_or_equal
  :greater          => :less_or_equal
}

// Returns the comparison that says the same with its sides swapped.
table mirrored(comparison: Comparison) -> Comparison {
  :equal            => :equal
  :not_equal        => :not_equal
  :less_or_equal    => :greater_or_equal
  :greater_or_equal => :less_or_equal
  :less             => :greater
  :greater          => :less
}

// Every comparison with a number holds for one run of values, if that may wrap around.
fn range_test(operand: Operand, comparison: Comparison, number: u32) -> Op {
  (below, above) = (Int(number), Int(u32.max_value() - number))
  (first, count): (u32, Int) = match comparison {
    :equal => (number, 1)
    :not_equal => (number +% 1, above + below)
    :less_or_equal => (0, below + 1)
    :greater_or_equal => (number, 1 + above)
    :less => (0, below)
    :greater => (number +% 1, above)
  }

  // It never holds, and nor does this test of the register that's always 0.
  if count == 0 { return Op { kind: :test, x: 1 } }

  Op { kind: :test, a: operand.register, x: first -% operand.constant, y: u32(count - 1) }
}
