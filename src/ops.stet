// Translates a parser into ops, which are what the engine runs. An instruction can do many things,
// and the machine has to ask which at every step. An op does one, so those questions are asked
// once.
import ./coverage { Fork }
import ./machine
import ./program { Comparison, Instruction, Operand, Program, Register, zero_register }

const less: Comparison = 0b001
const equal: Comparison = 0b010
const greater: Comparison = 0b100

// Below, `a`, `b` and `c` stand for the registers that an op names, and `x` and `y` for its
// numbers.
pub type Kind =
  | add_number  // c = a + x
  | add         // c = a + b
  | subtract    // c = (a + x) - (b + y), and so on for the rest of the arithmetic
  | multiply
  | divide
  | remainder
  | bit_and
  | bit_or
  | bit_xor
  | shift_left
  | shift_right
  | load8  // c = what's at a + b + x, counting from the start of the input
  | load16
  | load32
  | store8  // Puts c + y at a + b + x, counting from the start of the memory.
  | store16
  | store32
  | if_within  // Jumps if a is from x to x + y, wrapping around.
  | if_less    // Jumps if a < b, and so on.
  | if_at_least
  | if_equal
  | if_unequal
  | jump
  | call
  | return_to_caller
  | accept
  | reject
  | fail_check

pub data Op {
  kind: Kind,
  a: Register = zero_register,
  b: Register = zero_register,
  c: Register = zero_register,
  x: u32 = 0,
  y: u32 = 0,
  target: u32 = 0,
  cost: i32 = 0,         // What a jump takes from the engine's fuel.
  fork: Fork = Fork(0),  // It counts the first branch if it falls through, or else the second.
}

// A check that fails counts the branch after its own, like any op that jumps, so the map has a
// spare one at its end. Nobody reads the counts of a run that failed.
pub fn map_size(parser: Program) -> Size { parser.branches.size + 1 }

// Its target and its cost are left for code.stet to fill in.
pub fn op_for(instruction: Instruction) -> Op {
  Instruction { left, right, index, result, branch, comparison, .. } = instruction
  arithmetic = Op {
    kind: :add,
    a: left.register,
    b: right.register,
    c: result,
    x: left.constant,
    y: right.constant,
  }

  load = Op { ..arithmetic, b: index, x: left.constant -% machine.input_start }
  store = Op { ..arithmetic, b: index, c: right.register, x: left.constant -% program.memory_start }
  match instruction.operation {
    :set => sum(result, left, Operand {})
    :add => sum(result, left, right)
    :subtract if is_number(right) => sum(result, left, Operand { constant: 0 -% right.constant })
    :subtract => Op { ..arithmetic, kind: :subtract }
    :multiply => Op { ..arithmetic, kind: :multiply }
    :divide => Op { ..arithmetic, kind: :divide }
    :remainder => Op { ..arithmetic, kind: :remainder }
    :bit_and => Op { ..arithmetic, kind: :bit_and }
    :bit_or => Op { ..arithmetic, kind: :bit_or }
    :bit_xor => Op { ..arithmetic, kind: :bit_xor }
    :shift_left => Op { ..arithmetic, kind: :shift_left }
    :shift_right => Op { ..arithmetic, kind: :shift_right }
    :load8 => Op { ..load, kind: :load8 }
    :load16 => Op { ..load, kind: :load16 }
    :load32 => Op { ..load, kind: :load32 }
    :store8 => Op { ..store, kind: :store8 }
    :store16 => Op { ..store, kind: :store16 }
    :store32 => Op { ..store, kind: :store32 }
    :branch => Op { ..condition(left, comparison, right), fork: Fork(branch) }
    :check => Op { ..condition(left, comparison ^ 0b111, right), fork: Fork(branch) }
    :jump => Op { kind: :jump }
    :call => Op { kind: :call }
    :return_to_caller => Op { kind: :return_to_caller }
    :accept => Op { kind: :accept }
    :reject => Op { kind: :reject }
  }
}

// The assembler makes each operand either a register or a number, and never both.
fn is_number(operand: Operand) -> Bool { operand.register == zero_register }

fn sum(result: Register, left: Operand, right: Operand) -> Op {
  x = left.constant +% right.constant
  if is_number(right) {
    return Op { kind: :add_number, c: result, a: left.register, x }
  }

  if is_number(left) {
    return Op { kind: :add_number, c: result, a: right.register, x }
  }

  Op { kind: :add, c: result, a: left.register, b: right.register }
}

fn condition(left: Operand, comparison: Comparison, right: Operand) -> Op {
  if is_number(right) { return range_test(left, comparison, right.constant) }
  if is_number(left) {
    return range_test(right, mirrored(comparison), left.constant)
  }

  (a, b) = (left.register, right.register)
  match comparison {
    0b001 => Op { kind: :if_less, a, b }
    0b100 => Op { kind: :if_less, a: b, b: a }
    0b110 => Op { kind: :if_at_least, a, b }
    0b011 => Op { kind: :if_at_least, a: b, b: a }
    0b010 => Op { kind: :if_equal, a, b }
    else => Op { kind: :if_unequal, a, b }
  }
}

fn mirrored(comparison: Comparison) -> Comparison {
  ((comparison & less) << 2) | (comparison & equal) | ((comparison & greater) >> 2)
}

// Every comparison with a number holds for one run of values, if that may wrap around.
fn range_test(operand: Operand, comparison: Comparison, number: u32) -> Op {
  var count = 0
  if comparison & less != 0 { count += number }
  if comparison & equal != 0 { count += 1 }
  if comparison & greater != 0 { count += u32.max_value() - number }

  // It never holds, like 0 != 0.
  if count == 0 { return Op { kind: :if_unequal } }

  first = if comparison == less | equal or comparison == less {
    0
  } else if comparison & equal != 0 {
    number
  } else {
    number +% 1
  }

  Op { kind: :if_within, a: operand.register, x: first -% operand.constant, y: u32(count - 1) }
}
