// The invented machine. It has sixteen 32-bit registers, the memory that the parser declares, and
// a stack of return addresses that the parser can't reach. The input is mapped read-only, with
// nothing after its last byte, so a parser that reads past the end fails at once.
import ./memory { Memory, Width }
import ./program { Comparison, Program }

pub const input_start = 0x8000_0000
pub const max_input_size = 1 << 30
pub const max_call_depth = 256

pub table Fault    | description: Str {
  failed_check     | "a check failed"
  bad_load         | "a load was outside the input and the memory"
  bad_store        | "a store was outside the memory"
  division_by_zero | "a number was divided by zero"
  calls_too_deep   | "calls were nested too deeply"
  bad_return       | "a return had no call"
  out_of_steps     | "the parser ran out of steps"
}

pub data Failure { fault: Fault, instruction: Size }

// Rejecting an input is the parser doing its job, so it isn't a failure.
pub type Outcome = accepted | rejected | failed(Failure)

pub type Machine { pub readonly program: Frozen<Program>, memory: Memory, returns: List<Size> }

pub fn Machine.new(parser: Frozen<Program>) -> Machine {
  Machine { program: parser, memory: Memory(parser.image), returns: [] }
}

// Runs the input on a machine that has never run anything.
pub fn run_fresh(parser: Frozen<Program>, input: [u8]) -> Outcome {
  claim terminates

  var machine = Machine(parser)
  machine.run(input, (_, _, _) => {})
}

// Runs the parser from its start. At each branch that it reaches, this calls `on_branch` with the
// branch's number and the two values that were compared.
pub inline fn Machine.run(edit self, input: [u8], on_branch: fn(Int, u32, u32)) -> Outcome {
  require input.size <= max_input_size

  @memory.reset()
  @returns.clear()
  var registers = [u32(0); program.register_count + 1]
  registers[0] = input_start
  registers[1] = u32(input.size)

  code = @program.code[..]
  var next: Size = 0
  for _ in 0..@program.max_steps {
    at = next
    instruction = code[at]
    next = at + 1
    left = registers[instruction.left.register] +% instruction.left.constant
    right = registers[instruction.right.register] +% instruction.right.constant
    address = left +% registers[instruction.index]
    to = instruction.result
    match instruction.operation {
      :set => registers[to] = left
      :add => registers[to] = left +% right
      :subtract => registers[to] = left -% right
      :multiply => registers[to] = left *% right
      :divide | :remainder if right == 0 => return failed(:division_by_zero, at)
      :divide => registers[to] = left / right
      :remainder => registers[to] = left % right
      :bit_and => registers[to] = left & right
      :bit_or => registers[to] = left | right
      :bit_xor => registers[to] = left ^ right
      :shift_left => registers[to] = if right < 32 { left <<% right } else { 0 }
      :shift_right => registers[to] = if right < 32 { left >> right } else { 0 }
      :load8 => registers[to] = load(@memory, input, address, 1) else return failed(:bad_load, at)
      :load16 => registers[to] = load(@memory, input, address, 2) else return failed(:bad_load, at)
      :load32 => registers[to] = load(@memory, input, address, 4) else return failed(:bad_load, at)
      :store8 => if not store(edit @memory, address, 1, right) { return failed(:bad_store, at) }
      :store16 => if not store(edit @memory, address, 2, right) { return failed(:bad_store, at) }
      :store32 => if not store(edit @memory, address, 4, right) { return failed(:bad_store, at) }
      :branch => if holds(instruction.comparison, left, right) {
        on_branch(Int(instruction.branch) + 1, left, right)
        next = instruction.target
      } else {
        on_branch(instruction.branch, left, right)
      }
      :check => {
        if not holds(instruction.comparison, left, right) { return failed(:failed_check, at) }
        on_branch(instruction.branch, left, right)
      }
      :jump => next = instruction.target
      :call => {
        if @returns.size == max_call_depth { return failed(:calls_too_deep, at) }
        @returns.push(next)
        next = instruction.target
      }
      :return_to_caller => next = @returns.pop() else return failed(:bad_return, at)
      :accept => return :accepted
      :reject => return :rejected
    }
  }

  failed(:out_of_steps, next)
}

fn failed(fault: Fault, instruction: Size) -> Outcome { :failed(Failure { fault, instruction }) }

inline fn holds(comparison: Comparison, left: u32, right: u32) -> Bool {
  order = Int(left >= right) + Int(left > right)
  (comparison >> order) & 1 == 1
}

inline fn load(ram: Memory, input: [u8], address: u32, width: Width) -> u32? {
  if address >= input_start {
    memory.load(input, Int(address) - input_start, width)
  } else {
    memory.load(ram.bytes, Int(address) - program.memory_start, width)
  }
}

inline fn store(edit ram: Memory, address: u32, width: Width, value: u32) -> Bool {
  ram.store(Int(address) - program.memory_start, width, value)
}
