// The invented machine. It has sixteen 32-bit registers, the memory that the parser declares, and
// a stack of return addresses that the parser can't reach. The input is mapped read-only, with
// nothing after its last byte, so a parser that reads past the end fails at once.
import ./fences { Overrun }
import ./memory { Memory, Width }
import ./program { Comparison, Instruction, Operand, Operation, Program }

pub const input_start = 0x8000_0000
pub const max_input_size = 1 << 30
pub const max_call_depth = 256

pub table Fault    | description: Str {
  failed_check     | "a check failed"
  bad_load         | "a load was outside the input and the memory"
  bad_store        | "a store was outside the memory"
  division_by_zero | "a number was divided by zero"
  calls_too_deep   | "calls were nested too deeply"
  bad_return       | "a return had no call"
  out_of_steps     | "the parser ran out of steps"
}

// With fences, a bad load or store may be an overrun.
pub data Failure { fault: Fault, instruction: Size, overrun: Overrun? = none }

// Rejecting an input is the parser doing its job, so it isn't a failure.
pub type Outcome = accepted | rejected | failed(Failure)

pub type Registers = [u32; program.register_count + 1]

// Whether the registers are as README.md says that they are at the start.
pub spec fn are_fresh(registers: Registers, input: [u8]) -> Bool {
  every k, value in registers {
    value == if k == 0 { input_start } else if k == 1 { input.size } else { 0 }
  }
}

// The machine, between two steps.
pub data State { next: Size, steps: Size, registers: read Registers, returns: [Size], memory: [u8] }

// Watches a run. Each of these is called after an instruction of its kind, unless that fails. The
// addresses are those without fences.
pub trait Observer {
  on_compute(edit self, instruction: Instruction)
  on_load(edit self, instruction: Instruction, address: u32, width: Width)
  on_store(edit self, instruction: Instruction, at: Size, width: Width)

  // It's given the branch that an `if` or a `check` took, and the two values that were compared.
  on_branch(edit self, instruction: Instruction, branch: Size, left: u32, right: u32)

  // It's for a `goto`, a call, a return and an `if` that jumps.
  on_jump(edit self, state: State)
}

// It keeps the branches that a run takes, or if they aren't wanted, does nothing.
pub data Path { branches: List<(Size, u32, u32)>? }

pub Path is Observer {
  fn on_compute(edit self, _instruction: Instruction) {}
  fn on_load(edit self, _instruction: Instruction, _address: u32, _width: Width) {}
  fn on_store(edit self, _instruction: Instruction, _at: Size, _width: Width) {}
  fn on_jump(edit self, _state: State) {}

  fn on_branch(edit self, _instruction: Instruction, branch: Size, left: u32, right: u32) {
    if edit @branches is some(taken) { taken.push((branch, left, right)) }
  }
}

pub type Machine { pub readonly program: Frozen<Program>, memory: Memory, returns: List<Size> }
  claim @memory.image == @program.image

pub fn Machine.new(parser: Frozen<Program>) -> Machine {
  Machine { program: parser, memory: Memory(parser.image), returns: [] }
}

// Runs the input on a machine that has never run anything.
pub fn run_fresh(parser: Frozen<Program>, input: [u8]) -> Outcome {
  require input.size <= max_input_size
  claim terminates
  claim never panics
  claim if result is :failed(failure) and failure.overrun is some(overrun) {
    is_overrun(parser.value, failure, overrun)
  }

  var machine = Machine(parser), unwatched = Path { branches: none }
  machine.run(input, edit unwatched)
}

// Whether it's at a load or a store, which does overrun that block if it has that offset.
spec fn is_overrun(parser: Program, failure: Failure, overrun: Overrun) -> Bool {
  fences = parser.fences else return false
  instruction = parser.code.get(failure.instruction) else return false
  block = fences.blocks.get(overrun.block) else return false
  (address, width) = (u32.wrap(block.address + overrun.offset), width_of(instruction.operation))
  fences.is_overrun(overrun.block, instruction.named_block(), address, width)
    and match failure.fault {
      :bad_load => instruction.operation is :load8 | :load16 | :load32
      :bad_store => instruction.operation is :store8 | :store16 | :store32
      else => false
    }
}

// Returns the size of the pages that the latest run wrote to.
pub fn Machine.dirty_size(self) -> Size { @memory.dirty_pages.size * memory.page_size }

pub fn Machine.reset(edit self) {
  // Whatever it has run, it's then just like a new one.
  claim self == Machine(old @program)

  @memory.reset()
  @returns.clear()
}

// Runs the parser from its start.
pub inline fn Machine.run(edit self, input: [u8], edit observer: any Observer) -> Outcome {
  require input.size <= max_input_size
  claim @program == old @program

  if @program.fences is none {
    @run_steps(input, edit observer, is_fenced: false)
  } else {
    @run_fenced(input, edit observer)
  }
}

// It has its own copy of the loop, so that a run without fences pays nothing for them.
fn Machine.run_fenced(edit self, input: [u8], edit observer: any Observer) -> Outcome {
  require input.size <= max_input_size
  claim @program == old @program

  @run_steps(input, edit observer, is_fenced: true)
}

inline fn Machine.run_steps(
  edit self,
  input: [u8],
  edit observer: any Observer,
  is_fenced: Bool,
) -> Outcome {
  require input.size <= max_input_size
  claim @program == old @program

  @reset()
  var registers = [u32(0); program.register_count + 1]
  registers[0] = input_start
  registers[1] = u32(input.size)

  code = @program.code[..]
  var next: Size = 0
  for step in 0..@program.max_steps {
    invariant next < code.size and every after_call in @returns { after_call < code.size }

    at = next
    instruction = code[at]
    next = at + 1
    left = value_of(instruction.left, registers)
    operation = instruction.operation
    match operation {
      :load8 | :load16 | :load32 => {
        var address = left +% registers[instruction.index]
        if is_fenced {
          address = unfenced(@program.value, instruction, address) catch overrun {
            return failed(:bad_load, at, overrun)
          }
        }

        width = width_of(operation)
        registers[instruction.result] =
          load(@memory, input, address, width) else return failed(:bad_load, at)
        observer.on_load(instruction, address, width)
        continue
      }
      :store8 | :store16 | :store32 => {
        var address = left +% registers[instruction.index]
        if is_fenced {
          address = unfenced(@program.value, instruction, address) catch overrun {
            return failed(:bad_store, at, overrun)
          }
        }

        offset = Int(address) - program.memory_start
        width = width_of(operation)
        right = value_of(instruction.right, registers)
        if not @memory.store(offset, width, right) { return failed(:bad_store, at) }
        observer.on_store(instruction, offset, width)
        continue
      }
      :branch | :check => {
        right = value_of(instruction.right, registers)
        is_true = holds(instruction.comparison, left, right)
        if operation == :check and not is_true { return failed(:failed_check, at) }
        jumps = operation == :branch and is_true
        observer.on_branch(instruction, Int(instruction.branch) + Int(jumps), left, right)
        if not jumps { continue }
        next = instruction.target
      }
      :jump => next = instruction.target
      :call => {
        if @returns.size == max_call_depth { return failed(:calls_too_deep, at) }
        @returns.push(next)
        next = instruction.target
      }
      :return_to_caller => next = @returns.pop() else return failed(:bad_return, at)
      :accept => return :accepted
      :reject => return :rejected
      else => {
        right = value_of(instruction.right, registers)
        registers[instruction.result] =
          compute(operation, left, right) else return failed(:division_by_zero, at)
        observer.on_compute(instruction)
        continue
      }
    }

    observer.on_jump(State {
      next,
      steps: step + 1,
      registers,
      returns: @returns,
      memory: @memory.bytes,
    })
  }

  failed(:out_of_steps, next)
}

fn failed(fault: Fault, instruction: Size, overrun: Overrun? = none) -> Outcome {
  :failed(Failure { fault, instruction, overrun })
}

inline fn value_of(operand: Operand, registers: Registers) -> u32 {
  registers[operand.register] +% operand.constant
}

// Returns the address that a load or a store has without fences, or fails if it's an overrun.
inline fn unfenced(parser: Program, instruction: Instruction, address: u32) -> u32 {
  fences = parser.fences else return address
  fences.unfenced(instruction.named_block(), address, width_of(instruction.operation))
}

// Returns none for a division by zero.
inline fn compute(operation: Operation, left: u32, right: u32) -> u32? {
  match operation {
    :add => left +% right
    :subtract => left -% right
    :multiply => left *% right
    :divide | :remainder if right == 0 => none
    :divide => left / right
    :remainder => left % right
    :bit_and => left & right
    :bit_or => left | right
    :bit_xor => left ^ right
    :shift_left => if right < 32 { left <<% right } else { 0 }
    :shift_right => if right < 32 { left >> right } else { 0 }
    else => left
  }
}

pub table width_of(operation: Operation) -> Width {
  :load8 or :store8   => 1
  :load16 or :store16 => 2
  else                => 4
}

// Looking the answer up saves a branch on which comparison it is.
inline fn holds(comparison: Comparison, left: u32, right: u32) -> Bool {
  comparison.answers[Int(left >= right) + Int(left > right)]
}

inline fn load(ram: Memory, input: [u8], address: u32, width: Width) -> u32? {
  if address >= input_start {
    memory.load(input, Int(address) - input_start, width)
  } else {
    memory.load(ram.bytes, Int(address) - program.memory_start, width)
  }
}
