// A parser, in the form that the machine runs.
import ./fences { BlockNumber, Fences, max_blocks }

pub const register_count = 16

// The source can't name this register, so it's always 0.
pub const zero_register = register_count

// Nothing is mapped below the memory, so a load through a null pointer fails.
pub const memory_start = 0x1000
pub const max_memory_size = 1 << 24

pub type Register = u8 where it <= zero_register

// Its value is the register's plus the constant, so the machine never has to ask which it was
// given.
pub data Operand { register: Register = zero_register, constant: u32 = 0 }

pub type Operation =
  | set
  | add
  | subtract
  | multiply
  | divide
  | remainder
  | bit_and
  | bit_or
  | bit_xor
  | shift_left
  | shift_right
  | load8
  | load16
  | load32
  | store8
  | store16
  | store32
  | branch
  | check
  | jump
  | call
  | return_to_caller
  | accept
  | reject

// Its answers are for a left side that's less than the right, equal to it and greater. Where one
// symbol begins with another, the longer comes first, as the assembler needs.
pub table Comparison | symbol: Str | answers: [Bool; 3] {
  equal              | "=="        | [false, true, false]
  not_equal          | "!="        | [true, false, true]
  less_or_equal      | "<="        | [true, true, false]
  greater_or_equal   | ">="        | [false, true, true]
  less               | "<"         | [true, false, false]
  greater            | ">"         | [false, false, true]
}

// This stands for none, since an optional would make instructions larger, and so runs slower.
pub const no_block: u16 = max_blocks

pub data Instruction {
  operation: Operation,
  result: Register = 0,
  index: Register = zero_register,  // A load's or a store's address is `left` plus this.
  block: u16 = no_block,            // The one that the address names, if there are fences.
  comparison: Comparison = :equal,
  left: Operand = Operand {},
  right: Operand = Operand {},
  target: u32 = 0,  // The instruction to go to.
  branch: u32 = 0,  // The first of its branches in `Program.branches`.
}

pub inline fn Instruction.named_block(self) -> BlockNumber? { BlockNumber.of(@block) }

// An `if` has two branches, in this order, and a `check` has one.
pub type Way = falls_through | jumps | passes
pub data Branch { line: Int, way: Way }

pub data SourceLine { number: Int, text: Text }

pub type Program {
  pub readonly code: List<Instruction>,
  pub readonly source: List<SourceLine>,  // It has an item for each instruction.
  pub readonly branches: List<Branch>,
  pub readonly image: Frozen<List<u8>>,  // What the memory holds at the start of a run.
  // Those in its data, which it may compare a byte at a time.
  pub readonly strings: List<List<u8>>,
  pub readonly max_steps: u32,
  pub readonly fences: Fences?,
}
  claim is_closed(@code, @branches.size) and @source.size == @code.size
  claim every instruction in @code { instruction.names_only_blocks_of(@fences) }

// Returns how many steps a run may take. A cutoff lowers the parser's own limit, and never raises
// it.
pub inline fn Program.step_limit(self, cutoff: u32?) -> u32 {
  min(@max_steps, cutoff else @max_steps)
}

// Whether no run can leave the code, or take a branch that isn't one of the first so many.
pub spec fn is_closed(code: [Instruction], branch_count: Int) -> Bool {
  code.last() is some(last)
    and last.operation is :jump | :return_to_caller | :accept | :reject
    and every instruction in code {
      instruction.target < code.size and instruction.has_branches_below(branch_count)
    }
}

pub spec fn Instruction.has_branches_below(self, count: Int) -> Bool {
  (@operation != :branch or @branch + 1 < count) and (@operation != :check or @branch < count)
}

pub spec fn Instruction.names_only_blocks_of(self, declared: Fences?) -> Bool {
  if @named_block() is some(number) { number < block_count(declared) }
}

pub spec fn block_count(declared: Fences?) -> Int { declared?.blocks.size else 0 }

pub fn Program.new(
  take code: List<Instruction>,
  take source: List<SourceLine>,
  take branches: List<Branch>,
  take image: List<u8>,
  take strings: List<List<u8>>,
  max_steps: u32,
  take fences: Fences?,
) -> Program {
  proved require is_closed(code, branches.size) and source.size == code.size
  proved require every instruction in code { instruction.names_only_blocks_of(fences) }

  Program { code, source, branches, image: Frozen.of(image), strings, max_steps, fences }
}
