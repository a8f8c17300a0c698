// Runs a parser's ops, and counts the branches that they take. It's the search's quick way to learn
// what the machine would do, and the tests compare the two.
import ./code { Code, Entry }
import ./coverage { Hits }
import ./dependence { Slopes }
import ./leeway { Held }
import ./machine { Failure, Fault, Outcome, Registers, max_call_depth }
import ./memory { Memory, Width }
import ./ops { Op }
import ./program { register_count }

// The ops of the calls to return from.
pub type Stack = [u32; max_call_depth]
type Depth = u16 where it <= max_call_depth

// Where a run begins. It can suit inputs of many sizes, so each register gets its slope times the
// size added to it.
pub data Start {
  registers: [u32; register_count],
  slopes: [i8; register_count],
  held: [Held; 2],
  op: u32,
  steps: Size,
  depth: Depth,
}

pub fn Start.first(code: Code) -> Start {
  Entry { op, steps } = code.first_entry()
  var start = Start {
    registers: [0; register_count],
    slopes: [0; register_count],
    held: [Held {}; 2],
    op,
    steps,
    depth: 0,
  }

  start.registers[0] = machine.input_start
  start.slopes[1] = 1
  start
}

// Takes up the machine's run of an input of this size, and adds the calls that it's in to `stack`.
pub inline fn Start.of(
  code: Code,
  state: machine.State,
  slopes: Slopes,
  size: u32,
  held: [Held; 2],
  edit stack: List<u32>,
) -> Start {
  stack_start = stack.size
  entry = code.entry(state.next, state.returns, edit stack)
  var start = Start {
    registers: [0; register_count],
    slopes: [0; register_count],
    held,
    op: entry.op,
    steps: state.steps + entry.steps,
    depth: u16(stack.size - stack_start),
  }

  for k in 0..register_count {
    start.slopes[k] = slopes[k]
    start.registers[k] = state.registers[k] -% u32.wrap(slopes[k]) *% size
  }

  start
}

// It notices late that the steps have run out, so it can't say where they did.
pub const out_of_steps: Outcome = :failed(Failure { fault: :out_of_steps, instruction: 0 })

// What the ops change, apart from the registers, the memory and the counts.
data Progress {
  at: Size,
  fuel: Int,  // The steps that are left, plus the position of the op at `at`.
  is_doubtful: Bool = false,
}

// A run is doubtful if it has loaded from a stale patch, or gone beyond its code's safe depth. Then
// nothing about it can be trusted.
pub data Run { outcome: Outcome, steps: Int, is_doubtful: Bool }

// The stack, the memory and the hits have to be as they were at `start`. Its stores are tentative.
pub simd fn run(
  code: Code,
  start: Start,
  input: [u8],
  edit stack: Stack,
  edit ram: Memory,
  edit hits: Hits,
) -> Run {
  require input.size <= machine.max_input_size

  allowed = code.max_steps - start.steps
  var progress = Progress { at: start.op, fuel: allowed + code.origins[start.op].position }

  // The hits are moved here so that their fields can stay in the processor's registers.
  var own_hits = replace(edit hits, Hits(0))
  ending = run_ops(code, start, input, edit progress, edit stack, edit ram, edit own_hits)
  hits = own_hits
  origin = code.origins[progress.at]
  steps_left = progress.fuel - origin.position
  Run {
    outcome: if steps_left > 0 { ending.outcome(origin.instruction) } else { out_of_steps },
    steps: allowed - steps_left,
    is_doubtful: progress.is_doubtful,
  }
}

type Ending = accepted | rejected | fault(Fault)

inline fn Ending.outcome(self, instruction: Size) -> Outcome {
  match self {
    :accepted => :accepted
    :rejected => :rejected
    :fault(fault) => :failed(Failure { fault, instruction })
  }
}

inline fn run_ops(
  code: Code,
  start: Start,
  input: [u8],
  edit now: Progress,
  edit stack: Stack,
  edit ram: Memory,
  edit hits: Hits,
) -> Ending {
  var registers = [u32(0); register_count + 1], depth: Size = start.depth
  for k in 0..register_count {
    registers[k] = start.registers[k] +% u32.wrap(start.slopes[k]) *% u32(input.size)
  }

  for held in start.held {
    if input.get(held.offset) is some(byte) {
      registers[held.register] = registers[held.register] +% byte -% held.value
    }
  }

  registers[program.zero_register] = 0
  safe_depth = code.safe_depth()
  all_ops = code.ops[..]
  loop {
    op = all_ops[now.at]
    match op.kind {
      :add_number => registers[op.c] = left(op, registers)
      :add => registers[op.c] = registers[op.a] +% registers[op.b]
      :subtract => registers[op.c] = left(op, registers) -% right(op, registers)
      :multiply => registers[op.c] = left(op, registers) *% right(op, registers)
      :divide => {
        if right(op, registers) == 0 { return :fault(:division_by_zero) }
        registers[op.c] = left(op, registers) / right(op, registers)
      }
      :remainder => {
        if right(op, registers) == 0 { return :fault(:division_by_zero) }
        registers[op.c] = left(op, registers) % right(op, registers)
      }
      :bit_and => registers[op.c] = left(op, registers) & right(op, registers)
      :bit_or => registers[op.c] = left(op, registers) | right(op, registers)
      :bit_xor => registers[op.c] = left(op, registers) ^ right(op, registers)
      :shift_left => {
        distance = right(op, registers)
        registers[op.c] = if distance < 32 { left(op, registers) <<% distance } else { 0 }
      }
      :shift_right => {
        distance = right(op, registers)
        registers[op.c] = if distance < 32 { left(op, registers) >> distance } else { 0 }
      }
      :load8 => if not now.load(op, edit registers, ram, input, 1) { return :fault(:bad_load) }
      :load16 => if not now.load(op, edit registers, ram, input, 2) { return :fault(:bad_load) }
      :load32 => if not now.load(op, edit registers, ram, input, 4) { return :fault(:bad_load) }
      :store8 => if not store(op, registers, edit ram, 1) { return :fault(:bad_store) }
      :store16 => if not store(op, registers, edit ram, 2) { return :fault(:bad_store) }
      :store32 => if not store(op, registers, edit ram, 4) { return :fault(:bad_store) }
      :if_within => if counted(op, registers[op.a] -% op.x <= op.y, edit hits) {
        if now.jump(op) { continue } else { break }
      }
      :if_less => if counted(op, registers[op.a] < registers[op.b], edit hits) {
        if now.jump(op) { continue } else { break }
      }
      :if_at_least => if counted(op, registers[op.a] >= registers[op.b], edit hits) {
        if now.jump(op) { continue } else { break }
      }
      :if_equal => if counted(op, registers[op.a] == registers[op.b], edit hits) {
        if now.jump(op) { continue } else { break }
      }
      :if_unequal => if counted(op, registers[op.a] != registers[op.b], edit hits) {
        if now.jump(op) { continue } else { break }
      }
      :jump => if now.jump(op) { continue } else { break }
      :call => {
        if depth >= safe_depth {
          now.is_doubtful |= safe_depth < max_call_depth
          return :fault(:calls_too_deep)
        }

        stack[depth] = u32(now.at)
        depth += 1
        if now.jump(op) { continue } else { break }
      }
      :return_to_caller => {
        if depth == 0 { return :fault(:bad_return) }
        depth -= 1
        call = all_ops[stack[depth]]
        now.at = call.x
        now.fuel += Int(call.y) - op.cost
        continue
      }
      :accept => return :accepted
      :reject => return :rejected
      :fail_check => return :fault(:failed_check)
    }

    now.at += 1
  }

  :fault(:out_of_steps)
}

inline fn left(op: Op, registers: Registers) -> u32 { registers[op.a] +% op.x }

inline fn right(op: Op, registers: Registers) -> u32 { registers[op.b] +% op.y }

inline fn address(op: Op, registers: Registers) -> u32 { left(op, registers) +% registers[op.b] }

// Counts the way that the op goes, and returns `is_taken`.
inline fn counted(op: Op, is_taken: Bool, edit hits: Hits) -> Bool {
  if is_taken {
    hits.record(op.fork, true)
    return true
  }

  hits.record(op.fork, false)
  false
}

// Returns false if the steps have run out.
inline fn Progress.jump(edit self, op: Op) -> Bool {
  @at = op.target
  @fuel -= op.cost
  @fuel >= 0
}

inline fn Progress.load(
  edit self,
  op: Op,
  edit registers: Registers,
  ram: Memory,
  input: [u8],
  width: Width,
) -> Bool {
  offset = address(op, registers)
  if memory.load(input, offset, width) is some(value) {
    registers[op.c] = value
    return true
  }

  in_memory = offset +% (machine.input_start - program.memory_start)
  registers[op.c] = memory.load(ram.bytes, in_memory, width) else return false
  @is_doubtful |= ram.has_stale(in_memory, width)
  true
}

inline fn store(op: Op, registers: Registers, edit ram: Memory, width: Width) -> Bool {
  ram.store_tentatively(address(op, registers), width, registers[op.c] +% op.y)
}
