// Runs a parser's ops, and counts the branches that they take. It's the search's quick way to learn
// what the machine would do, and the tests compare the two.
import ./code { Code, Entry }
import ./coverage { Hits, Tally }
import ./dependence { Slopes }
import ./fences { Fences, Overrun }
import ./leeway { Held }
import ./listing { Listing, makes_headway }
import ./machine { Failure, Fault, Outcome, Registers, max_call_depth }
import ./memory { Width }
import ./ops { Kind, Op }
import ./program { register_count }
import ./scratch { Scratch }

// The ops of the calls to return from.
pub type Stack = [u32; max_call_depth]
type Depth = u16 where it <= max_call_depth

// Where a run begins. It can suit inputs of many sizes, so each register gets its slope times the
// size added to it.
pub data Start {
  registers: [u32; register_count],
  slopes: [i8; register_count],
  held: [Held; 2],
  op: u32,
  steps: Size,
  depth: Depth,
}

// Whether it has no calls to return from, and holds nothing from a run that went before.
pub spec fn Start.is_fresh(self) -> Bool {
  @depth == 0 and @held == [Held {}; 2] and every k in 0..register_count {
    @registers[k] == (if k == 0 { machine.input_start } else { 0 }) and @slopes[k] == Int(k == 1)
  }
}

pub fn Start.first(code: Code) -> Start {
  claim result.is_fresh()

  Entry { op, steps } = code.first_entry()
  var start = Start {
    registers: [0; register_count],
    slopes: [0; register_count],
    held: [Held {}; 2],
    op,
    steps,
    depth: 0,
  }

  start.registers[0] = machine.input_start
  start.slopes[1] = 1
  start
}

// Takes up the machine's run of an input of this size, and adds the calls that it's in to `stack`.
pub inline fn Start.of(
  code: Code,
  state: machine.State,
  slopes: Slopes,
  size: u32,
  held: [Held; 2],
  edit stack: List<u32>,
) -> Start {
  stack_start = stack.size
  entry = code.entry(state.next, state.returns, edit stack)
  var start = Start {
    registers: [0; register_count],
    slopes: [0; register_count],
    held,
    op: entry.op,
    steps: state.steps + entry.steps,
    depth: u16(stack.size - stack_start),
  }

  for k in 0..register_count {
    start.slopes[k] = slopes[k]
    start.registers[k] = state.registers[k] -% u32.wrap(slopes[k]) *% size
  }

  start
}

// A run has registers of its own, so it can't see an earlier run's.
inline fn Start.registers_for(self, input: [u8]) -> Registers {
  claim if @is_fresh() { machine.are_fresh(result, input) }

  var registers = [u32(0); register_count + 1]
  for k in 0..register_count {
    registers[k] = @registers[k] +% u32.wrap(@slopes[k]) *% u32(input.size)
  }

  for held in @held {
    if input.get(held.offset) is some(byte) {
      registers[held.register] = registers[held.register] +% byte -% held.value
    }
  }

  registers[program.zero_register] = 0
  registers
}

// It notices late that the steps have run out, so it can't say where they did.
pub const out_of_steps: Outcome = :failed(Failure { fault: :out_of_steps, instruction: 0 })

type Fuel = Int where 0 <= it < 1 << 40

// What the ops change, apart from the registers, the memory and the counts.
data Progress {
  at: Size,
  fuel: Fuel,  // The steps that are left, plus the position of the op at `at`.
  depth: Size,
}

// A run stops in doubt, with no outcome, if it would load what its memory isn't sure of, or go
// beyond its code's safe depth.
pub data Run { outcome: Outcome?, steps: Int }

// The stack, the memory and the hits have to be as they were at `start`. `step_limit` includes the
// steps before that.
pub inline fn run(
  code: Code,
  start: Start,
  input: [u8],
  edit stack: Stack,
  edit ram: Scratch,
  edit hits: Hits,
  step_limit: u32,
) -> Run {
  require input.size <= machine.max_input_size
  proved require hits.counts == hits.shared and ram.contents == ram.shared
  claim terminates
  claim hits.shared == old hits.shared
    and ram.shared == old ram.shared
    and ram.image == old ram.image

  if code.fences is none {
    run_unfenced(code, start, input, edit stack, edit ram, edit hits, step_limit)
  } else {
    run_fenced(code, start, input, edit stack, edit ram, edit hits, step_limit)
  }
}

// These have a copy each of the loop, so that a run without fences pays nothing for them.
simd fn run_unfenced(
  code: Code,
  start: Start,
  input: [u8],
  edit stack: Stack,
  edit ram: Scratch,
  edit hits: Hits,
  step_limit: u32,
) -> Run {
  require input.size <= machine.max_input_size
  proved require hits.counts == hits.shared

  run_with(code, start, input, edit stack, edit ram, edit hits, step_limit, fences: none)
}

simd fn run_fenced(
  code: Code,
  start: Start,
  input: [u8],
  edit stack: Stack,
  edit ram: Scratch,
  edit hits: Hits,
  step_limit: u32,
) -> Run {
  require input.size <= machine.max_input_size
  proved require hits.counts == hits.shared

  fences = code.fences else panic("it has fences")
  run_with(code, start, input, edit stack, edit ram, edit hits, step_limit, fences)
}

inline fn run_with(
  code: Code,
  start: Start,
  input: [u8],
  edit stack: Stack,
  edit ram: Scratch,
  edit hits: Hits,
  step_limit: u32,
  fences: read Fences?,
) -> Run {
  allowed = Int(step_limit) - start.steps

  // A checkpoint may be far beyond a cutoff.
  if allowed <= 0 { return Run { outcome: out_of_steps, steps: 0 } }

  var progress = Progress {
    at: start.op,
    fuel: allowed + code.origins[start.op].position,
    depth: start.depth,
  }

  ending = hits.count((edit tally) => {
    run_ops(code, fences, start, input, edit progress, edit stack, edit ram, edit tally)
  })

  origin = code.origins[progress.at]
  steps_left = progress.fuel - origin.position
  Run {
    outcome: if steps_left > 0 { ending.outcome(origin.instruction) } else { out_of_steps },
    steps: if ending == :out_of_fuel { allowed } else { allowed - steps_left },
  }
}

type Ending = accepted | rejected | out_of_fuel | in_doubt | fault(Fault) | overrun(Fault, Overrun)

inline fn Ending.outcome(self, instruction: Size) -> Outcome? {
  match self {
    :accepted => :accepted
    :rejected => :rejected
    :out_of_fuel => out_of_steps
    :in_doubt => none
    :fault(fault) => :failed(Failure { fault, instruction })
    :overrun(fault, overrun) => :failed(Failure { fault, instruction, overrun })
  }
}

inline fn run_ops(
  code: Code,
  fences: read Fences?,
  start: Start,
  input: [u8],
  edit now: Progress,
  edit stack: Stack,
  edit ram: Scratch,
  edit tally: Tally,
) -> Ending {
  claim tally.shared == old tally.shared
    and ram.shared == old ram.shared
    and ram.image == old ram.image

  var registers = start.registers_for(input)
  (all_ops, safe_depth) = (code.listing.ops[..], code.safe_depth())
  listed: ProofOnly<Listing> = proof_only(code.listing)
  loop {
    invariant tally.shared == old tally.shared
      and ram.shared == old ram.shared
      and ram.image == old ram.image
    decreases code.listing.reserve(now.at, now.fuel)

    group = all_ops[now.at..now.at + ops.max_parts]
    _ = ops.each_part(group[0].kind, (kind, place) => {
      now.perform(
        kind,
        group[place],
        all_ops,
        listed,
        safe_depth,
        fences,
        input,
        edit registers,
        edit stack,
        edit ram,
        edit tally,
      )
    }) catch ending {
      return ending
    }
  }
}

// Runs one op, and returns whether it fell through to the next.
inline fn Progress.perform(
  edit self,
  kind: Kind,
  op: Op,
  all_ops: [Op],
  listed: ProofOnly<Listing>,
  safe_depth: Size,
  fences: read Fences?,
  input: [u8],
  edit registers: Registers,
  edit stack: Stack,
  edit ram: Scratch,
  edit tally: Tally,
) -> Bool {
  proved require all_ops == listed.ops and all_ops.get(@at) == op
  proved require makes_headway(listed.ops, listed.marks, @at, kind)
  claim if succeeds {
    listed.reserve(@at, @fuel) < listed.reserve(old @at, old @fuel)
  }

  claim if succeeds and result { @at == old @at + 1 }
  claim tally.shared == old tally.shared
    and ram.shared == old ram.shared
    and ram.image == old ram.image

  match kind {
    :load8 | :load16 | :load32 => load(op, fences, edit registers, edit ram, input, kind.width())
    :store8 | :store16 | :store32 => store(op, fences, registers, edit ram, kind.width())
    :test => return @branch(op, registers[op.a] -% op.x <= op.y, edit tally)
    :compare => {
      difference = u64(registers[op.a]) -% registers[op.b] -% op.c
      return @branch(op, difference <= op.limit(), edit tally)
    }
    :jump => return @jump(op)
    :call => {
      if @depth >= safe_depth {
        if safe_depth < max_call_depth { fail Ending.in_doubt }
        fail Ending.fault(:calls_too_deep)
      }

      stack[@depth] = u32(@at)
      @depth += 1
      return @jump(op)
    }
    :return_to_caller => {
      if @depth == 0 { fail Ending.fault(:bad_return) }
      @depth -= 1
      call = all_ops[stack[@depth]]
      if call.kind != :call { panic("the stack has only calls") }

      // The call has the op to return to in `x`, and in `y`, the part of this cost to give back.
      @at = call.x
      @spend(Int(op.cost) - call.y)
      return false
    }
    :accept => fail Ending.accepted
    :reject => fail Ending.rejected
    :fail_check => fail Ending.fault(:failed_check)
    else => registers[op.c] = compute(kind, op, registers)
  }

  @at += 1
  true
}

inline fn compute(kind: Kind, op: Op, registers: Registers) -> u32 {
  (a, b) = (left(op, registers), registers[op.b] +% op.y)
  match kind {
    :subtract => a -% b
    :multiply => a *% b
    :divide | :remainder if b == 0 => fail Ending.fault(:division_by_zero)
    :divide => a / b
    :remainder => a % b
    :bit_and => a & b
    :bit_or => a | b
    :bit_xor => a ^ b
    :shift_left => if b < 32 { a <<% b } else { 0 }
    :shift_right => if b < 32 { a >> b } else { 0 }
    else => sum(op, registers)
  }
}

inline fn left(op: Op, registers: Registers) -> u32 { registers[op.a] +% op.x }

inline fn sum(op: Op, registers: Registers) -> u32 { left(op, registers) +% registers[op.b] }

// Counts the way that the op goes, and returns whether it fell through.
inline fn Progress.branch(edit self, op: Op, is_taken: Bool, edit tally: Tally) -> Bool {
  if is_taken {
    tally.record(op.fork, true)
    return @jump(op)
  }

  tally.record(op.fork, false)
  @at += 1
  true
}

// Returns false, since it doesn't fall through.
inline fn Progress.jump(edit self, op: Op) -> Bool {
  @at = op.target
  @spend(op.cost)
  false
}

inline fn Progress.spend(edit self, cost: Int) {
  @fuel = Fuel.of(@fuel - cost) else fail Ending.out_of_fuel
}

inline fn load(
  op: Op,
  fences: read Fences?,
  edit registers: Registers,
  edit ram: Scratch,
  input: [u8],
  width: Width,
) {
  offset = sum(op, registers)
  if (fences is none or op.named_block() is none)
      and memory.load(input, offset, width) is some(value) {
    registers[op.c] = value
    return
  }

  in_memory = offset +% (machine.input_start - program.memory_start)
  at = unfenced(op, fences, in_memory, width, :bad_load)
  loaded = ram.load(at, width) catch _ { fail Ending.in_doubt }
  registers[op.c] = loaded else fail Ending.fault(:bad_load)
}

inline fn store(
  op: Op,
  fences: read Fences?,
  registers: Registers,
  edit ram: Scratch,
  width: Width,
) {
  at = unfenced(op, fences, sum(op, registers), width, :bad_store)
  if not ram.store(at, width, registers[op.c] +% op.y) { fail Ending.fault(:bad_store) }
}

// Both `at` and the result count from the start of the memory.
inline fn unfenced(op: Op, fences: read Fences?, at: u32, width: Width, fault: Fault) -> u32 {
  fenced = fences else return at
  address = fenced.unfenced(op.named_block(), at +% program.memory_start, width) catch overrun {
    fail Ending.overrun(fault, overrun)
  }

  address -% program.memory_start
}
