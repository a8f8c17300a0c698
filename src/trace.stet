// A record of one input's run, from which the runs of similar inputs can start partway through. A
// mutated input does just what its parent did until it reads a changed byte, and that's usually
// nearly all that it does, because most changes get it rejected soon afterward.
import ./comparisons { Comparisons, Pair, Recorder }
import ./coverage { Count }
import ./dependence { Dependence, Scope }
import ./engine { Start }
import ./machine { Machine, Observer, Registers }
import ./memory { Memory, Patch, Width, patch_size }
import ./ops { Code }
import ./program { Instruction, Program }

// A checkpoint is taken at the first jump that's this many steps after the last one.
const checkpoint_spacing = 24

// A trace gets no more checkpoints once it's this large. Runs can still start from the earlier
// ones.
const max_trace_bytes = 1 << 20

// A place in the run. The hits and the memory there are what the trace's counts and patches make,
// from the first up to these ends.
pub data Checkpoint { start: Start, returns_at: u32, counts_end: u32, patches_end: u32 }

pub data Trace {
  compared: Comparisons,
  scopes: List<Scope>,  // The inputs that suit each checkpoint. Each is within the one before.
  checkpoints: List<Checkpoint>,
  counts: List<Count>,
  patches: List<Patch>,
  returns: List<u32>,  // The checkpoints' stacks.
}

// Returns the last checkpoint that suits an input of this size, which begins with `shared` of the
// traced input's bytes. The first one suits every input.
pub inline fn Trace.checkpoint_for(self, shared: Size, size: Size) -> Size {
  var first: Size = 0, count = @scopes.size
  while count > 1 {
    half = count / 2
    first += half * Int(@scopes[first + half].has(u32(shared), u32(size)))
    count -= half
  }

  first
}

// Returns how many steps the run had taken at its last checkpoint.
pub fn Trace.steps(self) -> Size { @checkpoints[@checkpoints.size - 1].start.steps }

pub fn Trace.byte_size(self) -> Size {
  @compared.byte_size() + path_bytes(@checkpoints.size, @counts.size, @patches.size, @returns.size)
}

fn path_bytes(checkpoints: Size, counts: Size, patches: Size, returns: Size) -> Size {
  112 * checkpoints + 5 * counts + 12 * patches + 4 * returns
}

// It watches a run on the machine. It's used for one run after another, to reuse its lists.
pub type Tracer {
  code: Frozen<Code>,
  recorder: Recorder,
  dependence: Dependence = Dependence(0),
  size: u32 = 0,
  next_checkpoint: Size = 0,  // The step after which one is due.

  // What has changed since the last checkpoint.
  is_hit: List<Bool>,
  hit_branches: List<u32> = [],
  stored_patches: List<u32> = [],

  scopes: List<Scope> = [],
  checkpoints: List<Checkpoint> = [],
  counts: List<Count> = [],
  patches: List<Patch> = [],
  returns: List<u32> = [],
}

pub fn Tracer.new(parser: Program, code: Frozen<Code>) -> Tracer {
  branch_count = parser.branches.size
  Tracer { code, recorder: Recorder(branch_count), is_hit: List.filled(branch_count, false) }
}

pub fn Tracer.trace(edit self, edit machine: Machine, input: [u8]) -> Trace {
  @size = u32(input.size)
  @dependence = Dependence(@size)
  @next_checkpoint = checkpoint_spacing
  @scopes.push(@dependence.scope)
  @checkpoints.push(Checkpoint {
    start: Start.first(),
    returns_at: 0,
    counts_end: 0,
    patches_end: 0,
  })

  _ = machine.run(input, edit self)

  for branch in @hit_branches { @is_hit[branch] = false }
  @hit_branches.clear()
  @stored_patches.clear()
  Trace {
    compared: @recorder.finish(),
    scopes: drain(edit @scopes),
    checkpoints: drain(edit @checkpoints),
    counts: drain(edit @counts),
    patches: drain(edit @patches),
    returns: drain(edit @returns),
  }
}

// The copy has no spare room, and the list keeps its own for the next run.
fn drain<T: Copy>(edit items: List<T>) -> List<T> {
  exact = copy items[..]
  items.clear()
  exact
}

Tracer is Observer {
  inline fn on_compute(edit self, instruction: Instruction) { @dependence.compute(instruction) }

  inline fn on_load(edit self, instruction: Instruction, input_end: u32) {
    @dependence.load(instruction, input_end)
  }

  inline fn on_store(edit self, instruction: Instruction, at: Size, width: Width) {
    @dependence.store(instruction)
    if @is_full() { return }
    (first, last) = (u32(at / patch_size), u32((at + width - 1) / patch_size))
    if @stored_patches.last() != first { @stored_patches.push(first) }
    if last != first { @stored_patches.push(last) }
  }

  inline fn on_branch(edit self, instruction: Instruction, branch: Size, left: u32, right: u32) {
    @dependence.compare(instruction, left, right)
    @recorder.record(branch, Pair { left, right })
    if not @is_hit[branch] {
      @is_hit[branch] = true
      @hit_branches.push(u32(branch))
    }
  }

  inline fn on_jump(edit self, state: machine.State) {
    if state.steps >= @next_checkpoint { @add_checkpoint(state) }
  }
}

inline fn Tracer.is_full(self) -> Bool { @next_checkpoint == Size.largest() }

fn Tracer.add_checkpoint(edit self, state: machine.State) {
  for branch in @hit_branches {
    @counts.push(Count { branch, hits: u8(min(@recorder.count(branch), 255)) })
    @is_hit[branch] = false
  }

  for number in @stored_patches {
    @patches.push(state.memory.patch_at(Int(number) * patch_size))
  }

  @hit_branches.clear()
  @stored_patches.clear()

  // Most checkpoints have the same stack as the one before.
  stack_start = @returns.size
  for depth, instruction in state.returns { @returns.push(@code.entry(instruction, depth)) }
  if @returns[..stack_start].ends_with(@returns[stack_start..]) { @returns.truncate(stack_start) }

  // If the last checkpoint suits just the same inputs, none of them would start there.
  if @scopes.last() == @dependence.scope {
    @scopes.pop()
    @checkpoints.pop()
  }

  @scopes.push(@dependence.scope)
  @checkpoints.push(Checkpoint {
    start: Start.of(@code.value, state, @dependence.slopes, @size),
    returns_at: u32(@returns.size - state.returns.size),
    counts_end: u32(@counts.size),
    patches_end: u32(@patches.size),
  })

  bytes = path_bytes(@checkpoints.size, @counts.size, @patches.size, @returns.size)
  @next_checkpoint = if bytes < max_trace_bytes {
    state.steps + checkpoint_spacing
  } else {
    Size.largest()
  }
}
