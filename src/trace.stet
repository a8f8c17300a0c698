// A record of one input's run, from which the runs of similar inputs can start partway through. A
// mutated input does just what its parent did until it reads a changed byte, and that's usually
// nearly all that it does, because most changes get it rejected soon afterward.
import ./caching
import ./code { Code }
import ./comparisons { Comparisons, Pair, Recorder }
import ./coverage { Count }
import ./dependence { Dependence, Scope }
import ./engine { Start }
import ./leeway { Follower, Leeway, Source }
import ./machine { Machine, Observer }
import ./memory { Width }
import ./program { Instruction, Program }
import ./scratch { Patch, patch_size }

// A checkpoint is taken at the first jump that's this many steps after the last one. They thin out
// along a long run, where more of them would cost memory and gain little.
fn spacing_after(steps: Size) -> Size { min(24 + steps / 16, 80) }

// A trace gets no more checkpoints once it's this large. Runs can still start from the earlier
// ones.
const max_trace_bytes = 1 << 20

const never_again = Size.largest()

// About how much memory each of these takes.
const scope_bytes = 12
const checkpoint_bytes = 120
const count_bytes = 5
const patch_bytes = 13

// A place in the run. The hits and the memory there are what the trace's counts and patches make,
// from the first up to these ends.
pub data Checkpoint { start: Start, returns_at: u32, counts_end: u32, patches_end: u32 }

pub data Trace {
  compared: Comparisons,
  leeway: Leeway,

  // The inputs that suit each checkpoint, and then, unless the run failed or was too long, those
  // that would do all that it did. Each is within the one before.
  scopes: List<Scope>,
  checkpoints: List<Checkpoint>,
  counts: List<Count>,
  patches: List<Patch>,
  returns: List<u32>,  // The checkpoints' stacks.
}

// Returns the last checkpoint that suits an input of this size, whose first `shared` bytes are the
// traced input's or within their leeway. The first one suits every input. The number after the
// last one stands for the end of the run.
pub inline fn Trace.checkpoint_for(self, shared: Size, size: Size) -> Size {
  @checkpoints_for([u32(shared)], [u32(size)])[0]
}

spec fn Trace.suits(self, number: Int, shared: u32, size: u32) -> Bool {
  @scopes.get(number) is some(scope)
    and scope.bytes_read <= shared
    and scope.smallest <= size <= scope.largest
}

// Makes several such searches side by side, so that each doesn't wait for its own loads.
pub inline fn Trace.checkpoints_for<n>(self, shared: [u32; n], sizes: [u32; n]) -> [u32; n] {
  claim every k, number in result { number == 0 or @suits(number, shared[k], sizes[k]) }

  var firsts = [u32(0); n], count = @scopes.size
  while count > 1 {
    half = count / 2
    for k, edit first in firsts {
      first += u32(half) * u32(Int(@scopes[first + half].has(shared[k], sizes[k])))
    }

    count -= half
  }

  firsts
}

// Asks for the trace to be brought into the cache, since it's about to be used.
pub inline fn Trace.prefetch(self) {
  @compared.prefetch()
  @leeway.prefetch()
  caching.prefetch(@scopes, scope_bytes)
  caching.prefetch(@checkpoints, checkpoint_bytes)
  caching.prefetch(@counts, count_bytes)
  caching.prefetch(@patches, patch_bytes)
}

// Returns how many steps a run skips by starting from this checkpoint.
pub fn Trace.steps_before(self, number: Size) -> Size {
  @checkpoints[min(number, @checkpoints.size - 1)].start.steps
}

pub fn Trace.byte_size(self) -> Size {
  @compared.byte_size()
    + @leeway.byte_size()
    + path_bytes(@checkpoints.size, @counts.size, @patches.size, @returns.size)
}

fn path_bytes(checkpoints: Size, counts: Size, patches: Size, returns: Size) -> Size {
  (scope_bytes + checkpoint_bytes) * checkpoints
    + count_bytes * counts
    + patch_bytes * patches
    + 4 * returns
}

// It watches a run on the machine. It's used for one run after another, to reuse its lists.
pub type Tracer {
  code: Frozen<Code>,
  recorder: Recorder,
  dependence: Dependence = Dependence(0),
  follower: Follower = Follower(),
  size: u32 = 0,
  next_checkpoint: Size = 0,  // The step after which one is due.

  // The patches that have been loaded from, and those that a byte with leeway has been stored in.
  marked_patches: Marks,
  copies: List<(u32, Source)> = [],

  // What has changed since the last checkpoint.
  hit_branches: Marks,
  stored_patches: List<u32> = [],

  scopes: List<Scope> = [],
  checkpoints: List<Checkpoint> = [],
  counts: List<Count> = [],
  patches: List<Patch> = [],
  returns: List<u32> = [],
}

pub fn Tracer.new(parser: Program, code: Frozen<Code>) -> Tracer {
  branch_count = parser.branches.size
  Tracer {
    code,
    recorder: Recorder(branch_count),
    marked_patches: Marks(parser.image.value.size.ceil_div(patch_size)),
    hit_branches: Marks(branch_count),
  }
}

pub fn Tracer.trace(edit self, edit machine: Machine, input: [u8]) -> Trace {
  claim terminates

  @size = u32(input.size)
  @dependence = Dependence(@size)
  @follower.begin(input)
  @next_checkpoint = spacing_after(0)
  @scopes.push(@dependence.scope)
  @checkpoints.push(Checkpoint {
    start: Start.first(@code.value),
    returns_at: 0,
    counts_end: 0,
    patches_end: 0,
  })

  outcome = machine.run(input, edit self)
  if outcome is not :failed(_) and not @is_full() { @scopes.push(@dependence.scope) }

  @hit_branches.clear()
  @stored_patches.clear()
  @settle_copies()
  Trace {
    compared: @recorder.finish(),
    leeway: @follower.finish(@scopes[@scopes.size - 1].bytes_read),
    scopes: drain(edit @scopes),
    checkpoints: drain(edit @checkpoints),
    counts: drain(edit @counts),
    patches: drain(edit @patches),
    returns: drain(edit @returns),
  }
}

// A byte that was copied to the memory loses its leeway if the run loaded from there. If it didn't,
// the byte keeps it, and the patches with the copy are stale.
fn Tracer.settle_copies(edit self) {
  for (patch, source) in @copies {
    if @marked_patches.has(patch) { @follower.pin(source) }
  }

  @marked_patches.clear()
  for (patch, source) in @copies {
    if @follower.is_loose(source) { @marked_patches.add(patch) }
  }

  for edit patch in @patches { patch.is_stale = @marked_patches.has(patch.number) }
  @marked_patches.clear()
  @copies.clear()
}

// Returns the patches that the first and the last of these bytes are in.
inline fn patches_of(at: Size, width: Width) -> (u32, u32) {
  (u32(at / patch_size), u32((at + width - 1) / patch_size))
}

// The copy has no spare room, and the list keeps its own for the next run.
fn drain<T: Copy>(edit items: List<T>) -> List<T> {
  exact = copy items[..]
  items.clear()
  exact
}

Tracer is Observer {
  inline fn on_compute(edit self, instruction: Instruction) {
    @follower.compute(instruction)
    @dependence.compute(instruction)
  }

  inline fn on_load(edit self, instruction: Instruction, address: u32, width: Width) {
    if address >= machine.input_start {
      offset = Int(address) - machine.input_start
      @follower.load(instruction, offset, width)
      @dependence.load(instruction, u32(offset + width))
      return
    }

    @follower.load(instruction, none, width)
    @dependence.load(instruction, 0)
    (first, last) = patches_of(Int(address) - program.memory_start, width)
    @marked_patches.add(first)
    @marked_patches.add(last)
  }

  inline fn on_store(edit self, instruction: Instruction, at: Size, width: Width) {
    source = @follower.store(instruction)
    @dependence.store(instruction)
    if @is_full() { return }
    (first, last) = patches_of(at, width)
    if @stored_patches.last() != first { @stored_patches.push(first) }
    if source != 0 { @copies.push((first, source)) }
    if last == first { return }
    @stored_patches.push(last)
    if source != 0 { @copies.push((last, source)) }
  }

  inline fn on_branch(edit self, instruction: Instruction, branch: Size, left: u32, right: u32) {
    @follower.compare(instruction, left, right, @dependence.is_fixed(instruction))
    @dependence.compare(instruction, left, right)
    @recorder.record(branch, Pair { left, right })
    @hit_branches.add(u32(branch))
  }

  inline fn on_jump(edit self, state: machine.State) {
    if state.steps >= @next_checkpoint { @add_checkpoint(state) }
  }
}

inline fn Tracer.is_full(self) -> Bool { @next_checkpoint == never_again }

fn Tracer.add_checkpoint(edit self, state: machine.State) {
  // The engine can't take up a run this deep, and what's waiting for a checkpoint mustn't pile up.
  if state.returns.size > @code.safe_depth() {
    @next_checkpoint = never_again
    return
  }

  for branch in @hit_branches.numbers {
    @counts.push(Count { branch, hits: u8(min(@recorder.count(branch), 255)) })
  }

  for number in @stored_patches { @patches.push(Patch.of(state.memory, number)) }

  @hit_branches.clear()
  @stored_patches.clear()

  stack_start = @returns.size
  start = Start.of(@code.value, state, @dependence.slopes, @size, @follower.held(), edit @returns)

  // Most checkpoints have the same stack as the one before.
  if @returns[..stack_start].ends_with(@returns[stack_start..]) { @returns.truncate(stack_start) }

  // If the last checkpoint suits just the same inputs, none of them would start there.
  if @scopes.last() == @dependence.scope {
    @scopes.pop()
    @checkpoints.pop()
  }

  @scopes.push(@dependence.scope)
  @checkpoints.push(Checkpoint {
    start,
    returns_at: u32(@returns.size - start.depth),
    counts_end: u32(@counts.size),
    patches_end: u32(@patches.size),
  })

  bytes =
    path_bytes(@checkpoints.size, @counts.size, @patches.size, @returns.size) + 8 * @copies.size
  @next_checkpoint = if bytes < max_trace_bytes {
    state.steps + spacing_after(state.steps)
  } else {
    never_again
  }
}

// A set of the numbers below some limit, which is quick to clear.
type Marks { is_marked: List<Bool>, numbers: List<u32> }

fn Marks.new(limit: Size) -> Marks { Marks { is_marked: List.filled(limit, false), numbers: [] } }

inline fn Marks.has(self, number: u32) -> Bool { @is_marked[number] }

inline fn Marks.add(edit self, number: u32) {
  if @is_marked[number] { return }
  @is_marked[number] = true
  @numbers.push(number)
}

inline fn Marks.clear(edit self) {
  for number in @numbers { @is_marked[number] = false }
  @numbers.clear()
}
