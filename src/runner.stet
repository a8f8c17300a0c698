// A machine that's used again and again, with the hit counts of its latest run.
import ./budget { slow_memory_size }
import ./code { Translation }
import ./coverage { Count, Coverage, Hits, count_after }
import ./engine { Run, Stack, Start }
import ./machine { Machine, Outcome, Path }
import ./ops
import ./program { Program }
import ./regions { Regions, is_in }
import ./scratch { Patch, Scratch, patched }
import ./trace { Trace, Tracer }

const max_tries = 16

pub type Runner {
  code: Translation,
  machine: Machine,
  tracer: Tracer,
  memory: Scratch,
  stack: Stack = [0; machine.max_call_depth],
  pub readonly hits: Hits,
  pub readonly steps: Int = 0,  // How many it has taken in all its runs.

  // How many steps the latest input takes from the start, not counting one that ends its run. A run
  // in doubt is repeated, so `steps` depends on which core ran what. This doesn't.
  pub readonly input_steps: Size = 0,

  // How many of a trace's counts and patches the hits and the memory have been given.
  counts_end: Size = 0,
  patches_end: Size = 0,
  counts: ProofOnly<List<Count>> = proof_only([]),
  patches: ProofOnly<List<Patch>> = proof_only([]),

  // The regions in which those counts might be new to the coverage that they were last screened
  // against, if there has been one since the restart.
  suspects: Regions = 0,
  pub readonly screened: ProofOnly<Coverage?> = proof_only(none),
}
  // What runs share comes from those counts and patches, and from nothing that a run has done.
  claim @counts.size == @counts_end and @patches.size == @patches_end
  claim every branch, count in @hits.shared { count == count_after(0, @counts, branch) }
  claim @memory.shared == patched(@memory.image.value, @patches)

  claim every branch, count in @hits.shared {
    count == 0
      or is_in(@suspects, branch)
      or (@screened is some(seen) and not seen.is_new(branch, count))
  }

pub fn Runner.new(parser: Frozen<Program>, code: Translation) -> Runner {
  Runner {
    code,
    machine: Machine(parser),
    tracer: Tracer(parser.value, code.quick),
    memory: Scratch(parser.image),
    hits: Hits(ops.map_size(parser.value)),
  }
}

pub fn Runner.trace(edit self, input: [u8]) -> Trace {
  claim @is_restarted()

  @restart()
  @tracer.trace(edit @machine, input)
}

// Runs the input from the start, again and again until the memory has all the pages that it loads.
pub fn Runner.run(edit self, input: [u8], cutoff: u32? = none) -> Outcome {
  // The run sees nothing that an earlier one left behind.
  claim before engine.run(_, start, _, _, ram, hits, _) {
    start.is_fresh()
      and ram.contents == ram.image.value
      and every count in hits.counts { count == 0 }
  }

  claim @is_restarted()

  step_limit = @machine.program.step_limit(cutoff)
  for tries in 1..=max_tries {
    if tries == max_tries { @memory.want_all() }
    @restart()
    exact = @code.exact.value
    start = Start.first(exact)
    made = engine.run(exact, start, input, edit @stack, edit @memory, edit @hits, step_limit)
    if @counted(made, start.steps, step_limit) is some(outcome) { return outcome }
  }

  panic("a run from the start has no doubts once no page is ignored")
}

// Returns whether a run that ended this way might have ended in another without its cutoff.
pub inline fn Runner.is_cut_off(self, outcome: Outcome, cutoff: u32?) -> Bool {
  cutoff is some(steps) and steps < @machine.program.max_steps and outcome == engine.out_of_steps
}

// Returns how much work a step is for inputs like this one, in steps that stay within the caches.
pub fn Runner.work_per_step(edit self, input: [u8]) -> Size {
  if @machine.program.image.value.size < slow_memory_size { return 1 }
  var unwatched = Path { branches: none }
  _ = @machine.run(input, edit unwatched)
  1 + @machine.dirty_size() / slow_memory_size
}

// Forgets the trace that it has been resuming, so that it can take up another.
pub fn Runner.restart(edit self) {
  claim @is_restarted() and @hits.counts == @hits.shared and @memory.contents == @memory.shared

  @memory.reset()
  @hits.clear()
  (@counts_end, @patches_end, @suspects) = (0, 0, 0)
  (@counts, @patches, @screened) = (proof_only([]), proof_only([]), proof_only(none))
}

pub spec fn Runner.is_restarted(self) -> Bool {
  @counts.is_empty() and @patches.is_empty() and @screened is none
}

// Whether all that it has been given since the restart is from this trace.
pub spec fn Runner.is_along(self, traced: Trace) -> Bool {
  @counts.is_prefix_of(traced.counts) and @patches.is_prefix_of(traced.patches)
}

// Starts from a checkpoint that suits the input, and gives what `run` does, or none if in doubt.
// Between restarts, the trace has to be the same. It's quickest if the checkpoints come in order.
pub inline fn Runner.resume(
  edit self,
  traced: Trace,
  number: Size,
  input: [u8],
  cutoff: u32? = none,
) -> Outcome? {
  proved require @is_along(traced)
  claim @is_along(traced)
  claim @screened is none or @screened == old @screened

  // The run sees just what the checkpoint has, whatever ran before it.
  spec chosen = traced.checkpoints.get(min(number, traced.checkpoints.size - 1))
  claim before engine.run(_, start, _, stack, ram, hits, _) {
    chosen is some(place)
      and start == place.start
      and stack[..start.depth] == traced.returns[place.returns_at..][..start.depth]
      and ram.contents == patched(ram.image.value, traced.patches[..place.patches_end])
      and every branch, count in hits.counts {
        count == count_after(0, traced.counts[..place.counts_end], branch)
      }
  }

  checkpoint = traced.checkpoints[min(number, traced.checkpoints.size - 1)]
  if checkpoint.counts_end < @counts_end or checkpoint.patches_end < @patches_end { @restart() }

  spec more_counts = traced.counts.first_items(checkpoint.counts_end)[@counts_end..]
  spec more_patches = traced.patches.first_items(checkpoint.patches_end)[@patches_end..]

  proof scratch.patches_add_up(@memory.image.value, @patches, more_patches)

  @hits.rewind()
  @suspects |= @hits.share(traced.counts[@counts_end..checkpoint.counts_end])
  @memory.rewind(traced.patches[@patches_end..checkpoint.patches_end])
  (@counts_end, @patches_end) = (checkpoint.counts_end, checkpoint.patches_end)
  (@counts, @patches) = (proof_only(@counts + more_counts), proof_only(@patches + more_patches))

  depth = checkpoint.start.depth
  @stack[..depth].copy_from(traced.returns[checkpoint.returns_at..][..depth])

  quick = @code.quick.value
  step_limit = @machine.program.step_limit(cutoff)
  made =
    engine.run(quick, checkpoint.start, input, edit @stack, edit @memory, edit @hits, step_limit)
  @counted(made, checkpoint.start.steps, step_limit)
}

inline fn Runner.counted(edit self, made: Run, skipped: Size, step_limit: u32) -> Outcome? {
  @steps += made.steps
  @input_steps = min(skipped + made.steps, Int(step_limit))
  made.outcome
}

// Returns whether the latest run reached something that `seen` doesn't have. It looks only where
// the counts have changed since it last found nothing, so between restarts, `seen` mustn't shrink.
pub inline fn Runner.extends(edit self, seen: Coverage) -> Bool {
  proved require if @screened is some(earlier) { earlier.is_within(seen) }
  claim result == any branch, count in @hits.counts { seen.is_new(branch, count) }
  claim @screened == seen
    and @hits == old @hits
    and @counts == old @counts
    and @patches == old @patches

  prove every branch, count in @hits.shared {
    if seen.is_new(branch, count) { is_in(@suspects, branch) }
  } by {
    if @screened is some(earlier) {
      coverage.growing_makes_nothing_new(earlier, seen, branch, count)
    }
  }

  touched = @hits.touched
  extended = seen.extended_regions(@hits, @suspects | touched)
  @suspects &= extended | touched
  @screened = proof_only(seen)
  extended != 0
}
