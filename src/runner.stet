// A machine that's used again and again, with the hit counts of its latest run.
import ./code { Translation }
import ./coverage { Coverage, Hits }
import ./engine { Run, Stack, Start }
import ./machine { Machine, Outcome }
import ./ops
import ./program { Program }
import ./regions { Regions, is_in }
import ./scratch { Scratch }
import ./trace { Trace, Tracer }

const max_tries = 16

pub type Runner {
  code: Translation,
  machine: Machine,
  tracer: Tracer,
  memory: Scratch,
  stack: Stack = [0; machine.max_call_depth],
  pub readonly hits: Hits,
  pub readonly steps: Int = 0,  // How many it has taken in all its runs.

  // How many of a trace's counts and patches the hits and the memory have been given.
  counts_end: Size = 0,
  patches_end: Size = 0,

  // The regions in which those counts might be new to the coverage that they were last screened
  // against, if there has been one since the restart.
  suspects: Regions = 0,
  pub readonly screened: ProofOnly<Coverage?> = proof_only(none),
}
  claim every branch, count in @hits.shared {
    count == 0
      or is_in(@suspects, branch)
      or (@screened is some(seen) and not seen.is_new(branch, count))
  }

pub fn Runner.new(parser: Frozen<Program>, code: Translation) -> Runner {
  Runner {
    code,
    machine: Machine(parser),
    tracer: Tracer(parser.value, code.quick),
    memory: Scratch(parser.image),
    hits: Hits(ops.map_size(parser.value)),
  }
}

pub fn Runner.trace(edit self, input: [u8]) -> Trace {
  @restart()
  @tracer.trace(edit @machine, input)
}

// Runs the input from the start, again and again until the memory has all the pages that it loads.
pub fn Runner.run(edit self, input: [u8]) -> Outcome {
  for tries in 1..=max_tries {
    if tries == max_tries { @memory.want_all() }
    @restart()
    exact = @code.exact.value
    made = engine.run(exact, Start.first(exact), input, edit @stack, edit @memory, edit @hits)
    if not @counted(made).is_doubtful { return made.outcome }
  }

  panic("a run from the start has no doubts once no page is ignored")
}

// Forgets the trace that it has been resuming, so that it can take up another.
pub fn Runner.restart(edit self) {
  @memory.reset()
  @hits.clear()
  (@counts_end, @patches_end, @suspects) = (0, 0, 0)
  @screened = proof_only(none)
}

// Starts from a checkpoint that suits the input. Unless it's doubtful, that gives what `run` does.
// Between restarts, the trace has to be the same. It's quickest if the checkpoints come in order.
pub inline fn Runner.resume(edit self, traced: Trace, number: Size, input: [u8]) -> Run {
  claim @screened is none or @screened == old @screened

  checkpoint = traced.checkpoints[min(number, traced.checkpoints.size - 1)]
  if checkpoint.counts_end < @counts_end or checkpoint.patches_end < @patches_end { @restart() }

  @hits.rewind()
  @suspects |= @hits.share(traced.counts[@counts_end..checkpoint.counts_end])
  @memory.rewind(traced.patches[@patches_end..checkpoint.patches_end])
  (@counts_end, @patches_end) = (checkpoint.counts_end, checkpoint.patches_end)

  depth = checkpoint.start.depth
  @stack[..depth].copy_from(traced.returns[checkpoint.returns_at..][..depth])
  @counted(
    engine.run(@code.quick.value, checkpoint.start, input, edit @stack, edit @memory, edit @hits)
  )
}

inline fn Runner.counted(edit self, made: Run) -> Run {
  @steps += made.steps
  made
}

// Returns whether the latest run reached something that `seen` doesn't have. It looks only where
// the counts have changed since it last found nothing, so between restarts, `seen` mustn't shrink.
pub inline fn Runner.extends(edit self, seen: Coverage) -> Bool {
  proved require if @screened is some(earlier) { earlier.is_within(seen) }
  claim result == any branch, count in @hits.counts { seen.is_new(branch, count) }
  claim @screened == seen and @hits == old @hits

  prove every branch, count in @hits.shared {
    if seen.is_new(branch, count) { is_in(@suspects, branch) }
  } by {
    if @screened is some(earlier) {
      coverage.growing_makes_nothing_new(earlier, seen, branch, count)
    }
  }

  prove every branch, count in @hits.counts {
    if seen.is_new(branch, count) { is_in(@suspects | @hits.touched, branch) }
  }

  touched = @hits.touched
  extended = seen.extended_regions(@hits, @suspects | touched)
  @suspects &= extended | touched
  @screened = proof_only(seen)
  extended != 0
}
