// A machine that's used again and again, with the hit counts of its latest run.
import ./comparisons { Comparisons, Pair, Recorder }
import ./coverage { Hits }
import ./engine
import ./machine { Machine, Outcome }
import ./memory { Memory }
import ./ops { Code }
import ./program { Program }

pub type Runner {
  machine: Machine,
  recorder: Recorder,
  code: Code,
  memory: Memory,
  pub readonly hits: Hits,
}

pub fn Runner.new(parser: Frozen<Program>) -> Runner {
  Runner {
    machine: Machine(parser),
    recorder: Recorder(parser.branches.size),
    code: ops.translate(parser.value),
    memory: Memory(parser.image),
    hits: Hits(ops.map_size(parser.value)),
  }
}

pub fn Runner.run(edit self, input: [u8]) -> Outcome {
  @hits.clear()
  @memory.reset()
  engine.run(@code, input, edit @memory, edit @hits)
}

// Runs the input to see what it's compared with. That's slower, so ordinary runs don't do it.
pub fn Runner.comparisons(edit self, input: [u8]) -> Comparisons {
  _ = @machine.run(input, (branch, left, right) => @recorder.record(branch, Pair { left, right }))
  @recorder.finish()
}
