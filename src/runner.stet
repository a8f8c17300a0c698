// A machine that's used again and again, with the hit counts of its latest run.
import ./comparisons { Comparisons, Pair }
import ./coverage { Hits }
import ./machine { Machine, Outcome }
import ./program { Program }

pub type Runner { machine: Machine, pub readonly hits: Hits }

pub fn Runner.new(parser: Frozen<Program>) -> Runner {
  Runner { machine: Machine(parser), hits: Hits(parser.branches.size) }
}

pub fn Runner.run(edit self, input: [u8]) -> Outcome {
  @hits.clear()
  @machine.run(input, (branch, _, _) => @hits.record(branch))
}

// Runs the input to see what it's compared with. That's slower, so ordinary runs don't do it.
pub fn Runner.record_comparisons(edit self, input: [u8], edit compared: Comparisons) {
  compared.clear()
  _ = @machine.run(input, (branch, left, right) => compared.record(branch, Pair { left, right }))
}
