// Trims an input that's to be kept as a test. What comes before a cut is unchanged, so each try
// starts from a checkpoint in the run of the uncut input.
import ./budget { trace_cost }
import ./collection { Case }
import ./runner { Runner }
import ./shrink { Verdict }

// The input has to pass within the cutoff, and so does what's left of it.
pub fn trimmed_case(edit runner: Runner, input: [u8], cutoff: u32? = none) -> Case {
  (step_work, outcome) = (runner.work_per_step(input), runner.run(input))
  (reached, goals) = (runner.hits.coverage(), runner.hits.goals())
  var steps = runner.input_steps, traced = runner.trace(input)

  // After a cut that works, the trace is good only up to that place. It's made again once the tries
  // that it couldn't shorten have cost as much as a new one.
  var good_bytes = input.size, wasted_steps = 0
  trimmed = shrink.trim(input, cut => {
    invariant runner.is_along(traced)

    var tracing_steps = 0
    if wasted_steps > trace_cost * steps {
      traced = runner.trace(cut.before)
      (good_bytes, wasted_steps, tracing_steps) = (cut.before.size, 0, trace_cost * steps)
    }

    checkpoint = traced.checkpoint_for(min(cut.at, good_bytes), cut.after.size)
    own_outcome =
      runner.resume(traced, checkpoint, cut.after, cutoff) else runner.run(cut.after, cutoff)
    own_steps = max(0, runner.input_steps - traced.steps_before(checkpoint))
    is_same = own_outcome == outcome and reached.matches(runner.hits)
    if cut.at > good_bytes { wasted_steps += own_steps }
    if is_same {
      (good_bytes, steps) = (min(good_bytes, cut.at), runner.input_steps)
    }

    Verdict { is_same, work: step_work * (tracing_steps + own_steps) }
  })

  Case { input: trimmed, goals, steps }
}
