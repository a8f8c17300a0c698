// Tells a hang from an input that's only slow. With --steps, a mutated input that's cut off may be
// either, so it's run again with the parser's own limit:
// - If it runs out of those steps too, it's a hang, which is a failure like any other.
// - If it ends, it's slow, and is dropped, whatever it reached. The command warns of that.
//
// The second run may be very long, so it's made only for an input that would be wanted as a hang.
import ./engine
import ./machine { Failure, Outcome }
import ./runner { Runner }
import ./trace { Trace }

pub data Trial {
  outcome: Outcome,  // How it ended within the cutoff.
  is_slow: Bool,
  steps: Size,  // How far it had to be run, which is beyond the cutoff if there was a second run.
}

// Runs a mutated input from the start. Unless that fails, the runner is left with its hits.
pub fn run(
  edit runner: Runner,
  input: [u8],
  cutoff: u32?,
  is_wanted: fn(Failure) -> Bool,
) -> Trial {
  outcome = runner.run(input, cutoff)
  is_suspect =
    outcome is :failed(failure) and runner.is_cut_off(outcome, cutoff) and is_wanted(failure)
  is_slow = is_suspect and runner.run(input) != engine.out_of_steps
  Trial { outcome, is_slow, steps: runner.input_steps }
}

// Decides which of one brood's children have to be given to `run`. Those are the ones that are
// wanted, less some that are slow, since that's much cheaper to tell from a checkpoint.
pub data Triage {
  cutoff: u32? = none,
  has_dropped_slow: Bool = false,  // Whether `run` has found a slow input yet.
  has_met_hang: Bool = false,
}

// A child that has been run from one of its parent's checkpoints, within the cutoff.
pub data Resumed { child: [u8], checkpoint: Size, outcome: Outcome, is_wanted: Bool }

// `skip_all_alike` says that no other child that does just what this one did need be picked.
pub type Verdict = pick | skip | skip_all_alike

pub inline fn Triage.judge(
  edit self,
  edit runner: Runner,
  traced: Trace,
  resumed: Resumed,
) -> Verdict {
  proved require runner.is_along(traced)
  claim runner.is_along(traced)
  claim runner.screened is none or runner.screened == old runner.screened

  if not runner.is_cut_off(resumed.outcome, @cutoff) {
    return if resumed.is_wanted { :pick } else { :skip_all_alike }
  }

  // Which slow children are dropped below depends on what this core has run before. The warning
  // mustn't, so the first is left to `run`. A shorter child may be wanted where this one isn't.
  if not @has_dropped_slow {
    return if resumed.is_wanted { :pick } else { :skip }
  }

  if not resumed.is_wanted { return :skip_all_alike }

  // A hang takes all of the parser's steps, and after one, the rest may no longer be wanted.
  if @has_met_hang { return :pick }

  whole = resume_whole(edit runner, traced, resumed.checkpoint, resumed.child)
  @has_met_hang = whole == engine.out_of_steps
  if @has_met_hang or whole is none { :pick } else { :skip_all_alike }
}

// It's kept out of the screening loop, so that a search with no cutoff pays nothing for it.
simd fn resume_whole(
  edit runner: Runner,
  traced: Trace,
  checkpoint: Size,
  child: [u8],
) -> Outcome? {
  proved require runner.is_along(traced)
  claim runner.is_along(traced)
  claim runner.screened is none or runner.screened == old runner.screened

  runner.resume(traced, checkpoint, child)
}

// Returns the cutoff for shrinking a mutated input that fails. A hang has to stay one, and not just
// be slow.
pub fn cutoff_for_shrinking(failure: Failure, cutoff: u32?) -> u32? {
  if failure.fault == :out_of_steps { none } else { cutoff }
}
