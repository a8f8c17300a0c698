import ./brood { Brood }
import ./fixtures { runner_for }

// It takes four steps for each byte, and hangs at a question mark.
const hanger = """
  steps 100000
  next:
    if r2 == r1 goto done
    r3 = u8[r0 + r2]
    r2 = r2 + 1
    if r3 != '?' goto next
  spin:
    goto spin
  done:
    accept
  """

// Each child is a long parent with one of these endings, so it's cut off. Returns the bits for
// those that are picked, and the steps that it took.
fn screen_endings(endings: [Text]) -> (u64, Int) {
  var runner = runner_for(hanger), brood = Brood()
  parent = "x".repeat(1000)
  traced = runner.trace(parent)
  for ending in endings { brood.add((edit drafts) => drafts.begin(parent + ending)) }
  triage = Triage { cutoff: 100, has_dropped_slow: true }
  picked = brood.screen(edit runner, traced, triage, (edit _, outcome, _) => outcome is :failed(_))
  (picked, runner.steps)
}

test "children that are only slow are ruled out from their checkpoints" {
  (picked, steps) = screen_endings(["a", "bb", "ccc"])
  expect picked == 0 and steps < 1000
}

test "every hang is picked, but only one is run to the parser's own limit" {
  (picked, steps) = screen_endings(["a", "b", "?", "??", "c?"])
  expect picked == 0b11100 and steps < 100_000
}

test "until a slow child has been dropped, each one that's wanted is left to the caller" {
  // It reads nothing, so every child does all that its parent did.
  var runner = runner_for("again:\nr2 = r2 + 1\nif r2 < 100 goto again\naccept"), brood = Brood()
  traced = runner.trace("parent")
  for child in ["long one", "a", "b"] { brood.add((edit drafts) => drafts.begin(child)) }
  triage = Triage { cutoff: 10 }
  expect brood.screen(edit runner, traced, triage, (edit _, _, child) => child.size < 5) == 0b110
}

test "an input that's cut off is run to its end only if it's wanted as a hang" {
  var runner = runner_for(hanger)
  (ending, is_wanted, is_slow, steps) =
    each(("", true, true, 401), ("?", true, false, 100_000), ("", false, false, 100))
  expect run(edit runner, "x".repeat(100) + ending, 100, _ => is_wanted)
    == Trial { outcome: engine.out_of_steps, is_slow, steps }
}
