// Some inputs that were made from one parent. They're run in the order of the checkpoints that they
// start from, so the runner passes along the parent's trace only once.
import ./drafts { Drafts }
import ./engine
import ./machine { Outcome }
import ./runner { Runner }
import ./trace { Trace }

pub const max_children = 64

// Large children are tried a few at a time, so that they don't take 64 times the memory.
const max_bytes = 1 << 17

pub type Brood {
  drafts: Drafts = Drafts(),
  pub readonly size: Size = 0,
  // Each child ends where the next starts.
  starts: [Size; max_children + 1] = [0; max_children + 1],
}

pub fn Brood.new() -> Brood { Brood {} }

pub inline fn Brood.is_full(self) -> Bool { @size == max_children or @starts[@size] >= max_bytes }

pub inline fn Brood.child(self, number: Size) -> [u8] {
  require number < @size

  @drafts.all()[@starts[number]..@starts[number + 1]]
}

pub fn Brood.clear(edit self) {
  @drafts.clear()
  @size = 0
}

// `make` adds the child to the drafts.
pub inline fn Brood.add(edit self, make: fn(edit Drafts)) {
  make(edit @drafts)
  @size += 1
  @starts[@size] = @drafts.start + @drafts.size
}

// Runs every child from its parent's trace. Returns a bit for each one that `is_wanted` picks, and
// for each that has to be run from the start before anyone can tell. For a run that doesn't fail,
// `is_wanted` has to go by the hits and the outcome alone. With `may_drop_slow`, a child that's cut
// off may get no bit if it's only slow. Which ones do depends on what the runner ran before.
pub simd fn Brood.screen(
  self,
  edit runner: Runner,
  traced: Trace,
  cutoff: u32?,
  may_drop_slow: Bool,
  is_wanted: fn(edit Runner, Outcome, [u8]) -> Bool,
) -> u64 {
  proved require runner.is_restarted()

  var wanted: u64 = 0, rules_out = may_drop_slow
  in_order = sorted(@keys(traced), @size)
  for key in in_order[..@size] {
    // `is_wanted` mustn't put the runner on another trace.
    invariant runner.is_along(traced)

    (checkpoint, number) = (u32(key) / max_children, u32(key) % max_children)
    child = @child(number)
    resumed = runner.resume(traced, checkpoint, child, cutoff)
    var is_picked = resumed is not some(outcome) or is_wanted(edit runner, outcome, child)

    // It's much cheaper to rule out a hang from here than from the start. But a real one takes all
    // of the parser's steps, so any after that are left to the caller, which may not need them.
    if is_picked and rules_out and resumed is some(cut) and runner.is_cut_off(cut, cutoff) {
      whole = resume_whole(edit runner, traced, checkpoint, child)
      rules_out = whole != engine.out_of_steps
      is_picked = not rules_out or whole is none
    }

    if is_picked {
      wanted |= u64(1) << number
    } else if checkpoint == traced.checkpoints.size
        and (may_drop_slow or resumed != engine.out_of_steps) {
      // This child did all that its parent did, and so would the rest. But if it was cut off, a
      // shorter one may be wanted.
      break
    }
  }

  wanted
}

// It's kept out of the loop above, so that a search with no cutoff pays nothing for it.
simd fn resume_whole(
  edit runner: Runner,
  traced: Trace,
  checkpoint: Size,
  child: [u8],
) -> Outcome? {
  proved require runner.is_along(traced)
  claim runner.is_along(traced)
  claim runner.screened is none or runner.screened == old runner.screened

  runner.resume(traced, checkpoint, child)
}

// Each child's key is its checkpoint's number times `max_children`, plus its own number.
simd fn Brood.keys(self, traced: Trace) -> [i32; max_children] {
  var shared = [u32(0); max_children], sizes = [u32(0); max_children]
  for number in 0..@size {
    size = @starts[number + 1] - @starts[number]
    sizes[number] = u32(size)
    shared[number] = u32(traced.leeway.fitting_bytes(@drafts.all()[@starts[number]..], size))
  }

  checkpoints = traced.checkpoints_for(shared, sizes)
  var keys = [i32(0); max_children]
  for number in 0..max_children {
    keys[number] = i32(Int(checkpoints[number]) * max_children + number)
  }

  keys
}

// Sorts the first `count` keys, which all differ. Counting the smaller ones for each takes no
// branches.
simd fn sorted(keys: [i32; max_children], count: Size) -> [i32; max_children] {
  var ranks = [i32(0); max_children], in_order = keys
  for key in keys[..count] {
    for k in 0..max_children { ranks[k] += i32(Int(key < keys[k])) }
  }

  for k in 0..count { in_order[ranks[k]] = keys[k] }
  in_order
}
