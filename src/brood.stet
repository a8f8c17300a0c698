// Some inputs that were made from one parent. They're run in the order of the checkpoints that they
// start from, so the runner passes along the parent's trace only once.
import ./drafts { Drafts }
import ./hangs { Resumed, Triage }
import ./machine { Outcome }
import ./runner { Runner }
import ./trace { Trace }

pub const max_children = 64

// Large children are tried a few at a time, so that they don't take 64 times the memory.
const max_bytes = 1 << 17

pub type Brood {
  drafts: Drafts = Drafts(),
  pub readonly size: Size = 0,
  // Each child ends where the next starts.
  starts: [Size; max_children + 1] = [0; max_children + 1],
}

pub fn Brood.new() -> Brood { Brood {} }

pub inline fn Brood.is_full(self) -> Bool { @size == max_children or @starts[@size] >= max_bytes }

pub inline fn Brood.child(self, number: Size) -> [u8] {
  require number < @size

  @drafts.all()[@starts[number]..@starts[number + 1]]
}

pub fn Brood.clear(edit self) {
  @drafts.clear()
  @size = 0
}

// `make` adds the child to the drafts.
pub inline fn Brood.add(edit self, make: fn(edit Drafts)) {
  make(edit @drafts)
  @size += 1
  @starts[@size] = @drafts.start + @drafts.size
}

// Runs every child from its parent's trace. Returns a bit for each one that `is_wanted` picks and
// the triage doesn't drop, and for each that has to be run from the start before anyone can tell.
// For a run that doesn't fail, `is_wanted` has to go by the hits and the outcome alone.
pub simd fn Brood.screen(
  self,
  edit runner: Runner,
  traced: Trace,
  fresh_triage: Triage,
  is_wanted: fn(edit Runner, Outcome, [u8]) -> Bool,
) -> u64 {
  proved require runner.is_restarted()

  var picked: u64 = 0, triage = fresh_triage
  in_order = sorted(@keys(traced), @size)
  for key in in_order[..@size] {
    // `is_wanted` mustn't put the runner on another trace.
    invariant runner.is_along(traced)

    (checkpoint, number) = (u32(key) / max_children, u32(key) % max_children)
    child = @child(number)
    outcome = runner.resume(traced, checkpoint, child, triage.cutoff) else {
      picked |= u64(1) << number
      continue
    }

    wanted = is_wanted(edit runner, outcome, child)
    resumed = Resumed { child, checkpoint, outcome, is_wanted: wanted }
    match triage.judge(edit runner, traced, resumed) {
      :pick => picked |= u64(1) << number
      :skip => {}

      // The children that do all that their parent did are alike, and they come last.
      :skip_all_alike => if checkpoint == traced.checkpoints.size { break }
    }
  }

  picked
}

// Each child's key is its checkpoint's number times `max_children`, plus its own number.
simd fn Brood.keys(self, traced: Trace) -> [i32; max_children] {
  var shared = [u32(0); max_children], sizes = [u32(0); max_children]
  for number in 0..@size {
    size = @starts[number + 1] - @starts[number]
    sizes[number] = u32(size)
    shared[number] = u32(traced.leeway.fitting_bytes(@drafts.all()[@starts[number]..], size))
  }

  checkpoints = traced.checkpoints_for(shared, sizes)
  var keys = [i32(0); max_children]
  for number in 0..max_children {
    keys[number] = i32(Int(checkpoints[number]) * max_children + number)
  }

  keys
}

// Sorts the first `count` keys, which all differ. Counting the smaller ones for each takes no
// branches.
simd fn sorted(keys: [i32; max_children], count: Size) -> [i32; max_children] {
  var ranks = [i32(0); max_children], in_order = keys
  for key in keys[..count] {
    for k in 0..max_children { ranks[k] += i32(Int(key < keys[k])) }
  }

  for k in 0..count { in_order[ranks[k]] = keys[k] }
  in_order
}
