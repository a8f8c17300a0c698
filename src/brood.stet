// Some inputs that were made from one parent. They're run in the order of the checkpoints that they
// start from, so the runner passes along the parent's trace only once.
import ./drafts { Drafts }
import ./machine { Outcome }
import ./runner { Runner }
import ./trace { Trace }

pub const max_children = 64

// Large children are tried a few at a time, so that they don't take 64 times the memory.
const max_bytes = 1 << 17

pub type Brood {
  drafts: Drafts = Drafts(),
  pub readonly size: Size = 0,
  // Each child ends where the next starts.
  starts: [Size; max_children + 1] = [0; max_children + 1],

  // Each child's key is its checkpoint's number times `max_children`, plus its own number.
  keys: [i32; max_children] = [0; max_children],
}

pub fn Brood.new() -> Brood { Brood {} }

pub inline fn Brood.is_full(self) -> Bool { @size == max_children or @starts[@size] >= max_bytes }

pub inline fn Brood.child(self, number: Size) -> [u8] {
  require number < @size

  @drafts.all()[@starts[number]..@starts[number + 1]]
}

pub fn Brood.clear(edit self) {
  @drafts.clear()
  @size = 0
}

// `make` adds the child to the drafts. `traced` is the parent's trace.
pub inline fn Brood.add(edit self, parent: [u8], traced: Trace, make: fn(edit Drafts)) {
  make(edit @drafts)
  child = @drafts.last()
  checkpoint = traced.checkpoint_for(child.common_prefix(parent).size, child.size)
  @keys[@size] = i32(checkpoint * max_children + @size)
  @size += 1
  @starts[@size] = @drafts.start + child.size
}

// Runs every child, and returns a bit for each one that `is_wanted` picks.
pub inline fn Brood.screen(
  self,
  edit runner: Runner,
  traced: Trace,
  is_wanted: fn(edit Runner, Outcome, [u8]) -> Bool,
) -> u64 {
  var wanted: u64 = 0
  in_order = sorted(@keys, @size)
  for key in in_order[..@size] {
    number = u32(key) % max_children
    child = @child(number)
    outcome = runner.resume(traced, u32(key) / max_children, child)
    if is_wanted(edit runner, outcome, child) { wanted |= u64(1) << number }
  }

  wanted
}

// Sorts the first `count` keys, which all differ. Counting the smaller ones for each takes no
// branches.
simd fn sorted(keys: [i32; max_children], count: Size) -> [i32; max_children] {
  var ranks = [i32(0); max_children], in_order = keys
  for key in keys[..count] {
    for k in 0..max_children { ranks[k] = ranks[k] +% i32(Int(key < keys[k])) }
  }

  for k in 0..count { in_order[ranks[k]] = keys[k] }
  in_order
}
