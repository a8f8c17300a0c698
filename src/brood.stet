// Some inputs that were made from one parent. They're run in the order of the checkpoints that they
// start from, so the runner passes along the parent's trace only once.
import ./runner { Runner }
import ./trace { Trace }
import ./machine { Outcome }

pub const max_children = 64

// Large children are tried a few at a time, so that they don't take 64 times the memory.
const max_bytes = 1 << 17

pub type Brood {
  children: List<List<u8>>,  // Those beyond `size` are kept for their memory.
  pub readonly size: Size = 0,
  bytes: Size = 0,

  // Each child's key is its checkpoint's number times `max_children`, plus its own number.
  keys: [i32; max_children] = [0; max_children],
}

pub fn Brood.new() -> Brood { Brood { children: List.filled(max_children, []) } }

pub fn Brood.is_full(self) -> Bool { @size == max_children or @bytes >= max_bytes }

pub fn Brood.child(self, number: Size) -> [u8] { @children[..@size][number] }

pub fn Brood.clear(edit self) {
  if @bytes >= max_bytes {
    for edit child in @children[1..] { child = [] }
  }

  (@size, @bytes) = (0, 0)
}

// `make` writes the child, and returns how many of its first bytes are surely the parent's.
pub inline fn Brood.add(edit self, traced: Trace, make: fn(edit List<u8>) -> Size) {
  edit child = @children[@size]
  shared = make(edit child)
  @keys[@size] = i32(traced.checkpoint_for(shared, child.size) * max_children + @size)
  @bytes += child.size
  @size += 1
}

// Runs every child, and returns a bit for each one that `is_wanted` picks.
pub inline fn Brood.screen(
  self,
  edit runner: Runner,
  traced: Trace,
  is_wanted: fn(edit Runner, Outcome, [u8]) -> Bool,
) -> u64 {
  var wanted: u64 = 0
  in_order = sorted(@keys, @size)
  for key in in_order[..@size] {
    number = u32(key) % max_children
    child = @children[number][..]
    outcome = runner.resume(traced, u32(key) / max_children, child)
    if is_wanted(edit runner, outcome, child) { wanted |= u64(1) << number }
  }

  wanted
}

// Sorts the first `count` keys, which all differ. Counting the smaller ones for each takes no
// branches.
simd fn sorted(keys: [i32; max_children], count: Size) -> [i32; max_children] {
  var ranks = [i32(0); max_children], in_order = keys
  for key in keys[..count] {
    for k in 0..max_children { ranks[k] = ranks[k] +% i32(Int(key < keys[k])) }
  }

  for k in 0..count { in_order[ranks[k]] = keys[k] }
  in_order
}
