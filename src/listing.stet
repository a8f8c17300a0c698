// Ops that can't run forever. The engine spends fuel only when it jumps, and a jump forward gives
// some back, so a slip in laying ops out could make a loop that costs nothing.
//
// To rule that out, each op is given a mark. Every way from one op to another has to lead to a
// higher mark, or else cost more fuel than the marks that it goes back are worth.
import ./ops { Kind, Op }

pub const marks_per_step = 3

pub type Listing { pub readonly ops: List<Op>, pub readonly marks: List<Size> }
  claim every at in 0..@ops.size { is_sound(@ops, @marks, at) }

// Returns none if the marks don't show that every run ends.
pub fn Listing.checked(take all: List<Op>, take marks: List<Size>) -> Listing? {
  for at in 0..all.size {
    invariant every done in 0..at { is_sound(all, marks, done) }

    if not is_sound(all, marks, at) { return none }
  }

  Listing { ops: all, marks }
}

pub fn Listing.empty() -> Listing { Listing { ops: [], marks: [] } }

// This gets smaller with every op that's run.
pub spec fn Listing.reserve(self, at: Size, fuel: Int) -> Int {
  marks_per_step * fuel + Size.largest() - mark_of(@marks, at)
}

fn is_sound(all: [Op], marks: [Size], at: Size) -> Bool {
  require at < all.size

  ops.each_part(all[at].kind, (part, place) => makes_headway(all, marks, at + place, part))
}

// Whether the op at `at` makes headway when it's run as this kind, whichever way it goes.
pub fn makes_headway(all: [Op], marks: [Size], at: Size, kind: Kind) -> Bool {
  op = all.get(at) else return false
  here = mark_of(marks, at)
  by_falling = mark_of(marks, at + 1) > here
  by_jumping = mark_of(marks, op.target) + marks_per_step * Int(op.cost) > here
  match kind {
    :accept | :reject | :fail_check => true
    :jump => by_jumping
    :test | :compare => by_falling and by_jumping

    // A return pays for going back to mark 0, and its call refunds `y` for the way from there to
    // op `x`.
    :return_to_caller => marks_per_step * Int(op.cost) > here
    :call => by_jumping and marks_per_step * Int(op.y) <= mark_of(marks, op.x)
    else => by_falling
  }
}

fn mark_of(marks: [Size], at: Int) -> Size { marks.get(at) else 0 }
