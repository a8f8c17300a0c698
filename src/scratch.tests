// The last page is only partly there.
const size = 2 * page_size + 10

fn pattern() -> List<u8> { List.filled_by(size, i => u8(i % 251)) }

// Returns what a load gives, and whether that's doubtful.
fn Scratch.peek(edit self, at: Int, width: Width = 1) -> (u32?, Bool) {
  value = @load(u32.wrap(at), width) catch _ { return (none, true) }
  (value, false)
}

test "a page is ignored until it's loaded from, and kept after the next reset" {
  var scratch = Scratch(Frozen.of(pattern()))
  expect scratch.store(3, 1, 99) and scratch.saved_pages.is_empty()
  expect scratch.peek(3).1 and scratch.peek(3).1

  scratch.reset()
  expect scratch.peek(3) == (3, false)
  expect scratch.store(3, 1, 99) and scratch.store(page_size, 1, 99)
  expect scratch.peek(3) == (99, false) and scratch.saved_pages.map(page => page.number) == [0]
}

test "only a stale patch's own bytes are doubtful, until the reset" {
  var scratch = Scratch(Frozen.of(pattern()))
  scratch.want_all()
  scratch.reset()
  scratch.rewind([Patch { ..Patch.of(pattern(), 1), is_stale: true }])
  scratch.rewind([Patch.of(pattern(), 1)])
  expect [7, 8, 15, 16].map(at => scratch.peek(at).1) == [false, true, true, false]
  expect scratch.peek(7, 2).1
  scratch.reset()
  expect scratch.peek(8) == (8, false)
}

type Edge = Int where 0 <= it <= 3
type Nudge = Int where -4 <= it <= 4
type Action = load | store(u32) | patch(u8) | rewind | reset

test "a load that's trusted agrees with plain lists" (steps: List<(Action, Edge, Nudge, Width)>) {
  var scratch = Scratch(Frozen.of(pattern())), shared = pattern(), model = pattern()
  for (action, edge, nudge, width) in steps.repeat(3) {
    at = min(edge * page_size, size) + nudge
    fits = at >= 0 and at + width <= size
    match action {
      :load => {}
      :store(value) => {
        expect scratch.store(u32.wrap(at), width, value) == fits
        if fits { model[at..at + width].copy_from(value.le_bytes()[..width]) }
      }
      :patch(byte) => if fits {
        shared[at] = byte
        scratch.rewind([Patch.of(shared, u32(at / patch_size))])
        model = copy shared
      }
      :rewind => {
        scratch.rewind([])
        model = copy shared
      }
      :reset => {
        scratch.reset()
        (shared, model) = (pattern(), pattern())
      }
    }

    (value, is_doubtful) = scratch.peek(at, width)
    if not is_doubtful { expect value == memory.load(model, at, width) }
  }
}
