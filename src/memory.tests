// The last page is only partly there.
const size = 2 * page_size + 10

fn patterned_memory() -> Memory { Memory(Frozen.of(List.filled_by(size, i => u8(i % 251)))) }

test "numbers are little-endian, and a store keeps a value's low bytes" {
  var memory = patterned_memory()
  expect memory.store(1, 2, 0xaabb_ccdd)
  expect memory.bytes[..4] == [0, 0xdd, 0xcc, 3]
  expect load(memory.bytes, 0, 4) == 0x03cc_dd00
  expect load(memory.bytes, 2, 2) == 0x03cc and load(memory.bytes, 1, 1) == 0xdd
}

test "an access that's partly outside is refused" {
  var memory = patterned_memory()
  width: Width = each(1, 2, 4)
  at = each(-1, size - width + 1)
  expect load(memory.bytes, at, width) is none
  expect not memory.store(at, width, 7)
  expect memory.bytes == memory.image.value
}

test "only the pages that were written to are due for a reset" {
  var memory = patterned_memory()
  expect memory.store(page_size - 1, 2, 0) and memory.store(3, 1, 0)
  expect memory.dirty_pages == [0, 1]

  memory.reset()
  expect memory.bytes == memory.image.value
  expect memory.dirty_pages.is_empty() and memory.is_dirty == [false, false, false]
}

type Edge = Int where 0 <= it <= 3
type Nudge = Int where -4 <= it <= 4
type Step = store(Edge, Nudge, Width, u32) | reset

test "it agrees with a plain list that's copied whole at each reset" (steps: List<Step>) {
  var memory = patterned_memory(), model = copy memory.bytes
  for step in steps {
    match step {
      :store(edge, nudge, width, value) => {
        at = min(edge * page_size, size) + nudge
        fits = at >= 0 and at + width <= size
        expect memory.store(at, width, value) == fits
        if fits { model[at..at + width].copy_from(value.le_bytes()[..width]) }
      }
      :reset => {
        memory.reset()
        model = patterned_memory().bytes
      }
    }

    expect memory.bytes == model
  }
}
