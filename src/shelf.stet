// The traces of the first so many inputs in a list that only grows. A parent is chosen thousands of
// times, so its trace is worth keeping, as long as there's room.
import ./trace { Trace }

// While the list keeps growing, one input in this many may wait for its trace, since waking the
// threads for just a few costs more than having them saves.
const inputs_per_gap = 256

pub type Shelf { traces: List<Trace> = [], room: Int, last_count: Size = 0 }

pub fn Shelf.new(max_bytes: Size) -> Shelf { Shelf { room: max_bytes } }

pub inline fn Shelf.get(self, number: Size) -> read Trace? { @traces.get(number) }

// Adds traces until it has `count` or it's full. `make` traces the inputs from one number up to
// another. It's asked for a few at a time, so that the shelf isn't overfilled by much.
pub fn Shelf.fill(edit self, count: Size, make: fn(Size, Size) -> List<Trace>) {
  is_growing = count > replace(edit @last_count, count)
  if is_growing and count - @traces.size <= count / inputs_per_gap { return }

  while @traces.size < count and @room > 0 {
    for traced in take make(@traces.size, min(count, @traces.size + 16)) {
      @room -= traced.byte_size()
      @traces.push(traced)
    }
  }
}
