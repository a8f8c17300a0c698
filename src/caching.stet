// Hints for the processor's caches.

const line_bytes = 64

// The processor follows on by itself through a longer list.
const max_lines = 48

pub inline fn prefetch<T: Any>(items: [T], item_bytes: Size) {
  for line in 0..min(max_lines, (items.size * item_bytes).ceil_div(line_bytes)) {
    items.prefetch(line * line_bytes / item_bytes)
  }
}
