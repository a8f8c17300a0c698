// Cuts the bytes that don't matter out of an input. The caller says what has to stay the same.

// A long input is tried at only about this many places for each size of cut.
const max_places = 256

const longest_short_cut = 16

type Length = Int where it >= 1

// An input before and after some bytes were cut out of it, from `at` on.
pub data Cut { before: [u8], after: [u8], at: Size }

// Tries cuts of half the input, then a quarter, and so on. It's quick enough to use on every find.
pub fn trim(input: [u8], is_same: fn(Cut) -> Bool) -> List<u8> {
  var best = copy input, size = input.size
  while size >= max(1, best.size / max_places) {
    cut_where_possible(edit best, size, size, is_same)
    size /= 2
  }

  best
}

// Also tries short cuts of every size, and so can remove a whole field or record wherever it lies.
pub fn minimize(input: [u8], is_same: fn(Cut) -> Bool) -> List<u8> {
  var best = copy input
  loop {
    size_before = best.size
    best = trim(best, is_same)
    for size in reverse 1..=longest_short_cut {
      cut_where_possible(edit best, size, max(1, best.size / max_places), is_same)
    }

    // On a long input, a pass that gains little isn't worth repeating.
    if size_before - best.size <= size_before / max_places { return best }
  }
}

fn cut_where_possible(edit best: List<u8>, size: Size, stride: Size, is_same: fn(Cut) -> Bool) {
  require size >= 1, stride >= 1

  var candidate = List<u8>(), at = 0, cut: Length = size
  make_cut(edit candidate, best, at, cut)
  while at < best.size {
    decreases (max(0, best.size - at), cut)

    if is_same(Cut { before: best, after: candidate, at }) {
      best.remove_range(at, min(at + cut, best.size))

      // Without this, a long run of records would take a try for each one.
      cut *= 2
      make_cut(edit candidate, best, at, cut)
    } else if cut > size {
      cut = size
      make_cut(edit candidate, best, at, cut)
    } else {
      // Moving the cut along changes only the bytes that it passes, so only those are copied.
      next = min(at + stride, best.size)
      candidate.grow_to(next, 0)
      candidate[at..next].copy_from(best[at..next])
      at = next
    }
  }
}

fn make_cut(edit candidate: List<u8>, input: [u8], at: Size, size: Size) {
  candidate.clear()
  candidate.extend(input[..at])
  candidate.extend(input[min(at + size, input.size)..])
}
