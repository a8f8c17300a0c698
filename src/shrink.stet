// Cuts the bytes that don't matter out of an input. The caller says what has to stay the same.
import ./budget { cut_bytes_per_step, work_for_shrinking }

// A long input is tried at only about this many places for each size of cut.
const max_places = 256

const longest_short_cut = 16

type Length = Int where it >= 1

// An input before and after some bytes were cut out of it, from `at` on.
pub data Cut { before: [u8], after: [u8], at: Size }

// Whether a cut has changed nothing that matters, and how much work it took to tell.
pub data Verdict { is_same: Bool, work: Size }

// Tries cuts of half the input, then a quarter, and so on. It's quick enough to use on every find.
pub fn trim(input: [u8], judge: fn(Cut) -> Verdict, work: Size = work_for_shrinking) -> List<u8> {
  var shrinker = Shrinker { best: input, work_left: work }
  shrinker.cut_by_halves(judge)
  shrinker.best
}

// Also tries short cuts of every size, and so can remove a whole field or record wherever it lies.
pub fn minimize(
  input: [u8],
  judge: fn(Cut) -> Verdict,
  work: Size = work_for_shrinking,
) -> List<u8> {
  var shrinker = Shrinker { best: input, work_left: work }
  loop {
    decreases shrinker.best.size

    size_before = shrinker.best.size
    shrinker.cut_by_halves(judge)
    for size in reverse 1..=longest_short_cut {
      shrinker.cut_where_possible(size, max(1, shrinker.best.size / max_places), judge)
    }

    // On a long input, a pass that gains little isn't worth repeating.
    if size_before - shrinker.best.size <= size_before / max_places { return shrinker.best }
  }
}

type Shrinker { best: List<u8>, candidate: List<u8> = [], work_left: Int }

fn Shrinker.cut_by_halves(edit self, judge: fn(Cut) -> Verdict) {
  var size = @best.size
  while size >= max(1, @best.size / max_places) {
    @cut_where_possible(size, size, judge)
    size /= 2
  }
}

fn Shrinker.cut_where_possible(edit self, size: Size, stride: Size, judge: fn(Cut) -> Verdict) {
  require size >= 1, stride >= 1

  if @work_left <= 0 { return }
  var at = 0, cut: Length = size
  @make_cut(at, cut)
  while at < @best.size and @work_left > 0 {
    decreases (max(0, @best.size - at), cut)

    verdict = judge(Cut { before: @best, after: @candidate, at })
    @work_left -= verdict.work
    if verdict.is_same {
      @best.remove_range(at, min(at + cut, @best.size))
      @work_left -= (@best.size - at) / cut_bytes_per_step

      // Without this, a long run of records would take a try for each one.
      cut *= 2
      @make_cut(at, cut)
    } else if cut > size {
      cut = size
      @make_cut(at, cut)
    } else {
      // Moving the cut along changes only the bytes that it passes, so only those are copied.
      next = min(at + stride, @best.size)
      @candidate.grow_to(next, 0)
      @candidate[at..next].copy_from(@best[at..next])
      @work_left -= (next - at) / cut_bytes_per_step
      at = next
    }
  }
}

fn Shrinker.make_cut(edit self, at: Size, size: Size) {
  @candidate.clear()
  @candidate.extend(@best[..at])
  @candidate.extend(@best[min(at + size, @best.size)..])
  @work_left -= @candidate.size / cut_bytes_per_step
}
