// Tries inputs of any size up to --max-size. Mutations add only a little at a time, and an input
// that's merely longer isn't kept, so they would never get there.
import ./budget { steps_for_lengths, turns_per_round }
import ./comparisons { Comparisons }
import ./draws { Draws }
import ./parents { Pool }
import ./runner { Runner }

// In each round, two turns begin by trying this many sizes of one stretched input.
const sizes_per_turn = 64
const picking_turn = 1
const sweeping_turn = 2

// The sweep starts again after this size.
const max_swept = 1 << 20

// A long input takes long to make and run, so a size that's twice as large is picked in half as
// many rounds. But some rounds, and the first of all, have no limit but --max-size.
const usual_limit = 1 << 17
const rounds_per_unlimited = 512

const max_pattern = 64

// Begins a turn by giving inputs of many sizes to `try_input`, which returns the steps that each
// needed. Returns how many of the turn's runs that took, which in most turns is none.
pub fn explore(
  pool: Pool,
  edit runner: Runner,
  turn: Size,
  runs: Size,
  edit draws: Draws,
  try_input: fn(edit Runner, [u8]) -> Size,
) -> Size {
  (round, place) = (turn / turns_per_round, turn % turns_per_round)
  if place != picking_turn and place != sweeping_turn { return 0 }

  (chosen, largest) = (pool.choose(edit draws), limit(round, pool.max_size))
  parent = if chosen.input.size <= largest { chosen } else { chosen.made_small() }
  sizes = if place == sweeping_turn {
    sweep(round, pool.max_size, edit draws)
  } else if parent.shelved is some(traced) {
    pick(largest, parent.input.size, traced.compared, edit draws)
  } else {
    pick(largest, parent.input.size, runner.trace(parent.input).compared, edit draws)
  }

  // The others are the beginnings of the longest, so they needn't be copied.
  longest = stretch(parent.input, sizes.max() else 0, edit draws)
  var steps = 0
  for made, size in sizes.first_items(runs) {
    if steps >= steps_for_lengths { return made }
    needed = try_input(edit runner, longest[..size])
    if made > 0 { steps += needed }
  }

  min(runs, sizes.size)
}

fn limit(round: Size, max_size: Size) -> Size {
  claim result <= max_size
  claim if round == 0 { result == max_size }

  place = round % rounds_per_unlimited
  if place == 0 { max_size } else { min(max_size, usual_limit << u64(place).trailing_zeros()) }
}

// Returns the limit, and then sizes at random and sizes that might turn one of the parent's
// comparisons the other way.
fn pick(limit: Size, parent_size: Size, compared: Comparisons, edit draws: Draws) -> List<Size> {
  claim result.has(limit) and every size in result { size <= limit }

  var sizes: List<Size> = [limit]
  for _ in 1..sizes_per_turn {
    var size = draws.below(limit + 1)
    if draws.below(2) == 0 and compared.choose(edit draws) is some(pair) {
      // Either side may grow with the size, and the answer may change one short or one beyond.
      gap = (Int(pair.left) - pair.right) * (2 * draws.below(2) - 1)
      wanted = parent_size + gap + draws.below(3) - 1
      if 0 <= wanted <= limit { size = wanted }
    }

    sizes.push(size)
  }

  sizes
}

// Returns the next few of all the sizes. They begin anywhere, since only the first may be tried.
fn sweep(round: Size, max_size: Size, edit draws: Draws) -> List<Size> {
  claim every size in result { size <= max_size }

  count = min(max_size, max_swept) + 1
  (first, turned) = (round % count * sizes_per_turn, draws.below(sizes_per_turn))
  List.filled_by(sizes_per_turn, k => (first + (turned + k) % sizes_per_turn) % count)
}

// Cuts the parent to this size, or fills it out, at its end or inside it. The filling repeats a
// random byte, or the bytes just before it, which may be a whole record.
fn stretch(parent: [u8], size: Size, edit draws: Draws) -> List<u8> {
  claim result.size == size

  kept = parent.first_items(size)
  at = if draws.below(2) == 0 { kept.size } else { draws.below(kept.size + 1) }
  end = size - (kept.size - at)
  var stretched = List.filled(size, u8.wrap(draws.next()))
  stretched[..at].copy_from(kept[..at])
  stretched[end..].copy_from(kept[at..])
  if at > 0 and draws.below(2) == 0 {
    start = at - 1 - draws.below(min(at, 1 << draws.below(u64(max_pattern).bit_width())))
    var filled = at
    while filled < end {
      count = min(filled - start, end - filled)
      stretched.copy_items(start, filled, count)
      filled += count
    }
  }

  stretched
}
