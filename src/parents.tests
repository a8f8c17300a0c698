import random
import ./coverage { Goal }

// Its tests have these sizes, and each takes so many steps.
fn pool_of(sizes: [Size], steps: Size) -> Pool {
  var pool = Pool([[]], sizes.size, 1024)
  for branch, size in sizes {
    goals: List<Goal> = [Goal { branch: u32(branch), ranges: 1 }]
    pool.offer(Frozen.of(Case { input: List.filled(size, 0), goals, steps }))
  }

  pool
}

test "large tests divide a fixed amount of work evenly, however early they were found" {
  (size, steps) = (each(100_000, 1_000_000), each(0, 1_000_000))
  pool = pool_of([size, 1, 2, 3, 4, 5, 4096, size + 1], steps)
  var draws = Draws(random.new(1)), children = Map<Size, Int>()
  for _ in 0..100_000 {
    parent = pool.choose(edit draws)
    share = parent.share(64, edit draws)
    expect share == 64 or parent.input.size > 4096
    children.get_or_insert(parent.input.size, 0) += share
  }

  for large in [size, size + 1] {
    steps_for_each_run = (children.get(large) else 0) * (steps + size / 8) / (64 * 100_000)
    expect 100 < steps_for_each_run < 140
  }
}
