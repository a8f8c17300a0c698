// With the last of these limits, a quarter of the draws are replaced.
table Limit | value: Int {
  one       | 1
  two       | 2
  odd       | 1001
  huge      | 3 << 61
}

test "it gives the generator's numbers" (seed: u64, requests: List<(Bool, Limit)>) {
  var rng = random.new(seed), draws = Draws(rng)
  for _ in 0..20 {
    expect draws.next() == rng.next()
    for (is_needed, limit) in requests {
      drawn = draws.below_if(is_needed, limit.value)
      if is_needed { expect drawn == rng.below(limit.value) }
    }
  }
}
