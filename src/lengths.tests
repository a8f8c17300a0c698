import random
import ./plain_mutation

test "it stretches as the plain version does" (parent: List<u8>, size: u16, seed: u64) {
  var rng = random.new(seed), draws = Draws(rng)
  for _ in 0..10 {
    expect stretch(parent, size % 1000, edit draws)
      == plain_mutation.stretch(parent, size % 1000, edit rng)
  }
}

test "a parent is filled out at its end or inside, by repeating a byte or what comes before" {
  var draws = Draws(random.new(1))
  made = Set.of(List.filled_by(20_000, _ => stretch("<ab>", 8, edit draws).utf8_lossy()))
  expect ["<ab>----", "<a----b>", "<ab>>>>>", "<ababab>", "<ab><ab>"].all(text => made.has(text))
}

test "the default runs sweep every size up to 150,000" {
  var draws = Draws(random.new(1)), swept = Set<Size>()
  for round in 0..10_000_000 / 4096 { swept.extend(sweep(round, 150_000, edit draws)) }
  expect swept.size == 150_001
}

test "the largest --max-size is tried now and then, and what's picked averages under 4 MB" {
  limits = List.filled_by(2048, round => limit(round, 1 << 30))
  expect limits.count(size => size == 1 << 30) == 4 and limits.sum() / 2048 < 4_000_000
}
