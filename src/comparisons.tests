import random

fn chosen_lefts(compared: Comparisons) -> List<u32> {
  var draws = Draws(random.new(1)), lefts = Set<u32>()
  for _ in 0..500 {
    if compared.choose(edit draws) is some(pair) { lefts.add(pair.left) }
  }

  lefts.keys().sorted()
}

test "each branch keeps its latest pairs, until the run is finished" {
  var recorder = Recorder(3)
  recorder.record(0, Pair { left: 500, right: 0 })
  for n in 1..=20 { recorder.record(2, Pair { left: u32(n), right: 0 }) }
  expect [0, 1, 2].map(branch => recorder.count(branch)) == [1, 0, 20]
  expect chosen_lefts(recorder.finish()) == [13, 14, 15, 16, 17, 18, 19, 20, 500]
  expect chosen_lefts(recorder.finish()).is_empty()

  recorder.record(2, Pair { left: 7, right: 0 })
  expect chosen_lefts(recorder.finish()) == [7]
}

test "numbers of any size come back as they were" (left: u32, right: u32, shift: u8) {
  var recorder = Recorder(1), draws = Draws(random.new(1))
  pair = Pair { left: left >> (shift % 32), right: right >> (shift % 32) }
  recorder.record(0, pair)
  expect recorder.finish().choose(edit draws) == pair
}
