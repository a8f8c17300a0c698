import ./fixtures { runner_for }
import ./plain_search { free }
import ./random_parsers

fn expect_plain_answer(source: Str, input: [u8]) {
  var runner = runner_for(source)
  outcome = runner.run(input)
  if outcome is :failed(_) { return }
  reached = runner.hits.coverage()
  case = trimmed_case(edit runner, input)
  expect case.input == shrink.trim(
    input,
    cut => free(runner.run(cut.after) == outcome and runner.hits.coverage() == reached),
  )
}

test "it trims as it would if each try ran from the start" (seed: u64, input: List<u8>) {
  expect_plain_answer(random_parsers.forward_source(seed), input.first_items(40))
}

const json = embed "../examples/json.asm"

test "it trims as it would from the start, where many cuts work" {
  expect_plain_answer(json.utf8_lossy(), `["a text that is longer than it need be",       1234567]`)
}

test "it trims as it would from the start, where a cut leads to a page that was ignored" {
  source = "buffer blank 256\ndata mark 1\nr2 = u8[r0]\nr2 = r2 & 1\nr2 = u8[blank + r2 + 255]\ncheck r2 == 0\naccept"
  expect_plain_answer(source, [0, 1])
}

test "it makes no cut that takes the input past the cutoff" {
  // Both sizes go round more than 128 times, but a single byte takes 1,402 steps, and two take 402.
  source = "r2 = r1 * 500\nagain:\nr2 = r2 + 1\nif r2 < 1200 goto again\naccept"
  var runner = runner_for(source)
  (cutoff, size) = each((402, 2), (1401, 2), (1402, 1), (2402, 0))
  expect trimmed_case(edit runner, "ab", u32(cutoff)).input.size == size
}
