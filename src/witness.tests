import sim
import tasks
import ./fixtures { parser_for }

// It goes round once for each byte, and fails if it finds its memory used or the input is "!".
const marker = """
  buffer mark 1
    r2 = u8[mark]
    u8[mark] = 1
  next:
    r1 = r1 - 1
    if r1 > 0 goto next
    r3 = u8[r0 + r2]
    r3 = r3 - '!'
    r3 = 1 / r3
    accept
  """

fn is_confirmed(input: Str, goals: [(u32, u8)]) -> Bool {
  case = Case {
    input: input.bytes,
    goals: goals.map(((branch, ranges)) => Goal { branch, ranges }),
  }

  parser = parser_for(marker)
  tasks.isolated(() => {
    var used = Machine(parser)
    _ = goals_on(edit used, "earlier")
    confirm(edit used, case)
  }) catch _ {
    return false
  }

  true
}

fn expect_refusal(input: Str, goals: [(u32, u8)]) {
  sim.allow_panics(1)
  expect not is_confirmed(input, goals)
}

test "a test is confirmed, in whatever order its goals come" {
  expect is_confirmed("a", [(0, 1)])
  expect is_confirmed("abcde", [(1, 8), (0, 1)])
  expect is_confirmed("x".repeat(1000), [(0, 1), (1, 128)])
}

test "a test that fails isn't confirmed" { expect_refusal("!", [(0, 1)]) }

test "a test that reaches less than its goals, or another range, isn't confirmed" {
  expect_refusal(each("a", "abcd"), [(0, 1), (1, 8)])
}

test "a test that reaches more than its goals isn't confirmed" { expect_refusal("ab", [(0, 1)]) }
