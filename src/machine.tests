import ./fixtures { parser_for }

fn outcome(source: Str, input: Str = "") -> Outcome { run_fresh(parser_for(source), input) }

// The answers are worked out with wide numbers, and then cut down to 32 bits.
test "arithmetic is unsigned, and wraps" (a: u32, b: u32) {
  (x, y) = (i128(a), i128(b))
  distance = Int(b % 40)
  power = i128(1 << distance)
  var cases: List<(Text, i128)> = [
    ("+ {b}", x + y),
    ("- {b}", x - y),
    ("* {b}", x * y),
    ("& {b}", i128(a & b)),
    ("| {b}", i128(a | b)),
    ("^ {b}", i128(a ^ b)),
    ("<< {distance}", x * power),
    (">> {distance}", x / power),
  ]
  if b != 0 { cases.extend([("/ {b}", x / y), ("% {b}", x % y)]) }

  for (rest, answer) in cases {
    expect outcome("r2 = {a}\nr3 = r2 {rest}\ncheck r3 == {u32.wrap(answer)}\naccept") == :accepted
  }
}

test "comparisons are unsigned" {
  (a, b) = (each(0, 1, 0xffff_ffff), each(0, 1, 0xffff_ffff))
  for (symbol, is_true) in [
    ("==", a == b),
    ("!=", a != b),
    ("<", a < b),
    ("<=", a <= b),
    (">", a > b),
    (">=", a >= b),
  ] {
    expect outcome("if {a} {symbol} {b} goto yes\nreject\nyes:\naccept")
      == if is_true { :accepted } else { :rejected }
    expect outcome("check {a} {symbol} {b}\naccept")
      == if is_true { :accepted } else { failed(:failed_check, 0) }
  }
}

test outcome {
  "r2 = u32[r0 + 1]\ncheck r2 == 'bcde'\naccept", "abcde" => :accepted
  "r2 = u8[r0 + r1 - 1]\ncheck r2 == 'c'\naccept", "abc" => :accepted
  "r2 = u8[r0 + r1]\naccept", "abc"          => failed(:bad_load, 0)
  "r2 = u16[r0 + 2]\naccept", "abc"          => failed(:bad_load, 0)
  "r2 = u8[r0 - 1]\naccept", "abc"           => failed(:bad_load, 0)
  "buffer b 4\nr2 = u8[0]\naccept", ""       => failed(:bad_load, 0)
  "u8[r0] = 1\naccept", "abc"                => failed(:bad_store, 0)
  "buffer b 4\nu16[b + 3] = 1\naccept", ""   => failed(:bad_store, 0)
  "buffer b 4\nu32[b + r1] = 1\naccept", "a" => failed(:bad_store, 0)
  "r2 = 1\nr2 = r2 / r1\naccept", ""         => failed(:division_by_zero, 1)
  "r2 = 1 % r1\naccept", ""                  => failed(:division_by_zero, 0)
  "call f\ncheck r2 == 1\nreject\nf:\nr2 = 1\nreturn", "" => :rejected
  "return", ""                               => failed(:bad_return, 0)
  "steps 2\nr2 = 1\naccept", ""              => :accepted
  "steps 1\nr2 = 1\naccept", ""              => failed(:out_of_steps, 1)
}

test "each store writes its own width" {
  expect outcome(
    """
      buffer b 4
      u32[b] = 'abcd'
      u16[b + r1] = 'XYZ'
      u8[b] = '12'
      r2 = u32[b]
      check r2 == '1XYd'
      accept
      """,
    "-",
  ) == :accepted
}

test "calls nest 256 deep" {
  source = "f:\nif r1 == 0 goto done\nr1 = r1 - 1\ncall f\ndone:\naccept"
  expect outcome(source, "x".repeat(256)) == :accepted
  expect outcome(source, "x".repeat(257)) == failed(:calls_too_deep, 2)
}

test "each branch is reported with what was compared" {
  parser = parser_for("again:\nr1 = r1 - 1\nif r1 > 0 goto again\ncheck r1 < 9\naccept")
  var machine = Machine(parser), path = Path { branches: [] }
  _ = machine.run("ab", edit path)
  expect path.branches == [(1, 1, 0), (0, 0, 0), (2, 0, 9)]
}

// It checks that the machine is as it should be at the start, and then makes a mess of its memory,
// its registers and its calls, before it ends in a way that depends on the input.
const untidy = """
  data first 7
  buffer middle 1000
  data last 9
    r2 = u8[first]
    check r2 == 7
    r2 = u8[last]
    check r2 == 9
    check r15 == 0
    if r1 == 0 goto leave
    u8[first] = 1
    u8[last] = 1
    r15 = 1
    call inside
  inside:
    r2 = u16[r0]
    r2 = r2 % 1100
    r3 = u32[middle + r2]
    check r3 == 0
    u32[middle + r2] = 0xffffffff
    accept
  leave:
    return
  """

test "a used machine does what a fresh one does" (inputs: List<List<u8>>) {
  parser = parser_for(untidy)
  var machine = Machine(parser), unwatched = Path { branches: none }
  for input in inputs + inputs {
    expect machine.run(input, edit unwatched) == run_fresh(parser, input)
  }
}

fn fenced_outcome(lines: Str) -> Outcome {
  source = "buffer a 4\ndata b 1, 2\n{lines}\naccept"
  run_fresh(parser_for(source, is_fenced: true), "input")
}

test fenced_outcome {
  "u32[a] = 'wxyz'\nr2 = u16[b]\ncheck r2 == 0x201" => :accepted
  "r3 = b\nu8[r3 + 1] = 7\nr2 = u8[b + 1]\ncheck r2 == 7" => :accepted
  "r2 = u32[r0 + 1]\ncheck r2 == 'nput'"            => :accepted
  "r2 = u8[b + 2]\ndata + 3\ncheck r2 == 3"         => :accepted
  "r2 = 1\nu32[a + r2] = 1"                         => failed(:bad_store, 1, Overrun { block: 0, offset: 1 })
  "r2 = b\nr2 = u8[r2 - 1]"                         => failed(:bad_load, 1, Overrun { block: 1, offset: -1 })
  "r2 = b - a\nu8[a + r2] = 1"                      => failed(:bad_store, 1, Overrun { block: 0, offset: 4100 })
  "r2 = u8[b + r0]"                                 => failed(:bad_load, 0, Overrun { block: 1, offset: -0x8000_0000 })
  "r2 = a\nu8[r2 + 4100] = 1"                       => :accepted  // It leaps the gap.
  "r2 = u8[r0 + r1]"                                => failed(:bad_load, 0)
  "r2 = u8[0]"                                      => failed(:bad_load, 0)
  "u8[r0] = 1"                                      => failed(:bad_store, 0)
}
