import ./assembler
import ./coverage { Goal }
import ./fixtures { parser_for }
import ./machine { Machine, Path }
import ./program { Program }
import ./random_parsers

// Expects the engine to end as the machine does, and to reach the same if the run doesn't fail.
// It tries with fences and without.
fn expect_agreement(source: Str, input: [u8]) {
  for is_fenced in [false, true] {
    parser = parser_for(source, is_fenced)
    translation = code.translate(parser.value)
    expect compare_with_machine(parser, translation.exact.value, input) == :agrees

    // Only a call that has been replaced by a copy can put a run in doubt here.
    expect compare_with_machine(parser, translation.quick.value, input) == :agrees
      or source.contains("call")
  }
}

type Agreement = agrees | in_doubt

// Fails the test if the engine gives an outcome or counts that the machine doesn't.
fn compare_with_machine(parser: Frozen<Program>, translated: Code, input: [u8]) -> Agreement {
  var ram = Scratch(parser.image), hits = Hits(ops.map_size(parser.value))
  ram.want_all()
  ram.reset()
  var stack: Stack = [0; max_call_depth]
  start = Start.first(translated)
  made = run(translated, start, input, edit stack, edit ram, edit hits, parser.max_steps)
  outcome = made.outcome else return :in_doubt

  var plain = Machine(parser), path = Path { branches: [] }
  expected = plain.run(input, edit path)
  var counts = List.filled(hits.counts.size, u8(0))
  for (branch, _, _) in path.branches else [] { counts[branch] = counts[branch].saturating_add(1) }
  match expected {
    :failed(Failure { fault: :out_of_steps, .. }) => expect outcome == out_of_steps
    :failed(failure) => expect outcome == :failed(failure)
    other => expect outcome == other and hits.counts == counts
  }

  :agrees
}

test "it agrees with the machine on any parser" (seed: u64, input: List<u8>) {
  expect_agreement(random_parsers.source(seed), input)
  expect_agreement(random_parsers.forward_source(seed), input)
  expect_agreement(random_parsers.overrunning_source(seed), input)
}

test "it agrees on each load and store at the edge of a block, a gap or the input" {
  (width, name) = (each("u8", "u16", "u32"), each("", "low", "high"))
  place = if name == "" { "{width}[r2]" } else { "{width}[{name} + r3]" }
  for edge in [0, 0x800, 0x1000, 0x1005, 0x1805, 0x2005, 0x2009, 0x2809, 0x8000_0000, 0x8000_0005] {
    for address in edge - 4..=edge {
      start = "data low 1, 2, 3, 4, 5\ndata high 6, 7, 8, 9\nr2 = {u32.wrap(address)}"
      offset = if name == "" { "" } else { "r3 = r2 - {name}" }
      for access in ["r4 = {place}", "{place} = 0xffff\nr4 = u32[high]"] {
        expect_agreement("{start}\n{offset}\n{access}\n{count_bits}", "input")
      }
    }
  }
}

const edges: List<u32> = [0, 1, 31, 32, 0xffff_ffff]

test "it agrees on every comparison, of registers and of numbers" {
  symbol = each("==", "!=", "<", "<=", ">", ">=")
  for a in edges {
    for b in edges {
      for (x, y) in [("r2", "r3"), ("r2", "{b}"), ("{a}", "r3"), ("{a}", "{b}")] {
        start = "r2 = {a}\nr3 = {b}"
        expect_agreement("{start}\nif {x} {symbol} {y} goto yes\nreject\nyes:\naccept", [])
        expect_agreement("{start}\ncheck {x} {symbol} {y}\naccept", [])
      }
    }
  }
}

test "it agrees on all arithmetic, of registers and of numbers" {
  symbol = each("+", "-", "*", "/", "%", "&", "|", "^", "<<", ">>")
  for a in edges {
    for b in edges {
      for (x, y) in [("r2", "r3"), ("r2", "{b}"), ("{a}", "r3"), ("{a}", "{b}")] {
        expect_agreement("r2 = {a}\nr3 = {b}\nr4 = {x} {symbol} {y}\n{count_bits}", [])
      }
    }
  }
}

// It turns r4 into hit counts.
const count_bits = """
  again:
    r5 = r4 & 1
    r4 = r4 >> 1
    if r5 == 1 goto again
    if r4 != 0 goto again
    accept
  """

test "the last step is allowed, and no more" {
  last = each(
    "accept",
    "reject",
    "return",
    "check r1 == 1",
    "r2 = u8[0]",
    "u8[empty] = 1",
    "r2 = 1 / r1",
  )
  for steps in 0..16 {
    expect_agreement(
      """
        steps {steps}
        buffer empty 0
          goto start
        add:
          r2 = r2 + 1
          return
        start:
          call add
          if r2 < 2 goto start
          {last}
          accept
        """,
      [],
    )
  }
}

test "calls nest as deep as on the machine" {
  source = "f:\nif r1 == 0 goto done\nr1 = r1 - 1\ncall f\ndone:\naccept"
  expect_agreement(source, "x".repeat(each(255, 256, 257)))
}

test "a call that has been replaced by a copy can still be one too many" {
  source =
    "f:\ncall small\nif r1 == 0 goto done\ncall f\ndone:\naccept\nsmall:\nr1 = r1 - 1\nreturn"
  expect_agreement(source, "x".repeat(each(250..260)))
}

// A line for each kind of op that's combined with others. Whether it jumps or fails depends on the
// input's size.
table line_for(part: Str, place: Int) -> Text {
  "add"     | _ => "r2 = r2 + r1"
  "load8"   | _ => "r3 = u8[r0 + r2]"
  "load32"  | _ => "r3 = u32[bytes + r2]"
  "store8"  | _ => "u8[bytes + r2] = r3"
  "store32" | _ => "u32[bytes + r2] = r3"
  "test"    | _ => "if r1 == {place} goto out"
  "compare" | _ => "if r2 > r1 goto out"
  else          => "goto top"
}

test "each combined op does what its parts do" {
  kind = each(Kind.all.filter(kind => Int(kind) > Int(Kind.fail_check)))
  lines = kind.name.split('_').list()
  body = List.filled_by(lines.size, place => line_for(lines[place], place)).join("\n")
  source = """
    steps 40
    buffer bytes 8
    top:
    {body}
    r4 = r4 * 1
    out:
    r4 = u32[bytes]
    r4 = r4 ^ r3
    r4 = r4 + r2
    r4 = r4 & 0xf
    {count_bits}
    """
  expect code.translate(assembler.assemble(source)).exact.listing.ops[0].kind == kind
  for size in 0..10 { expect_agreement(source, "0123456789".first_bytes(size)) }
}
