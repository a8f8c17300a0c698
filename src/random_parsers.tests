// Writes parsers at random. They loop over the input, depend on what's in memory, and fail in many
// ways.
import random { Rng }
import ./program { Program }

const line_count = 12

pub fn source(seed: u64) -> Text {
  var rng = random.new(seed)
  var lines: List<Text> = [
    "steps 400",
    "data text \"key\"",
    "buffer scratch 600",
    "next:",
    "if r1 == 0 goto done",
    "r1 = r1 - 1",
    "r2 = u8[r0 + r1]",
  ]
  for number in 0..line_count {
    lines.push("line{number}:")
    lines.push(instruction(edit rng))
  }

  lines.extend(["goto next", "done:", "accept"])
  lines.join("\n")
}

// These read the input from its start, find its end in one of three ways, call small subroutines,
// and seldom fail, so their runs are long.
pub fn forward_source(seed: u64) -> Text {
  var rng = random.new(seed)
  var lines: List<Text> = [
    "steps {pick(["300", "3000"], edit rng)}",
    "data text \"key\"",
    "buffer scratch 2000",
    "r6 = r0 + r1",
    "r7 = r1",
    "next:",
    "call take",
  ]
  for number in 0..line_count {
    lines.push("line{number}:")
    lines.push(forward_instruction(number, edit rng))
  }

  at_end: List<Text> = [
    "if r5 >= r1 goto done",
    "r8 = r0 + r5\nif r8 == r6 goto done",
    "if r7 < 1 goto done",
  ]
  lines.extend(["line{line_count}:", "goto next", "take:", pick(at_end, edit rng)])
  lines.extend(["r2 = u8[r0 + r5]", "r5 = r5 + 1", "r7 = r7 - 1", "return"])
  lines.extend(["note:", "u16[scratch + r5] = r2", "if r2 < 200 goto noted", "call take"])
  lines.extend(["noted:", "return", "done:", "accept"])
  lines.join("\n")
}

fn forward_instruction(number: Int, edit rng: Rng) -> Text {
  register = "r{rng.between(2, 4)}"
  value = pick(["r2", "r3", "r4", "r5", "r7", "3", "'a'", "200"], edit rng)
  condition = "{register} {pick(["==", "!=", "<", "<=", ">", ">="], edit rng)} {value}"
  place = "{pick(["u8", "u16", "u32"], edit rng)}[scratch + {pick(["r2", "r5 + 240", "r5 + 500", "7"], edit rng)}]"
  match rng.below(16) {
    0..=1 => "r{rng.between(3, 4)} = {register} {pick(["+", "-"], edit rng)} {value}"
    2..=3 => "r{rng.between(3, 4)} = {place}"
    4..=5 => "{place} = {pick(["r2", "r5", "1"], edit rng)}"
    6..=10 => "if {condition} goto line{rng.between(number + 1, line_count)}"
    11 => "goto line{rng.between(number + 1, line_count)}"
    12..=14 => "call {pick(["take", "note"], edit rng)}"
    else => instruction(edit rng)
  }
}

// These try to fool a trace. They mix the input's bytes with its size, hold several bytes at once,
// look ahead and behind, and load what they've stored in another width.
pub fn tangled_source(seed: u64) -> Text {
  var rng = random.new(seed)
  var lines: List<Text> = ["buffer scratch 600", "r5 = 1", "r6 = r1 - 4", "if r1 < 5 goto done"]
  lines.extend(["next:", pick(["if r5 >= r6 goto done", "if r6 <= r5 goto done"], edit rng)])
  lines.extend(["r2 = u8[r0 + r5]", "r5 = r5 + 1", "r7 = r6 - r5"])
  count = rng.between(2, line_count)
  for number in 0..count {
    lines.extend(["line{number}:", tangled_instruction(rng.between(number + 1, count), edit rng)])
  }

  lines.extend(["line{count}:", "goto next", "done:"])
  for _ in 0..4 { lines.push(tangled_instruction(count + 1, edit rng)) }
  lines.extend(["reject", "line{count + 1}:", "accept"])
  lines.join("\n")
}

fn tangled_instruction(later_line: Int, edit rng: Rng) -> Text {
  (result, held) = ("r{rng.between(2, 4)}", "r{rng.between(2, 4)}")
  other =
    pick(["r2", "r3", "r4", "r5", "r7", "r1", "0", "20", "100", "200", "0xffffff80"], edit rng)
  (left, right) = if rng.below(2) == 0 { (held, other) } else { (other, held) }
  width = pick(["u8", "u8", "u16", "u32"], edit rng)
  place = "{width}[scratch + {pick(["r5", "r5 + 230", "6", "8", "255", "256"], edit rng)}]"
  match rng.below(16) {
    0..=2 => "{result} = {left} {pick(["+", "+", "-", "-", "&"], edit rng)} {right}"
    3 => "{result} = {right}"
    4..=5 => "{result} = {width}[r0 + {pick(["r5", "r5 - 1", "0"], edit rng)}]"
    6 => "{result} = {place}"
    7..=8 => "{place} = {left}"
    9 => "check {left} != {right}"
    else =>
      "if {left} {pick(["==", "!=", "<", "<=", ">", ">="], edit rng)} {right} goto line{later_line}"
  }
}

// These fill and read small blocks, by name and through a pointer that moves between them. With
// fences, most overrun one sooner or later, and often a different one at the same line.
pub fn overrunning_source(seed: u64) -> Text {
  var rng = random.new(seed)
  blocks: List<Text> = ["low", "middle", "high"]
  var lines =
    blocks.map(name => "buffer {name} {pick(["0", "9", "20", "40", "259", "259"], edit rng)}")
  lines.extend(["data + \"key\"", "r8 = high", "next:", "if r5 >= r1 goto done"])
  lines.extend(["r2 = u8[r0 + r5]", "r5 = r5 + 1"])
  count = rng.between(2, line_count)
  for number in 0..count {
    base = pick(["r8", "r8", pick(blocks, edit rng)], edit rng)
    index = pick(["r5", "r5", "r5 - 1", "r3", "r1", "r2", "0"], edit rng)
    place = "{pick(["u8", "u8", "u16", "u32"], edit rng)}[{base} + {index}]"
    lines.push("line{number}:")
    lines.push(match rng.below(16) {
      0..=2 => "r3 = {place}"
      3..=5 => "{place} = {pick(["r2", "r5", "1"], edit rng)}"
      6..=8 => "r8 = {pick(blocks, edit rng)}"
      9 => pick(["r8 = r8 - 1", "r8 = r8 + 2040", "r8 = r0", "r3 = high - low"], edit rng)
      else => "if {pick(["r2", "r2", "r3"], edit rng)} > {rng.below(200)} goto line{rng.between(number + 1, count)}"
    })
  }

  lines.extend(["line{count}:", "goto next", "done:", "accept"])
  lines.join("\n")
}

// These have no shape at all. They jump into subroutines and out of them, return without a call, go
// round empty loops, and may have no memory or no steps.
pub fn wild_source(seed: u64) -> Text {
  var rng = random.new(seed)
  var lines: List<Text> = [
    "steps {pick(["{rng.below(60)}", "1500"], edit rng)}",
    "buffer scratch {pick(["0", "3", "257"], edit rng)}",
  ]
  count = rng.between(1, 40)
  for number in 0..count {
    lines.extend(["line{number}:", wild_instruction(count, edit rng)])
  }

  lines.push(pick(["accept", "return", "goto line{rng.below(count)}"], edit rng))
  lines.join("\n")
}

fn wild_instruction(count: Int, edit rng: Rng) -> Text {
  values: List<Text> = ["r0", "r1", "r2", "r15", "0", "1", "255", "0x80000000", "0xffffffff"]
  (left, right) = (pick(values, edit rng), pick(values, edit rng))
  (result, label) = (pick(values[..4], edit rng), "line{rng.below(count)}")
  condition = "{left} {pick(["==", "!=", "<", "<=", ">", ">="], edit rng)} {right}"
  place = "{pick(["u8", "u16", "u32"], edit rng)}[{pick(["r0", "scratch"], edit rng)} + {left}]"
  match rng.below(20) {
    0..=2 => "{result} = {left} {pick(["+", "-", "*", "/", "%", "&", "|", "^", "<<", ">>"], edit rng)} {right}"
    3 => "{result} = {place}"
    4 => "{place} = {right}"
    5..=8 => "if {condition} goto {label}"
    9 => "check {condition}"
    10..=11 => "goto {label}"
    12..=15 => "call {label}"
    16..=18 => "return"
    else => pick(["accept", "reject"], edit rng)
  }
}

// Puts checks that are never reached before each `if`, so that its branches are in another block of
// the map, or in two. Some regions then have more than one block.
pub fn spread_out(narrow: Str, seed: u64) -> Text {
  var rng = random.new(seed), wide = "", branches = 0
  for number, line in narrow.lines() {
    if line.starts_with("check") { branches += 1 }
    if line.starts_with("if") {
      blocks = if 0 < branches < 8192 and rng.below(2) == 0 { 64 } else { rng.between(1, 3) }
      first = branches.round_up(128) + 128 * blocks - rng.below(3)
      wide.add("goto past{number}\n{"check 0 == 0\n".repeat(first - branches)}past{number}:\n")
      branches = first + 2
    }

    wide.add("{line}\n")
  }

  wide
}

// Returns the parser as it would be if its `steps` line allowed no more than this.
pub fn with_steps(parser: Frozen<Program>, steps: u32) -> Frozen<Program> {
  Frozen.of(
    Program(
      parser.code,
      parser.source,
      parser.branches,
      parser.image.value,
      parser.strings,
      min(steps, parser.max_steps),
      parser.fences,
    )
  )
}

fn instruction(edit rng: Rng) -> Text {
  register = "r{rng.between(2, 4)}"
  value = pick(["r1", "r2", "r3", "r4", "0", "3", "'a'", "255"], edit rng)
  condition = "{register} {pick(["==", "!=", "<", "<=", ">", ">="], edit rng)} {value}"
  place = "{pick(["u8", "u16", "u32"], edit rng)}[{pick(["text", "scratch + 350"], edit rng)} + {register}]"
  label = "line{rng.below(line_count)}"
  match rng.below(16) {
    0..=2 => "{register} = r2 {pick(["+", "-", "*", "/", "%", "&", "|", "^", "<<", ">>"], edit rng)} {value}"
    3..=4 => "{register} = {place}"
    5..=6 => "{place} = {value}"
    7..=10 => "if {condition} goto next"
    11..=12 => "if {condition} goto {label}"
    13 => "check {condition}"
    14 => "call {label}"
    else => pick(["return", "reject"], edit rng)
  }
}

fn pick(choices: [Text], edit rng: Rng) -> Text { choices[rng.below(choices.size)] }
