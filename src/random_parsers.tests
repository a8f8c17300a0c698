// Writes parsers at random. They loop over the input, depend on what's in memory, and fail in many
// ways.
import random { Rng }

const line_count = 12

pub fn source(seed: u64) -> Text {
  var rng = random.new(seed)
  var lines: List<Text> = [
    "steps 400",
    "data text \"key\"",
    "buffer scratch 600",
    "next:",
    "if r1 == 0 goto done",
    "r1 = r1 - 1",
    "r2 = u8[r0 + r1]",
  ]
  for number in 0..line_count {
    lines.push("line{number}:")
    lines.push(instruction(edit rng))
  }

  lines.extend(["goto next", "done:", "accept"])
  lines.join("\n")
}

fn instruction(edit rng: Rng) -> Text {
  register = "r{rng.between(2, 4)}"
  value = pick(["r1", "r2", "r3", "r4", "0", "3", "'a'", "255"], edit rng)
  condition = "{register} {pick(["==", "!=", "<", "<=", ">", ">="], edit rng)} {value}"
  place = "{pick(["u8", "u16", "u32"], edit rng)}[{pick(["text", "scratch + 350"], edit rng)} + {register}]"
  label = "line{rng.below(line_count)}"
  match rng.below(16) {
    0..=2 => "{register} = r2 {pick(["+", "-", "*", "/", "%", "&", "|", "^", "<<", ">>"], edit rng)} {value}"
    3..=4 => "{register} = {place}"
    5..=6 => "{place} = {value}"
    7..=10 => "if {condition} goto next"
    11..=12 => "if {condition} goto {label}"
    13 => "check {condition}"
    14 => "call {label}"
    else => pick(["return", "reject"], edit rng)
  }
}

fn pick(choices: [Text], edit rng: Rng) -> Text { choices[rng.below(choices.size)] }
