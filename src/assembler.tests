fn refusal(source: Str, is_fenced: Bool = false) -> Text {
  _ = assemble(source, is_fenced) catch error { return "{error.line}: {error.message}" }
  "accepted"
}

const countdown = """
  const start 3
  steps 50

  r1 = start  # Count down.
  again:
    r1 = r1 - 1
    if r1 > 0 goto again
    check r1 == 0
    accept
  """

test "constants and labels are filled in" {
  parser = assemble(countdown)
  expect parser.code.map(each => each.operation) == [:set, :subtract, :branch, :check, :accept]
  expect parser.code[0].left == Operand { constant: 3 }
  expect parser.code[2].target == 1
  expect parser.source[0] == SourceLine { number: 4, text: "r1 = start  # Count down." }
  expect parser.max_steps == 50 and assemble("accept").max_steps == 100_000
}

test "each branch has a number of its own" {
  parser = assemble(countdown)
  expect parser.code[2].branch == 0 and parser.code[3].branch == 2
  expect parser.branches.map(each => (each.line, each.way))
    == [(7, :falls_through), (7, :jumps), (8, :passes)]
}

test "data and buffers are laid out in order" {
  parser = assemble("data magic \"hi\", 7, 'x'\nbuffer name 2\ndata last 9\nr1 = last\naccept")
  expect parser.image.value == ['h', 'i', 7, 'x', 0, 0, 9]
  expect parser.code[0].left.constant == 0x1006
  expect parser.strings == [['h', 'i']]
}

test "more data goes on the end of the last block, of either kind" {
  parser = assemble("""
    data first 1
    const two 2
    data + two, "ab"
    buffer second 1
    r1 = second
    data + 3
    data + "c"
    accept
    """)
  expect parser.image.value == [1, 2, 'a', 'b', 0, 3, 'c']
  expect parser.code[0].left.constant == 0x1004
  expect parser.strings == [copy "ab".bytes, copy "c".bytes]
}

test "an address is a sum of registers and constants" {
  parser = assemble("r3 = u16[r1 + 10 + r2 - 3]\nu32[r4 - 1] = 5\naccept")
  expect parser.code[0] == Instruction {
    operation: :load16,
    result: 3,
    index: 2,
    left: Operand { register: 1, constant: 7 },
  }

  expect parser.code[1] == Instruction {
    operation: :store32,
    left: Operand { register: 4, constant: 0xffff_ffff },
    right: Operand { constant: 5 },
  }
}

test refusal {
  "# nothing"                          => "1: there are no instructions"
  "\n5 = r1"                           => "2: expected an instruction, a label or a declaration"
  "r16 = 1"                            => "1: r16 isn't an instruction or a register"
  "r1 1"                               => "1: expected ="
  "r1 = r2 +"                          => "1: expected a register or a constant"
  "r1 = 1 + 2 + 3"                     => "1: expected the end of the line"
  "r1 = n\nconst n 1"                  => "1: n isn't declared above"
  "const n r1"                         => "1: expected a constant"
  "const n 1\nconst n 2"               => "2: the name n is taken"
  "const r3 1"                         => "1: the name r3 is taken"
  "steps 1\nsteps 2"                   => "2: the steps are already limited"
  "check r1"                           => "1: expected one of == != < <= > >="
  "if r1 < 2 done"                     => "1: expected goto"
  "accept\ngoto done"                  => "2: there's no label done"
  "a:\na:\naccept"                     => "2: there's already a label a"
  "goto done\ndone:"                   => "2: no instruction follows the label done"
  "again:\ncall again"                 => "2: the last instruction has to be accept, reject, return or goto"
  "const u8 1"                         => "1: the name u8 is taken"
  "data d 256"                         => "1: a byte is at most 255"
  "data d 1\nbuffer b 0x1000000"       => "2: the machine has only 16,777,216 bytes of memory"
  "buffer b 0x1000000\ndata + 1"       => "2: the machine has only 16,777,216 bytes of memory"
  "const k 1\ndata + k\nbuffer late 1" => "2: there's no data or buffer above to add to"
  "buffer b 0\ndata + 1\naccept"       => "accepted"
  "data d 1\ndata +"                   => "2: expected a register or a constant"
  "buffer b 1\nbuffer + 1"             => "2: expected a name"
  "r1 = u8[r1 + r2 + r3]"              => "1: an address has at most two registers"
  "r1 = u8[r1 - r2]"                   => "1: expected a constant"
  "u8[r1 = 0"                          => "1: expected ]"
}

test "with fences, the blocks have gaps between them, and the memory doesn't" {
  source = "data magic 1, 2\nconst n 1\ndata + \"ab\"\nbuffer name 2\ndata + 3\ndata last 9\nr1 = last\naccept"
  parser = assemble(source, is_fenced: true)
  expect parser.fences?.blocks.map(block => (block.name, block.address, block.size))
    == [("magic", 0x1000, 4), ("name", 0x2004, 3), ("last", 0x3007, 1)]
  expect parser.code[0].left.constant == 0x3007
  expect parser.image == assemble(source).image and assemble(source).fences is none
}

fn named_block(address: Str) -> BlockNumber? {
  source = "buffer a 4\ndata b 1\nconst alias b\nr2 = u8[{address}]\nu16[{address}] = a\naccept"
  (fenced, plain) = (assemble(source, is_fenced: true), assemble(source))
  expect fenced.code[1].block == fenced.code[0].block
  expect plain.code.all(instruction => instruction.named_block() is none)
  fenced.code[0].named_block()
}

test named_block {
  "a"               => 0
  "b + r10 - 1"     => 1
  "r1 - 1 + r2 + b" => 1
  "a + alias"       => 0
  "a - alias"       => 0
  "r1"              => none
  "0x1000"          => none
  "alias + r1"      => none
  "r1 - a"          => none
  "a + b"           => none
  "a + a"           => none
  "b + r1 - a"      => none
  "r1 - a + b"      => none
  "a + a - a"       => none
}

test "only fences limit the number of blocks, and the size of their names" {
  blocks = List.filled_by(4096, number => "buffer b{number} 4096\n").join("")
  expect refusal("{blocks}const k 1\naccept", true) == "accepted"
  expect refusal("{blocks}data + 1", true)
    == "4097: the machine has only 16,777,216 bytes of memory"
  expect refusal("{blocks}buffer more 0\naccept", true)
    == "4097: with --fence, there can be only 4,096 blocks"
  expect refusal("{blocks}buffer more 0\naccept") == "accepted"

  name = "n".repeat(100)
  expect refusal("data {name} 1\nconst {name}n 1\naccept", true) == "accepted"
  expect refusal("accept\ndata {name}n 1", true)
    == "2: with --fence, a block's name has at most 100 bytes"
  expect refusal("accept\ndata {name}n 1") == "accepted"
}
