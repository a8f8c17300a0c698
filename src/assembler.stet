// Turns a parser's source into a Program. README.md describes the language.
import ./fences { BlockNumber, Fences, max_blocks, max_name_size }
import ./program {
  Branch, Comparison, Instruction, Operand, Operation, Program, Register, SourceLine, no_block,
}
import ./tokens { SourceError, Tokens }

const default_max_steps = 100_000

const operators: List<(Text, Operation)> = [
  ("+", :add),
  ("-", :subtract),
  ("*", :multiply),
  ("/", :divide),
  ("%", :remainder),
  ("&", :bit_and),
  ("|", :bit_or),
  ("^", :bit_xor),
  ("<<", :shift_left),
  (">>", :shift_right),
]

table Access | load: Operation | store: Operation {
  u8         | :load8          | :store8
  u16        | :load16         | :store16
  u32        | :load32         | :store32
}

data Address { base: Operand, index: Register, block: u16 }

// An operand, with its block if it's a block's name and there are fences.
data Term { operand: Operand, block: BlockNumber? = none }
data Label { instruction: Size, line: Int }

type Assembler {
  fences: Fences?,
  code: List<Instruction> = [],
  source: List<SourceLine> = [],
  branches: List<Branch> = [],
  image: List<u8> = [],
  has_block: Bool = false,  // Whether there has been a `data` or a `buffer`.
  strings: List<List<u8>> = [],
  max_steps: u32? = none,
  constants: Map<Text, u32> = Map(),
  block_numbers: Map<Text, BlockNumber> = Map(),  // It's empty without fences.
  labels: Map<Text, Label> = Map(),
  label_uses: List<(Size, Text)> = [],  // The instructions whose targets aren't filled in yet.
}
  claim @source.size == @code.size
  claim every _, label in @labels { label.instruction <= @code.size }
  claim every instruction in @code {
    instruction.target == 0 and instruction.has_branches_below(@branches.size)
  }
  claim every _, number in @block_numbers { number < program.block_count(@fences) }
  claim every instruction in @code { instruction.names_only_blocks_of(@fences) }

pub fn assemble(source: Str, is_fenced: Bool = false) -> Program {
  var assembler = Assembler { fences: if is_fenced { Fences() } else { none } }
  for index, text in source.lines() { assembler.add_line(index + 1, text) }
  assembler.finish()
}

fn Assembler.add_line(edit self, line: Int, text: Str) {
  var tokens = Tokens(line, text)
  if tokens.peek() is none { return }

  word = tokens.name("an instruction, a label or a declaration")
  if tokens.eat_symbol(":") {
    if @labels.has(word) { fail tokens.error("there's already a label {word}") }
    @labels[word] = Label { instruction: @code.size, line }
  } else if word == "const" {
    name = @new_name(edit tokens)
    @constants[name] = @constant(edit tokens)
  } else if word == "data" and tokens.eat_symbol("+") {
    if not @has_block {
      fail tokens.error("there's no data or buffer above to add to")
    }

    @add_data(edit tokens)
  } else if word == "data" or word == "buffer" {
    @declare_block(edit tokens)
    if word == "data" { @add_data(edit tokens) } else { @add_buffer(edit tokens) }
  } else if word == "steps" {
    if @max_steps is not none { fail tokens.error("the steps are already limited") }
    @max_steps = @constant(edit tokens)
  } else {
    instruction = @instruction(word, edit tokens)
    @code.push(instruction)
    @source.push(SourceLine { number: line, text: text.trim() })
  }

  tokens.expect_end()
}

fn Assembler.declare_block(edit self, edit tokens: Tokens) {
  name = @new_name(edit tokens)
  @has_block = true
  if edit @fences is some(fenced) {
    if fenced.blocks.size == max_blocks {
      fail tokens.error("with --fence, there can be only {max_blocks.with_commas()} blocks")
    }

    if name.size > max_name_size {
      fail tokens.error("with --fence, a block's name has at most {max_name_size} bytes")
    }

    @block_numbers[name] = u16(fenced.blocks.size)
    @constants[name] = fenced.declare(name)
  } else {
    @constants[name] = u32(program.memory_start + @image.size)
  }
}

fn Assembler.add_data(edit self, edit tokens: Tokens) {
  loop {
    if tokens.string() is some(bytes) {
      @image.extend(bytes)
      @strings.push(bytes)
    } else {
      @image.push(u8.of(@constant(edit tokens)) else fail tokens.error("a byte is at most 255"))
    }

    if not tokens.eat_symbol(",") { break }
  }

  @extend_block_to(@image.size, tokens)
}

fn Assembler.add_buffer(edit self, edit tokens: Tokens) {
  size = Int(@constant(edit tokens))
  @extend_block_to(@image.size + size, tokens)
  @image.grow_by(size, 0)
}

// The last block ends where the memory does.
fn Assembler.extend_block_to(edit self, memory_size: Int, tokens: Tokens) {
  if memory_size > program.max_memory_size {
    fail tokens.error(
      "the machine has only {program.max_memory_size.with_commas()} bytes of memory"
    )
  }

  if edit @fences is some(fenced) { fenced.grow_to(memory_size) }
}

fn Assembler.instruction(edit self, word: Str, edit tokens: Tokens) -> Instruction {
  claim if succeeds {
    result.target == 0
      and result.has_branches_below(@branches.size)
      and result.names_only_blocks_of(@fences)
  }

  if register_named(word) is some(result) { return @assignment(result, edit tokens) }
  if Access.from_name(word) is some(access) {
    Address { base, index, block } = @address(edit tokens)
    tokens.expect_symbol("=")
    return Instruction {
      operation: access.store,
      index,
      block,
      left: base,
      right: @operand(edit tokens),
    }
  }

  match word {
    "if" => {
      instruction = @condition(:branch, [:falls_through, :jumps], edit tokens)
      if not tokens.eat_keyword("goto") { fail tokens.error("expected goto") }
      @with_target(instruction, edit tokens)
    }
    "check" => @condition(:check, [:passes], edit tokens)
    "goto" => @with_target(Instruction { operation: :jump }, edit tokens)
    "call" => @with_target(Instruction { operation: :call }, edit tokens)
    "return" => Instruction { operation: :return_to_caller }
    "accept" => Instruction { operation: :accept }
    "reject" => Instruction { operation: :reject }
    else => fail tokens.error("{word} isn't an instruction or a register")
  }
}

fn Assembler.assignment(self, assigned: Register, edit tokens: Tokens) -> Instruction {
  claim if succeeds {
    result.target == 0
      and result.operation is not :branch | :check
      and result.names_only_blocks_of(@fences)
  }

  tokens.expect_symbol("=")
  for access in Access.all {
    if tokens.eat_keyword(access.name) {
      Address { base, index, block } = @address(edit tokens)
      return Instruction { operation: access.load, result: assigned, index, block, left: base }
    }
  }

  left = @operand(edit tokens)
  for (symbol, operation) in operators {
    if tokens.eat_symbol(symbol) {
      return Instruction { operation, result: assigned, left, right: @operand(edit tokens) }
    }
  }

  Instruction { operation: :set, result: assigned, left }
}

fn Assembler.condition(
  edit self,
  operation: Operation,
  ways: [program.Way],
  edit tokens: Tokens,
) -> Instruction {
  branch = u32(@branches.size)
  for way in ways { @branches.push(Branch { line: tokens.line, way }) }

  left = @operand(edit tokens)
  for comparison in Comparison.all {
    if tokens.eat_symbol(comparison.symbol) {
      return Instruction { operation, comparison, left, right: @operand(edit tokens), branch }
    }
  }

  fail tokens.error("expected one of == != < <= > >=")
}

// The label may come later in the source, so `finish` fills in the target.
fn Assembler.with_target(edit self, instruction: Instruction, edit tokens: Tokens) -> Instruction {
  @label_uses.push((@code.size, tokens.name("a label")))
  instruction
}

// Reads a sum in brackets, which has up to two registers. It names a block if just one of its terms
// is a block's name, and that one is added.
fn Assembler.address(self, edit tokens: Tokens) -> Address {
  claim if succeeds {
    result.block == no_block or result.block < program.block_count(@fences)
  }

  tokens.expect_symbol("[")
  var registers = List<Register>(), offset: u32 = 0
  var added_block = no_block, block_terms = 0
  loop {
    Term { operand, block } = @term(edit tokens)
    if operand.register != program.zero_register { registers.push(operand.register) }
    offset = offset +% operand.constant
    if block is some(number) { (added_block, block_terms) = (number, block_terms + 1) }
    while tokens.eat_symbol("-") {
      subtracted = @constant_term(edit tokens)
      offset = offset -% subtracted.operand.constant
      if subtracted.block is not none { block_terms += 1 }
    }

    if not tokens.eat_symbol("+") { break }
  }

  tokens.expect_symbol("]")
  if registers.size > 2 { fail tokens.error("an address has at most two registers") }
  registers.grow_to(2, program.zero_register)
  Address {
    base: Operand { register: registers[0], constant: offset },
    index: registers[1],
    block: if block_terms == 1 { added_block } else { no_block },
  }
}

fn Assembler.term(self, edit tokens: Tokens) -> Term {
  if tokens.number() is some(constant) { return Term { operand: Operand { constant } } }
  name = tokens.name("a register or a constant")
  if register_named(name) is some(register) { return Term { operand: Operand { register } } }
  constant = @constants.get(name) else fail tokens.error("{name} isn't declared above")
  Term { operand: Operand { constant }, block: @block_numbers.get(name) }
}

fn Assembler.constant_term(self, edit tokens: Tokens) -> Term {
  term = @term(edit tokens)
  if term.operand.register != program.zero_register { fail tokens.error("expected a constant") }
  term
}

fn Assembler.operand(self, edit tokens: Tokens) -> Operand { @term(edit tokens).operand }

fn Assembler.constant(self, edit tokens: Tokens) -> u32 {
  @constant_term(edit tokens).operand.constant
}

fn Assembler.new_name(self, edit tokens: Tokens) -> Text {
  name = tokens.name("a name")
  if @constants.has(name)
      or register_named(name) is not none
      or Access.from_name(name) is not none {
    fail tokens.error("the name {name} is taken")
  }

  name
}

fn register_named(name: Str) -> Register? {
  number = try (try name.strip_prefix("r")).parse_digits(10)
  if number < program.register_count { u8(number) } else { none }
}

// The checks here are why the machine can never run past the end of the code.
fn Assembler.finish(take self) -> Program {
  last = @code.last() else fail SourceError { line: 1, message: "there are no instructions" }
  if last.operation is not :jump | :return_to_caller | :accept | :reject {
    fail SourceError {
      line: @source[@code.size - 1].number,
      message: "the last instruction has to be accept, reject, return or goto",
    }
  }

  for name, label in @labels {
    if label.instruction == @code.size {
      fail SourceError { line: label.line, message: "no instruction follows the label {name}" }
    }
  }

  var code = copy @code
  for (at, name) in @label_uses {
    invariant program.is_closed(code, @branches.size)

    label = @labels.get(name)
      else fail SourceError { line: @source[at].number, message: "there's no label {name}" }
    code[at].target = u32(label.instruction)
  }

  Program(code, @source, @branches, @image, @strings, @max_steps else default_max_steps, @fences)
}
