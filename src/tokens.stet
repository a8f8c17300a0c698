// Reads the words, numbers and strings on one line of a parser's source.
import scan

const word_bytes = ascii_set_where(c => c is 'a'..='z' | 'A'..='Z' | '0'..='9' | '_')

pub data SourceError { line: Int, message: Text }

pub type Tokens { pub readonly line: Int, scanner: scan.Scanner }

pub fn Tokens.new(line: Int, text: Str) -> Tokens {
  Tokens { line, scanner: scan.new(text, scan.Comments { line: "#" }) }
}

pub fn Tokens.error(self, message: Str) -> SourceError { SourceError { line: @line, message } }

// Returns the first byte of the next token, or none if only a comment or nothing is left.
pub fn Tokens.peek(edit self) -> u8? { @scanner.skip_to_token() }

pub fn Tokens.eat_symbol(edit self, symbol: Str) -> Bool { @scanner.eat_token(symbol) }

pub fn Tokens.eat_keyword(edit self, word: Str) -> Bool { @scanner.eat_keyword(word, word_bytes) }

pub fn Tokens.expect_symbol(edit self, symbol: Str) {
  if not @eat_symbol(symbol) { fail @error("expected {symbol}") }
}

pub fn Tokens.expect_end(edit self) {
  if @peek() is not none { fail @error("expected the end of the line") }
}

// Reads a name. `wanted` says what the line should have had if there isn't one.
pub fn Tokens.name(edit self, wanted: Str) -> Text {
  word = @scanner.eat_word(word_bytes)
  if word.is_empty() or word[0].is_digit() { fail @error("expected {wanted}") }
  word
}

// Reads a number such as 26, 0x1a or 'A', if one comes next. Single quotes may hold up to four
// bytes, and stand for what a load of those bytes would give.
pub fn Tokens.number(edit self) -> u32? {
  first = try @peek()
  if first == '\'' {
    var bytes = @quoted("'")
    if not 1 <= bytes.size <= 4 { fail @error("single quotes hold 1 to 4 bytes") }
    bytes.grow_to(4, 0)
    return bytes.load_le32(0)
  }

  if not first.is_digit() { return none }
  word = @scanner.eat_word(word_bytes)
  parsed = if word.strip_prefix("0x") is some(hex) {
    hex.parse_digits(16)
  } else {
    word.parse_digits(10)
  }

  if parsed is some(wide) and u32.of(wide) is some(number) { return number }
  fail @error("{word} isn't a number from 0 to 0xffffffff")
}

// Reads a string in double quotes, if one comes next.
pub fn Tokens.string(edit self) -> List<u8>? {
  if @peek() != '"' { return none }
  @quoted("\"")
}

fn Tokens.quoted(edit self, quote: Str) -> List<u8> {
  @expect_symbol(quote)
  var bytes = List<u8>()
  while not @scanner.eat(quote) {
    char = @scanner.next() else fail @error("expected a closing {quote}")
    if char == '\\' { bytes.push(@escape()) } else { bytes.extend("{char}") }
  }

  bytes
}

fn Tokens.escape(edit self) -> u8 {
  match @scanner.next() {
    some('n') => '\n'
    some('r') => '\r'
    some('t') => '\t'
    some('0') => 0
    some('\\') => '\\'
    some('\'') => '\''
    some('"') => '"'
    some('x') => u8(16 * @hex_digit() + @hex_digit())
    else => fail @error(`expected one of n r t 0 x \ ' " after a backslash`)
  }
}

fn Tokens.hex_digit(edit self) -> Int {
  @scanner.next()?.to_digit(16) else fail @error(`expected two hex digits after \x`)
}
