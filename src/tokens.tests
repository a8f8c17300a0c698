fn number_in(text: Str) -> u32? {
  var tokens = Tokens(1, text)
  tokens.number()
}

fn refusal(text: Str) -> Text {
  _ = number_in(text) catch error { return error.message }
  "accepted"
}

test number_in {
  " 26"        => 26
  "0x1a"       => 26
  "4294967295" => 0xffff_ffff
  "'A'"        => 65
  "'#'"        => 35
  "'RIFF'"     => 0x4646_4952
  `'\''`       => 39
  "name"       => none
  "# 5"        => none
}

test refusal {
  "4294967296" => "4294967296 isn't a number from 0 to 0xffffffff"
  "12ab"       => "12ab isn't a number from 0 to 0xffffffff"
  "0x"         => "0x isn't a number from 0 to 0xffffffff"
  "''"         => "single quotes hold 1 to 4 bytes"
  "'abcde'"    => "single quotes hold 1 to 4 bytes"
  "'a"         => "expected a closing '"
  `'\x4'`      => `expected two hex digits after \x`
  `'\q'`       => `expected one of n r t 0 x \ ' " after a backslash`
}

test "a string holds UTF-8 and escapes" {
  var tokens = Tokens(1, `"é #\n\r\t\0\\\"\xfe" # a comment`)
  expect try tokens.string() == [0xc3, 0xa9, ' ', '#', 10, 13, 9, 0, '\\', '"', 0xfe]
  expect tokens.expect_end() succeeds
}

test "a name can't begin with a digit" {
  var tokens = Tokens(7, "next_2 2nd")
  expect tokens.name("a label") == "next_2"
  expect tokens.name("a label") fails SourceError { line: 7, message: "expected a label" }
}
