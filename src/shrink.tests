import random

test "trimming leaves only the bytes that matter" {
  expect trim("..a.....b...", cut => cut.after.has('a') and cut.after.has('b')) == "ab".bytes
  expect trim("anything", _ => true).is_empty()
  expect trim("", _ => true).is_empty()
}

// After a header of one byte, there are records of five that each begin with a <.
fn has_record_x(bytes: [u8]) -> Bool {
  bytes.starts_with("#")
    and bytes[1..].chunks(5).all(record => record.size == 5 and record[0] == '<')
    and bytes.contains("<xxxx")
}

test "minimizing removes whole records" {
  expect minimize("#<aaaa<bbbb<xxxx<cccc<dddd", cut => has_record_x(cut.after)) == "#<xxxx".bytes
}

test "what's left is still the same, and no byte of it can go" (input: List<u8>) {
  remainder = input.sum(byte => Int(byte)) % 7
  least = minimize(input, cut => cut.after.sum(byte => Int(byte)) % 7 == remainder)
  expect least.sum(byte => Int(byte)) % 7 == remainder and least.size <= input.size
  if least.size < max_places { expect least.all(byte => byte % 7 != 0) }
}

test "each try lacks just some bytes from where it says" (seed: u64, size: u16) {
  var rng = random.new(seed)
  _ = minimize(rng.bytes(size % 1000), cut => {
    removed = cut.before.size - cut.after.size
    expect removed >= 1
      and cut.after == concat([cut.before[..cut.at], cut.before[cut.at + removed..]])
    cut.after.size >= 600 and rng.below(50) == 0
  })
}

test "a long input takes a limited number of tries" {
  var tries = 0
  kept = trim(List.filled(100_000, u8(0)), _ => {
    tries += 1
    false
  })

  expect kept.size == 100_000 and tries < 4 * max_places
}

test "a long run of records doesn't take a try for each" {
  var input = copy "{"<aaaa".repeat(3000)}<xxxx".bytes, tries = 0
  cut_where_possible(edit input, 5, 1, cut => {
    tries += 1
    cut.after.ends_with("<xxxx")
  })

  expect input == "<xxxx".bytes and tries < 100
}
