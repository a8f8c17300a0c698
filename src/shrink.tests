import random
import ./plain_search { free }

test "trimming leaves only the bytes that matter" {
  expect trim("..a.....b...", cut => free(cut.after.has('a') and cut.after.has('b'))) == "ab".bytes
  expect trim("anything", _ => free(true)).is_empty()
  expect trim("", _ => free(true)).is_empty()
}

// After a header of one byte, there are records of five that each begin with a <.
fn has_record_x(bytes: [u8]) -> Bool {
  bytes.starts_with("#")
    and bytes[1..].chunks(5).all(record => record.size == 5 and record[0] == '<')
    and bytes.contains("<xxxx")
}

test "minimizing removes whole records" {
  expect minimize("#<aaaa<bbbb<xxxx<cccc<dddd", cut => free(has_record_x(cut.after)))
    == "#<xxxx".bytes
}

test "what's left is still the same, and no byte of it can go" (input: List<u8>) {
  remainder = input.sum(byte => Int(byte)) % 7
  least = minimize(input, cut => free(cut.after.sum(byte => Int(byte)) % 7 == remainder))
  expect least.sum(byte => Int(byte)) % 7 == remainder and least.size <= input.size
  if least.size < max_places { expect least.all(byte => byte % 7 != 0) }
}

test "each try lacks just some bytes from where it says" (seed: u64, size: u16) {
  var rng = random.new(seed)
  _ = minimize(rng.bytes(size % 1000), cut => {
    removed = cut.before.size - cut.after.size
    expect removed >= 1
      and cut.after == concat([cut.before[..cut.at], cut.before[cut.at + removed..]])
    free(cut.after.size >= 600 and rng.below(50) == 0)
  })
}

test "a long input takes a limited number of tries" {
  var tries = 0
  kept = trim(List.filled(100_000, u8(0)), _ => {
    tries += 1
    free(false)
  })

  expect kept.size == 100_000 and tries < 4 * max_places
}

test "a long run of records doesn't take a try for each" {
  input = "{"<aaaa".repeat(3000)}<xxxx"
  var shrinker = Shrinker { best: input.bytes, work_left: work_for_shrinking }, tries = 0
  shrinker.cut_where_possible(5, 1, cut => {
    tries += 1
    free(cut.after.ends_with("<xxxx"))
  })

  expect shrinker.best == "<xxxx".bytes and tries < 100
}

test "no try is begun once the work is used up, and what's left is still the same" (
  input: List<u8>,
  work: u16,
  each_try: u8,
) {
  remainder = input.sum(byte => Int(byte)) % 7
  var used = 0
  judged = minimize(input, work: work, judge: cut => {
    expect used < work
    used += each_try
    Verdict { is_same: cut.after.sum(byte => Int(byte)) % 7 == remainder, work: each_try }
  })

  expect judged.sum(byte => Int(byte)) % 7 == remainder
}

test "copying counts as work, even if the tries take none" {
  (is_same, work) = (each(false, true), 100_000)
  var copied = 0, last_size = 0
  _ = minimize(List.filled(100_000, u8(0)), work: work, judge: cut => {
    // Each new size of candidate has to be made afresh.
    if replace(edit last_size, cut.after.size) != cut.after.size { copied += cut.after.size }
    free(is_same and cut.before.size - cut.after.size == 16)
  })

  expect copied <= work * cut_bytes_per_step
}
