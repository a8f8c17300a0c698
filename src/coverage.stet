// What a run reached. Each branch has a byte of its own, so two are never mistaken for each other.
// The maps are padded to whole words, and scanned eight branches at a time.

const ones: u64 = 0x0101_0101_0101_0101
const high_bits: u64 = 0x8080_8080_8080_8080

// How often one run took each branch. A count stops at 255, since wrapping would make it look like
// a branch that was never taken.
pub type Hits { pub readonly counts: List<u8> } where counts.size % 8 == 0

// The ranges of hit counts that some runs have reached. A branch's byte has a bit for each range.
pub type Coverage { pub readonly ranges: List<u8> } where ranges.size % 8 == 0

// A branch, and the bits for some of its ranges. A list of these is a coverage without its zeros,
// which is much smaller where a run reaches only a little of a large parser.
pub data Goal { branch: u32, ranges: u8 }

pub fn Hits.new(branch_count: Size) -> Hits { Hits { counts: blank_map(branch_count) } }

pub inline fn Hits.record(edit self, branch: Int) {
  @counts[branch] = @counts[branch].saturating_add(1)
}

pub fn Hits.clear(edit self) { @counts.fill(0) }

pub fn Hits.coverage(self) -> Coverage {
  claim result.ranges.size == @counts.size
  claim every branch, count in @counts { result.ranges[branch] == range_bit(count) }

  var ranges = List<u8>()
  for word in 0..@counts.size / 8 { ranges.put_le64(ranges_of(@counts.load_le64(8 * word))) }
  Coverage { ranges }
}

pub fn Coverage.new(branch_count: Size) -> Coverage { Coverage { ranges: blank_map(branch_count) } }

// Returns whether the run reached a new branch or a new range of hit counts. It's called after
// every run, and nearly always says no.
pub fn Coverage.is_extended_by(self, hits: Hits) -> Bool {
  require hits.counts.size == @ranges.size
  claim result == any branch, count in hits.counts { range_bit(count) & ~@ranges[branch] != 0 }

  for word in 0..@ranges.size / 8 {
    invariant every branch in 0..8 * word { range_bit(hits.counts[branch]) & ~@ranges[branch] == 0 }

    proof loaded_word_has_bytes(hits.counts, 8 * word)  // A word is eight branches' counts,
    proof loaded_word_has_bytes(@ranges, 8 * word)      // or the same eight branches' ranges.
    if has_new_range(hits.counts.load_le64(8 * word), @ranges.load_le64(8 * word)) { return true }
  }

  false
}

// Returns whether this is just what the run reached, without building the run's coverage.
pub fn Coverage.matches(self, hits: Hits) -> Bool {
  require hits.counts.size == @ranges.size
  claim result == every branch, count in hits.counts { @ranges[branch] == range_bit(count) }

  for word in 0..@ranges.size / 8 {
    invariant every branch in 0..8 * word { @ranges[branch] == range_bit(hits.counts[branch]) }

    proof loaded_word_has_bytes(hits.counts, 8 * word)  // A word is eight branches' counts,
    proof loaded_word_has_bytes(@ranges, 8 * word)      // or the same eight branches' ranges.
    if not has_same_ranges(hits.counts.load_le64(8 * word), @ranges.load_le64(8 * word)) {
      return false
    }
  }

  true
}

pub fn Coverage.covers(self, goals: [Goal]) -> Bool {
  goals.all(goal => goal.ranges & ~@ranges[goal.branch] == 0)
}

pub fn Coverage.add(edit self, goals: [Goal]) {
  for goal in goals { @ranges[goal.branch] |= goal.ranges }
}

pub fn Coverage.has_branch(self, branch: Int) -> Bool { @ranges[branch] != 0 }

pub fn Coverage.goals(self) -> List<Goal> {
  var goals = List<Goal>()
  for branch, ranges in @ranges {
    if ranges != 0 { goals.push(Goal { branch: u32(branch), ranges }) }
  }

  goals
}

fn blank_map(branch_count: Size) -> List<u8> { List.filled(branch_count.round_up(8), 0) }

// Most words are all zeros, so this and the next function test for that first.
inline fn has_new_range(counts: u64, seen: u64) -> Bool {
  claim result == any k in 0..8 { range_bit(byte_of(counts, k)) & ~byte_of(seen, k) != 0 } by bits

  counts != 0 and ranges_of(counts) & ~seen != 0
}

inline fn has_same_ranges(counts: u64, ranges: u64) -> Bool {
  claim result == every k in 0..8 { byte_of(ranges, k) == range_bit(byte_of(counts, k)) } by bits

  counts | ranges == 0 or ranges_of(counts) == ranges
}

// Turns each of eight counts into the bit for its range.
inline fn ranges_of(counts: u64) -> u64 {
  claim every k in 0..8 { byte_of(result, k) == range_bit(byte_of(counts, k)) } by bits

  // Each byte gets the bit of every range that starts at or below its count, and keeps the highest.
  passed = (at_least(counts, 1) >> 7)
    | (at_least(counts, 2) >> 6)
    | (at_least(counts, 3) >> 5)
    | (at_least(counts, 4) >> 4)
    | (at_least(counts, 8) >> 3)
    | (at_least(counts, 16) >> 2)
    | (at_least(counts, 32) >> 1)
    | at_least(counts, 128)
  passed ^ ((passed >> 1) & ~high_bits)
}

// Returns the high bit of each byte that's at least `low`. No sum carries into the next byte.
inline fn at_least(counts: u64, low: u64) -> u64 {
  require 1 <= low <= 128

  (((counts & ~high_bits) + (128 - low) * ones) | counts) & high_bits
}

// The ranges, a count at a time. The claims above say that the word tricks agree with it.
spec fn range_bit(count: u8) -> u8 {
  match count {
    0 => 0
    1 => 1
    2 => 2
    3 => 4
    4..=7 => 8
    8..=15 => 16
    16..=31 => 32
    32..=127 => 64
    else => 128
  }
}
