// What a run reached. Each branch has a byte of its own, so two are never mistaken for each other.
// The maps are scanned a word at a time, where a word is as wide as a vector register.
import masks
import ./regions { Blocks, Regions, block_size, is_in, region_of }

const word_size = 32

// The bit for a count's range is the larger of what its two hex digits give.
const low_digit_ranges: [u8; 16] = [0, 1, 2, 4, 8, 8, 8, 8, 16, 16, 16, 16, 16, 16, 16, 16]

const high_digit_ranges: [u8; 16] = [
  0, 32, 64, 64, 64, 64, 64, 64, 128, 128, 128, 128, 128, 128, 128, 128,
]

// How often one run took each branch. A count stops at 255, since wrapping would make it look like
// a branch that was never taken.
//
// Runs that begin alike share the counts of that beginning, and are rewound to those.
pub type Hits {
  pub readonly counts: List<u8>,
  pub readonly shared: List<u8>,
  shared_regions: Regions,        // The shared counts are 0 outside these.
  pub readonly touched: Regions,  // The counts are the shared ones outside these.
}
  claim @counts.size % block_size == 0 and @shared.size == @counts.size
  claim every branch, count in @shared { count == 0 or is_in(@shared_regions, branch) }
  claim every branch, count in @counts { count == @shared[branch] or is_in(@touched, branch) }

pub type Tally { counts: List<u8>, touched: Regions, pub readonly shared: ProofOnly<List<u8>> }
  claim @counts.size == @shared.size
  claim every branch, count in @counts { count == @shared[branch] or is_in(@touched, branch) }

pub data Count { branch: u32, hits: u8 }

// Two branches in a row, such as those of an `if`, with their regions worked out in advance.
pub type Fork { first: u32, regions: Regions }
  claim is_in(@regions, @first) and is_in(@regions, @first + 1)

// The ranges of hit counts that some runs have reached. A branch's byte has a bit for each range.
pub type Coverage { pub readonly ranges: List<u8> } where ranges.size % block_size == 0

// A branch, and the bits for some of its ranges. A list of these is a coverage without its zeros,
// which is much smaller where a run reaches only a little of a large parser.
pub data Goal { branch: u32, ranges: u8 }

pub fn Fork.new(first: u32) -> Fork {
  Fork { first, regions: region_of(first) | region_of(Int(first) + 1) }
}

pub inline fn Hits.new(branch_count: Size) -> Hits {
  Hits {
    counts: blank_map(branch_count),
    shared: blank_map(branch_count),
    shared_regions: 0,
    touched: 0,
  }
}

// Lends the counts to a run. As a local, the tally can stay in the processor's registers.
pub inline fn Hits.count<R: Plain>(edit self, run: fn(edit Tally) -> R) -> R {
  var tally = Tally { counts: @counts.take(), touched: @touched, shared: proof_only(@shared) }
  result = run(edit tally)
  (@counts, @touched) = (take tally.counts, tally.touched)
  result
}

pub inline fn Tally.record(edit self, fork: Fork, is_second: Bool) {
  branch = Int(fork.first) + Int(is_second)
  count = @counts[branch]
  @touched |= fork.regions
  if count < 255 { @counts[branch] = count + 1 }
}

// Sets these counts, both now and after each rewind. Returns the regions that they're in.
pub inline fn Hits.share(edit self, changes: [Count]) -> Regions {
  claim @shared.size == old @shared.size and @touched == old @touched
  claim every branch, count in @shared {
    count == count_after((old @shared)[branch], changes, branch)
  }

  claim every branch, count in @shared { count == (old @shared)[branch] or is_in(result, branch) }

  var changed: Regions = 0
  for change in changes {
    @counts[change.branch] = change.hits
    @shared[change.branch] = change.hits
    changed |= region_of(change.branch)
  }

  @shared_regions |= changed
  changed
}

// The count that the changes leave a branch with, if it had `first` before them.
pub spec fn count_after(first: u8, changes: [Count], branch: Int) -> u8 {
  last = changes.last() else return first
  if last.branch == branch {
    last.hits
  } else {
    count_after(first, changes[..changes.size - 1], branch)
  }
}

pub simd fn Hits.rewind(edit self) {
  claim @counts == @shared and @shared == old @shared and @touched == 0

  var blocks = Blocks(@touched, @counts.size)
  while blocks.next() is some(start) {
    decreases blocks.reserve()
    invariant every branch, count in @counts { count == @shared[branch] or blocks.has(branch) }

    @counts[start..][..block_size].copy_from(@shared[start..][..block_size])
  }

  @touched = 0
}

pub simd fn Hits.clear(edit self) {
  claim @counts.size == old @counts.size
  claim every branch, count in @counts { count == 0 and @shared[branch] == 0 }

  var blocks = Blocks(@regions(), @counts.size)
  while blocks.next() is some(start) {
    decreases blocks.reserve()
    invariant every branch, count in @counts {
      (count == 0 and @shared[branch] == 0) or blocks.has(branch)
    }

    @counts[start..][..block_size].fill(0)
    @shared[start..][..block_size].fill(0)
  }

  (@shared_regions, @touched) = (0, 0)
}

// The counts are 0 outside these regions.
fn Hits.regions(self) -> Regions { @shared_regions | @touched }

// Lists the branches that were taken, each with the range that its count is in.
pub fn Hits.goals(self) -> List<Goal> {
  claim every branch, count in @counts { ranges_at(result, branch) == range_bit(count) }

  var goals = List<Goal>(), blocks = Blocks(@regions(), @counts.size)
  while blocks.next() is some(start) {
    decreases blocks.reserve()
    invariant every branch, count in @counts {
      ranges_at(goals, branch) == if blocks.has(branch) { 0 } else { range_bit(count) }
    }

    for at in start..start + block_size {
      invariant every branch, count in @counts {
        ranges_at(goals, branch)
          == if blocks.has(branch) or at <= branch < start + block_size {
            0
          } else {
            range_bit(count)
          }
      }

      if @counts[at] != 0 {
        goals.push(Goal { branch: u32(at), ranges: range_of(@counts[at]) })
      }
    }
  }

  goals.shrink_to_fit()
  goals
}

pub fn Hits.coverage(self) -> Coverage {
  claim result.ranges.size == @counts.size
  claim every branch, count in @counts { result.ranges[branch] == range_bit(count) }

  Coverage { ranges: @counts.map(range_of) }
}

pub fn Coverage.new(branch_count: Size) -> Coverage { Coverage { ranges: blank_map(branch_count) } }

// Whether this many hits of a branch are in a range that it doesn't have.
pub spec fn Coverage.is_new(self, branch: Int, count: u8) -> Bool {
  range_bit(count) & ~(@ranges.get(branch) else 0) != 0
}

pub spec fn Coverage.is_within(self, whole: Coverage) -> Bool {
  @ranges.size == whole.ranges.size
    and every branch, ranges in @ranges { ranges & ~whole.ranges[branch] == 0 }
}

pub proof fn growing_makes_nothing_new(earlier: Coverage, later: Coverage, branch: Int, count: u8) {
  require earlier.is_within(later)
  claim if later.is_new(branch, count) { earlier.is_new(branch, count) }
}

// Returns whether the run reached a new branch or a new range of hit counts.
pub fn Coverage.is_extended_by(self, hits: Hits) -> Bool {
  require hits.counts.size == @ranges.size
  claim result == any branch, count in hits.counts { @is_new(branch, count) }

  @extended_regions(hits, hits.regions()) != 0
}

// Returns those of the regions in which the run reached something new. It's called after every run,
// and there are nearly always none.
pub simd fn Coverage.extended_regions(self, hits: Hits, among: Regions) -> Regions {
  require hits.counts.size == @ranges.size
  claim every branch, count in hits.counts {
    if is_in(among, branch) and @is_new(branch, count) { is_in(result, branch) }
  }

  claim if result != 0 {
    any branch, count in hits.counts { @is_new(branch, count) }
  }

  var extended: Regions = 0, blocks = Blocks(among, @ranges.size)
  while blocks.next() is some(start) {
    decreases blocks.reserve()
    invariant every branch, count in hits.counts {
      if is_in(among, branch) and @is_new(branch, count) {
        is_in(extended, branch) or blocks.has(branch)
      }
    }

    if any_in_block(hits.counts, @ranges, start, (reached, seen) => reached & ~seen) {
      extended |= region_of(start)
    }
  }

  extended
}

// Returns whether this is just what the run reached, without building the run's coverage.
pub simd fn Coverage.matches(self, hits: Hits) -> Bool {
  require hits.counts.size == @ranges.size
  claim result == every branch, count in hits.counts { @ranges[branch] == range_bit(count) }

  // A difference is likeliest where the run has just been.
  @matches_in(hits, hits.touched) and @matches_in(hits, ~hits.touched)
}

inline fn Coverage.matches_in(self, hits: Hits, among: Regions) -> Bool {
  require hits.counts.size == @ranges.size
  claim result != any branch, count in hits.counts {
    is_in(among, branch) and @ranges[branch] != range_bit(count)
  }

  var blocks = Blocks(among, @ranges.size)
  while blocks.next() is some(start) {
    decreases blocks.reserve()
    invariant every branch in 0..@ranges.size { is_in(among, branch) or not blocks.has(branch) }
    invariant every branch, count in hits.counts {
      if is_in(among, branch) { @ranges[branch] == range_bit(count) or blocks.has(branch) }
    }

    if differs_in_block(hits.counts, @ranges, start) { return false }
  }

  true
}

pub fn Coverage.covers(self, goals: [Goal]) -> Bool {
  claim result == every branch, ranges in @ranges { ranges_at(goals, branch) & ~ranges == 0 }

  var is_covered = true
  for at, goal in goals {
    invariant is_covered
      == every branch, ranges in @ranges { ranges_at(goals[..at], branch) & ~ranges == 0 }

    if goal.ranges & ~@ranges[goal.branch] != 0 { is_covered = false }
  }

  is_covered
}

pub fn Coverage.add(edit self, goals: [Goal]) {
  claim @ranges.size == old @ranges.size
  claim every branch, ranges in @ranges {
    ranges == (old @ranges)[branch] | ranges_at(goals, branch)
  }

  for at, goal in goals {
    invariant every branch, ranges in @ranges {
      ranges == (old @ranges)[branch] | ranges_at(goals[..at], branch)
    }

    @ranges[goal.branch] |= goal.ranges
  }
}

// The ranges that the goals have for one branch.
pub spec fn ranges_at(goals: [Goal], branch: Int) -> u8 {
  last = goals.last() else return 0
  ranges_at(goals[..goals.size - 1], branch) | if last.branch == branch { last.ranges } else { 0 }
}

pub fn Coverage.has_branch(self, branch: Int) -> Bool { @ranges[branch] != 0 }

fn blank_map(branch_count: Size) -> List<u8> { List.filled(branch_count.round_up(block_size), 0) }

inline fn differs_in_block(counts: [u8], ranges: [u8], start: Size) -> Bool {
  proved require start + block_size <= counts.size, counts.size == ranges.size
  claim result
    == any branch in start..start + block_size { ranges[branch] != range_bit(counts[branch]) }

  any_in_block(counts, ranges, start, (reached, own) => reached ^ own)
}

// Returns whether `compare` leaves a bit set for any branch in a block, given the bit for its
// count's range and its byte in the coverage.
inline fn any_in_block(counts: [u8], ranges: [u8], start: Size, compare: fn(u8, u8) -> u8) -> Bool {
  proved require start + block_size <= counts.size, counts.size == ranges.size
  claim result == any branch in start..start + block_size {
    compare(range_bit(counts[branch]), ranges[branch]) != 0
  }

  (block_counts, block_ranges) = (counts[start..][..block_size], ranges[start..][..block_size])
  var found = [u8(0); word_size]
  for word in 0..block_size / word_size {
    invariant (any lane in found { lane != 0 }) == any branch in start..start + word * word_size {
      compare(range_bit(counts[branch]), ranges[branch]) != 0
    }

    for k in 0..word_size {
      at = word * word_size + k
      found[k] |= compare(range_of(block_counts[at]), block_ranges[at])
    }
  }

  masks.bitmask_x32(k => found[k] != 0) != 0
}

inline fn range_of(count: u8) -> u8 {
  claim result == range_bit(count)

  max(low_digit_ranges[count & 15], high_digit_ranges[count >> 4])
}

// The ranges, as README.md gives them. The claims above say that the scans agree with it.
spec fn range_bit(count: u8) -> u8 {
  match count {
    0 => 0
    1 => 1
    2 => 2
    3 => 4
    4..=7 => 8
    8..=15 => 16
    16..=31 => 32
    32..=127 => 64
    else => 128
  }
}
