// What a run reached. Each branch has a byte of its own, so two are never mistaken for each other.
// The maps are scanned a word at a time, where a word is as wide as a vector register. A run
// reaches little of a large parser, so a map is also cut into regions, and only those with hits in
// them are scanned or cleared.
import masks

const word_size = 32
const block_size = 4 * word_size
const region_count = 64

// The bit for a count's range is the larger of what its two hex digits give.
const low_digit_ranges: [u8; 16] = [0, 1, 2, 4, 8, 8, 8, 8, 16, 16, 16, 16, 16, 16, 16, 16]

const high_digit_ranges: [u8; 16] = [
  0, 32, 64, 64, 64, 64, 64, 64, 128, 128, 128, 128, 128, 128, 128, 128,
]

// A set of a map's regions, with a bit for each. The map's blocks are dealt to the regions in turn.
pub type Regions = u64

// How often one run took each branch. A count stops at 255, since wrapping would make it look like
// a branch that was never taken.
//
// Runs that begin alike share the counts of that beginning, and are rewound to those.
pub type Hits {
  pub readonly counts: List<u8>,
  shared: List<u8>,
  shared_regions: Regions,        // The shared counts are 0 outside these.
  pub readonly touched: Regions,  // The counts are the shared ones outside these.
}
  claim @counts.size % block_size == 0 and @shared.size == @counts.size
  tested claim every branch, count in @shared {
    count == 0 or @shared_regions & region_of(branch) != 0
  }
  tested claim every branch, count in @counts {
    count == @shared[branch] or @touched & region_of(branch) != 0
  }

pub type Tally { counts: List<u8>, touched: Regions }

pub data Count { branch: u32, hits: u8 }

// Two branches in a row, such as those of an `if`, with their regions worked out in advance.
pub type Fork { first: u32, regions: Regions }
  claim @regions == region_of(@first) | region_of(Int(@first) + 1)

// The ranges of hit counts that some runs have reached. A branch's byte has a bit for each range.
pub type Coverage { pub readonly ranges: List<u8> } where ranges.size % block_size == 0

// A branch, and the bits for some of its ranges. A list of these is a coverage without its zeros,
// which is much smaller where a run reaches only a little of a large parser.
pub data Goal { branch: u32, ranges: u8 }

pub fn Fork.new(first: u32) -> Fork {
  Fork { first, regions: region_of(first) | region_of(Int(first) + 1) }
}

pub inline fn Hits.new(branch_count: Size) -> Hits {
  Hits {
    counts: blank_map(branch_count),
    shared: blank_map(branch_count),
    shared_regions: 0,
    touched: 0,
  }
}

// Lends the counts to a run. As a local, the tally can stay in the processor's registers.
pub inline fn Hits.count<R: Plain>(edit self, run: fn(edit Tally) -> R) -> R {
  var tally = Tally { counts: @counts.take(), touched: @touched }
  result = run(edit tally)
  (@counts, @touched) = (take tally.counts, tally.touched)
  result
}

pub inline fn Tally.record(edit self, fork: Fork, is_second: Bool) {
  branch = Int(fork.first) + Int(is_second)
  count = @counts[branch]
  @touched |= fork.regions
  if count < 255 { @counts[branch] = count + 1 }
}

// Sets these counts, both now and after each rewind. Returns the regions that they're in.
pub inline fn Hits.share(edit self, changes: [Count]) -> Regions {
  var regions: Regions = 0
  for change in changes {
    @counts[change.branch] = change.hits
    @shared[change.branch] = change.hits
    regions |= region_of(change.branch)
  }

  @shared_regions |= regions
  regions
}

pub simd fn Hits.rewind(edit self) {
  each_block(@touched, @counts.size, (_, start) => {
    @counts[start..][..block_size].copy_from(@shared[start..][..block_size])
  })

  @touched = 0
}

pub simd fn Hits.clear(edit self) {
  each_block(@regions(), @counts.size, (_, start) => {
    @counts[start..][..block_size].fill(0)
    @shared[start..][..block_size].fill(0)
  })

  (@shared_regions, @touched) = (0, 0)
}

// The counts are 0 outside these regions.
fn Hits.regions(self) -> Regions { @shared_regions | @touched }

// Lists the branches that were taken, each with the range that its count is in.
pub fn Hits.goals(self) -> List<Goal> {
  var goals = List<Goal>()
  each_block(@regions(), @counts.size, (_, start) => {
    for offset, count in @counts[start..start + block_size] {
      if count != 0 {
        goals.push(Goal { branch: u32(start + offset), ranges: range_of(count) })
      }
    }
  })

  goals.shrink_to_fit()
  goals
}

pub fn Hits.coverage(self) -> Coverage {
  claim result.ranges.size == @counts.size
  claim every branch, count in @counts { result.ranges[branch] == range_bit(count) }

  Coverage { ranges: @counts.map(range_of) }
}

pub fn Coverage.new(branch_count: Size) -> Coverage { Coverage { ranges: blank_map(branch_count) } }

// Returns whether the run reached a new branch or a new range of hit counts.
pub fn Coverage.is_extended_by(self, hits: Hits) -> Bool {
  require hits.counts.size == @ranges.size
  tested claim result
    == any branch, count in hits.counts { range_bit(count) & ~@ranges[branch] != 0 }

  @extended_regions(hits, hits.regions()) != 0
}

// Returns those of the regions in which the run reached something new. It's called after every run,
// and there are nearly always none.
pub simd fn Coverage.extended_regions(self, hits: Hits, among: Regions) -> Regions {
  require hits.counts.size == @ranges.size

  var extended: Regions = 0
  each_block(among, @ranges.size, (region, start) => {
    if any_in_block(hits.counts, @ranges, start, (reached, seen) => reached & ~seen) {
      extended |= region
    }
  })

  extended
}

// Returns whether this is just what the run reached, without building the run's coverage.
pub simd fn Coverage.matches(self, hits: Hits) -> Bool {
  require hits.counts.size == @ranges.size
  tested claim result == every branch, count in hits.counts { @ranges[branch] == range_bit(count) }

  // A difference is likeliest where the run has just been.
  var differs = false
  for regions in [hits.touched, ~hits.touched] {
    each_block(regions, @ranges.size, (_, start) => {
      differs =
        differs or any_in_block(hits.counts, @ranges, start, (reached, own) => reached ^ own)
    })

    if differs { return false }
  }

  true
}

pub fn Coverage.covers(self, goals: [Goal]) -> Bool {
  claim result == every branch, ranges in @ranges { ranges_at(goals, branch) & ~ranges == 0 }

  var is_covered = true
  for at, goal in goals {
    invariant is_covered
      == every branch, ranges in @ranges { ranges_at(goals[..at], branch) & ~ranges == 0 }

    if goal.ranges & ~@ranges[goal.branch] != 0 { is_covered = false }
  }

  is_covered
}

pub fn Coverage.add(edit self, goals: [Goal]) {
  claim @ranges.size == old @ranges.size
  claim every branch, ranges in @ranges {
    ranges == (old @ranges)[branch] | ranges_at(goals, branch)
  }

  for at, goal in goals {
    invariant every branch, ranges in @ranges {
      ranges == (old @ranges)[branch] | ranges_at(goals[..at], branch)
    }

    @ranges[goal.branch] |= goal.ranges
  }
}

// The ranges that the goals have for one branch.
pub spec fn ranges_at(goals: [Goal], branch: Int) -> u8 {
  last = goals.last() else return 0
  ranges_at(goals[..goals.size - 1], branch) | if last.branch == branch { last.ranges } else { 0 }
}

pub fn Coverage.has_branch(self, branch: Int) -> Bool { @ranges[branch] != 0 }

inline fn region_of(branch: Size) -> Regions { u64(1) << (branch / block_size % region_count) }

fn blank_map(branch_count: Size) -> List<u8> { List.filled(branch_count.round_up(block_size), 0) }

// Calls `visit` with the region and the first branch of each block in these regions.
inline fn each_block(regions: Regions, map_size: Size, visit: fn(Regions, Size)) {
  var left = regions
  while left != 0 {
    number = masks.first_set_bit(left)
    for start in number * block_size..map_size by region_count * block_size {
      visit(u64(1) << number, start)
    }

    left = masks.clear_first_set_bit(left)
  }
}

// Returns whether `compare` leaves a bit set for any branch in a block, given the bit for its
// count's range and its byte in the coverage.
inline fn any_in_block(counts: [u8], ranges: [u8], start: Size, compare: fn(u8, u8) -> u8) -> Bool {
  (block_counts, block_ranges) = (counts[start..][..block_size], ranges[start..][..block_size])
  var found = [u8(0); word_size]
  for word in 0..block_size / word_size {
    for k in 0..word_size {
      at = word * word_size + k
      found[k] |= compare(range_of(block_counts[at]), block_ranges[at])
    }
  }

  masks.bitmask_x32(k => found[k] != 0) != 0
}

inline fn range_of(count: u8) -> u8 {
  claim result == range_bit(count)

  max(low_digit_ranges[count & 15], high_digit_ranges[count >> 4])
}

// The ranges, as README.md gives them. The claims above say that the scans agree with it.
spec fn range_bit(count: u8) -> u8 {
  match count {
    0 => 0
    1 => 1
    2 => 2
    3 => 4
    4..=7 => 8
    8..=15 => 16
    16..=31 => 32
    32..=127 => 64
    else => 128
  }
}
