// What a run reached. Each branch has a byte of its own, so two are never mistaken for each other.
// The maps are scanned a word at a time, where a word is as wide as a vector register. A run
// reaches little of a large parser, so a map is also cut into regions, and only those with hits in
// them are scanned or cleared.
import masks

const word_size = 32
const block_size = 4 * word_size  // A region is a whole number of these.

// The bit for a count's range is the larger of what its two hex digits give.
const low_digit_ranges: [u8; 16] = [0, 1, 2, 4, 8, 8, 8, 8, 16, 16, 16, 16, 16, 16, 16, 16]

const high_digit_ranges: [u8; 16] = [
  0, 32, 64, 64, 64, 64, 64, 64, 128, 128, 128, 128, 128, 128, 128, 128,
]

// A set of a map's regions, with a bit for each.
pub type Regions = u64

// A region has 2 to this power of branches.
type RegionShift = Int where 7 <= it <= 50

// How often one run took each branch. A count stops at 255, since wrapping would make it look like
// a branch that was never taken.
pub type Hits { pub readonly counts: List<u8>, shift: RegionShift, touched: Regions }
  tested claim @counts.size % (1 << @shift) == 0 and @counts.size >> @shift <= 64
  tested claim every region in 0..64 {
    if has_region(@touched, region) { region < @counts.size >> @shift }
  }

  tested claim every branch, count in @counts {
    count == 0 or has_region(@touched, branch >> @shift)
  }

// The ranges of hit counts that some runs have reached. A branch's byte has a bit for each range.
pub type Coverage { pub readonly ranges: List<u8> }
  tested claim @ranges.size % (1 << region_shift(@ranges.size)) == 0

// A branch, and the bits for some of its ranges. A list of these is a coverage without its zeros,
// which is much smaller where a run reaches only a little of a large parser.
pub data Goal { branch: u32, ranges: u8 }

pub fn Hits.new(branch_count: Size) -> Hits {
  Hits { counts: blank_map(branch_count), shift: region_shift(branch_count), touched: 0 }
}

pub inline fn Hits.record(edit self, branch: Size) {
  @counts[branch] = @counts[branch].saturating_add(1)
  @touched |= u64(1) << (branch >> @shift)
}

pub fn Hits.clear(edit self) {
  each_block(@touched, @shift, (_, start) => @counts[start..start + block_size].fill(0))
  @touched = 0
}

// Lists the branches that were taken, in order, each with the range that its count is in.
pub fn Hits.goals(self) -> List<Goal> {
  var goals = List<Goal>()
  each_block(@touched, @shift, (_, start) => {
    for offset, count in @counts[start..start + block_size] {
      if count != 0 {
        goals.push(Goal { branch: u32(start + offset), ranges: range_of(count) })
      }
    }
  })

  goals.shrink_to_fit()
  goals
}

pub fn Hits.coverage(self) -> Coverage {
  tested claim result.ranges.size == @counts.size
  tested claim every branch, count in @counts { result.ranges[branch] == range_bit(count) }

  Coverage { ranges: @counts.map(range_of) }
}

pub fn Coverage.new(branch_count: Size) -> Coverage { Coverage { ranges: blank_map(branch_count) } }

// Returns whether the run reached a new branch or a new range of hit counts. It's called after
// every run, and nearly always says no.
pub simd fn Coverage.is_extended_by(self, hits: Hits) -> Bool {
  require hits.counts.size == @ranges.size
  tested claim result
    == any branch, count in hits.counts { range_bit(count) & ~@ranges[branch] != 0 }

  var is_new = false
  each_block(hits.touched, hits.shift, (_, start) => {
    is_new |= any_in_block(hits.counts, @ranges, start, (reached, seen) => reached & ~seen)
  })

  is_new
}

// Returns whether this is just what the run reached, without building the run's coverage.
pub simd fn Coverage.matches(self, hits: Hits) -> Bool {
  require hits.counts.size == @ranges.size
  tested claim result == every branch, count in hits.counts { @ranges[branch] == range_bit(count) }

  for start in 0..@ranges.size by block_size {
    if any_in_block(hits.counts, @ranges, start, (reached, own) => reached ^ own) { return false }
  }

  true
}

pub fn Coverage.covers(self, goals: [Goal]) -> Bool {
  goals.all(goal => goal.ranges & ~@ranges[goal.branch] == 0)
}

pub fn Coverage.add(edit self, goals: [Goal]) {
  for goal in goals { @ranges[goal.branch] |= goal.ranges }
}

pub fn Coverage.has_branch(self, branch: Int) -> Bool { @ranges[branch] != 0 }

// The regions are as small as they can be with no more than 64 of them.
fn region_shift(branch_count: Size) -> RegionShift {
  max(7, u64(max(branch_count - 1, 0)).bit_width() - 6)
}

fn blank_map(branch_count: Size) -> List<u8> {
  List.filled(branch_count.round_up(1 << region_shift(branch_count)), 0)
}

// Calls `visit` with the region and the first branch of each block in these regions.
inline fn each_block(regions: Regions, shift: RegionShift, visit: fn(Regions, Size)) {
  var left = regions
  while left != 0 {
    number = masks.first_set_bit(left)
    first = number << shift
    for start in first..first + (1 << shift) by block_size { visit(u64(1) << number, start) }
    left = masks.clear_first_set_bit(left)
  }
}

// Returns whether `compare` leaves a bit set for any branch in a block, given the bit for its
// count's range and its byte in the coverage.
inline fn any_in_block(counts: [u8], ranges: [u8], start: Size, compare: fn(u8, u8) -> u8) -> Bool {
  (block_counts, block_ranges) = (counts[start..][..block_size], ranges[start..][..block_size])
  var found = [u8(0); word_size]
  for word in 0..block_size / word_size {
    for k in 0..word_size {
      at = word * word_size + k
      found[k] |= compare(range_of(block_counts[at]), block_ranges[at])
    }
  }

  masks.bitmask_x32(k => found[k] != 0) != 0
}

inline fn range_of(count: u8) -> u8 {
  tested claim result == range_bit(count)

  max(low_digit_ranges[count & 15], high_digit_ranges[count >> 4])
}

// The ranges, as README.md gives them. The claims above say that the scans agree with it.
spec fn range_bit(count: u8) -> u8 {
  match count {
    0 => 0
    1 => 1
    2 => 2
    3 => 4
    4..=7 => 8
    8..=15 => 16
    16..=31 => 32
    32..=127 => 64
    else => 128
  }
}

spec fn has_region(regions: Regions, region: Int) -> Bool { (regions >> region) & 1 == 1 }
