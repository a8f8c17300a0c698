// The values that one run compared. Each branch keeps only its latest few, so a long loop can't
// crowd out the one comparison that turned the input away.
import ./caching
import ./draws { Draws }

const kept_per_branch = 8

pub data Pair { left: u32, right: u32 }

// It takes down a run's comparisons as they happen.
pub type Recorder {
  // For each branch, 0 if it hasn't been reached, or 1 more than its ring's index.
  places: List<u32>,
  rings: List<Ring>,  // They're in the order that their branches were first reached.
}

data Ring { branch: u32, count: u32, latest: [Pair; kept_per_branch] }

// It's kept for every parent, and most of the numbers are small, so they're packed.
pub type Comparisons {
  bytes: List<u8>,  // It ends with padding, so that any number in it can be loaded as a u32.
  groups: List<Group>,
}

// One branch's pairs. Each number takes `width` bytes, with the lowest first.
data Group { start: u32, count: u8, width: u8 } where 1 <= count <= kept_per_branch, 1 <= width <= 4

pub fn Recorder.new(branch_count: Size) -> Recorder {
  Recorder { places: List.filled(branch_count, 0), rings: [] }
}

pub inline fn Recorder.record(edit self, branch: Size, pair: Pair) {
  if @places[branch] == 0 {
    @rings.push(Ring { branch: u32(branch), count: 0, latest: [pair; kept_per_branch] })
    @places[branch] = u32(@rings.size)
  }

  edit ring = @rings[Int(@places[branch]) - 1]
  ring.latest[ring.count % kept_per_branch] = pair
  ring.count += 1
}

// Returns how often the branch has been reached.
pub inline fn Recorder.count(self, branch: Size) -> u32 {
  place = Int(@places[branch])
  if place == 0 { 0 } else { @rings[place - 1].count }
}

// Returns what has been recorded, and starts again.
pub fn Recorder.finish(edit self) -> Comparisons {
  var compared = Comparisons { bytes: [], groups: [] }
  compared.bytes.reserve_exact(@rings.sum(ring => 2 * ring.width() * ring.kept().size) + 4)
  compared.groups.reserve_exact(@rings.size)
  for ring in @rings {
    width = ring.width()
    compared.groups.push(Group {
      start: u32(compared.bytes.size),
      count: u8(ring.kept().size),
      width: u8(width),
    })

    for pair in ring.kept() {
      compared.bytes.extend(pair.left.le_bytes()[..width])
      compared.bytes.extend(pair.right.le_bytes()[..width])
    }

    @places[ring.branch] = 0
  }

  compared.bytes.put_le32(0)
  @rings.clear()
  compared
}

fn Ring.width(self) -> Int {
  var bits: u32 = 1
  for pair in @kept() { bits |= pair.left | pair.right }
  bits.bit_width().ceil_div(8)
}

fn Ring.kept(self) -> [Pair] { @latest.first_items(@count) }

// Each branch is equally likely, however often it was reached.
pub inline fn Comparisons.choose(self, edit draws: Draws) -> Pair? {
  if @groups.is_empty() { return none }
  group = @groups[draws.below(@groups.size)]
  width = Int(group.width)
  at = group.start + 2 * width * draws.below(group.count)
  mask = u32.max_value() >> (32 - 8 * width)
  Pair { left: @bytes.load_le32(at) & mask, right: @bytes.load_le32(at + width) & mask }
}

const group_bytes = 6

pub inline fn Comparisons.prefetch(self) {
  caching.prefetch(@groups, group_bytes)
  caching.prefetch(@bytes, 1)
}

pub fn Comparisons.byte_size(self) -> Size { @bytes.size + group_bytes * @groups.size }
