// The values that one run compared. Each branch keeps only its latest few, so a long loop can't
// crowd out the one comparison that turned the input away.
import ./caching
import ./draws { Draws }

const kept_per_branch = 8

pub data Pair { left: u32, right: u32 }

// It takes down a run's comparisons as they happen.
pub type Recorder {
  // For each branch, 0 if it hasn't been reached, or 1 more than its ring's index.
  places: List<u32>,
  rings: List<Ring>,  // They're in the order that their branches were first reached.
}

data Ring { branch: u32, count: u32, latest: [Pair; kept_per_branch] }

pub type Comparisons {
  pairs: List<Pair>,
  starts: List<u32>,  // Where each branch's pairs start, and then where the last one's end.
}

pub fn Recorder.new(branch_count: Size) -> Recorder {
  Recorder { places: List.filled(branch_count, 0), rings: [] }
}

pub inline fn Recorder.record(edit self, branch: Size, pair: Pair) {
  if @places[branch] == 0 {
    @rings.push(Ring { branch: u32(branch), count: 0, latest: [pair; kept_per_branch] })
    @places[branch] = u32(@rings.size)
  }

  edit ring = @rings[Int(@places[branch]) - 1]
  ring.latest[ring.count % kept_per_branch] = pair
  ring.count += 1
}

// Returns how often the branch has been reached.
pub inline fn Recorder.count(self, branch: Size) -> u32 {
  place = Int(@places[branch])
  if place == 0 { 0 } else { @rings[place - 1].count }
}

// Returns what has been recorded, and starts again.
pub fn Recorder.finish(edit self) -> Comparisons {
  var compared = Comparisons { pairs: [], starts: [] }
  compared.pairs.reserve_exact(@rings.sum(ring => ring.kept().size))
  compared.starts.reserve_exact(@rings.size + 1)
  compared.starts.push(0)
  for ring in @rings {
    compared.pairs.extend(ring.kept())
    compared.starts.push(u32(compared.pairs.size))
    @places[ring.branch] = 0
  }

  @rings.clear()
  compared
}

fn Ring.kept(self) -> [Pair] { @latest.first_items(@count) }

// Each branch is equally likely, however often it was reached.
pub inline fn Comparisons.choose(self, edit draws: Draws) -> Pair? {
  if @starts.size <= 1 { return none }
  branch = draws.below(@starts.size - 1)
  start = Int(@starts[branch])
  @pairs[start + draws.below(@starts[branch + 1] - start)]
}

pub inline fn Comparisons.prefetch(self) {
  caching.prefetch(@starts, 4)
  caching.prefetch(@pairs, 8)
}

pub fn Comparisons.byte_size(self) -> Size { 8 * @pairs.size + 4 * @starts.size }
