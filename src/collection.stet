// The inputs that are worth keeping as tests.
import ./coverage { Coverage, Hits }

pub data Case { input: List<u8>, coverage: Coverage }

pub type Collection {
  pub readonly cases: List<Case>,
  pub readonly seen: Coverage,  // All that the cases reach between them.
}

pub fn Collection.new(branch_count: Size) -> Collection {
  Collection { cases: [], seen: Coverage(branch_count) }
}

// Keeps the input if its run reached a new branch or a new range of hit counts. It's the only way
// into a collection.
pub fn Collection.offer(edit self, input: [u8], hits: Hits) {
  if not @seen.is_extended_by(hits) { return }
  reached = hits.coverage()
  @seen.add(reached)
  @cases.push(Case { input, coverage: reached })
}
