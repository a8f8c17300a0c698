// The inputs that make the parser fail, with one for each bug.
import ./machine { Failure }
import ./program { Program }

pub type FailingCase { pub readonly input: List<u8>, pub readonly failure: Failure }

pub spec fn FailingCase.is_genuine(self, parser: Frozen<Program>) -> Bool {
  fresh_failure(parser, @input) == @failure
}

// An input may be large, so copies of this share their cases.
pub type Failures { pub readonly cases: List<Frozen<FailingCase>> }

pub fn Failures.new() -> Failures { Failures { cases: [] } }

// Returns whether an input of this size would show a new bug, or a known one in fewer bytes.
pub fn Failures.wants(self, failure: Failure, size: Size) -> Bool {
  not @cases.any(known => is_same_bug(known.failure, failure) and known.input.size <= size)
}

pub fn Failures.offer(edit self, parser: Frozen<Program>, input: [u8], failure: Failure) {
  claim every case in @cases { (old @cases).has(case) or case.is_genuine(parser) }

  // An overrun of one block is never given up for a failure of another, or of none.
  claim every at, earlier in old @cases {
    @cases.get(at) is some(case)
      and (earlier.failure.fault == :out_of_steps
        or case.failure.overrun?.block == earlier.failure.overrun?.block)
  }

  if not @wants(failure, input.size) { return }
  case = Frozen.of(confirm(parser, input, failure))
  match @cases.find_where(known => is_same_bug(known.failure, failure)) {
    some(at) => @cases[at] = case
    none => @cases.push(case)
  }
}

// Where the steps run out is a matter of chance, so all such failures count as one bug. So do
// the overruns of one block at one line, whatever their offsets.
pub fn is_same_bug(a: Failure, b: Failure) -> Bool {
  a.fault == b.fault
    and (a.fault == :out_of_steps
      or (a.instruction == b.instruction and a.overrun?.block == b.overrun?.block))
}

fn confirm(parser: Frozen<Program>, input: [u8], failure: Failure) -> FailingCase {
  claim result.is_genuine(parser)

  if fresh_failure(parser, input) != failure {
    panic("a failure didn't happen again on a fresh machine, so a reset has left something behind")
  }

  FailingCase { input, failure }
}

fn fresh_failure(parser: Frozen<Program>, input: [u8]) -> Failure? {
  if machine.run_fresh(parser, input) is :failed(failure) { failure } else { none }
}
