// Checks what the engine says of a test against the plain machine. It counts hits and finds their
// ranges in its own way, so that it shares none of the engine's mistakes.
import ./collection { Case }
import ./coverage { Goal }
import ./machine { Machine, Observer }
import ./memory { Width }
import ./program { Instruction, Program }

const range_starts = [1, 2, 3, 4, 8, 16, 32, 128]

// Whether its bytes pass on a fresh machine, and reach all of its goals and no others.
pub spec fn is_genuine(parser: Frozen<Program>, case: Case) -> Bool {
  fresh_goals(parser, case.input) is some(goals) and is_permutation(goals, case.goals)
}

// A new machine for each case would cost a copy of all the memory.
pub fn confirm(edit used: Machine, case: Case) {
  claim is_genuine(used.program, case) and used.program == old used.program

  if goals_on(edit used, case.input) != case.goals.sorted_by(goal => goal.branch) {
    panic("a test didn't do on the plain machine what it was kept for")
  }
}

fn fresh_goals(parser: Frozen<Program>, input: [u8]) -> List<Goal>? {
  var fresh = Machine(parser)
  goals_after_reset(edit fresh, input)
}

fn goals_on(edit used: Machine, input: [u8]) -> List<Goal>? {
  claim result == fresh_goals(used.program, input) and used.program == old used.program

  used.reset()
  goals_after_reset(edit used, input)
}

// Returns none if the run fails.
fn goals_after_reset(edit plain: Machine, input: [u8]) -> List<Goal>? {
  claim plain.program == old plain.program

  var counter = Counter { hits: List.filled(plain.program.branches.size, 0) }
  if plain.run(input, edit counter) is :failed(_) { return none }

  var goals = List<Goal>()
  for branch, hits in counter.hits {
    if hits == 0 { continue }
    range = range_starts.count(start => start <= hits) - 1
    goals.push(Goal { branch: u32(branch), ranges: u8(1 << range) })
  }

  goals
}

type Counter { hits: List<Int> }

Counter is Observer {
  fn on_compute(edit self, _instruction: Instruction) {}
  fn on_load(edit self, _instruction: Instruction, _address: u32, _width: Width) {}
  fn on_store(edit self, _instruction: Instruction, _at: Size, _width: Width) {}
  fn on_jump(edit self, _state: machine.State) {}

  fn on_branch(edit self, _instruction: Instruction, branch: Size, _left: u32, _right: u32) {
    @hits[branch] += 1
  }
}
