import ./machine { Observer }
import ./memory { Width }
import ./program { Instruction }

// Counts the steps that a run on the machine completes.
pub data StepCounter { steps: Int = 0 }

pub StepCounter is Observer {
  fn on_compute(edit self, _instruction: Instruction) { @steps += 1 }
  fn on_load(edit self, _instruction: Instruction, _address: u32, _width: Width) { @steps += 1 }
  fn on_store(edit self, _instruction: Instruction, _at: Size, _width: Width) { @steps += 1 }
  fn on_jump(edit self, state: machine.State) { @steps = state.steps }

  fn on_branch(edit self, _instruction: Instruction, _branch: Size, _left: u32, _right: u32) {
    @steps += 1
  }
}
