// Lays out a parser's ops, so that as many as can follow one another without a jump.
//
// The engine counts steps only when it jumps. Each op has a position, which goes up by the steps
// that it takes to get from one op to the next, and a jump costs the positions that it goes back.
import ./fences { Fences }
import ./flow { Edge, Flow, Node }
import ./listing { Listing, marks_per_step }
import ./machine { max_call_depth }
import ./ops { Op }
import ./program { Instruction, Program }

pub data Origin { instruction: u32, position: u32 }

// A place where the engine can take up a run. It's this many steps ahead of the machine.
pub data Entry { op: u32, steps: Size }

pub type Code {
  pub readonly listing: Listing,
  pub readonly origins: List<Origin>,  // It has an item for each op that can be run.
  pub readonly fences: Fences?,
  flow: Flow,
  node_ops: List<u32>,  // The op for each node, or `unplaced` if it's only part of some edges.
}

const unplaced = u32.max_value()

pub fn Code.new(parser: Program, take graph: Flow) -> Code {
  var code = Code {
    listing: Listing.empty(),
    origins: [],
    fences: parser.fences,
    node_ops: List.filled(graph.nodes.size, unplaced),
    flow: graph,
  }

  var all = List<Op>()

  // Each of these is an op, and the edge that it takes when it jumps.
  var jumps = List<(Size, Edge)>()
  for node in 0..code.node_ops.size {
    if code.node_ops[node] == unplaced and code.flow.edge_to(node).node == node {
      code.place_from(parser, node, edit all, edit jumps)
    }
  }

  for (at, edge) in jumps {
    target = code.node_ops[edge.node]
    all[at].target = target
    all[at].cost = i32(Int(code.origins[at].position) + edge.steps - code.origins[target].position)
  }

  for at in 0..all.size { code.finish_op(parser, edit all, at) }
  ops.combine(edit all)

  // The engine takes a fixed number of ops at a time, so there have to be some after the last.
  all.grow_by(ops.max_parts, Op { kind: :reject })
  marks = code.marks_for(all)
  code.listing = Listing.checked(all, marks) else panic("every loop of ops costs fuel")
  code
}

// Two kinds of op take no step of their own. A jump that was added comes just before the op that it
// leads to, and the failure of a check comes just after the check.
fn Code.marks_for(self, all: [Op]) -> List<Size> {
  var marks = List<Size>.filled_by(@origins.size, at => {
    marks_per_step * Int(@origins[at].position) + if all[at].kind == :fail_check { 2 } else { 0 }
  })

  for at in @node_ops {
    if at != unplaced { marks[at] += 1 }
  }

  marks
}

// Places a node and those that follow it, until it gets to one that's placed already. Positions
// start above 0, to leave room for the edge before the first op.
fn Code.place_from(
  edit self,
  parser: Program,
  first: Size,
  edit all: List<Op>,
  edit jumps: List<(Size, Edge)>,
) {
  var node = first, position: Size = @origins.last()?.position else flow.max_hops
  loop {
    Node { instruction, operation, next, target } = @flow.nodes[node]
    @node_ops[node] = u32(all.size)
    if operation is :branch | :jump | :call { jumps.push((all.size, @step_to(target))) }
    all.push(ops.op_for(Instruction { ..parser.code[instruction], operation }))
    @origins.push(Origin { instruction, position: u32(position) })
    if operation == :call or not flow.can_go_on(operation) { return }

    edge = @step_to(next)
    position += edge.steps
    if @node_ops[edge.node] != unplaced {
      jumps.push((all.size, Edge { ..edge, steps: 0 }))
      all.push(Op { kind: :jump })
      @origins.push(Origin { instruction, position: u32(position) })
      return
    }

    node = edge.node
  }
}

// The edge includes the step of the instruction that it leads from.
fn Code.step_to(self, node: Size) -> Edge {
  edge = @flow.edge_to(node)
  Edge { ..edge, steps: edge.steps + 1 }
}

fn Code.finish_op(edit self, parser: Program, edit all: List<Op>, at: Size) {
  origin = @origins[at]
  match all[at].kind {
    :call => {
      // Only an original call is ever made, so its return goes to the next original instruction.
      back = @entry_at(Int(origin.instruction) + 1)
      all[at].x = back.op
      all[at].y = u32(@origins[back.op].position - back.steps)
    }
    :return_to_caller => all[at].cost = i32(origin.position + 1)
    :jump => {}
    else => if parser.code[origin.instruction].operation == :check {
      // A check that doesn't hold jumps to an op of its own, which is part of the same step.
      all[at].target = u32(all.size)
      all.push(Op { kind: :fail_check })
      @origins.push(origin)
    }
  }
}

pub fn Code.first_entry(self) -> Entry { @entry_at(0) }

// Returns where to take up a run that's at this instruction, and adds the calls that the engine
// would have to return from to `stack`.
pub fn Code.entry(self, instruction: Size, returns: [Size], edit stack: List<u32>) -> Entry {
  (node, depth) = @flow.locate(instruction, returns)
  for after_call in returns[..depth] { stack.push(@node_ops[after_call - 1]) }
  @entry_at(node)
}

fn Code.entry_at(self, node: Size) -> Entry {
  edge = @flow.edge_to(node)
  Entry { op: @node_ops[edge.node], steps: edge.steps }
}

// Beyond this depth, a call that has been replaced by a copy might have been one too many.
pub fn Code.safe_depth(self) -> Size {
  max_call_depth - if @flow.has_copies() { flow.max_nesting } else { 0 }
}

// The two translations of a parser. They're the same one unless it has small subroutines.
pub data Translation {
  quick: Frozen<Code>,
  exact: Frozen<Code>,  // It makes every call, so all depths are safe.
}

pub fn translate(parser: Program) -> Translation {
  quick = Frozen.of(Code(parser, Flow.with_copies(parser)))
  exact = if quick.flow.has_copies() { Frozen.of(Code(parser, Flow(parser))) } else { quick }
  Translation { quick, exact }
}
