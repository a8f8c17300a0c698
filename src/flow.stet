// A parser's instructions as a graph. A call of a small subroutine is replaced by a jump to its own
// copy of it, and jumps become part of the edges, so that the engine needn't run any of them.
import ./program { Operation, Program }

// A copy can have copies inside it, this many deep.
pub const max_nesting = 3
const max_copy_size = 40

// A jump that leads through this many more, as in an empty loop, stays a node of its own.
pub const max_hops = 8

// `next` and `target` are nodes. The first nodes are the instructions themselves, in order.
pub data Node { instruction: u32, operation: Operation, next: u32, target: u32 }

// Leads to a node, by way of jumps that take this many steps.
pub data Edge { node: Size, steps: Size }

pub type Flow {
  pub readonly nodes: List<Node>,
  copies: Map<(u32, u32), u32>,  // The node for each replaced call and instruction of its copy.
}

pub fn Flow.new(parser: Program) -> Flow {
  Flow { nodes: List.filled_by(parser.code.size, at => node_for(parser, at)), copies: Map() }
}

pub fn Flow.with_copies(parser: Program) -> Flow {
  var flow = Flow(parser)

  // With many calls, only the smallest are replaced, or the code would outgrow the caches.
  calls = parser.code.count(instruction => instruction.operation == :call)
  limit = min(max_copy_size, (parser.code.size + 2000) / max(calls, 1))
  for at, instruction in parser.code {
    if instruction.operation == :call
        and copy_size(parser, instruction.target, max_nesting) <= limit {
      flow.replace_call(parser, u32(at))
    }
  }

  flow
}

pub fn Flow.has_copies(self) -> Bool { not @copies.is_empty() }

pub fn Flow.edge_to(self, node: Size) -> Edge {
  var end = node
  for steps in 0..max_hops {
    if @nodes[end].operation != :jump { return Edge { node: end, steps } }
    end = @nodes[end].target
  }

  Edge { node, steps: 0 }
}

// Returns the node that stands for an instruction, when the machine has these calls to return from,
// and how many of those calls weren't replaced.
pub fn Flow.locate(self, instruction: Size, returns: [Size]) -> (Size, Size) {
  var depth = returns.size
  while depth > 0 and @nodes[returns[depth - 1] - 1].operation == :jump { depth -= 1 }
  if depth == returns.size { return (instruction, depth) }

  var call = u32(returns[depth] - 1)
  for after_call in returns[depth + 1..] { call = @copy_of(call, after_call - 1) }
  (@copy_of(call, instruction), depth)
}

fn Flow.copy_of(self, call: u32, instruction: Size) -> u32 {
  @copies.get((call, u32(instruction))) else panic("a copy has all that its subroutine can reach")
}

fn Flow.replace_call(edit self, parser: Program, call: u32) {
  Node { target, next, .. } = @nodes[call]
  body = body_of(parser, target)
  first = @nodes.size
  for place, at in body { @copies[(call, u32(at))] = u32(first + place) }
  for at in body {
    var node = node_for(parser, at)
    if can_go_on(node.operation) { node.next = @copy_of(call, node.next) }
    if can_jump(node.operation) { node.target = @copy_of(call, node.target) }
    if node.operation == :return_to_caller {
      node = Node { ..node, operation: :jump, target: next }
    }

    @nodes.push(node)
  }

  @nodes[call] = Node { ..@nodes[call], operation: :jump, target: u32(first) }
  for node in first..first + body.size {
    if @nodes[node].operation == :call { @replace_call(parser, u32(node)) }
  }
}

fn node_for(parser: Program, at: Size) -> Node {
  instruction = parser.code[at]
  Node {
    instruction: u32(at),
    operation: instruction.operation,
    next: u32(at + 1),
    target: instruction.target,
  }
}

// Returns how many nodes a copy of this subroutine would have, or more than `max_copy_size` if it's
// too large or its calls nest too deeply.
fn copy_size(parser: Program, start: Size, nesting: Size) -> Size {
  if nesting == 0 { return max_copy_size + 1 }
  body = body_of(parser, start)
  var size = body.size
  for at in body {
    if size <= max_copy_size and parser.code[at].operation == :call {
      size += copy_size(parser, parser.code[at].target, nesting - 1)
    }
  }

  size
}

// Lists what a subroutine can reach before it returns, starting with its first instruction. It
// gives up once that's more than `max_copy_size`.
fn body_of(parser: Program, start: Size) -> List<Size> {
  var body: List<Size> = [start], done = 0
  while done < body.size and body.size <= max_copy_size {
    instruction = parser.code[body[done]]
    if can_go_on(instruction.operation) { body.push_unique(body[done] + 1) }
    if can_jump(instruction.operation) { body.push_unique(instruction.target) }
    done += 1
  }

  body
}

pub fn can_go_on(operation: Operation) -> Bool {
  operation is not :jump | :return_to_caller | :accept | :reject
}

fn can_jump(operation: Operation) -> Bool { operation is :jump | :branch }
