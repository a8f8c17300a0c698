import ./assembler

const nested = """
    call outer
    call again
    accept
  outer:
    call inner
    return
  inner:
    r2 = 1
    return
  again:
    call again
    return
  """

fn instructions_from(flow: Flow, start: Size, count: Size) -> List<(Int, Int)> {
  var node = start
  List.filled_by(count, _ => {
    edge = flow.edge_to(node)
    node = flow.nodes[edge.node].next
    (Int(flow.nodes[edge.node].instruction), edge.steps)
  })
}

test "a small subroutine's calls and returns become steps along edges, and a recursive one's stay" {
  parser = assembler.assemble(nested)
  expect instructions_from(Flow.with_copies(parser), 0, 3) == [(5, 2), (1, 2), (2, 0)]
  expect instructions_from(Flow(parser), 0, 3) == [(0, 0), (1, 0), (2, 0)]
}

test "the calls that the machine is in say which copy it's in" {
  flow = Flow.with_copies(assembler.assemble(nested))
  expect flow.locate(5, [1, 4]) == (flow.edge_to(0).node, 0)
  expect flow.locate(7, [2, 8]) == (7, 2)
}

test "an empty loop stays a node" {
  expect Flow(assembler.assemble("a:\ngoto b\nb:\ngoto a")).edge_to(1) == Edge { node: 1, steps: 0 }
}
