// Takes the steps that some outputs use out of a graph, without looking at the others.
import ./given { are_given_apart }
import ./nodes { Node, is_well_formed }
import ./outputs { Outputs }

// The nodes keep their order, and are numbered afresh.
internal data Excerpt {
  nodes: List<Node>,
  ids: List<Size>,   // Each node's position in the graph.
  outputs: Outputs,  // By their positions among these nodes.
}

internal fn Excerpt.of(graph: [Node], outputs: Outputs) -> Excerpt {
  proved require is_well_formed(graph), are_given_apart(graph), outputs.are_in(graph)
  claim result.is_from(graph) and result.is_sound()
  claim result.has_outputs(outputs.position, outputs.colors, outputs.cut_out)

  ids = list_used(graph, outputs.for_pixel() + [outputs.position])
  var nodes = List<Node>()
  nodes.reserve(ids.size)
  for id in ids {
    node = graph[id]
    nodes.push(Node { ..node, operands: find_all(ids, node.operands) })
  }

  renumbered = Outputs {
    position: find(ids, outputs.position),
    colors: find_all(ids, outputs.colors),
    cut_out: outputs.cut_out.map(id => find(ids, id)),
  }

  prove Excerpt { nodes, ids, outputs: renumbered }.is_from(graph)
  prove is_well_formed(nodes)
  prove every at, id in ids {
    if outputs.has(id) { renumbered.has(at) }
  }

  prove every at, id in ids {
    every user, user_id in ids {
      if graph[user_id].operands.has(id) { nodes[user].operands.has(at) }
    }
  }

  Excerpt { nodes, ids, outputs: renumbered }
}

// The position in `ids` of the one that's wanted.
fn find(ids: [Size], wanted: Size) -> Size {
  proved require is_rising(ids), ids.has(wanted)
  claim ids.get(result) == wanted

  ids.partition_point(id => id < wanted)
}

fn find_all(ids: [Size], wanted: [Size]) -> List<Size> {
  proved require is_rising(ids), every id in wanted { ids.has(id) }
  claim are_at(ids, result, wanted)

  wanted.map(id => find(ids, id))
}

// Lists the outputs and all that goes into them. Operands come before their users, so by going from
// the latest node back, all the uses of one are met in a row.
fn list_used(graph: [Node], outputs: [Size]) -> List<Size> {
  proved require is_well_formed(graph), every id in outputs { id < graph.size }
  claim is_rising(result) and every id in outputs { result.has(id) }
  claim every id in result {
    id < graph.size and every operand in graph[id].operands { result.has(operand) }
  }

  claim every id in result {
    outputs.has(id) or any user in result { graph[user].operands.has(id) }
  }

  var ids = List<Size>(), waiting = Heap.of(copy outputs, is_later)
  spec var met = outputs  // All that has ever waited.
  loop {
    invariant is_heap(waiting.items(), is_later)
    invariant every later in 0..ids.size {
      ids[later] < graph.size and every earlier in 0..later { ids[earlier] > ids[later] }
    }

    invariant every other in waiting.items() {
      other < graph.size and every listed in ids { other <= listed }
    }

    invariant every other in met { ids.has(other) or waiting.items().has(other) }
    invariant every output in outputs { met.has(output) }
    invariant every listed in ids {
      every operand in graph[listed].operands { met.has(operand) }
    }

    invariant every other in met {
      outputs.has(other) or any user in ids { graph[user].operands.has(other) }
    }

    invariant (every other in ids { met.has(other) })
      and every other in waiting.items() { met.has(other) }

    id = waiting.pop(is_later) else break
    if ids.last() == id { continue }

    ids.push(id)
    for at, operand in graph[id].operands {
      invariant every other in met { ids.has(other) or waiting.items().has(other) }
      invariant every other in graph[id].operands[..at] { waiting.items().has(other) }

      waiting.push(operand, is_later)
    }

    spec met += graph[id].operands
  }

  ids.reversed()
}

fn is_later(id: Size, other: Size) -> Bool { id > other }

spec fn is_rising(ids: [Size]) -> Bool {
  every later in 0..ids.size {
    every earlier in 0..later { ids[earlier] < ids[later] }
  }
}

// Each node is the same step as the graph's, on the same operands.
internal spec fn Excerpt.is_from(self, graph: [Node]) -> Bool {
  is_rising(@ids) and @ids.size == @nodes.size and every at, node in @nodes {
    graph.get(@ids[at]) is some(original)
      and (node.kind, node.type, node.rate) == (original.kind, original.type, original.rate)
      and (node.is_pixel_only, node.copies) == (original.is_pixel_only, original.copies)
      and are_at(@ids, node.operands, original.operands)
  }
}

// Its nodes keep the rules of a graph's, and each is an output or an operand of another.
internal spec fn Excerpt.is_sound(self) -> Bool {
  is_all_used = every at in 0..@nodes.size {
    @outputs.has(at) or any user in 0..@nodes.size { @nodes[user].operands.has(at) }
  }

  is_well_formed(@nodes) and are_given_apart(@nodes) and @outputs.are_in(@nodes) and is_all_used
}

// Its outputs stand for these ones of the graph, each in the same role.
internal spec fn Excerpt.has_outputs(self, position: Size, colors: [Size], cut_out: Size?) -> Bool {
  @ids.get(@outputs.position) == position
    and are_at(@ids, @outputs.colors, colors)
    and match cut_out {
      some(id) => @outputs.cut_out is some(at) and @ids.get(at) == id
      none => @outputs.cut_out is none
    }
}

// `ids` has those that are wanted at these positions, in order.
internal spec fn are_at(ids: [Size], positions: [Size], wanted: [Size]) -> Bool {
  positions.size == wanted.size and every index, at in positions { ids.get(at) == wanted[index] }
}
