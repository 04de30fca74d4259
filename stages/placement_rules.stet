// What the claims ask of a placement. Only proofs use these.
part of placement

internal spec fn Placement.is_sized_for(self, nodes: [Node]) -> Bool {
  @in_vertex.size == nodes.size
    and @in_pixel.size == nodes.size
    and every id in @carried { id < nodes.size }
}

internal spec fn Placement.is_correct(self, nodes: [Node], outputs: Outputs) -> Bool {
  require is_well_formed(nodes), outputs.are_in(nodes)

  if @in_vertex.size != nodes.size or @in_pixel.size != nodes.size { return false }
  has_outputs = @in_vertex[outputs.position] and every id in 0..nodes.size {
    if outputs.is_for_pixel(id) { @in_pixel[id] }
  }

  // Only what may be interpolated is, with no copy in it, and the vertex program has it to give.
  carries_soundly = every id in @carried {
    id < nodes.size and nodes[id].rate is :vertex and nodes[id].copies == 0 and @in_vertex[id]
  }

  // Nothing is carried twice, or for nothing.
  carries_once = @carried.all_distinct(id => id)
    and every id in @carried { @in_pixel.get(id) == true }

  // Each program has the operands of all that it works out, and does nothing that it can't.
  vertex_is_whole = every id, node in nodes {
    if @in_vertex[id] {
      not node.kind.is_pixel_only() and every operand in node.operands { @in_vertex[operand] }
    }
  }

  pixel_is_whole = every id, node in nodes {
    if @in_pixel[id] and not @carried.has(id) {
      node.kind is not :attribute(_, _) | :per_vertex
        and every operand in node.operands { @in_pixel[operand] }
    }
  }

  has_outputs and carries_soundly and carries_once and vertex_is_whole and pixel_is_whole
}

// All that a program has is one of its outputs, or an operand of something that it works out.
internal spec fn Placement.is_lean(self, nodes: [Node], outputs: Outputs) -> Bool {
  if @in_vertex.size != nodes.size or @in_pixel.size != nodes.size { return false }

  vertex_is_lean = every id in 0..nodes.size {
    if @in_vertex[id] {
      id == outputs.position
        or @carried.has(id)
        or any user in 0..nodes.size { @in_vertex[user] and nodes[user].operands.has(id) }
    }
  }

  pixel_is_lean = every id in 0..nodes.size {
    if @in_pixel[id] {
      outputs.is_for_pixel(id) or any user in 0..nodes.size {
        @in_pixel[user] and not @carried.has(user) and nodes[user].operands.has(id)
      }
    }
  }

  vertex_is_lean and pixel_is_lean
}

// Each node is in one program or both.
internal spec fn Placement.uses_all(self) -> Bool {
  @in_vertex.size == @in_pixel.size and every id, is_used in @in_vertex { is_used or @in_pixel[id] }
}

// The layout's values are the carried ones, in order, and each has the size of its type.
internal spec fn Placement.is_packed_in(self, layout: Layout, nodes: [Node]) -> Bool {
  layout.sizes.size == @carried.size and every value, id in @carried {
    id < nodes.size and layout.sizes[value] == nodes[id].type.components()
  }
}
