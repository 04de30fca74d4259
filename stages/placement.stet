// Works out which program does each node, once the values to carry have been chosen.
part placement_rules

import ./nodes { Node, is_well_formed }
import ./outputs { Outputs }
import ./packing { Layout }

// The lists of Bools have an item for each node. A node may be worked out in both programs: a
// setting is never worth a slot, and a position may share a nonlinear step with a color.
internal data Placement {
  in_vertex: List<Bool>,
  in_pixel: List<Bool>,  // This includes the carried nodes, which the pixel program only reads.
  carried: List<Size>,
}

// The number of components in each carried value.
internal fn Placement.sizes(self, nodes: [Node]) -> List<Size> {
  @carried.map(id => nodes[id].type.components())
}

// Any proposal gives a correct placement, so a mistake in carrying.stet can only cost room.
internal fn place(nodes: [Node], outputs: Outputs, is_proposed: [Bool]) -> Placement {
  proved require is_well_formed(nodes), outputs.are_in(nodes)
  claim result.is_correct(nodes, outputs)
  claim result.is_lean(nodes, outputs)

  is_chosen = List.filled_by(nodes.size, id => {
    nodes[id].can_be_carried() and (is_proposed[id] or nodes[id].kind.is_vertex_only())
  })

  in_pixel = needed_by(nodes, outputs.for_pixel(), stops_at: is_chosen)
  carried = list_carried(nodes, in_pixel, is_chosen)
  in_vertex =
    needed_by(nodes, carried + [outputs.position], stops_at: List.filled(nodes.size, false))
  Placement { in_vertex, in_pixel, carried }
}

// Lists the chosen nodes that the pixel program uses, in the order to pack them.
fn list_carried(nodes: [Node], in_pixel: [Bool], is_chosen: [Bool]) -> List<Size> {
  proved require in_pixel.size == nodes.size, is_chosen.size == nodes.size
  claim result.all_distinct(id => id)
  claim every id in result { id < nodes.size and in_pixel[id] and is_chosen[id] }
  claim every id in 0..nodes.size {
    if in_pixel[id] and is_chosen[id] { result.has(id) }
  }

  var carried = List<Size>()
  for id in 0..nodes.size {
    if in_pixel[id] and is_chosen[id] { carried.push(id) }
  }

  carried.sort_by(id => packing_order(nodes[id].type.components()))
  carried
}

// Values that fill whole slots go first, and then those that fill half of one, so that none of
// those straddles two slots.
fn packing_order(size: Size) -> Int {
  if size % 4 == 0 { 0 } else if size == 2 { 1 } else { 2 }
}

// Marks the results and all that goes into them, without looking behind a node that it stops at.
internal fn needed_by(nodes: [Node], results: [Size], stops_at: [Bool]) -> List<Bool> {
  proved require is_well_formed(nodes), stops_at.size == nodes.size
  proved require every id in results { id < nodes.size }
  claim result.size == nodes.size and every id in results { result[id] }
  claim every id, node in nodes {
    if result[id] and not stops_at[id] {
      every operand in node.operands { result[operand] }
    }
  }

  claim every id in 0..nodes.size {
    if result[id] {
      results.has(id) or any user in 0..nodes.size {
        result[user] and not stops_at[user] and nodes[user].operands.has(id)
      }
    }
  }

  claim if every id in results { not nodes[id].is_pixel_only } {
    every id, node in nodes {
      if result[id] { not node.is_pixel_only }
    }
  }

  var is_needed = List.filled(nodes.size, false)
  for id in results { is_needed[id] = true }
  for id in reverse 0..nodes.size {
    if is_needed[id] and not stops_at[id] {
      for operand in nodes[id].operands { is_needed[operand] = true }
    }
  }

  is_needed
}
