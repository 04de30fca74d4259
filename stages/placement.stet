// Decides which program works out each node, and which nodes are carried from one to the other.
import ./nodes { Node }

// The lists of Bools have an item for each node. A node may be worked out in both programs: a
// setting is never worth a slot, and a position may share a nonlinear step with a color.
internal data Placement {
  in_vertex: List<Bool>,
  in_pixel: List<Bool>,  // This includes the carried nodes, which the pixel program only reads.
  carried: List<Size>,
}

internal fn place(nodes: [Node], position: Size, colors: [Size]) -> Placement {
  is_cut = nodes.map(node => node.rate is :vertex)
  in_pixel = needed_by(nodes, colors, is_cut)

  var carried = List<Size>()
  for id in 0..nodes.size {
    if in_pixel[id] and is_cut[id] { carried.push(id) }
  }

  carried.sort_by(id => packing_order(nodes[id].type.components()))

  in_vertex = needed_by(nodes, carried + [position], List.filled(nodes.size, false))
  Placement { in_vertex, in_pixel, carried }
}

// Values that fill whole slots go first, and then those that fill half of one, so that none of
// those straddles two slots.
fn packing_order(components: Size) -> Int {
  if components % 4 == 0 { 0 } else if components == 2 { 1 } else { 2 }
}

// Marks the results and all that goes into them, without looking behind a node that's given.
fn needed_by(nodes: [Node], results: [Size], is_given: [Bool]) -> List<Bool> {
  var is_needed = List.filled(nodes.size, false)
  for id in results { is_needed[id] = true }
  for id in reverse 0..nodes.size {
    if is_needed[id] and not is_given[id] {
      for operand in nodes[id].operands { is_needed[operand] = true }
    }
  }

  is_needed
}
