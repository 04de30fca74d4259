// The two choices of values to carry. Each is a list that has a Bool for each node.
import graph { Network }
import ./nodes { Node, is_well_formed }
import ./outputs { Outputs }
import ./placement { needed_by }

// Marks the nodes that the pixel program has whatever is chosen. It has to work out those that
// can't be carried, and may receive the others.
internal fn unavoidable_at_pixel(nodes: [Node], outputs: Outputs) -> List<Bool> {
  proved require is_well_formed(nodes), outputs.are_in(nodes)

  needed_by(nodes, outputs.for_pixel(), stops_at: nodes.map(node => node.can_be_carried()))
}

// Moves all the linear arithmetic to the vertex program.
internal fn preferred_choice(nodes: [Node], is_unavoidable: [Bool]) -> List<Bool> {
  fewest_components(nodes, is_unavoidable, id => is_free_at_pixel(nodes[id], is_unavoidable[id]))
}

// Leaves any linear arithmetic at the pixel if that saves room, so no choice needs fewer slots.
internal fn narrowest_choice(nodes: [Node], is_unavoidable: [Bool]) -> List<Bool> {
  fewest_components(nodes, is_unavoidable, id => not nodes[id].kind.is_vertex_only())
}

// Whether a linear step adds no arithmetic to the pixel program. One that only picks components
// apart or puts them together has none. One that's there anyway, to keep a copy exact, adds none.
fn is_free_at_pixel(node: Node, is_unavoidable: Bool) -> Bool {
  node.kind.only_rearranges() or (is_unavoidable and not node.can_be_carried())
}

const unlimited: u32 = 0xffff_ffff

// Chooses the values that have the fewest components in all. The pixel program may receive a linear
// value, or work it out from others that it receives, if `may_stay` allows that for its id. Of
// equally narrow choices, this returns the one that leaves the pixel program the least to do.
//
// Every path back from the pixel's work to the vertex's has to cross a carried value, so this is a
// minimum cut of a flow network. Each node is an edge that's as wide as its type, or has no limit
// if it can't be carried.
fn fewest_components(
  nodes: [Node],
  is_unavoidable: [Bool],
  may_stay: fn(Size) -> Bool,
) -> List<Bool> {
  pixel_side = 2 * nodes.size
  vertex_side = pixel_side + 1

  var edges = List<(Int, Int)>(), widths = List<u32>()
  edges.reserve(nodes.size)
  widths.reserve(nodes.size)
  for id, node in nodes {
    if node.rate is not :vertex { continue }
    edges.push((entry(id), exit(id)))
    widths.push(if node.can_be_carried() { u32(node.type.components()) } else { unlimited })
  }

  for id, node in nodes {
    if node.rate is not :vertex { continue }
    if is_unavoidable[id] and node.can_be_carried() { edges.push((pixel_side, entry(id))) }
    if may_stay(id) {
      for operand in node.operands { edges.push((exit(id), entry(operand))) }
    } else {
      edges.push((exit(id), vertex_side))
    }
  }

  widths.grow_to(edges.size, unlimited)
  network = Network.from_edges(vertex_side + 1, edges) else panic("the edges join known nodes")
  is_reached = network.max_flow(pixel_side, vertex_side, widths).is_source_side
  List.filled_by(nodes.size, id => {
    nodes[id].rate is :vertex and is_reached[entry(id)] and not is_reached[exit(id)]
  })
}

fn entry(id: Size) -> Int { 2 * id }

fn exit(id: Size) -> Int { 2 * id + 1 }
