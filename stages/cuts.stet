// Chooses the values to carry that have the fewest components in all.
//
// Every path back from the pixel's work to the vertex's has to cross a carried value, so the best
// choice is a minimum cut. Each node is an edge of a flow network, as wide as its type. One that
// can't be carried is too wide to cut.
import graph { Network }
import ./nodes { Node }

const unlimited: u32 = 0xffff_ffff

// `wanted` has the linear values that the pixel program uses. It may receive one, or work it out
// from others that it receives, if `may_stay` allows that for its id. Of equally narrow cuts, this
// returns the one that leaves the pixel program the least to do.
internal fn narrowest_cut(nodes: [Node], wanted: [Size], may_stay: fn(Size) -> Bool) -> List<Bool> {
  pixel_side = 2 * nodes.size
  vertex_side = pixel_side + 1

  var edges = List<(Int, Int)>(), widths = List<u32>()
  for id, node in nodes {
    if node.rate is not :vertex { continue }
    edges.push((entry(id), exit(id)))
    widths.push(if node.can_be_carried() { u32(node.type.components()) } else { unlimited })
  }

  for id in wanted { edges.push((pixel_side, entry(id))) }
  for id, node in nodes {
    if node.rate is not :vertex { continue }
    if may_stay(id) {
      for operand in node.operands { edges.push((exit(id), entry(operand))) }
    } else {
      edges.push((exit(id), vertex_side))
    }
  }

  widths.grow_to(edges.size, unlimited)
  network = Network.from_edges(vertex_side + 1, edges) else panic("the edges join known nodes")
  is_reached = network.max_flow(pixel_side, vertex_side, widths).is_source_side
  List.filled_by(nodes.size, id => {
    nodes[id].rate is :vertex and is_reached[entry(id)] and not is_reached[exit(id)]
  })
}

fn entry(id: Size) -> Int { 2 * id }

fn exit(id: Size) -> Int { 2 * id + 1 }
