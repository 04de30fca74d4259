// Decides which program works out each node, and which nodes are carried from one to the other.
part placement_rules

import ./carrying { narrowest_choice, preferred_choice }
import ./nodes { Kind, Node, is_well_formed }
import ./outputs { Outputs }
import ./packing { Layout, slots_for }

// The lists of Bools have an item for each node. A node may be worked out in both programs: a
// setting is never worth a slot, and a position may share a nonlinear step with a color.
internal data Placement {
  in_vertex: List<Bool>,
  in_pixel: List<Bool>,  // This includes the carried nodes, which the pixel program only reads.
  carried: List<Size>,
}

// All the linear arithmetic moves to the vertex program, unless that takes too many slots or
// textures. Then as little as possible is carried. If neither fits, this returns the one to refuse.
internal fn place(
  nodes: [Node],
  outputs: Outputs,
  max_slots: Size,
  max_textures: Size,
) -> Placement {
  proved require is_well_formed(nodes), outputs.are_in(nodes)
  claim result.is_correct(nodes, outputs)
  claim result.is_lean(nodes, outputs)

  preferred = place_by(nodes, outputs, preferred_choice(nodes, outputs))
  if preferred.fits(nodes, max_slots, max_textures) { return preferred }

  narrowest = place_by(nodes, outputs, narrowest_choice(nodes, outputs))
  if narrowest.fits(nodes, max_slots, max_textures) { return narrowest }

  if preferred.count_slots(nodes) <= max_slots { preferred } else { narrowest }
}

// Raising a limit never turns a placement that fits into one that doesn't.
pub proof fn more_room_never_hurts(
  nodes: [Node],
  outputs: Outputs,
  slots: Size,
  textures: Size,
  more_slots: Size,
  more_textures: Size,
) {
  require is_well_formed(nodes), outputs.are_in(nodes)
  require slots <= more_slots, textures <= more_textures
  claim if place(nodes, outputs, slots, textures) returns tight {
    if place(nodes, outputs, more_slots, more_textures) returns roomy {
      if tight.is_within(nodes, slots, textures) {
        roomy.is_within(nodes, more_slots, more_textures)
      }
    }
  }
}

// The limits on locations and colors are left out, since every placement needs the same of those.
fn Placement.fits(self, nodes: [Node], max_slots: Size, max_textures: Size) -> Bool {
  proved require @in_vertex.size == nodes.size, @in_pixel.size == nodes.size
  claim result == @is_within(nodes, max_slots, max_textures)

  @count_slots(nodes) <= max_slots
    and count_textures(nodes, @in_vertex) <= max_textures
    and count_textures(nodes, @in_pixel) <= max_textures
}

fn Placement.count_slots(self, nodes: [Node]) -> Int {
  slots_for(@sizes(nodes)) + @reserved_slots(nodes)
}

// How many textures a program declares, given the nodes that it uses.
internal fn count_textures(nodes: [Node], is_used: [Bool]) -> Int {
  proved require is_used.size == nodes.size
  claim result == textures_among(nodes, is_used)

  var count = 0
  for id, node in nodes {
    if is_used[id] and node.type.is_texture() { count += 1 }
  }

  count
}

// The number of components in each carried value.
internal fn Placement.sizes(self, nodes: [Node]) -> List<Size> {
  @carried.map(id => nodes[id].type.components())
}

// Some drivers count gl_FragCoord or gl_FrontFacing as a slot, so one is left free for each of
// those that the pixel program reads.
internal fn Placement.reserved_slots(self, nodes: [Node]) -> Size {
  @slot_for(nodes, :pixel_position) + @slot_for(nodes, :front_facing)
}

fn Placement.slot_for(self, nodes: [Node], built_in: Kind) -> Size {
  spec is_read = any id, node in nodes { @in_pixel.get(id) == true and node.kind == built_in }
  claim result == if is_read { 1 } else { 0 }

  for id, node in nodes {
    if @in_pixel[id] and node.kind == built_in { return 1 }
  }

  0
}

// Any proposal gives a correct placement, so a mistake in choosing one can only cost slots.
fn place_by(nodes: [Node], outputs: Outputs, is_proposed: [Bool]) -> Placement {
  proved require is_well_formed(nodes), outputs.are_in(nodes)
  claim result.is_correct(nodes, outputs)
  claim result.is_lean(nodes, outputs)

  is_chosen = List.filled_by(nodes.size, id => {
    nodes[id].can_be_carried() and (is_proposed[id] or nodes[id].kind.is_vertex_only())
  })

  in_pixel = needed_by(nodes, outputs.for_pixel(), stops_at: is_chosen)
  carried = list_carried(nodes, in_pixel, is_chosen)
  in_vertex =
    needed_by(nodes, carried + [outputs.position], stops_at: List.filled(nodes.size, false))
  Placement { in_vertex, in_pixel, carried }
}

// Lists the chosen nodes that the pixel program uses, in the order to pack them.
fn list_carried(nodes: [Node], in_pixel: [Bool], is_chosen: [Bool]) -> List<Size> {
  proved require in_pixel.size == nodes.size, is_chosen.size == nodes.size
  claim result.all_distinct(id => id)
  claim every id in result { id < nodes.size and in_pixel[id] and is_chosen[id] }
  claim every id in 0..nodes.size {
    if in_pixel[id] and is_chosen[id] { result.has(id) }
  }

  var carried = List<Size>()
  for id in 0..nodes.size {
    if in_pixel[id] and is_chosen[id] { carried.push(id) }
  }

  carried.sort_by(id => packing_order(nodes[id].type.components()))
  carried
}

// Values that fill whole slots go first, and then those that fill half of one, so that none of
// those straddles two slots.
fn packing_order(size: Size) -> Int {
  if size % 4 == 0 { 0 } else if size == 2 { 1 } else { 2 }
}

// Marks the results and all that goes into them, without looking behind a node that it stops at.
internal fn needed_by(nodes: [Node], results: [Size], stops_at: [Bool]) -> List<Bool> {
  proved require is_well_formed(nodes), stops_at.size == nodes.size
  proved require every id in results { id < nodes.size }
  claim result.size == nodes.size and every id in results { result[id] }
  claim every id, node in nodes {
    if result[id] and not stops_at[id] {
      every operand in node.operands { result[operand] }
    }
  }

  claim every id in 0..nodes.size {
    if result[id] {
      results.has(id) or any user in 0..nodes.size {
        result[user] and not stops_at[user] and nodes[user].operands.has(id)
      }
    }
  }

  claim if every id in results { not nodes[id].is_pixel_only } {
    every id, node in nodes {
      if result[id] { not node.is_pixel_only }
    }
  }

  var is_needed = List.filled(nodes.size, false)
  for id in results { is_needed[id] = true }
  for id in reverse 0..nodes.size {
    if is_needed[id] and not stops_at[id] {
      for operand in nodes[id].operands { is_needed[operand] = true }
    }
  }

  is_needed
}

// The slots that the carried values fill, one more if the pixel program has pixel_position, and
// another if it has front_facing.
internal spec fn Placement.slots_taken(self, nodes: [Node]) -> Int {
  require every id in @carried { id < nodes.size }

  has_pixel_position = any id, node in nodes {
    @in_pixel.get(id) == true and node.kind is :pixel_position
  }

  has_front_facing = any id, node in nodes {
    @in_pixel.get(id) == true and node.kind is :front_facing
  }

  @carried.sum(id => nodes[id].type.components()).ceil_div(4)
    + (if has_pixel_position { 1 } else { 0 })
    + (if has_front_facing { 1 } else { 0 })
}

spec fn Placement.is_within(self, nodes: [Node], max_slots: Size, max_textures: Size) -> Bool {
  (every id in @carried { id < nodes.size })
    and @slots_taken(nodes) <= max_slots
    and textures_among(nodes, @in_vertex) <= max_textures
    and textures_among(nodes, @in_pixel) <= max_textures
}

// How many of the marked nodes are textures.
internal spec fn textures_among(nodes: [Node], is_used: [Bool]) -> Int {
  range_list(0, nodes.size).count(id => {
    is_used.get(id) == true and nodes[id].type is :texture_2d | :texture_3d | :texture_cube
  })
}
