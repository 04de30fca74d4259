// Decides which program works out each node, and which nodes are carried from one to the other.
import ./cuts { narrowest_cut }
import ./nodes { Kind, Node, is_well_formed }
import ./outputs { Outputs }
import ./packing { Layout, slots_for }

// The lists of Bools have an item for each node. A node may be worked out in both programs: a
// setting is never worth a slot, and a position may share a nonlinear step with a color.
internal data Placement {
  in_vertex: List<Bool>,
  in_pixel: List<Bool>,  // This includes the carried nodes, which the pixel program only reads.
  carried: List<Size>,
}

// All the linear arithmetic moves to the vertex program, unless that takes too many slots or
// textures. Then as little as possible is carried. If neither fits, this returns the one to refuse.
internal fn place(
  nodes: [Node],
  outputs: Outputs,
  max_slots: Size,
  max_textures: Size,
) -> Placement {
  proved require is_well_formed(nodes), outputs.are_in(nodes)
  claim result.is_correct(nodes, outputs)
  claim result.is_lean(nodes, outputs)

  earliest = place_by(nodes, outputs, List.filled(nodes.size, true))
  wanted = earliest.carried

  // Picking components apart or putting them together is free, so it's done wherever that saves
  // room. A choice that the pixel program has to make anyway, to keep a copy exact, is free too.
  eager_cut = narrowest_cut(nodes, wanted, id => {
    nodes[id].kind.only_rearranges() or (earliest.in_pixel[id] and not nodes[id].can_be_carried())
  })

  eager = place_by(nodes, outputs, eager_cut)
  if eager.fits(nodes, max_slots, max_textures) { return eager }

  thrifty_cut = narrowest_cut(nodes, wanted, id => not nodes[id].kind.is_vertex_only())
  thrifty = place_by(nodes, outputs, thrifty_cut)
  if thrifty.fits(nodes, max_slots, max_textures) { return thrifty }

  if eager.count_slots(nodes) <= max_slots { eager } else { thrifty }
}

// Raising a limit never turns a placement that fits into one that doesn't.
pub proof fn more_room_never_hurts(
  nodes: [Node],
  outputs: Outputs,
  slots: Size,
  textures: Size,
  more_slots: Size,
  more_textures: Size,
) {
  require is_well_formed(nodes), outputs.are_in(nodes)
  require slots <= more_slots, textures <= more_textures
  claim if place(nodes, outputs, slots, textures) returns tight {
    if place(nodes, outputs, more_slots, more_textures) returns roomy {
      if tight.is_within(nodes, slots, textures) {
        roomy.is_within(nodes, more_slots, more_textures)
      }
    }
  }
}

// The limits on locations and colors are left out, since every placement needs the same of those.
fn Placement.fits(self, nodes: [Node], max_slots: Size, max_textures: Size) -> Bool {
  proved require @in_vertex.size == nodes.size, @in_pixel.size == nodes.size
  claim result == @is_within(nodes, max_slots, max_textures)

  @count_slots(nodes) <= max_slots
    and count_textures(nodes, @in_vertex) <= max_textures
    and count_textures(nodes, @in_pixel) <= max_textures
}

fn Placement.count_slots(self, nodes: [Node]) -> Int {
  slots_for(@sizes(nodes)) + @reserved_slots(nodes)
}

// How many textures a program declares, given the nodes that it uses.
internal fn count_textures(nodes: [Node], is_used: [Bool]) -> Int {
  proved require is_used.size == nodes.size
  claim result == textures_among(nodes, is_used)

  var count = 0
  for id, node in nodes {
    if is_used[id] and node.type.is_texture() { count += 1 }
  }

  count
}

// The number of components in each carried value.
internal fn Placement.sizes(self, nodes: [Node]) -> List<Size> {
  @carried.map(id => nodes[id].type.components())
}

// Some drivers count gl_FragCoord or gl_FrontFacing as a slot, so one is left free for each of
// those that the pixel program reads.
internal fn Placement.reserved_slots(self, nodes: [Node]) -> Size {
  @slot_for(nodes, :pixel_position) + @slot_for(nodes, :front_facing)
}

fn Placement.slot_for(self, nodes: [Node], built_in: Kind) -> Size {
  spec is_read = any id, node in nodes { @in_pixel.get(id) == true and node.kind == built_in }
  claim result == if is_read { 1 } else { 0 }

  for id, node in nodes {
    if @in_pixel[id] and node.kind == built_in { return 1 }
  }

  0
}

// Any proposal gives a correct placement, so a mistake in choosing one can only cost slots.
fn place_by(nodes: [Node], outputs: Outputs, is_proposed: [Bool]) -> Placement {
  proved require is_well_formed(nodes), outputs.are_in(nodes)
  claim result.is_correct(nodes, outputs)
  claim result.is_lean(nodes, outputs)

  is_cut = List.filled_by(nodes.size, id => {
    nodes[id].can_be_carried() and (is_proposed[id] or nodes[id].kind.is_vertex_only())
  })

  in_pixel = needed_by(nodes, outputs.for_pixel(), is_cut)
  carried = list_carried(nodes, in_pixel, is_cut)
  in_vertex = needed_by(nodes, carried + [outputs.position], List.filled(nodes.size, false))
  Placement { in_vertex, in_pixel, carried }
}

// Lists the nodes of the cut that the pixel program uses, in the order to pack them.
fn list_carried(nodes: [Node], in_pixel: [Bool], is_cut: [Bool]) -> List<Size> {
  proved require in_pixel.size == nodes.size, is_cut.size == nodes.size
  claim result.all_distinct(id => id)
  claim every id in result { id < nodes.size and in_pixel[id] and is_cut[id] }
  claim every id in 0..nodes.size {
    if in_pixel[id] and is_cut[id] { result.has(id) }
  }

  var carried = List<Size>()
  for id in 0..nodes.size {
    if in_pixel[id] and is_cut[id] { carried.push(id) }
  }

  carried.sort_by(id => packing_order(nodes[id].type.components()))
  carried
}

// Values that fill whole slots go first, and then those that fill half of one, so that none of
// those straddles two slots.
fn packing_order(components: Size) -> Int {
  if components % 4 == 0 { 0 } else if components == 2 { 1 } else { 2 }
}

// Marks the results and all that goes into them, without looking behind a node that's given.
fn needed_by(nodes: [Node], results: [Size], is_given: [Bool]) -> List<Bool> {
  proved require is_well_formed(nodes), is_given.size == nodes.size
  proved require every id in results { id < nodes.size }
  claim result.size == nodes.size and every id in results { result[id] }
  claim every id, node in nodes {
    if result[id] and not is_given[id] {
      every operand in node.operands { result[operand] }
    }
  }

  claim every id in 0..nodes.size {
    if result[id] {
      results.has(id) or any user in 0..nodes.size {
        result[user] and not is_given[user] and nodes[user].operands.has(id)
      }
    }
  }

  claim if every id in results { not nodes[id].is_pixel_only } {
    every id, node in nodes {
      if result[id] { not node.is_pixel_only }
    }
  }

  var is_needed = List.filled(nodes.size, false)
  for id in results { is_needed[id] = true }
  for id in reverse 0..nodes.size {
    if is_needed[id] and not is_given[id] {
      for operand in nodes[id].operands { is_needed[operand] = true }
    }
  }

  is_needed
}

internal spec fn Placement.is_correct(self, nodes: [Node], outputs: Outputs) -> Bool {
  require is_well_formed(nodes), outputs.are_in(nodes)

  if @in_vertex.size != nodes.size or @in_pixel.size != nodes.size { return false }
  has_outputs = @in_vertex[outputs.position] and every id in 0..nodes.size {
    if outputs.is_for_pixel(id) { @in_pixel[id] }
  }

  // Only what may be interpolated is, with no copy in it, and the vertex program has it to give.
  carries_soundly = every id in @carried {
    id < nodes.size and nodes[id].rate is :vertex and nodes[id].copies == 0 and @in_vertex[id]
  }

  // Nothing is carried twice, or for nothing.
  carries_once = @carried.all_distinct(id => id)
    and every id in @carried { @in_pixel.get(id) == true }

  // Each program has the operands of all that it works out, and does nothing that it can't.
  vertex_is_whole = every id, node in nodes {
    if @in_vertex[id] {
      not node.kind.is_pixel_only() and every operand in node.operands { @in_vertex[operand] }
    }
  }

  pixel_is_whole = every id, node in nodes {
    if @in_pixel[id] and not @carried.has(id) {
      node.kind is not :attribute(_, _) | :per_vertex
        and every operand in node.operands { @in_pixel[operand] }
    }
  }

  has_outputs and carries_soundly and carries_once and vertex_is_whole and pixel_is_whole
}

// All that a program has is one of its outputs, or an operand of something that it works out.
internal spec fn Placement.is_lean(self, nodes: [Node], outputs: Outputs) -> Bool {
  if @in_vertex.size != nodes.size or @in_pixel.size != nodes.size { return false }

  vertex_is_lean = every id in 0..nodes.size {
    if @in_vertex[id] {
      id == outputs.position
        or @carried.has(id)
        or any user in 0..nodes.size { @in_vertex[user] and nodes[user].operands.has(id) }
    }
  }

  pixel_is_lean = every id in 0..nodes.size {
    if @in_pixel[id] {
      outputs.is_for_pixel(id) or any user in 0..nodes.size {
        @in_pixel[user] and not @carried.has(user) and nodes[user].operands.has(id)
      }
    }
  }

  vertex_is_lean and pixel_is_lean
}

// Each node is in one program or both.
internal spec fn Placement.uses_all(self) -> Bool {
  @in_vertex.size == @in_pixel.size and every id, is_used in @in_vertex { is_used or @in_pixel[id] }
}

// The slots that the carried values fill, one more if the pixel program has pixel_position, and
// another if it has front_facing.
internal spec fn Placement.slots_taken(self, nodes: [Node]) -> Int {
  require every id in @carried { id < nodes.size }

  has_pixel_position = any id, node in nodes {
    @in_pixel.get(id) == true and node.kind is :pixel_position
  }

  has_front_facing = any id, node in nodes {
    @in_pixel.get(id) == true and node.kind is :front_facing
  }

  @carried.sum(id => nodes[id].type.components()).ceil_div(4)
    + (if has_pixel_position { 1 } else { 0 })
    + (if has_front_facing { 1 } else { 0 })
}

spec fn Placement.is_within(self, nodes: [Node], max_slots: Size, max_textures: Size) -> Bool {
  (every id in @carried { id < nodes.size })
    and @slots_taken(nodes) <= max_slots
    and textures_among(nodes, @in_vertex) <= max_textures
    and textures_among(nodes, @in_pixel) <= max_textures
}

// The layout's values are the carried ones, in order, and each has the size of its type.
internal spec fn Placement.is_packed_in(self, layout: Layout, nodes: [Node]) -> Bool {
  layout.sizes.size == @carried.size and every value, id in @carried {
    id < nodes.size and layout.sizes[value] == nodes[id].type.components()
  }
}

// How many of the marked nodes are textures.
internal spec fn textures_among(nodes: [Node], is_used: [Bool]) -> Int {
  range_list(0, nodes.size).count(id => {
    is_used.get(id) == true and nodes[id].type is :texture_2d | :texture_3d | :texture_cube
  })
}
