// Counts the room that a split takes on a device, and compares it with the caller's limits.
import ./excerpts { Excerpt }
import ./locations { count_locations, locations_needed }
import ./nodes { Kind, Node }
import ./packing { slots_for }
import ./placement { Placement }
import ./problems { Problem }

// The limit on textures is for each program by itself.
internal data Limits { slots: Size, locations: Size, colors: Size, textures: Size }

internal data Room {
  slots: Int,
  locations: Int,
  colors: Int,
  vertex_textures: Int,
  pixel_textures: Int,
}

internal fn Room.of(excerpt: Excerpt, locations: [Size?], placement: Placement) -> Room {
  proved require locations.size == excerpt.nodes.size, placement.is_sized_for(excerpt.nodes)
  claim result.is_taken_by(excerpt, locations, placement)

  nodes = excerpt.nodes
  Room {
    slots: count_slots(nodes, placement),
    locations: count_locations(nodes, locations),
    colors: excerpt.outputs.colors.size,
    vertex_textures: count_textures(nodes, placement.in_vertex),
    pixel_textures: count_textures(nodes, placement.in_pixel),
  }
}

// The problem for the first limit that this is over, or none if it fits.
internal fn Room.first_excess(self, limits: Limits) -> Problem? {
  claim (result is none) == @is_within(limits)
  claim if result is some(problem) { @is_first_excess(limits, problem) }

  if @slots > limits.slots { return :too_many_slots(@slots, limits.slots) }
  if @locations > limits.locations { return :too_many_locations(@locations, limits.locations) }
  if @colors > limits.colors { return :too_many_colors(@colors, limits.colors) }
  if @vertex_textures > limits.textures {
    return :too_many_textures(:vertex, @vertex_textures, limits.textures)
  }

  if @pixel_textures > limits.textures {
    return :too_many_textures(:pixel, @pixel_textures, limits.textures)
  }

  none
}

// Some drivers count gl_FragCoord or gl_FrontFacing as a slot, so one is left free for each of
// those that the pixel program reads.
fn count_slots(nodes: [Node], placement: Placement) -> Int {
  proved require placement.is_sized_for(nodes)
  claim result == slots_taken(nodes, placement)

  var pixel_position_slots = 0, front_facing_slots = 0
  for id, node in nodes {
    invariant pixel_position_slots == slot_for(:pixel_position, nodes[..id], placement.in_pixel)
    invariant front_facing_slots == slot_for(:front_facing, nodes[..id], placement.in_pixel)

    if not placement.in_pixel[id] { continue }
    if node.kind is :pixel_position { pixel_position_slots = 1 }
    if node.kind is :front_facing { front_facing_slots = 1 }
  }

  slots_for(placement.sizes(nodes)) + pixel_position_slots + front_facing_slots
}

// How many textures a program declares, if it uses the marked nodes.
fn count_textures(nodes: [Node], is_used: [Bool]) -> Int {
  proved require is_used.size == nodes.size
  claim result == textures_among(nodes, is_used)

  var count = 0
  for id, node in nodes {
    if is_used[id] and node.type.is_texture() { count += 1 }
  }

  count
}

internal spec fn Room.is_within(self, limits: Limits) -> Bool {
  @slots <= limits.slots
    and @locations <= limits.locations
    and @colors <= limits.colors
    and @vertex_textures <= limits.textures
    and @pixel_textures <= limits.textures
}

// The problem has the right numbers for a limit that this is over, and it's over no earlier one.
internal spec fn Room.is_first_excess(self, limits: Limits, problem: Problem) -> Bool {
  slots_fit = @slots <= limits.slots
  locations_fit = slots_fit and @locations <= limits.locations
  colors_fit = locations_fit and @colors <= limits.colors
  vertex_fits = colors_fit and @vertex_textures <= limits.textures
  match problem {
    :too_many_slots(needed, limit) => needed == @slots > limit == limits.slots
    :too_many_locations(needed, limit) =>
      slots_fit and needed == @locations > limit == limits.locations
    :too_many_colors(needed, limit) => locations_fit and needed == @colors > limit == limits.colors
    :too_many_textures(:vertex, needed, limit) =>
      colors_fit and needed == @vertex_textures > limit == limits.textures
    :too_many_textures(:pixel, needed, limit) =>
      vertex_fits and needed == @pixel_textures > limit == limits.textures
    else => false
  }
}

internal spec fn Room.is_taken_by(
  self,
  excerpt: Excerpt,
  locations: [Size?],
  placement: Placement,
) -> Bool {
  nodes = excerpt.nodes
  locations.size == nodes.size
    and placement.is_sized_for(nodes)
    and @slots == slots_taken(nodes, placement)
    and @locations == locations_needed(nodes, locations)
    and @colors == excerpt.outputs.colors.size
    and @vertex_textures == textures_among(nodes, placement.in_vertex)
    and @pixel_textures == textures_among(nodes, placement.in_pixel)
}

// The slots that the carried values fill, one more if the pixel program has pixel_position, and
// another if it has front_facing.
spec fn slots_taken(nodes: [Node], placement: Placement) -> Int {
  require placement.is_sized_for(nodes)

  placement.carried.sum(id => nodes[id].type.components()).ceil_div(4)
    + slot_for(:pixel_position, nodes, placement.in_pixel)
    + slot_for(:front_facing, nodes, placement.in_pixel)
}

spec fn slot_for(built_in: Kind, nodes: [Node], in_pixel: [Bool]) -> Int {
  is_read = any id, node in nodes { in_pixel.get(id) == true and node.kind == built_in }
  if is_read { 1 } else { 0 }
}

// How many of the marked nodes are textures.
spec fn textures_among(nodes: [Node], is_used: [Bool]) -> Int {
  range_list(0, nodes.size).count(id => {
    is_used.get(id) == true and nodes[id].type is :texture_2d | :texture_3d | :texture_cube
  })
}
