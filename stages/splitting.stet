// Turns a graph into programs.
part of graphs

// Every implementation of OpenGL ES 3 and WebGL 2 has at least this much room.
const default_max_slots = 15
const default_max_locations = 16
const default_max_colors = 4
const default_max_textures = 16

pub data Programs {
  vertex: Text,
  pixel: Text,
  inputs: List<Input>,
  carried: List<Value>,  // The values that pass between the programs, in the order they're packed.
  slot_count: Size,  // The slots that the texts declare, so not pixel_position's or front_facing's.
}

// Writes the programs that put each vertex at `position`, in clip space, and give each pixel
// `colors`, one for each render target. All of those are vec4s. Every attribute's locations have
// to be below `max_locations`, and `max_textures` is for each program by itself. Where the
// condition `cut_out` is true, a pixel is dropped, and writes no color and no depth. If it or the
// colors use `pixel_position`, that takes one of `max_slots`, and `front_facing` takes another.
pub fn Graph.split(
  self,
  position: Value,
  colors: [Value],
  max_slots: Size = default_max_slots,
  max_locations: Size = default_max_locations,
  max_colors: Size = default_max_colors,
  max_textures: Size = default_max_textures,
  cut_out: Value? = none,
) -> Programs fails Problem {
  claim if succeeds { result.slot_count <= max_slots }
  claim if succeeds {
    every value in result.carried { value.rate is :vertex }
  }

  // An edge between true and false is never blurred.
  claim if succeeds {
    every value in result.carried { value.type is not :condition }
  }

  claim if succeeds {
    are_apart(result.inputs) and are_below(result.inputs, max_locations)
  }

  // No program is written that the device has no room for.
  claim before glsl.vertex_program(nodes, plan, _, _, _) {
    textures_among(nodes, plan.in_vertex) <= max_textures
  }

  claim before glsl.pixel_program(nodes, plan, _, ids, _) {
    textures_among(nodes, plan.in_pixel) <= max_textures
      and ids.size <= max_colors
      and plan.slots_taken(nodes) <= max_slots
  }

  // Each value is carried once, and the slots are just enough for them all.
  claim if succeeds {
    result.carried.all_distinct(value => value.id)
      and result.slot_count == result.carried.sum(value => value.type.components()).ceil_div(4)
  }

  // The plan is made from the steps of this graph that lead to these outputs.
  claim before place(nodes, outputs, _, _) {
    last Excerpt.of(_, asked) returned excerpt
      and are_ids_of(asked, position, colors, cut_out)
      and excerpt.is_from(@nodes)
      and excerpt.has_outputs(asked)
      and nodes == excerpt.nodes
      and outputs == excerpt.outputs
  }

  // Both texts and the table come from one correct plan for those steps, and from one layout.
  claim if succeeds {
    last Excerpt.of(_, _) returned excerpt
      and any glsl.vertex_program(nodes, plan, layout, inputs, at) returned text {
        text == result.vertex
          and nodes == excerpt.nodes
          and at == excerpt.outputs.position
          and inputs == result.inputs
          and plan.is_correct(nodes, excerpt.outputs)
          and plan.is_lean(nodes, excerpt.outputs)
          and last locate_attributes(nodes, _) returned locations
          and are_located(nodes, locations, @given)
          and is_table_of(inputs, nodes, locations)
          and plan.uses_all()
          and are_at(excerpt.ids, plan.carried, result.carried.map(value => value.id))
          and any glsl.pixel_program(
            same_nodes, same_plan, same_layout, ids, cut_out_at,
          ) returned other {
            other == result.pixel
              and same_nodes == nodes
              and same_plan == plan
              and same_layout == layout
              and ids == excerpt.outputs.colors
              and cut_out_at == excerpt.outputs.cut_out
          }
      }
  }

  // So the two claims above are about the same excerpt.
  claim if succeeds { Excerpt.of.calls.size == 1 and place called }

  // Good outputs are refused only for the first limit that their plan is over.
  claim if @are_good_outputs(position, colors, cut_out) {
    any place(nodes, _, slot_limit, texture_limit) returned plan {
      slots = plan.slots_taken(nodes)
      vertex_textures = textures_among(nodes, plan.in_vertex)
      pixel_textures = textures_among(nodes, plan.in_pixel)
      (slot_limit, texture_limit) == (max_slots, max_textures)
        and if slots > max_slots {
          fails :too_many_slots(slots, max_slots)
        } else {
          any locate_attributes(_, _) returned located {
            locations = locations_needed(nodes, located)
            are_located(nodes, located, @given)
              and if locations > max_locations {
                fails :too_many_locations(locations, max_locations)
              } else if colors.size > max_colors {
                fails :too_many_colors(colors.size, max_colors)
              } else if vertex_textures > max_textures {
                fails :too_many_textures(:vertex, vertex_textures, max_textures)
              } else if pixel_textures > max_textures {
                fails :too_many_textures(:pixel, pixel_textures, max_textures)
              } else {
                succeeds
              }
          }
        }
    }
  }

  // A bad cut-out is refused before any limit is looked at.
  claim if cut_out is some(condition) and not @has_output(condition, :condition) {
    fails and place never called
  }

  claim if fails {
    glsl.vertex_program never called and glsl.pixel_program never called
  }

  outputs = @check_outputs(position, colors, cut_out)

  // Nothing below may go through the whole graph, which can hold any number of other shaders.
  excerpt = Excerpt.of(@nodes, outputs)
  used = excerpt.nodes

  placement = place(used, excerpt.outputs, max_slots, max_textures)
  layout = pack(placement.sizes(used), max_slots, placement.reserved_slots(used))
  locations = locate_attributes(used, @given)

  location_count = count_locations(used, locations)
  if location_count > max_locations { fail :too_many_locations(location_count, max_locations) }
  if colors.size > max_colors { fail :too_many_colors(colors.size, max_colors) }
  vertex_count = count_textures(used, placement.in_vertex)
  if vertex_count > max_textures { fail :too_many_textures(:vertex, vertex_count, max_textures) }
  pixel_count = count_textures(used, placement.in_pixel)
  if pixel_count > max_textures { fail :too_many_textures(:pixel, pixel_count, max_textures) }

  inputs = list_inputs(used, locations)
  Programs {
    vertex: glsl.vertex_program(used, placement, layout, inputs, excerpt.outputs.position),
    pixel: glsl.pixel_program(
      used, placement, layout, excerpt.outputs.colors, excerpt.outputs.cut_out,
    ),
    inputs,
    carried: placement.carried.map(at => @value_at(excerpt.ids[at])),
    slot_count: layout.slot_count(),
  }
}

// Returns the nodes of the values that `split` was given, or refuses them.
fn Graph.check_outputs(self, position: Value, colors: [Value], cut_out: Value?) -> Outputs {
  claim succeeds == @are_good_outputs(position, colors, cut_out)
  claim if succeeds {
    are_ids_of(result, position, colors, cut_out) and result.are_in(@nodes)
  }

  outputs = Outputs {
    position: @vertex_id_of(position),
    colors: colors.map(color => @id_of(color)),
    cut_out: cut_out.map(condition => @id_of(condition)),
  }

  if position.type is not :vec4
      or colors.any(color => color.type is not :vec4)
      or (cut_out is some(wrong) and wrong.type is not :condition) {
    var types = [position.type] + colors.map(color => color.type)
    if cut_out is some(condition) { types.push(condition.type) }
    fail Problem.wrong_types("split", types)
  }

  outputs
}

spec fn Graph.are_good_outputs(self, position: Value, colors: [Value], cut_out: Value?) -> Bool {
  @has_output(position, :vec4)
    and not @nodes[position.id].is_pixel_only
    and colors.all(color => @has_output(color, :vec4))
    and if cut_out is some(condition) { @has_output(condition, :condition) }
}

// The value is of this graph, and has this type.
spec fn Graph.has_output(self, value: Value, type: Type) -> Bool {
  value.id < @nodes.size and @stamps[value.id] == value.stamp and value.type == type
}

spec fn are_ids_of(outputs: Outputs, position: Value, colors: [Value], cut_out: Value?) -> Bool {
  outputs.position == position.id
    and outputs.colors == colors.map(color => color.id)
    and outputs.cut_out == cut_out?.id
}
