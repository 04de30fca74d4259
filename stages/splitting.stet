// Turns a graph into programs.
part of graphs

// Every implementation of OpenGL ES 3 and WebGL 2 has at least this much room.
const default_max_slots = 15
const default_max_locations = 16
const default_max_colors = 4
const default_max_textures = 16

pub data Programs {
  vertex: Text,
  pixel: Text,
  inputs: List<Input>,
  carried: List<Value>,  // The values that pass between the programs, in the order they're packed.
  slot_count: Size,  // The slots that the texts declare, so not pixel_position's or front_facing's.
}

// Writes the programs that put each vertex at `position`, in clip space, and give each pixel
// `colors`, one for each render target. All of those are vec4s. Every attribute's locations have
// to be below `max_locations`, and `max_textures` is for each program by itself. Where the
// condition `cut_out` is true, a pixel is dropped, and writes no color and no depth. If it or the
// colors use `pixel_position`, that takes one of `max_slots`, and `front_facing` takes another.
pub fn Graph.split(
  self,
  position: Value,
  colors: [Value],
  max_slots: Size = default_max_slots,
  max_locations: Size = default_max_locations,
  max_colors: Size = default_max_colors,
  max_textures: Size = default_max_textures,
  cut_out: Value? = none,
) -> Programs fails Problem {
  claim if succeeds { result.slot_count <= max_slots }
  claim if succeeds {
    every value in result.carried { value.rate is :vertex }
  }

  // An edge between true and false is never blurred.
  claim if succeeds {
    every value in result.carried { value.type is not :condition }
  }

  claim if succeeds { are_apart(result.inputs) }

  // No attribute is bound past the device's last location.
  claim if succeeds {
    every input in result.inputs {
      if input.kind is :attribute(first) { first + locations_taken(input) <= max_locations }
    }
  }

  // No program is written that the device has no room for.
  claim before glsl.vertex_program(nodes, plan, _, _, _) {
    textures_among(nodes, plan.in_vertex) <= max_textures
  }

  claim before glsl.pixel_program(nodes, plan, _, ids, _) {
    textures_among(nodes, plan.in_pixel) <= max_textures
      and ids.size <= max_colors
      and plan.slots_taken(nodes) <= max_slots
  }

  // Each value is carried once, and the slots are just enough for them all.
  claim if succeeds {
    result.carried.all_distinct(value => value.id)
      and result.slot_count == result.carried.sum(value => value.type.components()).ceil_div(4)
  }

  // The plan is made from the steps of this graph that lead to these outputs.
  claim before place(nodes, position_at, outputs_at, _, _) {
    last Excerpt.of(_, _) returned part
      and part.is_from(@nodes)
      and are_at(part.ids, part.outputs, [position.id] + pixel_outputs(colors, cut_out))
      and nodes == part.nodes
      and [position_at] + outputs_at == part.outputs
  }

  // Both texts and the table come from one correct plan for those steps, and from one layout.
  claim if succeeds {
    last Excerpt.of(_, _) returned part
      and any glsl.vertex_program(nodes, plan, layout, inputs, at) returned text {
        text == result.vertex
          and nodes == part.nodes
          and at == part.outputs[0]
          and inputs == result.inputs
          and plan.is_correct(nodes, at, part.outputs[1..])
          and plan.is_lean(nodes, at, part.outputs[1..])
          and is_table_of(inputs, nodes, plan, @given)
          and are_at(part.ids, plan.carried, result.carried.map(value => value.id))
          and any glsl.pixel_program(same_nodes, same_plan, same_layout, ids, cut) returned other {
            other == result.pixel
              and same_nodes == nodes
              and same_plan == plan
              and same_layout == layout
              and ids == part.outputs[1..1 + colors.size]
              and cut == part.outputs.get(1 + colors.size)
          }
      }
  }

  // So the two claims above are about the same excerpt.
  claim if succeeds { Excerpt.of.calls.size == 1 and place called }

  // Good outputs are refused only for the first limit that their plan is over.
  claim if @has_output(position, :vec4)
      and not @nodes[position.id].is_pixel_only
      and colors.all(color => @has_output(color, :vec4))
      and (if cut_out is some(condition) { @has_output(condition, :condition) } else { true }) {
    any place(nodes, _, _, slot_limit, texture_limit) returned plan {
      slots = plan.slots_taken(nodes)
      vertex_textures = textures_among(nodes, plan.in_vertex)
      pixel_textures = textures_among(nodes, plan.in_pixel)
      (slot_limit, texture_limit) == (max_slots, max_textures)
        and if slots > max_slots {
          fails :too_many_slots(slots, max_slots)
        } else {
          any list_inputs(_, _, _) returned inputs {
            locations = locations_needed(inputs)
            is_table_of(inputs, nodes, plan, @given)
              and if locations > max_locations {
                fails :too_many_locations(locations, max_locations)
              } else if colors.size > max_colors {
                fails :too_many_colors(colors.size, max_colors)
              } else if vertex_textures > max_textures {
                fails :too_many_textures(:vertex, vertex_textures, max_textures)
              } else if pixel_textures > max_textures {
                fails :too_many_textures(:pixel, pixel_textures, max_textures)
              } else {
                succeeds
              }
          }
        }
    }
  }

  // A bad cut-out is refused before any limit is looked at.
  claim if cut_out is some(condition) and not @has_output(condition, :condition) {
    fails and place never called
  }

  claim if fails {
    glsl.vertex_program never called and glsl.pixel_program never called
  }

  position_id = @vertex_id_of(position)
  var output_ids = colors.map(color => @id_of(color))
  var types = [position.type] + colors.map(color => color.type)
  var are_types_right = types.all(type => type == :vec4)
  if cut_out is some(condition) {
    output_ids.push(@id_of(condition))
    types.push(condition.type)
    are_types_right = are_types_right and condition.type is :condition
  }

  if not are_types_right { fail :wrong_types("split", types) }

  // Nothing below may go through the whole graph, which can hold any number of other shaders.
  excerpt = Excerpt.of(@nodes, [position_id] + output_ids)
  used = excerpt.nodes
  (position_at, outputs_at) = (excerpt.outputs[0], excerpt.outputs[1..])

  placement = place(used, position_at, outputs_at, max_slots, max_textures)
  layout = pack(placement.sizes(used), max_slots, placement.reserved_slots(used))
  inputs = list_inputs(used, placement, @given)

  locations = count_locations(inputs)
  if locations > max_locations { fail :too_many_locations(locations, max_locations) }
  if colors.size > max_colors { fail :too_many_colors(colors.size, max_colors) }
  vertex_count = count_textures(used, placement.in_vertex)
  if vertex_count > max_textures { fail :too_many_textures(:vertex, vertex_count, max_textures) }
  pixel_count = count_textures(used, placement.in_pixel)
  if pixel_count > max_textures { fail :too_many_textures(:pixel, pixel_count, max_textures) }

  (colors_at, cut_out_at) = (outputs_at[..colors.size], outputs_at.get(colors.size))
  Programs {
    vertex: glsl.vertex_program(used, placement, layout, inputs, position_at),
    pixel: glsl.pixel_program(used, placement, layout, colors_at, cut_out_at),
    inputs,
    carried: placement.carried.map(at => @value_at(excerpt.ids[at])),
    slot_count: layout.slot_count(),
  }
}

// The value is of this graph, and has this type.
spec fn Graph.has_output(self, value: Value, type: Type) -> Bool {
  value.id < @nodes.size and @stamps[value.id] == value.stamp and value.type == type
}

spec fn pixel_outputs(colors: [Value], cut_out: Value?) -> [Size] {
  color_ids = colors.map(color => color.id)
  if cut_out is some(condition) { color_ids + [condition.id] } else { color_ids }
}
