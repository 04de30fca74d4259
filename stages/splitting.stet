// Turns a graph into programs.
part of graphs

// Every implementation of OpenGL ES 3 and WebGL 2 has at least this many slots.
const default_max_slots = 15

pub data Programs {
  vertex: Text,
  pixel: Text,
  inputs: List<Input>,
  carried: List<Value>,  // The values that pass between the programs, in the order they're packed.
  slot_count: Size,
}

// Writes the programs that put each vertex at `position`, in clip space, and give each pixel
// `colors`, one for each render target. All of those are vec4s.
pub fn Graph.split(
  self,
  position: Value,
  colors: [Value],
  max_slots: Size = default_max_slots,
) -> Programs fails Problem {
  claim if succeeds { result.slot_count <= max_slots }
  claim if succeeds {
    every value in result.carried { value.rate is :vertex }
  }

  claim if fails {
    glsl.vertex_program never called and glsl.pixel_program never called
  }

  position_id = @vertex_id_of(position)
  color_ids = colors.map(color => @id_of(color))
  types = [position.type] + colors.map(color => color.type)
  if types.any(type => type != :vec4) { fail :wrong_types("split", types) }

  placement = place(@nodes, position_id, color_ids, max_slots)
  layout = pack(placement.sizes(@nodes), max_slots)
  inputs = list_inputs(@nodes, placement)
  Programs {
    vertex: glsl.vertex_program(@nodes, placement, layout, inputs, position_id),
    pixel: glsl.pixel_program(@nodes, placement, layout, color_ids),
    inputs,
    carried: placement.carried.map(id => @value_at(id)),
    slot_count: layout.slot_count(),
  }
}
