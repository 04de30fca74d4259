// Turns a graph into programs.
part of graphs

// Every implementation of OpenGL ES 3 and WebGL 2 has at least this much room.
const default_max_slots = 15
const default_max_locations = 16
const default_max_colors = 4
const default_max_textures = 16

pub data Programs {
  vertex: Text,
  pixel: Text,
  inputs: List<Input>,
  carried: List<Value>,  // The values that pass between the programs, in the order they're packed.
  slot_count: Size,  // The slots that the texts declare, so not pixel_position's or front_facing's.
}

// Writes the programs that put each vertex at `position`, in clip space, and give each pixel
// `colors`, one for each render target. All of those are vec4s. Every attribute's locations have
// to be below `max_locations`, and `max_textures` is for each program by itself. Where the
// condition `cut_out` is true, a pixel is dropped, and writes no color and no depth. If it or the
// colors use `pixel_position`, that takes one of `max_slots`, and `front_facing` takes another.
pub fn Graph.split(
  self,
  position: Value,
  colors: [Value],
  max_slots: Size = default_max_slots,
  max_locations: Size = default_max_locations,
  max_colors: Size = default_max_colors,
  max_textures: Size = default_max_textures,
  cut_out: Value? = none,
) -> Programs fails Problem {
  claim if succeeds { result.slot_count <= max_slots }
  claim if succeeds {
    every value in result.carried { value.rate is :vertex }
  }

  // An edge between true and false is never blurred.
  claim if succeeds {
    every value in result.carried { value.type is not :condition }
  }

  claim if succeeds {
    are_apart(result.inputs) and are_below(result.inputs, max_locations)
  }

  // Each value is carried once, and the slots are just enough for them all.
  claim if succeeds {
    result.carried.all_distinct(value => value.id)
      and result.slot_count == result.carried.sum(value => value.type.components()).ceil_div(4)
  }

  // One plan is made, from the steps of this graph that lead to these outputs, and for these
  // limits.
  spec allowed = Limits {
    slots: max_slots,
    locations: max_locations,
    colors: max_colors,
    textures: max_textures,
  }

  claim Plan.of.calls.size <= 1
  claim before Plan.of(excerpt, _, limits) {
    @is_source_of(excerpt, position, colors, cut_out) and limits == allowed
  }

  // No program is written that the device has no room for.
  claim before glsl.vertex_program { last Plan.of returned plan and plan.room.is_within(allowed) }
  claim before glsl.pixel_program { last Plan.of returned plan and plan.room.is_within(allowed) }

  // Both texts and the table come from that plan, and from one layout.
  claim if succeeds {
    last Plan.of returned plan
      and plan.is_sound(@given)
      and is_table_of(result.inputs, plan.excerpt.nodes, plan.locations)
      and are_at(plan.excerpt.ids, plan.placement.carried, result.carried.map(value => value.id))
      and last pack returned layout
      and last glsl.vertex_program(
        plan.excerpt.nodes, plan.placement, layout, result.inputs, plan.excerpt.outputs.position,
      ) returned vertex
      and last glsl.pixel_program(
        plan.excerpt.nodes, plan.placement, layout, plan.excerpt.outputs.colors,
        plan.excerpt.outputs.cut_out,
      ) returned pixel
      and (vertex, pixel) == (result.vertex, result.pixel)
  }

  // Good outputs are refused only for the first limit that their plan is over.
  claim if @are_good_outputs(position, colors, cut_out) and fails problem {
    last Plan.of returned plan
      and plan.is_sound(@given)
      and plan.room.is_first_excess(allowed, problem)
  }

  // Bad ones are refused before any limit is looked at.
  claim if not @are_good_outputs(position, colors, cut_out) { fails and Plan.of never called }

  claim if fails {
    glsl.vertex_program never called and glsl.pixel_program never called
  }

  outputs = @check_outputs(position, colors, cut_out)
  limits = Limits {
    slots: max_slots,
    locations: max_locations,
    colors: max_colors,
    textures: max_textures,
  }

  // Nothing below may go through the whole graph, which can hold any number of other shaders.
  plan = Plan.of(Excerpt.of(@nodes, outputs), @given, limits)
  if plan.room.first_excess(limits) is some(problem) { fail problem }

  Plan { excerpt, locations, placement, .. } = plan
  layout = pack(placement.sizes(excerpt.nodes))
  inputs = list_inputs(excerpt.nodes, locations)
  Programs {
    vertex: glsl.vertex_program(excerpt.nodes, placement, layout, inputs, excerpt.outputs.position),
    pixel: glsl.pixel_program(
      excerpt.nodes, placement, layout, excerpt.outputs.colors, excerpt.outputs.cut_out,
    ),
    inputs,
    carried: placement.carried.map(at => @value_at(excerpt.ids[at])),
    slot_count: layout.slot_count(),
  }
}

// Returns the nodes of the values that `split` was given, or refuses them.
fn Graph.check_outputs(self, position: Value, colors: [Value], cut_out: Value?) -> Outputs {
  claim succeeds == @are_good_outputs(position, colors, cut_out)
  claim if succeeds {
    are_ids_of(result, position, colors, cut_out) and result.are_in(@nodes)
  }

  outputs = Outputs {
    position: @vertex_id_of(position),
    colors: colors.map(color => @id_of(color)),
    cut_out: cut_out.map(condition => @id_of(condition)),
  }

  if position.type is not :vec4
      or colors.any(color => color.type is not :vec4)
      or (cut_out is some(wrong) and wrong.type is not :condition) {
    var types = [position.type] + colors.map(color => color.type)
    if cut_out is some(condition) { types.push(condition.type) }
    fail Problem.wrong_types("split", types)
  }

  outputs
}

spec fn Graph.are_good_outputs(self, position: Value, colors: [Value], cut_out: Value?) -> Bool {
  @has_output(position, :vec4)
    and not @nodes[position.id].is_pixel_only
    and colors.all(color => @has_output(color, :vec4))
    and if cut_out is some(condition) { @has_output(condition, :condition) }
}

// The value is of this graph, and has this type.
spec fn Graph.has_output(self, value: Value, type: Type) -> Bool {
  value.id < @nodes.size and @stamps[value.id] == value.stamp and value.type == type
}

spec fn are_ids_of(outputs: Outputs, position: Value, colors: [Value], cut_out: Value?) -> Bool {
  outputs.position == position.id
    and outputs.colors == colors.map(color => color.id)
    and outputs.cut_out == cut_out?.id
}

// The excerpt has this graph's steps, and its outputs are these values.
spec fn Graph.is_source_of(
  self,
  excerpt: Excerpt,
  position: Value,
  colors: [Value],
  cut_out: Value?,
) -> Bool {
  excerpt.is_from(@nodes)
    and excerpt.has_outputs(position.id, colors.map(color => color.id), cut_out?.id)
}
