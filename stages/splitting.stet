// Turns a graph into programs: checks the outputs, makes a plan, and writes that if it fits.
part of graphs

// Every implementation of OpenGL ES 3 and WebGL 2 has at least this much room.
const default_max_slots = 15
const default_max_locations = 16
const default_max_colors = 4
const default_max_textures = 16

// Writes the programs that put each vertex at `position`, in clip space, and give each pixel
// `colors`, one for each render target. All of those are vec4s. Every attribute's locations have
// to be below `max_locations`, and `max_textures` is for each program by itself. Where the
// condition `cut_out` is true, a pixel is dropped, and writes no color and no depth. If it or the
// colors use `pixel_position`, that takes one of `max_slots`, and `front_facing` takes another.
pub fn Graph.split(
  self,
  position: Value,
  colors: [Value],
  max_slots: Size = default_max_slots,
  max_locations: Size = default_max_locations,
  max_colors: Size = default_max_colors,
  max_textures: Size = default_max_textures,
  cut_out: Value? = none,
) -> Programs fails Problem {
  spec are_good = @are_good_outputs(position, colors, cut_out)
  spec allowed = Limits {
    slots: max_slots,
    locations: max_locations,
    colors: max_colors,
    textures: max_textures,
  }

  claim if succeeds { result.carries_soundly() and result.slot_count <= max_slots }
  claim if succeeds {
    are_apart(result.inputs) and are_below(result.inputs, max_locations)
  }

  // Bad outputs are refused before any limit is looked at. Good ones get one sound plan, which is
  // made from this graph's steps and for these limits.
  claim if are_good { Plan.of.calls.size == 1 } else { fails and Plan.of never called }
  claim every Plan.of(_, _, limits) returned plan {
    @is_source_of(plan.excerpt, position, colors, cut_out)
      and plan.is_sound(@given)
      and limits == allowed
  }

  // If that plan is over a limit, the problem is for the first, and no text is written.
  claim if are_good and fails problem {
    last Plan.of returned plan and plan.room.is_first_excess(allowed, problem)
  }

  claim if fails {
    glsl.vertex_program never called and glsl.pixel_program never called
  }

  // Otherwise it's written, and nothing else is.
  claim before Graph.write(_, plan) { last Plan.of returned plan and plan.room.is_within(allowed) }
  claim if succeeds { last Graph.write returned result }
  claim never uses glsl.vertex_program except [Graph.write]
  claim never uses glsl.pixel_program except [Graph.write]

  outputs = @check_outputs(position, colors, cut_out)
  limits = Limits {
    slots: max_slots,
    locations: max_locations,
    colors: max_colors,
    textures: max_textures,
  }

  // Nothing below may go through the whole graph, which can hold any number of other shaders.
  plan = Plan.of(Excerpt.of(@store.nodes, outputs), @given, limits)
  if plan.room.first_excess(limits) is some(problem) { fail problem }
  @write(plan)
}

// Returns the nodes of `split`'s outputs, or refuses them.
fn Graph.check_outputs(self, position: Value, colors: [Value], cut_out: Value?) -> Outputs {
  claim succeeds == @are_good_outputs(position, colors, cut_out)
  claim if succeeds {
    are_ids_of(result, position, colors, cut_out) and result.are_in(@store.nodes)
  }

  outputs = Outputs {
    position: @vertex_id_of(position),
    colors: colors.map(color => @id_of(color)),
    cut_out: cut_out.map(condition => @id_of(condition)),
  }

  if position.type is not :vec4
      or colors.any(color => color.type is not :vec4)
      or (cut_out is some(wrong) and wrong.type is not :condition) {
    var types = [position.type] + colors.map(color => color.type)
    if cut_out is some(condition) { types.push(condition.type) }
    fail Problem.wrong_types("split", types)
  }

  outputs
}

spec fn Graph.are_good_outputs(self, position: Value, colors: [Value], cut_out: Value?) -> Bool {
  @has_output(position, :vec4)
    and not @store.nodes[position.id].is_pixel_only
    and colors.all(color => @has_output(color, :vec4))
    and if cut_out is some(condition) { @has_output(condition, :condition) }
}

// The value is of this graph, and has this type.
spec fn Graph.has_output(self, value: Value, type: Type) -> Bool {
  value.id < @store.nodes.size and @store.stamps[value.id] == value.stamp and value.type == type
}

spec fn are_ids_of(outputs: Outputs, position: Value, colors: [Value], cut_out: Value?) -> Bool {
  outputs.position == position.id
    and outputs.colors == colors.map(color => color.id)
    and outputs.cut_out == cut_out?.id
}

// The excerpt has this graph's steps, and its outputs are these values.
spec fn Graph.is_source_of(
  self,
  excerpt: Excerpt,
  position: Value,
  colors: [Value],
  cut_out: Value?,
) -> Bool {
  excerpt.is_from(@store.nodes)
    and excerpt.has_outputs(position.id, colors.map(color => color.id), cut_out?.id)
}
