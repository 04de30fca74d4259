// Turns a plan into what the caller gets.
part of graphs

pub data Programs {
  vertex: Text,
  pixel: Text,
  inputs: List<Input>,
  carried: List<Value>,  // The values that pass between the programs, in the order they're packed.
  slot_count: Size,  // The slots that the texts declare, so not pixel_position's or front_facing's.
}

fn Graph.write(self, plan: Plan) -> Programs {
  proved require plan.is_sound(@given), plan.excerpt.is_from(@store.nodes)
  claim result.carries_soundly() and result.slot_count <= plan.room.slots
  claim are_apart(result.inputs) and are_below(result.inputs, plan.room.locations)

  // The table and the carried values are the plan's.
  claim is_table_of(result.inputs, plan.excerpt.nodes, plan.locations)
  claim are_at(plan.excerpt.ids, plan.placement.carried, result.carried.map(value => value.id))

  // Both texts come from the plan, and from one layout.
  claim last pack returned layout and result.has_texts_of(plan, layout)

  Plan { excerpt, locations, placement, .. } = plan
  Excerpt { nodes, ids, outputs } = excerpt
  layout = pack(placement.sizes(nodes))
  inputs = list_inputs(nodes, locations)
  Programs {
    vertex: glsl.vertex_program(nodes, placement, layout, inputs, outputs.position),
    pixel: glsl.pixel_program(nodes, placement, layout, outputs.colors, outputs.cut_out),
    inputs,
    carried: placement.carried.map(at => @value_at(ids[at])),
    slot_count: layout.slot_count(),
  }
}

// Only what may be interpolated is carried, so an edge between true and false is never blurred.
// Each value is carried once, and the slots are just enough for them all.
spec fn Programs.carries_soundly(self) -> Bool {
  @carried.all(value => value.rate is :vertex and value.type is not :condition)
    and @carried.all_distinct(value => value.id)
    and @slot_count == @carried.sum(value => value.type.components()).ceil_div(4)
}

spec fn Programs.has_texts_of(self, plan: Plan, layout: Layout) -> Bool {
  Excerpt { nodes, outputs, .. } = plan.excerpt
  (placement, inputs, vertex, pixel) = (plan.placement, @inputs, @vertex, @pixel)
  glsl.vertex_program(nodes, placement, layout, inputs, outputs.position) returned vertex
    and glsl.pixel_program(nodes, placement, layout, outputs.colors, outputs.cut_out) returned pixel
}
