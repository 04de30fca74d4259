import /test/support/scenes { random_scene }
import ./carrying { narrowest_choice, preferred_choice, unavoidable_at_pixel }
import ./graphs { Graph, Value }

// Says where each of the values is worked out, when a pixel's color depends on `color`.
fn stages_of(g: Graph, position: Value, color: Value, values: [Value]) -> List<Text> {
  outputs = Outputs { position: g.id_of(position), colors: [g.id_of(color)], cut_out: none }
  nodes = g.store.nodes
  placement = place(nodes, outputs, preferred_choice(nodes, unavoidable_at_pixel(nodes, outputs)))
  values.map(value => {
    id = g.id_of(value)
    if placement.carried.has(id) { return "carried" }
    match (placement.in_vertex[id], placement.in_pixel[id]) {
      (true, true) => "both"
      (true, false) => "vertex"
      (false, true) => "pixel"
      (false, false) => "neither"
    }
  })
}

test "a linear step moves ahead of interpolation, and a nonlinear one doesn't" {
  var g = Graph.new()
  normal = g.attribute("normal", :vec3)
  model = g.setting("model", :mat3)
  turned = g.apply(:multiply, [model, normal])
  unit = g.apply(:normalize, [turned])
  origin = g.number(0.0)
  unused = g.apply(:sin, [normal])
  expect stages_of(g, origin, unit, [normal, model, turned, unit, unused])
    == ["vertex", "vertex", "carried", "pixel", "neither"]
}

test "a nonlinear step that the position needs is done again for the pixel" {
  var g = Graph.new()
  height = g.attribute("height", :float)
  wave = g.apply(:sin, [height])
  expect stages_of(g, wave, wave, [height, wave]) == ["carried", "both"]
}

test "a nonlinear step moves if the caller asks" {
  var g = Graph.new()
  wave = g.apply(:sin, [g.attribute("height", :float)])
  origin = g.number(0.0)
  asked = g.per_vertex(wave)
  expect stages_of(g, origin, asked, [wave, asked]) == ["vertex", "carried"]
}

test "a value that doesn't vary takes no slot" {
  var g = Graph.new()
  pulse = g.apply(:sin, [g.setting("time", :float)])
  expect stages_of(g, pulse, pulse, [pulse]) == ["both"]
}

test "no other choice of values to carry would be narrower" (seed: Int) {
  scene = random_scene(seed, 12)
  nodes = scene.graph.store.nodes
  position = scene.graph.id_of(scene.position.value)
  colors = scene.colors.map(color => scene.graph.id_of(color.value))
  outputs = Outputs { position, colors, cut_out: none }
  chosen = place(nodes, outputs, narrowest_choice(nodes, unavoidable_at_pixel(nodes, outputs)))

  // Starting with only what has to be carried, try every choice among the ten latest of the rest.
  is_used = place(nodes, outputs, List.filled(nodes.size, false)).in_pixel
  var optional = List<Size>()
  for id, node in nodes {
    if is_used[id] and node.rate is :vertex and not node.kind.is_vertex_only() { optional.push(id) }
  }

  tried = optional.last_items(10)
  for choice in 0..(1 << tried.size) {
    var is_proposed = List.filled(nodes.size, false)
    for bit, id in tried { is_proposed[id] = ((choice >> bit) & 1) == 1 }
    other = place(nodes, outputs, is_proposed)
    expect chosen.sizes(nodes).sum() <= other.sizes(nodes).sum()
  }
}
