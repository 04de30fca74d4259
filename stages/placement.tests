import ./graphs { Graph, Value }

// Says where each of the values is worked out, when a pixel's color depends on `color`.
fn stages_of(g: Graph, position: Value, color: Value, values: [Value]) -> List<Text> {
  placement = place(g.nodes, g.id_of(position), [g.id_of(color)], 15)
  values.map(value => {
    id = g.id_of(value)
    if placement.carried.has(id) { return "carried" }
    match (placement.in_vertex[id], placement.in_pixel[id]) {
      (true, true) => "both"
      (true, false) => "vertex"
      (false, true) => "pixel"
      (false, false) => "neither"
    }
  })
}

test "a linear step moves ahead of interpolation, and a nonlinear one doesn't" {
  var g = Graph.new()
  normal = g.attribute("normal", :vec3)
  model = g.setting("model", :mat3)
  turned = g.apply(:multiply, [model, normal])
  unit = g.apply(:normalize, [turned])
  origin = g.number(0.0)
  unused = g.apply(:sin, [normal])
  expect stages_of(g, origin, unit, [normal, model, turned, unit, unused])
    == ["vertex", "vertex", "carried", "pixel", "neither"]
}

test "a nonlinear step that the position needs is done again for the pixel" {
  var g = Graph.new()
  height = g.attribute("height", :float)
  wave = g.apply(:sin, [height])
  expect stages_of(g, wave, wave, [height, wave]) == ["carried", "both"]
}

test "a nonlinear step moves if the caller asks" {
  var g = Graph.new()
  wave = g.apply(:sin, [g.attribute("height", :float)])
  origin = g.number(0.0)
  asked = g.per_vertex(wave)
  expect stages_of(g, origin, asked, [wave, asked]) == ["vertex", "carried"]
}

test "a value that doesn't vary takes no slot" {
  var g = Graph.new()
  pulse = g.apply(:sin, [g.setting("time", :float)])
  expect stages_of(g, pulse, pulse, [pulse]) == ["both"]
}
