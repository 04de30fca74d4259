// Checks that a graph is refused if a device has no room for its programs, and not otherwise.
import shaderstages { Graph, Value }

// Declares four mat4 attributes, and transforms the attribute p by the first `count` of them.
fn instanced(edit g: Graph, count: Size) -> Value {
  var position = g.attribute("p", :vec4)
  matrices = List.filled_by(4, index => g.attribute("m{index}", :mat4))
  for matrix in matrices[..count] { position = g.multiply(matrix, position) }
  position
}

// The sum of `count` textures, which are all sampled at one place.
fn texel_sum(edit g: Graph, count: Size, at: Value) -> Value {
  var total = g.sample(g.texture("image0"), at)
  for index in 1..count {
    total = g.add(total, g.sample(g.texture("image{index}"), at))
  }

  total
}

test "a position and four mat4 attributes are refused" {
  var g = Graph.new()
  position = instanced(edit g, 4)
  expect g.split(position, []) fails _
}

test "nine colors are refused" {
  var g = Graph.new()
  p = g.attribute("p", :vec4)
  ink = g.setting("ink", :vec4)
  expect g.split(p, List.filled(9, ink)) fails _
}

test "33 textures in the pixel program are refused" {
  var g = Graph.new()
  p = g.attribute("p", :vec4)
  color = texel_sum(edit g, 33, g.attribute("uv", :vec2))
  expect g.split(p, [color]) fails _
}
