test "a small graph becomes two programs and a table" {
  var g = Graph.new()
  position = g.attribute("position", :vec4)
  uv = g.apply(:multiply, [g.attribute("uv", :vec2), g.setting("tiling", :float)])
  shade = g.apply(:max, [g.attribute("tint", :vec3), g.number(0.5)])
  texel = g.apply(:sample, [g.texture("image"), uv])
  color = g.apply(:multiply, [texel, g.apply(:join, [shade, g.number(1.0)])])
  programs = g.split(position, [color])

  expect programs.vertex == """
    #version 300 es
    precision highp float;

    layout(location = 0) in vec4 a_position;
    layout(location = 1) in vec2 a_uv;
    layout(location = 2) in vec3 a_tint;
    uniform float u_tiling;
    out vec4 slot0;
    out vec4 slot1;

    void main() \{
      vec2 t3 = a_uv * u_tiling;
      gl_Position = a_position;
      slot0 = vec4(t3, a_tint.xy);
      slot1 = vec4(a_tint.z, 0.0, 0.0, 0.0);
    }

    """
  expect programs.pixel == """
    #version 300 es
    precision highp float;

    uniform highp sampler2D u_image;
    in vec4 slot0;
    in vec4 slot1;
    layout(location = 0) out vec4 color0;

    void main() \{
      vec2 t3 = slot0.xy;
      vec3 a_tint = vec3(slot0.zw, slot1.x);
      vec3 t6 = max(a_tint, vec3(0.5));
      vec4 t8 = texture(u_image, t3);
      vec4 t10 = vec4(t6, 1.0);
      vec4 t11 = t8 * t10;
      color0 = t11;
    }

    """
  expect programs.slot_count == 2 and programs.carried[0] == uv
}

test "the table has the inputs that are used, and a matrix takes a location for each column" {
  var g = Graph.new()
  _ = g.attribute("unused", :vec2)
  position = g.apply(:multiply, [g.attribute("model", :mat4), g.attribute("position", :vec4)])
  color = g.apply(:sample, [g.texture("sky", :texture_cube), g.setting("up", :vec3)])
  expect g.split(position, [color]).inputs == [
    Input { name: "model", identifier: "a_model", type: :mat4, kind: :attribute(0) },
    Input { name: "position", identifier: "a_position", type: :vec4, kind: :attribute(4) },
    Input { name: "sky", identifier: "u_sky", type: :texture_cube, kind: :texture },
    Input { name: "up", identifier: "u_up", type: :vec3, kind: :setting },
  ]
}

test "steps that aren't used leave no trace in the programs" {
  [plain, padded] = [0, 3].map(unused_count => {
    var g = Graph.new()
    p = g.attribute("p", :vec4)
    for index in 0..unused_count { _ = g.add(p, g.attribute("unused{index}", :vec4)) }
    tinted = g.multiply(p, g.setting("tint", :vec4))
    color = g.sin(tinted)
    programs = g.split(p, [color])
    expect programs.carried == [tinted]
    (programs.vertex, programs.pixel, programs.inputs)
  }) else panic("there are two")

  expect padded == plain
}

test "the next attribute's location comes after all of a matrix's columns" {
  var g = Graph.new()
  (type, location) = each((Type.mat2, 2), (Type.mat3, 3), (Type.mat4, 4))
  color = g.swizzle(g.determinant(g.attribute("frame", type)), "xxxx")
  programs = g.split(g.attribute("position", :vec4), [color])
  expect programs.inputs.map(input => input.kind) == [:attribute(0), :attribute(location)]
  expect programs.vertex.contains("layout(location = {location}) in vec4 a_position;")
}

test "too many slots are reported" {
  var g = Graph.new()
  colors = List.filled_by(16, index => g.attribute("color{index}", :vec4))
  expect g.split(colors[0], colors[..15], max_colors: 15).slot_count == 15
  expect g.split(colors[0], colors) fails :too_many_slots(16, 15)
  expect g.split(colors[0], colors, max_slots: 16, max_colors: 16).slot_count == 16
  expect g.split(colors[0], [], max_slots: 0).slot_count == 0
}

test "the outputs are checked" {
  var g = Graph.new(), other = Graph.new()
  position = g.attribute("position", :vec4)
  uv = g.attribute("uv", :vec2)
  window = g.pixel_position()
  foreign = other.setting("color", :vec4)
  expect g.split(uv, [position]) fails :wrong_types("split", [:vec2, :vec4])
  expect g.split(position, [uv]) fails :wrong_types("split", [:vec4, :vec2])
  expect g.split(window, [position]) fails :pixel_only
  expect g.split(foreign, [position]) fails :foreign_value
  expect g.split(position, [foreign]) fails :foreign_value
}

test "a bad position is reported first, then a value of another graph, then types, then limits" {
  var g = Graph.new(), other = Graph.new()
  _ = g.attribute("p", :vec4)
  a = g.attribute("a", :vec4)
  x = g.attribute("x", :float)
  window = g.swizzle(g.pixel_position(), "xy")
  foreign = other.setting("color", :vec4)
  expect g.split(window, [foreign]) fails :pixel_only
  expect g.split(x, [foreign]) fails :foreign_value
  expect g.split(x, [a], max_slots: 0) fails :wrong_types("split", [:float, :vec4])
}

test "a constant or a repeated component isn't carried" {
  var g = Graph.new()
  position = g.attribute("position", :vec4)
  tint = g.attribute("tint", :vec3)
  gray = g.attribute("gray", :float)
  colors = [g.apply(:join, [tint, g.number(1.0)]), g.swizzle(gray, "xxxx")]
  expect g.split(position, colors).carried == [tint, gray]
}

test "only the part of an attribute that's used is carried" {
  var g = Graph.new()
  position = g.attribute("position", :vec4)
  height = g.swizzle(position, "y")
  color = g.swizzle(g.apply(:sin, [height]), "xxxx")
  expect g.split(position, [color]).carried == [height]
}

test "a value that's used as both rgb and xyz is carried once" {
  var g = Graph.new()
  position = g.attribute("position", :vec4)
  alpha = g.attribute("alpha", :float)
  colors = ["rgb", "xyz"].map(letters => g.join([g.sin(g.swizzle(position, letters)), alpha]))
  expect g.split(position, colors, max_slots: 1).carried == [alpha, g.swizzle(position, "xyz")]
}

test "a guarded division moves to the vertex program, however small the guard is" {
  var g = Graph.new()
  p = g.attribute("p", :vec4)
  width = g.max(g.setting("width", :float), g.number(each(F32(1e-6), 1e-19, 1.17549435e-38)))
  quotient = g.divide(g.attribute("d", :float), width)
  edge = g.clamp(quotient, g.number(0.0), g.number(1.0))
  color = g.swizzle(edge, "xxxx")
  expect g.split(p, [color]).carried == [quotient]
}

test "a blur's offsets move to the vertex program only if they fit" {
  var g = Graph.new()
  position = g.attribute("position", :vec4)
  uv = g.apply(:multiply, [g.attribute("uv", :vec2), g.setting("tiling", :vec2)])
  taps = List.filled_by(8, tap => g.apply(:add, [uv, g.vector([F32(tap), 0.0])]))
  var color = g.number(0.0)
  for tap in taps {
    color = g.apply(:add, [color, g.apply(:sample, [g.texture("image"), tap])])
  }

  expect g.split(position, [color], max_slots: 4).carried == taps

  // The tiling costs no room, so it still moves.
  expect g.split(position, [color], max_slots: 3).carried == [uv]
  expect g.split(position, [color], max_slots: 0) fails :too_many_slots(1, 0)
}

test "the narrowest place may be between the attributes and the pixel's work" {
  var g = Graph.new()
  a = g.attribute("a", :vec4)
  b = g.attribute("b", :vec4)
  waist = g.apply(:dot, [g.apply(:add, [a, b]), g.setting("plane", :vec4)])
  colors = List.filled_by(2, index => g.apply(:multiply, [waist, g.setting("ink{index}", :vec4)]))
  expect g.split(a, colors, max_slots: 1).carried == [waist]
}

test "what the caller asked for is never undone to save room" {
  var g = Graph.new()
  position = g.attribute("position", :vec4)
  x = g.swizzle(position, "xxxx")
  colors = [g.per_vertex(g.apply(:sin, [x])), g.per_vertex(g.apply(:cos, [x]))]
  expect g.split(position, colors, max_slots: 1) fails :too_many_slots(2, 1)
}

test "what the caller asked for is carried even if it's the same at every corner" {
  var g = Graph.new()
  color = g.per_vertex(g.sin(g.setting("time", :vec4)))
  expect g.split(g.attribute("position", :vec4), [color]).carried == [color]
}

test "a mat2 that fills one slot is read back as a matrix" {
  var g = Graph.new()
  position = g.attribute("position", :vec4)
  color = g.swizzle(g.apply(:determinant, [g.attribute("turn", :mat2)]), "xxxx")
  expect g.split(position, [color]).pixel.contains("mat2 a_turn = mat2(slot0);")
}
