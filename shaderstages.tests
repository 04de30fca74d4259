// Checks a whole split: its texts, its table and which outputs it accepts.
test "a small graph becomes two programs and a table" {
  var g = Graph.new()
  position = g.attribute("position", :vec4)
  uv = g.apply(:multiply, [g.attribute("uv", :vec2), g.setting("tiling", :float)])
  shade = g.apply(:max, [g.attribute("tint", :vec3), g.number(0.5)])
  texel = g.apply(:sample, [g.texture("image"), uv])
  color = g.apply(:multiply, [texel, g.apply(:join, [shade, g.number(1.0)])])
  programs = g.split(position, [color])

  expect programs.vertex == """
    #version 300 es
    precision highp float;

    layout(location = 0) in vec4 a_position;
    layout(location = 1) in vec2 a_uv;
    layout(location = 2) in vec3 a_tint;
    uniform float u_tiling;
    out vec4 slot0;
    out vec4 slot1;

    void main() \{
      vec2 t3 = a_uv * u_tiling;
      gl_Position = a_position;
      slot0 = vec4(t3, a_tint.xy);
      slot1 = vec4(a_tint.z, 0.0, 0.0, 0.0);
    }

    """
  expect programs.pixel == """
    #version 300 es
    precision highp float;

    uniform highp sampler2D u_image;
    in vec4 slot0;
    in vec4 slot1;
    layout(location = 0) out vec4 color0;

    void main() \{
      vec2 t3 = slot0.xy;
      vec3 a_tint = vec3(slot0.zw, slot1.x);
      vec3 t6 = max(a_tint, vec3(0.5));
      vec4 t8 = texture(u_image, t3);
      vec4 t10 = vec4(t6, 1.0);
      vec4 t11 = t8 * t10;
      color0 = t11;
    }

    """
  expect programs.slot_count == 2 and programs.carried[0] == uv
}

test "the table has the inputs that are used, and a matrix takes a location for each column" {
  var g = Graph.new()
  _ = g.attribute("unused", :vec2)
  position = g.apply(:multiply, [g.attribute("model", :mat4), g.attribute("position", :vec4)])
  color = g.apply(:sample, [g.texture("sky", :texture_cube), g.setting("up", :vec3)])
  expect g.split(position, [color]).inputs == [
    Input { name: "model", identifier: "a_model", type: :mat4, kind: :attribute(0) },
    Input { name: "position", identifier: "a_position", type: :vec4, kind: :attribute(4) },
    Input { name: "sky", identifier: "u_sky", type: :texture_cube, kind: :texture },
    Input { name: "up", identifier: "u_up", type: :vec3, kind: :setting },
  ]
}

test "steps that aren't used leave no trace in the programs" {
  [plain, padded] = [0, 3].map(unused_count => {
    var g = Graph.new()
    p = g.attribute("p", :vec4)
    for index in 0..unused_count { _ = g.add(p, g.attribute("unused{index}", :vec4)) }
    tinted = g.multiply(p, g.setting("tint", :vec4))
    color = g.sin(tinted)
    programs = g.split(p, [color])
    expect programs.carried == [tinted]
    (programs.vertex, programs.pixel, programs.inputs)
  }) else panic("there are two")

  expect padded == plain
}

test "the outputs are checked" {
  var g = Graph.new(), other = Graph.new()
  position = g.attribute("position", :vec4)
  uv = g.attribute("uv", :vec2)
  window = g.pixel_position()
  foreign = other.setting("color", :vec4)
  expect g.split(uv, [position]) fails :wrong_types("split", [:vec2, :vec4])
  expect g.split(position, [uv]) fails :wrong_types("split", [:vec4, :vec2])
  expect g.split(window, [position]) fails :pixel_only
  expect g.split(foreign, [position]) fails :foreign_value
  expect g.split(position, [foreign]) fails :foreign_value
}

test "a bad position is reported first, then a value of another graph, then types, then limits" {
  var g = Graph.new(), other = Graph.new()
  _ = g.attribute("p", :vec4)
  a = g.attribute("a", :vec4)
  x = g.attribute("x", :float)
  window = g.swizzle(g.pixel_position(), "xy")
  foreign = other.setting("color", :vec4)
  expect g.split(window, [foreign]) fails :pixel_only
  expect g.split(x, [foreign]) fails :foreign_value
  expect g.split(x, [a], max_slots: 0) fails :wrong_types("split", [:float, :vec4])
}

test "a mat2 that fills one slot is read back as a matrix" {
  var g = Graph.new()
  position = g.attribute("position", :vec4)
  color = g.swizzle(g.apply(:determinant, [g.attribute("turn", :mat2)]), "xxxx")
  expect g.split(position, [color]).pixel.contains("mat2 a_turn = mat2(slot0);")
}
