// Checks what a cut-out adds to the programs, the table and the room that they need.
import shaderstages { Graph }

test "a shadow pass has a cut-out and no colors" {
  var g = Graph.new()
  p = g.attribute("p", :vec4)
  uv = g.attribute("uv", :vec2)
  alpha = g.swizzle(g.sample(g.texture("leaf"), uv), "a")
  is_hole = g.less(alpha, g.setting("s", :float))
  programs = g.split(p, [], max_colors: 0, cut_out: is_hole)
  expect programs.inputs.map(input => input.name) == ["p", "uv", "leaf", "s"]
  expect programs.slot_count == 1
  expect programs.pixel == """
    #version 300 es
    precision highp float;

    uniform highp sampler2D u_leaf;
    uniform float u_s;
    in vec4 slot0;

    void main() \{
      vec2 a_uv = slot0.xy;
      vec4 t3 = texture(u_leaf, a_uv);
      float t4 = t3.w;
      bool t6 = t4 < u_s;
      if (t6) discard;
    }

    """
  expect g.split(p, [], max_textures: 0, cut_out: is_hole) fails :too_many_textures(:pixel, 1, 0)
}

test "a bad cut-out is refused before any limit is looked at" {
  var g = Graph.new(), other = Graph.new()
  p = g.attribute("p", :vec4)
  x = g.attribute("x", :float)
  on = g.switch("on")
  foreign = other.switch("on")
  expect g.split(p, [p], 0, 0, 0, 0, x) fails :wrong_types("split", [:vec4, :vec4, :float])
  expect g.split(p, [], 0, 0, 0, 0, p) fails :wrong_types("split", [:vec4, :vec4])
  expect g.split(p, [x], 0, 0, 0, 0, on) fails :wrong_types("split", [:vec4, :float, :condition])
  expect g.split(p, [p], 0, 0, 0, 0, foreign) fails :foreign_value
  expect g.split(p, [x], 0, 0, 0, 0, foreign) fails :foreign_value
}

test "what a cut-out needs is placed together with what the colors need" {
  var g = Graph.new()
  p = g.attribute("p", :vec4)
  a = g.attribute("a", :vec4)
  color = g.multiply(a, g.setting("s", :float))
  height = g.dot(a, g.setting("plane", :vec4))
  is_below = g.less(height, g.number(0.0))
  expect g.split(p, [color], max_slots: 1).carried == [color]
  expect g.split(p, [color], max_slots: 2, cut_out: is_below).carried == [color, height]
  expect g.split(p, [color], max_slots: 1, cut_out: is_below).carried == [a]
}

test "a cut-out shares the slots of front_facing and pixel_position with the colors" {
  var g = Graph.new()
  p = g.attribute("p", :vec4)
  front = g.front_facing()
  window = g.pixel_position()
  both = g.and(front, g.less(g.swizzle(window, "x"), g.number(2.0)))
  color = g.choose(front, window, g.negate(window))
  expect g.split(p, [], max_slots: 0, cut_out: front) fails :too_many_slots(1, 0)
  expect g.split(p, [window], max_slots: 1, cut_out: front) fails :too_many_slots(2, 1)
  expect g.split(p, [], max_slots: 1, cut_out: both) fails :too_many_slots(2, 1)
  expect g.split(p, [color], max_slots: 2, cut_out: both).slot_count == 0
}

test "the README's leaf and its shadow come from one graph" {
  var g = Graph.new()
  point = g.attribute("position", :vec4, location: 0)
  normal = g.attribute("normal", :vec3, location: 1)
  texel = g.sample(g.texture("leaf"), g.attribute("uv", :vec2, location: 2))
  is_hole = g.less(g.swizzle(texel, "a"), g.number(0.5))
  light = g.abs(g.dot(g.normalize(normal), g.setting("to_sun", :vec3)))
  lit = g.multiply(texel, g.join([light, light, light, g.number(1.0)]))
  color = g.choose(g.front_facing(), lit, g.multiply(lit, g.vector([0.6, 0.6, 0.6, 1.0])))

  leaf = g.split(g.multiply(g.setting("camera", :mat4), point), [color], cut_out: is_hole)
  shadow = g.split(g.multiply(g.setting("sun", :mat4), point), [], cut_out: is_hole)
  expect leaf.inputs.map(input => input.name)
    == ["position", "normal", "leaf", "uv", "to_sun", "camera"]
  expect shadow.inputs.map(input => input.name) == ["position", "leaf", "uv", "sun"]
  expect leaf.inputs[3].kind == :attribute(2) and shadow.inputs[2].kind == :attribute(2)
  expect leaf.pixel.count("discard") == 1 and shadow.pixel.count("discard") == 1
  expect leaf.pixel.contains("gl_FrontFacing") and not shadow.pixel.contains("gl_FrontFacing")
}
