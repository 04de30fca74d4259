// Checks that a number that doesn't vary, and is only copied, is never interpolated.
import shaderstages { Graph, Value }

fn alpha(edit g: Graph) -> Value {
  g.multiply(g.setting("opacity", :float), g.setting("fade", :float))
}

// Red, green and blue that vary, and an alpha that doesn't.
fn tinted(edit g: Graph) -> Value { g.join([g.attribute("rgb", :vec3), alpha(edit g)]) }

fn is_hole(edit g: Graph, color: Value) -> Value { g.less(g.swizzle(color, "a"), g.number(1.0)) }

test "a choice with a constant on either side isn't carried, and its rate is still vertex" {
  var g = Graph.new()
  p = g.attribute("p", :vec4)
  x = g.attribute("x", :float)
  one = g.number(1.0)
  (first, second) = each((one, x), (x, one))
  choice = g.choose(each(g.switch("on"), g.truth(true)), first, second)
  cut_out = g.less(choice, one)
  expect choice.rate == :vertex and g.split(p, [], cut_out: cut_out).carried == [x]
}

test "a surface and its shadow both work out an alpha that comes from settings" {
  var g = Graph.new()
  p = g.attribute("p", :vec4)
  c = tinted(edit g)
  cut_out = is_hole(edit g, c)
  programs = g.split(p, if each(true, false) { [c] } else { [] }, cut_out: cut_out)
  expect programs.carried == [g.attribute("rgb", :vec3)]
  expect programs.inputs.map(input => input.name) == ["p", "rgb", "opacity", "fade"]
}

test "a copy stays exact even if that takes more slots, or gets a refusal" {
  var g = Graph.new()
  p = g.attribute("p", :vec4)
  b = g.attribute("b", :vec4)
  color = g.choose(g.switch("on"), tinted(edit g), b)
  cut_out = is_hole(edit g, color)
  programs = g.split(p, [color], cut_out: cut_out)
  expect programs.carried == [b, g.attribute("rgb", :vec3)] and programs.slot_count == 2
  expect g.split(p, [color], max_slots: 1, cut_out: cut_out) fails :too_many_slots(2, 1)
}

test "a copy is followed through a matrix and its transpose" {
  var g = Graph.new()
  p = g.attribute("p", :vec4)
  x = g.attribute("x", :float)
  d = g.attribute("d", :float)
  m = g.matrix([g.join([x, alpha(edit g)]), g.join([d, x])])
  color = g.swizzle(g.floor(g.swizzle(g.column(g.transpose(m), 1), "x")), "xxxx")
  expect g.split(p, [color]).carried == [x, d]
}

test "arithmetic on a copy still moves, and so does a value that has no copy in it" {
  var g = Graph.new()
  p = g.attribute("p", :vec4)
  point = g.join([g.attribute("rgb", :vec3), g.number(1.0)])
  value = each(
    g.multiply(g.setting("model", :mat4), point),
    g.choose(g.switch("on"), g.attribute("a", :vec4), g.attribute("b", :vec4)),
    g.swizzle(tinted(edit g), "r"),
  )

  wave = g.sin(value)
  color = if wave.type is :float { g.swizzle(wave, "xxxx") } else { wave }
  expect g.split(p, [color]).carried == [value]
}

test "a copy is carried if the caller asks for it per vertex" {
  var g = Graph.new()
  p = g.attribute("p", :vec4)
  color = g.per_vertex(tinted(edit g))
  expect g.split(p, [color]).carried == [color]
}
