// Checks how conditions and choices are built, and where they're worked out.
import shaderstages { Graph, Input }

test "a switch is a setting, and takes no slot and no texture" {
  var g = Graph.new()
  on = g.switch("on")
  expect on == g.setting("on", :condition) and on.type == :condition and on.rate == :draw
  expect g.setting("on", :float) fails :name_in_use("on")
  expect g.switch("o n") fails :invalid_name("o n")

  value = g.choose(on, g.vector([1.0; 4]), g.vector([0.0; 4]))
  programs = g.split(value, [value], max_slots: 0, max_locations: 0, max_textures: 0)
  expect programs.inputs
    == [Input { name: "on", identifier: "u_on", type: :condition, kind: :setting }]
  expect [programs.vertex, programs.pixel].all(text => text.contains("uniform bool u_on;"))
}

test "mistakes with conditions and choices are refused" {
  var g = Graph.new()
  a = g.attribute("a", :vec4)
  b = g.attribute("b", :vec4)
  x = g.attribute("x", :float)
  on = g.switch("on")
  expect g.add(on, g.number(1.0)) fails :wrong_types("add", [:condition, :float])
  expect g.attribute("flag", :condition) fails :wrong_types("attribute", [:condition])
  expect g.texture("flag", :condition) fails :wrong_types("texture", [:condition])
  expect g.per_vertex(on) fails :wrong_types("per_vertex", [:condition])
  expect g.choose(x, a, b) fails :wrong_types("choose", [:float, :vec4, :vec4])
  expect g.choose(on, a, x) fails :wrong_types("choose", [:condition, :vec4, :float])
  expect g.choose(on, g.texture("leaf"), g.texture("bark")) fails :wrong_types("choose", _)
  expect g.split(a, [on]) fails :wrong_types("split", [:vec4, :condition])
}

test "a choice by a switch moves to the vertices" {
  var g = Graph.new()
  p = g.attribute("p", :vec4)
  a = g.attribute("a", :vec4)
  b = g.attribute("b", :vec4)
  choice = g.choose(g.switch("on"), a, b)
  programs = g.split(p, [g.sin(choice)])
  expect choice.rate == :vertex and programs.carried == [choice] and programs.slot_count == 1
  expect programs.inputs.map(input => input.name) == ["p", "a", "b", "on"]
  expect programs.vertex.contains("uniform bool u_on;") and not programs.pixel.contains("u_on")
}

test "a choice stays at the pixel if its condition is asked for there" {
  var g = Graph.new()
  a = g.attribute("a", :vec4)
  b = g.attribute("b", :vec4)
  on = g.per_pixel(g.switch("on"))
  choice = g.choose(on, a, b)
  expect (on.type, on.rate, choice.rate) == (:condition, :pixel, :pixel)
  expect g.split(a, [choice]).carried == [a, b]
  expect g.split(choice, []) fails :pixel_only
}

test "choices stay behind for lack of slots" {
  var g = Graph.new()
  p = g.attribute("p", :vec4)
  a = g.attribute("a", :vec4)
  on = g.switch("on")
  first = g.choose(on, g.multiply(a, g.setting("s", :float)), a)
  second = g.choose(on, a, g.multiply(a, g.setting("t", :float)))
  color = g.add(g.sin(first), g.sin(second))
  expect g.split(p, [color], max_slots: 2).carried == [first, second]

  tight = g.split(p, [color], max_slots: 1)
  expect tight.carried == [a]
  expect tight.pixel.contains("uniform bool u_on;") and not tight.vertex.contains("u_on")
}

test "both sides' inputs are in the table, even if the condition is a constant" {
  var g = Graph.new()
  always = g.truth(each(true, false))
  choice = g.choose(always, g.attribute("a", :vec4), g.setting("ink", :vec4))
  expect always.rate == :constant and g.truth(true) != g.truth(false)
  expect g.split(choice, []).inputs.map(input => input.name) == ["a", "ink"]
}

test "a condition's rate is pixel if anything in it varies" {
  var g = Graph.new()
  s = g.setting("s", :float)
  expect g.less(g.number(1.0), g.number(2.0)).rate == :constant
  expect g.and(g.switch("on"), g.less(s, g.setting("t", :float))).rate == :draw
  expect g.less(g.attribute("x", :float), s).rate == :pixel
  expect g.less(g.per_vertex(s), s).rate == :pixel
}

test "mistakes in comparisons are refused" {
  var g = Graph.new()
  a = g.attribute("a", :vec4)
  x = g.attribute("x", :float)
  m = g.setting("m", :mat2)
  expect g.less(a, g.attribute("b", :vec4)) fails :wrong_types("less", [:vec4, :vec4])
  expect g.equal(a, x) fails :wrong_types("equal", [:vec4, :float])
  expect g.equal(m, m) fails :wrong_types("equal", [:mat2, :mat2])
  expect g.not(x) fails :wrong_types("not", [:float])
  expect g.per_vertex(g.less(x, g.setting("s", :float))) fails :wrong_types("per_vertex", _)
}

test "a condition that varies isn't carried, but what goes into it is" {
  var g = Graph.new()
  p = g.attribute("p", :vec4)
  a = g.attribute("a", :vec4)
  b = g.attribute("b", :vec4)
  x = g.attribute("x", :float)
  choice = g.choose(g.less(x, g.number(2.0)), a, b)
  color = g.sin(choice)
  programs = g.split(p, [color])
  expect choice.rate == :pixel and programs.carried == [a, b, x] and programs.slot_count == 3
  expect g.split(p, [color], max_slots: 2) fails :too_many_slots(3, 2)
}

test "no vertex can use the front face, or anything that comes from it" {
  var g = Graph.new()
  front = g.front_facing()
  expect (front.type, front.rate) == (:condition, :pixel)

  condition = each(front, g.not(front), g.or(g.truth(true), front))
  choice = g.choose(condition, g.attribute("p", :vec4), g.attribute("a", :vec4))
  expect g.split(choice, []) fails :pixel_only
  expect g.per_vertex(choice) fails :pixel_only
}
