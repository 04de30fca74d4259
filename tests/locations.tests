// Checks where attributes are put, with and without locations from the caller.
import random
import shaderstages { Graph, Programs, Type, Value }
import /test/support/interpreter { declared_as }

// The table's attributes and their locations, which have to be just what the vertex program
// declares.
fn bindings(programs: Programs) -> List<(Text, Int)> {
  var listed = List<(Text, Int)>()
  for input in programs.inputs {
    if input.kind is :attribute(location) { listed.push((input.name, location)) }
  }

  declared = declared_as("in", programs.vertex)
  expect declared.map(line => (line.name, line.location))
    == listed.map(((name, location)) => ("a_{name}", some(location)))
  listed
}

// Splits a pass whose position uses just these attributes.
fn pass_using(edit g: Graph, attributes: [Value], max_locations: Size = 16) -> Programs {
  var position = g.setting("origin", :vec4)
  for attribute in attributes {
    vector = if attribute.type.columns > 1 { g.column(attribute, 0) } else { attribute }
    position = g.add(position, g.swizzle(vector, "xxxx"))
  }

  g.split(position, [], max_locations: max_locations)
}

// A color pass and a shadow pass, which doesn't use the normal.
fn leaf_passes(locations: [Size?]) -> (Programs, Programs) {
  var g = Graph.new()
  p = g.attribute("p", :vec4, locations[0])
  normal = g.attribute("normal", :vec3, locations[1])
  texel = g.sample(g.texture("leaf"), g.attribute("uv", :vec2, locations[2]))
  is_hole = g.less(g.swizzle(texel, "a"), g.number(0.5))
  color = g.multiply(texel, g.swizzle(normal, "z"))
  (g.split(p, [color], cut_out: is_hole), g.split(p, [], cut_out: is_hole))
}

test "an attribute keeps its location in a pass that leaves an earlier one out" {
  (color, shadow) = leaf_passes([0, 1, 2])
  expect bindings(color) == [("p", 0), ("normal", 1), ("uv", 2)]
  expect bindings(shadow) == [("p", 0), ("uv", 2)]
  expect not (shadow.vertex + shadow.pixel).contains("normal")

  (plain_color, plain_shadow) = leaf_passes([none, none, none])
  expect (plain_color.vertex, plain_color.pixel) == (color.vertex, color.pixel)
  expect plain_color.inputs == color.inputs
  expect bindings(plain_shadow) == [("p", 0), ("uv", 1)]
}

test "the table keeps the order of declaration, whatever the locations are" {
  var g = Graph.new(), other = Graph.new()
  uv_first = [g.attribute("uv", :vec2, location: 5), g.attribute("p", :vec4, location: 3)]
  expect bindings(pass_using(edit g, uv_first)) == [("uv", 5), ("p", 3)]

  p_first = [other.attribute("p", :vec4, location: 3), other.attribute("uv", :vec2, location: 5)]
  expect bindings(pass_using(edit other, p_first)) == [("p", 3), ("uv", 5)]
}

test "the next attribute's location comes after all of a matrix's columns" {
  var g = Graph.new()
  (type, location) = each((Type.mat2, 2), (Type.mat3, 3), (Type.mat4, 4))
  color = g.swizzle(g.determinant(g.attribute("frame", type)), "xxxx")
  programs = g.split(g.attribute("position", :vec4), [color])
  expect programs.inputs.map(input => input.kind) == [:attribute(0), :attribute(location)]
  expect programs.vertex.contains("layout(location = {location}) in vec4 a_position;")
}

test "attributes with no location go around those that were given one" {
  var g = Graph.new()
  a = g.attribute("a", :vec4)
  p = g.attribute("p", :vec4, location: 0)
  b = g.attribute("b", :vec4)
  m = g.attribute("m", :mat3, location: 2)
  expect bindings(pass_using(edit g, [a, p, b, m])) == [("a", 1), ("p", 0), ("b", 5), ("m", 2)]
  expect bindings(pass_using(edit g, [p, b, m])) == [("p", 0), ("b", 1), ("m", 2)]
}

test "an unused attribute holds its location, and a gap that a matrix skips is filled later" {
  var g = Graph.new()
  m = g.attribute("m", :mat2)
  p = g.attribute("p", :vec4)
  _ = g.attribute("a", :vec4, location: 1)
  expect bindings(pass_using(edit g, [m, p])) == [("m", 2), ("p", 0)]
}

test "a location that's given later moves the others, but not in an earlier copy of the graph" {
  var g = Graph.new()
  p = g.attribute("p", :vec4)
  a = g.attribute("a", :vec4)
  _ = g.attribute("x", :float)
  expect bindings(g.split(p, [a])) == [("p", 0), ("a", 1)]

  earlier = copy g
  _ = g.attribute("unused", :mat2, location: 0)
  expect bindings(g.split(p, [a])) == [("p", 2), ("a", 3)]
  expect bindings(earlier.split(p, [a])) == [("p", 0), ("a", 1)]
}

test "a location can be given only once, and the problem names the attribute that has it" {
  var g = Graph.new()
  m = g.attribute("m", :mat4, location: 4)
  expect g.attribute("x", :float, location: 7) fails :location_in_use(7, "m")
  expect g.attribute("n", :mat2, location: 3) fails :location_in_use(4, "m")

  x = g.attribute("x", :float, location: 8)
  n = g.attribute("n", :mat2, location: 2)
  expect bindings(pass_using(edit g, [m, x, n])) == [("m", 4), ("x", 8), ("n", 2)]
}

test "a matrix can't enclose other attributes, and the lowest of them is named" {
  var g = Graph.new()
  _ = g.attribute("a", :vec4, location: 2)
  _ = g.attribute("b", :vec4, location: 1)
  expect g.attribute("m", :mat4, location: 0) fails :location_in_use(1, "b")
}

test "a mistake in the type or the name is reported before a location that's in use" {
  var g = Graph.new()
  _ = g.attribute("m", :mat4, location: 0)
  _ = g.attribute("p", :vec4)
  expect g.attribute("m", :mat4, location: 1) fails :name_in_use("m")
  expect g.attribute("p", :vec4, location: 0) fails :name_in_use("p")
  expect g.attribute("a b", :vec4, location: 0) fails :invalid_name("a b")
  expect g.attribute("on", :condition, location: 0) fails :wrong_types("attribute", [:condition])
}

test "a name can be declared again only with the same location, or the same lack of one" {
  var g = Graph.new()
  uv = g.attribute("uv", :vec2, location: 2)
  expect g.attribute("uv", :vec2, location: 2) == uv
  expect g.attribute("uv", :vec2, location: 3) fails :name_in_use("uv")
  expect g.attribute("uv", :vec2) fails :name_in_use("uv")
  expect g.attribute("uv", :vec3, location: 2) fails :name_in_use("uv")

  _ = g.attribute("p", :vec4)
  expect g.attribute("p", :vec4, location: 0) fails :name_in_use("p")
}

test "an attribute's last column has to be below the limit, however few locations are used" {
  var g = Graph.new(), other = Graph.new()
  (type, last_fit) = each((Type.vec4, 15), (Type.mat2, 14), (Type.mat3, 13), (Type.mat4, 12))
  fitting = g.attribute("a", type, last_fit)
  expect bindings(pass_using(edit g, [fitting])) == [("a", last_fit)]

  over = [other.attribute("a", type, last_fit + 1), other.attribute("p", :vec4)]
  expect pass_using(edit other, over) fails :too_many_locations(17, 16)
  expect bindings(pass_using(edit other, over, 17)) == [("a", last_fit + 1), ("p", 0)]
}

test "the largest location is accepted, and counts toward the limit only where it's used" {
  var g = Graph.new()
  far = g.attribute("far", :mat4, Size.largest())
  p = g.attribute("p", :vec4)
  expect bindings(pass_using(edit g, [p], 1)) == [("p", 0)]
  expect pass_using(edit g, [far, p]) fails :too_many_locations(Size.largest() + 4, 16)
}

test "unused attributes can push one that has no location past the limit" {
  var g = Graph.new()
  for index in 0..4 { _ = g.attribute("m{index}", :mat4, 4 * index) }
  p = g.attribute("p", :vec4)
  expect pass_using(edit g, [p]) fails :too_many_locations(17, 16)
}

data Declared { name: Text, width: Int, location: Size?, value: Value }

// The plain model keeps a list with the name of the attribute at each location. The random graphs
// need fewer locations than this.
const model_size = 100

fn first_holder(holders: [Text?], first: Int, width: Int) -> (Int, Text)? {
  for location in first..first + width {
    if holders[location] is some(name) { return (location, name) }
  }

  none
}

fn model_bindings(given: [Text?], used: [Declared]) -> List<(Text, Int)> {
  var holders = copy given, listed = List<(Text, Int)>()
  for attribute in used {
    var first: Int = attribute.location else 0
    while attribute.location is none and first_holder(holders, first, attribute.width) is not none {
      first += 1
    }

    for location in first..first + attribute.width { holders[location] = attribute.name }
    listed.push((attribute.name, first))
  }

  listed
}

const widths: [(Type, Int); 7] = [
  (:float, 1),
  (:vec2, 1),
  (:vec3, 1),
  (:vec4, 1),
  (:mat2, 2),
  (:mat3, 3),
  (:mat4, 4),
]

test "random attributes are refused and placed as in the plain model, in every pass" (seed: Int) {
  var rng = random.new(seed), g = Graph.new(), declared = List<Declared>()
  var given = List<Text?>.filled(model_size, none)
  share_given = each(0.0, 0.3, 0.7)
  for index in 0..rng.below(16) {
    name = "input{index}"
    (type, width) = rng.choice(widths) else panic("there are types")
    location = if rng.chance(share_given) { some(Size(rng.below(24))) } else { none }
    if location is some(first) {
      if first_holder(given, first, width) is some((clash, holder)) {
        expect g.attribute(name, type, location) fails :location_in_use(clash, holder)
        continue
      }

      for column in 0..width { given[first + column] = name }
    }

    declared.push(Declared { name, width, location, value: g.attribute(name, type, location) })
  }

  for share_used in [0.3, 0.7, 1.0] {
    used = declared.filter(_ => rng.chance(share_used))
    programs = pass_using(edit g, used.map(attribute => attribute.value).reversed(), model_size)
    expect bindings(programs) == model_bindings(given, used)
  }
}
