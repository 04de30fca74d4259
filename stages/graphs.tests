test "an expression that's built twice is stored once" {
  var g = Graph.new()
  first = g.apply(:add, [g.attribute("uv", :vec2), g.vector([1.0, 2.0])])
  size = g.store.nodes.size
  expect g.apply(:add, [g.attribute("uv", :vec2), g.vector([1.0, 2.0])]) == first
  expect g.store.nodes.size == size and first.type == :vec2
  expect g.number(0.0) != g.number(-0.0)
}

test "a name stands for one input" {
  var g = Graph.new()
  _ = g.attribute("color", :vec3)
  expect g.attribute("color", :vec4) fails :name_in_use("color")
  expect g.setting("color", :vec3) fails :name_in_use("color")
  expect g.texture("color") fails :name_in_use("color")
}

fn Graph.some_input(edit self, name: Str, is_attribute: Bool, type: Type) -> Value {
  if is_attribute { @attribute(name, type) } else { @setting(name, type) }
}

test "a name can be declared again exactly when its kind and its type are the same" {
  declarations = Type.all.map(type => (false, type))
    + Type.all.filter(type => type.is_numeric()).map(type => (true, type))
  for first in declarations {
    for second in declarations {
      var g = Graph.new()
      value = g.some_input("shade", first.0, first.1)
      if first == second {
        expect g.some_input("shade", second.0, second.1) == value
      } else {
        expect g.some_input("shade", second.0, second.1) fails :name_in_use("shade")
      }

      expect g.store.nodes.size == 1
      expect g.some_input("Shade", second.0, second.1) != value
    }
  }
}

test "an attribute that's refused leaves the graph as it was" {
  var g = Graph.new()
  _ = g.attribute("m", :mat2, location: 4)
  before = copy g
  expect g.attribute("n", :mat4, location: 1) fails :location_in_use(4, "m")
  expect g.attribute("m", :mat2, location: 0) fails :name_in_use("m")
  expect g.attribute("1n", :mat2, location: 0) fails :invalid_name("1n")
  expect g.attribute("n", :texture_2d, location: 0) fails :wrong_types(_, _)
  expect g == before
}

test "a name can't break the source text" {
  var g = Graph.new()
  name = each("", "1a", "_a", "a__b", "a b", "a;", "é", "a\n", "a".repeat(1023))
  expect g.setting(name, :float) fails :invalid_name(_)
  expect g.store.nodes.is_empty()
}

test "a name of the greatest length is accepted, and so is one that GLSL reserves" {
  var g = Graph.new()
  name = each("a".repeat(1022), "main", "float", "gl_Position", "x_", "Z9_z")
  value = g.attribute(name, :vec4)
  expect g.split(value, [value]).inputs.map(input => input.identifier) == ["a_{name}"]
}

test "mistakes in types are refused" {
  var g = Graph.new()
  uv = g.attribute("uv", :vec2)
  normal = g.attribute("normal", :vec3)
  expect g.apply(:dot, [uv, normal]) fails :wrong_types("dot", [:vec2, :vec3])
  expect g.attribute("image", :texture_2d) fails :wrong_types(_, _)
  expect g.texture("image", :vec4) fails :wrong_types(_, _)
  expect g.vector([]) fails :wrong_types(_, _)
  expect g.vector([1.0, 2.0, 3.0, 4.0, 5.0]) fails :wrong_types(_, _)
  expect g.number(each(F32.infinity(), F32.nan())) fails :not_finite
  expect g.vector([1.0, F32.nan()]) fails :not_finite
  expect g.store.nodes.size == 2
}

test "a swizzle picks only components that exist" {
  var g = Graph.new()
  normal = g.attribute("normal", :vec3)
  expect g.swizzle(normal, "zx").type == :vec2 and g.swizzle(normal, "bgrr").type == :vec4
  expect g.swizzle(g.swizzle(normal, "y"), "xxx").type == :vec3
  expect g.swizzle(normal, each("", "w", "a", "xg", "xxxxx", "é")) fails :no_such_part(:vec3, _)
  expect g.swizzle(g.setting("model", :mat4), "x") fails :wrong_types(_, _)
}

test "a matrix has only its own columns and corners" {
  var g = Graph.new()
  model = g.setting("model", :mat3)
  expect g.column(model, 2).type == :vec3 and g.upper_left(model, 2).type == :mat2
  expect g.column(model, each(-1, 3)) fails :no_such_part(:mat3, _)
  expect g.upper_left(model, each(1, 4)) fails :no_such_part(:mat3, _)
  expect g.column(g.number(1.0), 0) fails :wrong_types(_, _)
  expect g.upper_left(g.texture("image"), 2) fails :wrong_types(_, _)
}

test "a value from another graph is refused, but a copy accepts what it was copied with" {
  var g = Graph.new(), empty = Graph.new()
  time = g.setting("time", :float)
  var variant = copy g
  sine = g.apply(:sin, [time])
  _ = variant.apply(:cos, [time])
  expect variant.apply(:abs, [sine]) fails :foreign_value
  expect empty.apply(:abs, [time]) fails :foreign_value
}

test "a value from another graph is refused, though it has the same steps in another order" {
  var g = Graph.new(), other = Graph.new()
  _ = g.sin(g.cos(g.setting("time", :float)))
  foreign = other.cos(other.sin(other.setting("time", :float)))
  expect g.abs(foreign) fails :foreign_value
}

// Builds one of 216 expressions. Whichever it is, its graph has the same number of nodes.
fn numbered_expression(number: Int) -> (Graph, Value) {
  var g = Graph.new(), value = g.number(0.0)
  inputs = [g.setting("a", :float), g.setting("b", :float)]
  for choice in [number % 6, number / 6 % 6, number / 36] {
    input = inputs[choice % 2]
    value = match choice / 2 {
      0 => g.subtract(value, input)
      1 => g.subtract(input, value)
      else => g.divide(input, value)
    }
  }

  (g, value)
}

test "no expression passes for another that's at the same place in its graph" {
  built = List.filled_by(216, number => numbered_expression(number))
  for own, (g, _) in built {
    for other, (_, value) in built {
      if own != other { expect g.id_of(value) fails :foreign_value }
    }
  }
}

test "an input of another graph is refused if its name, its kind or its type differs" {
  var g = Graph.new(), other = Graph.new()
  _ = g.setting("a", :vec2)
  foreign = match each("name", "kind", "type") {
    "name" => other.setting("b", :vec2)
    "kind" => other.attribute("a", :vec2)
    else => other.setting("a", :vec3)
  }

  expect g.abs(foreign) fails :foreign_value
}

test "an attribute of another graph is refused if only its location differs" {
  var g = Graph.new(), other = Graph.new()
  _ = g.attribute("a", :vec2, location: 0)
  foreign = other.attribute("a", :vec2, each(some(Size(1)), none))
  expect g.abs(foreign) fails :foreign_value
}

// Each of these graphs has a different last step, at the same place and of the same type.
fn with_last_step(step: Str) -> (Graph, Value) {
  var g = Graph.new()
  uv = g.setting("uv", :vec2)
  turn = g.setting("turn", :mat2)
  value = match step.words().list() {
    ["number", digits] => g.number(digits.to_f32() else panic("not a number"))
    ["column", digit] => g.column(turn, digit.to_int() else panic("not an index"))
    ["swizzle", letters] => g.swizzle(uv, letters)
    ["per_vertex"] => g.per_vertex(uv)
    ["per_pixel"] => g.per_pixel(uv)
    else => panic("no step {step}")
  }

  (g, value)
}

test "a value of another graph is refused if only its number, its part or its stage differs" {
  (own, other) = each(
    ("number 1", "number 2"),
    ("column 0", "column 1"),
    ("swizzle xy", "swizzle yx"),
    ("swizzle xxxx", "swizzle xxxy"),
    ("per_vertex", "per_pixel"),
  )

  (g, value) = with_last_step(own)
  expect g.id_of(with_last_step(own).1) == value.id
  expect g.id_of(with_last_step(other).1) fails :foreign_value
}

test "each way of using a value refuses one from another graph" {
  var g = Graph.new(), other = Graph.new()
  own = g.setting("own", :mat2)
  foreign = other.setting("foreign", :mat2)
  expect g.add(own, foreign) fails :foreign_value
  expect g.swizzle(foreign, "x") fails :foreign_value
  expect g.column(foreign, 0) fails :foreign_value
  expect g.upper_left(foreign, 2) fails :foreign_value
  expect g.per_vertex(foreign) fails :foreign_value
  expect g.per_pixel(foreign) fails :foreign_value
}

test "a problem says what was wrong" {
  expect "{Problem.wrong_types("dot", [:vec2, :vec3])}" == "dot doesn't accept (vec2, vec3)"
  expect "{Problem.no_such_part(:mat3, "column 3")}" == "a mat3 has no column 3"
  expect "{Problem.location_in_use(7, "model")}"
    == "location 7 was already given to the attribute \"model\""
  expect "{Problem.pixel_only}"
    == "a vertex can't use a value that comes from dx, dy, pixel_position, front_facing or per_pixel"
  expect "{Problem.too_many_slots(16, 15)}"
    == "the stages need 16 slots between them, but max_slots is 15"
  expect "{Problem.too_many_locations(17, 16)}"
    == "the attributes need 17 locations, but max_locations is 16"
  expect "{Problem.too_many_colors(5, 4)}"
    == "the pixel program writes 5 colors, but max_colors is 4"
  expect "{Problem.too_many_textures(:vertex, 1, 0)}"
    == "the vertex program needs 1 texture, but max_textures is 0"
  expect "{Problem.too_many_textures(:pixel, 17, 16)}"
    == "the pixel program needs 17 textures, but max_textures is 16"
}

// Applies an operation to floats that have these rates.
fn rate_of(operation: Operation, rates: [Rate]) -> Rate {
  var g = Graph.new()
  operands = rates.map(rate => match rate {
    :constant => g.number(2.0)
    :draw => g.setting("time", :float)
    :vertex => g.attribute("height", :float)
    :pixel => g.swizzle(g.pixel_position(), "x")
  })

  g.apply(operation, operands).rate
}

test rate_of {
  :sin, [:constant]                 => :constant
  :pow, [:constant, :draw]          => :draw
  :sin, [:vertex]                   => :pixel
  :add, [:vertex, :vertex]          => :vertex
  :add, [:vertex, :pixel]           => :pixel
  :multiply, [:draw, :vertex]       => :vertex
  :multiply, [:vertex, :vertex]     => :pixel
  :divide, [:vertex, :draw]         => :vertex
  :divide, [:draw, :vertex]         => :pixel
  :mix, [:vertex, :vertex, :draw]   => :vertex
  :mix, [:constant, :draw, :vertex] => :vertex
  :mix, [:draw, :vertex, :vertex]   => :pixel
  :reflect, [:vertex, :draw]        => :vertex
  :reflect, [:draw, :vertex]        => :pixel
  :dx, [:draw]                      => :pixel
}

test "the caller can ask for either stage" {
  var g = Graph.new()
  normal = g.attribute("normal", :vec3)
  unit = g.apply(:normalize, [normal])
  expect unit.rate == :pixel and g.per_vertex(unit).rate == :vertex
  expect g.apply(:negate, [g.per_pixel(normal)]).rate == :pixel
  expect g.per_vertex(g.texture("image")) fails :wrong_types(_, _)
  expect g.per_pixel(g.texture("image")) fails :wrong_types(_, _)
}

test "what only a pixel has can't be asked of a vertex" {
  var g = Graph.new()
  uv = g.attribute("uv", :vec2)
  for source in [g.pixel_position(), g.apply(:dx, [uv]), g.apply(:dy, [uv]), g.per_pixel(uv)] {
    expect g.per_vertex(g.apply(:length, [source])) fails :pixel_only
  }
}

test "a product of vectors is linear in either one, but not in both" {
  var g = Graph.new()
  normal = g.attribute("normal", :vec3)
  tangent = g.attribute("tangent", :vec3)
  up = g.setting("up", :vec3)
  product = each(Operation.dot, Operation.cross, Operation.multiply)
  expect g.apply(product, [normal, up]).rate == :vertex
  expect g.apply(product, [up, normal]).rate == :vertex
  expect g.apply(product, [normal, tangent]).rate == :pixel
}
