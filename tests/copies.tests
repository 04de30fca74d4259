// Checks that a number that doesn't vary, and is only copied, is never interpolated.
import random
import shaderstages { Graph, Operation, Type, Value }
import /test/support/interpreter { Variables, run }
import /test/support/numbers { Numbers, evaluate, truth, vector }
import /test/support/scenes { random_numbers }
import /test/support/slots { fewest_slots }

fn alpha(edit g: Graph) -> Value {
  g.multiply(g.setting("opacity", :float), g.setting("fade", :float))
}

// Red, green and blue that vary, and an alpha that doesn't.
fn tinted(edit g: Graph) -> Value { g.join([g.attribute("rgb", :vec3), alpha(edit g)]) }

fn is_hole(edit g: Graph, color: Value) -> Value { g.less(g.swizzle(color, "a"), g.number(1.0)) }

test "a choice with a constant on either side isn't carried, and its rate is still vertex" {
  var g = Graph.new()
  p = g.attribute("p", :vec4)
  x = g.attribute("x", :float)
  one = g.number(1.0)
  (first, second) = each((one, x), (x, one))
  choice = g.choose(each(g.switch("on"), g.truth(true)), first, second)
  cut_out = g.less(choice, one)
  expect choice.rate == :vertex and g.split(p, [], cut_out: cut_out).carried == [x]
}

test "a surface and its shadow both work out an alpha that comes from settings" {
  var g = Graph.new()
  p = g.attribute("p", :vec4)
  c = tinted(edit g)
  cut_out = is_hole(edit g, c)
  programs = g.split(p, if each(true, false) { [c] } else { [] }, cut_out: cut_out)
  expect programs.carried == [g.attribute("rgb", :vec3)]
  expect programs.inputs.map(input => input.name) == ["p", "rgb", "opacity", "fade"]
}

test "a copy stays exact even if that takes more slots, or gets a refusal" {
  var g = Graph.new()
  p = g.attribute("p", :vec4)
  b = g.attribute("b", :vec4)
  color = g.choose(g.switch("on"), tinted(edit g), b)
  cut_out = is_hole(edit g, color)
  programs = g.split(p, [color], cut_out: cut_out)
  expect programs.carried == [b, g.attribute("rgb", :vec3)] and programs.slot_count == 2
  expect g.split(p, [color], max_slots: 1, cut_out: cut_out) fails :too_many_slots(2, 1)
}

test "a copy is followed through a matrix and its transpose" {
  var g = Graph.new()
  p = g.attribute("p", :vec4)
  x = g.attribute("x", :float)
  d = g.attribute("d", :float)
  m = g.matrix([g.join([x, alpha(edit g)]), g.join([d, x])])
  color = g.swizzle(g.floor(g.swizzle(g.column(g.transpose(m), 1), "x")), "xxxx")
  expect g.split(p, [color]).carried == [x, d]
}

test "arithmetic on a copy still moves, and so does a value that has no copy in it" {
  var g = Graph.new()
  p = g.attribute("p", :vec4)
  point = g.join([g.attribute("rgb", :vec3), g.number(1.0)])
  value = each(
    g.multiply(g.setting("model", :mat4), point),
    g.choose(g.switch("on"), g.attribute("a", :vec4), g.attribute("b", :vec4)),
    g.swizzle(tinted(edit g), "r"),
  )

  wave = g.sin(value)
  color = if wave.type is :float { g.swizzle(wave, "xxxx") } else { wave }
  expect g.split(p, [color]).carried == [value]
}

test "a copy is carried if the caller asks for it per vertex" {
  var g = Graph.new()
  p = g.attribute("p", :vec4)
  color = g.per_vertex(tinted(edit g))
  expect g.split(p, [color]).carried == [color]
}

test "a choice with a copy in it still moves if the pixel uses only its other components" {
  var g = Graph.new()
  p = g.attribute("p", :vec4)
  x = g.attribute("x", :float)
  sides = [F32(0.0), 1.0].map(number => g.join([x, x, x, g.number(number)]))
  choice = g.choose(g.switch("on"), sides[0], sides[1])
  rgb = g.swizzle(choice, "rgb")
  color = g.join([g.sin(rgb), g.number(1.0)])
  expect g.split(p, [color]).carried == [rgb]

  // Once the pixel has to make the choice, there's no need to carry any part of it.
  expect g.split(p, [color, choice]).carried == [x]
}

test "a copy on the front face leaves its other components to share a slot with the back's" {
  var g = Graph.new()
  p = g.attribute("p", :vec4)
  a = g.attribute("a", :vec4)
  x = g.attribute("x", :float)
  rgb = g.swizzle(a, "rgb")
  c = g.join([rgb, g.setting("opacity", :float)])
  color = g.choose(g.front_facing(), c, g.swizzle(x, "xxxx"))
  programs = g.split(p, [color], max_slots: 2)
  expect programs.carried == [x, rgb] and programs.slot_count == 1
  expect g.split(p, [color], max_slots: 1) fails :too_many_slots(2, 1)
}

// A value, and what a pixel has to see in it. A component that may be rounded is NaN.
data Traced { value: Value, exact: Numbers }

fn rounded(value: Value) -> Traced {
  items = List.filled(value.type.components(), F64.nan())
  Traced { value, exact: Numbers { items, columns: value.type.columns } }
}

// A random graph, in which most steps only copy.
data Tracer {
  rng: random.Rng,
  g: Graph = Graph.new(),
  settings: Variables = Map(),
  conditions: List<Traced> = [],
  values: List<Traced> = [],
}

fn Tracer.pick<T: Copy>(edit self, items: [T]) -> T { @rng.choice(items) else panic("no items") }

fn Tracer.setting(edit self, type: Type) -> Traced {
  exact = random_numbers(edit @rng, type)
  @settings["u_shared_{type}"] = exact
  Traced { value: @g.setting("shared_{type}", type), exact }
}

fn Tracer.add_inputs(edit self) {
  @values.push(Traced { value: @g.number(3.0), exact: vector([3.0]) })
  for type in Type.all.filter(type => type.components() > 0) {
    @values.push(@setting(type))
    @values.push(rounded(@g.attribute("own_{type}", type)))
  }

  on = @setting(:condition)
  @conditions = [
    on,
    Traced { ..on, value: @g.per_pixel(on.value) },
    Traced { value: @g.truth(true), exact: truth(true) },
    Traced { value: @g.truth(false), exact: truth(false) },
  ]
}

// Picks a step, and looks for operands that the graph accepts. Recent values are favored.
fn Tracer.add_step(edit self) {
  names = "swizzle swizzle column upper_left join join join matrix matrix transpose choose choose "
    + "per_vertex per_pixel add multiply"
  name = @pick(names.words().list())
  for _ in 0..200 {
    operands = List.filled_by(1 + @rng.below(4), _ => {
      copy @values[@values.size - 1 - @rng.below(if @rng.chance(0.5) { 4 } else { @values.size })]
    })

    step = @attempt(name, operands) catch _ { continue }
    return @values.push(step)
  }
}

fn Tracer.attempt(edit self, name: Str, operands: [Traced]) -> Traced {
  Traced { value, exact } = operands[0]
  part = @rng.below(4)
  letters = List.filled_by(1 + part, _ => @pick(["x", "y", "z", "w"])).join("")
  match name {
    "swizzle" => Traced { value: @g.swizzle(value, letters), exact: exact.swizzle(letters) }
    "column" => Traced { value: @g.column(value, part), exact: exact.column(part) }
    "upper_left" => Traced {
      value: @g.upper_left(value, part),
      exact: exact.upper_left(Size(part)),
    }
    "per_vertex" => rounded(@g.per_vertex(value))
    "per_pixel" => Traced { value: @g.per_pixel(value), exact }
    "choose" => @apply(:choose, [@pick(copy @conditions)] + operands)
    else => @apply(Operation.from_name(name) else panic("no operation {name}"), operands)
  }
}

fn Tracer.apply(edit self, operation: Operation, operands: [Traced]) -> Traced {
  value = @g.apply(operation, operands.map(operand => operand.value))
  if operation is :add | :multiply and value.rate is :vertex | :pixel { return rounded(value) }
  Traced { value, exact: evaluate(operation, operands.map(operand => operand.exact)) }
}

// Colors that are copies of all the components of some of the values.
fn Tracer.colors(edit self) -> List<Traced> {
  var colors = List<Traced>()
  for Traced { value, exact } in copy @values {
    if @rng.chance(0.7) { continue }
    letters = "xyzw"[..value.type.rows].pad_end(4, 'x')
    for index in 0..exact.columns {
      column = if exact.columns > 1 { @g.column(value, index) } else { value }
      color = @g.swizzle(column, letters)
      colors.push(Traced { value: color, exact: exact.column(index).swizzle(letters) })
    }
  }

  colors
}

// Every slot holds NaN, so a number that came through one can't be right by luck.
test "a number that doesn't vary and is only copied reaches the pixel exactly" (seed: Int) {
  var tracer = Tracer { rng: random.new(seed) }
  tracer.add_inputs()
  for _ in 0..30 { tracer.add_step() }
  colors = tracer.colors()
  values = colors.map(color => color.value)
  position = tracer.g.attribute("p", :vec4)

  fewest = fewest_slots(max_slots => tracer.g.split(position, values, max_slots, 100, values.size))
  for max_slots in [fewest, 1000] {
    programs = tracer.g.split(position, values, max_slots, 100, values.size)
    var supplied = copy tracer.settings
    for slot in 0..programs.slot_count { supplied["slot{slot}"] = vector([F64.nan(); 4]) }
    pixel = run(programs.pixel, [supplied])[0]
    for target, color in colors {
      for at, number in color.exact.items {
        if not number.is_nan() { expect pixel["color{target}"].items[at] == number }
      }
    }
  }
}

// Random graphs seldom have a matrix whose entries are of both kinds.
test "an entry of a matrix is carried exactly when it isn't a copy, wherever it has been moved" {
  var tracer = Tracer { rng: random.new(0) }
  size = each(2..=4)
  steady_at = each(0..size * size)
  steady = tracer.setting(:float)
  x = rounded(tracer.g.attribute("x", :float))
  entries = List.filled_by(size * size, at => if at == steady_at { copy steady } else { copy x })
  m = tracer.apply(:matrix, entries.chunks(size).map(column => tracer.apply(:join, column)))

  var matrices: List<Traced> = [m, tracer.apply(:transpose, [m])]
  for corner in 2..=size {
    matrices.push(Traced {
      value: tracer.g.upper_left(m.value, corner),
      exact: m.exact.upper_left(corner),
    })
  }

  var g = tracer.g
  for Traced { value, exact } in matrices {
    for at, number in exact.items {
      row = at % exact.rows()
      entry = g.swizzle(g.column(value, at / exact.rows()), "xyzw"[row..=row])
      color = g.swizzle(g.sin(entry), "xxxx")
      expect g.split(color, [color]).carried == [if number.is_nan() { entry } else { x.value }]
    }
  }
}
