// Checks which values are carried, against a model that tries every choice, and then by examples.
//
// The model keeps its own record of the graph, and uses nothing of the package's placement. It does
// take each value's rate from the package.
import random
import shaderstages { Graph, Operation, Type, Value }
import /test/support/numbers { Numbers, evaluate }

table width_of(type: Type) -> Int {
  :float         => 1
  :vec2          => 2
  :vec3          => 3
  :vec4 or :mat2 => 4
  :mat3          => 9
  :mat4          => 16
  else           => 0
}

const number_types: [Type; 7] = [:float, :vec2, :vec3, :vec4, :mat2, :mat3, :mat4]

// Only a vertex has a source, which is an attribute or what the caller asked for by per_vertex.
type Role = source | rearranging | calculating

// `copies` is 0 in each component that can't be a copy of a number that doesn't vary.
data Step { value: Value, role: Role, operands: List<Value>, copies: Numbers }

fn Step.can_be_carried(self) -> Bool {
  @value.rate == :vertex and @copies.items.all(mark => mark == 0.0)
}

fn marked(type: Type, mark: F64) -> Numbers {
  Numbers { items: List.filled(width_of(type), mark), columns: type.columns }
}

// A graph, with a list of how each of its values was made.
data Sketch { graph: Graph = Graph.new(), steps: List<Step> = [], colors: List<Value> = [] }

fn Sketch.record(
  edit self,
  value: Value,
  role: Role,
  operands: [Value],
  copies: Numbers? = none,
) -> Value {
  if not @steps.any(step => step.value == value) {
    @steps.push(Step { value, role, operands, copies: copies else marked(value.type, 0.0) })
  }

  value
}

fn Sketch.copies_in(self, value: Value) -> Numbers {
  if value.rate is :constant | :draw { return marked(value.type, 1.0) }
  @steps.first_where(step => step.value == value)?.copies else marked(value.type, 0.0)
}

fn Sketch.attribute(edit self, name: Str, type: Type) -> Value {
  @record(@graph.attribute(name, type), :source, [])
}

fn Sketch.apply(edit self, operation: Operation, operands: [Value]) -> Value {
  value = @graph.apply(operation, operands)
  marks = operands.map(operand => @copies_in(operand))
  match operation {
    :join | :matrix | :transpose =>
      @record(value, :rearranging, operands, evaluate(operation, marks))
    :choose => @record(value, :calculating, operands, evaluate(:add, marks[1..]))
    else => @record(value, :calculating, operands)
  }
}

// Adds a color for which the pixel program needs all of the value.
fn Sketch.show(edit self, value: Value) {
  measure = @apply(if value.type.columns > 1 { :determinant } else { :length }, [value])
  @colors.push(@apply(:join, List.filled(4, measure)))
}

fn Sketch.carried(self, max_slots: Size) -> List<Value> {
  var g = copy @graph
  g.split(g.setting("position", :vec4), @colors, max_slots, max_colors: @colors.size).carried
}

// What's carried, and how many steps that leaves to the pixel program.
data Choice { carried: List<Value>, pixel_steps: Int }

fn Choice.width(self) -> Int { @carried.sum(value => width_of(value.type)) }

// The values that the pixel program has, whatever is carried.
fn Sketch.unavoidable(self) -> List<Value> {
  var values = copy @colors
  for step in reverse @steps {
    if values.has(step.value) and not step.can_be_carried() { values.extend(step.operands) }
  }

  values
}

// Of equally narrow choices, the best leaves the pixel program the least to do. That can always do
// what it has to, or what no vertex could do for it, and otherwise only steps with these roles.
fn Sketch.best_choice(self, roles: [Role]) -> Choice {
  unavoidable = @unavoidable()
  may_stay = @steps.map(step => {
    step.value.rate != :vertex
      or roles.has(step.role)
      or (unavoidable.has(step.value) and not step.can_be_carried())
  })

  best_among(@steps, @colors, may_stay) else panic("there's a choice")
}

// Goes back through the steps, and tries both carrying and working out each one that's needed.
fn best_among(steps: [Step], needed: [Value], may_stay: [Bool]) -> Choice? {
  at = steps.find_last_where(step => needed.has(step.value))
    else return Choice { carried: [], pixel_steps: 0 }
  step = steps[at]

  var choices = List<Choice>()
  if step.can_be_carried() and best_among(steps[..at], needed, may_stay) is some(rest) {
    choices.push(Choice { ..rest, carried: rest.carried + [step.value] })
  }

  if may_stay[at] and best_among(steps[..at], needed + step.operands, may_stay) is some(rest) {
    choices.push(Choice { ..rest, pixel_steps: rest.pixel_steps + 1 })
  }

  choices.min_by(choice => (choice.width(), choice.pixel_steps))
}

fn expect_carried(sketch: Sketch, max_slots: Int, expected: [Value]) {
  carried = sketch.carried(Size(max_slots))
  expect carried.size == expected.size and expected.all(value => carried.has(value))
}

// A color that uses front_facing and nothing that could be carried.
fn facing_color(edit g: Graph) -> Value {
  g.choose(g.front_facing(), g.vector([1.0; 4]), g.vector([0.0; 4]))
}

// Tries the limits on both sides of each point where the answer should change.
fn expect_the_best_choices(sketch: Sketch) {
  var g = copy sketch.graph
  built_ins = [g.pixel_position(), facing_color(edit g)]
  extra = built_ins.count(color => sketch.colors.has(color))

  eager = sketch.best_choice([:rearranging])
  roomy = eager.width().ceil_div(4) + extra
  expect_carried(sketch, roomy, eager.carried)
  expect_carried(sketch, roomy + 100, eager.carried)

  narrowest = sketch.best_choice([:rearranging, :calculating])
  fewest = narrowest.width().ceil_div(4) + extra
  if fewest < roomy {
    expect_carried(sketch, roomy - 1, narrowest.carried)
    expect_carried(sketch, fewest, narrowest.carried)
  }

  if fewest > 0 {
    _ = sketch.carried(Size(fewest - 1)) catch e {
      expect e == :too_many_slots(fewest, fewest - 1)
      return
    }

    panic("the split should have been refused")
  }
}

// Picks a step, and looks for operands that the graph accepts. Most steps can be linear.
fn Sketch.add_random_step(edit self, edit rng: random.Rng, settings: [Value]) {
  names = "swizzle swizzle column upper_left join matrix transpose per_vertex "
    + "add subtract multiply divide negate mix dot cross reflect sin choose"
  name = rng.choice(names.words().list()) else panic("there are names")

  for _ in 0..100 {
    operands = List.filled_by(1 + rng.below(4), _ => {
      values = if rng.chance(0.3) { copy settings } else { @steps.map(step => step.value) }
      values[rng.below(values.size)]
    })

    @attempt(edit rng, name, operands) catch _ { continue }
    return
  }
}

fn Sketch.attempt(edit self, edit rng: random.Rng, name: Str, operands: [Value]) {
  first = operands[0]
  part = rng.below(4)
  letters = "wzyxxy"[part..=part + rng.below(3)]
  marks = @copies_in(first)
  _ = match name {
    "swizzle" =>
      @record(@graph.swizzle(first, letters), :rearranging, [first], marks.swizzle(letters))
    "column" => @record(@graph.column(first, part), :rearranging, [first], marks.column(part))
    "upper_left" => {
      size = Size(part + 1)
      @record(@graph.upper_left(first, size), :rearranging, [first], marks.upper_left(size))
    }
    "per_vertex" => @record(@graph.per_vertex(first), :source, [first])
    "choose" => @apply(:choose, [@graph.switch("on")] + operands)
    else => @apply(Operation.from_name(name) else panic("no operation {name}"), operands)
  }
}

fn random_sketch(edit rng: random.Rng) -> Sketch {
  var sketch = Sketch {}
  settings = number_types.map(type => sketch.graph.setting("shared_{type}", type))
  for index in 0..1 + rng.below(3) {
    _ = sketch.attribute("own{index}", number_types[rng.below(number_types.size)])
  }

  for _ in 0..rng.below(14) { sketch.add_random_step(edit rng, settings) }
  for step in copy sketch.steps {
    if rng.chance(0.4) { sketch.show(step.value) }
  }

  sketch
}

test "the best choice of values is carried, and a refusal means that none would fit" (seed: Int) {
  var rng = random.new(seed)
  for _ in 0..10 {
    var sketch = random_sketch(edit rng)
    expect_the_best_choices(sketch)
    sketch.colors.push(sketch.graph.pixel_position())
    expect_the_best_choices(sketch)
    color = facing_color(edit sketch.graph)
    sketch.colors.push(color)
    expect_the_best_choices(sketch)
  }
}

// Random graphs seldom come within one component of a tie.
test "a value is carried whole exactly when that's narrower than what's made from it" {
  var sketch = Sketch {}
  type = each(number_types)
  is_narrower = each(false, true)
  whole = sketch.attribute("whole", type)
  axis_type = number_types[type.rows - 1]
  parts = List.filled_by(width_of(type) + (if is_narrower { 1 } else { 0 }), index => {
    axis = sketch.graph.setting("axis{index}", axis_type)
    sketch.apply(:dot, [sketch.apply(:multiply, [whole, axis]), axis])
  })

  for part in parts { sketch.show(part) }

  // The multiples of this don't fit, so the narrowest choice is made.
  gray = sketch.attribute("gray", :float)
  for index in 0..5 {
    sketch.show(sketch.apply(:multiply, [gray, sketch.graph.setting("ink{index}", :float)]))
  }

  expected = if is_narrower { [whole, gray] } else { parts + [gray] }
  expect_carried(sketch, (width_of(type) + 1).ceil_div(4), expected)
}

test "three columns of a mat4 fit in three slots" {
  var g = Graph.new()
  frame = g.attribute("frame", :mat4)
  columns = List.filled_by(3, index => g.column(frame, index))
  colors = columns.map(column => g.sin(column))
  expect g.split(colors[0], colors, max_slots: 3).carried == columns
}

test "a matrix is taken apart or put together at the pixel if that saves room, even with plenty" {
  var g = Graph.new()
  frame = g.attribute("frame", :mat3)
  axis = g.attribute("axis", :vec3)
  (source, derived) = match each("column", "upper_left", "transpose", "matrix") {
    "column" => (frame, g.column(frame, 1))
    "upper_left" => (frame, g.upper_left(frame, 2))
    "transpose" => (frame, g.transpose(frame))
    else => (axis, g.matrix([axis, axis, axis]))
  }

  var sketch = Sketch { graph: g }
  sketch.show(source)
  sketch.show(derived)
  expect sketch.carried(100) == [source]
}

test "parts of a value that overlap are each carried whole" {
  var g = Graph.new()
  p = g.attribute("p", :vec4)
  a = g.attribute("a", :vec4)
  x = g.attribute("x", :float)
  parts = [g.swizzle(a, "xy"), g.swizzle(a, "yz")]
  color = g.join(parts.map(part => g.sin(part)))
  expect g.split(p, [color], max_slots: 1).carried == parts

  gray = g.swizzle(x, "xxxx")
  expect g.split(p, [color, gray], max_slots: 1) fails :too_many_slots(2, 1)
}

test "an attribute and the same one per vertex are both carried" {
  var g = Graph.new()
  p = g.attribute("p", :vec4)
  a = g.attribute("a", :vec4)
  _ = g.attribute("x", :float)
  colors = [a, g.per_vertex(a)]
  programs = g.split(p, colors)
  expect programs.carried == colors and programs.slot_count == 2
  expect g.split(p, colors, max_slots: 1) fails :too_many_slots(2, 1)
}

test "a product with 0 isn't folded, so it's carried" {
  var g = Graph.new()
  p = g.attribute("p", :vec4)
  a = g.attribute("a", :vec4)
  _ = g.attribute("x", :float)
  product = g.multiply(a, g.number(0.0))
  programs = g.split(p, [product])
  expect product.rate == :vertex and programs.carried == [product]
  expect programs.inputs.map(input => input.name) == ["p", "a"]
}

test "a constant or a repeated component isn't carried" {
  var g = Graph.new()
  position = g.attribute("position", :vec4)
  tint = g.attribute("tint", :vec3)
  gray = g.attribute("gray", :float)
  colors = [g.apply(:join, [tint, g.number(1.0)]), g.swizzle(gray, "xxxx")]
  expect g.split(position, colors).carried == [tint, gray]
}

test "only the part of an attribute that's used is carried" {
  var g = Graph.new()
  position = g.attribute("position", :vec4)
  height = g.swizzle(position, "y")
  color = g.swizzle(g.apply(:sin, [height]), "xxxx")
  expect g.split(position, [color]).carried == [height]
}

test "a value that's used as both rgb and xyz is carried once" {
  var g = Graph.new()
  position = g.attribute("position", :vec4)
  alpha = g.attribute("alpha", :float)
  colors = ["rgb", "xyz"].map(letters => g.join([g.sin(g.swizzle(position, letters)), alpha]))
  expect g.split(position, colors, max_slots: 1).carried == [alpha, g.swizzle(position, "xyz")]
}

test "a guarded division moves to the vertex program, however small the guard is" {
  var g = Graph.new()
  p = g.attribute("p", :vec4)
  width = g.max(g.setting("width", :float), g.number(each(F32(1e-6), 1e-19, 1.17549435e-38)))
  quotient = g.divide(g.attribute("d", :float), width)
  edge = g.clamp(quotient, g.number(0.0), g.number(1.0))
  color = g.swizzle(edge, "xxxx")
  expect g.split(p, [color]).carried == [quotient]
}

test "a blur's offsets move to the vertex program only if they fit" {
  var g = Graph.new()
  position = g.attribute("position", :vec4)
  uv = g.apply(:multiply, [g.attribute("uv", :vec2), g.setting("tiling", :vec2)])
  taps = List.filled_by(8, tap => g.apply(:add, [uv, g.vector([F32(tap), 0.0])]))
  var color = g.number(0.0)
  for tap in taps {
    color = g.apply(:add, [color, g.apply(:sample, [g.texture("image"), tap])])
  }

  expect g.split(position, [color], max_slots: 4).carried == taps

  // The tiling costs no room, so it still moves.
  expect g.split(position, [color], max_slots: 3).carried == [uv]
  expect g.split(position, [color], max_slots: 0) fails :too_many_slots(1, 0)
}

test "the narrowest place may be between the attributes and the pixel's work" {
  var g = Graph.new()
  a = g.attribute("a", :vec4)
  b = g.attribute("b", :vec4)
  waist = g.apply(:dot, [g.apply(:add, [a, b]), g.setting("plane", :vec4)])
  colors = List.filled_by(2, index => g.apply(:multiply, [waist, g.setting("ink{index}", :vec4)]))
  expect g.split(a, colors, max_slots: 1).carried == [waist]
}

test "what the caller asked for is never undone to save room" {
  var g = Graph.new()
  position = g.attribute("position", :vec4)
  x = g.swizzle(position, "xxxx")
  colors = [g.per_vertex(g.apply(:sin, [x])), g.per_vertex(g.apply(:cos, [x]))]
  expect g.split(position, colors, max_slots: 1) fails :too_many_slots(2, 1)
}

test "what the caller asked for is carried even if it's the same at every corner" {
  var g = Graph.new()
  color = g.per_vertex(g.sin(g.setting("time", :vec4)))
  expect g.split(g.attribute("position", :vec4), [color]).carried == [color]
}
