// Random graphs, each with one triangle and the colors that one of its pixels should get.
//
// This is the plain model. It has no stages: it interpolates the attributes, and whatever the
// caller asked for by per_vertex, and works out all the rest at the pixel.
import random
import shaderstages { Graph, Operation, Programs, Type, Value }
import ./numbers { Numbers, Texture, evaluate, truth, vector, weighted_sum }
import ./pipeline { Inputs }
import ./slots { fewest_slots }

// The triangle covers a window of one pixel and shows its front. Its corners are at different
// depths.
const triangle: [[F64; 4]; 3] = [
  [-1.0, -1.0, 0.0, 1.0],
  [6.0, -2.0, 0.0, 2.0],
  [-4.0, 12.0, 0.0, 4.0],
]

// How much each corner counts, on the screen and with perspective allowed for. The rows are for
// that pixel, the one to its right and the one above it, which a card also runs for dx and dy.
const screen_weights: [[F64; 3]; 3] = [[0.5, 0.25, 0.25], [0.0, 0.75, 0.25], [0.0, 0.25, 0.75]]

pub const weights: [[F64; 3]; 3] = [
  [8.0 / 11.0, 2.0 / 11.0, 1.0 / 11.0],
  [0.0, 6.0 / 7.0, 1.0 / 7.0],
  [0.0, 2.0 / 5.0, 3.0 / 5.0],
]

// A value, and what it works out to. One that only a pixel has is left without corners. One that
// comes from dx or dy has just the first pixel, since GLSL leaves a second derivative undefined.
pub data Known { value: Value, corners: List<Numbers>, pixels: List<Numbers> }

pub data Scene {
  graph: Graph,
  inputs: Inputs,
  position: Known,
  colors: List<Known>,
  pixel_positions: List<Numbers>,
  cut_out: Known? = none,
}

pub fn Scene.split(self, max_slots: Size) -> Programs {
  @graph.split(
    @position.value,
    @colors.map(color => color.value),
    max_slots,
    cut_out: @cut_out?.value,
  )
}

pub fn Scene.is_dropped(self) -> Bool { @cut_out is some(known) and known.pixels[0].is_true() }

pub fn Scene.fewest_slots(self) -> Size { fewest_slots(max_slots => @split(max_slots)) }

type Builder {
  rng: random.Rng,
  graph: Graph = Graph.new(),
  inputs: Inputs = Map(),
  known: List<Known> = [],
}

pub fn random_scene(seed: Int, steps: Size) -> Scene {
  var builder = Builder { rng: random.new(seed) }
  builder.add_scene(steps)
}

// The same scene, with a cut-out that may need values that its colors don't.
pub fn cut_out_scene(seed: Int, steps: Size) -> Scene {
  var builder = Builder { rng: random.new(seed) }
  scene = builder.add_scene(steps)
  for _ in 0..3 {
    builder.look_for_step(:apply, builder.pick([Operation.less, :greater, :and, :or]))
  }

  cut_out = copy builder.known.last_where(known => known.value.type is :condition)
  Scene { ..scene, graph: builder.graph, cut_out }
}

fn Builder.add_scene(edit self, steps: Size) -> Scene {
  @add_inputs()
  for _ in 0..steps { @add_step() }
  @finish(@known.filter(known => not known.value.type.name.starts_with("texture")))
}

// A scene whose colors come from one use of the operation, on random inputs of these types.
pub fn scene_of(operation: Operation, types: [Type], seed: Int) -> Scene {
  for attempt in 0..5000 {
    var builder = Builder { rng: random.stream(seed, attempt) }
    for at, type in types {
      is_attribute = type.components() > 0 and builder.rng.chance(0.5)
      builder.add_input("operand{at}", type, is_attribute)
    }

    // Only a second level shows which one was asked for.
    if operation is :sample_level and builder.known[0].pixels[0].as_texture().levels == 1 {
      continue
    }

    value = builder.graph.apply(operation, builder.known.map(known => known.value))
    if stable(value, operation, builder.known) is some(result) { return builder.finish([result]) }
  }

  panic("no operands give {operation} a stable result")
}

fn Builder.add_inputs(edit self) {
  for type in Type.all {
    @add_input("shared_{type}", type, is_attribute: false)
    if type.components() > 0 and @rng.chance(0.7) {
      @add_input("own_{type}", type, is_attribute: true)
    }
  }

  constant = random_numbers(edit @rng, :float)
  @known.push(steady(@graph.number(F32(constant.items[0])), constant))
  is_true = @rng.chance(0.5)
  @known.push(steady(@graph.truth(is_true), truth(is_true)))
  @known.push(Known { value: @graph.front_facing(), corners: [], pixels: [truth(true); 3] })
  window = @graph.swizzle(@graph.pixel_position(), "xy")
  centers: List<Numbers> = [vector([0.5, 0.5]), vector([1.5, 0.5]), vector([0.5, 1.5])]
  @known.push(Known { value: window, corners: [], pixels: centers })
}

fn Builder.add_input(edit self, name: Str, type: Type, is_attribute: Bool) {
  input = if is_attribute {
    interpolated(
      @graph.attribute(name, type),
      List.filled_by(3, _ => random_numbers(edit @rng, type)),
    )
  } else {
    steady(@graph.setting(name, type), random_numbers(edit @rng, type))
  }

  @inputs[name] = input.corners
  @known.push(input)
}

// These are all exact in an F32.
pub fn random_numbers(edit rng: random.Rng, type: Type) -> Numbers {
  items = List.filled_by(max(type.components(), 1), _ => F64(rng.between(-96, 96)) / 64.0)
  levels = Size(rng.between(1, 2))
  match type {
    :texture_2d | :texture_3d | :texture_cube => Texture { type, alpha: items[0], levels }.numbers()
    :condition => truth(rng.chance(0.5))
    else => Numbers { items, columns: type.columns }
  }
}

type StepKind = swizzle | column | upper_left | per_vertex | per_pixel | apply

// Each is here as often as it's to be drawn.
const step_kinds: List<StepKind> = [
  StepKind.swizzle,
  :swizzle,
  :column,
  :upper_left,
  :per_vertex,
  :per_pixel,
] + List.filled(8, StepKind.apply)

// These are drawn more often, or few steps would get the chance to move.
const often: [Operation; 9] = [
  :add,
  :subtract,
  :multiply,
  :multiply,
  :divide,
  :mix,
  :dot,
  :join,
  :choose,
]

fn Builder.add_step(edit self) {
  kind = step_kinds[@rng.below(step_kinds.size)]
  @look_for_step(kind, @pick(if @rng.chance(0.4) { often[..] } else { Operation.all[..] }))
}

// Looks for operands that the graph accepts and that give a stable result.
fn Builder.look_for_step(edit self, kind: StepKind, operation: Operation) {
  for _ in 0..200 {
    step = @attempt(kind, operation) catch _ { continue }
    if step is some(known) { return @known.push(known) }
  }
}

// Only the kind `apply` uses the operation.
fn Builder.attempt(edit self, kind: StepKind, operation: Operation) -> Known? {
  count = if kind is :apply { 1 + @rng.below(4) } else { 1 }
  operands = List.filled_by(count, _ => @pick_operand())
  first = copy @known[operands[0]]
  match kind {
    :swizzle => {
      set = @pick([["x", "y", "z", "w"], ["r", "g", "b", "a"]])
      letters = List.filled_by(1 + @rng.below(4), _ => @pick(set)).join("")
      derived(@graph.swizzle(first.value, letters), [first], xs => xs[0].swizzle(letters))
    }
    :column => {
      index = @rng.below(4)
      derived(@graph.column(first.value, index), [first], xs => xs[0].column(index))
    }
    :upper_left => {
      size = 2 + @rng.below(3)
      derived(@graph.upper_left(first.value, size), [first], xs => xs[0].upper_left(size))
    }
    :per_vertex => interpolated(@graph.per_vertex(first.value), first.corners)
    :per_pixel => Known { value: @graph.per_pixel(first.value), corners: [], pixels: first.pixels }
    :apply => {
      value = @graph.apply(operation, operands.map(at => @known[at].value))
      stable(value, operation, operands.map(at => @known[at]))
    }
  }
}

// Recent values are favored, so that expressions get deep.
fn Builder.pick_operand(edit self) -> Int {
  @known.size - 1 - @rng.below(if @rng.chance(0.4) { 4 } else { @known.size })
}

// The depth comes from a random candidate, and each color from one or two of the latest.
fn Builder.finish(edit self, candidates: [Known]) -> Scene {
  corner = interpolated(@graph.attribute("corner", :vec4), triangle.map(items => vector(items)))
  @inputs["corner"] = corner.corners

  at_vertex = candidates.filter(known => not known.corners.is_empty())
  source = if at_vertex.is_empty() { corner } else { @as_vec4(@pick(at_vertex)) }
  mask = steady(@graph.vector([0.0, 0.0, 0.5, 0.0]), vector([0.0, 0.0, 0.5, 0.0]))
  position = @apply(:add, [corner, @apply(:multiply, [@apply(:sin, [source]), mask])])

  var colors = List<Known>()
  for _ in 0..3 {
    terms = List.filled_by(2, _ => @as_vec4(@pick(candidates.last_items(16))))
    colors.push(if @rng.chance(0.5) { terms[0] } else { @apply(:add, terms) })
  }

  // A pixel learns its depth and 1 / w, which shows whether the position was right.
  on_screen = position.corners.map(at => {
    [x, y, z, w] = at.items else panic("a position is a vec4")
    vector([0.5 + 0.5 * x / w, 0.5 + 0.5 * y / w, 0.5 + 0.5 * z / w, 1.0 / w])
  })

  pixel_positions = screen_weights.map(shares => weighted_sum(on_screen, shares))
  colors.push(Known { value: @graph.pixel_position(), corners: [], pixels: pixel_positions })
  Scene { graph: @graph, inputs: @inputs, position, colors, pixel_positions }
}

// Every component has some effect on the result.
fn Builder.as_vec4(edit self, known: Known) -> Known {
  if known.value.type is :condition {
    sides = [F32(1.0), -1.0].map(x => steady(@graph.vector([x; 4]), vector([F64(x); 4])))
    return @apply(:choose, [known] + sides)
  }

  size = known.pixels[0].rows()
  column = if known.pixels[0].columns == 1 {
    known
  } else {
    scales: [F32; 4] = [1.0, -0.5, 0.25, 0.75]
    scale = steady(@graph.vector(scales[..size]), vector(scales[..size].map(x => F64(x))))
    @apply(:multiply, [known, scale])
  }

  letters = "xyzw"[..size].pad_end(4, 'x')
  derived(@graph.swizzle(column.value, letters), [column], xs => xs[0].swizzle(letters))
}

fn Builder.apply(edit self, operation: Operation, operands: [Known]) -> Known {
  value = @graph.apply(operation, operands.map(operand => operand.value))
  derived(value, operands, xs => evaluate(operation, xs))
}

fn Builder.pick<T: Copy>(edit self, items: [T]) -> T { @rng.choice(items) else panic("no items") }

fn steady(value: Value, numbers: Numbers) -> Known {
  Known { value, corners: List.filled(3, numbers), pixels: List.filled(3, numbers) }
}

fn interpolated(value: Value, corners: [Numbers]) -> Known {
  Known { value, corners, pixels: weights.map(shares => weighted_sum(corners, shares)) }
}

fn derived(value: Value, operands: [Known], calculate: fn([Numbers]) -> Numbers) -> Known {
  Known {
    value,
    corners: at_each_point(operands.map(operand => operand.corners)).map(xs => calculate(xs)),
    pixels: at_each_point(operands.map(operand => operand.pixels)).map(xs => calculate(xs)),
  }
}

// Turns a list for each operand into a list for each point that all of them have.
fn at_each_point(operands: [List<Numbers>]) -> List<List<Numbers>> {
  count = operands.map(points => points.size).min() else panic("there's an operand")
  List.filled_by(count, at => operands.map(points => points[at]))
}

// Leaves out a step that's undefined, huge or close to a jump, since rounding would decide it.
fn stable(value: Value, operation: Operation, operands: [Known]) -> Known? {
  if operation is :dx | :dy {
    [here, right, above] = operands[0].pixels else return none
    slope = evaluate(:subtract, [if operation is :dx { right } else { above }, here])
    return Known { value, corners: [], pixels: [slope] }
  }

  points = at_each_point(operands.map(operand => operand.pixels))
    + at_each_point(operands.map(operand => operand.corners))
  for xs in points {
    if operation is :equal | :unequal and xs[0].gap_to(xs[1]) < 0.01 { return none }
    exact = evaluate(operation, xs)
    if not exact.items.all(x => x.abs() < 20.0) { return none }
    for operand in 0..xs.size {
      for at in 0..operands[operand].value.type.components() {
        for nudge in [-0.01, 0.01] {
          var nudged = copy xs
          nudged[operand].items[at] += nudge
          if evaluate(operation, nudged).gap_to(exact) > 0.1 { return none }
        }
      }
    }
  }

  derived(value, operands, xs => evaluate(operation, xs))
}
