// Splits one large graph many times, to show that a split doesn't pay for the steps it doesn't use.
import shaderstages { Graph, Input, Programs, Value }

const variant_count = 32_768
const unused_count = 30_000
const split_count = 5000

fn main() {
  variants()
  unused_steps()
}

// This leaves room for a busy machine. Work on the unused steps would take far longer still.
fn allowance(plain: Duration) -> Duration { plain * 10 + 1s }

// A material with a layer for each bit of `features`.
fn variant(edit g: Graph, features: Int) -> Programs {
  uv = g.attribute("uv", :vec2, location: 1)
  var color = g.setting("base", :vec4)
  for i in 0..16 {
    if ((features >> i) & 1) == 0 { continue }
    layer = g.multiply(color, g.sample(g.texture("layer{i}"), uv))
    color = g.min(g.mix(color, layer, g.setting("weight{i}", :float)), g.number(1.0))
  }

  g.split(g.attribute("p", :vec4, location: 0), [color])
}

// The order of declaration isn't the same in a graph that's shared.
data Needs { inputs: Set<Input>, slot_count: Size }

fn needs_of(programs: Programs) -> Needs {
  Needs { inputs: Set.of(programs.inputs), slot_count: programs.slot_count }
}

fn variants() {
  var start = Clock.monotonic()
  expected = List.filled_by(variant_count, features => {
    var own = Graph.new()
    needs_of(variant(edit own, features))
  })

  apart = Clock.monotonic() - start
  start = Clock.monotonic()
  var g = Graph.new()
  for features, needs in expected {
    if needs_of(variant(edit g, features)) != needs { panic("variant {features} differs") }
    if Clock.monotonic() - start > allowance(apart) {
      panic("only {features} variants were split in time, and a graph for each took {apart}")
    }
  }

  Console.print("variants took {Clock.monotonic() - start} from one graph, and {apart} apart")
}

// Adds steps of every kind that use `used`, but that no output will.
fn add_unused(edit g: Graph, used: Value, prefix: Str, count: Size) {
  for index in 0..count {
    name = "{prefix}{index}"
    sum = g.add(g.attribute("own_{name}", :vec4), g.setting("shared_{name}", :vec4))
    texel = g.sample(g.texture("image_{name}"), g.swizzle(sum, "xy"))
    choice = g.choose(g.switch("on_{name}"), used, g.per_vertex(texel))
    _ = g.dx(g.multiply(choice, g.number(F32(index))))
  }
}

data Shader { graph: Graph, position: Value, colors: List<Value>, cut_out: Value }

// Has `count` of each unused step before its own, among them and after them. The locations that are
// given leave 0 free, and then none for a long way, and then only gaps too small for a matrix.
fn padded_shader(count: Size) -> Shader {
  var g = Graph.new()
  add_unused(edit g, g.pixel_position(), "before", count)
  p = g.attribute("p", :vec4)
  add_unused(edit g, p, "among", count)
  a = g.attribute("a", :vec4)
  position = g.multiply(g.attribute("model", :mat4), p)
  colors = [g.sample(g.texture("image"), g.swizzle(a, "xy")), a, g.negate(a)]
  cut_out = g.less(g.swizzle(a, "w"), g.setting("threshold", :float))
  add_unused(edit g, colors[2], "after", count)
  for index in 0..count {
    _ = g.attribute("packed{index}", :float, location: 1 + index)
    _ = g.attribute("spaced{index}", :float, location: 1 + count + 4 * index)
  }

  Shader { graph: g, position, colors, cut_out }
}

// Splits it with room to spare, with just enough and with too little.
fn split_every_way(shader: Shader) {
  Shader { graph, position, colors, cut_out } = shader
  for (max_slots, needed) in [(15, 2), (1, 1), (0, 1)] {
    programs = graph.split(
      position,
      colors,
      Size(max_slots),
      Size.largest(),
      cut_out: cut_out,
    ) catch e {
      if e != :too_many_slots(needed, 0) { fail e }
      continue
    }

    if programs.slot_count != needed { panic("{needed} slots should be used") }
  }
}

fn unused_steps() {
  plain = padded_shader(0)
  padded = padded_shader(unused_count)
  var start = Clock.monotonic()
  for _ in 0..split_count { split_every_way(plain) }

  without = Clock.monotonic() - start
  start = Clock.monotonic()
  for round in 0..split_count {
    split_every_way(padded)
    if Clock.monotonic() - start > allowance(without) {
      panic("only {round} rounds were split in time, and all took {without} with no unused steps")
    }
  }

  Console.print("splits took {Clock.monotonic() - start} with unused steps, and {without} without")
}
