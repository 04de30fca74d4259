// Checks that a graph is refused if a device has no room for its programs, and not otherwise.
import random
import shaderstages { Graph, Problem, Programs, Type, Value }
import /test/support/interpreter { declarations }
import /test/support/slots { fewest_slots }

// Declares four mat4 attributes, and transforms the attribute p by the first `count` of them.
fn instanced(edit g: Graph, count: Size) -> Value {
  var position = g.attribute("p", :vec4)
  matrices = List.filled_by(4, index => g.attribute("m{index}", :mat4))
  for matrix in matrices[..count] { position = g.multiply(matrix, position) }
  position
}

// The sum of `count` textures, which are all sampled at one place.
fn texel_sum(edit g: Graph, count: Size, at: Value) -> Value {
  var total = g.sample(g.texture("image0"), at)
  for index in 1..count {
    total = g.add(total, g.sample(g.texture("image{index}"), at))
  }

  total
}

test "too many slots are reported" {
  var g = Graph.new()
  colors = List.filled_by(16, index => g.attribute("color{index}", :vec4))
  expect g.split(colors[0], colors[..15], max_colors: 15).slot_count == 15
  expect g.split(colors[0], colors) fails :too_many_slots(16, 15)
  expect g.split(colors[0], colors, max_slots: 16, max_colors: 16).slot_count == 16
  expect g.split(colors[0], [], max_slots: 0).slot_count == 0
}

test "a position and four mat4 attributes are refused" {
  var g = Graph.new()
  position = instanced(edit g, 4)
  expect g.split(position, []) fails :too_many_locations(17, 16)
}

test "a position and four mat4 attributes are accepted with a limit of 17" {
  var g = Graph.new()
  position = instanced(edit g, 4)
  programs = g.split(position, [], max_locations: 17)
  expect programs.vertex == """
    #version 300 es
    precision highp float;

    layout(location = 0) in vec4 a_p;
    layout(location = 1) in mat4 a_m0;
    layout(location = 5) in mat4 a_m1;
    layout(location = 9) in mat4 a_m2;
    layout(location = 13) in mat4 a_m3;

    void main() \{
      vec4 t5 = a_m0 * a_p;
      vec4 t6 = a_m1 * t5;
      vec4 t7 = a_m2 * t6;
      vec4 t8 = a_m3 * t7;
      gl_Position = t8;
    }

    """
  expect programs.pixel == "#version 300 es\nprecision highp float;\n\n\nvoid main() \{\n}\n"
}

test "16 locations are accepted, and an unused attribute takes none" {
  var g = Graph.new()
  t = instanced(edit g, 3)
  position = g.join([g.multiply(g.attribute("n", :mat3), g.swizzle(t, "xyz")), g.number(1.0)])
  expect usage_of(g.split(position, [])).locations == 16
}

test "nine colors are refused" {
  var g = Graph.new()
  p = g.attribute("p", :vec4)
  ink = g.setting("ink", :vec4)
  expect g.split(p, List.filled(9, ink)) fails :too_many_colors(9, 4)
}

test "each entry counts as a color, even if they're all one value" {
  var g = Graph.new()
  p = g.attribute("p", :vec4)
  inks = List.filled(9, g.setting("ink", :vec4))
  expect usage_of(g.split(p, inks[..4])).colors == 4
  expect g.split(p, inks[..5]) fails :too_many_colors(5, 4)
  expect usage_of(g.split(p, inks[..8], max_colors: 8)).colors == 8
  expect g.split(p, inks, max_colors: 8) fails :too_many_colors(9, 8)
}

test "33 textures in the pixel program are refused" {
  var g = Graph.new()
  p = g.attribute("p", :vec4)
  color = texel_sum(edit g, 33, g.attribute("uv", :vec2))
  expect g.split(p, [color]) fails :too_many_textures(:pixel, 33, 16)
}

test "each program may have 16 textures, however often it samples them" {
  var g = Graph.new()
  p = g.attribute("p", :vec4)
  uv = g.attribute("uv", :vec2)
  seventeen = texel_sum(edit g, 17, uv)
  expect g.split(p, [seventeen]) fails :too_many_textures(:pixel, 17, 16)

  color = g.add(texel_sum(edit g, 16, uv), g.sample(g.texture("image0"), g.swizzle(uv, "yx")))
  position = g.add(p, g.sample(g.texture("image16"), uv))
  used = usage_of(g.split(position, [color]))
  expect (used.vertex_textures, used.pixel_textures) == (1, 16)
}

test "a texture that both programs declare counts in both, and the vertex program's come first" {
  var g = Graph.new()
  uv = g.attribute("uv", :vec2)
  sixteen = texel_sum(edit g, 16, uv)
  seventeen = texel_sum(edit g, 17, uv)
  eighteen = texel_sum(edit g, 18, uv)
  expect g.split(sixteen, [sixteen]) succeeds
  expect g.split(sixteen, [seventeen]) fails :too_many_textures(:pixel, 17, 16)
  expect g.split(seventeen, [eighteen]) fails :too_many_textures(:vertex, 17, 16)
}

test "linear work takes its textures over the limit if the narrowest choice moves it too" {
  var g = Graph.new()
  p = g.attribute("p", :vec4)
  position = g.add(p, texel_sum(edit g, 16, g.swizzle(p, "xy")))
  tint = g.sample(g.texture("palette"), g.setting("choice", :vec2))
  moved = g.multiply(p, tint)
  kept = g.multiply(p, g.per_pixel(tint))
  expect g.split(position, [moved], max_textures: 17).carried == [moved]

  // Carrying p is no narrower than carrying the product, so no other choice is tried.
  expect g.split(position, [moved]) fails :too_many_textures(:vertex, 17, 16)
  expect g.split(position, [kept]) succeeds
}

// The position samples one texture. The colors are the attribute a, and a times 16 other texels
// whose place doesn't vary.
fn many_tints() -> Shader {
  var g = Graph.new()
  place = g.setting("place", :vec2)
  texels = List.filled_by(17, index => g.sample(g.texture("image{index}"), place))
  position = g.add(g.attribute("p", :vec4), texels[16])
  a = g.attribute("a", :vec4)
  var tinted = a
  for texel in texels[..16] { tinted = g.multiply(tinted, texel) }
  Shader { graph: g, position, colors: [a, tinted], cut_out: none }
}

test "linear work stays at the pixel if moving it would take too many textures" {
  Shader { graph, position, colors, .. } = many_tints()
  programs = graph.split(position, colors, max_slots: each(1, 2, 15))
  used = usage_of(programs)
  expect programs.carried == [colors[0]] and (used.vertex_textures, used.pixel_textures) == (1, 16)
}

test "linear work moves if its textures fit, and they're what's reported if neither choice does" {
  Shader { graph, position, colors, .. } = many_tints()
  programs = graph.split(position, colors, max_textures: 17)
  expect programs.carried == colors and programs.slot_count == 2
  expect graph.split(position, colors, max_textures: 15) fails :too_many_textures(:vertex, 17, 15)
}

test "a refusal counts the narrowest choice's textures only if the slots ruled the other out" {
  var g = Graph.new()
  p = g.attribute("p", :vec4)
  a = g.attribute("a", :vec4)
  _ = g.attribute("x", :float)
  place = g.setting("place", :vec2)
  texels = List.filled_by(3, index => g.sample(g.texture("image{index}"), place))
  position = g.add(p, texels[2])
  alpha = g.swizzle(g.multiply(g.multiply(a, texels[0]), texels[1]), "a")
  is_hole = g.less(alpha, g.number(0.5))

  moved = g.split(position, [a], max_textures: 3, cut_out: is_hole)
  expect moved.carried == [a, alpha] and moved.slot_count == 2
  expect usage_of(moved).vertex_textures == 3

  kept = g.split(position, [a], max_textures: 2, cut_out: is_hole)
  expect kept.carried == [a]
  expect (usage_of(kept).vertex_textures, usage_of(kept).pixel_textures) == (1, 2)

  expect g.split(position, [a], max_textures: 1, cut_out: is_hole) fails :too_many_textures(
    :vertex,
    3,
    1,
  )
  expect g.split(
    position,
    [a],
    max_slots: 1,
    max_textures: 1,
    cut_out: is_hole,
  ) fails :too_many_textures(:pixel, 2, 1)
}

test "a bad output is reported first, and then slots, locations and colors" {
  var g = Graph.new()
  position = instanced(edit g, 4)
  colors = List.filled(5, g.attribute("p", :vec4))
  number = g.number(1.0)
  expect g.split(position, colors + [number], max_slots: 0) fails :wrong_types("split", _)
  expect g.split(position, colors, max_slots: 0) fails :too_many_slots(1, 0)
  expect g.split(position, colors) fails :too_many_locations(17, 16)
  expect g.split(position, colors, max_locations: 17) fails :too_many_colors(5, 4)
}

test "pixel_position takes a slot only if the colors use it" {
  var g = Graph.new()
  p = g.attribute("p", :vec4)
  wave = g.sin(g.attribute("a", :vec4))
  color = g.add(wave, g.pixel_position())
  expect g.split(p, [color], max_slots: 2).slot_count == 1
  expect g.split(p, [color], max_slots: 1) fails :too_many_slots(2, 1)
  expect g.split(p, [wave], max_slots: 1).slot_count == 1
}

test "pixel_position takes one slot even if nothing is carried, however often it's used" {
  var g = Graph.new()
  p = g.attribute("p", :vec4)
  window = g.pixel_position()
  colors = [window, g.multiply(window, window), g.swizzle(window, "yxyx")]
  count = each(1, 3)
  expect g.split(p, colors[..count], max_slots: 1).slot_count == 0
  expect g.split(p, colors[..count], max_slots: 0) fails :too_many_slots(1, 0)
}

test "linear work moves only if it fits in the slots that pixel_position leaves" {
  var g = Graph.new()
  p = g.attribute("p", :vec4)
  a = g.attribute("a", :vec4)
  products = ["s", "t"].map(name => g.multiply(a, g.setting(name, :float)))
  color = g.add(g.add(g.sin(products[0]), g.sin(products[1])), g.pixel_position())
  roomy = g.split(p, [color], max_slots: 3)
  expect roomy.carried == products and roomy.slot_count == 2
  tight = g.split(p, [color], max_slots: 2)
  expect tight.carried == [a] and tight.slot_count == 1
  expect g.split(p, [color], max_slots: 1) fails :too_many_slots(2, 1)
}

test "front_facing takes one slot if the colors use it, however often" {
  var g = Graph.new()
  p = g.attribute("p", :vec4)
  inks = ["front", "back"].map(name => g.setting(name, :vec4))
  front = g.front_facing()
  colors = [g.choose(front, inks[0], inks[1]), g.choose(g.not(front), inks[0], inks[1])]
  count = each(1, 2)
  expect g.split(p, colors[..count], max_slots: 1).slot_count == 0
  expect g.split(p, colors[..count], max_slots: 0) fails :too_many_slots(1, 0)
  expect g.split(p, inks, max_slots: 0).slot_count == 0
}

test "linear work moves only if it fits in the slots that front_facing and pixel_position leave" {
  var g = Graph.new()
  p = g.attribute("p", :vec4)
  a = g.attribute("a", :vec4)
  opposite = g.negate(a)
  color = g.add(g.choose(g.front_facing(), a, opposite), g.pixel_position())
  roomy = g.split(p, [color], max_slots: 4)
  expect roomy.carried == [a, opposite] and roomy.slot_count == 2
  tight = g.split(p, [color], max_slots: 3)
  expect tight.carried == [a] and tight.slot_count == 1
  expect g.split(p, [color], max_slots: 2) fails :too_many_slots(3, 2)
}

data Shader { graph: Graph, position: Value, colors: List<Value>, cut_out: Value? }

// Gives each of some inputs to the position, to any of the colors or the cut-out, to both or to
// neither. With `has_gaps`, some attributes are given locations, which are too far apart to clash.
fn random_shader(edit rng: random.Rng, has_gaps: Bool) -> Shader {
  var g = Graph.new()
  p = g.attribute("p", :vec4)
  var outputs = List.filled(2 + rng.below(7), g.setting("base", :vec4))
  for index in 0..rng.below(16) {
    location = if has_gaps and rng.chance(0.5) { some(Size(index * 7 % 16 * 5)) } else { none }
    term = random_term(edit g, edit rng, "input{index}", location, p)
    for edit output in outputs {
      if rng.chance(0.3) { output = g.add(output, term) }
    }
  }

  for edit color in outputs[1..] {
    if rng.chance(0.2) { color = g.add(color, g.pixel_position()) }
    if rng.chance(0.2) { color = g.choose(g.front_facing(), color, g.negate(color)) }
  }

  cut_out = if rng.chance(0.5) { some(g.unequal(outputs[1], p)) } else { none }
  Shader { graph: g, position: outputs[0], colors: outputs[2..], cut_out }
}

// A vec4 that depends on a new input of any kind and type.
fn random_term(edit g: Graph, edit rng: random.Rng, name: Str, location: Size?, p: Value) -> Value {
  type = rng.choice(Type.all) else panic("there are types")
  if type is :condition { return g.choose(g.switch(name), p, g.negate(p)) }
  if type.components() > 0 {
    input = if rng.chance(0.7) { g.attribute(name, type, location) } else { g.setting(name, type) }
    return g.swizzle(if type.columns > 1 { g.column(input, 0) } else { input }, "xxxx")
  }

  // A texel whose place doesn't vary goes to the vertices with the linear work that uses it.
  source = if rng.chance(0.5) { p } else { g.setting("place", :vec4) }
  at = g.swizzle(source, if type is :texture_2d { "xy" } else { "xyz" })
  texel = g.sample(g.texture(name, type), at)
  match rng.below(3) {
    0 => texel
    1 => g.per_vertex(texel)
    else => g.multiply(texel, p)
  }
}

data Limits { slots: Size, locations: Size, colors: Size, textures: Size }

const plenty = Limits { slots: 1000, locations: 1000, colors: 1000, textures: 1000 }

type Outcome = written(Programs) | refused(Problem)

fn Shader.programs(self, limits: Limits) -> Programs {
  Limits { slots, locations, colors, textures } = limits
  @graph.split(@position, @colors, slots, locations, colors, textures, @cut_out)
}

fn Shader.split(self, limits: Limits) -> Outcome {
  Outcome.written(@programs(limits)) catch e { :refused(e) }
}

data Usage { slots: Int, locations: Int, colors: Int, vertex_textures: Int, pixel_textures: Int }

// Counts what a driver would, from the texts alone.
fn usage_of(programs: Programs) -> Usage {
  vertex = declarations(programs.vertex)
  pixel = declarations(programs.pixel)
  ends = vertex.filter_map(line => (try line.location) + line.type.columns)
  built_in = ["gl_FragCoord", "gl_FrontFacing"].count(name => programs.pixel.contains(name))
  Usage {
    slots: pixel.count(line => line.qualifier == "in") + built_in,
    locations: ends.max() else 0,
    colors: pixel.count(line => line.qualifier == "out"),
    vertex_textures: vertex.count(line => line.type.name.starts_with("texture")),
    pixel_textures: pixel.count(line => line.type.name.starts_with("texture")),
  }
}

fn first_excess(used: Usage, limits: Limits) -> Problem? {
  checks: List<(Bool, Problem)> = [
    (used.slots > limits.slots, :too_many_slots(used.slots, limits.slots)),
    (used.locations > limits.locations, :too_many_locations(used.locations, limits.locations)),
    (used.colors > limits.colors, :too_many_colors(used.colors, limits.colors)),
    (
      used.vertex_textures > limits.textures,
      :too_many_textures(:vertex, used.vertex_textures, limits.textures),
    ),
    (
      used.pixel_textures > limits.textures,
      :too_many_textures(:pixel, used.pixel_textures, limits.textures),
    ),
  ]

  checks.first_where(check => check.0)?.1
}

// The limits that are just enough, and just too little.
fn around(needed: Int) -> List<Size> { [needed, needed - 1].filter_map(limit => Size.of(limit)) }

// The programs for the fewest slots that will do.
fn Shader.tightest(self) -> Programs {
  fewest = fewest_slots(slots => @programs(Limits { ..plenty, slots }))
  @programs(Limits { ..plenty, slots: fewest })
}

data Choice { carried: List<Value>, used: Usage }

// Moving all the linear work may take no more slots than the narrowest choice does. So this adds
// colors that take one more slot if they move, and leaves them out of the answer.
fn Shader.narrowest(self) -> Choice {
  var g = copy @graph
  padding = g.attribute("padding", :vec4)
  colors = @colors + [padding, g.negate(padding)]
  padded = Shader { ..self, graph: g, colors }.tightest()
  Usage { vertex_textures, pixel_textures, .. } = usage_of(padded)
  Choice {
    carried: padded.carried.filter(value => value != padding),
    used: Usage { ..usage_of(@tightest()), vertex_textures, pixel_textures },
  }
}

// Tries every mix of such limits with this many slots. `programs` are for plenty of textures.
fn expect_exact_limits(shader: Shader, slots: Size, programs: Programs, narrowest: Choice) {
  used = usage_of(programs)
  counts = [used, narrowest.used].flat_map(each => [each.vertex_textures, each.pixel_textures])
  for locations in around(used.locations) {
    for colors in around(used.colors) {
      for textures in Set.of(counts.flat_map(count => around(count))) {
        limits = Limits { slots, locations, colors, textures }
        outcome = shader.split(limits)
        match first_excess(used, limits) {
          none => expect outcome == :written(programs)
          some(:too_many_textures(_, _, _)) if first_excess(narrowest.used, limits) is none => {
            expect outcome is :written(other)
              and Choice { carried: other.carried, used: usage_of(other) } == narrowest
          }
          some(problem) => expect outcome == :refused(problem)
        }
      }
    }
  }
}

test "a graph is refused only for the first limit that its texts would be over" (seed: Int) {
  var rng = random.new(seed)
  shader = random_shader(edit rng, has_gaps: each(false, true))
  narrowest = shader.narrowest()
  roomy = shader.programs(plenty)
  expect_exact_limits(shader, plenty.slots, roomy, narrowest)

  tight = shader.tightest()
  for slots in around(narrowest.used.slots) { expect_exact_limits(shader, slots, tight, narrowest) }
}

test "raising a limit never turns success into a refusal" (seed: Int) {
  var rng = random.new(seed)
  shader = random_shader(edit rng, has_gaps: each(false, true))
  roomy = shader.programs(plenty)
  used = usage_of(roomy)
  for slots in 0..=used.slots {
    for textures in 0..=used.vertex_textures + used.pixel_textures {
      limits = Limits {
        slots,
        locations: Size(used.locations),
        colors: Size(used.colors),
        textures,
      }

      if shader.split(limits) is :refused(_) { continue }
      for raised in [
        Limits { ..limits, slots: slots + 1 },
        Limits { ..limits, locations: limits.locations + 1 },
        Limits { ..limits, colors: limits.colors + 1 },
        Limits { ..limits, textures: textures + 1 },
      ] {
        expect shader.split(raised) is :written(_)
      }
    }
  }
}
