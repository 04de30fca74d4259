// Has a real OpenGL ES driver compile, link and draw what the package writes. It's skipped on a
// machine without one. Mesa's software driver will do.
import exec
import io
import json { Json }
import shaderstages { Graph, Operation, Programs, Type, Value }
import system
import ./support/numbers { Texture, vector }
import ./support/overloads { overloads }
import ./support/scenes { Scene, cut_out_scene, random_scene, scene_of }
import ./support/surfaces { surfaces }
import ./support/triangles { Pixel, Triangle, Window, flat_corners }
import ./support/windows { leaf_passes, levels_beside_a_cut_out, windows }

data Supply {
  identifier: Text,
  type: Text,
  location: Int?,
  corners: List<List<F64>>,
  texture: Texture?,
}

// The pixels fill a square window. A case with none is only compiled and linked.
data Case is Json {
  title: Text,
  vertex: Text,
  pixel: Text,
  inputs: List<Supply>,
  pixels: List<Pixel>,
  keeps_mesh: Bool = false,  // It's drawn from the attributes that the case before it bound.
}

fn main() -> u8 {
  var cases: List<Case> = [
    derivatives(),
    levels(),
    steady_texel(),
    hard_edge(),
    two_waves(max_slots: 3),
    two_waves(max_slots: 2),
    odd_names_and_numbers(),
    sixteen_locations(),
    given_locations(),
    eight_colors(),
    sixteen_textures_each(),
  ]
  for window in windows() + [levels_beside_a_cut_out()] + surfaces() {
    cases.push(drawn_window(window))
  }

  for pass, window in leaf_passes() {
    title = "{window.title}, from a mesh that's bound once"
    cases.push(Case { ..drawn_window(window), title, keeps_mesh: pass > 0 })
  }

  for operation in Operation.all {
    cases.push(every_overload(operation))
    for seed, overload in overloads(operation) {
      scene = scene_of(operation, overload.operands, seed)
      cases.push(drawn_scene("{operation} of {overload.operands}", scene, 15))
    }
  }

  for seed in 0..150 {
    scene = random_scene(seed, 40)
    fewest = scene.fewest_slots()
    for max_slots in [fewest, max(fewest, 15)] {
      cases.push(drawn_scene("seed {seed}", scene, max_slots))
    }
  }

  for seed in 150..200 {
    scene = cut_out_scene(seed, 30)
    cases.push(drawn_scene("seed {seed} with a cut-out", scene, scene.fewest_slots()))
  }

  io.make_folders("tmp")
  io.save("tmp/driver-cases.json", json.encode(cases))
  result = exec.run("python3 test/support/draw.py tmp/driver-cases.json", timeout: 5m)
  if result.code() == 77 and Env.get("SKIP_FILE") is some(skip_file) {
    io.save(system.any_path(skip_file), "no OpenGL ES driver was found")
    return 0
  }

  Console.print(result.unchecked_output.utf8_lossy() + result.error.utf8_lossy())
  if result.code() == 0 { 0 } else { 1 }
}

fn drawn_window(window: Window) -> Case {
  Window { title, programs, inputs, pixels } = window
  supplies = programs.inputs.map(input => Supply {
    identifier: input.identifier,
    type: input.type.name,
    location: if input.kind is :attribute(location) { location } else { none },
    corners: inputs[input.name].map(corner => corner.items),
    texture: inputs[input.name][0].texture,
  })

  Case { ..linked(title, programs), inputs: supplies, pixels }
}

fn drawn_scene(title: Str, scene: Scene, max_slots: Size) -> Case {
  colors = scene.colors.map(color => color.pixels[0].items)
  drawn_window(Window {
    title: "{title} in {max_slots} slots",
    programs: scene.split(max_slots),
    inputs: scene.inputs,
    pixels: [if scene.is_dropped() { none } else { some(colors) }],
  })
}

// These slopes were worked out by hand. Clip space is two units across the one pixel.
fn derivatives() -> Case {
  var triangle = Triangle { window_size: 1 }
  corner = triangle.attribute("corner", :vec4, flat_corners)
  slopes = [triangle.g.dx(corner), triangle.g.dy(corner)]
  colors: List<List<F64>> = [[2.0, 0.0, 0.0, 0.0], [0.0, 2.0, 0.0, 0.0]]
  drawn("derivatives", triangle, triangle.g.split(corner, slopes), colors)
}

// The texture is far smaller than the pixel, so that reads its second level. A vertex reads the
// base level. `Texture` says what the texels are.
fn levels() -> Case {
  var triangle = Triangle { window_size: 1 }
  corner = triangle.attribute("corner", :vec4, flat_corners)
  image = triangle.setting("image", Texture { alpha: 1.0, levels: 2 }.numbers())
  texel = triangle.g.sample(image, triangle.g.swizzle(corner, "xy"))
  texels = [texel, triangle.g.per_vertex(texel)]
  colors: List<List<F64>> = [[-1.0, -1.0, -1.0, -1.0], [0.25, 0.25, 0.0, 1.0]]
  drawn("levels", triangle, triangle.g.split(corner, texels), colors)
}

// A texel whose place doesn't vary comes from the base level, so the linear work that uses it can
// take it along to the vertices.
fn steady_texel() -> Case {
  var triangle = Triangle { window_size: 1 }
  corner = triangle.attribute("corner", :vec4, flat_corners)
  image = triangle.setting("image", Texture { alpha: 1.0, levels: 2 }.numbers())
  texel = triangle.g.sample(image, triangle.g.vector([0.5, 0.625]))
  one = triangle.g.swizzle(corner, "w")
  colors = [triangle.g.multiply(texel, one), triangle.g.multiply(texel, triangle.g.per_pixel(one))]
  expected: List<F64> = [0.5, 0.75, 0.0, 1.0]
  drawn("steady texel", triangle, triangle.g.split(corner, colors), [expected, expected])
}

// A ramp of no width divides by zero. An infinity can't be interpolated, so the README says to keep
// such a division at the pixel.
fn hard_edge() -> Case {
  var triangle = Triangle { window_size: 1 }
  corner = triangle.attribute("corner", :vec4, flat_corners)
  offsets = triangle.g.add(corner, triangle.g.vector([0.5, -0.5, 0.5, -2.0]))
  ramp = triangle.g.divide(triangle.g.per_pixel(offsets), triangle.setting("width", vector([0.0])))
  color = triangle.g.clamp(ramp, triangle.g.number(0.0), triangle.g.number(1.0))
  drawn("hard edge", triangle, triangle.g.split(corner, [color]), [[1.0, 0.0, 1.0, 0.0]])
}

// The products are carried in three slots and not in two, since pixel_position takes one.
fn two_waves(max_slots: Size) -> Case {
  var triangle = Triangle { window_size: 1 }
  p = triangle.attribute("p", :vec4, flat_corners)
  a = triangle.attribute("a", :vec4, flat_corners)
  waves = [("s", 2.0), ("t", 0.5)].map(((name, scale)) => {
    triangle.g.sin(triangle.g.multiply(a, triangle.setting(name, vector([scale]))))
  })

  color = triangle.g.add(triangle.g.add(waves[0], waves[1]), triangle.g.pixel_position())

  // At the pixel, a is (0, 0, 0, 1) and pixel_position is (0.5, 0.5, 0.5, 1).
  expected: List<F64> = [0.5, 0.5, 0.5, (2.0).sin() + (0.5).sin() + 1.0]
  programs = triangle.g.split(p, [color], max_slots)
  drawn("two waves in {max_slots} slots", triangle, programs, [expected])
}

fn odd_names_and_numbers() -> Case {
  var g = Graph.new(), values = List<Value>()
  for name in ["main", "float", "gl_Position", "slot0", "t1", "x_", "a".repeat(1022)] {
    values.push(g.attribute(name, :float))
  }

  for number in [-0.0, -1.0, 3e10, F32.max_value(), F32.min_value(), F32.from_bits(1)] {
    values.push(g.apply(:negate, [g.number(number)]))
  }

  total = sum(edit g, values)
  linked("odd names and numbers", g.split(total, [total]))
}

fn sixteen_locations() -> Case {
  var g = Graph.new()
  var t = g.attribute("p", :vec4)
  matrices = List.filled_by(4, index => g.attribute("m{index}", :mat4))
  for matrix in matrices[..3] { t = g.multiply(matrix, t) }
  position = g.join([g.multiply(g.attribute("n", :mat3), g.swizzle(t, "xyz")), g.number(1.0)])
  linked("16 locations", g.split(position, []))
}

// The mat2 skips location 0, which the corner then takes, and the mat4 ends at the last of 16.
fn given_locations() -> Case {
  var triangle = Triangle { window_size: 1 }
  counting = List.filled(3, List.filled_by(16, at => F64(at)))
  last = triangle.g.column(triangle.attribute("last", :mat4, counting, location: 12), 3)
  _ = triangle.g.attribute("unused", :float, location: 1)
  matrix = triangle.attribute("turn", :mat2, List.filled(3, [-1.0, -2.0, -3.0, -4.0]))
  turn = triangle.g.swizzle(triangle.g.column(matrix, 1), "xyxy")
  corner = triangle.attribute("corner", :vec4, flat_corners)
  colors: List<List<F64>> = [[12.0, 13.0, 14.0, 15.0], [-3.0, -4.0, -3.0, -4.0]]
  drawn("given locations", triangle, triangle.g.split(corner, [last, turn]), colors)
}

// This is more than every device has, but Mesa has it.
fn eight_colors() -> Case {
  var g = Graph.new()
  colors = List.filled(8, g.setting("ink", :vec4))
  linked("8 colors", g.split(g.attribute("p", :vec4), colors, max_colors: 8))
}

fn sixteen_textures_each() -> Case {
  var g = Graph.new()
  uv = g.attribute("uv", :vec2)
  texels = List.filled_by(32, index => g.sample(g.texture("image{index}"), uv))
  position = sum(edit g, texels[..16])
  color = sum(edit g, texels[16..])
  linked("16 textures in each program", g.split(position, [color]))
}

// Uses an operation on every list of types that the graph accepts for it.
fn every_overload(operation: Operation) -> Case {
  var g = Graph.new(), results = List<Value>()
  samples = Type.all.map(type => g.setting("some_{type}", type))
  var lists: List<List<Value>> = [[]]
  for _ in 0..4 {
    lists = lists.flat_map(list => samples.map(sample => list + [sample]))
    for operands in lists {
      results.push(g.apply(operation, operands) catch _ { continue })
    }
  }

  color = sum(edit g, results)
  position = if operation.is_pixel_only { g.setting("position", :vec4) } else { color }
  linked("every {operation}", g.split(position, [color]))
}

// A vec4 that depends on all the values, so that none is left out of the programs.
fn sum(edit g: Graph, values: [Value]) -> Value {
  var total = g.number(0.0)
  for value in values {
    vector = match value.type {
      :condition => g.choose(value, g.number(1.0), g.number(0.0))
      :mat2 | :mat3 | :mat4 => g.column(value, 0)
      else => value
    }

    total = g.apply(:add, [total, g.swizzle(vector, "xxxx")])
  }

  total
}

fn linked(title: Str, programs: Programs) -> Case {
  Case { title, vertex: programs.vertex, pixel: programs.pixel, inputs: [], pixels: [] }
}

// Every pixel of the triangle's window should have these colors.
fn drawn(title: Str, triangle: Triangle, programs: Programs, colors: [List<F64>]) -> Case {
  drawn_window(triangle.window(title, programs, (_, _) => some(copy colors)))
}
