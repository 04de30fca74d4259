// Describes a lit, textured surface as one graph, and prints its programs and their inputs.
import shaderstages { Graph, Programs }

fn lit_surface() -> Programs {
  var g = Graph.new()
  model = g.setting("model", :mat4)
  world = g.multiply(model, g.join([g.attribute("position", :vec3), g.number(1.0)]))
  position = g.multiply(g.setting("camera", :mat4), world)

  // Nothing here says which stage does what. The transforms and the subtraction are linear, so they
  // end up in the vertex program, and each normalize in the pixel program.
  normal = g.normalize(g.multiply(g.upper_left(model, 3), g.attribute("normal", :vec3)))
  to_lamp = g.normalize(g.subtract(g.setting("lamp", :vec3), g.swizzle(world, "xyz")))
  brightness = g.max(g.dot(normal, to_lamp), g.number(0.1))

  uv = g.multiply(g.attribute("uv", :vec2), g.setting("tiling", :vec2))
  paint = g.swizzle(g.sample(g.texture("paint"), uv), "rgb")
  lit = g.multiply(paint, brightness)

  // Fog isn't linear, but it changes slowly enough to be worked out at the vertices.
  clarity = g.per_vertex(g.exp(g.multiply(g.swizzle(position, "w"), g.number(-0.05))))
  color = g.join([g.mix(g.setting("fog", :vec3), lit, clarity), g.number(1.0)])

  g.split(position, [color])
}

fn main() {
  programs = lit_surface()
  Console.print(programs.vertex)
  Console.print(programs.pixel)
  for input in programs.inputs {
    Console.print("{input.identifier.pad_end(12)}{input.type.name.pad_end(12)}{input.kind}")
  }
}
