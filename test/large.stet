// Splits graphs far larger than any real shader, to show that neither depth nor sharing runs away
// with the stack, the time or the text.
import shaderstages { Graph, Problem }

const steps = 100_000

fn main() {
  timed("a deep graph", deep)
  timed("a wide graph", wide)
  timed("a chain of choices", choices)
  timed("scattered locations", scattered)
}

fn timed(title: Str, run: fn() fails Problem) {
  start = Clock.monotonic()
  run()
  Console.print("{title} took {Clock.monotonic() - start}")
}

// Each step uses the last one twice, so written as a tree this would have 2^100,000 leaves. With
// one slot, the search for a narrow cut has to follow the whole chain.
fn deep() {
  var g = Graph.new()
  position = g.attribute("position", :vec4)
  var value = position
  for _ in 0..steps { value = g.add(value, value) }

  colors = [g.sin(value), g.sin(position)]
  if g.split(position, colors).slot_count != 2 { panic("both ends should be carried") }

  programs = g.split(position, colors, max_slots: 1)
  if programs.carried != [position] { panic("only the attribute should be carried") }
  if programs.pixel.size > 40 * steps { panic("the text should have one short line a step") }
}

fn wide() {
  var g = Graph.new()
  var running = g.number(0.0), total = g.vector([0.0, 0.0, 0.0, 0.0])
  for step in 0..steps {
    running = g.add(running, g.attribute("input{step}", :float))
    total = g.add(total, g.sin(running))
  }

  _ = g.split(total, [total]) catch e {
    if e != :too_many_slots(steps / 4, 15) { fail e }
    programs = g.split(total, [total], max_slots: steps / 4, max_locations: steps)
    if programs.inputs.size != steps { panic("an input is missing") }
    return
  }

  panic("15 slots can't hold all that")
}

// Each step has a switch of its own, which both the choices and the cut-out use.
fn choices() {
  var g = Graph.new()
  position = g.attribute("position", :vec4)
  var value = position, cut_out = g.front_facing()
  for step in 0..steps {
    on = g.switch("on{step}")
    value = g.choose(on, value, g.negate(value))
    cut_out = g.or(cut_out, g.and(on, cut_out))
  }

  colors = [g.sin(value), g.sin(position)]
  roomy = g.split(position, colors, cut_out: cut_out)
  if roomy.carried != [position, value] { panic("both ends should be carried") }

  tight = g.split(position, colors, max_slots: 2, cut_out: cut_out)
  if tight.carried != [position] { panic("only the attribute should be carried") }
  if tight.inputs.size != steps + 1 { panic("a switch is missing") }
}

// Every other location is given, so each matrix has to pass all the gaps, which the floats then
// fill.
fn scattered() {
  var g = Graph.new()
  var total = g.vector([0.0, 0.0, 0.0, 0.0])
  for step in 0..steps {
    _ = g.attribute("given{step}", :float, location: 2 * step + 1)
    total = g.multiply(g.attribute("matrix{step}", :mat4), total)
    total = g.add(total, g.attribute("float{step}", :float))
  }

  programs = g.split(total, [], max_locations: 6 * steps)
  last_two = programs.inputs.last_items(2).map(input => input.kind)
  if last_two != [:attribute(6 * steps - 4), :attribute(2 * steps - 2)] {
    panic("the matrices should follow the gaps, and the floats should fill them")
  }
}
