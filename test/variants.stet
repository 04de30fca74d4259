// Splits one large graph many times, to show that a split doesn't pay for the steps it doesn't use.
import shaderstages { Graph, Input, Programs }

const variant_count = 32_768

fn main() { variants() }

// This leaves room for a busy machine. Work on the unused steps would take far longer still.
fn allowance(plain: Duration) -> Duration { plain * 10 + 1s }

// A material with a layer for each bit of `features`.
fn variant(edit g: Graph, features: Int) -> Programs {
  uv = g.attribute("uv", :vec2, location: 1)
  var color = g.setting("base", :vec4)
  for i in 0..16 {
    if ((features >> i) & 1) == 0 { continue }
    layer = g.multiply(color, g.sample(g.texture("layer{i}"), uv))
    color = g.min(g.mix(color, layer, g.setting("weight{i}", :float)), g.number(1.0))
  }

  g.split(g.attribute("p", :vec4, location: 0), [color])
}

// The order of declaration isn't the same in a graph that's shared.
data Needs { inputs: Set<Input>, slot_count: Size }

fn needs_of(programs: Programs) -> Needs {
  Needs { inputs: Set.of(programs.inputs), slot_count: programs.slot_count }
}

fn variants() {
  var start = Clock.monotonic()
  expected = List.filled_by(variant_count, features => {
    var own = Graph.new()
    needs_of(variant(edit own, features))
  })

  apart = Clock.monotonic() - start
  start = Clock.monotonic()
  var g = Graph.new()
  for features, needs in expected {
    if needs_of(variant(edit g, features)) != needs { panic("variant {features} differs") }
    if Clock.monotonic() - start > allowance(apart) {
      panic("only {features} variants were split in time, and a graph for each took {apart}")
    }
  }

  Console.print("variants took {Clock.monotonic() - start} from one graph, and {apart} apart")
}
