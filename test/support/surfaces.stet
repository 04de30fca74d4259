// Pictures of 64 by 64 pixels in perspective, where interpolation rounds. Only a driver shows that.
import shaderstages { Graph, Programs, Value }
import ./numbers { Numbers, truth, vector }
import ./windows { Pixel, Window }

const window_size = 64

// The corners' w, for a triangle that covers the window. If all were 1, nothing would be rounded.
const depths: [F64; 3] = [1.0, 2.3, 3.7]

// A graph's inputs, and what each is at each corner.
data Surface { g: Graph = Graph.new(), inputs: Map<Text, List<Numbers>> = Map() }

pub fn surfaces() -> List<Window> {
  chosen_numbers() + joined_alphas() + [transposed_entry()] + guarded_edges()
}

fn Surface.attribute(edit self, name: Str, corners: [List<F64>]) -> Value {
  @inputs[name] = corners.map(items => vector(items))
  @g.attribute(name, vector(corners[0]).type() else panic("{name} has no type"))
}

fn Surface.setting(edit self, name: Str, numbers: Numbers) -> Value {
  @inputs[name] = List.filled(3, numbers)
  @g.setting(name, numbers.type() else panic("{name} has no type"))
}

fn Surface.p(edit self) -> Value {
  @attribute("p", [[-1.0, -1.0, 0.0, 1.0], [6.9, -2.3, 0.0, 2.3], [-3.7, 11.1, 0.0, 3.7]])
}

fn Surface.x(edit self) -> Value { @attribute("x", [[0.2], [0.5], [0.9]]) }

fn Surface.d(edit self) -> Value { @attribute("d", [[1.0], [2.0], [3.0]]) }

// Mesa would see that one setting is the same at every corner, and not interpolate it.
fn Surface.alpha(edit self, opacity: F64, fade: F64) -> Value {
  first = @setting("opacity", vector([opacity]))
  second = @setting("fade", vector([fade]))
  @g.multiply(first, second)
}

// `pixel_at` takes how much each corner counts at the pixel.
fn Surface.window(self, title: Str, programs: Programs, pixel_at: fn([F64]) -> Pixel) -> Window {
  pixels = List.filled_by(window_size * window_size, at => {
    right = (F64(at % window_size) + 0.5) / F64(2 * window_size)
    up = (F64(at / window_size) + 0.5) / F64(2 * window_size)
    shares = [(1.0 - right - up) / depths[0], right / depths[1], up / depths[2]]
    pixel_at(shares.map(share => share / (shares[0] + shares[1] + shares[2])))
  })

  Window { title, programs, inputs: @inputs, pixels }
}

// The float fills all of the one color, and is the same everywhere.
fn Surface.gray(edit self, title: Str, position: Value, float: Value, expected: F64) -> Window {
  color = @g.swizzle(float, "xxxx")
  @window(title, @g.split(position, [color]), _ => [List.filled(4, expected)])
}

fn chosen_numbers() -> List<Window> {
  var surface = Surface {}, all = List<Window>()
  p = surface.p()
  x = surface.x()
  one = surface.g.number(1.0)
  for is_on in [true, false] {
    alpha = surface.g.choose(surface.setting("on", truth(is_on)), one, x)
    is_hole = surface.g.less(alpha, one)
    programs = surface.g.split(p, [], cut_out: is_hole)
    all.push(surface.window("an alpha that's chosen by {is_on}", programs, _ => {
      if is_on { some([]) } else { none }
    }))
  }

  on = surface.setting("on", truth(true))
  three = surface.g.floor(surface.g.choose(on, surface.g.number(3.0), x))
  all.push(surface.gray("the floor of a chosen 3", p, three, 3.0))
  largest = surface.g.choose(on, surface.g.number(F32.max_value()), x)
  all + [surface.gray("a choice of the largest float", p, largest, F64(F32.max_value()))]
}

// The corners are red, green and blue, so a pixel's color is how much each of them counts.
fn joined_alphas() -> List<Window> {
  var surface = Surface {}
  p = surface.p()
  rgb = surface.attribute("rgb", [[1.0, 0.0, 0.0], [0.0, 1.0, 0.0], [0.0, 0.0, 1.0]])
  b = surface.attribute("b", [[0.2; 4], [0.5; 4], [0.9; 4]])
  c = surface.g.join([rgb, surface.alpha(1.0, 1.0)])
  choice = surface.g.choose(surface.setting("on", truth(true)), c, b)

  var all = List<Window>()
  for (title, color) in [("a joined alpha", c), ("a choice of a joined alpha", choice)] {
    is_hole = surface.g.less(surface.g.swizzle(color, "a"), surface.g.number(1.0))
    solid = surface.g.split(p, [color], cut_out: is_hole)
    all.push(surface.window(title, solid, shares => [shares + [1.0]]))
    shadow = surface.g.split(p, [], cut_out: is_hole)
    all.push(surface.window("the shadow of {title}", shadow, _ => some([])))
  }

  all
}

fn transposed_entry() -> Window {
  var surface = Surface {}
  p = surface.p()
  x = surface.x()
  columns = [surface.g.join([x, surface.alpha(1.5, 2.0)]), surface.g.join([surface.d(), x])]
  column = surface.g.column(surface.g.transpose(surface.g.matrix(columns)), 1)
  surface.gray("an entry of a transpose", p, surface.g.floor(surface.g.swizzle(column, "x")), 3.0)
}

// A hard edge, whose width is 0. The smallest normal float leaves the quotient finite, but too
// large to interpolate, so that guard needs per_pixel.
fn guarded_edges() -> List<Window> {
  var surface = Surface {}, all = List<Window>()
  p = surface.attribute("p", [[-0.1, -0.1, 0.0, 0.1], [0.3, -0.1, 0.0, 0.1], [-0.1, 0.3, 0.0, 0.1]])
  d = surface.d()
  width = surface.setting("width", vector([0.0]))
  guards: List<(F32, Value)> = [(1e-6, d), (1e-19, d), (1.17549435e-38, surface.g.per_pixel(d))]
  for (guard, depth) in guards {
    quotient = surface.g.divide(depth, surface.g.max(width, surface.g.number(guard)))
    edge = surface.g.clamp(quotient, surface.g.number(0.0), surface.g.number(1.0))
    all.push(surface.gray("an edge that's guarded by {guard}", p, edge, 1.0))
  }

  all
}
