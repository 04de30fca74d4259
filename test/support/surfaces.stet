// Pictures of 64 by 64 pixels in perspective, where interpolation rounds. Only a driver shows that.
import shaderstages { Value }
import ./numbers { truth, vector }
import ./triangles { Triangle, Window }

const window_size = 64

// The corners' w, for a triangle that covers the window. If all were 1, nothing would be rounded.
const depths: [F64; 3] = [1.0, 2.3, 3.7]

pub fn surfaces() -> List<Window> {
  chosen_numbers() + joined_alphas() + [transposed_entry()] + guarded_edges()
}

fn declare_p(edit triangle: Triangle) -> Value {
  triangle.attribute("p", :vec4, [
    [-1.0, -1.0, 0.0, 1.0],
    [6.9, -2.3, 0.0, 2.3],
    [-3.7, 11.1, 0.0, 3.7],
  ])
}

fn declare_x(edit triangle: Triangle) -> Value {
  triangle.attribute("x", :float, [[0.2], [0.5], [0.9]])
}

fn declare_d(edit triangle: Triangle) -> Value {
  triangle.attribute("d", :float, [[1.0], [2.0], [3.0]])
}

// Mesa would see that one setting is the same at every corner, and not interpolate it.
fn steady_alpha(edit triangle: Triangle, opacity: F64, fade: F64) -> Value {
  first = triangle.setting("opacity", vector([opacity]))
  second = triangle.setting("fade", vector([fade]))
  triangle.g.multiply(first, second)
}

// How much each corner of `p` counts at a pixel's center.
fn shares_at(x: F64, y: F64) -> List<F64> {
  (right, up) = (x / F64(2 * window_size), y / F64(2 * window_size))
  shares = [(1.0 - right - up) / depths[0], right / depths[1], up / depths[2]]
  shares.map(share => share / (shares[0] + shares[1] + shares[2]))
}

fn all_along(gray: F64) -> List<F64> { List.filled(window_size, gray) }

fn chosen_numbers() -> List<Window> {
  var triangle = Triangle { window_size }, all = List<Window>()
  p = declare_p(edit triangle)
  x = declare_x(edit triangle)
  one = triangle.g.number(1.0)
  for is_on in [true, false] {
    alpha = triangle.g.choose(triangle.setting("on", truth(is_on)), one, x)
    is_hole = triangle.g.less(alpha, one)
    programs = triangle.g.split(p, [], cut_out: is_hole)
    all.push(triangle.window("an alpha that's chosen by {is_on}", programs, (_, _) => {
      if is_on { some([]) } else { none }
    }))
  }

  on = triangle.setting("on", truth(true))
  three = triangle.g.floor(triangle.g.choose(on, triangle.g.number(3.0), x))
  all.push(triangle.stripes("the floor of a chosen 3", p, three, all_along(3.0)))
  largest = triangle.g.choose(on, triangle.g.number(F32.max_value()), x)
  all + [
    triangle.stripes("a choice of the largest float", p, largest, all_along(F64(F32.max_value()))),
  ]
}

// The corners are red, green and blue, so a pixel's color is how much each of them counts.
fn joined_alphas() -> List<Window> {
  var triangle = Triangle { window_size }
  p = declare_p(edit triangle)
  rgb = triangle.attribute("rgb", :vec3, [[1.0, 0.0, 0.0], [0.0, 1.0, 0.0], [0.0, 0.0, 1.0]])
  b = triangle.attribute("b", :vec4, [[0.2; 4], [0.5; 4], [0.9; 4]])
  c = triangle.g.join([rgb, steady_alpha(edit triangle, 1.0, 1.0)])
  choice = triangle.g.choose(triangle.setting("on", truth(true)), c, b)

  var all = List<Window>()
  for (title, color) in [("a joined alpha", c), ("a choice of a joined alpha", choice)] {
    is_hole = triangle.g.less(triangle.g.swizzle(color, "a"), triangle.g.number(1.0))
    solid = triangle.g.split(p, [color], cut_out: is_hole)
    all.push(triangle.window(title, solid, (x, y) => [shares_at(x, y) + [1.0]]))
    shadow = triangle.g.split(p, [], cut_out: is_hole)
    all.push(triangle.window("the shadow of {title}", shadow, (_, _) => some([])))
  }

  all
}

fn transposed_entry() -> Window {
  var triangle = Triangle { window_size }
  p = declare_p(edit triangle)
  x = declare_x(edit triangle)
  columns = [
    triangle.g.join([x, steady_alpha(edit triangle, 1.5, 2.0)]),
    triangle.g.join([declare_d(edit triangle), x]),
  ]
  column = triangle.g.column(triangle.g.transpose(triangle.g.matrix(columns)), 1)
  triangle.stripes(
    "an entry of a transpose",
    p,
    triangle.g.floor(triangle.g.swizzle(column, "x")),
    all_along(3.0),
  )
}

// A hard edge, whose width is 0. The smallest normal float leaves the quotient finite, but too
// large to interpolate, so that guard needs per_pixel.
fn guarded_edges() -> List<Window> {
  var triangle = Triangle { window_size }, all = List<Window>()
  p = triangle.attribute("p", :vec4, [
    [-0.1, -0.1, 0.0, 0.1],
    [0.3, -0.1, 0.0, 0.1],
    [-0.1, 0.3, 0.0, 0.1],
  ])
  d = declare_d(edit triangle)
  width = triangle.setting("width", vector([0.0]))
  guards: List<(F32, Value)> = [(1e-6, d), (1e-19, d), (1.17549435e-38, triangle.g.per_pixel(d))]
  for (guard, depth) in guards {
    quotient = triangle.g.divide(depth, triangle.g.max(width, triangle.g.number(guard)))
    edge = triangle.g.clamp(quotient, triangle.g.number(0.0), triangle.g.number(1.0))
    all.push(triangle.stripes("an edge that's guarded by {guard}", p, edge, all_along(1.0)))
  }

  all
}
