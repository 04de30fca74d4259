// Pictures of 4 by 4 pixels, worked out by hand, for both the interpreter and the driver to draw.
import shaderstages { Operation, Value }
import ./numbers { Numbers, Texture, truth, vector }
import ./triangles { Triangle, Window, flat_corners, grays }

pub const window_size = 4

pub fn windows() -> List<Window> {
  comparisons()
    + equalities()
    + logic()
    + unused_sides()
    + two_choices()
    + edges()
    + faces()
    + cut_outs()
    + leaf_passes()
}

fn declare_p(edit triangle: Triangle, location: Size? = none) -> Value {
  triangle.attribute("p", :vec4, flat_corners, location)
}

// This is 0.5, 1.5, 2.5 and 3.5 along each row.
fn declare_x(edit triangle: Triangle) -> Value {
  triangle.attribute("x", :float, [[0.0], [8.0], [0.0]])
}

fn declare_a(edit triangle: Triangle) -> Value {
  triangle.attribute("a", :vec4, [a_at(0.0), a_at(8.0), a_at(0.0)])
}

fn a_at(x: F64) -> List<F64> { [x, 1.0, 2.0, 3.0] }

fn stripes(edit triangle: Triangle, title: Str, float: Value, row: [F64]) -> Window {
  p = declare_p(edit triangle)
  triangle.stripes(title, p, float, row)
}

fn verdict(edit triangle: Triangle, title: Str, condition: Value, is_true: Bool) -> Window {
  shown = triangle.g.choose(condition, triangle.g.number(1.0), triangle.g.number(-1.0))
  stripes(edit triangle, title, shown, List.filled(window_size, if is_true { 1.0 } else { -1.0 }))
}

// What each comparison gives for an `s` that's less than `t`, equal to it, and greater.
const orders: [(Operation, [Bool; 3]); 6] = [
  (:less, [true, false, false]),
  (:less_or_equal, [true, true, false]),
  (:greater, [false, false, true]),
  (:greater_or_equal, [false, true, true]),
  (:equal, [false, true, false]),
  (:unequal, [true, false, true]),
]

fn comparisons() -> List<Window> {
  var triangle = Triangle { window_size }, all = List<Window>()
  t = triangle.setting("t", vector([1.0]))
  for (operation, answers) in orders {
    for number, is_true in answers {
      s = triangle.setting("s", vector([F64(number)]))
      condition = triangle.g.apply(operation, [s, t])
      all.push(verdict(edit triangle, "{number} {operation} 1", condition, is_true))
    }
  }

  all
}

// Vectors of each size that differ in just one component, or in none.
fn equalities() -> List<Window> {
  var all = List<Window>()
  for size in 2..=4 {
    for odd in 0..=size {
      var triangle = Triangle { window_size }
      u = triangle.setting("u", vector(List.filled_by(size, at => F64(at + 1))))
      v = triangle.setting("v", vector(List.filled_by(size, at => {
        F64(if at == odd { at + 2 } else { at + 1 })
      })))

      title = "of size {size}, apart from component {odd}"
      all.push(verdict(edit triangle, "equal {title}", triangle.g.equal(u, v), odd == size))
      all.push(verdict(edit triangle, "unequal {title}", triangle.g.unequal(u, v), odd < size))
    }
  }

  all
}

fn logic() -> List<Window> {
  var triangle = Triangle { window_size }, all = List<Window>()
  for first in [false, true] {
    on = triangle.setting("on", truth(first))
    all.push(verdict(edit triangle, "not {first}", triangle.g.not(on), not first))
    for second in [false, true] {
      fixed = triangle.g.truth(second)
      all.push(
        verdict(edit triangle, "{first} and {second}", triangle.g.and(on, fixed), first and second)
      )
      all.push(
        verdict(edit triangle, "{first} or {second}", triangle.g.or(on, fixed), first or second)
      )
    }
  }

  all
}

// The side that isn't picked is infinite or NaN, whichever stage chooses.
fn unused_sides() -> List<Window> {
  var triangle = Triangle { window_size }, all = List<Window>()
  x = declare_x(edit triangle)
  s = triangle.setting("s", vector([0.0]))
  off = triangle.setting("on", truth(false))
  two = triangle.g.number(2.0)
  seven = triangle.g.number(7.0)

  root = triangle.g.sqrt(triangle.g.subtract(x, two))
  safe_root = triangle.g.choose(triangle.g.greater(x, two), root, seven)
  all.push(stripes(edit triangle, "a root", safe_root, [7.0, 7.0, (0.5).sqrt(), (1.5).sqrt()]))

  for kind, bad in [triangle.g.divide(x, s), triangle.g.divide(s, s), root] {
    for stage, never_true in [off, triangle.g.per_pixel(off), triangle.g.less(x, s)] {
      second = triangle.g.choose(never_true, bad, seven)
      first = triangle.g.choose(triangle.g.not(never_true), seven, bad)
      all.push(
        stripes(edit triangle, "bad side {kind} first, by condition {stage}", second, [7.0; 4])
      )
      all.push(
        stripes(edit triangle, "bad side {kind} second, by condition {stage}", first, [7.0; 4])
      )
    }
  }

  bad_matrix = triangle.g.divide(triangle.setting("m", Numbers { items: [7.0; 4], columns: 2 }), s)
  matrix = triangle.g.choose(off, bad_matrix, triangle.g.setting("m", :mat2))
  entry = triangle.g.swizzle(triangle.g.column(matrix, 1), "y")
  all + [stripes(edit triangle, "a bad matrix", entry, [7.0; 4])]
}

// Both choices are carried in two slots, and neither is in one.
fn two_choices() -> List<Window> {
  var triangle = Triangle { window_size }, all = List<Window>()
  p = declare_p(edit triangle)
  a = declare_a(edit triangle)
  doubled = triangle.g.multiply(a, triangle.setting("s", vector([2.0])))
  halved = triangle.g.multiply(a, triangle.setting("t", vector([0.5])))
  for (is_on, scale) in [(true, 2.0), (false, 0.5)] {
    on = triangle.setting("on", truth(is_on))
    first = triangle.g.sin(triangle.g.choose(on, doubled, a))
    color = triangle.g.add(first, triangle.g.sin(triangle.g.choose(on, a, halved)))
    for max_slots in [2, 1] {
      programs = triangle.g.split(p, [color], max_slots)
      all.push(triangle.window("two choices by {is_on} in {max_slots} slots", programs, (x, _) => {
        [a_at(x).map(part => part.sin() + (part * scale).sin())]
      }))
    }
  }

  all
}

fn edges() -> List<Window> {
  var triangle = Triangle { window_size }
  x = declare_x(edit triangle)
  is_left = triangle.g.less(x, triangle.g.number(2.0))
  step = triangle.g.choose(is_left, triangle.g.number(0.0), triangle.g.number(1.0))
  sharp = stripes(edit triangle, "each pixel decides", step, [0.0, 0.0, 1.0, 1.0])
  ramp = triangle.g.per_vertex(step)
  smooth = stripes(edit triangle, "each corner decides", ramp, [0.0625, 0.1875, 0.3125, 0.4375])

  // Taking the second corner alone from this makes the triangle twice as wide, which halves x.
  a = triangle.attribute("a", :vec4, List.filled(3, [7.0, -1.0, 0.0, 1.0]))
  p = declare_p(edit triangle)
  position = triangle.g.choose(is_left, p, a)
  color = triangle.g.swizzle(x, "xxxx")
  stretched = triangle.window("a chosen position", triangle.g.split(position, [color]), (at, _) => {
    grays([0.25, 0.75, 1.25, 1.75], at)
  })

  [sharp, smooth, stretched]
}

// Both sides are carried in four slots, and only `a` is in three.
fn faces() -> List<Window> {
  var triangle = Triangle { window_size }, all = List<Window>()
  p = declare_p(edit triangle)
  a = declare_a(edit triangle)
  side = triangle.g.choose(triangle.g.front_facing(), a, triangle.g.negate(a))
  color = triangle.g.add(side, triangle.g.pixel_position())
  for sign in [1.0, -1.0] {
    for max_slots in [4, 3] {
      programs = triangle.g.split(p, [color], max_slots)
      all.push(triangle.window("side {sign} in {max_slots} slots", programs, (x, y) => {
        place = [x, y, 0.5, 1.0]
        [List.filled_by(4, at => sign * a_at(x)[at] + place[at])]
      }))
    }

    for _, edit corners in triangle.inputs { corners.reverse() }
  }

  all
}

fn cut_outs() -> List<Window> {
  var triangle = Triangle { window_size }, all = List<Window>()
  p = declare_p(edit triangle)
  x = declare_x(edit triangle)

  // The pixels read the left texels in the left half of the window, and the right ones in the
  // right.
  uv = triangle.attribute("uv", :vec2, [[-1.5, 0.0], [6.5, 0.0], [-1.5, 1.0]])
  leaf = triangle.setting("leaf", Texture { alpha: 0.0, right_alpha: 1.0 }.numbers())
  alpha = triangle.g.swizzle(triangle.g.sample(leaf, uv), "a")
  is_hole = triangle.g.less(alpha, triangle.setting("s", vector([0.5])))
  all.push(triangle.window("a shadow", triangle.g.split(p, [], cut_out: is_hole), (at, _) => {
    if at < 2.0 { none } else { some([]) }
  }))

  // The cut-out is built first, so that the order of the graph's steps can't put it last.
  is_first = triangle.g.less(x, triangle.g.number(1.0))
  slope = triangle.g.dx(triangle.g.multiply(x, x))
  slopes = [2.0, 2.0, 6.0, 6.0]
  all.push(stripes(edit triangle, "slopes", slope, slopes))

  color = triangle.g.swizzle(slope, "xxxx")
  conditions: List<(Value, F64)> = [
    (is_first, 1.0),
    (triangle.g.less(slope, triangle.g.number(4.0)), 2.0),
    (triangle.g.truth(false), 0.0),
    (triangle.g.truth(true), 4.0),
    (triangle.setting("off", truth(false)), 0.0),
    (triangle.setting("on", truth(true)), 4.0),
    (triangle.g.front_facing(), 4.0),
  ]

  for index, (cut_out, edge) in conditions {
    programs = triangle.g.split(p, [color], cut_out: cut_out)
    all.push(triangle.window("slopes with cut-out {index}", programs, (at, _) => {
      if at < edge { none } else { grays(slopes, at) }
    }))
  }

  all
}

// A color pass, and a shadow pass that doesn't use the normal. Reading the normal in place of uv
// would drop no pixel.
pub fn leaf_passes() -> List<Window> {
  var triangle = Triangle { window_size }
  p = declare_p(edit triangle, location: 0)
  normal = triangle.attribute("normal", :vec3, List.filled(3, [1.0, 0.5, 0.25]), location: 1)
  uv = triangle.attribute("uv", :vec2, [[-1.5, 0.0], [6.5, 0.0], [-1.5, 1.0]], location: 2)
  leaf = triangle.setting("leaf", Texture { alpha: 0.0, right_alpha: 1.0 }.numbers())
  alpha = triangle.g.swizzle(triangle.g.sample(leaf, uv), "a")
  is_hole = triangle.g.less(alpha, triangle.g.number(0.5))
  color = triangle.g.join([normal, alpha])
  [
    triangle.window("a leaf", triangle.g.split(p, [color], cut_out: is_hole), (at, _) => {
      if at < 2.0 { none } else { some([[1.0, 0.5, 0.25, 1.0]]) }
    }),
    triangle.window("a leaf's shadow", triangle.g.split(p, [], cut_out: is_hole), (at, _) => {
      if at < 2.0 { none } else { some([]) }
    }),
  ]
}

// Only a driver can draw this, since the model doesn't choose levels. From one column to the next,
// the place moves by at least two texels, so each pixel that's left reads the second level.
pub fn levels_beside_a_cut_out() -> Window {
  var triangle = Triangle { window_size }
  p = declare_p(edit triangle)
  x = declare_x(edit triangle)
  is_first = triangle.g.less(x, triangle.g.number(1.0))
  image = triangle.setting("image", Texture { alpha: 1.0, levels: 2 }.numbers())
  texel = triangle.g.sample(image, triangle.g.swizzle(triangle.g.multiply(x, x), "xx"))
  programs = triangle.g.split(p, [texel], cut_out: is_first)
  triangle.window("levels beside a cut-out", programs, (at, _) => {
    if at < 1.0 { none } else { grays([-1.0; 4], at) }
  })
}
