// Draws the pictures that were worked out by hand, as a graphics card would.
import /test/support/interpreter { Variables, declared_as, is_dropped }
import /test/support/numbers { Numbers, vector }
import /test/support/pipeline { Spot, run_corners, run_pixels }
import /test/support/triangles { Pixel, Window }
import /test/support/windows { window_size, windows }

data Point { x: F64, y: F64 }

// Twice a triangle's area, which is positive if its corners go counterclockwise.
fn area(a: Point, b: Point, c: Point) -> F64 {
  (b.x - a.x) * (c.y - a.y) - (c.x - a.x) * (b.y - a.y)
}

// None of these triangles has any perspective or depth.
fn on_screen(position: Numbers) -> Point {
  [x, y, z, w] = position.items else panic("a position is a vec4")
  expect (z, w) == (0.0, 1.0)
  Point { x: (x + 1.0) * F64(window_size) / 2.0, y: (y + 1.0) * F64(window_size) / 2.0 }
}

fn spot_at(corners: [Variables], center: Point) -> Spot {
  [a, b, c] = corners.map(corner => on_screen(corner["gl_Position"])) else panic("three corners")
  parts = [area(center, b, c), area(a, center, c), area(a, b, center)]
  weights = parts.map(part => part / area(a, b, c))
  expect weights.all(weight => weight > 0.0)

  pixel_position = vector([center.x, center.y, 0.5, 1.0])
  Spot { weights, pixel_position, is_front_facing: area(a, b, c) > 0.0 }
}

// Differences are taken within a block of 2 by 2 pixels, so the whole block is run.
fn pixel_at(window: Window, corners: [Variables], column: Int, row: Int) -> Pixel {
  spots = List.filled_by(4, at => {
    x = F64(column - column % 2 + at % 2) + 0.5
    y = F64(row - row % 2 + at / 2) + 0.5
    spot_at(corners, Point { x, y })
  })

  block = run_pixels(window.programs, window.inputs, corners, spots)
  variables = block[2 * (row % 2) + column % 2]
  if is_dropped(variables) { return none }
  declared_as("out", window.programs.pixel).map(output => variables[output.name].items)
}

fn are_close(drawn: Pixel, expected: Pixel) -> Bool {
  (some(colors), some(others)) = (drawn, expected) else return drawn == expected
  colors.size == others.size and vector(colors.join([])).gap_to(vector(others.join([]))) < 1e-9
}

fn describe(pixel: Pixel) -> Text { pixel.map(colors => "{colors}") else "dropped" }

test "conditions, choices and cut-outs give the pictures that were worked out by hand" {
  for window in windows() {
    corners = run_corners(window.programs, window.inputs)
    for at, expected in window.pixels {
      drawn = pixel_at(window, corners, at % window_size, at / window_size)
      if not are_close(drawn, expected) {
        panic("{window.title}: pixel {at} is {describe(drawn)}, and not {describe(expected)}")
      }
    }
  }
}
