// Draws the pictures that were worked out by hand, as a graphics card would.
import /test/support/interpreter { Variables, declarations, is_dropped, run }
import /test/support/numbers { Numbers, truth, vector, weighted_sum }
import /test/support/windows { Pixel, Window, window_size, windows }

data Point { x: F64, y: F64 }

// Twice a triangle's area, which is positive if its corners go counterclockwise.
fn area(a: Point, b: Point, c: Point) -> F64 {
  (b.x - a.x) * (c.y - a.y) - (c.x - a.x) * (b.y - a.y)
}

// None of these triangles has any perspective or depth.
fn on_screen(position: Numbers) -> Point {
  [x, y, z, w] = position.items else panic("a position is a vec4")
  expect (z, w) == (0.0, 1.0)
  Point { x: (x + 1.0) * F64(window_size) / 2.0, y: (y + 1.0) * F64(window_size) / 2.0 }
}

fn supplies(window: Window, corner: Int) -> Variables {
  Map.of(window.programs.inputs, input => (input.identifier, window.inputs[input.name][corner]))
}

// What the pixel program is given at a pixel's center.
fn pixel_supplies(window: Window, corners: [Variables], center: Point) -> Variables {
  [a, b, c] = corners.map(corner => on_screen(corner["gl_Position"])) else panic("three corners")
  parts = [area(center, b, c), area(a, center, c), area(a, b, center)]
  weights = parts.map(part => part / area(a, b, c))
  expect weights.all(weight => weight > 0.0)

  var supplied = supplies(window, 0)
  supplied.retain((name, _) => name.starts_with("u_"))
  supplied["gl_FragCoord"] = vector([center.x, center.y, 0.5, 1.0])
  supplied["gl_FrontFacing"] = truth(area(a, b, c) > 0.0)
  for slot in declarations(window.programs.pixel).filter(line => line.qualifier == "in") {
    supplied[slot.name] = weighted_sum(corners.map(corner => corner[slot.name]), weights)
  }

  supplied
}

// Differences are taken within a block of 2 by 2 pixels, so the whole block is run.
fn pixel_at(window: Window, corners: [Variables], column: Int, row: Int) -> Pixel {
  block = run(window.programs.pixel, List.filled_by(4, at => {
    x = F64(column - column % 2 + at % 2) + 0.5
    y = F64(row - row % 2 + at / 2) + 0.5
    pixel_supplies(window, corners, Point { x, y })
  }))

  variables = block[2 * (row % 2) + column % 2]
  if is_dropped(variables) { return none }
  outputs = declarations(window.programs.pixel).filter(line => line.qualifier == "out")
  outputs.map(output => variables[output.name].items)
}

fn are_close(drawn: Pixel, expected: Pixel) -> Bool {
  (some(colors), some(others)) = (drawn, expected) else return drawn == expected
  colors.size == others.size and vector(colors.join([])).gap_to(vector(others.join([]))) < 1e-9
}

fn describe(pixel: Pixel) -> Text { pixel.map(colors => "{colors}") else "dropped" }

test "conditions, choices and cut-outs give the pictures that were worked out by hand" {
  for window in windows() {
    corners = run(window.programs.vertex, List.filled_by(3, corner => supplies(window, corner)))
    for at, expected in window.pixels {
      drawn = pixel_at(window, corners, at % window_size, at / window_size)
      if not are_close(drawn, expected) {
        panic("{window.title}: pixel {at} is {describe(drawn)}, and not {describe(expected)}")
      }
    }
  }
}
