// Describes a picture that was worked out by hand: one triangle, which covers a square window.
import shaderstages { Graph, Programs, Type, Value }
import ./numbers { Numbers }
import ./pipeline { Inputs }

// A color for each render target, or none if the pixel is dropped.
pub type Pixel = List<List<F64>>?

// The pixels that the programs should draw, in rows from the bottom.
pub data Window { title: Text, programs: Programs, inputs: Inputs, pixels: List<Pixel> }

// A graph, and what each of its inputs is at the triangle's corners.
pub data Triangle { window_size: Size, g: Graph = Graph.new(), inputs: Inputs = Map() }

// The positions of a triangle that shows its front, with no perspective or depth.
pub const flat_corners: List<List<F64>> = [
  [-1.0, -1.0, 0.0, 1.0],
  [3.0, -1.0, 0.0, 1.0],
  [-1.0, 3.0, 0.0, 1.0],
]

pub fn Triangle.attribute(
  edit self,
  name: Str,
  type: Type,
  corners: [List<F64>],
  location: Size? = none,
) -> Value {
  @inputs[name] = corners.map(items => Numbers { items, columns: type.columns })
  @g.attribute(name, type, location)
}

pub fn Triangle.setting(edit self, name: Str, numbers: Numbers) -> Value {
  @inputs[name] = List.filled(3, numbers)
  @g.setting(name, numbers.type() else panic("{name} has no type"))
}

// `pixel_at` takes the pixel's center.
pub fn Triangle.window(
  self,
  title: Str,
  programs: Programs,
  pixel_at: fn(F64, F64) -> Pixel,
) -> Window {
  pixels = List.filled_by(@window_size * @window_size, at => {
    pixel_at(F64(at % @window_size) + 0.5, F64(at / @window_size) + 0.5)
  })

  Window { title, programs, inputs: @inputs, pixels }
}

// The float fills all of the one color. `row` has what it should be in each column.
pub fn Triangle.stripes(
  edit self,
  title: Str,
  position: Value,
  float: Value,
  row: [F64],
) -> Window {
  color = @g.swizzle(float, "xxxx")
  @window(title, @g.split(position, [color]), (x, _) => grays(row, x))
}

pub fn grays(row: [F64], x: F64) -> Pixel {
  [List.filled(4, row[x.to_int() else panic("no column")])]
}
