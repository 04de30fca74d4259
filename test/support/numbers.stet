// What each operation works out to, written from the GLSL ES 3.00 specification. Where that leaves
// a result undefined, this gives NaN.
import shaderstages { Operation, Type }

// A float, a vector, a matrix in column order, a condition or a texture. No vector has more than
// one column, and the last two have none.
pub data Numbers { items: List<F64>, columns: Size = 1, texture: Texture? = none }

// In the base level, a 2D or 3D texture has two texels a side, which are filtered, and whose colors
// are their coordinates. A cube's red is the number of the face. Any second level is all -1.
pub data Texture {
  type: Type = :texture_2d,
  alpha: F64,
  right_alpha: F64? = none,  // That of the right-hand texels, if it's different.
  levels: Size = 1,
}

pub fn vector(items: [F64]) -> Numbers { Numbers { items } }

pub fn Texture.numbers(self) -> Numbers { Numbers { items: [], columns: 0, texture: self } }

pub fn truth(is_true: Bool) -> Numbers {
  Numbers { items: [if is_true { 1.0 } else { 0.0 }], columns: 0 }
}

pub fn Numbers.is_true(self) -> Bool {
  require @type() == :condition

  self == truth(true)
}

pub fn Numbers.rows(self) -> Size { @items.size / @columns }

pub fn Numbers.type(self) -> Type? {
  if @texture is some(texture) { return texture.type }
  if @columns == 0 { return :condition }
  Type.all.first_where(type => type.columns == @columns and type.components() == @items.size)
}

pub fn Numbers.as_texture(self) -> Texture { @texture else panic("that isn't a texture") }

pub fn Numbers.column(self, index: Int) -> Numbers {
  if not 0 <= index < @columns { panic("there's no column {index}") }
  vector(@items[index * @rows()..(index + 1) * @rows()])
}

pub fn Numbers.swizzle(self, letters: Str) -> Numbers {
  if not 1 <= letters.size <= 4 { panic("a swizzle has one to four letters") }
  set = if "rgba".has(letters[0]) { "rgba" } else { "xyzw" }
  vector(letters.bytes.map(letter => {
    @items[set.first_bytes(@items.size).find(letter) else panic("{letters} aren't all components")]
  }))
}

pub fn Numbers.upper_left(self, size: Size) -> Numbers {
  if not 2 <= size <= @columns { panic("there's no corner of size {size}") }
  square(size, (column, row) => @entry(column, row))
}

// The largest difference between two components, or infinity if either has a NaN.
pub fn Numbers.gap_to(self, other: Numbers) -> F64 {
  require @items.size == other.items.size

  var gap = 0.0
  for at, x in @items { gap = max(gap, (x - other.items[at]).abs()) }
  if gap.is_nan() { F64.infinity() } else { gap }
}

pub fn weighted_sum(values: [Numbers], weights: [F64]) -> Numbers {
  by_component(values, xs => dot(xs, weights))
}

pub fn evaluate(operation: Operation, operands: [Numbers]) -> Numbers {
  a = operands[0]
  b = operands[min(1, operands.size - 1)]
  match operation {
    :multiply if a.items.size > 1 and b.items.size > 1 and a.columns * b.columns > 1 =>
      product(a, b)
    :length => length(a)
    :distance => length(weighted_sum([a, b], [1.0, -1.0]))
    :dot => vector([dot(a.items, b.items)])
    :cross => vector(List.filled_by(3, at => {
      a.items[(at + 1) % 3] * b.items[(at + 2) % 3] - a.items[(at + 2) % 3] * b.items[(at + 1) % 3]
    }))
    :normalize => by_component([a, length(a)], xs => xs[0] / xs[1])
    :reflect => weighted_sum([a, b], [1.0, -2.0 * dot(a.items, b.items)])
    :refract => refract(a, b, operands[2].items[0])
    :join => vector(operands.flat_map(operand => operand.items))
    :matrix => Numbers {
      items: operands.flat_map(operand => operand.items),
      columns: operands.size,
    }
    :transpose => square(a.columns, (column, row) => a.entry(row, column))
    :inverse => square(a.columns, (column, row) => cofactor(a, row, column) / determinant(a))
    :determinant => vector([determinant(a)])
    :sample => sample(a.as_texture(), b.items)
    :sample_level => sample_level(a.as_texture(), b.items, operands[2].items[0])
    :choose => if a.is_true() { b } else { operands[2] }
    :less => truth(a.items[0] < b.items[0])
    :less_or_equal => truth(a.items[0] <= b.items[0])
    :greater => truth(a.items[0] > b.items[0])
    :greater_or_equal => truth(a.items[0] >= b.items[0])
    :equal => truth(a.gap_to(b) == 0.0)
    :unequal => truth(a.gap_to(b) > 0.0)
    :and => truth(a.is_true() and b.is_true())
    :or => truth(a.is_true() or b.is_true())
    :not => truth(not a.is_true())
    else => by_component(operands, xs => evaluate_component(operation, xs))
  }
}

fn evaluate_component(operation: Operation, operands: [F64]) -> F64 {
  match (operation, operands) {
    (:add, [x, y]) => x + y
    (:subtract, [x, y]) => x - y
    (:multiply, [x, y]) => x * y
    (:divide, [x, y]) => x / y
    (:negate, [x]) => -x
    (:abs, [x]) => x.abs()
    (:sign, [x]) => x.sign()
    (:floor, [x]) => x.floor()
    (:ceil, [x]) => x.ceil()
    (:fract, [x]) => x - x.floor()
    (:sqrt, [x]) => x.sqrt()
    (:exp, [x]) => x.exp()
    (:log, [x]) => x.ln()
    (:sin, [x]) => x.sin()
    (:cos, [x]) => x.cos()
    (:tan, [x]) => x.tan()
    (:asin, [x]) => x.asin()
    (:acos, [x]) => x.acos()
    (:atan2, [y, x]) => y.atan2(x)
    (:pow, [x, y]) => if x > 0.0 { x.pow(y) } else { F64.nan() }
    (:mod, [x, y]) => x - y * (x / y).floor()
    (:min, [x, y]) => min(x, y)
    (:max, [x, y]) => max(x, y)
    (:step, [edge, x]) => if x < edge { 0.0 } else { 1.0 }
    (:clamp, [x, low, high]) => if low <= high { min(max(x, low), high) } else { F64.nan() }
    (:mix, [x, y, weight]) => x * (1.0 - weight) + y * weight
    (:smoothstep, [low, high, x]) => {
      t = ((x - low) / (high - low)).clamp(0.0, 1.0)
      if low < high { t * t * (3.0 - 2.0 * t) } else { F64.nan() }
    }
    else => panic("{operation} can't be worked out from one pixel's components")
  }
}

// Given two levels, each driver has its own way to choose between them.
fn sample(texture: Texture, at: [F64]) -> Numbers {
  if texture.levels == 1 { base_level(texture, at) } else { vector([F64.nan(); 4]) }
}

// A second level is blended with the base level.
fn sample_level(texture: Texture, at: [F64], level: F64) -> Numbers {
  share = level.clamp(0.0, F64(texture.levels - 1))
  weighted_sum([base_level(texture, at), vector([-1.0])], [1.0 - share, share])
}

fn base_level(texture: Texture, at: [F64]) -> Numbers {
  alpha = texture.alpha
  if texture.type is :texture_cube {
    axis = at.find_max_by(x => x.abs()) else panic("a direction has components")
    return vector([F64(2 * axis) + (if at[axis] < 0.0 { 1.0 } else { 0.0 }), 0.0, 0.0, alpha])
  }

  color = List.filled_by(3, axis => (2.0 * (at.get(axis) else 0.0) - 0.5).clamp(0.0, 1.0))
  right_alpha = texture.right_alpha else alpha
  vector(color + [alpha + (right_alpha - alpha) * color[0]])
}

fn length(a: Numbers) -> Numbers { vector([dot(a.items, a.items).sqrt()]) }

fn refract(incident: Numbers, normal: Numbers, eta: F64) -> Numbers {
  cosine = dot(incident.items, normal.items)
  k = 1.0 - eta * eta * (1.0 - cosine * cosine)
  weighted_sum(
    [incident, normal],
    if k < 0.0 { [0.0, 0.0] } else { [eta, -eta * cosine - k.sqrt()] },
  )
}

fn product(a: Numbers, b: Numbers) -> Numbers {
  if a.columns == 1 {
    return vector(List.filled_by(b.columns, at => dot(a.items, b.column(at).items)))
  }

  columns = List.filled_by(a.columns, at => a.column(at))
  items = List.filled_by(b.columns, at => weighted_sum(columns, b.column(at).items).items).join([])
  Numbers { items, columns: b.columns }
}

fn determinant(matrix: Numbers) -> F64 {
  if matrix.columns == 1 { return matrix.items[0] }

  // allow(may-not-terminate): each minor has one column fewer
  dot(matrix.column(0).items, List.filled_by(matrix.columns, row => cofactor(matrix, 0, row)))
}

fn cofactor(matrix: Numbers, column: Int, row: Int) -> F64 {
  minor = square(matrix.columns - 1, (c, r) => {
    matrix.entry(if c < column { c } else { c + 1 }, if r < row { r } else { r + 1 })
  })

  if (column + row) % 2 == 0 { determinant(minor) } else { -determinant(minor) }
}

fn Numbers.entry(self, column: Int, row: Int) -> F64 { @items[column * @rows() + row] }

fn square(size: Size, entry: fn(Int, Int) -> F64) -> Numbers {
  Numbers { items: List.filled_by(size * size, at => entry(at / size, at % size)), columns: size }
}

fn dot(a: [F64], b: [F64]) -> F64 {
  var total = 0.0
  for at, x in a { total += x * b[at] }
  total
}

// A float stands for every component.
fn by_component(operands: [Numbers], combine: fn([F64]) -> F64) -> Numbers {
  widest = operands.max_by(operand => operand.items.size) else panic("there's an operand")
  items = List.filled_by(widest.items.size, at => {
    combine(operands.map(operand => operand.items[if operand.items.size == 1 { 0 } else { at }]))
  })

  Numbers { items, columns: widest.columns }
}
