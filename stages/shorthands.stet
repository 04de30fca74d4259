// A method for each operation, so that `g.dot(a, b)` is short for `g.apply(:dot, [a, b])`.
part of graphs

// Puts floats and vectors end to end, as `vec4(color, 1.0)` does.
pub fn Graph.join(edit self, parts: [Value]) -> Value fails Problem { @apply(:join, parts) }

pub fn Graph.matrix(edit self, columns: [Value]) -> Value fails Problem { @apply(:matrix, columns) }

// Arithmetic. A float stands for every component of the other operand.

pub fn Graph.add(edit self, a: Value, b: Value) -> Value fails Problem { @apply(:add, [a, b]) }

pub fn Graph.subtract(edit self, a: Value, b: Value) -> Value fails Problem {
  @apply(:subtract, [a, b])
}

// A matrix with a matrix or a vector gives their product, and the rest go by component.
pub fn Graph.multiply(edit self, a: Value, b: Value) -> Value fails Problem {
  @apply(:multiply, [a, b])
}

pub fn Graph.divide(edit self, a: Value, b: Value) -> Value fails Problem {
  @apply(:divide, [a, b])
}

pub fn Graph.negate(edit self, x: Value) -> Value fails Problem { @apply(:negate, [x]) }

// Functions of each component. Any operand may be a float, which stands for them all. Those that
// jump, such as `step` and `floor`, can go either way at a threshold, as a comparison can.

pub fn Graph.abs(edit self, x: Value) -> Value fails Problem { @apply(:abs, [x]) }
pub fn Graph.sign(edit self, x: Value) -> Value fails Problem { @apply(:sign, [x]) }
pub fn Graph.floor(edit self, x: Value) -> Value fails Problem { @apply(:floor, [x]) }
pub fn Graph.ceil(edit self, x: Value) -> Value fails Problem { @apply(:ceil, [x]) }
pub fn Graph.fract(edit self, x: Value) -> Value fails Problem { @apply(:fract, [x]) }
pub fn Graph.sqrt(edit self, x: Value) -> Value fails Problem { @apply(:sqrt, [x]) }
pub fn Graph.exp(edit self, x: Value) -> Value fails Problem { @apply(:exp, [x]) }
pub fn Graph.log(edit self, x: Value) -> Value fails Problem { @apply(:log, [x]) }
pub fn Graph.sin(edit self, x: Value) -> Value fails Problem { @apply(:sin, [x]) }
pub fn Graph.cos(edit self, x: Value) -> Value fails Problem { @apply(:cos, [x]) }
pub fn Graph.tan(edit self, x: Value) -> Value fails Problem { @apply(:tan, [x]) }
pub fn Graph.asin(edit self, x: Value) -> Value fails Problem { @apply(:asin, [x]) }
pub fn Graph.acos(edit self, x: Value) -> Value fails Problem { @apply(:acos, [x]) }
pub fn Graph.atan2(edit self, y: Value, x: Value) -> Value fails Problem { @apply(:atan2, [y, x]) }

pub fn Graph.pow(edit self, x: Value, exponent: Value) -> Value fails Problem {
  @apply(:pow, [x, exponent])
}

pub fn Graph.mod(edit self, x: Value, y: Value) -> Value fails Problem { @apply(:mod, [x, y]) }
pub fn Graph.min(edit self, a: Value, b: Value) -> Value fails Problem { @apply(:min, [a, b]) }
pub fn Graph.max(edit self, a: Value, b: Value) -> Value fails Problem { @apply(:max, [a, b]) }

pub fn Graph.step(edit self, edge: Value, x: Value) -> Value fails Problem {
  @apply(:step, [edge, x])
}

pub fn Graph.clamp(edit self, x: Value, low: Value, high: Value) -> Value fails Problem {
  @apply(:clamp, [x, low, high])
}

pub fn Graph.mix(edit self, from: Value, to: Value, weight: Value) -> Value fails Problem {
  @apply(:mix, [from, to, weight])
}

pub fn Graph.smoothstep(edit self, low: Value, high: Value, x: Value) -> Value fails Problem {
  @apply(:smoothstep, [low, high, x])
}

// How much a value changes from one pixel to the next.

pub fn Graph.dx(edit self, x: Value) -> Value fails Problem { @apply(:dx, [x]) }
pub fn Graph.dy(edit self, x: Value) -> Value fails Problem { @apply(:dy, [x]) }

// Geometry.

pub fn Graph.length(edit self, vector: Value) -> Value fails Problem { @apply(:length, [vector]) }

pub fn Graph.distance(edit self, a: Value, b: Value) -> Value fails Problem {
  @apply(:distance, [a, b])
}

pub fn Graph.dot(edit self, a: Value, b: Value) -> Value fails Problem { @apply(:dot, [a, b]) }
pub fn Graph.cross(edit self, a: Value, b: Value) -> Value fails Problem { @apply(:cross, [a, b]) }

pub fn Graph.normalize(edit self, vector: Value) -> Value fails Problem {
  @apply(:normalize, [vector])
}

pub fn Graph.reflect(edit self, incident: Value, normal: Value) -> Value fails Problem {
  @apply(:reflect, [incident, normal])
}

pub fn Graph.refract(edit self, incident: Value, normal: Value, eta: Value) -> Value fails Problem {
  @apply(:refract, [incident, normal, eta])
}

// Matrices.

pub fn Graph.transpose(edit self, matrix: Value) -> Value fails Problem {
  @apply(:transpose, [matrix])
}

pub fn Graph.inverse(edit self, matrix: Value) -> Value fails Problem { @apply(:inverse, [matrix]) }

pub fn Graph.determinant(edit self, matrix: Value) -> Value fails Problem {
  @apply(:determinant, [matrix])
}

// Textures.

// A vertex has no neighbors to choose a mipmap level by, so there this reads the base level.
pub fn Graph.sample(edit self, texture: Value, at: Value) -> Value fails Problem {
  @apply(:sample, [texture, at])
}

pub fn Graph.sample_level(edit self, texture: Value, at: Value, level: Value) -> Value
    fails Problem {
  @apply(:sample_level, [texture, at, level])
}

// Comparisons of two floats. Interpolated values are rounded, so any comparison of them can go
// either way at its threshold. How a NaN compares is left to the device.

pub fn Graph.less(edit self, a: Value, b: Value) -> Value fails Problem { @apply(:less, [a, b]) }

pub fn Graph.less_or_equal(edit self, a: Value, b: Value) -> Value fails Problem {
  @apply(:less_or_equal, [a, b])
}

pub fn Graph.greater(edit self, a: Value, b: Value) -> Value fails Problem {
  @apply(:greater, [a, b])
}

pub fn Graph.greater_or_equal(edit self, a: Value, b: Value) -> Value fails Problem {
  @apply(:greater_or_equal, [a, b])
}

// Two floats, or two vectors of one size, are equal when all their components are.

pub fn Graph.equal(edit self, a: Value, b: Value) -> Value fails Problem { @apply(:equal, [a, b]) }

pub fn Graph.unequal(edit self, a: Value, b: Value) -> Value fails Problem {
  @apply(:unequal, [a, b])
}

// Conditions.

pub fn Graph.and(edit self, a: Value, b: Value) -> Value fails Problem { @apply(:and, [a, b]) }
pub fn Graph.or(edit self, a: Value, b: Value) -> Value fails Problem { @apply(:or, [a, b]) }
pub fn Graph.not(edit self, a: Value) -> Value fails Problem { @apply(:not, [a]) }

// Gives `first` where the condition is true, and `second` elsewhere. Those have one type, which can
// be any but a texture. The other one has no effect, even if it's infinite or NaN.
pub fn Graph.choose(edit self, condition: Value, first: Value, second: Value) -> Value
    fails Problem {
  @apply(:choose, [condition, first, second])
}
