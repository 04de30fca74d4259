// Shows that what `Operation.is_linear` allows can't change the picture. Only proofs are here.
//
// The operations are restated from GLSL for vec3s, in exact arithmetic on whole numbers. Nothing in
// that is built from the table that it checks.
import ./operations { Operation }

// What a number is when it's worked out at each corner of a triangle, and at one pixel.
pub spec data Number { a: Int, b: Int, c: Int, pixel: Int }

pub spec data Vector { x: Number, y: Number, z: Number }

// How much two of the corners count at that pixel. With perspective or without, the three weights
// add up to 1.
pub spec data Weights { b: Int, c: Int }

// If interpolating gives the right operands, it gives the right result.
pub proof fn moving_changes_nothing(
  operation: Operation,
  p: Vector,
  q: Vector,
  r: Vector,
  varies: [Bool],
  weights: Weights,
) {
  require varies.size <= 3, operation.is_linear(varies)
  require p.interpolates(weights), p.is_steady() or varies.get(0) == true
  require q.interpolates(weights), q.is_steady() or varies.get(1) == true
  require r.interpolates(weights), r.is_steady() or varies.get(2) == true
  claim evaluate(operation, p, q, r) is some(answer) and answer.interpolates(weights) by {
    cases operation
  }
}

// This is none for an operation that's never linear.
spec fn evaluate(operation: Operation, p: Vector, q: Vector, r: Vector) -> Vector? {
  match operation {
    :add => p.plus(q)
    :subtract => p.plus(q.negated())
    :multiply => p.times(q)
    :divide => p.times(Vector { x: q.x.reciprocal(), y: q.y.reciprocal(), z: q.z.reciprocal() })
    :negate => p.negated()
    :mix => p.plus(q.plus(p.negated()).times(r))
    :dot => p.dot(q)
    :cross => p.times(q.turned()).plus(p.turned().times(q).negated()).turned()
    :reflect => p.plus(q.plus(q).times(q.dot(p)).negated())
    :choose => Vector { x: p.x.choose(q.x, r.x), y: p.x.choose(q.y, r.y), z: p.x.choose(q.z, r.z) }
    // These only pick components.
    :join | :matrix | :transpose => Vector { x: p.x, y: q.x, z: r.x }
    else => none
  }
}

spec fn Vector.interpolates(self, weights: Weights) -> Bool {
  @x.interpolates(weights) and @y.interpolates(weights) and @z.interpolates(weights)
}

spec fn Vector.is_steady(self) -> Bool { @x.is_steady() and @y.is_steady() and @z.is_steady() }

spec fn Vector.plus(self, other: Vector) -> Vector {
  Vector { x: @x.plus(other.x), y: @y.plus(other.y), z: @z.plus(other.z) }
}

spec fn Vector.times(self, other: Vector) -> Vector {
  Vector { x: @x.times(other.x), y: @y.times(other.y), z: @z.times(other.z) }
}

spec fn Vector.negated(self) -> Vector {
  Vector { x: @x.negated(), y: @y.negated(), z: @z.negated() }
}

spec fn Vector.turned(self) -> Vector { Vector { x: @y, y: @z, z: @x } }

// A float is like a vec3 whose components are equal.
spec fn Vector.dot(self, other: Vector) -> Vector {
  products = @times(other)
  total = products.x.plus(products.y).plus(products.z)
  Vector { x: total, y: total, z: total }
}

spec fn Number.interpolates(self, weights: Weights) -> Bool {
  opaque

  claim if @is_steady() { result }

  @pixel == @a + weights.b * (@b - @a) + weights.c * (@c - @a)
}

spec fn Number.is_steady(self) -> Bool { @a == @pixel and @b == @pixel and @c == @pixel }

spec fn Number.plus(self, other: Number) -> Number {
  opaque

  claim if @is_steady() and other.is_steady() { result.is_steady() }
  claim every weights: Weights {
    if @interpolates(weights) and other.interpolates(weights) { result.interpolates(weights) }
  }

  Number { a: @a + other.a, b: @b + other.b, c: @c + other.c, pixel: @pixel + other.pixel }
}

spec fn Number.times(self, other: Number) -> Number {
  opaque

  claim if @is_steady() and other.is_steady() { result.is_steady() }
  claim every weights: Weights {
    if @interpolates(weights) and other.is_steady() { result.interpolates(weights) }
  }

  claim every weights: Weights {
    if @is_steady() and other.interpolates(weights) { result.interpolates(weights) }
  }

  Number { a: @a * other.a, b: @b * other.b, c: @c * other.c, pixel: @pixel * other.pixel }
}

// As a condition, a number is true wherever it isn't 0.
spec fn Number.choose(self, first: Number, second: Number) -> Number {
  Number {
    a: if @a != 0 { first.a } else { second.a },
    b: if @b != 0 { first.b } else { second.b },
    c: if @c != 0 { first.c } else { second.c },
    pixel: if @pixel != 0 { first.pixel } else { second.pixel },
  }
}

spec fn Number.negated(self) -> Number { @times(Number { a: -1, b: -1, c: -1, pixel: -1 }) }

spec fn Number.reciprocal(self) -> Number {
  Number { a: millionths(@a), b: millionths(@b), c: millionths(@c), pixel: millionths(@pixel) }
}

// 1 / n, scaled up to be a whole number. The 0 is only a placeholder: a card gives an infinity
// there, which can't be interpolated, so this shows nothing about a division by zero.
spec fn millionths(n: Int) -> Int {
  if n == 0 { 0 } else { 1_000_000 / n }
}
