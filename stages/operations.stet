// The calculations that a graph can hold, and the types that each accepts.
import ./types { Type, matrix_of, vector_of }

// Operations that share a signature accept the same types of operand.
type Signature =
  | each(count: Int)  // Vectors of one size, by component. A float stands for all the components.
  | same(count: Int)  // Vectors of one size, as a whole.
  | measure(count: Int)  // The same, but the result is a float.
  | arithmetic
  | product
  | negation
  | cross
  | refraction
  | join
  | matrix
  | matrix_to_matrix
  | matrix_to_float
  | sample
  | sample_level

// Each means what it does in GLSL.
pub table Operation | signature: Signature {
  add               | :arithmetic
  subtract          | :arithmetic
  multiply          | :product
  divide            | :arithmetic
  negate            | :negation
  abs               | :each(1)
  sign              | :each(1)
  floor             | :each(1)
  ceil              | :each(1)
  fract             | :each(1)
  sqrt              | :each(1)
  exp               | :each(1)
  log               | :each(1)
  sin               | :each(1)
  cos               | :each(1)
  tan               | :each(1)
  asin              | :each(1)
  acos              | :each(1)
  atan2             | :each(2)
  pow               | :each(2)
  mod               | :each(2)
  min               | :each(2)
  max               | :each(2)
  step              | :each(2)
  clamp             | :each(3)
  mix               | :each(3)
  smoothstep        | :each(3)
  length            | :measure(1)
  distance          | :measure(2)
  dot               | :measure(2)
  cross             | :cross
  normalize         | :same(1)
  reflect           | :same(2)
  refract           | :refraction
  join              | :join
  matrix            | :matrix
  transpose         | :matrix_to_matrix
  inverse           | :matrix_to_matrix
  determinant       | :matrix_to_float
  sample            | :sample
  sample_level      | :sample_level
  dx                | :each(1)
  dy                | :each(1)
}

// Returns the type of the result, or none if the operation doesn't accept these operands.
internal fn Operation.result_type(self, operands: [Type]) -> Type? {
  are_vectors = operands.all(type => type.is_vector())
  are_alike = operands.all(type => type == operands[0])
  match (@signature, operands) {
    (:each(count), _) if operands.size == count and are_vectors => common_type(operands)
    (:same(count), [a, ..]) if operands.size == count and are_vectors and are_alike => a
    (:measure(count), _) if operands.size == count and are_vectors and are_alike => :float
    (:arithmetic, [_, _]) => common_type(operands)
    (:product, [a, b]) => product_type(a, b)
    (:negation, [a]) if not a.is_texture() => a
    (:cross, [:vec3, :vec3]) => :vec3
    (:refraction, [a, b, :float]) if are_vectors and a == b => a
    (:join, _) if are_vectors => vector_of(operands.sum(type => type.components()))
    (:matrix, [a, ..]) if are_vectors and are_alike and a.rows == operands.size => matrix_of(a.rows)
    (:matrix_to_matrix, [a]) if a.is_matrix() => a
    (:matrix_to_float, [a]) if a.is_matrix() => :float
    (:sample, [texture, at]) if coordinate_type(texture) == at => :vec4
    (:sample_level, [texture, at, :float]) if coordinate_type(texture) == at => :vec4
    else => none
  }
}

// The one type that all the operands have, apart from any that are floats.
fn common_type(operands: [Type]) -> Type? {
  widest = operands.first_where(type => type != :float) else Type.float
  if widest.is_texture() or operands.any(type => type != :float and type != widest) { return none }
  widest
}

fn product_type(a: Type, b: Type) -> Type? {
  if a.rows == b.rows and a.is_matrix() and b.is_vector() { return b }
  if a.rows == b.rows and a.is_vector() and b.is_matrix() { return a }
  common_type([a, b])
}

table coordinate_type(texture: Type) -> Type? {
  :texture_2d                  => :vec2
  :texture_3d or :texture_cube => :vec3
  else                         => none
}
