// The calculations that a graph can hold, the types that each accepts, and when it's linear.
import ./types { Type, matrix_of, vector_of }

// Operations that share a signature accept the same types of operand.
type Signature =
  | each(count: Int)  // Vectors of one size, by component. A float stands for all the components.
  | same(count: Int)  // Vectors of one size, as a whole.
  | measure(count: Int)  // The same, but the result is a float.
  | arithmetic
  | product
  | negation
  | cross
  | refraction
  | join
  | matrix
  | matrix_to_matrix
  | matrix_to_float
  | sample
  | sample_level
  | choice
  | ordering
  | equality
  | logic(count: Int)

// Which operands may vary across a triangle while the result stays linear in them. As is usual in
// graphics, "linear" allows for adding something that doesn't vary.
type Linearity = in_all | in_any_one | in_first | in_ends_or_weight | in_sides | in_none

// Each means what it does in GLSL, where dx and dy are dFdx and dFdy, and those from choose on are
// its operators, such as `?:`, `<` and `&&`.
pub table Operation | signature: Signature | linearity: Linearity = :in_none
    | is_pixel_only: Bool = false {
  add              | :arithmetic       | :in_all
  subtract         | :arithmetic       | :in_all
  multiply         | :product          | :in_any_one
  divide           | :arithmetic       | :in_first
  negate           | :negation         | :in_all
  abs              | :each(1)
  sign             | :each(1)
  floor            | :each(1)
  ceil             | :each(1)
  fract            | :each(1)
  sqrt             | :each(1)
  exp              | :each(1)
  log              | :each(1)
  sin              | :each(1)
  cos              | :each(1)
  tan              | :each(1)
  asin             | :each(1)
  acos             | :each(1)
  atan2            | :each(2)
  pow              | :each(2)
  mod              | :each(2)
  min              | :each(2)
  max              | :each(2)
  step             | :each(2)
  clamp            | :each(3)
  mix              | :each(3)          | :in_ends_or_weight
  smoothstep       | :each(3)
  length           | :measure(1)
  distance         | :measure(2)
  dot              | :measure(2)       | :in_any_one
  cross            | :cross            | :in_any_one
  normalize        | :same(1)
  reflect          | :same(2)          | :in_first
  refract          | :refraction
  join             | :join             | :in_all
  matrix           | :matrix           | :in_all
  transpose        | :matrix_to_matrix | :in_all
  inverse          | :matrix_to_matrix
  determinant      | :matrix_to_float
  sample           | :sample
  sample_level     | :sample_level
  dx               | :each(1)          | _ | true
  dy               | :each(1)          | _ | true
  choose           | :choice           | :in_sides
  less             | :ordering
  less_or_equal    | :ordering
  greater          | :ordering
  greater_or_equal | :ordering
  equal            | :equality
  unequal          | :equality
  and              | :logic(2)
  or               | :logic(2)
  not              | :logic(1)
}

internal fn Operation.is_by_component(self) -> Bool { @signature is :each(_) }

// Whether it makes no difference if this operation is done before interpolation or after it, given
// which of its operands are interpolated.
internal fn Operation.is_linear(self, varies: [Bool]) -> Bool {
  match (@linearity, varies) {
    (:in_all, _) => true
    (:in_any_one, [first, second]) => not (first and second)
    (:in_first, [_, second]) => not second
    (:in_ends_or_weight, [from, to, weight]) => not (weight and (from or to))
    (:in_sides, [condition, _, _]) => not condition
    else => false
  }
}

internal spec fn Operation.compares(self) -> Bool {
  self is :less | :less_or_equal | :greater | :greater_or_equal | :equal | :unequal
}

// Returns the type of the result, or none if the operation doesn't accept these operands.
internal fn Operation.result_type(self, operands: [Type]) -> Type? {
  claim if result == :condition {
    @compares() or every type in operands { type is :condition }
  }

  are_vectors = operands.all(type => type.is_vector())
  are_alike = operands.all(type => type == operands[0])
  match (@signature, operands) {
    (:each(count), _) if operands.size == count and are_vectors => common_type(operands)
    (:same(count), [a, ..]) if operands.size == count and are_vectors and are_alike => a
    (:measure(count), _) if operands.size == count and are_vectors and are_alike => :float
    (:arithmetic, [_, _]) => common_type(operands)
    (:product, [a, b]) => product_type(a, b)
    (:negation, [a]) if a.is_numeric() => a
    (:cross, [:vec3, :vec3]) => :vec3
    (:refraction, [a, b, :float]) if are_vectors and a == b => a
    (:join, _) if are_vectors => vector_of(operands.sum(type => type.components()))
    (:matrix, [a, ..]) if are_vectors and are_alike and a.rows == operands.size => matrix_of(a.rows)
    (:matrix_to_matrix, [a]) if a.is_matrix() => a
    (:matrix_to_float, [a]) if a.is_matrix() => :float
    (:sample, [texture, at]) if coordinate_type(texture) == at => :vec4
    (:sample_level, [texture, at, :float]) if coordinate_type(texture) == at => :vec4
    (:choice, [:condition, a, b]) if a == b and not a.is_texture() => a
    (:ordering, [:float, :float]) => :condition
    (:equality, [_, _]) if are_vectors and are_alike => :condition
    (:logic(count), [:condition, ..]) if operands.size == count and are_alike => :condition
    else => none
  }
}

// The one type that all the operands have, apart from any that are floats.
fn common_type(operands: [Type]) -> Type? {
  widest = operands.first_where(type => type != :float) else Type.float
  if not widest.is_numeric() { return none }
  if operands.any(type => type != :float and type != widest) { return none }
  widest
}

fn product_type(a: Type, b: Type) -> Type? {
  if a.rows == b.rows and a.is_matrix() and b.is_vector() { return b }
  if a.rows == b.rows and a.is_vector() and b.is_matrix() { return a }
  common_type([a, b])
}

table coordinate_type(texture: Type) -> Type? {
  :texture_2d                  => :vec2
  :texture_3d or :texture_cube => :vec3
  else                         => none
}
