// Builds a graph of expressions, and refuses any that GLSL wouldn't compile.
part shorthands, splitting, writing

import ./excerpts { Excerpt, are_at }
import ./given { GivenLocations, are_given_apart, is_holder, was_given }
import ./glsl
import ./inputs { Input, are_apart, are_below, is_table_of, list_inputs }
import ./limits { Limits }
import ./nodes { Kind, Rate, can_follow }
import ./operations { Operation }
import ./outputs { Outputs }
import ./packing { Layout, pack }
import ./plans { Plan }
import ./problems { Problem }
import ./stores { NodeStore }
import ./types { Type, matrix_of, vector_of }

// Stands for one expression of a graph. The stamp is a hash of the whole expression, by which
// another graph can tell that the value isn't its own.
pub type Value { id: Size, stamp: u64, pub readonly type: Type, pub readonly rate: Rate }

pub Value is Equal

// An expression that's built twice is stored once. A call that fails adds nothing.
pub type Graph {
  internal readonly store: NodeStore = NodeStore.new(),
  inputs: Map<Text, Size> = Map(),
  given: GivenLocations = GivenLocations.new(),
}
  // No location is given twice, and `given` has just the ones that were given.
  claim are_given_apart(@store.nodes) and @given.covers(@store.nodes)
  claim every location, name in @given.holders { is_holder(@store.nodes, name, location) }

  // A value never changes its meaning.
  claim every pub method { (old @store.nodes).is_prefix_of(@store.nodes) }

  // Only the caller can ask for a calculation to move.
  claim every pub method except [per_vertex] {
    every id in (old @store.nodes.size)..@store.nodes.size {
      @store.nodes[id].kind is not :per_vertex
    }
  }

pub fn Graph.new() -> Graph { Graph {} }

// Declares a value that the caller supplies for each vertex. If it's given a location, it has that
// one in every split, and a matrix takes one for each column from there on.
pub fn Graph.attribute(edit self, name: Str, type: Type, location: Size? = none) -> Value
    fails Problem {
  claim if succeeds { @is_input(result, :attribute(name, location), type) }
  claim if fails { identical(self, old self) }

  // A new attribute with a good name and type is refused just if one of its locations was given.
  claim if type.is_numeric() and is_name(name) and not (old @inputs).has(name) {
    fails
      == (location is some(first) and any node in old @store.nodes {
        any taken in first..first + type.columns { was_given(node, taken) }
      })
  }

  // The problem names an attribute that really has one of them.
  claim if fails :location_in_use(taken, holder) {
    location is some(first)
      and first <= taken < first + type.columns
      and is_holder(@store.nodes, holder, taken)
  }

  if not type.is_numeric() { fail Problem.wrong_types("attribute", [type]) }
  @declare(name, :attribute(name, location), type)
}

// Declares a value that's shared by a whole draw call, which GLSL calls a uniform.
pub fn Graph.setting(edit self, name: Str, type: Type) -> Value fails Problem {
  claim if succeeds { @is_input(result, :setting(name), type) }

  @declare(name, :setting(name), type)
}

pub fn Graph.texture(edit self, name: Str, type: Type = :texture_2d) -> Value fails Problem {
  claim if succeeds { @is_input(result, :setting(name), type) }

  if not type.is_texture() { fail Problem.wrong_types("texture", [type]) }
  @setting(name, type)
}

// Declares a setting that's a condition.
pub fn Graph.switch(edit self, name: Str) -> Value fails Problem {
  claim if succeeds { @is_input(result, :setting(name), :condition) }

  @setting(name, :condition)
}

// A condition that's always true, or always false.
pub fn Graph.truth(edit self, is_true: Bool) -> Value { @intern(:truth(is_true), :condition, []) }

pub fn Graph.number(edit self, number: F32) -> Value fails Problem {
  if not number.is_finite() { fail Problem.not_finite }
  @intern(:number(number.bits()), :float, [])
}

// A constant of one to four components.
pub fn Graph.vector(edit self, numbers: [F32]) -> Value fails Problem {
  if vector_of(numbers.size) is none {
    fail Problem.wrong_types("vector", numbers.map(_ => :float))
  }

  if not numbers.all(number => number.is_finite()) { fail Problem.not_finite }
  @apply(:join, numbers.map(number => @number(number)))
}

pub fn Graph.apply(edit self, operation: Operation, operands: [Value]) -> Value fails Problem {
  claim if fails { identical(self, old self) }
  claim if succeeds {
    @store.nodes.get(result.id) is some(node)
      and node.kind == :apply(operation)
      and node.operands == operands.map(operand => operand.id)
  }

  ids = operands.map(operand => @id_of(operand))
  types = ids.map(id => @store.nodes[id].type)
  type = operation.result_type(types) else fail Problem.wrong_types(operation.name, types)
  @intern(:apply(operation), type, ids)
}

// Picks a vector's components by letters from "xyzw" or from "rgba", as in "zyx". A float has only
// an x, so "xxx" spreads it over a vec3.
pub fn Graph.swizzle(edit self, vector: Value, letters: Str) -> Value fails Problem {
  id = @id_of(vector)
  if not vector.type.is_vector() { fail Problem.wrong_types("swizzle", [vector.type]) }

  set = (if letters.bytes.all(letter => "rgba".has(letter)) { "rgba" } else { "xyzw" }).bytes
  indexes = letters.bytes.filter_map(letter => set[..vector.type.rows].find(letter))
  picked = if indexes.size == letters.size { vector_of(letters.size) } else { none }
  type = picked else fail Problem.no_such_part(vector.type, "\"{letters}\"")

  // GLSL ES can't swizzle a float.
  if vector.type is :float { return @apply(:join, List.filled(letters.size, vector)) }
  @intern(:swizzle(indexes), type, [id])
}

// Columns are numbered from 0.
pub fn Graph.column(edit self, matrix: Value, index: Int) -> Value fails Problem {
  id = @id_of(matrix)
  if not matrix.type.is_matrix() { fail Problem.wrong_types("column", [matrix.type]) }
  if not 0 <= index < matrix.type.columns {
    fail Problem.no_such_part(matrix.type, "column {index}")
  }

  @intern(:column(index), matrix.type.column_type(), [id])
}

// The first `size` rows and columns of a matrix, such as a transform without its translation.
pub fn Graph.upper_left(edit self, matrix: Value, size: Int) -> Value fails Problem {
  id = @id_of(matrix)
  if not matrix.type.is_matrix() { fail Problem.wrong_types("upper_left", [matrix.type]) }
  corner = if size <= matrix.type.rows { matrix_of(size) } else { none }
  type = corner else fail Problem.no_such_part(matrix.type, "corner of size {size}")
  @intern(:upper_left, type, [id])
}

// The pixel's place in the window, which is GLSL's gl_FragCoord.
pub fn Graph.pixel_position(edit self) -> Value { @intern(:pixel_position, :vec4, []) }

// Whether the pixel is on its triangle's front face, which is GLSL's gl_FrontFacing.
pub fn Graph.front_facing(edit self) -> Value { @intern(:front_facing, :condition, []) }

// Asks for a value to be worked out at each vertex and interpolated, even if it isn't linear. That
// changes the picture, as per-vertex lighting does. A condition can't be interpolated.
pub fn Graph.per_vertex(edit self, value: Value) -> Value fails Problem {
  claim every id in (old @store.nodes.size)..@store.nodes.size {
    @store.nodes[id].operands == [value.id]
  }

  id = @vertex_id_of(value)
  if not value.type.is_numeric() { fail Problem.wrong_types("per_vertex", [value.type]) }
  @intern(:per_vertex, value.type, [id])
}

// Returns the same value, but whatever is calculated from it stays in the pixel program.
pub fn Graph.per_pixel(edit self, value: Value) -> Value fails Problem {
  id = @id_of(value)
  if value.type.is_texture() { fail Problem.wrong_types("per_pixel", [value.type]) }
  @intern(:per_pixel, value.type, [id])
}

spec fn Graph.is_input(self, value: Value, kind: Kind, type: Type) -> Bool {
  @store.nodes.get(value.id) is some(node) and node.kind == kind and node.type == type
}

// Returns the position of a value's node, for a value that the vertex program has to work out.
fn Graph.vertex_id_of(self, value: Value) -> Size {
  id = @id_of(value)
  if @store.nodes[id].is_pixel_only { fail Problem.pixel_only }
  id
}

// Returns the position of a value's node.
internal fn Graph.id_of(self, value: Value) -> Size {
  if @store.stamps.get(value.id) != value.stamp { fail Problem.foreign_value }
  value.id
}

fn Graph.declare(edit self, name: Str, take kind: Kind, type: Type) -> Value {
  proved require can_follow(@store.nodes, kind, type, [])

  if not is_name(name) { fail Problem.invalid_name(name) }
  if @inputs.get(name) is some(id) {
    if @store.nodes[id].kind != kind or @store.nodes[id].type != type {
      fail Problem.name_in_use(name)
    }

    return @value_at(id)
  }

  // If two runs overlap, they share the first location of one of them.
  spec before = @given
  prove every node in @store.nodes {
    if node.kind is :attribute(_, some(start)) {
      was_given(node, start) and before.holders.has(start)
    }
  }

  if kind is :attribute(holder, some(first)) { @given.give(first, type.columns, holder) }
  prove if kind is :attribute(_, some(first)) {
    every node in @store.nodes {
      not was_given(node, first)
        and if node.kind is :attribute(_, some(start)) {
          start + node.type.columns <= first or first + type.columns <= start
        }
    }
  }

  id = @store.intern(kind, type, [])
  @inputs[name] = id
  @value_at(id)
}

// Finds or adds a step that isn't an attribute, which only `declare` may add.
fn Graph.intern(edit self, take kind: Kind, type: Type, take operands: List<Size>) -> Value {
  proved require can_follow(@store.nodes, kind, type, operands), kind is not :attribute(_, _)

  // It's the node that was asked for, and no other one changes.
  claim (old @store.nodes).is_prefix_of(@store.nodes)
  claim every id in (old @store.nodes.size)..@store.nodes.size { id == result.id }
  claim @store.nodes.get(result.id) is some(found)
    and (found.kind, found.type, found.operands) == (old kind, type, old operands)
    and (result.type, result.rate) == (found.type, found.rate)

  id = @store.intern(kind, type, operands)
  @value_at(id)
}

fn Graph.value_at(self, id: Size) -> Value {
  Value { id, stamp: @store.stamps[id], type: @store.nodes[id].type, rate: @store.nodes[id].rate }
}

// GLSL ES allows 1024 characters in an identifier, and a name gets a prefix of two.
const max_name_size = 1022

// GLSL reserves identifiers with two underscores in a row, and the prefix ends with one.
fn is_name(name: Str) -> Bool {
  1 <= name.size <= max_name_size
    and name[0].is_letter()
    and name.bytes.all(byte => byte.is_letter() or byte.is_digit() or byte == '_')
    and not name.contains("__")
}
