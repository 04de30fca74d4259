// The types that a value can have.

// Each is named as it is in GLSL, apart from the textures and the condition, which is a single true
// or false. A float or a vector is one column. A texture or a condition has none, since there's no
// arithmetic on those.
pub table Type | rows: u8 | columns: u8 | glsl: Str = name {
  float        | 1        | 1
  vec2         | 2        | 1
  vec3         | 3        | 1
  vec4         | 4        | 1
  mat2         | 2        | 2
  mat3         | 3        | 3
  mat4         | 4        | 4
  texture_2d   | 0        | 0           | "sampler2D"
  texture_3d   | 0        | 0           | "sampler3D"
  texture_cube | 0        | 0           | "samplerCube"
  condition    | 0        | 0           | "bool"
}

// How many numbers a value of this type holds.
pub fn Type.components(self) -> Size {
  claim result == match self {
    :float => 1
    :vec2 => 2
    :vec3 => 3
    :vec4 | :mat2 => 4
    :mat3 => 9
    :mat4 => 16
    :texture_2d | :texture_3d | :texture_cube | :condition => 0
  }

  Int(@rows) * @columns
}

// A float counts as a vector of one component.
internal fn Type.is_vector(self) -> Bool { @columns == 1 }

internal fn Type.is_matrix(self) -> Bool { @columns > 1 }

internal fn Type.is_numeric(self) -> Bool { @columns > 0 }

internal fn Type.is_texture(self) -> Bool { self is :texture_2d | :texture_3d | :texture_cube }

internal fn Type.column_type(self) -> Type {
  vector_of(@rows) else panic("a texture or a condition has no columns")
}

internal table vector_of(size: Int) -> Type? {
  1    => :float
  2    => :vec2
  3    => :vec3
  4    => :vec4
  else => none
}

internal table matrix_of(size: Int) -> Type? {
  2    => :mat2
  3    => :mat3
  4    => :mat4
  else => none
}
