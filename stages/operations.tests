fn type_of(operation: Operation, operands: [Type]) -> Type? { operation.result_type(operands) }

test type_of {
  :add, [:vec3, :vec3]                        => :vec3
  :add, [:float, :mat2]                       => :mat2
  :add, [:vec3, :vec2]                        => none
  :add, [:mat3, :vec3]                        => none
  :add, [:float]                              => none
  :multiply, [:mat4, :vec4]                   => :vec4
  :multiply, [:vec3, :mat3]                   => :vec3
  :multiply, [:mat2, :mat2]                   => :mat2
  :multiply, [:mat4, :vec3]                   => none
  :multiply, [:mat4, :mat3]                   => none
  :negate, [:mat3]                            => :mat3
  :sin, [:mat3]                               => none
  :max, [:float, :vec2]                       => :vec2
  :mix, [:vec3, :vec3, :float]                => :vec3
  :mix, [:vec3, :float, :vec2]                => none
  :dot, [:vec2, :vec2]                        => :float
  :dot, [:vec2, :float]                       => none
  :cross, [:vec3, :vec3]                      => :vec3
  :cross, [:vec2, :vec2]                      => none
  :refract, [:vec3, :vec3, :float]            => :vec3
  :refract, [:vec3, :vec3, :vec3]             => none
  :join, [:vec3, :float]                      => :vec4
  :join, [:vec3, :vec2]                       => none
  :matrix, [:vec2, :vec2]                     => :mat2
  :matrix, [:vec3, :vec3]                     => none
  :matrix, [:float]                           => none
  :determinant, [:mat4]                       => :float
  :inverse, [:vec4]                           => none
  :sample, [:texture_2d, :vec2]               => :vec4
  :sample, [:texture_cube, :vec2]             => none
  :sample, [:vec2, :vec2]                     => none
  :sample_level, [:texture_3d, :vec3, :float] => :vec4
}

test "no operation works without operands" { expect type_of(each(Operation.all), []) is none }

test "a texture can only be sampled" {
  operation = each(Operation.all)
  if operation is :sample | :sample_level { return }
  for other in Type.all {
    expect type_of(operation, [:texture_2d]) is none
    expect type_of(operation, [:texture_2d, other]) is none
    expect type_of(operation, [other, :texture_2d]) is none
    expect type_of(operation, [other, other, :texture_2d]) is none
  }
}
