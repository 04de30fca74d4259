// Every list of types that each operation should accept, written out from GLSL ES 3.00 and from the
// README's rule that a float stands for all the components.
import shaderstages { Operation, Type }

pub data Overload { operands: List<Type>, result: Type }

// In a form, V is a float or a vector, M is a matrix, and C is a condition. Those in one form are
// all of one size, and the last word is the result.
const arithmetic = "V V V, V float V, float V V, M M M, M float M, float M M"

table forms(operation: Operation) -> Text {
  :add or :subtract or :divide               => arithmetic
  :multiply                                  => "{arithmetic}, M V V, V M V"
  :negate                                    => "V V, M M"
  :abs or :sign or :floor or :ceil or :fract => "V V"
  :sqrt or :exp or :log or :normalize or :dx or :dy => "V V"
  :sin or :cos or :tan or :asin or :acos     => "V V"
  :atan2 or :pow or :mod or :min or :max or :step => "V V V, V float V, float V V"
  :clamp or :mix or :smoothstep              => "V V V V, "
    + "V V float V, V float V V, float V V V, V float float V, float V float V, float float V V"
  :length                                    => "V float"
  :distance or :dot                          => "V V float"
  :cross                                     => "vec3 vec3 vec3"
  :reflect                                   => "V V V"
  :refract                                   => "V V float V"
  :join                                      => "V V, float float vec2, "
    + "vec2 float vec3, float vec2 vec3, float float float vec3, "
    + "vec3 float vec4, float vec3 vec4, vec2 vec2 vec4, vec2 float float vec4, "
    + "float vec2 float vec4, float float vec2 vec4, float float float float vec4"
  :matrix                                    => "vec2 vec2 mat2, " + "vec3 vec3 vec3 mat3, vec4 vec4 vec4 vec4 mat4"
  :transpose or :inverse                     => "M M"
  :determinant                               => "M float"
  :sample                                    => "texture_2d vec2 vec4, " + "texture_3d vec3 vec4, texture_cube vec3 vec4"
  :sample_level                              =>
    "texture_2d vec2 float vec4, " + "texture_3d vec3 float vec4, texture_cube vec3 float vec4"
  :choose                                    => "C V V V, C M M M, C C C C"
  :less or :less_or_equal                    => "float float C"
  :greater or :greater_or_equal              => "float float C"
  :equal or :unequal                         => "V V C"
  :and or :or                                => "C C C"
  :not                                       => "C C"
}

// GLSL itself lets a float stand for a vector in fewer places.
table glsl_forms(operation: Operation) -> Text {
  :atan2 or :pow       => "V V V"
  :mod or :min or :max => "V V V, V float V"
  :step                => "V V V, float V V"
  :clamp               => "V V V V, V float float V"
  :mix                 => "V V V V, V V float V"
  :smoothstep          => "V V V V, float float V V"
  else                 => forms(operation)
}

pub fn overloads(operation: Operation) -> List<Overload> { expand(forms(operation)) }

pub fn glsl_overloads(operation: Operation) -> List<Overload> { expand(glsl_forms(operation)) }

fn expand(written: Str) -> List<Overload> {
  var found = List<Overload>()
  for form in written.split(',') {
    for size in (if form.has('M') { 2 } else { 1 })..=4 {
      vector = if size == 1 { "float" } else { "vec{size}" }
      names = form.replace("V", vector).replace("M", "mat{size}").replace("C", "condition")
      var types = names.words().map(name => Type.from_name(name) else panic("no type {name}"))
      result = types.pop() else panic("a form has a result")
      found.push_unique(Overload { operands: types, result })
    }
  }

  found
}
