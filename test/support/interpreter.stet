// Runs the text of a generated program. It knows only as much GLSL as those use, and panics at what
// a driver would refuse, such as a name that wasn't declared or an operand of the wrong type.
import scan
import shaderstages { Operation, Type }
import ./numbers { Numbers, evaluate, truth, vector }
import ./overloads { Overload, glsl_overloads }

pub data Declaration { qualifier: Text, type: Type, name: Text, location: Int? }

// Everything that's declared outside of main.
pub fn declarations(program: Str) -> List<Declaration> {
  program.cut_text("void main").0.lines().filter_map(line => {
    [.., qualifier, type, name] =
      line.trim_suffix(";").replace(" highp", "").words().map(word => copy word) else return none
    if qualifier is not "in" | "out" | "uniform" { return none }

    // A sampler3D has no default precision, and the other samplers' would round their texels.
    if type.starts_with("sampler") and not line.contains(" highp ") { panic("{line} needs highp") }

    location = line.strip_prefix("layout(location = ")?.cut(')').0.to_int()
    Declaration { qualifier, type: type_named(type) else panic("no type {type}"), name, location }
  })
}

pub fn declared_as(qualifier: Str, program: Str) -> List<Declaration> {
  declarations(program).filter(declaration => declaration.qualifier == qualifier)
}

pub type Variables = Map<Text, Numbers>

pub fn is_dropped(variables: Variables) -> Bool { variables.get("discard") == truth(true) }

// Runs the program at several points in step, as dFdx and dFdy need, and returns the variables of
// each as they are when it ends. Pixels come in the order of the model's. One that's dropped runs
// on.
pub fn run(program: Str, supplies: [Variables]) -> List<Variables> {
  if not program.starts_with("#version 300 es\nprecision highp float;\n") { panic("no header") }
  declared = declarations(program)
  var points = supplies.map(supplied => {
    var variables = Variables()
    for name in ["gl_FragCoord", "gl_FrontFacing"] {
      if supplied.get(name) is some(built_in) { variables[name] = built_in }
    }

    for declaration in declared {
      if declaration.qualifier == "out" { continue }
      name = declaration.name
      variables[name] = supplied.get(name) else panic("{name} wasn't supplied")
    }

    variables
  })

  for line in program.lines() {
    statement = line.strip_prefix("  ") else continue
    if statement.strip_prefix("if ")?.strip_suffix(" discard;") is some(condition) {
      for at in 0..points.size {
        var input = scan.new(condition)
        verdict = read_term(edit input, points, at).is_true()
        input.expect_end()
        points[at]["discard"] = truth(verdict or is_dropped(points[at]))
      }

      continue
    }

    if points[0].has("discard")
        and ["dFdx(", "dFdy(", "texture("].any(call => line.contains(call)) {
      panic("{line} is undefined once a neighbor may have been dropped")
    }

    (target, expression) = statement.cut_text(" = ")
    (type, name) = match target.words().list() {
      ["gl_Position"] => (some(Type.vec4), target)
      [output] => (declared.first_where(each => each.name == output)?.type, target)
      [type_name, local] => (type_named(type_name), local)
      else => panic("can't read {line}")
    }

    for at in 0..points.size {
      var input = scan.new(expression else "")
      value = read_expression(edit input, points, at)
      input.expect_token(";")
      if points[at].has(name) or type is none or type != value.type() { panic("{line} is wrong") }
      points[at][name] = value
    }
  }

  points
}

const name_bytes = ascii_set_where(c => c is 'a'..='z' | 'A'..='Z' | '0'..='9' | '_')
const digits = ascii_set("0123456789.")

const operators: [(Str, Operation); 12] = [
  ("+", :add),
  ("-", :subtract),
  ("*", :multiply),
  ("/", :divide),
  ("<=", :less_or_equal),
  ("<", :less),
  (">=", :greater_or_equal),
  (">", :greater),
  ("==", :equal),
  ("!=", :unequal),
  ("&&", :and),
  ("||", :or),
]

fn read_expression(edit input: scan.Scanner, points: [Variables], at: Size) -> Numbers {
  // allow(may-not-terminate): each level reads a bracket or an operator, from one short line
  if input.eat_token("-") { return apply(:negate, [read_term(edit input, points, at)]) }
  if input.eat_token("!") { return apply(:not, [read_term(edit input, points, at)]) }

  left = read_term(edit input, points, at)
  if input.eat_token("?") {
    first = read_term(edit input, points, at)
    input.expect_token(":")
    return apply(:choose, [left, first, read_term(edit input, points, at)])
  }

  for (symbol, operation) in operators {
    if input.eat_token(symbol) {
      return apply(operation, [left, read_term(edit input, points, at)])
    }
  }

  left
}

fn read_term(edit input: scan.Scanner, points: [Variables], at: Size) -> Numbers {
  if input.eat_token("(") {
    inner = read_expression(edit input, points, at)
    input.expect_token(")")
    return inner
  }

  literal = input.eat_word(digits)
  if literal.to_float() is some(number) {
    if not literal.has('.') { panic("{literal} is an int") }
    return vector([number])
  }

  name = input.eat_word(name_bytes)
  if name is "true" | "false" { return truth(name == "true") }
  if name is "dFdx" | "dFdy" {
    var again = copy input
    neighbor = read_term(edit again, points, if name == "dFdx" { 1 } else { 2 })
    if neighbor.columns != 1 { panic("{name} needs a float or a vector") }
    return evaluate(:subtract, [neighbor, read_term(edit input, points, 0)])
  }

  if input.eat("(") {
    var arguments: List<Numbers> = [read_term(edit input, points, at)]
    while input.eat(",") { arguments.push(read_term(edit input, points, at)) }
    input.expect_token(")")
    return call(name, arguments)
  }

  var value = points[at].get(name) else panic("{name} has no value")
  if input.eat("[") {
    if value.columns < 2 { panic("{name} isn't a matrix") }
    value = value.column(input.eat_word(digits).to_int() else panic("no column"))
    input.expect_token("]")
  }

  if not input.eat(".") { return value }
  if value.type() is not some(:vec2 | :vec3 | :vec4) { panic("{name} can't be swizzled") }
  value.swizzle(input.eat_word(name_bytes))
}

fn call(function: Str, arguments: [Numbers]) -> Numbers {
  if type_named(function) is some(type) { return construct(type, arguments) }
  apply(function_named(function) else panic("no function {function}"), arguments)
}

table function_named(name: Str) -> Operation? {
  "abs" or "sign" or "floor" or "ceil" or "fract" or "sqrt" or "exp" => Operation.from_name(name)
  "log" or "sin" or "cos" or "tan" or "asin" or "acos" or "pow" => Operation.from_name(name)
  "mod" or "min" or "max" or "step" or "clamp" or "mix" => Operation.from_name(name)
  "smoothstep" or "length" or "distance" or "dot" or "cross" => Operation.from_name(name)
  "normalize" or "reflect" or "refract"     => Operation.from_name(name)
  "transpose" or "inverse" or "determinant" => Operation.from_name(name)
  "atan"                                    => :atan2
  "texture"                                 => :sample
  "textureLod"                              => :sample_level
  else                                      => none
}

const accepted: List<List<Overload>> = Operation.all.map(operation => glsl_overloads(operation))

fn apply(operation: Operation, operands: [Numbers]) -> Numbers {
  types = operands.map(operand => operand.type() else panic("an operand has no type"))
  if not accepted[Int(operation)].any(overload => overload.operands == types) {
    panic("GLSL has no {operation} of {types}")
  }

  evaluate(operation, operands)
}

fn construct(type: Type, arguments: [Numbers]) -> Numbers {
  if arguments.any(argument => argument.columns == 0) { panic("a {type} is made of numbers") }
  if arguments is [matrix] and matrix.columns > 1 { return matrix.upper_left(type.columns) }
  items = arguments.flat_map(argument => argument.items)
  if items is [only] and type.columns == 1 { return vector(List.filled(type.rows, only)) }
  if items.size != type.components() { panic("{items.size} numbers don't make a {type}") }
  Numbers { items, columns: type.columns }
}

table type_named(name: Str) -> Type? {
  "float" or "vec2" or "vec3" or "vec4" => Type.from_name(name)
  "mat2" or "mat3" or "mat4"            => Type.from_name(name)
  "sampler2D"                           => :texture_2d
  "sampler3D"                           => :texture_3d
  "samplerCube"                         => :texture_cube
  "bool"                                => :condition
  else                                  => none
}
