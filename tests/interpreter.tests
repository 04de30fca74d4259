// Runs the text of a generated program. It knows only as much GLSL as those use, and panics at a
// name that wasn't declared, one that's declared twice or a value of the wrong size.
import scan
import shaderstages { Operation, Type }
import /test/support/numbers { Numbers, evaluate, vector }

pub data Declaration { qualifier: Text, type: Type, name: Text, location: Int? }

// Everything that's declared outside of main.
pub fn declarations(program: Str) -> List<Declaration> {
  program.cut_text("void main").0.lines().filter_map(line => {
    [.., qualifier, type, name] =
      line.trim_suffix(";").replace(" highp", "").words().map(word => copy word) else return none
    if qualifier is not "in" | "out" | "uniform" { return none }
    location = line.strip_prefix("layout(location = ")?.cut(')').0.to_int()
    Declaration { qualifier, type: type_named(type) else panic("no type {type}"), name, location }
  })
}

pub type Variables = Map<Text, Numbers>

// Runs the program at several points in step, as dFdx and dFdy need, and returns the variables of
// each as they are when it ends. Pixels come in the order of the model's.
pub fn run(program: Str, supplies: [Variables]) -> List<Variables> {
  declared = declarations(program)
  var points = supplies.map(supplied => {
    var variables = Variables()
    if supplied.get("gl_FragCoord") is some(place) { variables["gl_FragCoord"] = place }
    for declaration in declared {
      if declaration.qualifier != "out" { variables[declaration.name] = supplied[declaration.name] }
    }

    variables
  })

  for line in program.lines() {
    statement = line.strip_prefix("  ") else continue
    (target, expression) = statement.cut_text(" = ")
    (type, name) = match target.words().list() {
      ["gl_Position"] => (some(Type.vec4), target)
      [output] => (declared.first_where(each => each.name == output)?.type, target)
      [type_name, local] => (type_named(type_name), local)
      else => panic("can't read {line}")
    }

    for at in 0..points.size {
      var input = scan.new(expression else "")
      value = read_expression(edit input, points, at)
      input.expect_token(";")
      if points[at].has(name) or type?.components() != value.items.size { panic("{line} is wrong") }
      points[at][name] = value
    }
  }

  points
}

const name_bytes = ascii_set_where(c => c is 'a'..='z' | 'A'..='Z' | '0'..='9' | '_')
const digits = ascii_set("0123456789.")

const operators: [(Str, Operation); 4] = [
  ("+", :add),
  ("-", :subtract),
  ("*", :multiply),
  ("/", :divide),
]

fn read_expression(edit input: scan.Scanner, points: [Variables], at: Size) -> Numbers {
  if input.eat_token("-") {
    return evaluate(:negate, [read_term(edit input, points, at)])
  }

  left = read_term(edit input, points, at)
  for (symbol, operation) in operators {
    if input.eat_token(symbol) {
      return evaluate(operation, [left, read_term(edit input, points, at)])
    }
  }

  left
}

fn read_term(edit input: scan.Scanner, points: [Variables], at: Size) -> Numbers {
  if input.eat_token("(") {
    inner = read_expression(edit input, points, at)
    input.expect_token(")")
    return inner
  }

  if input.eat_word(digits).to_float() is some(number) { return vector([number]) }

  name = input.eat_word(name_bytes)
  if name is "dFdx" | "dFdy" {
    var again = copy input
    neighbor = read_term(edit again, points, if name == "dFdx" { 1 } else { 2 })
    return evaluate(:subtract, [neighbor, read_term(edit input, points, 0)])
  }

  if input.eat("(") {
    var arguments: List<Numbers> = [read_term(edit input, points, at)]
    while input.eat(",") { arguments.push(read_term(edit input, points, at)) }
    input.expect_token(")")
    return call(name, arguments)
  }

  var value = points[at].get(name) else panic("{name} has no value")
  if input.eat("[") {
    value = value.column(input.eat_word(digits).to_int() else panic("no column"))
    input.expect_token("]")
  }

  if input.eat(".") { value.swizzle(input.eat_word(name_bytes)) } else { value }
}

fn call(function: Str, arguments: [Numbers]) -> Numbers {
  if type_named(function) is some(type) { return construct(type, arguments) }
  operation = match function {
    "atan" => Operation.atan2
    "texture" => Operation.sample
    "textureLod" => Operation.sample_level
    else => Operation.from_name(function) else panic("no function {function}")
  }

  evaluate(operation, arguments)
}

fn construct(type: Type, arguments: [Numbers]) -> Numbers {
  if arguments is [matrix] and matrix.columns > 1 { return matrix.upper_left(type.columns) }
  items = arguments.flat_map(argument => argument.items)
  if items is [only] { return vector(List.filled(type.rows, only)) }
  Numbers { items, columns: type.columns }
}

fn type_named(name: Str) -> Type? { Type.all.first_where(type => type.glsl == name) }
