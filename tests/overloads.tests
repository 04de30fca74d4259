// Tries each way of building a value on every type.
import shaderstages { Graph, Operation, Type, Value }
import /test/support/overloads { Overload, overloads }

test "an operation accepts exactly the types that it should" {
  operation = each(Operation.all)
  var g = Graph.new(), accepted = Set<Overload>()
  samples = Type.all.map(type => g.setting("some_{type}", type))

  // No operation takes more than four operands.
  var lists: List<List<Value>> = [[]] + samples.map(sample => List.filled(5, sample))
  var longest: List<List<Value>> = [[]]
  for _ in 0..4 {
    longest = longest.flat_map(list => samples.map(sample => list + [sample]))
    lists.extend(longest)
  }

  for operands in lists {
    result = g.apply(operation, operands) catch :wrong_types(_, _) { continue }
    accepted.add(Overload { operands: operands.map(operand => operand.type), result: result.type })
  }

  expect accepted == Set.of(overloads(operation))
}

// Every string of up to four of these letters, and one that's too long.
fn spellings() -> List<Text> {
  var all: List<Text> = [""], longest: List<Text> = [""]
  for _ in 0..4 {
    longest = longest.flat_map(start => "xyzwrgbas".chars.map(letter => "{start}{letter}"))
    all.extend(longest)
  }

  all + ["xxxxx"]
}

table letters_of(type: Type) -> Str {
  :float => "x r"
  :vec2  => "xy rg"
  :vec3  => "xyz rgb"
  :vec4  => "xyzw rgba"
  else   => ""
}

test "a swizzle accepts exactly the letters that it should" {
  var g = Graph.new()
  type = each(Type.all)
  value = g.setting("some", type)
  for letters in spellings() {
    is_valid = 1 <= letters.size <= 4
      and letters_of(type).words().any(set => letters.bytes.all(letter => set.has(letter)))
    picked = some(g.swizzle(value, letters).type) catch _ { none }
    vectors: [Type; 4] = [:float, :vec2, :vec3, :vec4]
    expect picked == if is_valid { some(vectors[letters.size - 1]) } else { none }
  }
}

test "only a matrix has columns and corners, up to its own size" {
  var g = Graph.new()
  type = each(Type.all)
  value = g.setting("some", type)
  size = type.name.strip_prefix("mat")?.to_int() else 0
  for part in -1..=5 {
    column = some(g.column(value, part).type) catch _ { none }
    corner = some(g.upper_left(value, part).type) catch _ { none }
    expect column == if 0 <= part < size { Type.from_name("vec{size}") } else { none }
    expect corner == if 2 <= part <= size { Type.from_name("mat{part}") } else { none }
  }
}
