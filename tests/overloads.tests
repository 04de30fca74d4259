// Tries each way of building a value on every type.
import shaderstages { Graph, Operation, Type, Value }
import /test/support/numbers { vector }
import /test/support/overloads { Overload, overloads }

test "an operation accepts exactly the types that it should" {
  operation = each(Operation.all)
  var g = Graph.new(), accepted = Set<Overload>()
  samples = Type.all.map(type => g.setting("some_{type}", type))

  // No operation takes more than four operands.
  var lists: List<List<Value>> = [[]] + samples.map(sample => List.filled(5, sample))
  var longest: List<List<Value>> = [[]]
  for _ in 0..4 {
    longest = longest.flat_map(list => samples.map(sample => list + [sample]))
    lists.extend(longest)
  }

  for operands in lists {
    result = g.apply(operation, operands) catch :wrong_types(_, _) { continue }
    accepted.add(Overload { operands: operands.map(operand => operand.type), result: result.type })
  }

  expect accepted == Set.of(overloads(operation))
}

// Every string of up to four of these letters, and one that's too long.
fn spellings() -> List<Text> {
  var all: List<Text> = [""], longest: List<Text> = [""]
  for _ in 0..4 {
    longest = longest.flat_map(start => "xyzwrgbas".chars.map(letter => "{start}{letter}"))
    all.extend(longest)
  }

  all + ["xxxxx"]
}

table letters_of(type: Type) -> Str {
  :float => "x r"
  :vec2  => "xy rg"
  :vec3  => "xyz rgb"
  :vec4  => "xyzw rgba"
  else   => ""
}

test "a swizzle accepts exactly the letters that it should" {
  var g = Graph.new()
  type = each(Type.all)
  value = g.setting("some", type)
  for letters in spellings() {
    is_valid = 1 <= letters.size <= 4
      and letters_of(type).words().any(set => letters.bytes.all(letter => set.has(letter)))
    picked = some(g.swizzle(value, letters).type) catch _ { none }
    vectors: [Type; 4] = [:float, :vec2, :vec3, :vec4]
    expect picked == if is_valid { some(vectors[letters.size - 1]) } else { none }
  }
}

// Each value takes room of its own in the slots, so one that had two identities could be refused.
test "two swizzles are one value exactly when they pick the same components" {
  var g = Graph.new(), picks = List<(Text, List<F64>, Value)>()
  type = each(Type.float, Type.vec2, Type.vec3, Type.vec4)
  whole = g.attribute("whole", type)
  numbers = vector(List.filled_by(type.rows, at => F64(at)))
  for letters in spellings() {
    value = g.swizzle(whole, letters) catch _ { continue }
    picks.push((letters, numbers.swizzle(letters).items, value))
  }

  for (letters, items, value) in picks {
    expect (letters, picks.filter(other => other.2 == value).map(other => other.0))
      == (letters, picks.filter(other => other.1 == items).map(other => other.0))
  }
}

test "a texture, a constant or a spread float is one value, whichever call makes it" {
  var g = Graph.new()
  type = each(Type.texture_2d, Type.texture_3d, Type.texture_cube)
  expect g.texture("image", type) == g.setting("image", type)

  size = each(1..=4)
  parts = List.filled(size, g.number(0.5))
  expect g.vector(List.filled(size, 0.5)) == g.join(parts)
  expect g.swizzle(parts[0], "x".repeat(size)) == g.join(parts)
}

test "only a matrix has columns and corners, up to its own size" {
  var g = Graph.new()
  type = each(Type.all)
  value = g.setting("some", type)
  size = type.name.strip_prefix("mat")?.to_int() else 0
  for part in -1..=5 {
    column = some(g.column(value, part).type) catch _ { none }
    corner = some(g.upper_left(value, part).type) catch _ { none }
    expect column == if 0 <= part < size { Type.from_name("vec{size}") } else { none }
    expect corner == if 2 <= part <= size { Type.from_name("mat{part}") } else { none }
  }
}
