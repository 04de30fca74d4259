// Checks the rate of every operation on every type, against an experiment with numbers.
import random
import shaderstages { Graph, Operation, Rate, Type, Value }
import /test/support/numbers { evaluate, weighted_sum }
import /test/support/overloads { overloads }
import /test/support/scenes { random_numbers, weights }

// Looks for operands that give one result if they're interpolated first, and another if the
// operation is done first. An undefined component is NaN, and so shows nothing.
fn can_move(operation: Operation, types: [Type], varies: [Bool]) -> Bool {
  var rng = random.new(1)
  for _ in 0..100 {
    corners = List.filled_by(types.size, at => {
      if varies[at] {
        return List.filled_by(3, _ => random_numbers(edit rng, types[at]))
      }

      List.filled(3, random_numbers(edit rng, types[at]))
    })

    results = List.filled_by(3, at => evaluate(operation, corners.map(operand => operand[at])))
    interpolated = List.filled_by(types.size, at => {
      if varies[at] { weighted_sum(corners[at], weights[0]) } else { corners[at][0] }
    })

    gaps =
      evaluate(:subtract, [weighted_sum(results, weights[0]), evaluate(operation, interpolated)])
    if gaps.items.any(gap => gap.abs() > 1e-6) { return false }
  }

  true
}

fn expected_rate(operation: Operation, types: [Type], rates: [Rate]) -> Rate {
  if operation is :dx | :dy or rates.has(:pixel) { return :pixel }
  if not rates.has(:vertex) {
    return if rates.has(:draw) { :draw } else { :constant }
  }

  // A condition is never interpolated, even if it's almost always the same, as `equal` is.
  if overloads(operation).all(overload => overload.result is :condition) { return :pixel }
  if can_move(operation, types, rates.map(rate => rate == :vertex)) { :vertex } else { :pixel }
}

fn value_of(edit g: Graph, type: Type, rate: Rate) -> Value {
  match rate {
    :constant if type is :condition => g.truth(true)
    :constant => {
      column = g.vector(List.filled(type.rows, 0.0))
      if type.columns == 1 { column } else { g.matrix(List.filled(type.columns, column)) }
    }
    :draw => g.setting("shared_{type}", type)
    :vertex => g.attribute("own_{type}", type)
    :pixel => g.per_pixel(g.setting("shared_{type}", type))
  }
}

// Every way to give rates to operands of these types. A texture is always a setting, and a
// condition is never interpolated.
fn rate_lists(types: [Type]) -> List<List<Rate>> {
  var lists: List<List<Rate>> = [[]]
  for type in types {
    rates = Rate.all.filter(rate => match type {
      :texture_2d | :texture_3d | :texture_cube => rate == :draw
      :condition => rate != :vertex
      else => true
    })

    lists = lists.flat_map(list => rates.map(rate => list + [rate]))
  }

  lists
}

test "an operation moves ahead of interpolation exactly when that can't change its result" {
  var g = Graph.new()
  operation = each(Operation.all)
  for overload in overloads(operation) {
    types = overload.operands
    for rates in rate_lists(types) {
      operands = List.filled_by(types.size, at => value_of(edit g, types[at], rates[at]))
      expect (types, rates, g.apply(operation, operands).rate)
        == (types, rates, expected_rate(operation, types, rates))
    }
  }
}

test "a part of a value has the rate of the whole" {
  var g = Graph.new()
  rate = each(Rate.all)
  vector = value_of(edit g, :vec3, rate)
  matrix = value_of(edit g, :mat3, rate)
  expect vector.rate == rate and g.swizzle(vector, "zx").rate == rate
  expect matrix.rate == rate and g.column(matrix, 1).rate == rate
  expect g.upper_left(matrix, 2).rate == rate
}
