fn result_of(operation: Operation, operands: [Numbers]) -> List<F64> {
  evaluate(operation, operands).items
}

test "matrices are in column order" {
  matrix = Numbers { items: [1.0, 2.0, 3.0, 4.0], columns: 2 }
  expect result_of(:multiply, [matrix, vector([1.0, 10.0])]) == [31.0, 42.0]
  expect result_of(:multiply, [vector([1.0, 10.0]), matrix]) == [21.0, 43.0]
  expect result_of(:multiply, [matrix, evaluate(:inverse, [matrix])]) == [1.0, 0.0, 0.0, 1.0]
  expect result_of(:determinant, [matrix]) == [-2.0]
}

test "a level between a texture's two blends them" {
  texture = Texture { alpha: 1.0, levels: 2 }.numbers()
  at = vector([1.0, 0.0])
  expect result_of(:sample_level, [texture, at, vector([-1.0])]) == [1.0, 0.0, 0.0, 1.0]
  expect result_of(:sample_level, [texture, at, vector([0.25])]) == [0.5, -0.25, -0.25, 0.5]
  expect result_of(:sample_level, [texture, at, vector([2.0])]) == [-1.0, -1.0, -1.0, -1.0]
}

test "an undefined result is far from everything" {
  undefined = evaluate(:sqrt, [vector([-1.0, 4.0])])
  expect undefined.gap_to(vector([0.0, 2.0])) == F64.infinity()
}
