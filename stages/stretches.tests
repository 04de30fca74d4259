type Small = Int where 0 <= it < 12

test "a search passes each stretch in one step, in whatever order it was added" (
  numbers: List<Small>,
) {
  var stretches = Stretches.new()
  for number in numbers { stretches.add(number) }

  var count = 0
  for start in 0..12 {
    expect stretches.has(start) == numbers.has(start)
    if not stretches.has(start) or stretches.has(start - 1) { continue }
    var end: Int = start
    while stretches.has(end) { end += 1 }
    expect stretches.skip(start) == end
    count += 1
  }

  // No entry is left from a stretch that has since grown.
  expect stretches.ends.size == count and stretches.starts.size == count
}
