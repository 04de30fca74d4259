type Small = Int where 0 <= it < 12
type Length = Int where 1 <= it <= 4

test "a search passes each stretch in one step, in whatever order it was added" (
  runs: List<(Small, Length)>,
) {
  var stretches = Stretches.new()
  for (first, length) in runs { stretches.add(first, first + length) }

  var count = 0
  for start in 0..16 {
    expect stretches.has(start) == runs.any(((first, length)) => first <= start < first + length)
    if not stretches.has(start) or stretches.has(start - 1) { continue }
    var end: Int = start
    while stretches.has(end) { end += 1 }
    expect stretches.skip(start) == end
    count += 1
  }

  // No entry is left from a stretch that has since grown.
  expect stretches.ends.size == count and stretches.starts.size == count
}
