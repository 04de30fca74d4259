// A set of numbers, in which a search upward can pass a whole stretch of them at once.

// A stretch has the numbers from its start up to, but not including, its end. Every number in the
// set is a key of `ends`, but only the entry for the start of a stretch is kept up to date.
internal type Stretches { ends: Map<Int, Int> = Map(), starts: Map<Int, Int> = Map() }
  claim every start, end in @ends {
    start < end and every at in start..end { @ends.has(at) }
  }
  claim every end, start in @starts {
    start < end and every at in start..end { @ends.has(at) }
  }

internal fn Stretches.new() -> Stretches {
  claim every number: Int { not result.has(number) }

  Stretches {}
}

internal fn Stretches.has(self, number: Int) -> Bool { @ends.has(number) }

internal fn Stretches.add(edit self, number: Int) {
  claim every other: Int { @has(other) == (other == number or (old self).has(other)) }

  if @has(number) { return }
  start = @starts.get(number) else number
  end = @ends.get(number + 1) else number + 1
  @ends[number] = end
  @ends[start] = end
  @starts[end] = start
}

// The next number to try. From the start of a stretch, that's its end.
internal fn Stretches.skip(self, number: Int) -> Int {
  claim result > number and every between in number + 1..result { @has(between) }

  @ends.get(number) else number + 1
}
