// A set of numbers, in which a search upward can pass a whole stretch of them at once.

// A stretch is a longest run of members, from its start up to, but not including, its end. Each has
// one entry in `ends`, under its start, and one in `starts`, under its end.
internal type Stretches {
  members: Set<Int> = Set(),
  ends: Map<Int, Int> = Map(),
  starts: Map<Int, Int> = Map(),
}
  claim every start, end in @ends {
    start < end and every at in start..end { @members.has(at) }
  }
  claim every end, start in @starts {
    start < end and every at in start..end { @members.has(at) }
  }

internal fn Stretches.new() -> Stretches {
  claim every number: Int { not result.has(number) }

  Stretches {}
}

internal fn Stretches.has(self, number: Int) -> Bool { @members.has(number) }

internal fn Stretches.add(edit self, number: Int) {
  claim every other: Int { @has(other) == (other == number or (old self).has(other)) }

  if not @members.add(number) { return }

  // The number joins any stretch that ends just below it to any that starts just above it.
  start = @starts.swap_remove(number) else number
  end = @ends.swap_remove(number + 1) else number + 1
  @ends[start] = end
  @starts[end] = start
}

// The next number to try. From the start of a stretch, that's its end, and otherwise one more.
internal fn Stretches.skip(self, number: Int) -> Int {
  claim result > number and every between in number + 1..result { @has(between) }

  @ends.get(number) else number + 1
}
