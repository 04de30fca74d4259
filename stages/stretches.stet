// A set of numbers, in which a search upward can pass a whole stretch of them at once.

// A stretch is a longest run of members, from its start up to, but not including, its end. Each has
// one entry in `ends`, under its start, and one in `starts`, under its end.
internal type Stretches {
  members: Set<Int> = Set(),
  ends: Map<Int, Int> = Map(),
  starts: Map<Int, Int> = Map(),
}
  claim every start, end in @ends {
    start < end and every at in start..end { @members.has(at) }
  }
  claim every end, start in @starts {
    start < end and every at in start..end { @members.has(at) }
  }

internal fn Stretches.new() -> Stretches {
  claim every number: Int { not result.has(number) }

  Stretches {}
}

internal fn Stretches.has(self, number: Int) -> Bool { @members.has(number) }

// Adds the numbers from `from` up to, but not including, `to`.
internal fn Stretches.add(edit self, from: Int, to: Int) {
  claim every other: Int { @has(other) == (from <= other < to or (old self).has(other)) }

  var first_new = from
  for number in from..to {
    if @members.add(number) { continue }
    @join(first_new, number)
    first_new = number + 1
  }

  @join(first_new, to)
}

// Makes one stretch of some new members, any that ends just below them and any that starts above.
fn Stretches.join(edit self, from: Int, to: Int) {
  proved require every number in from..to { @members.has(number) }

  if from >= to { return }
  start = @starts.swap_remove(from) else from
  end = @ends.swap_remove(to) else to
  @ends[start] = end
  @starts[end] = start
}

// The next number to try. From the start of a stretch, that's its end, and otherwise one more.
internal fn Stretches.skip(self, number: Int) -> Int {
  claim result > number and every between in number + 1..result { @has(between) }

  @ends.get(number) else number + 1
}
