// Keeps the locations that the caller gave to attributes.
import ./nodes { Node, was_given }
import ./stretches { Stretches }

// How many locations one attribute takes.
internal type Width = Int where 1 <= it <= 4

// The locations that were given to a graph's attributes, whether or not those are used.
internal type GivenLocations {
  internal readonly holders: Map<Int, Text>,  // The attribute that each location was given to.

  // For each width, where a run can't start. A split can then pass any number of these at once.
  internal readonly blocked: [Stretches; 4],
}
  claim every width in 1..=4 {
    every first: Int {
      if @blocked[width - 1].has(first) {
        any location in first..first + width { @holders.has(location) }
      }
    }
  }

internal fn GivenLocations.new() -> GivenLocations {
  claim result.holders.is_empty()

  GivenLocations { holders: Map(), blocked: [Stretches.new(); 4] }
}

internal fn GivenLocations.give(edit self, location: Int, name: Str) {
  claim @holders.get(location) == name
  claim every other: Int {
    other == location or @holders.get(other) == (old @holders).get(other)
  }

  @holders[location] = name
  for width in 1..=4 {
    for first in max(location + 1 - width, 0)..location + 1 { @blocked[width - 1].add(first) }
  }
}

// It has every location that was given to one of these nodes.
internal spec fn GivenLocations.covers(self, nodes: [Node]) -> Bool {
  every node in nodes {
    every location: Int {
      if was_given(node, location) { @holders.has(location) }
    }
  }
}
