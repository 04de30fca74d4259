// Keeps the locations that the caller gave to attributes.
import ./nodes { Node }
import ./problems { Problem }
import ./stretches { Stretches }

// How many locations one attribute takes.
internal type Width = Int where 1 <= it <= 4

// The locations that were given to a graph's attributes, whether or not those are used.
internal type GivenLocations {
  internal readonly holders: Map<Int, Text>,  // The attribute that each location was given to.

  // For each width, where a run can't start. A split can then pass any number of these at once.
  internal readonly blocked: [Stretches; 4],
}
  claim every width in 1..=4 {
    every first: Int {
      if @blocked[width - 1].has(first) {
        any location in first..first + width { @holders.has(location) }
      }
    }
  }

internal fn GivenLocations.new() -> GivenLocations {
  claim result.holders.is_empty()

  GivenLocations { holders: Map(), blocked: [Stretches.new(); 4] }
}

// Gives a run of locations to an attribute, unless any of them was given before.
internal fn GivenLocations.give(edit self, first: Size, width: Width, name: Str) fails Problem {
  claim fails == any location in first..first + width { (old @holders).has(location) }
  claim if fails { identical(self, old self) }
  claim if fails :location_in_use(location, holder) {
    first <= location < first + width and @holders.get(location) == holder
  }

  claim if succeeds {
    every location: Int {
      is_in_run = first <= location < first + width
      if is_in_run {
        @holders.get(location) == name
      } else {
        @holders.get(location) == (old @holders).get(location)
      }
    }
  }

  end = first + width
  for location in first..end {
    if @holders.get(location) is some(holder) { fail :location_in_use(location, holder) }
  }

  for location in first..end { @holders[location] = name }
  for run_width in 1..=4 {
    @blocked[run_width - 1].add(max(first + 1 - run_width, 0), end)
  }
}

// It has every location that was given to one of these nodes.
internal spec fn GivenLocations.covers(self, nodes: [Node]) -> Bool {
  every node in nodes {
    every location: Int {
      if was_given(node, location) { @holders.has(location) }
    }
  }
}

// Whether the caller gave this location to the node, or to one of its columns.
internal spec fn was_given(node: Node, location: Int) -> Bool {
  node.kind is :attribute(_, some(first)) and first <= location < first + node.type.columns
}

// No location was given to two attributes.
internal spec fn are_given_apart(nodes: [Node]) -> Bool {
  every later in 0..nodes.size {
    every earlier in 0..later {
      if nodes[earlier].kind is :attribute(_, some(first))
          and nodes[later].kind is :attribute(_, some(second)) {
        first + nodes[earlier].type.columns <= second or second + nodes[later].type.columns <= first
      }
    }
  }
}

// An attribute with this name was given this location.
internal spec fn is_holder(nodes: [Node], name: Str, location: Int) -> Bool {
  any node in nodes {
    was_given(node, location) and node.kind is :attribute(holder, _) and holder == name
  }
}
