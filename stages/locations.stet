// Finds locations for the attributes that the caller gave none.
import ./nodes { Node, was_given }

// How many locations one attribute takes.
internal type Width = Int where 1 <= it <= 4

// A caller's location may be huge, so the ones that are taken are kept in a set.
internal type Locations {
  internal readonly taken: Set<Int>,

  // For each width, where the last search ended. Nothing is ever freed, so the next can start
  // there, and placing every attribute takes linear time.
  search_from: [Size; 4] = [0; 4],
}
  claim every width in 1..=4 {
    every first in 0..@search_from[width - 1] { not is_free_run(@taken, first, width) }
  }

// Starts with every location that the caller gave, whether or not its attribute is used.
internal fn Locations.given_in(nodes: [Node]) -> Locations {
  claim every location: Int {
    result.taken.has(location) == any node in nodes { was_given(node, location) }
  }

  var taken = Set<Int>()
  for node in nodes {
    if node.kind is :attribute(_, some(first)) {
      for column in 0..Int(node.type.columns) { taken.add(first + column) }
    }
  }

  Locations { taken }
}

// Takes the lowest free run of locations, and returns the first of them.
internal fn Locations.take_lowest(edit self, width: Width) -> Size {
  claim is_free_run(old @taken, result, width)
  claim every lower in 0..result { not is_free_run(old @taken, lower, width) }
  claim every location: Int {
    @taken.has(location) == ((old @taken).has(location) or result <= location < result + width)
  }

  var first = @search_from[width - 1]
  while @has_any(first, width) { first += 1 }

  @search_from[width - 1] = first
  for location in first..first + width { @taken.add(location) }
  first
}

fn Locations.has_any(self, first: Size, width: Width) -> Bool {
  for location in first..first + width {
    if @taken.has(location) { return true }
  }

  false
}

internal spec fn is_free_run(taken: Set<Int>, first: Int, width: Int) -> Bool {
  every location in first..first + width { not taken.has(location) }
}
