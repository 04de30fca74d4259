// Finds locations for the attributes that the caller gave none.
import ./nodes { Node, was_given }

// How many locations one attribute takes.
internal type Width = Int where 1 <= it <= 4

// A caller's location may be huge, so the ones that are taken are kept in a set.
internal type Locations {
  internal readonly taken: Set<Int>,

  // For each width, where the last search ended. Nothing is ever freed, so the next can start
  // there, and placing every attribute takes linear time.
  search_from: [Size; 4] = [0; 4],
}

// Starts with every location that the caller gave, whether or not its attribute is used.
internal fn Locations.given_in(nodes: [Node]) -> Locations {
  claim every location: Int {
    result.taken.has(location) == any node in nodes { was_given(node, location) }
  }

  var taken = Set<Int>()
  for node in nodes {
    if node.kind is :attribute(_, some(first)) {
      for column in 0..Int(node.type.columns) { taken.add(first + column) }
    }
  }

  Locations { taken }
}

// Takes the lowest free run of locations, and returns the first of them.
internal fn Locations.take_lowest(edit self, width: Width) -> Size {
  var first = @search_from[width - 1]
  while not is_free_run(@taken, first, width) { first += 1 }

  @search_from[width - 1] = first
  for location in first..first + width { @taken.add(location) }
  first
}

fn is_free_run(taken: Set<Int>, first: Size, width: Width) -> Bool {
  for location in first..first + width {
    if taken.has(location) { return false }
  }

  true
}
