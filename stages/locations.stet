// Decides where each attribute of a split is bound.
//
// A list of locations has an item for each node. That's an attribute's first location, and none for
// any other node.
import ./given { GivenLocations, Width, are_given_apart, was_given }
import ./nodes { Node, is_well_formed }
import ./types { Type }

// An attribute gets the location that it was given, or else the lowest that's free.
internal fn locate_attributes(nodes: [Node], given: GivenLocations) -> List<Size?> {
  proved require is_well_formed(nodes), are_given_apart(nodes), given.covers(nodes)
  claim are_located(nodes, result, given) and share_no_location(nodes, result)

  // If the caller gave no locations, they count up from 0 with no gaps.
  spec gives_none = given.holders.is_empty()
  claim if gives_none { have_no_gaps(nodes, result) }

  var locations = List<Size?>(), taken = TakenLocations.around(given)
  locations.reserve(nodes.size)
  for id, node in nodes {
    invariant locations.size == id
    invariant every at, location in locations {
      is_in_its_place(nodes, locations[..at], location, given)
    }

    invariant every location: Int {
      taken.has(location) == is_taken(given, nodes, locations, location)
    }

    invariant share_no_location(nodes, locations)

    // No attribute is where a later one was asked to be.
    invariant every at, location in locations {
      every later in id..nodes.size {
        if location is some(first) and nodes[later].kind is :attribute(_, some(asked)) {
          first + width_of(nodes[at].type) <= asked or asked + nodes[later].type.columns <= first
        }
      }
    }

    invariant if gives_none {
      have_no_gaps(nodes, locations) and every location: Int {
        taken.has(location) == (0 <= location < nodes[..id].sum(locations_taken))
      }
    }

    :attribute(_, asked) = node.kind else {
      locations.push(none)
      continue
    }

    spec before = taken
    location = asked else taken.take_lowest(node.type.columns)

    // If two runs overlap, they share the first location of one of them.
    prove every at, start in locations {
      if start is some(first) {
        width_of(nodes[at].type) >= 1
          and is_taken(given, nodes, locations, first)
          and before.has(first)
      }
    }

    prove if asked is none { not is_taken(given, nodes, locations, location) }
    prove every other in nodes {
      if other.kind is :attribute(_, some(first)) { was_given(other, first) and before.has(first) }
    }

    // With no gaps, the lowest free run is the one that follows the others.
    prove if gives_none {
      before.is_free_run(nodes[..id].sum(locations_taken), node.type.columns)
    }

    prove if gives_none { location == nodes[..id].sum(locations_taken) }
    locations.push(location)
  }

  locations
}

// How many locations a device has to have. They're numbered from 0, so a gap counts too.
internal fn count_locations(nodes: [Node], locations: [Size?]) -> Int {
  proved require locations.size == nodes.size
  claim result == locations_needed(nodes, locations)

  var count = 0
  for id, location in locations {
    if location is some(first) { count = max(count, first + nodes[id].type.columns) }
  }

  count
}

// The locations that are taken in one split. A caller's may be huge, so they're kept in sets.
type TakenLocations {
  given: read GivenLocations,
  placed: Set<Int> = Set(),

  // For each width, where the last search ended. Nothing is ever freed, so the next can start
  // there, and placing every attribute takes linear time.
  search_from: [Size; 4] = [0; 4],
}
  claim every width in 1..=4 {
    every first in 0..@search_from[width - 1] { not @is_free_run(first, width) }
  }

fn TakenLocations.around(given: GivenLocations) -> TakenLocations {
  claim identical(result.given, given) and result.placed.is_empty()

  TakenLocations { given }
}

// Takes the lowest free run of locations, and returns the first of them.
fn TakenLocations.take_lowest(edit self, width: Width) -> Size {
  claim (old self).is_free_run(result, width)
  claim every lower in 0..result { not (old self).is_free_run(lower, width) }
  claim every location: Int {
    @has(location) == ((old self).has(location) or result <= location < result + width)
  }

  // The search starts at 0 or where a run was free, so it meets each blocked stretch at its start,
  // and passes it in one step. Any other step is past a location that this split placed. So however
  // many locations were given, the time grows only with the attributes that are placed.
  var first = @search_from[width - 1]
  while @has_any(first, width) { first = Size(@given.blocked[width - 1].skip(first)) }

  @search_from[width - 1] = first
  for location in first..first + width { @placed.add(location) }
  first
}

fn TakenLocations.has(self, location: Int) -> Bool {
  @given.holders.has(location) or @placed.has(location)
}

fn TakenLocations.has_any(self, first: Size, width: Width) -> Bool {
  for location in first..first + width {
    if @has(location) { return true }
  }

  false
}

spec fn TakenLocations.is_free_run(self, first: Int, width: Int) -> Bool {
  every location in first..first + width {
    not (@given.holders.has(location) or @placed.has(location))
  }
}

// Just the attributes have locations, and each is where it belongs.
internal spec fn are_located(nodes: [Node], locations: [Size?], given: GivenLocations) -> Bool {
  locations.size == nodes.size
    and every id, location in locations { is_in_its_place(nodes, locations[..id], location, given) }
}

// This is about the node that follows the earlier ones. An attribute is at the location that it was
// given, or else at the lowest run that's free.
spec fn is_in_its_place(
  nodes: [Node],
  earlier: [Size?],
  location: Size?,
  given: GivenLocations,
) -> Bool {
  require earlier.size < nodes.size

  node = nodes[earlier.size]
  :attribute(_, asked) = node.kind else return location is none
  if asked is not none { return location == asked }

  width = width_of(node.type)
  location is some(first)
    and are_free(given, nodes, earlier, first, width)
    and every lower in 0..first { not are_free(given, nodes, earlier, lower, width) }
}

spec fn are_free(
  given: GivenLocations,
  nodes: [Node],
  earlier: [Size?],
  first: Int,
  width: Int,
) -> Bool {
  require earlier.size <= nodes.size

  every location in first..first + width { not is_taken(given, nodes, earlier, location) }
}

// It was given to an attribute of the graph, or an earlier one has it.
spec fn is_taken(given: GivenLocations, nodes: [Node], earlier: [Size?], location: Int) -> Bool {
  require earlier.size <= nodes.size

  given.holders.has(location) or any id, start in earlier {
    start is some(first) and first <= location < first + width_of(nodes[id].type)
  }
}

internal spec fn share_no_location(nodes: [Node], locations: [Size?]) -> Bool {
  require locations.size <= nodes.size

  every later in 0..locations.size {
    every earlier in 0..later {
      if locations[earlier] is some(first) and locations[later] is some(second) {
        first + width_of(nodes[earlier].type) <= second
          or second + width_of(nodes[later].type) <= first
      }
    }
  }
}

// Each attribute starts where the earlier ones end.
spec fn have_no_gaps(nodes: [Node], locations: [Size?]) -> Bool {
  require locations.size <= nodes.size

  every id, location in locations {
    if location is some(first) { first == nodes[..id].sum(locations_taken) }
  }
}

// One more than the highest location, or 0 if there are no attributes.
internal spec fn locations_needed(nodes: [Node], locations: [Size?]) -> Int {
  require locations.size <= nodes.size
  claim every id, location in locations {
    if location is some(first) { first + width_of(nodes[id].type) <= result }
  }

  if locations.is_empty() { return 0 }
  id = locations.size - 1
  earlier = locations_needed(nodes, locations[..id])
  if locations[id] is some(first) {
    max(earlier, first + width_of(nodes[id].type))
  } else {
    earlier
  }
}

spec fn locations_taken(node: Node) -> Int {
  if node.kind is :attribute(_, _) { width_of(node.type) } else { 0 }
}

// How many locations an attribute of this type takes.
internal spec fn width_of(type: Type) -> Int {
  match type {
    :float | :vec2 | :vec3 | :vec4 => 1
    :mat2 => 2
    :mat3 => 3
    :mat4 => 4
    :texture_2d | :texture_3d | :texture_cube | :condition => 0
  }
}
