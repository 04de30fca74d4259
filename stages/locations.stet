// Keeps the locations that the caller gave, and finds others for the attributes that got none.
import ./stretches { Stretches }

// How many locations one attribute takes.
internal type Width = Int where 1 <= it <= 4

// The locations that were given to a graph's attributes, whether or not those are used.
internal type GivenLocations {
  internal readonly holders: Map<Int, Text>,  // The attribute that each location was given to.

  // For each width, where a run can't start. A split can then pass any number of these at once.
  blocked: [Stretches; 4],
}
  claim every width in 1..=4 {
    every first: Int {
      if @blocked[width - 1].has(first) {
        any location in first..first + width { @holders.has(location) }
      }
    }
  }

internal fn GivenLocations.new() -> GivenLocations {
  claim result.holders.is_empty()

  GivenLocations { holders: Map(), blocked: [Stretches.new(); 4] }
}

internal fn GivenLocations.give(edit self, location: Int, name: Str) {
  claim @holders.get(location) == name
  claim every other: Int {
    other == location or @holders.get(other) == (old @holders).get(other)
  }

  @holders[location] = name
  for width in 1..=4 {
    for first in max(location + 1 - width, 0)..location + 1 { @blocked[width - 1].add(first) }
  }
}

// The locations that are taken in one split. A caller's may be huge, so they're kept in sets.
internal type Locations {
  internal readonly given: read GivenLocations,
  internal readonly placed: Set<Int> = Set(),

  // For each width, where the last search ended. Nothing is ever freed, so the next can start
  // there, and placing every attribute takes linear time.
  search_from: [Size; 4] = [0; 4],
}
  claim every width in 1..=4 {
    every first in 0..@search_from[width - 1] { not @is_free_run(first, width) }
  }

internal fn Locations.around(given: GivenLocations) -> Locations {
  claim identical(result.given, given) and result.placed.is_empty()

  Locations { given }
}

// Takes the lowest free run of locations, and returns the first of them.
internal fn Locations.take_lowest(edit self, width: Width) -> Size {
  claim (old self).is_free_run(result, width)
  claim every lower in 0..result { not (old self).is_free_run(lower, width) }
  claim every location: Int {
    @has(location) == ((old self).has(location) or result <= location < result + width)
  }

  var first = @search_from[width - 1]
  while @has_any(first, width) { first = Size(@given.blocked[width - 1].skip(first)) }

  @search_from[width - 1] = first
  for location in first..first + width { @placed.add(location) }
  first
}

internal fn Locations.has(self, location: Int) -> Bool {
  @given.holders.has(location) or @placed.has(location)
}

fn Locations.has_any(self, first: Size, width: Width) -> Bool {
  for location in first..first + width {
    if @has(location) { return true }
  }

  false
}

internal spec fn Locations.is_free_run(self, first: Int, width: Int) -> Bool {
  every location in first..first + width {
    not (@given.holders.has(location) or @placed.has(location))
  }
}
