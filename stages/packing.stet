// Packs values into slots of four components.
//
// Values are laid end to end, so one may begin in one slot and end in the next. No room is wasted,
// and five vec3s take four slots. A lane is one component of one slot, and lanes are numbered
// straight through the slots.

internal const lanes_per_slot = 4

// What a lane holds, which is one component of one of the packed values.
internal data LaneSource { value: Size, index: Size }

// The vertex program is written from `lanes`, and the pixel program from `starts`.
internal type Layout {
  internal readonly sizes: List<Size>,
  internal readonly starts: List<Size>,
  internal readonly lanes: List<LaneSource>,
}
  claim @starts.size == @sizes.size
  claim every value, size in @sizes { @starts[value] + size <= @lanes.size }

  // Where the pixel program looks for a component is where the vertex program puts it.
  claim every value, size in @sizes {
    every index in 0..size {
      @lanes[@starts[value] + index] == LaneSource { value, index }
    }
  }

  // No two values overlap.
  claim every later in 0..@sizes.size {
    every earlier in 0..later { @starts[earlier] + @sizes[earlier] <= @starts[later] }
  }

internal fn Layout.slot_count(self) -> Size { @lanes.size.ceil_div(lanes_per_slot) }

// `sizes` has the number of components in each value.
internal fn pack(sizes: [Size]) -> Layout {
  claim result.sizes == sizes

  // Every lane is inside a slot, and one slot fewer wouldn't do.
  claim sizes.sum() == result.lanes.size <= 4 * result.slot_count() < sizes.sum() + 4

  var starts = List<Size>(), lanes = List<LaneSource>()
  for value, size in sizes {
    starts.push(lanes.size)
    for index in 0..size { lanes.push(LaneSource { value, index }) }
  }

  Layout { sizes, starts, lanes }
}

internal fn slots_for(sizes: [Size]) -> Int { sizes.sum().ceil_div(lanes_per_slot) }
