test "five vec3s fit in four slots" {
  layout = pack([3, 3, 3, 3, 3])
  expect layout.slot_count() == 4 and layout.starts == [0, 3, 6, 9, 12]
  expect layout.lanes[4] == LaneSource { value: 1, index: 1 }
}

test "the slots are counted exactly, before packing and after" {
  cases: List<(List<Size>, Int)> = [([16, 4], 5), ([16, 4, 1], 6), ([1], 1), ([], 0)]
  for (sizes, count) in cases {
    expect slots_for(sizes) == count and pack(sizes).slot_count() == count
  }
}
