test "five vec3s fit in four slots" {
  layout = pack([3, 3, 3, 3, 3], 4)
  expect layout.slot_count() == 4 and layout.starts == [0, 3, 6, 9, 12]
  expect layout.lanes[4] == Component { value: 1, index: 1 }
}

test "the limit is exact" {
  expect pack([16, 4], 5).slot_count() == 5
  expect pack([16, 4, 1], 5) fails :too_many_slots(6, 5)
  expect pack([1], 0) fails :too_many_slots(1, 0)
  expect pack([], 0).slot_count() == 0
}
