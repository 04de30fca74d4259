test "a scene can be split into as few slots as the refusal named, and no fewer" (seed: Int) {
  scene = random_scene(seed, 20)
  fewest = scene.fewest_slots()
  expect scene.split(fewest).slot_count == fewest
  if fewest > 0 { expect scene.split(fewest - 1) fails :too_many_slots(_, _) }
}
