test "a scene can be split into as few slots as the refusal named, and no fewer" (seed: Int) {
  scene = random_scene(seed, 20)
  fewest = scene.fewest_slots()
  expect scene.split(fewest).slot_count == fewest - 1  // Every scene shows its pixel_position.
  expect scene.split(fewest - 1) fails :too_many_slots(fewest, fewest - 1)
}
