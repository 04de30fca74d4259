test "a scene can be split into as few slots as the refusal named, and no fewer" (seed: Int) {
  scene = random_scene(seed, 20)
  fewest = scene.fewest_slots()
  programs = scene.split(fewest)

  // Every scene shows its pixel_position.
  reserved = if programs.pixel.contains("gl_FrontFacing") { 2 } else { 1 }
  expect programs.slot_count == fewest - reserved
  expect scene.split(fewest - 1) fails :too_many_slots(fewest, fewest - 1)
}
