test "the light's two directions, the texture coordinates and the fog share three slots" {
  programs = lit_surface()
  expect programs.carried.map(value => value.type) == [:vec2, :vec3, :vec3, :float]
  expect programs.slot_count == 3
  expect programs.pixel.count("normalize(") == 2 and not programs.vertex.contains("normalize(")
  expect programs.vertex.contains("exp(") and not programs.pixel.contains("u_model")
}
