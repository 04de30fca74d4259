fn first_excess(slots: Int, locations: Int, colors: Int, textures: (Int, Int)) -> Problem? {
  room = Room { slots, locations, colors, vertex_textures: textures.0, pixel_textures: textures.1 }
  room.first_excess(Limits { slots: 5, locations: 6, colors: 0, textures: 8 })
}

test first_excess {
  5, 6, 0, (8, 8) => none
  6, 7, 1, (9, 9) => :too_many_slots(6, 5)
  5, 7, 1, (9, 9) => :too_many_locations(7, 6)
  5, 6, 1, (9, 9) => :too_many_colors(1, 0)
  5, 6, 0, (9, 9) => :too_many_textures(:vertex, 9, 8)
  5, 6, 0, (8, 9) => :too_many_textures(:pixel, 9, 8)
}
