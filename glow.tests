test "the tables have the losses that dividing gives" (across: i16, nudge: u8) {
  radius =
    each(1, 3, 16, 200, 4096, max_quick_radius - 1, max_quick_radius, max_quick_radius + 1, 1 << 19)
  position = (radius * fine * across / 30_000).round_down(1 << (nudge % 16)) + 8
  for index, tile in losses<tile_width>(0, 2, position, radius) {
    for k, lost in tile {
      expect lost == loss(center_of(index * tile_width + k) - position, radius)
    }
  }
}
