// Where a tile's pixels are in a scene.
part of shading

// Whether the scene has just these pixels, which are all in one band.
spec fn is_strip(scene: [u32], pixels: Pixels) -> Bool {
  not pixels.is_empty()
    and scene.size == pixels.area()
    and pixels.top / tile_height == (pixels.bottom - 1) / tile_height
}

spec fn tile_light(tile: Tile, brushes: [Brush], ambient: Color, probe: Probe) -> Int {
  tile.level_at(probe) + ambient.level(probe.channel) + brush_light(brushes, probe)
}

// Whether one tile's pixels have been shaded, and the others left alone.
spec fn shades_column(
  before: [u32],
  after: [u32],
  pixels: Rect,
  column: Int,
  tile: Tile,
  brushes: [Brush],
  ambient: Color,
) -> Bool {
  every probe: Probe {
    if pixels.has(probe.x, probe.y) {
      if probe.column() == column {
        is_shaded_at(before, after, pixels, probe, tile_light(tile, brushes, ambient, probe))
      } else {
        pixel_at(after, pixels, probe) == pixel_at(before, pixels, probe)
      }
    }
  }
}

spec fn TileRows.index_of(self, probe: Probe) -> Int {
  (probe.row() - @first) * @stride + probe.lane()
}

spec fn TileRows.shades(self, before: [u32], after: [u32], probe: Probe, light: Int) -> Bool {
  before.get(@index_of(probe)) is some(was)
    and after.get(@index_of(probe)) is some(now)
    and is_shaded(was, now, probe.channel, light)
}

spec fn TileRows.keeps_the_rest(self, before: [u32], after: [u32]) -> Bool {
  @stride > 0
    and after.size == before.size
    and every at in 0..after.size { at % @stride < tile_width or after[at] == before[at] }
}

proof fn capped_shades(rows: TileRows, before: [u32], after: [u32], probe: Probe, light: Int) {
  claim rows.shades(before, after, probe, capped(light)) == rows.shades(before, after, probe, light)
}
