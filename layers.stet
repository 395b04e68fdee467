// Sorts lamps' light by where it falls, so that each band can be painted by itself.
import ./glow { Brush, Dab, Glow }
import ./lamp { Color }
import ./rect { Coordinate, Rect, Tiles }

internal data Layer { glow: read Glow, color: Color }

// The layers that reach each band of some tiles. They stay in the order that they were given.
internal type Bands { top: Coordinate, starts: List<Int>, indexes: List<u32> }

// `tiles_of` gives the tiles of each of the `count` layers.
internal inline fn Bands.new(within: Tiles, count: Size, tiles_of: fn(Int) -> Rect) -> Bands {
  var starts = List.filled(within.height() + 1, 0)
  for index in 0..count {
    tiles = tiles_of(index).overlap(within)
    if tiles.is_empty() { continue }
    for edit size in starts[tiles.top - within.top..tiles.bottom - within.top] { size += 1 }
  }

  // Each is first set to its band's end, and moves back as the band is filled.
  for band in 1..starts.size { starts[band] += starts[band - 1] }
  var indexes = List.filled(starts[within.height()], u32(0))
  for index in reverse 0..count {
    tiles = tiles_of(index).overlap(within)
    if tiles.is_empty() { continue }
    for edit start in starts[tiles.top - within.top..tiles.bottom - within.top] {
      start -= 1
      indexes[start] = u32(index)
    }
  }

  Bands { top: within.top, starts, indexes }
}

internal fn Bands.at(self, band: Coordinate) -> [u32] {
  @indexes[@starts[band - @top]..@starts[band - @top + 1]]
}

// The dabs on each tile of one band, as linked lists. A link is an index plus 1, or 0 at the end.
internal type Stacks { left: Coordinate, tops: List<u32>, dabs: List<(Dab, u32)> }

internal fn Stacks.new(band: Tiles, layers: [Layer], indexes: [u32]) -> Stacks {
  from layers

  var tops = List.filled(band.width(), u32(0)), dabs = List<(Dab, u32)>()
  dabs.reserve(band.width() * min(indexes.size, 2))
  for index in indexes {
    area = layers[index].glow.area
    area.prefetch(area.tiles.left, band.top)
  }

  for index in indexes {
    layer = layers[index]
    tiles = layer.glow.area.tiles.overlap(band)
    for column in tiles.left..tiles.right {
      dab = layer.glow.dab(column, band.top, layer.color) else continue
      dab.prefetch()
      dabs.push((dab, tops[column - band.left]))
      tops[column - band.left] = u32(dabs.size)
    }
  }

  Stacks { left: band.left, tops, dabs }
}

// Replaces the brushes with those for a column's tile.
internal simd fn Stacks.load(self, column: Coordinate, edit brushes: List<Brush>) {
  brushes.clear()
  var link = @tops[column - @left]
  while link != 0 {
    brushes.push(Brush(@dabs[link - 1].0))
    link = @dabs[link - 1].1
  }
}
