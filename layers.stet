// Sorts lamps' light by where it falls, so that each band can be painted by itself.
import ./glow { Glow }
import ./lamp { Color }
import ./rect { Rect }

internal data Layer { glow: read Glow, color: Color }

// The layers that reach each band of some tiles. They stay in the order that they were given.
internal type Bands { top: Int, starts: List<Int>, indexes: List<u32> }

// `tiles_of` gives the tiles of each of the `count` layers.
internal fn Bands.new(within: Rect, count: Size, tiles_of: fn(Int) -> Rect) -> Bands {
  var starts = List.filled(within.height() + 1, 0)
  for index in 0..count {
    tiles = tiles_of(index).overlap(within)
    if tiles.is_empty() { continue }
    for edit size in starts[tiles.top - within.top..tiles.bottom - within.top] { size += 1 }
  }

  // Each is first set to its band's end, and moves back as the band is filled.
  for band in 1..starts.size { starts[band] += starts[band - 1] }
  var indexes = List.filled(starts[within.height()], u32(0))
  for index in reverse 0..count {
    tiles = tiles_of(index).overlap(within)
    if tiles.is_empty() { continue }
    for edit start in starts[tiles.top - within.top..tiles.bottom - within.top] {
      start -= 1
      indexes[start] = u32(index)
    }
  }

  Bands { top: within.top, starts, indexes }
}

internal fn Bands.at(self, band: Int) -> [u32] {
  @indexes[@starts[band - @top]..@starts[band - @top + 1]]
}
