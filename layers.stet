// Sorts lamps' light by where it falls, so that each band can be painted by itself.
import ./glow { Brush, Dab, Glow }
import ./lamp { Color }
import ./probe { Probe }
import ./rect { Coordinate, Rect, Tiles }

part proofs/layers

internal data Layer { glow: read Glow, color: Color }

internal spec fn light_of(layers: [Layer], probe: Probe) -> Int {
  layers.sum(layer => layer.glow.light(layer.color, probe))
}

internal spec fn light_at_indexes(layers: [Layer], indexes: [u32], probe: Probe) -> Int {
  indexes.sum(index => if layers.get(index) is some(layer) {
    layer.glow.light(layer.color, probe)
  } else {
    0
  })
}

// The layers that reach each band of some tiles. They stay in the order that they were given.
internal type Bands { top: Coordinate, starts: List<Int>, indexes: List<u32> }

// Whether some of the tiles are in this band of `within`.
internal spec fn reaches_band(tiles: Rect, within: Rect, band: Int) -> Bool {
  max(tiles.left, within.left) < min(tiles.right, within.right)
    and max(tiles.top, within.top) <= band < min(tiles.bottom, within.bottom)
}

// The indexes, from `first` on, of the rectangles that reach the band.
internal spec fn reaching(all: [Rect], within: Rect, band: Int, first: Int) -> [Int] {
  require 0 <= first <= all.size
  decreases all.size - first

  claim every index in result { first <= index < all.size }

  if first == all.size { return [] }
  rest = reaching(all, within, band, first + 1)
  if reaches_band(all[first], within, band) { [first] + rest } else { rest }
}

internal spec fn Bands.list(self, band: Int) -> [u32] {
  opaque

  (from, to) = (@starts.get(band - @top) else 0, @starts.get(band - @top + 1) else 0)
  if 0 <= from <= to <= @indexes.size { @indexes[from..to] } else { [] }
}

internal inline fn Bands.new<T>(within: Tiles, items: [T], tiles_of: fn(T) -> Rect) -> Bands {
  spec all = items.map(item => tiles_of(item))

  claim every band in within.top..within.bottom {
    result.list(band) == reaching(all, within, band, 0)
  }

  var starts = List.filled(within.height() + 1, 0)
  for index in 0..items.size {
    invariant every b in 0..starts.size {
      starts[b] == size_at(all, within, b, 0) - size_at(all, within, b, index)
    }

    tiles = tiles_of(items[index]).overlap(within)
    if tiles.is_empty() { continue }
    for edit size in starts[tiles.top - within.top..tiles.bottom - within.top] { size += 1 }
  }

  // Each is first set to its band's end, and moves back as the band is filled.
  for band in 1..starts.size {
    invariant every b in 0..starts.size {
      starts[b] == if b < band { end_of(all, within, b) } else { size_at(all, within, b, 0) }
    }

    starts[band] += starts[band - 1]
  }

  var indexes = List.filled(starts[within.height()], u32(0))

  for index in reverse 0..items.size {
    invariant every b in 0..starts.size { is_filled(all, within, b, index, starts[b], indexes) }

    tiles = tiles_of(items[index]).overlap(within)
    prove every b in 0..starts.size {
      if not reaches_band(all[index], within, within.top + b) {
        is_filled(all, within, b, index, starts[b], indexes)
      }
    } by {
      skips(all, within, b, index, starts[b], indexes)
    }

    if tiles.is_empty() { continue }
    for band in tiles.top - within.top..tiles.bottom - within.top {
      invariant every b in 0..starts.size {
        is_filled(
          all,
          within,
          b,
          index + Int(band <= b < tiles.bottom - within.top),
          starts[b],
          indexes,
        )
      }

      spec before = indexes
      spec old_starts = starts
      starts[band] -= 1
      indexes[starts[band]] = u32(index)
      proof fills(all, within, band, index, old_starts[band], before, indexes)
      prove every b in 0..starts.size {
        if b != band {
          is_filled(
            all,
            within,
            b,
            index + Int(band <= b < tiles.bottom - within.top),
            starts[b],
            indexes,
          )
        }
      } by {
        leaves(
          all,
          within,
          b,
          index + Int(band <= b < tiles.bottom - within.top),
          starts[b],
          before,
          indexes,
          band,
          starts[band],
        )
      }
    }
  }

  prove every band in within.top..within.bottom {
    Bands { top: within.top, starts, indexes }.list(band) == reaching(all, within, band, 0)
  } by {
    b = band - within.top
    prove is_filled(all, within, b + 1, 0, starts[b + 1], indexes)
  }

  Bands { top: within.top, starts, indexes }
}

internal fn Bands.at(self, band: Coordinate) -> [u32] {
  claim result == @list(band)

  @indexes[@starts[band - @top]..@starts[band - @top + 1]]
}

// The dabs on each tile of one band, as linked lists. A link is an index plus 1, or 0 at the end.
internal type Stacks { left: Coordinate, tops: List<u32>, dabs: List<(Dab, u32)> }
  claim every index, entry in @dabs { entry.1 <= index }
  claim @tops.all(top => top <= @dabs.size)

spec fn stacked(dabs: [(Dab, u32)], link: Int, probe: Probe) -> Int {
  decreases max(link, 0)

  (dab, next) = dabs.get(link - 1) else return 0
  dab.light(probe) + if next < link { stacked(dabs, next, probe) } else { 0 }
}

internal spec fn Stacks.light(self, probe: Probe) -> Int {
  stacked(@dabs, @tops.get(probe.column() - @left) else 0, probe)
}

internal spec fn brush_light(brushes: [Brush], probe: Probe) -> Int {
  brushes.sum(brush => brush.level(probe.lane(), probe.row(), probe.channel))
}

internal fn Stacks.new(band: Tiles, layers: [Layer], indexes: [u32]) -> Stacks {
  from layers

  claim every probe: Probe {
    if probe.is_in(band) and probe.band() == band.top {
      result.light(probe) == light_at_indexes(layers, indexes, probe)
    }
  }

  var tops = List.filled(band.width(), u32(0)), dabs = List<(Dab, u32)>()
  dabs.reserve(band.width() * min(indexes.size, 2))
  for index in indexes {
    area = layers[index].glow.area
    area.prefetch(area.tiles.left, band.top)
  }

  for done, index in indexes {
    invariant tops.size == band.width() and tops.all(top => top <= dabs.size)
    invariant every probe: Probe {
      if probe.is_in(band) and probe.band() == band.top {
        stacked(dabs, tops[probe.column() - band.left], probe)
          == light_at_indexes(layers, indexes[..done], probe)
      }
    }

    layer = layers[index]
    tiles = layer.glow.area.tiles.overlap(band)
    for column in tiles.left..tiles.right {
      invariant every probe: Probe {
        if probe.is_in(band) and probe.band() == band.top {
          stacked(dabs, tops[probe.column() - band.left], probe)
            == light_at_indexes(layers, indexes[..done], probe)
              + if tiles.left <= probe.column() < column {
                layer.glow.light(layer.color, probe)
              } else {
                0
              }
        }
      }

      dab = layer.glow.dab(column, band.top, layer.color) else continue
      dab.prefetch()
      dabs.push((dab, tops[column - band.left]))

      tops[column - band.left] = u32(dabs.size)
    }
  }

  Stacks { left: band.left, tops, dabs }
}

// Replaces the brushes with those for a column's tile.
internal simd fn Stacks.load(self, column: Coordinate, edit brushes: List<Brush>) {
  claim terminates
  claim every probe: Probe {
    if probe.column() == column { brush_light(brushes, probe) == @light(probe) }
  }

  brushes.clear()
  var link = @tops[column - @left]
  while link != 0 {
    invariant every probe: Probe {
      if probe.column() == column {
        brush_light(brushes, probe) + stacked(@dabs, link, probe) == @light(probe)
      }
    }

    decreases link

    brushes.push(Brush(@dabs[link - 1].0))
    link = @dabs[link - 1].1
  }
}
