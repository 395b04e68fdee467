// One row of the buffer's tiles, which a core can paint by itself.
part of buffer

// An `idle` tile hasn't been shown since the last tidying.
type Status = absent | idle | shown

// Both lists are empty if all of the band's tiles are absent.
type Band { tiles: List<Tile> = [], statuses: List<Status> = [] }

spec fn Band.status(self, column: Int) -> Status { @statuses.get(column) else :absent }

spec fn Band.level(self, probe: Probe) -> Int {
  tile = @tiles.get(probe.column()) else return 0
  tile.level(probe.lane(), probe.row(), probe.channel)
}

spec fn Band.fits(self, width: Int) -> Bool {
  @tiles.size == @statuses.size and (@tiles.size == 0 or @tiles.size == width.ceil_div(tile_width))
}

spec fn Band.widens(self, before: Band, width: Int) -> Bool {
  @fits(width)
    and (every column: Int { @status(column) == before.status(column) })
    and every probe: Probe { @level(probe) == before.level(probe) }
}

// Gives it a place for each of its tiles. Returns how many of those in these columns are absent.
fn Band.widen(edit self, width: Extent, tiles: Tiles) -> Size {
  proved require @fits(width)

  claim @widens(old self, width)
  claim result > 0
    or every column in tiles.left..tiles.right { (old self).status(column) is not :absent }

  @tiles.grow_to(width.ceil_div(tile_width), Tile.dark())
  @statuses.grow_to(width.ceil_div(tile_width), :absent)
  @statuses[tiles.left..tiles.right].count(status => status is :absent)
}

spec fn Band.shows(self, before: Band, tiles: Rect) -> Bool {
  @tiles == before.tiles and @statuses.size == before.statuses.size and every column: Int {
    @status(column)
      == if tiles.left <= column < tiles.right { :shown } else { before.status(column) }
  }
}

fn Band.show(edit self, tiles: Tiles) {
  claim @shows(old self, tiles)

  @statuses[tiles.left..tiles.right].fill(:shown)
}

spec fn Band.takes_in(self, before: Band, band: Int, within: Rect, layers: [Layer]) -> Bool {
  @statuses == before.statuses and @tiles.size == before.tiles.size and every probe: Probe {
    if probe.band() == band {
      @level(probe)
        == before.level(probe)
          + if probe.is_in(within) and before.status(probe.column()) is :absent {
            light_of(layers, probe)
          } else {
            0
          }
    }
  }
}

// `shown` has the bands of these tiles.
fn paint_absent(edit shown: [Band], tiles: Tiles, layers: [Layer]) {
  proved require shown.size == tiles.height()

  claim every offset, band in shown {
    band.takes_in((old shown)[offset], tiles.top + offset, tiles, layers)
  }

  bands = Bands(tiles, layers, layer => layer.glow.area.tiles)
  shown.parallel_each((offset, edit band) => {
    band.paint_layers(tiles, tiles.top + offset, layers, bands.at(tiles.top + offset))
  })
}

inline fn Band.paint_layers(edit self, within: Tiles, band: Int, layers: [Layer], indexes: [u32]) {
  spec all = layers.map(layer => layer.glow.area.tiles)
  proved require indexes == reaching(all, within, band, 0), within.top <= band < within.bottom

  claim @takes_in(old self, band, within, layers)

  for done, index in indexes {
    invariant every probe: Probe {
      if probe.band() == band {
        @level(probe)
          == (old self).level(probe)
            + if probe.is_in(within) and (old self).status(probe.column()) is :absent {
              light_at_indexes(layers, indexes[..done], probe)
            } else {
              0
            }
      }
    }

    @paint_absent(within, band, layers[index])
  }

  prove every probe: Probe {
    if probe.band() == band and probe.is_in(within) {
      light_at_indexes(layers, indexes, probe) == light_of(layers, probe)
    }
  } by {
    band_has_all_light(layers, within, indexes, probe)
  }
}

fn Band.paint_absent(edit self, within: Tiles, band: Int, layer: Layer) {
  claim @statuses == old @statuses and @tiles.size == old @tiles.size
  claim every probe: Probe {
    if probe.band() == band and within.top <= band < within.bottom {
      @level(probe)
        == (old self).level(probe)
          + if probe.is_in(within) and @status(probe.column()) is :absent {
            layer.glow.light(layer.color, probe)
          } else {
            0
          }
    }
  }

  tiles = layer.glow.area.tiles.overlap(within)
  for column in tiles.left..tiles.right {
    invariant every probe: Probe {
      if probe.band() == band {
        @level(probe)
          == (old self).level(probe)
            + if tiles.left <= probe.column() < column and @status(probe.column()) is :absent {
              layer.glow.light(layer.color, probe)
            } else {
              0
            }
      }
    }

    if @statuses[column] is not :absent { continue }
    @tiles[column].paint(layer.glow.dab(column, band, layer.color) else continue, :add)
  }
}

spec fn Band.keeps_shown(self, before: Band, held: Rect, probe: Probe) -> Bool {
  if before.status(probe.column()) is :shown {
    @status(probe.column()) is :idle and @level(probe) == before.level(probe) and probe.is_in(held)
  } else {
    @status(probe.column()) is :absent and @level(probe) == 0
  }
}

// Drops the tiles that haven't been shown. Returns what's around the rest.
fn Band.tidy(edit self, held: Rect, top: Extent) -> Rect {
  proved require @tiles.size == @statuses.size, held.top <= top < held.bottom
  proved require every probe: Probe {
    if probe.band() == top and not probe.is_in(held) {
      @status(probe.column()) is :absent and @level(probe) == 0
    }
  }

  claim @tiles.size == @statuses.size and (@tiles.size == 0 or @tiles.size == old @tiles.size)
  claim every probe: Probe {
    if probe.band() == top { @keeps_shown(old self, result, probe) }
  }

  if @tiles.is_empty() { return nowhere }
  var kept = Rect { left: held.right, top, right: held.left, bottom: top + 1 }
  for column in held.left..held.right {
    invariant every c in 0..@tiles.size {
      held.left <= c < column
        or (@tiles[c] == (old @tiles)[c] and @statuses[c] == (old @statuses)[c])
    }

    invariant every probe: Probe {
      if probe.band() == top and held.left <= probe.column() < column {
        @keeps_shown(old self, kept, probe)
      }
    }

    if @statuses[column] is :shown {
      @statuses[column] = :idle
      (kept.left, kept.right) = (min(kept.left, column), column + 1)
    } else {
      (@tiles[column], @statuses[column]) = (Tile.dark(), :absent)
    }
  }

  if kept.is_empty() { self = Band {} }
  kept
}

spec fn Band.is_painted(self, before: Band, band: Int, within: Rect, strokes: [Stroke]) -> Bool {
  @statuses == before.statuses and @tiles.size == before.tiles.size and every probe: Probe {
    if probe.band() == band {
      @level(probe)
        == before.level(probe)
          + if probe.is_in(within) and before.status(probe.column()) is not :absent {
            change_by(strokes, probe)
          } else {
            0
          }
    }
  }
}

// `held` has the bands of these tiles.
fn paint_held(edit held: [Band], tiles: Tiles, strokes: [Stroke]) {
  proved require held.size == tiles.height(),
    every band in held { band.tiles.size == band.statuses.size }

  claim every offset, band in held {
    band.is_painted((old held)[offset], tiles.top + offset, tiles, strokes)
  }

  bands = Bands(tiles, strokes, stroke => stroke.glow.area.tiles)
  held.parallel_each((offset, edit band) => {
    if band.tiles.is_empty() { return }
    band.paint_strokes(tiles, tiles.top + offset, strokes, bands.at(tiles.top + offset))
  })
}

spec fn change_at_indexes(strokes: [Stroke], indexes: [u32], probe: Probe) -> Int {
  indexes.sum(index => if strokes.get(index) is some(stroke) { stroke.change(probe) } else { 0 })
}

inline fn Band.paint_strokes(
  edit self,
  within: Tiles,
  band: Int,
  strokes: [Stroke],
  indexes: [u32],
) {
  spec all = strokes.map(stroke => stroke.glow.area.tiles)
  proved require indexes == reaching(all, within, band, 0), within.top <= band < within.bottom

  claim @is_painted(old self, band, within, strokes)

  for done, index in indexes {
    invariant every probe: Probe {
      if probe.band() == band {
        @level(probe)
          == (old self).level(probe)
            + if probe.is_in(within) and (old self).status(probe.column()) is not :absent {
              change_at_indexes(strokes, indexes[..done], probe)
            } else {
              0
            }
      }
    }

    @paint_held(within, band, strokes[index])
  }

  prove every probe: Probe {
    if probe.band() == band and probe.is_in(within) {
      change_at_indexes(strokes, indexes, probe) == change_by(strokes, probe)
    }
  } by {
    sum_of_reaching(strokes, all, within, band, 0, stroke => stroke.change(probe))
  }
}

inline fn Band.paint_held(edit self, within: Tiles, band: Int, stroke: Stroke) {
  claim @statuses == old @statuses and @tiles.size == old @tiles.size
  claim every probe: Probe {
    if probe.band() == band and within.top <= band < within.bottom {
      @level(probe)
        == (old self).level(probe)
          + if probe.is_in(within) and @status(probe.column()) is not :absent {
            stroke.change(probe)
          } else {
            0
          }
    }
  }

  tiles = stroke.glow.area.tiles.overlap(within)
  for column in tiles.left..tiles.right {
    invariant every probe: Probe {
      if probe.band() == band {
        @level(probe)
          == (old self).level(probe)
            + if tiles.left <= probe.column() < column and @status(probe.column()) is not :absent {
              stroke.change(probe)
            } else {
              0
            }
      }
    }

    dab = stroke.glow.dab(column, band, stroke.color) else continue
    if @statuses[column] is not :absent { @tiles[column].paint(dab, stroke.action) }
  }
}
