// The vector loops that multiply a scene by the light, a tile at a time.
import ./geometry { Extent }
import ./glow { Brush, Row }
import ./lamp { Color }
import ./layers { Layer, Stacks, brush_light, light_at_indexes }
import ./light { RowLight, capped, capping_is_unseen, is_shaded }
import ./probe { Probe }
import ./rect { Pixels, Rect, rows_are_apart, tile_height, tile_width }
import ./tile { Digit, Tile, digit_light, prefetch_row }

part proofs/shading

// How many tiles ahead to ask for memory.
const lookahead = 2

// A probe's pixel, in a scene that shows these pixels row by row.
internal spec fn pixel_at(scene: [u32], pixels: Rect, probe: Probe) -> u32 {
  scene.get((probe.y - pixels.top) * (pixels.right - pixels.left) + probe.x - pixels.left) else 0
}

internal spec fn is_shaded_at(
  before: [u32],
  after: [u32],
  pixels: Rect,
  probe: Probe,
  light: Int,
) -> Bool {
  is_shaded(pixel_at(before, pixels, probe), pixel_at(after, pixels, probe), probe.channel, light)
}

internal spec fn band_light(
  tiles: [Tile],
  layers: [Layer],
  indexes: [u32],
  ambient: Color,
  probe: Probe,
) -> Int {
  held = if tiles.get(probe.column()) is some(tile) { tile.level_at(probe) } else { 0 }
  held + ambient.level(probe.channel) + light_at_indexes(layers, indexes, probe)
}

// Shades some pixels of one band, by its tiles with the layers at these indexes on top.
internal fn shade_band(
  edit scene: [u32],
  pixels: Pixels,
  tiles: [Tile],
  layers: [Layer],
  indexes: [u32],
  ambient: Color,
) {
  require not pixels.is_empty(), pixels.height() <= tile_height, scene.size == pixels.area()
  require pixels.tiles().right <= tiles.size
  proved require pixels.top / tile_height == (pixels.bottom - 1) / tile_height

  claim every probe: Probe {
    if pixels.has(probe.x, probe.y) {
      is_shaded_at(
        old scene,
        scene,
        pixels,
        probe,
        band_light(tiles, layers, indexes, ambient, probe),
      )
    }
  }

  (columns, width) = (pixels.tiles(), pixels.width())
  for n in 0..pixels.height() {
    for at in 0..=lookahead * tile_width by tile_width / 2 { scene.prefetch(n * width + at) }
  }

  stacks = Stacks(columns, layers, indexes)
  var brushes = List<Brush>()
  brushes.reserve(4)
  for column in columns.left..columns.right {
    invariant every probe: Probe {
      if pixels.has(probe.x, probe.y) {
        if probe.column() < column {
          is_shaded_at(
            old scene,
            scene,
            pixels,
            probe,
            band_light(tiles, layers, indexes, ambient, probe),
          )
        } else {
          pixel_at(scene, pixels, probe) == pixel_at(old scene, pixels, probe)
        }
      }
    }

    stacks.load(column, edit brushes)

    ahead = tiles[min(column + lookahead, columns.right - 1)]
    ahead.prefetch_high_digits()
    coming = ahead.low_digit()
    if pixels.left <= column * tile_width <= pixels.right - tile_width {
      shade_whole_tile(edit scene, pixels, column, tiles[column], coming, brushes, ambient)
    } else {
      shade_cut_tile(edit scene, pixels, column, tiles[column], coming, brushes, ambient)
    }
  }
}

inline fn shade_whole_tile(
  edit scene: [u32],
  pixels: Pixels,
  column: Extent,
  tile: Tile,
  coming: Digit,
  brushes: [Brush],
  ambient: Color,
) {
  proved require is_strip(scene, pixels),
    pixels.left <= column * tile_width <= pixels.right - tile_width

  claim shades_column(old scene, scene, pixels, column, tile, brushes, ambient)

  start = column * tile_width - pixels.left
  rows = TileRows(pixels, pixels.width())
  shade_tile(edit scene[start..], rows, tile, coming, brushes, ambient)
  prove every probe: Probe {
    if pixels.has(probe.x, probe.y) and probe.column() == column {
      is_shaded_at(old scene, scene, pixels, probe, tile_light(tile, brushes, ambient, probe))
    }
  } by {
    prove probe.row() - rows.first == probe.y - pixels.top and probe.row() <= rows.last
  }
}

// The view's edge cuts this tile, so it's shaded in a copy.
inline fn shade_cut_tile(
  edit scene: [u32],
  pixels: Pixels,
  column: Extent,
  tile: Tile,
  coming: Digit,
  brushes: [Brush],
  ambient: Color,
) {
  proved require is_strip(scene, pixels)

  claim shades_column(old scene, scene, pixels, column, tile, brushes, ambient)

  (start, width) = (column * tile_width - pixels.left, pixels.width())
  (from, to) = (max(start, 0), min(start + tile_width, width))
  var spare = [u32(0); tile_width * tile_height]
  for n in 0..pixels.height() {
    invariant every probe: Probe {
      if pixels.has(probe.x, probe.y) and probe.column() == column and probe.y - pixels.top < n {
        spare[(probe.y - pixels.top) * tile_width + probe.lane()] == pixel_at(scene, pixels, probe)
      }
    }

    spare.chunk(n, tile_width)[from - start..to - start].copy_from(scene.chunk(n, width)[from..to])
  }

  spec unshaded = spare
  rows = TileRows(pixels, tile_width)
  shade_tile(edit spare, rows, tile, coming, brushes, ambient)

  for n in 0..pixels.height() {
    invariant every probe: Probe {
      if pixels.has(probe.x, probe.y) {
        pixel_at(scene, pixels, probe)
          == if probe.column() == column and probe.y - pixels.top < n {
            spare[(probe.y - pixels.top) * tile_width + probe.lane()]
          } else {
            pixel_at(old scene, pixels, probe)
          }
      }
    }

    scene.chunk(n, width)[from..to].copy_from(spare.chunk(n, tile_width)[from - start..to - start])
  }
}

// Which of a tile's rows are in the scene, and how far apart they are there.
data TileRows { first: Row, last: Row, stride: Extent }

inline fn TileRows.new(pixels: Pixels, stride: Extent) -> TileRows {
  TileRows { first: pixels.top % tile_height, last: (pixels.bottom - 1) % tile_height, stride }
}

// The scene starts at the tile's first pixel. `coming` is only fetched, for a later call.
simd fn shade_tile(
  edit scene: [u32],
  rows: TileRows,
  tile: Tile,
  coming: Digit,
  brushes: [Brush],
  ambient: Color,
) {
  proved require rows.stride >= tile_width

  claim rows.keeps_the_rest(old scene, scene)
  claim every probe: Probe {
    if rows.first <= probe.row() <= rows.last {
      rows.shades(old scene, scene, probe, tile_light(tile, brushes, ambient, probe))
    }
  } by {
    capped_shades(rows, old scene, scene, probe, tile_light(tile, brushes, ambient, probe))
  }

  base = RowLight.all(ambient)
  digit = tile.low_digit()
  if tile.is_bright() {
    shade_rows(
      edit scene,
      rows,
      coming,
      row => brushed(tile.row_light(row).plus(base), brushes, row),
    )
    return
  }

  // The usual cases get loops of their own, which keep everything in registers.
  match brushes {
    [] => shade_rows(edit scene, rows, coming, row => digit_light(digit, row).plus(base))
    [brush] => shade_rows(edit scene, rows, coming, row => {
      digit_light(digit, row).plus(base).plus(brush.light(row))
    })
    else => shade_rows(edit scene, rows, coming, row => {
      brushed(digit_light(digit, row).plus(base), brushes, row)
    })
  }
}

inline fn brushed(under: RowLight, brushes: [Brush], row: Row) -> RowLight {
  claim every probe: Probe {
    if probe.row() == row {
      result.level(probe) == capped(under.level(probe) + brush_light(brushes, probe))
    }
  }

  var light = under
  for brush in brushes { light = light.plus(brush.light(row)) }

  light
}

inline fn shade_rows(
  edit scene: [u32],
  rows: TileRows,
  coming: Digit,
  light_on: fn(Row) -> RowLight,
) {
  proved require rows.stride >= tile_width

  claim rows.keeps_the_rest(old scene, scene)
  claim every probe: Probe {
    if rows.first <= probe.row() <= rows.last {
      rows.shades(old scene, scene, probe, light_on(probe.row()).level(probe))
    }
  }

  for row in rows.first..rows.last + 1 {
    invariant every at in 0..scene.size {
      at < (row - rows.first) * rows.stride or scene[at] == (old scene)[at]
    }

    invariant every probe: Probe {
      if rows.first <= probe.row() < row {
        rows.shades(old scene, scene, probe, light_on(probe.row()).level(probe))
      }
    }

    spec before = scene
    at = (row - rows.first) * rows.stride
    scene.prefetch(at + lookahead * tile_width)
    scene.prefetch(at + lookahead * tile_width + tile_width / 2)
    prefetch_row(coming, row)
    light_on(row).shade(edit scene[at..at + tile_width])
  }
}
