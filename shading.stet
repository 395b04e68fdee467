// The vector loops that multiply a scene by the light, a tile at a time.
import ./geometry { Extent }
import ./glow { Brush, Row }
import ./lamp { Color }
import ./layers { Layer, Stacks }
import ./light { RowLight }
import ./rect { Pixels, tile_height, tile_width }
import ./tile { Digit, Tile, digit_light, prefetch_row }

// How many tiles ahead to ask for memory.
const lookahead = 2

// Shades some pixels of one band, by its tiles with the layers at these indexes on top.
internal fn shade_band(
  edit scene: [u32],
  pixels: Pixels,
  tiles: [Tile],
  layers: [Layer],
  indexes: [u32],
  ambient: Color,
) {
  require not pixels.is_empty(), pixels.height() <= tile_height, scene.size == pixels.area()
  require pixels.tiles().right <= tiles.size

  (columns, width) = (pixels.tiles(), pixels.width())
  rows = Rows {
    first: pixels.top % tile_height,
    last: (pixels.bottom - 1) % tile_height,
    stride: width,
  }

  for n in 0..pixels.height() {
    for at in 0..=lookahead * tile_width by tile_width / 2 { scene.prefetch(n * width + at) }
  }

  stacks = Stacks(columns, layers, indexes)
  var brushes = List<Brush>()
  brushes.reserve(4)
  for column in columns.left..columns.right {
    stacks.load(column, edit brushes)
    ahead = tiles[min(column + lookahead, columns.right - 1)]
    ahead.prefetch_high_digits()
    coming = ahead.low_digit()
    start = column * tile_width - pixels.left
    (from, to) = (max(start, 0), min(start + tile_width, width))
    if to - from == tile_width {
      shade_tile(edit scene[start..], rows, tiles[column], coming, brushes, ambient)
      continue
    }

    // The view's edge cuts this tile, so it's shaded in a copy.
    var spare = [u32(0); tile_width * tile_height]
    for n in 0..pixels.height() {
      spare.chunk(n, tile_width)[from - start..to - start]
        .copy_from(scene.chunk(n, width)[from..to])
    }

    shade_tile(
      edit spare,
      Rows { ..rows, stride: tile_width },
      tiles[column],
      coming,
      brushes,
      ambient,
    )
    for n in 0..pixels.height() {
      scene.chunk(n, width)[from..to]
        .copy_from(spare.chunk(n, tile_width)[from - start..to - start])
    }
  }
}

// Which of a tile's rows are in the scene, and how far apart they are there.
data Rows { first: Row, last: Row, stride: Extent }

// The scene starts at the tile's first pixel. `coming` is only fetched, for a later call.
simd fn shade_tile(
  edit scene: [u32],
  rows: Rows,
  tile: Tile,
  coming: Digit,
  brushes: [Brush],
  ambient: Color,
) {
  base = RowLight.all(ambient)
  digit = tile.low_digit()
  if tile.is_bright() {
    shade_rows(
      edit scene,
      rows,
      coming,
      row => brushed(tile.row_light(row).plus(base), brushes, row),
    )
    return
  }

  // The usual cases get loops of their own, which keep everything in registers.
  match brushes {
    [] => shade_rows(edit scene, rows, coming, row => digit_light(digit, row).plus(base))
    [brush] => shade_rows(edit scene, rows, coming, row => {
      digit_light(digit, row).plus(base).plus(brush.light(row))
    })
    else => shade_rows(edit scene, rows, coming, row => {
      brushed(digit_light(digit, row).plus(base), brushes, row)
    })
  }
}

inline fn brushed(under: RowLight, brushes: [Brush], row: Row) -> RowLight {
  var light = under
  for brush in brushes { light = light.plus(brush.light(row)) }
  light
}

inline fn shade_rows(edit scene: [u32], rows: Rows, coming: Digit, light_on: fn(Row) -> RowLight) {
  for row in rows.first..rows.last + 1 {
    at = (row - rows.first) * rows.stride
    scene.prefetch(at + lookahead * tile_width)
    scene.prefetch(at + lookahead * tile_width + tile_width / 2)
    prefetch_row(coming, row)
    light_on(row).shade(edit scene[at..at + tile_width])
  }
}
