// A lamp's light in a form that's ready to paint, in any color.
import ./geometry { center_of }
import ./lamp { Color, Lamp, black, high_half, loss, scale_of, strength }
import ./light { RowLight }
import ./rect { tile_height, tile_width }
import ./stencil { Patch, Stencil }

type ColumnLosses = [u16; tile_width]
type RowLosses = [u16; tile_height]

// The pixels that a lamp lights, and its loss in each of their tiles' columns and rows.
internal type Glow {
  pub readonly area: Stencil,
  column_losses: List<ColumnLosses>,
  row_losses: List<RowLosses>,
}

internal fn Glow.dark() -> Glow {
  Glow { area: Stencil.empty(), column_losses: [], row_losses: [] }
}

internal fn Glow.new(lamp: Lamp, take area: Stencil) -> Glow {
  tiles = area.tiles
  Glow {
    area,
    column_losses: losses<tile_width>(tiles.left, tiles.right, lamp.at.fine_x, lamp),
    row_losses: losses<tile_height>(tiles.top, tiles.bottom, lamp.at.fine_y, lamp),
  }
}

// The losses along one axis, for tiles of n pixels.
fn losses<n>(from: Int, to: Int, position: Int, lamp: Lamp) -> List<[u16; n]> {
  List.filled_by(to - from, index => {
    var tile = [u16(0); n]
    for k in 0..n {
      tile[k] = loss(center_of((from + index) * n + k) - position, lamp.radius)
    }

    tile
  })
}

// One lamp's light on one tile.
internal type Dab {
  patch: read Patch,
  column_losses: read ColumnLosses,
  row_losses: read RowLosses,
  color: Color,
}

// Returns none if the lamp lights no pixel of the tile.
internal inline fn Glow.dab(self, column: Int, band: Int, color: Color) -> Dab? {
  from self

  Dab {
    patch: try @area.patch(column, band),
    column_losses: @column_losses[column - @area.tiles.left],
    row_losses: @row_losses[band - @area.tiles.top],
    color,
  }
}

internal type Row = Int where 0 <= it < tile_height

// How much of the color a pixel gets, in 65,536ths. This is the plain version of a Brush.
internal fn Dab.share(self, x: Int, row: Row) -> u16 {
  if ((@patch[row] >> x) & 1) == 0 { 0 } else { strength(@column_losses[x], @row_losses[row]) }
}

// A dab that's laid out for vectors.
internal type Brush {
  patch: Patch,
  column_losses: ColumnLosses,
  scales: [[u16; tile_width]; 3],
  row_losses: RowLosses,
}

internal inline fn Brush.new(dab: Dab) -> Brush {
  color = dab.color
  Brush {
    patch: dab.patch,
    column_losses: dab.column_losses,
    scales: [
      [scale_of(color.red); tile_width],
      [scale_of(color.green); tile_width],
      [scale_of(color.blue); tile_width],
    ],
    row_losses: dab.row_losses,
  }
}

internal inline fn Brush.light(self, row: Row) -> RowLight {
  (bits, row_loss) = (@patch[row], @row_losses[row])
  var shares = [u16(0); tile_width], light = RowLight.all(black)
  for k in 0..tile_width {
    share = strength(@column_losses[k], row_loss)
    shares[k] = if ((bits >> k) & 1) != 0 { share } else { 0 }
  }

  for channel in 0..3 {
    for k in 0..tile_width {
      light.levels[channel][k] = high_half(shares[k], @scales[channel][k])
    }
  }

  light
}
