// A lamp's light in a form that's ready to paint, in any color.
import ./geometry { Distance, Extent, Point, Position, center_of, fine, max_pixels }
import ./lamp { Color, Lamp, Radius, black, high_half, loss, scale_of, share_of, strength }
import ./light { RowLight }
import ./probe { Channel, Probe }
import ./rect { tile_height, tile_width }
import ./stencil { Patch, Stencil, is_lit }

part proofs/glow

type ColumnLosses = [u16; tile_width]
type RowLosses = [u16; tile_height]

// The pixels that a lamp lights, and its loss in each of their tiles' columns and rows.
internal type Glow {
  pub readonly area: Stencil,
  column_losses: List<ColumnLosses>,
  row_losses: List<RowLosses>,
} where column_losses.size == area.tiles.width() and row_losses.size == area.tiles.height()

// How much of its lamp's color a probe gets, in 65,536ths.
internal spec fn Glow.share(self, probe: Probe) -> u16 {
  opaque

  claim @area.covers(probe) or result == 0

  if not @area.covers(probe) { return 0 }
  strength(
    @column_losses[probe.column() - @area.tiles.left][probe.lane()],
    @row_losses[probe.band() - @area.tiles.top][probe.row()],
  )
}

internal spec fn Glow.light(self, color: Color, probe: Probe) -> Int {
  color.faded(probe.channel, @share(probe))
}

// Whether its light follows the fading curve of a lamp with this circle.
internal spec fn Glow.fades_like(self, at: Point, radius: Radius) -> Bool {
  opaque

  every probe: Probe {
    if @area.covers(probe) { radius > 0 and @share(probe) == share_of(at, radius, probe) }
  }
}

internal fn Glow.dark() -> Glow {
  claim every probe: Probe { not result.area.covers(probe) }

  Glow { area: Stencil.empty(), column_losses: [], row_losses: [] }
}

internal fn Glow.new(lamp: Lamp, take area: Stencil) -> Glow {
  claim result.area == area
  claim if lamp.radius > 0 or every probe: Probe { not area.covers(probe) } {
    result.fades_like(lamp.at, lamp.radius)
  }

  tiles = area.tiles
  glow = Glow {
    area,
    column_losses: losses<tile_width>(tiles.left, tiles.right, lamp.at.fine_x, lamp.radius),
    row_losses: losses<tile_height>(tiles.top, tiles.bottom, lamp.at.fine_y, lamp.radius),
  }

  prove every probe: Probe {
    if lamp.radius > 0 and glow.area.covers(probe) {
      glow.share(probe) == share_of(lamp.at, lamp.radius, probe)
    }
  } by {
    prove glow.column_losses[probe.column() - tiles.left][probe.lane()]
      == loss(probe.center().fine_x - lamp.at.fine_x, lamp.radius)
    prove glow.row_losses[probe.band() - tiles.top][probe.row()]
      == loss(probe.center().fine_y - lamp.at.fine_y, lamp.radius)
  }

  glow
}

// Up to this radius, floats give exactly what `loss` does. The half keeps each quotient at least
// 2^-33 from a whole number, and one that matters is out by less than 2^-35.
const max_quick_radius = 1 << 16

// The loss at `first + step`. Only the step differs from one lane of a vector to the next.
inline fn quick_loss(first: Distance, step: i32, radius: Radius) -> u16 {
  claim if 0 < radius <= max_quick_radius and 0 <= step <= 512 and (first + step).abs() <= 1 << 26 {
    result == loss(first + step, radius)
  }

  distance = F64(first) + F64(step)
  proof if 0 < radius <= max_quick_radius and (first + step).abs() <= 1 << 26 {
    quotient_is_loss(distance, first + step, radius)
  }

  u16(quotient(distance, radius).to_int_clamped(0, 0xffff))
}

inline fn quotient(distance: F64, radius: Radius) -> F64 {
  (distance * distance * 256.0 + (F64(radius * radius) - 0.5)) * (1.0 / F64(radius * radius))
}

// The losses along one axis, for tiles of n pixels.
simd fn losses<n>(from: Extent, to: Extent, position: Position, radius: Radius) -> List<[u16; n]> {
  require from <= to, to * n <= max_pixels

  claim result.size == to - from
  claim if radius > 0 {
    every index, tile in result {
      every k in 0..n {
        tile[k] == loss(center_of((from + index) * n + k) - position, radius)
      }
    }
  }

  var tiles = List.filled(to - from, [u16(0); n])
  for index, edit tile in tiles {
    first = center_of((from + index) * n) - position
    if radius > max_quick_radius {
      for k in 0..n { tile[k] = loss(first + k * fine, radius) }
      continue
    }

    for k in 0..n { tile[k] = quick_loss(first, i32(k * fine), radius) }
  }

  tiles
}

// One lamp's light on one tile.
internal type Dab {
  patch: read Patch,
  column_losses: read ColumnLosses,
  row_losses: read RowLosses,
  color: Color,
}

// Returns none if the lamp lights no pixel of the tile.
internal inline fn Glow.dab(self, column: Int, band: Int, color: Color) -> Dab? {
  from self

  claim every probe: Probe {
    if probe.column() == column and probe.band() == band {
      @light(color, probe) == if result is some(dab) { dab.light(probe) } else { 0 }
    }
  }

  Dab {
    patch: try @area.patch(column, band),
    column_losses: @column_losses[column - @area.tiles.left],
    row_losses: @row_losses[band - @area.tiles.top],
    color,
  }
}

internal inline fn Dab.prefetch(self) {
  @patch.prefetch(0)
  @column_losses.prefetch(0)
  @row_losses.prefetch(0)
}

internal type Lane = Int where 0 <= it < tile_width
internal type Row = Int where 0 <= it < tile_height

// How much of the color a pixel gets, in 65,536ths. This is the plain version of a Brush.
internal fn Dab.share(self, x: Lane, row: Row) -> u16 {
  if ((@patch[row] >> x) & 1) == 0 { 0 } else { strength(@column_losses[x], @row_losses[row]) }
}

internal spec fn Dab.level(self, x: Lane, row: Row, channel: Channel) -> Int {
  opaque

  claim 0 <= result <= 255

  @color.faded(channel, @share(x, row))
}

internal spec fn Dab.light(self, probe: Probe) -> Int {
  @level(probe.lane(), probe.row(), probe.channel)
}

// A dab that's laid out for vectors.
internal type Brush {
  patch: Patch,
  column_losses: ColumnLosses,
  scales: [[u16; tile_width]; 3],
  row_losses: RowLosses,
}

spec fn Brush.share(self, x: Lane, row: Row) -> u16 {
  if ((@patch[row] >> x) & 1) != 0 { strength(@column_losses[x], @row_losses[row]) } else { 0 }
}

internal spec fn Brush.level(self, x: Lane, row: Row, channel: Channel) -> Int {
  opaque

  claim result >= 0

  high_half(@share(x, row), @scales[channel][x])
}

internal inline fn Brush.new(dab: Dab) -> Brush {
  claim every x: Lane, row: Row, channel: Channel {
    result.level(x, row, channel) == dab.level(x, row, channel)
  }

  color = dab.color
  Brush {
    patch: dab.patch,
    column_losses: dab.column_losses,
    scales: [
      [scale_of(color.red); tile_width],
      [scale_of(color.green); tile_width],
      [scale_of(color.blue); tile_width],
    ],
    row_losses: dab.row_losses,
  }
}

internal inline fn Brush.light(self, row: Row) -> RowLight {
  claim every x: Lane, channel: Channel { result.levels[channel][x] == @level(x, row, channel) }

  (bits, row_loss) = (@patch[row], @row_losses[row])
  var shares = [u16(0); tile_width], light = RowLight.all(black)
  for k in 0..tile_width {
    share = strength(@column_losses[k], row_loss)
    shares[k] = if ((bits >> k) & 1) != 0 { share } else { 0 }
  }

  for channel in 0..3 {
    invariant every done in 0..channel {
      every x: Lane { light.levels[done][x] == @level(x, row, done) }
    }

    for k in 0..tile_width {
      invariant every x in 0..k { light.levels[channel][x] == @level(x, row, channel) }

      light.levels[channel][k] = high_half(shares[k], @scales[channel][k])
    }
  }

  light
}
