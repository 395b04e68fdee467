// Claims about light are made for every probe, which is one channel of one pixel.
import ./geometry { Pixel, PixelIndex, Point, fine }
import ./rect { Rect, tile_height, tile_width }

// Red is 0, green is 1 and blue is 2.
internal type Channel = Int where 0 <= it < 3

internal data Probe { x: PixelIndex, y: PixelIndex, channel: Channel }

internal spec fn Probe.is_at(self, pixel: Pixel) -> Bool { @x == pixel.x and @y == pixel.y }

// Which tile it's in.
internal spec fn Probe.column(self) -> Int { @x / tile_width }
internal spec fn Probe.band(self) -> Int { @y / tile_height }

internal spec fn Probe.is_in(self, tiles: Rect) -> Bool {
  tiles.left <= @column() < tiles.right and tiles.top <= @band() < tiles.bottom
}

// Where it is in that tile.
internal spec fn Probe.lane(self) -> Int { @x % tile_width }
internal spec fn Probe.row(self) -> Int { @y % tile_height }

// Whether a loop over the channels, and the lanes of each, has passed it.
internal spec fn Probe.is_before(self, channel: Int, lane: Int) -> Bool {
  @channel < channel or (@channel == channel and @lane() < lane)
}

// Whether a spot, as the game has it, is in its pixel.
internal spec fn Probe.holds(self, x: F64, y: F64) -> Bool {
  F64(@x) <= x < F64(@x + 1) and F64(@y) <= y < F64(@y + 1)
}

// Whether the point is in its pixel.
internal spec fn Probe.is_under(self, spot: Point) -> Bool {
  @x * fine <= spot.fine_x < (@x + 1) * fine and @y * fine <= spot.fine_y < (@y + 1) * fine
}

internal spec fn Probe.center(self) -> Point {
  Point { fine_x: @x * fine + fine / 2, fine_y: @y * fine + fine / 2 }
}
