// This has room for the square around the largest lamp, at the world's edge, in fine units.
internal type Coordinate = Int where -(1 << 27) <= it <= 1 << 27

// A rectangle of pixels, tiles, cells or fine units. It stops just short of `right` and `bottom`.
internal data Rect { left: Coordinate, top: Coordinate, right: Coordinate, bottom: Coordinate }

internal const nowhere = Rect { left: 0, top: 0, right: 0, bottom: 0 }

internal fn Rect.width(self) -> Int { @right - @left }
internal fn Rect.height(self) -> Int { @bottom - @top }
internal fn Rect.area(self) -> Int { @width() * @height() }
internal fn Rect.is_empty(self) -> Bool { @left >= @right or @top >= @bottom }

internal fn Rect.has(self, x: Int, y: Int) -> Bool { @left <= x < @right and @top <= y < @bottom }

// Where a place comes in reading order.
internal fn Rect.index_of(self, x: Coordinate, y: Coordinate) -> Int {
  (y - @top) * @width() + x - @left
}

// The part that's in both. If there's none, its width or height may be negative.
internal fn Rect.overlap(self, other: Rect) -> Rect {
  Rect {
    left: max(@left, other.left),
    top: max(@top, other.top),
    right: min(@right, other.right),
    bottom: min(@bottom, other.bottom),
  }
}

// The smallest rectangle that has all of both.
internal fn Rect.around(self, other: Rect) -> Rect {
  if other.is_empty() { return self }
  if @is_empty() { return other }
  Rect {
    left: min(@left, other.left),
    top: min(@top, other.top),
    right: max(@right, other.right),
    bottom: max(@bottom, other.bottom),
  }
}

// Light is stored and painted a tile at a time. A row of a tile fills a vector, and a row of tiles
// is called a band.
internal const tile_width = 32
internal const tile_height = 16

// Rectangles that are inside the largest world.
internal type Pixels = Rect where it.is_inside(1 << 20, 1 << 20)
internal type Tiles = Rect where it.is_inside((1 << 20) / tile_width, (1 << 20) / tile_height)

internal fn Rect.is_inside(self, width: Int, height: Int) -> Bool {
  0 <= @left <= @right <= width and 0 <= @top <= @bottom <= height
}

// The tiles that hold these pixels, which are inside the world.
internal inline fn Rect.tiles(self) -> Rect {
  Rect {
    left: @left / tile_width,
    top: @top / tile_height,
    right: @right.ceil_div(tile_width),
    bottom: @bottom.ceil_div(tile_height),
  }
}

internal proof fn rows_are_apart(width: Int, a: Int, b: Int) {
  require width >= 0

  claim a >= b or a * width + width <= b * width
  claim b >= a or b * width + width <= a * width
}
