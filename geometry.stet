// Points and walls. Positions are whole sixteenths of a pixel, so every test of what touches what
// is exact, and a ray can't be rounded into a gap between two walls.
import ./rect { Coordinate, Rect }

part proofs/geometry, proofs/reach

// A pixel is this many fine units wide.
internal const fine = 16

// How many pixels a point may be from the origin, along each axis. It keeps a product of two
// distances inside an Int.
pub const max_pixels = 1 << 20

// A width or a height, in pixels.
pub type Extent = Int where 0 <= it <= max_pixels

internal type Position = Int where -max_pixels * fine <= it <= max_pixels * fine
internal type Distance = Int where -4 * max_pixels * fine <= it <= 4 * max_pixels * fine

// A spot in the world. Pixel (3, 5) is the square from (3, 5) to (4, 6).
pub type Point { internal fine_x: Position, internal fine_y: Position }

Point is Equal

// Takes a position in pixels, and rounds it to the nearest sixteenth of one.
pub fn Point.new(x: F64, y: F64) -> Point {
  Point.of(x, y) else panic("a point has to be within {max_pixels} pixels of the origin")
}

// Like `new`, but returns none for a number that's out of range, or NaN.
pub fn Point.of(x: F64, y: F64) -> Point? {
  Point { fine_x: try to_position(x), fine_y: try to_position(y) }
}

fn to_position(pixels: F64) -> Position? { Position.of(try (pixels * F64(fine)).round().to_int()) }

pub fn Point.x(self) -> F64 { F64(@fine_x) / F64(fine) }
pub fn Point.y(self) -> F64 { F64(@fine_y) / F64(fine) }

// A column or a row of pixels.
internal type PixelIndex = Int where 0 <= it < max_pixels

internal data Pixel { x: PixelIndex, y: PixelIndex }

internal inline fn Pixel.center(self) -> Point {
  Point { fine_x: center_of(@x), fine_y: center_of(@y) }
}

// The column or row that holds an x or a y in pixels, if that's among the first `count`.
internal fn pixel_holding(pixels: F64, count: Extent) -> Extent? {
  claim never panics
  claim (result is not none) == (0.0 <= pixels < F64(count))
  claim if result is some(pixel) { pixel < count and F64(pixel) <= pixels < F64(pixel + 1) }

  if not (0.0 <= pixels < F64(count)) { return none }
  try pixels.to_int()
}

// The position of the center of a column or a row of pixels.
internal fn center_of(pixel: Coordinate) -> Int { pixel * fine + fine / 2 }

// The first column or row whose center is at this position or past it.
internal fn first_pixel_from(position: Coordinate) -> Int { (position - fine / 2).ceil_div(fine) }

// The positions that are at most `reach` from this one along each axis.
internal fn Point.square(self, reach: Distance) -> Rect {
  Rect {
    left: @fine_x - reach,
    top: @fine_y - reach,
    right: @fine_x + reach + 1,
    bottom: @fine_y + reach + 1,
  }
}

// The step from one point to another.
internal data Vector { x: Distance, y: Distance }

internal fn Point.seen_from(self, origin: Point) -> Vector {
  Vector { x: @fine_x - origin.fine_x, y: @fine_y - origin.fine_y }
}

internal fn Vector.is_zero(self) -> Bool { @x == 0 and @y == 0 }
internal fn Vector.dot(self, other: Vector) -> Int { @x * other.x + @y * other.y }
internal fn Vector.cross(self, other: Vector) -> Int { @x * other.y - @y * other.x }

// A line segment that stops light from either side. It has no thickness, and includes both ends.
pub data Wall { from: Point, to: Point }

// Twice the area of a triangle. Its sign says which side of the line from a to b the point is on.
internal spec fn side_of(a: Point, b: Point, point: Point) -> Int {
  (b.fine_x - a.fine_x) * (point.fine_y - a.fine_y)
    - (b.fine_y - a.fine_y) * (point.fine_x - a.fine_x)
}

// Whether the point is on the wall: in line with its ends, and between them.
internal spec fn Wall.has(self, point: Point) -> Bool {
  side_of(@from, @to, point) == 0
    and min(@from.fine_x, @to.fine_x) <= point.fine_x <= max(@from.fine_x, @to.fine_x)
    and min(@from.fine_y, @to.fine_y) <= point.fine_y <= max(@from.fine_y, @to.fine_y)
}

// Whether the other's ends are on opposite sides of this wall's line.
internal spec fn Wall.parts(self, other: Wall) -> Bool {
  (first, last) = (side_of(@from, @to, other.from), side_of(@from, @to, other.to))
  first < 0 < last or last < 0 < first
}

// Two segments have a point in common if they cross, or if an end of one is on the other.
internal spec fn Wall.stops(self, ray: Wall) -> Bool {
  (@parts(ray) and ray.parts(self))
    or @has(ray.from)
    or @has(ray.to)
    or ray.has(@from)
    or ray.has(@to)
}

internal fn Wall.touches(self, point: Point) -> Bool {
  claim result == @has(point)

  (a, b) = (@from.seen_from(point), @to.seen_from(point))
  a.cross(b) == 0 and a.dot(b) <= 0
}

internal inline fn Wall.bounds(self) -> Rect {
  Rect {
    left: min(@from.fine_x, @to.fine_x),
    top: min(@from.fine_y, @to.fine_y),
    right: max(@from.fine_x, @to.fine_x) + 1,
    bottom: max(@from.fine_y, @to.fine_y) + 1,
  }
}

// Whether the two have a point in common. Their bounds only matter if they're on the same line.
internal inline fn Wall.meets(self, other: Wall) -> Bool {
  claim result == @stops(other) by { meeting(self, other) }

  (a, b) = (@from.seen_from(other.from), @to.seen_from(other.from))
  along = other.to.seen_from(other.from)
  (a_side, b_side, turn) = (along.cross(a), along.cross(b), a.cross(b))
  (straddle(a_side, b_side) & straddle(turn, turn + a_side - b_side))
    and not @bounds().overlap(other.bounds()).is_empty()
}

inline fn straddle(a: Int, b: Int) -> Bool { (min(a, b) <= 0) & (max(a, b) >= 0) }

// A quick test that's true whenever `is_within` is.
internal inline fn Wall.has_bounds_within(self, reach: Distance, point: Point) -> Bool {
  (a, b) = (@from.seen_from(point), @to.seen_from(point))
  nearest = Vector {
    x: max(min(a.x, b.x), min(max(a.x, b.x), 0)),
    y: max(min(a.y, b.y), min(max(a.y, b.y), 0)),
  }

  nearest.dot(nearest) < reach * reach
}

// Whether some part of the wall is less than `reach` fine units from the point.
internal fn Wall.is_within(self, reach: Distance, point: Point) -> Bool {
  if not @has_bounds_within(reach, point) { return false }
  (a, b) = (@from.seen_from(point), @to.seen_from(point))
  if min(a.dot(a), b.dot(b)) < reach * reach { return true }

  // Both ends are too far, so only the middle of the wall can come close enough.
  along = @to.seen_from(@from)
  area = i128(a.cross(b))
  a.dot(along) < 0 < b.dot(along) and area * area < i128(reach * reach) * along.dot(along)
}
