// Turns areas around a lamp into spans of pixels. A pixel is in an area exactly when its center is.
import ./geometry { Distance, center_of, fine, first_pixel_from }
import ./lamp { Lamp }
import ./rect { Coordinate, Rect }
import ./stencil { Outline }

// The pixels of one row, from column `from` up to but not including `to`.
internal data Span { row: Coordinate, from: Int, to: Int }

// The points p, relative to the lamp, for which x * p.x + y * p.y < limit.
internal data HalfPlane { x: Distance, y: Distance, limit: Limit }

// This has room for the product of two distances.
type Limit = Int where -(1 << 54) < it <= 1 << 54

spec fn HalfPlane.has(self, x: Int, y: Int) -> Bool { @x * x + @y * y < @limit }

// Below a lamp is 1, above it is -1, and level with it is 0.
internal type Side = Int where -1 <= it <= 1

// Rows of pixels on one side of a lamp, nearest first. The side above the lamp is mirrored, so y
// always grows from one row to the next.
internal data Rows {
  x: Distance,                      // Where column 0's center is, relative to the lamp.
  y: Int where 0 <= it <= 1 << 32,  // The same for the first row.
  first: Span,
  side: Side,
  count: Coordinate where it >= 0,
}

internal fn Rows.new(lamp: Lamp, side: Side, pixels: Rect) -> Rows {
  (level, below) = (first_pixel_from(lamp.at.fine_y), first_pixel_from(lamp.at.fine_y + 1))
  (top, bottom) = match side {
    1 => (max(below, pixels.top), pixels.bottom)
    -1 => (pixels.top, min(level, pixels.bottom))
    else => (max(level, pixels.top), min(below, pixels.bottom))
  }

  row = if side < 0 { bottom - 1 } else { top }
  Rows {
    x: center_of(0) - lamp.at.fine_x,
    y: (center_of(row) - lamp.at.fine_y).abs(),
    first: Span { row, from: pixels.left, to: pixels.right },
    side,
    count: max(bottom - top, 0),
  }
}

internal fn Rows.span(self, index: Coordinate) -> Span {
  Span { ..@first, row: @first.row + index * @side }
}

// How many of the rows have a smaller y.
internal fn Rows.count_before(self, y: Int) -> Int { min(max(y - @y, 0).ceil_div(fine), @count) }

// Marks where the half-plane's edge crosses the rows between two depths, which come in either
// order.
internal simd fn Rows.mark(
  self,
  edit outline: Outline,
  plane: HalfPlane,
  depth: Int,
  other_depth: Int,
) {
  require plane.x != 0, depth != other_depth

  // A half-plane and the rest of the plane have the same edge. This picks the one on the left.
  left = if plane.x > 0 {
    plane
  } else {
    HalfPlane { x: -plane.x, y: -plane.y, limit: 1 - plane.limit }
  }

  // On the first row, the edge is at room / left.x, rounded up. That's the quotient below, rounded
  // down. Its dividend is exact, and the half keeps it at least 2^-27 from a whole number, while
  // inside the world it's out by less than 2^-31.
  room = (left.limit - left.x * @x - left.y * @y).ceil_div(fine)
  step = -left.y * @side
  (start, slope) = (F64(room + left.x - step * @first.row) - 0.5, F64(step))
  scale = 1.0 / F64(left.x)
  (near, far) = (@span(min(depth, other_depth)).row, @span(max(depth, other_depth) - 1).row)
  outline.mark(min(near, far), max(near, far) + 1, row => (start + slope * row) * scale)
}

// Cuts from each span the pixels that are outside the half-plane. `spans` start at the first of
// these rows. One that's cut away altogether is left with `from >= to`.
internal fn Rows.clip(self, edit spans: [Span], plane: HalfPlane) {
  claim every index, span in spans {
    was = (old spans)[index]
    span.row == was.row and every column: Int {
      (span.from <= column < span.to)
        == (was.from <= column < was.to and plane.has(@x + column * fine, @y + index * fine))
    }
  }

  // Column c of the first row is inside if plane.x * fine * c < room.
  room = plane.limit - plane.x * @x - plane.y * @y
  step = -plane.y * fine
  if plane.x == 0 {
    for index, edit span in spans {
      if room + index * step <= 0 { span.to = span.from }
    }

    return
  }

  var edge = Edge(room, step, plane.x.abs() * fine)
  if plane.x > 0 {
    for index, edit span in spans {
      invariant edge.is_at(room + index * step, step, plane.x * fine)

      span.to = min(span.to, edge.next())
    }
  } else {
    for index, edit span in spans {
      invariant edge.is_at(room + index * step, step, -plane.x * fine)

      span.from = max(span.from, 1 - edge.next())
    }
  }
}

// Yields (start + n * step) / divisor, rounded up, for n = 0, 1, 2 and so on. It carries the
// remainder as Bresenham's line does, so it never drifts, and doesn't divide for each row.
type Edge { value: Int, excess: Int, step: Int, step_rest: Int, divisor: Int }

spec fn Edge.is_at(self, start: Int, step: Int, divisor: Int) -> Bool {
  @divisor == divisor
    and 0 <= @excess < divisor
    and @value * divisor - @excess == start
    and 0 <= @step_rest < divisor
    and @step * divisor + @step_rest == step
}

fn Edge.new(start: Int, step: Int, divisor: Int) -> Edge {
  require divisor > 0

  (value, whole) = (start.ceil_div(divisor), step.floor_div(divisor))
  excess = value * divisor - start
  Edge { value, excess, step: whole, step_rest: step - whole * divisor, divisor }
}

inline fn Edge.next(edit self) -> Int {
  value = @value
  carry = Int(@excess < @step_rest)
  @value += @step + carry
  @excess += carry * @divisor - @step_rest
  value
}
