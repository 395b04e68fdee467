// Turns areas around a lamp into spans of pixels. A pixel is in an area exactly when its center is.
import ./geometry { Distance, Extent, center_of, fine, first_pixel_from, max_pixels }
import ./lamp { Lamp }
import ./probe { Probe }
import ./rect { Coordinate, Rect }
import ./stencil { Outline, column_on, row_number }

part proofs/spans

// The pixels of one row, from column `from` up to but not including `to`.
internal data Span { row: Coordinate, from: Int, to: Int }

internal spec fn Span.has(self, column: Int) -> Bool { @from <= column < @to }

// The points p, relative to the lamp, for which x * p.x + y * p.y < limit.
internal data HalfPlane { x: Distance, y: Distance, limit: Limit }

// This has room for the product of two distances.
type Limit = Int where -(1 << 54) < it <= 1 << 54

internal spec fn HalfPlane.has(self, x: Int, y: Int) -> Bool { @x * x + @y * y < @limit }

// Whether a point is east of its edge.
internal spec fn HalfPlane.is_passed_by(self, x: Int, y: Int) -> Bool { @has(x, y) != (@x > 0) }

// Below a lamp is 1, above it is -1, and level with it is 0.
internal type Side = Int where -1 <= it <= 1

// Rows of pixels on one side of a lamp, nearest first. The side above the lamp is mirrored, so y
// always grows from one row to the next.
internal data Rows {
  x: Distance,                // Where column 0's center is, relative to the lamp.
  y: Distance where it >= 0,  // The same for the first row.
  first: Span,
  side: Side,
  count: Extent,
}

// How many rows a row of pixels is from the first.
internal spec fn Rows.depth_of(self, y: Int) -> Int {
  if @side < 0 { @first.row - y } else { y - @first.row }
}

internal spec fn Rows.has(self, y: Int) -> Bool { 0 <= @depth_of(y) < @count }

// Where a probe's center is, relative to the lamp and mirrored.
internal spec fn Rows.across(self, probe: Probe) -> Int { @x + probe.x * fine }
internal spec fn Rows.down(self, probe: Probe) -> Int { @y + @depth_of(probe.y) * fine }

// Whether they're whole rows of these pixels.
internal spec fn Rows.are_in(self, pixels: Rect) -> Bool {
  @first.from == pixels.left
    and @first.to == pixels.right
    and (@side != 0 or @count <= 1)
    and (@count == 0
      or (pixels.top <= @first.row < pixels.bottom
        and pixels.top
          <= @first.row + (if @side < 0 { 1 - @count } else { @count - 1 })
          < pixels.bottom))
}

internal spec fn Rows.is_between(self, y: Int, depth: Int, other_depth: Int) -> Bool {
  min(depth, other_depth) <= @depth_of(y) < max(depth, other_depth)
}

internal fn Rows.new(lamp: Lamp, side: Side, pixels: Rect) -> Rows {
  claim result.side == side and result.are_in(pixels)
  claim every probe: Probe {
    offset = probe.center().seen_from(lamp.at)
    if pixels.has(probe.x, probe.y) {
      result.has(probe.y) == (offset.y.sign() == side)
        and (not result.has(probe.y)
          or (result.across(probe) == offset.x and result.down(probe) == offset.y.abs()))
    }
  }

  (level, below) = (first_pixel_from(lamp.at.fine_y), first_pixel_from(lamp.at.fine_y + 1))
  (top, bottom) = match side {
    1 => (max(below, pixels.top), pixels.bottom)
    -1 => (pixels.top, min(level, pixels.bottom))
    else => (max(level, pixels.top), min(below, pixels.bottom))
  }

  row = if side < 0 { bottom - 1 } else { top }
  Rows {
    x: center_of(0) - lamp.at.fine_x,
    y: (center_of(row) - lamp.at.fine_y).abs(),
    first: Span { row, from: pixels.left, to: pixels.right },
    side,
    count: max(bottom - top, 0),
  }
}

internal fn Rows.span(self, index: Coordinate) -> Span {
  Span { ..@first, row: @first.row + index * @side }
}

// How many of the rows have a smaller y.
internal fn Rows.count_before(self, y: Int) -> Extent {
  min((max(y, @y) - @y).ceil_div(fine), @count)
}

// Marks where the half-plane's edge crosses the rows between two depths, which come in either
// order.
internal simd fn Rows.mark(
  self,
  edit outline: Outline,
  plane: HalfPlane,
  depth: Extent,
  other_depth: Extent,
) {
  require plane.x != 0, depth != other_depth
  proved require @side != 0,
    @are_in(outline.pixels),
    0 <= depth <= @count,
    0 <= other_depth <= @count

  claim outline.pixels == old outline.pixels
  claim every y: Int {
    outline.is_open(y) == ((old outline).is_open(y) != @is_between(y, depth, other_depth))
  }

  claim every probe: Probe {
    if outline.pixels.has(probe.x, probe.y) {
      is_flipped = @is_between(probe.y, depth, other_depth)
        and plane.is_passed_by(@across(probe), @down(probe))
      outline.is_lit(probe.x, probe.y) == ((old outline).is_lit(probe.x, probe.y) != is_flipped)
    }
  }

  // A half-plane and the rest of the plane have the same edge. This picks the one on the left.
  left = if plane.x > 0 {
    plane
  } else {
    HalfPlane { x: -plane.x, y: -plane.y, limit: 1 - plane.limit }
  }

  // On the first row, the edge is at room / left.x, rounded up. That's the quotient below, rounded
  // down. Its dividend is exact, and the half keeps it at least 2^-27 from a whole number, while
  // inside the world it's out by less than 2^-31.
  room = (left.limit - left.x * @x - left.y * @y).ceil_div(fine)
  step = -left.y * @side
  base = room + left.x - step * @first.row
  (start, slope, scale) = (F64(base) - 0.5, F64(step), 1.0 / F64(left.x))
  (near, far) = (@span(min(depth, other_depth)).row, @span(max(depth, other_depth) - 1).row)
  prove base.abs() <= 7 << 48 by { base_is_small(left, @x, @y, room, step, @first.row) }
  prove every y in 0..max_pixels {
    column_on(y, row => (start + slope * row) * scale) == edge_on(base, step, left.x, y)
  } by {
    floats_find_the_edge(base, step, left.x, y, row_number(y))
  }

  proof edges_go_one_way(base, step, left.x)
  outline.mark(min(near, far), max(near, far) + 1, row => (start + slope * row) * scale)
  prove every probe: Probe {
    (probe.x >= edge_on(base, step, left.x, probe.y))
      == plane.is_passed_by(@across(probe), @down(probe))
  } by {
    passes_the_edge(base, step, left.x, probe.x, probe.y)
    prove step * (probe.y - @first.row) == -left.y * @depth_of(probe.y) by { cases @side }
  }
}

// Cuts from each span the pixels that are outside the half-plane. `spans` start at the first of
// these rows. One that's cut away altogether is left with `from >= to`.
internal fn Rows.clip(self, edit spans: [Span], plane: HalfPlane) {
  claim every index, span in spans {
    was = (old spans)[index]
    span.row == was.row and every column: Int {
      (span.from <= column < span.to)
        == (was.from <= column < was.to and plane.has(@x + column * fine, @y + index * fine))
    }
  }

  // Column c of the first row is inside if plane.x * fine * c < room.
  room = plane.limit - plane.x * @x - plane.y * @y
  step = -plane.y * fine
  if plane.x == 0 {
    for index, edit span in spans {
      if room + index * step <= 0 { span.to = span.from }
    }

    return
  }

  var edge = Edge(room, step, plane.x.abs() * fine)
  if plane.x > 0 {
    for index, edit span in spans {
      invariant edge.is_at(room + index * step, step, plane.x * fine)

      span.to = min(span.to, edge.next())
    }
  } else {
    for index, edit span in spans {
      invariant edge.is_at(room + index * step, step, -plane.x * fine)

      span.from = max(span.from, 1 - edge.next())
    }
  }
}

// Yields (start + n * step) / divisor, rounded up, for n = 0, 1, 2 and so on. It carries the
// remainder as Bresenham's line does, so it never drifts, and doesn't divide for each row.
type Edge { value: Int, excess: Int, step: Int, step_rest: Int, divisor: Int }

spec fn Edge.is_at(self, start: Int, step: Int, divisor: Int) -> Bool {
  @divisor == divisor
    and 0 <= @excess < divisor
    and @value * divisor - @excess == start
    and 0 <= @step_rest < divisor
    and @step * divisor + @step_rest == step
}

inline fn Edge.new(start: Int, step: Int, divisor: Int) -> Edge {
  require divisor > 0

  (value, whole) = (start.ceil_div(divisor), step.floor_div(divisor))
  excess = value * divisor - start
  Edge { value, excess, step: whole, step_rest: step - whole * divisor, divisor }
}

inline fn Edge.next(edit self) -> Int {
  value = @value
  carry = Int(@excess < @step_rest)
  @value += @step + carry
  @excess += carry * @divisor - @step_rest
  value
}
