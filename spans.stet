// Turns areas around a lamp into spans of pixels. A pixel is in an area exactly when its center is.
import ./geometry { Distance, center_of, fine, first_pixel_from }
import ./lamp { Lamp }

// The pixels of one row, from column `from` up to but not including `to`.
internal data Span { row: Int, from: Int, to: Int }

// The points p, relative to the lamp, for which x * p.x + y * p.y < limit.
internal data HalfPlane { x: Distance, y: Distance, limit: Int }

spec fn HalfPlane.has(self, x: Int, y: Int) -> Bool { @x * x + @y * y < @limit }

// Rows of pixels on one side of a lamp, nearest first, each cut to the lamp's circle and the
// buffer's width. The side above the lamp is mirrored, so y always grows from one row to the next.
internal data Rows {
  x: Int,  // Where column 0's center is, relative to the lamp.
  y: Int,  // The same for the first row.
  spans: List<Span>,
}

// The rows below the lamp if `side` is 1, above it if that's -1, and level with it if that's 0.
internal fn Rows.new(lamp: Lamp, side: Int, width: Int, height: Int) -> Rows {
  (x, y, reach) = (lamp.at.fine_x, lamp.at.fine_y, lamp.reach())
  (top, bottom) = match side {
    1 => (y + 1, y + reach)
    -1 => (y - reach + 1, y)
    else => (y, y + min(reach, 1))
  }

  var spans = List<Span>()
  for row in max(first_pixel_from(top), 0)..min(first_pixel_from(bottom), height) {
    rise = center_of(row) - y
    half = (reach * reach - rise * rise - 1).isqrt()
    from = max(first_pixel_from(x - half), 0)
    spans.push(Span { row, from, to: min(first_pixel_from(x + half + 1), width) })
  }

  if side < 0 { spans.reverse() }
  first_y = if spans.first() is some(first) { (center_of(first.row) - y).abs() } else { 0 }
  Rows { x: center_of(0) - x, y: first_y, spans }
}

// Cuts from each span the pixels that are outside the half-plane. `spans` start at the first of
// these rows. One that's cut away altogether is left with `from >= to`.
internal fn Rows.clip(self, edit spans: [Span], plane: HalfPlane) {
  claim every index, span in spans {
    was = (old spans)[index]
    span.row == was.row and every column: Int {
      (span.from <= column < span.to)
        == (was.from <= column < was.to and plane.has(@x + column * fine, @y + index * fine))
    }
  }

  // Column c of the first row is inside if plane.x * fine * c < room.
  room = plane.limit - plane.x * @x - plane.y * @y
  step = -plane.y * fine
  if plane.x == 0 {
    for index, edit span in spans {
      if room + index * step <= 0 { span.to = span.from }
    }

    return
  }

  var edge = Edge(room, step, plane.x.abs() * fine)
  if plane.x > 0 {
    for index, edit span in spans {
      invariant edge.is_at(room + index * step, step, plane.x * fine)

      span.to = min(span.to, edge.next())
    }
  } else {
    for index, edit span in spans {
      invariant edge.is_at(room + index * step, step, -plane.x * fine)

      span.from = max(span.from, 1 - edge.next())
    }
  }
}

// Yields (start + n * step) / divisor, rounded up, for n = 0, 1, 2 and so on. It carries the
// remainder as Bresenham's line does, so it never drifts, and doesn't divide for each row.
type Edge { value: Int, excess: Int, step: Int, step_rest: Int, divisor: Int }

spec fn Edge.is_at(self, start: Int, step: Int, divisor: Int) -> Bool {
  @divisor == divisor
    and 0 <= @excess < divisor
    and @value * divisor - @excess == start
    and 0 <= @step_rest < divisor
    and @step * divisor + @step_rest == step
}

fn Edge.new(start: Int, step: Int, divisor: Int) -> Edge {
  require divisor > 0

  (value, whole) = (start.ceil_div(divisor), step.floor_div(divisor))
  excess = value * divisor - start
  Edge { value, excess, step: whole, step_rest: step - whole * divisor, divisor }
}

inline fn Edge.next(edit self) -> Int {
  value = @value
  carry = Int(@excess < @step_rest)
  @value += @step + carry
  @excess += carry * @divisor - @step_rest
  value
}
