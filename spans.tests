import random
import ./geometry { Point }
import ./lamp { black }

type Near = Int where -60 <= it <= 260
type Small = Int where -9 <= it <= 9

const buffer = Rect { left: 0, top: 0, right: 12, bottom: 10 }

fn Rows.spans(self) -> List<Span> { List.filled_by(@count, index => @span(index)) }

fn has(spans: [Span], x: Int, y: Int) -> Bool {
  spans.any(span => span.row == y and span.from <= x < span.to)
}

test "the three sides hold each pixel of the lamp's square once" (x: Near, y: Near, size: u8) {
  lamp = Lamp { at: Point { fine_x: x, fine_y: y }, radius: size % 12, color: black }
  sides = [-1, 0, 1].map(side => Rows(lamp, side, lamp.pixels().overlap(buffer)))
  for row in -1..=10 {
    for column in -1..=12 {
      (dx, dy) = (column * 16 + 8 - x, row * 16 + 8 - y)
      is_in = 0 <= column < 12 and 0 <= row < 10 and max(dx.abs(), dy.abs()) < lamp.radius * 16
      expect sides.count(rows => has(rows.spans(), column, row)) == Int(is_in)
    }
  }
}

test "clipping keeps just the centers in the half-plane" (x: Small, y: Small, limit: Small) {
  side = each(-1, 0, 1)
  rows = Rows(Lamp { at: Point(5.5, 4.5), radius: 99, color: black }, side, buffer)

  // With a multiple of 16, many centers are exactly on the line.
  plane = HalfPlane { x, y, limit: limit * 16 + each(0, 1) }
  var spans = rows.spans()
  rows.clip(edit spans, plane)
  for span in rows.spans() {
    for column in 0..12 {
      is_in = x * (column - 5) * 16 + y * (span.row - 4).abs() * 16 < plane.limit
      expect has(spans, column, span.row) == is_in
    }
  }
}

test "an edge steps to what dividing would give" (start: i32, step: i32, divisor: u16) {
  var edge = Edge(start, step, Int(divisor) + 1)
  for n in 0..50 {
    expect edge.next() == (n * step + start).ceil_div(Int(divisor) + 1)
  }
}

// The edge passes through a pixel's center, or misses it by the least that it can.
test "marking an edge with floats agrees with clipping, at the world's far corner" (seed: u64) {
  var rng = random.new(seed)
  (far, side) = (1 << 20, each(-1, 1))
  corner = Rect { left: far - 100, top: far - 40, right: far, bottom: far }
  x = rng.below(1 << 25) - (1 << 24)
  at = Point { fine_x: x, fine_y: if side < 0 { 1 << 24 } else { -rng.below(1 << 24) } }
  rows = Rows(Lamp { at, radius: far, color: black }, side, corner)

  across = (1 + rng.below(1 << rng.below(26))) * each(-1, 1)
  down = (rng.below(1 << rng.below(26))) * each(-1, 1)
  limit =
    across * (rows.x + (far - 1 - rng.below(100)) * fine) + down * (rows.y + rng.below(40) * fine)
  plane = HalfPlane { x: across, y: down, limit: limit + rng.below(2) }
  var marked = Outline(corner), spans = rows.spans()
  rows.mark(edit marked, plane, 0, rows.count)
  marked.mark(corner.top, corner.bottom, _ => if across > 0 { 0.0 } else { F64(far) })
  rows.clip(edit spans, plane)

  area = marked.fill(Lamp { at: Point(F64(far), F64(far)), radius: 999, color: black })
  for span in spans {
    for column in corner.left..corner.right {
      expect area.has(column, span.row) == (span.from <= column < span.to)
    }
  }
}
