// Finds the pixels that a lamp can see, by sweeping a ray around it.
//
// The sides above and below the lamp are each swept from west to east, and cut into wedges. Every
// wall that matters to a wedge runs right across it, so its lit part is just what's in front of all
// of them. That's why walls may cross, though no crossing point is ever worked out or rounded.
import masks
import ./geometry {
  Extent, Point, Vector, Wall, by_sides, fine, max_pixels, scaled, side_of, signs, squares_grow,
}
import ./lamp { Lamp, Radius }
import ./plain { is_behind, is_in_circle }
import ./probe { Probe }
import ./rect { Rect }
import ./spans { HalfPlane, Rows, Side }
import ./stencil { Outline, Stencil }

part shadow, proofs/shadow

// The pixels of a buffer of this size whose line to the lamp touches no wall. It says nothing about
// those outside the lamp's radius.
internal fn visible_area(lamp: Lamp, walls: [Wall], width: Extent, height: Extent) -> Stencil {
  claim lamp.radius > 0 or every probe: Probe { not result.covers(probe) }

  pixels = lamp.pixels().overlap(Rect { left: 0, top: 0, right: width, bottom: height })
  if pixels.is_empty() or walls.any(wall => wall.touches(lamp.at)) { return Stencil.empty() }
  var outline = Outline(pixels)
  add_level_row(edit outline, lamp, walls)
  for side in [-1, 1] { add_side(edit outline, lamp, walls, side) }
  outline.fill(lamp)
}

// This is only tested, so the claims that need it have it as their condition.
internal spec fn sweeps_are_right() -> Bool {
  opaque

  every lamp: Lamp, walls: List<Wall>, width: Extent, height: Extent {
    if visible_area(lamp, walls, width, height) returns area {
      is_visible_area(area, lamp.at, lamp.radius, walls, width, height)
    }
  }
}

internal spec fn is_visible_area(
  area: Stencil,
  at: Point,
  radius: Radius,
  walls: [Wall],
  width: Int,
  height: Int,
) -> Bool {
  opaque

  every probe: Probe {
    if probe.x < width and probe.y < height and is_in_circle(probe, at, radius) {
      area.covers(probe) == not is_behind(walls, at, probe)
    }
  }
}

// A row that's level with the lamp is two rays, and only needs the walls that reach that level.
fn add_level_row(edit outline: Outline, lamp: Lamp, walls: [Wall]) {
  rows = Rows(lamp, 0, outline.pixels)
  if rows.count == 0 { return }
  var lit = [rows.span(0)]
  for wall in walls {
    (a, b) = (wall.from.seen_from(lamp.at), wall.to.seen_from(lamp.at))
    if min(a.y, b.y) <= 0 <= max(a.y, b.y) { rows.clip(edit lit, front_of(a, b)) }
  }

  outline.add_span(lit[0].row, lit[0].from, lit[0].to)
}

// Up to this many, it's quicker to count what precedes each shadow, in vectors, than to sort.
const few_shadows = 256

// The shadows in the order that they begin.
simd fn in_order(shadows: [Shadow]) -> List<read Shadow> {
  var sorted = List<read Shadow>()
  sorted.reserve(shadows.size)
  for shadow in shadows { sorted.push(shadow) }
  if shadows.size > few_shadows {
    sorted.sort_by_int(shadow => Int(shadow.from.order >> 1))
    return sorted
  }

  var starts = List.filled(shadows.size.ceil_div(16), [east.order; 16])
  var ties = [u16(0); few_shadows]
  for index, shadow in shadows { starts[index / 16][index % 16] = shadow.from.order }
  for shadow in shadows {
    var rank = 0
    for group in starts {
      rank += masks.bitmask_x16(k => group[k] < shadow.from.order).count_ones()
    }

    sorted[rank + ties[rank]] = shadow
    ties[rank] += 1
  }

  sorted
}

// Calls `visit` with each wedge from west to east, and the shadows that may end its light. That's
// usually just the nearest. Walls that stay behind the nearest don't start a new wedge.
fn sweep(shadows: [read Shadow], visit: fn(Cut, Cut, [read Shadow])) {
  var from = west, next = 0, active = List<read Shadow>(), showing = List<read Shadow>()
  active.reserve(shadows.size)
  while from.precedes(east) {
    while next < shadows.size and not from.precedes(shadows[next].from) {
      active.push(shadows[next])
      next += 1
    }

    drop_ended(edit active, from)
    showing.clear()
    var to = if next < shadows.size { shadows[next].from } else { east }
    if nearest(active, from.ray) is some(front) {
      showing.push(front)
      to = front.to
      for shadow in active {
        if shadow.lag(front, earlier(shadow.to, to).ray) < 0 {
          showing.push(shadow)
          if shadow.to.precedes(to) { to = shadow.to }
        }
      }

      while shadows.get(next) is some(shadow) and shadow.from.precedes(to) {
        if shadow.shows_before(front, shadow.from, earlier(shadow.to, to)) {
          to = shadow.from
        } else {
          active.push(shadow)
          next += 1
        }
      }
    }

    visit(from, to, showing)
    from = to
  }
}

// This is `retain`, without a branch that can't be predicted.
inline fn drop_ended(edit active: List<read Shadow>, cut: Cut) {
  var count = 0
  for index in 0..active.size {
    active[count] = active[index]
    count += Int(cut.precedes(active[index].to))
  }

  active.truncate(count)
}

// Of two walls that meet on the ray, it picks the one that's nearer to the east of it.
inline fn nearest(shadows: [read Shadow], ray: Vector) -> read Shadow? {
  var best: read Shadow = try shadows.first()
  for shadow in shadows[1..] {
    lag = shadow.lag(best, ray)
    if lag < 0 or (lag == 0 and shadow.lag(best, Vector { x: 1, y: 0 }) < 0) { best = shadow }
  }

  best
}

// Marks the ends of the lit spans above or below a lamp, by following the edge of its light.
fn add_side(edit outline: Outline, lamp: Lamp, walls: [Wall], side: Side) {
  rows = Rows(lamp, side, outline.pixels)
  if rows.count == 0 { return }
  var shadows = List<Shadow>()
  shadows.reserve(walls.size)
  for wall in walls {
    (a, b) = (wall.from.seen_from(lamp.at), wall.to.seen_from(lamp.at))
    shadows.push(
      shadow_of(Vector { x: a.x, y: a.y * side }, Vector { x: b.x, y: b.y * side }) else continue
    )
  }

  // `depth` is how many rows were lit just before the cut. Where they're also lit just after it,
  // the spans carry on, so only the difference is marked.
  var depth = 0
  sweep(in_order(shadows), (from, to, showing) => {
    (first, last) = match showing {
      [] => (rows.count, rows.count)
      [wall] => (rows.count_before(wall.y_at(from.ray)), rows.count_before(wall.y_at(to.ray)))
      else => {
        add_crossed_wedge(edit outline, rows, from, to, showing)
        (0, 0)
      }
    }

    if depth != first { rows.mark(edit outline, from.what_precedes(), depth, first) }
    if first != last { rows.mark(edit outline, showing[0].front, first, last) }
    depth = last
  })

  if depth != 0 { rows.mark(edit outline, east.what_precedes(), depth, 0) }
}

// Where walls cross, each row is cut by every one of them.
fn add_crossed_wedge(edit outline: Outline, rows: Rows, from: Cut, to: Cut, walls: [read Shadow]) {
  var count = rows.count
  for wall in walls {
    count = min(count, rows.count_before(max(wall.y_at(from.ray), wall.y_at(to.ray))))
  }

  var spans = List.filled_by(count, index => rows.span(index))
  rows.clip(edit spans, from.what_follows())
  rows.clip(edit spans, to.what_precedes())
  for wall in walls { rows.clip(edit spans, wall.front) }
  for span in spans { outline.add_span(span.row, span.from, span.to) }
}
