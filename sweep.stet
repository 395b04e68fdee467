// Finds the pixels that a lamp can see, by sweeping a ray around it.
//
// The sides above and below the lamp are each swept from west to east, and cut into wedges. Every
// wall that matters to a wedge runs right across it, so its lit part is just what's in front of all
// of them. That's why walls may cross, though no crossing point is ever worked out or rounded.
import ./geometry { Distance, Vector, Wall, fine, max_pixels }
import ./lamp { Lamp }
import ./rect { Rect }
import ./spans { HalfPlane, Rows, Span }
import ./stencil { Outline, Stencil }

internal fn visible_area(lamp: Lamp, walls: [Wall], width: Int, height: Int) -> Stencil {
  pixels = lamp.pixels().overlap(Rect { left: 0, top: 0, right: width, bottom: height })
  if pixels.is_empty() { return Stencil.empty() }
  var outline = Outline(pixels)
  for span in visible_spans(lamp, walls, width, height) {
    outline.add_span(span.row, span.from, span.to)
  }

  outline.fill(lamp)
}

// The pixels of a buffer of this size that are inside the lamp's radius, and whose line to the lamp
// touches no wall. They're in reading order, and no two spans touch.
internal fn visible_spans(lamp: Lamp, walls: [Wall], width: Int, height: Int) -> List<Span> {
  var near = List<(Vector, Vector)>(), spans = List<Span>()
  for wall in walls {
    if wall.touches(lamp.at) { return [] }
    near.push((wall.from.seen_from(lamp.at), wall.to.seen_from(lamp.at)))
  }

  // A row that's level with the lamp is two rays, and only needs the walls that reach that level.
  level = Rows(lamp, 0, width, height)
  for span in level.spans {
    var lit = [span]
    for (a, b) in near {
      if min(a.y, b.y) <= 0 <= max(a.y, b.y) { level.clip(edit lit, front_of(a, b)) }
    }

    if lit[0].from < lit[0].to { spans.push(lit[0]) }
  }

  for side in [-1, 1] {
    add_side(edit spans, Rows(lamp, side, width, height), near, side, lamp)
  }

  spans.sort_by_int(span => span.row)
  spans
}

// A place in the sweep, infinitely close to one side of a ray. No pixel is on a cut, so each is in
// exactly one wedge. A wall's shadow runs from just before its first end to just after its last, so
// the shadows of two walls that share a corner overlap.
type Cut { ray: Vector, is_after: Bool }

// These rays are flatter than the ray to any pixel or any end of a wall.
const west = Cut { ray: Vector { x: -4 * max_pixels * fine, y: 1 }, is_after: false }
const east = Cut { ray: Vector { x: 4 * max_pixels * fine, y: 1 }, is_after: true }

fn Cut.precedes(self, other: Cut) -> Bool {
  turn = @ray.cross(other.ray)
  turn < 0 or (turn == 0 and other.is_after and not @is_after)
}

fn earlier(a: Cut, b: Cut) -> Cut {
  if a.precedes(b) { a } else { b }
}

fn Cut.what_precedes(self) -> HalfPlane {
  HalfPlane { x: @ray.y, y: -@ray.x, limit: Int(@is_after) }
}

fn Cut.what_follows(self) -> HalfPlane {
  HalfPlane { x: -@ray.y, y: @ray.x, limit: Int(not @is_after) }
}

// Between its two cuts, a wall stops the light wherever a ray leaves `front`.
type Shadow { from: Cut, to: Cut, front: HalfPlane }

// The lamp's side of the wall from a to b. A wall that's seen end on stops light at its nearer end.
fn front_of(a: Vector, b: Vector) -> HalfPlane {
  turn = a.cross(b)
  if turn == 0 {
    end = if a.dot(a) < b.dot(b) { a } else { b }
    return HalfPlane { x: end.x, y: end.y, limit: end.dot(end) }
  }

  HalfPlane { x: (b.y - a.y) * turn.sign(), y: (a.x - b.x) * turn.sign(), limit: turn.abs() }
}

// The shadow that the wall from a to b casts where y is positive.
fn shadow_of(a: Vector, b: Vector) -> Shadow? {
  if a.y <= 0 and b.y <= 0 { return none }
  (first, last) = if a.cross(b) < 0 { (a, b) } else { (b, a) }
  Shadow {
    from: if first.y > 0 { Cut { ray: first, is_after: false } } else { west },
    to: if last.y > 0 { Cut { ray: last, is_after: true } } else { east },
    front: front_of(a, b),
  }
}

// A ray that the shadow covers meets the wall at `front.limit / approach(ray)` times its length.
fn Shadow.approach(self, ray: Vector) -> Int { @front.x * ray.x + @front.y * ray.y }

// The y at which the ray meets the wall, rounded down.
fn Shadow.y_at(self, ray: Vector) -> i128 { i128(@front.limit) * ray.y / @approach(ray) }

fn Shadow.is_nearer(self, other: Shadow, ray: Vector) -> Bool {
  i128(@front.limit) * other.approach(ray) < i128(other.front.limit) * @approach(ray)
}

// Whether this wall is in front of the other anywhere between two cuts that both shadows cover.
// Walls are straight, so it's enough to look at each end.
fn Shadow.shows_before(self, other: Shadow, from: Cut, to: Cut) -> Bool {
  @is_nearer(other, from.ray) or @is_nearer(other, to.ray)
}

// Calls `visit` with each wedge from west to east, and the shadows that may end its light. That's
// usually just the nearest. Walls that stay behind the nearest don't start a new wedge.
fn sweep(edit shadows: [Shadow], visit: fn(Cut, Cut, [Shadow])) {
  shadows.sort_with((a, b) => a.from.precedes(b.from))
  var from = west, next = 0, active = List<Shadow>(), showing = List<Shadow>()
  while from.precedes(east) {
    while next < shadows.size and not from.precedes(shadows[next].from) {
      active.push(shadows[next])
      next += 1
    }

    active.retain(shadow => from.precedes(shadow.to))
    showing.clear()
    var to = if next < shadows.size { shadows[next].from } else { east }
    if nearest(active, from.ray) is some(front) {
      showing.push(front)
      to = front.to
      for shadow in active {
        end = earlier(shadow.to, to)
        if shadow.shows_before(front, from, end) {
          showing.push(shadow)
          to = end
        }
      }

      while shadows.get(next) is some(shadow) and shadow.from.precedes(to) {
        if shadow.shows_before(front, shadow.from, earlier(shadow.to, to)) {
          to = shadow.from
        } else {
          active.push(shadow)
          next += 1
        }
      }
    }

    visit(from, to, showing)
    from = to
  }
}

fn nearest(shadows: [Shadow], ray: Vector) -> Shadow? {
  var best = try shadows.first()
  for shadow in shadows[1..] {
    if shadow.is_nearer(best, ray) { best = shadow }
  }

  best
}

// A y that no lit point of the wedge is past, so that the rows beyond it can be skipped.
fn depth_of(from: Vector, to: Vector, shadows: [Shadow], reach: Distance) -> Int {
  var depth: Int = reach
  if from.x > 0 or to.x < 0 {
    steepest = if from.x > 0 { from } else { to }
    depth = reach * steepest.y / steepest.dot(steepest).isqrt()
  }

  for shadow in shadows {
    depth = Int(min(max(shadow.y_at(from), shadow.y_at(to)), depth))
  }

  depth
}

// Adds the lit spans of the rows above or below a lamp. Each row's are added from left to right.
fn add_side(edit spans: List<Span>, rows: Rows, walls: [(Vector, Vector)], side: Int, lamp: Lamp) {
  if rows.spans.is_empty() { return }
  var shadows = walls.filter_map(((a, b)) => {
    shadow_of(Vector { x: a.x, y: a.y * side }, Vector { x: b.x, y: b.y * side })
  })

  // Each row's latest span is held back, since the next wedge may continue it.
  var growing = rows.spans.map(span => Span { ..span, to: span.from }), wedge = List<Span>()
  sweep(edit shadows, (from, to, showing) => {
    count = (depth_of(from.ray, to.ray, showing, lamp.reach()) - rows.y).floor_div(fine) + 1
    wedge.clear()
    wedge.extend(rows.spans[..count.clamp(0, rows.spans.size)])
    rows.clip(edit wedge, from.what_follows())
    rows.clip(edit wedge, to.what_precedes())
    for shadow in showing { rows.clip(edit wedge, shadow.front) }
    for index, piece in wedge {
      if piece.from >= piece.to { continue }
      edit span = growing[index]
      if piece.from != span.to {
        if span.from < span.to { spans.push(span) }
        span.from = piece.from
      }

      span.to = piece.to
    }
  })

  for span in growing {
    if span.from < span.to { spans.push(span) }
  }
}
