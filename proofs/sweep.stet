// Why the marks of the wedges add up to just what a lamp can see.
part of sweep

spec fn is_flipped(before: Outline, after: Outline, probe: Probe) -> Bool {
  after.is_lit(probe.x, probe.y) != before.is_lit(probe.x, probe.y)
}

// Whether the lamp is mounted, or on no wall.
spec fn can_shine(walls: [Wall], at: Point, stance: Stance?) -> Bool {
  stance is not none or every wall in walls { not wall.has(at) }
}

// Whether just the pixels that can be seen on one side of a lamp have been flipped.
spec fn has_added_side(
  before: Outline,
  after: Outline,
  lamp: Lamp,
  walls: [Wall],
  side: Int,
) -> Bool {
  after.pixels == before.pixels
    and (every y: Int { after.is_open(y) == before.is_open(y) })
    and every probe: Probe {
      if after.pixels.has(probe.x, probe.y) {
        is_flipped(before, after, probe)
          == ((probe.center().fine_y - lamp.at.fine_y).sign() == side
            and is_faced(probe, lamp.at, lamp.beam, lamp.mount)
            and not is_behind(walls, lamp.at, lamp.mount, probe))
      }
    }
}

spec fn point_of(rows: Rows, probe: Probe) -> Vector {
  Vector {
    x: rows.across(probe).clamp(-(1 << 26), 1 << 26),
    y: rows.down(probe).clamp(-(1 << 26), 1 << 26),
  }
}

// Whether they're rows of these pixels, above or below a lamp.
spec fn are_ahead(rows: Rows, pixels: Rect) -> Bool {
  rows.side != 0 and rows.are_in(pixels) and every probe: Probe {
    if pixels.has(probe.x, probe.y) and rows.has(probe.y) {
      rows.down(probe) > 0 and is_in_range(point_of(rows, probe))
    }
  }
}

spec fn is_hidden(shadows: [read Shadow], point: Vector) -> Bool {
  opaque

  shadows.any(shadow => shadow.hides(point))
}

spec fn is_lit_in(from: Cut, to: Cut, showing: [read Shadow], point: Vector) -> Bool {
  is_in_wedge(point, from, to) and not showing.any(shadow => shadow.is_past(point))
}

// Whether the walls that are showing cross the whole wedge, and hide all in it that any wall does.
spec fn is_wedge(shadows: [read Shadow], from: Cut, to: Cut, showing: [read Shadow]) -> Bool {
  (every shadow in showing { shadows.has(shadow) and shadow.spans(from, to) })
    and every point: Vector {
      if is_lit_in(from, to, showing, point) { not is_hidden(shadows, point) }
    }
}

// Whether the shadows before `next` begin by `to`, and are active unless they end by `from`.
spec fn Sweep.has_passed(self, shadows: [read Shadow], from: Cut, to: Cut) -> Bool {
  @next <= shadows.size
    and (every shadow in @active { shadows.has(shadow) and not to.precedes(shadow.from) })
    and (every shadow in @active {
      every at in @next..shadows.size { not shadows[at].from.precedes(shadow.from) }
    })
    and every at in 0..@next {
      @active.has(shadows[at]) or not from.precedes(shadows[at].to)
    }
}

spec fn Sweep.has_reached(self, shadows: [read Shadow], cut: Cut) -> Bool {
  @has_passed(shadows, cut, cut)
}

spec fn Shadow.is_behind(self, other: Shadow, ray: Vector) -> Bool {
  @front.limit * other.toward(ray) >= other.front.limit * @toward(ray)
}

spec fn Shadow.stays_behind(self, front: Shadow, from: Cut, to: Cut) -> Bool {
  every point: Vector {
    if is_in_wedge(point, from, to) and @hides(point) { front.is_past(point) }
  }
}

proof fn is_met_on(shadow: Shadow, cut: Cut) {
  require shadow.spans(cut, cut)

  claim shadow.toward(cut.ray) > 0

  holds_between(shadow.from.ray, cut.ray, shadow.to.ray, -shadow.front.x, -shadow.front.y)
}

// A wall that's behind another at both ends of its part of a wedge is behind it all the way.
proof fn never_shows(shadow: Shadow, front: Shadow, first: Cut, last: Cut, from: Cut, to: Cut) {
  require shadow.is_behind(front, first.ray), shadow.is_behind(front, last.ray)
  require first.order <= max(from.order, shadow.from.order),
    last.order >= min(to.order, shadow.to.order)

  claim shadow.stays_behind(front, from, to)

  (far, near) = (shadow.front, front.front)
  prove every point: Vector {
    if is_in_wedge(point, from, to) and shadow.hides(point) { front.is_past(point) }
  } by {
    holds_between(
      first.ray,
      point,
      last.ray,
      far.limit * near.x - near.limit * far.x,
      far.limit * near.y - near.limit * far.y,
    )
  }
}

spec fn is_rows_before(rows: Rows, wall: Shadow, cut: Cut, count: Int) -> Bool {
  0 <= count <= rows.count and every index in 0..rows.count {
    (index < count)
      == ((rows.y + index * fine) * wall.toward(cut.ray) < wall.front.limit * cut.ray.y)
  }
}

// On the rows where a wall crosses a wedge, its edge is inside the wedge. On the others, the wedge
// is all lit or all dark.
spec fn follows_the_wall(
  rows: Rows,
  wall: Shadow,
  from: Cut,
  to: Cut,
  first: Int,
  last: Int,
  probe: Probe,
) -> Bool {
  (point, depth) = (point_of(rows, probe), rows.depth_of(probe.y))
  is_marked = rows.is_between(probe.y, first, last) and wall.front.is_passed_by(point.x, point.y)
  ((depth < first) != is_marked)
    == if from.follows(point) {
      depth < first
    } else if to.follows(point) {
      not wall.is_past(point)
    } else {
      depth < last
    }
}

proof fn wall_is_followed(
  rows: Rows,
  pixels: Rect,
  wall: Shadow,
  from: Cut,
  to: Cut,
  first: Int,
  last: Int,
) {
  require are_ahead(rows, pixels), from.precedes(to)
  require is_rows_before(rows, wall, from, first), is_rows_before(rows, wall, to, last)

  claim every probe: Probe {
    if pixels.has(probe.x, probe.y) and rows.has(probe.y) {
      follows_the_wall(rows, wall, from, to, first, last, probe)
    }
  } by {
    (point, depth) = (point_of(rows, probe), rows.depth_of(probe.y))
    prove (depth < first) == (point.y * wall.toward(from.ray) < wall.front.limit * from.ray.y)
    prove (depth < last) == (point.y * wall.toward(to.ray) < wall.front.limit * to.ray.y)
    crosses_row(wall, from, to, point, depth < first, depth < last)
  }
}

proof fn crosses_row(
  wall: Shadow,
  from: Cut,
  to: Cut,
  point: Vector,
  starts_lit: Bool,
  ends_lit: Bool,
) {
  require point.y > 0, from.precedes(to)
  require starts_lit == (point.y * wall.toward(from.ray) < wall.front.limit * from.ray.y)
  require ends_lit == (point.y * wall.toward(to.ray) < wall.front.limit * to.ray.y)

  claim (starts_lit != (starts_lit != ends_lit and wall.front.is_passed_by(point.x, point.y)))
    == if from.follows(point) {
      starts_lit
    } else if to.follows(point) {
      not wall.is_past(point)
    } else {
      ends_lit
    }

  // This linear function of a ray is negative if the ray is still lit on the point's row.
  (x, y) = (point.y * wall.front.x, point.y * wall.front.y - wall.front.limit)
  if from.follows(point) {
    holds_between(point, from.ray, to.ray, x, y)
  } else if to.follows(point) {
    holds_between(from.ray, point, to.ray, x, y)
  } else {
    holds_between(from.ray, to.ray, point, x, y)
  }
}

spec fn are_spans_of(
  spans: [Span],
  rows: Rows,
  pixels: Rect,
  from: Cut,
  to: Cut,
  walls: [read Shadow],
) -> Bool {
  (every index, span in spans { rows.depth_of(span.row) == index }) and every probe: Probe {
    if pixels.has(probe.x, probe.y) and spans.get(rows.depth_of(probe.y)) is some(span) {
      (span.from <= probe.x < span.to) == is_lit_in(from, to, walls, point_of(rows, probe))
    }
  }
}

// Before the cut, the pixels that can be seen are flipped. After it, the first `depth` rows are.
spec fn has_swept_to(
  before: Outline,
  after: Outline,
  rows: Rows,
  shadows: [read Shadow],
  cut: Cut,
  depth: Int,
) -> Bool {
  after.pixels == before.pixels
    and (every y: Int {
      (after.is_open(y) != before.is_open(y)) == rows.is_between(y, 0, depth)
    })
    and every probe: Probe {
      if after.pixels.has(probe.x, probe.y) {
        point = point_of(rows, probe)
        is_flipped(before, after, probe)
          == (rows.has(probe.y)
            and if cut.follows(point) {
              not is_hidden(shadows, point)
            } else {
              rows.depth_of(probe.y) < depth
            })
      }
    }
}

spec fn has_added_wedge(
  before: Outline,
  after: Outline,
  rows: Rows,
  from: Cut,
  to: Cut,
  showing: [read Shadow],
  depth: Int,
  last: Int,
) -> Bool {
  after.pixels == before.pixels
    and (every y: Int {
      (after.is_open(y) != before.is_open(y)) == rows.is_between(y, depth, last)
    })
    and every probe: Probe {
      if after.pixels.has(probe.x, probe.y) {
        (point, row) = (point_of(rows, probe), rows.depth_of(probe.y))
        is_lit = if to.follows(point) { is_lit_in(from, to, showing, point) } else { row < last }
        is_flipped(before, after, probe)
          == (rows.has(probe.y) and not from.follows(point) and is_lit != (row < depth))
      }
    }
}

proof fn sweeps_on(
  start: Outline,
  before: Outline,
  after: Outline,
  rows: Rows,
  shadows: [read Shadow],
  showing: [read Shadow],
  from: Cut,
  to: Cut,
  depth: Int,
  last: Int,
) {
  require are_ahead(rows, start.pixels),
    from.precedes(to),
    depth >= 0,
    last >= 0,
    is_wedge(shadows, from, to, showing)
  require has_swept_to(start, before, rows, shadows, from, depth),
    has_added_wedge(before, after, rows, from, to, showing, depth, last)

  claim has_swept_to(start, after, rows, shadows, to, last)

  prove every point: Vector {
    if is_in_wedge(point, from, to) {
      is_lit_in(from, to, showing, point) != is_hidden(shadows, point)
    }
  }
}
