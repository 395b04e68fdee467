// Finds the pixels that a lamp can see, by sweeping a ray around it.
//
// The sides above and below the lamp are each swept from west to east, and cut into wedges. Every
// wall that matters to a wedge runs right across it, so its lit part is just what's in front of all
// of them. That's why walls may cross, though no crossing point is ever worked out or rounded.
import masks
import ./beam as beams {
  Angle, Arc, Beam, Mount, Stance, Turn, edge_ray, half_turn, has_turned, level_row_has_three_ways,
}
import ./geometry {
  Extent, Point, Vector, Wall, by_sides, fine, is_inside_square, max_pixels, scaled, side_of, signs,
  squares_grow,
}
import ./lamp { Lamp, Radius }
import ./plain { is_behind, is_faced, is_in_circle, ray_to, sight_of, stance_among }
import ./probe { Probe }
import ./rect { Rect }
import ./spans { HalfPlane, Rows, Side, Span }
import ./stencil { Outline, Stencil }

part shadow, hood, arms, level_row, proofs/shadow, proofs/order, proofs/sweep

// The pixels of a buffer of this size that the lamp faces, and that no wall hides from it. It
// says nothing about those outside the lamp's radius.
internal fn visible_area(lamp: Lamp, walls: [Wall], width: Extent, height: Extent) -> Stencil {
  claim is_visible_area(result, lamp.at, lamp.radius, lamp.beam, lamp.mount, walls, width, height)
  claim lamp.radius > 0 or every probe: Probe { not result.covers(probe) }

  pixels = lamp.pixels().overlap(Rect { left: 0, top: 0, right: width, bottom: height })
  prove every probe: Probe {
    if probe.x < width and probe.y < height and is_in_circle(probe, lamp.at, lamp.radius) {
      pixels.has(probe.x, probe.y)
    }
  } by {
    is_inside_square(
      probe.center().fine_x - lamp.at.fine_x,
      probe.center().fine_y - lamp.at.fine_y,
      lamp.reach(),
    )
  }

  if pixels.is_empty() { return Stencil.empty() }
  if lamp.mount is none and walls.any(wall => wall.touches(lamp.at)) {
    // Every ray starts on that wall.
    prove every probe: Probe { is_behind(walls, lamp.at, lamp.mount, probe) }
    return Stencil.empty()
  }

  stance = lamp.mount.map(mount => {
    mount.stance(leaning => walls.any(wall => leaning.has_branch(wall, lamp.at)))
  })

  var outline = Outline(pixels)
  add_level_row(edit outline, lamp, stance, walls)
  add_side(edit outline, lamp, stance, walls, -1)
  add_side(edit outline, lamp, stance, walls, 1)
  outline.fill(lamp)
}

internal spec fn is_visible_area(
  area: Stencil,
  at: Point,
  radius: Radius,
  beam: Beam?,
  mount: Mount?,
  walls: [Wall],
  width: Int,
  height: Int,
) -> Bool {
  opaque

  every probe: Probe {
    if probe.x < width and probe.y < height and is_in_circle(probe, at, radius) {
      area.covers(probe)
        == (is_faced(probe, at, beam, mount) and not is_behind(walls, at, mount, probe))
    }
  }
}

// Up to this many, it's quicker to count what precedes each shadow, in vectors, than to sort.
const few_shadows = 256

// The shadows in the order that they begin.
simd fn in_order(shadows: [Shadow]) -> List<read Shadow> {
  claim are_in_order(result)
  claim (every shadow in shadows { result.has(shadow) })
    and every shadow in result { shadows.has(shadow) }

  var sorted = List<read Shadow>()
  sorted.reserve(shadows.size)
  for done, shadow in shadows {
    invariant sorted.size == done and every at in 0..done { sorted[at] == shadows[at] }

    sorted.push(shadow)
  }

  if shadows.size > few_shadows {
    sorted.sort_by_int(shadow => Int(shadow.from.order))
    return sorted
  }

  spec orders = shadows.map(shadow => Int(shadow.from.order))
  var starts = List.filled(shadows.size.ceil_div(16), [east.order; 16])
  var ties = [u16(0); few_shadows]
  for index, shadow in shadows {
    invariant every group in 0..starts.size {
      every k in 0..16 {
        starts[group][k]
          == if group * 16 + k < index { orders[group * 16 + k] } else { Int(east.order) }
      }
    }

    starts[index / 16][index % 16] = shadow.from.order
  }

  for done, shadow in shadows {
    invariant sorted.size == shadows.size
    invariant every at in 0..orders.size {
      ties.get(rank_of(orders, at)) is some(count) and count == ties_before(orders, done, at)
    }

    invariant every at in 0..done {
      sorted.get(place_of(orders, at)) is some(placed) and placed == shadows[at]
    }

    rank = count_below(starts, shadow.from.order, proof_only(orders))
    prove every at in 0..orders.size {
      (rank_of(orders, at) == rank) == (orders[at] == orders[done])
        and (at == done or place_of(orders, at) != place_of(orders, done))
    } by {
      places_are_in_order(orders, at, done)
      places_are_in_order(orders, done, at)
    }

    sorted[rank + ties[rank]] = shadow
    ties[rank] += 1
  }

  proof places_are_all_used(orders)
  prove every place in 0..sorted.size {
    any at in 0..orders.size {
      place_of(orders, at) == place and sorted[place] == shadows[at]
    }
  }

  prove every j in 0..orders.size {
    every i in 0..orders.size {
      orders[i] >= orders[j] or place_of(orders, i) < place_of(orders, j)
    }
  }

  sorted
}

// `groups` has the orders, and then padding that's never below the limit.
inline fn count_below(groups: [[u64; 16]], limit: u64, orders: ProofOnly<List<Int>>) -> Int {
  proved require orders.size <= groups.size * 16
  proved require every group in 0..groups.size {
    every k in 0..16 {
      (groups[group][k] < limit)
        == (group * 16 + k < orders.size and orders[group * 16 + k] < limit)
    }
  }

  claim result == how_many_below(orders, orders.size, limit)

  var count = 0
  for done, group in groups {
    invariant count == how_many_below(orders, done * 16, limit)

    mask = masks.bitmask_x16(k => group[k] < limit)
    proof mask_counts(orders, done * 16, limit, mask)
    count += mask.count_ones()
  }

  count
}

// Goes from west to east, a wedge at a time. The shadows before `next` have begun, and `active` has
// those of them that may not have ended. `showing` has the ones that may end the last wedge's
// light.
type Sweep { next: Size = 0, active: List<read Shadow> = [], showing: List<read Shadow> = [] }

// Finds the wedge that starts at a cut, and returns where it ends. It usually shows just the
// nearest wall. Walls that stay behind that one don't start a new wedge.
inline fn Sweep.advance(edit self, shadows: [read Shadow], from: Cut) -> Cut {
  from shadows
  proved require are_in_order(shadows), @has_reached(shadows, from), from.precedes(east)

  claim from.precedes(result) and not east.precedes(result) and @has_reached(shadows, result)
  claim is_wedge(shadows, from, result, @showing)

  while @next < shadows.size and not from.precedes(shadows[@next].from) {
    invariant @has_reached(shadows, from)

    @active.push(shadows[@next])
    @next += 1
  }

  drop_ended(edit @active, from)
  prove @has_reached(shadows, from)
  @showing.clear()
  front = nearest(@active, from) else {
    return if @next < shadows.size { shadows[@next].from } else { east }
  }

  var to = front.to
  @showing.push(front)
  for done, shadow in @active {
    invariant from.precedes(to) and @showing.has(front)
    invariant every shown in @showing { shadows.has(shown) and shown.spans(from, to) }
    invariant every at in 0..done {
      @showing.has(@active[at]) or @active[at].stays_behind(front, from, to)
    }

    if shadow.lag(front, earlier(shadow.to, to).ray) < 0 {
      @showing.push(shadow)
      if shadow.to.precedes(to) { to = shadow.to }
    } else {
      proof never_shows(shadow, front, from, earlier(shadow.to, to), from, to)
    }
  }

  while shadows.get(@next) is some(shadow) and shadow.from.precedes(to) {
    invariant from.precedes(to) and @has_passed(shadows, from, to)
    invariant every open in @active { @showing.has(open) or open.stays_behind(front, from, to) }

    if shadow.shows_before(front, shadow.from, earlier(shadow.to, to)) {
      to = shadow.from
      break
    }

    proof never_shows(shadow, front, shadow.from, earlier(shadow.to, to), from, to)
    @active.push(shadow)
    @next += 1
  }

  prove every at in @next..shadows.size { not shadows[at].from.precedes(to) }
  to
}

// This is `retain`, without a branch that can't be predicted.
inline fn drop_ended(edit active: List<read Shadow>, cut: Cut) {
  claim every shadow in active { cut.precedes(shadow.to) and (old active).has(shadow) }
  claim every shadow in old active { not cut.precedes(shadow.to) or active.has(shadow) }

  var count = 0
  for index in 0..active.size {
    invariant every at in index..active.size { active[at] == (old active)[at] }
    invariant active[..count] == (old active)[..index].filter(shadow => cut.precedes(shadow.to))

    active[count] = active[index]
    count += Int(cut.precedes(active[index].to))
  }

  active.truncate(count)
}

// Of two walls that meet on the ray, it picks the one that's nearer to the east of it.
inline fn nearest(shadows: [read Shadow], cut: Cut) -> read Shadow? {
  from shadows
  proved require every shadow in shadows { shadow.spans(cut, cut) }

  claim if result is some(front) {
    shadows.has(front) and every shadow in shadows { shadow.is_behind(front, cut.ray) }
  } else {
    shadows.is_empty()
  }

  var best: read Shadow = try shadows.first()
  for done in 1..shadows.size {
    invariant shadows.has(best) and every at in 0..done { shadows[at].is_behind(best, cut.ray) }

    shadow = shadows[done]
    lag = shadow.lag(best, cut.ray)
    if lag < 0 or (lag == 0 and shadow.lag(best, Vector { x: 1, y: 0 }) < 0) {
      prove every at in 0..done { shadows[at].is_behind(shadow, cut.ray) }

      best = shadow
    }
  }

  best
}

// Marks the ends of the lit spans above or below a lamp, by following the edge of its light.
fn add_side(edit outline: Outline, lamp: Lamp, stance: Stance?, walls: [Wall], side: Side) {
  proved require side != 0, can_shine(walls, lamp.at, stance)
  proved require stance == stance_among(walls, lamp.at, lamp.mount)

  claim has_added_side(old outline, outline, lamp, walls, side)

  rows = Rows(lamp, side, outline.pixels)
  if rows.count == 0 { return }
  var unsorted = shadows_of(walls, lamp.at, stance, side)
  if lamp.beam is some(beam) { add_hood(edit unsorted, beam, side) }
  if lamp.mount is some(mount) { add_hood(edit unsorted, mount.front(), side) }
  shadows = in_order(unsorted)
  add_wedges(edit outline, rows, shadows)

  // A pixel is in a shadow just when it's behind a wall, or the lamp doesn't face it.
  prove every probe: Probe {
    if outline.pixels.has(probe.x, probe.y) and rows.has(probe.y) {
      point = mirrored(probe.center(), lamp.at, side)
      point_of(rows, probe) == point
        and is_hidden(shadows, point)
          == (is_behind(walls, lamp.at, lamp.mount, probe)
            or not is_faced(probe, lamp.at, lamp.beam, lamp.mount))
    }
  }
}

fn shadows_of(walls: [Wall], at: Point, stance: Stance?, side: Side) -> List<Shadow> {
  proved require side != 0, can_shine(walls, at, stance)

  claim every probe: Probe {
    point = mirrored(probe.center(), at, side)
    point.y <= 0
      or result.any(shadow => shadow.hides(point))
        == walls.any(wall => sight_of(probe, at, stance).is_cut_by(wall))
  }

  var shadows = List<Shadow>()
  shadows.reserve(walls.size)
  for wall in walls {
    (from, to) = (wall.from.seen_from(at), wall.to.seen_from(at))
    if stance is some(given) and wall.touches(at) {
      add_arm(edit shadows, given, from, side)
      add_arm(edit shadows, given, to, side)
      continue
    }

    (a, b) = (Vector { x: from.x, y: from.y * side }, Vector { x: to.x, y: to.y * side })
    prove a == mirrored(wall.from, at, side) and b == mirrored(wall.to, at, side)
    prove every probe: Probe {
      wall.stops(ray_to(probe, at)) == cuts_off(a, b, mirrored(probe.center(), at, side))
    } by {
      seen_from_lamp(wall, at, probe.center(), side)
    }

    shadows.push(shadow_of(a, b) else continue)
  }

  shadows
}

// `depth` is how many rows were lit just before a cut. Where they're also lit just after it, the
// spans carry on, so only the difference is marked.
inline fn add_wedges(edit outline: Outline, rows: Rows, shadows: [read Shadow]) {
  proved require are_in_order(shadows), are_ahead(rows, outline.pixels)

  claim terminates
  claim outline.pixels == old outline.pixels
  claim every y: Int { outline.is_open(y) == (old outline).is_open(y) }
  claim every probe: Probe {
    if outline.pixels.has(probe.x, probe.y) {
      is_flipped(old outline, outline, probe)
        == (rows.has(probe.y) and not is_hidden(shadows, point_of(rows, probe)))
    }
  }

  var sweep = Sweep {}, from = west, depth = 0
  sweep.active.reserve(shadows.size)
  prove every probe: Probe {
    if outline.pixels.has(probe.x, probe.y) and rows.has(probe.y) {
      is_in_wedge(point_of(rows, probe), west, east)
    }
  } by {
    is_inside_sweep(point_of(rows, probe))
  }

  while from.precedes(east) {
    // Every shadow that begins before `from` has been met, and the light up to there is marked.
    invariant sweep.has_reached(shadows, from)
      and not east.precedes(from)
      and 0 <= depth <= rows.count

    // Its spans are still open on the first `depth` rows.
    invariant has_swept_to(old outline, outline, rows, shadows, from, depth)
    decreases east.order - from.order

    to = sweep.advance(shadows, from)
    spec (before, was_deep) = (outline, depth)
    depth = add_wedge(edit outline, rows, from, to, sweep.showing, depth)
    proof sweeps_on(
      old outline,
      before,
      outline,
      rows,
      shadows,
      sweep.showing,
      from,
      to,
      was_deep,
      depth,
    )
    from = to
  }

  if depth != 0 { rows.mark(edit outline, east.what_precedes(), depth, 0) }
}

// Marks one wedge, and returns how many rows are lit at its end.
inline fn add_wedge(
  edit outline: Outline,
  rows: Rows,
  from: Cut,
  to: Cut,
  showing: [read Shadow],
  depth: Int,
) -> Int {
  proved require are_ahead(rows, outline.pixels), 0 <= depth <= rows.count, from.precedes(to)
  proved require every shadow in showing { shadow.spans(from, to) }

  claim 0 <= result <= rows.count
    and has_added_wedge(old outline, outline, rows, from, to, showing, depth, result)

  prove every shadow in showing { shadow.toward(from.ray) > 0 and shadow.toward(to.ray) > 0 } by {
    is_met_on(shadow, from)
  }

  (first, last) = match showing {
    [] => (rows.count, rows.count)
    [wall] => (rows_before(rows, wall, from), rows_before(rows, wall, to))
    else => {
      add_crossed_wedge(edit outline, rows, from, to, showing)
      (0, 0)
    }
  }

  prove showing.size != 1 or every probe: Probe {
    if outline.pixels.has(probe.x, probe.y) and rows.has(probe.y) {
      follows_the_wall(rows, showing[0], from, to, first, last, probe)
    }
  } by {
    if showing.size == 1 {
      wall_is_followed(rows, outline.pixels, showing[0], from, to, first, last)
    }
  }

  if depth != first { rows.mark(edit outline, from.what_precedes(), depth, first) }
  if first != last { rows.mark(edit outline, showing[0].front, first, last) }
  last
}

// How many rows a cut's ray crosses before it meets the wall.
inline fn rows_before(rows: Rows, wall: Shadow, cut: Cut) -> Int {
  proved require wall.toward(cut.ray) > 0

  claim is_rows_before(rows, wall, cut, result)

  rows.count_before(wall.y_at(cut.ray))
}

// Where walls cross, each row is cut by every one of them.
fn add_crossed_wedge(edit outline: Outline, rows: Rows, from: Cut, to: Cut, walls: [read Shadow]) {
  proved require are_ahead(rows, outline.pixels), from.precedes(to)
  proved require every wall in walls { wall.toward(from.ray) > 0 and wall.toward(to.ray) > 0 }

  claim outline.pixels == old outline.pixels
  claim every y: Int { outline.is_open(y) == (old outline).is_open(y) }
  claim every probe: Probe {
    if outline.pixels.has(probe.x, probe.y) {
      is_flipped(old outline, outline, probe)
        == (rows.has(probe.y) and is_lit_in(from, to, walls, point_of(rows, probe)))
    }
  }

  var count = rows.count
  for wall in walls {
    invariant 0 <= count <= rows.count
    invariant every probe: Probe {
      if outline.pixels.has(probe.x, probe.y)
          and rows.has(probe.y)
          and rows.depth_of(probe.y) >= count {
        not is_lit_in(from, to, walls, point_of(rows, probe))
      }
    }

    (first, last) = (rows_before(rows, wall, from), rows_before(rows, wall, to))
    proof wall_is_followed(rows, outline.pixels, wall, from, to, first, last)
    count = min(count, max(first, last))
  }

  var spans = List.filled_by(count, index => rows.span(index))
  rows.clip(edit spans, from.what_follows())
  rows.clip(edit spans, to.what_precedes())
  for done, wall in walls {
    invariant spans.size == count
      and are_spans_of(spans, rows, outline.pixels, from, to, walls[..done])

    rows.clip(edit spans, wall.front)
  }

  for done, span in spans {
    invariant every probe: Probe {
      if outline.pixels.has(probe.x, probe.y) {
        is_flipped(old outline, outline, probe)
          == (0 <= rows.depth_of(probe.y) < done
            and is_lit_in(from, to, walls, point_of(rows, probe)))
      }
    }

    outline.add_span(span.row, span.from, span.to)
  }
}
