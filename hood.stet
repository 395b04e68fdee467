// What a beam or a mount leaves dark is swept as shadows, from a hood that only its own lamp has.
part of sweep

// This is nearer to the lamp than any row above or below it.
const hood_front = HalfPlane { x: 0, y: 1, limit: 1 }

fn add_hood(edit shadows: List<Shadow>, beam: Beam, side: Side) {
  proved require side != 0

  claim every point: Vector {
    if point.y > 0 and is_in_range(point) {
      shadows.any(shadow => shadow.hides(point))
        == ((old shadows).any(shadow => shadow.hides(point))
          or not beam.has(unmirrored(point, side)))
    }
  }

  [first, second] = beam.dark_arcs()
  if shadow_over(first, side) is some(shadow) { shadows.push(shadow) }
  if shadow_over(second, side) is some(shadow) { shadows.push(shadow) }
}

spec fn unmirrored(point: Vector, side: Side) -> Vector {
  Vector { x: point.x, y: if side < 0 { -point.y } else { point.y } }
}

// Returns none if no part of the arc is on this side.
fn shadow_over(arc: Arc, side: Side) -> Shadow? {
  proved require side != 0

  claim every point: Vector {
    if point.y > 0 and is_in_range(point) {
      arc.has(unmirrored(point, side)) == (result is some(shadow) and shadow.hides(point))
    }
  }

  // From west to east, angles grow above the lamp and shrink below it.
  (first, last) = if side < 0 { (arc.from, arc.to) } else { (arc.to, arc.from) }
  (from, to) = (cut_at(first, side), cut_at(last, side))
  if not from.precedes(to) { return none }
  Shadow { from, to, front: hood_front }
}

// The cut between the directions that are under an angle and the rest.
fn cut_at(angle: Angle, side: Side) -> Cut {
  proved require side != 0

  claim not east.precedes(result)
  claim every point: Vector {
    if point.y > 0 and is_in_range(point) {
      has_turned(unmirrored(point, side), angle) == (result.follows(point) == (side > 0))
    }
  } by {
    bearings_are_in_order(point, result.ray)
  }

  turned = if side > 0 { angle } else { angle - half_turn }
  if turned <= 0 {
    return if side > 0 { east } else { west }
  }

  if turned >= half_turn {
    return if side > 0 { west } else { east }
  }

  ray = edge_ray(turned)
  Cut(Vector { x: ray.x * side, y: ray.y }, side > 0)
}

// Adds what's hidden by an arm of a wall that the lamp is mounted on.
fn add_arm(edit shadows: List<Shadow>, stance: Stance, arm: Vector, side: Side) {
  proved require side != 0, is_in_range(arm)

  claim every point: Vector {
    if point.y > 0 and is_in_range(point) {
      shadows.any(shadow => shadow.hides(point))
        == ((old shadows).any(shadow => shadow.hides(point))
          or stance.is_parted(arm, unmirrored(point, side)))
    }
  }

  if shadow_along(arm, side) is some(shadow) { shadows.push(shadow) }
  turn = stance.turn_to(arm)
  (past_arm, past_mount) = (cuts_past(arm, turn, side), cuts_past(stance.mount.ray(), turn, side))
  (from, to) = (later(past_arm.0, past_mount.0), earlier(past_arm.1, past_mount.1))
  if from.precedes(to) { shadows.push(Shadow { from, to, front: hood_front }) }
}

// The shadow of just the ray that runs along an arm.
fn shadow_along(arm: Vector, side: Side) -> Shadow? {
  proved require side != 0, is_in_range(arm)

  claim every point: Vector {
    if point.y > 0 and is_in_range(point) {
      offset = unmirrored(point, side)
      (arm.cross(offset) == 0 and arm.dot(offset) > 0)
        == (result is some(shadow) and shadow.hides(point))
    }
  } by {
    if point.y > 0 { runs_along(Vector { x: arm.x, y: arm.y * side }, point) }
  }

  ray = Vector { x: arm.x, y: arm.y * side }
  if ray.y <= 0 { return none }
  Shadow { from: Cut(ray, false), to: Cut(ray, true), front: hood_front }
}

// The cuts around the directions that are under half a turn past this one, turning one way.
fn cuts_past(way: Vector, turn: Turn, side: Side) -> (Cut, Cut) {
  proved require side != 0, is_in_range(way)

  claim not east.precedes(result.1)
  claim every point: Vector {
    if point.y > 0 and is_in_range(point) {
      is_in_wedge(point, result.0, result.1) == (way.cross(unmirrored(point, side)).sign() == turn)
    }
  } by {
    if point.y > 0 and is_in_range(point) {
      is_inside_sweep(point)
      if way.y != 0 {
        bearings_are_in_order(point, Vector { x: way.x * side * way.y.sign(), y: way.y.abs() })
      }
    }
  }

  ray = Vector { x: way.x * side * turn, y: way.y * turn }
  if ray.y > 0 { return (west, Cut(ray, false)) }
  if ray.y < 0 { return (Cut(Vector { x: -ray.x, y: -ray.y }, true), east) }
  (west, if ray.x > 0 { east } else { west })
}

// The row that's level with a lamp has just the lamp's own spot, and a direction on either side.
const own_spot = Vector { x: 0, y: 0 }
const due_east = Vector { x: 1, y: 0 }
const due_west = Vector { x: -1, y: 0 }

// What's lit has to be one span, so the spot can't be dark between two lit sides.
fn clip_level_row(edit lit: [Span], rows: Rows, is_lit: fn(Vector) -> Bool) {
  proved require is_lit(own_spot) or not is_lit(due_east) or not is_lit(due_west)

  claim every index, span in lit {
    was = (old lit)[index]
    span.row == was.row and every column in 0..max_pixels {
      way = Vector { x: (rows.x + column * fine).sign(), y: 0 }
      (span.from <= column < span.to) == (was.from <= column < was.to and is_lit(way))
    }
  }

  limit = Int(is_lit(own_spot))
  if not is_lit(due_east) { rows.clip(edit lit, HalfPlane { x: 1, y: 0, limit }) }
  if not is_lit(due_west) { rows.clip(edit lit, HalfPlane { x: -1, y: 0, limit }) }
}
