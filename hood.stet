// What's outside a beam, or outside a mount's half turn, is swept as shadows. They're cast by a
// hood that only its own lamp has.
part of sweep

// This is nearer to the lamp than any row above or below it.
const hood_front = HalfPlane { x: 0, y: 1, limit: 1 }

fn add_hood(edit shadows: List<Shadow>, beam: Beam, side: Side) {
  proved require side != 0

  claim every point: Vector {
    if point.y > 0 and is_in_range(point) {
      shadows.any(shadow => shadow.hides(point))
        == ((old shadows).any(shadow => shadow.hides(point))
          or not beam.has(unmirrored(point, side)))
    }
  }

  [first, second] = beam.dark_arcs()
  if shadow_over(first, side) is some(shadow) { shadows.push(shadow) }
  if shadow_over(second, side) is some(shadow) { shadows.push(shadow) }
}

spec fn unmirrored(point: Vector, side: Side) -> Vector {
  Vector { x: point.x, y: if side < 0 { -point.y } else { point.y } }
}

// Returns none if no part of the arc is on this side.
fn shadow_over(arc: Arc, side: Side) -> Shadow? {
  proved require side != 0

  claim every point: Vector {
    if point.y > 0 and is_in_range(point) {
      arc.has(unmirrored(point, side)) == (result is some(shadow) and shadow.hides(point))
    }
  }

  // From west to east, angles grow above the lamp and shrink below it.
  (first, last) = if side < 0 { (arc.from, arc.to) } else { (arc.to, arc.from) }
  (from, to) = (cut_at(first, side), cut_at(last, side))
  if not from.precedes(to) { return none }
  Shadow { from, to, front: hood_front }
}

// The cut between the directions that are under an angle and the rest.
fn cut_at(angle: Angle, side: Side) -> Cut {
  proved require side != 0

  claim not east.precedes(result)
  claim every point: Vector {
    if point.y > 0 and is_in_range(point) {
      has_turned(unmirrored(point, side), angle) == (result.follows(point) == (side > 0))
    }
  } by {
    bearings_are_in_order(point, result.ray)
  }

  turned = if side > 0 { angle } else { angle - half_turn }
  if turned <= 0 {
    return if side > 0 { east } else { west }
  }

  if turned >= half_turn {
    return if side > 0 { west } else { east }
  }

  ray = edge_ray(turned)
  Cut(Vector { x: ray.x * side, y: ray.y }, side > 0)
}
