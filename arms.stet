// The shadows of the walls that a lamp is mounted on. Each has an arm from the lamp to either end,
// and what an arm hides is dark from the lamp outward, as if under its hood.
part of sweep

// Adds what's hidden by an arm of a wall that the lamp is mounted on.
fn add_arm(edit shadows: List<Shadow>, stance: Stance, arm: Vector, side: Side) {
  proved require side != 0, is_in_range(arm)

  claim every point: Vector {
    if point.y > 0 and is_in_range(point) {
      shadows.any(shadow => shadow.hides(point))
        == ((old shadows).any(shadow => shadow.hides(point))
          or stance.is_parted(arm, unmirrored(point, side)))
    }
  }

  if shadow_along(arm, side) is some(shadow) { shadows.push(shadow) }
  turn = stance.turn_to(arm)
  (past_arm, past_mount) = (cuts_past(arm, turn, side), cuts_past(stance.mount.ray(), turn, side))
  (from, to) = (later(past_arm.0, past_mount.0), earlier(past_arm.1, past_mount.1))
  if from.precedes(to) { shadows.push(Shadow { from, to, front: hood_front }) }
}

// The shadow of just the ray that runs along an arm.
fn shadow_along(arm: Vector, side: Side) -> Shadow? {
  proved require side != 0, is_in_range(arm)

  claim every point: Vector {
    if point.y > 0 and is_in_range(point) {
      offset = unmirrored(point, side)
      (arm.cross(offset) == 0 and arm.dot(offset) > 0)
        == (result is some(shadow) and shadow.hides(point))
    }
  } by {
    if point.y > 0 { runs_along(Vector { x: arm.x, y: arm.y * side }, point) }
  }

  ray = Vector { x: arm.x, y: arm.y * side }
  if ray.y <= 0 { return none }
  Shadow { from: Cut(ray, false), to: Cut(ray, true), front: hood_front }
}

// The cuts around the directions that are under half a turn past this one, turning one way.
fn cuts_past(way: Vector, turn: Turn, side: Side) -> (Cut, Cut) {
  proved require side != 0, is_in_range(way)

  claim not east.precedes(result.1)
  claim every point: Vector {
    if point.y > 0 and is_in_range(point) {
      is_in_wedge(point, result.0, result.1) == (way.cross(unmirrored(point, side)).sign() == turn)
    }
  } by {
    if point.y > 0 and is_in_range(point) {
      is_inside_sweep(point)
      if way.y != 0 {
        bearings_are_in_order(point, Vector { x: way.x * side * way.y.sign(), y: way.y.abs() })
      }
    }
  }

  ray = Vector { x: way.x * side * turn, y: way.y * turn }
  if ray.y > 0 { return (west, Cut(ray, false)) }
  if ray.y < 0 { return (Cut(Vector { x: -ray.x, y: -ray.y }, true), east) }
  (west, if ray.x > 0 { east } else { west })
}
