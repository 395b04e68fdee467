// Mounts, which hang a lamp on a wall.
part of beam

// The direction that points from a lamp's wall out into the room.
pub type Mount { facing_steps: u16 where it < steps_per_turn }

Mount is Equal

// Takes degrees, and rounds them as a beam does its facing.
pub fn Mount.new(facing: F64) -> Mount {
  Mount.of(facing) else panic("a mount needs a finite facing")
}

// Like `new`, but returns none for an infinite number, or NaN.
pub fn Mount.of(facing: F64) -> Mount? {
  Mount { facing_steps: (try Beam.of(facing, 180)).facing_steps }
}

// In degrees. It's at least 0, and under 360.
pub fn Mount.facing(self) -> F64 { @front().facing() }

// The half turn that a mounted lamp shines in.
internal fn Mount.front(self) -> Beam {
  Beam { facing_steps: @facing_steps, width_steps: steps_per_turn / 2 }
}

// The way that it points.
internal fn Mount.ray(self) -> Vector {
  claim result.x.abs() + result.y.abs() == ray_length

  angle = 2 * Int(@facing_steps)
  turned = angle % half_turn
  ray = if turned == 0 { Vector { x: ray_length, y: 0 } } else { edge_ray(turned) }
  if angle < half_turn { ray } else { Vector { x: -ray.x, y: -ray.y } }
}

// Toward greater angles is 1, and toward lesser ones is -1.
internal type Turn = Int where it == 1 or it == -1

// A mount that points exactly along a wall counts as leaning a hair off it, and lights only the
// side that it leans to. The walls that its lamp is on decide which way that is.
internal data Stance { mount: Mount, lean: Turn }

// It leans toward the greater angles, unless the walls only branch off toward the lesser.
internal inline fn Mount.stance(self, has_branch: fn(Stance) -> Bool) -> Stance {
  (lesser, greater) = (Stance { mount: self, lean: -1 }, Stance { mount: self, lean: 1 })
  if has_branch(lesser) and not has_branch(greater) { lesser } else { greater }
}

// Whether the lamp is on a wall that branches off the way that this leans.
internal inline fn Stance.has_branch(self, wall: Wall, at: Point) -> Bool {
  claim result == (wall.has(at) and @leans_toward_an_end(wall, at))

  wall.touches(at) and @leans_toward_an_end(wall, at)
}

internal fn Stance.leans_toward_an_end(self, wall: Wall, at: Point) -> Bool {
  @leans_toward(wall.from.seen_from(at)) or @leans_toward(wall.to.seen_from(at))
}

// This is false for an offset that's on the mount's line.
internal fn Stance.leans_toward(self, offset: Vector) -> Bool {
  @mount.ray().cross(offset).sign() == @lean
}

// Whether a wall that the lamp is on hides an offset.
internal fn Stance.is_shaded_by(self, wall: Wall, at: Point, offset: Vector) -> Bool {
  @is_parted(wall.from.seen_from(at), offset) or @is_parted(wall.to.seen_from(at), offset)
}

// An arm is the stretch of a wall from the lamp to one end. This is whether an offset runs along
// it, or is on its far side from the mount. So the lamp is shaded as if it stood a hair off its
// wall. The lamp's own spot is on every arm that has any length.
internal fn Stance.is_parted(self, arm: Vector, offset: Vector) -> Bool {
  if offset.is_zero() { return not arm.is_zero() }
  if arm.cross(offset) == 0 { return arm.dot(offset) > 0 }
  turn = @turn_to(arm)
  arm.cross(offset).sign() == turn and @mount.ray().cross(offset).sign() == turn
}

// Which way the mount has to turn to face along an arm. For one that's in line, it has to undo its
// lean.
internal fn Stance.turn_to(self, arm: Vector) -> Turn {
  turn = @mount.ray().cross(arm)
  if turn == 0 { -@lean } else { turn.sign() }
}
