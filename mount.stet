// Mounts, which hang a lamp on a wall.
part of beam

// The direction that points from a lamp's wall out into the room.
pub type Mount { facing_steps: u16 where it < steps_per_turn }

Mount is Equal

// Takes degrees, and rounds them as a beam does its facing.
pub fn Mount.new(facing: F64) -> Mount {
  Mount.of(facing) else panic("a mount needs a finite facing")
}

// Like `new`, but returns none for an infinite number, or NaN.
pub fn Mount.of(facing: F64) -> Mount? {
  Mount { facing_steps: (try Beam.of(facing, 180)).facing_steps }
}

// In degrees. It's at least 0, and under 360.
pub fn Mount.facing(self) -> F64 { @front().facing() }

// The half turn that a mounted lamp shines in.
internal fn Mount.front(self) -> Beam {
  Beam { facing_steps: @facing_steps, width_steps: steps_per_turn / 2 }
}
