// Beams, which keep a lamp's light between two edges. An edge is a ray in whole numbers that
// depends only on its angle, so two beams that share one agree about every pixel.
import ./geometry { Point, Vector, Wall }

part mount, proofs/beam, proofs/mount

// A facing or a width is a whole number of steps.
const steps_per_degree = 16
const steps_per_turn = 360 * steps_per_degree

// An edge is half a width from the facing, so its angle is in half steps.
internal const full_turn = 2 * steps_per_turn
internal const half_turn = full_turn / 2

internal type Angle = Int where 0 <= it <= full_turn

// The directions that a lamp shines in.
pub type Beam {
  facing_steps: u16 where it < steps_per_turn,
  width_steps: u16 where it <= steps_per_turn,
}

Beam is Equal

// Takes degrees, and rounds each to the nearest sixteenth, with halves going up. Facing 0 is toward
// greater x, and 90 is toward greater y.
pub fn Beam.new(facing: F64, width: F64) -> Beam {
  Beam.of(facing, width) else panic("a beam needs a finite facing, and a width from 0 to 360")
}

// Like `new`, but returns none for a number that's out of range, or NaN.
pub fn Beam.of(facing: F64, width: F64) -> Beam? {
  if not (facing.is_finite() and 0.0 <= width <= 360.0) { return none }

  // This keeps the sign, since adding a turn to a negative facing could round it onto a half.
  part_turn = facing % 360.0
  Beam {
    facing_steps: u16((try to_steps(part_turn)).floor_mod(steps_per_turn)),
    width_steps: u16(try to_steps(width)),
  }
}

fn to_steps(degrees: F64) -> Int? {
  (degrees * F64(steps_per_degree)).round_half_ceiling().to_int()
}

// In degrees. The facing is at least 0, and under 360.
pub fn Beam.facing(self) -> F64 { F64(@facing_steps) / F64(steps_per_degree) }
pub fn Beam.width(self) -> F64 { F64(@width_steps) / F64(steps_per_degree) }

// The edge that's included, and how far it is from there to the one that's left out.
internal fn Beam.start(self) -> Angle {
  (2 * Int(@facing_steps) - @width_steps).floor_mod(full_turn)
}

internal fn Beam.spread(self) -> Angle { 2 * Int(@width_steps) }

// Whether each begins at the edge where the last one ends.
internal spec fn meet_edge_to_edge(beams: [Beam]) -> Bool {
  every at in 1..beams.size {
    beams[at].start() == (beams[at - 1].start() + beams[at - 1].spread()) % full_turn
  }
}

// The directions from one angle up to but not including another.
internal data Arc { from: Angle, to: Angle }

// The directions that it leaves dark. It takes two arcs if they run on past a full turn.
internal fn Beam.dark_arcs(self) -> [Arc; 2] {
  (start, end) = (@start(), @start() + @spread())
  [
    Arc { from: max(end - full_turn, 0), to: start },
    Arc { from: min(end, full_turn), to: full_turn },
  ]
}

// Whether a point at this offset from the lamp is in the beam.
internal fn Beam.has(self, offset: Vector) -> Bool {
  spec end = @start() + @spread()

  claim result
    == if end <= full_turn {
      has_turned(offset, @start()) and not has_turned(offset, end)
    } else {
      has_turned(offset, @start()) or not has_turned(offset, end - full_turn)
    }

  [first, second] = @dark_arcs()
  not first.has(offset) and not second.has(offset)
}

internal fn Arc.has(self, offset: Vector) -> Bool {
  has_turned(offset, @from) and not has_turned(offset, @to)
}

// Whether an offset's direction, which is under a full turn, is at least this angle.
internal fn has_turned(offset: Vector, angle: Angle) -> Bool {
  if offset.y == 0 {
    return angle <= if offset.x < 0 { half_turn } else { 0 }
  }

  turned = if offset.y > 0 { angle } else { angle - half_turn }
  turned <= 0 or (turned < half_turn and edge_ray(turned).cross(offset) * offset.y.sign() >= 0)
}

// Each edge's ray has this |x| + |y|, which puts it within 0.00001 degrees of its angle.
const ray_length = 1 << 24

const edge_xs: List<i32> = List.filled_by(half_turn, angle => {
  radians = (180.0 * F64(angle) / F64(half_turn)).to_radians()
  x = F64(ray_length) * radians.cos() / (radians.cos().abs() + radians.sin())
  i32(x.round().to_int() else panic("it's no longer than the ray"))
})

// The ray at an angle where y is positive. The one half a turn on is its opposite.
internal fn edge_ray(angle: Int) -> Vector {
  require 0 < angle < half_turn

  claim result.y > 0

  x = Int(edge_xs[angle])
  Vector { x, y: ray_length - x.abs() }
}
