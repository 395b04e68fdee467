// Which walls come between a lamp and a point. It's only a mounted lamp's own walls that need care.
import ./beam as beams { Mount, Stance, Turn, arms_length_is_ignored, signs_of }
import ./geometry { Point, Wall, parts_stop_the_same, side_of, stops_either_way }

part proofs/sight

// The line from a lamp to a point, with that lamp's stance if it's mounted.
internal data Sight { ray: Wall, stance: Stance? }

// A wall that a mounted lamp is on touches all its rays, but only cuts those that go behind it.
internal spec fn Sight.is_cut_by(self, wall: Wall) -> Bool {
  opaque

  claim if result { wall.stops(@ray) }
  claim if @stance is none or not wall.has(@ray.from) { result == wall.stops(@ray) }

  if @stance is some(stance) and wall.has(@ray.from) {
    stance.is_shaded_by(wall, @ray.from, @ray.to.seen_from(@ray.from))
  } else {
    wall.stops(@ray)
  }
}

internal inline fn Sight.meets(self, wall: Wall) -> Bool {
  claim result == @is_cut_by(wall)

  if not wall.meets(@ray) { return false }
  stance = @stance else return true
  not wall.touches(@ray.from) or stance.is_shaded_by(wall, @ray.from, @ray.to.seen_from(@ray.from))
}

// The sight along a ray if the mount leans away from it. A mount along a wall only lights the side
// that it leans to, so whatever cuts the ray with either lean cuts this.
internal inline fn worst_sight(ray: Wall, mount: Mount) -> Sight {
  claim result.ray == ray
  claim every lean: Turn, wall: Wall {
    if Sight { ray, stance: Stance { mount, lean } }.is_cut_by(wall) { result.is_cut_by(wall) }
  }

  turn_to_ray = mount.ray().cross(ray.to.seen_from(ray.from))
  Sight { ray, stance: Stance { mount, lean: if turn_to_ray > 0 { -1 } else { 1 } } }
}

// A lamp's light depends only on whether any wall cuts each of its sights, and whether any branches
// off from it to each side of its mount.
internal type Question = cuts(Sight) | branches(Stance, Point)

internal spec fn Question.ray(self) -> Wall {
  match self {
    :cuts(sight) => sight.ray
    :branches(_, at) => Wall { from: at, to: at }
  }
}

internal spec fn Question.is_true_of(self, wall: Wall) -> Bool {
  claim if result { wall.stops(@ray()) }

  match self {
    :cuts(sight) => sight.is_cut_by(wall)
    :branches(stance, at) => stance.has_branch(wall, at)
  }
}

// Whether a lamp with this place and reach could need to ask it.
internal spec fn Question.is_within(self, reach: Int, at: Point) -> Bool {
  @ray().from == at and @ray().is_shorter_than(reach)
}
