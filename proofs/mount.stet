// What a mounted lamp's own walls hide from it.
part of beam

internal spec fn signs_of(way: Vector) -> Vector { Vector { x: way.x.sign(), y: way.y.sign() } }

internal proof fn arms_length_is_ignored(stance: Stance, arm: Vector) {
  require arm.x == 0 or arm.y == 0

  claim stance.leans_toward(arm) == stance.leans_toward(signs_of(arm))
  claim every offset: Vector {
    stance.is_parted(arm, offset) == stance.is_parted(signs_of(arm), offset)
  }
}

internal proof fn level_row_has_three_ways(stance: Stance, wall: Wall, at: Point, offset: Vector) {
  require offset.y == 0

  claim stance.is_shaded_by(wall, at, offset) == stance.is_shaded_by(wall, at, signs_of(offset))

  // The same goes for each arm.
  ways_length_is_ignored(stance, wall.from.seen_from(at), offset)
  ways_length_is_ignored(stance, wall.to.seen_from(at), offset)
}

proof fn ways_length_is_ignored(stance: Stance, arm: Vector, offset: Vector) {
  require offset.y == 0

  claim stance.is_parted(arm, offset) == stance.is_parted(arm, signs_of(offset))
}

// Whether a direction is strictly between two arms, turning from the first to greater angles.
internal spec fn is_between_arms(first: Vector, way: Vector, last: Vector) -> Bool {
  first.cross(way) > 0 and way.cross(last) > 0
}

spec fn Stance.can_see(self, arm: Vector, offset: Vector) -> Bool {
  not arm.is_zero() and @mount.front().has(offset) and not @is_parted(arm, offset)
}

// Its front has nothing that's straight behind it.
proof fn never_looks_back(mount: Mount, offset: Vector) {
  require mount.front().has(offset), mount.ray().cross(offset) == 0, offset.x != 0 or offset.y != 0

  claim mount.ray().dot(offset) > 0

  (front, turned) = (mount.front(), 2 * Int(mount.facing_steps) % half_turn)
  if turned > 0 {
    has_turned_just_to(offset, turned, front.start())
    has_turned_just_to(offset, turned, (front.start() + half_turn) % full_turn)
  }
}

proof fn has_turned_just_to(offset: Vector, turned: Int, angle: Angle) {
  require 0 < turned < half_turn,
    edge_ray(turned).cross(offset) == 0,
    offset.x != 0 or offset.y != 0

  claim offset.y != 0 and edge_ray(turned).dot(offset).sign() == offset.y.sign()
  claim has_turned(offset, angle)
    == (angle <= if offset.y > 0 { turned } else { turned + half_turn })

  other = if offset.y > 0 { angle } else { angle - half_turn }
  if 0 < other < half_turn {
    if other != turned { edge_xs_shrink(min(other, turned), max(other, turned)) }
    prove edge_ray(other).cross(edge_ray(turned)).sign() == (turned - other).sign()
  }
}

// Two directions that are in line are the same or opposite, as seen from any other.
internal proof fn are_same_or_opposite(a: Vector, b: Vector, other: Vector) {
  require a.cross(b) == 0, a.x != 0 or a.y != 0, b.x != 0 or b.y != 0

  claim a.dot(b) != 0
  claim other.cross(b).sign()
    == if a.dot(b) > 0 { other.cross(a).sign() } else { -other.cross(a).sign() }
}

// Any other point of a wall that a lamp is on is along one of its arms.
internal proof fn is_on_an_arm(wall: Wall, at: Point, point: Point) {
  require wall.has(at), wall.has(point), point != at

  spec (a, b, offset) = (wall.from.seen_from(at), wall.to.seen_from(at), point.seen_from(at))

  claim a.cross(offset) == 0 and b.cross(offset) == 0
  claim a.dot(offset) > 0 or b.dot(offset) > 0

  // All three are in line with the wall, so their signs say which arm it's on.
  along = wall.to.seen_from(wall.from)
  prove along.cross(a) == 0 and along.cross(b) == 0 and along.cross(offset) == 0
  are_same_or_opposite(along, offset, a)
  are_same_or_opposite(along, offset, b)
  products_have_signs(a.x, offset.x)
  products_have_signs(a.y, offset.y)
  products_have_signs(b.x, offset.x)
  products_have_signs(b.y, offset.y)
}

internal proof fn spares_its_own_side(stance: Stance, arm: Vector, along: Vector, offset: Vector) {
  require along.cross(arm) == 0, along.cross(stance.mount.ray()) != 0
  require along.cross(offset).sign() == along.cross(stance.mount.ray()).sign()

  claim not stance.is_parted(arm, offset)

  if arm.x != 0 or arm.y != 0 {
    are_same_or_opposite(along, arm, offset)
    are_same_or_opposite(along, arm, stance.mount.ray())
  }
}

internal spec fn Mount.is_along(self, arm: Vector) -> Bool {
  @ray().cross(arm) == 0 and @ray().dot(arm) > 0
}

internal proof fn lean_only_matters_along_an_arm(
  one: Stance,
  other: Stance,
  arm: Vector,
  offset: Vector,
) {
  require one.mount == other.mount

  claim one.mount.is_along(arm) or one.is_parted(arm, offset) == other.is_parted(arm, offset)

  if one.mount.ray().cross(arm) == 0 and not arm.is_zero() {
    are_same_or_opposite(one.mount.ray(), arm, offset)
  }
}

internal proof fn keeps_to_its_stance(stance: Stance, arm: Vector, offset: Vector) {
  require stance.mount.is_along(arm), stance.can_see(arm, offset)

  claim stance.leans_toward(offset)

  out = stance.mount.ray()
  if out.cross(offset) == 0 {
    never_looks_back(stance.mount, offset)
    are_same_or_opposite(arm, offset, out)
  }
}

// The arms are opposite, and a mount that's along one goes with its lean.
internal proof fn keeps_to_its_side(stance: Stance, first: Vector, last: Vector, offset: Vector) {
  require first.cross(last) == 0, first.dot(last) < 0
  require stance.can_see(first, offset), stance.can_see(last, offset)

  spec out = stance.mount.ray()

  claim first.cross(offset).sign()
    == if first.cross(out) != 0 {
      first.cross(out).sign()
    } else {
      first.dot(out).sign() * stance.lean
    }

  are_same_or_opposite(first, last, out)
  are_same_or_opposite(first, last, offset)
  if first.cross(offset) == 0 { opposites_have_both_ways(first, last, offset) }
  if first.cross(out) == 0 { are_same_or_opposite(first, out, offset) }
  if out.cross(offset) == 0 {
    never_looks_back(stance.mount, offset)
    are_same_or_opposite(out, offset, first)
  }
}

proof fn opposites_have_both_ways(first: Vector, last: Vector, offset: Vector) {
  require first.cross(last) == 0, first.dot(last) < 0, first.cross(offset) == 0
  require offset.x != 0 or offset.y != 0

  claim first.dot(offset) > 0 or last.dot(offset) > 0
}

internal proof fn spares_its_corner(stance: Stance, first: Vector, last: Vector, offset: Vector) {
  require first.cross(last) > 0, stance.turn_to(first) < 0 < stance.turn_to(last)
  require is_between_arms(first, offset, last)

  claim not stance.is_parted(first, offset) and not stance.is_parted(last, offset)
}

internal proof fn keeps_to_its_corner(stance: Stance, first: Vector, last: Vector, offset: Vector) {
  require first.cross(last) > 0, stance.can_see(first, offset), stance.can_see(last, offset)

  spec out = stance.mount.ray()

  claim is_between_arms(first, offset, last) == (stance.turn_to(first) < 0 < stance.turn_to(last))

  // This is Plücker's identity, which ties together the turns between any four directions.
  prove first.cross(offset) * out.cross(last)
    == first.cross(last) * out.cross(offset) + first.cross(out) * offset.cross(last)
  products_have_signs(first.cross(offset), out.cross(last))
  products_have_signs(first.cross(last), out.cross(offset))
  products_have_signs(first.cross(out), offset.cross(last))
  if first.cross(offset) == 0 { are_same_or_opposite(first, offset, last) }
  if last.cross(offset) == 0 { are_same_or_opposite(last, offset, first) }
  if out.cross(offset) == 0 {
    never_looks_back(stance.mount, offset)
    are_same_or_opposite(out, offset, first)
  }
}

proof fn products_have_signs(a: Int, b: Int) {
  claim (a * b > 0) == (a > 0 and b > 0 or a < 0 and b < 0) and (a * b == 0) == (a == 0 or b == 0)
}
