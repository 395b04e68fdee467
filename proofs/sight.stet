// Why joining walls makes no difference to a lamp that's mounted on one of them.
part of sight

internal proof fn cuts_either_way(wall: Wall, sight: Sight) {
  claim sight.is_cut_by(wall) == sight.is_cut_by(Wall { from: wall.to, to: wall.from })

  // A mount looks at both arms alike, so this leaves only the walls that the lamp isn't on.
  stops_either_way(wall, sight.ray)
}

// A wall along a row or a column cuts just what its two parts do.
internal proof fn parts_cut_the_same(a: Point, middle: Point, b: Point, sight: Sight) {
  require a.fine_y == middle.fine_y == b.fine_y and a.fine_x < middle.fine_x < b.fine_x
    or a.fine_x == middle.fine_x == b.fine_x and a.fine_y < middle.fine_y < b.fine_y

  spec (first, last) = (Wall { from: a, to: middle }, Wall { from: middle, to: b })

  claim sight.is_cut_by(Wall { from: a, to: b })
    == (sight.is_cut_by(first) or sight.is_cut_by(last))

  parts_stop_the_same(a, middle, b, sight.ray)
  at = sight.ray.from
  if sight.mount is some(mount) and Wall { from: a, to: b }.has(at) {
    arms_length_is_ignored(mount, a.seen_from(at))
    arms_length_is_ignored(mount, middle.seen_from(at))
    arms_length_is_ignored(mount, b.seen_from(at))
    if not first.has(at) { is_met_end_on(mount, first, sight.ray) }
    if not last.has(at) { is_met_end_on(mount, last, sight.ray) }
  }
}

// A ray only meets a wall that's in line with its lamp by running along the arm toward it.
proof fn is_met_end_on(mount: Mount, wall: Wall, ray: Wall) {
  require wall.from.fine_x == wall.to.fine_x == ray.from.fine_x
    or wall.from.fine_y == wall.to.fine_y == ray.from.fine_y
  require not wall.has(ray.from)

  spec (offset, arm) = (ray.to.seen_from(ray.from), wall.from.seen_from(ray.from))

  claim if wall.stops(ray) {
    ray.to != ray.from
      and mount.is_parted(arm, offset)
      and mount.is_parted(wall.to.seen_from(ray.from), offset)
  }

  if wall.stops(ray) {
    prove side_of(wall.from, wall.to, ray.from) == 0
    prove wall.has(ray.to) or ray.has(wall.from) or ray.has(wall.to)
    if ray.has(wall.from) { keeps_to_its_axis(ray, wall.from) }
    if ray.has(wall.to) { keeps_to_its_axis(ray, wall.to) }
    prove offset.x.sign() == arm.x.sign() and offset.y.sign() == arm.y.sign()
    prove signs_of(wall.to.seen_from(ray.from)) == signs_of(arm)
  }
}

proof fn keeps_to_its_axis(ray: Wall, point: Point) {
  require ray.has(point), (point.fine_x == ray.from.fine_x) != (point.fine_y == ray.from.fine_y)

  spec (far, near) = (ray.to.seen_from(ray.from), point.seen_from(ray.from))

  claim far.x.sign() == near.x.sign() and far.y.sign() == near.y.sign()
}
