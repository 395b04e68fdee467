// The lemmas that the laws in proved.stet use.
part of proved

proof fn same_light_at(spot: Point, one: Light?, other: Light?) {
  spec is_inside = 0 <= spot.fine_x < max_pixels * fine and 0 <= spot.fine_y < max_pixels * fine

  require (one is none) == (other is none), one is none or is_inside
  require every probe: Probe {
    if probe.is_under(spot) and one is some(a) and other is some(b) {
      a.level(probe.channel) == b.level(probe.channel)
    }
  }

  claim one == other

  if is_inside {
    red = Probe { x: spot.fine_x / fine, y: spot.fine_y / fine, channel: 0 }
    prove red.is_under(spot)
      and Probe { ..red, channel: 1 }.is_under(spot)
      and Probe { ..red, channel: 2 }.is_under(spot)
  }
}

proof fn loss_grows(near: Distance, far: Distance, radius: Radius) {
  require near.abs() <= far.abs()

  claim loss(near, radius) <= loss(far, radius)
}

proof fn strength_shrinks(column: u16, row: u16, far_column: u16, far_row: u16) {
  require column <= far_column, row <= far_row

  claim strength(far_column, far_row) <= strength(column, row)
}

proof fn runs_toward(ray: Wall, point: Point) {
  require ray.has(point), point != ray.from

  spec (far, near) = (ray.to.seen_from(ray.from), point.seen_from(ray.from))

  claim near.cross(far) == 0 and near.dot(far) > 0
}

proof fn beams_add_up(lamp: Lamp, parts: [Beam], walls: [Wall], probe: Probe) {
  decreases parts.size

  spec offset = probe.center().seen_from(lamp.at)

  claim parts.sum(beam => plain_light(Lamp { ..lamp, beam }, walls, probe))
    == parts.count(beam => beam.has(offset))
      * plain_light(Lamp { ..lamp, beam: none }, walls, probe)

  if parts.last() is some(last) {
    beams_add_up(lamp, parts[..parts.size - 1], walls, probe)
    a_beam_only_takes_light_away(lamp, last, walls, probe)
  }
}

spec fn sight_among(walls: [Wall], lamp: Lamp, probe: Probe) -> Sight {
  sight_of(probe, lamp.at, stance_among(walls, lamp.at, lamp.mount))
}

spec fn stance_of(walls: [Wall], at: Point, mount: Mount) -> Stance {
  Stance { mount, lean: lean_among(walls, at, mount) }
}

proof fn own_wall_spares_the_mounts_side(stance: Stance, wall: Wall, at: Point, probe: Probe) {
  spec (along, offset) = (wall.to.seen_from(wall.from), probe.center().seen_from(at))

  require wall.has(at), along.cross(stance.mount.ray()) != 0
  require along.cross(offset).sign() == along.cross(stance.mount.ray()).sign()

  claim not sight_of(probe, at, stance).is_cut_by(wall)

  spares_its_own_side(stance, wall.from.seen_from(at), along, offset)
  spares_its_own_side(stance, wall.to.seen_from(at), along, offset)
}

proof fn lean_only_matters_along_a_wall(
  walls: [Wall],
  others: [Wall],
  at: Point,
  mount: Mount,
  probe: Probe,
) {
  spec (one, other) = (stance_of(walls, at, mount), stance_of(others, at, mount))

  claim every wall in walls {
    points_along(mount, wall, at)
      or sight_of(probe, at, one).is_cut_by(wall) == sight_of(probe, at, other).is_cut_by(wall)
  } by {
    lean_only_matters_along_an_arm(
      one,
      other,
      wall.from.seen_from(at),
      probe.center().seen_from(at),
    )
    lean_only_matters_along_an_arm(one, other, wall.to.seen_from(at), probe.center().seen_from(at))
  }
}

// On a corner of just two walls, a mount that's along either counts as between them.
proof fn leans_into_its_corner(first: Point, last: Point, at: Point, mount: Mount, walls: [Wall]) {
  spec (a, b, stance) = (first.seen_from(at), last.seen_from(at), stance_of(walls, at, mount))

  require are_joined(walls, first, at), are_joined(walls, at, last), a.cross(b) > 0
  require every wall in walls {
    not wall.has(at) or are_joined([wall], first, at) or are_joined([wall], at, last)
  }

  require a.cross(mount.ray()) >= 0, mount.ray().cross(b) >= 0

  claim stance.turn_to(a) < 0 < stance.turn_to(b)

  // If the mount is along one arm, the other is the only branch, so it leans that way.
  its_arm_branches(first, at, mount, walls)
  its_arm_branches(last, at, mount, walls)
  if mount.ray().cross(b) == 0 {
    are_same_or_opposite(mount.ray(), b, a)
    prove not branch_to(walls, at, mount, 1)
  }

  if mount.ray().cross(a) == 0 { are_same_or_opposite(mount.ray(), a, b) }
}

proof fn own_walls_can_be_left_out(lamp: Lamp, walls: [Wall], probe: Probe) {
  require every wall in walls {
    not wall.has(lamp.at) or not sight_among(walls, lamp, probe).is_cut_by(wall)
  }

  spec others = walls.filter(wall => not wall.has(lamp.at))

  claim is_behind(walls, lamp.at, lamp.mount, probe)
    == is_behind(others, lamp.at, lamp.mount, probe)

  prove every wall in others {
    sight_among(walls, lamp, probe).is_cut_by(wall)
      == sight_among(others, lamp, probe).is_cut_by(wall)
  }
}

proof fn its_arm_branches(end: Point, at: Point, mount: Mount, walls: [Wall]) {
  require are_joined(walls, end, at)

  spec turn = mount.ray().cross(end.seen_from(at))

  claim turn >= 0 or branch_to(walls, at, mount, -1)
  claim turn <= 0 or branch_to(walls, at, mount, 1)
}

proof fn sees_past_its_arm(end: Point, lamp: Lamp, mount: Mount, walls: [Wall], probe: Probe) {
  require are_joined(walls, end, lamp.at), lamp.mount == mount
  require not is_behind(walls, lamp.at, lamp.mount, probe)

  claim not stance_of(walls, lamp.at, mount)
    .is_parted(end.seen_from(lamp.at), probe.center().seen_from(lamp.at))

  sight = sight_among(walls, lamp, probe)
  prove not sight.is_cut_by(Wall { from: end, to: lamp.at })
    or not sight.is_cut_by(Wall { from: lamp.at, to: end })
}

proof fn has_opposite_arms(wall: Wall, at: Point) {
  require wall.has(at), at != wall.from, at != wall.to

  spec (a, b) = (wall.from.seen_from(at), wall.to.seen_from(at))

  claim a.cross(b) == 0 and a.dot(b) < 0
}
