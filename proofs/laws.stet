// The lemmas that the laws in proved.stet use.
part of proved

proof fn same_light_at(spot: Point, one: Light?, other: Light?) {
  spec is_inside = 0 <= spot.fine_x < max_pixels * fine and 0 <= spot.fine_y < max_pixels * fine

  require (one is none) == (other is none), one is none or is_inside
  require every probe: Probe {
    if probe.is_under(spot) and one is some(a) and other is some(b) {
      a.level(probe.channel) == b.level(probe.channel)
    }
  }

  claim one == other

  if is_inside {
    red = Probe { x: spot.fine_x / fine, y: spot.fine_y / fine, channel: 0 }
    prove red.is_under(spot)
      and Probe { ..red, channel: 1 }.is_under(spot)
      and Probe { ..red, channel: 2 }.is_under(spot)
  }
}

proof fn loss_grows(near: Distance, far: Distance, radius: Radius) {
  require near.abs() <= far.abs()

  claim loss(near, radius) <= loss(far, radius)
}

proof fn strength_shrinks(column: u16, row: u16, far_column: u16, far_row: u16) {
  require column <= far_column, row <= far_row

  claim strength(far_column, far_row) <= strength(column, row)
}

proof fn runs_toward(ray: Wall, point: Point) {
  require ray.has(point), point != ray.from

  spec (far, near) = (ray.to.seen_from(ray.from), point.seen_from(ray.from))

  claim near.cross(far) == 0 and near.dot(far) > 0
}

proof fn beams_add_up(lamp: Lamp, parts: [Beam], walls: [Wall], probe: Probe) {
  decreases parts.size

  spec offset = probe.center().seen_from(lamp.at)

  claim parts.sum(beam => plain_light(Lamp { ..lamp, beam }, walls, probe))
    == parts.count(beam => beam.has(offset))
      * plain_light(Lamp { ..lamp, beam: none }, walls, probe)

  if parts.last() is some(last) {
    beams_add_up(lamp, parts[..parts.size - 1], walls, probe)
    a_beam_only_takes_light_away(lamp, last, walls, probe)
  }
}

spec fn sight_among(walls: [Wall], lamp: Lamp, probe: Probe) -> Sight {
  sight_of(probe, lamp.at, stance_among(walls, lamp.at, lamp.mount))
}

spec fn stance_of(walls: [Wall], at: Point, mount: Mount) -> Stance {
  Stance { mount, lean: lean_among(walls, at, mount) }
}

proof fn own_walls_can_be_left_out(lamp: Lamp, walls: [Wall], probe: Probe) {
  require every wall in walls {
    not wall.has(lamp.at) or not sight_among(walls, lamp, probe).is_cut_by(wall)
  }

  spec others = walls.filter(wall => not wall.has(lamp.at))

  claim is_behind(walls, lamp.at, lamp.mount, probe)
    == is_behind(others, lamp.at, lamp.mount, probe)

  prove every wall in others {
    sight_among(walls, lamp, probe).is_cut_by(wall)
      == sight_among(others, lamp, probe).is_cut_by(wall)
  }
}

proof fn its_arm_branches(end: Point, at: Point, mount: Mount, walls: [Wall]) {
  require are_joined(walls, end, at)

  spec turn = mount.ray().cross(end.seen_from(at))

  claim turn >= 0 or branch_to(walls, at, mount, -1)
  claim turn <= 0 or branch_to(walls, at, mount, 1)
}

proof fn sees_past_its_arm(end: Point, lamp: Lamp, mount: Mount, walls: [Wall], probe: Probe) {
  require are_joined(walls, end, lamp.at), lamp.mount == mount
  require not is_behind(walls, lamp.at, lamp.mount, probe)

  claim not stance_of(walls, lamp.at, mount)
    .is_parted(end.seen_from(lamp.at), probe.center().seen_from(lamp.at))

  sight = sight_among(walls, lamp, probe)
  prove not sight.is_cut_by(Wall { from: end, to: lamp.at })
    or not sight.is_cut_by(Wall { from: lamp.at, to: end })
}

proof fn has_opposite_arms(wall: Wall, at: Point) {
  require wall.has(at), at != wall.from, at != wall.to

  spec (a, b) = (wall.from.seen_from(at), wall.to.seen_from(at))

  claim a.cross(b) == 0 and a.dot(b) < 0
}
