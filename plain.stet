// The light as the spec gives it, with no sweep, grid or buffer. Only claims use this.
import ./beam as beams { Beam, Mount, Stance, Turn }
import ./geometry { Distance, Point, Wall, fine, is_inside_square }
import ./lamp { Lamp, Radius, loss, share_of, strength }
import ./probe { Probe }
import ./sight { Sight }

internal spec fn ray_to(probe: Probe, from: Point) -> Wall { Wall { from, to: probe.center() } }

internal spec fn sight_of(probe: Probe, at: Point, stance: Stance?) -> Sight {
  Sight { ray: ray_to(probe, at), stance }
}

// Whether any wall that's on the point branches off this way from the mount's line.
internal spec fn branch_to(walls: [Wall], at: Point, mount: Mount, lean: Turn) -> Bool {
  walls.any(wall => Stance { mount, lean }.has_branch(wall, at))
}

// Which way a mount leans, and so which side it lights if it points exactly along a wall.
internal spec fn lean_among(walls: [Wall], at: Point, mount: Mount) -> Turn {
  opaque

  if branch_to(walls, at, mount, -1) and not branch_to(walls, at, mount, 1) { -1 } else { 1 }
}

internal spec fn stance_among(walls: [Wall], at: Point, mount: Mount?) -> Stance? {
  given = try mount
  Stance { mount: given, lean: lean_among(walls, at, given) }
}

internal spec fn is_in_circle(probe: Probe, at: Point, radius: Radius) -> Bool {
  opaque

  ray_to(probe, at).is_shorter_than(radius * fine)
}

// Whether it's in any beam, and in front of any mount.
internal spec fn is_faced(probe: Probe, at: Point, beam: Beam?, mount: Mount?) -> Bool {
  opaque

  claim beam is not none or mount is not none or result

  offset = probe.center().seen_from(at)
  (if beam is some(given) { given.has(offset) } else { true })
    and (if mount is some(given) { given.front().has(offset) } else { true })
}

internal spec fn is_behind(walls: [Wall], at: Point, mount: Mount?, probe: Probe) -> Bool {
  opaque

  walls.any(wall => sight_of(probe, at, stance_among(walls, at, mount)).is_cut_by(wall))
}

// What one lamp adds to a probe.
internal spec fn plain_light(lamp: Lamp, walls: [Wall], probe: Probe) -> Int {
  if not is_in_circle(probe, lamp.at, lamp.radius) { return 0 }
  if is_behind(walls, lamp.at, lamp.mount, probe) { return 0 }
  if not is_faced(probe, lamp.at, lamp.beam, lamp.mount) { return 0 }
  lamp.color.faded(probe.channel, share_of(lamp.at, lamp.radius, probe))
}

// How the code's tests of a lamp and a point relate to these.
internal proof fn circle_facts(lamp: Lamp, probe: Probe) {
  spec is_inside = is_in_circle(probe, lamp.at, lamp.radius)

  claim lamp.reaches(probe.center()) == is_inside
  claim lamp.share_at(probe.center()) == share_of(lamp.at, lamp.radius, probe)
  claim is_inside or share_of(lamp.at, lamp.radius, probe) == 0
  claim not is_inside
    or (lamp.radius > 0 and lamp.bounds().has(probe.center().fine_x, probe.center().fine_y))

  offset = probe.center().seen_from(lamp.at)
  if not is_inside { no_strength_outside(offset.x, offset.y, lamp.radius) }
}

proof fn no_strength_outside(x: Distance, y: Distance, radius: Radius) {
  require x * x + y * y >= (radius * fine) * (radius * fine)

  claim strength(loss(x, radius), loss(y, radius)) == 0
}
