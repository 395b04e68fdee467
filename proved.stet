// The package's laws, by subject. Users can't import this file, which is only here to be proved.
//
// A law that takes a World makes real calls on it. Most of the others are about one lamp's light,
// as `plain_light` in plain.stet gives it, and a World's claims say that each pixel has the sum of
// those. A law promises its `claim` lines, given its `require` lines. Its proof uses the lemmas in
// proofs/laws.stet, and a reviewer needn't read it.
import ./beam as beams {
  Beam, Mount, Stance, are_same_or_opposite, spares_its_corner, a_full_turn_has_each_direction_once,
  full_turn, is_between_arms, is_on_an_arm, keeps_to_its_corner, keeps_to_its_side,
  keeps_to_its_stance, lean_only_matters_along_an_arm, meet_edge_to_edge, spares_its_own_side,
}
import ./geometry {
  Distance, Point, Position, Vector, Wall, center_of, crossing_stops, fine, max_pixels, side_of,
}
import ./lamp { Lamp, Radius, faded, loss, share_of, strength }
import ./light { Light, is_shaded, shading_has_one_answer }
import ./plain {
  branch_to, is_behind, is_in_circle, lean_among, plain_light, ray_to, sight_of, stance_among,
}
import ./probe { Channel, Probe }
import ./shading { is_shaded_at }
import ./sight as sights { Sight }
import ./torchlight { LampLight, View, World }

part proofs/laws

// ---- Queries agree with the picture ----

// A query anywhere in a pixel gives the very light that shades it, before the picture or after.
pub fn a_query_agrees_with_the_picture(
  take world: World,
  scene: [u32],
  view: View,
  spot: Point,
  asks_first: Bool,
) -> Bool {
  require view.left + view.width <= world.width(), view.top + view.height <= world.height()
  require scene.size == view.width * view.height

  claim result

  (x, y) = (spot.fine_x.floor_div(fine), spot.fine_y.floor_div(fine))
  if not view.pixels().has(x, y) { return true }
  var picture = copy scene
  early = if asks_first { world.light_at(spot) } else { none }
  world.shade_view(edit picture, view)
  light = (if asks_first { early } else { world.light_at(spot) }) else return false
  at = view.pixels().index_of(x, y)
  shaded = light.shade(scene[at])
  prove every channel: Channel {
    is_shaded(scene[at], picture[at], channel, light.level(channel))
  } by {
    probe = Probe { x, y, channel }
    prove view.has(probe) and probe.is_under(spot)
  }

  proof shading_has_one_answer(scene[at], picture[at], shaded, light)
  picture[at] == shaded
}

// So does a query by the game's own x and y, however close they are to the pixel's edge.
pub fn a_query_by_xy_agrees_with_the_picture(
  take world: World,
  scene: [u32],
  view: View,
  x: F64,
  y: F64,
  asks_first: Bool,
) -> (Light?, List<u32>) {
  require view.left + view.width <= world.width(), view.top + view.height <= world.height()
  require scene.size == view.width * view.height

  claim every probe: Probe {
    if view.has(probe) and probe.holds(x, y) {
      result.0 is some(light)
        and is_shaded_at(scene, result.1, view.pixels(), probe, light.level(probe.channel))
    }
  }

  var picture = copy scene
  early = if asks_first { world.light_at_xy(x, y) } else { none }
  world.shade_view(edit picture, view)
  (if asks_first { early } else { world.light_at_xy(x, y) }, picture)
}

// And so do the lights that are listed for a spot, with the ambient light.
pub fn a_list_adds_up_to_the_picture(
  edit world: World,
  scene: [u32],
  view: View,
  x: F64,
  y: F64,
  asks_first: Bool,
) -> (List<LampLight>?, List<u32>) {
  require view.left + view.width <= world.width(), view.top + view.height <= world.height()
  require scene.size == view.width * view.height

  claim every probe: Probe {
    if view.has(probe) and probe.holds(x, y) {
      result.0 is some(found)
        and is_shaded_at(scene, result.1, view.pixels(), probe, world.listed_light(found, probe))
    }
  }

  var picture = copy scene
  early = if asks_first { world.lamps_at_xy(x, y) } else { none }
  world.shade_view(edit picture, view)
  (if asks_first { early } else { world.lamps_at_xy(x, y) }, picture)
}

// ---- Removing a lamp ----

// Whatever else is in the world, adding a lamp and removing it leaves each pixel's light as it was.
// Any number of pictures may come between, so the lamp may have gone into the buffer.
pub fn a_removed_lamp_leaves_no_trace(
  take world: World,
  lamp: Lamp,
  edit scene: [u32],
  pictures: Size,
  spot: Point,
) -> Bool {
  require scene.size == world.width() * world.height()

  claim result

  before = world.light_at(spot)
  id = world.add_lamp(lamp)
  spec lit = world
  for _ in 0..pictures {
    invariant world.has_scene_of(lit) and world.lamp(id) == lamp

    world.shade(edit scene)
  }

  _ = world.remove_lamp(id)
  after = world.light_at(spot)
  proof same_light_at(spot, before, after)
  after == before
}

// ---- Fading ----

pub proof fn has_its_color_at_its_center(channel: u8, radius: Radius) {
  require radius > 0

  claim level(channel, 0, 0, radius) == channel
}

pub proof fn is_dark_from_its_radius_on(channel: u8, x: Distance, y: Distance, radius: Radius) {
  require x * x + y * y >= (radius * fine) * (radius * fine)

  claim level(channel, x, y, radius) == 0
}

pub proof fn never_brightens_further_out(
  channel: u8,
  x: Distance,
  y: Distance,
  far_x: Distance,
  far_y: Distance,
  radius: Radius,
) {
  require x.abs() <= far_x.abs(), y.abs() <= far_y.abs()

  claim level(channel, far_x, far_y, radius) <= level(channel, x, y, radius)

  // Neither loss gets smaller, so the strength gets no larger.
  loss_grows(x, far_x, radius)
  strength_shrinks(loss(x, radius), loss(y, radius), loss(far_x, radius), loss(far_y, radius))
}

// ---- Walls and corners stop the light ----

// A new lamp makes no difference to a pixel if a wall is in the way, and it isn't mounted on that.
pub fn a_lamp_adds_nothing_behind_a_wall(
  take world: World,
  lamp: Lamp,
  wall: Wall,
  spot: Point,
) -> Bool {
  claim result

  center = center_near(spot) else return true
  if not wall.meets(Wall { from: lamp.at, to: center }) { return true }
  if lamp.mount is not none and wall.touches(lamp.at) { return true }
  _ = world.add_wall(wall)
  spec start = world
  before = world.light_at(spot)
  _ = world.add_lamp(lamp)
  after = world.light_at(spot)
  prove every probe: Probe {
    if probe.is_under(spot) { world.exact_light(probe) == start.exact_light(probe) }
  } by {
    prove is_behind(start.all_walls(), lamp.at, lamp.mount, probe)
  }

  proof same_light_at(spot, before, after)
  after == before
}

// With no mount, any wall that touches the line to a pixel hides it, even at the lamp itself.
pub proof fn a_lamp_with_no_mount_is_stopped_by_every_wall(
  lamp: Lamp,
  walls: [Wall],
  probe: Probe,
) {
  require lamp.mount is none

  spec is_lit = is_in_circle(probe, lamp.at, lamp.radius)
    and (if lamp.beam is some(beam) { beam.has(probe.center().seen_from(lamp.at)) } else { true })
    and not walls.any(wall => wall.stops(ray_to(probe, lamp.at)))

  claim plain_light(lamp, walls, probe)
    == if is_lit {
      lamp.color.faded(probe.channel, share_of(lamp.at, lamp.radius, probe))
    } else {
      0
    }
}

// A center that's on a wall is dark, wherever the lamp is. Only a lamp that's mounted on a wall of
// no length can light one.
pub proof fn a_center_on_a_wall_is_dark(wall: Wall, walls: [Wall], lamp: Lamp, probe: Probe) {
  require walls.has(wall), wall.has(probe.center())
  require wall.from != wall.to or lamp.mount is none or lamp.at != wall.from

  claim plain_light(lamp, walls, probe) == 0

  if wall.has(lamp.at) and probe.center() != lamp.at { is_on_an_arm(wall, lamp.at, probe.center()) }
}

// A pixel whose ray goes exactly through an end of a wall is dark, whichever way that wall points,
// unless the lamp is mounted on that very end.
pub proof fn no_light_passes_a_walls_end(wall: Wall, walls: [Wall], lamp: Lamp, probe: Probe) {
  require walls.has(wall)
  require any end in [wall.from, wall.to] {
    ray_to(probe, lamp.at).has(end) and (lamp.mount is none or end != lamp.at)
  }

  claim plain_light(lamp, walls, probe) == 0

  ray = ray_to(probe, lamp.at)
  if ray.has(wall.from) and wall.from != lamp.at { runs_toward(ray, wall.from) }
  if ray.has(wall.to) and wall.to != lamp.at { runs_toward(ray, wall.to) }
  prove sight_among(walls, lamp, probe).is_cut_by(wall)
}

// Two walls share a corner, and a ray passes between their far ends, from in front of both to
// behind both. It meets one of them, however close to the corner it goes.
pub proof fn no_ray_slips_through_a_corner(first: Point, corner: Point, last: Point, ray: Wall) {
  require side_of(ray.from, ray.to, first) <= 0 <= side_of(ray.from, ray.to, last)
  require side_of(first, corner, ray.to) <= 0 < side_of(first, corner, ray.from)
  require side_of(corner, last, ray.to) <= 0 < side_of(corner, last, ray.from)

  claim Wall { from: first, to: corner }.meets(ray) or Wall { from: corner, to: last }.meets(ray)

  crossing_stops(Wall { from: first, to: corner }, ray)
  crossing_stops(Wall { from: corner, to: last }, ray)
}

// So wherever those two walls are among others, drawn either way, no light gets past their corner.
pub proof fn no_light_slips_through_a_corner(
  first: Point,
  corner: Point,
  last: Point,
  walls: [Wall],
  lamp: Lamp,
  probe: Probe,
) {
  spec pixel = probe.center()

  require are_joined(walls, first, corner), are_joined(walls, corner, last)
  require side_of(lamp.at, pixel, first) <= 0 <= side_of(lamp.at, pixel, last)
  require side_of(first, corner, pixel) <= 0 < side_of(first, corner, lamp.at)
  require side_of(corner, last, pixel) <= 0 < side_of(corner, last, lamp.at)

  claim plain_light(lamp, walls, probe) == 0

  crossing_stops(Wall { from: first, to: corner }, ray_to(probe, lamp.at))
  crossing_stops(Wall { from: corner, to: last }, ray_to(probe, lamp.at))
}

// ---- Beams ----

// In its beam a lamp gives what it would with no beam, and elsewhere it gives nothing.
pub proof fn a_beam_only_takes_light_away(lamp: Lamp, beam: Beam, walls: [Wall], probe: Probe) {
  claim plain_light(Lamp { ..lamp, beam }, walls, probe)
    == if beam.has(probe.center().seen_from(lamp.at)) {
      plain_light(Lamp { ..lamp, beam: none }, walls, probe)
    } else {
      0
    }
}

// However many beams make up a full turn, no pixel is missed or lit twice.
pub proof fn a_full_turn_of_beams_is_like_none(
  lamp: Lamp,
  parts: [Beam],
  walls: [Wall],
  probe: Probe,
) {
  require meet_edge_to_edge(parts), parts.sum(beam => beam.spread()) == full_turn

  claim parts.sum(beam => plain_light(Lamp { ..lamp, beam }, walls, probe))
    == plain_light(Lamp { ..lamp, beam: none }, walls, probe)

  a_full_turn_has_each_direction_once(parts, probe.center().seen_from(lamp.at))
  beams_add_up(lamp, parts, walls, probe)
}

// ---- What a mounted lamp lights ----

// On no wall, a mount takes away just what's outside its half turn, whatever beam the lamp has.
pub proof fn a_mount_is_like_a_second_beam(lamp: Lamp, mount: Mount, walls: [Wall], probe: Probe) {
  require every wall in walls { not wall.has(lamp.at) }

  claim mount.front().spread() == full_turn / 2
  claim plain_light(Lamp { ..lamp, mount }, walls, probe)
    == if mount.front().has(probe.center().seen_from(lamp.at)) {
      plain_light(Lamp { ..lamp, mount: none }, walls, probe)
    } else {
      0
    }
}

// A wall that a lamp is mounted on takes nothing from the side that the mount points into, unless
// the mount points along another, and this one changes which side of that is lit.
pub proof fn its_own_wall_doesnt_put_a_mounted_lamp_out(
  lamp: Lamp,
  mount: Mount,
  wall: Wall,
  walls: [Wall],
  probe: Probe,
) {
  spec (along, offset) = (wall.to.seen_from(wall.from), probe.center().seen_from(lamp.at))

  require lamp.mount == mount, wall.has(lamp.at)
  require along.cross(mount.ray()) != 0,
    along.cross(offset).sign() == along.cross(mount.ray()).sign()
  require lean_among(walls, lamp.at, mount) == lean_among(walls + [wall], lamp.at, mount)
    or not walls.any(other => points_along(mount, other, lamp.at))

  claim plain_light(lamp, walls + [wall], probe) == plain_light(lamp, walls, probe)

  own_wall_spares_the_mounts_side(stance_of(walls + [wall], lamp.at, mount), wall, lamp.at, probe)
  lean_only_matters_along_a_wall(walls, walls + [wall], lamp.at, mount, probe)
}

// A lamp on a corner of just two walls is mounted into it, or along either of them. Those walls
// take none of its light from the inside, and leave it none anywhere else.
pub proof fn a_lamp_in_a_corner_lights_just_the_room(
  first: Point,
  last: Point,
  lamp: Lamp,
  mount: Mount,
  walls: [Wall],
  probe: Probe,
) {
  spec (a, b) = (first.seen_from(lamp.at), last.seen_from(lamp.at))
  spec offset = probe.center().seen_from(lamp.at)

  require are_joined(walls, first, lamp.at), are_joined(walls, lamp.at, last), a.cross(b) > 0
  require every wall in walls {
    not wall.has(lamp.at) or are_joined([wall], first, lamp.at) or are_joined([wall], lamp.at, last)
  }

  require lamp.mount == mount, a.cross(mount.ray()) >= 0, mount.ray().cross(b) >= 0

  claim plain_light(lamp, walls, probe)
    == if is_between_arms(a, offset, b) {
      plain_light(lamp, walls.filter(wall => not wall.has(lamp.at)), probe)
    } else {
      0
    }

  leans_into_its_corner(first, last, lamp.at, mount, walls)
  if is_between_arms(a, offset, b) {
    spares_its_corner(stance_of(walls, lamp.at, mount), a, b, offset)
    own_walls_can_be_left_out(lamp, walls, probe)
  } else if plain_light(lamp, walls, probe) > 0 {
    a_mounted_lamp_never_shines_through_its_corner(first, last, lamp, mount, walls, probe)
  }
}

// ---- A mounted lamp keeps to one side of its walls ----

// A lamp that's mounted exactly along a wall lights one side of that line. It's the side of the
// greater angles, unless its walls branch off to just the other.
pub proof fn a_mount_along_a_wall_lights_one_side(
  lamp: Lamp,
  mount: Mount,
  wall: Wall,
  walls: [Wall],
  probe: Probe,
) {
  require lamp.mount == mount, walls.has(wall), points_along(mount, wall, lamp.at)
  require plain_light(lamp, walls, probe) > 0

  spec offset = probe.center().seen_from(lamp.at)

  claim mount.ray().cross(offset).sign() == lean_among(walls, lamp.at, mount)

  prove not sight_among(walls, lamp, probe).is_cut_by(wall)
  end = if mount.is_along(wall.from.seen_from(lamp.at)) { wall.from } else { wall.to }
  keeps_to_its_stance(stance_of(walls, lamp.at, mount), end.seen_from(lamp.at), offset)
}

// Whichever way a lamp part way along a wall is mounted, all that it lights is on one side. That's
// the side that the mount points into, if it isn't along the wall.
pub proof fn a_mounted_lamp_never_shines_through_its_wall(
  lamp: Lamp,
  mount: Mount,
  wall: Wall,
  walls: [Wall],
  probe: Probe,
) {
  spec (arm, offset) = (wall.from.seen_from(lamp.at), probe.center().seen_from(lamp.at))

  require lamp.mount == mount,
    walls.has(wall),
    wall.has(lamp.at),
    lamp.at != wall.from,
    lamp.at != wall.to
  require plain_light(lamp, walls, probe) > 0

  claim arm.cross(offset).sign() == turn_to_light(arm, walls, lamp.at, mount)

  prove not sight_among(walls, lamp, probe).is_cut_by(wall)
  has_opposite_arms(wall, lamp.at)
  keeps_to_its_side(stance_of(walls, lamp.at, mount), arm, wall.to.seen_from(lamp.at), offset)
}

// The same goes for a lamp on a joint where two walls meet in a straight line.
pub proof fn a_mounted_lamp_never_shines_through_its_joint(
  first: Point,
  last: Point,
  lamp: Lamp,
  mount: Mount,
  walls: [Wall],
  probe: Probe,
) {
  spec (a, b) = (first.seen_from(lamp.at), last.seen_from(lamp.at))
  spec offset = probe.center().seen_from(lamp.at)

  require are_joined(walls, first, lamp.at), are_joined(walls, lamp.at, last)
  require a.cross(b) == 0, a.dot(b) < 0
  require lamp.mount == mount, plain_light(lamp, walls, probe) > 0

  claim a.cross(offset).sign() == turn_to_light(a, walls, lamp.at, mount)

  sees_past_its_arm(first, lamp, mount, walls, probe)
  sees_past_its_arm(last, lamp, mount, walls, probe)
  keeps_to_its_side(stance_of(walls, lamp.at, mount), a, b, offset)
}

// A lamp on a corner that two walls share lights only its inside if it's mounted into that, and
// otherwise only its outside.
pub proof fn a_mounted_lamp_never_shines_through_its_corner(
  first: Point,
  last: Point,
  lamp: Lamp,
  mount: Mount,
  walls: [Wall],
  probe: Probe,
) {
  spec (a, b) = (first.seen_from(lamp.at), last.seen_from(lamp.at))
  spec offset = probe.center().seen_from(lamp.at)

  require are_joined(walls, first, lamp.at), are_joined(walls, lamp.at, last), a.cross(b) > 0
  require lamp.mount == mount, plain_light(lamp, walls, probe) > 0

  spec out = mount.ray()

  claim is_between_arms(a, offset, b)
    == (a.cross(out) >= 0
      and (out.cross(b) > 0 or (out.cross(b) == 0 and lean_among(walls, lamp.at, mount) < 0)))

  sees_past_its_arm(first, lamp, mount, walls, probe)
  sees_past_its_arm(last, lamp, mount, walls, probe)
  its_arm_branches(last, lamp.at, mount, walls)
  keeps_to_its_corner(stance_of(walls, lamp.at, mount), a, b, offset)
}

// ---- The terms that the laws use ----

// The center of the pixel that a spot is in.
fn center_near(spot: Point) -> Point? {
  Point {
    fine_x: try Position.of(center_of(spot.fine_x.floor_div(fine))),
    fine_y: try Position.of(center_of(spot.fine_y.floor_div(fine))),
  }
}

// What a lamp adds to one channel of a pixel that it can see, x and y fine units away.
fn level(channel: u8, x: Distance, y: Distance, radius: Radius) -> u16 {
  faded(channel, strength(loss(x, radius), loss(y, radius)))
}

// Whether a wall runs between two points, drawn either way.
spec fn are_joined(walls: [Wall], a: Point, b: Point) -> Bool {
  walls.has(Wall { from: a, to: b }) or walls.has(Wall { from: b, to: a })
}

// Whether the lamp is on the wall, and its mount points exactly at one of the ends.
spec fn points_along(mount: Mount, wall: Wall, at: Point) -> Bool {
  wall.has(at)
    and (mount.is_along(wall.from.seen_from(at)) or mount.is_along(wall.to.seen_from(at)))
}

// Which way to turn from an arm of a straight wall to the side that a lamp on it may light. That's
// the side that the mount points into, or if it's in line with the wall, the side that it leans to.
spec fn turn_to_light(arm: Vector, walls: [Wall], at: Point, mount: Mount) -> Int {
  out = mount.ray()
  if arm.cross(out) != 0 {
    arm.cross(out).sign()
  } else {
    arm.dot(out).sign() * lean_among(walls, at, mount)
  }
}
