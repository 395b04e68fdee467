// Laws about several calls. This file is only here for its proofs, and users can't import it.
import ./geometry { Distance, Point, Wall, crossing_stops, fine, side_of }
import ./lamp { Lamp, Radius, faded, loss, strength }
import ./light { is_shaded, shading_has_one_answer }
import ./plain { plain_light }
import ./probe { Channel, Probe }
import ./sweep { sweeps_are_right }
import ./torchlight { View, World }

// After a picture, a query anywhere in a pixel of it gives the very light that shaded that pixel.
// This holds whether or not the sweeps are right.
pub fn a_query_agrees_with_the_picture(
  take world: World,
  scene: [u32],
  view: View,
  spot: Point,
) -> Bool {
  require view.left + view.width <= world.width(), view.top + view.height <= world.height()
  require scene.size == view.width * view.height

  claim result

  (x, y) = (spot.fine_x.floor_div(fine), spot.fine_y.floor_div(fine))
  if not view.pixels().has(x, y) { return true }
  var picture = copy scene
  world.shade_view(edit picture, view)
  spec shown = world
  light = world.light_at(spot) else return false
  at = view.pixels().index_of(x, y)
  shaded = light.shade(scene[at])
  prove every channel: Channel {
    is_shaded(scene[at], picture[at], channel, light.level(channel))
  } by {
    probe = Probe { x, y, channel }
    prove view.has(probe) and probe.is_under(spot)
    prove shown.shown_light(probe) == light.level(channel)
  }

  proof shading_has_one_answer(scene[at], picture[at], shaded, light)
  picture[at] == shaded
}

// Whatever else is in the world, adding a lamp and removing it leaves each pixel's light as it was.
// Any number of pictures may come between, so the lamp may have gone into the buffer.
pub fn a_removed_lamp_leaves_no_trace(
  take world: World,
  lamp: Lamp,
  edit scene: [u32],
  pictures: Size,
  spot: Point,
) -> Bool {
  require scene.size == world.width() * world.height()

  claim if sweeps_are_right() { result }

  before = world.light_at(spot)
  spec start = world
  id = world.add_lamp(lamp)
  spec lit = world
  for _ in 0..pictures {
    invariant world.has_scene_of(lit) and world.lamp(id) == lamp

    world.shade(edit scene)
  }

  spec shown = world
  _ = world.remove_lamp(id)
  spec removed = world
  after = world.light_at(spot)
  prove every channel: Channel {
    if sweeps_are_right() and before is some(was) and after is some(now) {
      now.level(channel) == was.level(channel)
    }
  } by {
    probe = Probe { x: spot.fine_x / fine, y: spot.fine_y / fine, channel }
    prove probe.is_under(spot)
    prove shown.exact_light(probe)
      == start.exact_light(probe) + plain_light(lamp, start.all_walls(), probe)
    prove removed.exact_light(probe) == start.exact_light(probe)
  }

  prove if sweeps_are_right() and before is some(was) and after is some(now) {
    now.level(0) == was.level(0) and now.level(1) == was.level(1) and now.level(2) == was.level(2)
  }

  after == before
}

// Two walls share a corner, and a ray passes between their far ends, from in front of both to
// behind both. It meets one of them, however close to the corner it goes.
pub proof fn no_ray_slips_through_a_corner(first: Point, corner: Point, last: Point, ray: Wall) {
  require side_of(ray.from, ray.to, first) <= 0 <= side_of(ray.from, ray.to, last)
  require side_of(first, corner, ray.to) <= 0 < side_of(first, corner, ray.from)
  require side_of(corner, last, ray.to) <= 0 < side_of(corner, last, ray.from)

  claim Wall { from: first, to: corner }.meets(ray) or Wall { from: corner, to: last }.meets(ray)

  crossing_stops(Wall { from: first, to: corner }, ray)
  crossing_stops(Wall { from: corner, to: last }, ray)
}

// What a lamp adds to one channel of a pixel that it can see, x and y fine units away.
fn level(channel: u8, x: Distance, y: Distance, radius: Radius) -> u16 {
  faded(channel, strength(loss(x, radius), loss(y, radius)))
}

pub proof fn has_its_color_at_its_center(channel: u8, radius: Radius) {
  require radius > 0

  claim level(channel, 0, 0, radius) == channel
}

pub proof fn is_dark_from_its_radius_on(channel: u8, x: Distance, y: Distance, radius: Radius) {
  require x * x + y * y >= (radius * fine) * (radius * fine)

  claim level(channel, x, y, radius) == 0
}

pub proof fn never_brightens_further_out(
  channel: u8,
  x: Distance,
  y: Distance,
  far_x: Distance,
  far_y: Distance,
  radius: Radius,
) {
  require x.abs() <= far_x.abs(), y.abs() <= far_y.abs()

  claim level(channel, far_x, far_y, radius) <= level(channel, x, y, radius)

  // Neither loss gets smaller, so the strength gets no larger.
  loss_grows(x, far_x, radius)
  loss_grows(y, far_y, radius)
  strength_shrinks(loss(x, radius), loss(y, radius), loss(far_x, radius), loss(far_y, radius))
}

proof fn loss_grows(near: Distance, far: Distance, radius: Radius) {
  require near.abs() <= far.abs()

  claim loss(near, radius) <= loss(far, radius)
}

proof fn strength_shrinks(column: u16, row: u16, far_column: u16, far_row: u16) {
  require column <= far_column, row <= far_row

  claim strength(far_column, far_row) <= strength(column, row)
}
