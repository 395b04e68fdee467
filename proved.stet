// Laws about several calls. This file is only here for its proofs, and users can't import it.
import ./geometry { Distance, Point, Wall, crossing_stops, fine, side_of }
import ./lamp { Radius, faded, loss, strength }

// Two walls share a corner, and a ray passes between their far ends, from in front of both to
// behind both. It meets one of them, however close to the corner it goes.
pub proof fn no_ray_slips_through_a_corner(first: Point, corner: Point, last: Point, ray: Wall) {
  require side_of(ray.from, ray.to, first) <= 0 <= side_of(ray.from, ray.to, last)
  require side_of(first, corner, ray.to) <= 0 < side_of(first, corner, ray.from)
  require side_of(corner, last, ray.to) <= 0 < side_of(corner, last, ray.from)

  claim Wall { from: first, to: corner }.meets(ray) or Wall { from: corner, to: last }.meets(ray)

  crossing_stops(Wall { from: first, to: corner }, ray)
  crossing_stops(Wall { from: corner, to: last }, ray)
}

// What a lamp adds to one channel of a pixel that it can see, x and y fine units away.
fn level(channel: u8, x: Distance, y: Distance, radius: Radius) -> u16 {
  faded(channel, strength(loss(x, radius), loss(y, radius)))
}

pub proof fn has_its_color_at_its_center(channel: u8, radius: Radius) {
  require radius > 0

  claim level(channel, 0, 0, radius) == channel
}

pub proof fn is_dark_from_its_radius_on(channel: u8, x: Distance, y: Distance, radius: Radius) {
  require x * x + y * y >= (radius * fine) * (radius * fine)

  claim level(channel, x, y, radius) == 0
}

pub proof fn never_brightens_further_out(
  channel: u8,
  x: Distance,
  y: Distance,
  far_x: Distance,
  far_y: Distance,
  radius: Radius,
) {
  require x.abs() <= far_x.abs(), y.abs() <= far_y.abs()

  claim level(channel, far_x, far_y, radius) <= level(channel, x, y, radius)

  // Neither loss gets smaller, so the strength gets no larger.
  loss_grows(x, far_x, radius)
  loss_grows(y, far_y, radius)
  strength_shrinks(loss(x, radius), loss(y, radius), loss(far_x, radius), loss(far_y, radius))
}

proof fn loss_grows(near: Distance, far: Distance, radius: Radius) {
  require near.abs() <= far.abs()

  claim loss(near, radius) <= loss(far, radius)
}

proof fn strength_shrinks(column: u16, row: u16, far_column: u16, far_row: u16) {
  require column <= far_column, row <= far_row

  claim strength(far_column, far_row) <= strength(column, row)
}
