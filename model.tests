// A slow, plain version of the spec, which tests each pixel against each wall, and the scenes to
// try it on. It uses the package's types, and none of its geometry where the spec gives the answer.
import random
import ./beam as beams { Beam, Mount }
import ./light as lights { Light }
import ./geometry { Point, Vector, Wall }
import ./lamp { Color, Lamp }

pub fn center(x: Int, y: Int) -> Point { Point { fine_x: x * 16 + 8, fine_y: y * 16 + 8 } }

// The column or row that holds a position, among the first `count`.
pub fn pixel_holding(position: F64, count: Int) -> Int? {
  for pixel in 0..count {
    if F64(pixel) <= position < F64(pixel + 1) { return pixel }
  }

  none
}

fn side(a: Point, b: Point, p: Point) -> Int {
  (
    (b.fine_x - a.fine_x) * (p.fine_y - a.fine_y) - (b.fine_y - a.fine_y) * (p.fine_x - a.fine_x)
  ).sign()
}

fn is_on(a: Point, b: Point, p: Point) -> Bool {
  side(a, b, p) == 0
    and min(a.fine_x, b.fine_x) <= p.fine_x <= max(a.fine_x, b.fine_x)
    and min(a.fine_y, b.fine_y) <= p.fine_y <= max(a.fine_y, b.fine_y)
}

// Whether the segment from a to b has a point in common with the one from c to d.
pub fn meet(a: Point, b: Point, c: Point, d: Point) -> Bool {
  (side(a, b, c) * side(a, b, d) < 0 and side(c, d, a) * side(c, d, b) < 0)
    or is_on(a, b, c)
    or is_on(a, b, d)
    or is_on(c, d, a)
    or is_on(c, d, b)
}

// In degrees, and exact at multiples of 45.
fn direction_of(x: Int, y: Int) -> F64 {
  direction = F64(y).atan2(F64(x)).to_degrees()
  if x == 0 or y == 0 or x.abs() == y.abs() { direction.round() } else { direction }
}

// Whether the direction of (x, y) is in the beam.
pub fn is_in_beam(beam: Beam, x: Int, y: Int) -> Bool {
  direction = direction_of(x, y)
  start = beam.facing() - beam.width() / 2.0

  // The spec allows either answer this close to an edge that isn't a multiple of 45 degrees.
  for edge in [start, start + beam.width()] {
    if edge.floor_mod(45.0) != 0.0 and (direction - edge + 0.001).floor_mod(360.0) < 0.002 {
      return beam.has(Vector { x, y })
    }
  }

  (direction - start).floor_mod(360.0) < beam.width()
}

// A mounted lamp's own wall hides what it can't turn to from its mount without facing along that
// wall. One that's straight ahead hides a whole side.
fn hides(wall: Wall, lamp: Lamp, walls: [Wall], pixel: Point) -> Bool {
  at = lamp.at
  if lamp.mount is some(mount) and is_on(wall.from, wall.to, at) {
    if is_on(wall.from, wall.to, pixel) { return wall.from != wall.to }
    to_pixel = turn_to(pixel, at, mount)
    return [wall.from, wall.to].any(end => {
      to_end = turn_to(end, at, mount)
      end != at
        and (is_on(at, pixel, end)
          or 0.0 < to_end < to_pixel
          or to_pixel < to_end < 0.0
          or (to_end == 0.0 and (to_pixel < 0.0) != branch_just_to_lesser_angles(walls, at, mount)))
    })
  }

  meet(at, pixel, wall.from, wall.to)
}

fn branch_just_to_lesser_angles(walls: [Wall], at: Point, mount: Mount) -> Bool {
  var turns = List<F64>()
  for wall in walls {
    for end in [wall.from, wall.to] {
      if end != at and is_on(wall.from, wall.to, at) { turns.push(turn_to(end, at, mount)) }
    }
  }

  turns.any(turn => -180.0 < turn < 0.0) and not turns.any(turn => turn > 0.0)
}

// From -180 up to 180 degrees.
fn turn_to(point: Point, at: Point, mount: Mount) -> F64 {
  direction = direction_of(point.fine_x - at.fine_x, point.fine_y - at.fine_y)
  (direction - mount.facing() + 180.0).floor_mod(360.0) - 180.0
}

pub fn sees(lamp: Lamp, walls: [Wall], x: Int, y: Int) -> Bool {
  pixel = center(x, y)
  (dx, dy) = (pixel.fine_x - lamp.at.fine_x, pixel.fine_y - lamp.at.fine_y)
  dx * dx + dy * dy < (lamp.radius * 16).pow(2)
    and (lamp.beam.map(beam => is_in_beam(beam, dx, dy)) else true)
    and (lamp.mount.map(mount => is_in_beam(Beam(mount.facing(), 180), dx, dy)) else true)
    and not walls.any(wall => hides(wall, lamp, walls, pixel))
}

// What a lamp adds to one channel of a pixel that it sees, with the package's rounding.
fn level(lamp: Lamp, channel: u8, x: Int, y: Int) -> Int {
  pixel = center(x, y)
  lost = [pixel.fine_x - lamp.at.fine_x, pixel.fine_y - lamp.at.fine_y].sum(
    d => (d * d * 256).ceil_div(lamp.radius.pow(2))
  )
  max(65_535 - lost, 0).pow(2) / 65_536 * (Int(channel) + 1) / 65_536
}

pub fn light(lamps: [Lamp], walls: [Wall], ambient: Color, x: Int, y: Int) -> Light {
  seen = lamps.filter(lamp => sees(lamp, walls, x, y))
  Light {
    red: u32(seen.sum(lamp => level(lamp, lamp.color.red, x, y)) + ambient.red),
    green: u32(seen.sum(lamp => level(lamp, lamp.color.green, x, y)) + ambient.green),
    blue: u32(seen.sum(lamp => level(lamp, lamp.color.blue, x, y)) + ambient.blue),
  }
}

pub fn shaded(pixel: u32, light: Light) -> Int {
  var bytes = pixel.be_bytes()
  for index, level in [light.red, light.green, light.blue] {
    bytes[index + 1] = u8(min((2 * Int(bytes[index + 1]) * level + 255) / 510, 255))
  }

  bytes.load_be32(0)
}

// How far apart a scene's points may be. If that's coarse, walls often share ends, overlap, point
// at the lamp or run through pixels' centers. `vast` mixes in points at the limits of the range.
pub type Spacing = coarse | centers | halves | finest | vast

// A point in or near a buffer of about `size` pixels each way.
pub fn any_point(edit rng: random.Rng, spacing: Spacing, size: Int) -> Point {
  Point {
    fine_x: any_position(edit rng, spacing, size),
    fine_y: any_position(edit rng, spacing, size),
  }
}

fn any_position(edit rng: random.Rng, spacing: Spacing, size: Int) -> Int {
  near = rng.below((size + 6) * 16) - 3 * 16
  match spacing {
    :coarse => near.round_down(64) + 8
    :centers => near.round_down(16) + 8
    :halves => near.round_down(8)
    :finest => near
    :vast => match rng.below(6) {
      0 => (1 << 24) - rng.below(300)
      1 => rng.below(300) - (1 << 24)
      2 => rng.below(1 << 25) - (1 << 24)
      else => near
    }
  }
}

// An x or a y as a game might have it, in or near a row of `size` pixels. Most are on a pixel's
// edge, or a hair to one side of it.
pub fn any_coordinate(edit rng: random.Rng, size: Int) -> F64 {
  (edge, direction) = (F64(rng.below(size + 1)), [-1.0, 1.0][rng.below(2)])
  match rng.below(4) {
    0 => edge
    1 => edge.nextafter(edge + direction)
    2 => edge + direction * rng.float() / 16.0
    else => edge + direction * rng.float()
  }
}

// Short walls are favored, since a few long ones leave little to see.
pub fn any_wall(edit rng: random.Rng, spacing: Spacing, size: Int) -> Wall {
  from = any_point(edit rng, spacing, size)
  var ends = List<Point>()
  for _ in 0..=rng.below(8) { ends.push(any_point(edit rng, spacing, size)) }
  to = ends.min_by(end => (end.fine_x - from.fine_x).abs() + (end.fine_y - from.fine_y).abs())
  Wall { from, to: to else panic("there's at least one") }
}

// Many have edges that run through pixels' centers, and some are nearly empty or nearly full.
pub fn any_beam(edit rng: random.Rng) -> Beam {
  facing = if rng.below(2) == 0 { 22.5 * F64(rng.below(16)) } else { 360.0 * rng.float() }
  width = match rng.below(8) {
    0 => rng.float() / 4.0
    1 => 360.0 - rng.float() / 4.0
    2 | 3 => 360.0 * rng.float()
    else => 45.0 * F64(rng.below(9))
  }

  Beam(facing, width)
}

pub fn any_mount(edit rng: random.Rng) -> Mount { Mount(any_beam(edit rng).facing()) }

pub fn any_lamp(edit rng: random.Rng, spacing: Spacing, size: Int) -> Lamp {
  Lamp {
    at: any_point(edit rng, spacing, size),
    radius: if spacing is :vast { (1 << 20) - rng.below(3) } else { rng.below(2 * size) },
    color: Color(u8(rng.below(256)), u8(rng.below(256)), u8(rng.below(256))),
  }
}

pub fn any_flashlight(edit rng: random.Rng, spacing: Spacing, size: Int) -> Lamp {
  Lamp { ..any_lamp(edit rng, spacing, size), beam: any_beam(edit rng) }
}

// A wall that ends at the point, or runs through it if there's room.
pub fn any_wall_at(edit rng: random.Rng, spacing: Spacing, size: Int, at: Point) -> Wall {
  var end = any_point(edit rng, spacing, size)
  if rng.below(2) == 0 {
    if rng.below(2) == 0 { end.fine_x = at.fine_x } else { end.fine_y = at.fine_y }
  }

  opposite = Point.of(2.0 * at.x() - end.x(), 2.0 * at.y() - end.y()) else at
  match rng.below(3) {
    0 => Wall { from: at, to: end }
    1 => Wall { from: end, to: at }
    else => Wall { from: end, to: opposite }
  }
}
