// Why a wall that's out of a lamp's reach can't shade it.
part of geometry

internal spec fn Wall.is_shorter_than(self, reach: Int) -> Bool {
  (x, y) = (@to.fine_x - @from.fine_x, @to.fine_y - @from.fine_y)
  reach > 0 and x * x + y * y < reach * reach
}

internal proof fn stopping_wall_is_near(wall: Wall, ray: Wall, reach: Distance) {
  require wall.stops(ray), ray.is_shorter_than(reach)

  claim wall.has_bounds_within(reach, ray.from) and wall.is_within(reach, ray.from)
  claim not wall.bounds().overlap(ray.from.square(reach)).is_empty()

  (a, b, c, d) = (wall.from, wall.to, ray.from, ray.to)
  (p, q, r, s) = (side_of(c, d, a), side_of(c, d, b), side_of(a, b, c), side_of(a, b, d))
  (x, y) = (d.fine_x - c.fine_x, d.fine_y - c.fine_y)
  meeting(wall, ray)
  is_inside_square(x, y, reach)
  if p != q {
    if q > p {
      part_way(wall, c, reach, q, -p, r, x, y)
    } else {
      part_way(wall, c, reach, -q, p, -r, x, y)
    }
  } else if wall.has(c) {
    // The lamp is on the wall.
    point_is_near(wall, c, c, reach)
  } else if wall.has(d) {
    point_is_near(wall, d, c, reach)
  } else {
    end = if ray.has(a) { a } else { b }
    squares_grow(end.fine_x - c.fine_x, x)
    squares_grow(end.fine_y - c.fine_y, y)
    point_is_near(wall, end, c, reach)
  }
}

internal proof fn squares_grow(a: Int, b: Int) {
  claim if a.abs() <= b.abs() { a * a <= b * b } else { a * a > b * b }
}

internal proof fn is_inside_square(x: Int, y: Int, reach: Int) {
  require reach >= 0, x * x + y * y < reach * reach

  claim x.abs() < reach and y.abs() < reach
}

proof fn point_is_near(wall: Wall, point: Point, origin: Point, reach: Distance) {
  require wall.has(point), Wall { from: origin, to: point }.is_shorter_than(reach)

  claim wall.has_bounds_within(reach, origin) and wall.is_within(reach, origin)

  (a, b) = (wall.from.seen_from(point), wall.to.seen_from(point))
  (x, y) = (point.fine_x - origin.fine_x, point.fine_y - origin.fine_y)
  (u, v) = (b.x.abs() + b.y.abs(), a.x.abs() + a.y.abs())
  if u + v == 0 {
    part_way(wall, origin, reach, 1, 0, 1, x, y)
  } else {
    part_way(wall, origin, reach, u, v, u + v, x, y)
  }
}

// The wall's ends, weighted by u and v, balance at t / (u + v) of the way to (x, y).
proof fn part_way(
  wall: Wall,
  origin: Point,
  reach: Distance,
  u: Int,
  v: Int,
  t: Int,
  x: Int,
  y: Int,
) {
  spec (a, b) = (wall.from.seen_from(origin), wall.to.seen_from(origin))

  require u >= 0, v >= 0, u + v > 0, 0 <= t <= u + v, x * x + y * y < reach * reach
  require u * a.x + v * b.x == t * x, u * a.y + v * b.y == t * y

  claim wall.has_bounds_within(reach, origin) and wall.is_within(reach, origin)

  (k, limit) = (u + v, reach * reach)
  (px, py) = (u * a.x + v * b.x, u * a.y + v * b.y)
  shrinks(t * t, k * k, x * x + y * y, limit)
  (nx, ny) = (max(min(a.x, b.x), min(max(a.x, b.x), 0)), max(min(a.y, b.y), min(max(a.y, b.y), 0)))
  nearest_is_nearer(a.x, b.x, u, v, nx)
  nearest_is_nearer(a.y, b.y, u, v, ny)
  scaled(k * k, limit, nx * nx + ny * ny)
  (ex, ey) = (b.x - a.x, b.y - a.y)
  if a.x * ex + a.y * ey >= 0 {
    end_is_nearer(a.x, a.y, ex, ey, k, v, px, py, limit)
  } else if b.x * ex + b.y * ey <= 0 {
    end_is_nearer(b.x, b.y, -ex, -ey, k, u, px, py, limit)
  } else {
    line_is_nearer(px, py, ex, ey, k, a.cross(b), limit)
  }
}

proof fn shrinks(a: Int, most: Int, b: Int, limit: Int) {
  require 0 <= a <= most, most > 0, 0 <= b < limit

  claim a * b < most * limit
}

proof fn nearest_is_nearer(a: Int, b: Int, u: Int, v: Int, nearest: Int) {
  require u >= 0, v >= 0, nearest == max(min(a, b), min(max(a, b), 0))

  claim (u + v) * (u + v) * (nearest * nearest) <= (u * a + v * b) * (u * a + v * b)

  mean(a, b, u, v)
  squares_grow((u + v) * nearest, u * a + v * b)
}

proof fn end_is_nearer(
  x: Int,
  y: Int,
  ex: Int,
  ey: Int,
  k: Int,
  v: Int,
  px: Int,
  py: Int,
  limit: Int,
) {
  require k > 0, v >= 0, x * ex + y * ey >= 0, px == k * x + v * ex, py == k * y + v * ey
  require px * px + py * py < k * k * limit

  claim x * x + y * y < limit

  prove px * px + py * py
    == k * k * (x * x + y * y)
      + 2 * (k * v) * (x * ex + y * ey)
      + (v * ex) * (v * ex)
      + (v * ey) * (v * ey)
}

proof fn line_is_nearer(px: Int, py: Int, ex: Int, ey: Int, k: Int, area: Int, limit: Int) {
  require k > 0,
    ex != 0 or ey != 0,
    px * ey - py * ex == k * area,
    px * px + py * py < k * k * limit

  claim area * area < limit * (ex * ex + ey * ey)

  (length, dot) = (ex * ex + ey * ey, px * ex + py * ey)

  // This is Lagrange's identity.
  prove (px * px + py * py) * length == (k * area) * (k * area) + dot * dot
  squares_grow(0, dot)
  scaled(length, k * k * limit, px * px + py * py)
}

internal proof fn bounds_come_near(wall: Wall, point: Point, origin: Point, reach: Distance) {
  require wall.bounds().has(point.fine_x, point.fine_y),
    Wall { from: origin, to: point }.is_shorter_than(reach)

  claim wall.has_bounds_within(reach, origin)

  (a, b, offset) = (wall.from.seen_from(origin), wall.to.seen_from(origin), point.seen_from(origin))
  squares_grow(max(min(a.x, b.x), min(max(a.x, b.x), 0)), offset.x)
  squares_grow(max(min(a.y, b.y), min(max(a.y, b.y), 0)), offset.y)
}
