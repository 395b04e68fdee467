// Why the quick test in `Wall.meets` is the textbook one.
part of geometry

spec fn is_between(value: Int, a: Int, b: Int) -> Bool { min(a, b) <= value <= max(a, b) }

spec fn ranges_overlap(a: Int, b: Int, c: Int, d: Int) -> Bool {
  min(a, b) <= max(c, d) and min(c, d) <= max(a, b)
}

spec fn Wall.boxes(self, point: Point) -> Bool {
  is_between(point.fine_x, @from.fine_x, @to.fine_x)
    and is_between(point.fine_y, @from.fine_y, @to.fine_y)
}

spec fn Wall.straddles(self, other: Wall) -> Bool {
  is_between(0, side_of(other.from, other.to, @from), side_of(other.from, other.to, @to))
}

spec fn Wall.overlaps(self, other: Wall) -> Bool {
  ranges_overlap(@from.fine_x, @to.fine_x, other.from.fine_x, other.to.fine_x)
    and ranges_overlap(@from.fine_y, @to.fine_y, other.from.fine_y, other.to.fine_y)
}

proof fn meeting(wall: Wall, ray: Wall) {
  claim wall.stops(ray) == (wall.straddles(ray) and ray.straddles(wall) and wall.overlaps(ray))

  (a, b, c, d) = (wall.from, wall.to, ray.from, ray.to)
  (p, q, r, s) = (side_of(c, d, a), side_of(c, d, b), side_of(a, b, c), side_of(a, b, d))
  if p == q {
    if p == 0 and r == 0 and wall.overlaps(ray) { in_line(wall, ray) }
    if wall.has(c) or wall.has(d) { flat(wall, ray) }
  } else {
    along_axis(a.fine_x, b.fine_x, c.fine_x, d.fine_x, p, q, r, s)
    along_axis(a.fine_y, b.fine_y, c.fine_y, d.fine_y, p, q, r, s)
  }
}

internal proof fn stops_within_bounds(wall: Wall, ray: Wall) {
  claim if wall.stops(ray) { not wall.bounds().overlap(ray.bounds()).is_empty() }

  meeting(wall, ray)
}

internal proof fn stops_either_way(wall: Wall, ray: Wall) {
  claim wall.stops(ray) == Wall { from: wall.to, to: wall.from }.stops(ray)
}

// A wall along a row or a column stops just what its two parts do.
internal proof fn parts_stop_the_same(a: Point, middle: Point, b: Point, ray: Wall) {
  require a.fine_y == middle.fine_y == b.fine_y and a.fine_x < middle.fine_x < b.fine_x
    or a.fine_x == middle.fine_x == b.fine_x and a.fine_y < middle.fine_y < b.fine_y

  spec (first, last) = (Wall { from: a, to: middle }, Wall { from: middle, to: b })

  claim Wall { from: a, to: b }.stops(ray) == (first.stops(ray) or last.stops(ray))

  (c, d) = (ray.from, ray.to)
  (u, v) = (
    middle.fine_x - a.fine_x + middle.fine_y - a.fine_y,
    b.fine_x - middle.fine_x + b.fine_y - middle.fine_y,
  )
  signs(v, side_of(a, middle, c), u, side_of(middle, b, c))
  signs(v, side_of(a, middle, d), u, side_of(middle, b, d))
  by_sides(first, ray)
  by_sides(Wall { from: a, to: b }, ray)
}

// The bounds only matter to segments that are parallel.
internal proof fn by_sides(wall: Wall, ray: Wall) {
  spec is_parallel = side_of(ray.from, ray.to, wall.from) == side_of(ray.from, ray.to, wall.to)

  claim wall.stops(ray)
    == (wall.straddles(ray) and ray.straddles(wall) and (not is_parallel or wall.overlaps(ray)))

  (a, b, c, d) = (wall.from, wall.to, ray.from, ray.to)
  (p, q, r, s) = (side_of(c, d, a), side_of(c, d, b), side_of(a, b, c), side_of(a, b, d))
  meeting(wall, ray)
  if p != q {
    along_axis(a.fine_x, b.fine_x, c.fine_x, d.fine_x, p, q, r, s)
    along_axis(a.fine_y, b.fine_y, c.fine_y, d.fine_y, p, q, r, s)
  }
}

internal proof fn crossing_stops(wall: Wall, ray: Wall) {
  claim if side_of(ray.from, ray.to, wall.from) <= 0 <= side_of(ray.from, ray.to, wall.to)
      and side_of(wall.from, wall.to, ray.to) <= 0 < side_of(wall.from, wall.to, ray.from) {
    wall.stops(ray)
  }

  by_sides(wall, ray)
}

// Both sides of each equation give the point where the two lines cross, times q - p.
proof fn sides_agree(a: Point, b: Point, c: Point, d: Point) {
  spec p = side_of(c, d, a)
  spec q = side_of(c, d, b)
  spec r = side_of(a, b, c)
  spec s = side_of(a, b, d)

  claim r - s == q - p
  claim q * a.fine_x - p * b.fine_x == r * d.fine_x - s * c.fine_x
  claim q * a.fine_y - p * b.fine_y == r * d.fine_y - s * c.fine_y
  claim if p != q { a != b and c != d }
}

proof fn along_axis(a: Int, b: Int, c: Int, d: Int, p: Int, q: Int, r: Int, s: Int) {
  require p != q, r - s == q - p, q * a - p * b == r * d - s * c

  claim if is_between(0, p, q) and is_between(0, r, s) { ranges_overlap(a, b, c, d) }
  claim if p == 0 and c != d { is_between(a, c, d) == is_between(0, r, s) }
  claim if q == 0 and c != d { is_between(b, c, d) == is_between(0, r, s) }
  claim if r == 0 and a != b { is_between(c, a, b) == is_between(0, p, q) }
  claim if s == 0 and a != b { is_between(d, a, b) == is_between(0, p, q) }
  claim if c == d { (p != 0 or a == c) and (q != 0 or b == c) }
  claim if a == b { (r != 0 or c == a) and (s != 0 or d == a) }

  crossing = q * a - p * b
  mean(a, b, q, -p)
  mean(d, c, r, -s)
  scaled(q - p, min(a, b), max(c, d))
  if p == 0 { is_mean(a, d, c, r, -s) }
  if q == 0 { is_mean(b, d, c, r, -s) }
  if s == 0 { is_mean(d, a, b, q, -p) }
}

internal proof fn scaled(by_factor: Int, a: Int, b: Int) {
  claim if by_factor > 0 { (a <= b) == (by_factor * a <= by_factor * b) }
  claim if by_factor < 0 { (a <= b) == (by_factor * a >= by_factor * b) }
}

proof fn mean(a: Int, b: Int, u: Int, v: Int) {
  claim if u >= 0 and v >= 0 { (u + v) * min(a, b) <= u * a + v * b <= (u + v) * max(a, b) }
  claim if u <= 0 and v <= 0 { (u + v) * min(a, b) >= u * a + v * b >= (u + v) * max(a, b) }
}

proof fn is_mean(x: Int, a: Int, b: Int, u: Int, v: Int) {
  require u + v != 0, (u + v) * x == u * a + v * b

  claim if a == b { x == a } else { is_between(x, a, b) == is_between(0, u, -v) }

  // So x divides the way from a to b as v is to u.
  prove (u + v) * (x - a) == v * (b - a) and (u + v) * (b - x) == u * (b - a)
}

internal proof fn signs(a: Int, b: Int, c: Int, d: Int) {
  require a * b == c * d

  claim (a == 0 or b == 0) == (c == 0 or d == 0)
  claim (a > 0 and b > 0 or a < 0 and b < 0) == (c > 0 and d > 0 or c < 0 and d < 0)
}

// If two segments are parallel and an end of one is on the other, they're in line.
proof fn flat(wall: Wall, ray: Wall) {
  require side_of(ray.from, ray.to, wall.from) == side_of(ray.from, ray.to, wall.to)
    or side_of(wall.from, wall.to, ray.from) == side_of(wall.from, wall.to, ray.to)
  require wall.has(ray.from) or wall.has(ray.to)

  claim wall.straddles(ray) and ray.straddles(wall)

  (a, b, c, d) = (wall.from, wall.to, ray.from, ray.to)
  p = side_of(c, d, a)
  sides_agree(a, b, c, d)
  prove p * (a.fine_x - b.fine_x) == 0
}

proof fn in_line(wall: Wall, ray: Wall) {
  require side_of(ray.from, ray.to, wall.from) == 0, side_of(ray.from, ray.to, wall.to) == 0
  require side_of(wall.from, wall.to, ray.from) == 0, side_of(wall.from, wall.to, ray.to) == 0
  require wall.overlaps(ray)

  claim wall.boxes(ray.from) or wall.boxes(ray.to) or ray.boxes(wall.from) or ray.boxes(wall.to)

  one_axis_is_enough(wall, ray.from)
}

proof fn one_axis_is_enough(wall: Wall, point: Point) {
  require side_of(wall.from, wall.to, point) == 0

  spec is_across = is_between(point.fine_x, wall.from.fine_x, wall.to.fine_x)
  spec is_down = is_between(point.fine_y, wall.from.fine_y, wall.to.fine_y)

  claim if wall.from.fine_x != wall.to.fine_x and is_across { is_down }
  claim if wall.from.fine_y != wall.to.fine_y and is_down { is_across }
}
