// Why a wall's shadow is just the pixels whose rays it stops. Here the lamp is at the origin.
part of sweep

// Whether it's no longer than the step between two points.
spec fn is_in_range(v: Vector) -> Bool {
  -(1 << 25) <= v.x <= 1 << 25 and -(1 << 25) <= v.y <= 1 << 25
}

spec fn cross(a: Vector, b: Vector) -> Int { a.x * b.y - a.y * b.x }

spec fn has_zero(a: Int, b: Int) -> Bool { min(a, b) <= 0 <= max(a, b) }

spec fn is_clear_of_lamp(a: Vector, b: Vector) -> Bool {
  is_in_range(a)
    and is_in_range(b)
    and not (cross(a, b) == 0 and has_zero(a.x, b.x) and has_zero(a.y, b.y))
}

// Whether the wall from a to b stops the ray to a point.
spec fn cuts_off(a: Vector, b: Vector, point: Vector) -> Bool {
  opaque

  (p, q, r) = (cross(point, a), cross(point, b), cross(a, b))
  overlaps = min(a.x, b.x) <= max(0, point.x)
    and min(0, point.x) <= max(a.x, b.x)
    and min(a.y, b.y) <= max(0, point.y)
    and min(0, point.y) <= max(a.y, b.y)
  has_zero(p, q) and has_zero(r, r + p - q) and (p != q or overlaps)
}

spec fn mirrored(point: Point, at: Point, side: Int) -> Vector {
  Vector {
    x: point.fine_x - at.fine_x,
    y: if side < 0 { at.fine_y - point.fine_y } else { point.fine_y - at.fine_y },
  }
}

proof fn seen_from_lamp(wall: Wall, at: Point, point: Point, side: Int) {
  spec (a, b) = (mirrored(wall.from, at, side), mirrored(wall.to, at, side))

  claim wall.stops(Wall { from: at, to: point }) == cuts_off(a, b, mirrored(point, at, side))
  claim wall.has(at) != is_clear_of_lamp(a, b)

  by_sides(wall, Wall { from: at, to: point })
}

proof fn bearings_are_in_order(a: Vector, b: Vector) {
  require a.y > 0, b.y > 0

  claim (bearing(a) < bearing(b)) == (cross(a, b) < 0)
    and (bearing(a) > bearing(b)) == (cross(a, b) > 0)

  (s, t) = (a.x.abs() + a.y, b.x.abs() + b.y)

  fractions_are_in_order(a.x + s, s, b.x + t, t)
  fractions_are_in_order(b.x + t, t, a.x + s, s)
}

proof fn fractions_are_in_order(m: Int, s: Int, n: Int, t: Int) {
  require m >= 0, n >= 0, 0 < s <= 1 << 27, 0 < t <= 1 << 27

  spec (one, other) = (m * (1 << 54) / s, n * (1 << 54) / t)

  claim (one < other) == (m * t < n * s)

  prove 0 < s * t <= 1 << 54
  scaled(s, other * t, n * (1 << 54))
}

proof fn is_inside_sweep(v: Vector) {
  require v.y > 0, is_in_range(v)

  claim west.order < 2 * bearing(v) and 2 * bearing(v) + 1 < east.order
}

// A linear function that has one sign on two rays has it on those between.
proof fn holds_between(a: Vector, ray: Vector, b: Vector, x: Int, y: Int) {
  require a.y > 0, ray.y > 0, b.y > 0, bearing(a) <= bearing(ray) <= bearing(b)

  spec (at_a, at_ray, at_b) = (x * a.x + y * a.y, x * ray.x + y * ray.y, x * b.x + y * b.y)

  claim if at_a >= 0 and at_b >= 0 { at_ray >= 0 }
  claim if at_a < 0 and at_b < 0 { at_ray < 0 }
  claim if at_a < 0 <= at_b { x > 0 }
  claim if at_b < 0 <= at_a { x < 0 }

  changes_by_slope(a, ray, x, y)
  changes_by_slope(ray, b, x, y)
}

proof fn changes_by_slope(a: Vector, b: Vector, x: Int, y: Int) {
  require a.y > 0, b.y > 0, bearing(a) <= bearing(b)

  spec (at_a, at_b) = (x * a.x + y * a.y, x * b.x + y * b.y)

  claim if x >= 0 and at_a >= 0 { at_b >= 0 }
  claim if x <= 0 and at_b >= 0 { at_a >= 0 }

  bearings_are_in_order(a, b)
}

// A point is past a wall's front just if it's on the other side from the lamp, or on the wall.
proof fn front_is_lamps_side(a: Vector, b: Vector, point: Vector) {
  require is_clear_of_lamp(a, b), cross(a, b) != 0

  spec turn = cross(a, b)

  claim front_of(a, b).has(point.x, point.y)
    != has_zero(turn, turn + cross(point, a) - cross(point, b))
}

proof fn ends_are_in_line(a: Vector, b: Vector, point: Vector) {
  require is_clear_of_lamp(a, b), cross(a, b) == 0

  spec (p, q) = (cross(point, a), cross(point, b))

  claim a.x.sign() == b.x.sign() and a.y.sign() == b.y.sign() and p.sign() == q.sign()
  claim if p == 0 {
    cuts_off(a, b, point) != front_of(a, b).has(point.x, point.y)
  }

  claim front_of(a, b).limit > 0
  claim front_of(a, b).x * a.x + front_of(a, b).y * a.y > 0
    and front_of(a, b).x * b.x + front_of(a, b).y * b.y > 0

  signs(a.x, b.y, a.y, b.x)
  signs(p, b.x, q, a.x)
  if p == 0 and q == 0 {
    goes_further(a, point)
    goes_further(b, point)
  }
}

// Along one line through the lamp, either axis says which of two points is further.
proof fn goes_further(a: Vector, b: Vector) {
  require cross(a, b) == 0, a.x != 0 or a.y != 0

  spec is_further = a.x * b.x + a.y * b.y >= a.x * a.x + a.y * a.y

  claim if a.x != 0 {
    is_further == if a.x > 0 { b.x >= a.x } else { b.x <= a.x }
  }

  claim if a.y != 0 {
    is_further == if a.y > 0 { b.y >= a.y } else { b.y <= a.y }
  }

  claim (a.x != 0 or b.x == 0) and (a.y != 0 or b.y == 0)
  claim if is_further { b.x * b.x + b.y * b.y >= a.x * a.x + a.y * a.y }
  claim if b.x * b.x + b.y * b.y >= a.x * a.x + a.y * a.y
      and a.x.sign() == b.x.sign()
      and a.y.sign() == b.y.sign() {
    is_further
  }

  claim if a.x.sign() == b.x.sign() and a.y.sign() == b.y.sign() { a.x * b.x + a.y * b.y > 0 }
}

proof fn shadow_is_sound(a: Vector, b: Vector) {
  require is_clear_of_lamp(a, b), max(a.y, b.y) > 0

  spec (first, last) = (if cross(a, b) < 0 { a } else { b }, if cross(a, b) < 0 { b } else { a })
  spec (from, to) =
    (if first.y > 0 { first } else { west.ray }, if last.y > 0 { last } else { east.ray })
  spec front = front_of(a, b)

  claim bearing(from) <= bearing(to) <= bearing(east.ray)
  claim front.limit > 0
    and front.x * from.x + front.y * from.y > 0
    and front.x * to.x + front.y * to.y > 0

  if first.y > 0 { is_inside_sweep(first) }
  if first.y > 0 and last.y > 0 { bearings_are_in_order(first, last) }
  if cross(a, b) == 0 { ends_are_in_line(a, b, a) }
}

proof fn casts_shadow(a: Vector, b: Vector, point: Vector) {
  require is_clear_of_lamp(a, b), point.y > 0, is_in_range(point)

  spec (first, last) = (if cross(a, b) < 0 { a } else { b }, if cross(a, b) < 0 { b } else { a })

  claim west.order < 2 * bearing(point) < east.order
  claim cuts_off(a, b, point)
    == (max(a.y, b.y) > 0
      and (first.y <= 0 or bearing(first) <= bearing(point))
      and (last.y <= 0 or bearing(point) <= bearing(last))
      and not front_of(a, b).has(point.x, point.y))

  (p, q, turn) = (cross(point, first), cross(point, last), cross(first, last))
  if first.y > 0 { bearings_are_in_order(point, first) }
  if turn == 0 {
    ends_are_in_line(a, b, point)
  } else {
    front_is_lamps_side(a, b, point)
    crosses_between(p, q, turn, first.y, last.y, point.y)
  }
}

proof fn crosses_between(p: Int, q: Int, turn: Int, first: Int, last: Int, y: Int) {
  require turn < 0, y > 0, turn * y == q * first - p * last

  claim if p > q {
    has_zero(p, q) == (max(first, last) > 0 and (first <= 0 or p >= 0) and (last <= 0 or q <= 0))
  }
}

proof fn casts_level_shadow(a: Vector, b: Vector, point: Vector) {
  require is_clear_of_lamp(a, b), point.y == 0

  claim cuts_off(a, b, point) == (has_zero(a.y, b.y) and not front_of(a, b).has(point.x, 0))

  if cross(a, b) == 0 { ends_are_in_line(a, b, point) } else { front_is_lamps_side(a, b, point) }
}

proof fn runs_along(ray: Vector, point: Vector) {
  require point.y > 0

  claim (cross(ray, point) == 0 and ray.dot(point) > 0)
    == (ray.y > 0 and bearing(ray) == bearing(point))

  if ray.y > 0 { bearings_are_in_order(point, ray) }
}
