// The shadows that walls cast around a lamp, and the cuts where those start and stop.
part of sweep

// A place in the sweep, infinitely close to one side of a ray. No pixel is on a cut, so each is in
// exactly one wedge. A wall's shadow runs from just before its first end to just after its last, so
// the shadows of two walls that share a corner overlap.
//
// `order` grows from west to east, and is odd for a cut that's after its ray.
type Cut { ray: Vector, order: u64 }
  claim @ray.y > 0 and @order / 2 == bearing(@ray)

// A number for a ray's direction, which grows from west to east. It's 1 + x / (|x| + y) with 54
// binary places, which is enough to tell any two directions apart.
spec fn bearing(ray: Vector) -> Int {
  opaque

  length = ray.x.abs() + ray.y
  if ray.y <= 0 { 0 } else { ((ray.x + length) * (1 << 54)) / length }
}

inline fn Cut.new(ray: Vector, is_after: Bool) -> Cut {
  require ray.y > 0

  claim result.ray == ray and result.order == 2 * bearing(ray) + Int(is_after)

  // This is long division, in two digits that each fit in 64 bits.
  length = u64(ray.x.abs() + ray.y)
  high = u64(ray.x + ray.x.abs() + ray.y) << 27
  low = (high % length) << 27
  Cut { ray, order: 2 * (((high / length) << 27) + low / length) + u64(Int(is_after)) }
}

// These rays are flatter than the ray to any pixel or any end of a wall.
const west = Cut(Vector { x: -4 * max_pixels * fine, y: 1 }, false)
const east = Cut(Vector { x: 4 * max_pixels * fine, y: 1 }, true)

fn Cut.precedes(self, other: Cut) -> Bool { @order < other.order }

// Whether the sweep comes to a point before it comes to the cut.
spec fn Cut.follows(self, point: Vector) -> Bool { 2 * bearing(point) < @order }

spec fn is_in_wedge(point: Vector, from: Cut, to: Cut) -> Bool {
  point.y > 0 and not from.follows(point) and to.follows(point)
}

fn earlier(a: Cut, b: Cut) -> read Cut {
  if a.precedes(b) { a } else { b }
}

fn later(a: Cut, b: Cut) -> read Cut {
  if a.precedes(b) { b } else { a }
}

fn Cut.what_precedes(self) -> HalfPlane {
  claim result.x > 0
  claim every point: Vector {
    point.y <= 0 or result.has(point.x, point.y) == @follows(point)
  } by {
    bearings_are_in_order(point, @ray)
  }

  HalfPlane { x: @ray.y, y: -@ray.x, limit: Int(@order & 1) }
}

fn Cut.what_follows(self) -> HalfPlane {
  claim every point: Vector {
    point.y <= 0 or result.has(point.x, point.y) != @follows(point)
  } by {
    bearings_are_in_order(point, @ray)
  }

  HalfPlane { x: -@ray.y, y: @ray.x, limit: 1 - Int(@order & 1) }
}

// Between its two cuts, a wall stops the light wherever a ray leaves `front`.
type Shadow { from: Cut, to: Cut, front: HalfPlane }
  claim @from.precedes(@to) and not east.precedes(@to)
  claim @front.limit > 0 and @toward(@from.ray) > 0 and @toward(@to.ray) > 0

spec fn Shadow.toward(self, ray: Vector) -> Int { @front.x * ray.x + @front.y * ray.y }
spec fn Shadow.is_past(self, point: Vector) -> Bool { not @front.has(point.x, point.y) }

spec fn Shadow.hides(self, point: Vector) -> Bool {
  is_in_wedge(point, @from, @to) and @is_past(point)
}

spec fn Shadow.spans(self, from: Cut, to: Cut) -> Bool {
  not from.precedes(@from) and not @to.precedes(to)
}

// The lamp's side of the wall from a to b. A wall that's seen end on stops light at its nearer end.
fn front_of(a: Vector, b: Vector) -> HalfPlane {
  turn = a.cross(b)
  if turn == 0 {
    end = if a.dot(a) < b.dot(b) { a } else { b }
    return HalfPlane { x: end.x, y: end.y, limit: end.dot(end) }
  }

  HalfPlane { x: (b.y - a.y) * turn.sign(), y: (a.x - b.x) * turn.sign(), limit: turn.abs() }
}

// The shadow that the wall from a to b casts where y is positive.
inline fn shadow_of(a: Vector, b: Vector) -> Shadow? {
  proved require is_clear_of_lamp(a, b)

  claim every point: Vector {
    if point.y > 0 and is_in_range(point) {
      cuts_off(a, b, point) == (result is some(shadow) and shadow.hides(point))
    }
  } by {
    casts_shadow(a, b, point)
  }

  if max(a.y, b.y) <= 0 { return none }
  (first, last) = if a.cross(b) < 0 { (a, b) } else { (b, a) }
  front = front_of(a, b)
  proof shadow_is_sound(a, b)
  Shadow {
    from: if first.y > 0 { Cut(first, false) } else { west },
    to: if last.y > 0 { Cut(last, true) } else { east },
    front,
  }
}

// A ray that the shadow covers meets the wall at `front.limit / approach(ray)` times its length.
fn Shadow.approach(self, ray: Vector) -> Int { @front.x * ray.x + @front.y * ray.y }

// The y at which the ray meets the wall, rounded up.
fn Shadow.y_at(self, ray: Vector) -> Int {
  proved require @toward(ray) > 0, ray.y > 0

  claim every y: Int { (y < result) == (y * @toward(ray) < @front.limit * ray.y) }

  approach = @approach(ray)
  if approach == @front.limit { return ray.y }
  if @front.limit.checked_mul(ray.y) is some(product) { return product.ceil_div(approach) }
  Int((i128(@front.limit) * ray.y + approach - 1) / approach)
}

// This is negative if the ray meets this wall before the other, and 0 if it meets both at once.
inline fn Shadow.lag(self, other: Shadow, ray: Vector) -> i128 {
  i128(@front.limit) * other.approach(ray) - i128(other.front.limit) * @approach(ray)
}

// Whether this wall is in front of the other anywhere between two cuts that both shadows cover.
// Walls are straight, so it's enough to look at each end.
inline fn Shadow.shows_before(self, other: Shadow, from: Cut, to: Cut) -> Bool {
  @lag(other, from.ray) < 0 or @lag(other, to.ray) < 0
}
