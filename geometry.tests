import ./model

test "a point is rounded to a sixteenth of a pixel" {
  point = Point(3.53, -0.26)
  expect (point.x(), point.y()) == (3.5, -0.25)
}

test "a point that's out of range is refused" {
  expect Point.of(1_048_576.0, -1_048_576.0) is not none
  bad = each(1_048_576.1, -1_048_576.1, 1e300, F64.infinity(), 0.0 / 0.0)
  expect Point.of(bad, 0.0) is none and Point.of(0.0, bad) is none
}

test first_pixel_from {
  8  => 0
  9  => 1
  -8 => -1
  -7 => 0
}

test "a wall touches its ends and its middle, and nothing past them" {
  wall = Wall { from: Point(0, 0), to: Point(4, 2) }
  expect wall.touches(each(Point(0, 0), Point(2, 1), Point(4, 2)))
  expect not wall.touches(each(Point(6, 3), Point(-2, -1), Point(2, 1.0625)))
}

test "a wall's distance is that of its nearest part" {
  // Each of these is exactly five pixels from the origin.
  (from, to) = each(
    (Point(3, 4), Point(30, 40)),
    (Point(3, 4), Point(3, 4)),
    (Point(-9, 5), Point(9, 5)),
    (Point(-5, 10), Point(11, -2)),
    // Here the wall's line and its bounds both come nearer than the wall does.
    (Point(3, 4), Point(-1, 12)),
  )

  wall = each(Wall { from, to }, Wall { from: to, to: from })
  expect not wall.is_within(5 * fine, Point(0, 0))
  expect wall.is_within(5 * fine + 1, Point(0, 0))
}

test "any two walls on a small grid meet just when the plain version says so" {
  points = List.filled_by(12, n => model.center(n % 4, n / 4))
  walls = List.filled_by(144, n => Wall { from: points[n % 12], to: points[n / 12] })
  for a in walls {
    for b in walls { expect a.meets(b) == model.meet(a.from, a.to, b.from, b.to) }
  }
}
