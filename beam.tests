import random
import ./model

fn read_back(facing: F64, width: F64) -> (F64, F64) {
  beam = Beam(facing, width)
  (beam.facing(), beam.width())
}

test "a facing and a width are rounded to sixteenths, with halves going up" {
  expect read_back(-270.0, 60.01) == (90.0, 60.0)
  expect read_back(450.0, 360.0) == (90.0, 360.0)
  expect read_back(360.0, 0.0) == (0.0, 0.0)
  expect read_back(359.99, 359.99) == (0.0, 360.0)
  expect read_back(0.03125, 0.03125) == (0.0625, 0.0625)
  expect read_back(-0.03125, 0.03) == (0.0, 0.0)
  expect read_back(-720.09375, -0.0) == (359.9375, 0.0)
  expect read_back(-1e-300, 1e-300) == (0.0, 0.0)
  expect read_back(1e22, 1.0) == (280.0, 1.0)
  expect read_back(-1e22, 1.0) == (80.0, 1.0)
}

test "a number that's a hair under a half is rounded down" {
  under = F64(0.03125).nextafter(0.0)
  expect read_back(under, under) == (0.0, 0.0)
  expect Beam(F64(-0.03125).nextafter(-1.0), 1).facing() == 359.9375
}

test "whole turns make no difference, however many" (steps: i16, turns: i32) {
  facing = F64(steps) / 64.0
  expect Beam(facing + 360.0 * F64(turns), 60.01) == Beam(facing, 60)
  expect Beam(F64.max_value(), 1) == Beam(128, 1) and Beam(-F64.max_value(), 1) == Beam(-128, 1)
}

test "a width out of range is refused, and so is a facing that isn't finite" {
  bad = each(F64.infinity(), -F64.infinity(), F64.nan())
  expect Beam.of(bad, 90) is none
  expect Beam.of(0, each(-1.0, 360.5, -1e-300, F64(360).nextafter(361.0), bad)) is none
}

test "an edge at a multiple of 45 degrees is exact, however far out" {
  far = each(2, 1 << 25)
  for n, (x, y) in [(1, 0), (1, 1), (0, 1), (-1, 1), (-1, 0), (-1, -1), (0, -1), (1, -1)] {
    (starts, ends) = (Beam(45.0 * F64(n) + 30.0, 60), Beam(45.0 * F64(n) - 30.0, 60))
    on = Vector { x: x * far, y: y * far }
    before = Vector { x: on.x + y, y: on.y - x }
    expect starts.has(on) and not ends.has(on)
    expect ends.has(before) and not starts.has(before)
  }
}

fn toward(degrees: F64) -> Vector {
  (far, radians) = (F64(1 << 25), degrees.to_radians())
  Vector { x: (far * radians.cos()).to_int_clamped(), y: (far * radians.sin()).to_int_clamped() }
}

test "every edge is within 0.00001 degrees of its angle" {
  for angle in 0..full_turn {
    (edge, width) = (F64(angle) / 32.0, 10.0 + F64(angle % 2) / 16.0)
    (starts, ends) = (Beam(edge + width / 2.0, width), Beam(edge - width / 2.0, width))
    (before, after) = (toward(edge - 0.00001), toward(edge + 0.00001))
    expect starts.has(after) and not ends.has(after)
    expect ends.has(before) and not starts.has(before)
  }
}

test "a beam has the directions that the plain version gives it" (seed: u64) {
  var rng = random.new(seed)
  beam = model.any_beam(edit rng)
  for x in -5..=5 {
    for y in -5..=5 {
      expect beam.has(Vector { x, y }) == model.is_in_beam(beam, x, y)
    }
  }
}

test "a mount is rounded and read back as a beam's facing is" (steps: i32) {
  facing = F64(steps) / 64.0
  expect Mount(facing).facing() == Beam(facing, 1).facing()
  expect Mount(facing).front() == Beam(facing, 180)
  expect Mount(720.01).facing() == 0.0 and Mount(-0.03125) == Mount(0) and Mount(540) == Mount(180)
}

test "a mount that isn't finite is refused" {
  expect Mount.of(each(F64.infinity(), -F64.infinity(), F64.nan())) is none
}

test "every mount points within 0.00001 degrees of its facing" {
  for steps in 0..steps_per_turn {
    facing = F64(steps) / 16.0
    ray = Mount(facing).ray()
    expect toward(facing - 0.00001).cross(ray) > 0 and ray.cross(toward(facing + 0.00001)) > 0
    if steps % (45 * 16) == 0 { expect ray.cross(toward(facing)) == 0 }
  }
}
