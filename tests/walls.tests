// Walls stop the light, even at their corners.
import ../lamp as lamps { black }
import ../model
import ../torchlight { Color, Lamp, Light, Point, View, Wall, World }
import ./scenes {
  ajar, ambient_only, check_spots, closed_room, dark, is_lit, lit_pixels, picture, rgb, shut,
  small_lamp, torch_at, yard, yard_door,
}

test "opening a door lets the light through" {
  var world = World(20, 10)
  door = world.add_wall(shut)
  _ = world.add_lamp(small_lamp)
  expect is_lit(edit world, 9, 5) and not is_lit(edit world, 10, 5)
  world.set_wall(door, ajar)
  expect is_lit(edit world, 10, 5) and not is_lit(edit world, 15, 0)
  expect world.remove_wall(door) == ajar
  expect is_lit(edit world, 15, 0)
}

test "a pixel whose center is on a wall is dark from both sides" {
  wall = Wall { from: Point(160.5, 60), to: Point(160.5, 140) }
  var (world, _) = yard([torch_at(each(120.0, 200.0), 100)], [wall])
  expect world.light_at_xy(each(160.0, 160.5, 160.99), 100) == ambient_only
}

test "a lamp that's rounded onto a door lights neither side" {
  var (world, _) = yard([torch_at(159.98, 100)], [yard_door])
  expect world.light_at_xy(each(150.0, 170.0), 100) == ambient_only
}

test "a wall of no length stops just the ray that passes through it" {
  (torch, post) = (torch_at(160.5, 100.5), Point(170.5, 110.5))
  var (world, _) = yard([torch], [Wall { from: post, to: post }], black)
  var (open, _) = yard([torch], [], black)
  check_spots(edit world, [
    (170, 110, dark),
    (200, 140, dark),
    (171, 110, rgb(250, 177, 89)),
    (169, 109, rgb(252, 178, 89)),
  ])
  (shaded, unshaded) = (picture(edit world), picture(edit open))
  differing = List.filled_by(shaded.size, n => n).filter(n => shaded[n] != unshaded[n])
  expect differing.size == 90 and differing.all(n => n % 320 - 160 == n / 320 - 100)
}

test "a wall outside the world shades a lamp that's outside it too" {
  var (world, _) =
    yard([torch_at(-20, 100)], [Wall { from: Point(-10, 100), to: Point(-10, 200) }], black)
  check_spots(edit world, [(0, 89, rgb(244, 172, 86)), (0, 110, dark)])
  expect picture(edit world).count(pixel => pixel != 0) == 11_278
}

// This doesn't use the model. Rays through the diamond's corners run along rows and columns of
// pixels' centers, and those through the square's run along diagonals.
test "no light gets through a room's corners, whichever way it's asked for" {
  steps = each([(4, 0), (0, 4), (-4, 0), (0, -4)], [(4, 4), (-4, 4), (-4, -4), (4, -4)])
  corners = steps.map(((x, y)) => model.center(30 + x, 14 + y))
  var world = World(50, 30)
  doors = closed_room(corners).map(wall => world.add_wall(wall))
  lamp = Lamp { at: model.center(30, 14), radius: 99, color: Color(255, 255, 255) }
  id = world.add_lamp(lamp)
  for (x, y) in steps {
    // Each query here is one of the first since the lamp moved, so it follows a ray.
    world.set_lamp(id, Lamp { ..lamp, radius: 99 + x + 2 * y })
    expect is_lit(edit world, 30 + x / 2, 14 + y / 2)
      and not is_lit(edit world, 30 + 2 * x, 14 + 2 * y)
  }

  (view, asks_first) = (View { left: 22, top: 6, width: 17, height: 17 }, each(true, false))
  for _ in 0..3 {
    lit = lit_pixels(edit world, view, asks_first)
    expect lit.size == if steps[0] == (4, 0) { 25 } else { 49 }
    expect lit.all(((x, y)) => max((x - 30).abs(), (y - 14).abs()) < 4)
  }

  _ = world.remove_wall(doors[0])
  expect lit_pixels(edit world, view, asks_first).has((33, 21))
}

test "ends that differ by a float's error make one corner, and a thief in it is lit" {
  east = Wall { from: Point(160, 60), to: Point(160, 139.999999) }
  south = Wall { from: Point(159.999999, 140.000001), to: Point(80, 140) }
  expect east.to == south.from
  var (world, _) = yard([torch_at(120.5, 100.5)], [east, south])
  expect world.light_at_xy(170.5, 150.5) == ambient_only
  cornered = world.light_at_xy(159.99, 139.99)
  expect cornered == Light { red: 201, green: 145, blue: 88 } and cornered?.brightness() == 155
}
