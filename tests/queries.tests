// Which pixel a query is about, and that it gives the light that the picture uses there.
import random
import ../lamp as lamps { black }
import ../model
import ../torchlight { Lamp, Light, Point, Wall, World, buffer_of }
import ./scenes { ambient_only, bright, small_lamp, torch_at, yard, yard_door }

test "any spot has the light that the picture gives its pixel" (seed: u64) {
  var rng = random.new(seed)
  (width, height) = (rng.below(40), rng.below(20))
  var world = World(width, height), lamps = List<Lamp>(), walls = List<Wall>()
  for index in 0..3 {
    lamps.push(model.any_lamp(edit rng, :finest, 30))
    walls.push(model.any_wall(edit rng, :halves, 30))
    _ = world.add_lamp(lamps[index])
    _ = world.add_wall(walls[index])
  }

  // The lamps start out unswept, and end up in the buffer.
  for _ in 0..3 {
    var answers = List<(Int, Light)>()
    for _ in 0..40 {
      (x, y) = (model.any_coordinate(edit rng, width), model.any_coordinate(edit rng, height))
      if (model.pixel_holding(x, width), model.pixel_holding(y, height))
          is (some(column), some(row)) {
        light = model.light(lamps, walls, black, column, row)
        expect world.light_at_xy(x, y) == light
        answers.push((row * width + column, light))
      } else {
        expect world.light_at_xy(x, y) is none
      }
    }

    var scene = List.filled(width * height, u32(0xff_ff_ff))
    world.shade(edit scene)
    for (index, light) in answers { expect scene[index] == model.shaded(0xff_ff_ff, light) }
  }
}

test "a thief pressed against the lit side of a door is lit" {
  var (world, _) = yard([torch_at(120, 100)], [yard_door])
  x = each(159.96, 159.98, F64(160).nextafter(0.0))
  expect world.light_at_xy(x, 100) == bright
  expect world.light_at_xy(160, 100) == ambient_only
  expect (bright.brightness(), ambient_only.brightness()) == (177, 11)
}

test "a thief pressed against the dark side of a door is hidden" {
  var (world, _) = yard([torch_at(200, 100)], [yard_door])
  expect world.light_at_xy(159.99, 100) == ambient_only
  expect world.light_at_xy(160, 100) == bright
}

test "a thief just above a wall has the light of his own side, before a picture and after" {
  var (world, _) = yard([torch_at(120, 100)], [Wall { from: Point(80, 140), to: Point(160, 140) }])
  var scene = List.filled(320 * 200, u32(0))
  for _ in 0..3 {
    expect world.light_at_xy(120, 139.99) == bright
    expect world.light_at_xy(120, 140) == ambient_only
    world.shade(edit scene)
  }
}

test "a spot just inside the world's edge has light" {
  var (world, _) = yard([torch_at(120, 100)], [yard_door])
  expect world.light_at_xy(319.98, 100) == ambient_only
  expect world.light_at_xy(120, 199.99) == Light { red: 90, green: 66, blue: 48 }
  zero = F64(0).copysign(each(1.0, -1.0))
  expect world.light_at_xy(zero, 100) == Light { red: 44, green: 34, blue: 32 }
}

test "a spot just outside the world's edge has none" {
  var (world, _) = yard([torch_at(120, 100)], [yard_door])
  (x, y) = each((320.0, 100.0), (120.0, 200.0), (-0.02, 100.0), (120.0, -0.001))
  expect world.light_at_xy(x, y) is none
}

test "a number that's far outside the world has no light, and nor does NaN" {
  var (world, _) = yard([torch_at(120, 100)], [yard_door])
  far = each(1_048_577.0, 4_294_967_296.0, 1e19, F64.max_value(), F64.infinity(), F64.nan())
  bad = each(far, -far)
  expect world.light_at_xy(bad, 100) is none and world.light_at_xy(120, bad) is none
}

test "a spot has its pixel's light, and one outside has none" {
  var world = World(4, 3)
  _ = world.add_lamp(Lamp { ..small_lamp, at: Point(0.5, 0.5), radius: 6 })
  expect world.light_at(each(Point(3, 2), Point(3.9375, 2.9375))) == buffer_of(edit world)[11]
  expect world.light_at(each(Point(-0.0625, 0), Point(0, -0.0625), Point(4, 0), Point(0, 3)))
    is none
}

test "a query by a Point is about where it was rounded to" {
  var (world, _) = yard([torch_at(120, 100)], [yard_door])
  expect world.light_at(Point(159.96, 100)) == bright
    and world.light_at(Point(159.98, 100)) == ambient_only
  expect world.light_at(Point(319.98, 100)) is none
  expect world.light_at(Point(-0.02, 100)) == Light { red: 44, green: 34, blue: 32 }
}
