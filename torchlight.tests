import random
import ./lamp as lamps { black }
import ./model { Spacing }
import ./tests/scenes {
  ajar, ambient_only, back_to_back, bright, closed_room, flashlight, full_circle, is_lit, list_at,
  listed, lit_pixels, long_wall, patrol, picture, rgb, shut, small_lamp, spark, torch_at, yard,
  yard_door,
}
import ./tests/trial as trials { Step, Trial, size }

// Every pixel of the light buffer, once all the lamps are in it.
pub fn buffer_of(edit world: World) -> List<Light?> {
  for _ in 0..2 { _ = picture(edit world) }
  width = world.width()
  List.filled_by(width * world.height(), at => world.lighting.buffer.pixel(at % width, at / width))
}

test "opening a door lets the light through" {
  var world = World(20, 10)
  door = world.add_wall(shut)
  _ = world.add_lamp(small_lamp)
  expect is_lit(edit world, 9, 5) and not is_lit(edit world, 10, 5)
  world.set_wall(door, ajar)
  expect is_lit(edit world, 10, 5) and not is_lit(edit world, 15, 0)
  expect world.remove_wall(door) == ajar
  expect is_lit(edit world, 15, 0)
}

test "a removed lamp or wall isn't mistaken for the one that takes its place" {
  var world = World(20, 10)
  (lamp, door) = (world.add_lamp(small_lamp), world.add_wall(shut))
  expect world.remove_lamp(lamp) == small_lamp and world.remove_wall(door) == shut
  (new_lamp, new_door) = (world.add_lamp(small_lamp), world.add_wall(ajar))
  expect world.lamp(lamp) is none and world.wall(door) is none
  expect world.remove_lamp(lamp) is none and world.remove_wall(door) is none
  expect world.set_lamp(lamp, small_lamp) fails Missing.lamp
  expect world.set_wall(door, shut) fails Missing.wall
  expect world.lamp(new_lamp) == small_lamp and world.wall(new_door) == ajar
}

test "a lamp that's removed after its walls and color changed leaves the light as it was" {
  var world = World(20, 10)
  _ = world.add_lamp(Lamp { ..small_lamp, at: Point(15, 2) })
  before = buffer_of(edit world)
  (lamp, door) = (world.add_lamp(small_lamp), world.add_wall(shut))
  expect buffer_of(edit world) != before
  _ = world.remove_wall(door)
  world.set_lamp(lamp, Lamp { ..small_lamp, color: Color(1, 2, 3) })
  _ = world.remove_lamp(lamp)
  expect buffer_of(edit world) == before
}

test "a spot has its pixel's light, and one outside has none" {
  var world = World(4, 3)
  _ = world.add_lamp(Lamp { ..small_lamp, at: Point(0.5, 0.5), radius: 6 })
  expect world.light_at(each(Point(3, 2), Point(3.9375, 2.9375))) == buffer_of(edit world)[11]
  expect world.light_at(each(Point(-0.0625, 0), Point(0, -0.0625), Point(4, 0), Point(0, 3)))
    is none
}

test "a world with no pixels has no light" {
  var world = World(each(0, 5), 0), scene = List<u32>()
  _ = world.add_lamp(small_lamp)
  world.shade(edit scene)
  expect world.light_at(Point(0, 0)) is none
}

test "a thief pressed against the lit side of a door is lit" {
  var (world, _) = yard([torch_at(120, 100)], [yard_door])
  x = each(159.96, 159.98, F64(160).nextafter(0.0))
  expect world.light_at_xy(x, 100) == bright
  expect world.light_at_xy(160, 100) == ambient_only
  expect (bright.brightness(), ambient_only.brightness()) == (177, 11)
}

test "a thief pressed against the dark side of a door is hidden" {
  var (world, _) = yard([torch_at(200, 100)], [yard_door])
  expect world.light_at_xy(159.99, 100) == ambient_only
  expect world.light_at_xy(160, 100) == bright
}

test "a thief just above a wall has the light of his own side, before a picture and after" {
  var (world, _) = yard([torch_at(120, 100)], [Wall { from: Point(80, 140), to: Point(160, 140) }])
  var scene = List.filled(320 * 200, u32(0))
  for _ in 0..3 {
    expect world.light_at_xy(120, 139.99) == bright
    expect world.light_at_xy(120, 140) == ambient_only
    world.shade(edit scene)
  }
}

test "a spot just inside the world's edge has light" {
  var (world, _) = yard([torch_at(120, 100)], [yard_door])
  expect world.light_at_xy(319.98, 100) == ambient_only
  expect world.light_at_xy(120, 199.99) == Light { red: 90, green: 66, blue: 48 }
  zero = F64(0).copysign(each(1.0, -1.0))
  expect world.light_at_xy(zero, 100) == Light { red: 44, green: 34, blue: 32 }
}

test "a spot just outside the world's edge has none" {
  var (world, _) = yard([torch_at(120, 100)], [yard_door])
  (x, y) = each((320.0, 100.0), (120.0, 200.0), (-0.02, 100.0), (120.0, -0.001))
  expect world.light_at_xy(x, y) is none
}

test "ends that differ by a float's error make one corner, and a thief in it is lit" {
  east = Wall { from: Point(160, 60), to: Point(160, 139.999999) }
  south = Wall { from: Point(159.999999, 140.000001), to: Point(80, 140) }
  expect east.to == south.from
  var (world, _) = yard([torch_at(120.5, 100.5)], [east, south])
  expect world.light_at_xy(170.5, 150.5) == ambient_only
  cornered = world.light_at_xy(159.99, 139.99)
  expect cornered == Light { red: 201, green: 145, blue: 88 } and cornered?.brightness() == 155
}

test "a lamp that's rounded onto a door lights neither side" {
  var (world, _) = yard([torch_at(159.98, 100)], [yard_door])
  expect world.light_at_xy(each(150.0, 170.0), 100) == ambient_only
}

test "a pixel whose center is on a wall is dark from both sides" {
  wall = Wall { from: Point(160.5, 60), to: Point(160.5, 140) }
  var (world, _) = yard([torch_at(each(120.0, 200.0), 100)], [wall])
  expect world.light_at_xy(each(160.0, 160.5, 160.99), 100) == ambient_only
}

test "a number that's far outside the world has no light, and nor does NaN" {
  var (world, _) = yard([torch_at(120, 100)], [yard_door])
  far = each(1_048_577.0, 4_294_967_296.0, 1e19, F64.max_value(), F64.infinity(), F64.nan())
  bad = each(far, -far)
  expect world.light_at_xy(bad, 100) is none and world.light_at_xy(120, bad) is none
}

test "a query by a Point is about where it was rounded to" {
  var (world, _) = yard([torch_at(120, 100)], [yard_door])
  expect world.light_at(Point(159.96, 100)) == bright
    and world.light_at(Point(159.98, 100)) == ambient_only
  expect world.light_at(Point(319.98, 100)) is none
  expect world.light_at(Point(-0.02, 100)) == Light { red: 44, green: 34, blue: 32 }
}

test "any spot has the light that the picture gives its pixel" (seed: u64) {
  var rng = random.new(seed)
  (width, height) = (rng.below(40), rng.below(20))
  var world = World(width, height), lamps = List<Lamp>(), walls = List<Wall>()
  for index in 0..3 {
    lamps.push(model.any_lamp(edit rng, :finest, 30))
    walls.push(model.any_wall(edit rng, :halves, 30))
    _ = world.add_lamp(lamps[index])
    _ = world.add_wall(walls[index])
  }

  // The lamps start out unswept, and end up in the buffer.
  for _ in 0..3 {
    var answers = List<(Int, Light)>()
    for _ in 0..40 {
      (x, y) = (model.any_coordinate(edit rng, width), model.any_coordinate(edit rng, height))
      if (model.pixel_holding(x, width), model.pixel_holding(y, height))
          is (some(column), some(row)) {
        light = model.light(lamps, walls, black, column, row)
        expect world.light_at_xy(x, y) == light
        answers.push((row * width + column, light))
      } else {
        expect world.light_at_xy(x, y) is none
      }
    }

    var scene = List.filled(width * height, u32(0xff_ff_ff))
    world.shade(edit scene)
    for (index, light) in answers { expect scene[index] == model.shaded(0xff_ff_ff, light) }
  }
}

test "after any changes, the light is what the plain version gives" (steps: List<Step>, seed: u64) {
  spacing = each(Spacing.all)
  var rng = random.new(seed), trial = Trial()
  for step in [Step.add_lamp, :add_lamp, :add_wall, :add_wall, :look] {
    trial.apply(step, edit rng, spacing)
  }

  for step in steps { trial.apply(step, edit rng, spacing) }
  trial.apply(:look, edit rng, spacing)

  for id in trial.lamps.keys() { trial.remove_lamp(id) }
  trial.set_ambient(black)
  var emptied = copy trial.world
  expect buffer_of(edit emptied)
    == List<Light?>.filled(size * size, Light { red: 0, green: 0, blue: 0 })
}

// This is large enough for many cells of the index, and many bands and blocks of the buffer.
test "in a large level, sampled pixels have the plain version's light" (seed: u64) {
  var rng = random.new(seed), trial = Trial(300, 200)
  for _ in 0..3 {
    for _ in 0..20 {
      wall = model.any_wall(edit rng, :halves, 300)
      trial.add_wall(wall)
    }

    for _ in 0..4 {
      lamp = Lamp { ..model.any_lamp(edit rng, :halves, 300), radius: rng.below(120) }
      _ = trial.add_lamp(lamp)
    }

    for step in [Step.remove_wall, :move_wall, :remove_lamp] {
      trial.apply(step, edit rng, :halves)
    }

    for _ in 0..500 { trial.check_query(rng.below(300), rng.below(200)) }
  }
}

test "the widest and tallest worlds are lit from their far end" {
  set_time_limit(120s)
  (far, is_wide) = (F64(1 << 20), each(true, false))
  var world = if is_wide { World(1 << 20, 2) } else { World(2, 1 << 20) }
  at = if is_wide { Point(far, 0) } else { Point(0, far) }
  lamp = Lamp { at, radius: 1 << 20, color: small_lamp.color }

  // This crosses the world a quarter of the way along.
  (from, to) = if is_wide {
    (Point(far, far), Point(-far / 2.0, -far))
  } else {
    (Point(far, far), Point(-far, -far / 2.0))
  }

  wall = Wall { from, to }
  _ = world.add_lamp(lamp)
  _ = world.add_wall(wall)
  for along in 0..1 << 20 by 4099 {
    (x, y) = if is_wide { (along, 1) } else { (1, along) }
    expect world.light_at(model.center(x, y)) == model.light([lamp], [wall], black, x, y)
  }
}

fn gray(level: u32) -> Light { Light { red: level, green: level, blue: level } }

// Lamps are swept and settled 512 at a time. Each adds 1, so a lost one shows in the count.
test "every lamp of a crowd goes into the buffer, and comes out of it" {
  count = each(511, 512, 513, 600, 1100)
  var world = World(1, 1)
  ids = List.filled_by(count, _ => world.add_lamp(spark))
  expect buffer_of(edit world) == [gray(u32(count))]
  expect world.light_at(spark.at) == gray(u32(count))
  for id in ids[1..] { _ = world.remove_lamp(id) }
  expect world.light_at(spark.at) == gray(1)
  expect buffer_of(edit world) == [gray(1)]
}

// A cell of the grid with 32 lamps or more is cleared in another way.
test "lamps that leave a crowd and come back are each counted once" {
  (count, movers) = (each(31, 32, 33, 40), each(1, 3))
  var world = World(400, 1)
  ids = List.filled_by(count, _ => world.add_lamp(spark))
  expect world.light_at(spark.at) == gray(u32(count))
  for id in ids[..movers] { world.set_lamp(id, Lamp { ..spark, at: Point(390.5, 0.5) }) }
  expect world.light_at(spark.at) == gray(u32(count - movers))
  for id in ids[..movers] { world.set_lamp(id, spark) }
  expect world.light_at(spark.at) == gray(u32(count))
  expect world.light_at(Point(390.5, 0.5)) == gray(0)
}

// This doesn't use the model. Rays through the diamond's corners run along rows and columns of
// pixels' centers, and those through the square's run along diagonals.
test "no light gets through a room's corners, whichever way it's asked for" {
  steps = each([(4, 0), (0, 4), (-4, 0), (0, -4)], [(4, 4), (-4, 4), (-4, -4), (4, -4)])
  corners = steps.map(((x, y)) => model.center(30 + x, 14 + y))
  var world = World(50, 30)
  doors = closed_room(corners).map(wall => world.add_wall(wall))
  lamp = Lamp { at: model.center(30, 14), radius: 99, color: Color(255, 255, 255) }
  id = world.add_lamp(lamp)
  for (x, y) in steps {
    // Each query here is one of the first since the lamp moved, so it follows a ray.
    world.set_lamp(id, Lamp { ..lamp, radius: 99 + x + 2 * y })
    expect is_lit(edit world, 30 + x / 2, 14 + y / 2)
      and not is_lit(edit world, 30 + 2 * x, 14 + 2 * y)
  }

  (view, asks_first) = (View { left: 22, top: 6, width: 17, height: 17 }, each(true, false))
  for _ in 0..3 {
    lit = lit_pixels(edit world, view, asks_first)
    expect lit.size == if steps[0] == (4, 0) { 25 } else { 49 }
    expect lit.all(((x, y)) => max((x - 30).abs(), (y - 14).abs()) < 4)
  }

  _ = world.remove_wall(doors[0])
  expect lit_pixels(edit world, view, asks_first).has((33, 21))
}

test "a map that's drawn a screen at a time doesn't all stay in the buffer" {
  var world = World(8 * 1280, 8 * 720), scene = List.filled(1280 * 720, u32(0))
  for n in 0..8 * 8 {
    view = View { left: n % 8 * 1280, top: n / 8 * 720, width: 1280, height: 720 }
    world.shade_view(edit scene, view)
  }

  expect not world.lighting.buffer.has_pixel(0, 0)
}

test "the largest world is lit in its far corner" {
  far = geometry.max_pixels
  var trial = Trial(far, far)
  lamp = Lamp { ..small_lamp, at: model.center(far - 9, far - 9) }
  wall = Wall { from: model.center(far - 5, far - 12), to: model.center(far - 4, far - 3) }
  _ = trial.add_lamp(lamp)
  trial.add_wall(wall)
  for _ in 0..2 {
    trial.check_view(View { left: far - 20, top: far - 20, width: 20, height: 20 })
  }
}

test "a flashlight is listed in front of a door, and not behind it" {
  var (world, ids) = yard([flashlight(0, 90)])
  _ = world.add_wall(yard_door)
  for _ in 0..3 {
    expect list_at(edit world, 159.98, 100) == [listed(ids[0], 222, 157, 79)]
    expect list_at(edit world, 180, 100).is_empty()
    _ = picture(edit world)
  }
}

test "no spot lists two beams that meet edge to edge" {
  var (world, _) = yard(full_circle)
  for n in 0..320 * 200 {
    expect list_at(edit world, F64(n % 320), F64(n / 320)).size <= 1
  }
}

test "the brightest lamp is listed first, and in a tie the one that was added earlier" {
  var (world, ids) = yard(patrol)
  (t, a, b) = (ids[0], ids[1], ids[2])
  expect world.light_at_xy(160, 100) == rgb(506, 433, 411)
  expect list_at(edit world, 160, 100)
    == [listed(a, 220, 156, 78), listed(b, 220, 156, 78), listed(t, 56, 111, 235)]
  expect list_at(edit world, 170, 100)
    == [listed(b, 235, 166, 83), listed(a, 202, 143, 71), listed(t, 51, 102, 216)]

  // The new lamp takes the old one's slot.
  _ = world.remove_lamp(a)
  _ = picture(edit world)
  new_a = world.add_lamp(patrol[1])
  expect list_at(edit world, 160, 100).map(lit => lit.id) == [b, new_a, t]
}

test "a lamp is listed just if it adds something, and a spot outside the world has no list" {
  var (world, ids) = yard(patrol)
  expect list_at(edit world, 265, 100) == [listed(ids[1], 1, 0, 0)]
  expect list_at(edit world, 266, 100).is_empty() and list_at(edit world, 10, 10).is_empty()
  bad = each(320.0, -0.02, 1e19, F64.infinity(), F64.nan())
  expect world.lamps_at_xy(bad, 100) is none and world.lamps_at_xy(100, bad) is none
}

// These are so dim that most tie, though their colors differ.
test "ties keep the order of adding, as a crowd of lamps comes and goes" (seed: u64) {
  var rng = random.new(seed), trial = Trial()
  for _ in 0..60 {
    lamp = Lamp { ..spark, color: Color(u8(rng.below(3)), u8(rng.below(3)), u8(rng.below(3))) }
    _ = trial.add_lamp(lamp)
    trial.apply([Step.remove_lamp, :aim_lamp, :resize_lamp, :ask][rng.below(4)], edit rng, :centers)
    if rng.below(8) == 0 { _ = trial.picture() }
    if rng.below(4) == 0 { trial.check_list(0, 0) }
  }
}

test "lamps on either side of a wall are each listed on their own side" {
  var (world, ids) = yard(back_to_back, [long_wall])
  for _ in 0..3 {
    expect list_at(edit world, 159, 100) == [listed(ids[0], 255, 180, 90)]
    expect list_at(edit world, 160, 100) == [listed(ids[1], 60, 120, 255)]
    _ = picture(edit world)
  }
}
