import random
import ./lamp as lamps { black }
import ./model { Spacing }
import ./tests/scenes {
  ajar, ambient_only, back_to_back, bright, check_spots, closed_room, dark, flashlight, full_circle,
  is_lit, list_at, listed, lit_pixels, long_wall, mounted_torch, patrol, picture, rgb, room, shut,
  small_lamp, spark, torch_at, unmounted_torch, yard, yard_door,
}
import ./tests/trial as trials { Step, Trial, size }

// Every pixel of the light buffer, once all the lamps are in it.
pub fn buffer_of(edit world: World) -> List<Light?> {
  for _ in 0..2 { _ = picture(edit world) }
  width = world.width()
  List.filled_by(width * world.height(), at => world.lighting.buffer.pixel(at % width, at / width))
}

test "opening a door lets the light through" {
  var world = World(20, 10)
  door = world.add_wall(shut)
  _ = world.add_lamp(small_lamp)
  expect is_lit(edit world, 9, 5) and not is_lit(edit world, 10, 5)
  world.set_wall(door, ajar)
  expect is_lit(edit world, 10, 5) and not is_lit(edit world, 15, 0)
  expect world.remove_wall(door) == ajar
  expect is_lit(edit world, 15, 0)
}

test "a removed lamp or wall isn't mistaken for the one that takes its place" {
  var world = World(20, 10)
  (lamp, door) = (world.add_lamp(small_lamp), world.add_wall(shut))
  expect world.remove_lamp(lamp) == small_lamp and world.remove_wall(door) == shut
  (new_lamp, new_door) = (world.add_lamp(small_lamp), world.add_wall(ajar))
  expect world.lamp(lamp) is none and world.wall(door) is none
  expect world.remove_lamp(lamp) is none and world.remove_wall(door) is none
  expect world.set_lamp(lamp, small_lamp) fails Missing.lamp
  expect world.set_wall(door, shut) fails Missing.wall
  expect world.lamp(new_lamp) == small_lamp and world.wall(new_door) == ajar
}

test "a lamp that's removed after its walls and color changed leaves the light as it was" {
  var world = World(20, 10)
  _ = world.add_lamp(Lamp { ..small_lamp, at: Point(15, 2) })
  before = buffer_of(edit world)
  (lamp, door) = (world.add_lamp(small_lamp), world.add_wall(shut))
  expect buffer_of(edit world) != before
  _ = world.remove_wall(door)
  world.set_lamp(lamp, Lamp { ..small_lamp, color: Color(1, 2, 3) })
  _ = world.remove_lamp(lamp)
  expect buffer_of(edit world) == before
}

test "a spot has its pixel's light, and one outside has none" {
  var world = World(4, 3)
  _ = world.add_lamp(Lamp { ..small_lamp, at: Point(0.5, 0.5), radius: 6 })
  expect world.light_at(each(Point(3, 2), Point(3.9375, 2.9375))) == buffer_of(edit world)[11]
  expect world.light_at(each(Point(-0.0625, 0), Point(0, -0.0625), Point(4, 0), Point(0, 3)))
    is none
}

test "a world with no pixels has no light" {
  var world = World(each(0, 5), 0), scene = List<u32>()
  _ = world.add_lamp(small_lamp)
  world.shade(edit scene)
  expect world.light_at(Point(0, 0)) is none
}

test "a thief pressed against the lit side of a door is lit" {
  var (world, _) = yard([torch_at(120, 100)], [yard_door])
  x = each(159.96, 159.98, F64(160).nextafter(0.0))
  expect world.light_at_xy(x, 100) == bright
  expect world.light_at_xy(160, 100) == ambient_only
  expect (bright.brightness(), ambient_only.brightness()) == (177, 11)
}

test "a thief pressed against the dark side of a door is hidden" {
  var (world, _) = yard([torch_at(200, 100)], [yard_door])
  expect world.light_at_xy(159.99, 100) == ambient_only
  expect world.light_at_xy(160, 100) == bright
}

test "a thief just above a wall has the light of his own side, before a picture and after" {
  var (world, _) = yard([torch_at(120, 100)], [Wall { from: Point(80, 140), to: Point(160, 140) }])
  var scene = List.filled(320 * 200, u32(0))
  for _ in 0..3 {
    expect world.light_at_xy(120, 139.99) == bright
    expect world.light_at_xy(120, 140) == ambient_only
    world.shade(edit scene)
  }
}

test "a spot just inside the world's edge has light" {
  var (world, _) = yard([torch_at(120, 100)], [yard_door])
  expect world.light_at_xy(319.98, 100) == ambient_only
  expect world.light_at_xy(120, 199.99) == Light { red: 90, green: 66, blue: 48 }
  zero = F64(0).copysign(each(1.0, -1.0))
  expect world.light_at_xy(zero, 100) == Light { red: 44, green: 34, blue: 32 }
}

test "a spot just outside the world's edge has none" {
  var (world, _) = yard([torch_at(120, 100)], [yard_door])
  (x, y) = each((320.0, 100.0), (120.0, 200.0), (-0.02, 100.0), (120.0, -0.001))
  expect world.light_at_xy(x, y) is none
}

test "ends that differ by a float's error make one corner, and a thief in it is lit" {
  east = Wall { from: Point(160, 60), to: Point(160, 139.999999) }
  south = Wall { from: Point(159.999999, 140.000001), to: Point(80, 140) }
  expect east.to == south.from
  var (world, _) = yard([torch_at(120.5, 100.5)], [east, south])
  expect world.light_at_xy(170.5, 150.5) == ambient_only
  cornered = world.light_at_xy(159.99, 139.99)
  expect cornered == Light { red: 201, green: 145, blue: 88 } and cornered?.brightness() == 155
}

test "a lamp that's rounded onto a door lights neither side" {
  var (world, _) = yard([torch_at(159.98, 100)], [yard_door])
  expect world.light_at_xy(each(150.0, 170.0), 100) == ambient_only
}

test "a pixel whose center is on a wall is dark from both sides" {
  wall = Wall { from: Point(160.5, 60), to: Point(160.5, 140) }
  var (world, _) = yard([torch_at(each(120.0, 200.0), 100)], [wall])
  expect world.light_at_xy(each(160.0, 160.5, 160.99), 100) == ambient_only
}

test "a number that's far outside the world has no light, and nor does NaN" {
  var (world, _) = yard([torch_at(120, 100)], [yard_door])
  far = each(1_048_577.0, 4_294_967_296.0, 1e19, F64.max_value(), F64.infinity(), F64.nan())
  bad = each(far, -far)
  expect world.light_at_xy(bad, 100) is none and world.light_at_xy(120, bad) is none
}

test "a query by a Point is about where it was rounded to" {
  var (world, _) = yard([torch_at(120, 100)], [yard_door])
  expect world.light_at(Point(159.96, 100)) == bright
    and world.light_at(Point(159.98, 100)) == ambient_only
  expect world.light_at(Point(319.98, 100)) is none
  expect world.light_at(Point(-0.02, 100)) == Light { red: 44, green: 34, blue: 32 }
}

test "any spot has the light that the picture gives its pixel" (seed: u64) {
  var rng = random.new(seed)
  (width, height) = (rng.below(40), rng.below(20))
  var world = World(width, height), lamps = List<Lamp>(), walls = List<Wall>()
  for index in 0..3 {
    lamps.push(model.any_lamp(edit rng, :finest, 30))
    walls.push(model.any_wall(edit rng, :halves, 30))
    _ = world.add_lamp(lamps[index])
    _ = world.add_wall(walls[index])
  }

  // The lamps start out unswept, and end up in the buffer.
  for _ in 0..3 {
    var answers = List<(Int, Light)>()
    for _ in 0..40 {
      (x, y) = (model.any_coordinate(edit rng, width), model.any_coordinate(edit rng, height))
      if (model.pixel_holding(x, width), model.pixel_holding(y, height))
          is (some(column), some(row)) {
        light = model.light(lamps, walls, black, column, row)
        expect world.light_at_xy(x, y) == light
        answers.push((row * width + column, light))
      } else {
        expect world.light_at_xy(x, y) is none
      }
    }

    var scene = List.filled(width * height, u32(0xff_ff_ff))
    world.shade(edit scene)
    for (index, light) in answers { expect scene[index] == model.shaded(0xff_ff_ff, light) }
  }
}

test "after any changes, the light is what the plain version gives" (steps: List<Step>, seed: u64) {
  spacing = each(Spacing.all)
  var rng = random.new(seed), trial = Trial()
  for step in [Step.add_lamp, :add_lamp, :add_wall, :add_wall, :look] {
    trial.apply(step, edit rng, spacing)
  }

  for step in steps { trial.apply(step, edit rng, spacing) }
  trial.apply(:look, edit rng, spacing)

  for id in trial.lamps.keys() { trial.remove_lamp(id) }
  trial.set_ambient(black)
  var emptied = copy trial.world
  expect buffer_of(edit emptied)
    == List<Light?>.filled(size * size, Light { red: 0, green: 0, blue: 0 })
}

// This is large enough for many cells of the index, and many bands and blocks of the buffer.
test "in a large level, sampled pixels have the plain version's light" (seed: u64) {
  var rng = random.new(seed), trial = Trial(300, 200)
  for _ in 0..3 {
    for _ in 0..20 {
      wall = model.any_wall(edit rng, :halves, 300)
      trial.add_wall(wall)
    }

    for _ in 0..4 {
      lamp = Lamp { ..model.any_lamp(edit rng, :halves, 300), radius: rng.below(120) }
      _ = trial.add_lamp(lamp)
    }

    for step in [Step.remove_wall, :move_wall, :remove_lamp] {
      trial.apply(step, edit rng, :halves)
    }

    for _ in 0..500 { trial.check_query(rng.below(300), rng.below(200)) }
  }
}

test "the widest and tallest worlds are lit from their far end" {
  set_time_limit(120s)
  (far, is_wide) = (F64(1 << 20), each(true, false))
  var world = if is_wide { World(1 << 20, 2) } else { World(2, 1 << 20) }
  at = if is_wide { Point(far, 0) } else { Point(0, far) }
  lamp = Lamp { at, radius: 1 << 20, color: small_lamp.color }

  // This crosses the world a quarter of the way along.
  (from, to) = if is_wide {
    (Point(far, far), Point(-far / 2.0, -far))
  } else {
    (Point(far, far), Point(-far, -far / 2.0))
  }

  wall = Wall { from, to }
  _ = world.add_lamp(lamp)
  _ = world.add_wall(wall)
  for along in 0..1 << 20 by 4099 {
    (x, y) = if is_wide { (along, 1) } else { (1, along) }
    expect world.light_at(model.center(x, y)) == model.light([lamp], [wall], black, x, y)
  }
}

fn gray(level: u32) -> Light { Light { red: level, green: level, blue: level } }

// Lamps are swept and settled 512 at a time. Each adds 1, so a lost one shows in the count.
test "every lamp of a crowd goes into the buffer, and comes out of it" {
  count = each(511, 512, 513, 600, 1100)
  var world = World(1, 1)
  ids = List.filled_by(count, _ => world.add_lamp(spark))
  expect buffer_of(edit world) == [gray(u32(count))]
  expect world.light_at(spark.at) == gray(u32(count))
  for id in ids[1..] { _ = world.remove_lamp(id) }
  expect world.light_at(spark.at) == gray(1)
  expect buffer_of(edit world) == [gray(1)]
}

// A cell of the grid with 32 lamps or more is cleared in another way.
test "lamps that leave a crowd and come back are each counted once" {
  (count, movers) = (each(31, 32, 33, 40), each(1, 3))
  var world = World(400, 1)
  ids = List.filled_by(count, _ => world.add_lamp(spark))
  expect world.light_at(spark.at) == gray(u32(count))
  for id in ids[..movers] { world.set_lamp(id, Lamp { ..spark, at: Point(390.5, 0.5) }) }
  expect world.light_at(spark.at) == gray(u32(count - movers))
  for id in ids[..movers] { world.set_lamp(id, spark) }
  expect world.light_at(spark.at) == gray(u32(count))
  expect world.light_at(Point(390.5, 0.5)) == gray(0)
}

// This doesn't use the model. Rays through the diamond's corners run along rows and columns of
// pixels' centers, and those through the square's run along diagonals.
test "no light gets through a room's corners, whichever way it's asked for" {
  steps = each([(4, 0), (0, 4), (-4, 0), (0, -4)], [(4, 4), (-4, 4), (-4, -4), (4, -4)])
  corners = steps.map(((x, y)) => model.center(30 + x, 14 + y))
  var world = World(50, 30)
  doors = closed_room(corners).map(wall => world.add_wall(wall))
  lamp = Lamp { at: model.center(30, 14), radius: 99, color: Color(255, 255, 255) }
  id = world.add_lamp(lamp)
  for (x, y) in steps {
    // Each query here is one of the first since the lamp moved, so it follows a ray.
    world.set_lamp(id, Lamp { ..lamp, radius: 99 + x + 2 * y })
    expect is_lit(edit world, 30 + x / 2, 14 + y / 2)
      and not is_lit(edit world, 30 + 2 * x, 14 + 2 * y)
  }

  (view, asks_first) = (View { left: 22, top: 6, width: 17, height: 17 }, each(true, false))
  for _ in 0..3 {
    lit = lit_pixels(edit world, view, asks_first)
    expect lit.size == if steps[0] == (4, 0) { 25 } else { 49 }
    expect lit.all(((x, y)) => max((x - 30).abs(), (y - 14).abs()) < 4)
  }

  _ = world.remove_wall(doors[0])
  expect lit_pixels(edit world, view, asks_first).has((33, 21))
}

test "a map that's drawn a screen at a time doesn't all stay in the buffer" {
  var world = World(8 * 1280, 8 * 720), scene = List.filled(1280 * 720, u32(0))
  for n in 0..8 * 8 {
    view = View { left: n % 8 * 1280, top: n / 8 * 720, width: 1280, height: 720 }
    world.shade_view(edit scene, view)
  }

  expect not world.lighting.buffer.has_pixel(0, 0)
}

test "the largest world is lit in its far corner" {
  far = geometry.max_pixels
  var trial = Trial(far, far)
  lamp = Lamp { ..small_lamp, at: model.center(far - 9, far - 9) }
  wall = Wall { from: model.center(far - 5, far - 12), to: model.center(far - 4, far - 3) }
  _ = trial.add_lamp(lamp)
  trial.add_wall(wall)
  for _ in 0..2 {
    trial.check_view(View { left: far - 20, top: far - 20, width: 20, height: 20 })
  }
}

test "a beam has its first edge and the lamp's own pixel, and not its last edge" {
  var (world, _) = yard([flashlight(0, 90)])
  check_spots(edit world, [
    (160, 100, rgb(230, 166, 98)),
    (150, 129, rgb(227, 164, 97)),
    (120, 100, rgb(265, 190, 110)),
    (150, 70, rgb(226, 163, 97)),
    (150, 130, ambient_only),
    (150, 69, ambient_only),
    (80, 100, ambient_only),
  ])
}

test "a beam that faces -270 shines toward greater y, and not on its own pixel" {
  var (world, _) = yard([flashlight(-270, 60.01)])
  lit = rgb(219, 158, 94)
  check_spots(edit world, [
    (143, 140, lit),
    (97, 140, lit),
    (144, 140, ambient_only),
    (96, 140, ambient_only),
    (120, 100, ambient_only),
  ])
}

test "a beam may be wider than half a turn" {
  var (world, _) = yard([flashlight(180, 270)])
  lit = rgb(230, 166, 98)
  check_spots(edit world, [
    (80, 100, lit),
    (120, 60, lit),
    (150, 130, rgb(226, 163, 97)),
    (150, 70, ambient_only),
    (160, 100, ambient_only),
  ])
}

test "a door stops a beam until it swings open" {
  var (world, _) = yard([flashlight(0, 90)])
  door = world.add_wall(yard_door)
  expect world.light_at_xy(159.98, 100) == rgb(232, 167, 99)
  check_spots(edit world, [(180, 100, ambient_only)])
  world.set_wall(door, Wall { from: Point(160, 60), to: Point(240, 60) })
  check_spots(edit world, [(180, 100, rgb(190, 137, 84))])
}

test "three beams that make a full turn are like no beam, and so is one of width 360" {
  var (whole, _) = yard([Lamp { ..flashlight(0, 0), beam: none }])
  var (parts, _) = if each(true, false) { yard(full_circle) } else { yard([flashlight(17, 360)]) }
  expect buffer_of(edit parts) == buffer_of(edit whole)
}

test "a beam of width 0 lights nothing" {
  var (world, _) = yard([flashlight(each(0.0, 17.0, 180.0), 0)])
  expect buffer_of(edit world).all(light => light == ambient_only)
}

// This doesn't use the model's light.
test "however a full turn is cut into beams, no pixel is missed or lit twice" (seed: u64) {
  spacing = each(Spacing.centers, :finest, :vast)
  var rng = random.new(seed), whole = World(size, size)
  for _ in 0..rng.below(4) { _ = whole.add_wall(model.any_wall(edit rng, spacing, size)) }
  var parts = copy whole
  lamp = model.any_lamp(edit rng, spacing, size)
  _ = whole.add_lamp(lamp)

  var edge = model.any_beam(edit rng).facing(), rest = 360.0
  while rest > 0.0 {
    // In whole eighths of a degree, so that the facing isn't rounded.
    width = min((model.any_beam(edit rng).width() * 4.0).ceil() / 8.0, rest)
    _ = parts.add_lamp(Lamp { ..lamp, beam: Beam(edge + width / 2.0, width) })
    edge += width
    rest -= width
  }

  expect buffer_of(edit parts) == buffer_of(edit whole)
}

test "as beams turn and walls move, the light and the counts are the plain version's" (seed: u64) {
  spacing = each(Spacing.coarse, :finest)
  var rng = random.new(seed), trial = Trial()
  for step in [Step.add_lamp, :aim_lamp, :add_wall, :add_wall] {
    trial.apply(step, edit rng, spacing)
  }

  for _ in 0..8 {
    trial.apply([Step.aim_lamp, :move_wall, :recolor_lamp][rng.below(3)], edit rng, spacing)
    for _ in 0..3 {
      trial.apply([Step.ask, :glance, :update][rng.below(3)], edit rng, spacing)
    }
  }

  trial.apply(:look, edit rng, spacing)
}

test "a flashlight is listed in front of a door, and not behind it" {
  var (world, ids) = yard([flashlight(0, 90)])
  _ = world.add_wall(yard_door)
  for _ in 0..3 {
    expect list_at(edit world, 159.98, 100) == [listed(ids[0], 222, 157, 79)]
    expect list_at(edit world, 180, 100).is_empty()
    _ = picture(edit world)
  }
}

test "no spot lists two beams that meet edge to edge" {
  var (world, _) = yard(full_circle)
  for n in 0..320 * 200 {
    expect list_at(edit world, F64(n % 320), F64(n / 320)).size <= 1
  }
}

test "the brightest lamp is listed first, and in a tie the one that was added earlier" {
  var (world, ids) = yard(patrol)
  (t, a, b) = (ids[0], ids[1], ids[2])
  expect world.light_at_xy(160, 100) == rgb(506, 433, 411)
  expect list_at(edit world, 160, 100)
    == [listed(a, 220, 156, 78), listed(b, 220, 156, 78), listed(t, 56, 111, 235)]
  expect list_at(edit world, 170, 100)
    == [listed(b, 235, 166, 83), listed(a, 202, 143, 71), listed(t, 51, 102, 216)]

  // The new lamp takes the old one's slot.
  _ = world.remove_lamp(a)
  _ = picture(edit world)
  new_a = world.add_lamp(patrol[1])
  expect list_at(edit world, 160, 100).map(lit => lit.id) == [b, new_a, t]
}

test "a lamp is listed just if it adds something, and a spot outside the world has no list" {
  var (world, ids) = yard(patrol)
  expect list_at(edit world, 265, 100) == [listed(ids[1], 1, 0, 0)]
  expect list_at(edit world, 266, 100).is_empty() and list_at(edit world, 10, 10).is_empty()
  bad = each(320.0, -0.02, 1e19, F64.infinity(), F64.nan())
  expect world.lamps_at_xy(bad, 100) is none and world.lamps_at_xy(100, bad) is none
}

// These are so dim that most tie, though their colors differ.
test "ties keep the order of adding, as a crowd of lamps comes and goes" (seed: u64) {
  var rng = random.new(seed), trial = Trial()
  for _ in 0..60 {
    lamp = Lamp { ..spark, color: Color(u8(rng.below(3)), u8(rng.below(3)), u8(rng.below(3))) }
    _ = trial.add_lamp(lamp)
    trial.apply([Step.remove_lamp, :aim_lamp, :resize_lamp, :ask][rng.below(4)], edit rng, :centers)
    if rng.below(8) == 0 { _ = trial.picture() }
    if rng.below(4) == 0 { trial.check_list(0, 0) }
  }
}

test "on no wall, a mounted lamp is like a beam of half a turn" (seed: u64) {
  spacing = each(Spacing.centers, :finest, :vast)
  var rng = random.new(seed), mounted = World(size, size)
  (lamp, mount) = (model.any_lamp(edit rng, spacing, size), model.any_mount(edit rng))
  for _ in 0..rng.below(4) {
    wall = model.any_wall(edit rng, spacing, size)
    if not wall.touches(lamp.at) { _ = mounted.add_wall(wall) }
  }

  var beamed = copy mounted
  _ = mounted.add_lamp(Lamp { ..lamp, mount })
  _ = beamed.add_lamp(Lamp { ..lamp, beam: Beam(mount.facing(), 180) })
  expect buffer_of(edit mounted) == buffer_of(edit beamed)
}

test "a torch on its wall lights the room, until its mount is taken away" {
  var (world, ids) = yard([mounted_torch(180)], [long_wall])
  check_spots(edit world, [
    (159, 100, rgb(265, 190, 110)),
    (120, 100, bright),
    (159, 40, rgb(191, 138, 84)),
    (160, 100, ambient_only),
    (200, 100, ambient_only),
  ])

  world.set_lamp(ids[0], unmounted_torch)
  expect buffer_of(edit world).all(light => light == ambient_only)
}

test "a torch that's mounted toward 720.01 lights the wall's other side" {
  var (world, ids) = yard([mounted_torch(720.01)], [long_wall])
  expect world.lamp(ids[0])?.mount?.facing() == 0.0
  check_spots(edit world, [
    (160, 100, rgb(265, 190, 110)),
    (199, 100, bright),
    (159, 100, ambient_only),
  ])
}

test "other walls shade a mounted torch as ever" {
  screen = Wall { from: Point(130, 90), to: Point(130, 110) }
  var (world, _) = yard([mounted_torch(180)], [long_wall, screen])
  check_spots(edit world, [
    (131, 100, rgb(247, 178, 104)),
    (120, 60, rgb(199, 144, 87)),
    (120, 100, ambient_only),
  ])
}

test "a torch may hang on a slanted wall, and centers on that wall stay dark" {
  var (world, _) = yard([mounted_torch(135)], [Wall { from: Point(100, 40), to: Point(220, 160) }])
  lit = rgb(248, 178, 104)
  check_spots(edit world, [
    (140, 120, lit),
    (179, 120, lit),
    (181, 120, ambient_only),
    (180, 80, ambient_only),
    (180, 120, ambient_only),
  ])
}

test "a mounted lamp with a beam lights only what's in both" {
  var (world, _) = yard([Lamp { ..mounted_torch(180), beam: Beam(90, 120) }], [long_wall])
  check_spots(edit world, [
    (130, 130, rgb(226, 163, 97)),
    (150, 140, rgb(228, 164, 97)),
    (120, 100, ambient_only),
    (170, 140, ambient_only),
  ])
}

test "lamps on either side of a wall are each listed on their own side" {
  var (world, ids) = yard(back_to_back, [long_wall])
  for _ in 0..3 {
    expect list_at(edit world, 159, 100) == [listed(ids[0], 255, 180, 90)]
    expect list_at(edit world, 160, 100) == [listed(ids[1], 60, 120, 255)]
    _ = picture(edit world)
  }
}

// This doesn't use the model. Of the 13 x 13 pixels in view, 7 x 7 are strictly inside the room.
test "a lamp that's mounted into a closed room lights nothing outside it, even from a corner" {
  corners = [(2, 2), (10, 2), (10, 10), (2, 10)].map(((x, y)) => model.center(x, y))
  var world = World(13, 13)
  for wall in closed_room(corners) { _ = world.add_wall(wall) }
  (x, y, facing, count) = each(
    (2, 2, 45.0, 49),
    (10, 2, 91.0, 49),
    (10, 10, 269.0, 49),
    (2, 10, 315.0, 49),
    (2, 6, 45.0, 46),
    (6, 10, 225.0, 43),
  )

  _ = world.add_lamp(Lamp { ..mounted_torch(facing), at: model.center(x, y) })
  (view, asks_first) = (View { left: 0, top: 0, width: 13, height: 13 }, each(true, false))
  for _ in 0..3 {
    lit = lit_pixels(edit world, view, asks_first)
    expect lit.size == count and lit.all(((column, row)) => 2 < column < 10 and 2 < row < 10)
  }
}

test "a lamp that's mounted on a pillar's corner lights its whole half turn, and not the pillar" {
  faces = [
    Wall { from: Point(160, 100), to: Point(160, 140) },
    Wall { from: Point(200, 100), to: Point(160, 100) },
  ]
  var (world, ids) = yard([mounted_torch(225)], faces)
  var (open, _) = yard([mounted_torch(225)])
  expect buffer_of(edit world) == buffer_of(edit open)
  world.set_lamp(ids[0], mounted_torch(135))
  check_spots(edit world, [(120, 100, bright), (159, 139, bright), (160, 139, ambient_only)])
}

test "a mount that points along its wall lights just the side of the greater angles" {
  var (world, ids) = yard([mounted_torch(90)], [long_wall])
  check_spots(edit world, [(159, 139, bright), (160, 139, ambient_only)])
  world.set_lamp(ids[0], mounted_torch(270))
  check_spots(edit world, [(159, 60, ambient_only), (160, 60, bright)])
}

// The index joins these walls into runs, so the lamp's own wall isn't kept as it was given.
test "a lamp on walls that join and part has the plain version's light" (seed: u64) {
  var rng = random.new(seed), trial = Trial()
  lamp = Lamp {
    ..small_lamp,
    at: model.center(8 + rng.below(2), 8),
    mount: model.any_mount(edit rng),
  }

  _ = trial.add_lamp(lamp)
  for _ in 0..12 {
    (from, to) = (2 * rng.below(9), 2 * rng.below(9))
    wall = if rng.below(3) == 0 {
      Wall { from: model.center(8, from), to: model.center(8, to) }
    } else {
      Wall { from: model.center(from, 8), to: model.center(to, 8) }
    }

    trial.add_wall(wall)
    for _ in 0..rng.below(3) { trial.apply(:remove_wall, edit rng, :centers) }
    for _ in 0..10 { trial.apply(:ask, edit rng, :centers) }
    trial.check_view(View { left: 0, top: 7, width: size, height: 3 })
  }
}

test "as mounts and their walls change, every answer is the plain version's" (seed: u64) {
  spacing = each(Spacing.coarse, :finest, :vast)
  var rng = random.new(seed), trial = Trial()
  for step in [Step.add_lamp, :mount_lamp, :add_wall_at_lamp, :add_wall] {
    trial.apply(step, edit rng, spacing)
  }

  for _ in 0..8 {
    trial.apply(
      [Step.mount_lamp, :aim_lamp, :add_wall_at_lamp, :remove_wall][rng.below(4)],
      edit rng,
      spacing,
    )
    for _ in 0..3 {
      trial.apply([Step.ask, :ask_whose, :glance, :update][rng.below(4)], edit rng, spacing)
    }
  }

  trial.apply(:look, edit rng, spacing)
}

test "a torch that's rounded behind a slanted wall is mended by either of README.md's ways" {
  (from, to, at) = (Point(0, 10), Point(100, 40), Point(53, 25.9))
  (wall, lamp) = (Wall { from, to }, Lamp { ..mounted_torch(106.7), at })
  var (rounded, _) = yard([lamp], [wall])
  var (split, _) = yard([lamp], [Wall { from, to: at }, Wall { from: at, to }])
  var (nudged, _) = yard([Lamp { ..lamp, at: Point(52.96, 26.02) }], [wall])
  check_spots(edit rounded, [(53, 65, ambient_only)])
  expect split.light_at_xy(53, 65) != ambient_only and split.light_at_xy(53, 20) == ambient_only
  expect nudged.light_at_xy(53, 65) != ambient_only and nudged.light_at_xy(53, 20) == ambient_only
}

test "a torch on a pixel's center doesn't show a thief behind its wall" {
  var (world, _) = yard([Lamp { ..mounted_torch(0), at: Point(160.5, 100.5) }], [], black)
  wall = world.add_wall(Wall { from: Point(160.5, 0), to: Point(160.5, 200) })
  full = rgb(255, 180, 90)
  expect world.light_at_xy(160.2, 100.5) == dark and list_at(edit world, 160.2, 100.5).is_empty()
  check_spots(edit world, [(160, 100, dark), (161, 100, full)])
  _ = world.remove_wall(wall)
  check_spots(edit world, [(160, 100, full), (161, 100, full)])

  // A wall of no length stops nothing.
  _ = world.add_wall(Wall { from: Point(160.5, 100.5), to: Point(160.5, 100.5) })
  check_spots(edit world, [(160, 100, full), (161, 100, full)])
}

test "a torch in a room's corner lights the room, though it's mounted along one of its walls" {
  var (world, _) = yard([], room, black)
  (at, first_facing, x, y) = each(
    (Point(100, 50), 0.0, 110, 60),
    (Point(220, 50), 90.0, 209, 60),
    (Point(220, 150), 180.0, 209, 139),
    (Point(100, 150), 270.0, 110, 139),
  )

  id = world.add_lamp(Lamp { ..mounted_torch(first_facing + 45.0), at })
  between_walls = picture(edit world)
  expect between_walls.count(pixel => pixel != 0) == 11_875
  for n, pixel in between_walls {
    expect pixel == 0 or (100 <= n % 320 < 220 and 50 <= n / 320 < 150)
  }

  for facing in [first_facing, first_facing + 90.0] {
    world.set_lamp(id, Lamp { ..mounted_torch(facing), at })
    expect world.light_at_xy(F64(x), F64(y)) == rgb(250, 177, 89)
    expect world.light_at_xy(90, 60) == dark
    expect picture(edit world) == between_walls
  }
}

// Of the four pixels that are on the diagonals from (100, 50), just this one is lit.
fn check_quarter(edit world: World, lit: (Int, Int)) {
  check_spots(edit world, [(110, 60), (110, 39), (89, 60), (89, 39)].map(((x, y)) => {
    (x, y, if (x, y) == lit { rgb(250, 177, 89) } else { dark })
  }))
}

test "a torch that's mounted along its wall lights the side that another wall branches to" {
  var (world, _) = yard([], [Wall { from: Point(100, 0), to: Point(100, 200) }], black)
  id = world.add_lamp(Lamp { ..mounted_torch(90), at: Point(100, 50) })
  check_quarter(edit world, (89, 60))
  branch = world.add_wall(Wall { from: Point(100, 50), to: Point(220, 50) })
  check_quarter(edit world, (110, 60))
  for (facing, lit) in [(0.0, (110, 60)), (270.0, (110, 39)), (90.0, (110, 60))] {
    world.set_lamp(id, Lamp { ..mounted_torch(facing), at: Point(100, 50) })
    check_quarter(edit world, lit)
  }

  _ = world.remove_wall(branch)
  check_quarter(edit world, (89, 60))
}

// Every mount and wall is at a multiple of 45 degrees, so most mounts are along a wall. The lamp is
// left alone, so it's the walls that have to change its side.
test "as walls come and go at a joint, a lamp there lights the plain version's side" (seed: u64) {
  var rng = random.new(seed), trial = Trial()
  middle = 10.0 + F64(rng.below(2)) / 2.0
  facing = rng.below(8)
  lamp = Lamp { ..small_lamp, at: Point(middle, middle), mount: Mount(45.0 * F64(facing)) }
  _ = trial.add_lamp(lamp)
  trial.apply(:ask, edit rng, :centers)
  ways = [(1, 0), (1, 1), (0, 1), (-1, 1), (-1, 0), (-1, -1), (0, -1), (1, -1)]
  for _ in 0..8 {
    (x, y) = ways[if rng.below(3) == 0 { facing } else { rng.below(8) }]
    ends = [1 + rng.below(6), [0, 0, -3, 1][rng.below(4)]].map(length => {
      Point(middle + F64(x * length), middle + F64(y * length))
    })

    first = rng.below(2)
    wall = Wall { from: ends[first], to: ends[1 - first] }
    trial.add_wall(wall)
    if rng.below(2) == 0 { trial.apply(:remove_wall, edit rng, :centers) }
    for _ in 0..8 {
      trial.apply([Step.ask, :ask_whose][rng.below(2)], edit rng, :centers)
    }

    trial.check_view(View { left: 8, top: 8, width: 5, height: 5 })
  }
}

test "a torch that's rounded behind a slanted wall may light the far side, as README.md warns" {
  wall = Wall { from: Point(0, 10), to: Point(1000, 310) }
  var (world, _) = yard([Lamp { ..mounted_torch(90), at: Point(53, 25.9) }], [wall], black)
  expect world.light_at_xy(80, 30)?.red == 238 and world.light_at_xy(53, 65) == dark
}
