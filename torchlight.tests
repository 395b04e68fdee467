import random
import ./lamp as lamps { black }
import ./model { Spacing }
import ./tests/trial as trials { Step, Trial, size }

const torch = Lamp { at: Point(5, 5), radius: 20, color: Color(255, 180, 90) }
const shut = Wall { from: Point(10, 0), to: Point(10, 10) }
const ajar = Wall { from: Point(10, 0), to: Point(19, 3) }

fn World.is_lit(edit self, x: Int, y: Int) -> Bool {
  (@light_at(model.center(x, y)) else panic("it's outside")).brightness() > 0
}

// Every pixel of the light buffer, once all the lamps are in it.
fn World.light(edit self) -> List<Light?> {
  var scene = List.filled(@width() * @height(), u32(0))
  for _ in 0..2 { @shade(edit scene) }
  List.filled_by(scene.size, index => @lighting.buffer.pixel(index % @width(), index / @width()))
}

test "opening a door lets the light through" {
  var world = World(20, 10)
  door = world.add_wall(shut)
  _ = world.add_lamp(torch)
  expect world.is_lit(9, 5) and not world.is_lit(10, 5)
  world.set_wall(door, ajar)
  expect world.is_lit(10, 5) and not world.is_lit(15, 0)
  expect world.remove_wall(door) == ajar
  expect world.is_lit(15, 0)
}

test "a removed lamp or wall isn't mistaken for the one that takes its place" {
  var world = World(20, 10)
  (lamp, door) = (world.add_lamp(torch), world.add_wall(shut))
  expect world.remove_lamp(lamp) == torch and world.remove_wall(door) == shut
  (new_lamp, new_door) = (world.add_lamp(torch), world.add_wall(ajar))
  expect world.lamp(lamp) is none and world.wall(door) is none
  expect world.remove_lamp(lamp) is none and world.remove_wall(door) is none
  expect world.set_lamp(lamp, torch) fails Missing.lamp
  expect world.set_wall(door, shut) fails Missing.wall
  expect world.lamp(new_lamp) == torch and world.wall(new_door) == ajar
}

test "a lamp that's removed after its walls and color changed leaves the light as it was" {
  var world = World(20, 10)
  _ = world.add_lamp(Lamp { ..torch, at: Point(15, 2) })
  before = world.light()
  (lamp, door) = (world.add_lamp(torch), world.add_wall(shut))
  expect world.light() != before
  _ = world.remove_wall(door)
  world.set_lamp(lamp, Lamp { ..torch, color: Color(1, 2, 3) })
  _ = world.remove_lamp(lamp)
  expect world.light() == before
}

test "a spot has its pixel's light, and one outside has none" {
  var world = World(4, 3)
  _ = world.add_lamp(Lamp { ..torch, at: Point(0.5, 0.5), radius: 6 })
  expect world.light_at(each(Point(3, 2), Point(3.9375, 2.9375))) == world.light()[11]
  expect world.light_at(each(Point(-0.0625, 0), Point(0, -0.0625), Point(4, 0), Point(0, 3)))
    is none
}

test "a world with no pixels has no light" {
  var world = World(each(0, 5), 0), scene = List<u32>()
  _ = world.add_lamp(torch)
  world.shade(edit scene)
  expect world.light_at(Point(0, 0)) is none
}

const hall_door = Wall { from: Point(160, 60), to: Point(160, 140) }
const dark = Light { red: 10, green: 10, blue: 20 }
const bright = Light { red: 231, green: 166, blue: 98 }

// The world of README.md's example, with its lamp at any point.
fn hall(at: Point, walls: [Wall]) -> World {
  var world = World(320, 200)
  world.set_ambient(Color(10, 10, 20))
  _ = world.add_lamp(Lamp { at, radius: 150, color: Color(255, 180, 90) })
  for wall in walls { _ = world.add_wall(wall) }
  world
}

test "a thief pressed against the lit side of a door is lit" {
  var world = hall(Point(120, 100), [hall_door])
  x = each(159.96, 159.98, F64(160).nextafter(0.0))
  expect world.light_at_xy(x, 100) == bright
  expect world.light_at_xy(160, 100) == dark
  expect (bright.brightness(), dark.brightness()) == (177, 11)
}

test "a thief pressed against the dark side of a door is hidden" {
  var world = hall(Point(200, 100), [hall_door])
  expect world.light_at_xy(159.99, 100) == dark
  expect world.light_at_xy(160, 100) == bright
}

test "a thief just above a wall has the light of his own side, before a picture and after" {
  var world = hall(Point(120, 100), [Wall { from: Point(80, 140), to: Point(160, 140) }])
  var scene = List.filled(320 * 200, u32(0))
  for _ in 0..3 {
    expect world.light_at_xy(120, 139.99) == bright
    expect world.light_at_xy(120, 140) == dark
    world.shade(edit scene)
  }
}

test "a spot just inside the world's edge has light" {
  var world = hall(Point(120, 100), [hall_door])
  expect world.light_at_xy(319.98, 100) == dark
  expect world.light_at_xy(120, 199.99) == Light { red: 90, green: 66, blue: 48 }
  zero = F64(0).copysign(each(1.0, -1.0))
  expect world.light_at_xy(zero, 100) == Light { red: 44, green: 34, blue: 32 }
}

test "a spot just outside the world's edge has none" {
  var world = hall(Point(120, 100), [hall_door])
  (x, y) = each((320.0, 100.0), (120.0, 200.0), (-0.02, 100.0), (120.0, -0.001))
  expect world.light_at_xy(x, y) is none
}

test "ends that differ by a float's error make one corner, and a thief in it is lit" {
  east = Wall { from: Point(160, 60), to: Point(160, 139.999999) }
  south = Wall { from: Point(159.999999, 140.000001), to: Point(80, 140) }
  expect east.to == south.from
  var world = hall(Point(120.5, 100.5), [east, south])
  expect world.light_at_xy(170.5, 150.5) == dark
  cornered = world.light_at_xy(159.99, 139.99)
  expect cornered == Light { red: 201, green: 145, blue: 88 } and cornered?.brightness() == 155
}

test "a lamp that's rounded onto a door lights neither side" {
  var world = hall(Point(159.98, 100), [hall_door])
  expect world.light_at_xy(each(150.0, 170.0), 100) == dark
}

test "a pixel whose center is on a wall is dark from both sides" {
  wall = Wall { from: Point(160.5, 60), to: Point(160.5, 140) }
  var world = hall(Point(each(120.0, 200.0), 100), [wall])
  expect world.light_at_xy(each(160.0, 160.5, 160.99), 100) == dark
}

test "a number that's far outside the world has no light, and nor does NaN" {
  var world = hall(Point(120, 100), [hall_door])
  far = each(1_048_577.0, 4_294_967_296.0, 1e19, F64.max_value(), F64.infinity(), F64.nan())
  bad = each(far, -far)
  expect world.light_at_xy(bad, 100) is none and world.light_at_xy(120, bad) is none
}

test "a query by a Point is about where it was rounded to" {
  var world = hall(Point(120, 100), [hall_door])
  expect world.light_at(Point(159.96, 100)) == bright and world.light_at(Point(159.98, 100)) == dark
  expect world.light_at(Point(319.98, 100)) is none
  expect world.light_at(Point(-0.02, 100)) == Light { red: 44, green: 34, blue: 32 }
}

test "any spot has the light that the picture gives its pixel" (seed: u64) {
  var rng = random.new(seed)
  (width, height) = (rng.below(40), rng.below(20))
  var world = World(width, height), lamps = List<Lamp>(), walls = List<Wall>()
  for index in 0..3 {
    lamps.push(model.any_lamp(edit rng, :finest, 30))
    walls.push(model.any_wall(edit rng, :halves, 30))
    _ = world.add_lamp(lamps[index])
    _ = world.add_wall(walls[index])
  }

  // The lamps start out unswept, and end up in the buffer.
  for _ in 0..3 {
    var answers = List<(Int, Light)>()
    for _ in 0..40 {
      (x, y) = (model.any_coordinate(edit rng, width), model.any_coordinate(edit rng, height))
      if (model.pixel_holding(x, width), model.pixel_holding(y, height))
          is (some(column), some(row)) {
        light = model.light(lamps, walls, black, column, row)
        expect world.light_at_xy(x, y) == light
        answers.push((row * width + column, light))
      } else {
        expect world.light_at_xy(x, y) is none
      }
    }

    var scene = List.filled(width * height, u32(0xff_ff_ff))
    world.shade(edit scene)
    for (index, light) in answers { expect scene[index] == model.shaded(0xff_ff_ff, light) }
  }
}

// Two rooms of 100 pixels. The first torch is in range of both, and the second only of its own.
fn two_rooms() -> (World, LampId) {
  var world = World(20, 10)
  _ = world.add_wall(shut)
  lamp = world.add_lamp(torch)
  _ = world.add_lamp(Lamp { ..torch, at: Point(15.5, 5.5), radius: 2 })
  expect world.update() == Work { lamps_swept: 2, lamps_redrawn: 2, pixels_painted: 109 }
  (world, lamp)
}

test "nothing is redrawn if nothing has changed" {
  var (world, lamp) = two_rooms()
  expect world.update() == Work {}
  world.set_lamp(lamp, Lamp { ..torch, at: Point(1, 1) })
  world.set_lamp(lamp, torch)
  _ = world.add_wall(Wall { from: Point(25, -50), to: Point(25, 50) })
  expect world.update() == Work {}
}

test "either query starts an update's counts again, even outside the world" {
  var (world, lamp) = two_rooms()
  world.set_lamp(lamp, Lamp { ..torch, at: Point(1, 1) })
  x = each(5.0, -5.0)
  _ = if each(true, false) { world.light_at_xy(x, 5) } else { world.light_at(Point(x, 5)) }
  expect world.update() == Work {}
}

test "setting a door to where it already is sweeps no lamp" {
  var (world, _) = two_rooms()
  door = world.add_wall(ajar)
  _ = world.update()
  world.set_wall(door, ajar)
  expect world.update() == Work {}
}

test "a lamp that moves twice in a frame is redrawn once, and by itself" {
  var (world, lamp) = two_rooms()
  for x in [1.0, 2.0] { world.set_lamp(lamp, Lamp { ..torch, at: Point(x, 1) }) }
  expect world.update() == Work { lamps_swept: 1, lamps_redrawn: 1, pixels_painted: 200 }
}

test "a flickering lamp isn't swept again" {
  var (world, lamp) = two_rooms()
  world.set_lamp(lamp, Lamp { ..torch, color: Color(200, 150, 80) })
  expect world.update() == Work { lamps_redrawn: 1, pixels_painted: 100 }
}

test "a wall that a lamp can't see doesn't redraw it" {
  var (world, _) = two_rooms()
  _ = world.add_wall(Wall { from: Point(12, 0), to: Point(12, 10) })
  expect world.update() == Work { lamps_swept: 1 }
}

test "a new wall only repaints its own shadow" {
  var (world, _) = two_rooms()
  _ = world.add_wall(Wall { from: Point(8, 0), to: Point(8, 10) })
  expect world.update() == Work { lamps_swept: 1, lamps_redrawn: 1, pixels_painted: 20 }
}

test "after any changes, the light is what the plain version gives" (steps: List<Step>, seed: u64) {
  spacing = each(Spacing.all)
  var rng = random.new(seed), trial = Trial()
  for step in [Step.add_lamp, :add_lamp, :add_wall, :add_wall, :look] {
    trial.apply(step, edit rng, spacing)
  }

  for step in steps { trial.apply(step, edit rng, spacing) }
  trial.apply(:look, edit rng, spacing)

  for id in trial.lamps.keys() { trial.remove_lamp(id) }
  trial.set_ambient(black)
  var emptied = copy trial.world
  expect emptied.light() == List<Light?>.filled(size * size, Light { red: 0, green: 0, blue: 0 })
}

test "an update counts just the changes since the light was last asked for" (seed: u64) {
  spacing = each(Spacing.coarse, :finest, :vast)
  var rng = random.new(seed), trial = Trial()
  for _ in 0..4 {
    for step in [Step.add_lamp, :add_wall] { trial.apply(step, edit rng, spacing) }
    trial.apply([Step.ask, :glance, :update][rng.below(3)], edit rng, spacing)
    for _ in 0..3 {
      trial.apply(Step.all[rng.below(Int(Step.look))], edit rng, spacing)
    }

    trial.apply(:update, edit rng, spacing)
  }
}

// This is large enough for many cells of the index, and many bands and blocks of the buffer.
test "in a large level, sampled pixels have the plain version's light" (seed: u64) {
  var rng = random.new(seed), trial = Trial(300, 200)
  for _ in 0..3 {
    for _ in 0..20 {
      wall = model.any_wall(edit rng, :halves, 300)
      trial.add_wall(wall)
    }

    for _ in 0..4 {
      lamp = Lamp { ..model.any_lamp(edit rng, :halves, 300), radius: rng.below(120) }
      _ = trial.add_lamp(lamp)
    }

    for step in [Step.remove_wall, :move_wall, :remove_lamp] {
      trial.apply(step, edit rng, :halves)
    }

    for _ in 0..500 { trial.check_query(rng.below(300), rng.below(200)) }
  }
}

test "the widest and tallest worlds are lit from their far end" {
  set_time_limit(120s)
  (far, is_wide) = (F64(1 << 20), each(true, false))
  var world = if is_wide { World(1 << 20, 2) } else { World(2, 1 << 20) }
  at = if is_wide { Point(far, 0) } else { Point(0, far) }
  lamp = Lamp { at, radius: 1 << 20, color: torch.color }

  // This crosses the world a quarter of the way along.
  (from, to) = if is_wide {
    (Point(far, far), Point(-far / 2.0, -far))
  } else {
    (Point(far, far), Point(-far, -far / 2.0))
  }

  wall = Wall { from, to }
  _ = world.add_lamp(lamp)
  _ = world.add_wall(wall)
  for along in 0..1 << 20 by 4099 {
    (x, y) = if is_wide { (along, 1) } else { (1, along) }
    expect world.light_at(model.center(x, y)) == model.light([lamp], [wall], black, x, y)
  }
}

const spark = Lamp { at: Point(0.5, 0.5), radius: 1, color: Color(1, 1, 1) }

fn gray(level: u32) -> Light { Light { red: level, green: level, blue: level } }

// Lamps are swept and settled 512 at a time. Each adds 1, so a lost one shows in the count.
test "every lamp of a crowd goes into the buffer, and comes out of it" {
  count = each(511, 512, 513, 600, 1100)
  var world = World(1, 1)
  ids = List.filled_by(count, _ => world.add_lamp(spark))
  expect world.light() == [gray(u32(count))]
  expect world.light_at(spark.at) == gray(u32(count))
  for id in ids[1..] { _ = world.remove_lamp(id) }
  expect world.light_at(spark.at) == gray(1)
  expect world.light() == [gray(1)]
}

// A cell of the grid with 32 lamps or more is cleared in another way.
test "lamps that leave a crowd and come back are each counted once" {
  (count, movers) = (each(31, 32, 33, 40), each(1, 3))
  var world = World(400, 1)
  ids = List.filled_by(count, _ => world.add_lamp(spark))
  expect world.light_at(spark.at) == gray(u32(count))
  for id in ids[..movers] { world.set_lamp(id, Lamp { ..spark, at: Point(390.5, 0.5) }) }
  expect world.light_at(spark.at) == gray(u32(count - movers))
  for id in ids[..movers] { world.set_lamp(id, spark) }
  expect world.light_at(spark.at) == gray(u32(count))
  expect world.light_at(Point(390.5, 0.5)) == gray(0)
}

// The pixels of a view that have any light, by a picture and then by queries, which have to agree.
fn World.lit_pixels(edit self, view: View, asks_first: Bool) -> List<(Int, Int)> {
  pixels = List.filled_by(view.width * view.height, n => {
    (view.left + n % view.width, view.top + n / view.width)
  })

  var lit = if asks_first { pixels.filter(((x, y)) => @is_lit(x, y)) } else { List<(Int, Int)>() }
  var scene = List.filled(pixels.size, u32(0xff_ff_ff))
  @shade_view(edit scene, view)
  if not asks_first { lit = pixels.filter(((x, y)) => @is_lit(x, y)) }
  for n, pixel in pixels { expect (scene[n] != 0) == lit.has(pixel) }
  lit
}

// This doesn't use the model. Rays through the diamond's corners run along rows and columns of
// pixels' centers, and those through the square's run along diagonals.
test "no light gets through a room's corners, whichever way it's asked for" {
  steps = each([(4, 0), (0, 4), (-4, 0), (0, -4)], [(4, 4), (-4, 4), (-4, -4), (4, -4)])
  corners = steps.map(((x, y)) => model.center(30 + x, 14 + y))
  var world = World(50, 30)
  doors = List.filled_by(4, n => {
    world.add_wall(Wall { from: corners[n], to: corners[(n + 1) % 4] })
  })

  lamp = Lamp { at: model.center(30, 14), radius: 99, color: Color(255, 255, 255) }
  id = world.add_lamp(lamp)
  for (x, y) in steps {
    // Each query here is one of the first since the lamp moved, so it follows a ray.
    world.set_lamp(id, Lamp { ..lamp, radius: 99 + x + 2 * y })
    expect world.is_lit(30 + x / 2, 14 + y / 2) and not world.is_lit(30 + 2 * x, 14 + 2 * y)
  }

  (view, asks_first) = (View { left: 22, top: 6, width: 17, height: 17 }, each(true, false))
  for _ in 0..3 {
    lit = world.lit_pixels(view, asks_first)
    expect lit.size == if steps[0] == (4, 0) { 25 } else { 49 }
    expect lit.all(((x, y)) => max((x - 30).abs(), (y - 14).abs()) < 4)
  }

  _ = world.remove_wall(doors[0])
  expect world.lit_pixels(view, asks_first).has((33, 21))
}

test "a map that's drawn a screen at a time doesn't all stay in the buffer" {
  var world = World(8 * 1280, 8 * 720), scene = List.filled(1280 * 720, u32(0))
  for n in 0..8 * 8 {
    view = View { left: n % 8 * 1280, top: n / 8 * 720, width: 1280, height: 720 }
    world.shade_view(edit scene, view)
  }

  expect not world.lighting.buffer.has_pixel(0, 0)
}

test "the largest world is lit in its far corner" {
  far = geometry.max_pixels
  var trial = Trial(far, far)
  lamp = Lamp { ..torch, at: model.center(far - 9, far - 9) }
  wall = Wall { from: model.center(far - 5, far - 12), to: model.center(far - 4, far - 3) }
  _ = trial.add_lamp(lamp)
  trial.add_wall(wall)
  for _ in 0..2 {
    trial.check_view(View { left: far - 20, top: far - 20, width: 20, height: 20 })
  }
}

fn flashlight(facing: F64, width: F64) -> Lamp {
  Lamp {
    at: Point(120.5, 100.5),
    radius: 150,
    color: Color(255, 180, 90),
    beam: Beam(facing, width),
  }
}

fn yard(lit_by: [Lamp]) -> (World, List<LampId>) {
  var world = World(320, 200)
  world.set_ambient(Color(10, 10, 20))
  ids = lit_by.map(lamp => world.add_lamp(lamp))
  (world, ids)
}

fn rgb(red: u32, green: u32, blue: u32) -> Light { Light { red, green, blue } }

fn World.picture(edit self) -> List<u32> {
  var scene = List.filled(@width() * @height(), u32(0xff_ff_ff))
  @shade(edit scene)
  scene
}

// The lamps start out unswept, and end up in the buffer.
fn World.check_spots(edit self, spots: [(Int, Int, Light)]) {
  for _ in 0..3 {
    for (x, y, light) in spots { expect @light_at_xy(F64(x), F64(y)) == light }
    scene = @picture()
    for (x, y, light) in spots {
      expect scene[y * @width() + x] == model.shaded(0xff_ff_ff, light)
    }
  }
}

test "a beam has its first edge and the lamp's own pixel, and not its last edge" {
  var (world, _) = yard([flashlight(0, 90)])
  world.check_spots([
    (160, 100, rgb(230, 166, 98)),
    (150, 129, rgb(227, 164, 97)),
    (120, 100, rgb(265, 190, 110)),
    (150, 70, rgb(226, 163, 97)),
    (150, 130, dark),
    (150, 69, dark),
    (80, 100, dark),
  ])
}

test "a beam that faces -270 shines toward greater y, and not on its own pixel" {
  var (world, _) = yard([flashlight(-270, 60.01)])
  lit = rgb(219, 158, 94)
  world.check_spots([
    (143, 140, lit),
    (97, 140, lit),
    (144, 140, dark),
    (96, 140, dark),
    (120, 100, dark),
  ])
}

test "a beam may be wider than half a turn" {
  var (world, _) = yard([flashlight(180, 270)])
  lit = rgb(230, 166, 98)
  world.check_spots([
    (80, 100, lit),
    (120, 60, lit),
    (150, 130, rgb(226, 163, 97)),
    (150, 70, dark),
    (160, 100, dark),
  ])
}

test "a door stops a beam until it swings open" {
  var (world, _) = yard([flashlight(0, 90)])
  door = world.add_wall(hall_door)
  expect world.light_at_xy(159.98, 100) == rgb(232, 167, 99)
  world.check_spots([(180, 100, dark)])
  world.set_wall(door, Wall { from: Point(160, 60), to: Point(240, 60) })
  world.check_spots([(180, 100, rgb(190, 137, 84))])
}

const full_circle = [flashlight(45, 90), flashlight(100, 20), flashlight(235, 250)]

test "three beams that make a full turn are like no beam, and so is one of width 360" {
  var (whole, _) = yard([Lamp { ..flashlight(0, 0), beam: none }])
  var (parts, _) = if each(true, false) { yard(full_circle) } else { yard([flashlight(17, 360)]) }
  expect parts.light() == whole.light()
}

test "a beam of width 0 lights nothing" {
  var (world, _) = yard([flashlight(each(0.0, 17.0, 180.0), 0)])
  expect world.light().all(light => light == dark)
}

// This doesn't use the model's light.
test "however a full turn is cut into beams, no pixel is missed or lit twice" (seed: u64) {
  spacing = each(Spacing.centers, :finest, :vast)
  var rng = random.new(seed), whole = World(size, size)
  for _ in 0..rng.below(4) { _ = whole.add_wall(model.any_wall(edit rng, spacing, size)) }
  var parts = copy whole
  lamp = model.any_lamp(edit rng, spacing, size)
  _ = whole.add_lamp(lamp)

  var edge = model.any_beam(edit rng).facing(), rest = 360.0
  while rest > 0.0 {
    // In whole eighths of a degree, so that the facing isn't rounded.
    width = min((model.any_beam(edit rng).width() * 4.0).ceil() / 8.0, rest)
    _ = parts.add_lamp(Lamp { ..lamp, beam: Beam(edge + width / 2.0, width) })
    edge += width
    rest -= width
  }

  expect parts.light() == whole.light()
}

// A blue torch, and two flashlights that face each other.
const patrol = [
  Lamp { at: Point(160.5, 90.5), radius: 50, color: Color(60, 120, 255) },
  flashlight(0, 90),
  Lamp { ..flashlight(180, 30), at: Point(200.5, 100.5) },
]

test "turning a beam redraws just its lamp, and a wall behind it redraws none" {
  var (world, ids) = yard(patrol)
  _ = world.picture()
  world.set_lamp(ids[1], flashlight(90, 90))
  expect world.update() is Work { lamps_swept: 1, lamps_redrawn: 1, .. }
  world.set_lamp(ids[1], flashlight(450, 90))
  expect world.update() == Work {}
  _ = world.add_wall(Wall { from: Point(60, 60), to: Point(100, 60) })
  expect world.update() is Work { lamps_redrawn: 0, pixels_painted: 0, .. }
}

test "a wall along the edge that a beam leaves out doesn't redraw it" {
  var (world, _) = yard([flashlight(0, 90)])
  _ = world.picture()
  _ = world.add_wall(Wall { from: Point(121, 101), to: Point(150, 130) })
  expect world.update() == Work { lamps_swept: 1 }
}

test "as beams turn and walls move, the light and the counts are the plain version's" (seed: u64) {
  spacing = each(Spacing.coarse, :finest)
  var rng = random.new(seed), trial = Trial()
  for step in [Step.add_lamp, :aim_lamp, :add_wall, :add_wall] {
    trial.apply(step, edit rng, spacing)
  }

  for _ in 0..8 {
    trial.apply([Step.aim_lamp, :move_wall, :recolor_lamp][rng.below(3)], edit rng, spacing)
    for _ in 0..3 {
      trial.apply([Step.ask, :glance, :update][rng.below(3)], edit rng, spacing)
    }
  }

  trial.apply(:look, edit rng, spacing)
}

fn listed(id: LampId, red: u32, green: u32, blue: u32) -> LampLight {
  LampLight { id, light: rgb(red, green, blue) }
}

fn World.list_at(edit self, x: F64, y: F64) -> List<LampLight> {
  @lamps_at_xy(x, y) else panic("it's outside")
}

test "a flashlight is listed in front of a door, and not behind it" {
  var (world, ids) = yard([flashlight(0, 90)])
  _ = world.add_wall(hall_door)
  for _ in 0..3 {
    expect world.list_at(159.98, 100) == [listed(ids[0], 222, 157, 79)]
    expect world.list_at(180, 100).is_empty()
    _ = world.picture()
  }
}

test "no spot lists two beams that meet edge to edge" {
  var (world, _) = yard(full_circle)
  for n in 0..320 * 200 { expect world.list_at(F64(n % 320), F64(n / 320)).size <= 1 }
}

test "the brightest lamp is listed first, and in a tie the one that was added earlier" {
  var (world, ids) = yard(patrol)
  (t, a, b) = (ids[0], ids[1], ids[2])
  expect world.light_at_xy(160, 100) == rgb(506, 433, 411)
  expect world.list_at(160, 100)
    == [listed(a, 220, 156, 78), listed(b, 220, 156, 78), listed(t, 56, 111, 235)]
  expect world.list_at(170, 100)
    == [listed(b, 235, 166, 83), listed(a, 202, 143, 71), listed(t, 51, 102, 216)]

  // The new lamp takes the old one's slot.
  _ = world.remove_lamp(a)
  _ = world.picture()
  new_a = world.add_lamp(patrol[1])
  expect world.list_at(160, 100).map(lit => lit.id) == [b, new_a, t]
}

test "a lamp is listed just if it adds something, and a spot outside the world has no list" {
  var (world, ids) = yard(patrol)
  expect world.list_at(265, 100) == [listed(ids[1], 1, 0, 0)]
  expect world.list_at(266, 100).is_empty() and world.list_at(10, 10).is_empty()
  bad = each(320.0, -0.02, 1e19, F64.infinity(), F64.nan())
  expect world.lamps_at_xy(bad, 100) is none and world.lamps_at_xy(100, bad) is none
}

test "asking whose light it is starts an update's counts again, even outside the world" {
  var (world, lamp) = two_rooms()
  world.set_lamp(lamp, Lamp { ..torch, at: Point(1, 1) })
  _ = world.lamps_at_xy(each(5.0, -5.0), 5)
  expect world.update() == Work {}
}

// These are so dim that most tie, though their colors differ.
test "ties keep the order of adding, as a crowd of lamps comes and goes" (seed: u64) {
  var rng = random.new(seed), trial = Trial()
  for _ in 0..60 {
    lamp = Lamp { ..spark, color: Color(u8(rng.below(3)), u8(rng.below(3)), u8(rng.below(3))) }
    _ = trial.add_lamp(lamp)
    trial.apply([Step.remove_lamp, :aim_lamp, :resize_lamp, :ask][rng.below(4)], edit rng, :centers)
    if rng.below(8) == 0 { _ = trial.picture() }
    if rng.below(4) == 0 { trial.check_list(0, 0) }
  }
}

fn sconce(facing: F64) -> Lamp {
  Lamp { at: Point(160, 100), radius: 150, color: Color(255, 180, 90), mount: Mount(facing) }
}

test "on no wall, a mounted lamp is like a beam of half a turn" (seed: u64) {
  spacing = each(Spacing.centers, :finest, :vast)
  var rng = random.new(seed), mounted = World(size, size)
  (lamp, mount) = (model.any_lamp(edit rng, spacing, size), model.any_mount(edit rng))
  for _ in 0..rng.below(4) {
    wall = model.any_wall(edit rng, spacing, size)
    if not wall.touches(lamp.at) { _ = mounted.add_wall(wall) }
  }

  var beamed = copy mounted
  _ = mounted.add_lamp(Lamp { ..lamp, mount })
  _ = beamed.add_lamp(Lamp { ..lamp, beam: Beam(mount.facing(), 180) })
  expect mounted.light() == beamed.light()
}

test "giving, turning or taking away a mount counts as a move of just that lamp" {
  var (world, ids) = yard([Lamp { ..sconce(0), mount: none }, sconce(0)])
  half = world.update().pixels_painted / 3
  for (mount, halves) in [(some(Mount(180)), 3), (some(Mount(0)), 2), (none, 3)] {
    world.set_lamp(ids[0], Lamp { ..sconce(0), mount })
    expect world.lamp(ids[0])?.mount == mount
    expect world.update()
      == Work { lamps_swept: 1, lamps_redrawn: 1, pixels_painted: halves * half }
  }
}

const long_wall = Wall { from: Point(160, 0), to: Point(160, 200) }

fn walled_yard(lit_by: [Lamp], walls: [Wall]) -> (World, List<LampId>) {
  var (world, ids) = yard(lit_by)
  for wall in walls { _ = world.add_wall(wall) }
  (world, ids)
}

test "a torch on its wall lights the room, until its mount is taken away" {
  var (world, ids) = walled_yard([sconce(180)], [long_wall])
  world.check_spots([
    (159, 100, rgb(265, 190, 110)),
    (120, 100, bright),
    (159, 40, rgb(191, 138, 84)),
    (160, 100, dark),
    (200, 100, dark),
  ])

  world.set_lamp(ids[0], Lamp { ..sconce(180), mount: none })
  expect world.light().all(light => light == dark)
}

test "a torch that's mounted toward 720.01 lights the wall's other side" {
  var (world, ids) = walled_yard([sconce(720.01)], [long_wall])
  expect world.lamp(ids[0])?.mount?.facing() == 0.0
  world.check_spots([(160, 100, rgb(265, 190, 110)), (199, 100, bright), (159, 100, dark)])
}

test "other walls shade a mounted torch as ever" {
  screen = Wall { from: Point(130, 90), to: Point(130, 110) }
  var (world, _) = walled_yard([sconce(180)], [long_wall, screen])
  world.check_spots([
    (131, 100, rgb(247, 178, 104)),
    (120, 60, rgb(199, 144, 87)),
    (120, 100, dark),
  ])
}

test "a torch may hang on a slanted wall, and centers on that wall stay dark" {
  var (world, _) = walled_yard([sconce(135)], [Wall { from: Point(100, 40), to: Point(220, 160) }])
  lit = rgb(248, 178, 104)
  world.check_spots([
    (140, 120, lit),
    (179, 120, lit),
    (181, 120, dark),
    (180, 80, dark),
    (180, 120, dark),
  ])
}

test "a mounted lamp with a beam lights only what's in both" {
  var (world, _) = walled_yard([Lamp { ..sconce(180), beam: Beam(90, 120) }], [long_wall])
  world.check_spots([
    (130, 130, rgb(226, 163, 97)),
    (150, 140, rgb(228, 164, 97)),
    (120, 100, dark),
    (170, 140, dark),
  ])
}

const back_to_back = [sconce(180), Lamp { ..sconce(0), color: Color(60, 120, 255) }]

test "lamps on either side of a wall are each listed on their own side" {
  var (world, ids) = walled_yard(back_to_back, [long_wall])
  for _ in 0..3 {
    expect world.list_at(159, 100) == [listed(ids[0], 255, 180, 90)]
    expect world.list_at(160, 100) == [listed(ids[1], 60, 120, 255)]
    _ = world.picture()
  }
}

test "turning a mount redraws just its lamp, and removing its wall redraws none" {
  var (world, ids) = yard(back_to_back)
  wall = world.add_wall(long_wall)
  _ = world.picture()
  world.set_lamp(ids[0], sconce(540))
  expect world.update() == Work {}
  _ = world.remove_wall(wall)
  expect world.update() is Work { lamps_redrawn: 0, pixels_painted: 0, .. }
  world.set_lamp(ids[0], sconce(90))
  expect world.update() is Work { lamps_swept: 1, lamps_redrawn: 1, .. }
}

// This doesn't use the model. Of the 13 x 13 pixels in view, 7 x 7 are strictly inside the room.
test "a lamp that's mounted into a closed room lights nothing outside it, even from a corner" {
  corners = [(2, 2), (10, 2), (10, 10), (2, 10)].map(((x, y)) => model.center(x, y))
  var world = World(13, 13)
  for n in 0..4 {
    _ = world.add_wall(Wall { from: corners[n], to: corners[(n + 1) % 4] })
  }

  (x, y, facing, count) = each(
    (2, 2, 45.0, 49),
    (10, 2, 91.0, 49),
    (10, 10, 269.0, 49),
    (2, 10, 315.0, 49),
    (2, 6, 45.0, 46),
    (6, 10, 225.0, 43),
  )

  _ = world.add_lamp(Lamp { ..sconce(facing), at: model.center(x, y) })
  (view, asks_first) = (View { left: 0, top: 0, width: 13, height: 13 }, each(true, false))
  for _ in 0..3 {
    lit = world.lit_pixels(view, asks_first)
    expect lit.size == count and lit.all(((column, row)) => 2 < column < 10 and 2 < row < 10)
  }
}

test "a lamp that's mounted on a pillar's corner lights its whole half turn, and not the pillar" {
  faces = [
    Wall { from: Point(160, 100), to: Point(160, 140) },
    Wall { from: Point(200, 100), to: Point(160, 100) },
  ]
  var (world, ids) = walled_yard([sconce(225)], faces)
  var (open, _) = yard([sconce(225)])
  expect world.light() == open.light()
  world.set_lamp(ids[0], sconce(135))
  world.check_spots([(120, 100, bright), (159, 139, bright), (160, 139, dark)])
}

test "a mount that points along its wall lights just the side of the greater angles" {
  var (world, ids) = walled_yard([sconce(90)], [long_wall])
  world.check_spots([(159, 139, bright), (160, 139, dark)])
  world.set_lamp(ids[0], sconce(270))
  world.check_spots([(159, 60, dark), (160, 60, bright)])
}

// The index joins these walls into runs, so the lamp's own wall isn't kept as it was given.
test "a lamp on walls that join and part has the plain version's light" (seed: u64) {
  var rng = random.new(seed), trial = Trial()
  lamp = Lamp { ..torch, at: model.center(8 + rng.below(2), 8), mount: model.any_mount(edit rng) }
  _ = trial.add_lamp(lamp)
  for _ in 0..12 {
    (from, to) = (2 * rng.below(9), 2 * rng.below(9))
    wall = if rng.below(3) == 0 {
      Wall { from: model.center(8, from), to: model.center(8, to) }
    } else {
      Wall { from: model.center(from, 8), to: model.center(to, 8) }
    }

    trial.add_wall(wall)
    for _ in 0..rng.below(3) { trial.apply(:remove_wall, edit rng, :centers) }
    for _ in 0..10 { trial.apply(:ask, edit rng, :centers) }
    trial.check_view(View { left: 0, top: 7, width: size, height: 3 })
  }
}

test "as mounts and their walls change, every answer is the plain version's" (seed: u64) {
  spacing = each(Spacing.coarse, :finest, :vast)
  var rng = random.new(seed), trial = Trial()
  for step in [Step.add_lamp, :mount_lamp, :add_wall_at_lamp, :add_wall] {
    trial.apply(step, edit rng, spacing)
  }

  for _ in 0..8 {
    trial.apply(
      [Step.mount_lamp, :aim_lamp, :add_wall_at_lamp, :remove_wall][rng.below(4)],
      edit rng,
      spacing,
    )
    for _ in 0..3 {
      trial.apply([Step.ask, :ask_whose, :glance, :update][rng.below(4)], edit rng, spacing)
    }
  }

  trial.apply(:look, edit rng, spacing)
}

test "a torch that's rounded behind a slanted wall is mended by either of README.md's ways" {
  (from, to, at) = (Point(0, 10), Point(100, 40), Point(53, 25.9))
  (wall, lamp) = (Wall { from, to }, Lamp { ..sconce(106.7), at })
  var (rounded, _) = walled_yard([lamp], [wall])
  var (split, _) = walled_yard([lamp], [Wall { from, to: at }, Wall { from: at, to }])
  var (nudged, _) = walled_yard([Lamp { ..lamp, at: Point(52.96, 26.02) }], [wall])
  rounded.check_spots([(53, 65, dark)])
  expect split.light_at_xy(53, 65) != dark and split.light_at_xy(53, 20) == dark
  expect nudged.light_at_xy(53, 65) != dark and nudged.light_at_xy(53, 20) == dark
}

const unlit = rgb(0, 0, 0)

test "a torch on a pixel's center doesn't show a thief behind its wall" {
  var world = World(320, 200)
  wall = world.add_wall(Wall { from: Point(160.5, 0), to: Point(160.5, 200) })
  _ = world.add_lamp(Lamp { ..sconce(0), at: Point(160.5, 100.5) })
  full = rgb(255, 180, 90)
  expect world.light_at_xy(160.2, 100.5) == unlit and world.list_at(160.2, 100.5).is_empty()
  world.check_spots([(160, 100, unlit), (161, 100, full)])
  _ = world.remove_wall(wall)
  world.check_spots([(160, 100, full), (161, 100, full)])

  // A wall of no length stops nothing.
  _ = world.add_wall(Wall { from: Point(160.5, 100.5), to: Point(160.5, 100.5) })
  world.check_spots([(160, 100, full), (161, 100, full)])
}

fn closed_room(corners: [Point]) -> List<Wall> {
  List.filled_by(corners.size, n => Wall { from: corners[n], to: corners[(n + 1) % corners.size] })
}

test "a torch in a room's corner lights the room, though it's mounted along one of its walls" {
  var world = World(320, 200)
  for wall in closed_room([Point(100, 50), Point(220, 50), Point(220, 150), Point(100, 150)]) {
    _ = world.add_wall(wall)
  }

  (at, first_facing, x, y) = each(
    (Point(100, 50), 0.0, 110, 60),
    (Point(220, 50), 90.0, 209, 60),
    (Point(220, 150), 180.0, 209, 139),
    (Point(100, 150), 270.0, 110, 139),
  )

  id = world.add_lamp(Lamp { ..sconce(first_facing + 45.0), at })
  between_walls = world.picture()
  expect between_walls.count(pixel => pixel != 0) == 11_875
  for n, pixel in between_walls {
    expect pixel == 0 or (100 <= n % 320 < 220 and 50 <= n / 320 < 150)
  }

  for facing in [first_facing, first_facing + 90.0] {
    world.set_lamp(id, Lamp { ..sconce(facing), at })
    expect world.light_at_xy(F64(x), F64(y)) == rgb(250, 177, 89)
    expect world.light_at_xy(90, 60) == unlit
    expect world.picture() == between_walls
  }
}

// Of the four pixels that are on the diagonals from (100, 50), just this one is lit.
fn World.check_quarter(edit self, lit: (Int, Int)) {
  @check_spots([(110, 60), (110, 39), (89, 60), (89, 39)].map(((x, y)) => {
    (x, y, if (x, y) == lit { rgb(250, 177, 89) } else { unlit })
  }))
}

test "a torch that's mounted along its wall lights the side that another wall branches to" {
  var world = World(320, 200)
  _ = world.add_wall(Wall { from: Point(100, 0), to: Point(100, 200) })
  id = world.add_lamp(Lamp { ..sconce(90), at: Point(100, 50) })
  world.check_quarter((89, 60))
  branch = world.add_wall(Wall { from: Point(100, 50), to: Point(220, 50) })
  world.check_quarter((110, 60))
  for (facing, lit) in [(0.0, (110, 60)), (270.0, (110, 39)), (90.0, (110, 60))] {
    world.set_lamp(id, Lamp { ..sconce(facing), at: Point(100, 50) })
    world.check_quarter(lit)
  }

  _ = world.remove_wall(branch)
  world.check_quarter((89, 60))
}

// Every mount and wall is at a multiple of 45 degrees, so most mounts are along a wall. The lamp is
// left alone, so it's the walls that have to change its side.
test "as walls come and go at a joint, a lamp there lights the plain version's side" (seed: u64) {
  var rng = random.new(seed), trial = Trial()
  middle = 10.0 + F64(rng.below(2)) / 2.0
  facing = rng.below(8)
  lamp = Lamp { ..torch, at: Point(middle, middle), mount: Mount(45.0 * F64(facing)) }
  _ = trial.add_lamp(lamp)
  trial.apply(:ask, edit rng, :centers)
  ways = [(1, 0), (1, 1), (0, 1), (-1, 1), (-1, 0), (-1, -1), (0, -1), (1, -1)]
  for _ in 0..8 {
    (x, y) = ways[if rng.below(3) == 0 { facing } else { rng.below(8) }]
    ends = [1 + rng.below(6), [0, 0, -3, 1][rng.below(4)]].map(length => {
      Point(middle + F64(x * length), middle + F64(y * length))
    })

    first = rng.below(2)
    wall = Wall { from: ends[first], to: ends[1 - first] }
    trial.add_wall(wall)
    if rng.below(2) == 0 { trial.apply(:remove_wall, edit rng, :centers) }
    for _ in 0..8 {
      trial.apply([Step.ask, :ask_whose][rng.below(2)], edit rng, :centers)
    }

    trial.check_view(View { left: 8, top: 8, width: 5, height: 5 })
  }
}

const plain_torch = Lamp { ..sconce(0), mount: none }
const blue_torch = Lamp { ..plain_torch, color: Color(60, 120, 255) }

fn repaint_of(pixels: Int) -> Work {
  Work { lamps_swept: 1, lamps_redrawn: 1, pixels_painted: pixels }
}

test "a lamp that comes off a wall as its color changes counts each pixel once" {
  var (world, ids) = yard([plain_torch])
  wall = world.add_wall(long_wall)
  _ = world.update()
  _ = world.remove_wall(wall)
  world.set_lamp(ids[0], blue_torch)
  expect world.update() == repaint_of(55_196)
}

test "a new color counts each pixel that a lamp reached before a wall changed, or reaches now" {
  var (world, ids) = yard([plain_torch])
  screen = Wall { from: Point(200, 0), to: Point(200, 200) }
  first = world.add_wall(screen)
  _ = world.update()
  _ = world.remove_wall(first)
  world.set_lamp(ids[0], blue_torch)
  expect world.update() == repaint_of(55_196)
  second = world.add_wall(screen)
  world.set_lamp(ids[0], plain_torch)
  expect world.update() == repaint_of(55_196)
  _ = world.remove_wall(second)
  expect world.update() == repaint_of(19_598)
}

test "the counts are of work, so a black lamp's pixels count" {
  var world = World(8, 8)
  _ = world.add_lamp(Lamp { ..torch, color: black })
  expect world.update() == repaint_of(64)
}

// This would catch a mistake in the model's counts too. The lamp is so large that it shows on all
// that it reaches, in one channel or the other.
test "a lamp that stays put counts just the pixels that differ in its pictures" (seed: u64) {
  spacing = each(Spacing.coarse, :finest)
  var rng = random.new(seed), trial = Trial()
  var lamp = Lamp { ..model.any_lamp(edit rng, spacing, size), radius: 99, color: Color(255, 0, 0) }
  if rng.below(2) == 0 { lamp.beam = model.any_beam(edit rng) }
  if rng.below(2) == 0 { lamp.mount = model.any_mount(edit rng) }
  id = trial.add_lamp(lamp)
  var before = trial.picture()
  for _ in 0..6 {
    for _ in 0..rng.below(3) {
      step = [Step.add_wall, :add_wall_at_lamp, :move_wall, :remove_wall][rng.below(4)]
      trial.apply(step, edit rng, spacing)
    }

    lamp.color = [Color(255, 0, 0), Color(0, 0, 255)][rng.below(2)]
    trial.set_lamp(id, lamp)
    painted = trial.check_update().pixels_painted
    after = trial.picture()
    expect painted == List.filled_by(after.size, n => Int(before[n] != after[n])).sum()
    before = after
  }
}

test "a torch that's rounded behind a slanted wall may light the far side, as README.md warns" {
  var world = World(320, 200)
  _ = world.add_wall(Wall { from: Point(0, 10), to: Point(1000, 310) })
  _ = world.add_lamp(Lamp { ..sconce(90), at: Point(53, 25.9) })
  expect world.light_at_xy(80, 30)?.red == 238 and world.light_at_xy(53, 65) == unlit
}
