// The smallest and largest worlds, and crowds of lamps.
import random
import ../geometry
import ../lamp as lamps { black }
import ../model
import ../torchlight { Lamp, Light, Point, View, Wall, World, buffer_of }
import ./scenes { small_lamp, spark }
import ./trial as trials { Step, Trial }

fn gray(level: u32) -> Light { Light { red: level, green: level, blue: level } }

test "a world with no pixels has no light" {
  var world = World(each(0, 5), 0), scene = List<u32>()
  _ = world.add_lamp(small_lamp)
  world.shade(edit scene)
  expect world.light_at(Point(0, 0)) is none
}

// This is large enough for many cells of the index, and many bands and blocks of the buffer.
test "in a large level, sampled pixels have the plain version's light" (seed: u64) {
  var rng = random.new(seed), trial = Trial(300, 200)
  for _ in 0..3 {
    for _ in 0..20 {
      wall = model.any_wall(edit rng, :halves, 300)
      trial.add_wall(wall)
    }

    for _ in 0..4 {
      lamp = Lamp { ..model.any_lamp(edit rng, :halves, 300), radius: rng.below(120) }
      _ = trial.add_lamp(lamp)
    }

    for step in [Step.remove_wall, :move_wall, :remove_lamp] {
      trial.apply(step, edit rng, :halves)
    }

    for _ in 0..500 { trial.check_query(rng.below(300), rng.below(200)) }
  }
}

test "the widest and tallest worlds are lit from their far end" {
  set_time_limit(120s)
  (far, is_wide) = (F64(1 << 20), each(true, false))
  var world = if is_wide { World(1 << 20, 2) } else { World(2, 1 << 20) }
  at = if is_wide { Point(far, 0) } else { Point(0, far) }
  lamp = Lamp { at, radius: 1 << 20, color: small_lamp.color }

  // This crosses the world a quarter of the way along.
  (from, to) = if is_wide {
    (Point(far, far), Point(-far / 2.0, -far))
  } else {
    (Point(far, far), Point(-far, -far / 2.0))
  }

  wall = Wall { from, to }
  _ = world.add_lamp(lamp)
  _ = world.add_wall(wall)
  for along in 0..1 << 20 by 4099 {
    (x, y) = if is_wide { (along, 1) } else { (1, along) }
    expect world.light_at(model.center(x, y)) == model.light([lamp], [wall], black, x, y)
  }
}

test "the largest world is lit in its far corner" {
  far = geometry.max_pixels
  var trial = Trial(far, far)
  lamp = Lamp { ..small_lamp, at: model.center(far - 9, far - 9) }
  wall = Wall { from: model.center(far - 5, far - 12), to: model.center(far - 4, far - 3) }
  _ = trial.add_lamp(lamp)
  trial.add_wall(wall)
  for _ in 0..2 {
    trial.check_view(View { left: far - 20, top: far - 20, width: 20, height: 20 })
  }
}

// Lamps are swept and settled 512 at a time. Each adds 1, so a lost one shows in the count.
test "every lamp of a crowd goes into the buffer, and comes out of it" {
  count = each(511, 512, 513, 600, 1100)
  var world = World(1, 1)
  ids = List.filled_by(count, _ => world.add_lamp(spark))
  expect buffer_of(edit world) == [gray(u32(count))]
  expect world.light_at(spark.at) == gray(u32(count))
  for id in ids[1..] { _ = world.remove_lamp(id) }
  expect world.light_at(spark.at) == gray(1)
  expect buffer_of(edit world) == [gray(1)]
}

// A cell of the grid with 32 lamps or more is cleared in another way.
test "lamps that leave a crowd and come back are each counted once" {
  (count, movers) = (each(31, 32, 33, 40), each(1, 3))
  var world = World(400, 1)
  ids = List.filled_by(count, _ => world.add_lamp(spark))
  expect world.light_at(spark.at) == gray(u32(count))
  for id in ids[..movers] { world.set_lamp(id, Lamp { ..spark, at: Point(390.5, 0.5) }) }
  expect world.light_at(spark.at) == gray(u32(count - movers))
  for id in ids[..movers] { world.set_lamp(id, spark) }
  expect world.light_at(spark.at) == gray(u32(count))
  expect world.light_at(Point(390.5, 0.5)) == gray(0)
}
