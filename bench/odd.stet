// Times tiny and unusual loads, which tuning for a real level could make slower.
import random
import torchlight { Color, Lamp, LampId, Point, Wall, World }

fn time<E>(what: Str, job: fn() -> Int fails E) fails E {
  start = Clock.monotonic()
  answer = job()
  Console.print(
    "{what.pad_end(48)}{"{(Clock.monotonic() - start).ms()}".pad_start(6)} ms  {answer}"
  )
}

fn torch(x: Int, y: Int, radius: Int) -> Lamp {
  Lamp { at: Point(F64(x), F64(y)), radius, color: Color(255, 180, 90) }
}

fn scatter(edit world: World, count: Int, radius: Int) -> List<LampId> {
  var rng = random.new(1)
  List.filled_by(count, _ => {
    world.add_lamp(torch(rng.below(world.width()), rng.below(world.height()), radius))
  })
}

fn pictures(edit world: World, count: Int) -> Int {
  var scene = List.filled(world.width() * world.height(), u32(0))
  for _ in 0..count {
    scene.fill(0x01_20_c0)
    world.shade(edit scene)
  }

  scene.sum(pixel => Int(pixel))
}

fn queries(edit world: World, count: Int) -> Int {
  var rng = random.new(2), total = 0
  for _ in 0..count {
    spot = Point(F64(rng.below(world.width())), F64(rng.below(world.height())))
    total += (world.light_at(spot) else panic("it's inside")).brightness()
  }

  total
}

// Asks whose light it is, all over the first 320 x 200 pixels.
fn lists(edit world: World, count: Int) -> Int {
  var rng = random.new(2), total = 0
  for _ in 0..count {
    found = world.lamps_at_xy(320.0 * rng.float(), 200.0 * rng.float()) else panic("it's inside")
    total += found.size
  }

  total
}

fn time_lists(what: Str, take world: World, far_lamps: Int) {
  var rng = random.new(1)
  for x in [60, 160, 260] { _ = world.add_lamp(torch(x, 100, 150)) }
  for _ in 0..far_lamps {
    _ = world.add_lamp(torch(1000 + rng.below(7000), 1000 + rng.below(7000), 150))
  }

  // The first query takes in the new lamps.
  _ = lists(edit world, 1)
  time("  {what}", () => lists(edit world, 100_000))
}

fn main() {
  for size in [8, 40] {
    time("100,000 frames of {size} x {size}", () => {
      var world = World(size, size), total = 0
      id = world.add_lamp(torch(0, 0, size))
      _ = world.add_wall(Wall { from: Point(5, 2), to: Point(6, 5) })
      for frame in 0..100_000 {
        world.set_lamp(id, torch(frame % 4, 3, size))
        total += queries(edit world, 1) + pictures(edit world, 1)
      }

      total
    })
  }

  time("2,000 long walls that cross around one lamp", () => {
    var world = World(1000, 1000)
    _ = world.add_lamp(torch(500, 500, 600))
    for n in 0..2000 {
      (x, y) = (400.0 * F64(n).cos(), 400.0 * F64(n).sin())
      from = Point(500.0 + x - y, 500.0 + y + x)
      _ = world.add_wall(Wall { from, to: Point(500.0 + x + y, 500.0 + y - x) })
    }

    pictures(edit world, 1)
  })

  for (count, radius) in [(50, 150), (1000, 900), (200_000, 3)] {
    var world = World(1000, 1000)
    ids = scatter(edit world, count, radius)
    Console.print("{count} lamps of radius {radius}")
    time("  100 pictures", () => pictures(edit world, 100))
    time("  1,000,000 queries", () => queries(edit world, 1_000_000))
    time("  a picture without them", () => {
      for id in ids { _ = world.remove_lamp(id) }
      pictures(edit world, 1)
    })
  }

  Console.print("100,000 lists of lamps")
  time_lists("with three nearby", World(8192, 8192), 0)
  time_lists("and 100,000 far away", World(8192, 8192), 100_000)
  time_lists("or 100,000 far outside the world", World(320, 200), 100_000)

  for (width, height) in [(1 << 20, 2), (2, 1 << 20)] {
    time("3 pictures of {width} x {height}", () => {
      var world = World(width, height)
      _ = scatter(edit world, 4, 1 << 20)
      pictures(edit world, 3)
    })
  }
}
