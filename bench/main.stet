// Times the package on generated levels. Build it first, since an unoptimized run is much slower.
import random
import torchlight { Beam, Color, Lamp, LampId, Point, View, Wall, WallId, World }

data Level {
  title: Str,
  width: Int,
  height: Int,
  walls: Int,
  wall_size: Int,
  lamps: Int,
  radius: Int,
}

const levels = [
  Level {
    title: "small",
    width: 640,
    height: 360,
    walls: 200,
    wall_size: 40,
    lamps: 16,
    radius: 120,
  },
  Level {
    title: "full HD",
    width: 1920,
    height: 1080,
    walls: 1000,
    wall_size: 60,
    lamps: 100,
    radius: 250,
  },
  Level {
    title: "large",
    width: 4096,
    height: 4096,
    walls: 50_000,
    wall_size: 30,
    lamps: 2000,
    radius: 100,
  },
  Level {
    title: "tangled",
    width: 1920,
    height: 1080,
    walls: 20_000,
    wall_size: 12,
    lamps: 4,
    radius: 2000,
  },
]

const frames = 40

// Prints the median time of a frame. Each ends with a picture, since that's when the work is done.
fn time<E>(what: Str, frame: fn(Int) fails E) fails E {
  var times = List<Duration>()
  for index in 0..frames {
    start = Clock.monotonic()
    frame(index)
    times.push(Clock.monotonic() - start)
  }

  times.sort()
  Console.print(
    "  {what.pad_end(24)}{(times[frames / 2].float_seconds() * 1e3).to_fixed(3).pad_start(9)} ms"
  )
}

fn run(level: Level) {
  Console.print(
    "{level.title}: {level.width}x{level.height}, {level.walls} walls, {level.lamps} lamps of radius {level.radius}"
  )
  var rng = random.new(1), world = World(level.width, level.height)
  var walls = List<(WallId, Wall)>(), lamps = List<(LampId, Lamp)>()
  for _ in 0..level.walls {
    from = Point(rng.float() * F64(level.width), rng.float() * F64(level.height))
    wall = swung(from, F64(level.wall_size) * rng.float(), 7.0 * rng.float())
    walls.push((world.add_wall(wall), wall))
  }

  for _ in 0..level.lamps {
    at = Point(rng.float() * F64(level.width), rng.float() * F64(level.height))
    lamp = Lamp { at, radius: level.radius, color: Color(255, 180, 90) }
    lamps.push((world.add_lamp(lamp), lamp))
  }

  view = View { left: 0, top: 0, width: min(level.width, 1920), height: min(level.height, 1080) }
  var scene = List.filled(view.width * view.height, u32(0xff_c0_c0_c0))
  time("every lamp moves", frame => {
    for (id, lamp) in lamps {
      world.set_lamp(id, Lamp { ..lamp, at: Point(lamp.at.x() + F64(frame) / 4.0, lamp.at.y()) })
    }

    world.shade_view(edit scene, view)
  })

  time("every lamp flickers", frame => {
    for (id, _) in lamps {
      lamp = world.lamp(id) else panic("no lamp is removed")
      world.set_lamp(id, Lamp { ..lamp, color: Color(u8(200 + frame), 150, 80) })
    }

    world.shade_view(edit scene, view)
  })

  time("ten doors swing", frame => {
    for (id, door) in walls[..10] {
      world.set_wall(id, swung(door.from, 30.0, F64(frame) / 20.0))
    }

    world.shade_view(edit scene, view)
  })

  time("nothing changes", _ => world.shade_view(edit scene, view))

  for width in [60.0, 350.0] {
    time("every beam of {width} turns", frame => {
      for index, (id, lamp) in lamps {
        world.set_lamp(id, Lamp { ..lamp, beam: Beam(F64(37 * index + 9 * frame), width) })
      }

      world.shade_view(edit scene, view)
    })
  }
}

fn swung(hinge: Point, size: F64, angle: F64) -> Wall {
  Wall { from: hinge, to: Point(hinge.x() + size * angle.cos(), hinge.y() + size * angle.sin()) }
}

fn main() {
  names = Env.args()
  for level in levels {
    if names.is_empty() or names.any(name => name == level.title) { run(level) }
  }
}
