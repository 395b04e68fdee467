// Builds a stealth level of 16 x 16 rooms, plays it for 1,000 frames, and prints where the time
// went. The checksum covers every query and a row of each picture. With `check` it covers every
// pixel, and with `update` the game also calls `update` in each frame.
import random
import torchlight { Color, Lamp, LampId, Point, View, Wall, WallId, World }

const rooms = 16
const room_size = 256
const tile = 32
const size = rooms * room_size
const frames = 1000
const view_width = 1920
const view_height = 1080

data Guard { id: LampId, x: F64, y: F64, phase: F64 }
data Door { id: WallId, hinge: Point, shut_angle: F64, phase: F64 }

type Game {
  world: World,
  rng: random.Rng,
  flames: List<(LampId, Lamp)> = [],
  guards: List<Guard> = [],
  doors: List<Door> = [],
}

fn edge(x: Int, y: Int, to_x: Int, to_y: Int) -> Wall {
  Wall { from: Point(F64(x), F64(y)), to: Point(F64(to_x), F64(to_y)) }
}

fn Game.new() -> Game {
  var game = Game { world: World(size, size), rng: random.new(1) }
  game.world.set_ambient(Color(16, 16, 28))
  var doorways = game.build_walls()
  for room in 0..rooms * rooms {
    game.furnish(room % rooms * room_size, room / rooms * room_size)
  }

  game.rng.shuffle(edit game.flames)
  game.flames.truncate(game.flames.size / 2)

  game.rng.shuffle(edit doorways)
  for doorway in doorways[..32] {
    shut_angle = (doorway.to.y() - doorway.from.y()).atan2(doorway.to.x() - doorway.from.x())
    id = game.world.add_wall(doorway)
    game.doors.push(Door { id, hinge: doorway.from, shut_angle, phase: 7.0 * game.rng.float() })
  }

  for _ in 0..64 {
    x = F64(game.rng.below(rooms) * room_size + room_size / 2)
    y = F64(game.rng.below(rooms) * room_size + room_size / 2)
    id = game.world.add_lamp(lantern(x, y))
    game.guards.push(Guard { id, x, y, phase: 7.0 * game.rng.float() })
  }

  game
}

// Returns the doorways, which are one tile of each wall between two rooms.
fn Game.build_walls(edit self) -> List<Wall> {
  var doorways = List<Wall>()
  for line in 0..=size by room_size {
    for start in 0..size by room_size {
      for is_level in [true, false] {
        gap = start + (1 + @rng.below(6)) * tile
        for at in start..start + room_size by tile {
          wall = if is_level {
            edge(at, line, at + tile, line)
          } else {
            edge(line, at, line, at + tile)
          }

          if at == gap and 0 < line < size {
            doorways.push(wall)
          } else {
            _ = @world.add_wall(wall)
          }
        }
      }
    }
  }

  doorways
}

// Gives a room four pillars, and a torch on each of two walls.
fn Game.furnish(edit self, left: Int, top: Int) {
  for (across, down) in [(64, 64), (176, 64), (64, 176), (176, 176)] {
    (x, y) = (left + across, top + down)
    corners = [(x, y), (x + 16, y), (x + 16, y + 16), (x, y + 16), (x, y)]
    for k in 0..4 {
      _ = @world.add_wall(edge(corners[k].0, corners[k].1, corners[k + 1].0, corners[k + 1].1))
    }
  }

  var sides = [0, 1, 2, 3]
  @rng.shuffle(edit sides)
  for side in sides[..2] {
    along = tile + @rng.below(room_size - 2 * tile)
    (x, y) = [(along, 4), (along, room_size - 4), (4, along), (room_size - 4, along)][side]
    torch = Lamp { at: Point(F64(left + x), F64(top + y)), radius: 200, color: Color(255, 180, 90) }
    @flames.push((@world.add_lamp(torch), torch))
  }
}

fn lantern(x: F64, y: F64) -> Lamp {
  Lamp { at: Point(x, y), radius: 300, color: Color(200, 200, 160) }
}

fn Game.advance(edit self, frame: Int) {
  for guard in @guards {
    angle = guard.phase + 0.015 * F64(frame)
    @world.set_lamp(guard.id, lantern(guard.x + 100.0 * angle.cos(), guard.y + 100.0 * angle.sin()))
  }

  for door in @doors {
    angle = door.shut_angle + 0.8 + 0.8 * (door.phase + 0.04 * F64(frame)).sin()
    latch = Point(door.hinge.x() + 32.0 * angle.cos(), door.hinge.y() + 32.0 * angle.sin())
    @world.set_wall(door.id, Wall { from: door.hinge, to: latch })
  }

  for (id, torch) in @flames {
    dip = @rng.below(1024)
    color = Color(u8(255 - dip % 32), u8(180 - dip / 32), u8(90 - frame % 8))
    @world.set_lamp(id, Lamp { ..torch, color })
  }
}

fn bounced(distance: Int, limit: Int) -> Int { limit - (distance % (2 * limit) - limit).abs() }

fn camera(frame: Int) -> View {
  View {
    left: bounced(300 + 3 * frame, size - view_width),
    top: bounced(500 + 2 * frame, size - view_height),
    width: view_width,
    height: view_height,
  }
}

fn mixed(checksum: u64, value: u32) -> u64 { (checksum ^ u64(value)) *% 0x100_0000_01b3 }

// `drawing` is the game's own work on its scene, and the rest are the package's.
type Part = building | changes | queries | drawing | shading

type Stopwatch { last: MonotonicTime, totals: List<Duration> }

fn Stopwatch.charge(edit self, part: Part) {
  now = Clock.monotonic()
  @totals[Int(part)] += now - replace(edit @last, now)
}

fn main() {
  is_checking = Env.args().any(word => word == "check")
  is_updating = Env.args().any(word => word == "update")
  var watch = Stopwatch { last: Clock.monotonic(), totals: List.filled(Part.all.size, 0s) }
  var game = Game(), checksum: u64 = 0
  watch.charge(:building)

  floor = List.filled_by(view_width + tile, x => u32(0xff_90_98_a0 + x % tile * 0x03_02_01))
  var scene = List.filled(view_width * view_height, u32(0))
  for frame in 0..frames {
    watch.charge(:drawing)
    game.advance(frame)
    if is_updating {
      work = game.world.update()
      for count in [work.lamps_swept, work.lamps_redrawn, work.pixels_painted] {
        checksum = mixed(checksum, u32(count))
      }
    }

    watch.charge(:changes)
    for _ in 0..200 {
      spot = Point(F64(game.rng.below(size)), F64(game.rng.below(size)))
      light = game.world.light_at(spot) else panic("the spot is in the level")
      checksum = mixed(mixed(mixed(checksum, light.red), light.green), light.blue)
    }

    watch.charge(:queries)
    view = camera(frame)
    for y in 0..view_height {
      shift = (view.left + view.top + y) % tile
      scene.chunk(y, view_width).copy_from(floor[shift..shift + view_width])
    }

    watch.charge(:drawing)
    game.world.shade_view(edit scene, view)
    watch.charge(:shading)
    shown = if is_checking { scene[..] } else { scene.chunk(frame, view_width) }
    for pixel in shown { checksum = mixed(checksum, pixel) }
  }

  Console.print("checksum {checksum.hex(16)}")
  for part in Part.all {
    Console.print("{part.name}: {watch.totals[Int(part)].ms()} ms")
  }
}
