// Plays games that make ten queries a frame among large lamps that keep changing. Each is played
// with brightness queries and with lists, which have to give the same light in about the same time.
import random
import torchlight { Color, Lamp, Point, View, Wall, World }

type Asking = by_query | by_list

type Wrong { what: Text }

Wrong is Shown {
  fn text(self) -> Text { @what }
}

fn torch(x: Int, y: Int, radius: Int) -> Lamp {
  Lamp { at: Point(F64(x), F64(y)), radius, color: Color(255, 180, 90) }
}

// The red of a frame's ten spots, which are within 2,000 pixels right of the corner and below it.
fn reds(edit world: World, asking: Asking, frame: Int, corner: Int) -> Int {
  var total = 0
  for n in 10 * frame..10 * (frame + 1) {
    (x, y) = (F64(corner + 37 * n % 2000), F64(corner + 101 * n % 1999))
    total += match asking {
      :by_query => Int((world.light_at_xy(x, y) else panic("it's inside")).red)
      :by_list => (world.lamps_at_xy(x, y) else panic("it's inside")).sum(lit => Int(lit.light.red))
    }
  }

  total
}

fn swing_a_door(asking: Asking, lamps: Int, radius: Int) -> Int {
  var world = World(8192, 8192), scene = List.filled(640 * 360, u32(0)), total = 0
  for k in 0..lamps { _ = world.add_lamp(torch(3776 + 10 * k, 3996, radius)) }
  hinge = Point(4096, 4096)
  door = world.add_wall(Wall { from: hinge, to: hinge })
  for frame in 0..600 {
    world.set_wall(door, Wall { from: hinge, to: Point(4156, F64(4096 + frame % 60)) })
    total += reds(edit world, asking, frame, 3096)
    world.shade_view(edit scene, View { left: 0, top: 0, width: 640, height: 360 })
  }

  total
}

fn move_the_lamps(asking: Asking) -> Int {
  var world = World(4096, 4096), rng = random.new(1), total = 0
  for _ in 0..8000 {
    (x, y, angle) = (4096.0 * rng.float(), 4096.0 * rng.float(), 7.0 * rng.float())
    to = Point(x + 10.0 * angle.cos(), y + 10.0 * angle.sin())
    _ = world.add_wall(Wall { from: Point(x, y), to })
  }

  ids = List.filled_by(64, _ => world.add_lamp(torch(0, 0, 4096)))
  for frame in 0..1000 {
    for k, id in ids {
      world.set_lamp(id, torch(1700 + 10 * k, 2000 + frame % 60, 4096))
    }

    total += reds(edit world, asking, frame, 1000)
  }

  total
}

fn check<E>(what: Str, expected: Int?, play: fn(Asking) -> Int fails E) fails E | Wrong {
  start = Clock.monotonic()
  listed = play(:by_list)
  middle = Clock.monotonic()
  asked = play(:by_query)
  (listing, asking) = (middle - start, Clock.monotonic() - middle)
  Console.print("{what}: {asking.ms()} ms by queries, and {listing.ms()} ms by lists")
  if asked != listed or asked != (expected else listed) {
    fail Wrong { what: "the reds add up to {asked} by queries, and {listed} by lists" }
  }

  // This leaves room for a busy machine.
  if asking > listing * 4 + 1s { fail Wrong { what: "queries are much slower than lists" } }
}

fn main() {
  check("64 lamps and a door", 85_254_463, asking => swing_a_door(asking, 64, 4000))
  check("200 lamps and a door", 51_768_983, asking => swing_a_door(asking, 200, 1000))
  check("64 lamps that move", none, asking => move_the_lamps(asking))
}
