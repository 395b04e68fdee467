// A swarm of lamps follows the camera across a large world. Its memory mustn't grow as it goes.
// It takes a minute unless it's optimized, so build it: stet build slow/travel.stet -o tmp/travel
import torchlight { Color, Lamp, Point, View, World }
import unix { Process }

const size = 32_768

type Wrong { what: Text }

Wrong is Shown {
  fn text(self) -> Text { @what }
}

fn firefly(x: Int, y: Int) -> Lamp {
  Lamp { at: Point(F64(x), F64(y)), radius: 30, color: Color(255, 180, 90) }
}

fn bounced(distance: Int, limit: Int) -> Int { limit - (distance % (2 * limit) - limit).abs() }

fn peak_megabytes() -> Int {
  :ok(_, _, bytes) = Process.resource_usage() else fail Wrong { what: "can't measure memory" }
  bytes >> 20
}

fn main() {
  var world = World(size, size), scene = List.filled(640 * 360, u32(0)), early = 0
  ids = List.filled_by(1000, _ => world.add_lamp(firefly(0, 0)))
  for frame in 0..2000 {
    if frame == 200 { early = peak_megabytes() }
    (left, top) = (bounced(70 * frame, size - 640), bounced(30 * frame, size - 360))
    for k, id in ids {
      world.set_lamp(id, firefly(left + 270 + 37 * k % 100, top + 130 + k / 10))
    }

    world.shade_view(edit scene, View { left, top, width: 640, height: 360 })
  }

  late = peak_megabytes()
  Console.print("{early} MB after 200 frames, and {late} MB after 2,000")
  if late > early + early / 4 { fail Wrong { what: "memory grows as the lamps travel" } }
  if late >= 60 { fail Wrong { what: "it takes 60 MB or more" } }
}
