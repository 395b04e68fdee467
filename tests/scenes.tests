// The lamps, walls and worlds that a World's tests share, and ways to look at their light.
import ../model
import ../torchlight {
  Beam, Color, Lamp, LampId, LampLight, Light, Mount, Point, View, Wall, World,
}

const flame = Color(255, 180, 90)

// These suit a world of 20 x 10, which the shut door cuts in two.
pub const small_lamp = Lamp { at: Point(5, 5), radius: 20, color: flame }
pub const shut = Wall { from: Point(10, 0), to: Point(10, 10) }
pub const ajar = Wall { from: Point(10, 0), to: Point(19, 3) }

// It adds 1 to each channel of the first pixel, and nothing to any other.
pub const spark = Lamp { at: Point(0.5, 0.5), radius: 1, color: Color(1, 1, 1) }

// The world of README.md's examples. It comes with its lamps' ids.
pub fn yard(
  lamps: [Lamp],
  walls: [Wall] = [],
  ambient: Color = Color(10, 10, 20),
) -> (World, List<LampId>) {
  var world = World(320, 200)
  world.set_ambient(ambient)
  ids = lamps.map(lamp => world.add_lamp(lamp))
  for wall in walls { _ = world.add_wall(wall) }
  (world, ids)
}

// A torch is a lamp that's large enough for the yard.
pub fn torch_at(x: F64, y: F64) -> Lamp { Lamp { at: Point(x, y), radius: 150, color: flame } }

// These are in the yard's middle, which is on both `yard_door` and `long_wall`.
pub const unmounted_torch = torch_at(160, 100)
pub fn mounted_torch(facing: F64) -> Lamp { Lamp { ..unmounted_torch, mount: Mount(facing) } }

pub fn flashlight(facing: F64, width: F64) -> Lamp {
  Lamp { ..torch_at(120.5, 100.5), beam: Beam(facing, width) }
}

// Their beams meet edge to edge.
pub const full_circle = [flashlight(45, 90), flashlight(100, 20), flashlight(235, 250)]

// A blue torch, and two flashlights that face each other.
pub const patrol = [
  Lamp { at: Point(160.5, 90.5), radius: 50, color: Color(60, 120, 255) },
  flashlight(0, 90),
  Lamp { ..flashlight(180, 30), at: Point(200.5, 100.5) },
]

// A torch for each side of `long_wall`.
pub const back_to_back = [
  mounted_torch(180),
  Lamp { ..mounted_torch(0), color: Color(60, 120, 255) },
]

pub const yard_door = Wall { from: Point(160, 60), to: Point(160, 140) }
pub const long_wall = Wall { from: Point(160, 0), to: Point(160, 200) }
pub const room = closed_room([Point(100, 50), Point(220, 50), Point(220, 150), Point(100, 150)])

pub fn closed_room(corners: [Point]) -> List<Wall> {
  List.filled_by(corners.size, n => Wall { from: corners[n], to: corners[(n + 1) % corners.size] })
}

pub fn rgb(red: u32, green: u32, blue: u32) -> Light { Light { red, green, blue } }

pub const dark = rgb(0, 0, 0)

// The yard's light where no lamp reaches, and 40 pixels from a torch.
pub const ambient_only = rgb(10, 10, 20)
pub const bright = rgb(231, 166, 98)

pub fn listed(id: LampId, red: u32, green: u32, blue: u32) -> LampLight {
  LampLight { id, light: rgb(red, green, blue) }
}

pub fn list_at(edit world: World, x: F64, y: F64) -> List<LampLight> {
  world.lamps_at_xy(x, y) else panic("it's outside")
}

pub fn is_lit(edit world: World, x: Int, y: Int) -> Bool {
  (world.light_at(model.center(x, y)) else panic("it's outside")).brightness() > 0
}

// A white scene, once it's shaded.
pub fn picture(edit world: World) -> List<u32> {
  var scene = List.filled(world.width() * world.height(), u32(0xff_ff_ff))
  world.shade(edit scene)
  scene
}

// The lamps start out unswept, and end up in the buffer.
pub fn check_spots(edit world: World, spots: [(Int, Int, Light)]) {
  for _ in 0..3 {
    for (x, y, light) in spots { expect world.light_at_xy(F64(x), F64(y)) == light }
    scene = picture(edit world)
    for (x, y, light) in spots {
      expect scene[y * world.width() + x] == model.shaded(0xff_ff_ff, light)
    }
  }
}

// The pixels of a view that have any light, by a picture and then by queries, which have to agree.
pub fn lit_pixels(edit world: World, view: View, asks_first: Bool) -> List<(Int, Int)> {
  pixels = List.filled_by(view.width * view.height, n => {
    (view.left + n % view.width, view.top + n / view.width)
  })

  var lit = List<(Int, Int)>(), scene = List.filled(pixels.size, u32(0xff_ff_ff))
  if asks_first { lit = pixels.filter(((x, y)) => is_lit(edit world, x, y)) }
  world.shade_view(edit scene, view)
  if not asks_first { lit = pixels.filter(((x, y)) => is_lit(edit world, x, y)) }
  for n, pixel in pixels { expect (scene[n] != 0) == lit.has(pixel) }
  lit
}
