// A thief hides in a dark hall while the guardroom's door swings open, and a guard sweeps the hall
// with a flashlight. This prints how well lit the thief is in each frame, and by whom, and saves
// the frames as pictures in the folder that it's given.
import io
import math { tau }
import torchlight { Beam, Color, Lamp, LampId, LampLight, Mount, Point, Wall, WallId, World }
import ./bitmap

const width = 640
const height = 360
const frames = 6

// Joins each corner to the next.
fn add_walls(edit world: World, corners: [(F64, F64)]) -> List<WallId> {
  var ids = List<WallId>()
  for index in 1..corners.size {
    ((x1, y1), (x2, y2)) = (corners[index - 1], corners[index])
    ids.push(world.add_wall(Wall { from: Point(x1, y1), to: Point(x2, y2) }))
  }

  ids
}

fn build_castle(edit world: World) -> List<WallId> {
  var ids = add_walls(edit world, [(20, 20), (620, 20), (620, 340), (20, 340), (20, 20)])
  ids += add_walls(edit world, [(220, 20), (220, 150)])
  ids += add_walls(edit world, [(220, 210), (220, 250), (150, 250), (150, 340)])
  for (x, y) in [
    (70.0, 90.0),
    (95.0, 245.0),
    (330.0, 110.0),
    (330.0, 215.0),
    (470.0, 110.0),
    (470.0, 235.0),
  ] {
    ids += add_walls(edit world, [
      (x, y),
      (x + 22.0, y),
      (x + 22.0, y + 22.0),
      (x, y + 22.0),
      (x, y),
    ])
  }

  ids
}

// The hinge and the latch are the walls' own ends, so the door is light-tight when it's shut.
fn door_at(turns: F64) -> Wall {
  angle = tau * turns
  Wall { from: Point(220, 150), to: Point(220.0 + 60.0 * angle.sin(), 150.0 + 60.0 * angle.cos()) }
}

fn flashlight(facing: F64) -> Lamp {
  Lamp { at: Point(410, 300), radius: 300, color: Color(255, 250, 220), beam: Beam(facing, 30) }
}

fn whose_light(found: [LampLight], names: Map<LampId, Text>) -> Text {
  if found.is_empty() { return "nobody" }
  found.map(lit => names[lit.id]).join(" and ")
}

fn flagstones() -> List<u32> {
  List.filled_by(width * height, index => {
    y = index / width
    x = index % width + y / 20 % 2 * 16
    gray = if x % 32 == 0 or y % 20 == 0 { 140 } else { 195 + (x / 32 * 7 + y / 20 * 13) % 5 * 8 }
    u32(0xff00_0000 + gray * 0x01_01_01)
  })
}

fn draw_square(edit scene: [u32], x: F64, y: F64, half: Int, color: u32) {
  (column, row) = (x.to_int_clamped(half, width - half), y.to_int_clamped(half, height - half))
  for line in row - half..row + half {
    scene[line * width + column - half..line * width + column + half].fill(color)
  }
}

fn draw_wall(edit scene: [u32], wall: Wall, color: u32) {
  (x, y) = (wall.from.x(), wall.from.y())
  for step in 0..=width {
    part = F64(step) / F64(width)
    draw_square(edit scene, x + (wall.to.x() - x) * part, y + (wall.to.y() - y) * part, 2, color)
  }
}

fn main() {
  folder = Env.args().first() else "frames"
  io.make_folders("{folder}")

  var world = World(width, height)
  world.set_ambient(Color(18, 18, 30))
  door = world.add_wall(door_at(0.0))
  walls = build_castle(edit world) + [door]

  // The torch hangs on the guardroom's west wall.
  flame = Lamp { at: Point(20, 165), radius: 640, color: Color(255, 170, 80), mount: Mount(0) }
  torch = world.add_lamp(flame)
  moon = world.add_lamp(Lamp { at: Point(560, 70), radius: 230, color: Color(60, 120, 255) })
  altar = world.add_lamp(Lamp { at: Point(540, 300), radius: 170, color: Color(50, 210, 110) })
  guard = world.add_lamp(flashlight(208))
  names = Map<LampId, Text>.of_pairs([
    (torch, "the torch"),
    (moon, "the moon"),
    (altar, "the altar"),
    (guard, "the guard"),
  ])
  (floor, thief_x, thief_y) = (flagstones(), 385.0, 178.0)

  for frame in 0..frames {
    world.set_wall(door, door_at(0.06 * F64(frame)))
    world.set_lamp(torch, Lamp { ..flame, color: Color(255, u8(170 + frame % 3 * 4), 80) })
    world.set_lamp(guard, flashlight(208.0 + 25.0 * F64(frame)))
    work = world.update()

    light = world.light_at_xy(thief_x, thief_y) else panic("the thief is in the castle")
    found = world.lamps_at_xy(thief_x, thief_y) else panic("the thief is in the castle")
    brightness = light.brightness()
    status = if brightness < 60 { "hidden" } else { "seen" }
    redrawn = "{work.lamps_redrawn} of {names.size} lamps redrawn"
    whose = whose_light(found, names)
    Console.print("frame {frame}: {redrawn}, lit by {whose}, light {brightness}, {status}")

    // What's drawn before `shade` is lit, and what's drawn after it isn't.
    var scene = copy floor
    draw_square(edit scene, thief_x, thief_y, 6, 0xff_e0_30_50)
    world.shade(edit scene)
    for id in walls {
      color: u32 = if id == door { 0xff_a0_60_28 } else { 0xff_58_54_60 }
      draw_wall(edit scene, world.wall(id) else panic("no wall is removed"), color)
    }

    for id in names.keys() {
      lamp = world.lamp(id) else panic("no lamp is removed")
      draw_square(edit scene, lamp.at.x(), lamp.at.y(), 3, 0xff_ff_f8_e0)
    }

    io.save("{folder}/frame-{frame}.bmp", bitmap.encode(scene, width, height))
  }
}
