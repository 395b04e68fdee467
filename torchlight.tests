// Lamps and walls come and go, and leave no trace. tests/ has a file for each of a World's other
// subjects.
import random
import ./lamp as lamps { black }
import ./model { Spacing }
import ./tests/scenes { ajar, long_wall, picture, shut, small_lamp, unmounted_torch, yard }
import ./tests/trial as trials { Step, Trial, size }

// Every pixel of the light buffer, once all the lamps are in it.
pub fn buffer_of(edit world: World) -> List<Light?> {
  for _ in 0..2 { _ = picture(edit world) }
  width = world.width()
  List.filled_by(width * world.height(), at => world.lighting.buffer.pixel(at % width, at / width))
}

test "a removed lamp or wall isn't mistaken for the one that takes its place" {
  var world = World(20, 10)
  (lamp, door) = (world.add_lamp(small_lamp), world.add_wall(shut))
  expect world.remove_lamp(lamp) == small_lamp and world.remove_wall(door) == shut
  (new_lamp, new_door) = (world.add_lamp(small_lamp), world.add_wall(ajar))
  expect world.lamp(lamp) is none and world.wall(door) is none
  expect world.remove_lamp(lamp) is none and world.remove_wall(door) is none
  expect world.set_lamp(lamp, small_lamp) fails Missing.lamp
  expect world.set_wall(door, shut) fails Missing.wall
  expect world.lamp(new_lamp) == small_lamp and world.wall(new_door) == ajar
}

test "setting a lamp or a wall that was removed says which is missing" {
  var (world, ids) = yard([unmounted_torch], [], black)
  wall = world.add_wall(long_wall)
  _ = world.remove_lamp(ids[0])
  _ = world.remove_wall(wall)
  var messages = List<Text>()
  world.set_lamp(ids[0], unmounted_torch) catch e { messages.push("{e}") }
  world.set_wall(wall, long_wall) catch e { messages.push("{e}") }
  expect messages == ["that lamp isn't in the world", "that wall isn't in the world"]
}

test "a lamp that's removed after its walls and color changed leaves the light as it was" {
  var world = World(20, 10)
  _ = world.add_lamp(Lamp { ..small_lamp, at: Point(15, 2) })
  before = buffer_of(edit world)
  (lamp, door) = (world.add_lamp(small_lamp), world.add_wall(shut))
  expect buffer_of(edit world) != before
  _ = world.remove_wall(door)
  world.set_lamp(lamp, Lamp { ..small_lamp, color: Color(1, 2, 3) })
  _ = world.remove_lamp(lamp)
  expect buffer_of(edit world) == before
}

test "after any changes, the light is what the plain version gives" (steps: List<Step>, seed: u64) {
  spacing = each(Spacing.all)
  var rng = random.new(seed), trial = Trial()
  for step in [Step.add_lamp, :add_lamp, :add_wall, :add_wall, :look] {
    trial.apply(step, edit rng, spacing)
  }

  for step in steps { trial.apply(step, edit rng, spacing) }
  trial.apply(:look, edit rng, spacing)

  for id in trial.lamps.keys() { trial.remove_lamp(id) }
  trial.set_ambient(black)
  var emptied = copy trial.world
  expect buffer_of(edit emptied)
    == List<Light?>.filled(size * size, Light { red: 0, green: 0, blue: 0 })
}

test "a map that's drawn a screen at a time doesn't all stay in the buffer" {
  var world = World(8 * 1280, 8 * 720), scene = List.filled(1280 * 720, u32(0))
  for n in 0..8 * 8 {
    view = View { left: n % 8 * 1280, top: n / 8 * 720, width: 1280, height: 720 }
    world.shade_view(edit scene, view)
  }

  expect not world.lighting.buffer.has_pixel(0, 0)
}
