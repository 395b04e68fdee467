// Which lamps a change redraws, and how `update` counts that work.
import random
import ../lamp as lamps { black }
import ../model { Spacing }
import ../torchlight { Beam, Color, Lamp, LampId, Mount, Point, Wall, Work, World }
import ./scenes {
  ajar, ambient_only, back_to_back, flashlight, long_wall, mounted_torch, patrol, picture, shut,
  small_lamp, unmounted_torch, yard,
}
import ./trial as trials { Step, Trial, size }

// Two rooms of 100 pixels. The first torch is in range of both, and the second only of its own.
fn two_rooms() -> (World, LampId) {
  var world = World(20, 10)
  _ = world.add_wall(shut)
  lamp = world.add_lamp(small_lamp)
  _ = world.add_lamp(Lamp { ..small_lamp, at: Point(15.5, 5.5), radius: 2 })
  expect world.update() == Work { lamps_swept: 2, lamps_redrawn: 2, pixels_painted: 109 }
  (world, lamp)
}

fn repaint_of(pixels: Int) -> Work {
  Work { lamps_swept: 1, lamps_redrawn: 1, pixels_painted: pixels }
}

const blue_torch = Lamp { ..unmounted_torch, color: Color(60, 120, 255) }

// When the counts start

test "nothing is redrawn if nothing has changed" {
  var (world, lamp) = two_rooms()
  expect world.update() == Work {}
  world.set_lamp(lamp, Lamp { ..small_lamp, at: Point(1, 1) })
  world.set_lamp(lamp, small_lamp)
  _ = world.add_wall(Wall { from: Point(25, -50), to: Point(25, 50) })
  expect world.update() == Work {}
}

test "setting a door to where it already is sweeps no lamp" {
  var (world, _) = two_rooms()
  door = world.add_wall(ajar)
  _ = world.update()
  world.set_wall(door, ajar)
  expect world.update() == Work {}
}

test "either query starts an update's counts again, even outside the world" {
  var (world, lamp) = two_rooms()
  world.set_lamp(lamp, Lamp { ..small_lamp, at: Point(1, 1) })
  x = each(5.0, -5.0)
  _ = if each(true, false) { world.light_at_xy(x, 5) } else { world.light_at(Point(x, 5)) }
  expect world.update() == Work {}
}

test "asking whose light it is starts an update's counts again, even outside the world" {
  var (world, lamp) = two_rooms()
  world.set_lamp(lamp, Lamp { ..small_lamp, at: Point(1, 1) })
  _ = world.lamps_at_xy(each(5.0, -5.0), 5)
  expect world.update() == Work {}
}

test "an update counts just the changes since the light was last asked for" (seed: u64) {
  spacing = each(Spacing.coarse, :finest, :vast)
  var rng = random.new(seed), trial = Trial()
  for _ in 0..4 {
    for step in [Step.add_lamp, :add_wall] { trial.apply(step, edit rng, spacing) }
    trial.apply([Step.ask, :glance, :update][rng.below(3)], edit rng, spacing)
    for _ in 0..3 {
      trial.apply(Step.all[rng.below(Int(Step.look))], edit rng, spacing)
    }

    trial.apply(:update, edit rng, spacing)
  }
}

// A lamp that moves, or turns its beam or its mount

test "a lamp that moves twice in a frame is redrawn once, and by itself" {
  var (world, lamp) = two_rooms()
  for x in [1.0, 2.0] { world.set_lamp(lamp, Lamp { ..small_lamp, at: Point(x, 1) }) }
  expect world.update() == Work { lamps_swept: 1, lamps_redrawn: 1, pixels_painted: 200 }
}

test "turning a beam redraws just its lamp, and a wall behind it redraws none" {
  var (world, ids) = yard(patrol)
  _ = picture(edit world)
  world.set_lamp(ids[1], flashlight(90, 90))
  expect world.update() is Work { lamps_swept: 1, lamps_redrawn: 1, .. }
  world.set_lamp(ids[1], flashlight(450, 90))
  expect world.update() == Work {}
  _ = world.add_wall(Wall { from: Point(60, 60), to: Point(100, 60) })
  expect world.update() is Work { lamps_redrawn: 0, pixels_painted: 0, .. }
}

test "giving, turning or taking away a mount counts as a move of just that lamp" {
  var (world, ids) = yard([unmounted_torch, mounted_torch(0)])
  half = world.update().pixels_painted / 3
  for (mount, halves) in [(some(Mount(180)), 3), (some(Mount(0)), 2), (none, 3)] {
    world.set_lamp(ids[0], Lamp { ..mounted_torch(0), mount })
    expect world.lamp(ids[0])?.mount == mount
    expect world.update()
      == Work { lamps_swept: 1, lamps_redrawn: 1, pixels_painted: halves * half }
  }
}

test "turning a mount redraws just its lamp, and removing its wall redraws none" {
  var (world, ids) = yard(back_to_back)
  wall = world.add_wall(long_wall)
  _ = picture(edit world)
  world.set_lamp(ids[0], mounted_torch(540))
  expect world.update() == Work {}
  _ = world.remove_wall(wall)
  expect world.update() is Work { lamps_redrawn: 0, pixels_painted: 0, .. }
  world.set_lamp(ids[0], mounted_torch(90))
  expect world.update() is Work { lamps_swept: 1, lamps_redrawn: 1, .. }
}

test "turning a beam of width 360 is a move, ambient light is no work, and a removal is no redraw" {
  var (world, ids) = yard([Lamp { ..unmounted_torch, beam: Beam(0, 360) }], [], black)
  expect world.update() == repaint_of(55_196)
  world.set_lamp(ids[0], Lamp { ..unmounted_torch, beam: Beam(90, 360) })
  expect world.update() == repaint_of(110_392)
  world.set_ambient(Color(10, 10, 20))
  expect world.update() == Work {}
  _ = world.remove_lamp(ids[0])
  expect world.update() == Work { pixels_painted: 55_196 }
  expect world.light_at_xy(160, 100) == ambient_only
}

test "the counts are of work, so a black lamp's pixels count" {
  var world = World(8, 8)
  _ = world.add_lamp(Lamp { ..small_lamp, color: black })
  expect world.update() == repaint_of(64)
}

// A lamp that stays put, as its color or its walls change

test "a flickering lamp isn't swept again" {
  var (world, lamp) = two_rooms()
  world.set_lamp(lamp, Lamp { ..small_lamp, color: Color(200, 150, 80) })
  expect world.update() == Work { lamps_redrawn: 1, pixels_painted: 100 }
}

test "a wall that a lamp can't see doesn't redraw it" {
  var (world, _) = two_rooms()
  _ = world.add_wall(Wall { from: Point(12, 0), to: Point(12, 10) })
  expect world.update() == Work { lamps_swept: 1 }
}

test "a new wall only repaints its own shadow" {
  var (world, _) = two_rooms()
  _ = world.add_wall(Wall { from: Point(8, 0), to: Point(8, 10) })
  expect world.update() == Work { lamps_swept: 1, lamps_redrawn: 1, pixels_painted: 20 }
}

test "a wall along the edge that a beam leaves out doesn't redraw it" {
  var (world, _) = yard([flashlight(0, 90)])
  _ = picture(edit world)
  _ = world.add_wall(Wall { from: Point(121, 101), to: Point(150, 130) })
  expect world.update() == Work { lamps_swept: 1 }
}

test "a lamp that comes off a wall as its color changes counts each pixel once" {
  var (world, ids) = yard([unmounted_torch])
  wall = world.add_wall(long_wall)
  _ = world.update()
  _ = world.remove_wall(wall)
  world.set_lamp(ids[0], blue_torch)
  expect world.update() == repaint_of(55_196)
}

test "a new color counts each pixel that a lamp reached before a wall changed, or reaches now" {
  var (world, ids) = yard([unmounted_torch])
  screen = Wall { from: Point(200, 0), to: Point(200, 200) }
  first = world.add_wall(screen)
  _ = world.update()
  _ = world.remove_wall(first)
  world.set_lamp(ids[0], blue_torch)
  expect world.update() == repaint_of(55_196)
  second = world.add_wall(screen)
  world.set_lamp(ids[0], unmounted_torch)
  expect world.update() == repaint_of(55_196)
  _ = world.remove_wall(second)
  expect world.update() == repaint_of(19_598)
}

// This would catch a mistake in the model's counts too. The lamp is so large that it shows on all
// that it reaches, in one channel or the other.
test "a lamp that stays put counts just the pixels that differ in its pictures" (seed: u64) {
  spacing = each(Spacing.coarse, :finest)
  var rng = random.new(seed), trial = Trial()
  var lamp = Lamp { ..model.any_lamp(edit rng, spacing, size), radius: 99, color: Color(255, 0, 0) }
  if rng.below(2) == 0 { lamp.beam = model.any_beam(edit rng) }
  if rng.below(2) == 0 { lamp.mount = model.any_mount(edit rng) }
  id = trial.add_lamp(lamp)
  var before = trial.picture()
  for _ in 0..6 {
    for _ in 0..rng.below(3) {
      step = [Step.add_wall, :add_wall_at_lamp, :move_wall, :remove_wall][rng.below(4)]
      trial.apply(step, edit rng, spacing)
    }

    lamp.color = [Color(255, 0, 0), Color(0, 0, 255)][rng.below(2)]
    trial.set_lamp(id, lamp)
    painted = trial.check_update().pixels_painted
    after = trial.picture()
    expect painted == List.filled_by(after.size, n => Int(before[n] != after[n])).sum()
    before = after
  }
}
