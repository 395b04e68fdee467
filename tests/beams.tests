// What a lamp with a beam lights.
import random
import ../model { Spacing }
import ../torchlight { Beam, Lamp, Point, Wall, World, buffer_of }
import ./scenes { ambient_only, check_spots, flashlight, full_circle, rgb, yard, yard_door }
import ./trial as trials { Step, Trial, size }

test "a beam has its first edge and the lamp's own pixel, and not its last edge" {
  var (world, _) = yard([flashlight(0, 90)])
  check_spots(edit world, [
    (160, 100, rgb(230, 166, 98)),
    (150, 129, rgb(227, 164, 97)),
    (120, 100, rgb(265, 190, 110)),
    (150, 70, rgb(226, 163, 97)),
    (150, 130, ambient_only),
    (150, 69, ambient_only),
    (80, 100, ambient_only),
  ])
}

test "a beam that faces -270 shines toward greater y, and not on its own pixel" {
  var (world, _) = yard([flashlight(-270, 60.01)])
  lit = rgb(219, 158, 94)
  check_spots(edit world, [
    (143, 140, lit),
    (97, 140, lit),
    (144, 140, ambient_only),
    (96, 140, ambient_only),
    (120, 100, ambient_only),
  ])
}

test "a beam may be wider than half a turn" {
  var (world, _) = yard([flashlight(180, 270)])
  lit = rgb(230, 166, 98)
  check_spots(edit world, [
    (80, 100, lit),
    (120, 60, lit),
    (150, 130, rgb(226, 163, 97)),
    (150, 70, ambient_only),
    (160, 100, ambient_only),
  ])
}

test "a beam of width 0 lights nothing" {
  var (world, _) = yard([flashlight(each(0.0, 17.0, 180.0), 0)])
  expect buffer_of(edit world).all(light => light == ambient_only)
}

test "a door stops a beam until it swings open" {
  var (world, _) = yard([flashlight(0, 90)])
  door = world.add_wall(yard_door)
  expect world.light_at_xy(159.98, 100) == rgb(232, 167, 99)
  check_spots(edit world, [(180, 100, ambient_only)])
  world.set_wall(door, Wall { from: Point(160, 60), to: Point(240, 60) })
  check_spots(edit world, [(180, 100, rgb(190, 137, 84))])
}

test "three beams that make a full turn are like no beam, and so is one of width 360" {
  var (whole, _) = yard([Lamp { ..flashlight(0, 0), beam: none }])
  var (parts, _) = if each(true, false) { yard(full_circle) } else { yard([flashlight(17, 360)]) }
  expect buffer_of(edit parts) == buffer_of(edit whole)
}

// This doesn't use the model's light.
test "however a full turn is cut into beams, no pixel is missed or lit twice" (seed: u64) {
  spacing = each(Spacing.centers, :finest, :vast)
  var rng = random.new(seed), whole = World(size, size)
  for _ in 0..rng.below(4) { _ = whole.add_wall(model.any_wall(edit rng, spacing, size)) }
  var parts = copy whole
  lamp = model.any_lamp(edit rng, spacing, size)
  _ = whole.add_lamp(lamp)

  var edge = model.any_beam(edit rng).facing(), rest = 360.0
  while rest > 0.0 {
    // In whole eighths of a degree, so that the facing isn't rounded.
    width = min((model.any_beam(edit rng).width() * 4.0).ceil() / 8.0, rest)
    _ = parts.add_lamp(Lamp { ..lamp, beam: Beam(edge + width / 2.0, width) })
    edge += width
    rest -= width
  }

  expect buffer_of(edit parts) == buffer_of(edit whole)
}

test "as beams turn and walls move, the light and the counts are the plain version's" (seed: u64) {
  spacing = each(Spacing.coarse, :finest)
  var rng = random.new(seed), trial = Trial()
  for step in [Step.add_lamp, :aim_lamp, :add_wall, :add_wall] {
    trial.apply(step, edit rng, spacing)
  }

  for _ in 0..8 {
    trial.apply([Step.aim_lamp, :move_wall, :recolor_lamp][rng.below(3)], edit rng, spacing)
    for _ in 0..3 {
      trial.apply([Step.ask, :glance, :update][rng.below(3)], edit rng, spacing)
    }
  }

  trial.apply(:look, edit rng, spacing)
}
