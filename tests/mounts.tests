// What a mounted lamp lights, and how the walls that it's on shade it.
import random
import ../lamp as lamps { black }
import ../model { Spacing }
import ../torchlight { Beam, Lamp, Mount, Point, View, Wall, World, buffer_of }
import ./scenes {
  ambient_only, bright, check_spots, closed_room, dark, list_at, lit_pixels, long_wall,
  mounted_torch, picture, rgb, room, small_lamp, unmounted_torch, yard,
}
import ./trial as trials { Step, Trial, size }

// A torch gives this to a center that's 10.5 pixels away along each axis.
const near_torch = rgb(250, 177, 89)

// Of the four pixels that are on the diagonals from (100, 50), just this one is lit.
fn check_quarter(edit world: World, lit: (Int, Int)) {
  check_spots(edit world, [(110, 60), (110, 39), (89, 60), (89, 39)].map(((x, y)) => {
    (x, y, if (x, y) == lit { near_torch } else { dark })
  }))
}

// A mount's half turn

test "on no wall, a mounted lamp is like a beam of half a turn" (seed: u64) {
  spacing = each(Spacing.centers, :finest, :vast)
  var rng = random.new(seed), mounted = World(size, size)
  (lamp, mount) = (model.any_lamp(edit rng, spacing, size), model.any_mount(edit rng))
  for _ in 0..rng.below(4) {
    wall = model.any_wall(edit rng, spacing, size)
    if not wall.touches(lamp.at) { _ = mounted.add_wall(wall) }
  }

  var beamed = copy mounted
  _ = mounted.add_lamp(Lamp { ..lamp, mount })
  _ = beamed.add_lamp(Lamp { ..lamp, beam: Beam(mount.facing(), 180) })
  expect buffer_of(edit mounted) == buffer_of(edit beamed)
}

test "a mounted lamp with a beam lights only what's in both" {
  var (world, _) = yard([Lamp { ..mounted_torch(180), beam: Beam(90, 120) }], [long_wall])
  check_spots(edit world, [
    (130, 130, rgb(226, 163, 97)),
    (150, 140, rgb(228, 164, 97)),
    (120, 100, ambient_only),
    (170, 140, ambient_only),
  ])
}

// Part way along a wall

test "a torch on its wall lights the room, until its mount is taken away" {
  var (world, ids) = yard([mounted_torch(180)], [long_wall])
  check_spots(edit world, [
    (159, 100, rgb(265, 190, 110)),
    (120, 100, bright),
    (159, 40, rgb(191, 138, 84)),
    (160, 100, ambient_only),
    (200, 100, ambient_only),
  ])

  world.set_lamp(ids[0], unmounted_torch)
  expect buffer_of(edit world).all(light => light == ambient_only)
}

test "a torch that's mounted toward 720.01 lights the wall's other side" {
  var (world, ids) = yard([mounted_torch(720.01)], [long_wall])
  expect world.lamp(ids[0])?.mount?.facing() == 0.0
  check_spots(edit world, [
    (160, 100, rgb(265, 190, 110)),
    (199, 100, bright),
    (159, 100, ambient_only),
  ])
}

test "other walls shade a mounted torch as ever" {
  screen = Wall { from: Point(130, 90), to: Point(130, 110) }
  var (world, _) = yard([mounted_torch(180)], [long_wall, screen])
  check_spots(edit world, [
    (131, 100, rgb(247, 178, 104)),
    (120, 60, rgb(199, 144, 87)),
    (120, 100, ambient_only),
  ])
}

test "a torch may hang on a slanted wall, and centers on that wall stay dark" {
  var (world, _) = yard([mounted_torch(135)], [Wall { from: Point(100, 40), to: Point(220, 160) }])
  lit = rgb(248, 178, 104)
  check_spots(edit world, [
    (140, 120, lit),
    (179, 120, lit),
    (181, 120, ambient_only),
    (180, 80, ambient_only),
    (180, 120, ambient_only),
  ])
}

test "a torch on a pixel's center doesn't show a thief behind its wall" {
  var (world, _) = yard([Lamp { ..mounted_torch(0), at: Point(160.5, 100.5) }], [], black)
  wall = world.add_wall(Wall { from: Point(160.5, 0), to: Point(160.5, 200) })
  full = rgb(255, 180, 90)
  expect world.light_at_xy(160.2, 100.5) == dark and list_at(edit world, 160.2, 100.5).is_empty()
  check_spots(edit world, [(160, 100, dark), (161, 100, full)])
  _ = world.remove_wall(wall)
  check_spots(edit world, [(160, 100, full), (161, 100, full)])

  // A wall of no length stops nothing.
  _ = world.add_wall(Wall { from: Point(160.5, 100.5), to: Point(160.5, 100.5) })
  check_spots(edit world, [(160, 100, full), (161, 100, full)])
}

// On a corner

// This doesn't use the model. Of the 13 x 13 pixels in view, 7 x 7 are strictly inside the room.
test "a lamp that's mounted into a closed room lights nothing outside it, even from a corner" {
  corners = [(2, 2), (10, 2), (10, 10), (2, 10)].map(((x, y)) => model.center(x, y))
  var world = World(13, 13)
  for wall in closed_room(corners) { _ = world.add_wall(wall) }
  (x, y, facing, count) = each(
    (2, 2, 45.0, 49),
    (10, 2, 91.0, 49),
    (10, 10, 269.0, 49),
    (2, 10, 315.0, 49),
    (2, 6, 45.0, 46),
    (6, 10, 225.0, 43),
  )

  _ = world.add_lamp(Lamp { ..mounted_torch(facing), at: model.center(x, y) })
  (view, asks_first) = (View { left: 0, top: 0, width: 13, height: 13 }, each(true, false))
  for _ in 0..3 {
    lit = lit_pixels(edit world, view, asks_first)
    expect lit.size == count and lit.all(((column, row)) => 2 < column < 10 and 2 < row < 10)
  }
}

test "a torch in a room's corner lights the room, though it's mounted along one of its walls" {
  var (world, _) = yard([], room, black)
  (at, first_facing, x, y) = each(
    (Point(100, 50), 0.0, 110, 60),
    (Point(220, 50), 90.0, 209, 60),
    (Point(220, 150), 180.0, 209, 139),
    (Point(100, 150), 270.0, 110, 139),
  )

  id = world.add_lamp(Lamp { ..mounted_torch(first_facing + 45.0), at })
  between_walls = picture(edit world)
  expect between_walls.count(pixel => pixel != 0) == 11_875
  for n, pixel in between_walls {
    expect pixel == 0 or (100 <= n % 320 < 220 and 50 <= n / 320 < 150)
  }

  for facing in [first_facing, first_facing + 90.0] {
    world.set_lamp(id, Lamp { ..mounted_torch(facing), at })
    expect world.light_at_xy(F64(x), F64(y)) == near_torch
    expect world.light_at_xy(90, 60) == dark
    expect picture(edit world) == between_walls
  }
}

test "a lamp that's mounted on a pillar's corner lights its whole half turn, and not the pillar" {
  faces = [
    Wall { from: Point(160, 100), to: Point(160, 140) },
    Wall { from: Point(200, 100), to: Point(160, 100) },
  ]
  var (world, ids) = yard([mounted_torch(225)], faces)
  var (open, _) = yard([mounted_torch(225)])
  expect buffer_of(edit world) == buffer_of(edit open)
  world.set_lamp(ids[0], mounted_torch(135))
  check_spots(edit world, [(120, 100, bright), (159, 139, bright), (160, 139, ambient_only)])
}

test "a mount that points straight away from a wall's end isn't along that wall" {
  torch = Lamp { ..mounted_torch(180), at: Point(100, 50) }
  var (world, _) = yard([torch], room, black)
  var (open, _) = yard([torch], [], black)
  check_spots(edit world, [
    (89, 60, near_torch),
    (89, 39, near_torch),
    (110, 60, dark),
    (110, 39, dark),
  ])
  expect picture(edit world) == picture(edit open)
  expect picture(edit world).count(pixel => pixel != 0) == 18_278
}

// Pointing exactly along a wall

test "a mount that points along its wall lights just the side of the greater angles" {
  var (world, ids) = yard([mounted_torch(90)], [long_wall])
  check_spots(edit world, [(159, 139, bright), (160, 139, ambient_only)])
  world.set_lamp(ids[0], mounted_torch(270))
  check_spots(edit world, [(159, 60, ambient_only), (160, 60, bright)])
}

test "a torch that's mounted along its wall lights the side that another wall branches to" {
  var (world, _) = yard([], [Wall { from: Point(100, 0), to: Point(100, 200) }], black)
  id = world.add_lamp(Lamp { ..mounted_torch(90), at: Point(100, 50) })
  check_quarter(edit world, (89, 60))
  branch = world.add_wall(Wall { from: Point(100, 50), to: Point(220, 50) })
  check_quarter(edit world, (110, 60))
  for (facing, lit) in [(0.0, (110, 60)), (270.0, (110, 39)), (90.0, (110, 60))] {
    world.set_lamp(id, Lamp { ..mounted_torch(facing), at: Point(100, 50) })
    check_quarter(edit world, lit)
  }

  _ = world.remove_wall(branch)
  check_quarter(edit world, (89, 60))
}

test "a wall may branch backward, and one that crosses the mount's line branches to both sides" {
  (second, lit) = each(
    (Wall { from: Point(0, 50), to: Point(220, 50) }, (89, 60)),
    (Wall { from: Point(100, 50), to: Point(130, 20) }, (110, 60)),
  )

  walls = [Wall { from: Point(100, 0), to: Point(100, 200) }, second]
  var (world, _) = yard([Lamp { ..mounted_torch(90), at: Point(100, 50) }], walls, black)
  check_quarter(edit world, lit)
}

test "a torch that's mounted along a pillar's face lights its inside, as README.md warns" {
  pillar = closed_room([Point(160, 100), Point(180, 100), Point(180, 120), Point(160, 120)])
  var (world, ids) = yard([mounted_torch(0)], pillar, black)
  check_spots(edit world, [(170, 110, near_torch), (170, 89, dark)])
  for n, pixel in picture(edit world) {
    expect (pixel != 0) == (160 <= n % 320 < 180 and 100 <= n / 320 < 120)
  }

  world.set_lamp(ids[0], mounted_torch(225))
  check_spots(edit world, [(170, 110, dark), (149, 89, near_torch)])
}

// Every mount and wall is at a multiple of 45 degrees, so most mounts are along a wall. The lamp is
// left alone, so it's the walls that have to change its side.
test "as walls come and go at a joint, a lamp there lights the plain version's side" (seed: u64) {
  var rng = random.new(seed), trial = Trial()
  middle = 10.0 + F64(rng.below(2)) / 2.0
  facing = rng.below(8)
  lamp = Lamp { ..small_lamp, at: Point(middle, middle), mount: Mount(45.0 * F64(facing)) }
  _ = trial.add_lamp(lamp)
  trial.apply(:ask, edit rng, :centers)
  ways = [(1, 0), (1, 1), (0, 1), (-1, 1), (-1, 0), (-1, -1), (0, -1), (1, -1)]
  for _ in 0..8 {
    (x, y) = ways[if rng.below(3) == 0 { facing } else { rng.below(8) }]
    ends = [1 + rng.below(6), [0, 0, -3, 1][rng.below(4)]].map(length => {
      Point(middle + F64(x * length), middle + F64(y * length))
    })

    first = rng.below(2)
    wall = Wall { from: ends[first], to: ends[1 - first] }
    trial.add_wall(wall)
    if rng.below(2) == 0 { trial.apply(:remove_wall, edit rng, :centers) }
    for _ in 0..8 {
      trial.apply([Step.ask, :ask_whose][rng.below(2)], edit rng, :centers)
    }

    trial.check_view(View { left: 8, top: 8, width: 5, height: 5 })
  }
}

// Rounded off a slanted wall

test "a torch that's rounded behind a slanted wall may light the far side, as README.md warns" {
  wall = Wall { from: Point(0, 10), to: Point(1000, 310) }
  var (world, _) = yard([Lamp { ..mounted_torch(90), at: Point(53, 25.9) }], [wall], black)
  expect world.light_at_xy(80, 30)?.red == 238 and world.light_at_xy(53, 65) == dark
}

test "a torch that's rounded behind a slanted wall is mended by either of README.md's ways" {
  (from, to, at) = (Point(0, 10), Point(100, 40), Point(53, 25.9))
  (wall, lamp) = (Wall { from, to }, Lamp { ..mounted_torch(106.7), at })
  var (rounded, _) = yard([lamp], [wall])
  var (split, _) = yard([lamp], [Wall { from, to: at }, Wall { from: at, to }])
  var (nudged, _) = yard([Lamp { ..lamp, at: Point(52.96, 26.02) }], [wall])
  check_spots(edit rounded, [(53, 65, ambient_only)])
  expect split.light_at_xy(53, 65) != ambient_only and split.light_at_xy(53, 20) == ambient_only
  expect nudged.light_at_xy(53, 65) != ambient_only and nudged.light_at_xy(53, 20) == ambient_only
}

// As its walls change

// The index joins these walls into runs, so the lamp's own wall isn't kept as it was given.
test "a lamp on walls that join and part has the plain version's light" (seed: u64) {
  var rng = random.new(seed), trial = Trial()
  lamp = Lamp {
    ..small_lamp,
    at: model.center(8 + rng.below(2), 8),
    mount: model.any_mount(edit rng),
  }

  _ = trial.add_lamp(lamp)
  for _ in 0..12 {
    (from, to) = (2 * rng.below(9), 2 * rng.below(9))
    wall = if rng.below(3) == 0 {
      Wall { from: model.center(8, from), to: model.center(8, to) }
    } else {
      Wall { from: model.center(from, 8), to: model.center(to, 8) }
    }

    trial.add_wall(wall)
    for _ in 0..rng.below(3) { trial.apply(:remove_wall, edit rng, :centers) }
    for _ in 0..10 { trial.apply(:ask, edit rng, :centers) }
    trial.check_view(View { left: 0, top: 7, width: size, height: 3 })
  }
}

test "as mounts and their walls change, every answer is the plain version's" (seed: u64) {
  spacing = each(Spacing.coarse, :finest, :vast)
  var rng = random.new(seed), trial = Trial()
  for step in [Step.add_lamp, :mount_lamp, :add_wall_at_lamp, :add_wall] {
    trial.apply(step, edit rng, spacing)
  }

  for _ in 0..8 {
    trial.apply(
      [Step.mount_lamp, :aim_lamp, :add_wall_at_lamp, :remove_wall][rng.below(4)],
      edit rng,
      spacing,
    )
    for _ in 0..3 {
      trial.apply([Step.ask, :ask_whose, :glance, :update][rng.below(4)], edit rng, spacing)
    }
  }

  trial.apply(:look, edit rng, spacing)
}
