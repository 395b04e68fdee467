// Which lamps `lamps_at_xy` lists for a spot, and in what order.
import random
import ../torchlight { Color, Lamp }
import ./scenes {
  back_to_back, flashlight, full_circle, list_at, listed, long_wall, patrol, picture, rgb, spark,
  yard, yard_door,
}
import ./trial as trials { Step, Trial }

test "a lamp is listed just if it adds something, and a spot outside the world has no list" {
  var (world, ids) = yard(patrol)
  expect list_at(edit world, 265, 100) == [listed(ids[1], 1, 0, 0)]
  expect list_at(edit world, 266, 100).is_empty() and list_at(edit world, 10, 10).is_empty()
  bad = each(320.0, -0.02, 1e19, F64.infinity(), F64.nan())
  expect world.lamps_at_xy(bad, 100) is none and world.lamps_at_xy(100, bad) is none
}

test "a flashlight is listed in front of a door, and not behind it" {
  var (world, ids) = yard([flashlight(0, 90)])
  _ = world.add_wall(yard_door)
  for _ in 0..3 {
    expect list_at(edit world, 159.98, 100) == [listed(ids[0], 222, 157, 79)]
    expect list_at(edit world, 180, 100).is_empty()
    _ = picture(edit world)
  }
}

test "no spot lists two beams that meet edge to edge" {
  var (world, _) = yard(full_circle)
  for n in 0..320 * 200 {
    expect list_at(edit world, F64(n % 320), F64(n / 320)).size <= 1
  }
}

test "lamps on either side of a wall are each listed on their own side" {
  var (world, ids) = yard(back_to_back, [long_wall])
  for _ in 0..3 {
    expect list_at(edit world, 159, 100) == [listed(ids[0], 255, 180, 90)]
    expect list_at(edit world, 160, 100) == [listed(ids[1], 60, 120, 255)]
    _ = picture(edit world)
  }
}

test "the brightest lamp is listed first, and in a tie the one that was added earlier" {
  var (world, ids) = yard(patrol)
  (t, a, b) = (ids[0], ids[1], ids[2])
  expect world.light_at_xy(160, 100) == rgb(506, 433, 411)
  expect list_at(edit world, 160, 100)
    == [listed(a, 220, 156, 78), listed(b, 220, 156, 78), listed(t, 56, 111, 235)]
  expect list_at(edit world, 170, 100)
    == [listed(b, 235, 166, 83), listed(a, 202, 143, 71), listed(t, 51, 102, 216)]

  // The new lamp takes the old one's slot.
  _ = world.remove_lamp(a)
  _ = picture(edit world)
  new_a = world.add_lamp(patrol[1])
  expect list_at(edit world, 160, 100).map(lit => lit.id) == [b, new_a, t]
}

// These are so dim that most tie, though their colors differ.
test "ties keep the order of adding, as a crowd of lamps comes and goes" (seed: u64) {
  var rng = random.new(seed), trial = Trial()
  for _ in 0..60 {
    lamp = Lamp { ..spark, color: Color(u8(rng.below(3)), u8(rng.below(3)), u8(rng.below(3))) }
    _ = trial.add_lamp(lamp)
    trial.apply([Step.remove_lamp, :aim_lamp, :resize_lamp, :ask][rng.below(4)], edit rng, :centers)
    if rng.below(8) == 0 { _ = trial.picture() }
    if rng.below(4) == 0 { trial.check_list(0, 0) }
  }
}
