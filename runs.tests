import random
import ./model

fn edge(x: Int, y: Int, to_x: Int, to_y: Int) -> Wall {
  Wall { from: Point(F64(x), F64(y)), to: Point(F64(to_x), F64(to_y)) }
}

test "tile edges become one wall, and part again for a doorway" {
  var index = WallIndex(300, 300)
  for x in [0, 64, 32] { add(edit index, edge(x + 32, 5, x, 5)) }
  expect index.near(9999, Point(0, 0)) == [edge(0, 5, 96, 5)]
  remove(edit index, edge(64, 5, 32, 5))
  expect index.near(9999, Point(0, 0)) == [edge(0, 5, 32, 5), edge(64, 5, 96, 5)]
}

// The walls are crowded onto a few lines, across the start of a section, so that they overlap.
test "runs stop just what their walls do, however those come and go" (seed: u64) {
  var rng = random.new(seed), index = WallIndex(300, 300), walls = List<Wall>()
  start = each(-4, 252)
  for _ in 0..40 {
    (a, b, line) = (start + rng.below(9), start + rng.below(9), start + 4 + rng.below(2))
    wall = if rng.chance(0.5) { edge(a, line, b, line) } else { edge(line, a, line, b) }
    add(edit index, wall)
    walls.push(wall)
    if rng.chance(0.5) { remove(edit index, walls.swap_remove(rng.below(walls.size))) }
  }

  while not walls.is_empty() {
    for _ in 0..20 {
      (along, line) = (F64(start) + F64(rng.below(17)) / 2.0, F64(start + 4 + rng.below(2)))
      point = if rng.chance(0.5) { Point(along, line) } else { Point(line, along) }
      expect index.blocks(point, point)
        == walls.any(wall => model.meet(point, point, wall.from, wall.to))
    }

    remove(edit index, walls.swap_remove(rng.below(walls.size)))
  }

  expect index.near(99_999, Point(0, 0)).is_empty()
}

// Otherwise a wall that slides along another would leave it in ever more pieces.
test "however walls come and go, there are never more runs than walls" (seed: u64) {
  var rng = random.new(seed), index = WallIndex(300, 300)
  is_level = rng.chance(0.5)
  var walls = List<Wall>()
  for _ in 0..60 {
    (a, b) = (rng.below(280), rng.below(280))
    wall = if is_level { edge(a, 5, b, 5) } else { edge(5, a, 5, b) }
    add(edit index, wall)
    walls.push(wall)
    if walls.size > 4 { remove(edit index, walls.swap_remove(rng.below(walls.size))) }
    expect index.near(99_999, Point(0, 0)).size <= walls.size
  }
}
