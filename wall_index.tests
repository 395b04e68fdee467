import random
import ./model

fn in_order(walls: [Wall]) -> List<Wall> {
  walls.sorted_by(wall => (wall.from.fine_x, wall.from.fine_y, wall.to.fine_x, wall.to.fine_y))
}

test "the index finds what a search of every wall finds" (seed: u64) {
  spacing = each(model.Spacing.coarse, :finest, :vast)
  var rng = random.new(seed), index = WallIndex(rng.below(400), rng.below(400))
  var walls = List<Wall>()
  for _ in 0..100 {
    wall = model.any_wall(edit rng, spacing, 300)
    for _ in 0..=rng.below(2) {
      index.add(wall)
      walls.push(wall)
    }

    if rng.chance(0.5) { index.remove(walls.swap_remove(rng.below(walls.size))) }
  }

  for _ in 0..20 {
    (point, reach) = (model.any_point(edit rng, spacing, 300), rng.below(1 << rng.below(14)))
    found = in_order(index.near(reach, point))
    expect found == in_order(walls.filter(wall => wall.has_bounds_within(reach, point)))
    expect found.filter(wall => wall.is_within(reach, point))
      == in_order(walls.filter(wall => wall.is_within(reach, point)))

    ray = model.any_wall(edit rng, spacing, 300)
    expect index.blocks(ray.from, ray.to)
      == walls.any(wall => model.meet(ray.from, ray.to, wall.from, wall.to))
  }
}
