// Why joining walls makes no difference to a lamp that's mounted on one of them.
part of sight

internal proof fn is_the_same_either_way(wall: Wall, question: Question) {
  claim question.is_true_of(wall) == question.is_true_of(Wall { from: wall.to, to: wall.from })

  if question is :cuts(sight) { cuts_either_way(wall, sight) }
}

proof fn cuts_either_way(wall: Wall, sight: Sight) {
  claim sight.is_cut_by(wall) == sight.is_cut_by(Wall { from: wall.to, to: wall.from })

  // A mount looks at both arms alike, so this leaves only the walls that the lamp isn't on.
  stops_either_way(wall, sight.ray)
}

spec fn are_in_a_row(a: Point, middle: Point, b: Point) -> Bool {
  a.fine_y == middle.fine_y == b.fine_y and a.fine_x < middle.fine_x < b.fine_x
    or a.fine_x == middle.fine_x == b.fine_x and a.fine_y < middle.fine_y < b.fine_y
}

// A wall along a row or a column answers just as its two parts do.
internal proof fn parts_answer_the_same(a: Point, middle: Point, b: Point, question: Question) {
  require are_in_a_row(a, middle, b)

  spec (first, last) = (Wall { from: a, to: middle }, Wall { from: middle, to: b })

  claim question.is_true_of(Wall { from: a, to: b })
    == (question.is_true_of(first) or question.is_true_of(last))

  match question {
    :cuts(sight) => parts_cut_the_same(a, middle, b, sight)
    :branches(stance, at) => {
      parts_stop_the_same(a, middle, b, question.ray())
      if Wall { from: a, to: b }.has(at) {
        arms_length_is_ignored(stance, a.seen_from(at))
        arms_length_is_ignored(stance, middle.seen_from(at))
        arms_length_is_ignored(stance, b.seen_from(at))
      }
    }
  }
}

proof fn parts_cut_the_same(a: Point, middle: Point, b: Point, sight: Sight) {
  require are_in_a_row(a, middle, b)

  spec (first, last) = (Wall { from: a, to: middle }, Wall { from: middle, to: b })

  claim sight.is_cut_by(Wall { from: a, to: b })
    == (sight.is_cut_by(first) or sight.is_cut_by(last))

  parts_stop_the_same(a, middle, b, sight.ray)
  at = sight.ray.from
  if sight.stance is some(stance) and Wall { from: a, to: b }.has(at) {
    arms_length_is_ignored(stance, a.seen_from(at))
    arms_length_is_ignored(stance, middle.seen_from(at))
    arms_length_is_ignored(stance, b.seen_from(at))
    if not first.has(at) { is_met_end_on(stance, first, sight.ray) }
    if not last.has(at) { is_met_end_on(stance, last, sight.ray) }
  }
}

// A ray only meets a wall that's in line with its lamp by running along the arm toward it.
proof fn is_met_end_on(stance: Stance, wall: Wall, ray: Wall) {
  require wall.from.fine_x == wall.to.fine_x == ray.from.fine_x
    or wall.from.fine_y == wall.to.fine_y == ray.from.fine_y
  require not wall.has(ray.from)

  spec (offset, arm) = (ray.to.seen_from(ray.from), wall.from.seen_from(ray.from))

  claim if wall.stops(ray) {
    ray.to != ray.from
      and stance.is_parted(arm, offset)
      and stance.is_parted(wall.to.seen_from(ray.from), offset)
  }

  if wall.stops(ray) {
    prove side_of(wall.from, wall.to, ray.from) == 0
    prove wall.has(ray.to) or ray.has(wall.from) or ray.has(wall.to)
    if ray.has(wall.from) { keeps_to_its_axis(ray, wall.from) }
    if ray.has(wall.to) { keeps_to_its_axis(ray, wall.to) }
    prove offset.x.sign() == arm.x.sign() and offset.y.sign() == arm.y.sign()
    prove signs_of(wall.to.seen_from(ray.from)) == signs_of(arm)
  }
}

proof fn keeps_to_its_axis(ray: Wall, point: Point) {
  require ray.has(point), (point.fine_x == ray.from.fine_x) != (point.fine_y == ray.from.fine_y)

  spec (far, near) = (ray.to.seen_from(ray.from), point.seen_from(ray.from))

  claim far.x.sign() == near.x.sign() and far.y.sign() == near.y.sign()
}
