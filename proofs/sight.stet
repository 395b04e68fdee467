// Why joining walls makes no difference to a lamp that's mounted on one of them.
part of sight

internal proof fn cuts_either_way(wall: Wall, sight: Sight) {
  claim sight.is_cut_by(wall) == sight.is_cut_by(Wall { from: wall.to, to: wall.from })

  stops_either_way(wall, sight.ray)
}

// A wall along a row or a column cuts just what its two parts do.
internal proof fn parts_cut_the_same(a: Point, middle: Point, b: Point, sight: Sight) {
  require a.fine_y == middle.fine_y == b.fine_y and a.fine_x < middle.fine_x < b.fine_x
    or a.fine_x == middle.fine_x == b.fine_x and a.fine_y < middle.fine_y < b.fine_y

  spec (first, last) = (Wall { from: a, to: middle }, Wall { from: middle, to: b })

  claim sight.is_cut_by(Wall { from: a, to: b })
    == (sight.is_cut_by(first) or sight.is_cut_by(last))

  parts_stop_the_same(a, middle, b, sight.ray)
}
