// Why runs cast the shadows that their walls do.
part of runs

// Whether it goes east along a row, or south along a column.
spec fn is_run(wall: Wall) -> Bool {
  (wall.from.fine_y == wall.to.fine_y and wall.from.fine_x < wall.to.fine_x)
    or (wall.from.fine_x == wall.to.fine_x and wall.from.fine_y < wall.to.fine_y)
}

spec fn reversed(wall: Wall) -> Wall { Wall { from: wall.to, to: wall.from } }

spec fn piece_hits(wall: Wall, sight: Sight) -> Int {
  if is_run(wall) { return run_hits(wall, sight) }
  if is_run(reversed(wall)) { run_hits(reversed(wall), sight) } else { Int(sight.is_cut_by(wall)) }
}

spec fn length_of(run: Wall) -> Int {
  run.to.fine_x - run.from.fine_x + run.to.fine_y - run.from.fine_y
}

// The point that's one fine unit from a run's end.
spec fn last_joint(run: Wall) -> Point {
  require is_run(run)

  if is_level(run) {
    Point { ..run.to, fine_x: run.to.fine_x - 1 }
  } else {
    Point { ..run.to, fine_y: run.to.fine_y - 1 }
  }
}

spec fn run_hits(run: Wall, sight: Sight) -> Int {
  decreases max(length_of(run), 0)
  claim result >= 0

  if not is_run(run) { return 0 }
  joint = last_joint(run)
  run_hits(Wall { from: run.from, to: joint }, sight)
    + Int(sight.is_cut_by(Wall { from: joint, to: run.to }))
}

proof fn run_hits_if_it_stops(run: Wall, sight: Sight) {
  require is_run(run)
  decreases length_of(run)

  claim (run_hits(run, sight) > 0) == sight.is_cut_by(run)

  joint = last_joint(run)
  if joint != run.from {
    run_hits_if_it_stops(Wall { from: run.from, to: joint }, sight)
    parts_cut_the_same(run.from, joint, run.to, sight)
  }
}

proof fn hits_if_it_stops(wall: Wall, sight: Sight) {
  claim (piece_hits(wall, sight) > 0) == sight.is_cut_by(wall)

  cuts_either_way(wall, sight)
  if is_run(wall) { run_hits_if_it_stops(wall, sight) }
}

spec fn are_in_line(a: Point, middle: Point, b: Point) -> Bool {
  is_run(Wall { from: a, to: middle })
    and is_run(Wall { from: middle, to: b })
    and is_run(Wall { from: a, to: b })
}

proof fn run_hits_add_up(a: Point, middle: Point, b: Point, sight: Sight) {
  require are_in_line(a, middle, b)
  decreases length_of(Wall { from: middle, to: b })

  claim run_hits(Wall { from: a, to: b }, sight)
    == run_hits(Wall { from: a, to: middle }, sight) + run_hits(Wall { from: middle, to: b }, sight)

  joint = last_joint(Wall { from: middle, to: b })
  if joint != middle { run_hits_add_up(a, middle, joint, sight) }
}

proof fn joins(a: Point, middle: Point, b: Point) {
  require are_in_line(a, middle, b)

  claim every sight: Sight {
    hits(Wall { from: a, to: b }, sight)
      == hits(Wall { from: a, to: middle }, sight) + hits(Wall { from: middle, to: b }, sight)
  } by {
    run_hits_add_up(a, middle, b, sight)
  }
}

internal proof fn hits_tell_what_stops(walls: [Wall], sight: Sight) {
  decreases walls.size

  claim all_hits(walls, sight) >= 0
  claim (all_hits(walls, sight) > 0) == walls.any(wall => sight.is_cut_by(wall))

  if walls.size > 0 { hits_tell_what_stops(walls[..walls.size - 1], sight) }
}
