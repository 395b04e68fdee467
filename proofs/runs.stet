// Why runs cast the shadows that their walls do.
part of runs

// Whether it goes east along a row, or south along a column.
spec fn is_run(wall: Wall) -> Bool {
  (wall.from.fine_y == wall.to.fine_y and wall.from.fine_x < wall.to.fine_x)
    or (wall.from.fine_x == wall.to.fine_x and wall.from.fine_y < wall.to.fine_y)
}

spec fn reversed(wall: Wall) -> Wall { Wall { from: wall.to, to: wall.from } }

spec fn piece_hits(wall: Wall, question: Question) -> Int {
  if is_run(wall) { return run_hits(wall, question) }
  if is_run(reversed(wall)) {
    run_hits(reversed(wall), question)
  } else {
    Int(question.is_true_of(wall))
  }
}

spec fn length_of(run: Wall) -> Int {
  run.to.fine_x - run.from.fine_x + run.to.fine_y - run.from.fine_y
}

// The point that's one fine unit from a run's end.
spec fn last_joint(run: Wall) -> Point {
  require is_run(run)

  if is_level(run) {
    Point { ..run.to, fine_x: run.to.fine_x - 1 }
  } else {
    Point { ..run.to, fine_y: run.to.fine_y - 1 }
  }
}

spec fn run_hits(run: Wall, question: Question) -> Int {
  decreases max(length_of(run), 0)
  claim result >= 0

  if not is_run(run) { return 0 }
  joint = last_joint(run)
  run_hits(Wall { from: run.from, to: joint }, question)
    + Int(question.is_true_of(Wall { from: joint, to: run.to }))
}

proof fn run_hits_if_true(run: Wall, question: Question) {
  require is_run(run)
  decreases length_of(run)

  claim (run_hits(run, question) > 0) == question.is_true_of(run)

  joint = last_joint(run)
  if joint != run.from {
    run_hits_if_true(Wall { from: run.from, to: joint }, question)
    parts_answer_the_same(run.from, joint, run.to, question)
  }
}

proof fn hits_if_true(wall: Wall, question: Question) {
  claim (piece_hits(wall, question) > 0) == question.is_true_of(wall)

  is_the_same_either_way(wall, question)
  if is_run(wall) { run_hits_if_true(wall, question) }
}

spec fn make_one_run(a: Point, middle: Point, b: Point) -> Bool {
  is_run(Wall { from: a, to: middle })
    and is_run(Wall { from: middle, to: b })
    and is_run(Wall { from: a, to: b })
}

proof fn run_hits_add_up(a: Point, middle: Point, b: Point, question: Question) {
  require make_one_run(a, middle, b)
  decreases length_of(Wall { from: middle, to: b })

  claim run_hits(Wall { from: a, to: b }, question)
    == run_hits(Wall { from: a, to: middle }, question)
      + run_hits(Wall { from: middle, to: b }, question)

  joint = last_joint(Wall { from: middle, to: b })
  if joint != middle { run_hits_add_up(a, middle, joint, question) }
}

proof fn joins(a: Point, middle: Point, b: Point) {
  require make_one_run(a, middle, b)

  claim every question: Question {
    hits(Wall { from: a, to: b }, question)
      == hits(Wall { from: a, to: middle }, question) + hits(Wall { from: middle, to: b }, question)
  } by {
    run_hits_add_up(a, middle, b, question)
  }
}

internal proof fn hits_give_the_answer(walls: [Wall], question: Question) {
  decreases walls.size

  claim all_hits(walls, question) >= 0
  claim (all_hits(walls, question) > 0) == walls.any(wall => question.is_true_of(wall))

  if walls.size > 0 { hits_give_the_answer(walls[..walls.size - 1], question) }
}
