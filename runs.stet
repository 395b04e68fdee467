// Levels are often built of short walls, end to end along a row or a column. Those cast the same
// shadow as one long wall, which is less work for every sweep and ray, so the index is given runs.
//
// The runs cover each stretch of a line as many times as the walls do. So a wall can be cut out of
// any run that covers it, whichever it was joined to.
import ./geometry { Point, Position, Wall, fine }
import ./sight as sights { Question, is_the_same_either_way, parts_answer_the_same }
import ./wall_index { WallIndex }

part proofs/runs

// How many of a wall's shortest pieces the question is true of. Joining and cutting walls keeps the
// total.
internal spec fn hits(wall: Wall, question: Question) -> Int {
  opaque

  claim result >= 0 and (result > 0) == question.is_true_of(wall) by {
    hits_if_true(wall, question)
  }

  piece_hits(wall, question)
}

internal spec fn all_hits(walls: [Wall], question: Question) -> Int {
  walls.sum(wall => hits(wall, question))
}

internal spec fn hits_gained(before: Wall?, after: Wall?, question: Question) -> Int {
  (if after is some(wall) { hits(wall, question) } else { 0 })
    - (if before is some(wall) { hits(wall, question) } else { 0 })
}

// A run doesn't cross a multiple of this, so that it stays in the index's finest cells.
const section = 256 * fine

// The wall with its ends in reading order, or none if it can't be part of a run.
fn as_run(wall: Wall) -> Wall? {
  claim if result is some(run) {
    is_run(run) and every question: Question { hits(run, question) == hits(wall, question) }
  }

  along = wall.to.seen_from(wall.from)
  if (along.x == 0) == (along.y == 0) { return none }
  run = if along.x + along.y > 0 { wall } else { Wall { from: wall.to, to: wall.from } }
  start = if along.y == 0 { run.from.fine_x } else { run.from.fine_y }
  if start.floor_mod(section) + (along.x + along.y).abs() > section { return none }
  run
}

fn is_level(run: Wall) -> Bool { run.from.fine_y == run.to.fine_y }

// For two points on the same row or column.
fn is_before(a: Point, b: Point) -> Bool { a.fine_x + a.fine_y < b.fine_x + b.fine_y }

// A run through the point that's in line with the given one, and passes the test.
fn run_at(index: WallIndex, point: Point, line: Wall, fits: fn(Wall) -> Bool) -> Wall? {
  claim if result is some(run) {
    is_run(run)
      and is_level(run) == is_level(line)
      and run.bounds().has(point.fine_x, point.fine_y)
      and fits(run)
  }

  index.find_at(
    point,
    wall => as_run(wall) == wall and is_level(wall) == is_level(line) and fits(wall),
  )
}

internal fn add(edit index: WallIndex, wall: Wall) {
  claim every question: Question {
    all_hits(index.walls, question) == all_hits(old index.walls, question) + hits(wall, question)
  }

  var run = as_run(wall) else return index.add(wall)
  if run_at(index, run.from, run, other => can_join(other, run)) is some(before) {
    index.remove(before)
    proof joins(before.from, run.from, run.to)
    run.from = before.from
  }

  if run_at(index, run.to, run, other => can_join(run, other)) is some(after) {
    index.remove(after)
    proof joins(run.from, run.to, after.to)
    run.to = after.to
  }

  index.add(run)
}

fn can_join(first: Wall, second: Wall) -> Bool {
  first.to == second.from and as_run(Wall { from: first.from, to: second.to }) is not none
}

internal fn remove(edit index: WallIndex, wall: Wall) {
  claim every question: Question {
    all_hits(index.walls, question) == all_hits(old index.walls, question) - hits(wall, question)
  }

  var rest = as_run(wall) else return index.remove(wall)
  loop {
    invariant is_run(rest)
    invariant every question: Question {
      all_hits(index.walls, question) - hits(rest, question)
        == all_hits(old index.walls, question) - hits(wall, question)
    }

    decreases rest.to.fine_x + rest.to.fine_y - rest.from.fine_x - rest.from.fine_y

    run = run_at(index, rest.from, rest, other => other.to != rest.from) else {
      panic("only a wall that was added is removed")
    }

    proof {
      if is_before(run.from, rest.from) { joins(run.from, rest.from, run.to) }
      if is_before(rest.to, run.to) { joins(rest.from, rest.to, run.to) }
      if is_before(run.to, rest.to) { joins(rest.from, run.to, rest.to) }
    }

    index.remove(run)

    // What's left is joined again, or a wall that slid along another would leave it in pieces.
    if is_before(run.from, rest.from) { add(edit index, Wall { from: run.from, to: rest.from }) }
    if is_before(rest.to, run.to) { add(edit index, Wall { from: rest.to, to: run.to }) }
    if not is_before(run.to, rest.to) { return }
    rest.from = run.to
  }
}
