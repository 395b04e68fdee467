import math { tau }
import random
import ./geometry { Point }
import ./lamp { black }
import ./model { Spacing }
import ./spans { Span }
import ./tests/scenes { closed_room }

fn lamp_at(x: F64, y: F64) -> Lamp { Lamp { at: Point(x, y), radius: 99, color: black } }

fn wall(x1: F64, y1: F64, x2: F64, y2: F64) -> Wall {
  Wall { from: Point(x1, y1), to: Point(x2, y2) }
}

fn spans_where(width: Int, height: Int, is_lit: fn(Int, Int) -> Bool) -> List<Span> {
  var spans = List<Span>()
  for row in 0..height {
    for x in 0..width {
      if not is_lit(x, row) { continue }
      if edit spans.last() is some(span) and span.row == row and span.to == x {
        span.to += 1
      } else {
        spans.push(Span { row, from: x, to: x + 1 })
      }
    }
  }

  spans
}

fn visible_spans(lamp: Lamp, walls: [Wall], width: Int, height: Int) -> List<Span> {
  area = visible_area(lamp, walls, width, height)
  spans_where(width, height, (x, y) => area.has(x, y) and model.sees(lamp, [], x, y))
}

fn plain_spans(lamp: Lamp, walls: [Wall], width: Int, height: Int) -> List<Span> {
  spans_where(width, height, (x, y) => model.sees(lamp, walls, x, y))
}

// Seven columns and five rows, with a # for each pixel that's lit.
fn picture(lamp: Lamp, walls: [Wall]) -> Text {
  spans = visible_spans(lamp, walls, 7, 5)
  List
    .filled_by(5, y => {
      List
        .filled_by(7, x => {
          if spans.any(span => span.row == y and span.from <= x < span.to) { "#" } else { "." }
        })
        .join("")
    })
    .join(" ")
}

test "a wall's shadow includes the rays through its ends" {
  expect picture(lamp_at(0.5, 2.5), [wall(2.5, 1.5, 2.5, 3.5)])
    == "####... ##..... ##..... ##..... ####..."
}

test "a wall that's seen end on shades one ray" {
  expect picture(lamp_at(0.5, 0.5), [wall(2, 2, 3, 3), wall(5, 0.5, 4, 0.5)])
    == "####... ####### ##.#### ###.### ####.##"
}

test "no light passes through a corner that's exactly in line with pixels' centers" {
  expect picture(lamp_at(0.5, 0.5), [wall(2, 2, 2, -1), wall(2, 2, -1, 2)])
    == "##..... ##..... ....... ....... ......."
}

test "walls may cross" {
  expect picture(lamp_at(3.5, 0.5), [wall(-1, -1, 7, 7), wall(8, -1, 0, 7)])
    == ".#####. ..###.. ...#... ....... ......."
}

test "a lamp on a wall lights neither side" {
  expect visible_spans(lamp_at(3, each(0.0, 2.5, 5.0)), [wall(3, 0, 3, 5)], 7, 5).is_empty()
}

test "the sweep finds what testing each pixel against each wall finds" (seed: u64) {
  spacing = each(Spacing.all)
  var rng = random.stream(seed, Int(spacing))
  walls = List.filled_by(rng.below(24), _ => model.any_wall(edit rng, spacing, 18))
  lamp = model.any_lamp(edit rng, spacing, 18)
  expect visible_spans(lamp, walls, 19, 17) == plain_spans(lamp, walls, 19, 17)
}

test "the sweep of a beam finds what testing each pixel finds" (seed: u64) {
  spacing = each(Spacing.all)
  var rng = random.stream(seed, Int(spacing))
  walls = List.filled_by(rng.below(16), _ => model.any_wall(edit rng, spacing, 18))
  lamp = model.any_flashlight(edit rng, spacing, 18)
  expect visible_spans(lamp, walls, 19, 17) == plain_spans(lamp, walls, 19, 17)
}

test "the sweep of a lamp that's mounted on walls finds what testing each pixel finds" (seed: u64) {
  spacing = each(Spacing.all)
  var rng = random.stream(seed, Int(spacing))
  var walls = List.filled_by(rng.below(8), _ => model.any_wall(edit rng, spacing, 18))
  var lamp = Lamp { ..model.any_lamp(edit rng, spacing, 18), mount: model.any_mount(edit rng) }
  if rng.below(3) == 0 { lamp.beam = model.any_beam(edit rng) }
  for _ in 0..=rng.below(3) {
    walls.push(model.any_wall_at(edit rng, spacing, 18, lamp.at))
  }

  expect visible_spans(lamp, walls, 19, 17) == plain_spans(lamp, walls, 19, 17)
}

test "a mounted lamp's own wall hides what's behind it, and the ray along it" {
  lamp = Lamp { ..lamp_at(3.5, 2.5), mount: Mount(45) }
  expect picture(lamp, []) == ".....## ....### ...#### ...#### ..#####"
  expect picture(lamp, [wall(3.5, 0, 3.5, 3)]) == ".....## ....### ....### ....### ....###"
  expect picture(lamp, [wall(0, 2.5, 4, 2.5)]) == "....... ....... ....... ...#### ..#####"
  expect picture(lamp, [wall(3.5, 2.5, 0, 0)]) == ".....## ....### ....### ...#### ..#####"
  expect picture(lamp, [wall(3.5, 2.5, 3.5, 2.5)]) == picture(lamp, [])
}

// This doesn't use the model. The room fits in a circle of 12 pixels, so any light past that
// leaked.
test "a closed room keeps its light in, and other light out" (seed: u64, is_snapped: Bool) {
  var rng = random.new(seed)
  count = 5 + rng.below(20)
  corners = List.filled_by(count, index => {
    (angle, distance) = (tau * F64(index) / F64(count), 6.0 + 5.0 * rng.float())
    (x, y) = (distance * angle.cos(), distance * angle.sin())
    if is_snapped { Point(30.5 + x.round(), 30.5 + y.round()) } else { Point(30.5 + x, 30.5 + y) }
  })

  walls = closed_room(corners)
  inside = visible_spans(lamp_at(F64(rng.below(3)) + 29.5, 30.5), walls, 61, 61)
  expect not inside.is_empty()
  for span in inside {
    for x in [span.from, span.to - 1] { expect (x - 30).pow(2) + (span.row - 30).pow(2) < 144 }
  }

  outside = visible_spans(lamp_at(F64(rng.below(61)) + 0.5, 15.5), walls, 61, 61)
  expect not outside.is_empty()
  for span in outside {
    if 28 <= span.row <= 32 { expect span.to <= 28 or span.from > 32 }
  }
}

test "cuts keep their order for the closest rays that there can be" (inset: u8) {
  (far, sign) = (2 * max_pixels * fine - Int(inset), each(-1, 1))
  (a, b) = each(((far, far - 1), (far - 1, far - 2)), ((far - 1, far), (far - 2, far - 1)))
  (one, other) = (Vector { x: sign * a.0, y: a.1 }, Vector { x: sign * b.0, y: b.1 })
  (first, last) = if one.cross(other) < 0 { (one, other) } else { (other, one) }
  expect Cut(first, false).precedes(Cut(first, true))
  expect Cut(first, true).precedes(Cut(last, false))
}

test "a lamp with hundreds of walls on each side sees what the plain version does" {
  var rng = random.new(each(1, 2))
  walls = List.filled_by(3 * few_shadows, _ => {
    (x, y) = (40.0 * rng.float(), 40.0 * rng.float())
    wall(x, y, x + rng.float() / 3.0, y + rng.float() / 3.0)
  })

  lamp = lamp_at(20.25, 20.25)
  expect visible_spans(lamp, walls, 40, 40) == plain_spans(lamp, walls, 40, 40)
}
