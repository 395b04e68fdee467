// Lights the row of pixels whose centers are level with the lamp, which neither side's sweep has.
// Its light is one span, which the beam, the mount and the walls cut down in turn.
part of sweep

fn add_level_row(edit outline: Outline, lamp: Lamp, stance: Stance?, walls: [Wall]) {
  proved require can_shine(walls, lamp.at, stance),
    stance == stance_among(walls, lamp.at, lamp.mount)

  claim has_added_side(old outline, outline, lamp, walls, 0)

  rows = Rows(lamp, 0, outline.pixels)
  if rows.count == 0 { return }
  var lit = [rows.span(0)]
  if lamp.beam is some(beam) { clip_to_ways(edit lit, rows, way => beam.has(way)) }
  if stance is some(given) { clip_to_mount(edit lit, rows, lamp.at, given, walls) }
  clip_at_other_walls(edit lit, rows, lamp.at, walls)
  prove every probe: Probe {
    if outline.pixels.has(probe.x, probe.y) and rows.has(probe.y) {
      lit[0].has(probe.x)
        == (is_faced(probe, lamp.at, lamp.beam, lamp.mount)
          and not is_behind(walls, lamp.at, lamp.mount, probe))
    }
  }

  outline.add_span(lit[0].row, lit[0].from, lit[0].to)
}

// Keeps what's in front of a mount, and isn't hidden by a wall that its lamp is on.
//
// Those two are one clip, because a wall alone may darken the lamp's own spot between two lit
// directions, which no span could show. A mount never faces both.
inline fn clip_to_mount(edit lit: [Span; 1], rows: Rows, at: Point, stance: Stance, walls: [Wall]) {
  claim lit[0].row == (old lit)[0].row
  claim every probe: Probe {
    if is_level_with(probe, at, rows) {
      lit[0].has(probe.x)
        == ((old lit)[0].has(probe.x)
          and stance.mount.front().has(probe.center().seen_from(at))
          and not walls.any(wall => wall.has(at) and sight_of(probe, at, stance).is_cut_by(wall)))
    }
  }

  own_walls = walls.filter(wall => wall.touches(at))
  prove every probe: Probe, wall: Wall {
    if is_level_with(probe, at, rows) and wall.has(at) {
      way = Vector { x: rows.across(probe).sign(), y: 0 }
      sight_of(probe, at, stance).is_cut_by(wall) == stance.is_shaded_by(wall, at, way)
    }
  } by {
    level_row_has_three_ways(stance, wall, at, probe.center().seen_from(at))
  }

  clip_to_ways(edit lit, rows, way => {
    stance.mount.front().has(way) and not own_walls.any(wall => stance.is_shaded_by(wall, at, way))
  })
}

// Keeps what's in front of each wall that reaches the lamp's level, apart from those that it's on.
inline fn clip_at_other_walls(edit lit: [Span; 1], rows: Rows, at: Point, walls: [Wall]) {
  proved require lit[0].row == rows.first.row

  claim lit[0].row == rows.first.row
  claim every probe: Probe {
    if is_level_with(probe, at, rows) {
      lit[0].has(probe.x)
        == ((old lit)[0].has(probe.x)
          and not walls.any(wall => not wall.has(at) and wall.stops(ray_to(probe, at))))
    }
  }

  for done, wall in walls {
    invariant lit[0].row == rows.first.row
    invariant every probe: Probe {
      if is_level_with(probe, at, rows) {
        lit[0].has(probe.x)
          == ((old lit)[0].has(probe.x)
            and not walls[..done].any(past => not past.has(at) and past.stops(ray_to(probe, at))))
      }
    }

    (a, b) = (wall.from.seen_from(at), wall.to.seen_from(at))
    prove every probe: Probe {
      if is_level_with(probe, at, rows) and not wall.has(at) {
        wall.stops(ray_to(probe, at))
          == (has_zero(a.y, b.y) and not front_of(a, b).has(rows.across(probe), 0))
      }
    } by {
      seen_from_lamp(wall, at, probe.center(), 0)
      casts_level_shadow(a, b, mirrored(probe.center(), at, 0))
    }

    if min(a.y, b.y) <= 0 <= max(a.y, b.y) and not wall.touches(at) {
      rows.clip(edit lit, front_of(a, b))
    }
  }
}

// Whether the probe is level with the lamp, and these rows place it rightly.
spec fn is_level_with(probe: Probe, at: Point, rows: Rows) -> Bool {
  offset = probe.center().seen_from(at)
  offset.y == 0 and rows.y == 0 and rows.across(probe) == offset.x
}

// The row has just three ways to look: at the lamp's own spot, and in a direction on either side.
const own_spot = Vector { x: 0, y: 0 }
const due_east = Vector { x: 1, y: 0 }
const due_west = Vector { x: -1, y: 0 }

// Keeps the ways that are lit. That has to leave one span, so the spot can't be dark between two
// lit directions.
fn clip_to_ways(edit lit: [Span], rows: Rows, is_lit: fn(Vector) -> Bool) {
  proved require is_lit(own_spot) or not is_lit(due_east) or not is_lit(due_west)

  claim every index, span in lit {
    was = (old lit)[index]
    span.row == was.row and every column in 0..max_pixels {
      way = Vector { x: (rows.x + column * fine).sign(), y: 0 }
      (span.from <= column < span.to) == (was.from <= column < was.to and is_lit(way))
    }
  }

  limit = Int(is_lit(own_spot))
  if not is_lit(due_east) { rows.clip(edit lit, HalfPlane { x: 1, y: 0, limit }) }
  if not is_lit(due_west) { rows.clip(edit lit, HalfPlane { x: -1, y: 0, limit }) }
}
