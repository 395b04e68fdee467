// Lights the row of pixels whose centers are level with the lamp, which neither side's sweep has.
part of sweep

// A row that's level with the lamp is two rays, and only needs the walls that reach that level.
fn add_level_row(edit outline: Outline, lamp: Lamp, stance: Stance?, walls: [Wall]) {
  proved require can_shine(walls, lamp.at, stance),
    stance == stance_among(walls, lamp.at, lamp.mount)

  claim has_added_side(old outline, outline, lamp, walls, 0)

  rows = Rows(lamp, 0, outline.pixels)
  if rows.count == 0 { return }
  var lit = [rows.span(0)]
  if lamp.beam is some(beam) { clip_level_row(edit lit, rows, way => beam.has(way)) }
  if lamp.mount is some(mount) {
    clip_level_row(edit lit, rows, way => mount.front().has(way))
  }

  for done, wall in walls {
    invariant lit[0].row == rows.first.row
    invariant every probe: Probe {
      if outline.pixels.has(probe.x, probe.y) and rows.has(probe.y) {
        (lit[0].from <= probe.x < lit[0].to)
          == (is_faced(probe, lamp.at, lamp.beam, lamp.mount)
            and not walls[..done].any(past => sight_of(probe, lamp.at, stance).is_cut_by(past)))
      }
    }

    if stance is some(given) and wall.touches(lamp.at) {
      prove every probe: Probe {
        if outline.pixels.has(probe.x, probe.y) and rows.has(probe.y) {
          way = Vector { x: rows.across(probe).sign(), y: 0 }
          sight_of(probe, lamp.at, stance).is_cut_by(wall) == given.is_shaded_by(wall, lamp.at, way)
        }
      } by {
        level_row_has_three_ways(given, wall, lamp.at, probe.center().seen_from(lamp.at))
      }

      // The wall may darken just the lamp's own spot, but a mount never faces both sides of that.
      clip_level_row(edit lit, rows, way => {
        given.mount.front().has(way) and not given.is_shaded_by(wall, lamp.at, way)
      })

      continue
    }

    (a, b) = (wall.from.seen_from(lamp.at), wall.to.seen_from(lamp.at))
    prove every probe: Probe {
      if outline.pixels.has(probe.x, probe.y) and rows.has(probe.y) {
        wall.stops(ray_to(probe, lamp.at))
          == (has_zero(a.y, b.y) and not front_of(a, b).has(rows.across(probe), 0))
      }
    } by {
      seen_from_lamp(wall, lamp.at, probe.center(), 0)
      casts_level_shadow(a, b, mirrored(probe.center(), lamp.at, 0))
    }

    if min(a.y, b.y) <= 0 <= max(a.y, b.y) { rows.clip(edit lit, front_of(a, b)) }
  }

  prove every probe: Probe {
    if outline.pixels.has(probe.x, probe.y) and rows.has(probe.y) {
      (lit[0].from <= probe.x < lit[0].to)
        == (is_faced(probe, lamp.at, lamp.beam, lamp.mount)
          and not is_behind(walls, lamp.at, lamp.mount, probe))
    }
  }

  outline.add_span(lit[0].row, lit[0].from, lit[0].to)
}

// The row that's level with a lamp has just the lamp's own spot, and a direction on either side.
const own_spot = Vector { x: 0, y: 0 }
const due_east = Vector { x: 1, y: 0 }
const due_west = Vector { x: -1, y: 0 }

// What's lit has to be one span, so the spot can't be dark between two lit sides.
fn clip_level_row(edit lit: [Span], rows: Rows, is_lit: fn(Vector) -> Bool) {
  proved require is_lit(own_spot) or not is_lit(due_east) or not is_lit(due_west)

  claim every index, span in lit {
    was = (old lit)[index]
    span.row == was.row and every column in 0..max_pixels {
      way = Vector { x: (rows.x + column * fine).sign(), y: 0 }
      (span.from <= column < span.to) == (was.from <= column < was.to and is_lit(way))
    }
  }

  limit = Int(is_lit(own_spot))
  if not is_lit(due_east) { rows.clip(edit lit, HalfPlane { x: 1, y: 0, limit }) }
  if not is_lit(due_west) { rows.clip(edit lit, HalfPlane { x: -1, y: 0, limit }) }
}
