// Works out the light where it's asked for, and keeps each lamp's results until it changes.
//
// A lamp isn't swept until a picture shows it or queries keep asking about it. Until then, a query
// just follows the one ray to its pixel.
import parallel
import ./buffer { LightBuffer, Stroke, View, change_by }
import ./geometry {
  Extent, Pixel, Point, Wall, bounds_come_near, fine, is_inside_square, stopping_wall_is_near,
}
import ./glow { Glow }
import ./grid { Grid, is_once_at_point, lacks_anywhere, owned_count }
import ./lamp as lamps { Color, Lamp, black, share_of }
import ./layers { Layer, light_of }
import ./light { Light, no_light }
import ./plain {
  circle_facts, is_behind, is_in_circle, plain_light, ray_to, sight_of, stance_among,
}
import ./probe { Probe }
import ./rect { Rect, Tiles, nowhere, tile_height, tile_width }
import ./runs { all_hits, hits_gained }
import ./shading { is_shaded_at }
import ./sight as sights { Question }
import ./stencil { Stencil }
import ./sweep { is_visible_area, visible_area }
import ./wall_index { WallIndex }

part changes, queries, crowds, pictures, ledger, proofs/lighting

// Where a lamp is in the lists.
internal type Slot = u32

// A lamp that has just `changed` is likely to change again, so its next picture adds its light on
// top of the buffer's, which leaves nothing to subtract. It moves on a stage for each picture that
// shows it, and when queries in a crowd have waited long enough for it. Once it's `settled`, its
// glow is in every tile that the buffer holds.
type Stage = changed | steady | settled

// Unless `is_swept`, a lamp's glow is out of date, and `rays` counts the queries since it wasn't.
// `waits` counts the times that queries in a crowd have passed it over, since it last changed.
type Source {
  lamp: Lamp,
  stage: Stage = :changed,
  is_swept: Bool = false,
  rays: u8 = 0,
  is_listed: Bool = false,
  waits: u32 = 0,
}

// Whether the buffer has all that this lamp gives, and nothing else.
fn Source.is_at_rest(self) -> Bool { @lamp.radius == 0 or (@stage is :settled and @is_swept) }

const finest_cell = 32

// `grid` has the lamps whose radius isn't 0. `restless` has those with `is_listed`, which include
// all that aren't at rest.
internal type Lighting {
  pub readonly buffer: LightBuffer,
  walls: WallIndex,
  grid: Grid<Slot>,
  sources: List<Source> = [],
  glows: List<Glow> = [],
  restless: List<Slot> = [],
  dice: u64 = 0,  // This is the last throw, which picks the queries that tend to a crowd.
  // These two are where `list_lamps_on` puts its answer, so that a query needn't allocate.
  swept_lamps: List<Slot> = [],
  unswept_lamps: List<Slot> = [],
}
  // The buffer has exactly the light of the lamps that are settled now, whatever came before.
  claim is_balanced(@buffer, [], @sources, @glows)
  claim @sources.size <= 1 << 32 and glows_fit(@sources, @glows)
  claim are_listed(@sources, @restless)
  claim are_filed(@sources, @grid)

internal fn Lighting.new(width: Extent, height: Extent) -> Lighting {
  claim result.size() == 0 and result.runs().is_empty() and result.buffer.ambient == black
  claim result.buffer.width == width and result.buffer.height == height

  Lighting {
    buffer: LightBuffer(width, height),
    walls: WallIndex(width, height),
    grid: Grid<Slot>.new(width, height, finest_cell),
  }
}

internal fn Lighting.set_ambient(edit self, color: Color) {
  claim identical(self, Lighting { ..old self, buffer: @buffer })
  claim @buffer.ambient == color
    and @buffer.width == old @buffer.width
    and @buffer.height == old @buffer.height

  @buffer.set_ambient(color)
}

internal fn Lighting.lamp(self, slot: Slot) -> Lamp { @sources[slot].lamp }

internal fn Lighting.area(self, slot: Slot) -> read Stencil {
  require @sources[slot].is_swept

  @glows[slot].area
}

// Puts a lamp of radius 0 in a slot that's new, or whose last lamp has gone dark.
internal fn Lighting.open(edit self, slot: Slot, at: Point) {
  proved require slot <= @size() and @lamp_at(slot).radius == 0

  claim @has_setting_of(old self) and @size() == max((old self).size(), slot + 1)
  claim @lamp_at(slot).radius == 0 and not @is_swept(slot)
  claim every other: Slot {
    other == slot or (@lamp_at(other) == (old self).lamp_at(other) and @keeps_glow(old self, other))
  }

  source = Source { lamp: Lamp { at, radius: 0, color: black } }
  @sources.grow_to(Int(slot) + 1, source)
  @glows.grow_to(Int(slot) + 1, Glow.dark())
  @sources[slot] = Source { ..source, is_listed: @sources[slot].is_listed }
  proof one_slot_changes(old @sources, old @glows, @sources, @glows, slot)

  prove every probe: Probe { settled_part(old @sources, old @glows, slot, probe) == 0 } by {
    dark_outside(old @sources, old @glows, slot, probe)
  }
}

// The lamps near either wall have to be told, by `change`.
internal fn Lighting.replace_wall(edit self, before: Wall?, after: Wall?) {
  claim identical(self, Lighting { ..old self, walls: @walls })
  claim every question: Question {
    all_hits(@runs(), question)
      == all_hits((old self).runs(), question) + hits_gained(before, after, question)
  }

  if before is some(wall) { runs.remove(edit @walls, wall) }
  if after is some(wall) { runs.add(edit @walls, wall) }
}

// The lamps that have some of the wall inside their radius.
internal fn Lighting.lamps_around(self, wall: Wall) -> List<Slot> {
  claim every slot in result { wall.is_within(@lamp_at(slot).reach(), @lamp_at(slot).at) }
  claim every slot: Slot, question: Question {
    lamp = @lamp_at(slot)
    if question.is_within(lamp.reach(), lamp.at) and question.is_true_of(wall) { result.has(slot) }
  } by {
    stopping_wall_is_near(wall, question.ray(), @lamp_at(slot).reach())
  }

  @lamps_over(wall.bounds(), lamp => wall.is_within(lamp.reach(), lamp.at))
}

// The lamps that pass a test, of those that may overlap the bounds.
inline fn Lighting.lamps_over(self, bounds: Rect, is_wanted: fn(Lamp) -> Bool) -> List<Slot> {
  claim are_distinct(result)
  claim every slot in result { is_wanted(@lamp_at(slot)) }
  claim every slot: Slot {
    lamp = @lamp_at(slot)
    if lamp.radius > 0 and is_wanted(lamp) and not lamp.bounds().overlap(bounds).is_empty() {
      result.count_of(slot) == 1
    }
  }

  var found = List<Slot>()
  cells = @grid.cells(bounds)
  for done, cell in cells {
    invariant every slot: Slot {
      lamp = @lamp_at(slot)
      found.count_of(slot)
        == if is_wanted(lamp) { owned_count(cells[..done], slot, lamp.bounds()) } else { 0 }
    }

    for at, slot in cell.items {
      invariant every other: Slot {
        lamp = @lamp_at(other)
        in_cell = if cell.owns(lamp.bounds()) { cell.items[..at].count_of(other) } else { 0 }
        found.count_of(other)
          == if is_wanted(lamp) {
            owned_count(cells[..done], other, lamp.bounds()) + in_cell
          } else {
            0
          }
      }

      lamp = @sources[slot].lamp
      if cell.owns(lamp.bounds()) and is_wanted(lamp) { found.push(slot) }
    }
  }

  prove every slot: Slot {
    lamp = @lamp_at(slot)
    owned = owned_count(cells, slot, lamp.bounds())
    owned == Int(lamp.radius > 0) or (owned == 0 and lamp.bounds().overlap(bounds).is_empty())
  }

  found
}
