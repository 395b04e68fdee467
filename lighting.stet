// Works out the light where it's asked for, and keeps each lamp's results until it changes.
//
// A lamp isn't swept until a picture shows it or queries keep asking about it. Until then, a query
// just follows the one ray to its pixel.
import parallel
import ./buffer { LightBuffer, Stroke, View, change_by }
import ./geometry {
  Extent, Point, Wall, bounds_come_near, center_of, fine, is_inside_square, stopping_wall_is_near,
}
import ./glow { Glow }
import ./grid { Grid, is_once_at_point, lacks_anywhere, owned_count }
import ./lamp as lamps { Color, Lamp, black, share_of }
import ./layers { Layer, light_of }
import ./light { Light }
import ./plain { circle_facts, is_behind, is_in_circle, plain_light, ray_to }
import ./probe { Probe }
import ./rect { Rect, Tiles, nowhere, tile_height, tile_width }
import ./runs { all_hits, hits_gained }
import ./shading { is_shaded_at }
import ./stencil { Stencil }
import ./sweep { is_visible_area, visible_area }
import ./wall_index { WallIndex }

part ledger, proofs/lighting

// Where a lamp is in the lists.
internal type Slot = u32

// A lamp that has just `changed` is likely to change again, so its next picture adds its light on
// top of the buffer's, which leaves nothing to subtract. If it's still the same for the picture
// after that, it's `settled`, and its glow is in every tile that the buffer holds.
type Stage = changed | shown | settled

// Unless `is_swept`, a lamp's glow is out of date, and `rays` counts the queries since it wasn't.
type Source {
  lamp: Lamp,
  stage: Stage = :changed,
  is_swept: Bool = false,
  rays: u8 = 0,
  is_listed: Bool = false,
}

// Whether the buffer has all that this lamp gives, and nothing else.
fn Source.is_at_rest(self) -> Bool { @lamp.radius == 0 or (@stage is :settled and @is_swept) }

// About this many rays cost as much as a sweep.
const rays_for_a_sweep = 48

// Among this many lamps, it pays to paint a tile just for queries, once in so many of them.
const crowd = 64
const queries_for_a_tile = 8

const finest_cell = 32

// `grid` has the lamps whose radius isn't 0. `restless` has those with `is_listed`, which include
// all that aren't at rest.
internal type Lighting {
  pub readonly buffer: LightBuffer,
  walls: WallIndex,
  grid: Grid<Slot>,
  sources: List<Source> = [],
  glows: List<Glow> = [],
  restless: List<Slot> = [],
  crowded_queries: Int = 0,
  // These two are scratch space for a query.
  swept_lamps: List<Slot> = [],
  unswept_lamps: List<Slot> = [],
}
  // The buffer has exactly the light of the lamps that are settled now, whatever came before.
  claim is_balanced(@buffer, [], @sources, @glows)
  claim @sources.size <= 1 << 32 and glows_fit(@sources, @glows)
  claim are_listed(@sources, @restless)
  claim are_filed(@sources, @grid)

internal fn Lighting.new(width: Extent, height: Extent) -> Lighting {
  claim result.size() == 0 and result.runs().is_empty()
  claim result.buffer.width == width and result.buffer.height == height

  Lighting {
    buffer: LightBuffer(width, height),
    walls: WallIndex(width, height),
    grid: Grid<Slot>.new(width, height, finest_cell),
  }
}

internal fn Lighting.set_ambient(edit self, color: Color) {
  claim identical(self, Lighting { ..old self, buffer: @buffer })
  claim @buffer.ambient == color
    and @buffer.width == old @buffer.width
    and @buffer.height == old @buffer.height

  @buffer.set_ambient(color)
}

internal fn Lighting.lamp(self, slot: Slot) -> Lamp { @sources[slot].lamp }

internal fn Lighting.area(self, slot: Slot) -> read Stencil {
  require @sources[slot].is_swept

  @glows[slot].area
}

// Puts a lamp of radius 0 in a slot that's new, or whose last lamp has gone dark.
internal fn Lighting.open(edit self, slot: Slot, at: Point) {
  proved require slot <= @size() and @lamp_at(slot).radius == 0

  claim @has_setting_of(old self) and @size() == max((old self).size(), slot + 1)
  claim @lamp_at(slot).radius == 0 and not @is_swept(slot)
  claim every other: Slot {
    other == slot or (@lamp_at(other) == (old self).lamp_at(other) and @keeps_glow(old self, other))
  }

  source = Source { lamp: Lamp { at, radius: 0, color: black } }
  @sources.grow_to(Int(slot) + 1, source)
  @glows.grow_to(Int(slot) + 1, Glow.dark())
  @sources[slot] = Source { ..source, is_listed: @sources[slot].is_listed }
  proof {
    lacks_anywhere(@grid, slot, (old self).lamp_at(slot).bounds(), source.lamp.bounds())
    one_slot_changes(old @sources, old @glows, @sources, @glows, slot)
  }

  prove every probe: Probe { settled_part(old @sources, old @glows, slot, probe) == 0 } by {
    dark_outside(old @sources, old @glows, slot, probe)
  }
}

// The lamps near either wall have to be told, by `change`.
internal fn Lighting.replace_wall(edit self, before: Wall?, after: Wall?) {
  claim identical(self, Lighting { ..old self, walls: @walls })
  claim every ray: Wall {
    all_hits(@runs(), ray) == all_hits((old self).runs(), ray) + hits_gained(before, after, ray)
  }

  if before is some(wall) { runs.remove(edit @walls, wall) }
  if after is some(wall) { runs.add(edit @walls, wall) }
}

// The lamps that have some of the wall inside their radius.
internal fn Lighting.lamps_around(self, wall: Wall) -> List<Slot> {
  claim every slot in result { wall.is_within(@lamp_at(slot).reach(), @lamp_at(slot).at) }
  claim every slot: Slot, probe: Probe {
    lamp = @lamp_at(slot)
    if is_in_circle(probe, lamp.at, lamp.radius) and wall.stops(ray_to(probe, lamp.at)) {
      result.has(slot)
    }
  } by {
    circle_facts(@lamp_at(slot), probe)
    stopping_wall_is_near(wall, ray_to(probe, @lamp_at(slot).at), @lamp_at(slot).reach())
    count_of_positive(result, slot)
  }

  @lamps_over(wall.bounds(), lamp => wall.is_within(lamp.reach(), lamp.at))
}

// The lamps that pass a test, of those that may overlap the bounds.
inline fn Lighting.lamps_over(self, bounds: Rect, is_wanted: fn(Lamp) -> Bool) -> List<Slot> {
  claim are_distinct(result)
  claim every slot in result { is_wanted(@lamp_at(slot)) }
  claim every slot: Slot {
    lamp = @lamp_at(slot)
    if lamp.radius > 0 and is_wanted(lamp) and not lamp.bounds().overlap(bounds).is_empty() {
      result.count_of(slot) == 1
    }
  }

  var found = List<Slot>()
  cells = @grid.cells(bounds)
  for done, cell in cells {
    invariant every slot in found { is_wanted(@lamp_at(slot)) }
    invariant every slot: Slot {
      lamp = @lamp_at(slot)
      found.count_of(slot)
        == if is_wanted(lamp) { owned_count(cells[..done], slot, lamp.bounds()) } else { 0 }
    }

    for at, slot in cell.items {
      invariant every other in found { is_wanted(@lamp_at(other)) }
      invariant every other: Slot {
        lamp = @lamp_at(other)
        in_cell = if cell.owns(lamp.bounds()) { cell.items[..at].count_of(other) } else { 0 }
        found.count_of(other)
          == if is_wanted(lamp) {
            owned_count(cells[..done], other, lamp.bounds()) + in_cell
          } else {
            0
          }
      }

      lamp = @sources[slot].lamp
      if cell.owns(lamp.bounds()) and is_wanted(lamp) { found.push(slot) }
    }
  }

  prove every slot: Slot {
    lamp = @lamp_at(slot)
    owned = owned_count(cells, slot, lamp.bounds())
    owned == Int(lamp.radius > 0) or (owned == 0 and lamp.bounds().overlap(bounds).is_empty())
  } by {
    prove is_filed(@grid, slot, @lamp_at(slot))
  }

  found
}

internal data Change { slot: Slot, lamp: Lamp, has_new_walls: Bool }

internal spec fn is_changed(changes: [Change], slot: Slot) -> Bool {
  any change in changes { change.slot == slot }
}

internal spec fn are_apart(changes: [Change]) -> Bool {
  every j in 0..changes.size {
    every i in 0..j { changes[i].slot != changes[j].slot }
  }
}

internal fn Lighting.change(edit self, changes: [Change]) {
  proved require are_apart(changes)

  claim @has_setting_of(old self) and @size() == (old self).size()
  claim every change in changes { @has_taken(old self, change) }
  claim every slot: Slot {
    is_changed(changes, slot)
      or (@lamp_at(slot) == (old self).lamp_at(slot) and @keeps_glow(old self, slot))
  }

  refile(edit @grid, @sources, changes)
  var erasures = List<Stroke>()
  for done, change in changes {
    invariant @sources.size == old @sources.size and glows_fit(@sources, @glows)
    invariant is_balanced(@buffer, erasures, @sources, @glows) and are_listed(@sources, @restless)
    invariant every at in 0..done {
      slot = changes[at].slot
      slot < @sources.size
        and @sources[slot].takes((old @sources)[slot], changes[at])
        and (not @sources[slot].is_swept or @glows[slot] == (old @glows)[slot])
    }

    invariant every slot in 0..@sources.size {
      (any at in 0..done { changes[at].slot == slot })
        or (@sources[slot] == (old @sources)[slot] and @glows[slot] == (old @glows)[slot])
    }

    spec (sources, glows, strokes) = (@sources, @glows, erasures)
    if not @sources[change.slot].is_listed { @restless.push(change.slot) }
    @sources[change.slot].change(edit @glows[change.slot], change, @buffer, edit erasures)
    proof stays_balanced(@buffer, strokes, erasures, sources, glows, @sources, @glows, change.slot)
  }

  prove are_filed(@sources, @grid)
  spec unpainted = @buffer
  @buffer.paint(erasures)
  proof painting_balances(unpainted, @buffer, erasures, @sources, @glows)
}

// Takes a change, and notes what has to come out of the buffer for it.
inline fn Source.change(
  edit self,
  edit glow: Glow,
  change: Change,
  buffer: LightBuffer,
  edit erasures: List<Stroke>,
) {
  proved require @fits(glow)

  claim @takes(old self, change)
    and @is_listed
    and @fits(glow)
    and (not @is_swept or glow == old glow)
  claim every probe: Probe {
    if buffer.has(probe) {
      change_by(erasures, probe) - change_by(old erasures, probe)
        == @settled_light(glow, probe) - (old self).settled_light(old glow, probe)
    }
  }

  if change.lamp != @lamp {
    if @stage is :settled and buffer.may_hold(glow.area.tiles) {
      erasures.push(Stroke { glow, color: @lamp.color, action: :subtract })
    }

    @stage = :changed
  }

  if change.has_new_walls or not change.lamp.has_same_circle(@lamp) {
    (@is_swept, @rays) = (false, 0)
    if change.lamp.radius == 0 { glow = Glow.dark() }
  }

  (@lamp, @is_listed) = (change.lamp, true)
}

fn refile(edit grid: Grid<Slot>, sources: [Source], changes: [Change]) {
  proved require are_apart(changes), are_filed(sources, grid)

  claim every change in changes { is_filed(grid, change.slot, change.lamp) }
  claim every slot: Slot {
    is_changed(changes, slot) or is_filed(grid, slot, source_at(sources, slot).lamp)
  }

  var leaving = Set<Slot>(), left = List<Rect>(), arriving = List<Change>()
  for done, change in changes {
    invariant are_filed(sources, grid)
    invariant every slot in leaving {
      any at in 0..done { changes[at].slot == slot }
    }

    invariant every slot in leaving { left.has(source_at(sources, slot).lamp.bounds()) }
    invariant are_apart(arriving)
    invariant every coming in arriving {
      coming.lamp.radius > 0
        and (any at in 0..done { changes[at] == coming })
        and (leaving.has(coming.slot) or source_at(sources, coming.slot).lamp.radius == 0)
    }

    invariant every at in 0..done {
      past = changes[at]
      arriving.has(past)
        or if leaving.has(past.slot) {
          past.lamp.radius == 0
        } else {
          is_filed(grid, past.slot, past.lamp)
        }
    }

    (before, after) = (sources[change.slot].lamp, change.lamp)
    prove not leaving.has(change.slot) and is_filed(grid, change.slot, before)
    if before.radius > 0 {
      if after.has_same_circle(before) or grid.has_same_cells(before.bounds(), after.bounds()) {
        continue
      }

      leaving.add(change.slot)
      left.push(before.bounds())
    }

    proof lacks_anywhere(grid, change.slot, before.bounds(), after.bounds())
    if after.radius > 0 { arriving.push(change) }
  }

  spec full = grid
  grid.remove_all(left, leaving)
  prove every slot: Slot, bounds: Rect {
    if leaving.has(slot) or source_at(sources, slot).lamp.radius == 0 {
      grid.files(slot, bounds, 0)
    }
  } by {
    prove is_filed(full, slot, source_at(sources, slot).lamp)
    lacks_anywhere(grid, slot, source_at(sources, slot).lamp.bounds(), bounds)
  }

  spec cleared = grid
  for done, change in arriving {
    invariant every at in 0..done { is_filed(grid, arriving[at].slot, arriving[at].lamp) }
    invariant every slot: Slot {
      (any at in 0..done { arriving[at].slot == slot }) or grid.keeps(cleared, slot)
    }

    prove cleared.files(change.slot, change.lamp.bounds(), 0)
    grid.add(change.slot, change.lamp.bounds())
  }
}

// Lamps are swept this many at a time, so that their old and new glows aren't all alive together.
const batch_size = 512

// Brings these lamps' glows up to date. A settled one only paints the pixels that it gains or
// loses.
internal fn Lighting.sweep(edit self, slots: [Slot]) {
  proved require are_distinct(slots)

  claim @follows(old self) and @has_stages_of(old self)
  claim every slot in slots { @is_swept(slot) }

  stale = slots.filter(slot => not @sources[slot].is_swept)
  prove every slot: Slot {
    stale.count_of(slot) == if @is_swept(slot) { 0 } else { slots.count_of(slot) }
  }

  var start: Size = 0
  while start < stale.size {
    invariant start <= stale.size and @follows(old self) and @has_stages_of(old self)
    invariant every slot: Slot {
      @is_swept(slot) == ((old self).is_swept(slot) or stale[..start].count_of(slot) > 0)
    }

    end = min(start + batch_size, stale.size)
    prove every slot: Slot {
      stale[..start].count_of(slot) + stale[start..end].count_of(slot)
        == stale[..end].count_of(slot)
        <= stale.count_of(slot)
    }

    @sweep_batch(stale[start..end])
    start = end
  }

  prove every slot in slots { @is_swept(slot) } by { count_of_positive(slots, slot) }
}

fn Lighting.sweep_batch(edit self, batch: [Slot]) {
  proved require every slot: Slot { batch.count_of(slot) <= Int(not @is_swept(slot)) }

  claim @follows(old self) and @has_stages_of(old self)
  claim every slot: Slot {
    @is_swept(slot) == ((old self).is_swept(slot) or batch.count_of(slot) > 0)
  }

  var strokes = List<Stroke>()
  var results = parallel.map(batch, slot => @swept(slot))
  for index, slot in batch {
    invariant results.size == batch.size
    invariant every later in index..batch.size { (old self).is_sweep(batch[later], results[later]) }
    invariant @sources.size == old @sources.size and glows_fit(@sources, @glows)
    invariant is_balanced(@buffer, strokes, @sources, @glows)
    invariant every other: Slot {
      if other >= @sources.size {
        batch[..index].count_of(other) == 0
      } else if batch[..index].count_of(other) == 0 {
        @sources[other] == (old @sources)[other] and @glows[other] == (old @glows)[other]
      } else {
        @sources[other] == Source { ..(old @sources)[other], is_swept: true }
          and (old self).suits(other, @glows[other])
      }
    }

    spec (sources, glows, earlier) = (@sources, @glows, strokes)
    proof is_new(batch, index)
    @sources[slot].is_swept = true
    if results[index].take() is some((glow, differences)) {
      @glows[slot] = glow
      strokes.append(differences)
    }

    proof stays_balanced(@buffer, earlier, strokes, sources, glows, @sources, @glows, slot)
  }

  spec unpainted = @buffer
  @buffer.paint(strokes)
  proof painting_balances(unpainted, @buffer, strokes, @sources, @glows)
}

// A lamp's new glow, and what the buffer needs. Returns none if it's settled, and sees what it did.
fn Lighting.swept(self, slot: Slot) -> (Glow, List<Stroke>)? {
  claim @is_sweep(slot, result)

  lamp = @sources[slot].lamp
  near = @walls.near(lamp.reach(), lamp.at)
  area = visible_area(lamp, near, @buffer.width, @buffer.height)
  prove is_visible_area(area, lamp.at, lamp.radius, near, @buffer.width, @buffer.height)
  prove every probe: Probe {
    if is_in_circle(probe, lamp.at, lamp.radius) {
      is_behind(near, lamp.at, probe) == is_behind(@runs(), lamp.at, probe)
    }
  } by {
    near_walls_are_enough(lamp, @runs(), near, probe)
  }

  var strokes = List<Stroke>()
  if @sources[slot].stage is :settled {
    before = @glows[slot].area
    if area == before { return none }
    strokes = [
      Stroke { glow: Glow(lamp, before.without(area)), color: lamp.color, action: :subtract },
      Stroke { glow: Glow(lamp, area.without(before)), color: lamp.color, action: :add },
    ]
  }

  glow = Glow(lamp, area)
  prove every probe: Probe {
    change_by(strokes, probe)
      == @sources[slot].settled_light(glow, probe)
        - @sources[slot].settled_light(@glows[slot], probe)
  } by {
    if strokes.size == 2 {
      prove change_by(strokes, probe) == strokes[0].change(probe) + strokes[1].change(probe)
      light_by_area(strokes[0].glow, lamp, probe)
      light_by_area(strokes[1].glow, lamp, probe)
      light_by_area(@glows[slot], lamp, probe)
      light_by_area(glow, lamp, probe)
    }
  }

  (glow, strokes)
}

// The light on the pixel that a spot is in, or none if it's outside the buffer.
internal fn Lighting.light_at(edit self, spot: Point) -> Light? {
  claim @follows(old self)
  claim (result is not none)
    == (0 <= spot.fine_x < @buffer.width * fine and 0 <= spot.fine_y < @buffer.height * fine)
  claim every probe: Probe {
    if probe.is_under(spot)
        and (old self).is_all_fresh()
        and @has(probe)
        and result is some(light) {
      light.level(probe.channel) == (old self).light(probe)
    }
  }

  (x, y) = (spot.fine_x.floor_div(fine), spot.fine_y.floor_div(fine))
  if not (0 <= x < @buffer.width and 0 <= y < @buffer.height) { return none }
  center = Point { fine_x: center_of(x), fine_y: center_of(y) }
  prove every probe: Probe { probe.is_under(spot) == (probe.center() == center) }
  count = @grid.count_at(center)
  if @restless.size < count and @buffer.has_pixel(x, y) { return @light_from_buffer(x, y, center) }
  if count >= crowd and not @buffer.has_pixel(x, y) {
    @crowded_queries += 1
    if @crowded_queries % queries_for_a_tile == 0 {
      _ = @prepare(Rect { left: x, top: y, right: x + 1, bottom: y + 1 }.tiles())
    }
  }

  proof light_stays(old self, self)
  @light_from_lamps(x, y, center)
}

fn Lighting.light_from_buffer(edit self, x: Extent, y: Extent, center: Point) -> Light {
  proved require center.fine_x == x * fine + fine / 2, center.fine_y == y * fine + fine / 2

  claim @follows(old self)
  claim every probe: Probe {
    if probe.center() == center and (old self).is_all_fresh() and @has(probe) {
      result.level(probe.channel) == (old self).light(probe)
    }
  }

  near = @restless.filter(slot => @sources[slot].lamp.reaches(center))
  prove every slot: Slot {
    near.count_of(slot)
      == Int(source_at(@sources, slot).is_listed and @lamp_at(slot).reaches(center))
  }

  if not near.is_empty() { @sweep(near) }
  var light = @buffer.pixel(x, y) else panic("sweeping drops no tiles")
  for done, slot in near {
    invariant every probe: Probe {
      if probe.center() == center {
        light.level(probe.channel)
          == @buffer.level(probe)
            + @buffer.ambient.level(probe.channel)
            + @extra_of(near[..done], probe)
      }
    }

    source = @sources[slot]
    prove every probe: Probe {
      if probe.center() == center {
        glow_light(@sources, @glows, slot, probe)
          == if @glows[slot].area.covers(probe) {
            source.lamp.color.faded(probe.channel, source.lamp.share_at(center))
          } else {
            0
          }
      }
    } by {
      circle_facts(source.lamp, probe)
      light_by_area(@glows[slot], source.lamp, probe)
    }

    if source.stage is not :settled and @glows[slot].area.has(x, y) {
      light.add(source.lamp.color, source.lamp.share_at(center))
    }
  }

  prove every probe: Probe {
    if probe.center() == center { light.level(probe.channel) == @light(probe) }
  } by {
    prove every slot: Slot { near.count_of(slot) == 1 or @extra(slot, probe) == 0 } by {
      circle_facts(@lamp_at(slot), probe)
      dark_outside(@sources, @glows, slot, probe)
    }

    buffer_and_extras(self, near, probe)
  }

  proof light_stays(old self, self)
  light
}

fn Lighting.light_from_lamps(edit self, x: Extent, y: Extent, center: Point) -> Light {
  proved require center.fine_x == x * fine + fine / 2, center.fine_y == y * fine + fine / 2

  claim @follows(old self)
  claim every probe: Probe {
    if probe.center() == center { result.level(probe.channel) == (old self).light(probe) }
  }

  ambient = @buffer.ambient
  var light = Light { red: ambient.red, green: ambient.green, blue: ambient.blue }
  @grid.prefetch(center.square(0))
  @walls.prefetch(center.square(0))
  (swept_count, unswept_count) = @list_lamps_on(center)
  (swept, unswept) = (@swept_lamps[..swept_count], @unswept_lamps[..unswept_count])

  // A query mostly waits for memory, so it asks for all that it can before it reads any.
  for slot in swept { @glows[slot].area.prefetch(x / tile_width, y / tile_height) }
  var rays = nowhere
  for slot in unswept {
    rays = rays.around(Wall { from: @sources[slot].lamp.at, to: center }.bounds())
  }

  if not unswept.is_empty() { @walls.prefetch(rays) }
  for done, slot in swept {
    invariant every probe: Probe {
      if probe.center() == center {
        light.level(probe.channel) == ambient.level(probe.channel) + @light_of(swept[..done], probe)
      }
    }

    proof count_of_positive(swept, slot)
    light.add(@sources[slot].lamp.color, @share_by_stencil(slot, x, y, center))
  }

  for done, slot in unswept {
    invariant every probe: Probe {
      if probe.center() == center {
        light.level(probe.channel)
          == ambient.level(probe.channel)
            + @light_of(swept, probe)
            + @light_of(unswept[..done], probe)
      }
    }

    proof count_of_positive(unswept, slot)
    light.add(@sources[slot].lamp.color, @share_by_ray(slot, center))
  }

  prove every probe: Probe {
    if probe.center() == center { light.level(probe.channel) == (old self).light(probe) }
  } by {
    lamps_on_pixel(self, swept, unswept, probe)
    same_lamps_same_light(old self, self, probe)
  }

  if unswept_count > 0 { @count_rays(unswept_count) }
  light
}

inline fn Lighting.share_by_stencil(self, slot: Slot, x: Extent, y: Extent, center: Point) -> u16 {
  proved require @is_swept(slot),
    center.fine_x == x * fine + fine / 2,
    center.fine_y == y * fine + fine / 2

  claim every probe: Probe {
    if probe.center() == center {
      @lamp_at(slot).color.faded(probe.channel, result) == @light_from(slot, probe)
    }
  } by {
    circle_facts(@lamp_at(slot), probe)
    light_by_area(@glows[slot], @lamp_at(slot), probe)
  }

  @sources[slot].lamp.share_at(center) * u16(Int(@glows[slot].area.has(x, y)))
}

inline fn Lighting.share_by_ray(self, slot: Slot, center: Point) -> u16 {
  claim every probe: Probe {
    if probe.center() == center {
      @lamp_at(slot).color.faded(probe.channel, result)
        == plain_light(@lamp_at(slot), @runs(), probe)
    }
  } by {
    circle_facts(@lamp_at(slot), probe)
  }

  lamp = @sources[slot].lamp
  if @walls.blocks(lamp.at, center) { 0 } else { lamp.share_at(center) }
}

// Counts a ray for each of the first few `unswept_lamps`, and sweeps any that have had enough.
fn Lighting.count_rays(edit self, count: Size) {
  proved require count <= @unswept_lamps.size, are_distinct(@unswept_lamps[..count])

  claim @follows(old self)

  var popular = List<Slot>()
  for done, slot in @unswept_lamps[..count] {
    invariant @sources.size == old @sources.size
    invariant every at, source in @sources {
      source == Source { ..(old @sources)[at], rays: source.rays }
    }

    invariant every other: Slot {
      popular.count_of(other) <= @unswept_lamps[..done].count_of(other)
    }

    @sources[slot].rays += 1
    if @sources[slot].rays == rays_for_a_sweep { popular.push(slot) }
  }

  proof marks_dont_count(@buffer, old @sources, @sources, @glows)
  if not popular.is_empty() { @sweep(popular) }
}

// Puts the lamps whose circles have the point at the start of `swept_lamps` and `unswept_lamps`,
// and returns how many are in each. It counts where it might branch, since that can't be predicted.
fn Lighting.list_lamps_on(edit self, point: Point) -> (Size, Size) {
  claim identical(self, Lighting {
    ..old self,
    swept_lamps: @swept_lamps,
    unswept_lamps: @unswept_lamps,
  })

  claim result.0 <= @swept_lamps.size and result.1 <= @unswept_lamps.size
  claim @lists_lamps_on(point, @swept_lamps[..result.0], @unswept_lamps[..result.1])

  var swept: Size = 0, unswept: Size = 0
  for level in 0..@grid.depth() {
    invariant swept <= @swept_lamps.size and unswept <= @unswept_lamps.size
    invariant every slot: Slot {
      is_sorted_out(
        source_at(@sources, slot),
        point,
        @grid.count_in(level, point, slot),
        @swept_lamps[..swept].count_of(slot),
        @unswept_lamps[..unswept].count_of(slot),
      )
    }

    slots = @grid.items_at(level, point)
    spec listed = (@swept_lamps[..swept], @unswept_lamps[..unswept])
    @swept_lamps.grow_to(swept + slots.size, 0)
    @unswept_lamps.grow_to(unswept + slots.size, 0)
    prove @swept_lamps[..swept] == listed.0 and @unswept_lamps[..unswept] == listed.1
    for done, slot in slots {
      invariant swept <= @swept_lamps.size and unswept <= @unswept_lamps.size
      invariant every other: Slot {
        is_sorted_out(
          source_at(@sources, other),
          point,
          @grid.count_in(level, point, other) + slots[..done].count_of(other),
          @swept_lamps[..swept].count_of(other),
          @unswept_lamps[..unswept].count_of(other),
        )
      }

      spec (some_swept, some_unswept) = (@swept_lamps[..swept], @unswept_lamps[..unswept])
      source = @sources[slot]
      is_near = source.lamp.reaches(point)
      (@swept_lamps[swept], @unswept_lamps[unswept]) = (slot, slot)
      swept += Int(is_near & source.is_swept)
      unswept += Int(is_near & (not source.is_swept))
      prove @swept_lamps[..swept]
        == if is_near and source.is_swept { some_swept + [slot] } else { some_swept }
      prove @unswept_lamps[..unswept]
        == if is_near and not source.is_swept { some_unswept + [slot] } else { some_unswept }
    }
  }

  prove every slot: Slot {
    not @lamp_at(slot).reaches(point) or @grid.count_in(@grid.depth(), point, slot) == 1
  } by {
    lamp = @lamp_at(slot)
    prove is_filed(@grid, slot, lamp)
    is_inside_square(point.fine_x - lamp.at.fine_x, point.fine_y - lamp.at.fine_y, lamp.reach())
    is_once_at_point(@grid, slot, lamp.bounds(), Int(lamp.radius > 0), point)
  }

  (swept, unswept)
}

internal fn Lighting.shade(edit self, edit scene: [u32], view: View) {
  require view.left + view.width <= @buffer.width, view.top + view.height <= @buffer.height
  require scene.size == view.width * view.height

  claim @follows(old self)
  claim every probe: Probe {
    if view.has(probe) {
      is_shaded_at(old scene, scene, view.pixels(), probe, @light(probe))
    }
  }

  if scene.is_empty() { return }
  on_top = @prepare(view.pixels().tiles())
  layers = layers_of(on_top, @sources, @glows)
  @buffer.shade(edit scene, view, layers)
  prove every probe: Probe {
    if view.has(probe) {
      probe.is_in(view.pixels().tiles()) and @buffer.light_under(layers, probe) == @light(probe)
    }
  }
}

// Each lamp on top of a picture takes scratch space, so any more than this are settled at once.
const most_on_top = 8192

// Has the buffer hold these tiles, up to date. Returns the lamps that go on top of it there.
fn Lighting.prepare(edit self, tiles: Tiles) -> List<Slot> {
  claim @follows(old self)
  claim every probe: Probe {
    if probe.is_in(tiles) {
      @light(probe)
        == @buffer.level(probe)
          + @buffer.ambient.level(probe.channel)
          + glows_light(@sources, @glows, result, probe)
    }
  }

  near = @restless_near(tiles)
  @sweep(near)
  on_top = @settle(near)
  prove @is_covered_by(on_top, tiles)
  if on_top.size < near.size or @restless.size <= tiles.area() { @unlist_resting() }
  @take_in(tiles)
  prove @is_covered_by(on_top, tiles)
  prove every probe: Probe {
    if probe.is_in(tiles) {
      @light(probe)
        == @buffer.level(probe)
          + @buffer.ambient.level(probe.channel)
          + glows_light(@sources, @glows, on_top, probe)
    }
  } by {
    buffer_and_top(self, on_top, tiles, probe)
  }

  on_top
}

// Moves these lamps on a stage, and paints those that settle. Returns the ones that don't.
fn Lighting.settle(edit self, slots: [Slot]) -> List<Slot> {
  proved require every slot: Slot { slots.count_of(slot) <= Int(@is_swept(slot)) }

  claim @has_lamps_of(old self)
  claim every slot: Slot {
    (now, was) = (source_at(@sources, slot), source_at(old @sources, slot))
    if slots.count_of(slot) == 0 {
      now.stage == was.stage and result.count_of(slot) == 0
    } else {
      result.count_of(slot) == Int(now.stage is not :settled)
    }
  }

  var settling = List<Stroke>(), on_top = List<Slot>()
  for done, slot in slots {
    invariant @sources.size == old @sources.size and @buffer.has_settings_of(old @buffer)
    invariant is_balanced(@buffer, settling, @sources, @glows)
    invariant every other: Slot {
      (now, was) = (source_at(@sources, other), source_at(old @sources, other))
      if slots[..done].count_of(other) == 0 {
        now == was and on_top.count_of(other) == 0
      } else {
        was.is_swept
          and now == Source { ..was, stage: now.stage }
          and (now.stage is :settled or was.stage is not :settled)
          and on_top.count_of(other) == Int(now.stage is not :settled)
      }
    }

    spec (sources, strokes) = (@sources, settling)
    proof is_new(slots, done)
    edit source = @sources[slot]
    if source.stage is :changed and on_top.size < most_on_top {
      on_top.push(slot)
      source.stage = :shown
    } else if source.stage is not :settled {
      settling.push(Stroke { glow: @glows[slot], color: source.lamp.color, action: :add })
      source.stage = :settled
    }

    proof stays_balanced(@buffer, strokes, settling, sources, @glows, @sources, @glows, slot)
    if settling.size == batch_size {
      spec (unpainted, batch) = (@buffer, settling)
      @buffer.paint(settling.take())
      proof painting_balances(unpainted, @buffer, batch, @sources, @glows)
    }
  }

  spec unpainted = @buffer
  @buffer.paint(settling)
  proof painting_balances(unpainted, @buffer, settling, @sources, @glows)
  on_top
}

// Has the buffer hold these tiles. Any that it lacked are painted with the settled lamps.
fn Lighting.take_in(edit self, tiles: Tiles) {
  claim identical(self, Lighting { ..old self, buffer: @buffer })
    and @buffer.has_settings_of(old @buffer)
  claim every probe: Probe {
    if probe.is_in(tiles) { @buffer.has(probe) }
  }

  var settled = if @buffer.holds(tiles) { List<Slot>() } else { @lamps_near(tiles) }
  spec near = settled
  settled.retain(slot => @sources[slot].stage is :settled)
  prove every slot: Slot {
    settled.count_of(slot)
      == if source_at(@sources, slot).stage is :settled { near.count_of(slot) } else { 0 }
  }

  layers = layers_of(settled, @sources, @glows)
  prove every probe: Probe {
    if probe.is_in(tiles) and not @buffer.has(probe) {
      light_of(layers, probe) == settled_light(@sources, @glows, probe)
    }
  } by {
    settled_lamps_light(@sources, @glows, settled, probe)
  }

  @buffer.show(tiles, layers)
}

fn layers_of(slots: [Slot], sources: [Source], glows: [Glow]) -> List<Layer> {
  from glows

  claim every probe: Probe {
    light_of(result, probe) == glows_light(sources, glows, slots, probe)
  }

  var layers = List<Layer>()
  for done, slot in slots {
    invariant every probe: Probe {
      light_of(layers, probe) == glows_light(sources, glows, slots[..done], probe)
    }

    layers.push(Layer { glow: glows[slot], color: sources[slot].lamp.color })
  }

  layers
}

fn Lighting.unlist_resting(edit self) {
  claim @has_lamps_of(old self)
  claim every slot: Slot {
    source_at(@sources, slot).stage == source_at(old @sources, slot).stage
  }

  for slot in @restless {
    invariant @sources.size == old @sources.size
    invariant every at, source in @sources {
      source == (old @sources)[at]
        or (source.is_at_rest() and source == Source { ..(old @sources)[at], is_listed: false })
    }

    if @sources[slot].is_at_rest() { @sources[slot].is_listed = false }
  }

  @restless.retain(slot => @sources[slot].is_listed)
  prove every slot: Slot {
    @restless.count_of(slot)
      == if source_at(@sources, slot).is_listed { (old @restless).count_of(slot) } else { 0 }
  }

  proof marks_dont_count(@buffer, old @sources, @sources, @glows)
}

// The listed lamps whose circles may reach these tiles. A short list is quicker than the grid.
fn Lighting.restless_near(self, tiles: Tiles) -> List<Slot> {
  claim are_distinct(result)
  claim every slot: Slot, probe: Probe {
    source = source_at(@sources, slot)
    if source.is_listed and source.has_circle_over(probe) and probe.is_in(tiles) {
      result.count_of(slot) == 1
    }
  } by {
    circle_reaches_tiles(@lamp_at(slot), tiles, probe)
  }

  if @restless.size > tiles.area() {
    return @lamps_near(tiles).filter(slot => @sources[slot].is_listed)
  }

  @restless.filter(slot => may_reach(@sources[slot].lamp, diagonal_of(tiles)))
}

// The lamps whose circles may reach these tiles.
fn Lighting.lamps_near(self, tiles: Tiles) -> List<Slot> {
  claim are_distinct(result)
  claim every slot: Slot, probe: Probe {
    if source_at(@sources, slot).has_circle_over(probe) and probe.is_in(tiles) {
      result.count_of(slot) == 1
    }
  } by {
    circle_reaches_tiles(@lamp_at(slot), tiles, probe)
  }

  diagonal = diagonal_of(tiles)
  @lamps_over(diagonal.bounds(), lamp => may_reach(lamp, diagonal))
}

fn may_reach(lamp: Lamp, diagonal: Wall) -> Bool {
  diagonal.has_bounds_within(lamp.reach(), lamp.at)
}

fn diagonal_of(tiles: Tiles) -> Wall {
  (across, down) = (tile_width * fine, tile_height * fine)
  Wall {
    from: Point { fine_x: tiles.left * across, fine_y: tiles.top * down },
    to: Point { fine_x: tiles.right * across, fine_y: tiles.bottom * down },
  }
}
