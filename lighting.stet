// Works out the light where it's asked for, and keeps each lamp's results until it changes.
//
// A lamp isn't swept until a picture shows it or queries keep asking about it. Until then, a query
// just follows the one ray to its pixel.
import parallel
import ./buffer { LightBuffer, Stroke, View }
import ./geometry { Extent, Point, Wall, center_of, fine }
import ./glow { Glow }
import ./grid { Grid }
import ./lamp as lamps { Color, Lamp, black }
import ./layers { Layer }
import ./light { Light }
import ./rect { Rect, Tiles, nowhere, tile_height, tile_width }
import ./runs
import ./stencil { Stencil }
import ./sweep { visible_area }
import ./wall_index { WallIndex }

// Where a lamp is in the lists.
internal type Slot = u32

// A lamp that has just `changed` is likely to change again, so its next picture adds its light on
// top of the buffer's, which leaves nothing to subtract. If it's still the same for the picture
// after that, it's `settled`, and its glow is in every tile that the buffer holds.
type Stage = changed | shown | settled

// Unless `is_swept`, a lamp's glow is out of date, and `rays` counts the queries since it wasn't.
type Source {
  lamp: Lamp,
  stage: Stage = :changed,
  is_swept: Bool = false,
  rays: u8 = 0,
  is_listed: Bool = false,
}

// Whether the buffer has all that this lamp gives, and nothing else.
fn Source.is_at_rest(self) -> Bool { @lamp.radius == 0 or (@stage is :settled and @is_swept) }

// About this many rays cost as much as a sweep.
const rays_for_a_sweep = 48

// Among this many lamps, it pays to paint a tile just for queries, once in so many of them.
const crowd = 64
const queries_for_a_tile = 8

const finest_cell = 32

// `grid` has the lamps whose radius isn't 0. `restless` has those with `is_listed`, which include
// all that aren't at rest.
internal type Lighting {
  pub readonly buffer: LightBuffer,
  walls: WallIndex,
  grid: Grid<Slot>,
  sources: List<Source> = [],
  glows: List<Glow> = [],
  restless: List<Slot> = [],
  crowded_queries: Int = 0,
  // These two are scratch space for a query.
  swept_lamps: List<Slot> = [],
  unswept_lamps: List<Slot> = [],
}

internal fn Lighting.new(width: Extent, height: Extent) -> Lighting {
  Lighting {
    buffer: LightBuffer(width, height),
    walls: WallIndex(width, height),
    grid: Grid<Slot>.new(width, height, finest_cell),
  }
}

internal fn Lighting.set_ambient(edit self, color: Color) { @buffer.set_ambient(color) }

internal fn Lighting.lamp(self, slot: Slot) -> Lamp { @sources[slot].lamp }

internal fn Lighting.area(self, slot: Slot) -> read Stencil {
  require @sources[slot].is_swept

  @glows[slot].area
}

// Puts a lamp of radius 0 in a slot that's new, or whose last lamp has gone dark.
internal fn Lighting.open(edit self, slot: Slot, at: Point) {
  source = Source { lamp: Lamp { at, radius: 0, color: black } }
  @sources.grow_to(Int(slot) + 1, source)
  @glows.grow_to(Int(slot) + 1, Glow.dark())
  @sources[slot] = Source { ..source, is_listed: @sources[slot].is_listed }
}

// The lamps near either wall have to be told, by `change`.
internal fn Lighting.replace_wall(edit self, before: Wall?, after: Wall?) {
  if before is some(wall) { runs.remove(edit @walls, wall) }
  if after is some(wall) { runs.add(edit @walls, wall) }
}

// Visits each lamp that has some of the wall inside its radius, at least once.
internal fn Lighting.each_lamp_near(self, wall: Wall, visit: fn(Slot)) {
  for cell in @grid.cells(wall.bounds()) {
    for slot in cell.items {
      lamp = @sources[slot].lamp
      if wall.is_within(lamp.reach(), lamp.at) { visit(slot) }
    }
  }
}

internal data Change { slot: Slot, lamp: Lamp, has_new_walls: Bool }

// No two of the changes are for the same slot.
internal fn Lighting.change(edit self, changes: [Change]) {
  @refile(changes)
  var erasures = List<Stroke>()
  for change in changes {
    edit source = @sources[change.slot]
    edit glow = @glows[change.slot]
    if change.lamp != source.lamp {
      if source.stage is :settled and @buffer.may_hold(glow.area.tiles) {
        erasures.push(Stroke { glow, color: source.lamp.color, action: :subtract })
      }

      source.stage = :changed
    }

    if change.has_new_walls or not change.lamp.has_same_circle(source.lamp) {
      (source.is_swept, source.rays) = (false, 0)
      if change.lamp.radius == 0 { glow = Glow.dark() }
    }

    source.lamp = change.lamp
    if not replace(edit source.is_listed, true) { @restless.push(change.slot) }
  }

  @buffer.paint(erasures)
}

fn Lighting.refile(edit self, changes: [Change]) {
  var leaving = Set<Slot>(), left = List<Rect>(), arriving = List<(Slot, Rect)>()
  for change in changes {
    (before, after) = (@sources[change.slot].lamp, change.lamp)
    if before.radius > 0 {
      if after.has_same_circle(before) or @grid.has_same_cells(before.bounds(), after.bounds()) {
        continue
      }

      leaving.add(change.slot)
      left.push(before.bounds())
    }

    if after.radius > 0 { arriving.push((change.slot, after.bounds())) }
  }

  @grid.remove_all(left, leaving)
  for (slot, bounds) in arriving { @grid.add(slot, bounds) }
}

// Lamps are swept this many at a time, so that their old and new glows aren't all alive together.
const batch_size = 512

// Brings these lamps' glows up to date. A settled one only paints the pixels that it gains or
// loses.
internal fn Lighting.sweep(edit self, slots: [Slot]) {
  stale = slots.filter(slot => not @sources[slot].is_swept)
  for batch in stale.chunks(batch_size) {
    var strokes = List<Stroke>()
    var results = parallel.map(batch, slot => @swept(slot))
    for index, slot in batch {
      @sources[slot].is_swept = true
      (glow, differences) = results[index].take() else continue
      @glows[slot] = glow
      strokes.append(differences)
    }

    @buffer.paint(strokes)
  }
}

// A lamp's new glow, and what the buffer needs. Returns none if it's settled, and sees what it did.
fn Lighting.swept(self, slot: Slot) -> (Glow, List<Stroke>)? {
  lamp = @sources[slot].lamp
  area = visible_area(lamp, @walls.near(lamp.reach(), lamp.at), @buffer.width, @buffer.height)
  var strokes = List<Stroke>()
  if @sources[slot].stage is :settled {
    before = @glows[slot].area
    if area == before { return none }
    strokes = [
      Stroke { glow: Glow(lamp, before.without(area)), color: lamp.color, action: :subtract },
      Stroke { glow: Glow(lamp, area.without(before)), color: lamp.color, action: :add },
    ]
  }

  (Glow(lamp, area), strokes)
}

// The light on the pixel that a spot is in, or none if it's outside the buffer.
internal fn Lighting.light_at(edit self, spot: Point) -> Light? {
  (x, y) = (spot.fine_x.floor_div(fine), spot.fine_y.floor_div(fine))
  if not (0 <= x < @buffer.width and 0 <= y < @buffer.height) { return none }
  center = Point { fine_x: center_of(x), fine_y: center_of(y) }
  count = @grid.count_at(center)
  if @restless.size < count and @buffer.has_pixel(x, y) { return @light_from_buffer(x, y, center) }
  if count >= crowd and not @buffer.has_pixel(x, y) {
    @crowded_queries += 1
    if @crowded_queries % queries_for_a_tile == 0 {
      _ = @prepare(Rect { left: x, top: y, right: x + 1, bottom: y + 1 }.tiles())
    }
  }

  @light_from_lamps(x, y, center)
}

fn Lighting.light_from_buffer(edit self, x: Size, y: Size, center: Point) -> Light {
  near = @restless.filter(slot => @sources[slot].lamp.reaches(center))
  if not near.is_empty() { @sweep(near) }
  var light = @buffer.pixel(x, y) else panic("sweeping drops no tiles")
  for slot in near {
    source = @sources[slot]
    if source.stage is not :settled and @glows[slot].area.has(x, y) {
      light.add(source.lamp.color, source.lamp.share_at(center))
    }
  }

  light
}

fn Lighting.light_from_lamps(edit self, x: Size, y: Size, center: Point) -> Light {
  ambient = @buffer.ambient
  var light = Light { red: ambient.red, green: ambient.green, blue: ambient.blue }
  @grid.prefetch(center.square(0))
  @walls.prefetch(center.square(0))
  (swept, unswept) = @list_lamps_on(center)

  // A query mostly waits for memory, so it asks for all that it can before it reads any.
  for slot in @swept_lamps[..swept] { @glows[slot].area.prefetch(x / tile_width, y / tile_height) }
  var rays = nowhere
  for slot in @unswept_lamps[..unswept] {
    rays = rays.around(Wall { from: @sources[slot].lamp.at, to: center }.bounds())
  }

  if unswept > 0 { @walls.prefetch(rays) }
  for slot in @swept_lamps[..swept] {
    lamp = @sources[slot].lamp
    light.add(lamp.color, lamp.share_at(center) * u16(Int(@glows[slot].area.has(x, y))))
  }

  var popular = List<Slot>()
  for slot in @unswept_lamps[..unswept] {
    edit source = @sources[slot]
    source.rays += 1
    if source.rays == rays_for_a_sweep { popular.push(slot) }
    lamp = source.lamp
    if not @walls.blocks(lamp.at, center) { light.add(lamp.color, lamp.share_at(center)) }
  }

  if not popular.is_empty() { @sweep(popular) }
  light
}

// Puts the lamps whose circles have the point at the start of `swept_lamps` and `unswept_lamps`,
// and returns how many are in each. It counts where it might branch, since that can't be predicted.
fn Lighting.list_lamps_on(edit self, point: Point) -> (Size, Size) {
  var swept: Size = 0, unswept: Size = 0
  for level in 0..@grid.depth() {
    slots = @grid.items_at(level, point)
    @swept_lamps.grow_to(swept + slots.size, 0)
    @unswept_lamps.grow_to(unswept + slots.size, 0)
    for slot in slots {
      source = @sources[slot]
      is_near = source.lamp.reaches(point)
      (@swept_lamps[swept], @unswept_lamps[unswept]) = (slot, slot)
      swept += Int(is_near & source.is_swept)
      unswept += Int(is_near & (not source.is_swept))
    }
  }

  (swept, unswept)
}

internal fn Lighting.shade(edit self, edit scene: [u32], view: View) {
  require view.left + view.width <= @buffer.width, view.top + view.height <= @buffer.height
  require scene.size == view.width * view.height

  if scene.is_empty() { return }
  on_top = @prepare(view.pixels().tiles())
  @buffer.shade(edit scene, view, layers_of(on_top, @sources, @glows))
}

// Each lamp on top of a picture takes scratch space, so any more than this are settled at once.
const most_on_top = 8192

// Has the buffer hold these tiles, up to date. Returns the lamps that go on top of it there.
fn Lighting.prepare(edit self, tiles: Tiles) -> List<Slot> {
  near = @restless_near(tiles)
  @sweep(near)
  var settling = List<Stroke>(), on_top = List<Slot>()
  for slot in near {
    edit source = @sources[slot]
    if source.stage is :changed and on_top.size < most_on_top {
      on_top.push(slot)
      source.stage = :shown
    } else if source.stage is not :settled {
      settling.push(Stroke { glow: @glows[slot], color: source.lamp.color, action: :add })
      source.stage = :settled
      if settling.size == batch_size { @buffer.paint(settling.take()) }
    }
  }

  @buffer.paint(settling)
  if on_top.size < near.size or @restless.size <= tiles.area() { @unlist_resting() }
  var settled = if @buffer.holds(tiles) { List<Slot>() } else { @lamps_near(tiles) }
  settled.retain(slot => @sources[slot].stage is :settled)
  @buffer.show(tiles, layers_of(settled, @sources, @glows))
  on_top
}

fn layers_of(slots: [Slot], sources: [Source], glows: [Glow]) -> List<Layer> {
  from glows

  var layers = List<Layer>()
  for slot in slots {
    layers.push(Layer { glow: glows[slot], color: sources[slot].lamp.color })
  }

  layers
}

fn Lighting.unlist_resting(edit self) {
  @restless.retain(slot => {
    edit source = @sources[slot]
    source.is_listed = not source.is_at_rest()
    source.is_listed
  })
}

// The listed lamps whose circles may reach these tiles. A short list is quicker than the grid.
fn Lighting.restless_near(self, tiles: Tiles) -> List<Slot> {
  if @restless.size > tiles.area() {
    return @lamps_near(tiles).filter(slot => @sources[slot].is_listed)
  }

  @restless.filter(slot => may_reach(@sources[slot].lamp, diagonal_of(tiles)))
}

// The lamps whose circles may reach these tiles.
fn Lighting.lamps_near(self, tiles: Tiles) -> List<Slot> {
  var near = List<Slot>()
  diagonal = diagonal_of(tiles)
  for cell in @grid.cells(diagonal.bounds()) {
    for slot in cell.items {
      lamp = @sources[slot].lamp
      if cell.owns(lamp.bounds()) and may_reach(lamp, diagonal) { near.push(slot) }
    }
  }

  near
}

fn may_reach(lamp: Lamp, diagonal: Wall) -> Bool {
  diagonal.has_bounds_within(lamp.reach(), lamp.at)
}

fn diagonal_of(tiles: Tiles) -> Wall {
  (across, down) = (tile_width * fine, tile_height * fine)
  Wall {
    from: Point { fine_x: tiles.left * across, fine_y: tiles.top * down },
    to: Point { fine_x: tiles.right * across, fine_y: tiles.bottom * down },
  }
}
