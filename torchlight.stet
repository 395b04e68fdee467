// Lights a flat world of walls and colored lamps, with hard shadows, on the processor.
//
//     var world = World(320, 200)
//     _ = world.add_wall(Wall { from: Point(160, 60), to: Point(160, 140) })
//     _ = world.add_lamp(Lamp { at: Point(120, 100), radius: 150, color: Color(255, 180, 90) })
//     world.shade(edit scene)

pub module

import idmap { Id, IdMap }
import parallel
import ./beam as beams { Stance }
import ./buffer
import ./geometry { Pixel, fine, pixel_holding }
import ./lamp as lamps
import ./light { no_light }
import ./lighting {
  Change, Lighting, Slot, SlotLight, are_apart, are_distinct, fresh_glow_is_plain, is_changed,
  is_new, light_is_plain, list_sum, slots_are_distinct, times_listed,
}
import ./plain { circle_facts, is_behind, is_in_circle, plain_light, sight_of, stance_among }
import ./probe { Probe }
import ./runs { all_hits, hits_gained, hits_give_the_answer }
import ./shading { is_shaded_at }
import ./sight as sights { Question }
import ./stencil { Stencil }

part promises, proofs/world

pub type Beam = beams.Beam
pub type Color = lamps.Color
pub type Extent = geometry.Extent
pub type Lamp = lamps.Lamp
pub type Light = light.Light
pub type Mount = beams.Mount
pub type Point = geometry.Point
pub type Radius = lamps.Radius
pub type View = buffer.View
pub type Wall = geometry.Wall

// The most lamps whose light is sure to fit in the buffer's 32 bits.
pub const max_lamps = 1 << 24

// A world never gives out the same id twice. Use an id only with the world that it came from.
pub type LampId { id: Id<Slot> }
pub type WallId { id: Id<Wall> }

LampId is Equal
WallId is Equal

// The lamp or wall that was to be changed has been removed.
pub type Missing = lamp | wall

Missing is Shown {
  fn text(self) -> Text { "that {@name} isn't in the world" }
}

// What the game has asked of a slot's lamp. A slot with no lamp has one of radius 0.
type Request {
  lamp: Lamp,
  has_new_walls: Bool = false,
  is_removed: Bool = false,
  is_noted: Bool = false,
}

// The lamp that was last put in a slot, and how many had been added before it.
type Owner { id: LampId, arrival: Int }

// What `lighting` has for a wall that has changed, and what it should have.
type WallChange { before: Wall?, after: Wall? }

// Changes are only noted as they're made. They're passed on to `lighting` when the light is next
// asked for, so each lamp is redrawn at most once for a frame's changes.
pub type World {
  walls: IdMap<Wall> = IdMap.new(),
  wall_changes: Map<Id<Wall>, WallChange> = Map(),
  slots: IdMap<Slot> = IdMap.new(),
  requests: List<Request> = [],
  owners: List<Owner> = [],
  lamps_added: Int = 0,
  noted_slots: List<Slot> = [],
  free_slots: List<Slot> = [],
  lighting: Lighting,
}
  claim @requests.size == @lighting.size() and @lighting.is_all_fresh()
  claim every slot: Slot { @has_noted(slot) }
  claim every slot: Slot { @accounts_for(slot) }
  // Each slot knows its lamp's id, and when that was added.
  claim @owners.size == @requests.size and every owner in @owners { owner.arrival < @lamps_added }
  claim every id: Id<Slot> {
    if @slots.get(id) is some(slot) { @owners.get(slot) is some(owner) and owner.id.id == id }
  }
  claim every slot, owner in @owners {
    @request(slot).is_removed or (@slots.get(owner.id.id) is some(held) and held == slot)
  }
  // `lighting` has the world's walls, apart from the changes that are pending.
  claim every id, change in @wall_changes { change.after == @walls.get(id) }
  claim every question: Question {
    all_hits(@lighting.runs(), question) + pending_hits(@wall_changes, question)
      == all_hits(@walls.values, question)
  }
  // Those make no difference to a lamp that hasn't been noted for them.
  claim every slot: Slot, question: Question {
    if @keeps_answer(slot, question) { pending_hits(@wall_changes, question) == 0 }
  }

// A dark, empty world, whose light buffer covers the pixels from (0, 0) to (width, height). Lamps
// and walls outside that still light it and shade it.
pub fn World.new(width: Extent, height: Extent) -> World {
  claim result.width() == width and result.height() == height and result.ambient() == lamps.black
  claim result.all_lamps().is_empty() and result.all_walls().is_empty()

  World { lighting: Lighting(width, height) }
}

pub fn World.width(self) -> Extent { @lighting.buffer.width }
pub fn World.height(self) -> Extent { @lighting.buffer.height }

// Sets the light that every pixel has, whatever the walls.
pub fn World.set_ambient(edit self, color: Color) {
  claim @ambient() == color and @has_size_of(old self)
  claim @all_lamps() == (old self).all_lamps() and @all_walls() == (old self).all_walls()
  claim identical(@slots, old @slots) and identical(@walls, old @walls)
  claim @keeps_order_of(old self)

  @lighting.set_ambient(color)
}

pub fn World.add_lamp(edit self, lamp: Lamp) -> LampId {
  claim @all_lamps() == (old self).all_lamps() + [lamp] and @has_setting_of(old self)
  claim (old self).lamp(result) is none and @lamp(result) == lamp
  claim every other: LampId { other == result or @lamp(other) == (old self).lamp(other) }
  claim @keeps_order_of(old self)
  claim every other: LampId { (old self).lamp(other) is none or @is_older(other, result) }

  if @slots.size() >= max_lamps { panic("a world can't have more than {max_lamps} lamps") }
  slot = @free_slots.pop() else u32(@requests.size)
  prove @lighting.lamp_at(slot).radius == 0 and @slots.values.count_of(slot) == 0
  @requests.grow_to(Int(slot) + 1, Request { lamp })
  @lighting.open(slot, lamp.at)
  if not @requests[slot].is_noted { @noted_slots.push(slot) }
  @requests[slot] = Request { lamp, is_noted: true }
  id = LampId { id: @slots.add(slot) }
  owner = Owner { id, arrival: @lamps_added }
  @owners.grow_to(Int(slot) + 1, owner)
  @owners[slot] = owner
  @lamps_added += 1
  prove @slots.values == old @slots.values + [slot]

  prove every question: Question { not @keeps_answer(slot, question) }

  id
}

pub fn World.lamp(self, id: LampId) -> Lamp? { @requests[try @slots.get(id.id)].lamp }

// Moves, resizes or recolors a lamp, or changes its beam or its mount.
pub fn World.set_lamp(edit self, id: LampId, lamp: Lamp) fails Missing {
  claim fails == ((old self).lamp(id) is none) and @has_setting_of(old self)
  claim @keeps_order_of(old self)
  claim every other: LampId { other == id or @lamp(other) == (old self).lamp(other) }
  claim if succeeds {
    @lamp(id) == lamp
      and @all_lamps() == (old self).all_lamps().with_item_at((old self).place_of(id), lamp)
  } else {
    identical(self, old self)
  }

  slot: Slot = @slots.get(id.id) else fail Missing.lamp
  @note(slot)
  @requests[slot].lamp = lamp
}

// Returns the lamp, or none if it had already been removed.
pub fn World.remove_lamp(edit self, id: LampId) -> Lamp? {
  claim result == (old self).lamp(id) and @lamp(id) is none and @has_setting_of(old self)
  claim @keeps_order_of(old self)
  claim every other: LampId { other == id or @lamp(other) == (old self).lamp(other) }
  claim @all_lamps()
    == if result is none {
      (old self).all_lamps()
    } else {
      (old self).all_lamps().swap_removed((old self).place_of(id))
    }

  // It takes away exactly the light that the lamp gave.
  claim every probe: Probe {
    @exact_light(probe)
      == (old self).exact_light(probe)
        - if result is some(gone) { plain_light(gone, @all_walls(), probe) } else { 0 }
  }

  slot: Slot = try @slots.get(id.id)
  spec place = @place_of(id)
  proof is_only_at(@slots.values, place)
  @note(slot)
  (lamp, lit) = (@requests[slot].lamp, @lighting.lamp(slot))
  _ = @slots.remove(id.id)
  prove @slots.values == (old @slots.values).swap_removed(place)
  @requests[slot] = Request {
    lamp: Lamp { ..lit, radius: 0 },
    has_new_walls: @requests[slot].has_new_walls,
    is_removed: true,
    is_noted: true,
  }

  // Otherwise it's freed once its light is gone.
  if lit.radius == 0 { @free_slots.push(slot) }
  prove @all_lamps() == (old self).all_lamps().swap_removed(place)
  prove (old self).all_lamps()[place] == lamp

  // Without this, the proof needs the longer search.
  proof loses_one_lamps_light((old self).all_lamps(), place, @all_walls())
  lamp
}

fn World.note(edit self, slot: Slot) {
  claim identical(self, World { ..old self, requests: @requests, noted_slots: @noted_slots })
  claim @requests
    == (old @requests).with_item_at(slot, Request { ..(old @requests)[slot], is_noted: true })

  if not replace(edit @requests[slot].is_noted, true) { @noted_slots.push(slot) }
}

pub fn World.add_wall(edit self, wall: Wall) -> WallId {
  claim @all_walls() == (old self).all_walls() + [wall] and @has_lamps_of(old self)
  claim (old self).wall(result) is none and @wall(result) == wall
  claim every other: WallId { other == result or @wall(other) == (old self).wall(other) }

  @note_wall(wall)
  id = @walls.add(wall)
  record(edit @wall_changes, id, none, wall)
  WallId { id }
}

pub fn World.wall(self, id: WallId) -> Wall? { try @walls.get(id.id) }

// Moves a wall, as when a door swings.
pub fn World.set_wall(edit self, id: WallId, wall: Wall) fails Missing {
  claim fails == ((old self).wall(id) is none) and @has_lamps_of(old self)
  claim every other: WallId { other == id or @wall(other) == (old self).wall(other) }
  claim if succeeds {
    @wall(id) == wall
      and @all_walls() == (old self).all_walls().with_item_at((old @walls).position_of(id.id), wall)
  } else {
    identical(self, old self)
  }

  before = @wall(id) else fail Missing.wall
  if wall == before { return }
  @note_wall(before)
  @note_wall(wall)
  @walls.at(id.id) = wall

  record(edit @wall_changes, id.id, before, wall)
}

// Returns the wall, or none if it had already been removed.
pub fn World.remove_wall(edit self, id: WallId) -> Wall? {
  claim result == (old self).wall(id) and @wall(id) is none and @has_lamps_of(old self)
  claim every other: WallId { other == id or @wall(other) == (old self).wall(other) }
  claim @all_walls()
    == if result is none {
      (old self).all_walls()
    } else {
      (old self).all_walls().swap_removed((old @walls).position_of(id.id))
    }

  wall = try @wall(id)
  @note_wall(wall)
  _ = @walls.remove(id.id)
  record(edit @wall_changes, id.id, wall, none)
  wall
}

// A wall that comes and goes before the light is asked for leaves no record.
fn record(edit changes: Map<Id<Wall>, WallChange>, id: Id<Wall>, before: Wall?, after: Wall?) {
  proved require changes.get(id) is none or changes[id].after == before

  claim every other, change in changes {
    if other == id { change.after == after } else { (old changes).get(other) == change }
  }

  claim every question: Question {
    pending_hits(changes, question)
      == pending_hits(old changes, question) + hits_gained(before, after, question)
  }

  change = WallChange {
    before: if changes.get(id) is some(earlier) { earlier.before } else { before },
    after,
  }

  if change.before is none and after is none {
    _ = changes.swap_remove(id)
  } else {
    changes.put(id, change)
  }
}

// It's where a lamp was last lit that counts, since one that has moved will be swept anyway.
fn World.note_wall(edit self, wall: Wall) {
  claim identical(self, World { ..old self, requests: @requests, noted_slots: @noted_slots })
  claim @all_lamps() == (old self).all_lamps()
  claim every slot: Slot, question: Question {
    if @keeps_answer(slot, question) {
      (old self).keeps_answer(slot, question) and not question.is_true_of(wall)
    }
  }

  // Only a lamp that has some of the wall inside its radius is noted.
  claim every slot, request in @requests {
    lit = @lighting.lamp_at(slot)
    request == (old @requests)[slot] or wall.is_within(lit.reach(), lit.at)
  }

  near = @lighting.lamps_around(wall)
  for done, slot in near {
    invariant every other: Slot {
      was = (old self).request(other)
      @request(other)
        == if near[..done].has(other) {
          Request { ..was, has_new_walls: true, is_noted: true }
        } else {
          was
        }
    }

    edit request = @requests[slot]
    request.has_new_walls = true
    if not replace(edit request.is_noted, true) { @noted_slots.push(slot) }
  }
}

// The notes on the lamps, apart from any that came to nothing.
fn World.changes(self) -> List<Change> {
  claim @has_changes(result)

  var changes = List<Change>()
  changes.reserve(@noted_slots.size)
  for done, slot in @noted_slots {
    invariant every change in changes {
      change == @change_of(change.slot)
        and @has_pending_change(change.slot)
        and @noted_slots[..done].count_of(change.slot) > 0
    }

    invariant every other: Slot {
      if @noted_slots[..done].count_of(other) > 0 and @has_pending_change(other) {
        is_changed(changes, other)
      }
    }

    request = @requests[slot]
    if request.has_new_walls or request.lamp != @lighting.lamp(slot) {
      changes.push(Change { slot, lamp: request.lamp, has_new_walls: request.has_new_walls })
    }
  }

  changes
}

fn World.pass_on(edit self, changes: [Change]) {
  proved require @has_changes(changes)

  claim @is_caught_up() and @has_scene_of(old self)

  for done, slot in @noted_slots {
    invariant every other: Slot {
      (was, is_done) = ((old self).request(other), @noted_slots[..done].count_of(other) > 0)
      @request(other)
          == (if is_done { Request { ..was, has_new_walls: false, is_noted: false } } else { was })
        and @free_slots.count_of(other)
          == Int(was.is_removed and (is_done or @lighting.lamp_at(other).radius == 0))
    }

    proof is_new(@noted_slots, done)
    edit request = @requests[slot]
    if request.is_removed and @lighting.lamp(slot).radius > 0 { @free_slots.push(slot) }
    (request.has_new_walls, request.is_noted) = (false, false)
  }

  @noted_slots.clear()
  pass_on_walls(edit @lighting, replace(edit @wall_changes, Map()))
  spec rewalled = @lighting
  prove every slot: Slot {
    (old self).request(slot).has_new_walls or rewalled.is_fresh(slot, rewalled.runs())
  } by {
    stays_fresh(old self, rewalled, slot)
  }

  @lighting.change(changes)
  prove every slot: Slot {
    @lighting.lamp_at(slot) == (old self).request(slot).lamp
      and @lighting.is_fresh(slot, @lighting.runs())
  }
}

fn pass_on_walls(edit lighting: Lighting, take changes: Map<Id<Wall>, WallChange>) {
  claim lighting.has_all_but_walls_of(old lighting)
  claim every question: Question {
    all_hits(lighting.runs(), question)
      == all_hits((old lighting).runs(), question) + pending_hits(changes, question)
  }

  all = changes.values()
  for change in all {
    invariant lighting.has_all_but_walls_of(old lighting)

    lighting.replace_wall(change.before, change.after)
  }
}

fn World.catch_up(edit self) {
  claim @is_caught_up() and @has_scene_of(old self)
  claim if (old self).is_caught_up() { identical(self, old self) }

  if not @noted_slots.is_empty() or not @wall_changes.is_empty() { @pass_on(@changes()) }
}

// The light on the pixel that holds a spot: column x rounded down, and row y rounded down. It's the
// light that `shade` multiplies that pixel by. Any number outside the world, or NaN, gives none.
pub fn World.light_at_xy(edit self, x: F64, y: F64) -> Light? {
  claim @has_scene_of(old self)
  claim (result is not none) == (0.0 <= x < F64(@width()) and 0.0 <= y < F64(@height()))
  claim every probe: Probe {
    if probe.holds(x, y) and result is some(found) {
      found.level(probe.channel) == @exact_light(probe)
    }
  }

  // Even a query outside the world starts `update`'s counts again.
  @catch_up()
  @light_on(try @pixel_at_xy(x, y))
}

// Like `light_at_xy`, for a Point. Rounding may have moved that into the next pixel, so don't make
// one just to ask about a player.
pub fn World.light_at(edit self, spot: Point) -> Light? {
  claim @has_scene_of(old self)
  claim (result is not none)
    == (0 <= spot.fine_x < @width() * fine and 0 <= spot.fine_y < @height() * fine)
  claim every probe: Probe {
    if probe.is_under(spot) and result is some(found) {
      found.level(probe.channel) == @exact_light(probe)
    }
  }

  @catch_up()
  @light_on(try @pixel_at(spot))
}

inline fn World.pixel_at_xy(self, x: F64, y: F64) -> Pixel? {
  Pixel { x: try pixel_holding(x, @width()), y: try pixel_holding(y, @height()) }
}

inline fn World.pixel_at(self, spot: Point) -> Pixel? {
  (x, y) = (spot.fine_x.floor_div(fine), spot.fine_y.floor_div(fine))
  if 0 <= x < @width() and 0 <= y < @height() { Pixel { x, y } } else { none }
}

inline fn World.light_on(edit self, pixel: Pixel) -> Light {
  proved require @is_caught_up(), pixel.x < @width(), pixel.y < @height()

  claim @has_scene_of(old self)
  claim every probe: Probe {
    if probe.is_at(pixel) { result.level(probe.channel) == @exact_light(probe) }
  }

  proof light_is_exact(self)
  @lighting.light_at(pixel)
}

// A lamp, and the light that it adds to a pixel.
pub data LampLight { id: LampId, light: Light }

// The lamps that add anything to the pixel that holds a spot. The brightest comes first, and in a
// tie, the one that was added earlier. With the ambient light, they add up to `light_at_xy`, and
// this is none just when that is.
pub fn World.lamps_at_xy(edit self, x: F64, y: F64) -> List<LampLight>? {
  claim @has_scene_of(old self)
  claim (result is not none) == (0.0 <= x < F64(@width()) and 0.0 <= y < F64(@height()))
  claim if result is some(found) {
    @is_ranked(found) and every lit in found { lit.light != no_light }
  }

  claim every probe: Probe {
    if probe.holds(x, y) and result is some(found) {
      @lists_each_lamp(found, probe) and @listed_light(found, probe) == @exact_light(probe)
    }
  }

  @catch_up()
  spec ready = self
  pixel = try @pixel_at_xy(x, y)
  var found = @lighting.lights_on(pixel)
  found.sort_by(lit => (-lit.light.brightness(), @owners[lit.slot].arrival))
  listed = found.map(lit => LampLight { id: @owners[lit.slot].id, light: lit.light })
  prove ready.has_named(found, listed)
  proof names_differ(ready, found, listed)
  prove every probe: Probe {
    if probe.is_at(pixel) {
      ready.lists_each_lamp(listed, probe)
        and ready.listed_light(listed, probe) == ready.exact_light(probe)
    }
  } by {
    names_have_their_light(ready, found, listed, probe)
  }

  listed
}

// Multiplies a scene by the light. It has a 0xAARRGGBB pixel for each of the world's, row by row.
pub fn World.shade(edit self, edit scene: [u32]) {
  require scene.size == @width() * @height()

  claim @has_scene_of(old self)
  claim @shades(old scene, scene, View { left: 0, top: 0, width: @width(), height: @height() })

  @shade_view(edit scene, View { left: 0, top: 0, width: @width(), height: @height() })
}

// Like `shade`, for a scene that shows just a part of the world.
pub fn World.shade_view(edit self, edit scene: [u32], view: View) {
  require view.left + view.width <= @width(), view.top + view.height <= @height()
  require scene.size == view.width * view.height

  claim @has_scene_of(old self)
  claim @shades(old scene, scene, view)

  @catch_up()
  @lighting.shade(edit scene, view)
  proof light_is_exact(self)
}

// The work that some changes call for, which may be more than shows: a black lamp's pixels count. A
// lamp is swept if it was added, moved or resized, if its beam or mount changed, or if a wall
// changed inside its radius. It's redrawn only where that made a difference, or if its color
// changed. The pixels are counted all over the world, though only those that are shown get painted.
// A lamp that hasn't moved counts each of its pixels once at most.
pub data Work { lamps_swept: Int = 0, lamps_redrawn: Int = 0, pixels_painted: Int = 0 }

// Counts the work for the changes since the light was last asked for. That takes a sweep of every
// changed lamp, even out of view, so only call it for the counts. Queries and pictures are never
// stale.
pub fn World.update(edit self) -> Work {
  claim @has_scene_of(old self)

  changes = @changes()
  slots = changes.map(change => change.slot)
  @lighting.sweep(slots)
  befores = parallel.map(changes, change => Before(@lighting, change))
  @pass_on(changes)
  @lighting.sweep(slots)
  counts = parallel.filled_by(slots.size, index => {
    befores[index].pixels_changed(changes[index].lamp, @lighting.area(slots[index]))
  })

  var work = Work { pixels_painted: counts.sum() }
  for index, change in changes {
    if @requests[change.slot].is_removed { continue }
    work.lamps_swept += Int(befores[index] is not :recolored)
    work.lamps_redrawn += Int(counts[index] > 0)
  }

  work
}

// What has to be remembered of a lamp's light, to count the pixels that a change repaints.
type Before = moved(Int) | rewalled(Color, Stencil) | recolored

fn Before.new(lighting: Lighting, change: Change) -> Before {
  lamp = lighting.lamp(change.slot)
  area = lighting.area(change.slot)
  if not lamp.has_same_shape(change.lamp) { return :moved(area.count_near(lamp)) }
  if change.has_new_walls { :rewalled(lamp.color, area) } else { :recolored }
}

fn Before.pixels_changed(self, lamp: Lamp, area: Stencil) -> Int {
  match self {
    :moved(count) => count + area.count_near(lamp)
    :rewalled(color, before) => {
      lost = before.without(area).count_near(lamp)
      lost
        + if color == lamp.color {
          area.without(before).count_near(lamp)
        } else {
          area.count_near(lamp)
        }
    }
    :recolored => area.count_near(lamp)
  }
}
