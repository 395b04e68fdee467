// Lights a flat world of walls and colored lamps, with hard shadows, on the processor.
//
//     var world = World(320, 200)
//     _ = world.add_wall(Wall { from: Point(160, 60), to: Point(160, 140) })
//     _ = world.add_lamp(Lamp { at: Point(120, 100), radius: 150, color: Color(255, 180, 90) })
//     world.shade(edit scene)

pub module

import idmap { Id, IdMap }
import parallel
import ./buffer
import ./geometry
import ./lamp as lamps
import ./light
import ./lighting { Change, Lighting, Slot }
import ./stencil { Stencil }

pub type Color = lamps.Color
pub type Extent = geometry.Extent
pub type Lamp = lamps.Lamp
pub type Light = light.Light
pub type Point = geometry.Point
pub type Radius = lamps.Radius
pub type View = buffer.View
pub type Wall = geometry.Wall

// The most lamps whose light is sure to fit in the buffer's 32 bits.
pub const max_lamps = 1 << 24

// A world never gives out the same id twice. Use an id only with the world that it came from.
pub type LampId { id: Id<Slot> }
pub type WallId { id: Id<Wall> }

LampId is Equal
WallId is Equal

// The lamp or wall that was to be changed has been removed.
pub type Missing = lamp | wall

Missing is Shown {
  fn text(self) -> Text { "that {@name} isn't in the world" }
}

// What the game has asked of a slot's lamp. A slot with no lamp has one of radius 0.
type Request {
  lamp: Lamp,
  has_new_walls: Bool = false,
  is_removed: Bool = false,
  is_noted: Bool = false,
}

// Changes are only noted as they're made. They're passed on to `lighting` when the light is next
// asked for, so each lamp is redrawn at most once for a frame's changes.
pub type World {
  walls: IdMap<Wall> = IdMap.new(),
  old_walls: Map<Id<Wall>, Wall?> = Map(),  // What `lighting` has for each wall that has changed.
  slots: IdMap<Slot> = IdMap.new(),
  requests: List<Request> = [],
  noted_slots: List<Slot> = [],
  free_slots: List<Slot> = [],
  lighting: Lighting,
}

// A dark, empty world, whose light buffer covers the pixels from (0, 0) to (width, height). Lamps
// and walls outside that still light it and shade it.
pub fn World.new(width: Extent, height: Extent) -> World {
  World { lighting: Lighting(width, height) }
}

pub fn World.width(self) -> Extent { @lighting.buffer.width }
pub fn World.height(self) -> Extent { @lighting.buffer.height }

// Sets the light that every pixel has, whatever the walls.
pub fn World.set_ambient(edit self, color: Color) { @lighting.set_ambient(color) }

pub fn World.add_lamp(edit self, lamp: Lamp) -> LampId {
  if @slots.size() >= max_lamps { panic("a world can't have more than {max_lamps} lamps") }
  slot = @free_slots.pop() else u32(@requests.size)
  @requests.grow_to(Int(slot) + 1, Request { lamp })
  @lighting.open(slot, lamp.at)
  @note(slot)
  @requests[slot] = Request { lamp, is_noted: true }
  LampId { id: @slots.add(slot) }
}

pub fn World.lamp(self, id: LampId) -> Lamp? { @requests[try @slots.get(id.id)].lamp }

// Moves, resizes or recolors a lamp.
pub fn World.set_lamp(edit self, id: LampId, lamp: Lamp) fails Missing {
  slot: Slot = @slots.get(id.id) else fail Missing.lamp
  @requests[slot].lamp = lamp
  @note(slot)
}

// Returns the lamp, or none if it had already been removed.
pub fn World.remove_lamp(edit self, id: LampId) -> Lamp? {
  slot = try @slots.remove(id.id)
  (lamp, lit) = (@requests[slot].lamp, @lighting.lamp(slot))
  @note(slot)
  @requests[slot] = Request { lamp: Lamp { ..lit, radius: 0 }, is_removed: true, is_noted: true }

  // Otherwise it's freed once its light is gone.
  if lit.radius == 0 { @free_slots.push(slot) }
  lamp
}

fn World.note(edit self, slot: Slot) {
  if not replace(edit @requests[slot].is_noted, true) { @noted_slots.push(slot) }
}

pub fn World.add_wall(edit self, wall: Wall) -> WallId {
  id = @walls.add(wall)
  @old_walls.put(id, none)
  @note_wall(wall)
  WallId { id }
}

pub fn World.wall(self, id: WallId) -> Wall? { try @walls.get(id.id) }

// Moves a wall, as when a door swings.
pub fn World.set_wall(edit self, id: WallId, wall: Wall) fails Missing {
  before = @wall(id) else fail Missing.wall
  if wall == before { return }
  @walls.at(id.id) = wall
  _ = @old_walls.get_or_insert(id.id, before)
  @note_wall(before)
  @note_wall(wall)
}

// Returns the wall, or none if it had already been removed.
pub fn World.remove_wall(edit self, id: WallId) -> Wall? {
  wall = try @walls.remove(id.id)
  if @old_walls.get_or_insert(id.id, wall) is none { _ = @old_walls.swap_remove(id.id) }
  @note_wall(wall)
  wall
}

// It's where a lamp was last lit that counts, since one that has moved will be swept anyway.
fn World.note_wall(edit self, wall: Wall) {
  for slot in @lighting.lamps_around(wall) {
    edit request = @requests[slot]
    request.has_new_walls = true
    if not replace(edit request.is_noted, true) { @noted_slots.push(slot) }
  }
}

// Takes the notes on the lamps, and leaves out any that came to nothing.
fn World.take_changes(edit self) -> List<Change> {
  var changes = List<Change>()
  changes.reserve(@noted_slots.size)
  for slot in @noted_slots {
    edit request = @requests[slot]
    lit = @lighting.lamp(slot)
    if request.has_new_walls or request.lamp != lit {
      changes.push(Change { slot, lamp: request.lamp, has_new_walls: request.has_new_walls })
      if request.is_removed { @free_slots.push(slot) }
    }

    (request.has_new_walls, request.is_noted) = (false, false)
  }

  @noted_slots.clear()
  changes
}

fn World.pass_on(edit self, changes: [Change]) {
  for id, before in replace(edit @old_walls, Map()) {
    @lighting.replace_wall(before, @wall(WallId { id }))
  }

  @lighting.change(changes)
}

fn World.catch_up(edit self) {
  if not @noted_slots.is_empty() or not @old_walls.is_empty() { @pass_on(@take_changes()) }
}

// The light on the pixel that a spot is in, or none if that's outside the buffer. It's the light
// that `shade` multiplies that pixel by.
pub fn World.light_at(edit self, spot: Point) -> Light? {
  @catch_up()
  @lighting.light_at(spot)
}

// Multiplies a scene by the light. It has a 0xAARRGGBB pixel for each of the world's, row by row.
pub fn World.shade(edit self, edit scene: [u32]) {
  require scene.size == @width() * @height()

  @shade_view(edit scene, View { left: 0, top: 0, width: @width(), height: @height() })
}

// Like `shade`, for a scene that shows just a part of the world.
pub fn World.shade_view(edit self, edit scene: [u32], view: View) {
  require view.left + view.width <= @width(), view.top + view.height <= @height()
  require scene.size == view.width * view.height

  @catch_up()
  @lighting.shade(edit scene, view)
}

// How much the light has changed. A lamp is swept if it was added, moved or resized, or if a wall
// changed inside its radius. It's redrawn only where that made a difference, or if its color
// changed. The pixels are counted all over the world, though only those that are shown get painted.
pub data Work { lamps_swept: Int = 0, lamps_redrawn: Int = 0, pixels_painted: Int = 0 }

// Counts what has changed since the light was last asked for. That takes a sweep of every changed
// lamp, even out of view, so only call it for the counts. Queries and pictures are never stale.
pub fn World.update(edit self) -> Work {
  changes = @take_changes()
  slots = changes.map(change => change.slot)
  @lighting.sweep(slots)
  befores = parallel.map(changes, change => Before(@lighting, change))
  @pass_on(changes)
  @lighting.sweep(slots)
  counts = parallel.filled_by(slots.size, index => {
    befores[index].pixels_changed(changes[index].lamp, @lighting.area(slots[index]))
  })

  var work = Work { pixels_painted: counts.sum() }
  for index, change in changes {
    if @requests[change.slot].is_removed { continue }
    work.lamps_swept += Int(befores[index] is not :recolored)
    work.lamps_redrawn += Int(counts[index] > 0)
  }

  work
}

// What has to be remembered of a lamp's light, to count the pixels that a change repaints.
type Before = moved(Int) | rewalled(Color, Stencil) | recolored

fn Before.new(lighting: Lighting, change: Change) -> Before {
  lamp = lighting.lamp(change.slot)
  area = lighting.area(change.slot)
  if not lamp.has_same_circle(change.lamp) { return :moved(area.count_near(lamp)) }
  if change.has_new_walls { :rewalled(lamp.color, area) } else { :recolored }
}

fn Before.pixels_changed(self, lamp: Lamp, area: Stencil) -> Int {
  match self {
    :moved(count) => count + area.count_near(lamp)
    :rewalled(color, before) => {
      repainted = if color == lamp.color { 0 } else { area.count_near(lamp) }
      before.without(area).count_near(lamp) + area.without(before).count_near(lamp) + repainted
    }
    :recolored => area.count_near(lamp)
  }
}
