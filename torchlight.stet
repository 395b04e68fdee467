// Lights a flat world of walls and colored lamps, with hard shadows, on the processor.
//
//     var world = World(320, 200)
//     _ = world.add_wall(Wall { from: Point(160, 60), to: Point(160, 140) })
//     _ = world.add_lamp(Lamp { at: Point(120, 100), radius: 150, color: Color(255, 180, 90) })
//     world.shade(edit scene)

pub module

import idmap { Id, IdMap }
import ./wall_index { WallIndex }
import ./buffer { LightBuffer, Stroke }
import ./geometry
import ./lamp as lamps { black }
import ./glow { Glow }
import ./light
import ./stencil { Stencil }
import ./sweep { visible_area }
import ./tile { Action }

pub type Color = lamps.Color
pub type Extent = buffer.Extent
pub type Lamp = lamps.Lamp
pub type Light = light.Light
pub type Point = geometry.Point
pub type Radius = lamps.Radius
pub type View = buffer.View
pub type Wall = geometry.Wall

// The most lamps whose light is sure to fit in the buffer's 32 bits.
pub const max_lamps = 1 << 24

// A world never gives out the same id twice. Use an id only with the world that it came from.
pub type LampId { id: Id<Source> }
pub type WallId { id: Id<Wall> }

LampId is Equal
WallId is Equal

// The lamp or wall that was to be changed has been removed.
pub type Missing = lamp | wall

Missing is Shown {
  fn text(self) -> Text { "that {@name} isn't in the world" }
}

// A lamp, and what it has added to the buffer, which is `drawn`'s light on `area`.
type Source { lamp: Lamp, drawn: Lamp, area: Stencil, has_new_walls: Bool }

// Changes are only noted as they're made. The work is done when the light is next asked for, so
// each lamp is redrawn at most once for a frame's changes.
pub type World {
  walls: IdMap<Wall>,
  index: WallIndex,
  sources: IdMap<Source>,
  buffer: LightBuffer,
  erasures: Painting = Painting {},  // For lamps that were removed since the last update.
  is_stale: Bool = false,
}

// A dark, empty world, whose light buffer covers the pixels from (0, 0) to (width, height). Lamps
// and walls outside that still light it and shade it.
pub fn World.new(width: Extent, height: Extent) -> World {
  World {
    walls: IdMap.new(),
    index: WallIndex(width, height),
    sources: IdMap.new(),
    buffer: LightBuffer(width, height),
  }
}

pub fn World.width(self) -> Extent { @buffer.width }
pub fn World.height(self) -> Extent { @buffer.height }

// Sets the light that every pixel has, whatever the walls.
pub fn World.set_ambient(edit self, color: Color) { @buffer.ambient = color }

pub fn World.add_lamp(edit self, lamp: Lamp) -> LampId {
  if @sources.size() >= max_lamps { panic("a world can't have more than {max_lamps} lamps") }
  @is_stale = true
  drawn = Lamp { ..lamp, radius: 0, color: black }
  LampId { id: @sources.add(Source { lamp, drawn, area: Stencil.empty(), has_new_walls: false }) }
}

pub fn World.lamp(self, id: LampId) -> Lamp? { @sources.get(id.id)?.lamp }

// Moves, resizes or recolors a lamp.
pub fn World.set_lamp(edit self, id: LampId, lamp: Lamp) fails Missing {
  edit source = @sources.get(id.id) else fail Missing.lamp
  source.lamp = lamp
  @is_stale = true
}

// Returns the lamp, or none if it had already been removed.
pub fn World.remove_lamp(edit self, id: LampId) -> Lamp? {
  source = try @sources.remove(id.id)
  @erasures.add(source.drawn, source.area, :subtract)
  @is_stale = true
  source.lamp
}

pub fn World.add_wall(edit self, wall: Wall) -> WallId {
  @note_change(wall)
  @index.add(wall)
  WallId { id: @walls.add(wall) }
}

pub fn World.wall(self, id: WallId) -> Wall? { try @walls.get(id.id) }

// Moves a wall, as when a door swings.
pub fn World.set_wall(edit self, id: WallId, wall: Wall) fails Missing {
  before = @wall(id) else fail Missing.wall
  if wall == before { return }
  @note_change(before)
  @note_change(wall)
  @index.remove(before)
  @index.add(wall)
  @walls.at(id.id) = wall
}

// Returns the wall, or none if it had already been removed.
pub fn World.remove_wall(edit self, id: WallId) -> Wall? {
  wall = try @walls.remove(id.id)
  @index.remove(wall)
  @note_change(wall)
  wall
}

// It's where a lamp was drawn that counts, since one that has moved will be swept anyway.
fn World.note_change(edit self, wall: Wall) {
  @is_stale = true
  @sources.each((_, edit source) => {
    if wall.is_within(source.drawn.reach(), source.drawn.at) { source.has_new_walls = true }
  })
}

// The light on the pixel that a spot is in, or none if that's outside the buffer. It's the light
// that `shade` multiplies that pixel by.
pub fn World.light_at(edit self, spot: Point) -> Light? {
  _ = @update()
  @buffer.at(spot)
}

// Multiplies a scene by the light. It has a 0xAARRGGBB pixel for each of the world's, row by row.
pub fn World.shade(edit self, edit scene: [u32]) {
  require scene.size == @width() * @height()

  @shade_view(edit scene, View { left: 0, top: 0, width: @width(), height: @height() })
}

// Like `shade`, for a scene that shows just a part of the world.
pub fn World.shade_view(edit self, edit scene: [u32], view: View) {
  require view.left + view.width <= @width(), view.top + view.height <= @height()
  require scene.size == view.width * view.height

  _ = @update()
  @buffer.shade(edit scene, view)
}

// What an update had to do. A lamp is swept if it was added, moved or resized, or if a wall changed
// inside its radius. It's redrawn only where that made a difference, or if its color changed.
pub data Work { lamps_swept: Int = 0, lamps_redrawn: Int = 0, pixels_painted: Int = 0 }

// Brings the light up to date. Queries and pictures call it themselves, so they're never stale.
pub fn World.update(edit self) -> Work {
  var work = Work {}
  if not @is_stale { return work }
  var painting = replace(edit @erasures, Painting {})
  @sources.each((_, edit source) => {
    count = painting.pixels
    if source.has_moved() or source.has_new_walls {
      walls = @index.near(source.lamp.reach(), source.lamp.at)
      source.set_area(
        visible_area(source.lamp, walls, @buffer.width, @buffer.height),
        edit painting,
      )
      work.lamps_swept += 1
    }

    source.recolor(edit painting)
    work.lamps_redrawn += Int(painting.pixels > count)
  })

  work.pixels_painted = painting.pixels
  @buffer.paint(painting.strokes)
  @is_stale = false
  work
}

fn Source.has_moved(self) -> Bool { @lamp.at != @drawn.at or @lamp.radius != @drawn.radius }

// A lamp that has stayed put only has to paint the pixels that it gained or lost.
fn Source.set_area(edit self, take area: Stencil, edit painting: Painting) {
  before = replace(edit @area, area)
  if @has_moved() {
    painting.add(@drawn, before, :subtract)
    painting.add(@lamp, @area, :add)
    @drawn = @lamp
  } else {
    painting.add(@drawn, before.without(@area), :subtract)
    painting.add(@drawn, @area.without(before), :add)
  }

  @has_new_walls = false
}

fn Source.recolor(edit self, edit painting: Painting) {
  if @lamp.color == @drawn.color { return }
  painting.strokes.push(Stroke {
    glow: Glow(@drawn, @area),
    color: @drawn.color,
    action: :subtract,
  })

  painting.add(@lamp, @area, :add)
  @drawn.color = @lamp.color
}

type Painting { strokes: List<Stroke> = [], pixels: Int = 0 }

fn Painting.add(edit self, lamp: Lamp, take area: Stencil, action: Action) {
  @pixels += area.count_near(lamp)
  @strokes.push(Stroke { glow: Glow(lamp, area), color: lamp.color, action })
}
