// A Trial makes each change to a World and to plain lists, and checks its answers by the model.
import random
import ../lamp as lamps { black }
import ../model { Spacing }
import ../torchlight { Color, Lamp, LampId, LampLight, Light, View, Wall, WallId, Work, World }
import ./scenes

// Only its own methods can change it, so the lists always match the world.
pub type Trial {
  pub readonly world: World,
  pub readonly lamps: Map<LampId, Lamp> = Map(),
  walls: Map<WallId, Wall> = Map(),
  ambient: Color = black,
  arrivals: List<LampId> = [],
  // What was there when the light was last asked for, and each wall that has come or gone since.
  old_lamps: Map<LampId, Lamp> = Map(),
  old_walls: List<Wall> = [],
  changed_walls: List<Wall> = [],
}

// A random step stays in or near a world of this many pixels each way.
pub const size = 20

pub fn Trial.new(width: Int = size, height: Int = size) -> Trial {
  Trial { world: World(width, height) }
}

pub fn Trial.add_lamp(edit self, lamp: Lamp) -> LampId {
  id = @world.add_lamp(lamp)
  @lamps.put(id, lamp)
  @arrivals.push(id)
  @old_lamps.put(id, Lamp { ..lamp, radius: 0 })
  id
}

pub fn Trial.set_lamp(edit self, id: LampId, lamp: Lamp) {
  @world.set_lamp(id, lamp)
  @lamps[id] = lamp
}

pub fn Trial.remove_lamp(edit self, id: LampId) {
  expect @world.remove_lamp(id) == @lamps.swap_remove(id)
}

pub fn Trial.add_wall(edit self, wall: Wall) {
  @walls.put(@world.add_wall(wall), wall)
  @changed_walls.push(wall)
}

fn Trial.set_wall(edit self, id: WallId, wall: Wall) {
  @world.set_wall(id, wall)
  if @walls[id] != wall { @changed_walls.extend([@walls[id], wall]) }
  @walls[id] = wall
}

fn Trial.remove_wall(edit self, id: WallId) {
  @changed_walls.push(@walls[id])
  expect @world.remove_wall(id) == @walls.swap_remove(id)
}

pub fn Trial.set_ambient(edit self, color: Color) {
  @world.set_ambient(color)
  @ambient = color
}

// Every way of asking for the light starts `update`'s counts again.
fn Trial.restart_counts(edit self) {
  (@old_lamps, @old_walls, @changed_walls) = (@lamps, @walls.values(), [])
}

// This is the one answer that it leaves to its caller to check.
pub fn Trial.picture(edit self) -> List<u32> {
  @restart_counts()
  scenes.picture(edit @world)
}

pub fn Trial.check_query(edit self, x: Int, y: Int) {
  expect @world.light_at(model.center(x, y)) == @plain_light(x, y)
  @restart_counts()
}

pub fn Trial.check_list(edit self, x: F64, y: F64) {
  expect @world.lamps_at_xy(x, y) == @plain_lamps_at(x, y)
  @restart_counts()
}

pub fn Trial.check_view(edit self, view: View) {
  var scene = List.filled(view.width * view.height, u32(0x7f_20_ff_80))
  @world.shade_view(edit scene, view)
  for index, pixel in scene {
    (x, y) = (view.left + index % view.width, view.top + index / view.width)
    expect pixel == model.shaded(0x7f_20_ff_80, @plain_light(x, y))
  }

  @restart_counts()
}

// Takes a picture of the whole world, and then asks about each pixel.
fn Trial.check_every_pixel(edit self) {
  width = @world.width()
  var scene = List.filled(width * @world.height(), u32(0xff_ff_80_20))
  @world.shade(edit scene)
  for index, pixel in scene {
    light = @plain_light(index % width, index / width)
    expect @world.light_at(model.center(index % width, index / width)) == light
    expect pixel == model.shaded(0xff_ff_80_20, light)
  }

  @restart_counts()
}

pub fn Trial.check_update(edit self) -> Work {
  work = @world.update()
  expect work == @plain_work()
  @restart_counts()
  work
}

fn Trial.plain_light(self, x: Int, y: Int) -> Light {
  model.light(@lamps.values(), @walls.values(), @ambient, x, y)
}

// Each lamp in turn goes after all those that are at least as bright.
fn Trial.plain_lamps_at(self, x: F64, y: F64) -> List<LampLight>? {
  column = try model.pixel_holding(x, @world.width())
  row = try model.pixel_holding(y, @world.height())
  var found = List<LampLight>()
  for id in @arrivals {
    light = model.light([@lamps.get(id) else continue], @walls.values(), black, column, row)
    if light.red + light.green + light.blue == 0 { continue }
    place = found.count(other => other.light.brightness() >= light.brightness())
    found.insert(place, LampLight { id, light })
  }

  found
}

// What `update` should report, counted pixel by pixel.
fn Trial.plain_work(self) -> Work {
  var work = Work {}
  (walls, width) = (@walls.values(), @world.width())
  for id, before in @old_lamps {
    now = @lamps.get(id) else Lamp { ..before, radius: 0 }
    has_moved = Lamp { ..now, color: before.color } != before
    var painted = 0
    for index in 0..width * @world.height() {
      was_lit = model.sees(before, @old_walls, index % width, index / width)
      is_lit = model.sees(now, walls, index % width, index / width)
      painted += if has_moved {
        Int(was_lit) + Int(is_lit)
      } else if now.color != before.color {
        Int(was_lit or is_lit)
      } else {
        Int(was_lit != is_lit)
      }
    }

    work.pixels_painted += painted
    if not @lamps.has(id) { continue }
    has_new_walls = @changed_walls.any(wall => wall.is_within(before.radius * 16, before.at))
    work.lamps_swept += Int(has_moved or has_new_walls)
    work.lamps_redrawn += Int(painted > 0)
  }

  work
}

// The changes come first, and the ways of asking start at `look`.
pub type Step =
  | add_lamp
  | move_lamp
  | resize_lamp
  | recolor_lamp
  | aim_lamp
  | mount_lamp
  | remove_lamp
  | add_wall
  | add_wall_at_lamp
  | move_wall
  | remove_wall
  | set_ambient
  | look
  | glance
  | ask
  | ask_whose
  | update

// Takes one kind of step, with a random lamp, wall or spot.
pub fn Trial.apply(edit self, step: Step, edit rng: random.Rng, spacing: Spacing) {
  (lamp, wall) = (model.any_lamp(edit rng, spacing, size), model.any_wall(edit rng, spacing, size))
  (lamp_id, wall_id) = (rng.choice(@lamps.keys()), rng.choice(@walls.keys()))
  match step {
    :add_lamp => _ = @add_lamp(lamp)
    :move_lamp | :resize_lamp | :recolor_lamp | :aim_lamp | :mount_lamp => if lamp_id is some(id) {
      var changed = copy @lamps[id]
      if step is :move_lamp { changed.at = lamp.at }
      if step is :resize_lamp { changed.radius = lamp.radius }
      if step is :recolor_lamp { changed.color = lamp.color }
      if step is :aim_lamp {
        changed.beam = if rng.below(4) == 0 { none } else { model.any_beam(edit rng) }
      }

      if step is :mount_lamp {
        changed.mount = if rng.below(4) == 0 { none } else { model.any_mount(edit rng) }
      }

      @set_lamp(id, changed)
    }
    :remove_lamp => if lamp_id is some(id) { @remove_lamp(id) }
    :add_wall => @add_wall(wall)
    :add_wall_at_lamp => if lamp_id is some(id) {
      @add_wall(model.any_wall_at(edit rng, spacing, size, @lamps[id].at))
    }
    :move_wall => if wall_id is some(id) { @set_wall(id, wall) }
    :remove_wall => if wall_id is some(id) { @remove_wall(id) }
    :set_ambient => @set_ambient(lamp.color)
    :look => @check_every_pixel()
    :glance => {
      (left, top) = (rng.below(size - 2), rng.below(size - 2))
      @check_view(View { left, top, width: 3, height: 3 })
    }
    :ask => @check_query(rng.below(size), rng.below(size))
    :ask_whose => {
      (x, y) = (model.any_coordinate(edit rng, size), model.any_coordinate(edit rng, size))
      @check_list(x, y)
    }
    :update => _ = @check_update()
  }
}
