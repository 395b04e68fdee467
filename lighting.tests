import random
import ./model

const width = 100
const height = 50
const whole = View { left: 0, top: 0, width, height }
const torch = Lamp { at: Point(10, 8), radius: 12, color: Color(255, 180, 90) }

fn Lighting.put(edit self, slot: Slot, lamp: Lamp) {
  if slot >= @sources.size { @open(slot, lamp.at) }
  @change([Change { slot, lamp, has_new_walls: false }])
}

fn Lighting.move_wall(edit self, before: Wall?, after: Wall) {
  var near = Set<Slot>()
  for wall in [before else after, after] { near.extend(@lamps_around(wall)) }

  @replace_wall(before, after)
  @change(near.keys().map(slot => Change { slot, lamp: @lamp(slot), has_new_walls: true }))
}

fn Lighting.picture(edit self, view: View) -> List<u32> {
  var scene = List.filled(view.width * view.height, u32(0x80_01_40_ff))
  @shade(edit scene, view)
  scene
}

test "only the lamps that a change affects are swept or painted again" {
  var lighting = Lighting(width, height)
  for slot, x in [10.0, 50.0, 90.0] { lighting.put(u32(slot), Lamp { ..torch, at: Point(x, 8) }) }
  for _ in 0..2 { _ = lighting.picture(whole) }
  expect lighting.restless.is_empty()

  lighting.put(0, Lamp { ..torch, color: Color(9, 9, 9) })
  lighting.move_wall(none, Wall { from: Point(55, 0), to: Point(56, 9) })
  expect lighting.sources.map(source => (source.stage, source.is_swept))
    == [(:changed, true), (:settled, false), (:settled, true)]
  expect lighting.prepare(whole.pixels().tiles()) == [0]
  expect lighting.prepare(whole.pixels().tiles()).is_empty() and lighting.restless.is_empty()
}

test "a lamp in the buffer paints just the pixels that a wall's move gives it or takes from it" {
  var lighting = Lighting(width, height)
  lighting.put(0, torch)
  near = Wall { from: Point(14, 5), to: Point(14, 11) }
  far = Wall { from: Point(17, 9), to: Point(13, 16) }
  hidden = Wall { from: Point(15, 8), to: Point(15, 9) }
  lighting.move_wall(none, near)
  for _ in 0..2 { _ = lighting.picture(whole) }

  lighting.move_wall(none, hidden)
  expect lighting.swept(0) is none

  lighting.move_wall(near, far)
  (_, strokes) = lighting.swept(0) else panic("its light has changed")
  for y in 0..height {
    for x in 0..width {
      if not torch.reaches(model.center(x, y)) { continue }
      (saw, sees) = (model.sees(torch, [near], x, y), model.sees(torch, [far, hidden], x, y))
      expect strokes.count(stroke => stroke.glow.area.has(x, y)) == Int(saw != sees)
    }
  }
}

test "a lamp that's out of view is only swept once queries keep asking about it" {
  var lighting = Lighting(width, height)
  lighting.put(0, torch)
  _ = lighting.picture(View { left: 70, top: 0, width: 9, height: 9 })
  for count in 0..rays_for_a_sweep + 2 {
    expect lighting.sources[0].is_swept == (count >= rays_for_a_sweep)
    expect lighting.light_at(Pixel { x: 9, y: 9 }) == model.light([torch], [], black, 9, 9)
  }
}

test "queries among a crowd of lamps come to read the buffer, and still see each change" {
  var lighting = Lighting(width, height)
  var lamps = List.filled_by(crowd + 6, n => Lamp { ..torch, at: Point(F64(n), 9), radius: 99 })
  for slot, lamp in lamps { lighting.put(u32(slot), lamp) }
  var walls = List<Wall>()

  // The lamps only go into the buffer once queries have kept asking about them.
  for x in 0..3 {
    light = model.light(lamps, walls, black, 32 * x, 5)
    for _ in 0..rays_for_a_sweep + 2 * queries_for_a_tile {
      expect lighting.light_at(Pixel { x: 32 * x, y: 5 }) == light
    }
  }

  for count in 0..60 {
    if count == 40 {
      expect lighting.restless.is_empty() and lighting.buffer.has_pixel(0, 0)
      lamps[3].at = Point(30, 3)
      lighting.put(3, lamps[3])
    }

    if count == 50 {
      walls.push(Wall { from: Point(20.5, 0), to: Point(21, 30) })
      lighting.move_wall(none, walls[0])
    }

    x = count % 3 * 32 + count / 3
    expect lighting.light_at(Pixel { x, y: 5 }) == model.light(lamps, walls, black, x, 5)
  }
}

test "lamps that change while their tiles are dropped are right when the camera comes back" {
  var lighting = Lighting(2200, 1100), fresh = Lighting(width, height)
  lighting.put(0, torch)
  lighting.put(1, torch)
  for _ in 0..2 { _ = lighting.picture(whole) }
  for _ in 0..16 {
    _ = lighting.prepare(Rect { left: 5, top: 0, right: 68, bottom: 68 })
  }

  expect not lighting.buffer.has_pixel(10, 8)

  (wall, moved) =
    (Wall { from: Point(12, 2), to: Point(14, 9) }, Lamp { ..torch, at: Point(20, 9) })
  lighting.put(1, moved)
  lighting.move_wall(none, wall)
  fresh.move_wall(none, wall)
  for slot, lamp in [torch, moved] { fresh.put(u32(slot), lamp) }
  for _ in 0..2 { expect lighting.picture(whole) == fresh.picture(whole) }
}

test "as a camera roams a changing level, pictures and queries are the plain version's" (
  seed: u64,
) {
  var rng = random.new(seed), lighting = Lighting(width, width)
  var lamps = List.filled_by(5, _ => model.any_lamp(edit rng, :halves, width))
  var walls = List.filled_by(5, _ => model.any_wall(edit rng, :halves, width))
  for slot, edit lamp in lamps {
    lamp.radius /= 3
    lighting.put(u32(slot), lamp)
  }

  for wall in walls { lighting.move_wall(none, wall) }
  for _ in 0..12 {
    (index, other) = (rng.below(5), model.any_lamp(edit rng, :halves, width))
    match rng.below(4) {
      0 => lamps[index].at = other.at
      1 => lamps[index].color = other.color
      2 => {
        wall = model.any_wall(edit rng, :halves, width)
        lighting.move_wall(replace(edit walls[index], wall), wall)
      }
      else => {}
    }

    lighting.put(u32(index), lamps[index])
    (left, top) = (rng.below(width), rng.below(width - 20))
    view = View { left, top, width: 1 + rng.below(width - left), height: 1 + rng.below(20) }
    (x, y) = (rng.below(width), rng.below(width))
    expect lighting.light_at(Pixel { x, y }) == model.light(lamps, walls, black, x, y)

    scene = lighting.picture(view)
    for _ in 0..20 {
      at = rng.below(scene.size)
      (column, row) = (left + at % view.width, top + at / view.width)
      light = model.light(lamps, walls, black, column, row)
      expect scene[at] == model.shaded(0x80_01_40_ff, light)
      expect lighting.light_at(Pixel { x: column, y: row }) == light
    }
  }
}

test "light far past white is shaded alike on top of the buffer and in it" {
  var lighting = Lighting(20, 16)
  lamps = List.filled(each(2, 40, 300), Lamp { ..torch, color: Color(255, 9, 1) })
  for slot, lamp in lamps { lighting.put(u32(slot), lamp) }
  expected = List.filled_by(20, x => {
    u32(model.shaded(0x80_01_40_ff, model.light(lamps, [], black, x, 8)))
  })

  for _ in 0..2 {
    expect lighting.picture(View { left: 0, top: 8, width: 20, height: 1 }) == expected
  }
}

test "a camera that comes back just as its tiles are due to be dropped still has their light" {
  for frames_away in 0..2 * 10 {
    var lighting = Lighting(2200, 1100)
    lighting.put(0, torch)
    home = Rect { left: 0, top: 0, right: 1, bottom: 1 }
    for _ in 0..2 { _ = lighting.prepare(home) }
    for _ in 0..frames_away {
      _ = lighting.prepare(Rect { left: 5, top: 0, right: 68, bottom: 68 })
    }

    _ = lighting.prepare(home)
    expect lighting.buffer.pixel(10, 8) == model.light([torch], [], black, 10, 8)
  }
}

test "lamps that don't fit on top of a picture are still in it" {
  var lighting = Lighting(1, 1)
  spark = Lamp { at: Point(0.5, 0.5), radius: 1, color: black }
  for slot in 0..most_on_top + batch_size + 100 {
    lighting.put(u32(slot), Lamp { ..spark, color: Color(0, 0, u8(Int(slot % 100 == 0))) })
  }

  expect lighting.picture(View { left: 0, top: 0, width: 1, height: 1 }) == [0x80_00_00_00 + 89]
}

type Stir = swing | move | flicker

// Returns the lamps that it changed.
fn Lighting.stir(edit self, stir: Stir, movers: Int, door: Wall, frame: Int) -> List<Slot> {
  if stir is :swing {
    swung = Wall { ..door, to: Point(door.to.x(), door.to.y() + 1.0) }
    if frame % 2 == 0 { @move_wall(door, swung) } else { @move_wall(swung, door) }
    return @lamps_around(door).filter(slot => @lamps_around(swung).has(slot))
  }

  slots = List.filled_by(movers, slot => u32(slot))
  for slot in slots {
    var lamp = @lamp(slot)
    if stir is :move {
      lamp.at = Point(lamp.at.x() + 0.5, lamp.at.y())
    } else {
      lamp.color.red ^= 1
    }

    @put(slot, lamp)
  }

  slots
}

// Sweeping a lamp or painting it into the buffer can cost thousands of times what asking it does.
// Some of the crowd or all of it keeps changing, and it may have been in the buffer beforehand.
test "a few queries a frame sweep and paint no changing lamp that lists don't" (seed: u64) {
  var rng = random.new(seed), asked = Lighting(width, height)
  (count, stir) = (crowd / 2 + rng.below(2 * crowd), Stir.all[rng.below(3)])
  for slot in 0..count {
    at = model.any_point(edit rng, :halves, height)
    asked.put(u32(slot), Lamp { ..torch, at, radius: 20 + rng.below(40) })
  }

  door = Wall { from: Point(F64(rng.below(width)), 20.25), to: Point(70.25, 30.25) }
  asked.move_wall(none, door)
  for _ in 0..rng.below(3) { _ = asked.picture(View { ..whole, height: 1 }) }
  var listed = copy asked
  movers = [1, count / 2, count][rng.below(3)]
  for frame in 0..4 {
    changed = asked.stir(stir, movers, door, frame)
    _ = listed.stir(stir, movers, door, frame)
    for _ in 0..10 {
      (x, y) = (rng.below(width), rng.below(height))
      expect asked.light_at(Pixel { x, y }).green
        == u32(listed.lights_on(Pixel { x, y }).sum(lit => Int(lit.light.green)))
    }

    for slot in changed {
      (one, other) = (asked.sources[slot], listed.sources[slot])
      expect (one.is_swept, one.stage) == (other.is_swept, other.stage)
    }
  }
}

test "a still crowd comes to be read from the buffer, at each spot that's asked about in turn" {
  var lighting = Lighting(width, height)
  for slot in 0..crowd { lighting.put(u32(slot), Lamp { ..torch, radius: 200 }) }
  spots = List.filled_by(each(1, 2, 4, 8, 10), n => (n % 4 * 32, n / 4 * 16))
  for _ in 0..200 {
    for (x, y) in spots { _ = lighting.light_at(Pixel { x, y }) }
  }

  expect lighting.restless.is_empty() and spots.all(((x, y)) => lighting.buffer.has_pixel(x, y))
}

// Few enough lamps change that the buffer is still read, with their old light in it.
test "the buffer and a ray to each changed lamp give the plain version's light" (seed: u64) {
  var rng = random.new(seed), lighting = Lighting(32, 16)
  var lamps = List.filled_by(6, _ => model.any_lamp(edit rng, :halves, 16))
  lamps.extend([Lamp { ..torch, at: Point(16, -99), radius: 101 }; 7])
  for slot, lamp in lamps { lighting.put(u32(slot), lamp) }
  for _ in 0..2 {
    _ = lighting.picture(View { ..whole, width: 32, height: 16 })
  }

  wall = Wall { from: Point(F64(rng.below(32)), 4), to: Point(F64(rng.below(32)), 16) }
  lighting.move_wall(none, wall)
  lamps[0].at = model.any_point(edit rng, :halves, 16)
  lamps[1].color = torch.color
  for slot in 0..2 { lighting.put(u32(slot), lamps[slot]) }
  for _ in 0..2 * rays_for_a_sweep {
    (x, y) = (rng.below(32), rng.below(16))
    expect lighting.light_at(Pixel { x, y }) == model.light(lamps, [wall], black, x, y)
  }
}
