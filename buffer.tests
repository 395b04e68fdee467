import random
import ./geometry { Point }
import ./lamp { Lamp }
import ./model
import ./sweep { visible_area }

const white = Color(255, 255, 255)

fn gray(level: u32) -> Light { Light { red: level, green: level, blue: level } }

fn shown_buffer(width: Extent, height: Extent) -> LightBuffer {
  var buffer = LightBuffer(width, height)
  buffer.show(View { left: 0, top: 0, width, height }.pixels().tiles(), [])
  buffer
}

fn paint(edit buffer: LightBuffer, lamp: Lamp, action: Action) {
  glow = Glow(lamp, visible_area(lamp, [], buffer.width, buffer.height))
  buffer.paint([Stroke { glow, color: lamp.color, action }])
}

test "a lamp has its whole color at its center, and fades to nothing at its radius" {
  var buffer = shown_buffer(12, 1)
  paint(edit buffer, Lamp { at: Point(0.5, 0.5), radius: 10, color: white }, :add)
  expect List.filled_by(12, x => buffer.pixel(x, 0)?.red else panic("it's inside"))
    == [255, 250, 235, 211, 180, 143, 104, 66, 33, 9, 0, 0]
}

test "lamps add up past white, and come off again" {
  var buffer = shown_buffer(3, 3)
  lamp = Lamp { at: Point(1.5, 1.5), radius: 10, color: white }
  for _ in 0..300 { paint(edit buffer, lamp, :add) }
  expect buffer.pixel(1, 1) == gray(300 * 255)
  for _ in 0..300 { paint(edit buffer, lamp, :subtract) }
  expect buffer == shown_buffer(3, 3)
}

fn LightBuffer.held_count(self) -> Int {
  @bands.sum(band => band.statuses.count(status => status != :absent))
}

test "tiles that are out of view are dropped, but not those of cameras that take turns" {
  var buffer = LightBuffer(4096, 4096)
  screens = [0, 1, 2].map(n => Rect { left: 0, top: 70 * n, right: 60, bottom: 70 * n + 68 })
  for screen in screens { buffer.show(screen, []) }
  for turn in 0..50 {
    buffer.show(screens[turn % 2 * 2], [])
    expect buffer.pixel(0, 0) is not none and buffer.pixel(0, 140 * 16) is not none
  }

  expect buffer.pixel(0, 70 * 16) is none and buffer.held_count() == 2 * 60 * 68
}

test "eight cameras of any size can take turns and lose nothing" {
  (width, height) = each((1, 1), (60, 68), (240, 135))
  var buffer = LightBuffer(8192, 8 * height * tile_height)
  for turn in 0..40 {
    top = turn % 8 * height
    buffer.show(Rect { left: 0, top, right: width, bottom: top + height }, [])
    expect buffer.held_count() == min(turn + 1, 8) * width * height
  }
}

test "each pixel of a view is multiplied by the light that the buffer holds" (
  seed: u64,
  ambient: Color,
) {
  var rng = random.new(seed), buffer = shown_buffer(41, 9)
  buffer.ambient = ambient
  for _ in 0..4 {
    lamp = model.any_lamp(edit rng, :finest, 30)
    paint(edit buffer, lamp, :add)
  }

  (left, top) = (rng.below(42), rng.below(10))
  view = View { left, top, width: rng.below(42 - left), height: rng.below(10 - top) }
  scene = List.filled_by(view.width * view.height, _ => u32.wrap(rng.next()))
  var shaded = copy scene
  buffer.shade(edit shaded, view, [])
  for index, pixel in scene {
    light =
      buffer.pixel(left + index % view.width, top + index / view.width) else panic("it's inside")
    expect shaded[index] == model.shaded(pixel, light)
  }
}

// About how many bytes it would take, if every tile that it holds were lit.
fn LightBuffer.lit_size(self) -> Int {
  25 * @bands.sum(band => band.tiles.size) + 1536 * @held_count()
}

test "however a camera moves, the buffer stays within 20 of its pictures or 20 large screens" {
  set_time_limit(120s)
  world_width = each(16_384, 1 << 20)
  (width, height, pictures) = each((1, 1, 1000), (10, 7, 1500), (60, 8, 300), (500, 10, 40))
  (columns, bands) = (world_width / tile_width, 500)
  var buffer = LightBuffer(world_width, bands * tile_height), rng = random.new(1)
  buffer.show(Rect { left: 0, top: 0, right: width, bottom: height }, [])
  limit = 20 * max(buffer.lit_size(), 3 * 1920 * 1080)
  path = each("creeps", "races", "scans", "jumps")
  for n in 1..=pictures {
    (x, y) = match path {
      "creeps" => (n, n / 4)
      "races" => (n * width / 2, n * height / 2)
      "scans" => (n * width, n * width / (columns - width) * height)
      else => (rng.below(columns), rng.below(bands))
    }

    (left, top) = (x % (columns - width), y % (bands - height))
    buffer.show(Rect { left, top, right: left + width, bottom: top + height }, [])
    if n % (pictures / 10) == 0 { expect buffer.lit_size() <= limit }
  }
}
