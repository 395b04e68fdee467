import random
import ./lamp { Lamp }
import ./model
import ./sweep { visible_area }

const white = Color(255, 255, 255)

fn gray(level: u32) -> Light { Light { red: level, green: level, blue: level } }

fn paint(edit buffer: LightBuffer, lamp: Lamp, action: Action) {
  glow = Glow(lamp, visible_area(lamp, [], buffer.width, buffer.height))
  buffer.paint([Stroke { glow, color: lamp.color, action }])
}

test "a lamp has its whole color at its center, and fades to nothing at its radius" {
  var buffer = LightBuffer(12, 1)
  paint(edit buffer, Lamp { at: Point(0.5, 0.5), radius: 10, color: white }, :add)
  expect List.filled_by(12, x => buffer.pixel(x, 0)?.red else panic("it's inside"))
    == [255, 250, 235, 211, 180, 143, 104, 66, 33, 9, 0, 0]
}

test "lamps add up past white, and come off again" {
  var buffer = LightBuffer(3, 3)
  lamp = Lamp { at: Point(1.5, 1.5), radius: 10, color: white }
  for _ in 0..300 { paint(edit buffer, lamp, :add) }
  expect buffer.pixel(1, 1) == gray(300 * 255)
  for _ in 0..300 { paint(edit buffer, lamp, :subtract) }
  expect buffer == LightBuffer(3, 3)
}

test "a spot has its pixel's light, and one outside has none" {
  var buffer = LightBuffer(4, 3)
  paint(edit buffer, Lamp { at: Point(0.5, 0.5), radius: 6, color: white }, :add)
  expect buffer.at(each(Point(3, 2), Point(3.9375, 2.9375))) == buffer.pixel(3, 2)
  expect buffer.at(each(Point(-0.0625, 0), Point(0, -0.0625), Point(4, 0), Point(0, 3))) is none
}

test "each pixel of a view is multiplied by the light that a query gives" (
  seed: u64,
  ambient: Color,
) {
  var rng = random.new(seed), buffer = LightBuffer(41, 9)
  buffer.ambient = ambient
  for _ in 0..4 {
    lamp = model.any_lamp(edit rng, :finest, 30)
    paint(edit buffer, lamp, :add)
  }

  (left, top) = (rng.below(42), rng.below(10))
  view = View { left, top, width: rng.below(42 - left), height: rng.below(10 - top) }
  scene = List.filled_by(view.width * view.height, _ => u32.wrap(rng.next()))
  var shaded = copy scene
  buffer.shade(edit shaded, view)
  for index, pixel in scene {
    light =
      buffer.pixel(left + index % view.width, top + index / view.width) else panic("it's inside")
    expect shaded[index] == model.shaded(pixel, light)
  }
}
