// The light buffer, which adds up the lamps' light for each pixel, and multiplies a scene by it.
import ./geometry { Point, center_of, fine, max_pixels }
import ./lamp { Color, Lamp, black, faded, loss, strength }
import ./spans { Span }

// The light on a pixel. At 255 a channel shows the scene as it is, and more than that brightens it.
pub data Light { red: u32, green: u32, blue: u32 }

// One number for how bright the light looks, on the same scale. White light of 100 gives 100.
pub fn Light.brightness(self) -> Int {
  (77 * Int(@red) + 150 * Int(@green) + 29 * Int(@blue)) / 256
}

// Multiplies a 0xAARRGGBB pixel by this light, and leaves its alpha as it is.
pub inline fn Light.shade(self, pixel: u32) -> u32 {
  (pixel & 0xff00_0000)
    | (multiplied((pixel >> 16) & 255, @red) << 16)
    | (multiplied((pixel >> 8) & 255, @green) << 8)
    | multiplied(pixel & 255, @blue)
}

// channel * light / 255, to the nearest level, and at most 255.
inline fn multiplied(channel: u32, light: u32) -> u32 {
  require channel <= 255

  // This much light already takes a channel of 1 to 255.
  product = channel * min(light, 255 * 255)
  (min(product, 255 * 255) + 127) / 255
}

// A width or a height, in pixels.
pub type Extent = Int where 0 <= it <= max_pixels

// The part of the world that a camera shows, in pixels.
pub data View { left: Extent, top: Extent, width: Extent, height: Extent }

// The planes hold the lamps' sums. Nothing is clamped until a scene is shaded, which is what lets a
// lamp be subtracted exactly.
internal type LightBuffer {
  pub readonly width: Extent,
  pub readonly height: Extent,
  internal ambient: Color,
  red: List<u32>,
  green: List<u32>,
  blue: List<u32>,
}

internal fn LightBuffer.new(width: Extent, height: Extent) -> LightBuffer {
  plane = List.filled(width * height, u32(0))
  LightBuffer { width, height, ambient: black, red: plane, green: plane, blue: plane }
}

// The light on a pixel, or none if it's outside the buffer.
internal fn LightBuffer.pixel(self, x: Int, y: Int) -> Light? {
  if not (0 <= x < @width and 0 <= y < @height) { return none }
  index = y * @width + x
  total(@red[index], @green[index], @blue[index], @ambient)
}

inline fn total(red: u32, green: u32, blue: u32, ambient: Color) -> Light {
  Light {
    red: red +% u32(ambient.red),
    green: green +% u32(ambient.green),
    blue: blue +% u32(ambient.blue),
  }
}

// The light on the pixel that a spot is in, or none if it's outside the buffer.
internal fn LightBuffer.at(self, spot: Point) -> Light? {
  @pixel(spot.fine_x.floor_div(fine), spot.fine_y.floor_div(fine))
}

// Multiplies a scene by the light. It has a pixel for each of the view's, row by row.
internal fn LightBuffer.shade(self, edit scene: [u32], view: View) {
  require view.left + view.width <= @width, view.top + view.height <= @height
  require scene.size == view.width * view.height

  for y in 0..view.height {
    from = (view.top + y) * @width + view.left
    to = from + view.width
    shade_row(
      edit scene[y * view.width..(y + 1) * view.width],
      @red[from..to],
      @green[from..to],
      @blue[from..to],
      @ambient,
    )
  }
}

simd fn shade_row(edit scene: [u32], red: [u32], green: [u32], blue: [u32], ambient: Color) {
  require red.size == scene.size, green.size == scene.size, blue.size == scene.size

  for x in 0..scene.size {
    scene[x] = total(red[x], green[x], blue[x], ambient).shade(scene[x])
  }
}

// Changes a lamp's light on these spans from one color to another. From black, that adds the lamp,
// and to black, it subtracts it. Returns how many pixels it painted.
internal fn LightBuffer.repaint(
  edit self,
  spans: [Span],
  lamp: Lamp,
  before: Color,
  after: Color,
) -> Int {
  left = spans.min_by(span => span.from)?.from else return 0
  right = spans.max_by(span => span.to)?.to else return 0
  losses =
    List.filled_by(right - left, x => loss(center_of(left + x) - lamp.at.fine_x, lamp.radius))
  for span in spans {
    (from, to) = (span.row * @width + span.from, span.row * @width + span.to)
    repaint_row(
      edit @red[from..to],
      edit @green[from..to],
      edit @blue[from..to],
      losses[span.from - left..span.to - left],
      loss(center_of(span.row) - lamp.at.fine_y, lamp.radius),
      before,
      after,
    )
  }

  spans.sum(span => span.to - span.from)
}

simd fn repaint_row(
  edit red: [u32],
  edit green: [u32],
  edit blue: [u32],
  losses: [u16],
  row_loss: u16,
  before: Color,
  after: Color,
) {
  require red.size == losses.size, green.size == losses.size, blue.size == losses.size

  for x, column_loss in losses {
    share = strength(column_loss, row_loss)
    red[x] = repainted(red[x], share, before.red, after.red)
    green[x] = repainted(green[x], share, before.green, after.green)
    blue[x] = repainted(blue[x], share, before.blue, after.blue)
  }
}

// A sum always includes what's taken from it, and has room for 2^24 lamps and the ambient light.
// So the sums here and in `total` never really wrap, and the vector code needn't test them.
inline fn repainted(sum: u32, share: u16, before: u8, after: u8) -> u32 {
  sum +% u32(faded(after, share)) -% u32(faded(before, share))
}
