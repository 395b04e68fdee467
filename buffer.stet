// The light buffer, which adds up the lamps' light for each pixel, and multiplies a scene by it.
import ./geometry { Point, center_of, fine, max_pixels }
import ./lamp { Color, Lamp, black, faded, loss, strength }
import ./spans { Span }

// The light on a pixel. At 255 a channel shows the scene as it is, and more than that brightens it.
pub data Light { red: u32, green: u32, blue: u32 }

// One number for how bright the light looks, on the same scale. White light of 100 gives 100.
pub fn Light.brightness(self) -> Int {
  (77 * Int(@red) + 150 * Int(@green) + 29 * Int(@blue)) / 256
}

// Multiplies a 0xAARRGGBB pixel by this light, and leaves its alpha as it is.
pub inline fn Light.shade(self, pixel: u32) -> u32 {
  (pixel & 0xff00_0000)
    | (multiplied((pixel >> 16) & 255, @red) << 16)
    | (multiplied((pixel >> 8) & 255, @green) << 8)
    | multiplied(pixel & 255, @blue)
}

// channel * light / 255, to the nearest level, and at most 255.
inline fn multiplied(channel: u32, light: u32) -> u32 {
  require channel <= 255

  claim result == min((2 * channel * light + 255) / 510, 255)

  // This much light already takes a channel of 1 to 255.
  product = channel * min(light, 255 * 255)
  (min(product, 255 * 255) + 127) / 255
}

// A width or a height, in pixels.
pub type Extent = Int where 0 <= it <= max_pixels

// The part of the world that a camera shows, in pixels.
pub data View { left: Extent, top: Extent, width: Extent, height: Extent }

const lanes = 16

// The lamps' sums for 16 pixels of a row. Nothing is clamped until a scene is shaded, which is what
// lets a lamp be subtracted exactly.
type Block { red: [u32; lanes], green: [u32; lanes], blue: [u32; lanes] }

// A sum has room for 2^24 lamps and the ambient light, and always includes what's taken from it. So
// the sums here and in `repaint` never really wrap, and the vector code needn't test them.
inline fn Block.light(self, lane: Int, ambient: Color) -> Light {
  require 0 <= lane < lanes

  Light {
    red: @red[lane] +% u32(ambient.red),
    green: @green[lane] +% u32(ambient.green),
    blue: @blue[lane] +% u32(ambient.blue),
  }
}

inline fn Block.repaint(edit self, shares: [u16; lanes], before: Color, after: Color) {
  repaint_channel(edit @red, shares, before.red, after.red)
  repaint_channel(edit @green, shares, before.green, after.green)
  repaint_channel(edit @blue, shares, before.blue, after.blue)
}

inline fn repaint_channel(edit sums: [u32; lanes], shares: [u16; lanes], before: u8, after: u8) {
  for k in 0..lanes {
    sums[k] = sums[k] +% u32(faded(after, shares[k])) -% u32(faded(before, shares[k]))
  }
}

// Each row is padded to a whole number of blocks.
internal type LightBuffer {
  pub readonly width: Extent,
  pub readonly height: Extent,
  internal ambient: Color,
  blocks: List<Block>,
}
  claim @blocks.size == @width.ceil_div(lanes) * @height

internal fn LightBuffer.new(width: Extent, height: Extent) -> LightBuffer {
  dark = Block { red: [0; lanes], green: [0; lanes], blue: [0; lanes] }
  blocks = List.filled(width.ceil_div(lanes) * height, dark)
  LightBuffer { width, height, ambient: black, blocks }
}

fn LightBuffer.stride(self) -> Extent { @width.ceil_div(lanes) }

// The light on a pixel, or none if it's outside the buffer.
internal fn LightBuffer.pixel(self, x: Int, y: Int) -> Light? {
  if not (0 <= x < @width and 0 <= y < @height) { return none }
  @blocks[y * @stride() + x / lanes].light(x % lanes, @ambient)
}

// The light on the pixel that a spot is in, or none if it's outside the buffer.
internal fn LightBuffer.at(self, spot: Point) -> Light? {
  @pixel(spot.fine_x.floor_div(fine), spot.fine_y.floor_div(fine))
}

// Multiplies a scene by the light. It has a pixel for each of the view's, row by row.
internal fn LightBuffer.shade(self, edit scene: [u32], view: View) {
  require view.left + view.width <= @width, view.top + view.height <= @height
  require scene.size == view.width * view.height

  // The picture and the queries agree.
  claim every y in 0..view.height {
    every x in 0..view.width {
      @pixel(view.left + x, view.top + y) is some(light)
        and scene[y * view.width + x] == light.shade((old scene)[y * view.width + x])
    }
  }

  for y in 0..view.height {
    row = @blocks[(view.top + y) * @stride()..(view.top + y + 1) * @stride()]
    shade_row(edit scene[y * view.width..(y + 1) * view.width], row, view.left, @ambient)
  }
}

simd fn shade_row(edit scene: [u32], row: [Block], left: Extent, ambient: Color) {
  require left + scene.size <= row.size * lanes

  claim every x in 0..scene.size {
    scene[x] == row[(left + x) / lanes].light((left + x) % lanes, ambient).shade((old scene)[x])
  }

  var x: Size = 0
  while x < scene.size {
    // No pixel is shaded twice.
    invariant every i in x..scene.size { scene[i] == (old scene)[i] }

    (block, lane) = ((left + x) / lanes, (left + x) % lanes)
    if lane == 0 and x + lanes <= scene.size {
      var pixels = [u32(0); lanes]
      for k in 0..lanes { pixels[k] = row[block].light(k, ambient).shade(scene[x + k]) }
      for k in 0..lanes { scene[x + k] = pixels[k] }
      x += lanes
    } else {
      scene[x] = row[block].light(lane, ambient).shade(scene[x])
      x += 1
    }
  }
}

// A change of a lamp's light on some spans, from one color to another. From black, that adds the
// lamp, and to black, it subtracts it. The spans are in reading order.
internal data Stroke { spans: List<Span>, lamp: Lamp, before: Color, after: Color }

// A stroke that's being painted. `losses` has an item for each column of the blocks that it
// touches.
type Brush { stroke: read Stroke, next_span: Size, first_block: Int, losses: List<u16> }

fn Brush.new(stroke: Stroke) -> Brush {
  var left = stroke.spans[0].from, right = 0
  for span in stroke.spans { (left, right) = (min(left, span.from), max(right, span.to)) }
  start = left.round_down(lanes)
  losses = List.filled_by(right.round_up(lanes) - start, x => {
    loss(center_of(start + x) - stroke.lamp.at.fine_x, stroke.lamp.radius)
  })

  Brush { stroke, next_span: 0, first_block: start / lanes, losses }
}

// Painting one lamp after another mostly waits for memory. So all the strokes go down the buffer
// together, in bands of this many rows, and each band is only brought into the cache once.
const band_height = 8

internal fn LightBuffer.paint(edit self, take strokes: List<Stroke>) {
  strokes.retain(stroke => not stroke.spans.is_empty())
  strokes.sort_by_int(stroke => stroke.spans[0].row)
  var brushes = List<Brush>(), next = 0
  for top in 0..@height by band_height {
    while strokes.get(next) is some(stroke) and stroke.spans[0].row < top + band_height {
      brushes.push(Brush(stroke))
      next += 1
    }

    for edit brush in brushes {
      brush.paint_above(top + band_height, edit @blocks, @stride())
    }

    brushes.retain(brush => brush.next_span < brush.stroke.spans.size)
  }
}

simd fn Brush.paint_above(edit self, bottom: Int, edit blocks: [Block], stride: Extent) {
  (lamp, before, after) = (@stroke.lamp, @stroke.before, @stroke.after)
  while @stroke.spans.get(@next_span) is some(span) and span.row < bottom {
    start = span.row * stride + @first_block
    row_loss = loss(center_of(span.row) - lamp.at.fine_y, lamp.radius)
    (from, to) = (span.from - @first_block * lanes, span.to - @first_block * lanes)
    repaint_span(
      edit blocks[start..start + @losses.size / lanes],
      @losses,
      from,
      to,
      row_loss,
      before,
      after,
    )
    @next_span += 1
  }
}

// Paints whole blocks, and gives the pixels that are outside the span a share of 0.
inline fn repaint_span(
  edit row: [Block],
  losses: [u16],
  from: Extent,
  to: Extent,
  row_loss: u16,
  before: Color,
  after: Color,
) {
  require losses.size == row.size * lanes, to <= losses.size

  claim every block in 0..row.size {
    every k in 0..lanes {
      x = block * lanes + k
      share = if from <= x < to { strength(losses[x], row_loss) } else { 0 }
      is_repainted((old row)[block], row[block], k, share, before, after)
    }
  }

  for block in from / lanes..to.ceil_div(lanes) {
    start = block * lanes
    (low, high) = (i16(max(from - start, 0)), i16(min(to - start, lanes)))
    var shares = [u16(0); lanes]
    for k in 0..lanes {
      share = strength(losses[start + k], row_loss)
      shares[k] = if (low <= i16(k)) & (i16(k) < high) { share } else { 0 }
    }

    row[block].repaint(shares, before, after)
  }
}

// One pixel of a block has lost that share of one color, and gained that share of another.
spec fn is_repainted(
  was: Block,
  now: Block,
  k: Int,
  share: u16,
  before: Color,
  after: Color,
) -> Bool {
  0 <= k < lanes
    and now.red[k]
      == (Int(was.red[k]) + faded(after.red, share) - faded(before.red, share)).floor_mod(1 << 32)
    and now.green[k]
      == (Int(was.green[k]) + faded(after.green, share) - faded(before.green, share)).floor_mod(
        1 << 32
      )
    and now.blue[k]
      == (Int(was.blue[k]) + faded(after.blue, share) - faded(before.blue, share)).floor_mod(
        1 << 32
      )
}
