// Lamps, and how their light fades. At distance d, a lamp of radius r gives (1 - d²/r²)² of its
// color. That needs no square root, and splits into a loss for the column and a loss for the row,
// so a pixel only costs a few 16-bit operations.
import ./beam as beams { Beam, Mount }
import ./geometry { Distance, Point, fine, first_pixel_from, max_pixels }
import ./probe { Channel, Probe }
import ./rect { Rect }

pub data Color { red: u8, green: u8, blue: u8 }

pub const black = Color { red: 0, green: 0, blue: 0 }

pub fn Color.new(red: u8, green: u8, blue: u8) -> Color { Color { red, green, blue } }

internal spec fn Color.level(self, channel: Channel) -> u8 {
  if channel == 0 { @red } else if channel == 1 { @green } else { @blue }
}

// One channel of the color at a strength.
internal spec fn Color.faded(self, channel: Channel, share: u16) -> Int {
  opaque

  claim 0 <= result <= 255
  claim if share == 0 { result == 0 }

  faded(@level(channel), share)
}

// In pixels.
pub type Radius = Int where 0 <= it <= max_pixels

// `color` is what it adds at its own position, and it adds nothing at `radius` or beyond. Without a
// beam, it shines all round. With a mount, it only lights the half turn in front of it, and
// may be exactly on a wall.
pub data Lamp { at: Point, radius: Radius, color: Color, beam: Beam? = none, mount: Mount? = none }

// The radius in fine units.
internal fn Lamp.reach(self) -> Distance { @radius * fine }

internal fn Lamp.bounds(self) -> Rect { @at.square(@reach()) }

internal inline fn Lamp.reaches(self, point: Point) -> Bool {
  offset = point.seen_from(@at)
  offset.dot(offset) < @reach() * @reach()
}

internal inline fn Lamp.faces(self, point: Point) -> Bool {
  if @mount is some(mount) and not mount.front().has(point.seen_from(@at)) { return false }
  if @beam is some(beam) { beam.has(point.seen_from(@at)) } else { true }
}

internal fn Lamp.has_same_circle(self, other: Lamp) -> Bool {
  @at == other.at and @radius == other.radius
}

// Whether they differ in nothing but color, so that one sweep does for both.
internal fn Lamp.has_same_shape(self, other: Lamp) -> Bool {
  @has_same_circle(other) and @beam == other.beam and @mount == other.mount
}

// The pixels whose centers are inside the square around the lamp's circle.
internal fn Lamp.pixels(self) -> Rect {
  Rect {
    left: first_pixel_from(@at.fine_x - @reach() + 1),
    top: first_pixel_from(@at.fine_y - @reach() + 1),
    right: first_pixel_from(@at.fine_x + @reach()),
    bottom: first_pixel_from(@at.fine_y + @reach()),
  }
}

const total_loss: u16 = 0xffff

// d²/r² in 65,536ths, for a distance along one axis. Rounding up keeps the light inside the radius.
internal fn loss(distance: Distance, radius: Radius) -> u16 {
  if distance.abs() >= radius * fine { return total_loss }
  u16(min((distance * distance * 256).ceil_div(radius * radius), total_loss))
}

// How much of a lamp's color is left after both losses, in 65,536ths.
internal inline fn strength(column_loss: u16, row_loss: u16) -> u16 {
  left = (total_loss - row_loss).saturating_sub(column_loss)
  high_half(left, left)
}

// The lamp's strength at a point that it can see.
internal fn Lamp.share_at(self, point: Point) -> u16 {
  offset = point.seen_from(@at)
  strength(loss(offset.x, @radius), loss(offset.y, @radius))
}

// The same for a probe. It doesn't depend on the lamp's color.
internal spec fn share_of(at: Point, radius: Radius, probe: Probe) -> u16 {
  opaque

  offset = probe.center().seen_from(at)
  strength(loss(offset.x, radius), loss(offset.y, radius))
}

// One channel of a lamp's color at that strength.
internal inline fn faded(channel: u8, share: u16) -> u16 { high_half(share, scale_of(channel)) }

// The + 1 lets the center have the whole color.
internal inline fn scale_of(channel: u8) -> u16 { u16(channel) + 1 }

internal inline fn high_half(a: u16, b: u16) -> u16 { u16((u32(a) * u32(b)) >> 16) }
