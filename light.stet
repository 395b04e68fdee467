// What light does to a pixel of a scene.
import ./lamp { Color, faded, high_half }
import ./probe { Channel }
import ./rect { tile_width }

// The light on a pixel. At 255 a channel shows the scene as it is, and more than that brightens it.
pub data Light { red: u32, green: u32, blue: u32 }

internal spec fn Light.level(self, channel: Channel) -> Int {
  if channel == 0 { @red } else if channel == 1 { @green } else { @blue }
}

// One number for how bright the light looks, on the same scale. White light of 100 gives 100.
pub fn Light.brightness(self) -> Int {
  (77 * Int(@red) + 150 * Int(@green) + 29 * Int(@blue)) / 256
}

// Adds a share of a color, in 65,536ths.
internal fn Light.add(edit self, color: Color, share: u16) {
  @red += faded(color.red, share)
  @green += faded(color.green, share)
  @blue += faded(color.blue, share)
}

// Multiplies a 0xAARRGGBB pixel by this light, and leaves its alpha as it is.
pub inline fn Light.shade(self, pixel: u32) -> u32 {
  (pixel & 0xff00_0000)
    | (multiplied((pixel >> 16) & 255, @red) << 16)
    | (multiplied((pixel >> 8) & 255, @green) << 8)
    | multiplied(pixel & 255, @blue)
}

// channel * light / 255, to the nearest level, and at most 255.
inline fn multiplied(channel: u32, light: u32) -> u32 {
  require channel <= 255

  claim result == min((2 * channel * light + 255) / 510, 255)

  // This much light already takes a channel of 1 to 255.
  product = channel * min(light, 255 * 255)
  (min(product, 255 * 255) + 127) / 255
}

// `multiplied` in 16 bits, so that a vector holds twice as many pixels.
inline fn multiplied_narrow(channel: u16, light: u16) -> u16 {
  require channel <= 255

  claim result == min((2 * channel * light + 255) / 510, 255)

  product = if high_half(channel, light) == 0 { channel *% light } else { 0xffff }
  min(high_half(product.saturating_add(128), 257), 255)
}

// The red, green and blue light on a row of a tile. It stops at 65,535, and a scene looks no
// different under more.
internal data RowLight { levels: [[u16; tile_width]; 3] }

internal inline fn RowLight.all(color: Color) -> RowLight {
  RowLight {
    levels: [
      [u16(color.red); tile_width],
      [u16(color.green); tile_width],
      [u16(color.blue); tile_width],
    ],
  }
}

internal inline fn RowLight.plus(self, other: RowLight) -> RowLight {
  var sum = self
  for channel in 0..3 {
    for k in 0..tile_width {
      sum.levels[channel][k] = @levels[channel][k].saturating_add(other.levels[channel][k])
    }
  }

  sum
}

internal inline fn RowLight.shade(self, edit pixels: [u32]) {
  require pixels.size == tile_width

  var low = [u16(0); tile_width], high = [u16(0); tile_width]
  for k in 0..tile_width { low[k] = u16.wrap(pixels[k]) }
  for k in 0..tile_width { high[k] = u16(pixels[k] >> 16) }
  for k in 0..tile_width {
    green = multiplied_narrow(low[k] >> 8, @levels[1][k])
    low[k] = (green << 8) | multiplied_narrow(low[k] & 255, @levels[2][k])
    high[k] = (high[k] & 0xff00) | multiplied_narrow(high[k] & 255, @levels[0][k])
  }

  for k in 0..tile_width { pixels[k] = u32(low[k]) | (u32(high[k]) << 16) }
}
