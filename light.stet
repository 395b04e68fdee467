// What light does to a pixel of a scene.
import ./lamp { Color, faded }

// The light on a pixel. At 255 a channel shows the scene as it is, and more than that brightens it.
pub data Light { red: u32, green: u32, blue: u32 }

// One number for how bright the light looks, on the same scale. White light of 100 gives 100.
pub fn Light.brightness(self) -> Int {
  (77 * Int(@red) + 150 * Int(@green) + 29 * Int(@blue)) / 256
}

// Adds a share of a color, in 65,536ths.
internal fn Light.add(edit self, color: Color, share: u16) {
  @red += faded(color.red, share)
  @green += faded(color.green, share)
  @blue += faded(color.blue, share)
}

// Multiplies a 0xAARRGGBB pixel by this light, and leaves its alpha as it is.
pub inline fn Light.shade(self, pixel: u32) -> u32 {
  (pixel & 0xff00_0000)
    | (multiplied((pixel >> 16) & 255, @red) << 16)
    | (multiplied((pixel >> 8) & 255, @green) << 8)
    | multiplied(pixel & 255, @blue)
}

// channel * light / 255, to the nearest level, and at most 255.
inline fn multiplied(channel: u32, light: u32) -> u32 {
  require channel <= 255

  claim result == min((2 * channel * light + 255) / 510, 255)

  // This much light already takes a channel of 1 to 255.
  product = channel * min(light, 255 * 255)
  (min(product, 255 * 255) + 127) / 255
}

// `multiplied` in 16 bits, so that a vector holds twice as many pixels.
internal inline fn multiplied_narrow(channel: u16, light: u16) -> u16 {
  require channel <= 255

  tested claim result == min((2 * channel * light + 255) / 510, 255)

  product = if high_half(channel, light) == 0 { channel *% light } else { 0xffff }
  min(high_half(product.saturating_add(128), 257), 255)
}

inline fn high_half(a: u16, b: u16) -> u16 { u16((u32(a) * u32(b)) >> 16) }
