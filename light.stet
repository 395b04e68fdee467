// What light does to a pixel of a scene.
import ./lamp { Color, faded, high_half }
import ./probe { Channel, Probe }
import ./rect { tile_width }

part proofs/light

// The light on a pixel. At 255 a channel shows the scene as it is, and more than that brightens it.
pub data Light { red: u32, green: u32, blue: u32 }

internal const no_light = Light { red: 0, green: 0, blue: 0 }

internal spec fn Light.level(self, channel: Channel) -> Int {
  if channel == 0 { @red } else if channel == 1 { @green } else { @blue }
}

// One number for how bright the light looks, on the same scale. White light of 100 gives 100.
pub fn Light.brightness(self) -> Int {
  (77 * Int(@red) + 150 * Int(@green) + 29 * Int(@blue)) / 256
}

// Whether `after` has the alpha of `before`, and one of its channels multiplied by the light.
internal spec fn is_shaded(before: u32, after: u32, channel: Channel, light: Int) -> Bool {
  opaque

  after >> 24 == before >> 24
    and byte_of(after, channel) == min((2 * byte_of(before, channel) * light + 255) / 510, 255)
}

spec fn byte_of(pixel: u32, channel: Channel) -> Int {
  if channel == 0 {
    (pixel >> 16) & 255
  } else if channel == 1 {
    (pixel >> 8) & 255
  } else {
    pixel & 255
  }
}

// Adds a share of a color, in 65,536ths.
internal fn Light.add(edit self, color: Color, share: u16) {
  claim every channel: Channel {
    @level(channel) == (old self).level(channel) + color.faded(channel, share)
  }

  @red += faded(color.red, share)
  @green += faded(color.green, share)
  @blue += faded(color.blue, share)
}

// Takes back what `add` gave.
internal fn Light.subtract(edit self, color: Color, share: u16) {
  claim every channel: Channel {
    @level(channel) == (old self).level(channel) - color.faded(channel, share)
  }

  @red -= faded(color.red, share)
  @green -= faded(color.green, share)
  @blue -= faded(color.blue, share)
}

// Multiplies a 0xAARRGGBB pixel by this light, and leaves its alpha as it is.
pub inline fn Light.shade(self, pixel: u32) -> u32 {
  claim every channel: Channel { is_shaded(pixel, result, channel, @level(channel)) }

  proof unpacks(
    pixel,
    multiplied((pixel >> 16) & 255, @red),
    multiplied((pixel >> 8) & 255, @green),
    multiplied(pixel & 255, @blue),
  )
  (pixel & 0xff00_0000)
    | (multiplied((pixel >> 16) & 255, @red) << 16)
    | (multiplied((pixel >> 8) & 255, @green) << 8)
    | multiplied(pixel & 255, @blue)
}

// channel * light / 255, to the nearest level, and at most 255.
inline fn multiplied(channel: u32, light: u32) -> u32 {
  require channel <= 255

  claim result == min((2 * channel * light + 255) / 510, 255)

  // This much light already takes a channel of 1 to 255.
  product = channel * min(light, 255 * 255)
  (min(product, 255 * 255) + 127) / 255
}

// `multiplied` in 16 bits, so that a vector holds twice as many pixels.
inline fn multiplied_narrow(channel: u16, light: u16) -> u16 {
  require channel <= 255

  claim result == min((2 * channel * light + 255) / 510, 255)

  product = if high_half(channel, light) == 0 { channel *% light } else { 0xffff }
  min(high_half(product.saturating_add(128), 257), 255)
}

// The red, green and blue light on a row of a tile. It stops at 65,535, and a scene looks no
// different under more.
internal data RowLight { levels: [[u16; tile_width]; 3] }

internal spec fn RowLight.level(self, probe: Probe) -> Int { @levels[probe.channel][probe.lane()] }

internal spec fn capped(light: Int) -> Int { min(light, 0xffff) }

internal inline fn RowLight.all(color: Color) -> RowLight {
  claim every probe: Probe { result.level(probe) == color.level(probe.channel) }

  RowLight {
    levels: [
      [u16(color.red); tile_width],
      [u16(color.green); tile_width],
      [u16(color.blue); tile_width],
    ],
  }
}

internal inline fn RowLight.plus(self, other: RowLight) -> RowLight {
  claim every probe: Probe {
    result.level(probe) == capped(@level(probe) + other.level(probe))
  }

  var sum = self
  for channel in 0..3 {
    for k in 0..tile_width {
      invariant every probe: Probe {
        if probe.is_before(channel, k) {
          sum.level(probe) == capped(@level(probe) + other.level(probe))
        }
      }

      sum.levels[channel][k] = @levels[channel][k].saturating_add(other.levels[channel][k])
    }
  }

  sum
}

internal inline fn RowLight.shade(self, edit pixels: [u32]) {
  require pixels.size == tile_width

  claim every probe: Probe {
    is_shaded((old pixels)[probe.lane()], pixels[probe.lane()], probe.channel, @level(probe))
  }

  var low = [u16(0); tile_width], high = [u16(0); tile_width]
  for k in 0..tile_width { low[k] = u16.wrap(pixels[k]) }
  for k in 0..tile_width { high[k] = u16(pixels[k] >> 16) }
  for k in 0..tile_width {
    invariant every x in k..tile_width {
      low[x] == u16.wrap(pixels[x]) and high[x] == pixels[x] >> 16
    }

    invariant every probe: Probe {
      x = probe.lane()
      x >= k
        or is_shaded(pixels[x], u32(low[x]) | (u32(high[x]) << 16), probe.channel, @level(probe))
    }

    spec (was_low, was_high) = (low[k], high[k])
    green = multiplied_narrow(low[k] >> 8, @levels[1][k])
    low[k] = (green << 8) | multiplied_narrow(low[k] & 255, @levels[2][k])
    high[k] = (high[k] & 0xff00) | multiplied_narrow(high[k] & 255, @levels[0][k])
    proof halves_are_shaded(
      pixels[k],
      was_low,
      was_high,
      low[k],
      high[k],
      @levels[0][k],
      @levels[1][k],
      @levels[2][k],
    )
  }

  for k in 0..tile_width { pixels[k] = u32(low[k]) | (u32(high[k]) << 16) }
}
