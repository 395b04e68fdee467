// Facts about the bytes of a pixel.
part of light

proof fn unpacks(pixel: u32, red: u32, green: u32, blue: u32) {
  require red <= 255, green <= 255, blue <= 255

  spec packed = (pixel & 0xff00_0000) | (red << 16) | (green << 8) | blue

  claim packed >> 24 == pixel >> 24
    and (packed >> 16) & 255 == red
    and (packed >> 8) & 255 == green
    and packed & 255 == blue by bits
}

proof fn halves_are_shaded(
  pixel: u32,
  was_low: u16,
  was_high: u16,
  low: u16,
  high: u16,
  red: u16,
  green: u16,
  blue: u16,
) {
  require was_low == u16.wrap(pixel), was_high == pixel >> 16
  require low
    == (multiplied_narrow(was_low >> 8, green) << 8) | multiplied_narrow(was_low & 255, blue)
  require high == (was_high & 0xff00) | multiplied_narrow(was_high & 255, red)

  spec after = u32(low) | (u32(high) << 16)

  claim is_shaded(pixel, after, 0, red)
    and is_shaded(pixel, after, 1, green)
    and is_shaded(pixel, after, 2, blue)

  prove was_low >> 8 == (pixel >> 8) & 255
    and was_low & 255 == pixel & 255
    and was_high & 255 == (pixel >> 16) & 255 by bits
}

internal proof fn capping_is_unseen(before: u32, after: u32, channel: Channel, light: Int) {
  claim is_shaded(before, after, channel, capped(light)) == is_shaded(before, after, channel, light)
}

// A pixel has no more to it than its alpha and its three channels.
internal proof fn shading_has_one_answer(before: u32, one: u32, other: u32, light: Light) {
  require every channel: Channel { is_shaded(before, one, channel, light.level(channel)) }
  require every channel: Channel { is_shaded(before, other, channel, light.level(channel)) }

  claim one == other
}
