// Facts about the bytes of a pixel.
part of light

proof fn unpacks(pixel: u32, red: u32, green: u32, blue: u32) {
  require red <= 255, green <= 255, blue <= 255

  spec packed = (pixel & 0xff00_0000) | (red << 16) | (green << 8) | blue

  claim packed >> 24 == pixel >> 24
    and (packed >> 16) & 255 == red
    and (packed >> 8) & 255 == green
    and packed & 255 == blue by bits
}

proof fn halves_are_shaded(
  pixel: u32,
  was_low: u16,
  was_high: u16,
  low: u16,
  high: u16,
  red: u16,
  green: u16,
  blue: u16,
) {
  require was_low == u16.wrap(pixel), was_high == pixel >> 16
  require low
    == (multiplied_narrow(was_low >> 8, green) << 8) | multiplied_narrow(was_low & 255, blue)
  require high == (was_high & 0xff00) | multiplied_narrow(was_high & 255, red)

  spec after = u32(low) | (u32(high) << 16)

  claim is_shaded(pixel, after, 0, red)
    and is_shaded(pixel, after, 1, green)
    and is_shaded(pixel, after, 2, blue)

  prove was_low >> 8 == (pixel >> 8) & 255
    and was_low & 255 == pixel & 255
    and was_high & 255 == (pixel >> 16) & 255 by bits
  halves_unpack(
    pixel,
    was_high,
    multiplied_narrow(was_high & 255, red),
    multiplied_narrow(was_low >> 8, green),
    multiplied_narrow(was_low & 255, blue),
  )
}

proof fn halves_unpack(pixel: u32, was_high: u16, red: u16, green: u16, blue: u16) {
  require was_high == pixel >> 16, red <= 255, green <= 255, blue <= 255

  spec packed = u32((green << 8) | blue) | (u32((was_high & 0xff00) | red) << 16)

  claim packed >> 24 == pixel >> 24
    and (packed >> 16) & 255 == red
    and (packed >> 8) & 255 == green
    and packed & 255 == blue by bits
}

internal proof fn capping_is_unseen(before: u32, after: u32, channel: Channel, light: Int) {
  claim is_shaded(before, after, channel, capped(light)) == is_shaded(before, after, channel, light)

  level = byte_of(before, channel)
  prove level == 0 or light <= 0xffff or level * light >= 0xffff
}

// A pixel has no more to it than its alpha and its three channels.
internal proof fn shading_has_one_answer(before: u32, one: u32, other: u32, light: Light) {
  require every channel: Channel { is_shaded(before, one, channel, light.level(channel)) }
  require every channel: Channel { is_shaded(before, other, channel, light.level(channel)) }

  claim one == other

  prove is_shaded(before, one, 0, light.level(0)) and is_shaded(before, other, 0, light.level(0))
  prove is_shaded(before, one, 1, light.level(1)) and is_shaded(before, other, 1, light.level(1))
  prove is_shaded(before, one, 2, light.level(2)) and is_shaded(before, other, 2, light.level(2))

  same_bytes(one, other)
}

proof fn same_bytes(a: u32, b: u32) {
  claim if a >> 24 == b >> 24
      and (a >> 16) & 255 == (b >> 16) & 255
      and (a >> 8) & 255 == (b >> 8) & 255
      and a & 255 == b & 255 {
    a == b
  } by bits
}
