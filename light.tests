test multiplied {
  200, 0         => 0
  200, 255       => 200
  200, 128       => 100
  100, 510       => 200
  200, 510       => 255
  1, 127         => 0
  1, 128         => 1
  1, 0xffff_ffff => 255
  0, 0xffff_ffff => 0
}

expect Light { red: 255, green: 128, blue: 0 }.shade(0x80_c8_c8_c8) == 0x80_c8_64_00
expect Light { red: 100, green: 100, blue: 100 }.brightness() == 100
expect Light { red: 0, green: 256, blue: 0 }.brightness() == 150

test "16 bits give the same levels as 32" (channel: u8, light: u16) {
  dimmed = light >> each(0, 4, 7, 8)
  expect multiplied_narrow(channel, dimmed) == multiplied(channel, dimmed)
}
