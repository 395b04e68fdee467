fn level(channel: u8, x: Distance, y: Distance, radius: Radius) -> Int {
  faded(channel, strength(loss(x, radius), loss(y, radius)))
}

test level {
  255, 0, 0, 10    => 255
  1, 0, 0, 10      => 1
  0, 0, 0, 10      => 0
  255, 80, 0, 10   => 143
  255, -48, 64, 10 => 143
  255, 96, 128, 10 => 0
  255, 0, 0, 0     => 0
}

test "the integer curve is within one level of (1 - d²/r²)²" (channel: u8, across: u8, down: u8) {
  radius = each(1, 7, 300, max_pixels)
  reach = radius * fine
  (x, y) = (reach * across / 200, reach * down / 200)
  left = max(1.0 - F64(x * x + y * y) / F64(reach * reach), 0.0)
  expect (F64(level(channel, x, y, radius)) - F64(channel) * left * left).abs() <= 1.01
}
