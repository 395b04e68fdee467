// One tile of the light buffer, and the vector loops that paint it and shade by it.
import ./glow { Dab, Row }
import ./lamp { Color, faded }
import ./light { Light, multiplied_narrow }
import ./rect { tile_height, tile_width }

// A byte for each channel of each pixel. Each row has its reds, then its greens, then its blues.
const digit_size = tile_height * 3 * tile_width
type Digit = [u8; digit_size]

type Channel = Int where 0 <= it < 3

fn start_of(row: Row, channel: Channel) -> Int { (row * 3 + channel) * tile_width }

// The lamps' exact sums in base 256, lowest digit first, with no more digits than the brightest
// needs. Shading mostly waits for memory, and this way nearly every tile has one digit or none.
// Nothing is clamped until a scene is shaded, which is what lets a lamp be subtracted exactly.
internal type Tile { digits: List<Digit> }

internal fn Tile.dark() -> Tile { Tile { digits: [] } }

internal type Action = add | subtract

internal simd fn Tile.paint(edit self, dab: Dab, action: Action) {
  var carries = [u8(0); digit_size]
  for row in 0..tile_height {
    shares = dab.shares(row)
    for channel, level in [dab.color.red, dab.color.green, dab.color.blue] {
      for k in 0..tile_width {
        carries[start_of(row, channel) + k] = u8(faded(level, shares[k]))
      }
    }
  }

  for index in 0..@digits.size {
    if carry_through(edit @digits[index], edit carries, action) { continue }
    while action is :subtract and @digits.last() is some(top) and is_zero(top) { @digits.pop() }
    return
  }

  if is_zero(carries) { return }
  if action is :subtract { panic("only light that was added is subtracted") }
  @digits.reserve_exact(1)
  @digits.push(carries)
}

// Adds or subtracts `carries`, and leaves in it what's owed to the next digit. Returns whether
// anything is.
inline fn carry_through(edit digit: Digit, edit carries: Digit, action: Action) -> Bool {
  var owed: u8 = 0
  match action {
    :add => for k in 0..digit_size {
      digit[k] +%= carries[k]
      carries[k] = if digit[k] < carries[k] { 1 } else { 0 }
      owed |= carries[k]
    }
    :subtract => for k in 0..digit_size {
      (digit[k], carries[k]) = (digit[k] -% carries[k], if digit[k] < carries[k] { 1 } else { 0 })
      owed |= carries[k]
    }
  }

  owed != 0
}

inline fn is_zero(digit: Digit) -> Bool {
  var bits: u8 = 0
  for byte in digit { bits |= byte }
  bits == 0
}

internal fn Tile.light(self, x: Int, row: Row, ambient: Color) -> Light {
  Light {
    red: @sum(start_of(row, 0) + x) + ambient.red,
    green: @sum(start_of(row, 1) + x) + ambient.green,
    blue: @sum(start_of(row, 2) + x) + ambient.blue,
  }
}

fn Tile.sum(self, at: Int) -> u32 {
  var sum: u32 = 0
  for digit in reverse @digits { sum = sum * 256 + digit[at] }
  sum
}

internal inline fn Tile.prefetch(self, row: Row) {
  digit = @digits.first() else return
  digit.prefetch(start_of(row, 0))
  digit.prefetch(start_of(row, 2))
}

// The light on a row of a tile. It stops at 65,535, which is past where more light shows.
type RowLight { red: [u16; tile_width], green: [u16; tile_width], blue: [u16; tile_width] }

inline fn Tile.levels(self, row: Row, channel: Channel, ambient: u8) -> [u16; tile_width] {
  var levels = [u16(ambient); tile_width]
  start = start_of(row, channel)
  if @digits.size == 0 { return levels }
  for k in 0..tile_width { levels[k] = u16(ambient) + @digits[0][start + k] }
  for index in 1..@digits.size {
    for k in 0..tile_width {
      byte = u16(@digits[index][start + k])
      levels[k] =
        levels[k].saturating_add(if (index == 1) | (byte == 0) { byte << 8 } else { 0xffff })
    }
  }

  levels
}

internal inline fn Tile.shade_row(self, edit pixels: [u32], row: Row, dabs: [Dab], ambient: Color) {
  require pixels.size == tile_width

  var light = RowLight {
    red: @levels(row, 0, ambient.red),
    green: @levels(row, 1, ambient.green),
    blue: @levels(row, 2, ambient.blue),
  }

  for dab in dabs {
    shares = dab.shares(row)
    for k in 0..tile_width {
      light.red[k] = light.red[k].saturating_add(faded(dab.color.red, shares[k]))
      light.green[k] = light.green[k].saturating_add(faded(dab.color.green, shares[k]))
      light.blue[k] = light.blue[k].saturating_add(faded(dab.color.blue, shares[k]))
    }
  }

  light.shade(edit pixels)
}

inline fn RowLight.shade(self, edit pixels: [u32]) {
  require pixels.size == tile_width

  var low = [u16(0); tile_width], high = [u16(0); tile_width]
  for k in 0..tile_width { low[k] = u16.wrap(pixels[k]) }
  for k in 0..tile_width { high[k] = u16(pixels[k] >> 16) }
  for k in 0..tile_width {
    green = multiplied_narrow(low[k] >> 8, @green[k])
    low[k] = (green << 8) | multiplied_narrow(low[k] & 255, @blue[k])
    high[k] = (high[k] & 0xff00) | multiplied_narrow(high[k] & 255, @red[k])
  }

  for k in 0..tile_width { pixels[k] = u32(low[k]) | (u32(high[k]) << 16) }
}
