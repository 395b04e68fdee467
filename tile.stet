// One tile of the light buffer.
import ./glow { Brush, Dab, Lane, Row }
import ./lamp { Color, black }
import ./light { Light, RowLight }
import ./rect { tile_height, tile_width }

// A byte for each channel of each pixel. Each row has its reds, then its greens, then its blues.
const digit_size = tile_height * 3 * tile_width
internal type Digit = [u8; digit_size]

type Place = Int where 0 <= it < digit_size
type Channel = Int where 0 <= it < 3

fn start_of(row: Row, channel: Channel) -> Int { (row * 3 + channel) * tile_width }

// The lamps' exact sums in base 256, lowest digit first, with no more digits than the brightest
// needs. Shading mostly waits for memory, and this way nearly every tile has one digit or none.
// Nothing is clamped until a scene is shaded, which is what lets a lamp be subtracted exactly.
internal type Tile { digits: List<Digit> }

internal fn Tile.dark() -> Tile { Tile { digits: [] } }

internal type Action = add | subtract

internal simd fn Tile.paint(edit self, dab: Dab, action: Action) {
  var carries = [u8(0); digit_size]
  brush = Brush(dab)
  for row in 0..tile_height {
    light = brush.light(row)
    for channel in 0..3 {
      for k in 0..tile_width {
        carries[start_of(row, channel) + k] = u8(light.levels[channel][k])
      }
    }
  }

  for index in 0..@digits.size {
    if carry_through(edit @digits[index], edit carries, action) { continue }
    while action is :subtract and @digits.last() is some(top) and is_zero(top) { @digits.pop() }
    return
  }

  if is_zero(carries) { return }
  if action is :subtract { panic("only light that was added is subtracted") }
  @digits.reserve_exact(1)
  @digits.push(carries)
}

// Adds or subtracts `carries`, and leaves in it what's owed to the next digit. Returns whether
// anything is.
inline fn carry_through(edit digit: Digit, edit carries: Digit, action: Action) -> Bool {
  var owed: u8 = 0
  match action {
    :add => for k in 0..digit_size {
      digit[k] +%= carries[k]
      carries[k] = if digit[k] < carries[k] { 1 } else { 0 }
      owed |= carries[k]
    }
    :subtract => for k in 0..digit_size {
      (digit[k], carries[k]) = (digit[k] -% carries[k], if digit[k] < carries[k] { 1 } else { 0 })
      owed |= carries[k]
    }
  }

  owed != 0
}

inline fn is_zero(digit: Digit) -> Bool {
  var bits: u8 = 0
  for byte in digit { bits |= byte }
  bits == 0
}

internal fn Tile.light(self, x: Lane, row: Row, ambient: Color) -> Light {
  Light {
    red: @sum(start_of(row, 0) + x) + ambient.red,
    green: @sum(start_of(row, 1) + x) + ambient.green,
    blue: @sum(start_of(row, 2) + x) + ambient.blue,
  }
}

fn Tile.sum(self, at: Place) -> u32 {
  var sum: u32 = 0
  for digit in reverse @digits { sum = sum * 256 + digit[at] }
  sum
}

internal fn Tile.is_bright(self) -> Bool { @digits.size > 1 }

const dark_digit: Digit = [0; digit_size]

internal inline fn Tile.low_digit(self) -> read Digit { @digits.first() else dark_digit }

internal inline fn prefetch_row(digit: Digit, row: Row) {
  digit.prefetch(start_of(row, 0))
  digit.prefetch(start_of(row, 2))
}

internal inline fn Tile.prefetch_high_digits(self) {
  for index in 1..@digits.size {
    for at in 0..digit_size by 64 { @digits[index].prefetch(at) }
  }
}

internal inline fn digit_light(digit: Digit, row: Row) -> RowLight {
  var light = RowLight.all(black)
  for channel in 0..3 {
    for k in 0..tile_width { light.levels[channel][k] = digit[start_of(row, channel) + k] }
  }

  light
}

internal inline fn Tile.row_light(self, row: Row) -> RowLight {
  var light = RowLight.all(black)
  for digit in reverse @digits {
    for channel in 0..3 {
      for k in 0..tile_width {
        (high, low) = (light.levels[channel][k], u16(digit[start_of(row, channel) + k]))
        light.levels[channel][k] = if high > 255 { 0xffff } else { (high << 8) | low }
      }
    }
  }

  light
}
