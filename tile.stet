// One tile of the light buffer.
import ./glow { Brush, Dab, Lane, Row }
import ./lamp { Color, black }
import ./light { Light, RowLight, capped }
import ./probe { Channel, Probe }
import ./rect { tile_height, tile_width }

part proofs/tile

// A byte for each channel of each pixel. Each row has its reds, then its greens, then its blues.
const digit_size = tile_height * 3 * tile_width
internal type Digit = [u8; digit_size]

type Place = Int where 0 <= it < digit_size

fn start_of(row: Row, channel: Channel) -> Int { (row * 3 + channel) * tile_width }

// The lamps' exact sums in base 256, lowest digit first, with no more digits than the brightest
// needs. Shading mostly waits for memory, and this way nearly every tile has one digit or none.
// Nothing is clamped until a scene is shaded, which is what lets a lamp be subtracted exactly.
internal type Tile { digits: List<Digit> }

// The number at one place in the digits from `first` up.
spec fn number_from(digits: [Digit], first: Int, at: Place) -> Int {
  require 0 <= first <= digits.size
  decreases digits.size - first
  claim result >= 0

  if first == digits.size {
    0
  } else {
    digits[first][at] + 256 * number_from(digits, first + 1, at)
  }
}

internal spec fn Tile.level(self, x: Lane, row: Row, channel: Channel) -> Int {
  claim result >= 0

  number_from(@digits, 0, start_of(row, channel) + x)
}

internal fn Tile.dark() -> Tile { Tile { digits: [] } }

internal type Action = add | subtract

internal spec fn Action.signed(self, level: Int) -> Int {
  if self is :add { level } else { -level }
}

internal simd fn Tile.paint(edit self, dab: Dab, action: Action) {
  claim every x: Lane, row: Row, channel: Channel {
    @level(x, row, channel)
      == (old self).level(x, row, channel) + action.signed(dab.level(x, row, channel))
  }

  var carries = [u8(0); digit_size]
  brush = Brush(dab)
  for row in 0..tile_height {
    invariant every at in 0..row * 3 * tile_width { carries[at] == level_at(dab, at) }

    light = brush.light(row)
    for channel in 0..3 {
      for k in 0..tile_width {
        invariant every at in 0..start_of(row, channel) + k { carries[at] == level_at(dab, at) }

        proof place_parts(dab, k, row, channel)
        carries[start_of(row, channel) + k] = u8(light.levels[channel][k])
      }
    }
  }

  @carry(edit carries, action)
}

// Adds or subtracts a number under 256 at each place.
inline fn Tile.carry(edit self, edit carries: Digit, action: Action) {
  claim every at: Place {
    number_from(@digits, 0, at)
      == number_from(old @digits, 0, at) + action.signed((old carries)[at])
  }

  for index in 0..@digits.size {
    invariant every at: Place {
      number_from(@digits, 0, at) + action.signed(weight(index) * carries[at])
        == number_from(old @digits, 0, at) + action.signed((old carries)[at])
    }

    spec before = @digits
    spec owed = carries
    has_more = carry_through(edit @digits[index], edit carries, action)
    prove every at: Place {
      number_from(@digits, 0, at) + action.signed(weight(index + 1) * carries[at])
        == number_from(before, 0, at) + action.signed(weight(index) * owed[at])
    } by {
      digit_changes(before, @digits, index, 0, at)
    }

    if has_more { continue }
    spec exact = @digits
    while action is :subtract and @digits.last() is some(top) and is_zero(top) {
      invariant every at: Place { number_from(@digits, 0, at) == number_from(exact, 0, at) }

      spec longer = @digits
      @digits.pop()
      prove every at: Place { number_from(@digits, 0, at) == number_from(longer, 0, at) } by {
        digit_on_top(@digits, longer, 0, at)
      }
    }

    return
  }

  if is_zero(carries) { return }
  if action is :subtract { panic("only light that was added is subtracted") }
  spec shorter = @digits
  @digits.reserve_exact(1)
  @digits.push(carries)
  prove every at: Place {
    number_from(@digits, 0, at) == number_from(shorter, 0, at) + weight(shorter.size) * carries[at]
  } by {
    digit_on_top(shorter, @digits, 0, at)
  }
}

// Adds or subtracts `carries`, and leaves in it what's owed to the next digit. Returns whether
// anything is.
inline fn carry_through(edit digit: Digit, edit carries: Digit, action: Action) -> Bool {
  claim every at: Place {
    digit[at] + action.signed(256 * carries[at])
      == (old digit)[at] + action.signed((old carries)[at])
  }

  claim result or every at: Place { carries[at] == 0 }

  var owed: u8 = 0
  match action {
    :add => for k in 0..digit_size {
      digit[k] +%= carries[k]
      carries[k] = if digit[k] < carries[k] { 1 } else { 0 }
      owed |= carries[k]
    }
    :subtract => for k in 0..digit_size {
      (digit[k], carries[k]) = (digit[k] -% carries[k], if digit[k] < carries[k] { 1 } else { 0 })
      owed |= carries[k]
    }
  }

  owed != 0
}

inline fn is_zero(digit: Digit) -> Bool {
  claim result == every at: Place { digit[at] == 0 }

  var bits: u8 = 0
  for byte in digit { bits |= byte }
  bits == 0
}

internal fn Tile.light(self, x: Lane, row: Row, ambient: Color) -> Light {
  claim every channel: Channel {
    result.level(channel) == @level(x, row, channel) + ambient.level(channel)
  }

  Light {
    red: @sum(start_of(row, 0) + x) + ambient.red,
    green: @sum(start_of(row, 1) + x) + ambient.green,
    blue: @sum(start_of(row, 2) + x) + ambient.blue,
  }
}

fn Tile.sum(self, at: Place) -> u32 {
  claim result == number_from(@digits, 0, at)

  var sum: u32 = 0
  for digit in reverse @digits { sum = sum * 256 + digit[at] }
  sum
}

internal spec fn Tile.level_at(self, probe: Probe) -> Int {
  @level(probe.lane(), probe.row(), probe.channel)
}

internal spec fn digit_level(digit: Digit, probe: Probe) -> Int {
  digit[start_of(probe.row(), probe.channel) + probe.lane()]
}

internal fn Tile.is_bright(self) -> Bool { @digits.size > 1 }

const dark_digit: Digit = [0; digit_size]

internal inline fn Tile.low_digit(self) -> read Digit {
  claim @is_bright() or every probe: Probe { digit_level(result, probe) == @level_at(probe) }

  @digits.first() else dark_digit
}

internal inline fn prefetch_row(digit: Digit, row: Row) {
  digit.prefetch(start_of(row, 0))
  digit.prefetch(start_of(row, 2))
}

internal inline fn Tile.prefetch_high_digits(self) {
  for index in 1..@digits.size {
    for at in 0..digit_size by 64 { @digits[index].prefetch(at) }
  }
}

internal inline fn digit_light(digit: Digit, row: Row) -> RowLight {
  claim every probe: Probe {
    if probe.row() == row { result.level(probe) == digit_level(digit, probe) }
  }

  var light = RowLight.all(black)
  for channel in 0..3 {
    for k in 0..tile_width {
      invariant every probe: Probe {
        if probe.row() == row and probe.is_before(channel, k) {
          light.level(probe) == digit_level(digit, probe)
        }
      }

      light.levels[channel][k] = digit[start_of(row, channel) + k]
    }
  }

  light
}

internal inline fn Tile.row_light(self, row: Row) -> RowLight {
  claim every probe: Probe {
    if probe.row() == row { result.level(probe) == capped(@level_at(probe)) }
  }

  var light = RowLight.all(black)
  for index, digit in reverse @digits {
    for channel in 0..3 {
      for k in 0..tile_width {
        invariant every probe: Probe {
          light.level(probe)
            == capped_from(@digits, index + Int(not probe.is_before(channel, k)), row, probe)
        }

        (high, low) = (light.levels[channel][k], u16(digit[start_of(row, channel) + k]))
        light.levels[channel][k] = if high > 255 { 0xffff } else { (high << 8) | low }
        prove light.levels[channel][k] == capped(256 * high + low)
      }
    }
  }

  light
}
