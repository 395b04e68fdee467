// Facts about numbers in base 256.
part of tile

spec fn weight(digit: Int) -> Int {
  decreases digit

  if digit <= 0 { 1 } else { 256 * weight(digit - 1) }
}

proof fn digit_changes(before: [Digit], after: [Digit], index: Int, first: Int, at: Place) {
  require before.size == after.size, 0 <= first <= before.size, 0 <= index < before.size
  require every other in 0..before.size { other == index or after[other][at] == before[other][at] }
  decreases before.size - first

  claim number_from(after, first, at) - number_from(before, first, at)
    == if first > index {
      0
    } else {
      weight(index - first) * (after[index][at] - before[index][at])
    }

  if first < before.size { digit_changes(before, after, index, first + 1, at) }
}

proof fn digit_on_top(shorter: [Digit], longer: [Digit], first: Int, at: Place) {
  require longer.size == shorter.size + 1, 0 <= first <= shorter.size
  require every index in 0..shorter.size { longer[index][at] == shorter[index][at] }
  decreases shorter.size - first

  claim number_from(longer, first, at)
    == number_from(shorter, first, at) + weight(shorter.size - first) * longer[shorter.size][at]

  if first < shorter.size { digit_on_top(shorter, longer, first + 1, at) }
}

spec fn level_at(dab: Dab, at: Place) -> Int {
  opaque

  dab.level(at % tile_width, at / tile_width / 3, at / tile_width % 3)
}

proof fn place_parts(dab: Dab, x: Lane, row: Row, channel: Channel) {
  claim level_at(dab, start_of(row, channel) + x) == dab.level(x, row, channel)
}

spec fn capped_from(digits: [Digit], first: Int, row: Row, probe: Probe) -> Int {
  require 0 <= first <= digits.size

  capped(number_from(digits, first, start_of(row, probe.channel) + probe.lane()))
}
