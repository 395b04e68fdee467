// Why sorting layers by counting them loses none. Here `b` counts bands from the top of `within`.
part of layers

spec fn size_at(all: [Rect], within: Rect, b: Int, first: Int) -> Int {
  require 0 <= first <= all.size

  reaching(all, within, within.top + b, first).size
}

spec fn end_of(all: [Rect], within: Rect, b: Int) -> Int {
  decreases b + 1
  claim result >= 0

  if b < 0 { 0 } else { end_of(all, within, b - 1) + size_at(all, within, b, 0) }
}

// The end of a band's place in `indexes` has its layers from `first` on.
spec fn is_filled(
  all: [Rect],
  within: Rect,
  b: Int,
  first: Int,
  start: Int,
  indexes: [u32],
) -> Bool {
  opaque

  require 0 <= first <= all.size

  expected = reaching(all, within, within.top + b, first)
  start == end_of(all, within, b) - expected.size
    and 0 <= start <= indexes.size - expected.size
    and every k in 0..expected.size { indexes[start + k] == expected[k] }
}

proof fn sizes_shrink(all: [Rect], within: Rect, b: Int, first: Int) {
  require 0 <= first <= all.size
  decreases first

  claim size_at(all, within, b, first) <= size_at(all, within, b, 0)

  if first > 0 { sizes_shrink(all, within, b, first - 1) }
}

proof fn skips(all: [Rect], within: Rect, b: Int, index: Int, start: Int, indexes: [u32]) {
  require 0 <= index < all.size, not reaches_band(all[index], within, within.top + b)
  require is_filled(all, within, b, index + 1, start, indexes)

  claim is_filled(all, within, b, index, start, indexes)
}

proof fn fills(
  all: [Rect],
  within: Rect,
  b: Int,
  index: Int,
  start: Int,
  before: [u32],
  after: [u32],
) {
  require 0 <= b, 0 <= index < all.size, reaches_band(all[index], within, within.top + b)
  require is_filled(all, within, b, index + 1, start, before)
  require after.size == before.size, 0 < start <= after.size, after[start - 1] == index
  require every at in start..after.size { after[at] == before[at] }

  claim is_filled(all, within, b, index, start - 1, after)
  claim end_of(all, within, b - 1) <= start - 1 < end_of(all, within, b)
}

proof fn leaves(
  all: [Rect],
  within: Rect,
  b: Int,
  first: Int,
  start: Int,
  before: [u32],
  after: [u32],
  other: Int,
  written: Int,
) {
  require 0 <= b, 0 <= other, b != other, 0 <= first <= all.size
  require is_filled(all, within, b, first, start, before)
  require end_of(all, within, other - 1) <= written < end_of(all, within, other)
  require after.size == before.size
  require every at in 0..after.size { at == written or after[at] == before[at] }

  claim is_filled(all, within, b, first, start, after)

  sizes_shrink(all, within, b, first)
}

// Leaving out the items that don't reach a band doesn't change a sum that they add nothing to.
internal proof fn sum_of_reaching<T: Exact>(
  items: [T],
  all: [Rect],
  within: Rect,
  band: Int,
  first: Int,
  amount: fn(T) -> Int,
) {
  require all.size == items.size, 0 <= first <= all.size
  require every index in 0..all.size {
    reaches_band(all[index], within, band) or amount(items[index]) == 0
  }

  decreases all.size - first

  claim reaching(all, within, band, first)
      .sum(index => if items.get(index) is some(item) { amount(item) } else { 0 })
    == items[first..].sum(amount)

  if first < all.size { sum_of_reaching(items, all, within, band, first + 1, amount) }
}

internal proof fn band_has_all_light(layers: [Layer], within: Rect, indexes: [u32], probe: Probe) {
  spec all = layers.map(layer => layer.glow.area.tiles)

  require probe.is_in(within), indexes == reaching(all, within, probe.band(), 0)

  claim light_at_indexes(layers, indexes, probe) == light_of(layers, probe)

  sum_of_reaching(
    layers,
    all,
    within,
    probe.band(),
    0,
    layer => layer.glow.light(layer.color, probe),
  )
}
