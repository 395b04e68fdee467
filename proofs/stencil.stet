// Facts about the bits of patches.
part of stencil

spec fn is_same(a: Patch, b: Patch) -> Bool {
  every row in 0..tile_height { a[row] == b[row] }
}

spec fn Stencil.is_kept_in(self, other: Stencil, all: [Patch], tiles: Rect, probe: Probe) -> Bool {
  all.get(tiles.index_of(probe.column(), probe.band())) is some(patch)
    and is_lit(patch, probe) == @keeps(other, probe)
}

proof fn bit_without(bits: u32, taken: u32, lane: Int) {
  require 0 <= lane < 32

  claim (((bits & ~taken) >> lane) & 1 != 0)
    == ((bits >> lane) & 1 != 0 and (taken >> lane) & 1 == 0) by bits
}

spec fn has_lane(word: u32, lane: Int) -> Bool {
  require 0 <= lane < tile_width

  ((word >> lane) & 1) != 0
}

// An outline's bits for one row of pixels, in one column of tiles.
spec fn word_at(flips: [Patch], tiles: Rect, column: Int, y: Int) -> u32 {
  opaque

  if y < 0
      or not (tiles.left <= column < tiles.right and tiles.top <= y / tile_height < tiles.bottom) {
    return 0
  }

  patch =
    flips.get((y / tile_height - tiles.top) * tiles.width() + column - tiles.left) else return 0
  patch[y % tile_height]
}

spec fn carry_into(flips: [Patch], tiles: Rect, column: Int, y: Int) -> Bool {
  decreases max(column, 0)

  column > 0
    and carry_into(flips, tiles, column - 1, y)
      != has_lane(word_at(flips, tiles, column - 1, y), tile_width - 1)
}

spec fn is_odd_at(flips: [Patch], tiles: Rect, x: Int, y: Int) -> Bool {
  opaque

  x >= 0
    and carry_into(flips, tiles, x / tile_width, y)
      != has_lane(word_at(flips, tiles, x / tile_width, y), x % tile_width)
}

// A span may end on the right edge of `marked`.
spec fn Outline.has_marks_in(self, marked: Rect) -> Bool {
  (every column: Int, y: Int {
    word_at(@flips, @tiles, column, y) == 0
      or (not marked.is_empty()
        and column >= marked.left
        and marked.top <= y / tile_height < marked.bottom)
  })
    and every x: Int, y: Int {
      if x >= 0 and (marked.is_empty() or x >= marked.right * tile_width) {
        is_odd_at(@flips, @tiles, x, y) == is_odd_at(@flips, @tiles, @pixels.right, y)
      }
    }
}

internal spec fn column_on(y: Int, column_at: fn(F64) -> F64) -> Int {
  if 0 <= y <= 2 * max_pixels { column_at(row_number(y)).to_int_clamped(0, max_pixels) } else { 0 }
}

internal spec fn goes_one_way(top: Int, bottom: Int, column_of: fn(Int) -> Int) -> Bool {
  (every b in top..bottom {
    every a in top..b { column_of(a) <= column_of(b) }
  })
    or every b in top..bottom {
      every a in top..b { column_of(a) >= column_of(b) }
    }
}

spec fn bits_from(end: Int) -> u32 { whole_row <<% end.floor_mod(tile_width) }

spec fn mark_word(end: Int, column: Int) -> u32 {
  if column == end / tile_width { bits_from(end) } else { 0 }
}

internal spec fn row_number(y: Int) -> F64 {
  require 0 <= y <= 2 * max_pixels

  claim result == F64(y) by {
    row_numbers_count(y % tile_height)
    adds_exactly(y - y % tile_height, y % tile_height)
  }

  F64(y - y % tile_height) + row_numbers[y % tile_height]
}

proof fn adds_exactly(start: Int, row: Int) {
  require 0 <= start <= 2 * max_pixels, 0 <= row < tile_height

  claim F64(start) + F64(row) == F64(start + row)
}

proof fn row_numbers_count(row: Int) {
  require 0 <= row < tile_height

  claim identical(row_numbers[row], F64(row))
}

proof fn is_in_mask(first: Int, last: Int, row: Int) {
  require 0 <= first <= last < tile_height, 0 <= row < tile_height

  claim ((((u32(2) << last) - (u32(1) << first)) >> row) & 1 != 0) == (first <= row <= last) by bits
}

proof fn mark_bits(word: u32, from: Int, lane: Int) {
  require 0 <= from < tile_width, 0 <= lane < tile_width

  claim has_lane(word ^ (whole_row <<% from), lane)
    == (has_lane(word, lane) != (lane >= from)) by bits
}

proof fn carries_on(word: u32, carry: u32, lane: Int) {
  require carry == 0 or carry == whole_row, 0 <= lane < tile_width

  claim has_lane(word ^ carry, lane) == (has_lane(word, lane) != (carry != 0)) by bits
  claim u32.wrap(i32.wrap(word ^ carry) >> 31)
    == if has_lane(word, 31) != (carry != 0) { whole_row } else { 0 } by bits
}

proof fn no_carry(flips: [Patch], tiles: Rect, column: Int, y: Int) {
  require every left in 0..column { word_at(flips, tiles, left, y) == 0 }
  decreases max(column, 0)

  claim not carry_into(flips, tiles, column, y)

  if column > 0 { no_carry(flips, tiles, column - 1, y) }
}

proof fn row_is_kept(before: [Patch], after: [Patch], tiles: Rect, x: Int, y: Int) {
  require x <= 1 << 63,
    every column: Int {
      word_at(after, tiles, column, y) == word_at(before, tiles, column, y)
    }

  claim is_odd_at(after, tiles, x, y) == is_odd_at(before, tiles, x, y)
}

proof fn mark_carries(before: [Patch], after: [Patch], tiles: Rect, end: Int, column: Int, y: Int) {
  require end >= 0, column <= 1 << 62
  require every other: Int {
    word_at(after, tiles, other, y) == word_at(before, tiles, other, y) ^ mark_word(end, other)
  }

  decreases max(column, 0)

  claim carry_into(after, tiles, column, y)
    == (carry_into(before, tiles, column, y) != (column > end / tile_width))

  if column > 0 { mark_carries(before, after, tiles, end, column - 1, y) }
}

proof fn mark_flips_the_rest(
  before: [Patch],
  after: [Patch],
  tiles: Rect,
  end: Int,
  x: Int,
  y: Int,
) {
  require end >= 0, 0 <= x <= 1 << 63
  require every column: Int {
    word_at(after, tiles, column, y) == word_at(before, tiles, column, y) ^ mark_word(end, column)
  }

  claim is_odd_at(after, tiles, x, y) == (is_odd_at(before, tiles, x, y) != (x >= end))

  mark_carries(before, after, tiles, end, x / tile_width, y)
  mark_bits(word_at(before, tiles, x / tile_width, y), end % tile_width, x % tile_width)
}

// Whether the rows whose marks are left of the column `limit` have been flipped.
spec fn has_flipped(
  before: [Patch],
  after: [Patch],
  tiles: Rect,
  band: Int,
  limit: Int,
  marks: [u32; tile_height],
  bits: Patch,
) -> Bool {
  every column: Int, y: Int {
    is_marked = y >= 0
      and y / tile_height == band
      and column < limit
      and marks[y % tile_height] / tile_width == column
    word_at(after, tiles, column, y)
      == word_at(before, tiles, column, y) ^ if is_marked { bits[y % tile_height] } else { 0 }
  }
}

proof fn flips_one_more(
  start: [Patch],
  before: [Patch],
  after: [Patch],
  tiles: Rect,
  band: Int,
  column: Int,
  marks: [u32; tile_height],
  bits: Patch,
) {
  spec at = (band - tiles.top) * tiles.width() + column - tiles.left

  require tiles.top <= band < tiles.bottom,
    tiles.left <= column <= tiles.right,
    0 <= at < before.size == after.size
  require every row in 0..tile_height { bits[row] == 0 or marks[row] / tile_width < tiles.right }
  require every other in 0..before.size { other == at or after[other] == before[other] }
  require every row in 0..tile_height {
    after[at][row]
      == before[at][row] ^ if marks[row] / tile_width == column { bits[row] } else { 0 }
  }

  require has_flipped(start, before, tiles, band, column, marks, bits)

  claim has_flipped(start, after, tiles, band, column + 1, marks, bits)
}

proof fn dark_where_unmarked(outline: Outline, probe: Probe) {
  require not probe.is_in(outline.marked), not outline.is_open(probe.y)

  claim not outline.is_lit(probe.x, probe.y)
}

proof fn packs_in_place(whole: Rect, tiles: Rect, band: Int) {
  require whole.left <= tiles.left < tiles.right <= whole.right,
    whole.top <= tiles.top <= band < tiles.bottom <= whole.bottom

  claim (band - tiles.top) * tiles.width() <= (band - whole.top) * whole.width()
  claim (band - whole.top) * whole.width() + whole.width() <= whole.area()
}

// The marks of one band, as they were before it was filled, from the column `left` on.
spec data Marks { flips: List<Patch>, tiles: Rect, left: Int, band: Int }

spec fn Marks.word(self, offset: Int, row: Int) -> u32 {
  word_at(@flips, @tiles, @left + offset, @band * tile_height + row)
}

spec fn Marks.has(self, offset: Int, patch: Patch) -> Bool {
  every row in 0..tile_height { patch[row] == @word(offset, row) }
}

spec fn Marks.carry(self, offset: Int, row: Int) -> u32 {
  if carry_into(@flips, @tiles, @left + offset, @band * tile_height + row) { whole_row } else { 0 }
}

spec fn end_on(y: Int, pixels: Rect, column_at: fn(F64) -> F64) -> Int {
  max(min(column_on(y, column_at), pixels.right), pixels.left)
}
