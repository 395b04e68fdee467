// Collects the ends of spans, and fills between them to make a stencil.
part of stencil

// The ends of some spans, which can be marked in any order. Each mark flips the rest of its row, so
// two spans that touch become one.
//
// `flips` has a patch for each tile, and a spare. A mark only flips bits in its own tile, and
// `fill` carries that on to the right. `marked` is around all the tiles that have marks.
internal type Outline { pub readonly pixels: Pixels, tiles: Rect, marked: Rect, flips: List<Patch> }
  where tiles.is_inside(max_pixels, max_pixels)
  claim not @pixels.is_empty()
    and @tiles == Rect { ..@pixels, right: @pixels.right + 1 }.tiles()
    and @flips.size == @tiles.area() + 1
  claim @has_marks_in(@marked)

// Whether an odd number of marks are on a pixel or to its left.
internal spec fn Outline.is_lit(self, x: Int, y: Int) -> Bool { is_odd_at(@flips, @tiles, x, y) }

// Whether a row has a span that never ends.
internal spec fn Outline.is_open(self, y: Int) -> Bool { @is_lit(@pixels.right, y) }

// Whether each row from `top` to `bottom` has one more mark than it did, at `column_of(y)`.
internal spec fn Outline.has_marked(
  self,
  before: Outline,
  top: Int,
  bottom: Int,
  column_of: fn(Int) -> Int,
) -> Bool {
  @pixels == before.pixels and every x: Int, y: Int {
    x < 0
      or @is_lit(x, y)
        == (before.is_lit(x, y)
          != (top <= y < bottom and x >= max(min(column_of(y), @pixels.right), @pixels.left)))
  }
}

// The spans will be cut to these pixels.
internal fn Outline.new(pixels: Pixels) -> Outline {
  require not pixels.is_empty()

  claim result.pixels == pixels
  claim every x: Int, y: Int { not result.is_lit(x, y) }

  tiles = Rect { ..pixels, right: pixels.right + 1 }.tiles()
  flips = List.filled(tiles.area() + 1, dark_patch)
  prove every x: Int, y: Int { not is_odd_at(flips, tiles, x, y) }

  Outline { pixels, tiles, marked: nowhere, flips }
}

// On each row from `top` to just above `bottom`, a span starts or stops left of the column
// `column_at(row)`, rounded down. Those have to be along a straight line.
internal inline fn Outline.mark(edit self, top: Extent, bottom: Extent, column_at: fn(F64) -> F64) {
  require top < bottom
  proved require @pixels.top <= top and bottom <= @pixels.bottom
  proved require goes_one_way(top, bottom, y => column_on(y, column_at))

  claim @has_marked(old self, top, bottom, y => column_on(y, column_at))

  (left, right) = (u32(@pixels.left), u32(@pixels.right))
  var tiles = Rect {
    left: @tiles.right,
    top: top / tile_height,
    right: 0,
    bottom: bottom.ceil_div(tile_height),
  }

  spec before = @flips
  edit flips = @flips[..]
  for band in tiles.top..tiles.bottom {
    invariant flips.size == before.size
      and tiles.top == top / tile_height
      and tiles.bottom == bottom.ceil_div(tile_height)
    invariant every y in top..min(band * tile_height, bottom) {
      tiles.left <= end_on(y, @pixels, column_at) / tile_width < tiles.right
    }

    invariant every column: Int, y: Int {
      word_at(flips, @tiles, column, y)
        == if top <= y < min(band * tile_height, bottom) {
          word_at(before, @tiles, column, y) ^ mark_word(end_on(y, @pixels, column_at), column)
        } else {
          word_at(before, @tiles, column, y)
        }
    }

    start = band * tile_height
    var columns = [u32(0); tile_height], bits = dark_patch
    for row in 0..tile_height {
      column = column_at(F64(start) + row_numbers[row])
      columns[row] = u32(column.to_int_clamped(0, max_pixels))
    }

    (first, last) = (max(top - start, 0), min(bottom - start, tile_height) - 1)
    rows = (u32(2) << last) - (u32(1) << first)
    for row in 0..tile_height {
      invariant every done in 0..row {
        if first <= done <= last {
          columns[done] == end_on(start + done, @pixels, column_at)
            and bits[done] == bits_from(end_on(start + done, @pixels, column_at))
        } else {
          bits[done] == 0
        }
      }

      columns[row] = max(min(columns[row], right), left)
      from_column = whole_row <<% Int(columns[row] & (tile_width - 1))
      proof is_in_mask(first, last, row)
      bits[row] = if ((rows >> row) & 1) != 0 { from_column } else { 0 }
    }

    (a, b) = (Int(columns[first] / tile_width), Int(columns[last] / tile_width))
    (from, to) = (min(a, b), max(a, b) + 1)
    prove every row in first..last + 1 {
      min(end_on(start + first, @pixels, column_at), end_on(start + last, @pixels, column_at))
        <= end_on(start + row, @pixels, column_at)
        <= max(end_on(start + first, @pixels, column_at), end_on(start + last, @pixels, column_at))
    }

    prove every row in first..last + 1 { from <= columns[row] / tile_width < to }
    spec so_far = flips
    flip_band(edit flips, @tiles, band, from, to, columns, bits)
    prove every column: Int, y: Int {
      word_at(flips, @tiles, column, y)
        == if top <= y < bottom and y / tile_height == band {
          word_at(so_far, @tiles, column, y) ^ mark_word(end_on(y, @pixels, column_at), column)
        } else {
          word_at(so_far, @tiles, column, y)
        }
    } by {
      if y >= 0 and y / tile_height == band {
        row = y % tile_height
        prove start + row == y
        prove if top <= y < bottom {
          columns[row] == end_on(y, @pixels, column_at)
            and bits[row] == bits_from(end_on(y, @pixels, column_at))
            and columns[row] / tile_width < @tiles.right
        } else {
          bits[row] == 0
        }
      }
    }

    (tiles.left, tiles.right) = (min(tiles.left, from), max(tiles.right, to))
  }

  @marked = @marked.around(tiles)
  prove every x: Int, y: Int {
    x < 0
      or is_odd_at(@flips, @tiles, x, y)
        == (is_odd_at(before, @tiles, x, y)
          != (top <= y < bottom and x >= end_on(y, @pixels, column_at)))
  } by {
    if top <= y < bottom {
      mark_flips_the_rest(before, @flips, @tiles, end_on(y, @pixels, column_at), x, y)
    } else {
      row_is_kept(before, @flips, @tiles, x, y)
    }
  }
}

// Flips each row's bits in the tile that has its mark. Those are all from `from` to just before
// `to`.
inline fn flip_band(
  edit flips: [Patch],
  tiles: Rect,
  band: Int,
  from: Int,
  to: Int,
  marks: [u32; tile_height],
  bits: Patch,
) {
  proved require tiles.top <= band < tiles.bottom,
    0 <= tiles.left <= from < to <= tiles.right,
    tiles.top >= 0
  proved require every row in 0..tile_height {
    bits[row] == 0 or from <= marks[row] / tile_width < to
  }

  claim has_flipped(old flips, flips, tiles, band, tiles.right, marks, bits)

  // A steep line crosses one tile or two. Always doing two saves a branch that can't be predicted.
  origin = tiles.index_of(0, band)
  flip(edit flips[origin + from], from, marks, bits)
  proof flips_one_more(old flips, old flips, flips, tiles, band, from, marks, bits)
  spec once = flips
  flip(edit flips[origin + from + 1], from + 1, marks, bits)
  proof flips_one_more(old flips, once, flips, tiles, band, from + 1, marks, bits)
  for column in from + 2..to {
    spec so_far = flips
    flip(edit flips[origin + column], column, marks, bits)
    proof flips_one_more(old flips, so_far, flips, tiles, band, column, marks, bits)
  }
}

// Flips the bits of those rows whose marks are in this column of tiles.
inline fn flip(edit patch: Patch, column: Int, marks: [u32; tile_height], bits: Patch) {
  claim every row in 0..tile_height {
    patch[row] == (old patch)[row] ^ if marks[row] / tile_width == column { bits[row] } else { 0 }
  }

  for row in 0..tile_height {
    patch[row] ^= if marks[row] / tile_width == u32(column) { bits[row] } else { 0 }
  }
}

const row_numbers: [F64; tile_height] = [0, 1, 2, 3, 4, 5, 6, 7, 8, 9, 10, 11, 12, 13, 14, 15]

// The pixels of one row, from column `from` up to but not including `to`.
internal fn Outline.add_span(edit self, row: Extent, from: Int, to: Int) {
  proved require @pixels.top <= row < @pixels.bottom

  claim @pixels == old @pixels
  claim every x: Int, y: Int {
    x < 0
      or @is_lit(x, y)
        == ((old self).is_lit(x, y)
          != (y == row and max(from, @pixels.left) <= x < min(to, @pixels.right)))
  }

  (left, right) = (max(from, @pixels.left), min(to, @pixels.right))
  if left >= right { return }
  flip_from(edit @flips, @tiles, left, row)
  flip_from(edit @flips, @tiles, right, row)
  @marked = @marked.around(Rect { left, top: row, right, bottom: row + 1 }.tiles())
}

inline fn flip_from(edit flips: [Patch], tiles: Rect, end: Extent, row: Extent) {
  proved require tiles.has(end / tile_width, row / tile_height), tiles.left >= 0, tiles.top >= 0

  claim every column: Int, y: Int {
    word_at(flips, tiles, column, y) == word_at(old flips, tiles, column, y)
      or (column == end / tile_width and y == row)
  }

  claim every x: Int, y: Int {
    x < 0
      or is_odd_at(flips, tiles, x, y)
        == (is_odd_at(old flips, tiles, x, y) != (y == row and x >= end))
  }

  flips[tiles.index_of(end / tile_width, row / tile_height)][row % tile_height] ^= whole_row
    <<% (end % tile_width)

  prove every x: Int, y: Int {
    x < 0
      or is_odd_at(flips, tiles, x, y)
        == (is_odd_at(old flips, tiles, x, y) != (y == row and x >= end))
  } by {
    if y == row {
      mark_flips_the_rest(old flips, flips, tiles, end, x, y)
    } else {
      row_is_kept(old flips, flips, tiles, x, y)
    }
  }
}

// Fills the spans between the marks, and leaves out tiles that the lamp's circle doesn't reach.
internal simd fn Outline.fill(take self, lamp: Lamp) -> Stencil {
  claim every probe: Probe {
    if @pixels.has(probe.x, probe.y)
        and is_in_circle(probe, lamp.at, lamp.radius)
        and not @is_open(probe.y) {
      result.covers(probe) == @is_lit(probe.x, probe.y)
    }
  }

  spec marks = @flips
  tiles = @marked.overlap(@pixels.tiles())
  prove every probe: Probe {
    if @pixels.has(probe.x, probe.y) and not probe.is_in(tiles) and not @is_open(probe.y) {
      not @is_lit(probe.x, probe.y)
    }
  } by {
    dark_where_unmarked(self, probe)
  }

  if tiles.is_empty() { return Stencil.empty() }
  prove every y: Int { not carry_into(marks, @tiles, tiles.left, y) } by {
    no_carry(marks, @tiles, tiles.left, y)
  }

  // The filled patches are packed at the start of the same list.
  Outline { flips: all, tiles: whole, .. } = take self
  var flips = all
  var count: Size = 0
  for band in tiles.top..tiles.bottom {
    invariant flips.size == marks.size and count == (band - tiles.top) * tiles.width()
    invariant every at in count..flips.size { flips[at] == marks[at] }
    invariant every probe: Probe {
      if probe.is_in(tiles) and probe.band() < band and is_in_circle(probe, lamp.at, lamp.radius) {
        at = tiles.index_of(probe.column(), probe.band())
        0 <= at < count and is_lit(flips[at], probe) == is_odd_at(marks, whole, probe.x, probe.y)
      }
    }

    start: Size = whole.index_of(tiles.left, band)
    width: Extent = tiles.width()
    proof packs_in_place(whole, tiles, band)
    spec unfilled = flips
    fill_band(
      edit flips,
      start,
      count,
      width,
      proof_only(Marks { flips: marks, tiles: whole, left: tiles.left, band }),
    )
    (from, to) = columns_near(lamp, band)
    darken_all_but(edit flips[count..count + width], from - tiles.left, to - tiles.left)

    count += width
  }

  Stencil.of(tiles, edit flips[..count])
}

// Fills the `width` patches at `start`, and moves them back to `to`.
inline fn fill_band(
  edit flips: [Patch],
  start: Size,
  to: Size,
  width: Extent,
  marks: ProofOnly<Marks>,
) {
  proved require to <= start, start + width <= flips.size, marks.band >= 0, marks.left >= 0
  proved require every offset in 0..width { marks.has(offset, flips[start + offset]) }
  proved require every y: Int { not carry_into(marks.flips, marks.tiles, marks.left, y) }

  claim every at in 0..flips.size { to <= at < to + width or flips[at] == (old flips)[at] }
  claim every probe: Probe {
    offset = probe.column() - marks.left
    if probe.band() == marks.band and 0 <= offset < width {
      is_lit(flips[to + offset], probe) == is_odd_at(marks.flips, marks.tiles, probe.x, probe.y)
    }
  }

  var carry = dark_patch
  for offset in 0..width {
    invariant every row in 0..tile_height { carry[row] == marks.carry(offset, row) }

    var patch = copy flips[start + offset]
    for row in 0..tile_height {
      invariant every other in 0..tile_height {
        word = marks.word(offset, other)
        if other < row {
          patch[other] == word ^ marks.carry(offset, other)
            and carry[other] == marks.carry(offset + 1, other)
        } else {
          patch[other] == word and carry[other] == marks.carry(offset, other)
        }
      }

      proof carries_on(patch[row], carry[row], 0)
      patch[row] ^= carry[row]
      carry[row] = u32.wrap(i32.wrap(patch[row]) >> 31)
    }

    prove every probe: Probe {
      if probe.band() == marks.band and probe.column() == marks.left + offset {
        is_lit(patch, probe) == is_odd_at(marks.flips, marks.tiles, probe.x, probe.y)
      }
    } by {
      carries_on(marks.word(offset, probe.row()), marks.carry(offset, probe.row()), probe.lane())
    }

    flips[to + offset] = patch
  }
}

inline fn darken_all_but(edit patches: [Patch], from: Int, to: Int) {
  claim every at in max(from, 0)..min(to, patches.size) { patches[at] == (old patches)[at] }

  for at in 0..min(from, patches.size) { patches[at] = dark_patch }
  for at in max(to, 0)..patches.size { patches[at] = dark_patch }
}

// The columns of tiles in a band that the lamp's circle may reach.
fn columns_near(lamp: Lamp, band: Extent) -> (Int, Int) {
  claim every probe: Probe {
    if probe.band() == band and is_in_circle(probe, lamp.at, lamp.radius) {
      result.0 <= probe.column() < result.1
    }
  }

  (top, bottom) = (center_of(band * tile_height), center_of((band + 1) * tile_height - 1))
  down = lamp.at.fine_y.clamp(top, bottom) - lamp.at.fine_y
  half = max(lamp.reach() * lamp.reach() - down * down, 0).isqrt()
  prove every probe: Probe {
    if probe.band() == band and is_in_circle(probe, lamp.at, lamp.radius) {
      (probe.center().fine_x - lamp.at.fine_x).abs() <= half
    }
  } by {
    squares_grow(down, probe.center().fine_y - lamp.at.fine_y)
  }

  from = first_pixel_from(lamp.at.fine_x - half).floor_div(tile_width)
  (from, first_pixel_from(lamp.at.fine_x + half + 1).ceil_div(tile_width))
}
