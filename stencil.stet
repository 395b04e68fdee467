// The spans that a lamp can see, kept as runs of bits and cut into tiles. In that form they're
// filled, compared and painted without a branch for each span.
import masks
import ./geometry { Distance, center_of, fine, first_pixel_from }
import ./lamp { Lamp }
import ./rect { Rect, nowhere, tile_height, tile_width }

// A bit for each pixel of a tile.
internal type Patch = [u32; tile_height]

const whole_row: u32 = 0xffff_ffff

// Tiles that are all dark or all lit share the first two patches.
const dark_place: u32 = 0
const lit_place: u32 = 1
const shared_patches: [Patch; 2] = [[0; tile_height], [whole_row; tile_height]]

// `places` says which patch each tile has, in reading order. The spans aren't trimmed to the lamp's
// circle, since its light is zero outside that anyway.
internal type Stencil { pub readonly tiles: Rect, places: List<u32>, patches: List<Patch> }

internal fn Stencil.empty() -> Stencil { Stencil { tiles: nowhere, places: [], patches: [] } }

// Asks for each tile's patch in reading order.
inline fn Stencil.of(tiles: Rect, patch_at: fn(Int, Int) -> Patch) -> Stencil {
  var places = List.filled(tiles.area(), dark_place), patches = List<Patch>()
  var count = shared_patches.size, next = 0, used = dark_place
  patches.reserve(4 * (tiles.width() + tiles.height()))
  patches.extend(shared_patches)
  for band in tiles.top..tiles.bottom {
    patches.grow_to(count + tiles.width(), shared_patches[0])
    for column in tiles.left..tiles.right {
      patch = patch_at(column, band)
      has_light = masks.bitmask_x16(row => patch[row] != 0) != 0
      has_shadow = masks.bitmask_x16(row => patch[row] != whole_row) != 0
      place = u32(Int(has_light) * (lit_place + Int(has_shadow) * (count - lit_place)))
      patches[count] = patch
      places[next] = place
      used |= place
      count += Int(has_light & has_shadow)
      next += 1
    }
  }

  if used == dark_place { return Stencil.empty() }
  Stencil { tiles, places, patches: copy patches[..count] }
}

internal fn Stencil.is_empty(self) -> Bool { @places.is_empty() }

// A tile's patch, or none if it's dark.
internal inline fn Stencil.patch(self, column: Int, band: Int) -> read Patch? {
  if not @tiles.has(column, band) { return none }
  place = @places[(band - @tiles.top) * @tiles.width() + column - @tiles.left]
  if place == dark_place { return none }
  @patches[place]
}

internal fn Stencil.has(self, x: Size, y: Size) -> Bool {
  @patch(x / tile_width, y / tile_height) is some(patch)
    and ((patch[y % tile_height] >> (x % tile_width)) & 1) != 0
}

// The pixels that aren't in the other stencil.
internal simd fn Stencil.without(self, other: Stencil) -> Stencil {
  Stencil.of(@tiles, (column, band) => {
    var rest = shared_patches[0]
    if @patch(column, band) is some(patch) {
      rest = patch
      if other.patch(column, band) is some(taken) {
        for row in 0..tile_height { rest[row] &= ~taken[row] }
      }
    }

    rest
  })
}

// How many of the pixels are inside the lamp's circle.
internal simd fn Stencil.count_near(self, lamp: Lamp) -> Int {
  var count = 0
  for band in @tiles.top..@tiles.bottom {
    var room = [0; tile_height]
    for row in 0..tile_height {
      down = center_of(band * tile_height + row) - lamp.at.fine_y
      room[row] = lamp.reach() * lamp.reach() - down * down
    }

    for column in @tiles.left..@tiles.right {
      patch = @patch(column, band) else continue
      count += count_in_room(patch, center_of(column * tile_width) - lamp.at.fine_x, room)
    }
  }

  count
}

// Counts the pixels whose distance across, squared, is less than their row's room.
inline fn count_in_room(patch: Patch, first: Distance, room: [Int; tile_height]) -> Int {
  var count = 0
  last = first + (tile_width - 1) * fine
  if max(first * first, last * last) < min(room[0], room[tile_height - 1]) {
    for row in 0..tile_height { count += patch[row].count_ones() }
    return count
  }

  var squares = [0; tile_width]
  for k in 0..tile_width { squares[k] = (first + k * fine) * (first + k * fine) }
  for row in 0..tile_height {
    count += (patch[row] & masks.bitmask_x32(k => squares[k] < room[row])).count_ones()
  }

  count
}

// The ends of some spans, which can be marked in any order. Each mark flips the rest of its row, so
// two spans that touch become one.
//
// `flips` has a word for each row of each tile, a column of tiles at a time. A mark only flips its
// own word, and `fill` carries that on to the right. `marked` is around all the marks.
internal type Outline { pub readonly pixels: Rect, tiles: Rect, marked: Rect, flips: List<u32> }

// The spans will be cut to these pixels.
internal fn Outline.new(pixels: Rect) -> Outline {
  require not pixels.is_empty()

  tiles = Rect { ..pixels, right: pixels.right + 1 }.tiles()
  marked = Rect { left: pixels.right, top: pixels.bottom, right: pixels.left, bottom: pixels.top }
  Outline { pixels, tiles, marked, flips: List.filled(tiles.area() * tile_height, 0) }
}

// Marks `count` rows, going down from `row` if `step` is 1 and up if it's -1. On each, a span
// starts or stops just left of the next column. Those columns have to be along a straight line.
internal inline fn Outline.mark(
  edit self,
  row: Int,
  step: Int,
  count: Int,
  next_column: fn() -> Int,
) {
  require count > 0

  (left, right) = (@pixels.left, @pixels.right)
  stride = u32(@tiles.height() * tile_height)
  first = max(min(next_column(), right), left)
  var at = row - @tiles.top * tile_height - @tiles.left * stride, x = u32(first)
  edit flips = @flips[..]
  for done in 1..=count {
    flips[at + Int(x / tile_width) * stride] ^= whole_row <<% Int(x % tile_width)
    if done == count { break }
    at += step
    x = u32(max(min(next_column(), right), left))
  }

  last_row = row + step * (count - 1)
  @marked = Rect {
    left: min(@marked.left, min(first, x)),
    top: min(@marked.top, min(row, last_row)),
    right: max(@marked.right, max(first, x)),
    bottom: max(@marked.bottom, max(row, last_row) + 1),
  }
}

// The pixels of one row, from column `from` up to but not including `to`.
internal fn Outline.add_span(edit self, row: Int, from: Int, to: Int) {
  if from >= to { return }
  for column in [from, to] { @mark(row, 1, 1, () => column) }
}

// Fills the spans between the marks, and leaves out tiles that the lamp's circle doesn't reach.
internal simd fn Outline.fill(self, lamp: Lamp) -> Stencil {
  if @marked.is_empty() { return Stencil.empty() }
  tiles = @marked.tiles()
  var carry = shared_patches[0], from = 0, to = 0
  Stencil.of(tiles, (column, band) => {
    if column == tiles.left {
      carry = shared_patches[0]
      (from, to) = columns_near(lamp, band)
    }

    start = ((column - @tiles.left) * @tiles.height() + band - @tiles.top) * tile_height
    flips = @flips[start..start + tile_height]
    kept = whole_row * u32(Int((from <= column) & (column < to)))
    var patch = [u32(0); tile_height]
    for row in 0..tile_height {
      bits = flips[row] ^ carry[row]
      carry[row] = u32.wrap(i32.wrap(bits) >> 31)
      patch[row] = bits & kept
    }

    patch
  })
}

// The columns of tiles in a band that the lamp's circle may reach.
fn columns_near(lamp: Lamp, band: Int) -> (Int, Int) {
  (top, bottom) = (center_of(band * tile_height), center_of((band + 1) * tile_height - 1))
  down = lamp.at.fine_y.clamp(top, bottom) - lamp.at.fine_y
  half = max(lamp.reach() * lamp.reach() - down * down, 0).isqrt()
  from = first_pixel_from(lamp.at.fine_x - half).floor_div(tile_width)
  (from, first_pixel_from(lamp.at.fine_x + half + 1).ceil_div(tile_width))
}
