// The spans that a lamp can see, kept as runs of bits and cut into tiles. In that form they're
// filled, compared and painted without a branch for each span.
import masks
import ./geometry { Distance, Extent, center_of, fine, first_pixel_from, max_pixels, squares_grow }
import ./lamp { Lamp }
import ./plain { is_in_circle }
import ./probe { Probe }
import ./rect { Coordinate, Pixels, Rect, Tiles, nowhere, rows_are_apart, tile_height, tile_width }

part outline, proofs/stencil

// A bit for each pixel of a tile.
internal type Patch = [u32; tile_height]

const whole_row: u32 = 0xffff_ffff
const dark_patch: Patch = [0; tile_height]

// Tiles that are all dark or all lit share the first two patches.
const dark_place: u32 = 0
const lit_place: u32 = 1
const shared_patches: [Patch; 2] = [dark_patch, [whole_row; tile_height]]

// `places` says which patch each tile has, in reading order. The spans aren't trimmed to the lamp's
// circle, since its light is zero outside that anyway.
internal type Stencil { pub readonly tiles: Tiles, places: List<u32>, patches: List<Patch> }
  where places.size == tiles.area()
  claim @places.all(place => place < @patches.size)
  claim @patches.is_empty() or is_dark(@patches[0])

spec fn is_dark(patch: Patch) -> Bool {
  every row in 0..tile_height { patch[row] == 0 }
}

internal spec fn is_lit(patch: Patch, probe: Probe) -> Bool {
  ((patch[probe.row()] >> probe.lane()) & 1) != 0
}

internal spec fn Stencil.covers(self, probe: Probe) -> Bool {
  opaque

  claim if result { probe.is_in(@tiles) }

  probe.is_in(@tiles)
    and @places.get(@tiles.index_of(probe.column(), probe.band())) is some(place)
    and @patches.get(place) is some(patch)
    and is_lit(patch, probe)
}

internal fn Stencil.empty() -> Stencil { Stencil { tiles: nowhere, places: [], patches: [] } }

// Takes a patch for each tile in reading order, and uses them as scratch space.
inline fn Stencil.of(tiles: Tiles, edit all: [Patch]) -> Stencil {
  require all.size == tiles.area()

  claim every probe: Probe {
    result.covers(probe)
      == (probe.is_in(tiles)
        and is_lit((old all)[tiles.index_of(probe.column(), probe.band())], probe))
  }

  var places = List.filled(all.size, dark_place), count: Size = 0, used = dark_place
  for index, edit place in places {
    invariant count <= index and all.size == old all.size and places.size == all.size
    invariant every later in index..all.size { all[later] == (old all)[later] }
    invariant every done in 0..index {
      places[done] < count + 2
        and (used != dark_place or places[done] == dark_place)
        and is_same(
          (old all)[done],
          if places[done] < 2 { shared_patches[places[done]] } else { all[places[done] - 2] },
        )
    }

    patch = copy all[index]
    has_light = masks.bitmask_x16(row => patch[row] != 0) != 0
    has_shadow = masks.bitmask_x16(row => patch[row] != whole_row) != 0
    place = u32(Int(has_light) * (Int(lit_place) + Int(has_shadow) * (count + 1)))
    all[count] = patch
    used |= place
    count += Int(has_light & has_shadow)
  }

  if used == dark_place { return Stencil.empty() }
  var patches = List<Patch>()
  patches.reserve_exact(shared_patches.size + count)
  patches.extend(shared_patches)
  patches.extend(all[..count])
  Stencil { tiles, places, patches }
}

internal fn Stencil.is_empty(self) -> Bool { @places.is_empty() }

// A tile's patch, or none if it's dark.
internal inline fn Stencil.patch(self, column: Int, band: Int) -> read Patch? {
  claim every probe: Probe {
    if probe.column() == column and probe.band() == band {
      @covers(probe) == (result is some(patch) and is_lit(patch, probe))
    }
  }

  claim result is none or @tiles.has(column, band)

  if not @tiles.has(column, band) { return none }
  place = @places[@tiles.index_of(column, band)]
  if place == dark_place { return none }
  @patches[place]
}

internal inline fn Stencil.prefetch(self, column: Coordinate, band: Coordinate) {
  @places.prefetch(@tiles.index_of(column, band))
}

// This doesn't branch on what it reads, so its caller needn't wait for that.
internal inline fn Stencil.has(self, x: Size, y: Size) -> Bool {
  claim every probe: Probe {
    if probe.x == x and probe.y == y { result == @covers(probe) }
  }

  (column, band) = (x / tile_width, y / tile_height)
  if not @tiles.has(column, band) { return false }
  patch = @patches[@places[@tiles.index_of(column, band)]]
  ((patch[y % tile_height] >> (x % tile_width)) & 1) != 0
}

// The pixels that aren't in the other stencil.
internal simd fn Stencil.without(self, other: Stencil) -> Stencil {
  claim every probe: Probe {
    result.covers(probe) == (@covers(probe) and not other.covers(probe))
  }

  var tiles = nowhere
  for band in @tiles.top..@tiles.bottom {
    for column in @tiles.left..@tiles.right {
      invariant every probe: Probe {
        if (probe.band() < band or (probe.band() == band and probe.column() < column))
            and @keeps(other, probe) {
          probe.is_in(tiles)
        }
      }

      rest = @patch_without(other, column, band)
      if masks.bitmask_x16(row => rest[row] != 0) == 0 { continue }

      tiles = tiles.around(Rect { left: column, top: band, right: column + 1, bottom: band + 1 })
    }
  }

  var all = List<Patch>()
  all.reserve(tiles.area())
  for band in tiles.top..tiles.bottom {
    invariant every probe: Probe {
      if probe.is_in(tiles) and probe.band() < band { @is_kept_in(other, all, tiles, probe) }
    }

    for column in tiles.left..tiles.right {
      invariant all.size == tiles.index_of(column, band)
      invariant every probe: Probe {
        if probe.is_in(tiles)
            and (probe.band() < band or (probe.band() == band and probe.column() < column)) {
          @is_kept_in(other, all, tiles, probe)
        }
      }

      all.push(@patch_without(other, column, band))
    }
  }

  Stencil.of(tiles, edit all)
}

spec fn Stencil.keeps(self, other: Stencil, probe: Probe) -> Bool {
  @covers(probe) and not other.covers(probe)
}

inline fn Stencil.patch_without(self, other: Stencil, column: Int, band: Int) -> Patch {
  claim every probe: Probe {
    if probe.column() == column and probe.band() == band {
      is_lit(result, probe) == @keeps(other, probe)
    }
  }

  var rest = dark_patch
  patch = @patch(column, band) else return rest
  taken = other.patch(column, band) else dark_patch
  for row in 0..tile_height { rest[row] = patch[row] & ~taken[row] }
  prove every probe: Probe {
    is_lit(rest, probe) == (is_lit(patch, probe) and not is_lit(taken, probe))
  } by {
    bit_without(patch[probe.row()], taken[probe.row()], probe.lane())
  }

  rest
}

// How many of the pixels are inside the lamp's circle.
internal simd fn Stencil.count_near(self, lamp: Lamp) -> Int {
  var count = 0
  for band in @tiles.top..@tiles.bottom {
    var room = [0; tile_height]
    for row in 0..tile_height {
      down = center_of(band * tile_height + row) - lamp.at.fine_y
      room[row] = lamp.reach() * lamp.reach() - down * down
    }

    for column in @tiles.left..@tiles.right {
      patch = @patch(column, band) else continue
      count += count_in_room(patch, center_of(column * tile_width) - lamp.at.fine_x, room)
    }
  }

  count
}

// Counts the pixels whose distance across, squared, is less than their row's room.
inline fn count_in_room(patch: Patch, first: Distance, room: [Int; tile_height]) -> Int {
  var count = 0
  last = first + (tile_width - 1) * fine
  if max(first * first, last * last) < min(room[0], room[tile_height - 1]) {
    for row in 0..tile_height { count += patch[row].count_ones() }
    return count
  }

  var squares = [0; tile_width]
  for k in 0..tile_width { squares[k] = (first + k * fine) * (first + k * fine) }
  for row in 0..tile_height {
    count += (patch[row] & masks.bitmask_x32(k => squares[k] < room[row])).count_ones()
  }

  count
}
