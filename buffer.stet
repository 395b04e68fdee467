// The light buffer, which adds up the lamps' light for each pixel, and multiplies a scene by it.
import parallel
import ./geometry { max_pixels }
import ./glow { Dab, Glow }
import ./lamp { Color, black }
import ./layers { Bands, Layer, Stacks }
import ./light { Light }
import ./rect { Rect, nowhere, tile_height, tile_width }
import ./tile { Action, Tile }

// A width or a height, in pixels.
pub type Extent = Int where 0 <= it <= max_pixels

// The part of the world that a camera shows, in pixels.
pub data View { left: Extent, top: Extent, width: Extent, height: Extent }

internal fn View.pixels(self) -> Rect {
  Rect { left: @left, top: @top, right: @left + @width, bottom: @top + @height }
}

// An `idle` tile hasn't been shown since the last tidying.
type Status = absent | idle | shown
type Place { tile: Tile, status: Status }

// The buffer only holds the tiles that have been shown lately. A band that has none is empty.
internal type LightBuffer {
  pub readonly width: Extent,
  pub readonly height: Extent,
  internal ambient: Color = black,
  bands: List<List<Place>>,
  held: Rect = nowhere,  // This is around all the tiles that it holds.
  held_count: Int = 0,
  last_shown: Rect = nowhere,
  shown_count: Int = 0,  // Since the last tidying.
}

internal fn LightBuffer.new(width: Extent, height: Extent) -> LightBuffer {
  LightBuffer { width, height, bands: List.filled(height.ceil_div(tile_height), List<Place>()) }
}

// The light on a pixel, or none if the buffer doesn't hold it.
internal fn LightBuffer.pixel(self, x: Int, y: Int) -> Light? {
  if not (0 <= x < @width and 0 <= y < @height) { return none }
  place = try @bands[y / tile_height].get(x / tile_width)
  if place.status is :absent { return none }
  place.tile.light(x % tile_width, y % tile_height, @ambient)
}

internal fn LightBuffer.may_hold(self, tiles: Rect) -> Bool { not @held.overlap(tiles).is_empty() }

// Tiles that aren't shown are dropped once the pictures add up to this many times what's held, or
// times a large screen if that's more. So several cameras can take turns and lose nothing.
const patience = 6
const large_screen = 4096

// Makes sure that these tiles are held. Any that weren't are painted with the layers.
internal fn LightBuffer.show(edit self, tiles: Rect, layers: [Layer]) {
  require not tiles.is_empty()

  if @shown_count >= patience * max(@held_count, large_screen) { @tidy() }
  @shown_count += tiles.area()
  if tiles.overlap(@last_shown) == tiles { return }

  bands = Bands(tiles, layers.size, index => layers[index].glow.area.tiles)
  columns = @width.ceil_div(tile_width)
  var added = List.filled(tiles.height(), 0)
  edit shown = @bands[tiles.top..tiles.bottom]
  parallel.each_index(tiles.height(), offset => {
    edit places = shown[offset]
    places.grow_to(columns, Place { tile: Tile.dark(), status: :absent })
    band = Rect { ..tiles, top: tiles.top + offset, bottom: tiles.top + offset + 1 }
    added[offset] = show_band(edit places, band, layers, bands.at(band.top))
  })

  @held_count += added.sum()
  @held = @held.around(tiles)
  @last_shown = tiles
}

// Returns how many tiles are new.
fn show_band(edit places: [Place], band: Rect, layers: [Layer], indexes: [u32]) -> Int {
  count = places[band.left..band.right].count(place => place.status is :absent)
  if count > 0 {
    for index in indexes {
      layer = layers[index]
      tiles = layer.glow.area.tiles.overlap(band)
      for column in tiles.left..tiles.right {
        if places[column].status is not :absent { continue }
        places[column].tile.paint(layer.glow.dab(column, band.top, layer.color) else continue, :add)
      }
    }
  }

  for edit place in places[band.left..band.right] { place.status = :shown }
  count
}

fn LightBuffer.tidy(edit self) {
  before = replace(edit @held, nowhere)
  (@held_count, @shown_count, @last_shown) = (0, 0, nowhere)
  for band in before.top..before.bottom {
    if @bands[band].is_empty() { continue }
    var kept = Rect { left: before.right, top: band, right: before.left, bottom: band + 1 }
    for offset, edit place in @bands[band][before.left..before.right] {
      if place.status is :shown {
        place.status = :idle
        (kept.left, kept.right) = (min(kept.left, before.left + offset), before.left + offset + 1)
        @held_count += 1
      } else {
        place = Place { tile: Tile.dark(), status: :absent }
      }
    }

    if kept.is_empty() { @bands[band] = [] } else { @held = @held.around(kept) }
  }
}

// Multiplies a scene by the buffer's light, with the layers on top. The scene has a pixel for each
// of the view's, row by row, and the view's tiles have been shown.
internal fn LightBuffer.shade(self, edit scene: [u32], view: View, layers: [Layer]) {
  require view.left + view.width <= @width, view.top + view.height <= @height
  require scene.size == view.width * view.height

  tested claim every y in 0..view.height {
    every x in 0..view.width {
      if @pixel(view.left + x, view.top + y) is some(held) {
        light = with_layers(held, layers, view.left + x, view.top + y)
        scene[y * view.width + x] == light.shade((old scene)[y * view.width + x])
      }
    }
  }

  if scene.is_empty() { return }
  tiles = view.pixels().tiles()
  bands = Bands(tiles, layers.size, index => layers[index].glow.area.tiles)
  rows = List.filled_by(tiles.height() + 1, offset => {
    ((tiles.top + offset) * tile_height).clamp(view.top, view.top + view.height)
  })

  parallel.parts(
    edit scene,
    rows.map(row => (row - view.top) * view.width),
    (offset, edit strip) => {
      pixels = Rect { ..view.pixels(), top: rows[offset], bottom: rows[offset + 1] }
      stacks = Stacks(pixels.tiles(), layers, bands.at(tiles.top + offset))
      shade_band(edit strip, pixels, @bands[tiles.top + offset], stacks, @ambient)
    },
  )
}

// The plain version of what shading adds to a pixel of the buffer.
fn with_layers(held: Light, layers: [Layer], x: Size, y: Size) -> Light {
  var light = held
  for layer in layers {
    dab = layer.glow.dab(x / tile_width, y / tile_height, layer.color) else continue
    light.add(layer.color, dab.shares(y % tile_height)[x % tile_width])
  }

  light
}

// How many tiles ahead to ask for memory.
const lookahead = 2

simd fn shade_band(
  edit scene: [u32],
  pixels: Rect,
  places: [Place],
  stacks: Stacks,
  ambient: Color,
) {
  (tiles, width) = (pixels.tiles(), pixels.width())
  (first_row, count) = (pixels.top % tile_height, pixels.height())
  var spare = [u32(0); tile_width * tile_height], dabs = List<Dab>()
  for column in tiles.left..tiles.right {
    dabs.clear()
    stacks.gather(column, edit dabs)
    tile = places[column].tile
    coming = places[min(column + lookahead, tiles.right - 1)].tile
    start = column * tile_width - pixels.left
    (from, to) = (max(start, 0), min(start + tile_width, width))
    if to - from == tile_width {
      for n in 0..count {
        at = n * width + start
        scene.prefetch(at + lookahead * tile_width)
        scene.prefetch(at + lookahead * tile_width + tile_width / 2)
        coming.prefetch(first_row + n)
        tile.shade_row(edit scene[at..at + tile_width], first_row + n, dabs, ambient)
      }

      continue
    }

    // The view's edge cuts this tile, so it's shaded in a copy.
    for n in 0..count {
      spare.chunk(n, tile_width)[from - start..to - start]
        .copy_from(scene.chunk(n, width)[from..to])
    }

    for n in 0..count {
      tile.shade_row(edit spare.chunk(n, tile_width), first_row + n, dabs, ambient)
    }

    for n in 0..count {
      scene.chunk(n, width)[from..to]
        .copy_from(spare.chunk(n, tile_width)[from - start..to - start])
    }
  }
}

// Some light to add to the buffer, or to take out of it.
internal data Stroke { glow: Glow, color: Color, action: Action }

// Paints the tiles that are held, with each stroke in turn.
internal fn LightBuffer.paint(edit self, strokes: [Stroke]) {
  var tiles = nowhere
  for stroke in strokes { tiles = tiles.around(stroke.glow.area.tiles.overlap(@held)) }
  if tiles.is_empty() { return }
  bands = Bands(tiles, strokes.size, index => strokes[index].glow.area.tiles)
  @bands[tiles.top..tiles.bottom].parallel_each((offset, edit places) => {
    if places.is_empty() { return }
    for index in bands.at(tiles.top + offset) {
      stroke = strokes[index]
      for column in stroke.glow.area.tiles.left..stroke.glow.area.tiles.right {
        dab = stroke.glow.dab(column, tiles.top + offset, stroke.color) else continue
        if places[column].status is not :absent { places[column].tile.paint(dab, stroke.action) }
      }
    }
  })
}
