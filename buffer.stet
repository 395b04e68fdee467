// The light buffer, which adds up the lamps' light for each pixel, and multiplies a scene by it.
import parallel
import ./geometry { max_pixels }
import ./glow { Glow }
import ./lamp { Color, black }
import ./layers { Bands, Layer }
import ./light { Light }
import ./rect { Rect, nowhere, tile_height, tile_width }
import ./tile { Action, Tile }

// A width or a height, in pixels.
pub type Extent = Int where 0 <= it <= max_pixels

// The part of the world that a camera shows, in pixels.
pub data View { left: Extent, top: Extent, width: Extent, height: Extent }

internal fn View.pixels(self) -> Rect {
  Rect { left: @left, top: @top, right: @left + @width, bottom: @top + @height }
}

// An `idle` tile hasn't been shown since the last tidying.
type Status = absent | idle | shown
type Place { tile: Tile, status: Status }

// The buffer only holds the tiles that have been shown lately. A band that has none is empty.
internal type LightBuffer {
  pub readonly width: Extent,
  pub readonly height: Extent,
  internal ambient: Color = black,
  bands: List<List<Place>>,
  held: Rect = nowhere,  // This is around all the tiles that it holds.
  held_count: Int = 0,
  last_shown: Rect = nowhere,
  shown_count: Int = 0,  // Since the last tidying.
}

internal fn LightBuffer.new(width: Extent, height: Extent) -> LightBuffer {
  LightBuffer { width, height, bands: List.filled(height.ceil_div(tile_height), List<Place>()) }
}

// The light on a pixel, or none if the buffer doesn't hold it.
internal fn LightBuffer.pixel(self, x: Int, y: Int) -> Light? {
  if not (0 <= x < @width and 0 <= y < @height) { return none }
  place = try @bands[y / tile_height].get(x / tile_width)
  if place.status is :absent { return none }
  place.tile.light(x % tile_width, y % tile_height, @ambient)
}

internal fn LightBuffer.may_hold(self, tiles: Rect) -> Bool { not @held.overlap(tiles).is_empty() }

// Tiles that aren't shown are dropped once the pictures add up to this many times what's held, or
// times a large screen if that's more. So several cameras can take turns and lose nothing.
const patience = 6
const large_screen = 4096

// Makes sure that these tiles are held. Any that weren't are painted with the layers.
internal fn LightBuffer.show(edit self, tiles: Rect, layers: [Layer]) {
  require not tiles.is_empty()

  if @shown_count >= patience * max(@held_count, large_screen) { @tidy() }
  @shown_count += tiles.area()
  if tiles.overlap(@last_shown) == tiles { return }

  bands = Bands(tiles, layers.size, index => layers[index].glow.area.tiles)
  columns = @width.ceil_div(tile_width)
  var added = List.filled(tiles.height(), 0)
  edit shown = @bands[tiles.top..tiles.bottom]
  parallel.each_index(tiles.height(), offset => {
    edit places = shown[offset]
    places.grow_to(columns, Place { tile: Tile.dark(), status: :absent })
    band = Rect { ..tiles, top: tiles.top + offset, bottom: tiles.top + offset + 1 }
    added[offset] = show_band(edit places, band, layers, bands.at(band.top))
  })

  @held_count += added.sum()
  @held = @held.around(tiles)
  @last_shown = tiles
}

// Returns how many tiles are new.
fn show_band(edit places: [Place], band: Rect, layers: [Layer], indexes: [u32]) -> Int {
  count = places[band.left..band.right].count(place => place.status is :absent)
  if count > 0 {
    for index in indexes {
      layer = layers[index]
      tiles = layer.glow.area.tiles.overlap(band)
      for column in tiles.left..tiles.right {
        if places[column].status is not :absent { continue }
        places[column].tile.paint(layer.glow.dab(column, band.top, layer.color) else continue, :add)
      }
    }
  }

  for edit place in places[band.left..band.right] { place.status = :shown }
  count
}

fn LightBuffer.tidy(edit self) {
  before = replace(edit @held, nowhere)
  (@held_count, @shown_count, @last_shown) = (0, 0, nowhere)
  for band in before.top..before.bottom {
    if @bands[band].is_empty() { continue }
    var kept = Rect { left: before.right, top: band, right: before.left, bottom: band + 1 }
    for offset, edit place in @bands[band][before.left..before.right] {
      if place.status is :shown {
        place.status = :idle
        (kept.left, kept.right) = (min(kept.left, before.left + offset), before.left + offset + 1)
        @held_count += 1
      } else {
        place = Place { tile: Tile.dark(), status: :absent }
      }
    }

    if kept.is_empty() { @bands[band] = [] } else { @held = @held.around(kept) }
  }
}

// Multiplies a scene by the light. It has a pixel for each of the view's, row by row.
internal simd fn LightBuffer.shade(self, edit scene: [u32], view: View) {
  require view.left + view.width <= @width, view.top + view.height <= @height
  require scene.size == view.width * view.height

  // The picture and the queries agree.
  tested claim every y in 0..view.height {
    every x in 0..view.width {
      if @pixel(view.left + x, view.top + y) is some(light) {
        scene[y * view.width + x] == light.shade((old scene)[y * view.width + x])
      }
    }
  }

  for y in view.top..view.top + view.height {
    edit line = scene.chunk(y - view.top, view.width)
    for column in view.left / tile_width..(view.left + view.width).ceil_div(tile_width) {
      start = column * tile_width - view.left
      (from, to) = (max(start, 0), min(start + tile_width, view.width))
      var pixels = [u32(0); tile_width]
      pixels[from - start..to - start].copy_from(line[from..to])
      @bands[y / tile_height][column].tile.shade_row(edit pixels, y % tile_height, @ambient)
      line[from..to].copy_from(pixels[from - start..to - start])
    }
  }
}

// Some light to add to the buffer, or to take out of it.
internal data Stroke { glow: Glow, color: Color, action: Action }

// Paints the tiles that are held, with each stroke in turn.
internal fn LightBuffer.paint(edit self, strokes: [Stroke]) {
  var tiles = nowhere
  for stroke in strokes { tiles = tiles.around(stroke.glow.area.tiles.overlap(@held)) }
  if tiles.is_empty() { return }
  bands = Bands(tiles, strokes.size, index => strokes[index].glow.area.tiles)
  @bands[tiles.top..tiles.bottom].parallel_each((offset, edit places) => {
    if places.is_empty() { return }
    for index in bands.at(tiles.top + offset) {
      stroke = strokes[index]
      for column in stroke.glow.area.tiles.left..stroke.glow.area.tiles.right {
        dab = stroke.glow.dab(column, tiles.top + offset, stroke.color) else continue
        if places[column].status is not :absent { places[column].tile.paint(dab, stroke.action) }
      }
    }
  })
}
