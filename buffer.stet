// The light buffer, which adds up the lamps' light for each pixel, and multiplies a scene by it.
import parallel
import ./geometry { Extent }
import ./glow { Glow }
import ./lamp { Color, black }
import ./layers { Bands, Layer }
import ./light { Light }
import ./rect { Rect, nowhere, tile_height, tile_width }
import ./shading { shade_band }
import ./tile { Action, Tile }

// The part of the world that a camera shows, in pixels.
pub data View { left: Extent, top: Extent, width: Extent, height: Extent }

internal fn View.pixels(self) -> Rect {
  Rect { left: @left, top: @top, right: @left + @width, bottom: @top + @height }
}

// An `idle` tile hasn't been shown since the last tidying.
type Status = absent | idle | shown

// Both lists are empty if all of the band's tiles are absent.
type Band { tiles: List<Tile> = [], statuses: List<Status> = [] }

// The buffer only holds the tiles that have been shown lately.
internal type LightBuffer {
  pub readonly width: Extent,
  pub readonly height: Extent,
  internal ambient: Color = black,
  bands: List<Band>,
  held: Rect = nowhere,  // This is around all the tiles that it holds.
  held_count: Int = 0,
  last_shown: Rect = nowhere,
  shown_count: Int = 0,  // Since the last tidying.
} where bands.size == height.ceil_div(tile_height)

internal fn LightBuffer.new(width: Extent, height: Extent) -> LightBuffer {
  LightBuffer { width, height, bands: List.filled(height.ceil_div(tile_height), Band {}) }
}

internal fn LightBuffer.has_pixel(self, x: Int, y: Int) -> Bool {
  0 <= x < @width
    and 0 <= y < @height
    and @bands[y / tile_height].statuses.get(x / tile_width) is some(status)
    and status is not :absent
}

// The light on a pixel, or none if the buffer doesn't hold it.
internal fn LightBuffer.pixel(self, x: Int, y: Int) -> Light? {
  if not @has_pixel(x, y) { return none }
  @bands[y / tile_height].tiles[x / tile_width].light(x % tile_width, y % tile_height, @ambient)
}

internal fn LightBuffer.holds(self, tiles: Rect) -> Bool {
  tiles.overlap(@last_shown) == tiles or @bands[tiles.top..tiles.bottom].all(band => {
    not band.statuses.is_empty() and not band.statuses[tiles.left..tiles.right].has(:absent)
  })
}

// This is false only if it holds none of the tiles.
internal fn LightBuffer.may_hold(self, tiles: Rect) -> Bool { not @held.overlap(tiles).is_empty() }

// Tiles that aren't shown are dropped once the pictures add up to this many times what's held, or
// times a large screen if that's more. So several cameras can take turns and lose nothing.
const patience = 6
const large_screen = 4096

// Makes sure that these tiles are held. Any that weren't are painted with the layers.
internal fn LightBuffer.show(edit self, tiles: Rect, layers: [Layer]) {
  require not tiles.is_empty()

  if tiles.overlap(@last_shown) != tiles { @take_in(tiles, layers) }
  @shown_count += tiles.area()

  // This has to come last. A caller that found its tiles held gives no layers to repaint them with.
  if @shown_count >= patience * max(@held_count, large_screen) { @tidy() }
}

fn LightBuffer.take_in(edit self, tiles: Rect, layers: [Layer]) {
  columns = @width.ceil_div(tile_width)
  edit shown = @bands[tiles.top..tiles.bottom]
  var added = 0
  for edit band in shown {
    band.tiles.grow_to(columns, Tile.dark())
    band.statuses.grow_to(columns, :absent)
    added += band.statuses[tiles.left..tiles.right].count(status => status is :absent)
  }

  if added > 0 {
    bands = Bands(tiles, layers, layer => layer.glow.area.tiles)
    shown.parallel_each((offset, edit band) => {
      for index in bands.at(tiles.top + offset) {
        band.paint_absent(tiles, tiles.top + offset, layers[index])
      }
    })
  }

  for edit band in shown { band.statuses[tiles.left..tiles.right].fill(:shown) }
  @held_count += added
  @held = @held.around(tiles)
  @last_shown = tiles
}

fn Band.paint_absent(edit self, within: Rect, band: Int, layer: Layer) {
  tiles = layer.glow.area.tiles.overlap(within)
  for column in tiles.left..tiles.right {
    if @statuses[column] is not :absent { continue }
    @tiles[column].paint(layer.glow.dab(column, band, layer.color) else continue, :add)
  }
}

fn LightBuffer.tidy(edit self) {
  before = replace(edit @held, nowhere)
  (@held_count, @shown_count, @last_shown) = (0, 0, nowhere)
  for top in before.top..before.bottom {
    edit band = @bands[top]
    if band.tiles.is_empty() { continue }
    var kept = Rect { left: before.right, top, right: before.left, bottom: top + 1 }
    for column in before.left..before.right {
      if band.statuses[column] is :shown {
        band.statuses[column] = :idle
        (kept.left, kept.right) = (min(kept.left, column), column + 1)
        @held_count += 1
      } else {
        (band.tiles[column], band.statuses[column]) = (Tile.dark(), :absent)
      }
    }

    if kept.is_empty() { band = Band {} } else { @held = @held.around(kept) }
  }
}

// Multiplies a scene by the buffer's light, with the layers on top. The scene has a pixel for each
// of the view's, row by row, and the view's tiles have been shown.
internal fn LightBuffer.shade(self, edit scene: [u32], view: View, layers: [Layer]) {
  require view.left + view.width <= @width, view.top + view.height <= @height
  require scene.size == view.width * view.height

  tested claim every y in 0..view.height {
    every x in 0..view.width {
      if @pixel(view.left + x, view.top + y) is some(held) {
        light = with_layers(held, layers, view.left + x, view.top + y)
        scene[y * view.width + x] == light.shade((old scene)[y * view.width + x])
      }
    }
  }

  if scene.is_empty() { return }
  tiles = view.pixels().tiles()
  bands = Bands(tiles, layers, layer => layer.glow.area.tiles)
  rows = List.filled_by(tiles.height() + 1, offset => {
    ((tiles.top + offset) * tile_height).clamp(view.top, view.top + view.height)
  })

  parallel.parts(
    edit scene,
    rows.map(row => (row - view.top) * view.width),
    (offset, edit strip) => {
      pixels = Rect { ..view.pixels(), top: rows[offset], bottom: rows[offset + 1] }
      band = tiles.top + offset
      shade_band(edit strip, pixels, @bands[band].tiles, layers, bands.at(band), @ambient)
    },
  )
}

// The plain version of what shading adds to a pixel of the buffer.
fn with_layers(held: Light, layers: [Layer], x: Size, y: Size) -> Light {
  var light = held
  for layer in layers {
    dab = layer.glow.dab(x / tile_width, y / tile_height, layer.color) else continue
    light.add(layer.color, dab.share(x % tile_width, y % tile_height))
  }

  light
}

// Some light to add to the buffer, or to take out of it.
internal data Stroke { glow: Glow, color: Color, action: Action }

// Paints the tiles that are held, with each stroke in turn.
internal fn LightBuffer.paint(edit self, strokes: [Stroke]) {
  var tiles = nowhere
  for stroke in strokes { tiles = tiles.around(stroke.glow.area.tiles.overlap(@held)) }
  if tiles.is_empty() { return }
  bands = Bands(tiles, strokes, stroke => stroke.glow.area.tiles)
  @bands[tiles.top..tiles.bottom].parallel_each((offset, edit band) => {
    if band.tiles.is_empty() { return }
    for index in bands.at(tiles.top + offset) {
      stroke = strokes[index]
      for column in stroke.glow.area.tiles.left..stroke.glow.area.tiles.right {
        dab = stroke.glow.dab(column, tiles.top + offset, stroke.color) else continue
        if band.statuses[column] is not :absent { band.tiles[column].paint(dab, stroke.action) }
      }
    }
  })
}
