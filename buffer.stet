// The light buffer, which adds up the lamps' light for each pixel, and multiplies a scene by it.
import parallel
import ./geometry { Extent }
import ./glow { Glow }
import ./lamp { Color, black }
import ./layers {
  Bands, Layer, band_has_all_light, light_at_indexes, light_of, reaching, sum_of_reaching,
}
import ./light { Light }
import ./probe { Probe }
import ./rect { Rect, Tiles, nowhere, rows_are_apart, tile_height, tile_width }
import ./shading { is_shaded_at, shade_band }
import ./tile { Action, Tile }

part band

// The part of the world that a camera shows, in pixels.
pub data View { left: Extent, top: Extent, width: Extent, height: Extent }

internal fn View.pixels(self) -> Rect {
  Rect { left: @left, top: @top, right: @left + @width, bottom: @top + @height }
}

internal spec fn View.has(self, probe: Probe) -> Bool {
  @left <= probe.x < @left + @width and @top <= probe.y < @top + @height
}

// The buffer only holds the tiles that have been shown lately.
internal type LightBuffer {
  pub readonly width: Extent,
  pub readonly height: Extent,
  pub readonly ambient: Color = black,
  bands: List<Band>,
  held: Rect = nowhere,  // This is around all the tiles that it holds.
  last_shown: Rect = nowhere,
  shown_weight: Int = 0,  // Of the pictures since the last tidying.
} where bands.size == height.ceil_div(tile_height)
  claim @is_valid()

spec fn LightBuffer.status(self, probe: Probe) -> Status {
  band = @bands.get(probe.band()) else return :absent
  band.status(probe.column())
}

internal spec fn LightBuffer.has(self, probe: Probe) -> Bool {
  opaque

  @status(probe) is not :absent
}

// The light that has been painted on a probe.
internal spec fn LightBuffer.level(self, probe: Probe) -> Int {
  opaque

  band = @bands.get(probe.band()) else return 0
  band.level(probe)
}

// Each band is empty or as wide as the world, and a tile that isn't held is dark.
spec fn LightBuffer.is_valid(self) -> Bool {
  (every band in @bands { band.fits(@width) }) and every probe: Probe {
    (if @has(probe) { probe.is_in(@held) } else { @level(probe) == 0 })
      and (not probe.is_in(@last_shown) or @status(probe) is :shown)
  }
}

internal spec fn LightBuffer.has_settings_of(self, other: LightBuffer) -> Bool {
  @width == other.width and @height == other.height and @ambient == other.ambient
}

internal fn LightBuffer.new(width: Extent, height: Extent) -> LightBuffer {
  claim result.width == width and result.height == height and result.ambient == black
  claim every probe: Probe { not result.has(probe) }

  LightBuffer { width, height, bands: List.filled(height.ceil_div(tile_height), Band {}) }
}

internal fn LightBuffer.set_ambient(edit self, color: Color) {
  claim @ambient == color and @width == old @width and @height == old @height
  claim every probe: Probe {
    @has(probe) == (old self).has(probe) and @level(probe) == (old self).level(probe)
  }

  @ambient = color
}

internal fn LightBuffer.has_pixel(self, x: Int, y: Int) -> Bool {
  claim every probe: Probe {
    if probe.x == x and probe.y == y { result == (x < @width and y < @height and @has(probe)) }
  }

  0 <= x < @width
    and 0 <= y < @height
    and @bands[y / tile_height].statuses.get(x / tile_width) is some(status)
    and status is not :absent
}

// The light on a pixel, or none if the buffer doesn't hold it.
internal fn LightBuffer.pixel(self, x: Int, y: Int) -> Light? {
  claim every probe: Probe {
    if probe.x == x and probe.y == y and result is some(light) {
      @has(probe) and light.level(probe.channel) == @level(probe) + @ambient.level(probe.channel)
    }
  }

  if not @has_pixel(x, y) { return none }
  @bands[y / tile_height].tiles[x / tile_width].light(x % tile_width, y % tile_height, @ambient)
}

internal fn LightBuffer.holds(self, tiles: Tiles) -> Bool {
  claim every probe: Probe {
    if result and probe.is_in(tiles) { @has(probe) }
  }

  tiles.overlap(@last_shown) == tiles or @bands[tiles.top..tiles.bottom].all(band => {
    not band.statuses.is_empty() and not band.statuses[tiles.left..tiles.right].has(:absent)
  })
}

// This is false only if it holds none of the tiles.
internal fn LightBuffer.may_hold(self, tiles: Rect) -> Bool {
  claim every probe: Probe {
    if @has(probe) and probe.is_in(tiles) { result }
  }

  not @held.overlap(tiles).is_empty()
}

// It holds no more of these tiles than this.
internal fn LightBuffer.most_held_of(self, tiles: Rect) -> Int {
  if @may_hold(tiles) { @held.overlap(tiles).area() } else { 0 }
}

// Tiles that aren't shown are dropped once the pictures weigh as much as this many large screens.
// Up to that many cameras can take turns and lose nothing.
const patience = 8
const large_screen = 4096

// A band takes about as much memory as a lit tile, for every so many pixels of the world's width.
const band_pixels_per_tile = 2048

// How much memory a picture may add, in lit tiles. One that's over a large screen counts as one.
fn LightBuffer.weight_of(self, tiles: Tiles) -> Int {
  new_bands = @bands[tiles.top..tiles.bottom].count(band => band.tiles.is_empty())
  min(tiles.area() + new_bands * (@width / band_pixels_per_tile), large_screen)
}

// Makes sure that these tiles are held. Any that weren't are painted with the layers.
internal fn LightBuffer.show(edit self, tiles: Tiles, layers: [Layer]) {
  require not tiles.is_empty()

  claim @has_settings_of(old self)
  claim every probe: Probe {
    if probe.is_in(tiles) { @has(probe) }
  }

  claim every probe: Probe {
    if @has(probe) {
      if (old self).has(probe) {
        @level(probe) == (old self).level(probe)
      } else {
        probe.is_in(tiles) and @level(probe) == light_of(layers, probe)
      }
    }
  }

  @shown_weight += @weight_of(tiles)
  if tiles.overlap(@last_shown) != tiles { @take_in(tiles, layers) }

  // This has to come last. A caller that found its tiles held gives no layers to repaint them with.
  if @shown_weight >= patience * large_screen { @tidy() }
}

fn LightBuffer.take_in(edit self, tiles: Tiles, layers: [Layer]) {
  proved require not tiles.is_empty()

  claim @has_settings_of(old self) and @last_shown == tiles
  claim every probe: Probe { @has(probe) == ((old self).has(probe) or probe.is_in(tiles)) }
  claim every probe: Probe {
    @level(probe)
      == if probe.is_in(tiles) and not (old self).has(probe) {
        light_of(layers, probe)
      } else {
        (old self).level(probe)
      }
  }

  spec before = @bands
  (width, top) = (@width, tiles.top)
  var added = 0
  for band in top..tiles.bottom {
    invariant every b in 0..before.size {
      if top <= b < band { @bands[b].widens(before[b], width) } else { @bands[b] == before[b] }
    }

    invariant added >= 0
    invariant added > 0 or every b in top..band {
      every column in tiles.left..tiles.right { before[b].status(column) is not :absent }
    }

    added += @bands[band].widen(width, tiles)
  }

  spec widened = @bands
  if added > 0 { paint_absent(edit @bands[top..tiles.bottom], tiles, layers) }
  spec painted = @bands
  prove every b in 0..before.size {
    if top <= b < tiles.bottom {
      painted[b].takes_in(widened[b], b, tiles, layers)
    } else {
      painted[b] == before[b]
    }
  }

  for band in top..tiles.bottom { @bands[band].show(tiles) }

  @held = @held.around(tiles)
  @last_shown = tiles
  prove every probe: Probe {
    @status(probe) == if probe.is_in(tiles) { :shown } else { (old self).status(probe) }
  }
}

fn LightBuffer.tidy(edit self) {
  claim @has_settings_of(old self)
  claim every probe: Probe { @has(probe) == ((old self).status(probe) is :shown) }
  claim every probe: Probe {
    if @has(probe) { @level(probe) == (old self).level(probe) }
  }

  spec bands = @bands
  before = replace(edit @held, nowhere)
  (@shown_weight, @last_shown) = (0, nowhere)
  for top in before.top..before.bottom {
    invariant every band in @bands { band.fits(@width) }
    invariant every probe: Probe {
      if before.top <= probe.band() < top and probe.band() < bands.size {
        @bands[probe.band()].keeps_shown(bands[probe.band()], @held, probe)
      }
    }

    kept = @bands[top].tidy(before, top)
    @held = @held.around(kept)
  }
}

// Multiplies a scene by the buffer's light, with the layers on top. The scene has a pixel for each
// of the view's, row by row, and the view's tiles have been shown.
internal fn LightBuffer.shade(self, edit scene: [u32], view: View, layers: [Layer]) {
  require view.left + view.width <= @width, view.top + view.height <= @height
  require scene.size == view.width * view.height

  claim every probe: Probe {
    if view.has(probe) {
      is_shaded_at(old scene, scene, view.pixels(), probe, @light_under(layers, probe))
    }
  }

  if scene.is_empty() { return }
  spec before = scene
  tiles = view.pixels().tiles()
  bands = Bands(tiles, layers, layer => layer.glow.area.tiles)
  parallel.parts(
    edit scene,
    List.filled_by(tiles.height() + 1, offset => (view.row_of(offset) - view.top) * view.width),
    (offset, edit strip) => {
      invariant every at in 0..scene.size {
        at < (view.row_of(offset) - view.top) * view.width or scene[at] == before[at]
      }

      invariant every probe: Probe {
        if view.has(probe) and probe.y < view.row_of(offset) {
          is_shaded_at(before, scene, view.pixels(), probe, @light_under(layers, probe))
            and (probe.y - view.top + 1) * view.width
              <= (view.row_of(offset) - view.top) * view.width
        }
      }

      pixels = Rect { ..view.pixels(), top: view.row_of(offset), bottom: view.row_of(offset + 1) }
      band = tiles.top + offset
      spec unshaded = strip
      shade_band(edit strip, pixels, @bands[band].tiles, layers, bands.at(band), @ambient)
      prove every probe: Probe {
        if pixels.has(probe.x, probe.y) {
          is_shaded_at(unshaded, strip, pixels, probe, @light_under(layers, probe))
            and 0 <= (probe.y - pixels.top) * view.width
            and (probe.y - pixels.top + 1) * view.width <= strip.size
        }
      } by {
        band_has_all_light(layers, tiles, bands.list(band), probe)
        rows_are_apart(view.width, probe.y - pixels.top, pixels.height())
      }
    },
  )
}

// The view's first row in each of its bands, and then its end.
inline fn View.row_of(self, offset: Int) -> Int {
  ((@top / tile_height + offset) * tile_height).clamp(@top, @top + @height)
}

// A probe's light in a picture that has these layers on top.
internal spec fn LightBuffer.light_under(self, layers: [Layer], probe: Probe) -> Int {
  @level(probe) + @ambient.level(probe.channel) + light_of(layers, probe)
}

// Some light to add to the buffer, or to take out of it.
internal data Stroke { glow: Glow, color: Color, action: Action }

internal spec fn Stroke.change(self, probe: Probe) -> Int {
  @action.signed(@glow.light(@color, probe))
}

internal spec fn change_by(strokes: [Stroke], probe: Probe) -> Int {
  strokes.sum(stroke => stroke.change(probe))
}

// Paints the tiles that are held, with each stroke in turn.
internal fn LightBuffer.paint(edit self, strokes: [Stroke]) {
  claim @has_settings_of(old self)
  claim every probe: Probe { @has(probe) == (old self).has(probe) }
  claim every probe: Probe {
    if @has(probe) {
      @level(probe) == (old self).level(probe) + change_by(strokes, probe)
    }
  }

  var tiles = nowhere
  for done, stroke in strokes {
    invariant every probe: Probe {
      if probe.is_in(@held) and not probe.is_in(tiles) { change_by(strokes[..done], probe) == 0 }
    }

    tiles = tiles.around(stroke.glow.area.tiles.overlap(@held))
  }

  if tiles.is_empty() { return }
  paint_held(edit @bands[tiles.top..tiles.bottom], tiles, strokes)
}
