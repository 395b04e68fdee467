// The light buffer, which adds up the lamps' light for each pixel, and multiplies a scene by it.
import ./geometry { Point, fine, max_pixels }
import ./glow { Glow }
import ./lamp { Color, black }
import ./light { Light }
import ./rect { tile_height, tile_width }
import ./tile { Action, Tile }

// A width or a height, in pixels.
pub type Extent = Int where 0 <= it <= max_pixels

// The part of the world that a camera shows, in pixels.
pub data View { left: Extent, top: Extent, width: Extent, height: Extent }

internal type LightBuffer {
  pub readonly width: Extent,
  pub readonly height: Extent,
  internal ambient: Color,
  bands: List<List<Tile>>,
}

internal fn LightBuffer.new(width: Extent, height: Extent) -> LightBuffer {
  band = List.filled(width.ceil_div(tile_width), Tile.dark())
  LightBuffer {
    width,
    height,
    ambient: black,
    bands: List.filled(height.ceil_div(tile_height), band),
  }
}

// The light on a pixel, or none if it's outside the buffer.
internal fn LightBuffer.pixel(self, x: Int, y: Int) -> Light? {
  if not (0 <= x < @width and 0 <= y < @height) { return none }
  @bands[y / tile_height][x / tile_width].light(x % tile_width, y % tile_height, @ambient)
}

// The light on the pixel that a spot is in, or none if it's outside the buffer.
internal fn LightBuffer.at(self, spot: Point) -> Light? {
  @pixel(spot.fine_x.floor_div(fine), spot.fine_y.floor_div(fine))
}

// Multiplies a scene by the light. It has a pixel for each of the view's, row by row.
internal simd fn LightBuffer.shade(self, edit scene: [u32], view: View) {
  require view.left + view.width <= @width, view.top + view.height <= @height
  require scene.size == view.width * view.height

  // The picture and the queries agree.
  tested claim every y in 0..view.height {
    every x in 0..view.width {
      @pixel(view.left + x, view.top + y) is some(light)
        and scene[y * view.width + x] == light.shade((old scene)[y * view.width + x])
    }
  }

  for y in view.top..view.top + view.height {
    edit line = scene.chunk(y - view.top, view.width)
    for column in view.left / tile_width..(view.left + view.width).ceil_div(tile_width) {
      start = column * tile_width - view.left
      (from, to) = (max(start, 0), min(start + tile_width, view.width))
      var pixels = [u32(0); tile_width]
      pixels[from - start..to - start].copy_from(line[from..to])
      @bands[y / tile_height][column].shade_row(edit pixels, y % tile_height, @ambient)
      line[from..to].copy_from(pixels[from - start..to - start])
    }
  }
}

// Some light to add to the buffer, or to take out of it.
internal data Stroke { glow: Glow, color: Color, action: Action }

internal fn LightBuffer.paint(edit self, strokes: [Stroke]) {
  @bands.parallel_each((band, edit tiles) => {
    for stroke in strokes {
      for column in stroke.glow.area.tiles.left..stroke.glow.area.tiles.right {
        dab = stroke.glow.dab(column, band, stroke.color) else continue
        tiles[column].paint(dab, stroke.action)
      }
    }
  })
}
