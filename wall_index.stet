// Finds the walls near a lamp, or across a ray.
import ./geometry { Distance, Extent, Point, Vector, Wall, fine, max_pixels }
import ./grid { Grid }
import ./rect { Rect }

const finest_cell = 128

// A wall in half the memory, since searches mostly wait for that.
type Packed { from_x: Narrow, from_y: Narrow, to_x: Narrow, to_y: Narrow }
type Narrow = i32 where -max_pixels * fine <= it <= max_pixels * fine

fn Packed.new(wall: Wall) -> Packed {
  Packed {
    from_x: i32(wall.from.fine_x),
    from_y: i32(wall.from.fine_y),
    to_x: i32(wall.to.fine_x),
    to_y: i32(wall.to.fine_y),
  }
}

inline fn Packed.wall(self) -> Wall {
  Wall {
    from: Point { fine_x: @from_x, fine_y: @from_y },
    to: Point { fine_x: @to_x, fine_y: @to_y },
  }
}

internal type WallIndex { grid: Grid<Packed> }

// The size, in pixels, is where most walls are expected. It only affects the speed.
internal fn WallIndex.new(width: Extent, height: Extent) -> WallIndex {
  WallIndex { grid: Grid<Packed>.new(width, height, finest_cell) }
}

internal fn WallIndex.add(edit self, wall: Wall) { @grid.add(Packed(wall), wall.bounds()) }

// If several walls are in the same place, this removes one of them.
internal fn WallIndex.remove(edit self, wall: Wall) { @grid.remove(Packed(wall), wall.bounds()) }

// The walls whose bounds come within `reach` of a point, in no particular order.
internal fn WallIndex.near(self, reach: Distance, point: Point) -> List<Wall> {
  cells = @grid.cells(point.square(reach))
  var found = List.filled(cells.sum(cell => cell.items.size), Wall { from: point, to: point })
  var count = 0
  for cell in cells {
    for packed in cell.items {
      wall = packed.wall()
      found[count] = wall
      count += Int(cell.owns(wall.bounds()) & wall.has_bounds_within(reach, point))
    }
  }

  found.truncate(count)
  found
}

// Any wall that passes the test, of those whose bounds have the point.
internal fn WallIndex.find_at(self, point: Point, fits: fn(Wall) -> Bool) -> Wall? {
  found = try @grid.find(point.square(0), packed => {
    wall = packed.wall()
    wall.bounds().has(point.fine_x, point.fine_y) and fits(wall)
  })

  found.wall()
}

internal inline fn WallIndex.prefetch(self, bounds: Rect) { @grid.prefetch(bounds) }

// Whether any wall touches the line between two points.
internal fn WallIndex.blocks(self, from: Point, to: Point) -> Bool {
  ray = Wall { from, to }
  @grid.find(ray.bounds(), packed => packed.wall().meets(ray)) is not none
}
