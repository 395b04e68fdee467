// Finds the walls near a lamp without looking at all of them.
//
// It's a stack of grids, each with cells twice as wide as the last. A wall is filed once, under the
// cell of its first end, in the finest grid whose cells are as long as it is. So a search only has
// to look one cell further than it was asked to.
import ./geometry { Distance, Point, Wall, fine }

const finest_cell = 32 * fine

// The outermost cells also hold everything that's beyond them.
type Grid { cell_size: Int, columns: Int, rows: Int, cells: List<List<Wall>> }

fn Grid.column(self, x: Int) -> Int { (x / @cell_size).clamp(0, @columns - 1) }
fn Grid.row(self, y: Int) -> Int { (y / @cell_size).clamp(0, @rows - 1) }

// The last grid has a single cell, so it can take a wall of any length.
internal type WallIndex { grids: List<Grid> }

// The size, in pixels, is where most walls are expected. It only affects the speed.
internal fn WallIndex.new(width: Int, height: Int) -> WallIndex {
  var grids = List<Grid>(), cell_size = finest_cell
  loop {
    (columns, rows) = (width * fine / cell_size + 1, height * fine / cell_size + 1)
    grids.push(Grid { cell_size, columns, rows, cells: List.filled(columns * rows, List<Wall>()) })
    if columns * rows == 1 { return WallIndex { grids } }
    cell_size *= 2
  }
}

fn WallIndex.cell_of(self, wall: Wall) -> edit List<Wall> {
  along = wall.to.seen_from(wall.from)
  size = max(along.x.abs(), along.y.abs())
  edit grid = @grids[@grids.find_where(grid => size <= grid.cell_size) else (@grids.size - 1)]
  grid.cells[grid.row(wall.from.fine_y) * grid.columns + grid.column(wall.from.fine_x)]
}

internal fn WallIndex.add(edit self, wall: Wall) { @cell_of(wall).push(wall) }

// If several walls are in the same place, this removes one of them.
internal fn WallIndex.remove(edit self, wall: Wall) {
  edit cell = @cell_of(wall)
  _ = cell.swap_remove(cell.find(wall) else panic("only a wall that was added is removed"))
}

// The walls that come within `reach` of a point, in no particular order.
internal fn WallIndex.within(self, reach: Distance, point: Point) -> List<Wall> {
  var found = List<Wall>()
  for grid in @grids {
    margin = reach + grid.cell_size
    (left, right) = (grid.column(point.fine_x - margin), grid.column(point.fine_x + margin))
    for row in grid.row(point.fine_y - margin)..=grid.row(point.fine_y + margin) {
      for cell in grid.cells[row * grid.columns + left..=row * grid.columns + right] {
        for wall in cell {
          if wall.is_within(reach, point) { found.push(wall) }
        }
      }
    }
  }

  found
}
