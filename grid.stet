// Finds the walls or lamps near a place without looking at all of them.
//
// It's a stack of levels, each with cells twice as wide as the last. An item is filed under every
// cell that its bounds touch, in the finest level where that's only a few. Bounds are in fine
// units.
import ./geometry { Extent, Point, fine, max_pixels }
import ./rect { Rect }

// An item can be this many cells long.
const most_cells = 4

// A cell with fewer items is cheaper to filter again than to keep track of.
const crowded = 32

type Shift = Int where 0 <= it < 32
type CellCount = Int where 1 <= it <= max_pixels * fine + 1
type Length = Int where 0 <= it <= max_pixels * fine

// A cell is 1 << shift wide. The outermost cells also hold everything that's beyond them.
type Level<T> { shift: Shift, columns: CellCount, rows: CellCount, cells: List<List<T>> }
  where cells.size == columns * rows

inline fn Level.cells_under(self, bounds: Rect) -> Rect {
  Rect {
    left: min(max(bounds.left >> @shift, 0), @columns - 1),
    top: min(max(bounds.top >> @shift, 0), @rows - 1),
    right: min(max((bounds.right - 1) >> @shift, 0), @columns - 1) + 1,
    bottom: min(max((bounds.bottom - 1) >> @shift, 0), @rows - 1) + 1,
  }
}

// A level is only made when it's first needed.
internal type Grid<T> {
  width: Length,
  height: Length,
  finest_cell: Length where it > 0,
  levels: List<Level<T>>,
}

// These are in pixels, and only affect the speed. The size is where most items are expected.
internal fn Grid.new(width: Extent, height: Extent, finest_cell: Extent) -> Grid<T> {
  require finest_cell > 0

  Grid { width: width * fine, height: height * fine, finest_cell: finest_cell * fine, levels: [] }
}

fn Grid.level_for<T: Plain>(edit self, bounds: Rect) -> Size {
  claim result < @levels.size

  cell = max(max(bounds.width(), bounds.height()) / most_cells, @finest_cell)
  shift = (cell - 1).bit_width()
  if @levels.find_where(level => level.shift == shift) is some(index) { return index }
  (columns, rows) = ((@width >> shift) + 1, (@height >> shift) + 1)
  @levels.push(Level { shift, columns, rows, cells: List.filled(columns * rows, List<T>()) })
  @levels.size - 1
}

// Whether an item can move from one place to the other without being filed again.
internal fn Grid.has_same_cells<T: Plain>(edit self, before: Rect, after: Rect) -> Bool {
  if (before.width(), before.height()) != (after.width(), after.height()) { return false }
  index = @level_for(before)
  @levels[index].cells_under(before) == @levels[index].cells_under(after)
}

// Calls `change` with each cell that an item with these bounds is filed under, and its place.
fn Grid.edit_cells<T: Plain>(edit self, bounds: Rect, change: fn((Int, Int), edit List<T>)) {
  index = @level_for(bounds)
  edit level = @levels[index]
  cells = level.cells_under(bounds)
  for row in cells.top..cells.bottom {
    for column in cells.left..cells.right {
      at = row * level.columns + column
      change((index, at), edit level.cells[at])
    }
  }
}

internal fn Grid.add<T: Plain>(edit self, item: T, bounds: Rect) {
  @edit_cells(bounds, (_, edit cell) => cell.push(item))
}

// If the item was added several times, this removes one of them.
internal fn Grid.remove<T: Plain + Equal>(edit self, item: T, bounds: Rect) {
  @edit_cells(bounds, (_, edit cell) => {
    cell.swap_remove(cell.find(item) else panic("only an item that was added is removed"))
  })
}

// Removes many items, which had these bounds. A crowded cell is only filtered once.
internal fn Grid.remove_all<T: Plain>(edit self, all_bounds: [Rect], is_gone: fn(T) -> Bool) {
  var filtered = Set<(Int, Int)>()
  for bounds in all_bounds {
    @edit_cells(bounds, (place, edit cell) => {
      if cell.size < crowded or filtered.add(place) { cell.retain(item => not is_gone(item)) }
    })
  }
}

// An item can be in several of the cells that a search visits. Just one of them `owns` it.
internal type Cell<T> { pub readonly items: [T], left: Int, top: Int }

internal inline fn Cell.owns(self, bounds: Rect) -> Bool {
  (bounds.left >= @left) & (bounds.top >= @top)
}

// Visits the cells that the bounds touch, until `is_done` returns true. Returns whether it did.
internal inline fn Grid.search(self, bounds: Rect, is_done: fn(Cell<T>) -> Bool) -> Bool {
  for level in @levels {
    cells = level.cells_under(bounds)
    for row in cells.top..cells.bottom {
      top = if row == cells.top { Int.min_value() } else { row << level.shift }
      for column in cells.left..cells.right {
        left = if column == cells.left { Int.min_value() } else { column << level.shift }
        if is_done(Cell { items: level.cells[row * level.columns + column], left, top }) {
          return true
        }
      }
    }
  }

  false
}

internal inline fn Grid.each_cell(self, bounds: Rect, visit: fn(Cell<T>)) {
  _ = @search(bounds, cell => {
    visit(cell)
    false
  })
}

internal inline fn Grid.prefetch(self, bounds: Rect) {
  @each_cell(bounds, cell => {
    cell.items.prefetch(0)
    cell.items.prefetch(cell.items.size - 1)
  })
}

// How many items a search at this point would look at.
internal inline fn Grid.count_at(self, point: Point) -> Int {
  var count = 0
  @each_cell(point.square(0), cell => { count += cell.items.size })
  count
}
