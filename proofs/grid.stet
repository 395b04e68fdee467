// Why a grid's searches find each item once.
part of grid

// Whether a loop over the cells, which has come to `column` and `row`, has passed (x, y).
spec fn is_passed(cells: Rect, x: Int, y: Int, column: Int, row: Int) -> Bool {
  cells.has(x, y) and (y < row or (y == row and x < column))
}

// An item's owner is the first of its cells that the search visits.
spec fn has_passed_owner(cells: Rect, item_cells: Rect, column: Int, row: Int) -> Bool {
  both = cells.overlap(item_cells)
  not both.is_empty() and is_passed(cells, both.left, both.top, column, row)
}

spec fn Grid.has_level_for(self, bounds: Rect, levels: Int) -> Bool {
  any index in 0..min(levels, @levels.size) {
    @levels[index].shift == shift_for(bounds, @finest_shift)
  }
}

// Whether the item is only in cells under these bounds.
spec fn Grid.confines<T: Plain + Equal>(self, item: T, bounds: Rect) -> Bool {
  every level in @levels {
    every x: Int, y: Int {
      level.cell(x, y).count_of(item) == 0
        or (level.shift == shift_for(bounds, @finest_shift) and level.cells_under(bounds).has(x, y))
    }
  }
}

spec fn Level.is_clear<T: Plain + Key>(self, x: Int, y: Int, gone: Set<T>) -> Bool {
  every item: T {
    if gone.has(item) { @cell(x, y).count_of(item) == 0 }
  }
}

spec fn Level.has_cleared<T: Plain + Key>(
  self,
  gone: Set<T>,
  cleared: Set<(Shift, Int, Int)>,
) -> Bool {
  every x: Int, y: Int {
    if cleared.has((@shift, x, y)) { @is_clear(x, y, gone) }
  }
}

spec fn Level.only_lost<T: Plain + Key>(self, before: Level<T>, gone: Set<T>) -> Bool {
  every item: T, x: Int, y: Int {
    count = @cell(x, y).count_of(item)
    count == before.cell(x, y).count_of(item) or (count == 0 and gone.has(item))
  }
}

proof fn one_cell_changes<T: Plain>(before: Level<T>, after: Level<T>, column: Int, row: Int) {
  spec at = row * before.columns + column

  require after.has_shape_of(before), 0 <= column < before.columns, 0 <= row < before.rows
  require every other in 0..before.cells.size {
    other == at or identical(after.cells[other], before.cells[other])
  }

  claim identical(before.cell(column, row), before.cells[at])
    and identical(after.cell(column, row), after.cells[at])
  claim every x: Int, y: Int {
    (x == column and y == row) or identical(after.cell(x, y), before.cell(x, y))
  }
}

proof fn one_level_changes<T: Plain + Equal>(
  before: Grid<T>,
  after: Grid<T>,
  index: Int,
  item: T,
  bounds: Rect,
  count: Int,
  new_count: Int,
) {
  require 0 <= index < before.levels.size == after.levels.size,
    after.finest_shift == before.finest_shift
  require after.levels[index].shift == before.levels[index].shift
  require every other in 0..before.levels.size {
    other == index or identical(after.levels[other], before.levels[other])
  }

  spec is_its_level = before.levels[index].shift == shift_for(bounds, before.finest_shift)

  claim if before.files(item, bounds, count)
      and (new_count == count or (is_its_level and new_count >= 0 and not bounds.is_empty()))
      and after.levels[index].files(item, bounds, if is_its_level { new_count } else { 0 }) {
    after.files(item, bounds, new_count)
  }
}

proof fn shifts(position: Int, cell: Int, shift: Shift) {
  require -(1 << 32) <= position <= 1 << 32, 0 <= cell <= 1 << 30

  claim (position >= cell << shift) == (position >> shift >= cell)
}

proof fn shifting_keeps_order(a: Int, b: Int, shift: Shift) {
  require -(1 << 32) <= a <= b <= 1 << 32

  claim a >> shift <= b >> shift
}

proof fn cells_meet<T>(level: Level<T>, a: Rect, b: Rect) {
  claim a.overlap(b).is_empty() or not level.cells_under(a).overlap(level.cells_under(b)).is_empty()

  if not a.overlap(b).is_empty() {
    shifting_keeps_order(a.left, b.right - 1, level.shift)
    shifting_keeps_order(b.left, a.right - 1, level.shift)
    shifting_keeps_order(b.left, b.right - 1, level.shift)
    shifting_keeps_order(a.top, b.bottom - 1, level.shift)
  }
}

// An item that the grid lacks has no bounds in particular.
internal proof fn lacks_anywhere<T: Plain + Equal>(
  grid: Grid<T>,
  item: T,
  bounds: Rect,
  other: Rect,
) {
  claim grid.files(item, bounds, 0) == grid.files(item, other, 0)
}

internal proof fn is_once_at_point<T: Plain + Equal>(
  grid: Grid<T>,
  item: T,
  bounds: Rect,
  count: Int,
  point: Point,
) {
  require grid.files(item, bounds, count)

  claim if bounds.has(point.fine_x, point.fine_y) {
    grid.count_in(grid.depth(), point, item) == count
  }

  if bounds.has(point.fine_x, point.fine_y) {
    count_so_far(grid, item, bounds, count, point, grid.depth())
  }
}

proof fn count_so_far<T: Plain + Equal>(
  grid: Grid<T>,
  item: T,
  bounds: Rect,
  count: Int,
  point: Point,
  levels: Int,
) {
  require grid.files(item, bounds, count),
    bounds.has(point.fine_x, point.fine_y),
    0 <= levels <= grid.depth()
  decreases levels

  claim grid.count_in(levels, point, item)
    == if grid.has_level_for(bounds, levels) { count } else { 0 }

  if levels > 0 {
    count_so_far(grid, item, bounds, count, point, levels - 1)
    level = grid.levels[levels - 1]
    cells_meet(level, bounds, point.square(0))
  }
}

// A cell is a real list, so it can't have an item more times than an Int can count.
internal proof fn count_fits<T: Plain + Equal>(grid: Grid<T>, item: T, bounds: Rect, count: Int) {
  require grid.files(item, bounds, count)

  claim count <= 1 << 56

  shift = shift_for(bounds, grid.finest_shift)
  if count > 0 and grid.levels.first_where(level => level.shift == shift) is some(level) {
    cells = level.cells_under(bounds)
    prove level.cell(cells.left, cells.top).count_of(item) == count
  }
}
