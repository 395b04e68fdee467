// One level of a grid, whose cells are all the same size.
part of grid

// However large the world is, a level has no more cells than this, which take 25 MB.
const max_level_size = 1027 * 1027

// A cell is 1 << shift wide. The outermost cells hold everything that's beyond them, so they're a
// ring outside the world, where a search inside it never looks.
type Level<T> { shift: Shift, columns: CellCount, rows: CellCount, cells: List<List<T>> }
  where cells.size == columns * rows
  claim @cells.size <= max_level_size

inline fn Level.cells_under(self, bounds: Rect) -> Rect {
  Rect {
    left: min(max((bounds.left >> @shift) + 1, 0), @columns - 1),
    top: min(max((bounds.top >> @shift) + 1, 0), @rows - 1),
    right: min(max(((bounds.right - 1) >> @shift) + 1, 0), @columns - 1) + 1,
    bottom: min(max(((bounds.bottom - 1) >> @shift) + 1, 0), @rows - 1) + 1,
  }
}

spec fn Level.cell(self, column: Int, row: Int) -> [T] {
  opaque

  if 0 <= column < @columns and 0 <= row < @rows {
    @cells.get(row * @columns + column) else []
  } else {
    []
  }
}

// Whether the item is `count` times in each cell under the bounds, and in no other.
spec fn Level.files<T: Plain + Equal>(self, item: T, bounds: Rect, count: Int) -> Bool {
  every column: Int, row: Int {
    @cell(column, row).count_of(item)
      == if @cells_under(bounds).has(column, row) { count } else { 0 }
  }
}

spec fn Level.has_shape_of(self, other: Level<T>) -> Bool {
  @shift == other.shift and @columns == other.columns and @rows == other.rows
}

fn level_fits(shift: Shift, width: Length, height: Length) -> Bool {
  ((width >> shift) + 3) * ((height >> shift) + 3) <= max_level_size
}

fn Level.new<T: Plain>(shift: Shift, width: Length, height: Length) -> Level<T> {
  proved require level_fits(shift, width, height)

  claim result.shift == shift
  claim every column: Int, row: Int { result.cell(column, row).is_empty() }

  (columns, rows) = ((width >> shift) + 3, (height >> shift) + 3)
  Level { shift, columns, rows, cells: List.filled(columns * rows, List<T>()) }
}

inline fn Level.items(self, column: Int, row: Int) -> [T] {
  proved require 0 <= column < @columns and 0 <= row < @rows

  claim result == @cell(column, row)

  @cells[row * @columns + column]
}

// Adds the item to each cell under the bounds, or takes one of it from each.
inline fn Level.file<T: Plain + Equal>(edit self, item: T, bounds: Rect, is_added: Bool) {
  spec change = if is_added { 1 } else { -1 }

  claim @has_shape_of(old self)
  claim every other: T, column: Int, row: Int {
    @cell(column, row).count_of(other)
      == (old self).cell(column, row).count_of(other)
        + if other == item and @cells_under(bounds).has(column, row) { change } else { 0 }
  }

  cells = @cells_under(bounds)
  for row in cells.top..cells.bottom {
    invariant every other: T, x: Int, y: Int {
      @cell(x, y).count_of(other)
        == (old self).cell(x, y).count_of(other)
          + if other == item and is_passed(cells, x, y, cells.left, row) { change } else { 0 }
    }

    for column in cells.left..cells.right {
      invariant every other: T, x: Int, y: Int {
        @cell(x, y).count_of(other)
          == (old self).cell(x, y).count_of(other)
            + if other == item and is_passed(cells, x, y, column, row) { change } else { 0 }
      }

      spec before = self
      at = row * @columns + column
      file_in(edit @cells[at], item, is_added)
      proof one_cell_changes(before, self, column, row)
    }
  }
}

inline fn file_in<T: Plain + Equal>(edit cell: List<T>, item: T, is_added: Bool) {
  claim every other: T {
    cell.count_of(other)
      == (old cell).count_of(other) + if other != item { 0 } else if is_added { 1 } else { -1 }
  }

  if is_added { return cell.push(item) }
  cell.swap_remove(cell.find(item) else panic("only an item that was added is removed"))
  give_back_room(edit cell, cell.size + 1)
}

// A cell shrinks as it drops below each power of two, so it keeps no room for a crowd that's gone.
inline fn give_back_room<T>(edit cell: List<T>, size_before: Int) {
  claim identical(cell, old cell)

  if cell.size.bit_width() < size_before.bit_width() { cell.shrink_to_fit() }
}

// Clears what's gone from the cells under the bounds. `cleared` has crowded cells that are clear.
inline fn Level.clear<T: Plain + Key>(
  edit self,
  bounds: Rect,
  gone: Set<T>,
  edit cleared: Set<(Shift, Int, Int)>,
) {
  proved require @has_cleared(gone, cleared)

  claim @has_shape_of(old self) and @has_cleared(gone, cleared) and @only_lost(old self, gone)
  claim every place in cleared { place.0 == @shift or (old cleared).has(place) }
  claim every x: Int, y: Int {
    if @cells_under(bounds).has(x, y) { @is_clear(x, y, gone) }
  }

  cells = @cells_under(bounds)
  for row in cells.top..cells.bottom {
    invariant @has_shape_of(old self) and @cells.size == old @cells.size
    invariant @has_cleared(gone, cleared) and @only_lost(old self, gone)
    invariant every place in cleared { place.0 == @shift or (old cleared).has(place) }
    invariant every x: Int, y: Int {
      if is_passed(cells, x, y, cells.left, row) { @is_clear(x, y, gone) }
    }

    for column in cells.left..cells.right {
      invariant @has_shape_of(old self) and @cells.size == old @cells.size
      invariant @has_cleared(gone, cleared) and @only_lost(old self, gone)
      invariant every place in cleared { place.0 == @shift or (old cleared).has(place) }
      invariant every x: Int, y: Int {
        if is_passed(cells, x, y, column, row) { @is_clear(x, y, gone) }
      }

      spec before = self
      at = row * @columns + column
      if @cells[at].size < crowded or cleared.add((@shift, column, row)) {
        drop_gone(edit @cells[at], gone)
        proof one_cell_changes(before, self, column, row)
      }
    }
  }
}

inline fn drop_gone<T: Plain + Key>(edit cell: List<T>, gone: Set<T>) {
  claim every item: T {
    cell.count_of(item) == if gone.has(item) { 0 } else { (old cell).count_of(item) }
  }

  size = cell.size
  cell.retain(item => not gone.has(item))
  give_back_room(edit cell, size)
}

// Lists the cells under the bounds that have any items.
inline fn Level.list_cells<T: Plain + Equal>(self, bounds: Rect, edit found: List<Cell<T>>) {
  from self

  claim every item: T, place: Rect, count: Int {
    if @files(item, place, count) {
      owned_count(found, item, place)
        == owned_count(old found, item, place)
          + if @cells_under(place).overlap(@cells_under(bounds)).is_empty() { 0 } else { count }
    }
  }

  cells = @cells_under(bounds)
  for row in cells.top..cells.bottom {
    invariant every item: T, place: Rect, count: Int {
      if @files(item, place, count) {
        owned_count(found, item, place)
          == owned_count(old found, item, place)
            + if has_passed_owner(cells, @cells_under(place), cells.left, row) { count } else { 0 }
      }
    }

    top = if row == cells.top { Int.min_value() } else { (row - 1) << @shift }
    for column in cells.left..cells.right {
      invariant every item: T, place: Rect, count: Int {
        if @files(item, place, count) {
          owned_count(found, item, place)
            == owned_count(old found, item, place)
              + if has_passed_owner(cells, @cells_under(place), column, row) { count } else { 0 }
        }
      }

      left = if column == cells.left { Int.min_value() } else { (column - 1) << @shift }
      cell = Cell { items: @items(column, row), left, top }
      prove every place: Rect {
        cell.owns(place)
          == ((column == cells.left or @cells_under(place).left >= column)
            and (row == cells.top or @cells_under(place).top >= row))
      } by {
        if column > 0 { shifts(place.left, column - 1, @shift) }
        if row > 0 { shifts(place.top, row - 1, @shift) }
      }

      if cell.items.is_empty() { continue }
      cell.items.prefetch(0)
      found.push(cell)
    }
  }
}

inline fn Level.find<T: Plain + Equal>(self, bounds: Rect, fits: fn(T) -> Bool) -> T? {
  claim if result is some(item) {
    fits(item) and any x: Int, y: Int { @cell(x, y).count_of(item) > 0 }
  } else {
    every x: Int, y: Int {
      if @cells_under(bounds).has(x, y) { not @cell(x, y).any(item => fits(item)) }
    }
  }

  cells = @cells_under(bounds)
  for row in cells.top..cells.bottom {
    for column in cells.left..cells.right {
      invariant every x: Int, y: Int {
        if is_passed(cells, x, y, column, row) { not @cell(x, y).any(item => fits(item)) }
      }

      if @items(column, row).first_where(item => fits(item)) is some(item) { return item }
    }
  }

  none
}
