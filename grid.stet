// Finds the walls or lamps near a place without looking at all of them.
//
// It's a stack of levels, each with cells twice as wide as the last. An item is filed under every
// cell that its bounds touch, in the finest level where that's only a few. Bounds are in fine
// units.
import ./geometry { Extent, Point, fine, max_pixels }
import ./rect { Rect, rows_are_apart }

part level, proofs/grid

// An item can be this many cells long.
const most_cells = 4

// A cell with fewer items is cheaper to filter again than to keep track of.
const crowded = 32

const max_shift = 31

type Shift = Int where 0 <= it <= max_shift
type CellCount = Int where 1 <= it <= max_pixels * fine + 1
type Length = Int where 0 <= it <= max_pixels * fine

// A level is only made when it's first needed.
internal type Grid<T> { width: Length, height: Length, finest_shift: Shift, levels: List<Level<T>> }
  claim every shift in @finest_shift..=max_shift { level_fits(shift, @width, @height) }
  claim every j in 0..@levels.size {
    every i in 0..j { @levels[i].shift != @levels[j].shift }
  }

// Whether the grid has the item `count` times, all with these bounds.
internal spec fn Grid.files<T: Plain + Equal>(self, item: T, bounds: Rect, count: Int) -> Bool {
  opaque

  claim not result or count >= 0

  shift = shift_for(bounds, @finest_shift)
  count >= 0
    and (count == 0 or (not bounds.is_empty() and any level in @levels { level.shift == shift }))
    and every level in @levels {
      level.files(item, bounds, if level.shift == shift { count } else { 0 })
    }
}

internal spec fn Grid.keeps<T: Plain + Equal>(self, before: Grid<T>, item: T) -> Bool {
  every bounds: Rect, count: Int {
    if before.files(item, bounds, count) { @files(item, bounds, count) }
  }
}

// These are in pixels, and only affect the speed. The size is where most items are expected. A vast
// grid gets coarser cells than it asks for, so that its levels fit.
internal fn Grid.new<T: Plain + Equal>(
  width: Extent,
  height: Extent,
  finest_cell: Extent,
) -> Grid<T> {
  require finest_cell > 0

  claim every item: T, bounds: Rect { result.files(item, bounds, 0) }

  wanted = (finest_cell * fine - 1).bit_width()
  var finest_shift: Shift = max_shift
  while finest_shift > wanted and level_fits(finest_shift - 1, width * fine, height * fine) {
    finest_shift -= 1
  }

  Grid { width: width * fine, height: height * fine, finest_shift, levels: [] }
}

fn shift_for(bounds: Rect, finest_shift: Shift) -> Int {
  cell = max(max(bounds.width(), bounds.height()) / most_cells, 1)
  max((cell - 1).bit_width(), finest_shift)
}

fn Grid.level_for<T: Plain + Equal>(edit self, bounds: Rect) -> Size {
  claim result < @levels.size and @levels[result].shift == shift_for(bounds, @finest_shift)
  claim @finest_shift == old @finest_shift
  claim every item: T { @keeps(old self, item) }

  shift = shift_for(bounds, @finest_shift)
  if @levels.find_where(level => level.shift == shift) is some(index) { return index }
  @levels.push(Level<T>.new(shift, @width, @height))
  @levels.size - 1
}

// Whether an item can move from one place to the other without being filed again.
internal fn Grid.has_same_cells<T: Plain + Equal>(edit self, before: Rect, after: Rect) -> Bool {
  claim every item: T { @keeps(old self, item) }
  claim not result or before.width() == after.width()
  claim every item: T, count: Int {
    if result and @files(item, before, count) { @files(item, after, count) }
  }

  if (before.width(), before.height()) != (after.width(), after.height()) { return false }
  index = @level_for(before)
  @levels[index].cells_under(before) == @levels[index].cells_under(after)
}

internal fn Grid.add<T: Plain + Equal>(edit self, item: T, bounds: Rect) {
  proved require not bounds.is_empty()

  claim every other: T { other == item or @keeps(old self, other) }
  claim every count: Int {
    if (old self).files(item, bounds, count) { @files(item, bounds, count + 1) }
  }

  index = @level_for(bounds)
  spec before = self
  @levels[index].file(item, bounds, true)
  prove every other: T, place: Rect, count: Int {
    if before.files(other, place, count) and (other != item or place == bounds) {
      @files(other, place, count + Int(other == item))
    }
  } by {
    one_level_changes(before, self, index, other, place, count, count + Int(other == item))
  }
}

// If the item was added several times, this removes one of them.
internal fn Grid.remove<T: Plain + Equal>(edit self, item: T, bounds: Rect) {
  proved require not bounds.is_empty()

  claim every other: T { other == item or @keeps(old self, other) }
  claim every count: Int {
    if (old self).files(item, bounds, count) { @files(item, bounds, count - 1) }
  }

  index = @level_for(bounds)
  spec before = self
  @levels[index].file(item, bounds, false)
  prove every other: T, place: Rect, count: Int {
    if before.files(other, place, count) and (other != item or place == bounds) {
      @files(other, place, count - Int(other == item))
    }
  } by {
    cells = @levels[index].cells_under(bounds)
    cells_meet(@levels[index], bounds, bounds)
    prove @levels[index].cell(cells.left, cells.top).count_of(other) >= 0
  }
}

// Removes many items, which had these bounds. A crowded cell is only filtered once.
internal fn Grid.remove_all<T: Plain + Key + Equal>(edit self, all_bounds: [Rect], gone: Set<T>) {
  claim every item: T { gone.has(item) or @keeps(old self, item) }
  claim every item: T, bounds: Rect, count: Int {
    if gone.has(item) and all_bounds.has(bounds) and (old self).files(item, bounds, count) {
      @files(item, bounds, 0)
    }
  }

  var cleared = Set<(Shift, Int, Int)>()
  for done, bounds in all_bounds {
    invariant @finest_shift == old @finest_shift
    invariant every j in 0..@levels.size {
      every i in 0..j { @levels[i].shift != @levels[j].shift }
    }

    invariant every level in @levels { level.has_cleared(gone, cleared) }
    invariant every item: T { gone.has(item) or @keeps(old self, item) }
    invariant every item: T, place: Rect, count: Int {
      if gone.has(item) and (old self).files(item, place, count) {
        @confines(item, place) and (not all_bounds[..done].has(place) or @files(item, place, 0))
      }
    }

    shift = shift_for(bounds, @finest_shift)
    index = @levels.find_where(level => level.shift == shift) else continue
    spec before = self
    @levels[index].clear(bounds, gone, edit cleared)
    prove every item: T, place: Rect, count: Int {
      if before.files(item, place, count) and (count == 0 or not gone.has(item)) {
        @files(item, place, count)
      }
    } by {
      one_level_changes(before, self, index, item, place, count, count)
    }

    prove every item: T, place: Rect {
      if before.confines(item, place) { @confines(item, place) }
    }

    prove every item: T {
      if gone.has(item) and @confines(item, bounds) { @files(item, bounds, 0) }
    }
  }
}

// An item can be in several of the cells that a search visits. Just one of them `owns` it.
internal type Cell<T> { pub readonly items: [T], left: Int, top: Int }

internal inline fn Cell.owns(self, bounds: Rect) -> Bool {
  (bounds.left >= @left) & (bounds.top >= @top)
}

internal spec fn owned_count<T: Plain + Equal>(cells: [Cell<T>], item: T, bounds: Rect) -> Int {
  cells.sum(cell => if cell.owns(bounds) { cell.items.count_of(item) } else { 0 })
}

// The cells that the bounds touch, apart from empty ones.
internal fn Grid.cells<T: Plain + Equal>(self, bounds: Rect) -> List<Cell<T>> {
  from self

  claim every item: T, place: Rect, count: Int {
    if @files(item, place, count) {
      owned = owned_count(result, item, place)
      owned == count or (owned == 0 and place.overlap(bounds).is_empty())
    }
  }

  var found = List<Cell<T>>()
  for done, level in @levels {
    invariant every item: T, place: Rect, count: Int {
      if @files(item, place, count) {
        owned = owned_count(found, item, place)
        if @has_level_for(place, done) {
          owned == count or (owned == 0 and place.overlap(bounds).is_empty())
        } else {
          owned == 0
        }
      }
    }

    prove every place: Rect {
      place.overlap(bounds).is_empty()
        or not level.cells_under(place).overlap(level.cells_under(bounds)).is_empty()
    } by {
      cells_meet(level, place, bounds)
    }

    level.list_cells(bounds, edit found)
  }

  found
}

// Any item that fits, from the cells that the bounds touch.
internal inline fn Grid.find<T: Plain + Equal>(self, bounds: Rect, fits: fn(T) -> Bool) -> T? {
  claim if result is some(item) {
    fits(item) and every place: Rect { not @files(item, place, 0) }
  } else {
    every item: T, place: Rect, count: Int {
      if @files(item, place, count) and count > 0 and not place.overlap(bounds).is_empty() {
        not fits(item)
      }
    }
  }

  for done, level in @levels {
    invariant every item: T, place: Rect, count: Int {
      if @files(item, place, count)
          and count > 0
          and not place.overlap(bounds).is_empty()
          and @has_level_for(place, done) {
        not fits(item)
      }
    }

    if level.find(bounds, item => fits(item)) is some(item) { return item }
    prove every item: T, place: Rect, count: Int {
      if level.files(item, place, count) and count > 0 and not place.overlap(bounds).is_empty() {
        not fits(item)
      }
    } by {
      cells_meet(level, place, bounds)
      both = level.cells_under(place).overlap(level.cells_under(bounds))
      prove level.cell(both.left, both.top).count_of(item) > 0
    }
  }

  none
}

internal fn Grid.depth(self) -> Size { @levels.size }

// The items in one level's cell at a point.
internal inline fn Grid.items_at(self, level: Size, point: Point) -> [T] {
  require level < @depth()

  claim result == @cell_at(level, point)

  cells = @levels[level].cells_under(point.square(0))
  @levels[level].items(cells.left, cells.top)
}

internal spec fn Grid.cell_at(self, level: Int, point: Point) -> [T] {
  opaque

  require 0 <= level < @depth()

  cells = @levels[level].cells_under(point.square(0))
  @levels[level].cell(cells.left, cells.top)
}

// How many times the item is at a point, in the first few levels.
internal spec fn Grid.count_in<T: Plain + Equal>(self, levels: Int, point: Point, item: T) -> Int {
  require 0 <= levels <= @depth()
  decreases levels

  if levels == 0 {
    0
  } else {
    @count_in(levels - 1, point, item) + @cell_at(levels - 1, point).count_of(item)
  }
}

internal inline fn Grid.prefetch(self, bounds: Rect) {
  for level in @levels {
    cells = level.cells_under(bounds)
    for row in cells.top..cells.bottom {
      for column in cells.left..cells.right {
        items = level.items(column, row)
        items.prefetch(0)
        items.prefetch(items.size - 1)
      }
    }
  }
}

// How many items a search at this point would look at.
internal inline fn Grid.count_at(self, point: Point) -> Int {
  var count = 0
  for level in 0..@depth() { count += @items_at(level, point).size }
  count
}

// Whether any of those passes the test.
internal inline fn Grid.has_any_at(self, point: Point, fits: fn(T) -> Bool) -> Bool {
  for level in 0..@depth() {
    if @items_at(level, point).any(item => fits(item)) { return true }
  }

  false
}
