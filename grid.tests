fn Grid.cell_count(self) -> Int { @levels.sum(level => level.cells.size) }

// A cell takes 24 bytes.
test "one small lamp in a vast world doesn't take hundreds of megabytes" {
  var grid = Grid<Int>.new(1 << 17, 1 << 17, 32)
  grid.add(0, Point(120, 100).square(50 * fine))
  expect 24 * grid.cell_count() < 100_000_000
}
