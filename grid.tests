import random
import tasks

fn Grid.cell_count(self) -> Int { @levels.sum(level => level.cells.size) }

// A cell takes 24 bytes.
test "one small lamp in a vast world doesn't take hundreds of megabytes" {
  var grid = Grid<Int>.new(1 << 17, 1 << 17, 32)
  grid.add(0, Point(120, 100).square(50 * fine))
  expect 24 * grid.cell_count() < 100_000_000
}

fn finest_cell_of(width: Extent, height: Extent) -> Int {
  (1 << Grid<Int>.new(width, height, 32).finest_shift) / fine
}

// Only a world that's vast both ways gets coarser cells.
test finest_cell_of {
  0, 0                   => 32
  32_000, 32_000         => 32
  max_pixels, 900        => 32
  60_000, 60_000         => 64
  max_pixels, max_pixels => 1024
}

test "a search inside the world never looks at what's far outside it" {
  var grid = Grid<Int>.new(320, 200, 32)
  for x in [-900.0, 0.0, 319.0, 900.0] {
    for y in [-900.0, 900.0] {
      grid.add(0, Point(x, y).square(150 * fine))
      grid.add(0, Point(y, x).square(10 * fine))
    }
  }

  expect grid.count_at(Point(each(0.0, 319.9), each(0.0, 199.9))) == 0
}

// The cells take 0.4 MB, and the swarm 8 KB in each that it's in. Other items may stay put in the
// cells that it passes through.
test "wherever a swarm has been, a grid only takes memory for where it is" (seed: u64) {
  var rng = random.new(seed)
  (reach, has_residents, leaves_together) = (rng.below(16), rng.chance(0.5), rng.chance(0.5))
  places = List.filled_by(100, _ => {
    Point(F64(rng.below(4096)), F64(rng.below(4096))).square(reach * fine)
  })

  tasks.isolated(limits: tasks.Limits { memory: 800 << 10 }, () => {
    var grid = Grid<[Int; 32]>.new(4096, 4096, 32)
    swarm = List.filled_by(32, n => [n; 32])
    for place in places {
      if has_residents { grid.add([-1; 32], place) }
      for item in swarm { grid.add(item, place) }
      if leaves_together {
        grid.remove_all([place], Set.of(swarm))
      } else {
        for item in swarm { grid.remove(item, place) }
      }
    }
  })
}
