// Finds the walls near a lamp, or across a ray.
import ./beam as beams { Mount, Stance }
import ./geometry { Distance, Extent, Point, Vector, Wall, fine, max_pixels, stops_within_bounds }
import ./grid { Grid, count_fits, owned_count }
import ./plain { branch_to, stance_among }
import ./rect { Rect }
import ./sight as sights { Sight, worst_sight }

const finest_cell = 128

// A wall in half the memory, since searches mostly wait for that.
type Packed { from_x: Narrow, from_y: Narrow, to_x: Narrow, to_y: Narrow }
type Narrow = i32 where -max_pixels * fine <= it <= max_pixels * fine

fn Packed.new(wall: Wall) -> Packed {
  Packed {
    from_x: i32(wall.from.fine_x),
    from_y: i32(wall.from.fine_y),
    to_x: i32(wall.to.fine_x),
    to_y: i32(wall.to.fine_y),
  }
}

inline fn Packed.wall(self) -> Wall {
  Wall {
    from: Point { fine_x: @from_x, fine_y: @from_y },
    to: Point { fine_x: @to_x, fine_y: @to_y },
  }
}

internal type WallIndex {
  grid: Grid<Packed>,
  pub readonly walls: ProofOnly<List<Wall>> = proof_only([]),
}
  claim every packed: Packed {
    @grid.files(packed, packed.wall().bounds(), @walls.count_of(packed.wall()))
  }

// The size, in pixels, is where most walls are expected. It only affects the speed.
internal fn WallIndex.new(width: Extent, height: Extent) -> WallIndex {
  claim result.walls.is_empty()

  WallIndex { grid: Grid<Packed>.new(width, height, finest_cell) }
}

internal fn WallIndex.add(edit self, wall: Wall) {
  claim @walls == old @walls + [wall]

  @grid.add(Packed(wall), wall.bounds())
  @walls = proof_only(@walls + [wall])
}

// If several walls are in the same place, this removes one of them.
internal fn WallIndex.remove(edit self, wall: Wall) {
  claim (old @walls).find(wall) is some(at) and @walls == (old @walls).without(at)

  prove @grid.files(Packed(wall), wall.bounds(), @walls.count_of(wall))
  @grid.remove(Packed(wall), wall.bounds())
  prove @walls.has(wall) by { count_of_positive(@walls, wall) }
  @walls = proof_only(if @walls.find(wall) is some(at) { @walls.without(at) } else { @walls })
}

// The walls whose bounds come within `reach` of a point, in no particular order.
internal fn WallIndex.near(self, reach: Distance, point: Point) -> List<Wall> {
  claim every wall in result { @walls.has(wall) }
  claim every wall in @walls {
    if wall.has_bounds_within(reach, point)
        and not wall.bounds().overlap(point.square(reach)).is_empty() {
      result.has(wall)
    }
  }

  cells = @grid.cells(point.square(reach))
  var found = List.filled(cells.sum(cell => cell.items.size), Wall { from: point, to: point })
  var count = 0
  for done, cell in cells {
    invariant 0 <= count <= found.size
    invariant every packed: Packed {
      found[..count].count_of(packed.wall())
        == if packed.wall().has_bounds_within(reach, point) {
          owned_count(cells[..done], packed, packed.wall().bounds())
        } else {
          0
        }
    }

    for at, packed in cell.items {
      invariant every other: Packed {
        found[..count].count_of(other.wall())
          == if other.wall().has_bounds_within(reach, point) {
            owned_count(cells[..done], other, other.wall().bounds())
              + if cell.owns(other.wall().bounds()) { cell.items[..at].count_of(other) } else { 0 }
          } else {
            0
          }
      }

      spec before = found[..count]
      wall = packed.wall()
      found[count] = wall
      count += Int(cell.owns(wall.bounds()) & wall.has_bounds_within(reach, point))
      prove found[..count] == if count > before.size { before + [wall] } else { before }
    }
  }

  found.truncate(count)
  prove every wall: Wall {
    (not found.has(wall) or @walls.has(wall))
      and (found.has(wall)
        or not @walls.has(wall)
        or not wall.has_bounds_within(reach, point)
        or wall.bounds().overlap(point.square(reach)).is_empty())
  } by {
    count_fits(@grid, Packed(wall), wall.bounds(), @walls.count_of(wall))
    owned = owned_count(cells, Packed(wall), wall.bounds())
    prove owned == @walls.count_of(wall)
      or (owned == 0 and wall.bounds().overlap(point.square(reach)).is_empty())
    count_of_positive(found, wall)
  }

  found
}

// Any wall that passes the test, of those whose bounds have the point.
internal fn WallIndex.find_at(self, point: Point, fits: fn(Wall) -> Bool) -> Wall? {
  claim if result is some(wall) { fits(wall) and wall.bounds().has(point.fine_x, point.fine_y) }

  found = try @grid.find(point.square(0), packed => {
    wall = packed.wall()
    wall.bounds().has(point.fine_x, point.fine_y) and fits(wall)
  })

  found.wall()
}

internal inline fn WallIndex.prefetch(self, bounds: Rect) { @grid.prefetch(bounds) }

// Any wall that passes the test. It may overlook those that don't touch the ray.
inline fn WallIndex.find_along(self, ray: Wall, fits: fn(Wall) -> Bool) -> Wall? {
  claim if result is some(wall) {
    @walls.has(wall) and fits(wall)
  } else {
    every wall in @walls { not (wall.stops(ray) and fits(wall)) }
  }

  found = @grid.find(ray.bounds(), packed => fits(packed.wall()))
  prove every wall in @walls { found is not none or not (wall.stops(ray) and fits(wall)) } by {
    count_fits(@grid, Packed(wall), wall.bounds(), @walls.count_of(wall))
    stops_within_bounds(wall, ray)
  }

  (try found).wall()
}

// Whether any wall touches the line between two points.
internal inline fn WallIndex.blocks(self, from: Point, to: Point) -> Bool {
  claim result == @walls.any(wall => wall.stops(Wall { from, to }))

  ray = Wall { from, to }
  @find_along(ray, wall => wall.meets(ray)) is not none
}

// The same for a lamp that may be mounted. One that isn't skips the test for its own walls.
internal inline fn WallIndex.hides(self, ray: Wall, mount: Mount?) -> Bool {
  spec sight = Sight { ray, stance: stance_among(@walls, ray.from, mount) }

  claim result == @walls.any(wall => sight.is_cut_by(wall))

  if mount is some(given) { @hides_from_mount(ray, given) } else { @blocks(ray.from, ray.to) }
}

// Finding which way the mount leans takes up to two more searches, and few rays depend on it. So
// this starts by assuming the worse of the two leans.
fn WallIndex.hides_from_mount(self, ray: Wall, mount: Mount) -> Bool {
  spec sight = Sight { ray, stance: stance_among(@walls, ray.from, mount) }

  claim result == @walls.any(wall => sight.is_cut_by(wall))

  // A ray that's clear even then is clear whichever way the mount leans.
  found = @find_across(worst_sight(ray, mount)) else return false

  // A wall that the lamp isn't on cuts the ray whichever way the mount leans.
  if not found.touches(ray.from) { return true }

  // The lamp's own wall is in the way, which may only be because of the assumed lean.
  stance = mount.stance(leaning => @has_branch(leaning, ray.from))
  @find_across(Sight { ray, stance }) is not none
}

fn WallIndex.find_across(self, sight: Sight) -> Wall? {
  claim if result is some(wall) {
    @walls.has(wall) and sight.is_cut_by(wall)
  } else {
    not @walls.any(wall => sight.is_cut_by(wall))
  }

  @find_along(sight.ray, wall => sight.meets(wall))
}

fn WallIndex.has_branch(self, stance: Stance, at: Point) -> Bool {
  claim result == branch_to(@walls, at, stance.mount, stance.lean)

  @find_along(Wall { from: at, to: at }, wall => stance.has_branch(wall, at)) is not none
}
