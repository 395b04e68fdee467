// Which walls come between a lamp and a point. It's only a mounted lamp's own walls that need care.
import ./beam as beams { Mount, arms_length_is_ignored, signs_of }
import ./geometry { Point, Wall, parts_stop_the_same, side_of, stops_either_way }

part proofs/sight

// The line from a lamp to a point, with that lamp's mount.
internal data Sight { ray: Wall, mount: Mount? }

// A wall that a mounted lamp is on touches all its rays, but only cuts those that go behind it.
internal spec fn Sight.is_cut_by(self, wall: Wall) -> Bool {
  opaque

  claim if result { wall.stops(@ray) }
  claim if @mount is none or not wall.has(@ray.from) { result == wall.stops(@ray) }

  if @mount is some(mount) and wall.has(@ray.from) {
    mount.is_shaded_by(wall, @ray.from, @ray.to.seen_from(@ray.from))
  } else {
    wall.stops(@ray)
  }
}

internal inline fn Sight.meets(self, wall: Wall) -> Bool {
  claim result == @is_cut_by(wall)

  if not wall.meets(@ray) { return false }
  mount = @mount else return true
  not wall.touches(@ray.from) or mount.is_shaded_by(wall, @ray.from, @ray.to.seen_from(@ray.from))
}
