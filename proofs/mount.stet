// Why only directions matter to what a mounted lamp's own wall hides.
part of beam

internal spec fn signs_of(way: Vector) -> Vector { Vector { x: way.x.sign(), y: way.y.sign() } }

internal proof fn arms_length_is_ignored(mount: Mount, arm: Vector) {
  require arm.x == 0 or arm.y == 0

  claim every offset: Vector {
    mount.is_parted(arm, offset) == mount.is_parted(signs_of(arm), offset)
  }
}

internal proof fn level_row_has_two_ways(mount: Mount, wall: Wall, at: Point, offset: Vector) {
  require offset.y == 0

  claim mount.is_shaded_by(wall, at, offset)
    == mount.is_shaded_by(wall, at, Vector { x: if offset.x < 0 { -1 } else { 1 }, y: 0 })
}
