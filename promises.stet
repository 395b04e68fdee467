// The terms that a World's claims use.
part of torchlight

// The lamps and walls that are there now.
internal spec fn World.all_lamps(self) -> [Lamp] { @slots.values.map(slot => @request(slot).lamp) }
internal spec fn World.all_walls(self) -> [Wall] { @walls.values }
internal spec fn World.ambient(self) -> Color { @lighting.buffer.ambient }

// Where a lamp is in `all_lamps`.
spec fn World.place_of(self, id: LampId) -> Int {
  if @slots.has(id.id) { @slots.position_of(id.id) } else { 0 }
}

// The light that the spec gives a probe. It depends on nothing but the three terms above.
internal spec fn World.exact_light(self, probe: Probe) -> Int {
  @ambient().level(probe.channel) + @all_lamps().sum(lamp => plain_light(lamp, @all_walls(), probe))
}

// Whether each pixel of the view has been multiplied by its own light.
internal spec fn World.shades(self, before: [u32], after: [u32], view: View) -> Bool {
  every probe: Probe {
    if view.has(probe) {
      is_shaded_at(before, after, view.pixels(), probe, @exact_light(probe))
    }
  }
}

internal spec fn World.has_size_of(self, before: World) -> Bool {
  @width() == before.width() and @height() == before.height()
}

// Whether all but the lamps are the same.
internal spec fn World.has_stage_of(self, before: World) -> Bool {
  @has_size_of(before) and @ambient() == before.ambient() and identical(@walls, before.walls)
}

// Whether all but the walls are the same.
internal spec fn World.has_lamps_of(self, before: World) -> Bool {
  @has_size_of(before)
    and @ambient() == before.ambient()
    and identical(@slots, before.slots)
    and @all_lamps() == before.all_lamps()
}

internal spec fn World.has_scene_of(self, before: World) -> Bool {
  @has_stage_of(before) and @has_lamps_of(before)
}
