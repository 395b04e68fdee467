// The terms that a World's claims use.
part of torchlight

// The lamps and walls that are there now.
internal spec fn World.all_lamps(self) -> [Lamp] { @slots.values.map(slot => @request(slot).lamp) }
internal spec fn World.all_walls(self) -> [Wall] { @walls.values }
internal spec fn World.ambient(self) -> Color { @lighting.buffer.ambient }

// Where a lamp is in `all_lamps`.
spec fn World.place_of(self, id: LampId) -> Int {
  if @slots.has(id.id) { @slots.position_of(id.id) } else { 0 }
}

// The light that the spec gives a probe. It depends on nothing but the three terms above.
internal spec fn World.exact_light(self, probe: Probe) -> Int {
  @ambient().level(probe.channel) + @all_lamps().sum(lamp => plain_light(lamp, @all_walls(), probe))
}

// Whether both lamps are there, and the first was added before the second.
internal spec fn World.is_older(self, first: LampId, second: LampId) -> Bool {
  @arrival_of(first) is some(one) and @arrival_of(second) is some(other) and one < other
}

spec fn World.arrival_of(self, id: LampId) -> Int? {
  (try @owners.get(try @slots.get(id.id))).arrival
}

// Whether the lamps that are in both have the same places in the order of adding.
internal spec fn World.keeps_order_of(self, before: World) -> Bool {
  every id: LampId {
    if @slots.has(id.id) and before.slots.has(id.id) { @arrival_of(id) == before.arrival_of(id) }
  }
}

// Whether no lamp is there twice, or comes after one that's dimmer, or is as bright and newer.
internal spec fn World.is_ranked(self, found: [LampLight]) -> Bool {
  every j in 0..found.size {
    every i in 0..j {
      (first, second) = (found[i].light.brightness(), found[j].light.brightness())
      found[i].id != found[j].id
        and (first > second or (first == second and not @is_older(found[j].id, found[i].id)))
    }
  }
}

// Whether it has each lamp that adds to the probe, and gives every listed lamp just what it adds.
internal spec fn World.lists_each_lamp(self, found: [LampLight], probe: Probe) -> Bool {
  (every lit in found {
    @lamp(lit.id) is some(lamp)
      and lit.light.level(probe.channel) == plain_light(lamp, @all_walls(), probe)
  })
    and every id: LampId {
      if @lamp(id) is some(lamp) and plain_light(lamp, @all_walls(), probe) > 0 {
        any lit in found { lit.id == id }
      }
    }
}

internal spec fn World.listed_light(self, found: [LampLight], probe: Probe) -> Int {
  @ambient().level(probe.channel) + found.sum(lit => lit.light.level(probe.channel))
}

// Whether each pixel of the view has been multiplied by its own light.
internal spec fn World.shades(self, before: [u32], after: [u32], view: View) -> Bool {
  every probe: Probe {
    if view.has(probe) {
      is_shaded_at(before, after, view.pixels(), probe, @exact_light(probe))
    }
  }
}

internal spec fn World.has_size_of(self, before: World) -> Bool {
  @width() == before.width() and @height() == before.height()
}

// Whether all but the lamps are the same.
internal spec fn World.has_setting_of(self, before: World) -> Bool {
  @has_size_of(before) and @ambient() == before.ambient() and identical(@walls, before.walls)
}

// Whether all but the walls are the same.
internal spec fn World.has_lamps_of(self, before: World) -> Bool {
  @has_size_of(before)
    and @ambient() == before.ambient()
    and identical(@slots, before.slots)
    and identical(@owners, before.owners)
    and @all_lamps() == before.all_lamps()
}

internal spec fn World.has_scene_of(self, before: World) -> Bool {
  @has_setting_of(before) and @has_lamps_of(before)
}
