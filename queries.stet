// Finds the light on one pixel.
//
// A query either reads the buffer and asks just the restless lamps, or asks every lamp in range. A
// lamp answers by its stencil if it has been swept, and otherwise by a ray. With the answer in
// hand, both routes do the same two things for later queries: they sweep any lamp that has had
// enough rays, and then tend to a crowd.
part of lighting

// About this many rays cost as much as a sweep.
const rays_for_a_sweep = 48

internal inline fn Lighting.light_at(edit self, pixel: Pixel) -> Light {
  claim @follows(old self)
  claim every probe: Probe {
    if probe.is_at(pixel) { result.level(probe.channel) == (old self).light(probe) }
  }

  if @is_buffer_quicker(pixel) and @buffer.pixel(pixel.x, pixel.y) is some(held) {
    @ask_restless_lamps(pixel, held)
  } else {
    @ask_every_lamp(pixel)
  }
}

// With no restless lamps there's nothing to compare, which saves a look at the grid.
inline fn Lighting.is_buffer_quicker(self, pixel: Pixel) -> Bool {
  @restless.is_empty()
    or (@buffer.has_pixel(pixel.x, pixel.y)
      and @has_fewer_restless_than(@grid.count_at(pixel.center())))
}

// Any search near a pixel can go through the restless list, or through the lamps that the grid has
// filed there. It costs about the same for each lamp, so the shorter one wins.
inline fn Lighting.has_fewer_restless_than(self, filed: Int) -> Bool { @restless.size < filed }

// `held` is what the buffer has for the pixel.
inline fn Lighting.ask_restless_lamps(edit self, pixel: Pixel, held: Light) -> Light {
  proved require @buffer_gives(pixel, held)

  claim @follows(old self)
  claim every probe: Probe {
    if probe.is_at(pixel) { result.level(probe.channel) == (old self).light(probe) }
  }

  near = @restless.filter(slot => @sources[slot].lamp.reaches(pixel.center()))
  prove every probe: Probe {
    if probe.is_at(pixel) {
      @light(probe) == held.level(probe.channel) + @extra_of(near, probe)
    }
  } by {
    prove every slot: Slot { near.count_of(slot) == 1 or @extra(slot, probe) == 0 } by {
      circle_facts(@lamp_at(slot), probe)
      dark_outside(@sources, @glows, slot, probe)
    }

    buffer_and_extras(self, near, probe)
  }

  if near.is_empty() { return held }
  light = @corrected(held, near, pixel)
  unswept = near.filter(slot => not @sources[slot].is_swept)
  @sweep_popular(count_rays(edit @sources, unswept))
  @tend_crowd(pixel, @grid.count_at(pixel.center()))
  light
}

// The buffer's light on a pixel, with what these lamps give now in place of what it has from them.
fn Lighting.corrected(self, held: Light, near: [Slot], pixel: Pixel) -> Light {
  claim every probe: Probe {
    if probe.is_at(pixel) {
      result.level(probe.channel) == held.level(probe.channel) + @extra_of(near, probe)
    }
  }

  var light = held
  for done, slot in near {
    invariant every probe: Probe {
      if probe.is_at(pixel) {
        light.level(probe.channel) == held.level(probe.channel) + @extra_of(near[..done], probe)
      }
    }

    source = @sources[slot]
    if source.is_at_rest() { continue }

    // The buffer has a settled lamp's glow, even one that's out of date.
    if source.stage is :settled {
      light.subtract(source.lamp.color, @share_by_stencil(slot, pixel))
    }

    share = if source.is_swept {
      @share_by_stencil(slot, pixel)
    } else {
      @share_by_ray(slot, pixel)
    }

    light.add(source.lamp.color, share)
  }

  light
}

fn Lighting.ask_every_lamp(edit self, pixel: Pixel) -> Light {
  claim @follows(old self)
  claim every probe: Probe {
    if probe.is_at(pixel) { result.level(probe.channel) == (old self).light(probe) }
  }

  (center, ambient) = (pixel.center(), @buffer.ambient)
  var light = Light { red: ambient.red, green: ambient.green, blue: ambient.blue }
  @grid.prefetch(center.square(0))
  @walls.prefetch(center.square(0))
  (swept_count, unswept_count, filed) = @list_lamps_on(center)
  (swept, unswept) = (@swept_lamps[..swept_count], @unswept_lamps[..unswept_count])

  // A query mostly waits for memory, so it asks for all that it can before it reads any.
  for slot in swept {
    @glows[slot].area.prefetch(pixel.x / tile_width, pixel.y / tile_height)
  }

  var rays = nowhere
  for slot in unswept {
    rays = rays.around(Wall { from: @sources[slot].lamp.at, to: center }.bounds())
  }

  if not unswept.is_empty() { @walls.prefetch(rays) }
  for done, slot in swept {
    invariant every probe: Probe {
      if probe.is_at(pixel) {
        light.level(probe.channel) == ambient.level(probe.channel) + @light_of(swept[..done], probe)
      }
    }

    light.add(@sources[slot].lamp.color, @share_by_stencil(slot, pixel))
  }

  for done, slot in unswept {
    invariant every probe: Probe {
      if probe.is_at(pixel) {
        light.level(probe.channel)
          == ambient.level(probe.channel)
            + @light_of(swept, probe)
            + @light_of(unswept[..done], probe)
      }
    }

    light.add(@sources[slot].lamp.color, @share_by_ray(slot, pixel))
  }

  prove every probe: Probe {
    if probe.is_at(pixel) { light.level(probe.channel) == (old self).light(probe) }
  } by {
    lamps_on_pixel(self, swept, unswept, probe)
  }

  @sweep_popular(count_rays(edit @sources, unswept))
  @tend_crowd(pixel, filed)
  light
}

// What one lamp adds to a pixel.
internal data SlotLight { slot: Slot, light: Light }

// The lamps that add anything to a pixel, in no particular order. The buffer can't tell them apart,
// so this always asks each lamp in range.
internal fn Lighting.lights_on(edit self, pixel: Pixel) -> List<SlotLight> {
  claim @follows(old self)
  claim every lit in result {
    lit.light != no_light and (old self).lamp_at(lit.slot).radius > 0
  }

  claim every slot: Slot { times_listed(result, slot) <= 1 }
  claim every probe: Probe {
    if probe.is_at(pixel) { (old self).lists_light(result, probe) }
  }

  (swept_count, unswept_count, _) = @list_lamps_on(pixel.center())
  (swept, unswept) = (@swept_lamps[..swept_count], @unswept_lamps[..unswept_count])
  var found = List<SlotLight>()
  for done, slot in swept {
    invariant @has_listed(found, swept[..done], pixel)

    proof count_of_positive(swept, slot)
    @push_light(edit found, slot, @share_by_stencil(slot, pixel))
  }

  for done, slot in unswept {
    invariant @has_listed(found, swept + unswept[..done], pixel)

    proof count_of_positive(unswept, slot)
    @push_light(edit found, slot, @share_by_ray(slot, pixel))
  }

  prove every slot: Slot { times_listed(found, slot) <= 1 }
  prove every probe: Probe {
    if probe.is_at(pixel) { (old self).lists_light(found, probe) }
  } by {
    lamps_on_pixel(old self, swept, unswept, probe)
    prove every slot: Slot {
      @light_from(slot, probe) == 0 or times_listed(found, slot) == 1
    } by {
      circle_facts(@lamp_at(slot), probe)
      dark_outside(@sources, @glows, slot, probe)
    }
  }

  @sweep_popular(count_rays(edit @sources, unswept))
  found
}

inline fn Lighting.push_light(self, edit found: List<SlotLight>, slot: Slot, share: u16) {
  var light = no_light
  light.add(@sources[slot].lamp.color, share)
  if light != no_light { found.push(SlotLight { slot, light }) }
}

inline fn Lighting.share_by_stencil(self, slot: Slot, pixel: Pixel) -> u16 {
  proved require @is_swept(slot) or source_at(@sources, slot).stage is :settled

  claim every probe: Probe {
    if probe.is_at(pixel) {
      @lamp_at(slot).color.faded(probe.channel, result) == glow_light(@sources, @glows, slot, probe)
    }
  } by {
    light_by_area(@glows[slot], @lamp_at(slot), probe)
  }

  @sources[slot].lamp.share_at(pixel.center()) * u16(Int(@glows[slot].area.has(pixel.x, pixel.y)))
}

inline fn Lighting.share_by_ray(self, slot: Slot, pixel: Pixel) -> u16 {
  claim every probe: Probe {
    if probe.is_at(pixel) {
      @lamp_at(slot).color.faded(probe.channel, result)
        == plain_light(@lamp_at(slot), @runs(), probe)
    }
  } by {
    circle_facts(@lamp_at(slot), probe)
  }

  (lamp, center) = (@sources[slot].lamp, pixel.center())
  ray = Wall { from: lamp.at, to: center }
  if not lamp.faces(center) or @walls.hides(ray, lamp.mount) { 0 } else { lamp.share_at(center) }
}

// Counts a ray for each of these lamps, and returns those that have had enough to be worth a sweep.
// It's only given the sources, so that the slots can be borrowed from the same Lighting.
inline fn count_rays(edit sources: List<Source>, slots: [Slot]) -> List<Slot> {
  proved require are_distinct(slots)

  claim are_distinct(result) and differ_only_in_rays(old sources, sources)
  claim every buffer: LightBuffer, glows: List<Glow> {
    if is_balanced(buffer, [], old sources, glows) { is_balanced(buffer, [], sources, glows) }
  } by {
    marks_dont_count(buffer, old sources, sources, glows)
  }

  var popular = List<Slot>()
  for done, slot in slots {
    invariant every other: Slot { popular.count_of(other) <= slots[..done].count_of(other) }

    sources[slot].rays += 1
    if sources[slot].rays == rays_for_a_sweep { popular.push(slot) }
  }

  popular
}

inline fn Lighting.sweep_popular(edit self, popular: [Slot]) {
  proved require are_distinct(popular)

  claim @follows(old self)

  if not popular.is_empty() { @sweep(popular) }
}

// Puts the lamps whose circles have the point at the start of `swept_lamps` and `unswept_lamps`,
// and returns how many are in each, and how many the grid has filed there. It counts where it might
// branch, since that can't be predicted.
inline fn Lighting.list_lamps_on(edit self, point: Point) -> (Size, Size, Int) {
  claim identical(self, Lighting {
    ..old self,
    swept_lamps: @swept_lamps,
    unswept_lamps: @unswept_lamps,
  })

  claim result.0 <= @swept_lamps.size and result.1 <= @unswept_lamps.size
  claim @lists_lamps_on(point, @swept_lamps[..result.0], @unswept_lamps[..result.1])

  var swept: Size = 0, unswept: Size = 0, filed = 0
  for level in 0..@grid.depth() {
    invariant swept <= @swept_lamps.size and unswept <= @unswept_lamps.size
    invariant every slot: Slot {
      is_sorted_out(
        source_at(@sources, slot),
        point,
        @grid.count_in(level, point, slot),
        @swept_lamps[..swept].count_of(slot),
        @unswept_lamps[..unswept].count_of(slot),
      )
    }

    slots = @grid.items_at(level, point)
    filed += slots.size
    spec listed = (@swept_lamps[..swept], @unswept_lamps[..unswept])
    @swept_lamps.grow_to(swept + slots.size, 0)
    @unswept_lamps.grow_to(unswept + slots.size, 0)
    prove @swept_lamps[..swept] == listed.0 and @unswept_lamps[..unswept] == listed.1
    for done, slot in slots {
      invariant swept <= @swept_lamps.size and unswept <= @unswept_lamps.size
      invariant every other: Slot {
        is_sorted_out(
          source_at(@sources, other),
          point,
          @grid.count_in(level, point, other) + slots[..done].count_of(other),
          @swept_lamps[..swept].count_of(other),
          @unswept_lamps[..unswept].count_of(other),
        )
      }

      spec (some_swept, some_unswept) = (@swept_lamps[..swept], @unswept_lamps[..unswept])
      source = @sources[slot]
      is_near = source.lamp.reaches(point)
      (@swept_lamps[swept], @unswept_lamps[unswept]) = (slot, slot)
      swept += Int(is_near & source.is_swept)
      unswept += Int(is_near & (not source.is_swept))
      prove @swept_lamps[..swept]
        == if is_near and source.is_swept { some_swept + [slot] } else { some_swept }
      prove @unswept_lamps[..unswept]
        == if is_near and not source.is_swept { some_unswept + [slot] } else { some_unswept }
    }
  }

  prove every slot: Slot {
    not @lamp_at(slot).reaches(point) or @grid.count_in(@grid.depth(), point, slot) == 1
  } by {
    lamp = @lamp_at(slot)
    prove is_filed(@grid, slot, lamp)
    is_inside_square(point.fine_x - lamp.at.fine_x, point.fine_y - lamp.at.fine_y, lamp.reach())
    is_once_at_point(@grid, slot, lamp.bounds(), Int(lamp.radius > 0), point)
  }

  (swept, unswept, filed)
}
