// The terms that Lighting's claims use, to say what it keeps and what light that adds up to.
part of lighting

const dark_source = Source {
  lamp: Lamp { at: Point { fine_x: 0, fine_y: 0 }, radius: 0, color: black },
}

// A slot that hasn't been opened counts as a lamp of radius 0.
spec fn source_at(sources: [Source], slot: Int) -> Source { sources.get(slot) else dark_source }

spec fn Source.has_circle_over(self, probe: Probe) -> Bool {
  is_in_circle(probe, @lamp.at, @lamp.radius)
}

internal spec fn Lighting.size(self) -> Int { @sources.size }
internal spec fn Lighting.lamp_at(self, slot: Int) -> Lamp { source_at(@sources, slot).lamp }
internal spec fn Lighting.is_swept(self, slot: Int) -> Bool { source_at(@sources, slot).is_swept }
internal spec fn Lighting.runs(self) -> [Wall] { @walls.walls }

internal spec fn Lighting.has(self, probe: Probe) -> Bool {
  probe.x < @buffer.width and probe.y < @buffer.height
}

spec fn glow_light(sources: [Source], glows: [Glow], slot: Int, probe: Probe) -> Int {
  glow = glows.get(slot) else return 0
  glow.light(source_at(sources, slot).lamp.color, probe)
}

spec fn settled_part(sources: [Source], glows: [Glow], slot: Int, probe: Probe) -> Int {
  if source_at(sources, slot).stage is :settled {
    glow_light(sources, glows, slot, probe)
  } else {
    0
  }
}

spec fn settled_light(sources: [Source], glows: [Glow], probe: Probe) -> Int {
  opaque

  range_list(0, sources.size).sum(slot => settled_part(sources, glows, slot, probe))
}

// Each pixel that's held has exactly the settled lamps' light, once the strokes are painted.
spec fn is_balanced(
  buffer: LightBuffer,
  strokes: [Stroke],
  sources: [Source],
  glows: [Glow],
) -> Bool {
  opaque

  every probe: Probe {
    if buffer.has(probe) {
      buffer.level(probe) + change_by(strokes, probe) == settled_light(sources, glows, probe)
    }
  }
}

spec fn Source.fits(self, glow: Glow) -> Bool {
  (not @is_swept and @stage is not :settled) or glow.fades_like(@lamp.at, @lamp.radius)
}

spec fn glows_fit(sources: [Source], glows: [Glow]) -> Bool {
  glows.size == sources.size and every slot in 0..sources.size { sources[slot].fits(glows[slot]) }
}

spec fn are_listed(sources: [Source], restless: [Slot]) -> Bool {
  every slot: Slot {
    source = source_at(sources, slot)
    restless.count_of(slot) == Int(source.is_listed) and (source.is_listed or source.is_at_rest())
  }
}

spec fn is_filed(grid: Grid<Slot>, slot: Slot, lamp: Lamp) -> Bool {
  grid.files(slot, lamp.bounds(), Int(lamp.radius > 0))
}

spec fn are_filed(sources: [Source], grid: Grid<Slot>) -> Bool {
  every slot: Slot { is_filed(grid, slot, source_at(sources, slot).lamp) }
}

internal spec fn are_distinct(slots: [Slot]) -> Bool {
  every slot: Slot { slots.count_of(slot) <= 1 }
}

// What a lamp gives a probe: by its glow if it has been swept, and otherwise by a ray.
internal spec fn Lighting.light_from(self, slot: Int, probe: Probe) -> Int {
  if @is_swept(slot) {
    glow_light(@sources, @glows, slot, probe)
  } else {
    plain_light(@lamp_at(slot), @runs(), probe)
  }
}

internal spec fn Lighting.light(self, probe: Probe) -> Int {
  opaque

  @buffer.ambient.level(probe.channel)
    + range_list(0, @size()).sum(slot => @light_from(slot, probe))
}

// Whether a lamp's glow, if it's in use, is right for these walls.
internal spec fn Lighting.is_fresh(self, slot: Int, walls: [Wall]) -> Bool {
  lamp = @lamp_at(slot)
  glow = @glows.get(slot) else return true
  not @is_swept(slot)
    or is_visible_area(
      glow.area, lamp.at, lamp.radius, lamp.beam, lamp.mount, walls, @buffer.width, @buffer.height,
    )
}

internal spec fn Lighting.is_all_fresh(self) -> Bool {
  every slot: Slot { @is_fresh(slot, @runs()) }
}

internal spec fn Lighting.keeps_glow(self, before: Lighting, slot: Int) -> Bool {
  @is_swept(slot) == before.is_swept(slot)
    and (not @is_swept(slot) or @glows.get(slot) == before.glows.get(slot))
}

internal spec fn Lighting.has_setting_of(self, before: Lighting) -> Bool {
  @buffer.has_settings_of(before.buffer) and @runs() == before.runs()
}

// What asking for the light may do: sweep some lamps, but never one that's already swept.
internal spec fn Lighting.follows(self, before: Lighting) -> Bool {
  @has_setting_of(before) and @size() == before.size() and every slot: Slot {
    @lamp_at(slot) == before.lamp_at(slot)
      and (@keeps_glow(before, slot) or (not before.is_swept(slot) and @is_fresh(slot, @runs())))
  }
}

spec fn Source.settled_light(self, glow: Glow, probe: Probe) -> Int {
  if @stage is :settled { glow.light(@lamp.color, probe) } else { 0 }
}

// A lamp stays swept just if its circle, its beam, its mount and its walls are the same.
spec fn Source.takes(self, before: Source, change: Change) -> Bool {
  @lamp == change.lamp
    and @is_swept
      == (before.is_swept and not change.has_new_walls and change.lamp.has_same_shape(before.lamp))
}

internal spec fn Lighting.has_taken(self, before: Lighting, change: Change) -> Bool {
  source_at(@sources, change.slot).takes(source_at(before.sources, change.slot), change)
    and (not @is_swept(change.slot) or @keeps_glow(before, change.slot))
}

// Whether the buffer holds the same tiles, and no lamp has settled or left the list.
spec fn Lighting.has_stages_of(self, before: Lighting) -> Bool {
  (every probe: Probe { @buffer.has(probe) == before.buffer.has(probe) }) and every slot: Slot {
    (now, was) = (source_at(@sources, slot), source_at(before.sources, slot))
    now.stage == was.stage and now.is_listed == was.is_listed
  }
}

// Whether a sweep of this slot's lamp could give the glow.
spec fn Lighting.suits(self, slot: Slot, glow: Glow) -> Bool {
  lamp = @lamp_at(slot)
  glow.fades_like(lamp.at, lamp.radius)
    and (is_visible_area(
      glow.area,
      lamp.at,
      lamp.radius,
      lamp.beam,
      lamp.mount,
      @runs(),
      @buffer.width,
      @buffer.height,
    ))
}

// The strokes take the buffer from the old glow's light to the new one's.
spec fn Lighting.is_sweep(self, slot: Slot, outcome: (Glow, List<Stroke>)?) -> Bool {
  opaque

  before = @glows.get(slot) else return false
  (glow, strokes) = outcome else return @suits(slot, before)
  source = source_at(@sources, slot)
  @suits(slot, glow) and every probe: Probe {
    change_by(strokes, probe)
      == source.settled_light(glow, probe) - source.settled_light(before, probe)
  }
}

// Whether nothing differs but the buffer's tiles, and the lamps' stages and marks.
spec fn Lighting.has_lamps_of(self, before: Lighting) -> Bool {
  @has_setting_of(before)
    and @size() == before.size()
    and @glows == before.glows
    and every slot: Slot {
      @lamp_at(slot) == before.lamp_at(slot) and @is_swept(slot) == before.is_swept(slot)
    }
}

spec fn differ_only_in_rays(before: [Source], after: [Source]) -> Bool {
  after.size == before.size
    and every slot, source in after { source == Source { ..before[slot], rays: source.rays } }
}

spec fn glows_light(sources: [Source], glows: [Glow], slots: [Slot], probe: Probe) -> Int {
  slots.sum(slot => glow_light(sources, glows, slot, probe))
}

spec fn Lighting.light_of(self, slots: [Slot], probe: Probe) -> Int {
  slots.sum(slot => @light_from(slot, probe))
}

// Whether the buffer holds the pixel, and has this light for it.
spec fn Lighting.buffer_gives(self, pixel: Pixel, light: Light) -> Bool {
  every probe: Probe {
    if probe.is_at(pixel) {
      @buffer.has(probe)
        and light.level(probe.channel)
          == @buffer.level(probe) + @buffer.ambient.level(probe.channel)
    }
  }
}

// What a lamp gives a probe, beyond what the buffer has from it.
spec fn Lighting.extra(self, slot: Int, probe: Probe) -> Int {
  @light_from(slot, probe) - settled_part(@sources, @glows, slot, probe)
}

spec fn Lighting.extra_of(self, slots: [Slot], probe: Probe) -> Int {
  slots.sum(slot => @extra(slot, probe))
}

// Whether each lamp that reaches the tiles has been swept, and is either settled or on top.
spec fn Lighting.is_covered_by(self, on_top: [Slot], tiles: Rect) -> Bool {
  (every slot: Slot {
    on_top.count_of(slot) == 0
      or (@is_swept(slot) and source_at(@sources, slot).stage is not :settled)
  })
    and every slot: Slot, probe: Probe {
      source = source_at(@sources, slot)
      if source.has_circle_over(probe) and probe.is_in(tiles) {
        source.is_swept and (source.stage is :settled or on_top.count_of(slot) == 1)
      }
    }
}

// Whether a lamp that was seen some times at a point is that many times in the right list.
spec fn is_sorted_out(source: Source, point: Point, seen: Int, swept: Int, unswept: Int) -> Bool {
  count = if source.lamp.reaches(point) { seen } else { 0 }
  if source.is_swept { swept == count and unswept == 0 } else { swept == 0 and unswept == count }
}

spec fn Lighting.lists_lamps_on(self, point: Point, swept: [Slot], unswept: [Slot]) -> Bool {
  every slot: Slot {
    is_sorted_out(source_at(@sources, slot), point, 1, swept.count_of(slot), unswept.count_of(slot))
  }
}

internal spec fn Lighting.has_all_but_walls_of(self, before: Lighting) -> Bool {
  @sources == before.sources and @glows == before.glows and @buffer.has_settings_of(before.buffer)
}

internal spec fn times_listed(found: [SlotLight], slot: Slot) -> Int {
  found.count(lit => lit.slot == slot)
}

// Whether it has just those of these lamps that add anything to a pixel, each with what it adds.
spec fn Lighting.has_listed(self, found: [SlotLight], slots: [Slot], pixel: Pixel) -> Bool {
  (every lit in found { lit.light != no_light and @lamp_at(lit.slot).radius > 0 })
    and (every slot: Slot { times_listed(found, slot) <= slots.count_of(slot) })
    and every probe: Probe {
      if probe.is_at(pixel) {
        found.sum(lit => lit.light.level(probe.channel)) == @light_of(slots, probe)
          and (every lit in found {
            lit.light.level(probe.channel) == @light_from(lit.slot, probe)
          })
          and every slot: Slot {
            @light_from(slot, probe) == 0 or times_listed(found, slot) == slots.count_of(slot)
          }
      }
    }
}

// Whether it has all that the lamps give a probe, lamp by lamp.
internal spec fn Lighting.lists_light(self, found: [SlotLight], probe: Probe) -> Bool {
  @buffer.ambient.level(probe.channel) + found.sum(lit => lit.light.level(probe.channel))
      == @light(probe)
    and (every lit in found {
      lit.light.level(probe.channel) == @light_from(lit.slot, probe)
    })
    and every slot: Slot {
      @light_from(slot, probe) == 0 or times_listed(found, slot) == 1
    }
}
