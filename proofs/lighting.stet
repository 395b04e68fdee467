// Facts about sums of lamps' light.
part of lighting

internal proof fn is_new(slots: [Slot], index: Int) {
  require 0 <= index < slots.size, slots.count_of(slots[index]) <= 1

  claim slots[..index].count_of(slots[index]) == 0 and slots.count_of(slots[index]) == 1
}

proof fn light_by_area(glow: Glow, lamp: Lamp, probe: Probe) {
  require glow.fades_like(lamp.at, lamp.radius)

  claim glow.light(lamp.color, probe)
    == if glow.area.covers(probe) {
      lamp.color.faded(probe.channel, share_of(lamp.at, lamp.radius, probe))
    } else {
      0
    }
}

proof fn dark_outside(sources: [Source], glows: [Glow], slot: Int, probe: Probe) {
  require glows_fit(sources, glows)

  spec source = source_at(sources, slot)

  claim source.has_circle_over(probe)
    or (not source.is_swept and source.stage is not :settled)
    or glow_light(sources, glows, slot, probe) == 0
  claim source.lamp.radius > 0 or not source.has_circle_over(probe)

  circle_facts(source.lamp, probe)
}

proof fn near_walls_are_enough(lamp: Lamp, walls: [Wall], near: [Wall], probe: Probe) {
  require is_in_circle(probe, lamp.at, lamp.radius), every wall in near { walls.has(wall) }
  require every wall in walls {
    if wall.has_bounds_within(lamp.reach(), lamp.at)
        and not wall.bounds().overlap(lamp.bounds()).is_empty() {
      near.has(wall)
    }
  }

  claim is_behind(near, lamp.at, lamp.mount, probe) == is_behind(walls, lamp.at, lamp.mount, probe)

  ray = ray_to(probe, lamp.at)
  prove every wall in walls { not wall.stops(ray) or near.has(wall) } by {
    if wall.stops(ray) { stopping_wall_is_near(wall, ray, lamp.reach()) }
  }

  prove stance_among(near, lamp.at, lamp.mount) == stance_among(walls, lamp.at, lamp.mount)
}

// Two sums over the slots that differ in one.
proof fn differs_at(count: Int, slot: Int, one: fn(Int) -> Int, other: fn(Int) -> Int) {
  require count >= 0, every at in 0..count { at == slot or one(at) == other(at) }
  decreases count

  claim range_list(0, count).sum(one) - range_list(0, count).sum(other)
    == if 0 <= slot < count { one(slot) - other(slot) } else { 0 }

  if count > 0 { differs_at(count - 1, slot, one, other) }
}

proof fn one_slot_changes(
  sources: [Source],
  glows: [Glow],
  new_sources: [Source],
  new_glows: [Glow],
  slot: Int,
) {
  require sources.size == glows.size, new_sources.size == new_glows.size
  require 0 <= slot < new_sources.size,
    new_sources.size == max(sources.size, slot + 1),
    slot <= sources.size
  require every other in 0..sources.size {
    other == slot or (new_sources[other] == sources[other] and new_glows[other] == glows[other])
  }

  claim every probe: Probe {
    settled_light(new_sources, new_glows, probe) - settled_light(sources, glows, probe)
      == settled_part(new_sources, new_glows, slot, probe)
        - settled_part(sources, glows, slot, probe)
  } by {
    differs_at(
      new_sources.size,
      slot,
      at => settled_part(new_sources, new_glows, at, probe),
      at => settled_part(sources, glows, at, probe),
    )
  }
}

proof fn stays_balanced(
  buffer: LightBuffer,
  strokes: [Stroke],
  new_strokes: [Stroke],
  sources: [Source],
  glows: [Glow],
  new_sources: [Source],
  new_glows: [Glow],
  slot: Int,
) {
  require sources.size == glows.size == new_sources.size == new_glows.size, 0 <= slot < sources.size
  require every other in 0..sources.size {
    other == slot or (new_sources[other] == sources[other] and new_glows[other] == glows[other])
  }

  require is_balanced(buffer, strokes, sources, glows)
  require every probe: Probe {
    if buffer.has(probe) {
      change_by(new_strokes, probe) - change_by(strokes, probe)
        == new_sources[slot].settled_light(new_glows[slot], probe)
          - sources[slot].settled_light(glows[slot], probe)
    }
  }

  claim is_balanced(buffer, new_strokes, new_sources, new_glows)

  one_slot_changes(sources, glows, new_sources, new_glows, slot)
}

proof fn painting_balances(
  before: LightBuffer,
  after: LightBuffer,
  strokes: [Stroke],
  sources: [Source],
  glows: [Glow],
) {
  require is_balanced(before, strokes, sources, glows)
  require every probe: Probe {
    if after.has(probe) {
      before.has(probe) and after.level(probe) == before.level(probe) + change_by(strokes, probe)
    }
  }

  claim is_balanced(after, [], sources, glows)
}

// Marks on the lamps, such as their counts of rays, make no difference to the buffer.
proof fn marks_dont_count(buffer: LightBuffer, sources: [Source], marked: [Source], glows: [Glow]) {
  require is_balanced(buffer, [], sources, glows), marked.size == sources.size
  require every slot in 0..sources.size {
    marked[slot].lamp == sources[slot].lamp and marked[slot].stage == sources[slot].stage
  }

  claim is_balanced(buffer, [], marked, glows)

  prove every probe: Probe {
    settled_light(marked, glows, probe) == settled_light(sources, glows, probe)
  } by {
    differs_at(
      sources.size,
      -1,
      at => settled_part(marked, glows, at, probe),
      at => settled_part(sources, glows, at, probe),
    )
  }
}

// A sum over some slots is the sum over all, if it has each one that counts, once.
internal proof fn list_sum(slots: [Slot], count: Int, amount: fn(Int) -> Int) {
  require 0 <= count <= 1 << 32
  require every slot: Slot {
    amount(slot) == 0 or (slot < count and slots.count_of(slot) == 1)
  }

  claim slots.sum(slot => amount(slot)) == range_list(0, count).sum(amount)

  list_sum_below(slots, count, amount)
}

proof fn list_sum_below(slots: [Slot], count: Int, amount: fn(Int) -> Int) {
  require 0 <= count <= 1 << 32
  require every slot: Slot {
    slot >= count or amount(slot) == 0 or slots.count_of(slot) == 1
  }

  decreases count

  claim slots.sum(slot => if slot < count { amount(slot) } else { 0 })
    == range_list(0, count).sum(amount)

  if count > 0 {
    list_sum_below(slots, count - 1, amount)
    one_more_slot(slots, u32(count - 1), amount)
  }
}

proof fn one_more_slot(slots: [Slot], last: Slot, amount: fn(Int) -> Int) {
  decreases slots.size

  claim slots.sum(slot => if slot < last + 1 { amount(slot) } else { 0 })
    == slots.sum(slot => if slot < last { amount(slot) } else { 0 })
      + slots.count_of(last) * amount(last)

  if slots.size > 0 { one_more_slot(slots[..slots.size - 1], last, amount) }
}

proof fn circle_reaches_tiles(lamp: Lamp, tiles: Tiles, probe: Probe) {
  require is_in_circle(probe, lamp.at, lamp.radius), probe.is_in(tiles)

  claim lamp.radius > 0 and may_reach(lamp, diagonal_of(tiles))
  claim not lamp.bounds().overlap(diagonal_of(tiles).bounds()).is_empty()

  circle_facts(lamp, probe)
  bounds_come_near(diagonal_of(tiles), probe.center(), lamp.at, lamp.reach())
}

proof fn settled_lamps_light(sources: [Source], glows: [Glow], slots: [Slot], probe: Probe) {
  require glows_fit(sources, glows), sources.size <= 1 << 32
  require every slot: Slot {
    source = source_at(sources, slot)
    if source.stage is not :settled {
      slots.count_of(slot) == 0
    } else {
      not source.has_circle_over(probe) or slots.count_of(slot) == 1
    }
  }

  claim glows_light(sources, glows, slots, probe) == settled_light(sources, glows, probe)

  prove every slot: Slot {
    settled_part(sources, glows, slot, probe) == 0
      or (slot < sources.size and slots.count_of(slot) == 1)
  } by {
    dark_outside(sources, glows, slot, probe)
  }

  prove every slot in slots {
    glow_light(sources, glows, slot, probe) == settled_part(sources, glows, slot, probe)
  }

  list_sum(slots, sources.size, slot => settled_part(sources, glows, slot, probe))
}

proof fn buffer_and_extras(lighting: Lighting, slots: [Slot], probe: Probe) {
  require lighting.buffer.has(probe),
    every slot: Slot {
      slots.count_of(slot) == 1 or lighting.extra(slot, probe) == 0
    }

  claim lighting.light(probe)
    == lighting.buffer.level(probe)
      + lighting.buffer.ambient.level(probe.channel)
      + lighting.extra_of(slots, probe)

  prove every slot: Slot { slot < lighting.size() or lighting.extra(slot, probe) == 0 } by {
    circle_facts(lighting.lamp_at(slot), probe)
  }

  list_sum(slots, lighting.size(), slot => lighting.extra(slot, probe))
  prove lighting.buffer.level(probe) == settled_light(lighting.sources, lighting.glows, probe)
  extras_add_up(lighting, lighting.size(), probe)
}

proof fn extras_add_up(lighting: Lighting, count: Int, probe: Probe) {
  require count >= 0
  decreases count

  claim range_list(0, count).sum(slot => lighting.light_from(slot, probe))
    == range_list(0, count).sum(slot => settled_part(lighting.sources, lighting.glows, slot, probe))
      + range_list(0, count).sum(slot => lighting.extra(slot, probe))

  if count > 0 { extras_add_up(lighting, count - 1, probe) }
}

proof fn buffer_and_top(lighting: Lighting, on_top: [Slot], tiles: Rect, probe: Probe) {
  require lighting.is_covered_by(on_top, tiles), probe.is_in(tiles), lighting.buffer.has(probe)

  spec (sources, glows) = (lighting.sources, lighting.glows)

  claim lighting.light(probe)
    == lighting.buffer.level(probe)
      + lighting.buffer.ambient.level(probe.channel)
      + glows_light(sources, glows, on_top, probe)

  prove every slot: Slot {
    on_top.count_of(slot) == 1 or lighting.extra(slot, probe) == 0
  } by {
    dark_outside(sources, glows, slot, probe)
  }

  prove every slot in on_top {
    lighting.extra(slot, probe) == glow_light(sources, glows, slot, probe)
  }

  buffer_and_extras(lighting, on_top, probe)
}

proof fn lamps_on_pixel(lighting: Lighting, swept: [Slot], unswept: [Slot], probe: Probe) {
  require lighting.lists_lamps_on(probe.center(), swept, unswept)

  claim lighting.light(probe)
    == lighting.buffer.ambient.level(probe.channel)
      + lighting.light_of(swept, probe)
      + lighting.light_of(unswept, probe)

  prove every slot: Slot {
    lighting.light_from(slot, probe) == 0
      or (slot < lighting.size() and (swept + unswept).count_of(slot) == 1)
  } by {
    circle_facts(lighting.lamp_at(slot), probe)
  }

  list_sum(swept + unswept, lighting.size(), slot => lighting.light_from(slot, probe))
}

internal proof fn fresh_glow_is_plain(lighting: Lighting, slot: Slot, probe: Probe) {
  require lighting.has(probe), lighting.is_fresh(slot, lighting.runs())

  claim lighting.light_from(slot, probe)
    == plain_light(lighting.lamp_at(slot), lighting.runs(), probe)

  circle_facts(lighting.lamp_at(slot), probe)
}

internal proof fn light_is_plain(lighting: Lighting, probe: Probe) {
  require lighting.has(probe), lighting.is_all_fresh()

  claim lighting.light(probe)
    == lighting.buffer.ambient.level(probe.channel) + range_list(0, lighting.size())
      .sum(slot => plain_light(lighting.lamp_at(slot), lighting.runs(), probe))

  prove every slot in 0..lighting.size() {
    lighting.light_from(slot, probe) == plain_light(lighting.lamp_at(slot), lighting.runs(), probe)
  } by {
    fresh_glow_is_plain(lighting, u32(slot), probe)
  }
}

internal proof fn slots_are_distinct(changes: [Change]) {
  require are_apart(changes)
  decreases changes.size

  claim are_distinct(changes.map(change => change.slot))

  if changes.last() is some(last) {
    rest = changes[..changes.size - 1]
    slots_are_distinct(rest)
  }
}
