// Gets the buffer ready for a view, and shades it with the changing lamps on top.
part of lighting

internal fn Lighting.shade(edit self, edit scene: [u32], view: View) {
  require view.left + view.width <= @buffer.width, view.top + view.height <= @buffer.height
  require scene.size == view.width * view.height

  claim @follows(old self)
  claim every probe: Probe {
    if view.has(probe) {
      is_shaded_at(old scene, scene, view.pixels(), probe, @light(probe))
    }
  }

  if scene.is_empty() { return }
  on_top = @prepare(view.pixels().tiles())
  layers = layers_of(on_top, @sources, @glows)
  @buffer.shade(edit scene, view, layers)

  // The buffer and the layers add up to the light that a query gives.
  prove every probe: Probe {
    if view.has(probe) {
      probe.is_in(view.pixels().tiles()) and @buffer.light_under(layers, probe) == @light(probe)
    }
  }
}

// Each lamp on top of a picture takes scratch space, so any more than this are settled at once.
const most_on_top = 8192

// Has the buffer hold these tiles, up to date. Returns the lamps that go on top of it there.
fn Lighting.prepare(edit self, tiles: Tiles) -> List<Slot> {
  claim @follows(old self)
  claim every probe: Probe {
    if probe.is_in(tiles) {
      @light(probe)
        == @buffer.level(probe)
          + @buffer.ambient.level(probe.channel)
          + glows_light(@sources, @glows, result, probe)
    }
  }

  near = @restless_near(tiles)
  @sweep(near)
  on_top = @advance_stages(near)
  prove @is_covered_by(on_top, tiles)
  if on_top.size < near.size or @restless.size <= tiles.area() { @unlist_resting() }
  @take_in(tiles)
  prove every probe: Probe {
    if probe.is_in(tiles) {
      @light(probe)
        == @buffer.level(probe)
          + @buffer.ambient.level(probe.channel)
          + glows_light(@sources, @glows, on_top, probe)
    }
  } by {
    buffer_and_top(self, on_top, tiles, probe)
  }

  on_top
}

// Moves these lamps on a stage, and paints those that settle. Returns the ones that don't.
fn Lighting.advance_stages(edit self, slots: [Slot]) -> List<Slot> {
  proved require every slot: Slot { slots.count_of(slot) <= Int(@is_swept(slot)) }

  claim @has_lamps_of(old self)
  claim every slot: Slot {
    (now, was) = (source_at(@sources, slot), source_at(old @sources, slot))
    if slots.count_of(slot) == 0 {
      now.stage == was.stage and result.count_of(slot) == 0
    } else {
      result.count_of(slot) == Int(now.stage is not :settled)
    }
  }

  var settling = List<Stroke>(), on_top = List<Slot>()
  for done, slot in slots {
    invariant is_balanced(@buffer, settling, @sources, @glows)
    invariant every other: Slot {
      (now, was) = (source_at(@sources, other), source_at(old @sources, other))
      if slots[..done].count_of(other) == 0 {
        now == was and on_top.count_of(other) == 0
      } else {
        was.is_swept
          and now == Source { ..was, stage: now.stage }
          and (now.stage is :settled or was.stage is not :settled)
          and on_top.count_of(other) == Int(now.stage is not :settled)
      }
    }

    spec (sources, strokes) = (@sources, settling)
    proof is_new(slots, done)
    edit source = @sources[slot]
    if source.stage is :changed and on_top.size < most_on_top {
      on_top.push(slot)
      source.stage = :steady
    } else if source.stage is not :settled {
      settling.push(Stroke { glow: @glows[slot], color: source.lamp.color, action: :add })
      source.stage = :settled
    }

    proof stays_balanced(@buffer, strokes, settling, sources, @glows, @sources, @glows, slot)
    if settling.size == batch_size {
      spec (unpainted, batch) = (@buffer, settling)
      @buffer.paint(settling.take())
      proof painting_balances(unpainted, @buffer, batch, @sources, @glows)
    }
  }

  @buffer.paint(settling)
  on_top
}

// Has the buffer hold these tiles. Any that it lacked are painted with the settled lamps.
fn Lighting.take_in(edit self, tiles: Tiles) {
  claim identical(self, Lighting { ..old self, buffer: @buffer })
    and @buffer.has_settings_of(old @buffer)
  claim every probe: Probe {
    if probe.is_in(tiles) { @buffer.has(probe) }
  }

  var settled = if @buffer.holds(tiles) { List<Slot>() } else { @lamps_near(tiles) }
  settled.retain(slot => @sources[slot].stage is :settled)

  layers = layers_of(settled, @sources, @glows)
  prove every probe: Probe {
    if probe.is_in(tiles) and not @buffer.has(probe) {
      light_of(layers, probe) == settled_light(@sources, @glows, probe)
    }
  } by {
    settled_lamps_light(@sources, @glows, settled, probe)
  }

  @buffer.show(tiles, layers)
}

fn layers_of(slots: [Slot], sources: [Source], glows: [Glow]) -> List<Layer> {
  from glows

  claim every probe: Probe {
    light_of(result, probe) == glows_light(sources, glows, slots, probe)
  }

  var layers = List<Layer>()
  for done, slot in slots {
    invariant every probe: Probe {
      light_of(layers, probe) == glows_light(sources, glows, slots[..done], probe)
    }

    layers.push(Layer { glow: glows[slot], color: sources[slot].lamp.color })
  }

  layers
}

fn Lighting.unlist_resting(edit self) {
  claim @has_lamps_of(old self)
  claim every slot: Slot {
    source_at(@sources, slot).stage == source_at(old @sources, slot).stage
  }

  for slot in @restless {
    invariant every at, source in @sources {
      source == (old @sources)[at]
        or (source.is_at_rest() and source == Source { ..(old @sources)[at], is_listed: false })
    }

    if @sources[slot].is_at_rest() { @sources[slot].is_listed = false }
  }

  @restless.retain(slot => @sources[slot].is_listed)

  proof marks_dont_count(@buffer, old @sources, @sources, @glows)
}

// The listed lamps whose circles may reach these tiles. A short list is quicker than the grid.
fn Lighting.restless_near(self, tiles: Tiles) -> List<Slot> {
  claim are_distinct(result)
  claim every slot: Slot, probe: Probe {
    source = source_at(@sources, slot)
    if source.is_listed and source.has_circle_over(probe) and probe.is_in(tiles) {
      result.count_of(slot) == 1
    }
  } by {
    circle_reaches_tiles(@lamp_at(slot), tiles, probe)
  }

  if @restless.size > tiles.area() {
    return @lamps_near(tiles).filter(slot => @sources[slot].is_listed)
  }

  @restless.filter(slot => may_reach(@sources[slot].lamp, diagonal_of(tiles)))
}

// The lamps whose circles may reach these tiles.
fn Lighting.lamps_near(self, tiles: Tiles) -> List<Slot> {
  claim are_distinct(result)
  claim every slot: Slot, probe: Probe {
    if source_at(@sources, slot).has_circle_over(probe) and probe.is_in(tiles) {
      result.count_of(slot) == 1
    }
  } by {
    circle_reaches_tiles(@lamp_at(slot), tiles, probe)
  }

  diagonal = diagonal_of(tiles)
  @lamps_over(diagonal.bounds(), lamp => may_reach(lamp, diagonal))
}

fn may_reach(lamp: Lamp, diagonal: Wall) -> Bool {
  diagonal.has_bounds_within(lamp.reach(), lamp.at)
}

fn diagonal_of(tiles: Tiles) -> Wall {
  (across, down) = (tile_width * fine, tile_height * fine)
  Wall {
    from: Point { fine_x: tiles.left * across, fine_y: tiles.top * down },
    to: Point { fine_x: tiles.right * across, fine_y: tiles.bottom * down },
  }
}
