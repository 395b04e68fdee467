// Takes changes to lamps, and sweeps the lamps that need it, keeping the buffer in step.
part of lighting

internal data Change { slot: Slot, lamp: Lamp, has_new_walls: Bool }

internal spec fn is_changed(changes: [Change], slot: Slot) -> Bool {
  any change in changes { change.slot == slot }
}

internal spec fn are_apart(changes: [Change]) -> Bool {
  every j in 0..changes.size {
    every i in 0..j { changes[i].slot != changes[j].slot }
  }
}

internal fn Lighting.change(edit self, changes: [Change]) {
  proved require are_apart(changes)

  claim @has_setting_of(old self) and @size() == (old self).size()
  claim every change in changes { @has_taken(old self, change) }
  claim every slot: Slot {
    is_changed(changes, slot)
      or (@lamp_at(slot) == (old self).lamp_at(slot) and @keeps_glow(old self, slot))
  }

  refile(edit @grid, @sources, changes)
  var erasures = List<Stroke>()
  for done, change in changes {
    invariant @sources.size == old @sources.size and glows_fit(@sources, @glows)
    invariant is_balanced(@buffer, erasures, @sources, @glows) and are_listed(@sources, @restless)
    invariant every at in 0..done {
      slot = changes[at].slot
      slot < @sources.size
        and @sources[slot].takes((old @sources)[slot], changes[at])
        and (not @sources[slot].is_swept or @glows[slot] == (old @glows)[slot])
    }

    invariant every slot in 0..@sources.size {
      (any at in 0..done { changes[at].slot == slot })
        or (@sources[slot] == (old @sources)[slot] and @glows[slot] == (old @glows)[slot])
    }

    spec (sources, glows, strokes) = (@sources, @glows, erasures)
    if not @sources[change.slot].is_listed { @restless.push(change.slot) }
    @sources[change.slot].change(edit @glows[change.slot], change, @buffer, edit erasures)
    proof stays_balanced(@buffer, strokes, erasures, sources, glows, @sources, @glows, change.slot)
  }

  prove are_filed(@sources, @grid)
  @buffer.paint(erasures)
}

// Takes a change, and notes what has to come out of the buffer for it.
inline fn Source.change(
  edit self,
  edit glow: Glow,
  change: Change,
  buffer: LightBuffer,
  edit erasures: List<Stroke>,
) {
  proved require @fits(glow)

  claim @takes(old self, change)
    and @is_listed
    and @fits(glow)
    and (not @is_swept or glow == old glow)
  claim every probe: Probe {
    if buffer.has(probe) {
      change_by(erasures, probe) - change_by(old erasures, probe)
        == @settled_light(glow, probe) - (old self).settled_light(old glow, probe)
    }
  }

  if change.lamp != @lamp {
    if @stage is :settled and buffer.may_hold(glow.area.tiles) {
      erasures.push(Stroke { glow, color: @lamp.color, action: :subtract })
    }

    @stage = :changed
  }

  if change.has_new_walls or not change.lamp.has_same_shape(@lamp) {
    (@is_swept, @rays) = (false, 0)
    if change.lamp.radius == 0 { glow = Glow.dark() }
  }

  (@lamp, @is_listed, @waits) = (change.lamp, true, 0)
}

fn refile(edit grid: Grid<Slot>, sources: [Source], changes: [Change]) {
  proved require are_apart(changes), are_filed(sources, grid)

  claim every change in changes { is_filed(grid, change.slot, change.lamp) }
  claim every slot: Slot {
    is_changed(changes, slot) or is_filed(grid, slot, source_at(sources, slot).lamp)
  }

  var leaving = Set<Slot>(), left = List<Rect>(), arriving = List<Change>()
  for done, change in changes {
    invariant are_filed(sources, grid)
    invariant every slot in leaving {
      any at in 0..done { changes[at].slot == slot }
    }

    invariant every slot in leaving { left.has(source_at(sources, slot).lamp.bounds()) }
    invariant are_apart(arriving)
    invariant every coming in arriving {
      coming.lamp.radius > 0
        and (any at in 0..done { changes[at] == coming })
        and (leaving.has(coming.slot) or source_at(sources, coming.slot).lamp.radius == 0)
    }

    invariant every at in 0..done {
      past = changes[at]
      arriving.has(past)
        or if leaving.has(past.slot) {
          past.lamp.radius == 0
        } else {
          is_filed(grid, past.slot, past.lamp)
        }
    }

    (before, after) = (sources[change.slot].lamp, change.lamp)
    if before.radius > 0 {
      if after.has_same_circle(before) or grid.has_same_cells(before.bounds(), after.bounds()) {
        continue
      }

      leaving.add(change.slot)
      left.push(before.bounds())
    }

    proof lacks_anywhere(grid, change.slot, before.bounds(), after.bounds())
    if after.radius > 0 { arriving.push(change) }
  }

  spec full = grid
  grid.remove_all(left, leaving)
  prove every slot: Slot, bounds: Rect {
    if leaving.has(slot) or source_at(sources, slot).lamp.radius == 0 {
      grid.files(slot, bounds, 0)
    }
  } by {
    prove is_filed(full, slot, source_at(sources, slot).lamp)
  }

  spec cleared = grid
  for done, change in arriving {
    invariant every at in 0..done { is_filed(grid, arriving[at].slot, arriving[at].lamp) }
    invariant every slot: Slot {
      (any at in 0..done { arriving[at].slot == slot }) or grid.keeps(cleared, slot)
    }

    prove cleared.files(change.slot, change.lamp.bounds(), 0)
    grid.add(change.slot, change.lamp.bounds())
  }
}

// Lamps are swept this many at a time, so that their old and new glows aren't all alive together.
const batch_size = 512

// Brings these lamps' glows up to date. A settled one only paints the pixels that it gains or
// loses.
internal fn Lighting.sweep(edit self, slots: [Slot]) {
  proved require are_distinct(slots)

  claim @follows(old self) and @has_stages_of(old self)
  claim every slot in slots { @is_swept(slot) }

  stale = slots.filter(slot => not @sources[slot].is_swept)

  var start: Size = 0
  while start < stale.size {
    invariant start <= stale.size and @follows(old self) and @has_stages_of(old self)
    invariant every slot: Slot {
      @is_swept(slot) == ((old self).is_swept(slot) or stale[..start].count_of(slot) > 0)
    }

    end = min(start + batch_size, stale.size)

    @sweep_batch(stale[start..end])
    start = end
  }
}

fn Lighting.sweep_batch(edit self, batch: [Slot]) {
  proved require every slot: Slot { batch.count_of(slot) <= Int(not @is_swept(slot)) }

  claim @follows(old self) and @has_stages_of(old self)
  claim every slot: Slot {
    @is_swept(slot) == ((old self).is_swept(slot) or batch.count_of(slot) > 0)
  }

  var strokes = List<Stroke>()
  var results = parallel.map(batch, slot => @swept(slot))
  for index, slot in batch {
    invariant results.size == batch.size
    invariant every later in index..batch.size { (old self).is_sweep(batch[later], results[later]) }
    invariant @sources.size == old @sources.size and glows_fit(@sources, @glows)
    invariant is_balanced(@buffer, strokes, @sources, @glows)
    invariant every other: Slot {
      if other >= @sources.size {
        batch[..index].count_of(other) == 0
      } else if batch[..index].count_of(other) == 0 {
        @sources[other] == (old @sources)[other] and @glows[other] == (old @glows)[other]
      } else {
        @sources[other] == Source { ..(old @sources)[other], is_swept: true }
          and (old self).suits(other, @glows[other])
      }
    }

    spec (sources, glows, earlier) = (@sources, @glows, strokes)
    proof is_new(batch, index)
    @sources[slot].is_swept = true
    if results[index].take() is some((glow, differences)) {
      @glows[slot] = glow
      strokes.append(differences)
    }

    proof stays_balanced(@buffer, earlier, strokes, sources, glows, @sources, @glows, slot)
  }

  spec unpainted = @buffer
  @buffer.paint(strokes)
  proof painting_balances(unpainted, @buffer, strokes, @sources, @glows)
}

// A lamp's new glow, and what the buffer needs. Returns none if it's settled, and sees what it did.
fn Lighting.swept(self, slot: Slot) -> (Glow, List<Stroke>)? {
  claim @is_sweep(slot, result)

  lamp = @sources[slot].lamp
  near = @walls.near(lamp.reach(), lamp.at)
  area = visible_area(lamp, near, @buffer.width, @buffer.height)
  prove every probe: Probe {
    if is_in_circle(probe, lamp.at, lamp.radius) {
      is_behind(near, lamp.at, lamp.mount, probe) == is_behind(@runs(), lamp.at, lamp.mount, probe)
    }
  } by {
    near_walls_are_enough(lamp, @runs(), near, probe)
  }

  var strokes = List<Stroke>()
  if @sources[slot].stage is :settled {
    before = @glows[slot].area
    if area == before { return none }
    strokes = [
      Stroke { glow: Glow(lamp, before.without(area)), color: lamp.color, action: :subtract },
      Stroke { glow: Glow(lamp, area.without(before)), color: lamp.color, action: :add },
    ]
  }

  glow = Glow(lamp, area)
  prove every probe: Probe {
    change_by(strokes, probe)
      == @sources[slot].settled_light(glow, probe)
        - @sources[slot].settled_light(@glows[slot], probe)
  } by {
    if strokes.size == 2 {
      prove change_by(strokes, probe) == strokes[0].change(probe) + strokes[1].change(probe)
      light_by_area(@glows[slot], lamp, probe)
    }
  }

  (glow, strokes)
}
