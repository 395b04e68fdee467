// Why a World's notes keep its lighting up to date.
part of torchlight

spec fn World.request(self, slot: Int) -> Request {
  @requests.get(slot) else Request { lamp: @lighting.lamp_at(slot) }
}

spec fn World.is_caught_up(self) -> Bool { @noted_slots.is_empty() and @wall_changes.is_empty() }

spec fn World.has_pending_change(self, slot: Slot) -> Bool {
  @request(slot).has_new_walls or @request(slot).lamp != @lighting.lamp_at(slot)
}

spec fn World.has_noted(self, slot: Slot) -> Bool {
  @noted_slots.count_of(slot) == Int(@request(slot).is_noted)
    and (@request(slot).is_noted or not @has_pending_change(slot))
}

// A slot has one id until its lamp is removed, and is free once that lamp's light is gone.
spec fn World.accounts_for(self, slot: Slot) -> Bool {
  request = @request(slot)
  @slots.values.count_of(slot) == Int(slot < @requests.size and not request.is_removed)
    and @free_slots.count_of(slot)
      == Int(request.is_removed and @lighting.lamp_at(slot).radius == 0)
    and (not request.is_removed or request.lamp.radius == 0)
}

// Whether a lamp's light rests on the answer, and it hasn't been noted for new walls.
spec fn World.keeps_answer(self, slot: Slot, question: Question) -> Bool {
  lit = @lighting.lamp_at(slot)
  not @request(slot).has_new_walls and question.is_within(lit.reach(), lit.at)
}

spec fn pending_hits(changes: Map<Id<Wall>, WallChange>, question: Question) -> Int {
  changes.values().sum(change => hits_gained(change.before, change.after, question))
}

spec fn World.change_of(self, slot: Slot) -> Change {
  Change { slot, lamp: @request(slot).lamp, has_new_walls: @request(slot).has_new_walls }
}

spec fn World.has_changes(self, changes: [Change]) -> Bool {
  are_apart(changes)
    and (every change in changes {
      change == @change_of(change.slot) and @has_pending_change(change.slot)
    })
    and every slot: Slot { not @has_pending_change(slot) or is_changed(changes, slot) }
}

proof fn is_only_at(slots: [Slot], place: Int) {
  require 0 <= place < slots.size, slots.count_of(slots[place]) <= 1

  claim slots.count_of(slots[place]) == 1
  claim every other in 0..slots.size { other == place or slots[other] != slots[place] }
}

proof fn loses_one_lamps_light(all: [Lamp], place: Int, walls: [Wall]) {
  require 0 <= place < all.size

  claim every probe: Probe {
    all.swap_removed(place).sum(lamp => plain_light(lamp, walls, probe))
      == all.sum(lamp => plain_light(lamp, walls, probe)) - plain_light(all[place], walls, probe)
  }
}

proof fn stays_fresh(world: World, rewalled: Lighting, slot: Slot) {
  require not world.request(slot).has_new_walls, rewalled.has_all_but_walls_of(world.lighting)
  require every question: Question {
    all_hits(rewalled.runs(), question)
      == all_hits(world.lighting.runs(), question) + pending_hits(world.wall_changes, question)
  }

  claim rewalled.is_fresh(slot, rewalled.runs())

  lit = world.lighting.lamp_at(slot)
  prove every probe: Probe {
    if is_in_circle(probe, lit.at, lit.radius) {
      is_behind(rewalled.runs(), lit.at, lit.mount, probe)
        == is_behind(world.lighting.runs(), lit.at, lit.mount, probe)
    }
  } by {
    same_hits(rewalled.runs(), world.lighting.runs(), lit, probe)
  }
}

proof fn same_hits(walls: [Wall], others: [Wall], lamp: Lamp, probe: Probe) {
  require every question: Question {
    if question.is_within(lamp.reach(), lamp.at) {
      all_hits(walls, question) == all_hits(others, question)
    }
  }

  claim if is_in_circle(probe, lamp.at, lamp.radius) {
    is_behind(walls, lamp.at, lamp.mount, probe) == is_behind(others, lamp.at, lamp.mount, probe)
  }

  if not is_in_circle(probe, lamp.at, lamp.radius) { return }
  if lamp.mount is some(mount) {
    same_answer(walls, others, :branches(Stance { mount, lean: -1 }, lamp.at))
    same_answer(walls, others, :branches(Stance { mount, lean: 1 }, lamp.at))
  }

  stance = stance_among(walls, lamp.at, lamp.mount)
  prove stance == stance_among(others, lamp.at, lamp.mount)
  same_answer(walls, others, :cuts(sight_of(probe, lamp.at, stance)))
}

proof fn same_answer(walls: [Wall], others: [Wall], question: Question) {
  require all_hits(walls, question) == all_hits(others, question)

  claim walls.any(wall => question.is_true_of(wall))
    == others.any(wall => question.is_true_of(wall))

  // Each list has such a wall just if it has any hits.
  hits_give_the_answer(walls, question)
  hits_give_the_answer(others, question)
}

proof fn light_is_exact(world: World) {
  require world.is_caught_up()

  claim every probe: Probe {
    if world.lighting.has(probe) { world.lighting.light(probe) == world.exact_light(probe) }
  } by {
    light_is_plain(world.lighting, probe)
    every_lamp_counts(world, probe)
  }
}

proof fn every_lamp_counts(world: World, probe: Probe) {
  require world.is_caught_up()

  spec lit = world.lighting

  claim range_list(0, lit.size()).sum(slot => plain_light(lit.lamp_at(slot), lit.runs(), probe))
    == world.all_lamps().sum(lamp => plain_light(lamp, world.all_walls(), probe))

  prove every slot: Slot {
    amount = plain_light(lit.lamp_at(slot), lit.runs(), probe)
    amount == plain_light(world.request(slot).lamp, world.all_walls(), probe)
      and (amount == 0 or (slot < lit.size() and world.slots.values.count_of(slot) == 1))
  } by {
    same_hits(lit.runs(), world.all_walls(), lit.lamp_at(slot), probe)
  }

  list_sum(
    world.slots.values,
    lit.size(),
    slot => plain_light(lit.lamp_at(slot), lit.runs(), probe),
  )
}

// Whether the lists are the same, but for lamps' ids in place of their slots.
spec fn World.has_named(self, found: [SlotLight], listed: [LampLight]) -> Bool {
  listed.size == found.size and every at in 0..found.size {
    listed[at].light == found[at].light and @slots.get(listed[at].id.id) == found[at].slot
  }
}

proof fn slots_differ(found: [SlotLight], i: Int, j: Int) {
  require 0 <= i < j < found.size, times_listed(found, found[i].slot) <= 1

  claim found[i].slot != found[j].slot
}

proof fn names_differ(world: World, found: [SlotLight], listed: [LampLight]) {
  require world.has_named(found, listed), every slot: Slot { times_listed(found, slot) <= 1 }

  claim every j in 0..listed.size {
    every i in 0..j { listed[i].id != listed[j].id }
  } by {
    slots_differ(found, i, j)
  }
}

proof fn names_have_their_light(
  world: World,
  found: [SlotLight],
  listed: [LampLight],
  probe: Probe,
) {
  require world.is_caught_up(), world.lighting.has(probe), world.has_named(found, listed)
  require world.lighting.lists_light(found, probe)

  claim world.lists_each_lamp(listed, probe)
  claim world.listed_light(listed, probe) == world.exact_light(probe)

  light_is_exact(world)
  prove every slot: Slot {
    world.lighting.light_from(slot, probe)
      == plain_light(world.request(slot).lamp, world.all_walls(), probe)
  } by {
    fresh_glow_is_plain(world.lighting, slot, probe)
    same_hits(world.lighting.runs(), world.all_walls(), world.lighting.lamp_at(slot), probe)
  }

  prove every id: LampId {
    if world.slots.get(id.id) is some(slot) and times_listed(found, slot) > 0 {
      any lit in listed { lit.id == id }
    }
  }

  prove listed.map(lit => lit.light.level(probe.channel))
    == found.map(lit => lit.light.level(probe.channel))
}
