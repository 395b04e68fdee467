// Moves a crowd of lamps into the buffer, so that queries needn't ask each one.
//
// Sweeping or painting a lamp can cost thousands of times what asking it does, and its next change
// throws that away. So a lamp waits until the queries near it have cost about as much.
part of lighting

// Among this many lamps, it pays to paint a tile just for queries, once in so many of them.
const crowd = 64
const queries_for_a_tile = 8

// A throw of the dice is the last one plus this, which is 2^64 over the golden ratio. That spreads
// the throws evenly. A plain count would always pass over some of the spots that a game asks about
// in turn.
const dice_step: u64 = 0x9e37_79b9_7f4a_7c15

// This is for a query that had some lamps to ask, of those that are `filed` at its pixel.
inline fn Lighting.tend_crowd(edit self, pixel: Pixel, filed: Int) {
  claim @follows(old self)

  if filed < crowd { return }
  @dice +%= dice_step
  if is_in_lowest_part(@dice, queries_for_a_tile) { @tend_tile(pixel, filed, @dice) }
}

// If all the throws that there can be were cut into equal parts, whether this one is in the first.
fn is_in_lowest_part(throw: u64, parts: Int) -> Bool { throw <= u64.max_value() / u64(parts) }

fn Lighting.tend_tile(edit self, pixel: Pixel, filed: Int, throw: u64) {
  claim @follows(old self)

  tile = Rect { left: pixel.x, top: pixel.y, right: pixel.x + 1, bottom: pixel.y + 1 }.tiles()
  ready = @count_waits(@waiting_near(diagonal_of(tile), filed))
  if not ready.is_empty() {
    @sweep(ready)

    // One that doesn't settle yet keeps its waits, so it's ready again the next time.
    _ = @advance_stages(ready)
  }

  // The longer the list is, the less often it's worth going through. That asks for a smaller part
  // of the same throw. A new one would never be low, since it's a fixed step from one that was.
  if is_in_lowest_part(throw, queries_for_a_tile * (1 + @restless.size / filed)) {
    @unlist_resting()
  }

  // The tile is only worth painting once queries here would choose to read it.
  if @has_fewer_restless_than(filed) and not @buffer.has_pixel(pixel.x, pixel.y) { @take_in(tile) }
}

// The lamps that may reach a tile, and aren't at rest. A tile is inside one cell of each level.
fn Lighting.waiting_near(self, diagonal: Wall, filed: Int) -> List<Slot> {
  claim are_distinct(result)

  if @has_fewer_restless_than(filed) {
    return @restless.filter(slot => @is_waiting(slot, diagonal))
  }

  if not @grid.has_any_at(diagonal.from, slot => @is_waiting(slot, diagonal)) { return [] }
  @lamps_over(diagonal.from.square(0), _ => true).filter(slot => @is_waiting(slot, diagonal))
}

inline fn Lighting.is_waiting(self, slot: Slot, diagonal: Wall) -> Bool {
  not @sources[slot].is_at_rest() and may_reach(@sources[slot].lamp, diagonal)
}

// Counts a wait for each lamp, and returns those that have had enough.
fn Lighting.count_waits(edit self, slots: [Slot]) -> List<Slot> {
  proved require are_distinct(slots)

  claim @follows(old self) and are_distinct(result)

  var ready = List<Slot>()
  for done, slot in slots {
    invariant every other: Slot { ready.count_of(other) <= slots[..done].count_of(other) }

    @sources[slot].waits += 1
    if @sources[slot].waits >= @waits_to_advance(@sources[slot].lamp) { ready.push(slot) }
  }

  proof marks_dont_count(@buffer, old @sources, @sources, @glows)
  ready
}

// A wait is worth copying this many tiles of a glow, or painting this many. Both were timed.
const copied_for_a_wait = 128
const painted_for_a_wait = 4

fn Lighting.waits_to_advance(self, lamp: Lamp) -> Int {
  world = Rect { left: 0, top: 0, right: @buffer.width, bottom: @buffer.height }
  pixels = lamp.pixels().overlap(world)
  tiles = if pixels.is_empty() { nowhere } else { pixels.tiles() }
  rays_for_a_sweep / queries_for_a_tile
    + tiles.area() / copied_for_a_wait
    + @buffer.most_held_of(tiles) / painted_for_a_wait
}
