// Why counting what precedes each shadow sorts them.
part of sweep

spec fn are_in_order(shadows: [read Shadow]) -> Bool {
  every j in 0..shadows.size {
    every i in 0..j { shadows[i].from.order <= shadows[j].from.order }
  }
}

// How many of the first `count` orders are below the limit.
spec fn how_many_below(orders: [Int], count: Int, limit: Int) -> Int {
  decreases max(count, 0)
  claim 0 <= result <= max(count, 0)

  if count <= 0 { return 0 }
  how_many_below(orders, count - 1, limit) + Int(count <= orders.size and orders[count - 1] < limit)
}

spec fn rank_of(orders: [Int], at: Int) -> Int {
  require 0 <= at < orders.size

  claim 0 <= result < orders.size by { place_is_among_ties(orders, at) }

  how_many_below(orders, orders.size, orders[at])
}

spec fn ties_before(orders: [Int], count: Int, at: Int) -> Int {
  require 0 <= at < orders.size

  how_many_below(orders, count, orders[at] + 1) - how_many_below(orders, count, orders[at])
}

spec fn place_of(orders: [Int], at: Int) -> Int {
  require 0 <= at < orders.size

  rank_of(orders, at) + ties_before(orders, at, at)
}

proof fn place_is_among_ties(orders: [Int], at: Int) {
  require 0 <= at < orders.size

  spec rank = how_many_below(orders, orders.size, orders[at])
  spec ties = how_many_below(orders, at, orders[at] + 1) - how_many_below(orders, at, orders[at])

  claim ties >= 0
    and rank + ties < how_many_below(orders, orders.size, orders[at] + 1) <= orders.size
}

proof fn places_are_in_order(orders: [Int], a: Int, b: Int) {
  require 0 <= a < orders.size, 0 <= b < orders.size

  claim if orders[a] < orders[b] {
    rank_of(orders, a) <= place_of(orders, a) < rank_of(orders, b) <= place_of(orders, b)
  }

  claim if orders[a] == orders[b] and a < b { place_of(orders, a) < place_of(orders, b) }

  place_is_among_ties(orders, a)
}

proof fn places_are_all_used(orders: [Int]) {
  claim every place in 0..orders.size {
    any at in 0..orders.size { place_of(orders, at) == place }
  }

  places = range_list(0, orders.size)
    .map(at => if 0 <= at < orders.size { place_of(orders, at) } else { 0 })

  prove every b in 0..orders.size {
    every a in 0..b { places[a] != places[b] }
  } by {
    places_are_in_order(orders, a, b)
    places_are_in_order(orders, b, a)
  }

  pigeonhole_in_range(places, place => place, 0, orders.size)
}

proof fn mask_counts(orders: [Int], start: Int, limit: Int, mask: u16) {
  require start >= 0
  require every k in 0..16 {
    ((u64(mask) >> k) & 1 == 1) == (start + k < orders.size and orders[start + k] < limit)
  }

  claim how_many_below(orders, start + 16, limit)
    == how_many_below(orders, start, limit) + mask.count_ones()

  prove every k in 0..17 {
    how_many_below(orders, start + k, limit)
      == how_many_below(orders, start, limit) + ones_below(mask, k)
  } by {
    if k > 0 { one_more_bit(mask, k - 1) }
  }
}

spec fn ones_below(mask: u16, lanes: Int) -> Int {
  require 0 <= lanes <= 16

  u16.wrap(u32(mask) & ((u32(1) << lanes) - 1)).count_ones()
}

proof fn one_more_bit(mask: u16, k: Int) {
  require 0 <= k < 16

  claim ones_below(mask, k + 1) == ones_below(mask, k) + Int((u64(mask) >> k) & 1 == 1)
}
