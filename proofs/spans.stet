// Why floats put an edge in exactly the right column.
part of spans

// The first column that's past an edge, on row y.
spec fn edge_on(base: Int, step: Int, divisor: Int, y: Int) -> Int {
  opaque

  require divisor > 0

  min(max((base + step * y - 1).floor_div(divisor), 0), max_pixels)
}

proof fn passes_the_edge(base: Int, step: Int, divisor: Int, x: Int, y: Int) {
  require divisor > 0, 0 <= x < max_pixels

  claim (x >= edge_on(base, step, divisor, y)) == (base + step * y <= (x + 1) * divisor)
}

proof fn edges_go_one_way(base: Int, step: Int, divisor: Int) {
  require divisor > 0

  claim every b in 0..max_pixels {
    every a in 0..b {
      if step >= 0 {
        edge_on(base, step, divisor, a) <= edge_on(base, step, divisor, b)
      } else {
        edge_on(base, step, divisor, a) >= edge_on(base, step, divisor, b)
      }
    }
  }
}

proof fn base_is_small(plane: HalfPlane, x: Distance, y: Distance, room: Int, step: Int, row: Int) {
  require room == (plane.limit - plane.x * x - plane.y * y).ceil_div(fine),
    -(1 << 26) <= step <= 1 << 26,
    0 <= row <= max_pixels

  claim (room + plane.x - step * row).abs() <= 7 << 48
}

spec fn edge_quotient(base: Int, step: Int, divisor: Int, row: F64) -> F64 {
  (F64(base) - 0.5 + F64(step) * row) * (1.0 / F64(divisor))
}

proof fn floats_find_the_edge(base: Int, step: Int, divisor: Int, y: Int, row: F64) {
  require -(7 << 48) <= base <= 7 << 48,
    -(1 << 26) <= step <= 1 << 26,
    0 < divisor <= 1 << 26,
    0 <= y <= max_pixels,
    row == F64(y)

  claim edge_quotient(base, step, divisor, row).to_int_clamped(0, max_pixels)
    == edge_on(base, step, divisor, y)

  (edge, exact) = (edge_on(base, step, divisor, y), base + step * y)
  dividend = F64(base) - 0.5 + F64(step) * row
  if edge > 0 {
    prove exact > edge * divisor
    quotient_is_above(dividend, divisor, edge, edge * divisor)
  }

  if edge < max_pixels {
    prove exact <= (edge + 1) * divisor
    quotient_is_below(dividend, divisor, edge + 1, (edge + 1) * divisor)
  }
}

proof fn quotient_is_above(dividend: F64, divisor: Int, column: Int, whole: Int) {
  require 0 < divisor <= 1 << 26,
    0 < column <= max_pixels,
    0 < whole <= 1 << 46,
    whole == column * divisor
  require F64(whole) + 0.1 <= dividend <= 1e16

  claim dividend * (1.0 / F64(divisor)) >= F64(column)
}

proof fn quotient_is_below(dividend: F64, divisor: Int, column: Int, whole: Int) {
  require 0 < divisor <= 1 << 26,
    0 < column <= max_pixels,
    0 < whole <= 1 << 46,
    whole == column * divisor
  require -1e16 <= dividend <= F64(whole) - 0.1

  claim dividend * (1.0 / F64(divisor)) < F64(column)
}
