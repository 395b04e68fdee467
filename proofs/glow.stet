// Why floats give exactly the losses that dividing does.
part of glow

proof fn quotient_is_loss(rounded: F64, distance: geometry.Distance, radius: Radius) {
  require 0 < radius <= max_quick_radius

  claim if rounded == F64(distance) {
    quotient(rounded, radius).to_int_clamped(0, 0xffff) == loss(distance, radius)
  }

  lost = Int(loss(distance, radius))
  (square, area) = (distance * distance, radius * radius)
  if rounded == F64(distance) {
    is_at_least(rounded, distance, area, lost)
    if lost < 0xffff { is_below(rounded, distance, area, lost) }
  }
}

proof fn is_at_least(rounded: F64, distance: geometry.Distance, area: Int, lost: Int) {
  require rounded == F64(distance), 0 < area <= 1 << 32, 0 <= lost <= 0xffff
  require lost * area < 256 * distance * distance + area

  claim (rounded * rounded * 256.0 + (F64(area) - 0.5)) * (1.0 / F64(area)) >= F64(lost)
}

proof fn is_below(rounded: F64, distance: geometry.Distance, area: Int, lost: Int) {
  require rounded == F64(distance), 0 < area <= 1 << 32, 0 <= lost < 0xffff
  require 256 * distance * distance <= lost * area

  claim (rounded * rounded * 256.0 + (F64(area) - 0.5)) * (1.0 / F64(area)) < F64(lost + 1)

  most = lost * area
  dividend_is_close(rounded, distance, area, most)
}

proof fn dividend_is_close(rounded: F64, distance: Distance, area: Int, most: Int) {
  require rounded == F64(distance),
    0 < area <= 1 << 32,
    256 * distance * distance <= most <= 1 << 48

  claim 0.0 <= rounded * rounded * 256.0 + (F64(area) - 0.5) <= F64(most + area) - 0.3
}
