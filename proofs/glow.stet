// Why floats give exactly the losses that dividing does.
part of glow

proof fn quotient_is_loss(rounded: F64, distance: geometry.Distance, radius: Radius) {
  require 0 < radius <= max_quick_radius

  claim if rounded == F64(distance) {
    quotient(rounded, radius).to_int_clamped(0, 0xffff) == loss(distance, radius)
  }

  lost = Int(loss(distance, radius))
  (square, area) = (distance * distance, radius * radius)
  prove lost * area < 256 * square + area
  prove lost == 0xffff or 256 * square <= lost * area
  if rounded == F64(distance) {
    is_at_least(rounded, distance, area, lost)
    if lost < 0xffff { is_below(rounded, distance, area, lost) }
    truncates(quotient(rounded, radius), lost)
  }
}

proof fn is_at_least(rounded: F64, distance: geometry.Distance, area: Int, lost: Int) {
  require rounded == F64(distance), 0 < area <= 1 << 32, 0 <= lost <= 0xffff
  require lost * area < 256 * distance * distance + area

  claim (rounded * rounded * 256.0 + (F64(area) - 0.5)) * (1.0 / F64(area)) >= F64(lost)
}

proof fn is_below(rounded: F64, distance: geometry.Distance, area: Int, lost: Int) {
  require rounded == F64(distance), 0 < area <= 1 << 32, 0 <= lost < 0xffff
  require 256 * distance * distance <= lost * area

  claim (rounded * rounded * 256.0 + (F64(area) - 0.5)) * (1.0 / F64(area)) < F64(lost + 1)

  most = lost * area
  prove 0 <= most <= 1 << 48
  dividend_is_close(rounded, distance, area, most)
  divides_below(rounded * rounded * 256.0 + (F64(area) - 0.5), area, lost, most + area)
}

proof fn dividend_is_close(rounded: F64, distance: Distance, area: Int, most: Int) {
  require rounded == F64(distance),
    0 < area <= 1 << 32,
    256 * distance * distance <= most <= 1 << 48

  claim 0.0 <= rounded * rounded * 256.0 + (F64(area) - 0.5) <= F64(most + area) - 0.3
}

proof fn divides_below(dividend: F64, area: Int, lost: Int, whole: Int) {
  require 0 < area <= 1 << 32, 0 <= lost < 0xffff, 0 < whole <= 1 << 48, whole == (lost + 1) * area
  require 0.0 <= dividend <= F64(whole) - 0.3

  claim dividend * (1.0 / F64(area)) < F64(lost + 1)
}

proof fn truncates(value: F64, whole: Int) {
  require 0 <= whole <= 0xffff, value >= F64(whole), whole == 0xffff or value < F64(whole + 1)

  claim value.to_int_clamped(0, 0xffff) == whole
}
