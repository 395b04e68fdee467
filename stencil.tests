import random
import ./geometry { Point }
import ./lamp { black }
import ./model

const everywhere = Lamp { at: Point(0, 0), radius: 999, color: black }
const window = Rect { left: 37, top: 21, right: 128, bottom: 50 }

// Some slanted stripes, and whether they leave each pixel of the window lit, in reading order.
fn any_outline(edit rng: random.Rng) -> (Outline, List<Bool>) {
  var outline = Outline(window), lit = List.filled(window.area(), false)
  for _ in 0..rng.below(3) {
    (first, last) = (rng.below(window.height()), rng.below(window.height()))
    (step, count) = (if first < last { 1 } else { -1 }, (last - first).abs() + 1)
    for _ in 0..2 {
      (start, slope) = (rng.below(170), rng.below(7) - 3)
      outline.mark(window.top + min(first, last), window.top + max(first, last) + 1, row => {
        F64(start) + F64(slope * step) * (row - F64(window.top + first))
      })

      for n in 0..count {
        for x in max(start + n * slope - window.left, 0)..window.width() {
          edit is_lit = lit[(first + n * step) * window.width() + x]
          is_lit = not is_lit
        }
      }
    }
  }

  (outline, lit)
}

fn Stencil.pixels(self) -> List<Bool> {
  List.filled_by(window.area(), n => {
    @has(window.left + n % window.width(), window.top + n / window.width())
  })
}

test "spans that touch become one, and are cut to the outline's pixels" {
  var parts = Outline(window), whole = Outline(window)
  parts.add_span(30, 64, 500)
  parts.add_span(30, -9, 64)
  whole.add_span(30, 37, 128)
  expect parts.fill(everywhere) == whole.fill(everywhere)
  expect whole.fill(everywhere).count_near(everywhere) == 91
}

test "a pixel is lit if an odd number of marks are to its left" (seed: u64) {
  var rng = random.new(seed)
  (outline, lit) = any_outline(edit rng)
  stencil = outline.fill(everywhere)
  expect stencil.pixels() == lit
  expect stencil.is_empty() == not lit.has(true)
}

test "taking spans from spans is like clearing bits" (seed: u64) {
  var rng = random.new(seed)
  ((a, in_a), (b, in_b)) = (any_outline(edit rng), any_outline(edit rng))
  expect a.fill(everywhere).without(b.fill(everywhere)).pixels()
    == List.filled_by(window.area(), n => in_a[n] and not in_b[n])
}

test "each pixel of the circle is kept, and just those are counted" (seed: u64) {
  var rng = random.new(seed), count = 0
  ((outline, lit), lamp) = (any_outline(edit rng), model.any_lamp(edit rng, :halves, 70))
  for n, is_lit in lit {
    (x, y) = (window.left + n % window.width(), window.top + n / window.width())
    count += Int(is_lit and model.sees(lamp, [], x, y))
  }

  expect outline.fill(lamp).count_near(lamp) == count
}
