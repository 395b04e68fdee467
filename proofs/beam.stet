// Why beams that meet edge to edge have each direction once.
part of beam

fn are_shrinking(xs: [i32]) -> Bool {
  xs.size == half_turn
    and xs[0] == ray_length
    and every at in 1..xs.size { -ray_length < xs[at] < xs[at - 1] }
}

// The build works this out, since a proof can't follow the sines.
const are_edges_in_order: Bool = are_shrinking(edge_xs)

proof fn edge_xs_shrink(first: Int, last: Int) {
  require 0 <= first < last < half_turn

  claim -ray_length < edge_xs[last] < edge_xs[first] <= ray_length

  prove are_edges_in_order

  all_shrink(edge_xs, first, last)
}

proof fn all_shrink(xs: [i32], first: Int, last: Int) {
  require are_shrinking(xs), 0 <= first < last < xs.size
  decreases last

  claim -ray_length < xs[last] < xs[first] <= ray_length

  if first < last - 1 { all_shrink(xs, first, last - 1) }
  if first > 0 { all_shrink(xs, 0, first) }
}

proof fn edges_come_in_order(offset: Vector, first: Angle, last: Angle) {
  require first <= last

  claim if has_turned(offset, last) { has_turned(offset, first) }

  base = if offset.y > 0 { 0 } else { half_turn }
  if base < first < last < base + half_turn { edge_xs_shrink(first - base, last - base) }
}

// How many times a ray passes a direction, as it turns from 0 to just short of an angle.
spec fn times_passed(offset: Vector, angle: Int) -> Int {
  require 0 <= angle <= 2 * full_turn

  if angle <= full_turn {
    Int(not has_turned(offset, angle))
  } else {
    1 + Int(not has_turned(offset, angle - full_turn))
  }
}

proof fn beam_passes_its_own(beam: Beam, offset: Vector, from: Int) {
  require 0 <= from, from + beam.spread() < 2 * full_turn, beam.start() == from % full_turn

  claim Int(beam.has(offset))
    == times_passed(offset, from + beam.spread()) - times_passed(offset, from)

  // A beam that runs on past a full turn comes to its last edge first.
  end = beam.start() + beam.spread()
  if end <= full_turn {
    edges_come_in_order(offset, beam.start(), end)
  } else {
    edges_come_in_order(offset, end - full_turn, beam.start())
  }
}

proof fn beams_pass_their_own(beams: [Beam], offset: Vector) {
  require beams.size > 0, meet_edge_to_edge(beams), beams.sum(beam => beam.spread()) <= full_turn
  decreases beams.size

  spec (first, last) = (beams[0], beams[beams.size - 1])
  spec end = first.start() + beams.sum(beam => beam.spread())

  claim end >= 0 and (last.start() + last.spread()) % full_turn == end % full_turn
  claim beams.count(beam => beam.has(offset))
    == times_passed(offset, end) - times_passed(offset, first.start())

  if beams.size > 1 { beams_pass_their_own(beams[..beams.size - 1], offset) }
  beam_passes_its_own(last, offset, end - last.spread())
}

internal proof fn a_full_turn_has_each_direction_once(beams: [Beam], offset: Vector) {
  require meet_edge_to_edge(beams), beams.sum(beam => beam.spread()) == full_turn

  claim beams.count(beam => beam.has(offset)) == 1

  beams_pass_their_own(beams, offset)
}
