// What it means for a point to be on a top, and to be its lowest, in terms of points and distances
// alone. dish.stet finds that point by a shortcut, and the lemmas here show that the shortcut is
// right, rounding and all. Nothing in this file runs.
import ./dish { Contact, Vector, floor }
import ./outline { Outline, Ring }
import ./top { Top }

// Rounding may leave another part of a top this many millimeters lower than its contact point.
const leeway = 0.01

// The contact's point is on the top, no other is lower, and its gap is that point's from the dish.
pub spec fn is_lowest_part(contact: Contact, top: Top, position: Vector, axis: Vector) -> Bool {
  tip = position - axis * top.balance
  if not is_in_range(tip, axis) { return true }
  is_on_top(contact, top.outline, tip, axis)
    and is_lowest(contact.point, top.outline, tip, axis)
    and identical(contact.gap, gap_under(contact.point))
}

// The proofs are for a top whose tip is in a box that holds the dome, and whose axis is 1 long.
pub spec fn is_in_range(tip: Vector, axis: Vector) -> Bool {
  is_within(tip, 120.0) and is_unit(axis, 1e-14)
}

// A spoke is a direction that's square to the axis.
pub spec fn is_spoke(spoke: Vector, axis: Vector) -> Bool {
  is_unit(spoke, 1e-12) and spoke.dot(axis).abs() <= 1e-5
}

pub spec fn point_on(ring: Ring, spoke: Vector, tip: Vector, axis: Vector) -> Vector {
  tip + axis * ring.height + spoke * ring.radius
}

pub spec fn gap_under(point: Vector) -> F64 { floor.radius - (floor.center - point).length() }

pub spec fn is_on_top(contact: Contact, outline: Outline, tip: Vector, axis: Vector) -> Bool {
  (any ring in outline.rings { identical(ring, contact.ring) }) and any spoke: Vector {
    is_spoke(spoke, axis) and identical(contact.point, point_on(contact.ring, spoke, tip, axis))
  }
}

// No point of the surface is lower: on any side, on any ring or between two.
pub spec fn is_lowest(point: Vector, outline: Outline, tip: Vector, axis: Vector) -> Bool {
  every i in 1..outline.rings.size {
    every spoke: Vector {
      every part: F64 {
        if is_spoke(spoke, axis) and 0.0 <= part <= 1.0 {
          lower = point_on(outline.rings[i - 1], spoke, tip, axis)
          upper = point_on(outline.rings[i], spoke, tip, axis)
          gap_under(lower.mix(upper, part)) >= gap_under(point) - leeway
        }
      }
    }
  }
}

pub spec fn is_within(v: Vector, limit: F64) -> Bool {
  v.x.abs() <= limit and v.y.abs() <= limit and v.z.abs() <= limit
}

pub spec fn is_unit(v: Vector, error: F64) -> Bool {
  is_within(v, 1.001) and (v.dot(v) - 1.0).abs() <= error
}

// The rest is proof. It splits the way from the tip to the dish's center into a part along the axis
// and a part sideways. Its small numbers are bounds on rounding, each with a little room to spare.
pub spec fn along(tip: Vector, axis: Vector) -> F64 { (floor.center - tip).dot(axis) }

pub spec fn sideways(tip: Vector, axis: Vector) -> Vector {
  floor.center - tip - axis * along(tip, axis)
}

spec fn depth_squared(point: Vector) -> F64 { (floor.center - point).dot(floor.center - point) }

pub spec fn far_side(ring: Ring, tip: Vector, axis: Vector) -> F64 {
  (out, rise) = (ring.radius + sideways(tip, axis).length(), ring.height - along(tip, axis))
  out * out + rise * rise
}

pub spec fn is_sideways(v: Vector, axis: Vector) -> Bool {
  is_unit(axis, 1e-14) and is_within(v, 1200.0) and v.dot(axis).abs() <= 9e-12
}

pub spec fn points_away(spoke: Vector, from: Vector, axis: Vector) -> Bool {
  is_spoke(spoke, axis) and from.length() + from.dot(spoke) <= 1e-5
}

pub proof fn splits_squarely(tip: Vector, axis: Vector) {
  claim if is_in_range(tip, axis) { is_sideways(sideways(tip, axis), axis) }
}

pub proof fn opposite_points_away(from: Vector, axis: Vector) {
  require from.length() > 1e-6

  spec spoke = -from / from.length()
  claim if is_sideways(from, axis) { points_away(spoke, from, axis) }

  if not is_sideways(from, axis) { return }
  prove is_unit(spoke, 1e-12)
  spec error = spoke.dot(axis) * from.length() + from.dot(axis)
  if from.length() < 1.0 {
    prove is_within(from, 1.001)
    prove error.abs() <= 1e-14
  } else {
    prove error.abs() <= 1e-9
  }

  prove spoke.dot(axis).abs() <= 1e-5
}

pub proof fn any_spoke_will_do(square: Vector, from: Vector, axis: Vector) {
  require not (from.length() > 1e-6)
  require if is_unit(axis, 1e-14) {
    is_within(square, 1.001) and square.dot(square) >= 0.4 and square.dot(axis).abs() <= 1e-12
  }

  spec spoke = square / square.length()
  claim if is_sideways(from, axis) { points_away(spoke, from, axis) }

  if not is_sideways(from, axis) { return }
  prove 0.6 <= square.length() <= 2.0
  prove is_unit(spoke, 1e-12)
  prove (spoke.dot(axis) * square.length() - square.dot(axis)).abs() <= 1e-12
  prove is_spoke(spoke, axis)
  prove is_within(from, 2e-6)
}

// This is Cauchy's inequality.
proof fn none_points_farther_away(from: Vector, spoke: Vector) {
  require is_within(from, 1200.0), is_unit(spoke, 1e-12)

  claim from.length() + from.dot(spoke) >= -1e-5

  if from.length() > 1e-6 {
    spec toward = from / from.length()
    prove (toward + spoke).dot(toward + spoke) >= 0.0
    prove -toward.dot(spoke) <= 1.0 + 1e-11

    // What holds for its direction holds for the whole of it.
    prove (toward.dot(spoke) * from.length() - from.dot(spoke)).abs() <= 1e-8
  } else {
    // This is too short to have a direction, and too short to matter.
    prove is_within(from, 2e-6)
  }
}

// By Pythagoras, a point falls short of its ring's far side by how little its spoke points away.
proof fn depth_on_ring(ring: Ring, spoke: Vector, tip: Vector, axis: Vector) {
  require is_in_range(tip, axis), is_spoke(spoke, axis), ring.fits_the_lathe()

  spec from = sideways(tip, axis)
  spec shortfall = 2.0 * ring.radius * (from.length() + from.dot(spoke))
  spec depth = depth_squared(point_on(ring, spoke, tip, axis))
  claim (depth - (far_side(ring, tip, axis) - shortfall)).abs() <= 0.5
}

proof fn none_passes_far_side(ring: Ring, spoke: Vector, tip: Vector, axis: Vector) {
  require is_in_range(tip, axis), is_spoke(spoke, axis), ring.fits_the_lathe()

  claim depth_squared(point_on(ring, spoke, tip, axis)) <= far_side(ring, tip, axis) + 0.51
  claim is_within(point_on(ring, spoke, tip, axis), 209.0)
  claim 0.0 <= far_side(ring, tip, axis) <= 1e7

  splits_squarely(tip, axis)
  none_points_farther_away(sideways(tip, axis), spoke)
  depth_on_ring(ring, spoke, tip, axis)
}

proof fn away_meets_far_side(ring: Ring, spoke: Vector, tip: Vector, axis: Vector) {
  require is_in_range(tip, axis), ring.fits_the_lathe()
  require points_away(spoke, sideways(tip, axis), axis)

  claim depth_squared(point_on(ring, spoke, tip, axis)) >= far_side(ring, tip, axis) - 0.51

  depth_on_ring(ring, spoke, tip, axis)
}

// A straight line can't reach farther into a sphere than both of its ends.
proof fn ends_are_deepest(a: Vector, b: Vector, part: F64) {
  require is_within(a, 209.0), is_within(b, 209.0), 0.0 <= part <= 1.0

  claim is_within(a.mix(b, part), 700.0)
  claim depth_squared(a.mix(b, part)) <= max(depth_squared(a), depth_squared(b)) + 0.01

  spec bow = part * (1.0 - part) * (a - b).dot(a - b)
  spec mean = (1.0 - part) * depth_squared(a) + part * depth_squared(b)
  prove bow >= 0.0
  prove (depth_squared(a.mix(b, part)) + bow - mean).abs() <= 1e-4
  prove mean <= max(depth_squared(a), depth_squared(b)) + 1e-4
}

// The square of a point's distance from the center is at most this much more than another's.
spec fn is_no_deeper(other: Vector, point: Vector) -> Bool {
  is_within(other, 209.0)
    and is_within(point, 209.0)
    and depth_squared(other) <= depth_squared(point) + 1.05
}

proof fn none_between_is_lower(point: Vector, a: Vector, b: Vector, part: F64) {
  require is_no_deeper(a, point), is_no_deeper(b, point), 0.0 <= part <= 1.0

  claim gap_under(a.mix(b, part)) >= gap_under(point) - leeway

  ends_are_deepest(a, b, part)
}

proof fn none_on_ring_is_deeper(
  other: Ring,
  spoke: Vector,
  ring: Ring,
  away: Vector,
  tip: Vector,
  axis: Vector,
) {
  require is_in_range(tip, axis), ring.fits_the_lathe(), other.fits_the_lathe()
  require is_spoke(spoke, axis), points_away(away, sideways(tip, axis), axis)
  require not (far_side(other, tip, axis) > far_side(ring, tip, axis))

  claim is_no_deeper(point_on(other, spoke, tip, axis), point_on(ring, away, tip, axis))

  none_passes_far_side(other, spoke, tip, axis)
  none_passes_far_side(ring, away, tip, axis)
  away_meets_far_side(ring, away, tip, axis)
}

// The far side of the ring that reaches farthest is the lowest point of the whole top.
pub proof fn far_side_is_lowest(
  outline: Outline,
  ring: Ring,
  away: Vector,
  tip: Vector,
  axis: Vector,
) {
  require is_in_range(tip, axis), ring.fits_the_lathe()
  require points_away(away, sideways(tip, axis), axis)
  require every other in outline.rings {
    not (far_side(other, tip, axis) > far_side(ring, tip, axis))
  }

  spec point = point_on(ring, away, tip, axis)
  claim is_lowest(point, outline, tip, axis)

  prove every i in 1..outline.rings.size {
    every spoke: Vector {
      every part: F64 {
        if is_spoke(spoke, axis) and 0.0 <= part <= 1.0 {
          lower = point_on(outline.rings[i - 1], spoke, tip, axis)
          upper = point_on(outline.rings[i], spoke, tip, axis)
          gap_under(lower.mix(upper, part)) >= gap_under(point) - leeway
        }
      }
    }
  } by {
    none_on_ring_is_deeper(outline.rings[i - 1], spoke, ring, away, tip, axis)
    none_on_ring_is_deeper(outline.rings[i], spoke, ring, away, tip, axis)
    spec below = point_on(outline.rings[i - 1], spoke, tip, axis)
    spec above = point_on(outline.rings[i], spoke, tip, axis)
    none_between_is_lower(point, below, above, part)
  }
}
