// The dish, the glass dome over it, and where a top touches them.
//
// Each is part of the inside of a sphere. So the lowest part of a top, as the dish's own slope
// reckons it, is the part that's farthest from that sphere's center.
import vectors { Vec3, vec3 }
import ./outline { Outline, Ring }
import ./surface
import ./top { Top }

// z points up, and the origin is the bottom of the dish.
pub type Vector = Vec3<F64>
pub const up: Vector = vec3(0.0, 0.0, 1.0)

pub data Hollow { center: Vector, radius: F64 }

pub const rim_radius = 95.0
const curve_radius = 330.0
pub const rim_height = floor_height(rim_radius)
pub const floor = Hollow { center: up * curve_radius, radius: curve_radius }

// A top that lands on its side at full speed rolls off like a wheel, and this keeps it in.
pub const dome = Hollow { center: up * rim_height, radius: rim_radius }

pub fn floor_height(from_middle: F64) -> F64 {
  curve_radius - (curve_radius * curve_radius - from_middle * from_middle).sqrt()
}

// The point is on the top, and the normal points from the surface toward it. The gap is less than 0
// if the top has sunk in.
pub data Contact { point: Vector, normal: Vector, gap: F64, ring: Ring }

// The part of a top that's nearest to this surface, given where its balance point is.
pub fn Hollow.contact(self, top: Top, position: Vector, axis: Vector) -> Contact {
  claim any ring in top.outline.rings { identical(ring, result.ring) }
  claim if identical(self, floor) { surface.is_lowest_part(result, top, position, axis) }

  tip = position - axis * top.balance
  along = (@center - tip).dot(axis)
  sideways = @center - tip - axis * along
  ring = farthest_ring(top.outline, sideways.length(), along)
  away = away_from(sideways, axis)
  proof if identical(self, floor) and surface.is_in_range(tip, axis) {
    surface.splits_squarely(tip, axis)
    surface.far_side_is_lowest(top.outline, ring, away, tip, axis)
  }

  point = tip + axis * ring.height + away * ring.radius
  distance = (@center - point).length()
  Contact { point, normal: (@center - point) / distance, gap: @radius - distance, ring }
}

// How far one ring of a top is from this surface, where it's nearest.
pub fn Hollow.gap_to(self, ring: Ring, top: Top, position: Vector, axis: Vector) -> F64 {
  from_tip = @center - position + axis * top.balance
  @radius - reach(ring, from_tip.cross(axis).length(), from_tip.dot(axis)).sqrt()
}

// If the axis runs through the center, all of a ring is equally far, and any side of it will do.
// That goes for a very near miss too, whose direction is partly rounding and may not be square to
// the axis.
fn away_from(sideways: Vector, axis: Vector) -> Vector {
  claim if surface.is_sideways(sideways, axis) { surface.points_away(result, sideways, axis) }

  if sideways.length() > 1e-6 {
    proof surface.opposite_points_away(sideways, axis)
    return -sideways / sideways.length()
  }

  square = if axis.z.abs() < 0.7 { vec3(axis.y, -axis.x, 0.0) } else { vec3(0.0, axis.z, -axis.y) }
  proof surface.any_spoke_will_do(square, sideways, axis)
  square / square.length()
}

// The ring that reaches farthest from a center, which is `across` from the axis and `along` it. The
// surface between two rings is straight, so it can't reach farther than both of them.
fn farthest_ring(outline: Outline, across: F64, along: F64) -> Ring {
  claim any ring in outline.rings { identical(ring, result) }
  claim every ring in outline.rings {
    not (reach(ring, across, along) > reach(result, across, along))
  }

  var farthest = 0, most = reach(outline.rings[0], across, along)
  for i, ring in outline.rings {
    distance = reach(ring, across, along)
    if distance > most { (farthest, most) = (i, distance) }
  }

  outline.rings[farthest]
}

// The square of the distance from the center to the far side of a ring.
fn reach(ring: Ring, across: F64, along: F64) -> F64 {
  (out, rise) = (ring.radius + across, ring.height - along)
  out * out + rise * rise
}
