// Paints a top from its outline. The slices between its rings are painted from the far end to the
// near one, so each hides what's behind it.
import browser
import math { pi, tau }
import vectors { vec2, vec3 }
import ../rules/body { Body }
import ../rules/dish { Vector }
import ../rules/outline { Ring }
import ../rules/profile { Material }
import ../rules/top { Top }
import ./camera { Camera }
import ./shading

const shades_across = 12

// Slices are joined until they're this many pixels thick.
const thinnest_slice = 1.5

// Two dabs of paint show the spin. Their width is in radians.
const dab_width = 0.3

// The top's own directions, as the viewer has them. Its axis is taken to point toward the viewer,
// so `sign` is -1 if the tip is the nearer end. An angle round a ring runs from `side` to `front`.
data Pose { axis: Vector, side: Vector, front: Vector, sign: F64 }

// `back` is the ring farther from the viewer. A slice is painted as far as `overlap`, a ring beyond
// its own two, or hairlines would show between slices.
data Slice { back: Ring, near: Ring, overlap: Ring, material: Material }

// The blur is the angle that its dabs are smeared over. If it's none, they aren't painted.
pub fn paint(pen: CanvasRenderingContext2D, camera: Camera, top: Top, body: Body, blur: F64?) {
  pose = pose_of(camera.seen(body.axis()))
  mark = camera.seen(body.turn.rotate(vec3(1.0, 0.0, 0.0)))
  dab_angle = mark.dot(pose.front).atan2(mark.dot(pose.side))
  widest = top.profile.bands.map(band => F64(band.radius)).max() else 0.0

  tip = camera.project(body.position - body.axis() * top.balance)
  across = vec2(pose.side.x, -pose.side.y) * camera.scale
  pen.save()
  pen.transform(across.x, across.y, -across.y, across.x, tip.x, tip.y)
  for slice in slices(top, pose.sign, thinnest_slice / camera.scale) {
    paint_slice(pen, pose, slice)
    if blur is some(smear) and slice.near.radius > 0.6 * widest {
      paint_dabs(pen, pose, slice, dab_angle, smear)
    }
  }

  pen.restore()
}

fn pose_of(seen_axis: Vector) -> Pose {
  sign = if seen_axis.z < 0.0 { -1.0 } else { 1.0 }
  axis = seen_axis * sign
  side = vec3(axis.y, -axis.x, 0.0).normalize() else vec3(1.0, 0.0, 0.0)
  Pose { axis, side, front: side.cross(axis), sign }
}

fn slices(top: Top, sign: F64, spacing: F64) -> List<Slice> {
  var rings = top.outline.spaced_rings(spacing)
  if sign < 0.0 { rings.reverse() }
  List.filled_by(rings.size - 1, i => {
    (back, near) = (rings[i], rings[i + 1])
    material = top.material_at(if sign > 0.0 { near } else { back })
    Slice { back, near, overlap: rings.get(i + 2) else near, material }
  })
}

// The slope of a slice's surface: how much it faces outward, and how much along the pose's axis.
fn Slice.facing(self) -> (F64, F64) {
  slope = vec2((@near.height - @back.height).abs(), @back.radius - @near.radius).normalize_or_zero()
  (slope.x, slope.y)
}

// The angle at which a slice comes into view. It can be seen from there to pi minus that.
fn Slice.horizon(self, pose: Pose) -> F64 {
  (outward, along) = @facing()
  (-along * pose.axis.z / max(outward * pose.front.z, 1e-9)).clamp(-1.0, 1.0).asin()
}

fn paint_slice(pen: CanvasRenderingContext2D, pose: Pose, slice: Slice) {
  horizon = slice.horizon(pose)
  if horizon >= pi / 2.0 { return }
  if horizon < 0.0 {
    pen.fill_style = shades(pen, pose, slice, -1.0)
    fill_between(pen, pose, slice.back, slice.overlap, pi - 0.05, tau + 0.05)
  }

  pen.fill_style = shades(pen, pose, slice, 1.0)
  fill_between(pen, pose, slice.back, slice.overlap, max(horizon, 0.0), pi - max(horizon, 0.0))
}

// The colors across the front half of a slice, or across its back half if `half` is -1.
fn shades(pen: CanvasRenderingContext2D, pose: Pose, slice: Slice, half: F64) -> CanvasGradient {
  (outward, along) = slice.facing()
  radius = (slice.back.radius + slice.near.radius) / 2.0
  gradient = pen.create_linear_gradient(radius, 0, -radius, 0)
  for step in 0..=shades_across {
    angle = pi * F64(step) / F64(shades_across)
    spoke = pose.side * angle.cos() + pose.front * (half * angle.sin())
    color = shading.color(slice.material, spoke * outward + pose.axis * along, slice.near.height)
    gradient.add_color_stop((1.0 - angle.cos()) / 2.0, color)
  }

  gradient
}

fn paint_dabs(pen: CanvasRenderingContext2D, pose: Pose, slice: Slice, angle: F64, blur: F64) {
  horizon = slice.horizon(pose)
  width = min(dab_width + blur, pi)
  pen.fill_style = "rgb(60 16 14 / {(0.6 * dab_width / width).to_fixed(2)})"

  // The dabs are half a turn apart, and these are all the places where one could be in view.
  for half_turns in -2..=1 {
    start = angle.floor_mod(pi) + F64(half_turns) * pi
    (from, to) = (max(start, horizon), min(start + width, pi - horizon))
    if from < to { fill_between(pen, pose, slice.back, slice.overlap, from, to) }
  }
}

fn fill_between(
  pen: CanvasRenderingContext2D,
  pose: Pose,
  back: Ring,
  near: Ring,
  from: F64,
  to: F64,
) {
  rise = -pose.sign * pose.front.z
  pen.begin_path()
  pen.ellipse(0, back.height * rise, back.radius, back.radius * pose.axis.z, 0, from, to)
  pen.ellipse(
    0,
    near.height * rise,
    near.radius,
    near.radius * pose.axis.z,
    0,
    to,
    from,
    counterclockwise: true,
  )
  pen.fill()
}
