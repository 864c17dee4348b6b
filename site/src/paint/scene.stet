// Puts the picture of the dish together, with a top that's either held on its string or loose.
import browser
import math { pi, tau }
import vectors { vec2 }
import extra/space { Quat }
import ../rules/body { Body }
import ../rules/dish { up }
import ../rules/launch { Launch }
import ../rules/motion { ticks_per_second }
import ../rules/spin { Spin }
import ../rules/top { Top }
import ./camera { Camera, Pixel }
import ./dish_picture
import ./top_picture

pub const width = 800.0
pub const height = 540.0

// The picture is exposed for this many seconds, which is what blurs a fast top.
const exposure = 0.005

const ripple_ticks = 0.3 * F64(ticks_per_second)

// Where the string's ring hangs, from the top's neck.
const ring_rest = vec2(135.0, -20.0)

// `pace` is how fast time is being shown.
pub fn paint_spin(pen: CanvasRenderingContext2D, camera: Camera, spin: Spin, pace: F64) {
  paint_marked_dish(pen, camera, spin)
  blur = spin.body.rotation(spin.top).length() * exposure * pace
  top_picture.paint(pen, camera, spin.top, spin.body, blur)
  paint_tap(pen, camera, spin)
  dish_picture.paint_dome(pen, camera)
}

// The top would hide its own trail, so here it's only a shadow and the point where it touches.
pub fn paint_tracing(pen: CanvasRenderingContext2D, camera: Camera, spin: Spin) {
  paint_marked_dish(pen, camera, spin)
  touch = camera.project(spin.contact.point)
  pen.fill_style = "#fff"
  pen.begin_path()
  pen.arc(touch.x, touch.y, 3, 0, tau)
  pen.fill()
  paint_tap(pen, camera, spin)
}

fn paint_marked_dish(pen: CanvasRenderingContext2D, camera: Camera, spin: Spin) {
  dish_picture.paint_dish(pen, camera)
  dish_picture.paint_shadow(pen, camera, spin.top, spin.body)
  dish_picture.paint_trail(pen, camera, spin.trail)
}

// A ripple spreads from where the last tap landed.
fn paint_tap(pen: CanvasRenderingContext2D, camera: Camera, spin: Spin) {
  tap = spin.taps.last() else return
  age = F64(spin.ticks - tap.tick) / ripple_ticks
  if age >= 1.0 { return }
  center = camera.project(tap.point)
  pen.stroke_style = "rgb(255 248 232 / {(1.0 - age).to_fixed(2)})"
  pen.line_width = 2
  pen.begin_path()
  pen.arc(center.x, center.y, 8.0 + 30.0 * age.sqrt(), 0, tau)
  pen.stroke()
}

// `drawn` is how far the string has been dragged. The top turns as the string comes off it.
pub fn paint_held(
  pen: CanvasRenderingContext2D,
  camera: Camera,
  top: Top,
  launch: Launch,
  drawn: Pixel,
) {
  still = launch.held(top)
  unwound = Quat.from_rotation_vector(up * (drawn.length() / 20.0))
  body = Body { ..still, turn: still.turn.times(unwound) }
  dish_picture.paint_dish(pen, camera)
  dish_picture.paint_shadow(pen, camera, top, body)
  top_picture.paint(pen, camera, top, body, 0.0)
  paint_string(pen, camera, top, body, drawn)
}

// The string is wound round the last band but one.
fn paint_string(pen: CanvasRenderingContext2D, camera: Camera, top: Top, body: Body, drawn: Pixel) {
  radius = F64(top.profile.bands[top.profile.bands.size - 2].radius) * camera.scale + 1.0
  axis = camera.seen(body.axis())
  tilt = axis.x.atan2(axis.y)
  neck_height = top.outline.length() - 4.5 - top.balance
  pen.stroke_style = "#f4ead2"
  pen.line_width = 1.6
  pen.line_cap = :round
  for rise in [-1.6, -0.8, 0.0] {
    coil = camera.project(body.position + body.axis() * (neck_height + rise))
    pen.begin_path()
    pen.ellipse(coil.x, coil.y, radius, radius * axis.z.abs(), tilt, 0, pi)
    pen.stroke()
  }

  neck = camera.project(body.position + body.axis() * neck_height)
  start = neck + vec2(tilt.cos(), tilt.sin()) * radius
  ring = start + ring_rest + drawn
  paint_cord(pen, start, ring, sag: max(30.0 - drawn.length(), 0.0))
  paint_ring(pen, ring)
}

fn paint_cord(pen: CanvasRenderingContext2D, from: Pixel, ring: Pixel, sag: F64) {
  to = ring + (from - ring).normalize_or_zero() * 13.0
  middle = from.mix(to, 0.5)
  pen.begin_path()
  pen.move_to(from.x, from.y)
  pen.quadratic_curve_to(middle.x, middle.y + sag, to.x, to.y)
  pen.stroke()
}

fn paint_ring(pen: CanvasRenderingContext2D, at: Pixel) {
  for (color, thickness) in [("#6b4d14", 6.5), ("#f0c75e", 4.0)] {
    pen.stroke_style = color
    pen.line_width = thickness
    pen.begin_path()
    pen.arc(at.x, at.y, 12, 0, tau)
    pen.stroke()
  }
}
