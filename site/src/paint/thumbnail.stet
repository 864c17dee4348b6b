import browser
import vectors { vec2, vec3 }
import extra/space { Quat }
import ../rules/body { Body }
import ../rules/dish { Vector, up }
import ../rules/profile { Profile }
import ../rules/top { Top }
import ./camera { Camera }
import ./top_picture

const size = 128

// Paints a top at a jaunty angle, as large as fits.
pub fn paint(canvas: HTMLCanvasElement, profile: Profile) {
  canvas.width = size
  canvas.height = size
  pen = canvas.get_context("2d") else return
  top = Top(profile)
  middle = top.outline.length() / 2.0
  reach = top.outline.reach_from(middle)
  turn = Quat.from_rotation_vector(vec3(0.0, 0.25, 0.0))
  position = turn.rotate(up) * (top.balance - middle)
  body = Body { position, velocity: Vector.zero(), turn, momentum: Vector.zero() }
  half = F64(size) / 2.0
  camera = Camera {
    target: Vector.zero(),
    center: vec2(half, half),
    scale: (half - 1.0) / reach,
    elevation: 0.25,
  }

  top_picture.paint(pen, camera, top, body, none)
}
