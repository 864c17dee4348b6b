// The colors of wood and brass under the workshop's lamp. Normals are as the viewer has them.
import vectors { vec3 }
import ../rules/dish { Vector }
import ../rules/profile { Material }

const lamp = vec3(-0.45, 0.62, 0.64).normalize_or_zero()
const window = vec3(0.85, 0.25, 0.45).normalize_or_zero()

// The height picks out the wood's grain.
pub fn color(material: Material, normal: Vector, height: F64) -> Text {
  rgb = match material {
    :wood => wood(normal, height)
    :brass => brass(normal)
  }

  "rgb({channel(rgb.x)},{channel(rgb.y)},{channel(rgb.z)})"
}

fn channel(value: F64) -> Int { value.to_int_clamped(0, 255) }

fn wood(normal: Vector, height: F64) -> Vector {
  grain =
    1.0 + 0.035 * (height * 5.3).sin() + 0.04 * (height * 1.7 + 2.0 * (height * 0.6).sin()).sin()
  light = 0.42 + 0.64 * max(normal.dot(lamp), 0.0) + 0.14 * max(normal.dot(window), 0.0)
  vec3(184.0, 112.0, 68.0) * (light * grain) + vec3(70.0, 66.0, 58.0) * gleam(normal, lamp, 10)
}

fn brass(normal: Vector) -> Vector {
  soft = 0.36 + 0.34 * max(normal.dot(lamp), 0.0) + 0.3 * max(normal.dot(window), 0.0)
  light = soft + 0.4 * gleam(normal, lamp, 2) + 0.3 * gleam(normal, window, 5)
  vec3(226.0, 178.0, 72.0) * light + vec3(60.0, 80.0, 130.0) * gleam(normal, lamp, 12)
}

// How nearly the surface mirrors a light toward the viewer.
fn gleam(normal: Vector, light: Vector, polish: Int) -> F64 {
  mirrored = normal * (2.0 * normal.z) - vec3(0.0, 0.0, 1.0)
  ((mirrored.dot(light) + 1.0) / 2.0).powi(2 * polish)
}
