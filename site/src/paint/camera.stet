// Looks at the dish from the front and above, without perspective.
import vectors { Vec2, vec2, vec3 }
import ../rules/dish { Vector }

pub type Pixel = Vec2<F64>

// The target is drawn at `center`. The scale is in pixels to a millimeter, and the elevation is in
// radians above the horizon.
pub data Camera { target: Vector, center: Pixel, scale: F64, elevation: F64 }

// A direction as the viewer has it: x is right, y is up, and z is toward them.
pub fn Camera.seen(self, direction: Vector) -> Vector {
  (sin, cos) = (@elevation.sin(), @elevation.cos())
  vec3(direction.x, direction.y * sin + direction.z * cos, direction.z * sin - direction.y * cos)
}

pub fn Camera.project(self, point: Vector) -> Pixel {
  offset = @seen(point - @target)
  @center + vec2(offset.x, -offset.y) * @scale
}

// How much a level circle is squashed.
pub fn Camera.squash(self) -> F64 { @elevation.sin() }

// The level direction from what's drawn at one pixel to what's drawn at another.
pub fn Camera.heading(self, from: Pixel, to: Pixel) -> F64 {
  ((from.y - to.y) / @squash()).atan2(to.x - from.x)
}

// Goes this share of the way to another camera, or all of it once the rest couldn't be seen.
pub fn Camera.toward(self, goal: Camera, share: F64) -> Camera {
  left = (goal.target - @target).length()
    + (goal.scale - @scale).abs()
    + (goal.elevation - @elevation).abs()
  if left < 0.005 { return goal }
  Camera {
    target: @target.mix(goal.target, share),
    center: @center.mix(goal.center, share),
    scale: @scale + (goal.scale - @scale) * share,
    elevation: @elevation + (goal.elevation - @elevation) * share,
  }
}
