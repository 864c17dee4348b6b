// The shadow that a top casts on the dish.
import browser
import math { tau }
import vectors { vec2, vec3 }
import ../rules/body { Body }
import ../rules/dish { Vector }
import ../rules/top { Top }
import ./camera { Camera, Pixel }

// A shadow falls this far to the right and back for each millimeter of height.
const slant = vec3(0.3, 0.22, 0.0)

// The shadow of a ring whose radius is 1. Every ring of a top casts the same oval, at its own size.
data Oval { long: F64, short: F64, tilt: F64 }

// A ring's shadow, by its middle and its radius.
data Spot { at: Pixel, radius: F64 }

pub fn paint(pen: CanvasRenderingContext2D, camera: Camera, top: Top, body: Body) {
  oval = oval_of(camera, body.axis())
  spots = top.outline.spaced_rings(1.0).map(ring => Spot {
    at: camera.project(cast(body.position + body.axis() * (ring.height - top.balance))),
    radius: ring.radius,
  })

  // Painting it again a little wider softens its edge.
  pen.fill_style = "rgb(2 10 16 / 0.2)"
  for spread in [0.0, 0.8] {
    pen.begin_path()
    for spot in spots {
      size = spot.radius + spread
      pen.move_to(
        spot.at.x + size * oval.long * oval.tilt.cos(),
        spot.at.y + size * oval.long * oval.tilt.sin(),
      )
      pen.ellipse(spot.at.x, spot.at.y, size * oval.long, size * oval.short, oval.tilt, 0, tau)
    }

    trace_sides(pen, spots, oval, spread)
    pen.fill()
  }
}

// Rings that are edge on to the lamp cast only lines, so this fills in between them. It goes
// clockwise, as the ovals do, or it would cut holes where it crosses them.
fn trace_sides(pen: CanvasRenderingContext2D, spots: [Spot], oval: Oval, spread: F64) {
  (tip, head) = (spots[0].at, spots[spots.size - 1].at)
  long = vec2(oval.tilt.cos(), oval.tilt.sin()) * oval.long
  left = if (head - tip).cross(long) < 0.0 { long } else { -long }
  pen.move_to(tip.x, tip.y)
  for (side, row) in [(left, spots), (-left, spots.reversed())] {
    for spot in row {
      edge = spot.at + side * (spot.radius + spread)
      pen.line_to(edge.x, edge.y)
    }
  }
}

// Two spokes at right angles cast two radii of the oval, from which its own axes follow.
fn oval_of(camera: Camera, axis: Vector) -> Oval {
  spoke = axis.unit_perpendicular() else panic("a top's axis has a length of 1")
  (a, b) = (cast_direction(camera, spoke), cast_direction(camera, axis.cross(spoke)))
  (across, down, skew) = (a.x * a.x + b.x * b.x, a.y * a.y + b.y * b.y, a.x * a.y + b.x * b.y)
  (mean, stretch) = ((across + down) / 2.0, ((across - down) / 2.0).hypot(skew))
  Oval {
    long: (mean + stretch).sqrt(),
    short: max(mean - stretch, 0.0).sqrt(),
    tilt: (2.0 * skew).atan2(across - down) / 2.0,
  }
}

fn cast_direction(camera: Camera, direction: Vector) -> Pixel {
  level = vec3(direction.x, direction.y, 0.0) + slant * direction.z
  camera.project(camera.target + level) - camera.center
}

fn cast(point: Vector) -> Vector {
  floor = dish.floor_height(min(point.xy().length(), dish.rim_radius))
  vec3(point.x, point.y, floor) + slant * (point.z - floor)
}
