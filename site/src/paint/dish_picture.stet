// Paints the dish, and the marks and shadows that fall on it.
import browser
import math { pi, tau }
import vectors { vec3 }
import ../rules/body { Body }
import ../rules/dish { Vector, rim_height, rim_radius, up }
import ../rules/top { Top }
import ../rules/trail { Trail }
import ./camera { Camera }
import ./shadow

const lip_radius = rim_radius + 5.0

pub fn paint_dish(pen: CanvasRenderingContext2D, camera: Camera) {
  paint_underside(pen, camera)
  fill_level(pen, camera, rim_height, lip_radius, "#e4d9c3")
  fill_level(pen, camera, rim_height, rim_radius + 1.0, "#a8997d")
  paint_glaze(pen, camera)
}

fn paint_underside(pen: CanvasRenderingContext2D, camera: Camera) {
  fill_level(pen, camera, 0.0, lip_radius + 2.0, "rgb(0 0 0 / 0.22)")
  (middle, reach) = (camera.project(up).x, lip_radius * camera.scale)
  clay = pen.create_linear_gradient(middle - reach, 0, middle + reach, 0)
  clay.add_color_stop(0, "#7b6d56")
  clay.add_color_stop(0.25, "#a39376")
  clay.add_color_stop(1, "#3a3126")
  pen.fill_style = clay
  for (depth, inset) in [(10.0, 3.0), (4.0, 0.5)] {
    trace_level(pen, camera, rim_height - depth, lip_radius - inset)
    pen.fill()
  }
}

fn paint_glaze(pen: CanvasRenderingContext2D, camera: Camera) {
  bright = camera.project(vec3(24.0, 22.0, 2.0))
  glaze =
    pen.create_radial_gradient(bright.x, bright.y, 0, bright.x, bright.y, 125.0 * camera.scale)
  glaze.add_color_stop(0, "#2c6470")
  glaze.add_color_stop(0.5, "#1b4552")
  glaze.add_color_stop(1, "#0c212c")
  trace_level(pen, camera, rim_height, rim_radius)
  pen.fill_style = glaze
  pen.fill()

  // The potter's rings are at their true heights, which is what shows that the dish is hollow.
  pen.stroke_style = "rgb(200 235 240 / 0.06)"
  pen.line_width = 1
  for radius in [15.0, 35.0, 55.0, 72.0, 86.0] {
    trace_level(pen, camera, dish.floor_height(radius), radius)
    pen.stroke()
  }
}

pub fn paint_trail(pen: CanvasRenderingContext2D, camera: Camera, trail: Trail) {
  pen.fill_style = "rgb(240 130 100 / 0.4)"
  for point in trail.scuffs {
    pixel = camera.project(point)
    pen.fill_rect(pixel.x - 0.7, pixel.y - 0.7, 1.4, 1.4)
  }

  pen.stroke_style = "rgb(255 236 180 / 0.8)"
  pen.line_join = :bevel
  pen.line_width = 1.1
  for stroke in trail.strokes {
    pen.begin_path()
    for point in stroke {
      pixel = camera.project(point)
      pen.line_to(pixel.x, pixel.y)
    }

    pen.stroke()
  }
}

pub fn paint_shadow(pen: CanvasRenderingContext2D, camera: Camera, top: Top, body: Body) {
  pen.save()
  trace_level(pen, camera, rim_height, lip_radius)
  pen.clip()
  shadow.paint(pen, camera, top, body)
  pen.restore()
}

pub fn paint_dome(pen: CanvasRenderingContext2D, camera: Camera) {
  center = camera.project(dish.dome.center)
  radius = dish.dome.radius * camera.scale
  glass = pen.create_radial_gradient(center.x, center.y, 0.8 * radius, center.x, center.y, radius)
  glass.add_color_stop(0, "rgb(210 235 255 / 0)")
  glass.add_color_stop(0.85, "rgb(210 235 255 / 0.035)")
  glass.add_color_stop(1, "rgb(210 235 255 / 0.13)")
  pen.fill_style = glass
  pen.begin_path()
  pen.arc(center.x, center.y, radius, pi, tau)
  pen.ellipse(center.x, center.y, radius, radius * camera.squash(), 0, 0, pi)
  pen.fill()

  pen.stroke_style = "rgb(255 255 255 / 0.1)"
  pen.line_cap = :round
  pen.line_width = 1.8 * camera.scale
  for (from, to) in [(1.2, 1.33), (1.355, 1.37)] {
    pen.begin_path()
    pen.arc(center.x, center.y, 0.93 * radius, from * pi, to * pi)
    pen.stroke()
  }
}

fn fill_level(pen: CanvasRenderingContext2D, camera: Camera, height: F64, radius: F64, color: Str) {
  trace_level(pen, camera, height, radius)
  pen.fill_style = color
  pen.fill()
}

// A level circle about the middle of the dish.
fn trace_level(pen: CanvasRenderingContext2D, camera: Camera, height: F64, radius: F64) {
  center = camera.project(up * height)
  size = radius * camera.scale
  pen.begin_path()
  pen.ellipse(center.x, center.y, size, size * camera.squash(), 0, 0, tau)
}
