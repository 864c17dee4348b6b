// Paints the lathe, with the work between its centers.
import browser
import math { pi, tau }
import vectors { vec2, vec3 }
import extra/space { Quat }
import ../rules/body { Body }
import ../rules/dish { Vector }
import ../rules/profile { Cut, Profile, max_radius }
import ../rules/top { Top }
import ./camera { Camera }
import ./lathe_layout { axis_y, band_width, band_x, height, scale, tip_x, width }
import ./top_picture

const bed_y = height - 14.0

pub fn paint(pen: CanvasRenderingContext2D, top: Top, selected: Size, chisel: Cut?) {
  work = top.profile
  paint_grid(pen, work, selected)
  paint_stock(pen, tip_x(work), -1.0)
  paint_stock(pen, width - tip_x(work), 1.0)
  paint_bed(pen)
  paint_work(pen, top)
  paint_balance(pen, tip_x(work) + top.balance * scale)
  paint_handles(pen, work, selected)
  if chisel is some(cut) {
    paint_chisel(pen, band_x(work, cut.band), F64(cut.radius) * scale)
  }
}

fn paint_grid(pen: CanvasRenderingContext2D, work: Profile, selected: Size) {
  reach = F64(max_radius) * scale
  for band in 0..work.bands.size {
    shade = if band == selected { 0.14 } else if band % 2 == 0 { 0.035 } else { 0.015 }
    pen.fill_style = "rgb(255 230 180 / {shade})"
    pen.fill_rect(band_x(work, band) - band_width / 2.0, axis_y - reach, band_width, 2.0 * reach)
  }

  pen.font = "10px system-ui, sans-serif"
  pen.text_align = :right
  for radius in 10..=25 by 5 {
    y = axis_y - F64(radius) * scale
    pen.fill_style = "rgb(255 230 180 / 0.08)"
    pen.fill_rect(tip_x(work), y, width - 2.0 * tip_x(work), 1)
    pen.fill_style = "#a39884"
    pen.fill_text("{radius} mm", tip_x(work) - 6.0, y + 4.0)
  }
}

// An iron stock, whose steel center touches the work at `x`. It stands to the left if `side` is -1.
fn paint_stock(pen: CanvasRenderingContext2D, x: F64, side: F64) {
  pen.save()
  pen.translate(x, axis_y)
  pen.scale(side, 1)
  pen.fill_style = rounded(pen, 6.0, "#f2f4f2", "#565c5c")
  fill_polygon(pen, [(0.0, 0.0), (11.0, -6.0), (58.0, -6.0), (58.0, 6.0), (11.0, 6.0)])
  pen.fill_style = "#253c37"
  foot = bed_y - axis_y
  pen.begin_path()
  pen.move_to(24, 0)
  pen.bezier_curve_to(30, 90, 28, foot - 12.0, 8, foot)
  pen.line_to(60, foot)
  pen.bezier_curve_to(42, foot - 12.0, 40, 90, 46, 0)
  pen.fill()
  pen.fill_style = rounded(pen, 19.0, "#5b877b", "#1c2f2b")
  pen.begin_path()
  pen.round_rect(19, -19, 31, 38, 6)
  pen.fill()
  pen.fill_style = rounded(pen, 29.0, "#c9cecb", "#3a3f3f")
  pen.begin_path()
  pen.round_rect(52, -29, 6, 58, 3)
  pen.fill()
  pen.restore()
}

// The shading of a level cylinder.
fn rounded(pen: CanvasRenderingContext2D, radius: F64, light: Str, dark: Str) -> CanvasGradient {
  gradient = pen.create_linear_gradient(0, -radius, 0, radius)
  gradient.add_color_stop(0, dark)
  gradient.add_color_stop(0.3, light)
  gradient.add_color_stop(1, dark)
  gradient
}

fn paint_bed(pen: CanvasRenderingContext2D) {
  pen.fill_style = "#253c37"
  pen.fill_rect(0, bed_y, width, height - bed_y + 1.0)
  pen.fill_style = "#6f807b"
  pen.fill_rect(0, bed_y, width, 2)
}

fn paint_work(pen: CanvasRenderingContext2D, top: Top) {
  camera = Camera {
    target: Vector.zero(),
    center: vec2(tip_x(top.profile), axis_y),
    scale,
    elevation: 0.0,
  }

  body = Body {
    position: vec3(top.balance, 0.0, 0.0),
    velocity: Vector.zero(),
    turn: Quat.from_rotation_vector(vec3(0.0, pi / 2.0, 0.0)),
    momentum: Vector.zero(),
  }

  top_picture.paint(pen, camera, top, body, none)
}

// The draftsman's mark for a center of mass.
fn paint_balance(pen: CanvasRenderingContext2D, x: F64) {
  for quarter in 0..4 {
    pen.fill_style = if quarter % 2 == 0 { "#fff8e8" } else { "#1b1410" }
    pen.begin_path()
    pen.move_to(x, axis_y)
    pen.arc(x, axis_y, 7, F64(quarter) * pi / 2.0, F64(quarter + 1) * pi / 2.0)
    pen.fill()
  }

  pen.stroke_style = "#1b1410"
  pen.line_width = 1
  pen.begin_path()
  pen.arc(x, axis_y, 7, 0, tau)
  pen.stroke()
}

fn paint_handles(pen: CanvasRenderingContext2D, work: Profile, selected: Size) {
  pen.stroke_style = "#1b1410"
  pen.fill_style = "#fff8e8"
  pen.line_width = 1.5
  for i, band in work.bands {
    pen.begin_path()
    pen.arc(
      band_x(work, i),
      axis_y - F64(band.radius) * scale,
      if i == selected { 5.0 } else { 3.0 },
      0,
      tau,
    )
    pen.stroke()
    pen.fill()
  }
}

fn paint_chisel(pen: CanvasRenderingContext2D, x: F64, radius: F64) {
  pen.save()
  pen.translate(x, axis_y + radius)
  pen.rotate(-0.25)
  pen.fill_style = "#cfd6d6"
  fill_polygon(pen, [(0.0, 0.0), (4.0, 9.0), (4.0, 52.0), (-4.0, 52.0), (-4.0, 9.0)])
  pen.fill_style = "#d8ab48"
  pen.fill_rect(-6, 50, 12, 10)
  pen.fill_style = "#7a3f26"
  pen.begin_path()
  pen.round_rect(-8, 59, 16, 80, 7)
  pen.fill()
  pen.restore()
}

fn fill_polygon(pen: CanvasRenderingContext2D, corners: [(F64, F64)]) {
  pen.begin_path()
  for (x, y) in corners { pen.line_to(x, y) }
  pen.fill()
}
