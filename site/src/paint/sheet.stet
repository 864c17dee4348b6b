import browser

// Wipes a canvas, and returns a pen that draws on it as if it were this size. The canvas gets as
// many pixels as it covers on the screen, so that fine lines stay sharp.
pub fn fresh_pen(canvas: HTMLCanvasElement, width: F64, height: F64) -> CanvasRenderingContext2D? {
  pen = try canvas.get_context("2d")
  across = (F64(canvas.client_width) * min(window.device_pixel_ratio, 2.0)).to_int_clamped(1, 4000)
  if canvas.width != across {
    canvas.width = across
    canvas.height = (F64(across) * height / width).ceil().to_int_clamped(1, 4000)
  }

  pen.reset_transform()
  pen.scale(F64(across) / width, F64(across) / width)
  pen.clear_rect(0, 0, width, height + 1.0)
  pen
}
