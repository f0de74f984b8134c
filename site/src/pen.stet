// Small helpers for painting on a canvas.
import browser
import ./cells { Cell }
import ./geometry { Point }

pub type Pen = CanvasRenderingContext2D

pub const gold = "#f3c969"

pub table color_of(cell: Cell) -> Str {
  :green => "#23683f"
  :white => "#fbf7e4"
}

// Adds a line through the points to the current path.
pub fn trace_line(pen: Pen, points: [Point]) {
  for index, point in points {
    if index == 0 { pen.move_to(point.x, point.y) } else { pen.line_to(point.x, point.y) }
  }
}

pub fn fill_shape(pen: Pen, points: [Point]) {
  pen.begin_path()
  trace_line(pen, points)
  pen.fill()
}

pub fn stroke_line(pen: Pen, points: [Point], color: Str, width: F64) {
  pen.stroke_style = color
  pen.line_width = width
  pen.line_cap = :round
  pen.line_join = :round
  pen.begin_path()
  trace_line(pen, points)
  pen.stroke()
}

// Makes the pen fill with colors that change from left to right.
pub fn shade_across(pen: Pen, left: F64, right: F64, stops: [(F64, Str)]) {
  gradient = pen.create_linear_gradient(left, 0, right, 0)
  for (share, color) in stops { gradient.add_color_stop(share, color) }
  pen.fill_style = gradient
}

// A canvas that isn't on the page.
pub fn scratch_pen(width: F64, height: F64) -> Pen {
  canvas = document.create_element("canvas")
  canvas.width = width.ceil()
  canvas.height = height.ceil()
  canvas.get_context("2d") else panic("this browser can't draw on a canvas")
}

// Wipes a canvas, gives it a pixel for each of the screen's, and returns a pen that measures in the
// page's pixels.
pub fn fresh_pen(canvas: HTMLCanvasElement) -> Pen? {
  ratio = window.device_pixel_ratio
  width = (F64(canvas.client_width) * ratio).round()
  height = (F64(canvas.client_height) * ratio).round()
  if width == 0.0 or height == 0.0 { return none }
  if F64(canvas.width) != width or F64(canvas.height) != height {
    canvas.width = width
    canvas.height = height
  }

  pen = try canvas.get_context("2d")
  pen.reset()
  pen.scale(ratio, ratio)
  pen
}
