// A slice through a stem or a tip, as it would look under a lens, with its front at the bottom.
import browser
import json
import math { pi, tau }
import ./cells { Ring, ring_size }
import ./geometry { Point }
import ./pen { Pen, color_of, fresh_pen }
import ./picture { Picture }
import ./pose { cell_angle }

// The picture runs from -1 to 1 each way.
const ring_radius = 0.72

pub fn cell_center(place: Int) -> Point {
  angle = (F64(place - ring_size / 2) + 0.5) * cell_angle
  Point { x: angle.sin() * ring_radius, y: angle.cos() * ring_radius }
}

fn paint_cells(pen: Pen, ring: Ring) {
  pen.stroke_style = "#10301d"
  pen.line_width = 0.018
  for place, cell in ring {
    center = cell_center(place)
    pen.fill_style = color_of(cell)
    pen.begin_path()
    pen.ellipse(center.x, center.y, 0.135, 0.068, center.y.atan2(center.x), 0, tau)
    pen.fill()
    pen.stroke()
  }
}

fn paint(canvas: HTMLCanvasElement, ring: Ring, marked: Int) {
  pen = fresh_pen(canvas) else return
  half = F64(canvas.client_width) / 2.0
  pen.transform(half, 0, 0, half, half, half)
  for (radius, color) in [(0.88, "#8fa66f"), (0.57, "#e3e5bd")] {
    pen.fill_style = color
    pen.begin_path()
    pen.arc(0, 0, radius, 0, tau)
    pen.fill()
  }

  paint_cells(pen, ring)
  reach = F64(marked) / 2.0 * cell_angle
  pen.stroke_style = "#d99a2b"
  pen.line_width = 0.075
  pen.begin_path()
  pen.arc(0, 0, 0.955, pi / 2.0 - reach, pi / 2.0 + reach)
  pen.stroke()
}

// A gold arc marks this many cells at the front, and `caption` goes in the middle.
pub view Slice(ring: Ring, marked: Int, label: Str, caption: Str) {
  <figure>
    <Picture
      class="cells"
      role="img"
      aria-label={label}
      subject="{json.encode(ring)} {marked}"
      on.paint={paint(value, ring, marked)}
    />
    <figcaption>{caption}</figcaption>
  </figure>
}

// The middle of a ring is at the front, and its cells run from left to right there.
expect cell_center(15).x < 0.0 < cell_center(16).x and cell_center(16).y > 0.7
