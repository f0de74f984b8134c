// Paints what's round a plant: the wall, the bench, and its pot or its jar.
import browser
import math { pi, tau }
import ./geometry { Point, mix, on_curve }
import ./pen { Pen, shade_across, stroke_line }
import ./pose { tilt }

// A pot or a jar stands this far below the level of the soil.
pub const vessel_depth = 104.0

// How far a cutting's stem reaches into its jar.
pub const water_depth = 46.0

fn fill_disc(pen: Pen, y: F64, radius: F64, color: Str) {
  pen.fill_style = color
  pen.begin_path()
  pen.ellipse(0, y, radius, radius * tilt, 0, 0, tau)
  pen.fill()
}

// Makes the path the near side of a round thing, from its top edge down to its foot.
fn trace_side(pen: Pen, top: F64, top_radius: F64, foot: F64, foot_radius: F64) {
  pen.begin_path()
  pen.ellipse(0, top, top_radius, top_radius * tilt, 0, 0, pi)
  pen.quadratic_curve_to(-top_radius, mix(top, foot, 0.7), -foot_radius, foot)
  pen.ellipse(0, foot, foot_radius, foot_radius * tilt, 0, pi, 0, counterclockwise: true)
  pen.quadratic_curve_to(top_radius, mix(top, foot, 0.7), top_radius, top)
}

// The patch of sun from a window crosses the wall once as `hour` goes from one whole number to the
// next, and rests in the middle.
pub fn paint_wall(pen: Pen, width: F64, height: F64, hour: F64) {
  shade_across(pen, 0.0, width, [(0.0, "#c98d70"), (1.0, "#b5745c")])
  pen.fill_rect(0, 0, width, height)
  drift = (hour + 0.5).floor_mod(1.0) - 0.5
  pane = max(height, width * 0.8) * 0.27
  pen.save()
  pen.translate(width * (0.53 + drift * 0.7), height * 0.42)
  pen.transform(1, 0.16, -0.14, 1, 0, 0)
  pen.fill_style = "rgb(255 222 165 / {0.09 * (drift * pi).cos()})"
  for gap in [4.0, 7.0, 10.0, 13.0] {
    for column in [-1.0, 0.0] {
      for row in [-1.5, -0.5, 0.5] {
        pen.begin_path()
        pen.round_rect(
          column * pane * 1.1 + gap,
          row * pane + gap,
          pane * 1.1 - gap * 2.0,
          pane - gap * 2.0,
          8,
        )
        pen.fill()
      }
    }
  }

  pen.restore()
}

// The bench, which meets the wall at `back`, and the wooden turntable that's on it.
pub fn paint_bench(pen: Pen, back: F64, turn: F64) {
  pen.fill_style = "#4a3327"
  pen.fill_rect(-4000, back, 8000, 4000)
  pen.fill_style = "rgb(255 220 170 / 0.14)"
  pen.fill_rect(-4000, back, 8000, 2)
  fill_disc(pen, vessel_depth + 15.0, 136.0, "rgb(20 10 5 / 0.3)")
  shade_across(pen, -126.0, 126.0, [(0.0, "#b4895a"), (1.0, "#7d5835")])
  trace_side(pen, vessel_depth - 1.0, 126.0, vessel_depth + 11.0, 126.0)
  pen.fill()
  fill_disc(pen, vessel_depth, 126.0, "#d3ad7b")
  for notch in 0..32 {
    angle = F64(notch) / 32.0 * tau - turn
    marks = [if notch % 4 == 0 { 102.0 } else { 112.0 }, 121.0]
    line = marks.map(radius => Point {
      x: angle.sin() * radius,
      y: vessel_depth + angle.cos() * radius * tilt,
    })

    stroke_line(pen, line, "rgb(90 55 25 / 0.5)", 1.5)
  }
}

pub fn paint_pot(pen: Pen, turn: F64) {
  fill_disc(pen, vessel_depth + 2.0, 68.0, "rgb(30 15 5 / 0.3)")
  shade_across(pen, -80.0, 80.0, [(0.0, "#2b4a5a"), (0.25, "#44707f"), (1.0, "#172a38")])
  trace_side(pen, -4.0, 80.0, vessel_depth, 56.0)
  pen.fill()
  for flute in 0..24 {
    angle = F64(flute) / 24.0 * tau - turn
    if angle.cos() < 0.1 { continue }
    (top, bend, foot) =
      (on_rim(angle, 10.0, 79.0), on_rim(angle, 70.0, 78.0), on_rim(angle, 97.0, 59.0))
    line = List.filled_by(7, step => on_curve(top, bend, foot, F64(step) / 6.0))
    stroke_line(pen, line, "rgb(8 20 30 / 0.28)", 3.5 * angle.cos())
  }

  fill_disc(pen, -4.0, 81.0, "#5d8794")
  fill_disc(pen, -4.0, 74.0, "#1b2f3b")
  fill_disc(pen, -1.5, 69.0, "#2f2018")
  for crumb in 0..40 {
    point = on_rim(F64(crumb) * 2.4 - turn, -1.5, 26.0 + F64(crumb))
    pen.fill_style = if crumb % 5 == 0 { "#bfb39c" } else { "#543a29" }
    pen.fill_rect(point.x - 1.5, point.y - 1.0, 3, 2)
  }
}

fn on_rim(angle: F64, y: F64, radius: F64) -> Point {
  Point { x: angle.sin() * radius, y: y + angle.cos() * radius * tilt }
}

// The back of a jar, and the roots that a cutting has made in it, which are full grown at 1.
pub fn paint_roots(pen: Pen, turn: F64, grown: F64) {
  fill_disc(pen, vessel_depth + 1.0, 56.0, "rgb(30 15 5 / 0.18)")
  fill_disc(pen, 0.0, 46.0, "rgb(225 245 245 / 0.22)")
  for root in 0..7 {
    angle = F64(root) * 2.4 - turn
    start = on_rim(angle, water_depth - F64(root) * 3.0, 18.0)
    (bend, end) = (on_rim(angle + 0.5, 62.0, 62.0), on_rim(angle + 1.3, 97.0, 24.0))
    line = List.filled_by(9, step => on_curve(start, bend, end, F64(step) / 8.0 * grown))
    stroke_line(pen, line, "#f1e4c4", 3.5)
  }
}

// The front of a jar, which goes over the stem that's in it.
pub fn paint_glass(pen: Pen) {
  pen.fill_style = "rgb(165 215 220 / 0.3)"
  trace_side(pen, 20.0, 52.0, vessel_depth - 2.0, 48.0)
  pen.fill()
  pen.begin_path()
  pen.ellipse(0, 0, 46, 46.0 * tilt, 0, 0, pi)
  pen.bezier_curve_to(-58, 18, -56, 70, -50, vessel_depth)
  pen.ellipse(0, vessel_depth, 50, 50.0 * tilt, 0, pi, 0, counterclockwise: true)
  pen.bezier_curve_to(56, 70, 58, 18, 46, 0)
  shade_across(pen, -55.0, 55.0, [(0.0, "#e8f8f866"), (0.3, "#e8f8f814"), (1.0, "#e8f8f840")])
  pen.fill()
  pen.stroke_style = "rgb(240 255 255 / 0.6)"
  pen.line_width = 2
  pen.stroke()
  stroke_line(pen, [Point { x: -41.0, y: 34.0 }, Point { x: -40.0, y: 86.0 }], "#ffffff70", 4.0)
}
