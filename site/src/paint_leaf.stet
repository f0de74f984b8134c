// Paints a leaf's blade.
import browser
import ./blade { Side, last_band, point_at }
import ./geometry { Point }
import ./leaf { Leaf, founders_per_side }
import ./pen { Pen, color_of, fill_shape, scratch_pen, shade_across, stroke_line, trace_line }

// A blade fits in a square of this size, whose top is this far above the stalk.
pub const blade_span = 1.4
pub const blade_top = -0.33

// A square picture of a leaf, with nothing behind it.
pub fn picture_of(leaf: Leaf, pixels: F64) -> HTMLCanvasElement {
  pen = scratch_pen(pixels, pixels)
  pen.scale(pixels / blade_span, pixels / blade_span)
  pen.translate(blade_span / 2.0, -blade_top)
  pen.fill_style = color_of(:green)
  fill_outline(pen)

  // From here on, paint sticks only to the blade.
  pen.global_composite_operation = :source_atop
  for side in Side.all {
    paint_tissue(pen, leaf, side)
    paint_veins(pen, leaf, side)
  }

  paint_light(pen)
  pen.global_composite_operation = :destination_out
  pen.fill_style = "black"
  for side in Side.all {
    for opening in blade.openings(leaf, side) { fill_shape(pen, opening.edge()) }
  }

  pen.canvas
}

pub fn fill_outline(pen: Pen) {
  pen.begin_path()
  for side in Side.all { trace_line(pen, blade.sector(side, 0.0, last_band)) }
  pen.fill()
}

fn paint_tissue(pen: Pen, leaf: Leaf, side: Side) {
  pen.save()
  pen.begin_path()
  pen.rect(0, blade_top, side.sign, blade_span)
  pen.clip()
  pen.fill_style = color_of(:white)
  pen.begin_path()
  for band in 0..founders_per_side {
    if blade.founder(leaf, side, band) == :white {
      trace_line(pen, blade.sector(side, F64(band), F64(band + 1)))
    }
  }

  pen.fill()
  for fleck in blade.flecks(leaf, side) {
    pen.global_alpha = if fleck.is_thin { 0.35 } else { 1.0 }
    pen.fill_style = color_of(fleck.cell)
    fill_shape(pen, fleck.shape.edge())
  }

  pen.restore()
}

fn vein_at(side: Side, band: F64) -> List<Point> {
  List.filled_by(11, step => point_at(side, band, F64(step) * 0.095))
}

fn paint_veins(pen: Pen, leaf: Leaf, side: Side) {
  for band in blade.main_veins(leaf, side) {
    // The blade puckers along each vein, so it has a shadow on one side and a gleam on the other.
    for width in [0.03, 0.06, 0.09] {
      stroke_line(pen, vein_at(side, band + 0.2), "rgb(20 45 20 / 0.03)", width)
      stroke_line(pen, vein_at(side, band - 0.25), "rgb(235 255 225 / 0.025)", width)
    }

    stroke_line(pen, vein_at(side, band), "rgb(175 195 130 / 0.4)", 0.006)
  }
}

fn paint_light(pen: Pen) {
  shade_across(pen, -0.55, 0.55, [
    (0.0, "rgb(255 255 215 / 0.03)"),
    (0.25, "rgb(245 255 215 / 0.13)"),
    (0.499, "rgb(15 45 25 / 0.1)"),
    (0.501, "rgb(245 255 215 / 0.08)"),
    (0.75, "rgb(15 45 25 / 0.03)"),
    (1.0, "rgb(15 45 25 / 0.16)"),
  ])
  pen.fill_rect(-1, blade_top, 2, blade_span)
  pen.fill_style = "rgb(180 200 135 / 0.75)"
  fill_shape(pen, [
    Point { x: -0.014, y: 0.0 },
    Point { x: 0.014, y: 0.0 },
    Point { x: 0.0, y: 1.0 },
  ])
}
