// Paints a stem, with its stripes and its buds.
import browser
import math { pi, tau }
import ./cells { Cell, bud_size, ring_size }
import ./geometry { Point, mix }
import ./pen { Pen, color_of, fill_shape, stroke_line, trace_line }
import ./plant { Plant }
import ./pose { Joint, Stance, Tube, cell_angle, stem_radius, stump_height, tilt }

const edge = pi / 2.0
const steps = 8

// `foot` is how far the stem goes on below the level of the soil.
pub fn paint_stem(pen: Pen, plant: Plant, joints: [Joint], stance: Stance, foot: F64) {
  paint_tube(pen, joints[0].sleeve(joints[0].center.y - foot, 0.0))
  for index, joint in joints {
    above = match joints.get(index + 1) {
      some(next) => joint.tube_to(next.center, next.node.stem)
      none => pose.spear(plant, joint, stance)
    }

    paint_joint(pen, joint, above)
  }
}

fn paint_joint(pen: Pen, joint: Joint, above: Tube) {
  if not joint.node.is_awake {
    paint_tube(pen, above)
    paint_ridge(pen, joint)
    paint_bud(pen, joint)
    return
  }

  // The shoot is solid behind the stump. If it's in front too, it blends into the stump's stripes.
  paint_tube(pen, above)
  paint_stump(pen, joint)
  if joint.angle.cos() > -0.1 { paint_tube(pen, Tube { ..above, feathering: 0.38 }) }
  paint_ridge(pen, joint)
}

// The edge of the skin between two angles, whose width at each height is scaled by `width_at`.
fn strip(tube: Tube, from: F64, to: F64, width_at: fn(F64) -> F64) -> List<Point> {
  (middle, half) = ((from + to) / 2.0, (to - from) / 2.0)
  var points = List<Point>()
  for step in 0..=steps {
    rise = F64(step) / F64(steps)
    points.push(tube.surface(middle - half * width_at(rise), rise))
  }

  for step in reverse 0..=steps {
    rise = F64(step) / F64(steps)
    points.push(tube.surface(middle + half * width_at(rise), rise))
  }

  points
}

// How much of a cell's column is white at some height. A color that gives way tapers to a point.
fn white_width(lower: Cell, upper: Cell, rise: F64) -> F64 {
  match (lower, upper) {
    (:white, :white) => 1.0
    (:green, :green) => 0.0
    (:white, :green) => 1.0 - geometry.ramp(rise, 0.25, 1.0)
    (:green, :white) => geometry.ramp(rise, 0.1, 0.9)
  }
}

// Green is painted under the white too, except where that's feathered and it would show as a
// fringe.
fn green_width(tube: Tube, place: Int, rise: F64) -> F64 {
  if tube.lower[place] == :white and rise < tube.feathering { 0.0 } else { 1.0 }
}

// How much of its full width each of a tube's columns has at some height.
fn fullness(tube: Tube, rise: F64) -> F64 {
  if rise < tube.feathering { geometry.ramp(rise, 0.0, tube.feathering) } else { 1.0 }
}

// Adds the columns that can be seen to the path. They go in one path so that no seams show.
fn trace_columns(pen: Pen, tube: Tube, from: F64, to: F64, width_at: fn(Int, F64) -> F64) {
  for place in 0..ring_size {
    left = max(tube.angle_of(place) - cell_angle / 2.0, from)
    right = min(tube.angle_of(place) + cell_angle / 2.0, to)
    if left < right {
      trace_line(
        pen,
        strip(tube, left, right, rise => width_at(place, rise) * fullness(tube, rise)),
      )
    }
  }
}

fn fill_between(pen: Pen, tube: Tube, from: F64, to: F64, color: Str) {
  pen.fill_style = color
  pen.begin_path()
  trace_columns(pen, tube, from, to, (_, _) => 1.0)
  pen.fill()
}

fn paint_tube(pen: Pen, tube: Tube) {
  // A dark edge sets a white shoot off from what's behind it.
  for side in [-edge, edge] {
    line = List.filled_by(
      steps + 1,
      step => tube.surface(side, mix(tube.feathering, 1.0, F64(step) / F64(steps))),
    )
    stroke_line(pen, line, "rgb(25 40 15 / 0.4)", 2.0)
  }

  pen.fill_style = color_of(:green)
  pen.begin_path()
  trace_columns(pen, tube, -edge, edge, (place, rise) => green_width(tube, place, rise))
  pen.fill()
  pen.fill_style = color_of(:white)
  pen.begin_path()
  trace_columns(
    pen,
    tube,
    -edge,
    edge,
    (place, rise) => white_width(tube.lower[place], tube.upper[place], rise),
  )
  pen.fill()

  // Thin washes, laid over each other, make the stem look round.
  for from in [0.3, 0.55, 0.8, 1.05] { fill_between(pen, tube, from, edge, "rgb(10 35 20 / 0.07)") }
  fill_between(pen, tube, -edge, -1.05, "rgb(10 35 20 / 0.12)")
  for half in [0.12, 0.3] {
    fill_between(pen, tube, -0.5 - half, -0.5 + half, "rgb(240 255 210 / 0.08)")
  }
}

fn paint_ridge(pen: Pen, joint: Joint) {
  band = joint.sleeve(-3.0, 0.0)
  for (rise, color, width) in [(0.0, "rgb(20 35 15 / 0.3)", 3.0), (0.7, "#a99c68", 2.5)] {
    stroke_line(
      pen,
      List.filled_by(13, step => band.surface(mix(-edge, edge, F64(step) / 12.0), rise)),
      color,
      width,
    )
  }
}

// The cut face shows which cells were where.
fn paint_stump(pen: Pen, joint: Joint) {
  stump = joint.sleeve(0.0, stump_height)
  paint_tube(pen, stump)
  for place, cell in joint.node.stem {
    start = edge - stump.angle_of(place) - cell_angle * 0.55
    pen.fill_style = color_of(cell)
    pen.begin_path()
    pen.move_to(stump.top.x, stump.top.y)
    pen.ellipse(
      stump.top.x,
      stump.top.y,
      stem_radius,
      stem_radius * tilt,
      0,
      start,
      start + cell_angle * 1.1,
    )
    pen.fill()
  }

  pen.fill_style = "#d6d3a0"
  pen.begin_path()
  pen.ellipse(stump.top.x, stump.top.y, stem_radius * 0.78, stem_radius * tilt * 0.7, 0, 0, tau)
  pen.fill()
}

// A line from the foot of a bud to its point, which starts this many cells from its left side.
fn bud_line(joint: Joint, cells_across: F64) -> List<Point> {
  List.filled_by(steps + 1, step => {
    rise = F64(step) / F64(steps)
    offset = (cells_across - F64(bud_size / 2)) * cell_angle * (1.0 - rise.powi(2))
    angle = (joint.angle + offset).clamp(-edge, edge)
    bulge = pose.bud_bulge * (rise * 2.2).sin() * geometry.ramp(joint.angle.cos(), -0.6, 0.0)
    joint.center.moved(
      angle.sin() * (stem_radius + bulge),
      angle.cos() * stem_radius * tilt - 2.0 - rise * 27.0,
    )
  })
}

// A bud's stripes are the stem's own, drawn together to a point.
fn paint_bud(pen: Pen, joint: Joint) {
  if joint.angle.cos() < -0.6 { return }
  outline = bud_line(joint, 0.0) + bud_line(joint, F64(bud_size)).reversed()
  stroke_line(pen, outline, "rgb(10 30 15 / 0.35)", 6.0)
  for kind in Cell.all {
    pen.fill_style = color_of(kind)
    pen.begin_path()
    for place, cell in joint.node.bud() {
      if cell == kind {
        trace_line(pen, bud_line(joint, F64(place)) + bud_line(joint, F64(place + 1)).reversed())
      }
    }

    pen.fill()
  }

  stroke_line(pen, outline, "#c9b873", 1.4)
}
