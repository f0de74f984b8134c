// The shape of a leaf's blade, and where on it the descendants of each founding cell lie.
//
// A blade hangs from (0, 0) with its point at (0, 1). On each side, a place is given by its `band`,
// which runs from 0 at the point to 8 at the back of the lobe with one unit for each founder, and
// by its `reach`, which runs along a vein from 0 at the midrib to 1 at the margin.
import math
import random
import ./cells { Cell }
import ./geometry { Point, mix, on_curve, on_spline }
import ./leaf { Leaf, founders_per_side }

pub table Side | sign: F64 {
  left         | -1.0
  right        | 1.0
}

pub const last_band = F64(founders_per_side)

// Each of these veins starts on the midrib, this far down, and ends at this point of the margin.
const veins: List<(F64, F64, F64)> = [
  (1.0, 0.0, 1.03),
  (0.76, 0.1, 0.91),
  (0.55, 0.29, 0.77),
  (0.36, 0.44, 0.57),
  (0.2, 0.53, 0.32),
  (0.08, 0.54, 0.07),
  (0.02, 0.46, -0.15),
  (0.0, 0.31, -0.28),
  (0.0, 0.15, -0.27),
  (0.0, 0.05, -0.14),
  (0.0, 0.0, 0.0),
]

const roots: List<Point> = veins.map(((depth, _, _)) => Point { x: 0.0, y: depth })
const margin: List<Point> = veins.map(((_, x, y)) => Point { x, y })

// The borders of the bands, counted in veins. They're spaced so that each founder gets about as
// much of the blade.
const borders: List<F64> = [0.0, 1.91, 2.63, 3.23, 3.8, 4.4, 5.08, 6.02, 10.0]

pub fn point_at(side: Side, band: F64, reach: F64) -> Point {
  index = band.floor().to_int_clamped(0, founders_per_side - 1)
  vein = mix(borders[index], borders[index + 1], (band - F64(index)).clamp(0.0, 1.0))
  (root, end) = (on_spline(roots, vein), on_spline(margin, vein))
  arch = root.toward(end, 0.5).moved(end.x * 0.06, end.x * -0.17)
  point = on_curve(root, arch, end, reach)
  Point { x: point.x * side.sign, y: point.y }
}

// The edge of the part of one side that lies between two bands.
pub fn sector(side: Side, from: F64, to: F64) -> List<Point> {
  steps = ((to - from) * 14.0).to_int_clamped(1, 200)
  out = List.filled_by(10, step => point_at(side, from, F64(step) / 10.0))
  along = List.filled_by(steps, step => point_at(side, mix(from, to, F64(step) / F64(steps)), 1.0))
  back = List.filled_by(11, step => point_at(side, to, 1.0 - F64(step) / 10.0))
  out + along + back
}

// Whether a point is within the blade's outline, which takes in its splits and holes.
pub fn covers(point: Point) -> Bool {
  Side.all.any(side => geometry.is_inside(point, sector(side, 0.0, last_band)))
}

// The cells that founded one side of a leaf, from the midrib outward.
spec fn from_midrib(leaf: Leaf, side: Side) -> [Cell] {
  if side == :left { leaf.founders[..8].reversed() } else { leaf.founders[8..] }
}

// The founders next to the midrib make the point of the leaf, and the outermost make its lobes.
pub fn founder(leaf: Leaf, side: Side, band: Int) -> Cell {
  require 0 <= band < founders_per_side
  claim result == from_midrib(leaf, side)[band]

  match side {
    :left => leaf.founders[founders_per_side - 1 - band]
    :right => leaf.founders[founders_per_side + band]
  }
}

// A long oval that lies along the veins.
pub data Sliver { side: Side, band: F64, width: F64, from: F64, to: F64 }

pub fn Sliver.edge(self) -> List<Point> {
  // The bands near the point are short and broad, and would turn a sliver into a blot.
  half_width = @width / 2.0 * (0.25 + @band * 0.25).clamp(0.25, 1.0)
  List.filled_by(16, step => {
    angle = F64(step) / 16.0 * math.tau
    point_at(@side, @band + angle.sin() * half_width, mix(@from, @to, (1.0 - angle.cos()) / 2.0))
  })
}

// Some of a founder's descendants, which have strayed from its band. A thin fleck is only one layer
// of cells, so what's beneath shows through.
pub data Fleck { shape: Sliver, cell: Cell, is_thin: Bool }

const flecks_per_founder = 34

pub fn flecks(leaf: Leaf, side: Side) -> List<Fleck> {
  // Cells never cross the midrib, so a side has only the colors that founded it.
  spec founders = if side == :left { leaf.founders[..8] } else { leaf.founders[8..] }
  claim every fleck in result { fleck.shape.side == side and founders.has(fleck.cell) }

  // The founders take turns, so each has as many flecks as the others, all in its own color.
  claim result.size > 0 and result.size % 8 == 0
  claim every index, fleck in result { fleck.cell == from_midrib(leaf, side)[index % 8] }

  var rng = random.stream(leaf.seed, Int(side))
  count = flecks_per_founder * founders_per_side
  List.filled_by(count, index => {
    band = index % founders_per_side

    // The large flecks come first and stay near home, and the fine ones are scattered over them.
    size = (1.0 - F64(index) / F64(count)).powi(3)
    shape = stray(edit rng, side, F64(band) + 0.5, size)
    Fleck { shape, cell: founder(leaf, side, band), is_thin: rng.chance(0.35) }
  })
}

fn stray(edit rng: random.Rng, side: Side, home: F64, size: F64) -> Sliver {
  band = home + rng.normal() * mix(1.1, 0.3, size)
  middle = rng.float().sqrt()
  length = mix(0.07, 0.8, size) * mix(0.5, 1.3, rng.float())
  width = mix(0.05, 0.42, size) * mix(0.5, 1.3, rng.float())
  Sliver { side, band, width, from: max(middle - length / 2.0, 0.0), to: middle + length / 2.0 }
}

// The bands that a side's main veins follow. The blade splits between them.
pub fn main_veins(leaf: Leaf, side: Side) -> List<F64> {
  var rng = random.stream(leaf.seed, 2 + Int(side))
  count = 5 + Int(leaf.seed % 2)
  List.filled_by(count, index => mix(0.6, 7.2, F64(index) / F64(count - 1)) + rng.float() * 0.1)
}

// The splits that run in from the margin, and the holes beside the midrib.
pub fn openings(leaf: Leaf, side: Side) -> List<Sliver> {
  var rng = random.stream(leaf.seed, 4 + Int(side)), found = List<Sliver>()
  bands = main_veins(leaf, side)
  for index in 1..bands.size {
    band = mix(bands[index - 1], bands[index], 0.5)
    depth = mix(0.36, 0.56, rng.float())
    found.push(Sliver { side, band, width: mix(0.2, 0.3, rng.float()), from: depth, to: 1.3 })
    if depth > 0.44 and band < 5.5 {
      found.push(Sliver { side, band, width: 0.3, from: 0.12, to: depth - 0.17 })
    }
  }

  found
}
