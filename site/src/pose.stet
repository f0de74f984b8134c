// Where each part of a plant is in its picture. The soil is at (0, 0), and y runs downward. An
// angle round the stem is in radians, and is 0 for what faces the viewer and positive to the right.
import math { pi, tau }
import ./blade
import ./cells { Ring, ring_size }
import ./geometry { Point, mix, ramp }
import ./leaf { Leaf }
import ./plant { Node, Plant, turn_between_leaves }

pub const stem_radius = 22.0
pub const cell_angle = tau / F64(ring_size)
pub const stump_height = 36.0
pub const lowest_node_height = 44.0
pub const bud_bulge = 7.0
const tap_reach = 48.0
const node_spacing = 64.0
const shoot_spacing = 86.0
const shoot_offset = 27.0

// The stem is seen from a little above, so a ring round it dips by this share of its radius.
pub const tilt = 0.22

// How a plant stands just now. `unfurled` rises to 1 as its top leaf opens, and `ripeness` as it
// saves up for the next. A bud that has only just woken has a ripeness below 0.
pub data Stance { turn: F64, sway: F64 = 0.0, unfurled: F64 = 1.0, ripeness: F64 = 0.0 }

// The turn at which a node's bud faces the viewer.
pub fn turn_to_face(index: Int) -> F64 { F64(index * turn_between_leaves) * cell_angle }

// The same angle, between -pi and pi.
pub fn wrapped(angle: F64) -> F64 { (angle + pi).floor_mod(tau) - pi }

// A node, with the middle of the stem there and the way that its bud faces.
pub data Joint { node: Node, center: Point, angle: F64 }

pub fn joints(plant: Plant, stance: Stance) -> List<Joint> {
  claim result.map(joint => joint.node) == plant.nodes

  var found = List<Joint>()
  for index, node in plant.nodes {
    grown = if index == plant.nodes.size - 1 { ramp(stance.unfurled, 0.0, 0.5) } else { 1.0 }
    center = match found.last() {
      some(below) => below.center.toward(below.next_center(), mix(0.3, 1.0, grown))
      none => Point { x: 0.0, y: -lowest_node_height }
    }

    found.push(Joint { node, center, angle: wrapped(turn_to_face(index) - stance.turn) })
  }

  found
}

// The stem zigzags away from each leaf, and a shoot from a bud stands to one side of its stump.
fn Joint.next_center(self) -> Point {
  if not @node.is_awake {
    return @center.moved((@angle + stalk_curl).sin() * -11.0, -node_spacing)
  }

  @center.moved(@angle.sin() * shoot_offset, -shoot_spacing)
}

pub fn Joint.bud_center(self) -> Point {
  @center.moved(@angle.sin() * stem_radius, @angle.cos() * stem_radius * tilt - 13.0)
}

// A length of stem, whose stripes change from one ring to the other. The middle of both rings faces
// `angle`. It narrows halfway up by the share `waist`, and a pointed one tapers to nothing. A shoot
// starts within the stem below it, and sweeps out from there. Over the share `feathering` of its
// length, a tube's columns each widen from a point, so that it has no edge at its foot.
pub data Tube {
  bottom: Point,
  top: Point,
  lower: Ring,
  upper: Ring,
  angle: F64,
  bottom_radius: F64 = stem_radius,
  waist: F64 = 0.0,
  is_pointed: Bool = false,
  is_shoot: Bool = false,
  feathering: F64 = 0.0,
}

// The point on a tube's skin at some angle, and some share of the way up. What's round the back is
// held at the edge.
pub fn Tube.surface(self, angle: F64, rise: F64) -> Point {
  bend = if @is_shoot { ramp(rise, -0.15, 0.8) } else { 1.0 - (1.0 - rise).powi(2) }
  taper = if @is_pointed { 1.0 - rise.pow(1.5) } else { 1.0 }
  radius = mix(@bottom_radius, stem_radius, bend) * taper * (1.0 - @waist * (rise * pi).sin())
  curl = if @is_pointed { (@angle + stalk_curl).sin() * 20.0 * rise.powi(3) } else { 0.0 }
  seen = angle.clamp(-pi / 2.0, pi / 2.0)
  Point {
    x: mix(@bottom.x, @top.x, bend) + curl + seen.sin() * radius,
    y: mix(@bottom.y, @top.y, rise) + seen.cos() * radius * tilt,
  }
}

// The angle of the middle of one of a tube's cells.
pub fn Tube.angle_of(self, place: Int) -> F64 {
  wrapped(@angle + (F64(place - ring_size / 2) + 0.5) * cell_angle)
}

// A straight piece with this node's own stripes, between two heights above it.
pub fn Joint.sleeve(self, from: F64, to: F64) -> Tube {
  claim result.lower == @node.stem and result.upper == @node.stem

  (bottom, top) = (@center.moved(0.0, -from), @center.moved(0.0, -to))
  Tube { bottom, top, lower: @node.stem, upper: @node.stem, angle: @angle }
}

// The stem that runs from this node up to a ring, which is the next node's or the tip.
pub fn Joint.tube_to(self, top: Point, upper: Ring) -> Tube {
  // It starts with the node's stripes, or if it's a shoot, with just those of the bud.
  claim result.upper == upper
  claim every place in 0..32 {
    below = (place + 12) % 32
    result.lower[place] == @node.stem[if @node.is_awake { 12 + below / 4 } else { below }]
  }

  angle = @angle + turn_to_face(1)
  if not @node.is_awake {
    lower = cells.turned(@node.stem, turn_between_leaves)
    return Tube { bottom: @center, top, lower, upper, angle, waist: 0.13 }
  }

  lower = cells.turned(cells.spread(@node.bud()), turn_between_leaves)
  bottom = @center.moved(@angle.sin() * stem_radius * 0.32, 2.0)
  Tube { bottom, top, lower, upper, angle, bottom_radius: stem_radius * 0.58, is_shoot: true }
}

// The growing tip, which lengthens as the plant saves up for a leaf.
pub fn spear(plant: Plant, top: Joint, stance: Stance) -> Tube {
  claim result.upper == plant.tip

  length = mix(88.0, 135.0, stance.ripeness)
  point = Point { x: top.next_center().x, y: top.center.y - length }
  Tube { ..top.tube_to(point, plant.tip), is_pointed: true }
}

// A leaf's blade, which hangs from the end of its stalk. Its depth runs from -1 behind the stem to
// 1 in front, and `openness` is 0 while it's still rolled up.
pub data Frond {
  leaf: Leaf,
  base: Point,
  end: Point,
  rotation: F64,
  length: F64,
  openness: F64,
  depth: F64,
}

// A stalk curls this far round the stem, so that a leaf never hides its own bud.
const stalk_curl = 6.0 * cell_angle

pub fn Joint.frond(self, unfurled: F64, sway: F64) -> Frond {
  // However the plant is turned or cut, a node shows the same leaf.
  claim result.leaf == @node.leaf()

  angle = @angle + stalk_curl
  depth = angle.cos()

  // Leaves hurry past the front and the back, which keeps the stem in view.
  side = (2.0 * angle.sin()).tanh()
  quirk = F64(@node.seed % 101) / 100.0
  raised = ramp(unfurled, 0.0, 0.6)
  lowered = ramp(unfurled, 0.35, 1.0)
  reach = (mix(115.0, 160.0, angle.sin().abs()) + depth * 30.0 * depth.abs()) * side * raised
  droop = -side * mix(0.5, 0.95, quirk) + sway * mix(0.6, 1.2, quirk)
  Frond {
    leaf: @node.leaf(),
    base: @center,
    end: @center.moved(reach, (depth * 6.0 - 92.0) * raised),
    rotation: mix(-pi.copysign(side), droop, lowered),
    length: mix(128.0, 146.0, quirk) * (1.0 + depth * 0.07) * mix(0.3, 1.0, raised),
    openness: mix(0.08, 1.0, ramp(unfurled, 0.45, 1.0)),
    depth,
  }
}

pub fn Frond.middle(self) -> Point {
  @end.moved(-@rotation.sin() * @length * 0.33, @rotation.cos() * @length * 0.33)
}

fn Frond.covers(self, point: Point) -> Bool {
  (dx, dy) = (point.x - @end.x, point.y - @end.y)
  (sin, cos) = (@rotation.sin(), @rotation.cos())
  blade.covers(Point {
    x: (dx * cos + dy * sin) / (@length * @openness),
    y: (dy * cos - dx * sin) / @length,
  })
}

// A plant's leaves, from the farthest to the nearest.
pub fn fronds(joints: [Joint], stance: Stance) -> List<Frond> {
  claim is_permutation(result.map(frond => frond.leaf), joints.map(joint => joint.node.leaf()))

  var found = List<Frond>()
  for index, joint in joints {
    found.push(
      joint.frond(if index == joints.size - 1 { stance.unfurled } else { 1.0 }, stance.sway)
    )
  }

  found.sort_with((a, b) => a.depth < b.depth)
  found
}

// How far a plant reaches above the soil.
pub fn height_of(plant: Plant) -> F64 {
  top = joints(plant, Stance { turn: 0.0 }).last() else panic("a plant has a node")
  175.0 - top.center.y
}

// The node whose bud or leaf is at a point. The stem comes first, and then the nearest leaf. Where
// there's no leaf, a tap that just misses the stem counts too.
pub fn node_at(plant: Plant, stance: Stance, point: Point) -> Int? {
  all = joints(plant, stance)
  closest = all.min_by(joint => joint.distance_to(point)) else panic("a plant has a node")
  is_near = closest.distance_to(point) < tap_reach
  is_on_stem = is_near and closest.spans(point.x)
  if not is_on_stem and fronds(all, stance).last_where(frond => frond.covers(point)) is some(hit) {
    return all.find_where(joint => joint.center == hit.base)
  }

  if is_near { all.find(closest) } else { none }
}

// Whether the stem reaches this far across, with its bud, which may stand out on one side.
fn Joint.spans(self, x: F64) -> Bool {
  bulge = @angle.sin() * bud_bulge
  min(bulge, 0.0) - stem_radius <= x - @center.x <= max(bulge, 0.0) + stem_radius
}

// How far a point is from the middle of the stem, level with this node's bud.
fn Joint.distance_to(self, point: Point) -> F64 { @center.moved(0.0, -13.0).distance_to(point) }
