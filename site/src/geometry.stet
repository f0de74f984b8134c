// Points and curves for the pictures.

pub data Point { x: F64, y: F64 }

pub fn mix(from: F64, to: F64, share: F64) -> F64 { from + (to - from) * share }

pub fn Point.toward(self, other: Point, share: F64) -> Point {
  Point { x: mix(@x, other.x, share), y: mix(@y, other.y, share) }
}

pub fn Point.moved(self, dx: F64, dy: F64) -> Point { Point { x: @x + dx, y: @y + dy } }

pub fn Point.distance_to(self, other: Point) -> F64 { (@x - other.x).hypot(@y - other.y) }

// A point is inside a shape if a line from it to the right crosses the edge an odd number of times.
pub fn is_inside(point: Point, edge: [Point]) -> Bool {
  var crossings = 0
  for index, from in edge {
    to = edge[(index + 1) % edge.size]
    if (from.y > point.y) == (to.y > point.y) { continue }
    if point.x < mix(from.x, to.x, (point.y - from.y) / (to.y - from.y)) { crossings += 1 }
  }

  crossings % 2 == 1
}

// A point along the curve that leaves `from` and reaches `to`, bending toward `control`.
pub fn on_curve(from: Point, control: Point, to: Point, share: F64) -> Point {
  from.toward(control, share).toward(control.toward(to, share), share)
}

// A line that keeps this far to one side of another. Where that runs down the picture, a positive
// distance is to its right.
pub fn beside(line: [Point], distance: F64) -> List<Point> {
  List.filled_by(line.size, index => {
    (from, to) = (line[max(index - 1, 0)], line[min(index + 1, line.size - 1)])
    heading = (to.y - from.y).atan2(to.x - from.x)
    line[index].moved(heading.sin() * distance, -heading.cos() * distance)
  })
}

// A point on the Catmull-Rom spline through `points`, where a position of 2.0 is the third of them.
pub fn on_spline(points: [Point], position: F64) -> Point {
  last = points.size - 1
  index = position.floor().to_int_clamped(0, last - 1)
  (a, b, c, d) =
    (points[max(index - 1, 0)], points[index], points[index + 1], points[min(index + 2, last)])
  share = position - F64(index)
  Point { x: blend(a.x, b.x, c.x, d.x, share), y: blend(a.y, b.y, c.y, d.y, share) }
}

fn blend(a: F64, b: F64, c: F64, d: F64, share: F64) -> F64 {
  cubic = 3.0 * (b - c) + d - a
  square = 2.0 * a - 5.0 * b + 4.0 * c - d
  b + 0.5 * share * (c - a + share * (square + share * cubic))
}

// Rises smoothly from 0 to 1 as `value` goes from `low` to `high`.
pub fn ramp(value: F64, low: F64, high: F64) -> F64 {
  share = ((value - low) / (high - low)).clamp(0.0, 1.0)
  share * share * (3.0 - 2.0 * share)
}

// Eases a value toward a goal, and lands on it exactly once it's close, so that the picture rests.
pub fn approach(value: F64, goal: F64, amount: F64) -> F64 {
  if value.is_near(goal, 0.002) { goal } else { mix(goal, value, (-amount).exp()) }
}

expect [-1.0, 2.0, 3.0, 4.0, 9.0].map(value => ramp(value, 2.0, 4.0)) == [0.0, 0.0, 0.5, 1.0, 1.0]

test "a spline passes through its points" {
  index = each(0..3)
  points = [Point { x: 0.0, y: 1.0 }, Point { x: 4.0, y: 2.0 }, Point { x: 3.0, y: 8.0 }]
  expect on_spline(points, F64(index)) == points[index]
}
