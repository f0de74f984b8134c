import math
import test_tabs { BrowserTab, TestColor, css, wait }
import ./samples { all_green, all_white, half_moon, plant_of }
import ./visits { on_blade, on_stage, open_with, tissue_at }
import ./garden { Garden }

with test_tabs

fn stripe(color: TestColor) -> Cell? {
  if color == (TestColor { r: 230, g: 230, b: 196, a: 255 }) { return :white }
  if color == (TestColor { r: 60, g: 128, b: 80, a: 255 }) { return :green }
  none
}

// The stripes that are met on the way down across a stalk, between the stem and the blade.
fn stalk_colors(tab: BrowserTab, shown: Plant, frond: Frond) -> List<Cell> {
  x = mix(frond.base.x, frond.end.x, 0.35)
  top = on_stage(tab, shown, Point { x, y: frond.base.y - 72.0 })
  bottom = on_stage(tab, shown, Point { x, y: frond.base.y - 38.0 })
  var found = List<Cell>()
  for step in 0..(bottom.y - top.y).to_int_clamped(0, 100) {
    cell = stripe(tab.color_at(css(".stage"), top.x, top.y + F64(step))) else continue
    if found.last() != cell { found.push(cell) }
  }

  found
}

// The colors of a blade's upper half and then its lower, near its point.
fn blade_colors(tab: BrowserTab, shown: Plant, frond: Frond) -> List<Cell> {
  midrib = on_blade(frond, 0.0, 0.8)
  [-12.0, 12.0].filter_map(dy => tissue_at(tab, shown, midrib.moved(0.0, dy)))
}

test "on each side of the stem, a half-moon's stalk has its white where its blade does" {
  shown = plant_of([half_moon, half_moon, half_moon])
  tab = open_with(Garden(shown))
  joints = pose.joints(shown, Stance { turn: pose.turn_to_face(1) })
  (left, right) = (joints[0].frond(1.0, 0.0), joints[1].frond(1.0, 0.0))
  expect left.end.x < -100.0 and right.end.x > 100.0
  expect [left, right].map(frond => blade_colors(tab, shown, frond))
    == [[:white, :green], [:green, :white]]
  expect [left, right].map(frond => stalk_colors(tab, shown, frond))
    == [[:white, :green], [:green, :white]]
}

test "however a plant is turned, a stalk has the main color of each half of its leaf, on that side" {
  set_time_limit(2m)

  // The colors run from the leaf's left to its right, and a side that's half white counts as green.
  (stem, colors) = each<(Str, List<Cell>)>(
    (half_moon, [:white, :green]),
    ("################................", [:green, :white]),
    ("########.#.#.#..#.#.#.#.########", [:white, :green]),
    ("........#.#.#.#...#.#.#.........", [:green, :white]),
    (all_green, [:green]),
    (all_white, [:white]),
  )

  shown = plant_of([stem])
  tab = open_with(Garden(shown))
  tab.set_reduced_motion(true)
  var seen = List<List<Cell>>()
  for eighths in 1..=8 {
    tab.click("Turn left")
    wait(100ms)
    frond = pose.joints(shown, Stance { turn: F64(eighths) * math.tau / 8.0 })[0].frond(1.0, 0.0)

    // Nearer to the stem, a blade hides its stalk.
    if frond.end.x.abs() > 120.0 { seen.push(stalk_colors(tab, shown, frond)) }
  }

  // It's seen twice on the left, where a blade's left half is the upper one, and then on the right.
  expect seen == [colors, colors, colors.reversed(), colors.reversed()]
}
