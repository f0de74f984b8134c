import test_tabs { BrowserTab, TestColor, css, wait }
import ./garden { Garden }
import ./samples { all_green, all_white, half_moon, plant_of }
import ./visits {
  enlarge_stage, on_each_half, on_stage, open_with, saved_garden, stem_colors, tissue_at,
}
import ./geometry { Point }
import ./plant { Plant }
import ./pose

with test_tabs

const halved = plant_of([half_moon])

test "the buttons turn the stem, and show its other side" {
  set_time_limit(2m)
  tab = open_with(Garden(halved))
  expect stem_colors(tab, halved) == [:white, :green]
  tab.click("Turn right")
  tab.click("Turn right")
  wait(2s)
  expect stem_colors(tab, halved) == [:white, :white]
  for _ in 0..6 { tab.click("Turn left") }
  wait(2s)
  expect stem_colors(tab, halved) == [:green, :white]
}

test "the stem follows a drag, and stays put once it's let go" {
  tab = open_with(Garden(halved))
  enlarge_stage(tab)
  tab.point_at(css(".stage"), 400.0, 200.0)
  tab.pointer_down()
  tab.point_at(css(".stage"), 260.0, 200.0)
  wait(500ms)
  expect stem_colors(tab, halved) == [:green, :green]
  tab.pointer_up()
  tab.point_at(css(".stage"), 500.0, 200.0)
  wait(1s)
  expect stem_colors(tab, halved) == [:green, :green]
}

test "a touch that's interrupted doesn't spoil the next" {
  tab = open_with(Garden(halved))
  tab.finger_down(css(".stage"), 100.0, 200.0)
  tab.cancel_touch()
  tab.finger_down(css(".stage"), 260.0, 200.0, finger: 2)
  tab.finger_move(css(".stage"), 400.0, 200.0, finger: 2)
  wait(500ms)
  expect stem_colors(tab, halved) == [:white, :white]
}

test "each leaf on the stage is its own node's, and a bud has its own stripes" {
  shown = plant_of([all_white, "################................", all_green])
  tab = open_with(Garden(shown))
  joints = pose.joints(shown, pose.Stance { turn: pose.turn_to_face(1) })
  sides = joints.map(joint => on_each_half(joint).map(point => tissue_at(tab, shown, point)))
  expect sides == [[:white, :white], [:green, :white], [:green, :green]]
  bud = joints[1].bud_center()
  expect [-7.0, 7.0].map(x => tissue_at(tab, shown, bud.moved(x, 2.0))) == [:green, :white]
}

test "a shoot is painted with its bud's cells, and not the stem's" {
  var garden = Garden(plant_of(["............########............", all_white]))
  _ = garden.cut_above(0)
  tab = open_with(garden)
  expect tissue_at(tab, garden.bench.plant, Point { x: 8.0, y: -92.0 }) == :green
}

test "with less motion, the plant is where it's going at once" {
  tab = open_with(Garden(halved))
  tab.set_reduced_motion(true)
  for _ in 0..4 { tab.click("Turn left") }
  wait(100ms)
  expect stem_colors(tab, halved) == [:green, :white]
}

test "the stem has each node's own stripes where it reaches that node" {
  shown = plant_of([all_green, all_white])
  tab = open_with(Garden(shown))
  upper = pose.joints(shown, pose.Stance { turn: 0.0 })[1]
  expect tissue_at(tab, shown, upper.center.moved(-6.0, 13.0)) == :white
}

test "the gold ring is round the chosen bud" {
  shown = plant_of([all_green, all_green, all_green])
  tab = open_with(Garden(shown))
  bud = pose.joints(shown, pose.Stance { turn: pose.turn_to_face(1) })[1].bud_center()
  for x in [-43.0, 43.0] {
    place = on_stage(tab, shown, bud.moved(x, 0.0))
    expect tab.color_at(css(".stage"), place.x, place.y)
      == TestColor { r: 243, g: 201, b: 105, a: 255 }
  }
}

test "on a tall plant, no gold is painted over the chosen bud or the stem round it" {
  set_time_limit(2m)
  shown = plant_of(List.filled(8, all_green))
  tab = open_with(Garden(shown))
  joint = pose.joints(shown, pose.Stance { turn: pose.turn_to_face(6) })[6]
  for x in -20..=20 by 4 {
    for y in -44..=14 by 2 {
      place = on_stage(tab, shown, joint.center.moved(F64(x), F64(y)))
      expect tab.color_at(css(".stage"), place.x, place.y).r < 225
    }
  }
}

test "the plant turns to show a new leaf's bud" {
  set_time_limit(2m)
  tab = open_with(Garden(halved))
  tab.click("Grow a leaf")
  wait(3500ms)
  expect stem_colors(tab, saved_garden(tab).bench.plant) == [:green, :green]
}

test "wherever a leaf is painted, a tap there finds its node" {
  set_time_limit(5m)

  // A tall plant has a leaf at every angle, and some overlap. Just one of them is white.
  index = each(0..8)
  var stems = List.filled(8, all_green)
  stems[index] = all_white
  shown = plant_of(stems)
  tab = open_with(Garden(shown))
  enlarge_stage(tab)
  stance = pose.Stance { turn: pose.turn_to_face(6) }
  joints = pose.joints(shown, stance)
  middle = joints[index].frond(1.0, 0.0).middle()
  var tried = 0
  for dx in -110..=110 by 11 {
    for dy in -110..=110 by 11 {
      point = middle.moved(F64(dx), F64(dy))
      if joints.any(joint => is_by_stem(point, joint)) { continue }
      if tissue_at(tab, shown, point) != :white { continue }
      expect pose.node_at(shown, stance, point) == index or is_sliver(tab, shown, point)
      tried += 1
    }
  }

  expect tried >= 5
}

// The stem is white by a white leaf's node, and so is the tip if that's the top one.
fn is_by_stem(point: Point, joint: pose.Joint) -> Bool {
  (point.x - joint.center.x).abs() < 30.0 and -90.0 < point.y - joint.center.y < 64.0
}

// Whether some white is too thin to be a blade, as a stalk is, or a glimpse through another leaf.
fn is_sliver(tab: BrowserTab, shown: Plant, point: Point) -> Bool {
  [(-5.0, 0.0), (5.0, 0.0), (0.0, -5.0), (0.0, 5.0)].any(
    ((dx, dy)) => tissue_at(tab, shown, point.moved(dx, dy)) != :white
  )
}
