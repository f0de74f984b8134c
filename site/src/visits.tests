// Helpers for the page tests.
import json
import test_tabs { BrowserTab, TestColor, css, open_blank_tab, wait }
import ./camera
import ./cells { Cell }
import ./garden { Garden }
import ./geometry { Point }
import ./plant { Plant }
import ./pose { Frond, Joint }
import ./slice

pub fn open_with(garden: Garden) -> BrowserTab {
  tab = open_blank_tab()
  tab.store(:local, "garden", json.encode(garden))
  tab.visit("/")
  tab.set_frame_rate(20)
  wait(200ms)
  tab
}

// For tests that need room for a long drag, or that read details about a pixel wide.
pub fn enlarge_stage(tab: BrowserTab) {
  tab.resize(1498, 824)
  wait(200ms)
  box = tab.bounding_box(css(".stage"))
  expect (box.width.round(), box.height.round()) == (648.0, 622.0)
}

pub fn saved_garden(tab: BrowserTab) -> Garden {
  text = tab.stored(:local, "garden") else panic("nothing is saved")
  json.try_decode<Garden>(text) else panic("what's saved can't be read")
}

pub fn pick(tab: BrowserTab, bud: Int) { tab.click("Bud {bud}") }

pub fn cut_above(tab: BrowserTab, bud: Int) {
  pick(tab, bud)
  tab.click("Cut above bud {bud}")
}

pub fn start_over(tab: BrowserTab) {
  for button in ["How to play", "Start over", "Erase everything"] { tab.click(button) }
}

// Saves a garden as another tab would. A tab that's frozen, or kept for the Back button, doesn't
// hear of that.
pub fn save_elsewhere(tab: BrowserTab, garden: Garden, is_heard: Bool = true) {
  tab.store(:local, "garden", json.encode(garden), is_heard: is_heard)
}

// The title and the words of the question that's open, or nothing if none is.
pub fn question(tab: BrowserTab) -> List<Text> { tab.texts(css("dialog h2, dialog p")) }

pub fn orders_shown(tab: BrowserTab) -> Text { tab.texts(css(".slip :is(h3, .days)")).join(", ") }

pub fn is_all_in_view(tab: BrowserTab, selector: Str, width: Int, height: Int) -> Bool {
  box = tab.bounding_box(css(selector))
  tab.is_visible(css(selector))
    and box.x > -1.0
    and box.x + box.width < F64(width + 1)
    and box.y > -1.0
    and box.y + box.height < F64(height + 1)
}

// Which tissue a pixel shows, if it's either.
pub fn tissue(color: TestColor) -> Cell? {
  if color.a < 250 { return none }
  if color.g > 170 and color.b > 150 and color.r <= color.g + 10 { return :white }
  if color.g > color.r + 25 and color.g > color.b + 10 { return :green }
  none
}

// Where a point of the bench's plant is on the stage.
pub fn on_stage(tab: BrowserTab, plant: Plant, point: Point) -> Point {
  box = tab.bounding_box(css(".stage"))
  camera.fit(box.width, box.height, pose.height_of(plant)).on_canvas(point)
}

// Which tissue the stage shows at a point of the bench's plant.
pub fn tissue_at(tab: BrowserTab, shown: Plant, point: Point) -> Cell? {
  place = on_stage(tab, shown, point)
  tissue(tab.color_at(css(".stage"), place.x, place.y))
}

// Reads a slice's ring of cells back from its pixels.
pub fn read_slice(tab: BrowserTab, selector: Str) -> List<Cell> {
  half = tab.bounding_box(css(selector)).width / 2.0
  List.filled_by(cells.ring_size, place => {
    center = slice.cell_center(place)
    color = tab.color_at(css(selector), half * (1.0 + center.x), half * (1.0 + center.y))
    tissue(color) else panic("no cell is drawn at place {place}")
  })
}

// The colors to the left and the right of the stem's middle, just above the soil.
pub fn stem_colors(tab: BrowserTab, plant: Plant) -> List<Cell?> {
  [-9.0, 9.0].map(x => tissue_at(tab, plant, Point { x, y: -18.0 }))
}

// A point on a blade, given in shares of its length, across from its midrib and along it.
pub fn on_blade(frond: Frond, across: F64, along: F64) -> Point {
  (sin, cos) = (frond.rotation.sin() * frond.length, frond.rotation.cos() * frond.length)
  frond.end.moved(across * cos - along * sin, across * sin + along * cos)
}

// A point on a leaf's left half and one on its right, close to the midrib and near the leaf's
// point.
pub fn on_each_half(joint: Joint) -> List<Point> {
  [-0.08, 0.08].map(across => on_blade(joint.frond(1.0, 0.0), across, 0.8))
}

pub fn click_at(tab: BrowserTab, plant: Plant, point: Point) {
  place = on_stage(tab, plant, point)
  tab.point_at(css(".stage"), place.x, place.y)
  tab.pointer_down()
  tab.pointer_up()
}

// Clicks the stem beside a node, which is there however the plant is turned.
pub fn click_node(tab: BrowserTab, plant: Plant, index: Int) {
  height = pose.joints(plant, pose.Stance { turn: 0.0 })[index].center.y
  click_at(tab, plant, Point { x: 0.0, y: height - 13.0 })
}
