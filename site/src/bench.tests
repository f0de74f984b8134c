import test_tabs { BrowserTab, css, wait }
import ./garden { Garden }
import ./samples { half_moon, plant_of }
import ./visits { is_all_in_view, open_with, saved_garden }

with test_tabs

const uncut = Garden(plant_of([half_moon, half_moon, half_moon]))

fn open_small() -> BrowserTab {
  tab = open_with(uncut)
  tab.resize(700, 600)
  tab
}

fn scroll_down(tab: BrowserTab, pixels: F64) {
  tab.scroll_by(css(".stage"), 0.0, pixels)
  wait(500ms)
}

fn is_bench_all_in_view(tab: BrowserTab) -> Bool {
  box = tab.bounding_box(css(".bench"))
  box.y > -1.0 and box.y + box.height < 601.0
}

test "down at the album, C brings the bench into view, and only a second C cuts" {
  tab = open_small()
  scroll_down(tab, 5000.0)
  tab.press("c")
  wait(500ms)
  expect saved_garden(tab) == uncut and is_bench_all_in_view(tab)
  tab.press("c")
  expect saved_garden(tab).bench.plant.nodes.map(node => node.is_awake) == [false, true]
}

test "a key cuts exactly when some of the bench is on the screen" {
  set_time_limit(2m)
  (key, showing) = (each("c", "enter", "space"), each(-3.0, 3.0))
  tab = open_small()

  // The cut button keeps the focus when it's scrolled away.
  tab.focus(css(".cut"))
  box = tab.bounding_box(css(".bench"))
  scroll_down(tab, box.y + box.height - showing)
  tab.press(key)
  wait(500ms)
  expect saved_garden(tab).shelf.size == if showing > 0.0 { 1 } else { 0 }
  expect is_bench_all_in_view(tab) == (showing < 0.0)
}

test "a key that's held doesn't go on to cut once it has brought the bench into view" {
  key = each("c", "enter")
  tab = open_small()
  tab.focus(css(".cut"))
  scroll_down(tab, 5000.0)
  tab.key_down(key)
  wait(500ms)
  tab.key_repeat(key)
  tab.key_up(key)
  expect saved_garden(tab) == uncut and is_bench_all_in_view(tab)
}

fn open_at_top_bud(width: Int, height: Int) -> BrowserTab {
  tab = open_with(uncut)
  tab.resize(width, height)
  tab.press("up")
  tab
}

const pinched = "The old tip is pinched out, and bud 3 wakes in its place."

test "on a phone, C doesn't pinch with only a sliver of the bench in view" {
  set_time_limit(2m)
  tab = open_at_top_bud(390, 750)
  box = tab.bounding_box(css(".bench"))
  scroll_down(tab, box.y + box.height - 3.0)
  tab.press("c")
  wait(500ms)
  expect saved_garden(tab) == uncut and is_all_in_view(tab, ".bench", 390, 750)
  tab.press("c")
  expect tab.texts(css(".news")) == [pinched]
}

test "on a phone that's held sideways, the picture is enough for C to pinch" {
  set_time_limit(2m)
  tab = open_at_top_bud(844, 390)
  expect tab.bounding_box(css(".cut")).y > 390.0
  tab.press("c")
  expect tab.texts(css(".news")) == [pinched]
}
