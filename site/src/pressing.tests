// The Cut button's words can change under a press, which has to keep to those that it began with.
import test_tabs { BrowserTab, becomes_true, css, open_tab, wait }
import ./garden { Garden }
import ./samples { half_moon, plant_of }
import ./visits { open_with, saved_garden }

with test_tabs

const too_soon = "A leaf has just opened, so nothing was cut."
const uncut = Garden(plant_of([half_moon, half_moon, half_moon]))

// It returns at the very moment of the opening.
fn wait_for_leaf(tab: BrowserTab, day: Int) {
  expect becomes_true(2s, () => tab.has_text(css(".news"), "A new leaf"))
  expect saved_garden(tab).day == day
}

fn first_visit_growing_at_bud_2() -> BrowserTab {
  tab = open_tab("/")
  tab.set_frame_rate(4)
  tab.click("Bud 2")
  tab.press("g")
  tab
}

fn expect_nothing_cut(tab: BrowserTab, leaves: Int, news: Str) {
  garden = saved_garden(tab)
  expect garden.bench.plant.nodes.map(node => node.is_awake) == List.filled(leaves, false)
  expect garden.shelf.is_empty() and tab.count(css("dialog")) == 0
  expect tab.texts(css(".news")) == [news]
}

test "a click that a leaf opens under cuts nothing, however long it's held" {
  set_time_limit(2m)
  tab = first_visit_growing_at_bud_2()
  tab.hover("Cut above bud 2")
  tab.pointer_down()
  wait_for_leaf(tab, 5)
  wait(each(100ms, 2s))
  tab.pointer_up()
  expect_nothing_cut(tab, 5, too_soon)
}

test "nor does a click or a C that begins just after the opening" {
  set_time_limit(2m)
  tab = first_visit_growing_at_bud_2()
  wait_for_leaf(tab, 5)
  wait(300ms)
  if each(true, false) { tab.click("Pinch above bud 5") } else { tab.press("c") }
  expect_nothing_cut(tab, 5, too_soon)
}

fn open_growing() -> BrowserTab {
  tab = open_with(uncut)
  tab.set_frame_rate(4)
  tab.press("g")
  tab
}

test "a C that comes a second after the opening pinches above the new bud" {
  set_time_limit(2m)
  tab = open_growing()
  wait_for_leaf(tab, 8)
  wait(1s)
  tab.press("c")
  expect tab.texts(css(".news")) == ["The old tip is pinched out, and bud 4 wakes in its place."]
}

test "choosing a bud ends the wait" {
  set_time_limit(2m)
  tab = open_growing()
  wait_for_leaf(tab, 8)
  tab.click("Bud 2")
  wait(each(0ms, 250ms))
  tab.press("c")
  expect saved_garden(tab).shelf.map(it => (it.name(), it.plant.nodes.size)) == [("Pip", 2)]
}

test "an opening that leaves the button's words alone lets a click go through" {
  set_time_limit(2m)
  tab = open_growing()
  tab.click("Bud 1")
  tab.hover("Cut above bud 1")
  tab.pointer_down()
  wait_for_leaf(tab, 8)
  wait(100ms)
  tab.pointer_up()
  expect saved_garden(tab).shelf.map(it => (it.name(), it.plant.nodes.size)) == [("Pip", 3)]
}
