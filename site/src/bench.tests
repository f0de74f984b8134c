import test_tabs { BrowserTab, css, wait }
import ./samples { uncut }
import ./visits { is_all_in_view, open_with, saved_garden }

with test_tabs

fn open_small() -> BrowserTab {
  tab = open_with(uncut)
  tab.resize(700, 600)
  tab
}

fn scroll_down(tab: BrowserTab, pixels: F64) {
  tab.scroll_by(css(".stage"), 0.0, pixels)
  wait(500ms)
}

test "down at the album, C brings the bench into view, and only a second C cuts" {
  tab = open_small()
  scroll_down(tab, 5000.0)
  tab.press("c")
  wait(500ms)
  expect saved_garden(tab) == uncut and is_all_in_view(tab, ".bench", 700, 600)
  tab.press("c")
  expect saved_garden(tab).bench.plant.nodes.map(node => node.is_awake) == [false, true]
}

// Each row scrolls until the line that's `share` of the way down a part is at `y` in a window of
// that height. That's 3 pixels to one side of a limit, in a window where no other limit is met.
table Scrolled     | height: Int | part: Str | share: F64 | y: F64 | cuts: Bool {
  bench_gone       | 600         | ".bench"  | 1.0        | -3.0   | false
  bench_sliver     | 600         | ".bench"  | 1.0        | 3.0    | false
  button_top_out   | 600         | ".cut"    | 0.0        | -3.0   | false
  button_top_in    | 600         | ".cut"    | 0.0        | 3.0    | true
  button_foot_out  | 200         | ".cut"    | 1.0        | 203.0  | false
  button_foot_in   | 200         | ".cut"    | 1.0        | 197.0  | true
  under_lower_half | 200         | ".stage"  | 0.5        | -3.0   | false
  over_lower_half  | 200         | ".stage"  | 0.5        | 3.0    | true
  under_upper_half | 200         | ".stage"  | 0.5        | 203.0  | false
  over_upper_half  | 200         | ".stage"  | 0.5        | 197.0  | true
}

test "a key cuts exactly when the button or half the picture shows, and else the next one does" {
  set_time_limit(8m)
  (scrolled, key) = (each(Scrolled.all), each("c", "enter", "space"))
  tab = open_with(uncut)
  tab.set_frame_rate(4)
  tab.resize(if scrolled.height == 600 { 700 } else { 844 }, scrolled.height)

  // The cut button keeps the focus when it's scrolled away.
  tab.focus(css(".cut"))
  tab.scroll_by(css(".stage"), 0.0, -5000.0)
  wait(500ms)
  box = tab.bounding_box(css(scrolled.part))
  tab.scroll_by(css("h1"), 0.0, box.y + box.height * scrolled.share - scrolled.y)
  wait(500ms)
  before = tab.bounding_box(css(scrolled.part))
  expect (before.y + before.height * scrolled.share).is_near(scrolled.y, 1.0)
  tab.press(key)
  wait(500ms)
  if scrolled.cuts {
    expect tab.bounding_box(css(scrolled.part)) == before
  } else {
    expect saved_garden(tab) == uncut
    expect scrolled.height < 600 or is_all_in_view(tab, ".bench", 700, 600)
    tab.press(key)
  }

  expect saved_garden(tab).shelf.size == 1
}

test "a click or a tap cuts, however little of the button shows" {
  set_time_limit(2m)
  tab = open_small()
  box = tab.bounding_box(css(".cut"))
  scroll_down(tab, box.y + box.height - 6.0)

  // A step that aimed at the button itself would scroll it into view first.
  (x, y) = (box.x + box.width / 2.0, box.y + box.height - 3.0)
  if each(true, false) {
    tab.point_at(css(".page"), x, y)
    tab.pointer_down()
    tab.pointer_up()
  } else {
    tab.finger_down(css(".page"), x, y)
    tab.finger_up()
  }

  expect saved_garden(tab).shelf.size == 1 and tab.bounding_box(css(".cut")).y < -30.0
}

test "a key that's held doesn't go on to cut once it has brought the bench into view" {
  key = each("c", "enter")
  tab = open_small()
  tab.focus(css(".cut"))
  scroll_down(tab, 5000.0)
  tab.key_down(key)
  wait(500ms)
  tab.key_repeat(key)
  tab.key_up(key)
  expect saved_garden(tab) == uncut and is_all_in_view(tab, ".bench", 700, 600)
}

fn open_at_top_bud(width: Int, height: Int) -> BrowserTab {
  tab = open_with(uncut)
  tab.resize(width, height)
  tab.press("up")
  tab
}

const pinched = "The old tip is pinched out, and bud 3 wakes in its place."

test "on a phone, C doesn't pinch with only a sliver of the bench in view" {
  set_time_limit(2m)
  tab = open_at_top_bud(390, 750)
  box = tab.bounding_box(css(".bench"))
  scroll_down(tab, box.y + box.height - 3.0)
  tab.press("c")
  wait(500ms)
  expect saved_garden(tab) == uncut and is_all_in_view(tab, ".bench", 390, 750)
  tab.press("c")
  expect tab.texts(css(".news")) == [pinched]
}

test "on a phone that's held sideways, the picture is enough for C to pinch" {
  set_time_limit(2m)
  tab = open_at_top_bud(844, 390)
  expect tab.bounding_box(css(".cut")).y > 390.0
  tab.press("c")
  expect tab.texts(css(".news")) == [pinched]
}
