import test_tabs { BrowserTab, TestColor, css, wait }
import ./cells { Cell, from_sketch }
import ./garden { Garden }
import ./samples { all_green, all_white, half_moon, plant_of, streaked }
import ./slice
import ./visits { open_with, pick, read_slice, tissue }

with test_tabs

// The tissue at some points of the chosen leaf's left side, and then at the same on its right.
fn leaf_colors(tab: BrowserTab) -> List<Cell?> {
  target = css(".bud .portrait")
  size = tab.bounding_box(target).width
  [(0.44, 0.8), (0.37, 0.12), (0.56, 0.8), (0.63, 0.12)].map(
    ((x, y)) => tissue(tab.color_at(target, x * size, y * size))
  )
}

test "the bud's card shows the chosen node's cells and its leaf" {
  tab = open_with(Garden(plant_of([half_moon, streaked, all_white, all_green])))
  expect tab.texts(css(".bud header")) == ["Bud 3 8 white, 0 green"]
  expect tab.has_text(css(".prospects"), "only white")
  expect leaf_colors(tab) == [:white, :white, :white, :white]
  pick(tab, 2)
  wait(100ms)
  expect tab.texts(css(".bud header")) == ["Bud 2 2 white, 6 green"]
  expect tab.has_text(css(".prospects"), "straddles both colors")
  expect read_slice(tab, ".bud figure canvas") == from_sketch(streaked)
  pick(tab, 1)
  wait(100ms)
  expect leaf_colors(tab) == [:white, :white, :green, :green]
  expect tab.name_of(css(".bud .portrait")) == "half-moon, with 8 of its 16 cells white"
  pick(tab, 4)
  expect tab.has_text(css(".prospects"), "only green")
  wait(100ms)
  expect read_slice(tab, ".bud figure canvas") == from_sketch(all_green)
}

test "the tip's card shows a green tip, and then the bud that takes its place" {
  tab = open_with(Garden(plant_of([streaked, all_green])))
  expect tab.texts(css(".tip .count")) == ["0 white, 32 green"]
  expect tab.texts(css(".advice"))
    == ["The tip is all green, and will stay green. Cut back to a bud with both colors."]
  tab.click("Cut above bud 1")
  wait(100ms)
  expect tab.texts(css(".tip .count")) == ["8 white, 24 green"]
  expect read_slice(tab, ".tip canvas") == from_sketch("########################........")
  expect tab.has_text(css(".prospects"), "wakes only once")
}

// Whether the rim of a slice is marked beside a cell.
fn is_marked(tab: BrowserTab, selector: Str, place: Int) -> Bool {
  half = tab.bounding_box(css(selector)).width / 2.0
  center = slice.cell_center(place)
  tab.color_at(css(selector), half * (1.0 + center.x * 1.32), half * (1.0 + center.y * 1.32)).a
    > 200
}

test "the gold arcs mark the cells of the bud, and those of the next leaf" {
  tab = open_with(Garden(plant_of([streaked])))
  expect [11, 12, 19, 20].map(place => is_marked(tab, ".bud figure canvas", place))
    == [false, true, true, false]
  expect [7, 8, 23, 24].map(place => is_marked(tab, ".tip canvas", place))
    == [false, true, true, false]
}

fn sample_leaf(tab: BrowserTab) -> List<TestColor> {
  wait(100ms)
  List.filled_by(
    24,
    step => tab.color_at(
      css(".bud .portrait"),
      30.0 + F64(step % 6) * 7.0,
      35.0 + F64(step / 6) * 15.0,
    ),
  )
}

test "a leaf is painted the same after it has been cut off, grown on and reloaded" {
  set_time_limit(2m)
  tab = open_with(Garden(plant_of([all_green, streaked])))
  tab.press("up")
  before = sample_leaf(tab)
  expect before.any(color => tissue(color) == :white)
    and before.any(color => tissue(color) == :green)
  for key in ["down", "c"] { tab.press(key) }
  tab.click("Put Pip on the bench")
  tab.click("Grow a leaf")
  wait(1500ms)
  tab.reload()
  expect tab.name_of(css(".stage")) == "Pip, a plant with 2 leaves"
  expect sample_leaf(tab) == before
}
