import test_tabs { BrowserTab, css, wait }
import ./cells { Cell, from_sketch }
import ./garden { Garden }
import ./samples { all_green, all_white, half_moon, plant_of, streaked }
import ./visits { open_with, read_slice, tissue }

with test_tabs

// The tissue at some points of the chosen leaf's left side, and then at the same on its right.
fn leaf_colors(tab: BrowserTab) -> List<Cell?> {
  target = css(".bud .portrait")
  size = tab.bounding_box(target).width
  [(0.44, 0.8), (0.37, 0.12), (0.56, 0.8), (0.63, 0.12)].map(
    ((x, y)) => tissue(tab.color_at(target, x * size, y * size))
  )
}

test "the bud's card shows the chosen node's cells and its leaf" {
  tab = open_with(Garden(plant_of([half_moon, streaked, all_white, all_green])))
  expect tab.texts(css(".bud header")) == ["Bud 3 8 white, 0 green"]
  expect tab.has_text(css(".prospects"), "only white")
  expect leaf_colors(tab) == [:white, :white, :white, :white]
  tab.click(css(".picker button", text: "2"))
  wait(100ms)
  expect tab.texts(css(".bud header")) == ["Bud 2 2 white, 6 green"]
  expect tab.has_text(css(".prospects"), "straddles both colors")
  expect read_slice(tab, ".bud figure canvas") == from_sketch(streaked)
  tab.click(css(".picker button", text: "1"))
  wait(100ms)
  expect leaf_colors(tab) == [:white, :white, :green, :green]
  expect tab.name_of(css(".bud .portrait")) == "half-moon, with 8 of its 16 cells white"
  tab.click(css(".picker button", text: "4"))
  expect tab.has_text(css(".prospects"), "only green")
}

test "the tip's card shows a green tip, and then the bud that takes its place" {
  tab = open_with(Garden(plant_of([streaked, all_green])))
  expect tab.texts(css(".tip .count")) == ["0 white, 32 green"]
  expect tab.texts(css(".advice"))
    == ["The tip is all green, and will stay green. Cut back to a bud with both colors."]
  tab.click("Cut above bud 1")
  wait(100ms)
  expect tab.texts(css(".tip .count")) == ["8 white, 24 green"]
  expect read_slice(tab, ".tip canvas") == from_sketch("########################........")
  expect tab.has_text(css(".prospects"), "wakes only once")
}
