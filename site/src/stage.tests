import test_tabs { css, wait }
import ./garden { Garden }
import ./samples { half_moon, plant_of }
import ./visits { open_with, stem_colors }

with test_tabs

const plant = plant_of([half_moon])

test "the buttons turn the stem, and show its other side" {
  tab = open_with(Garden(plant))
  expect stem_colors(tab, plant) == [:white, :green]
  tab.click("Turn right")
  tab.click("Turn right")
  wait(2s)
  expect stem_colors(tab, plant) == [:white, :white]
  for _ in 0..6 { tab.click("Turn left") }
  wait(2s)
  expect stem_colors(tab, plant) == [:green, :white]
}

test "the stem follows a drag, and stays put once it's let go" {
  tab = open_with(Garden(plant))
  tab.point_at(css(".stage"), 400.0, 200.0)
  tab.pointer_down()
  tab.point_at(css(".stage"), 260.0, 200.0)
  wait(500ms)
  expect stem_colors(tab, plant) == [:green, :green]
  tab.pointer_up()
  tab.point_at(css(".stage"), 500.0, 200.0)
  wait(1s)
  expect stem_colors(tab, plant) == [:green, :green]
}

test "a touch that's interrupted doesn't spoil the next" {
  tab = open_with(Garden(plant))
  tab.finger_down(css(".stage"), 100.0, 200.0)
  tab.cancel_touch()
  tab.finger_down(css(".stage"), 260.0, 200.0, finger: 2)
  tab.finger_move(css(".stage"), 400.0, 200.0, finger: 2)
  wait(500ms)
  expect stem_colors(tab, plant) == [:white, :white]
}
