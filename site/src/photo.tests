import math
import test_tabs { BrowserTab, becomes_true, wait }
import ./camera
import ./cells { Cell }
import ./garden { Garden }
import ./plant { Plant }
import ./png
import ./pose { Stance }
import ./samples { all_green, all_white, half_moon, plant_of, uncut }
import ./visits { on_each_half, open_with, saved_garden, tissue }

with test_tabs

// Saves a photo, and reads the left and the right half of each leaf from it, from the soil up.
fn photographed_leaves(tab: BrowserTab, shown: Plant, turn: F64) -> List<List<Cell?>> {
  tab.click("Save a photo")
  expect becomes_true(10s, () => tab.downloads().size == 1)
  picture = png.decode(tab.downloads()[0].body)
  lens = camera.fit(width, height - caption_height, pose.height_of(shown))
  pose.joints(shown, Stance { turn }).map(joint => on_each_half(joint).map(spot => {
    point = lens.on_canvas(spot)
    tissue(picture.color_at(point.x.to_int_clamped(0, 1199), point.y.to_int_clamped(0, 1499)))
  }))
}

test "a photo after a cut shows the two leaves that are left, each half white and half green" {
  set_time_limit(2m)
  tab = open_with(uncut)
  tab.resize(700, 600)
  tab.press("c")
  wait(100ms)

  // A cut turns the plant an eighth of the way round.
  turn = pose.turn_to_face(1) - math.tau / 8.0
  expect photographed_leaves(tab, saved_garden(tab).bench.plant, turn)
    == [[:white, :green], [:white, :green]]
}

test "a photo is of the plant that's on the bench now, and not the one that was" {
  set_time_limit(2m)
  shown = plant_of([all_white, all_green])
  var garden = Garden(shown)
  garden.adopt(plant_of([half_moon, half_moon]))
  tab = open_with(garden)
  tab.click("Put Alba on the bench")
  wait(100ms)
  expect photographed_leaves(tab, shown, 0.0) == [[:white, :white], [:green, :green]]
}
