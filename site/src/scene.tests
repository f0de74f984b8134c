import ./garden { Garden }
import ./samples { half_moon, plant_of, waited_until }

test "leaves that come back don't unfurl or sparkle as a new one does, and aren't painted twice" {
  var garden = Garden(plant_of([half_moon, half_moon, half_moon]))
  whole = copy garden.bench
  var scene = Scene(whole, 1, 1)
  _ = garden.cut_above(1)
  scene.follow(garden.bench, 1, 1)
  expect scene.offcut is not none
  var grown = copy scene
  grown.follow(waited_until(11, garden).bench, 11, 1)
  expect grown.unfurled == 0.0
  scene.follow(whole, 1, 1)
  expect (scene.unfurled, scene.sparkle) == (1.0, 0.0) and scene.offcut is none
}
