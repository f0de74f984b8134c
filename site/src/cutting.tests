import test_tabs { css, wait }
import ./cells { from_sketch }
import ./garden { Garden }
import ./geometry
import ./nursery
import ./pose
import ./samples { all_green, half_moon, plant_of, streaked }
import ./visits { click_at, click_node, on_blade, on_stage, open_with, saved_garden, stem_colors }

with test_tabs

const plant = plant_of([half_moon, streaked, all_green])

test "clicking the stem turns its bud to the front, and a cut there takes what's above" {
  tab = open_with(Garden(plant))
  click_node(tab, plant, 0)
  wait(2s)
  expect stem_colors(tab, plant) == [:white, :green]
  tab.click("Cut above bud 1")
  expect tab.texts(css(".news"))
    == ["Bud 1 wakes as the new tip. The cutting, Pip, is on your shelf."]
  garden = saved_garden(tab)
  expect garden.bench.plant.tip == from_sketch("....################............")
  expect garden.shelf.map(it => it.plant.nodes) == [plant.nodes[1..]]
}

test "clicking a leaf chooses its bud, and a drag that ends on the stem doesn't" {
  tab = open_with(Garden(plant))
  stance = pose.Stance { turn: pose.turn_to_face(1) }
  click_at(tab, plant, pose.joints(plant, stance)[2].frond(1.0, 0.0).middle())
  expect tab.is_visible("Pinch above bud 3")
  stem = on_stage(tab, plant, geometry.Point { x: 0.0, y: -57.0 })
  tab.pointer_down()
  tab.point_at(css(".stage"), stem.x, stem.y)
  tab.pointer_up()
  expect tab.is_visible("Pinch above bud 3")
}

test "clicking a leaf by its point, or where it's close to the stem, chooses its own bud" {
  first = nursery.first_plant()
  tab = open_with(Garden(first))
  frond = pose.joints(first, pose.Stance { turn: pose.turn_to_face(2) })[0].frond(1.0, 0.0)
  (across, along) = each((-0.42, 0.0), (0.0, 0.97))
  click_at(tab, first, on_blade(frond, across, along))
  expect tab.texts(css(".bud h2")) == ["Bud 1"]
}

test "a double click cuts once" {
  tab = open_with(Garden(plant))
  tab.double_click("Cut above bud 2")
  expect tab.is_disabled("Bud 2 has woken")
  garden = saved_garden(tab)
  expect garden.shelf.size == 1 and garden.bench.plant.nodes.size == 2
}

test "a cut stops a leaf that was on its way" {
  tab = open_with(Garden(plant))
  tab.click("Grow a leaf")
  wait(200ms)
  tab.click("Cut above bud 2")
  wait(3s)
  expect saved_garden(tab).bench.plant.nodes.size == 2
  expect tab.texts(css(".sugar dd")) == ["76 a day", "32 a day", "92 of 300"]
}

test "a new leaf is chosen, unless a bud was picked while it grew" {
  set_time_limit(2m)
  tab = open_with(Garden(plant))
  tab.click("Grow a leaf")
  click_node(tab, plant, 0)
  wait(2s)
  expect tab.is_visible("Cut above bud 1")
  tab.click("Grow a leaf")
  wait(2s)
  tab.click("Pinch above bud 5")
  expect tab.texts(css(".news")) == ["The old tip is pinched out, and bud 5 wakes in its place."]
  expect saved_garden(tab).shelf.is_empty()
}

test "picking the chosen bud again while a leaf grows keeps it chosen" {
  tab = open_with(Garden(plant))
  click_node(tab, plant, 0)
  tab.click("Grow a leaf")
  click_node(tab, plant, 0)
  wait(1s)
  expect saved_garden(tab).bench.plant.nodes.size == 4
  expect tab.is_visible("Cut above bud 1")
}
