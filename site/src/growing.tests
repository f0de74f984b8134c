import test_tabs { css, wait }
import ./garden { Garden }
import ./samples { all_green, all_white, half_moon, plant_of, streaked }
import ./visits { open_with, saved_garden }

with test_tabs

test "the sugar card adds up, and the leaf comes on the day that it said" {
  plant = plant_of([streaked, half_moon])
  tab = open_with(Garden(plant))
  expect tab.texts(css(".sugar dd")) == ["76 a day", "32 a day", "0 of 300"]
  expect tab.texts(css(".forecast")) == ["Next leaf in 7 days"]
  tab.click("Grow a leaf")
  wait(400ms)
  expect tab.texts(css(".sugar dd"))[2] == "88 of 300"
  expect ["value", "max"].map(name => tab.attribute(css(".sugar progress"), name)) == ["88", "300"]
  expect tab.texts(css(".forecast")) == ["Next leaf in 5 days"]
  wait(1s)
  garden = saved_garden(tab)
  expect garden.day == 8 and garden.bench.plant.nodes[..2] == plant.nodes
  expect tab.name_of(css(".stage")) == "Alba, a plant with 3 leaves"
}

test "pressing twice grows one leaf, and a green tip's leaf is green" {
  tab = open_with(Garden(plant_of([all_green])))
  tab.double_click("Grow a leaf")
  wait(3s)
  expect saved_garden(tab).bench.plant.nodes.size == 2
  expect tab.texts(css(".news")) == ["A new leaf: all green, with 0 of its 16 cells white."]
}

test "a plant that can't pay, or is fully grown, says so and doesn't grow" {
  (stems, forecast) = each(
    (List.filled(2, all_white), "Can't pay for a leaf"),
    (List.filled(8, all_green), "Fully grown"),
  )
  garden = Garden(plant_of(stems))
  tab = open_with(garden)
  expect tab.texts(css(".forecast")) == [forecast] and tab.is_disabled("Grow a leaf")
  tab.press_in("Grow a leaf", "enter")
  wait(2s)
  expect tab.texts(css(".news")) == tab.texts(css(".advice"))
  expect saved_garden(tab) == garden
}

test "a reload while it's saving up keeps the sugar so far" {
  tab = open_with(Garden(plant_of([all_green])))
  tab.click("Grow a leaf")
  wait(400ms)
  tab.reload()
  wait(2s)
  expect tab.texts(css(".sugar dd")) == ["64 a day", "16 a day", "96 of 300"]
}
