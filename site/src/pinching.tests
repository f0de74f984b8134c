import test_tabs { BrowserTab, css, role }
import ./cells { count_white, from_sketch }
import ./garden { Garden }
import ./samples { all_green, all_white, green_bud, half_moon, plant_of, white_bud }
import ./visits { open_with, saved_garden }

with test_tabs

// Its tip has 8 white cells, and its top bud has none.
const at_risk = Garden(plant_of([half_moon, green_bud]))

fn open_at_bud_2(garden: Garden) -> BrowserTab {
  tab = open_with(garden)
  tab.click(css(".picker button", text: "2"))
  tab
}

// The title and the words of the question that's open, or nothing if none is.
fn question(tab: BrowserTab) -> List<Text> { tab.texts(css("dialog h2, dialog p")) }

test "a pinch that would lose the white asks first, and waits for a yes" {
  tab = open_at_bud_2(at_risk)
  expect tab.texts(css(".tip .count")) == ["8 white, 24 green"]
  tab.press("c")
  expect question(tab)
    == ["Pinch out Alba's tip?", "The new tip would be all green, and there's no cutting."]
  tab.click("Cancel")
  expect saved_garden(tab) == at_risk
  tab.click("Pinch above bud 2")
  tab.click("Pinch out")
  garden = saved_garden(tab)
  expect garden.bench.plant.tip == from_sketch(all_green)
  expect garden.bench.plant.nodes[1].is_awake and garden.shelf.is_empty()
  expect tab.texts(css(".news")) == ["The old tip is pinched out, and bud 2 wakes in its place."]
}

test "a pinch that would lose the green asks too" {
  tab = open_at_bud_2(Garden(plant_of([half_moon, white_bud])))
  tab.press("c")
  expect question(tab)
    == ["Pinch out Alba's tip?", "The new tip would be all white, and there's no cutting."]
  tab.click("Pinch out")
  expect saved_garden(tab).bench.plant.tip == from_sketch(all_white)
}

test "a pinch that loses no color, and a cut that gives a cutting, take one press" {
  (stems, white_in_tip, shelf) = each<(List<Str>, Int, List<(Text, Int)>)>(
    (List.filled(2, half_moon), 16, []),
    (List.filled(2, all_green), 0, []),
    ([half_moon, green_bud, half_moon], 0, [("Pip", 16)]),
  )

  tab = open_at_bud_2(Garden(plant_of(stems)))
  tab.press("c")
  expect question(tab).is_empty()
  garden = saved_garden(tab)
  expect garden.bench.plant.nodes[1].is_awake
  expect count_white(garden.bench.plant.tip) == white_in_tip
  expect garden.shelf.map(it => (it.name(), count_white(it.plant.tip))) == shelf
}
