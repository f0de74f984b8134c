import json
import test_tabs { BrowserTab, css, open_tab, role, wait }
import ./cells { count_white, from_sketch }
import ./garden { Garden }
import ./nursery
import ./samples { all_green, all_white, calm, green_bud, half_moon, plant_of, white_bud }
import ./visits { open_with, question, saved_garden }

with test_tabs

// Its tip has 8 white cells, and its top bud has none.
const at_risk = Garden(plant_of([half_moon, green_bud]))

fn open_at_bud_2(garden: Garden) -> BrowserTab {
  tab = open_with(garden)
  tab.click(css(".picker button", text: "2"))
  tab
}

test "a pinch that would lose the white asks first, and waits for a yes" {
  tab = open_at_bud_2(at_risk)
  expect tab.texts(css(".tip .count")) == ["8 white, 24 green"]
  tab.press("c")
  expect question(tab)
    == ["Pinch out Alba's tip?", "The new tip would be all green, and there's no cutting."]
  tab.click("Cancel")
  expect saved_garden(tab) == at_risk
  tab.click("Pinch above bud 2")
  tab.click("Pinch out")
  garden = saved_garden(tab)
  expect garden.bench.plant.tip == from_sketch(all_green)
  expect garden.bench.plant.nodes[1].is_awake and garden.shelf.is_empty()
  expect tab.texts(css(".news")) == ["The old tip is pinched out, and bud 2 wakes in its place."]
}

test "a pinch that would lose the green asks too" {
  tab = open_at_bud_2(Garden(plant_of([half_moon, white_bud])))
  tab.press("c")
  expect question(tab)
    == ["Pinch out Alba's tip?", "The new tip would be all white, and there's no cutting."]
  tab.click("Pinch out")
  expect saved_garden(tab).bench.plant.tip == from_sketch(all_white)
}

test "a pinch that loses no color, and a cut that gives a cutting, take one press" {
  (stems, white_in_tip, shelf) = each<(List<Str>, Int, List<(Text, Int)>)>(
    (List.filled(2, half_moon), 16, []),
    (List.filled(2, all_green), 0, []),
    ([half_moon, green_bud, half_moon], 0, [("Pip", 16)]),
  )

  tab = open_at_bud_2(Garden(plant_of(stems)))
  tab.press("c")
  expect question(tab).is_empty()
  garden = saved_garden(tab)
  expect garden.bench.plant.nodes[1].is_awake
  expect count_white(garden.bench.plant.tip) == white_in_tip
  expect garden.shelf.map(it => (it.name(), count_white(it.plant.tip))) == shelf
}

test "asking stops the growing, and a no leaves the sugar that was saved" {
  set_time_limit(2m)
  tab = open_at_bud_2(at_risk)
  tab.press("g")
  wait(400ms)
  tab.press("c")
  asked = saved_garden(tab)
  expect (asked.day, asked.bench.plant.nodes.size, asked.bench.plant.sugar) == (3, 2, 128)
  for key in ["g", "c"] { tab.press(key) }
  wait(3s)
  expect saved_garden(tab) == asked
  if each(true, false) { tab.click("Cancel") } else { tab.press("escape") }
  wait(3s)
  expect question(tab).is_empty() and saved_garden(tab) == asked
  expect tab.texts(css(".news")) == ["Alba has stopped growing, and keeps the sugar that it saved."]
}

test "a yes cuts nothing once another tab has grown a leaf on the plant" {
  set_time_limit(2m)
  tab = open_at_bud_2(at_risk)
  other = open_tab("/")
  tab.press("c")
  other.click("Grow a leaf")
  wait(2s)
  tab.click("Pinch out")
  garden = saved_garden(tab)
  expect garden.bench.plant.nodes.map(node => node.is_awake) == [false, false, false]
  expect garden.shelf.is_empty()
  expect tab.texts(css(".news")) == ["Alba has changed in another tab, and wasn't pinched."]
}

// What another tab can do while the question is open, and what a yes then says.
table Meanwhile | news: Str {
  save_sugar    | "Alba has changed in another tab, and wasn't pinched."
  cut_lower     | "Alba has changed in another tab, and wasn't pinched."
  pinch_too     | "Alba has changed in another tab, and wasn't pinched."
  start_over    | "Alba has changed in another tab, and wasn't pinched."
  adopt_a_twin  | "Alba is no longer on the bench, and wasn't pinched."
  swap_and_back | "The old tip is pinched out, and bud 2 wakes in its place."
}

fn after(meanwhile: Meanwhile, take garden: Garden) -> Garden {
  match meanwhile {
    :save_sugar => _ = garden.pass_day(calm())
    :cut_lower => _ = garden.cut_above(0)
    :pinch_too => garden.pinch(copy garden.bench)
    :start_over => garden = Garden(nursery.first_plant())
    :adopt_a_twin => garden.adopt(copy garden.bench.plant)
    :swap_and_back => {
      garden.adopt(plant_of([all_green]))
      garden.bring_to_bench(0)
    }
  }

  garden
}

test "a yes pinches only the plant that was seen, even in a tab that missed the other's move" {
  set_time_limit(2m)
  meanwhile = each(Meanwhile.all)
  var expected = after(meanwhile, at_risk)
  tab = open_at_bud_2(at_risk)
  tab.press("c")
  tab.store(:local, "garden", json.encode(expected), is_heard: each(true, false))
  tab.click("Pinch out")
  wait(100ms)
  if meanwhile == :swap_and_back { expected.pinch(at_risk.bench) }
  expect saved_garden(tab) == expected
  expect tab.texts(css(".news")) == [meanwhile.news]
}

test "a cut that another tab has turned into a costly pinch asks only once that plant is shown" {
  var changed = Garden(plant_of([half_moon, half_moon, half_moon]))
  tab = open_at_bud_2(changed)
  changed.adopt(plant_of([half_moon, white_bud]))
  tab.store(:local, "garden", json.encode(changed), is_heard: false)
  tab.press("c")
  expect question(tab).is_empty() and saved_garden(tab) == changed
  tab.click("Bud 2")
  tab.press("c")
  expect question(tab)
    == ["Pinch out Pip's tip?", "The new tip would be all white, and there's no cutting."]
  expect saved_garden(tab) == changed
  expect tab.texts(css(".bench h2, .bud h2")) == ["Pip", "Bud 2"]
}
