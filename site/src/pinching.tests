import test_tabs { BrowserTab, css, open_tab, wait }
import ./cells { count_white, from_sketch }
import ./garden { Garden }
import ./meanwhile { Move, play_elsewhere }
import ./samples { all_green, all_white, green_bud, half_moon, plant_of, uncut, white_bud }
import ./visits { open_with, pick, question, saved_garden }

with test_tabs

// Its tip has 8 white cells, and its top bud has none.
const at_risk = Garden(plant_of([half_moon, green_bud]))

fn open_at_bud_2(garden: Garden) -> BrowserTab {
  tab = open_with(garden)
  pick(tab, 2)
  tab
}

test "a pinch that would lose the white asks first, and waits for a yes" {
  tab = open_at_bud_2(at_risk)
  expect tab.texts(css(".tip .count")) == ["8 white, 24 green"]
  tab.press("c")
  expect question(tab)
    == ["Pinch out Alba's tip?", "The new tip would be all green, and there's no cutting."]
  tab.click("Cancel")
  expect saved_garden(tab) == at_risk
  tab.click("Pinch above bud 2")
  tab.click("Pinch out")
  garden = saved_garden(tab)
  expect garden.bench.plant.tip == from_sketch(all_green)
  expect garden.bench.plant.nodes[1].is_awake and garden.shelf.is_empty()
  expect tab.texts(css(".news")) == ["The old tip is pinched out, and bud 2 wakes in its place."]
}

test "a pinch that would lose the green asks first" {
  tab = open_at_bud_2(Garden(plant_of([half_moon, white_bud])))
  tab.press("c")
  expect question(tab)
    == ["Pinch out Alba's tip?", "The new tip would be all white, and there's no cutting."]
  tab.click("Pinch out")
  expect saved_garden(tab).bench.plant.tip == from_sketch(all_white)
}

test "a pinch that loses no color, and a cut that gives a cutting, take one press" {
  (stems, white_in_tip, shelf) = each<(List<Str>, Int, List<(Text, Int)>)>(
    (List.filled(2, half_moon), 16, []),
    (List.filled(2, all_green), 0, []),
    ([half_moon, green_bud, half_moon], 0, [("Pip", 16)]),
  )

  tab = open_at_bud_2(Garden(plant_of(stems)))
  tab.press("c")
  expect question(tab).is_empty()
  garden = saved_garden(tab)
  expect garden.bench.plant.nodes[1].is_awake
  expect count_white(garden.bench.plant.tip) == white_in_tip
  expect garden.shelf.map(it => (it.name(), count_white(it.plant.tip))) == shelf
}

test "asking about a pinch stops the growing, and a no leaves the sugar that was saved" {
  set_time_limit(2m)
  tab = open_at_bud_2(at_risk)
  tab.press("g")
  wait(400ms)
  tab.press("c")
  asked = saved_garden(tab)
  expect (asked.day, asked.bench.plant.nodes.size, asked.bench.plant.sugar) == (3, 2, 128)
  for key in ["g", "c"] { tab.press(key) }
  wait(3s)
  expect saved_garden(tab) == asked
  if each(true, false) { tab.click("Cancel") } else { tab.press("escape") }
  wait(3s)
  expect question(tab).is_empty() and saved_garden(tab) == asked
  expect tab.texts(css(".news")) == ["Alba has stopped growing, and keeps the sugar that it saved."]
}

test "a yes pinches nothing once another tab has grown a leaf on the plant" {
  set_time_limit(2m)
  tab = open_at_bud_2(at_risk)
  other = open_tab("/")
  tab.press("c")
  other.click("Grow a leaf")
  wait(2s)
  tab.click("Pinch out")
  garden = saved_garden(tab)
  expect garden.bench.plant.nodes.map(node => node.is_awake) == [false, false, false]
  expect garden.shelf.is_empty()
  expect tab.texts(css(".news")) == ["Alba has changed in another tab, and wasn't pinched."]
}

test "a yes pinches only the plant that was seen, even in a tab that missed the other's move" {
  set_time_limit(2m)
  has_changed = "Alba has changed in another tab, and wasn't pinched."
  pinched = "The old tip is pinched out, and bud 2 wakes in its place."
  (moves, news) = each<(List<Move>, Str)>(
    ([:save_sugar], has_changed),
    ([:cut(1)], has_changed),
    ([:pinch], has_changed),
    ([:start_over], has_changed),
    ([:adopt_a_twin], "Alba is no longer on the bench, and wasn't pinched."),
    ([:adopt(plant_of([all_green])), :fetch("Alba")], pinched),
  )

  tab = open_at_bud_2(at_risk)
  tab.press("c")
  var expected = play_elsewhere(tab, moves, is_heard: each(true, false))
  tab.click("Pinch out")
  wait(100ms)
  if news == pinched { expected.pinch(at_risk.bench) }
  expect saved_garden(tab) == expected
  expect tab.texts(css(".news")) == [news]
}

test "a cut that another tab has turned into a costly pinch asks only once that plant is shown" {
  tab = open_at_bud_2(uncut)
  changed = play_elsewhere(tab, [:adopt(plant_of([half_moon, white_bud]))], is_heard: false)
  tab.press("c")
  expect question(tab).is_empty() and saved_garden(tab) == changed
  pick(tab, 2)
  tab.press("c")
  expect question(tab)
    == ["Pinch out Pip's tip?", "The new tip would be all white, and there's no cutting."]
  expect saved_garden(tab) == changed
  expect tab.texts(css(".bench h2, .bud h2")) == ["Pip", "Bud 2"]
}
