import test_tabs { css, wait }
import ./garden { Garden, with_rosettes }
import ./samples {
  all_green, full_shelf, garden_of, half_moon, plant_of, splash, three_halves, waited_until,
}
import ./visits { is_all_in_view, open_with, save_elsewhere, saved_garden }

with test_tabs

const buy = "Buy a prize plant for 5 rosettes"

// Its album has a streak.
fn garden_with(rosettes: Int, shelf_count: Int) -> Garden {
  var garden = waited_until(6, Garden(plant_of([all_green, half_moon])))
  for _ in 0..shelf_count { garden.adopt(plant_of([all_green])) }
  with_rosettes(garden, rosettes)
}

test "with 4 rosettes, buying is refused, even in a tab that missed another's spending" {
  poor = garden_with(4, 0)
  tab = open_with(garden_with(each(4, 9), 0))
  save_elsewhere(tab, poor, is_heard: false)
  tab.click(buy)
  expect tab.texts(css(".news")) == ["A prize plant costs 5 rosettes, and you have 4."]
  expect saved_garden(tab) == poor
}

test "with too few rosettes and a full shelf, the page speaks of the rosettes" {
  set_time_limit(2m)
  garden = with_rosettes(garden_of(80, full_shelf, alba: three_halves), 4)
  tab = open_with(garden)
  tab.click(buy)
  expect tab.texts(css(".news")) == ["A prize plant costs 5 rosettes, and you have 4."]
  expect saved_garden(tab) == garden
}

test "5 rosettes buy a prize plant, once the shelf has room" {
  set_time_limit(2m)
  before = garden_with(5, 16)
  tab = open_with(before)
  tab.click(buy)
  expect tab.texts(css(".news")) == ["The shelf is full. Give a plant away to make room."]
  expect saved_garden(tab) == before and tab.texts(css(".purse")) == ["5 rosettes"]
  for button in ["Give Pip away", "Give away", buy] { tab.click(button) }
  after = saved_garden(tab)
  expect after.shelf[0] == before.bench and after.album == before.album and after.album.streak == 1
  expect after.bench.plant.nodes.map(node => (node.stem, node.is_awake))
    == plant_of([half_moon, splash]).nodes.map(node => (node.stem, false))
  expect after.bench.plant.leaves().map(leaf => leaf.pattern()) == [:half_moon, :splash]
  expect tab.texts(css(".bench hgroup, .purse, .tip .count, .forecast"))
    == ["Hazel Bought on day 6", "0 rosettes", "16 white, 16 green", "Next leaf in 7 days"]
  tab.click("Put Frost on the bench")
  expect tab.texts(css(".shelf li"))[0] == "Hazel ◐ Not a cutting"
}

test "a double click or a held key buys one plant, and stops what was growing" {
  set_time_limit(2m)
  var expected = garden_with(10, 0)
  tab = open_with(expected)
  tab.press("g")
  if each(true, false) {
    tab.double_click(buy)
  } else {
    tab.focus(buy)
    tab.key_down("enter")
    wait(500ms)
    tab.key_repeat("enter")
    tab.key_up("enter")
  }

  wait(1s)
  expected.buy_prize(saved_garden(tab).bench.plant.nodes[0].seed)
  expect saved_garden(tab) == expected and tab.texts(css(".purse")) == ["5 rosettes"]
}

test "on a phone, a double click's second half doesn't land on the cut button of the new plant" {
  set_time_limit(2m)
  var expected = garden_with(10, 0)
  tab = open_with(expected)
  tab.resize(390, 750)

  // The button is put where the cut button will be, once the bench has been scrolled into view.
  cut_y = tab.bounding_box(css(".cut")).y - tab.bounding_box(css(".bench")).y
  tab.scroll_by(css(".stage"), 0.0, tab.bounding_box(buy).y - cut_y)
  wait(500ms)
  tab.double_click(buy)
  wait(1s)
  expected.buy_prize(saved_garden(tab).bench.plant.nodes[0].seed)
  expect saved_garden(tab) == expected and is_all_in_view(tab, ".bench", 390, 750)
}
