import test_tabs { BrowserTab, css, open_tab, wait }
import ./cells
import ./garden { Garden }
import ./meanwhile { Move, play_elsewhere }
import ./nursery
import ./samples {
  all_green, all_white, garden_of, half_moon, plant_of, potted, streaked, three_halves,
}
import ./visits {
  open_with, question, save_elsewhere, saved_garden, start_over, stem_colors, tissue,
}

with test_tabs

fn names(tab: BrowserTab) -> List<Text> { tab.texts(css(".shelf .name")) }

fn with_shelf_of(count: Int) -> Garden {
  var garden = Garden(plant_of([all_green]))
  for _ in 0..count { garden.adopt(plant_of([streaked, all_green])) }
  garden
}

test "a cutting appears on the shelf, and can take its parent's place on the bench" {
  tab = open_with(Garden(plant_of([all_green, half_moon])))
  expect tab.texts(css(".shelf header")) == ["Shelf 0 of 16"] and tab.is_visible(css(".hint"))
  tab.click("Cut above bud 1")
  expect names(tab) == ["Pip ◐"] and not tab.is_visible(css(".hint"))
  tab.double_click("Put Pip on the bench")
  wait(2s)
  expect names(tab) == ["Alba"]
  expect tab.texts(css(".bench hgroup")) == ["Pip Cut from Alba on day 1"]
  expect stem_colors(tab, plant_of([half_moon])) == [:white, :green]
}

test "a cutting's label names its own parent" {
  tab = open_with(with_shelf_of(1))
  tab.click("Cut above bud 1")
  tab.click("Put Luna on the bench")
  expect tab.texts(css(".bench hgroup")) == ["Luna Cut from Pip on day 1"]
}

test "a picture on the shelf follows a plant that another tab has changed" {
  gardens = [all_white, all_green].map(stem => {
    var garden = Garden(plant_of([stem]))
    garden.adopt(plant_of([half_moon]))
    garden
  })

  tab = open_with(gardens[0])
  expect thumbnail_leaf(tab) == :white
  save_elsewhere(tab, gardens[1])
  wait(200ms)
  expect thumbnail_leaf(tab) == :green
}

test "a picture on the shelf is of the plant that's there now" {
  var garden = Garden(plant_of([all_white]))
  garden.adopt(plant_of([all_green]))
  tab = open_with(garden)
  expect thumbnail_leaf(tab) == :white
  tab.click("Put Alba on the bench")
  wait(100ms)
  expect thumbnail_leaf(tab) == :green
}

fn thumbnail_leaf(tab: BrowserTab) -> cells.Cell? {
  tissue(tab.color_at(css(".shelf canvas"), 90.0, 62.0))
}

test "swapping while a leaf is on its way grows neither plant" {
  tab = open_with(with_shelf_of(1))
  tab.click("Grow a leaf")
  wait(400ms)
  tab.click("Put Alba on the bench")
  wait(3s)
  garden = saved_garden(tab)
  expect (garden.bench.plant.sugar, garden.shelf[0].plant.sugar, garden.day) == (0, 152, 3)
}

test "a plant is given away only after a yes" {
  tab = open_with(with_shelf_of(3))
  tab.click("Give Pip away")
  tab.press("escape")
  expect names(tab) == ["Luna", "Pip", "Alba"]
  tab.click("Give Pip away")
  tab.click("Give away")
  expect names(tab) == ["Luna", "Alba"]
}

test "asking about giving a plant away doesn't stop the growing" {
  set_time_limit(2m)
  tab = open_with(garden_of(1, [potted(1, [half_moon])], alba: three_halves))
  tab.press("g")
  tab.click("Give Pip away")
  expect question(tab) == ["Give Pip away?", "It goes to a good home, and you can't get it back."]
  wait(3s)
  expect (saved_garden(tab).day, saved_garden(tab).bench.plant.nodes.size) == (8, 4)
  tab.click("Give away")
  expect tab.texts(css(".news")) == ["Pip has gone to a good home."] and names(tab).is_empty()
}

test "a full shelf says so, and the plant stays whole" {
  garden = with_shelf_of(16)
  tab = open_with(garden)
  tab.click(each("Cut above bud 1", "Get a nursery plant"))
  expect tab.texts(css(".news")) == ["The shelf is full. Give a plant away to make room."]
  expect saved_garden(tab) == garden
}

test "the nursery sends one plant, even for a double click" {
  tab = open_with(with_shelf_of(0))
  tab.double_click("Get a nursery plant")
  expect names(tab) == ["Alba"]
  expect tab.texts(css(".bench hgroup")) == ["Pip From the nursery on day 1"]
}

test "a cut in another tab shows here, and stops what was growing" {
  set_time_limit(2m)
  tab = open_with(with_shelf_of(1))
  other = open_tab("/")
  tab.click("Grow a leaf")
  other.click("Cut above bud 1")
  wait(2s)
  expect names(tab) == ["Luna", "Alba"]
  expect tab.name_of(css(".stage")) == "Pip, a plant with 1 leaf"
}

test "a plant that another tab fetches while it's being given away stays, and the page says so" {
  set_time_limit(2m)
  tab = open_with(with_shelf_of(1))
  other = open_tab("/")
  tab.click("Give Alba away")
  other.click("Put Alba on the bench")
  wait(200ms)
  swapped = saved_garden(other)
  tab.click("Give away")
  expect saved_garden(tab) == swapped
  expect tab.texts(css(".news")) == ["Alba is no longer on the shelf."]
}

test "a yes doesn't give away a new plant that has the name of the one that was asked about" {
  set_time_limit(2m)
  tab = open_with(with_shelf_of(2))
  other = open_tab("/")
  tab.click("Give Pip away")
  start_over(other)
  other.click("Cut above bud 3")
  wait(200ms)
  tab.click("Give away")
  expect saved_garden(tab).shelf.map(it => it.name()) == ["Pip"]
  expect tab.texts(css(".news")) == ["Pip has changed in another tab, and wasn't given away."]
}

test "a yes gives away just the plant that was seen, whatever another tab did meanwhile" {
  set_time_limit(4m)
  given = "Pip has gone to a good home."
  has_left = "Pip is no longer on the shelf."
  has_changed = "Pip has changed in another tab, and wasn't given away."
  (moves, news) = each<(List<Move>, Str)>(
    ([], given),
    ([:save_sugar], given),
    ([:give_away("Pip")], has_left),
    ([:fetch("Pip")], has_left),
    ([:fetch("Pip"), :save_sugar, :fetch("Luna")], has_changed),
    ([:fetch("Pip"), :cut(1), :fetch("Luna")], has_changed),
    ([:start_over, :cut(1)], has_changed),
  )

  garden = with_shelf_of(2)
  seen = garden.shelf[0]
  tab = open_with(garden)
  tab.click("Give Pip away")
  changed = play_elsewhere(tab, moves, is_heard: each(true, false))
  tab.click("Give away")
  expect saved_garden(tab).bench == changed.bench
  expect saved_garden(tab).shelf == changed.shelf.filter(other => other != seen)
  expect tab.texts(css(".news")) == [news] and (news == given) == changed.shelf.has(seen)
}

test "a shelf that's full of tall plants is painted to its end" {
  set_time_limit(2m)
  var garden = Garden(plant_of([streaked]))
  for seed in 0..16 {
    var plant = nursery.young_plant(u32(seed * 100))
    for day in 0..90 {
      _ = plant.live_a_day(nursery.draw_luck(u32(seed * 100 + day)))
    }

    garden.adopt(plant)
  }

  tab = open_with(garden)
  wait(1s)
  tab.focus("Put Alba on the bench")
  expect tab.color_at(css(".shelf li:last-child canvas"), 45.0, 110.0).a == 255
}

test "on a phone, fetching a plant scrolls back to the bench" {
  tab = open_with(with_shelf_of(1))
  tab.resize(390, 750)
  tab.click("Put Alba on the bench")
  wait(1s)
  expect -1.0 < tab.bounding_box(css(".bench")).y < 200.0
}
