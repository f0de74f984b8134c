import json
import test_tabs { BrowserTab, css, open_tab, wait }
import ./garden { Garden }
import ./nursery
import ./samples {
  all_green, calm, garden_of, half_moon, jarred, marbled, plant_of, potted, three_halves,
  waited_until,
}
import ./visits { open_with, orders_shown, question, saved_garden }

with test_tabs

const pip = jarred(1, [marbled, half_moon, half_moon])
const luna = potted(2, [marbled, all_green, half_moon])

fn tally(tab: BrowserTab) -> List<Text> { tab.texts(css(".filled, .purse")) }

test "a cutting roots, and a yes sends it for good" {
  set_time_limit(2m)
  var garden = Garden(plant_of([half_moon, half_moon, half_moon]))
  _ = garden.cut_above(0)
  tab = open_with(waited_until(28, garden))
  expect tab.texts(css(".readiness")) == ["Rooted in 1 day"]
  expect tab.texts(css(".suited")) == List.filled(3, "No plant suits it yet.")
  rooted = waited_until(29, garden)
  tab.store(:local, "garden", json.encode(rooted))
  expect tab.texts(css(".readiness")) == ["Ready"]
  tab.click("Send Pip for order 1")
  expect tab.texts(css("dialog h2")) == ["Send Pip for order 1?"]
  if each(true, false) { tab.click("Cancel") } else { tab.press("escape") }
  expect saved_garden(tab) == rooted and tally(tab) == ["0 filled", "0 rosettes"]
  tab.click("Send Pip for order 1")
  tab.click("Send")
  expect tab.texts(css(".news")) == ["Pip has filled order 1, and earned you 1 rosette."]
  for _ in 0..2 {
    expect tab.count(css(".shelf li")) == 0 and tally(tab) == ["1 filled", "1 rosette"]
    expect orders_shown(tab)
      == "Order 2, 62 days left, Order 3, 62 days left, Order 4, 90 days left"
    tab.reload()
  }
}

test "each order shows the plants that suit it, and a button sends its own plant for its own order" {
  set_time_limit(2m)
  tab = open_with(garden_of(1, [potted(1, [marbled, half_moon, half_moon]), luna]))
  expect tab.texts(css(".suited")) == ["Send Pip Luna", "Send Pip Luna", "Send Pip"]
  tab.click("Put Luna on the bench")
  expect tab.texts(css(".suited")) == List.filled(3, "Send Pip")
  var expected = saved_garden(tab)
  tab.click("Send Pip for order 3")
  tab.click("Send")
  expected.send(copy expected.shelf[0], copy expected.orders.open[2])
  expect saved_garden(tab) == expected and tally(tab) == ["1 filled", "2 rosettes"]
  expect tab.texts(css(".slip h3")) == ["Order 1", "Order 2", "Order 4"]
  expect tab.texts(css(".suited")) == List.filled(3, "No plant suits it yet.")
}

test "the question about sending says what that order pays" {
  set_time_limit(2m)
  (order, reward) = each((1, "1 rosette"), (3, "2 rosettes"))
  tab = open_with(garden_of(1, [potted(1, List.filled(3, half_moon))], alba: three_halves))
  tab.click("Send Pip for order {order}")
  expect question(tab) == [
    "Send Pip for order {order}?",
    "The collector pays {reward}, and you can't get the plant back.",
  ]
}

test "asking stops the growing, so no order lapses while the question is open" {
  set_time_limit(2m)
  tab = open_with(garden_of(85, [pip]))
  tab.press("g")
  wait(300ms)
  tab.click("Send Pip for order 1")
  for key in ["g", "c"] { tab.press(key) }
  wait(3s)
  expect (saved_garden(tab).day, saved_garden(tab).bench.plant.sugar) == (87, 64)
  expect tab.texts(css(".news")) == ["Alba has stopped growing, and keeps the sugar that it saved."]
  tab.click("Send")
  wait(1s)
  expect orders_shown(tab) == "Order 2, 4 days left, Order 3, 4 days left, Order 4, 90 days left"
}

// What another tab can do while the question is open, and what a yes then says.
table Meanwhile    | news: Str {
  fill_with_luna   | "Order 1 is no longer open, so Pip wasn't sent."
  send_for_another | "Pip is no longer on the shelf, and wasn't sent."
  give_away        | "Pip is no longer on the shelf, and wasn't sent."
  fetch            | "Pip is no longer on the shelf, and wasn't sent."
  let_it_lapse     | "Order 1 is no longer open, so Pip wasn't sent."
  start_over       | "Pip is no longer on the shelf, and wasn't sent."
  grow_pip         | "Pip has changed in another tab, and wasn't sent."
  cut_a_twin       | "Pip no longer suits order 1, and wasn't sent."
}

fn after(meanwhile: Meanwhile, take garden: Garden) -> Garden {
  match meanwhile {
    :fill_with_luna => garden.send(luna, copy garden.orders.open[0])
    :send_for_another => garden.send(pip, copy garden.orders.open[1])
    :give_away => garden.give_away(pip)
    :fetch => garden.bring_to_bench(1)
    :let_it_lapse => garden = waited_until(91, garden)
    :start_over => garden = Garden(nursery.first_plant())
    :grow_pip => {
      garden.bring_to_bench(1)
      _ = garden.pass_day(calm())
      garden.bring_to_bench(0)
    }
    // After starting over, the same cut gives the same Pip, but with no roots yet.
    :cut_a_twin => garden = garden_of(1, [pip])
  }

  garden
}

test "a yes that comes too late changes nothing and says why, even if the other's move was missed" {
  set_time_limit(4m)
  (meanwhile, garden) = (each(Meanwhile.all), garden_of(29, [pip, luna]))
  changed = after(meanwhile, garden)
  tab = open_with(garden)
  tab.click("Send Pip for order 1")
  tab.store(:local, "garden", json.encode(changed), is_heard: each(true, false))
  tab.click("Send")
  wait(100ms)
  expect saved_garden(tab) == changed
  expect tab.texts(css(".news")) == [meanwhile.news]
}

test "when two tabs ask at once, each yes counts unless the other took its plant or its order" {
  set_time_limit(3m)
  (button, shelf, filled) = each<(Str, List<Text>, Int)>(
    ("Send Pip for order 2", ["Luna"], 1),
    ("Send Luna for order 1", ["Pip"], 1),
    ("Send Luna for order 2", [], 2),
  )

  tab = open_with(garden_of(29, [pip, luna]))
  other = open_tab("/")
  tab.click("Send Pip for order 1")
  other.click(button)
  other.click("Send")
  wait(200ms)
  tab.click("Send")
  garden = saved_garden(tab)
  expect garden.shelf.map(it => it.name()) == shelf
  expect (garden.orders.filled, garden.orders.rosettes) == (filled, filled)
}

test "starting over resets the orders and the rosettes" {
  tab = open_with(after(:fill_with_luna, garden_of(29, [pip, luna])))
  for button in ["How to play", "Start over", "Erase everything"] { tab.click(button) }
  expect tally(tab) == ["0 filled", "0 rosettes"]
  expect orders_shown(tab) == "Order 1, 90 days left, Order 2, 90 days left, Order 3, 90 days left"
}
