import test_tabs { BrowserTab, css, open_tab, wait }
import ./garden { Garden }
import ./meanwhile { Move, after, play_elsewhere }
import ./nursery
import ./samples {
  all_green, garden_of, half_moon, jarred, marbled, potted, three_halves, uncut, waited_until,
}
import ./visits { open_with, orders_shown, question, save_elsewhere, saved_garden, start_over }

with test_tabs

const pip = jarred(1, [marbled, half_moon, half_moon])
const luna = potted(2, [marbled, all_green, half_moon])

fn tally(tab: BrowserTab) -> List<Text> { tab.texts(css(".filled, .purse")) }

test "a cutting roots, and a yes sends it for good" {
  set_time_limit(2m)
  var garden = uncut
  _ = garden.cut_above(0)
  tab = open_with(waited_until(28, garden))
  expect tab.texts(css(".readiness")) == ["Rooted in 1 day"]
  expect tab.texts(css(".suited")) == List.filled(3, "No plant suits it yet.")
  rooted = waited_until(29, garden)
  save_elsewhere(tab, rooted)
  expect tab.texts(css(".readiness")) == ["Ready"]
  tab.click("Send Pip for order 1")
  expect tab.texts(css("dialog h2")) == ["Send Pip for order 1?"]
  if each(true, false) { tab.click("Cancel") } else { tab.press("escape") }
  expect saved_garden(tab) == rooted and tally(tab) == ["0 filled", "0 rosettes"]
  tab.click("Send Pip for order 1")
  tab.click("Send")
  expect tab.texts(css(".news")) == ["Pip has filled order 1, and earned you 1 rosette."]
  for _ in 0..2 {
    expect tab.count(css(".shelf li")) == 0 and tally(tab) == ["1 filled", "1 rosette"]
    expect orders_shown(tab)
      == "Order 2, 62 days left, Order 3, 62 days left, Order 4, 90 days left"
    tab.reload()
  }
}

test "each order shows the plants that suit it, and a button sends its own plant for its own order" {
  set_time_limit(2m)
  tab = open_with(garden_of(1, [potted(1, [marbled, half_moon, half_moon]), luna]))
  expect tab.texts(css(".suited")) == ["Send Pip Luna", "Send Pip Luna", "Send Pip"]
  tab.click("Put Luna on the bench")
  expect tab.texts(css(".suited")) == List.filled(3, "Send Pip")
  var expected = saved_garden(tab)
  tab.click("Send Pip for order 3")
  tab.click("Send")
  expected.send(copy expected.shelf[0], copy expected.orders.open[2])
  expect saved_garden(tab) == expected and tally(tab) == ["1 filled", "2 rosettes"]
  expect tab.texts(css(".slip h3")) == ["Order 1", "Order 2", "Order 4"]
  expect tab.texts(css(".suited")) == List.filled(3, "No plant suits it yet.")
}

test "the question about sending says what that order pays" {
  set_time_limit(2m)
  (order, reward) = each((1, "1 rosette"), (3, "2 rosettes"))
  tab = open_with(garden_of(1, [potted(1, List.filled(3, half_moon))], alba: three_halves))
  tab.click("Send Pip for order {order}")
  expect question(tab) == [
    "Send Pip for order {order}?",
    "The collector pays {reward}, and you can't get the plant back.",
  ]
}

test "asking about sending stops the growing, so no order lapses while the question is open" {
  set_time_limit(2m)
  tab = open_with(garden_of(85, [pip]))
  tab.press("g")
  wait(300ms)
  tab.click("Send Pip for order 1")
  for key in ["g", "c"] { tab.press(key) }
  wait(3s)
  expect (saved_garden(tab).day, saved_garden(tab).bench.plant.sugar) == (87, 64)
  expect tab.texts(css(".news")) == ["Alba has stopped growing, and keeps the sugar that it saved."]
  tab.click("Send")
  wait(1s)
  expect orders_shown(tab) == "Order 2, 4 days left, Order 3, 4 days left, Order 4, 90 days left"
}

// Another tab makes the moves while this one is asking about sending Pip for order 1.
fn expect_late_yes_refused(garden: Garden, moves: [Move], is_heard: Bool, news: Str) {
  tab = open_with(garden)
  tab.click("Send Pip for order 1")
  changed = play_elsewhere(tab, moves, is_heard: is_heard)
  tab.click("Send")
  wait(100ms)
  expect saved_garden(tab) == changed
  expect tab.texts(css(".news")) == [news]
}

test "a late yes to sending changes nothing and says why, even if the other's move was missed" {
  set_time_limit(4m)
  has_left = "Pip is no longer on the shelf, and wasn't sent."
  has_changed = "Pip has changed in another tab, and wasn't sent."
  is_closed = "Order 1 is no longer open, so Pip wasn't sent."
  (moves, news) = each<(List<Move>, Str)>(
    ([:send("Luna", 1)], is_closed),
    ([:wait_until(91)], is_closed),
    ([:send("Pip", 2)], has_left),
    ([:give_away("Pip")], has_left),
    ([:fetch("Pip")], has_left),
    ([:start_over], has_left),
    ([:fetch("Pip"), :save_sugar, :fetch("Alba")], has_changed),
  )

  expect_late_yes_refused(garden_of(29, [pip, luna]), moves, each(true, false), news)
}

test "a yes doesn't send the twin that the same cut gives in a new garden, as it has no roots" {
  set_time_limit(2m)
  rooted = after([:cut(1), :wait_until(29)], Garden(nursery.first_plant()))
  news = "Pip no longer suits order 1, and wasn't sent."
  expect_late_yes_refused(rooted, [:start_over, :cut(1)], each(true, false), news)
}

test "when two tabs ask at once, each yes counts unless the other took its plant or its order" {
  set_time_limit(3m)
  (button, shelf, filled) = each<(Str, List<Text>, Int)>(
    ("Send Pip for order 2", ["Luna"], 1),
    ("Send Luna for order 1", ["Pip"], 1),
    ("Send Luna for order 2", [], 2),
  )

  tab = open_with(garden_of(29, [pip, luna]))
  other = open_tab("/")
  tab.click("Send Pip for order 1")
  other.click(button)
  other.click("Send")
  wait(200ms)
  tab.click("Send")
  garden = saved_garden(tab)
  expect garden.shelf.map(it => it.name()) == shelf
  expect (garden.orders.filled, garden.orders.rosettes) == (filled, filled)
}

test "starting over resets the orders and the rosettes" {
  tab = open_with(after([:send("Luna", 1)], garden_of(29, [pip, luna])))
  start_over(tab)
  expect tally(tab) == ["0 filled", "0 rosettes"]
  expect orders_shown(tab) == "Order 1, 90 days left, Order 2, 90 days left, Order 3, 90 days left"
}
