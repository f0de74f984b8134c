import test_tabs { css, open_blank_tab, open_tab, wait }
import ./samples { garden_of, marbled, old_save, potted, three_halves }
import ./visits { is_all_in_view, open_with, orders_shown, saved_garden }

with test_tabs

test "a new garden has orders 1 to 3, each with 90 days left" {
  expect open_tab("/").texts(css(".slip > :is(h3, .wish, .reward, .days)")) == [
    "Order 1", "Any cutting", "1 rosette", "90 days left",
    "Order 2", "A marbled leaf", "1 rosette", "90 days left",
    "Order 3", "At least three two-colored leaves", "2 rosettes", "90 days left",
  ]
}

test "a garden from before there were orders opens, and its orders' days run on after a reload" {
  set_time_limit(2m)
  tab = open_blank_tab()
  tab.store(:local, "garden", old_save())
  tab.visit("/")
  tab.set_frame_rate(4)
  expect tab.texts(css(".scores dd")) == ["200", "2", "3", "1/7"]
  expect tab.texts(css(".shelf li")) == ["Pip ◐ Ready"]
  expect orders_shown(tab) == "Order 1, 90 days left, Order 2, 90 days left, Order 3, 90 days left"
  tab.press("g")
  wait(2s)
  tab.reload()
  expect orders_shown(tab) == "Order 1, 86 days left, Order 2, 86 days left, Order 3, 86 days left"
}

test "the page tells of both the leaf and the orders that lapsed while it grew" {
  set_time_limit(2m)
  tab = open_with(garden_of(88, []))
  tab.click("Grow a leaf")
  wait(2s)
  expect saved_garden(tab).day == 98
  expect orders_shown(tab) == "Order 4, 83 days left, Order 5, 83 days left, Order 6, 83 days left"
  opened = saved_garden(tab).bench.plant.leaves()[2]
  expect tab.texts(css(".news"))
    == ["A new leaf: {opened.description()}. Orders 1, 2 and 3 have lapsed."]
  tab.click("Grow a leaf")
  wait(2s)
  expect tab.has_text(css(".news"), "A new leaf") and not tab.has_text(css(".news"), "lapsed")
}

test "a lapse is told of on its day, even if a cut then stops the leaf" {
  tab = open_with(garden_of(90, []))
  expect orders_shown(tab) == "Order 1, 1 day left, Order 2, 1 day left, Order 3, 1 day left"
  tab.press("g")
  wait(200ms)
  tab.press("c")
  expect saved_garden(tab).day == 91 and tab.is_visible("Orders 1, 2 and 3 have lapsed.")
}

test "an order's days turn red once there are 14 left" {
  (day, days, red) = each((76, "15 days left", 0), (77, "14 days left", 3))
  tab = open_with(garden_of(day, [], alba: three_halves))
  expect tab.texts(css(".days")) == List<Text>.filled(3, days)
    and tab.count(css(".days.few")) == red
}

test "on a laptop, the orders and the bench show together without scrolling" {
  set_time_limit(2m)
  (width, height) = each((1366, 800), (1280, 720))

  // The shelf is full of tall plants, and each suits all three orders.
  tab = open_with(
    garden_of(1, List.filled_by(16, index => potted(index + 1, List.filled(8, marbled))))
  )
  tab.resize(width, height)
  expect tab.count(css(".suited button")) == 48
  for selector in [".bench", ".board", ".slip:first-child", ".slip:last-child"] {
    expect is_all_in_view(tab, selector, width, height)
  }

  last = tab.bounding_box(css(".slip:last-child"))
  expect last.y + last.height < tab.bounding_box(css(".buy")).y
  for button in ["Send Frost for order 3", "Send"] { tab.click(button) }
  expect saved_garden(tab).orders.rosettes == 2
}

test "the help explains orders" {
  tab = open_tab("/")
  tab.click("How to play")
  for words in ["28 days in its jar", "lapses after 90 days", "5 buy a prize plant"] {
    expect tab.has_text(css(".help"), words)
  }
}
