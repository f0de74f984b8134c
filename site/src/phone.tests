import test_tabs { BrowserTab, css, role, wait }
import ./samples { full_shelf, garden_of }
import ./visits { is_all_in_view, open_with, read_slice, saved_garden }

with test_tabs

fn open_phone() -> BrowserTab {
  tab = open_with(garden_of(1, full_shelf))
  tab.resize(390, 750)
  wait(200ms)
  tab
}

test "the tip's cells can be seen along with the Grow button, and follow the tip" {
  set_time_limit(2m)
  tab = open_phone()
  for _ in 0..2 {
    expect is_all_in_view(tab, ".lens", 390, 750) and is_all_in_view(tab, ".grow", 390, 750)
    expect read_slice(tab, ".lens canvas") == saved_garden(tab).bench.plant.tip
    tab.click("Grow a leaf")
    wait(2s)
  }
}

test "the orders are one tap away, and what came of sending can be seen" {
  set_time_limit(2m)
  tab = open_phone()
  expect is_all_in_view(tab, ".to-orders", 390, 750)
  tab.click(role(:button, "Orders"))
  wait(500ms)
  expect is_all_in_view(tab, ".board", 390, 750)
  tab.scroll_by(css(".purse"), 0.0, tab.bounding_box(css(".board")).y)
  wait(500ms)
  expect not is_all_in_view(tab, ".news", 390, 750)
  for button in ["Send Pip for order 1", "Send"] { tab.click(button) }
  wait(500ms)
  expect is_all_in_view(tab, ".news", 390, 750)
}
