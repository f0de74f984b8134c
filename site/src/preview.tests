import test_tabs { BrowserTab, css }
import ./garden { Garden, with_rosettes }
import ./samples {
  all_green, full_shelf, garden_of, green_bud, half_moon, marbled, plant_of, snowdrift, splash,
  three_halves, uncut, waited_until,
}
import ./visits { open_with, pick }

with test_tabs

fn preview_at(tab: BrowserTab, bud: Int) -> Text {
  pick(tab, bud)
  tab.texts(css(".preview")).join("")
}

test "the page shows the label that a cutting would get, and the cut still takes one press" {
  tab = open_with(uncut)
  expect preview_at(tab, 2) == "This cutting: One leaf"
  expect preview_at(tab, 1) == "This cutting: Rooted in 28 days · fits order 1"
  tab.click("Cut above bud 1")
  expect tab.texts(css(".readiness")) == ["Rooted in 28 days"]
}

test "orders are named only if the cutting would lack nothing but roots" {
  set_time_limit(2m)
  (stems, preview) = each<(List<Str>, Str)>(
    ([all_green, marbled, half_moon, half_moon], "Rooted in 28 days · fits orders 1, 2 and 3"),
    ([all_green, marbled, half_moon, all_green], "One-color tip"),
    ([all_green, snowdrift, snowdrift, snowdrift], "Starving"),
  )

  expect preview_at(open_with(Garden(plant_of(stems))), 1) == "This cutting: {preview}"
}

test "only orders that are open now are named, and there may be none" {
  var garden = waited_until(91, Garden(plant_of([all_green])))
  garden.adopt(plant_of([half_moon, splash, marbled, green_bud]))
  tab = open_with(garden)
  expect preview_at(tab, 1) == "This cutting: Rooted in 28 days · fits order 4"
  expect preview_at(tab, 2) == "This cutting: Rooted in 28 days"
}

test "a cutting is judged even with no room for it, and for an order that will lapse too soon" {
  set_time_limit(2m)
  tab = open_with(with_rosettes(garden_of(80, full_shelf, alba: three_halves), 4))
  expect preview_at(tab, 1) == "This cutting: Rooted in 28 days · fits order 1"
  expect tab.texts(css(".shelf header")) == ["Shelf 16 of 16"]
  expect tab.texts(css(".days"))[0] == "11 days left"
}

test "a pinch and a woken bud give no cutting, and so have no label" {
  var garden = Garden(plant_of([half_moon, half_moon]))
  _ = garden.cut_above(0)
  tab = open_with(waited_until(20, garden))
  expect tab.count(css(".picker button")) == 2
  expect preview_at(tab, 1) == "" and preview_at(tab, 2) == ""
}
