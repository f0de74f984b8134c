import json
import test_tabs { BrowserTab, becomes_true, css, open_blank_tab, open_tab, role, wait }
import ./garden { Garden }
import ./nursery
import ./samples { all_green, all_white, half_moon, plant_of, streaked }
import ./visits { open_with, pick, question, saved_garden, start_over, stem_colors }

with test_tabs

const plant = plant_of([half_moon, streaked, all_green])

test "a first visit has a plant that's ready to grow or to cut" {
  tab = open_tab("/")
  expect tab.name_of(css(".stage")) == "Alba, a plant with 4 leaves"
  expect tab.is_enabled("Grow a leaf") and tab.is_enabled("Cut above bud 3")
  expect tab.has_text(css(".prospects"), "straddles both colors")
}

test "the first game in README.md runs as shown" {
  set_time_limit(2m)
  tab = open_tab("/")
  tab.set_frame_rate(4)
  expect said_after(tab, "Cut above bud 3")
    == "Bud 3 wakes as the new tip. The cutting, Pip, is on your shelf."
  expect said_after(tab, "Take back the cut") == "The cut is taken back, and Alba is whole again."
  pick(tab, 1)
  expect tab.texts(css(".preview")) == ["This cutting: Rooted in 28 days · fits orders 1, 2 and 3"]
  expect said_after(tab, "Cut above bud 1")
    == "Bud 1 wakes as the new tip. The cutting, Luna, is on your shelf."
  expect said_after(tab, "Put Luna on the bench")
    == "Luna is on the bench, and Alba rests on the shelf."
  expect said_after(tab, "Grow a leaf") == "Luna is saving up for a leaf…"
  wait(2s)
  expect tab.has_text(css(".news"), "A new leaf: ")
  expect said_after(tab, "Put Alba on the bench")
    == "Alba is on the bench, and Luna rests on the shelf."
  tab.click("Send Luna for order 3")
  expect question(tab)[0] == "Send Luna for order 3?"
  expect said_after(tab, "Send") == "Luna has filled order 3, and earned you 2 rosettes."
}

fn said_after(tab: BrowserTab, button: Str) -> Text {
  tab.click(button)
  tab.texts(css(".news")).join("")
}

test "the welcome offers a leaf only if the plant can grow one" {
  set_time_limit(2m)
  offer = "Grow a leaf, or drag the plant to read its stripes. Tap a bud to choose it."
  expect open_tab("/").texts(css(".news")) == [offer]

  // One plant is starving, and the other is fully grown.
  tab = open_with(Garden(plant_of(each(List.filled(2, all_white), List.filled(8, half_moon)))))
  expect tab.texts(css(".news")) == ["Drag the plant to read its stripes. Tap a bud to choose it."]
  start_over(tab)
  expect tab.texts(css(".news")) == [offer]
}

test "a saved garden that can't be read gives way to a new one, and the page says so" {
  tab = open_blank_tab()
  tab.store(
    :local,
    "garden",
    each("\{", json.encode(Garden(plant)).replace(`"sugar":0`, `"sugar":900`)),
  )
  tab.visit("/")
  expect tab.name_of(css(".stage")) == "Alba, a plant with 4 leaves"
  expect tab.texts(css(".news")) == ["Your saved garden couldn't be read, so this is a new one."]

  // The first move saves the new garden, and puts the old text aside.
  unread = tab.stored(:local, "garden")
  tab.click("Cut above bud 3")
  expect tab.has_text(css(".news"), "Bud 3 wakes")
  expect tab.stored(:local, "garden.unread") == unread
}

test "a garden whose save is damaged while the page is open is kept" {
  tab = open_with(Garden(plant))
  tab.store(:local, "garden", "\{")
  tab.click("Get a nursery plant")
  expect saved_garden(tab).shelf.map(it => it.plant) == [plant]
}

test "the game goes on when the browser can't save it" {
  tab = open_with(Garden(plant))
  tab.set_storage_full(true)
  tab.click("Grow a leaf")
  wait(2s)
  expect tab.name_of(css(".stage")) == "Alba, a plant with 4 leaves"
}

test "the game can be played by the keys, which stop at the ends of the stem" {
  set_time_limit(2m)
  tab = open_with(Garden(plant))
  for _ in 0..3 { tab.press("up") }
  expect tab.is_visible("Pinch above bud 3")
  for _ in 0..4 { tab.press("down") }
  for key in ["left", "left", "left", "right"] { tab.press(key) }
  wait(2s)
  expect stem_colors(tab, plant) == [:green, :green]
  tab.press("c")
  tab.press("g")
  wait(2s)
  garden = saved_garden(tab)
  expect garden.bench.plant.nodes.size == 2 and garden.shelf[0].plant.nodes.size == 2
}

test "a player with only a keyboard is told what the shelf's moon and the camera mean" {
  var garden = Garden(plant)
  garden.adopt(plant_of([all_green]))
  (button, hint) =
    each(("Put Alba on the bench", "It has a half-moon leaf"), ("Save a photo", "Save a photo"))
  tab = open_with(garden)
  tab.press_in(button, "shift+tab")
  tab.press("tab")
  wait(500ms)
  expect tab.is_focused(role(:button, button)) and tab.texts(role(:tooltip)) == [hint]
}

test "the keys do nothing behind the help" {
  tab = open_with(Garden(plant))
  tab.click("How to play")
  tab.press("c")
  tab.click("Back to the plant")
  expect saved_garden(tab) == Garden(plant)
}

test "starting over asks first, and then brings back the first plant" {
  tab = open_with(Garden(plant))
  tab.click("Cut above bud 2")
  tab.click("How to play")
  tab.click("Start over")
  expect tab.is_visible(
    "Your plants, your album, your best streak and your rosettes will all be gone."
  )
  tab.press("escape")
  expect saved_garden(tab).shelf.size == 1
  tab.click("Start over")
  tab.click("Erase everything")
  expect saved_garden(tab) == Garden(nursery.first_plant(), id: 1)
  expect tab.is_enabled("Cut above bud 3")
}

test "a photo is a picture that's named for the plant" {
  tab = open_with(Garden(plant))
  tab.click("Save a photo")
  expect becomes_true(10s, () => tab.downloads().size == 1)
  photo = tab.downloads()[0]
  expect photo.name == "Alba.png" and photo.body[1..4] == "PNG".bytes
  expect (photo.body.be32(16), photo.body.be32(20)) == (some(1200), some(1500))
}

test "the page fits the screen, with the plant and its buttons in view" {
  (width, height) = each((320, 640), (390, 750), (820, 1100), (1366, 650))
  tab = open_with(Garden(plant))
  tab.resize(width, height)
  expect not tab.overflows_horizontally(css("html"))
  expect not tab.overflows_horizontally(css(".tools, .tools button"))
  cut = tab.bounding_box("Cut above bud 2")
  expect cut.y + cut.height < F64(height)
}

test "on a narrow screen, the label is clear of the plant's picture" {
  (width, height) = each((320, 640), (390, 750), (540, 750))
  tab = open_with(Garden(plant_of(List.filled(8, half_moon))))
  tab.resize(width, height)
  (stage, label) = (tab.bounding_box(css(".stage")), tab.bounding_box(css(".bench hgroup")))
  expect stage.y + stage.height <= label.y
}

test "clicking about at random breaks nothing" {
  set_time_limit(3m)
  tab = open_tab("/")
  tab.set_frame_rate(4)
  tab.run_random_steps(60)
}
