// A tab that's frozen, or kept for the Back button, doesn't hear of another tab's moves.
import json
import test_tabs { BrowserTab, css, wait }
import ./cells { from_sketch }
import ./garden { Garden }
import ./samples { all_white, half_moon, plant_of, potted }
import ./visits { open_with, orders_shown, saved_garden }

with test_tabs

const three_halves = [half_moon, half_moon, half_moon]

// Alba is on the bench with no sugar, Pip is on the shelf, and the orders are those of day 1.
fn alba_and_pip(day: Int, alba: [Str], pip: [Str]) -> Garden {
  text = json.encode(Garden(plant_of(alba)))
    .replace(`"shelf":[]`, `"shelf":` + json.encode([potted(1, pip)]))
    .replace(`"day":1,"next_id":1`, "\"day\":{day},\"next_id\":2")
  json.try_decode<Garden>(text) else panic("there's no such garden")
}

fn save_unheard(tab: BrowserTab, garden: Garden) {
  tab.store(:local, "garden", json.encode(garden), is_heard: false)
}

test "C doesn't cut a plant that another tab put on the bench, until the page has shown it" {
  set_time_limit(2m)
  var garden = alba_and_pip(1, three_halves, three_halves)
  tab = open_with(garden)
  tab.click("Bud 2")
  garden.bring_to_bench(1)
  save_unheard(tab, garden)
  tab.press("c")
  expect saved_garden(tab) == garden
  expect tab.texts(css(".bench h2, .news"))
    == ["Pip", "Another tab has put Pip on the bench, so nothing was cut."]
  tab.press("c")
  now = saved_garden(tab)
  expect now.bench.name() == "Pip" and now.bench.plant.nodes.size == 2
  expect now.shelf.map(it => (it.name(), it.plant.nodes.map(node => node.stem)))
    == [("Luna", [from_sketch(half_moon)]), ("Alba", List.filled(3, from_sketch(half_moon)))]
}

test "G passes no day for a plant that another tab put on the bench, and no order lapses" {
  set_time_limit(2m)
  var garden = alba_and_pip(90, three_halves, each<List<Str>>([all_white], three_halves))
  tab = open_with(garden)
  garden.bring_to_bench(1)
  save_unheard(tab, garden)
  tab.press("g")
  wait(2s)
  expect saved_garden(tab) == garden
  expect orders_shown(tab) == "Order 1, 1 day left, Order 2, 1 day left, Order 3, 1 day left"
  expect tab.texts(css(".bench h2, .news"))
    == ["Pip", "Another tab has put Pip on the bench, so nothing grew."]
}
