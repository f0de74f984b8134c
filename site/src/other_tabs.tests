// A tab that's frozen, or kept for the Back button, doesn't hear of another tab's moves.
import json
import test_tabs { BrowserTab, css, open_blank_tab, open_tab, wait }
import ./cells { from_sketch }
import ./garden { Garden }
import ./meanwhile { Move, after, play_elsewhere }
import ./samples { all_white, garden_of, green_bud, half_moon, plant_of, potted, three_halves }
import ./visits {
  cut_above, open_with, orders_shown, pick, question, save_elsewhere, saved_garden, start_over,
}

with test_tabs

const pip = potted(1, [half_moon, half_moon, half_moon])

// Alba is on the bench, and her twin Pip is on the shelf.
fn open_twins() -> BrowserTab { open_with(garden_of(1, [pip], alba: three_halves)) }

test "C doesn't cut a plant that another tab put on the bench, until the page has shown it" {
  set_time_limit(2m)
  tab = open_twins()
  pick(tab, 2)
  garden = play_elsewhere(tab, [:fetch("Pip")], is_heard: false)
  tab.press("c")
  expect saved_garden(tab) == garden
  expect tab.texts(css(".bench h2, .news"))
    == ["Pip", "Another tab has put Pip on the bench, so nothing was cut."]
  tab.press("c")
  now = saved_garden(tab)
  expect now.bench.name() == "Pip" and now.bench.plant.nodes.size == 2
  expect now.shelf.map(it => (it.name(), it.plant.nodes.map(node => node.stem)))
    == [("Luna", [from_sketch(half_moon)]), ("Alba", List.filled(3, from_sketch(half_moon)))]
}

test "G passes no day for a plant that another tab put on the bench, and no order lapses" {
  set_time_limit(2m)
  tab = open_with(garden_of(90, [each(potted(1, [all_white]), pip)], alba: three_halves))
  garden = play_elsewhere(tab, [:fetch("Pip")], is_heard: false)
  tab.press("g")
  wait(2s)
  expect saved_garden(tab) == garden
  expect orders_shown(tab) == "Order 1, 1 day left, Order 2, 1 day left, Order 3, 1 day left"
  expect tab.texts(css(".bench h2, .news"))
    == ["Pip", "Another tab has put Pip on the bench, so nothing grew."]
}

type Attempt = cut | first_day | later_day

test "whatever another tab did to the bench, cutting or growing only shows that and says so" {
  set_time_limit(5m)
  move = each<Move>(
    :save_sugar,
    :grow_a_leaf,
    :cut(2),
    :pinch,
    :fetch("Pip"),
    :adopt(plant_of([all_white])),
  )

  attempt = each(Attempt.all)
  tab = open_twins()
  if attempt == :later_day {
    tab.press("g")
    wait(400ms)
    expect saved_garden(tab).day == 3
  }

  changed = play_elsewhere(tab, [move], is_heard: false)
  if attempt == :cut { tab.click("Cut above bud 2") } else { tab.press("g") }
  wait(500ms)
  expect saved_garden(tab) == changed
  (name, leaves) = (changed.bench.name(), changed.bench.plant.nodes.size)
  expect tab.name_of(css(".stage")) == "{name}, a plant with {leaves.with_noun("leaf", "leaves")}"
  reason = if name == "Alba" {
    "Alba has changed in another tab"
  } else {
    "Another tab has put {name} on the bench"
  }

  outcome = if attempt == :cut { "nothing was cut" } else { "nothing grew" }
  expect tab.texts(css(".news")) == ["{reason}, so {outcome}."]
}

test "a press that the plant on show would have refused still tells of a missed swap" {
  set_time_limit(2m)
  (key, outcome) = each(("c", "nothing was cut"), ("g", "nothing grew"))
  tab = open_with(after([:pinch], garden_of(1, [pip], alba: plant_of([all_white]))))
  expect tab.is_disabled("Grow a leaf") and tab.is_disabled("Bud 1 has woken")
  garden = play_elsewhere(tab, [:fetch("Pip")], is_heard: false)
  tab.press(key)
  wait(500ms)
  expect saved_garden(tab) == garden
  expect tab.texts(css(".bench h2, .news"))
    == ["Pip", "Another tab has put Pip on the bench, so {outcome}."]
}

test "a missed move that left the bench alone refuses neither a cut nor a day" {
  set_time_limit(2m)
  key = each("c", "g")
  tab = open_twins()
  garden = play_elsewhere(tab, [:give_away("Pip")], is_heard: false)
  tab.press(key)
  wait(200ms)
  expect saved_garden(tab) == after([if key == "c" { :cut(2) } else { :save_sugar }], garden)
}

// Bud 2 is the top one, and a pinch there would lose the white. Another tab gives Pip away.
fn open_at_costly_pinch(is_heard: Bool) -> BrowserTab {
  tab = open_with(garden_of(1, [pip], alba: plant_of([half_moon, green_bud])))
  pick(tab, 2)
  expect tab.is_visible("Pinch above bud 2")
  _ = play_elsewhere(tab, [:give_away("Pip")], is_heard: is_heard)
  tab
}

test "a tab that hears of another's move says so, and forgets the chosen bud" {
  tab = open_at_costly_pinch(true)
  expect tab.texts(css(".news")) == ["Your plants were tended in another tab."]
  expect tab.is_visible("Cut above bud 1")
}

test "a tab that learns of a move as it asks about a pinch keeps the chosen bud" {
  tab = open_at_costly_pinch(false)
  expect tab.count(css(".shelf li")) == 1
  tab.press("c")
  expect tab.count(css(".shelf li")) == 0 and question(tab)[0] == "Pinch out Alba's tip?"
  expect tab.texts(css(".cut")) == ["Pinch above bud 2"]
  tab.click("Pinch out")
  expect tab.texts(css(".news")) == ["The old tip is pinched out, and bud 2 wakes in its place."]
}

// It plays in a browser of its own, so that the test can say when other tabs see its save.
fn open_apart(garden: Garden) -> BrowserTab {
  other = open_blank_tab(browser: "apart")
  other.store(:local, "garden", json.encode(garden))
  other.visit("/")
  other.set_frame_rate(4)
  other
}

test "a tab that missed a starting over doesn't take back the same cut in the new garden" {
  set_time_limit(3m)
  grows_first = each(false, true)
  tab = open_tab("/")
  tab.set_frame_rate(4)
  tab.click("Cut above bud 3")
  other = open_apart(saved_garden(tab))
  start_over(other)
  if grows_first {
    other.press("g")
    wait(2s)
    pick(other, 3)
  }

  other.click("Cut above bud 3")
  garden = saved_garden(other)
  expect garden.bench.plant.nodes.size == 3 and garden.shelf.map(it => it.name()) == ["Pip"]
  save_elsewhere(tab, garden, is_heard: false)
  tab.click("Take back the cut")
  expect saved_garden(tab) == garden and not tab.is_visible("Take back the cut")
  expect tab.texts(css(".news"))
    == ["The garden was started over in another tab, so the cut can't be taken back."]
  other.click("Take back the cut")
  expect saved_garden(other).shelf.is_empty()
}

test "no cut is taken back in the garden that begins once the browser's storage is cleared" {
  set_time_limit(3m)
  tab = open_tab("/")
  tab.set_frame_rate(4)
  tab.click("Cut above bud 3")
  other = open_apart(saved_garden(tab))

  // Either tab can begin the new garden. The other makes a cut in the old one, and misses the rest.
  (early, late) = if each(true, false) { (tab, other) } else { (other, tab) }
  cut_above(early, 2)
  late.store(:local, "garden", none)
  late.click("Cut above bud 3")
  cut_above(late, 2)
  garden = saved_garden(late)
  save_elsewhere(early, garden, is_heard: false)
  early.click("Take back the cut")
  expect saved_garden(early) == garden
}
