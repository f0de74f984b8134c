import test_tabs { BrowserTab, css, wait }
import ./album { Album }
import ./garden { Garden, with_album }
import ./samples { all_green, calm, plant_of, three_halves }
import ./visits { open_with, save_elsewhere }

with test_tabs

// With calm luck, the next leaves of this plant are a half-moon on day 4, a snowdrift on day 7,
// and a green one on day 10.
const stem = "............################...."

fn grown(leaves: Int) -> Garden {
  var garden = Garden(plant_of([all_green, all_green, stem]))
  while garden.bench.plant.nodes.size < 3 + leaves { _ = garden.pass_day(calm()) }
  garden
}

fn scores(tab: BrowserTab) -> List<Text> { tab.texts(css(".scores dd")) }

test "the album starts empty" {
  tab = open_with(grown(0))
  expect scores(tab) == ["1", "0", "0", "0/7"]
  expect tab.texts(css(".tally")) == List.filled(7, "Not grown yet")
}

test "the album shows each pattern's first leaf, and the scores count them" {
  tab = open_with(grown(3))
  expect scores(tab) == ["10", "0", "2", "3/7"]
  expect tab.texts(css(".album li:has(.portrait) :is(h3, .tally)")) == [
    "All green",
    "1 grown, first on day 10",
    "Snowdrift",
    "1 grown, first on day 7",
    "Half-moon",
    "1 grown, first on day 4",
  ]
  expect tab.name_of(css(".prize .portrait")) == "half-moon, with 8 of its 16 cells white"
}

test "a green leaf ends a streak, and is new to the album only once" {
  set_time_limit(2m)
  var garden = grown(2)
  garden.adopt(plant_of([all_green]))
  tab = open_with(garden)
  tab.click("Grow a leaf")
  wait(1500ms)
  expect tab.has_text(css(".news"), "That ends a streak of 2.")
  expect tab.is_visible("New in your album: All green")
  wait(4s)
  tab.click("Grow a leaf")
  wait(1s)
  expect not tab.is_visible("New in your album: All green")
  expect scores(tab)[1..] == ["0", "2", "3/7"]
  expect tab.texts(css(".tally"))[0] == "2 grown, first on day 14"
}

test "a streak of one ends without a word" {
  set_time_limit(2m)
  var earned = Album()
  earned.record(three_halves.leaves()[0], 1)
  tab = open_with(with_album(Garden(plant_of([all_green])), earned))
  expect scores(tab)[..3] == ["1", "1", "1"]
  tab.press("g")
  wait(2s)
  expect scores(tab)[..3] == ["8", "0", "1"]
  expect tab.texts(css(".news")) == ["A new leaf: all green, with 0 of its 16 cells white."]
}

test "a half-moon is celebrated, and no other leaf is" {
  set_time_limit(2m)
  tab = open_with(grown(0))

  // The tip is lined up for one, which it gives nearly half the time.
  for _ in 0..12 {
    tab.click("Grow a leaf")
    wait(700ms)
    is_half_moon = tab.has_text(css(".news"), "half-moon")
    expect tab.is_visible("A perfect half-moon!") == is_half_moon
    if is_half_moon { return }
    save_elsewhere(tab, grown(0))
  }

  panic("no half-moon opened")
}
