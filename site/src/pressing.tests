// The Cut button's words can change under a press, which has to keep to those that it began with.
import test_tabs { BrowserTab, becomes_true, css, open_tab, wait }
import ./garden { Garden }
import ./meanwhile { Move, play_elsewhere }
import ./samples { half_moon, plant_of, uncut }
import ./visits { open_with, pick, saved_garden }

with test_tabs

const cut_made = "Bud 2 wakes as the new tip. The cutting, Pip, is on your shelf."
const too_soon = "A leaf has just opened, so nothing was cut."
const changed_under = "The plant or the bud changed during that press, so nothing was cut."

// It returns at the very moment of the opening.
fn wait_for_leaf(tab: BrowserTab, day: Int) {
  expect becomes_true(2s, () => tab.has_text(css(".news"), "A new leaf"))
  expect saved_garden(tab).day == day
}

fn first_visit_growing_at_bud_2() -> BrowserTab {
  tab = open_tab("/")
  tab.set_frame_rate(4)
  pick(tab, 2)
  tab.press("g")
  tab
}

fn expect_nothing_cut(tab: BrowserTab, leaves: Int, news: Str) {
  garden = saved_garden(tab)
  expect garden.bench.plant.nodes.map(node => node.is_awake) == List.filled(leaves, false)
  expect garden.shelf.is_empty() and tab.count(css("dialog")) == 0
  expect tab.texts(css(".news")) == [news]
}

test "a click that a leaf opens under cuts nothing, however long it's held" {
  set_time_limit(2m)
  tab = first_visit_growing_at_bud_2()
  tab.hover("Cut above bud 2")
  tab.pointer_down()
  wait_for_leaf(tab, 5)
  wait(each(100ms, 2s))
  tab.pointer_up()
  expect_nothing_cut(tab, 5, too_soon)
}

test "a click or a C that begins just after a leaf opens cuts nothing" {
  set_time_limit(2m)
  tab = first_visit_growing_at_bud_2()
  wait_for_leaf(tab, 5)
  wait(300ms)
  if each(true, false) { tab.click("Pinch above bud 5") } else { tab.press("c") }
  expect_nothing_cut(tab, 5, too_soon)
}

fn open_growing() -> BrowserTab {
  tab = open_with(uncut)
  tab.set_frame_rate(4)
  tab.press("g")
  tab
}

test "a C that comes a second after a leaf opens pinches above the new bud" {
  set_time_limit(2m)
  tab = open_growing()
  wait_for_leaf(tab, 8)
  wait(1s)
  tab.press("c")
  expect tab.texts(css(".news")) == ["The old tip is pinched out, and bud 4 wakes in its place."]
}

test "choosing a bud ends the wait after a leaf opens" {
  set_time_limit(2m)
  tab = open_growing()
  wait_for_leaf(tab, 8)
  pick(tab, 2)
  wait(each(0ms, 250ms))
  tab.press("c")
  expect saved_garden(tab).shelf.map(it => (it.name(), it.plant.nodes.size)) == [("Pip", 2)]
}

test "choosing a bud doesn't free a click that began before the leaf opened" {
  set_time_limit(2m)
  tab = open_growing()
  tab.hover("Cut above bud 2")
  tab.pointer_down()
  wait_for_leaf(tab, 8)
  for _ in 0..2 { tab.press("down") }
  expect tab.is_visible("Cut above bud 2")
  wait(1s)
  tab.pointer_up()
  expect_nothing_cut(tab, 4, too_soon)
}

test "a leaf whose opening doesn't change the button's words lets a click go through" {
  set_time_limit(2m)
  tab = open_growing()
  pick(tab, 1)
  tab.hover("Cut above bud 1")
  tab.pointer_down()
  wait_for_leaf(tab, 8)
  wait(100ms)
  tab.pointer_up()
  expect saved_garden(tab).shelf.map(it => (it.name(), it.plant.nodes.size)) == [("Pip", 3)]
}

// The ways to press the button that take time.
type Hand = mouse | finger | space_bar

fn hold(tab: BrowserTab, hand: Hand) {
  match hand {
    :mouse => {
      tab.hover(css(".cut"))
      tab.pointer_down()
    }
    :finger => tab.finger_down(css(".cut"), 60.0, 20.0)
    :space_bar => {
      tab.focus(css(".cut"))
      tab.key_down("space")
    }
  }
}

fn let_go(tab: BrowserTab, hand: Hand) {
  match hand {
    :mouse => tab.pointer_up()
    :finger => tab.finger_up()
    :space_bar => {
      tab.key_repeat("space")
      tab.key_up("space")
    }
  }
}

fn open_holding_cut(hand: Hand) -> BrowserTab {
  tab = open_with(uncut)
  tab.set_frame_rate(2)
  hold(tab, hand)
  tab
}

// The press began on "Cut above bud 2". It makes just that cut if the news says so, and else none.
fn expect_on_letting_go(tab: BrowserTab, hand: Hand, news: Str) {
  var expected = saved_garden(tab)
  let_go(tab, hand)
  if news == cut_made { _ = expected.cut_above(1) }
  expect saved_garden(tab) == expected and tab.count(css("dialog")) == 0
  expect tab.texts(css(".news")) == [news]
}

test "whatever keys come during a press, it cuts above the bud that it began with or not at all" {
  set_time_limit(4m)
  (key, delay, news) = each<(Str?, Duration, Str)>(
    (none, 0ms, cut_made),
    ("g", 200ms, cut_made),
    ("g", 3s, too_soon),
    ("up", 0ms, changed_under),
  )

  hand = each(Hand.all)
  tab = open_holding_cut(hand)
  if key is some(pressed) { tab.press(pressed) }
  wait(delay)
  expect_on_letting_go(tab, hand, news)
}

test "a press cuts nothing if another tab changes the plant or the bud before it's let go" {
  set_time_limit(4m)
  (moves, news) = each<(List<Move>, Str)>(
    ([:grow_a_leaf], too_soon),
    ([:cut(1)], changed_under),
    ([:adopt_a_twin], changed_under),
    ([:start_over, :cut(3)], changed_under),
  )

  hand = each(Hand.all)
  tab = open_holding_cut(hand)
  _ = play_elsewhere(tab, moves)
  wait(1s)
  expect_on_letting_go(tab, hand, news)
}

// Seven days of 180 milliseconds.
const time_to_open = 1260ms

test "the wait after a leaf opens is half a second, and comes before any question" {
  set_time_limit(3m)
  (key, delay) = (each("c", "enter"), each(0ms, 499ms, 500ms))

  // The next bud comes from well inside the green, so a pinch there would lose the white.
  tab = open_with(Garden(plant_of([half_moon, half_moon, "####............################"])))
  tab.set_frame_rate(2)
  tab.focus(css(".cut"))
  tab.press("g")
  wait(time_to_open + delay)
  tab.press(key)
  if delay < 500ms {
    expect_nothing_cut(tab, 4, too_soon)
  } else {
    expect tab.texts(css("dialog h2")) == ["Pinch out Alba's tip?"]
  }
}

test "a press waits after a leaf that only turns a pinch into a cut, or opens in another tab" {
  set_time_limit(2m)
  tab = open_with(uncut)
  tab.set_frame_rate(2)
  if each(true, false) {
    for key in ["g", "up"] { tab.press(key) }
    expect tab.is_visible("Pinch above bud 3")
    wait(time_to_open)
  } else {
    _ = play_elsewhere(tab, [:grow_a_leaf])
  }

  wait(300ms)
  tab.click("Cut above bud 3")
  expect_nothing_cut(tab, 4, too_soon)
}

test "a press that was abandoned has no say in the next" {
  set_time_limit(2m)
  hand = each(Hand.all)
  tab = open_growing()
  hold(tab, :mouse)
  tab.point_at(css(".stage"), 100.0, 100.0)
  tab.pointer_up()
  wait(2s)
  hold(tab, hand)
  let_go(tab, hand)
  expect tab.texts(css(".news")) == ["The old tip is pinched out, and bud 4 wakes in its place."]
}
