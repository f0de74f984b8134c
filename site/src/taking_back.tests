import test_tabs { BrowserTab, TestColor, css, open_tab, wait }
import ./cells { from_sketch }
import ./garden { Garden }
import ./meanwhile { Move, play_elsewhere }
import ./nursery
import ./plant { with_sugar }
import ./samples {
  all_green, all_white, green_bud, half_moon, marbled, plant_of, splash, three_halves, two_halves,
  uncut,
}
import ./visits {
  cut_above, is_all_in_view, open_with, orders_shown, pick, read_slice, saved_garden, start_over,
}

with test_tabs

const take_back = "Take back the cut"
const whole_again = "The cut is taken back, and Alba is whole again."

fn open_after_cut(garden: Garden) -> BrowserTab {
  tab = open_with(garden)
  cut_above(tab, 1)
  expect tab.is_visible(take_back)
  tab
}

test "a cut that's taken back leaves the plant as it was, and its cutting's name is used up" {
  set_time_limit(2m)
  before = Garden(with_sugar(three_halves, 100))
  tab = open_with(before)
  expect not tab.is_visible(take_back)
  cut_above(tab, 1)
  tab.click(take_back)
  expect tab.count(css(".shelf li")) == 0 and not tab.is_visible(take_back)
  expect saved_garden(tab).bench == before.bench and before.bench.plant.tip == from_sketch(splash)
  expect tab.count(css(".picker .awake")) == 0
  expect tab.texts(css(".news, .forecast, .bud h2"))
    == [whole_again, "Next leaf in 5 days", "Bud 1"]
  expect tab.texts(css(".sugar dd"))[2] == "100 of 300"
  cut_above(tab, 2)
  expect tab.texts(css(".shelf .name")) == ["Luna ◐"]
}

test "the plant gets back the tip that the cutting carried off, and a reload shows the same" {
  set_time_limit(2m)
  before = Garden(plant_of([all_green, half_moon, half_moon]))
  tab = open_after_cut(before)
  expect read_slice(tab, ".tip canvas") == from_sketch(all_green)
  expect saved_garden(tab).shelf[0].plant.tip == from_sketch(splash)
  tab.click(take_back)
  for _ in 0..2 {
    wait(200ms)
    expect read_slice(tab, ".tip canvas") == from_sketch(splash)
    expect tab.texts(css(".forecast")) == ["Next leaf in 4 days"]
    expect saved_garden(tab).bench == before.bench
    tab.reload()
  }
}

test "of two cuts, only the later can be taken back" {
  set_time_limit(2m)
  tab = open_with(Garden(plant_of([half_moon, half_moon, marbled, half_moon])))
  for bud in [3, 1] { cut_above(tab, bud) }
  tab.click(take_back)
  garden = saved_garden(tab)
  expect garden.bench.plant.nodes.map(node => (node.stem, node.is_awake)) == [
    (from_sketch(half_moon), false),
    (from_sketch(half_moon), false),
    (from_sketch(marbled), true),
  ]
  expect garden.bench.plant.tip == from_sketch("....########........########....")
  expect garden.shelf.map(it => (it.name(), it.plant.nodes.map(node => node.stem)))
    == [("Pip", [from_sketch(half_moon)])]
  expect not tab.is_visible(take_back)
}

test "taking back stops the growing, and keeps the days and the sugar" {
  set_time_limit(2m)
  tab = open_after_cut(uncut)
  tab.press("g")
  wait(150ms)
  tab.click(take_back)
  wait(3s)
  expect tab.texts(css(".scores dd"))[0] == "3"
  expect orders_shown(tab) == "Order 1, 88 days left, Order 2, 88 days left, Order 3, 88 days left"
  expect saved_garden(tab).bench.plant.nodes == uncut.bench.plant.nodes
  expect tab.texts(css(".news, .forecast")) == [whole_again, "Next leaf in 6 days"]
  expect tab.texts(css(".sugar dd"))[2] == "32 of 300"
}

test "a cut is no longer offered back once a leaf opens" {
  set_time_limit(2m)
  tab = open_after_cut(uncut)
  tab.press("g")
  wait(1250ms)
  expect saved_garden(tab).day == 19 and tab.is_visible(take_back)
  wait(1s)
  expect saved_garden(tab).day == 20 and not tab.is_visible(take_back)
}

test "a cut is offered back again when its plant returns from a rest on the shelf" {
  set_time_limit(2m)
  tab = open_after_cut(uncut)
  tab.click("Get a nursery plant")
  luna = saved_garden(tab).bench
  expect luna.name() == "Luna" and not tab.is_visible(take_back)
  tab.click("Put Alba on the bench")
  tab.click(take_back)
  expect saved_garden(tab).bench == uncut.bench and saved_garden(tab).shelf == [luna]
  expect tab.texts(css(".bud h2")) == ["Bud 1"]
}

test "a double click and a refused cut leave a cut to be taken back, and a reload forgets it" {
  set_time_limit(2m)
  var expected = uncut
  _ = expected.cut_above(0)
  tab = open_with(uncut)
  pick(tab, 1)
  tab.double_click("Cut above bud 1")
  tab.press("c")
  expect saved_garden(tab) == expected and tab.is_visible(take_back)
  tab.reload()
  expect saved_garden(tab) == expected and not tab.is_visible(take_back)
}

test "a pinch is final" {
  tab = open_with(uncut)
  pick(tab, 3)
  tab.click("Pinch above bud 3")
  expect saved_garden(tab).bench.plant.nodes[2].is_awake and not tab.is_visible(take_back)
}

test "a pinch on another plant makes the last cut final, unless it's canceled" {
  set_time_limit(2m)
  (top, answer) =
    each<(Str, Str?)>((half_moon, none), (green_bud, "Pinch out"), (green_bud, "Cancel"))
  tab = open_after_cut(Garden(plant_of([half_moon, top])))
  for button in ["Put Pip on the bench", "Pinch above bud 1"] { tab.click(button) }
  if answer is some(button) { tab.click(button) }
  tab.click("Put Alba on the bench")
  expect tab.is_visible(take_back) == (answer == "Cancel")
}

test "a cut that's refused for a full shelf leaves the last one to be taken back" {
  set_time_limit(2m)
  var before = uncut
  for _ in 0..15 { before.adopt(plant_of(List.filled(8, half_moon))) }
  tab = open_with(before)
  for bud in [7, 1] { cut_above(tab, bud) }
  expect tab.texts(css(".news")) == ["The shelf is full. Give a plant away to make room."]
  tab.click(take_back)
  expect saved_garden(tab).bench == before.bench and saved_garden(tab).shelf == before.shelf
  expect tab.texts(css(".bud h2")) == ["Bud 7"]
}

test "Take back is in view with Grow and Cut and doesn't move them, even by the longest news" {
  set_time_limit(2m)
  (width, height) = each((1366, 800), (390, 750), (320, 640))
  tab = open_with(Garden(plant_of([all_white, half_moon])))
  tab.resize(width, height)
  parts: List<Text> = [".stage", ".grow", ".cut"]
  places = parts.map(part => tab.bounding_box(css(part)))
  for key in ["c", "g"] {
    tab.press(key)
    expect parts.map(part => tab.bounding_box(css(part))) == places
    expect (parts + [".take-back"]).all(part => is_all_in_view(tab, part, width, height))
  }

  expect tab.has_text(css(".news"), "No part of it can grow on in both colors.")
  tab.double_click(take_back)
  expect tab.texts(css(".news")) == [whole_again]
  expect parts.map(part => tab.bounding_box(css(part))) == places

  // The button had the focus, and the keys still work now that it has gone.
  tab.press("c")
  expect tab.is_visible(take_back)
}

test "on a phone, the second half of a double click on the shelf doesn't take the cut back" {
  set_time_limit(2m)
  var garden = uncut
  for _ in 0..2 { garden.adopt(copy garden.bench.plant) }
  tab = open_after_cut(garden)
  tab.resize(390, 750)
  tab.click("Put Alba on the bench")
  wait(1s)

  // Luna is put where the button will be, once the bench has been scrolled into view.
  (luna, row) = ("Put Luna on the bench", tab.bounding_box(css(".report")))
  place = tab.bounding_box(luna)
  (x, y) = (place.x + place.width / 2.0, row.y + row.height / 2.0)
  tab.scroll_by(css(".stage"), 0.0, place.y + place.height / 2.0 - y)
  wait(500ms)
  tab.double_click(luna)
  wait(1s)
  button = tab.bounding_box(take_back)
  expect button.x < x < button.x + button.width and button.y < y < button.y + button.height
  expect saved_garden(tab).bench.plant.nodes.size == 1
}

test "a cutting that was given away, sent or grown isn't put back, and the growing goes on" {
  set_time_limit(2m)
  (buttons, reason) = each<(List<Str>, Str)>(
    (["Give Pip away", "Give away"], "Pip is no longer on the shelf"),
    (
      ["Put Pip on the bench", "Grow a leaf", "Put Alba on the bench"],
      "Pip has grown a leaf of its own",
    ),
    (
      [
        "Put Pip on the bench",
        "Grow a leaf",
        "Put Alba on the bench",
        "Send Pip for order 1",
        "Send",
      ],
      "Pip is no longer on the shelf",
    ),
  )

  tab = open_after_cut(uncut)
  for button in buttons {
    tab.click(button)
    wait(2s)
  }

  before = saved_garden(tab)
  tab.press("g")
  tab.click(take_back)
  expect tab.texts(css(".news")) == ["{reason}, so the cut can't be taken back."]
  expect saved_garden(tab) == before and tab.is_visible(take_back)
  wait(2s)
  expect saved_garden(tab).bench.plant.nodes.size == 2
}

test "another tab's move ends the offer to take back, or if it was missed, a press is refused" {
  set_time_limit(3m)
  started_over = "The garden was started over in another tab"
  cut_since = "There's been a later cut or pinch in another tab"
  (moves, reason) = each<(List<Move>, Str)>(
    ([:grow_a_leaf], "Alba has changed in another tab"),
    ([:adopt_a_twin], "Alba is no longer on the bench"),
    ([:start_over], started_over),
    ([:start_over, :cut(1)], started_over),
    ([:adopt(two_halves), :cut(1), :fetch("Alba")], cut_since),
    ([:adopt(two_halves), :pinch, :fetch("Alba")], cut_since),
  )

  is_heard = each(true, false)
  tab = open_after_cut(uncut)
  expected = play_elsewhere(tab, moves, is_heard: is_heard)
  if not is_heard {
    tab.click(take_back)
    wait(100ms)
    expect tab.texts(css(".news")) == ["{reason}, so the cut can't be taken back."]
  }

  expect saved_garden(tab) == expected and not tab.is_visible(take_back)
}

test "a cut outlasts another tab's days and its new plant, and keeps both" {
  set_time_limit(2m)
  tab = open_after_cut(uncut)
  moves: List<Move> = [:save_sugar, :adopt(plant_of([all_green])), :fetch("Alba")]
  _ = play_elsewhere(tab, moves, is_heard: each(true, false))
  tab.click(take_back)
  wait(100ms)
  garden = saved_garden(tab)
  expect garden.bench.plant.nodes == uncut.bench.plant.nodes and garden.bench.plant.sugar == 16
  expect garden.day == 2 and garden.shelf.map(it => it.name()) == ["Luna"]
  expect tab.texts(css(".news, .bud h2")) == [whole_again, "Bud 1"]
}

test "starting over in either tab forgets the cut, even once the very same one is made again" {
  set_time_limit(2m)
  tab = open_after_cut(Garden(nursery.first_plant()))
  other = open_tab("/")
  expect not other.is_visible(take_back)
  if each(true, false) { start_over(tab) } else { start_over(other) }
  expect not tab.is_visible(take_back)
  cut_above(other, 1)
  var same_cut = Garden(nursery.first_plant(), id: 1)
  _ = same_cut.cut_above(0)
  expect saved_garden(tab) == same_cut
  expect other.is_visible(take_back) and not tab.is_visible(take_back)
}

fn sample_stage(tab: BrowserTab) -> List<TestColor> {
  box = tab.bounding_box(css(".stage"))
  List.filled_by(12 * 12, step => {
    (across, down) = (F64(step % 12) + 0.5, F64(step / 12) + 0.5)
    tab.color_at(css(".stage"), box.width * across / 12.0, box.height * down / 12.0)
  })
}

test "once the plant is still, it's painted just as it was before the cut" {
  set_time_limit(3m)
  tab = open_with(uncut)
  pick(tab, 1)
  wait(5s)
  before = sample_stage(tab)
  tab.click("Cut above bud 1")
  wait(500ms)
  expect sample_stage(tab) != before
  tab.click(take_back)
  wait(5s)
  expect sample_stage(tab) == before
}

test "How to play names the button that takes back a cut" {
  tab = open_tab("/")
  tab.click("How to play")
  expect tab.has_text(css("dialog ol"), take_back)
}
