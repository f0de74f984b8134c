// The claims cover the garden's moves. These check that the page makes those moves and no others.
import test_tabs { css, wait }
import ./garden { with_rosettes }
import ./samples { all_green, calm, half_moon, plant_of, streaked, uncut }
import ./visits { open_with, saved_garden }

with test_tabs

// Alba is on the shelf, and Pip is on the bench with some sugar. The album has a streak.
fn well_played() -> Garden {
  var played = Garden(plant_of([all_green, half_moon]))
  while played.album.streak == 0 { _ = played.pass_day(calm()) }
  played.adopt(plant_of([streaked, half_moon]))
  _ = played.pass_day(calm())
  played
}

test "a cut, a swap and a gift each save just that move, so the album outlasts them" {
  set_time_limit(2m)
  var expected = well_played()
  tab = open_with(expected)
  tab.click("Cut above bud 1")
  _ = expected.cut_above(0)
  expect saved_garden(tab) == expected
  tab.click("Put Alba on the bench")
  expected.bring_to_bench(0)
  expect saved_garden(tab) == expected
  tab.click("Give Luna away")
  tab.click("Give away")
  expected.give_away(copy expected.shelf[0])
  expect saved_garden(tab) == expected
  tab.reload()
  expect tab.texts(css(".scores dd")) == ["7", "1", "1", "1/7"]
}

test "the nursery's button brings a young plant, and another each time" {
  set_time_limit(2m)
  var expected = well_played()
  tab = open_with(expected)
  for _ in 0..2 {
    tab.click("Get a nursery plant")
    seed = saved_garden(tab).bench.plant.nodes[0].seed
    expected.adopt(nursery.young_plant(seed))
    expect saved_garden(tab) == expected
    wait(1s)
  }

  expect expected.bench.plant != expected.shelf[0].plant
}

test "growing only passes days, and each leaf has fresh luck" {
  set_time_limit(2m)
  var expected = well_played()
  tab = open_with(expected)
  for count in 3..=4 {
    tab.click("Grow a leaf")
    wait(2s)

    // A leaf's seed is the one that its luck was drawn from, so its days can be played again.
    luck = nursery.draw_luck(saved_garden(tab).bench.plant.nodes[count - 1].seed)
    while expected.bench.plant.nodes.size < count { _ = expected.pass_day(luck) }
    expect saved_garden(tab) == expected
  }

  expect expected.bench.plant.nodes[2].seed != expected.bench.plant.nodes[3].seed
}

test "the page tells of each plant that comes to the bench, and of its saving up" {
  set_time_limit(2m)
  tab = open_with(with_rosettes(uncut, 5))
  for (button, news) in [
    ("Get a nursery plant", "Pip has arrived from the nursery."),
    ("Put Alba on the bench", "Alba is on the bench, and Pip rests on the shelf."),
    ("Buy a prize plant for 5 rosettes", "Luna, your prize plant, has arrived."),
    ("Grow a leaf", "Luna is saving up for a leaf…"),
  ] {
    tab.click(button)
    expect tab.texts(css(".news")) == [news]
    wait(1s)
  }
}
