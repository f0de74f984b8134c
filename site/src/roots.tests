import test_tabs { BrowserTab, css, wait }
import ./garden { Garden }
import ./geometry { Point }
import ./samples { all_green, plant_of, waited_until }
import ./visits { on_stage, open_with, save_elsewhere }

with test_tabs

const days = [16, 17, 24, 31, 38, 100]

// Pip is cut on day 10, and left in its jar.
fn garden_on(day: Int) -> Garden {
  var garden = waited_until(10, Garden(plant_of([all_green, all_green])))
  _ = garden.cut_above(garden.bench.plant.nodes.size - 2)
  waited_until(day, garden)
}

expect days.map(day => garden_on(day).shelf[0].share_rooted(day))
  == [0.0, 0.25, 0.5, 0.75, 1.0, 1.0]

// Each of these counts the points of a grid, in the water below the stem, that are on a root.
fn roots_on_shelf(tab: BrowserTab) -> Int {
  var found = 0
  for x in 32..62 by 2 {
    for y in 106..121 {
      if tab.color_at(css(".shelf canvas"), F64(x), F64(y)).a > 200 { found += 1 }
    }
  }

  found
}

fn roots_on_bench(tab: BrowserTab, garden: Garden) -> Int {
  var found = 0
  for x in -32..=32 by 4 {
    for y in 52..96 by 4 {
      place = on_stage(tab, garden.bench.plant, Point { x: F64(x), y: F64(y) })
      if tab.color_at(css(".stage"), place.x, place.y).g > 215 { found += 1 }
    }
  }

  found
}

test "a cutting's roots are painted longer each week for four weeks, on the shelf or the bench" {
  set_time_limit(3m)
  is_on_bench = each(false, true)
  tab = open_with(garden_on(10))
  tab.set_reduced_motion(true)
  var roots = List<Int>()
  for day in days {
    var garden = garden_on(day)
    if is_on_bench { garden.bring_to_bench(1) }
    save_elsewhere(tab, garden)
    wait(200ms)
    roots.push(if is_on_bench { roots_on_bench(tab, garden) } else { roots_on_shelf(tab) })
  }

  expect roots[0] == 0 and roots[0] < roots[1] < roots[2] < roots[3] < roots[4]
  expect roots[5] == roots[4]
}
