// A player chooses a bud by its stripes, so these read them back cell by cell.
import test_tabs { BrowserTab, wait }
import ./cells { from_sketch }
import ./garden { Garden }
import ./samples { all_green, all_white, half_moon, plant_of }
import ./visits { enlarge_stage, open_with, tissue_at }

with test_tabs

// No turn or mirror image of this ring is the same, and nor is any of its bud.
const sketch = "##..#.###...#.##..#.#..###.#...."
const striped = plant_of([sketch])

fn open_still(garden: Garden) -> BrowserTab {
  tab = open_with(garden)
  tab.set_reduced_motion(true)
  tab
}

fn turn_left(tab: BrowserTab, eighths: Int) {
  for _ in 0..eighths { tab.click("Turn left") }
  wait(100ms)
}

test "every cell of a stem can be read by turning it" {
  set_time_limit(2m)
  tab = open_still(Garden(striped))
  var seen = List<Cell?>()
  for _ in 0..4 {
    for step in 0..8 {
      x = stem_radius * ((F64(step) - 3.5) * tau / 32.0).sin()
      seen.push(tissue_at(tab, striped, Point { x, y: -18.0 }))
    }

    turn_left(tab, 2)
  }

  // The bud's cells face the player at first.
  ring = from_sketch(sketch)
  expect seen == (ring[12..] + ring[..12]).map(cell => some(cell))
}

test "a bud is striped with exactly the cells that it would start with" {
  tab = open_with(Garden(striped))
  joint = pose.joints(striped, Stance { turn: 0.0 })[0]
  seen = List.filled_by(8, place => tissue_at(tab, striped, bud_line(joint, F64(place) + 0.5)[2]))
  expect seen == from_sketch("#.##..#.").map(cell => some(cell))
}

test "between two nodes, the stem changes from the lower one's color to the upper one's" {
  (stems, colors) = each(
    ([all_green, all_white], [Cell.green, Cell.white]),
    ([all_white, all_green], [Cell.white, Cell.green]),
  )

  // It's turned so that neither bud is in the way.
  shown = plant_of(stems)
  tab = open_still(Garden(shown))
  turn_left(tab, 5)
  joints = pose.joints(shown, Stance { turn: tau * 5.0 / 8.0 })
  tube = joints[0].tube_to(joints[1].center, joints[1].node.stem)
  expect [0.12, 0.88].map(rise => tissue_at(tab, shown, tube.surface(cell_angle / 2.0, rise)))
    == colors.map(cell => some(cell))
}

test "the face of a cut has the colors of the stem below it" {
  var garden = Garden(plant_of([half_moon, all_green]))
  _ = garden.cut_above(0)
  tab = open_still(garden)
  enlarge_stage(tab)

  // From behind, the shoot is out of the way.
  turn_left(tab, 4)

  // The face's cells are about a pixel deep, so the wall shows through those on its far half.
  y = -pose.lowest_node_height - stump_height + 1.0
  expect [-19.5, 19.5].map(x => tissue_at(tab, garden.bench.plant, Point { x, y }))
    == [:green, :white]
}
