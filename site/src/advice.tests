import ./plant { Node }
import ./samples { all_green, all_white, half_moon, plant_of, streaked }

fn outlook(stems: [Str]) -> Outlook { outlook_of(plant_of(stems)) }

expect outlook(List.filled(8, half_moon)) == :full
expect outlook([all_green, all_white, all_white, all_white]) == :starving
expect outlook([half_moon, all_green]) == :reverted
expect outlook([all_green, all_white]) == :bleached
expect outlook([".......#########################"]) == :fading
expect outlook(["........########################"]) == :balanced
expect outlook(["........#######................."]) == :pale

fn suggests_cut(stems: [Str]) -> Bool { advice_for(plant_of(stems)).contains("Cut back") }

expect suggests_cut([streaked, all_green])
expect not suggests_cut([half_moon, half_moon])

// The only white here misses the bud.
expect not suggests_cut(["............####################", all_green])

// This bud has both colors, but what's below it would starve.
expect not suggests_cut([all_white, all_white, half_moon])

// This bud would do, but it's at the top of a plant that's fully grown.
expect not suggests_cut(List.filled(7, all_green) + [half_moon])

test "the one good bud is found at any height, until it has woken" {
  index = each(0..7)
  var stems = List.filled(8, all_green)
  stems[index] = half_moon
  expect suggests_cut(stems)
  var nodes = copy plant_of(stems).nodes
  nodes[index].is_awake = true
  expect advice_for(Plant(nodes)).ends_with("Try another plant.")
}

test "a plant isn't given up on when a cutting of it would grow in both colors" {
  // One is fully grown and one is starving, and each has a tip that's half white.
  var plant = plant_of(each(List.filled(7, all_green) + [half_moon], [all_white, half_moon]))
  advice = advice_for(plant)
  cutting = plant.cut_above(0) else panic("there's a leaf above the cut")
  expect cutting.can_grow() and is_mixed(cutting.tip)
  expect advice.ends_with("Take a cutting, since part of its top can be saved.")
}

test "a plant isn't given up on just after the cut that was advised" {
  var plant = plant_of(["###############.################", all_green])
  expect advice_for(plant).contains("Cut back")
  _ = plant.cut_above(0)
  expect plant.can_grow() and is_mixed(plant.tip)
  expect advice_for(plant).ends_with("Grow on, and watch for a bud with both colors.")
}

test "a cutting is advised when it would need a cut of its own" {
  var plant = plant_of([all_white, all_white, half_moon, all_green])
  expect advice_for(plant).contains("Take a cutting")
  expect advice_for(plant.cut_above(1) else panic("there are leaves above")).contains("Cut back")
}

// Tries every run of cuts, on both of the pieces that each one makes.
fn can_be_saved(plant: Plant) -> Bool {
  if plant.can_grow() and plant.tip.has(:green) and plant.tip.has(:white) { return true }
  for index, node in plant.nodes {
    if node.is_awake { continue }
    var stump = copy plant
    if stump.cut_above(index) is some(cutting) and can_be_saved(cutting) { return true }
    if can_be_saved(stump) { return true }
  }

  false
}

table Stem  | sketch: Str {
  green     | "################################"
  white     | "................................"
  halved    | "................################"
  faint     | "###############.################"
  faint_bud | "...............#................"
  green_bud | "............########............"
  white_bud | "############........############"
}

test "the advice gives up on a plant exactly when no cuts can save it" (
  lowest: (Stem, Bool),
  others: List<(Stem, Bool)>,
  is_pinched: Bool,
) {
  var stems = [lowest] + others
  stems.truncate(8)
  var plant = Plant(stems.map(((stem, is_awake)) => Node {
    stem: cells.from_sketch(stem.sketch),
    seed: 0,
    is_awake,
  }))

  top = stems.size - 1
  if is_pinched and plant.has_sleeping_bud(top) { _ = plant.cut_above(top) }
  expect advice_for(plant).contains("Try another plant") == not can_be_saved(plant)
}
