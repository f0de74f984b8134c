// What a grower would say about a plant.
import ./cells { count_green, count_white, is_mixed }
import ./plant { Plant }

// A color is in danger once the tip has this few cells of it.
const few_cells = 7

table Outlook | needs_help: Bool | remark: Str {
  full        | true             | "It's as tall as it can get."
  starving    | true             | "It has too little green to spare any sugar."
  reverted    | true             | "The tip is all green, and will stay green."
  bleached    | true             | "The tip is all white, and its leaves will only eat."
  fading      | true             | "The white is nearly gone."
  pale        | false            | "The tip is very white. Its leaves will be lovely, and hungry."
  balanced    | false            | "Both colors are holding on, though green tends to gain."
}

fn outlook_of(plant: Plant) -> Outlook {
  if plant.is_full() { return :full }
  if not plant.can_grow() { return :starving }
  if not plant.tip.has(:white) { return :reverted }
  if not plant.tip.has(:green) { return :bleached }
  if count_white(plant.tip) <= few_cells { return :fading }
  if count_green(plant.tip) <= few_cells { return :pale }
  :balanced
}

fn is_thriving(plant: Plant) -> Bool { plant.can_grow() and is_mixed(plant.tip) }

// Whether a cut above this bud would leave a plant that can grow on in both colors.
fn would_rescue(plant: Plant, index: Int) -> Bool {
  // The advice mustn't promise a cut that leaves a starving or one-colored plant.
  claim result
    == (plant.has_sleeping_bud(index)
      and index < 7
      and is_mixed(plant.nodes[index].stem[12..20])
      and plant.nodes[..index + 1].sum(node => count_green(node.stem[8..24])) > 4 * (index + 1))

  if not plant.has_sleeping_bud(index) { return false }
  var trial = copy plant
  _ = trial.cut_above(index)
  is_thriving(trial)
}

fn has_rescue(plant: Plant) -> Bool {
  for index in 0..plant.nodes.size {
    if would_rescue(plant, index) { return true }
  }

  false
}

// A cutting keeps the old tip, and is rid of the height and the hungry leaves below it.
fn has_good_cutting(plant: Plant) -> Bool {
  for index in 0..plant.nodes.size {
    if not plant.has_sleeping_bud(index) { continue }
    var trial = copy plant
    cutting = trial.cut_above(index) else continue
    if is_thriving(cutting) or has_rescue(cutting) { return true }
  }

  false
}

// It says whether there's a good cut, and leaves the finding of it to the player.
fn remedy_for(plant: Plant) -> Str {
  if has_rescue(plant) { return "Cut back to a bud with both colors." }
  if is_thriving(plant) { return "Grow on, and watch for a bud with both colors." }
  if has_good_cutting(plant) { return "Take a cutting, since part of its top can be saved." }
  "No part of it can grow on in both colors. Try another plant."
}

pub fn advice_for(plant: Plant) -> Text {
  outlook = outlook_of(plant)
  if outlook.needs_help { "{outlook.remark} {remedy_for(plant)}" } else { outlook.remark }
}
