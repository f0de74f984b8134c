// Whether a collector would take a plant, and if not, why.
import ./cells { is_mixed }
import ./plant { green_cells }
import ./specimen { Specimen, days_to_root }

pub type Readiness =
  | not_a_cutting
  | starving
  | one_color_tip
  | one_leaf
  | rooting(days_left: Int)
  | ready

pub fn Readiness.label(self) -> Text {
  match self {
    :not_a_cutting => "Not a cutting"
    :starving => "Starving"
    :one_color_tip => "One-color tip"
    :one_leaf => "One leaf"
    :rooting(days_left) => "Rooted in {days_left.with_noun("day", "days")}"
    :ready => "Ready"
  }
}

// What collectors take, as README.md gives it. It shares no constant with the code.
pub spec fn is_ready(specimen: Specimen, day: Int) -> Bool {
  specimen.origin is :cut_from(_)
    and green_cells(specimen.plant) > 4 * specimen.plant.nodes.size
    and specimen.plant.tip.has(:green)
    and specimen.plant.tip.has(:white)
    and specimen.plant.nodes.size >= 2
    and (specimen.is_potted or day - specimen.since_day >= 28)
}

pub fn readiness_of(specimen: Specimen, day: Int) -> Readiness {
  claim (result == :ready) == is_ready(specimen, day)

  // Any other plant gets the first reason that fits.
  spec is_cutting = specimen.origin is :cut_from(_)
  spec is_fed = green_cells(specimen.plant) > 4 * specimen.plant.nodes.size
  spec has_both = specimen.plant.tip.has(:green) and specimen.plant.tip.has(:white)
  claim (result == :not_a_cutting) == not is_cutting
  claim (result == :starving) == (is_cutting and not is_fed)
  claim (result == :one_color_tip) == (is_cutting and is_fed and not has_both)
  claim (result == :one_leaf)
    == (is_cutting and is_fed and has_both and specimen.plant.nodes.size == 1)
  claim if result is :rooting(days_left) {
    days_left > 0 and day + days_left == specimen.since_day + 28
  }

  if specimen.origin is not :cut_from(_) { return :not_a_cutting }
  if specimen.plant.surplus() <= 0 { return :starving }
  if not is_mixed(specimen.plant.tip) { return :one_color_tip }
  if specimen.plant.nodes.size == 1 { return :one_leaf }
  age = day - specimen.since_day
  if not specimen.is_potted and age < days_to_root { return :rooting(days_to_root - age) }
  :ready
}
