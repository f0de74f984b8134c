// A plant as the player knows it, with its name, its history and its roots.
import json { Json }
import ./nursery
import ./plant { Plant }

const days_in_week = 7
const weeks_to_root = 4
pub const days_to_root = weeks_to_root * days_in_week

pub type Origin = nursery | cut_from(parent_id: Size) | bought
Origin is Json

// A plant and its label. A cutting stands in a jar of water until it has opened a leaf of its own.
pub data Specimen { key id: Size, plant: Plant, origin: Origin, since_day: Int, is_potted: Bool }
Specimen is Json

pub fn Specimen.name(self) -> Text { nursery.name_for(@id) }

// How far its roots have come. They're painted in weekly steps.
pub fn Specimen.share_rooted(self, day: Int) -> F64 {
  spec age = day - @since_day
  claim if @is_potted or age >= 28 { result == 1.0 } else if age < 7 { result == 0.0 }
  claim every week in 1..4 {
    if not @is_potted and 7 * week <= age < 7 * week + 7 { result == F64(week) / 4.0 }
  }

  if @is_potted { return 1.0 }
  weeks = (day - @since_day) / days_in_week
  F64(weeks.clamp(0, weeks_to_root)) / F64(weeks_to_root)
}

pub spec fn has_same_label(was: Specimen, now: Specimen) -> Bool {
  now.id == was.id and now.origin == was.origin and now.since_day == was.since_day
}

// Whether it's the same plant, and has been neither grown nor cut. Its sugar may have changed.
pub fn has_same_shape(was: Specimen, now: Specimen) -> Bool {
  now.id == was.id and now.plant.nodes == was.plant.nodes and now.plant.tip == was.plant.tip
}

// Whether it's the same plant with leaves added on top. Taking back a cut isn't that, since it also
// puts a bud back to sleep.
pub fn has_grown(was: Specimen, now: Specimen) -> Bool {
  count = was.plant.nodes.size
  now.id == was.id and now.plant.nodes.size > count and now.plant.nodes[..count] == was.plant.nodes
}
