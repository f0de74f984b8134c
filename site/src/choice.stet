// The chosen bud, which the lens shows and the Cut button is aimed at.
import ./plant { Plant }

var bud: Int? = none

// How often the player has picked a bud. Others compare it to learn if that has happened meanwhile.
pub var picks = 0

// Until one is chosen, it's the highest that would give a cutting.
pub fn bud_on(plant: Plant) -> Int {
  (@bud else (plant.nodes.size - 2)).clamp(0, plant.nodes.size - 1)
}

// The player's own choice, which stops at the ends of the stem.
pub fn pick(plant: Plant, index: Int) {
  @bud = index.clamp(0, plant.nodes.size - 1)
  @picks += 1
}

// A choice that the page makes, to show what a move did.
pub fn move_to(index: Int) { @bud = index }

pub fn forget() { @bud = none }
