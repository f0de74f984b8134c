// A press of the Cut button or of C, and what it's aimed at.
import ./garden { Garden }

// What the Cut button offers, and for which plant.
pub data Aim { garden_id: Int, plant_id: Size, bud: Int, words: Text }

pub fn aim_at(garden: Garden, bud: Int) -> Aim {
  plant = garden.bench.plant
  words = if not plant.has_sleeping_bud(bud) {
    "Bud {bud + 1} has woken"
  } else if bud == plant.nodes.size - 1 {
    "Pinch above bud {bud + 1}"
  } else {
    "Cut above bud {bud + 1}"
  }

  Aim { garden_id: garden.id, plant_id: garden.bench.id, bud, words }
}

// It has the aim of the moment when it began, which is in milliseconds on the events' clock.
pub data Press { aim: Aim, began_at: F64 }
